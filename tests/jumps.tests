// Checks that each jump goes to the next key that could succeed. The count of seeks that this gives
// is worked out by listing such keys, so it shares nothing with the package or with plain/.
import random
import skipscan { Column, CompoundMap, Condition, Direction, Value, on }
import ./model { Options, is_ahead }
import ./samples

// The keys and the conditions are made of these. None of the texts is another with "\0" added,
// since a scan doesn't guess the next text (NOTES.md).
fn known_values(column: Column) -> List<Value> {
  match column.kind {
    :int => [Int.min_value(), 0, 1, 3, Int.max_value()].map(number => Value.int(number))
    :text => ["", "a", "b", "a text that is too long to rank"].map(text => Value.text(text))
  }
}

// Every value that a jump could aim for, in the column's order.
fn possible_values(column: Column) -> List<Value> {
  var values = [Value.missing] + known_values(column).flat_map(value => with_neighbors(value))
  values.sort_with((a, b) => model.key_precedes([column], [a], [b]))
  values
}

fn with_neighbors(value: Value) -> List<Value> {
  match value {
    :int(number) => [-1, 0, 1].filter_map(step => Value.int(try number.checked_add(step)))
    :text(text) => [value, :text(text + "\0")]
    :missing => [value]
  }
}

// Every possible key that passes the conditions, in the order that a scan would meet them.
fn candidates(columns: [Column], wanted: [Condition], direction: Direction) -> List<List<Value>> {
  keys = samples.grid(columns.map(column => {
    own = wanted.filter(condition => condition.column == column.name)
    var passing = possible_values(column).filter(value => model.matches([column], own, [value]))
    passing.dedup()
    passing
  }))

  if direction == :forward { keys } else { keys.reversed() }
}

// The first of the possible keys that's after a key or a place.
fn first_after(
  columns: [Column],
  possible: [List<Value>],
  place: [Value],
  direction: Direction,
) -> List<Value>? {
  possible.get(possible.partition_point(each => not is_ahead(columns, place, each, direction)))
}

// If the place is inside a group, a scan goes back to that group's first possible key.
fn first_target(
  columns: [Column],
  possible: [List<Value>],
  direction: Direction,
  options: Options,
) -> List<Value>? {
  place = options.after else return possible.first()
  next = try first_after(columns, possible, place, direction)
  depth = model.depth_of(columns, options.groups else return next)
  if depth >= place.size { return next }
  possible.first_where(each => not is_ahead(columns, each, place[..depth], direction))
}

// `keys` are those of the map, in key order.
fn expected_seeks(
  columns: [Column],
  keys: [List<Value>],
  wanted: [Condition],
  direction: Direction,
  options: Options = Options {},
) -> Int {
  possible = candidates(columns, wanted, direction)
  var target = first_target(columns, possible, direction, options) else return 0
  var seeks = 1, rows = 0, given = Map<List<Value>, Int>()
  for key in if direction == :forward { copy keys } else { keys.reversed() } {
    if is_ahead(columns, key, target, direction) { continue }
    var left_behind = key[..]
    if model.matches(columns, wanted, key) {
      if options.after is not some(place) or is_ahead(columns, place, key, direction) { rows += 1 }
      if options.limit is some(limit) and rows > limit { break }
      groups = options.groups else continue
      left_behind = key[..model.depth_of(columns, groups)]
      given.increment(left_behind)
      if given.get(left_behind) != groups.count { continue }
    }

    target = first_after(columns, possible, left_behind, direction) else break
    seeks += 1
  }

  seeks
}

fn any_of<T: Copy>(choices: [T], edit rng: random.Rng) -> T { choices[rng.below(choices.size)] }

// A map of some of the keys that can be made of the known values. `keys` is in key order.
type Sample { map: CompoundMap<()>, keys: List<List<Value>> }

fn Sample.new(width: Size, edit rng: random.Rng) -> Sample {
  columns = List.filled_by(width, at => any_of(samples.all_columns("c{at}"), edit rng))
  sparseness = 1 + rng.below(4)
  var keys = samples.grid(columns.map(column => [Value.missing] + known_values(column)))
  keys.retain(_ => rng.below(sparseness) == 0)
  keys.sort_with((a, b) => model.key_precedes(columns, a, b))
  var map = CompoundMap<()>.new(columns)
  for key in keys { _ = map.put(key, ()) }
  Sample { map, keys }
}

fn any_conditions(columns: [Column], count: Size, edit rng: random.Rng) -> List<Condition> {
  List.filled_by(count, _ => {
    column = any_of(columns, edit rng)
    on(column.name, any_of(samples.all_tests(known_values(column)), edit rng))
  })
}

test "each jump goes to the next key that could succeed" {
  var rng = random.new(each(0..60))
  Sample { map, keys } = Sample.new(each(1..=3), edit rng)
  for _ in 0..30 {
    wanted = any_conditions(map.columns, 1 + rng.below(3), edit rng)
    for direction in Direction.all {
      expect map.query(wanted, direction).seeks
        == expected_seeks(map.columns, keys, wanted, direction)
    }
  }
}

test "so do the seek after a place and the jump out of a group, and a full page stops" {
  var rng = random.new(each(0..60))
  Sample { map, keys } = Sample.new(each(1..=3), edit rng)
  for _ in 0..30 {
    wanted = any_conditions(map.columns, rng.below(4), edit rng)
    key = map.columns.map(column => any_of([Value.missing] + known_values(column), edit rng))
    options = samples.any_options(map.columns, key, edit rng)
    for direction in Direction.all {
      expect map.query(wanted, direction, options.groups, options.after, options.limit).seeks
        == expected_seeks(map.columns, keys, wanted, direction, options)
    }
  }
}
