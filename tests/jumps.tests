// Checks that each jump goes to the next key that could succeed. The count of seeks that this gives
// is worked out by listing such keys, so it shares nothing with the package or with plain/.
import random
import skipscan { Column, CompoundMap, Condition, Direction, Value, on }
import ./model { is_ahead }
import ./samples

// The keys and the conditions are made of these. None of the texts is another with "\0" added,
// since a scan doesn't guess the next text (NOTES.md).
fn known_values(column: Column) -> List<Value> {
  match column.kind {
    :int => [Int.min_value(), 0, 1, 3, Int.max_value()].map(number => Value.int(number))
    :text => ["", "a", "b", "a text that is too long to rank"].map(text => Value.text(text))
  }
}

// Every value that a jump could aim for, in the column's order.
fn possible_values(column: Column) -> List<Value> {
  var values = [Value.missing] + known_values(column).flat_map(value => with_neighbors(value))
  values.sort_with((a, b) => model.key_precedes([column], [a], [b]))
  values
}

fn with_neighbors(value: Value) -> List<Value> {
  match value {
    :int(number) => [-1, 0, 1].filter_map(step => Value.int(try number.checked_add(step)))
    :text(text) => [value, :text(text + "\0")]
    :missing => [value]
  }
}

// Every possible key that passes the conditions, in the order that a scan would meet them.
fn candidates(columns: [Column], wanted: [Condition], direction: Direction) -> List<List<Value>> {
  keys = samples.grid(columns.map(column => {
    own = wanted.filter(condition => condition.column == column.name)
    var passing = possible_values(column).filter(value => model.matches([column], own, [value]))
    passing.dedup()
    passing
  }))

  if direction == :forward { keys } else { keys.reversed() }
}

// `keys` are those of the map, in key order.
fn expected_seeks(
  columns: [Column],
  keys: [List<Value>],
  wanted: [Condition],
  direction: Direction,
) -> Int {
  possible = candidates(columns, wanted, direction)
  var target = possible.first() else return 0
  var seeks = 1
  for key in if direction == :forward { copy keys } else { keys.reversed() } {
    if is_ahead(columns, key, target, direction) or model.matches(columns, wanted, key) { continue }
    target = possible.get(possible.partition_point(each => is_ahead(columns, each, key, direction)))
      else break
    seeks += 1
  }

  seeks
}

fn any_of<T: Copy>(choices: [T], edit rng: random.Rng) -> T { choices[rng.below(choices.size)] }

test "each jump goes to the next key that could succeed" {
  var rng = random.new(each(0..60))
  columns = List.filled_by(each(1..=3), at => any_of(samples.all_columns("c{at}"), edit rng))
  sparseness = 1 + rng.below(4)
  var keys = samples.grid(columns.map(column => [Value.missing] + known_values(column)))
  keys.retain(_ => rng.below(sparseness) == 0)
  keys.sort_with((a, b) => model.key_precedes(columns, a, b))
  var map = CompoundMap<()>.new(columns)
  for key in keys { _ = map.put(key, ()) }

  for _ in 0..30 {
    wanted = List.filled_by(1 + rng.below(3), _ => {
      column = any_of(columns, edit rng)
      on(column.name, any_of(samples.all_tests(known_values(column)), edit rng))
    })

    for direction in Direction.all {
      expect map.query(wanted, direction).seeks == expected_seeks(columns, keys, wanted, direction)
    }
  }
}
