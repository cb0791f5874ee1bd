// Compares queries with the model, through the package's public names.
import random
import skipscan { Column, CompoundMap, Condition, Direction, Results, Value, on }
import ./model { Options }
import ./samples
import ./shapes { Shape }

// A map and its model, which are given the same changes.
type Pair { map: CompoundMap<Int>, entries: Map<List<Value>, Int> = Map() }

fn Pair.new(columns: [Column]) -> Pair { Pair { map: CompoundMap.new(columns) } }

fn Pair.put(edit self, key: List<Value>, value: Int) {
  expect @map.put(key, value) == @entries.put(key, value)
}

fn Pair.remove(edit self, key: List<Value>) { expect @map.remove(key) == @entries.swap_remove(key) }

// Returns the number of keys that changed, or none if the rename was refused.
fn Pair.rename(edit self, at: Int, old_value: Value, new_value: Value) -> Int? {
  name = copy @map.columns[at].name
  match model.rename(@map.columns, @entries, at, old_value, new_value) {
    :done(entries, changed) => {
      expect @map.rename(name, old_value, new_value) == changed
      @entries = entries
      changed
    }
    :key_taken(key) => {
      expect @map.rename(name, old_value, new_value) fails :key_taken(named) and named == key
      none
    }
  }
}

fn Pair.check_query(self, wanted: [Condition]) {
  expected = model.query(@map.columns, @entries, wanted)
  expect @map.query(wanted).items.map(row => (row.key(), copy row.value)) == expected
  expect @map.query(wanted, :backward).items.map(row => (row.key(), copy row.value))
    == expected.reversed()
}

// `matching` is what the model gives for the conditions.
fn Pair.check_page(self, wanted: [Condition], matching: [(List<Value>, Int)], options: Options) {
  for direction in Direction.all {
    found = @map.query(wanted, direction, options.groups, options.after, options.limit)
    expect (found.items.map(row => (row.key(), copy row.value)), found.has_more)
      == model.page(@map.columns, matching, direction, options)

    // A scan that's read one row further has made the same seeks.
    var rows = @map.scan(wanted, direction, options.groups, options.after)
    for row in found.items { expect rows.next()?.key() == row.key() }
    expect (rows.next() is not none) == found.has_more and rows.seeks == found.seeks

    // Preparing the query changes nothing.
    prepared = @map.prepare(wanted, direction, options.groups)
    again = prepared.query(@map, options.after, options.limit)
    expect again.items.map(row => row.key()) == found.items.map(row => row.key())
    expect again.has_more == found.has_more and again.seeks == found.seeks
  }
}

fn Pair.check_leading_values(self) {
  var expected = model.query(@map.columns, @entries, []).map(entry => entry.0[0])
  expected.dedup()
  seeks = expected.size + 1
  expect @map.leading_values() == Results { items: expected, seeks }
  expect @map.leading_values(:backward) == Results { items: expected.reversed(), seeks }
}

test "every pair of tests on two columns finds what a filter does" {
  columns = [each(samples.all_columns("a")), each(samples.all_columns("b"))]
  var pair = Pair.new(columns)
  for n, key in samples.grid(columns.map(column => samples.all_values(column)[..5])) {
    if n % 7 != 3 { pair.put(key, n) }
  }

  for first in samples.all_tests(samples.present_values(columns[0])[..2]) {
    for second in samples.all_tests(samples.present_values(columns[1])[..2]) {
      pair.check_query([on("b", second), on("a", first)])
    }
  }
}

// The numbers pick from the samples.
type Step = put([u8; 4], Int) | remove([u8; 4]) | rename(u8, u8, u8) | query(List<(u8, u16)>)

fn picked_key(columns: [Column], picks: [u8]) -> List<Value> {
  List.filled_by(columns.size, at => picked(samples.all_values(columns[at]), picks[at]))
}

fn picked_condition(columns: [Column], column_pick: Int, test_pick: Int) -> Condition {
  column = picked(columns, column_pick)
  on(column.name, picked(samples.all_tests(samples.present_values(column)), test_pick))
}

fn picked<T: Copy>(choices: [T], pick: Int) -> T { choices[pick % choices.size] }

test "any changes and queries agree with the model" (
  shapes: [u8; 4],
  width: u8,
  steps: List<Step>,
) {
  columns =
    List.filled_by(Int(width) % 4 + 1, at => picked(samples.all_columns("c{at}"), shapes[at]))
  var pair = Pair.new(columns)
  for step in steps {
    match step {
      :put(picks, value) => pair.put(picked_key(columns, picks), value)
      :remove(picks) => pair.remove(picked_key(columns, picks))
      :rename(column_pick, old_pick, new_pick) => {
        at = Int(column_pick) % columns.size
        values = samples.all_values(columns[at])
        _ = pair.rename(at, picked(values, old_pick), picked(values, new_pick))
      }
      :query(picks) =>
        pair.check_query(picks.map(pick => picked_condition(columns, pick.0, pick.1)))
    }

    expect pair.map.size() == pair.entries.size
    pair.check_leading_values()
  }

  pair.check_query([])
  for key, value in pair.entries { expect pair.map.get(key) == value }
}

// Generated steps make only small maps. These are dense, and fill several of the store's blocks.
test "queries on a full map of four columns agree with the model" {
  var rng = random.new(each(0..12))
  columns = List.filled_by(4, at => picked(samples.all_columns("c{at}"), rng.below(8)))
  var pair = Pair.new(columns)
  for n in 0..3000 {
    key = columns.map(column => picked(samples.all_values(column), rng.below(10)))
    if n % 5 == 4 { pair.remove(key) } else { pair.put(key, n) }
  }

  pair.check_leading_values()
  for _ in 0..40 {
    pair.check_query(
      List.filled_by(rng.below(5), _ => picked_condition(columns, rng.below(4), rng.below(10_000)))
    )
  }
}

test "pages of maps of every shape agree with the model" {
  set_time_limit(120s)
  var rng = random.new(each(0..3))
  shape = Shape.new(each(0..shapes.count), edit rng)
  var pair = Pair.new(shape.columns)
  for n in 0..each(0, 40, 2000) { pair.put(shape.any_key(edit rng), n) }
  for _ in 0..8 {
    wanted = shape.any_conditions(edit rng)
    matching = model.query(shape.columns, pair.entries, wanted)
    for _ in 0..8 {
      key = if matching.size > 0 and rng.below(2) == 0 {
        matching[rng.below(matching.size)].0
      } else {
        shape.any_key(edit rng)
      }

      pair.check_page(wanted, matching, samples.any_options(shape.columns, key, edit rng))
    }
  }
}

// The same entries, in a map that has never had a rename.
fn Pair.afresh(self) -> CompoundMap<Int> {
  var map = CompoundMap<Int>.new(@map.columns)
  for key, value in @entries { _ = map.put(key, value) }
  map
}

// Removes each key that a rename would make.
fn Pair.clear_the_way(edit self, at: Int, old_value: Value, new_value: Value) {
  for key in @entries.keys().filter(key => key[at] == old_value) {
    var taken = copy key
    taken[at] = new_value
    @remove(taken)
  }
}

test "after renames, maps of every shape read as if their keys had been put that way" {
  set_time_limit(120s)
  var rng = random.new(each(0..2))
  shape = Shape.new(each(0..shapes.count), edit rng)
  var pair = Pair.new(shape.columns), moves = 0, refusals = 0
  for n in 0..1500 { pair.put(shape.any_key(edit rng), n) }
  for round in 0..12 {
    at = rng.below(shape.columns.size)
    old_value = copy pair.entries.key_at(rng.below(pair.entries.size))[at]

    // Half of the new values are samples, which most shapes have never stored.
    column = shape.columns[at]
    new_value = if round % 2 == 0 {
      shape.any_value(at, edit rng)
    } else {
      picked(samples.all_values(column) + samples.awkward_values(column), rng.below(1000))
    }

    moves += pair.rename(at, old_value, new_value) else {
      refusals += 1
      pair.clear_the_way(at, old_value, new_value)
      pair.rename(at, old_value, new_value) else panic("no key is in the way")
    }

    expect pair.map.size() == pair.entries.size
    for key, value in pair.entries { expect pair.map.get(key) == value }
    pair.check_leading_values()

    fresh = pair.afresh()
    either: List<Condition> = [on(column.name, :one_of([old_value, new_value]))]
    for wanted in [either, shape.any_conditions(edit rng)] {
      options = samples.any_options(shape.columns, shape.any_key(edit rng), edit rng)
      matching = model.query(shape.columns, pair.entries, wanted)
      pair.check_page(wanted, matching, Options {})
      pair.check_page(wanted, matching, options)
      expect pair.map.query(wanted, :forward, options.groups, options.after, options.limit).seeks
        == fresh.query(wanted, :forward, options.groups, options.after, options.limit).seeks
    }
  }

  expect moves > 0 and refusals > 0
}
