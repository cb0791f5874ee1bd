// Compares queries with the model, through the package's public names.
import random
import skipscan { Column, Condition, Value, on }
import ./checked_map { CheckedMap }
import ./samples { picked }
import ./shapes { Shape }

test "every pair of tests on two columns finds what a filter does" {
  columns = [each(samples.all_columns("a")), each(samples.all_columns("b"))]
  var checked = CheckedMap.new(columns)
  for n, key in samples.grid(columns.map(column => samples.all_values(column)[..5])) {
    if n % 7 != 3 { checked.put(key, n) }
  }

  for first in samples.all_tests(samples.present_values(columns[0])[..2]) {
    for second in samples.all_tests(samples.present_values(columns[1])[..2]) {
      checked.check_query([on("b", second), on("a", first)])
    }
  }
}

// The numbers pick from the samples.
type Step = put([u8; 4], Int) | remove([u8; 4]) | rename(u8, u8, u8) | query(List<(u8, u16)>)

fn picked_key(columns: [Column], picks: [u8]) -> List<Value> {
  List.filled_by(columns.size, at => picked(samples.all_values(columns[at]), picks[at]))
}

fn picked_condition(columns: [Column], column_pick: Int, test_pick: Int) -> Condition {
  column = picked(columns, column_pick)
  on(column.name, picked(samples.all_tests(samples.present_values(column)), test_pick))
}

test "any changes and queries agree with the model" (
  shapes: [u8; 4],
  width: u8,
  steps: List<Step>,
) {
  columns =
    List.filled_by(Int(width) % 4 + 1, at => picked(samples.all_columns("c{at}"), shapes[at]))
  var checked = CheckedMap.new(columns)
  for step in steps {
    match step {
      :put(picks, value) => checked.put(picked_key(columns, picks), value)
      :remove(picks) => checked.remove(picked_key(columns, picks))
      :rename(column_pick, old_pick, new_pick) => {
        at = Int(column_pick) % columns.size
        values = samples.all_values(columns[at])
        _ = checked.rename(at, picked(values, old_pick), picked(values, new_pick))
      }
      :query(picks) =>
        checked.check_query(picks.map(pick => picked_condition(columns, pick.0, pick.1)))
    }

    expect checked.map.size() == checked.entries.size
    checked.check_leading_values()
  }

  checked.check_query([])
  for key, value in checked.entries { expect checked.map.get(key) == value }
}

// Generated steps make only small maps. These are dense, and fill several of the store's blocks.
test "queries on a full map of four columns agree with the model" {
  var rng = random.new(each(0..12))
  columns = List.filled_by(4, at => picked(samples.all_columns("c{at}"), rng.below(8)))
  var checked = CheckedMap.new(columns)
  for n in 0..3000 {
    key = columns.map(column => picked(samples.all_values(column), rng.below(10)))
    if n % 5 == 4 { checked.remove(key) } else { checked.put(key, n) }
  }

  checked.check_leading_values()
  for _ in 0..40 {
    checked.check_query(
      List.filled_by(rng.below(5), _ => picked_condition(columns, rng.below(4), rng.below(10_000)))
    )
  }
}

test "pages of maps of every shape agree with the model" {
  set_time_limit(120s)
  var rng = random.new(each(0..3))
  shape = Shape.new(each(0..shapes.count), edit rng)
  var checked = CheckedMap.new(shape.columns)
  for n in 0..each(0, 40, 2000) { checked.put(shape.any_key(edit rng), n) }
  for _ in 0..8 {
    wanted = shape.any_conditions(edit rng)
    matching = checked.matching(wanted)
    for _ in 0..8 {
      key = if matching.size > 0 and rng.below(2) == 0 {
        matching[rng.below(matching.size)].0
      } else {
        shape.any_key(edit rng)
      }

      checked.check_page(wanted, matching, samples.any_options(shape.columns, key, edit rng))
    }
  }
}
