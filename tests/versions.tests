// Compares the package with its plain version, whose answers are proved. The counts of seeks have
// to agree too, after each row.
import random
import skipscan { Column, Value, on }
import ./checked_map { CheckedMap }
import ./samples
import ./shapes { Shape }

test "the versions agree on maps of every shape, as they fill and empty" {
  set_time_limit(120s)
  var rng = random.new(each(0..4))
  shape = Shape.new(each(0..shapes.count), edit rng)
  keys = List.filled_by(2500, _ => shape.any_key(edit rng))
  var checked = CheckedMap.with_plain(shape.columns)
  for n, key in keys { checked.put(key, n) }
  for gone in [keys[..0], keys[..2000], keys[2000..]] {
    for key in gone { checked.remove(key) }
    checked.check_leading_values()
    for _ in 0..12 { checked.check_against_plain(shape.any_conditions(edit rng)) }
  }
}

test "the versions agree on a list that has a long text which was removed" {
  var checked = CheckedMap.with_plain([
    Column { name: "day", kind: :int },
    Column { name: "product", kind: :text },
  ])
  products = List.filled_by(60, n => Value.text("a product with a long name, {n}"))
  for day in 0..10 {
    for product in products { checked.put([:int(day), product], day) }
  }

  for day in 0..10 { checked.remove([:int(day), products[20]]) }
  checked.check_against_plain([on("product", :one_of(List.filled_by(15, n => products[4 * n])))])
}

test "the versions agree on every pair of tests, at the edges of the encodings" {
  set_time_limit(120s)
  columns = [each(samples.all_columns("a")), each(samples.all_columns("b"))]
  values = columns.map(column => {
    samples.present_values(column)[7..] + samples.awkward_values(column)[3..4]
  })

  var checked = CheckedMap.with_plain(columns)
  for n, key in samples.grid(values.map(present => present + [Value.missing])) {
    if n % 5 != 3 { checked.put(key, n) }
  }

  for first in samples.all_tests(values[0]) {
    for second in samples.all_tests(values[1]) {
      checked.check_against_plain([on("b", second), on("a", first)])
    }
  }
}
