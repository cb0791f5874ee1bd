// Compares the package with its plain version, whose answers are proved. The counts of seeks have
// to agree too, after each row.
import random
import skipscan { Column, CompoundMap, Condition, Direction, Value, on }
import ../plain/plain_map
import ./samples
import ./shapes { Shape }

// The two maps are given the same changes.
type Pair { fast: CompoundMap<Int>, plain: plain_map.CompoundMap<Int> }

fn Pair.new(columns: [Column]) -> Pair {
  Pair { fast: CompoundMap.new(columns), plain: plain_map.CompoundMap.new(columns) }
}

fn Pair.put(edit self, key: [Value], value: Int) {
  expect @fast.put(key, value) == @plain.put(key, value)
}

fn Pair.remove(edit self, key: [Value]) { expect @fast.remove(key) == @plain.remove(key) }

fn Pair.check_query(self, wanted: [Condition]) {
  for direction in Direction.all {
    found = @fast.query(wanted, direction)
    var rows = @fast.scan(wanted, direction), expected = @plain.scan(wanted, direction), count = 0
    expect rows.seeks == expected.seeks
    while expected.next() is some(row) {
      for same in [rows.next() else panic("the scan ended early"), found.items[count]] {
        expect same.key() == row.key() and same.value == row.value
      }

      expect rows.seeks == expected.seeks
      count += 1
    }

    expect rows.next() is none and rows.next() is none and found.items.size == count
    expect rows.seeks == expected.seeks and found.seeks == expected.seeks
  }
}

fn Pair.check_leading_values(self) {
  for direction in Direction.all {
    (found, expected) = (@fast.leading_values(direction), @plain.leading_values(direction))
    expect found.items == expected.items and found.seeks == expected.seeks
  }
}

test "the versions agree on maps of every shape, as they fill and empty" {
  set_time_limit(120s)
  var rng = random.new(each(0..4))
  shape = Shape.new(each(0..shapes.count), edit rng)
  keys = List.filled_by(2500, _ => shape.any_key(edit rng))
  var pair = Pair.new(shape.columns)
  for n, key in keys { pair.put(key, n) }
  for gone in [keys[..0], keys[..2000], keys[2000..]] {
    for key in gone { pair.remove(key) }
    pair.check_leading_values()
    for _ in 0..12 { pair.check_query(shape.any_conditions(edit rng)) }
  }
}

test "the versions agree on a list that has a long text which was removed" {
  var pair = Pair.new([Column { name: "day", kind: :int }, Column { name: "product", kind: :text }])
  products = List.filled_by(60, n => Value.text("a product with a long name, {n}"))
  for day in 0..10 {
    for product in products { pair.put([:int(day), product], day) }
  }

  for day in 0..10 { pair.remove([:int(day), products[20]]) }
  pair.check_query([on("product", :one_of(List.filled_by(15, n => products[4 * n])))])
}

test "the versions agree on every pair of tests, at the edges of the encodings" {
  set_time_limit(120s)
  columns = [each(samples.all_columns("a")), each(samples.all_columns("b"))]
  values = columns.map(column => {
    samples.present_values(column)[7..] + samples.awkward_values(column)[3..4]
  })

  var pair = Pair.new(columns)
  for n, key in samples.grid(values.map(present => present + [Value.missing])) {
    if n % 5 != 3 { pair.put(key, n) }
  }

  for first in samples.all_tests(values[0]) {
    for second in samples.all_tests(values[1]) {
      pair.check_query([on("b", second), on("a", first)])
    }
  }
}
