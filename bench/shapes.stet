// Times the package on keys that are unlike those of sales.stet. Name a shape to run only that one,
// so that its peak memory can be measured. Digests go to standard output, and times to standard
// error.
import random
import skipscan { Column, CompoundMap, Value, on }

const count = 500_000

type Shape =
  | tiny_maps
  | rising_numbers
  | random_numbers
  | unique_texts
  | long_texts
  | unique_first_column
  | sensor_readings
  | twelve_columns
  | large_values
  | rolling_texts

// A different number for each n, in no order.
fn scattered(n: Int) -> Int { n *% 0x2545_f491_4f6c_dd1d }

fn key_of(shape: Shape, n: Int) -> List<Value> {
  number = (scattered(n) >> 20).abs()
  match shape {
    :rising_numbers => [:int(n)]
    :random_numbers => [:int(scattered(n))]
    :unique_texts | :rolling_texts => [:text("{number}")]
    :long_texts => [:int(n % 10), :text("a path with a long start/{number}")]
    :unique_first_column | :tiny_maps => [:int(number), :text("kind {n % 5}"), :int(n % 100)]
    :sensor_readings | :large_values => [:text("sensor {n % 300}"), :int(number % 1_000_000)]
    :twelve_columns => List.filled_by(12, at => Value.int((number >> (2 * at)) & 3))
  }
}

fn empty_map<V: Owned>(shape: Shape) -> CompoundMap<V> {
  key = key_of(shape, 0)
  CompoundMap<V>.new(List.filled_by(key.size, at => {
    Column { name: "c{at}", kind: if key[at] is :int(_) { :int } else { :text } }
  }))
}

// Puts, looks up, queries by the last column and removes.
fn exercise<V: Owned + Copy>(shape: Shape, size: Size, value: V) -> Int {
  var map = empty_map<V>(shape), rng = random.new(1), digest = 0
  for n in 0..size { _ = map.put(key_of(shape, n), value) }
  for _ in 0..size {
    digest += Int(map.get(key_of(shape, rng.below(2 * size))) is none)
  }

  last = map.columns.size - 1
  listed = List.filled_by(1 + size / 1000, n => key_of(shape, 7 * n)[last])
  for test in [skipscan.Test.one_of(listed), :equals(listed[0]), :at_least(listed[0])] {
    found = map.query([on("c{last}", test)])
    digest += found.seeks + found.items.sum(row => row.key().size)
  }

  digest += map.leading_values(:backward).seeks
  for n in 0..size { digest += Int(map.remove(key_of(shape, n)) is none) }
  digest
}

// Each new key replaces the oldest of a thousand.
fn roll(shape: Shape) -> Int {
  var map = empty_map<Int>(shape), digest = 0
  for n in 0..2 * count {
    _ = map.put(key_of(shape, n), n)
    digest += map.remove(key_of(shape, n - 1000)) else 0
  }

  digest
}

fn run(shape: Shape) -> Int {
  match shape {
    :tiny_maps => List.filled_by(100_000, _ => exercise(shape, 3, 0)).sum()
    :large_values => exercise(shape, count / 5, [0; 64])
    :rolling_texts => roll(shape)
    else => exercise(shape, count, 0)
  }
}

fn main() {
  names = Env.args()
  for shape in Shape.all {
    if not names.is_empty() and names[0] != shape.name { continue }
    start = Clock.monotonic()
    Console.print("{shape.name}: {run(shape)}")
    Log.line("{shape.name}: {(Clock.monotonic() - start).ms()} ms")
  }
}
