// Columns and values for tests. There are few enough values that keys and conditions often meet,
// and they sit at the edges of the encoding.
import random
import ../src/columns { Column, Kind, Missing, Order, Value }
import ../src/conditions { Test }
import ../src/options { Groups }
import ./model { Options }

const numbers = [0, 1, 2, -1, 255, 256, -256, Int.max_value(), Int.min_value()]
const texts: List<Text> = ["a", "b", "", "a\0", "ab", "\0", "a\u{1}", "é", "\u{10ffff}"]

// Every way to declare a column.
pub fn all_columns(name: Str) -> List<Column> {
  Kind.all.flat_map(kind => Order.all.flat_map(order => {
    Missing.all.map(missing => Column { name, kind, order, missing })
  }))
}

pub fn present_values(column: Column) -> List<Value> {
  match column.kind {
    :int => numbers.map(number => Value.int(number))
    :text => texts.map(text => Value.text(text))
  }
}

pub fn all_values(column: Column) -> List<Value> { [Value.missing] + present_values(column) }

// Values at the edges of how the map ranks and stores them: texts of around 15 bytes, and numbers
// around a multiple of 2^16 or the lowest that stands for itself.
pub fn awkward_values(column: Column) -> List<Value> {
  match column.kind {
    :int => [
      65_536,
      Int.min_value() + (1 << 56),
      Int.max_value() - 1,
      Int.min_value() + 2,
    ].flat_map(number => [Value.int(number - 1), :int(number)])
    :text => ["", "\0", "n", "n\0", "no", "nop", "nq", "é", "\u{10ffff}"].map(
      end => Value.text("fourteen bytes{end}")
    ) + [Value.text("\u{10ffff}".repeat(4)), :text("\0".repeat(16))]
  }
}

// Each kind of test, with each of these values. Some of the lists are out of order or have repeats.
pub fn all_tests(present: [Value]) -> List<Test> {
  var tests: List<Test> = [:is_present, :equals(:missing), :one_of([]), :one_of(present)]
  for a in present {
    tests.append([:equals(a), :at_least(a), :greater_than(a), :at_most(a), :less_than(a)])
    tests.push(:one_of([a, :missing, present[0], a]))
    for b in present { tests.push(:between(a, b)) }
  }

  tests
}

// Every key that can be made from a list of values for each column.
pub fn grid(values: [List<Value>]) -> List<List<Value>> {
  var keys: List<List<Value>> = [[]]
  for choices in values {
    keys = keys.flat_map(key => choices.map(value => key + [value]))
  }

  keys
}

// Each option is left out a third of the time. The place is this key, or its first values.
pub fn any_options(columns: [Column], key: [Value], edit rng: random.Rng) -> Options {
  var options = Options {}
  if rng.below(3) > 0 {
    options.groups = Groups {
      column: columns[rng.below(columns.size)].name,
      count: any_count(edit rng),
    }
  }

  if rng.below(3) > 0 { options.after = copy key[..1 + rng.below(key.size)] }
  if rng.below(3) > 0 { options.limit = any_count(edit rng) }
  options
}

fn any_count(edit rng: random.Rng) -> Int {
  counts = [1, 1, 2, 2, 3, 7, 150, Int.max_value()]
  counts[rng.below(counts.size)]
}

// Any number that isn't negative picks one of the choices.
pub fn picked<T: Copy>(choices: [T], pick: Int) -> T { choices[pick % choices.size] }
