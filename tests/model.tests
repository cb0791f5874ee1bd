// The spec's rules, written as plainly as possible. Nothing here calls the package's code.
import ../src/columns { Column, Value }
import ../src/conditions { Condition, Test }

pub fn key_precedes(columns: [Column], a: [Value], b: [Value]) -> Bool {
  for at, column in columns {
    if a[at] != b[at] { return precedes(column, a[at], b[at]) }
  }

  false
}

// For two values that differ.
fn precedes(column: Column, a: Value, b: Value) -> Bool {
  if a == :missing { return column.missing == :first }
  if b == :missing { return column.missing == :last }
  if column.order == :ascending { is_less(a, b) } else { is_less(b, a) }
}

fn is_less(a: Value, b: Value) -> Bool {
  match (a, b) {
    (:int(x), :int(y)) => x < y
    (:text(x), :text(y)) => x < y
    else => false
  }
}

pub fn passes(test: Test, value: Value) -> Bool {
  match test {
    :equals(wanted) => value == wanted
    :one_of(wanted) => wanted.has(value)
    :between(low, high) => passes(:at_least(low), value) and passes(:at_most(high), value)
    :at_least(low) => value == low or is_less(low, value)
    :greater_than(low) => is_less(low, value)
    :at_most(high) => value == high or is_less(value, high)
    :less_than(high) => is_less(value, high)
    :is_present => value != :missing
  }
}

pub fn matches(columns: [Column], conditions: [Condition], key: [Value]) -> Bool {
  conditions.all(condition => {
    at = columns.find_where(column => column.name == condition.column) else panic("no such column")
    passes(condition.test, key[at])
  })
}

// Sorts the entries, and then filters every one.
pub fn query(
  columns: [Column],
  entries: Map<List<Value>, Int>,
  conditions: [Condition],
) -> List<(List<Value>, Int)> {
  var all = entries.map((key, value) => (key, value))
  all.sort_with((a, b) => key_precedes(columns, a.0, b.0))
  all.filter(entry => matches(columns, conditions, entry.0))
}
