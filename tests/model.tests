// The spec's rules, written as plainly as possible. Nothing here calls the package's code.
import ../src/columns { Column, Value }

pub fn key_precedes(columns: [Column], a: [Value], b: [Value]) -> Bool {
  for at, column in columns {
    if a[at] != b[at] { return precedes(column, a[at], b[at]) }
  }

  false
}

// For two values that differ.
fn precedes(column: Column, a: Value, b: Value) -> Bool {
  if a == :missing { return column.missing == :first }
  if b == :missing { return column.missing == :last }
  if column.order == :ascending { is_less(a, b) } else { is_less(b, a) }
}

fn is_less(a: Value, b: Value) -> Bool {
  match (a, b) {
    (:int(x), :int(y)) => x < y
    (:text(x), :text(y)) => x < y
    else => false
  }
}
