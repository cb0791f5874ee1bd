// What a query may ask of a column, and how that becomes spans of encoded keys.
import ./cells
import ./columns { Column, Value }
import ./problems { Problem }
import ./spans { Span }

// `equals` and `one_of` may ask for `:missing`. The rest are ranges, which never match a missing
// value. A range compares the values themselves, so it means the same in a descending column.
pub type Test =
  | equals(Value)
  | one_of(List<Value>)
  | between(Value, Value)  // Both ends are included, and the lesser comes first.
  | at_least(Value)
  | greater_than(Value)
  | at_most(Value)
  | less_than(Value)
  | is_present

pub data Condition { column: Text, test: Test }

pub fn check_conditions(key_columns: [Column], conditions: [Condition]) fails Problem {
  for condition in conditions {
    column = key_columns.first_where(column => column.name == condition.column)
      else fail :unknown_column(condition.column)
    check_test(column, condition.test)
  }
}

fn check_test(column: Column, test: Test) fails Problem {
  match test {
    :equals(value) => column.check_value(value)
    :one_of(values) => for value in values { column.check_value(value) }
    :between(low, high) => {
      check_bound(column, low)
      check_bound(column, high)
    }
    :at_least(bound) | :greater_than(bound) | :at_most(bound) | :less_than(bound) =>
      check_bound(column, bound)
    :is_present => {}
  }
}

// A range with a missing end might mean "no limit" or "nothing", so it's refused.
fn check_bound(column: Column, bound: Value) fails Problem {
  if bound is :missing { fail :missing_bound(column.name) }
  column.check_value(bound)
}

// Returns the spans that a key's bytes, from this column's cell on, are in exactly when its value
// passes every condition on the column.
pub fn column_spans(column: Column, conditions: [Condition]) -> List<Span> {
  var allowed = spans.between([], [cells.past_tags])
  for condition in conditions {
    if condition.column == column.name {
      allowed = spans.intersect(allowed, test_spans(column, condition.test))
    }
  }

  allowed
}

fn test_spans(column: Column, test: Test) -> List<Span> {
  match test {
    :equals(value) => [span_of(cells.encode_cell(column, value))]
    :one_of(values) => list_spans(column, values)
    :between(low, high) => spans.intersect(
      range_spans(column, low, :above, is_included: true),
      range_spans(column, high, :below, is_included: true),
    )
    // A jump can aim for an end that's included, so "over 3" becomes "at least 4".
    :greater_than(:int(n)) if n < Int.max_value() =>
      range_spans(column, :int(n + 1), :above, is_included: true)
    :less_than(:int(n)) if n > Int.min_value() =>
      range_spans(column, :int(n - 1), :below, is_included: true)
    :at_least(bound) => range_spans(column, bound, :above, is_included: true)
    :greater_than(bound) => range_spans(column, bound, :above, is_included: false)
    :at_most(bound) => range_spans(column, bound, :below, is_included: true)
    :less_than(bound) => range_spans(column, bound, :below, is_included: false)
    :is_present => spans.between([cells.first_present_tag], [cells.missing_last])
  }
}

// Everything that begins with this cell.
fn span_of(cell: [u8]) -> Span { Span { low: cell, high: cells.past(cell) } }

fn list_spans(column: Column, values: [Value]) -> List<Span> {
  var listed = values.map(value => cells.encode_cell(column, value))
  listed.sort()
  listed.dedup()
  listed.map(cell => span_of(cell))
}

type Side = above | below

// The values that are present, and on one side of `bound`.
fn range_spans(column: Column, bound: Value, side: Side, is_included: Bool) -> List<Span> {
  own = span_of(cells.encode_cell(column, bound))
  if (side == :above) == (column.order == :ascending) {
    spans.between(if is_included { own.low } else { own.high }, [cells.missing_last])
  } else {
    spans.between([cells.first_present_tag], if is_included { own.high } else { own.low })
  }
}
