// What a query may ask of a column, and how that becomes spans of encoded keys.
part proofs/conditions

import ./cells
import ./columns { Column, Value }
import ./problems { Problem }
import ./spans { Span }

// `equals` and `one_of` may ask for `:missing`. The rest are ranges, which never match a missing
// value. A range compares the values themselves, so it means the same in a descending column.
pub type Test =
  | equals(Value)
  | one_of(List<Value>)
  | between(Value, Value)  // Both ends are included, and the lesser comes first.
  | at_least(Value)
  | greater_than(Value)
  | at_most(Value)
  | less_than(Value)
  | is_present

pub data Condition { column: Text, test: Test }

pub fn check_conditions(key_columns: [Column], conditions: [Condition]) fails Problem {
  proved require columns.have_distinct_names(key_columns)
  claim succeeds == all_fit(key_columns, conditions)

  for condition in conditions {
    column = key_columns.first_where(column => column.name == condition.column)
      else fail :unknown_column(condition.column)
    check_test(column, condition.test)
  }
}

fn check_test(column: Column, test: Test) fails Problem {
  claim succeeds == test.fits(column)

  match test {
    :equals(value) => column.check_value(value)
    :one_of(values) => for value in values { column.check_value(value) }
    :between(low, high) => {
      check_bound(column, low)
      check_bound(column, high)
    }
    :at_least(bound) | :greater_than(bound) | :at_most(bound) | :less_than(bound) =>
      check_bound(column, bound)
    :is_present => {}
  }
}

// A range with a missing end might mean "no limit" or "nothing", so it's refused.
fn check_bound(column: Column, bound: Value) fails Problem {
  if bound is :missing { fail :missing_bound(column.name) }
  column.check_value(bound)
}

// Returns the spans that a key's bytes, from this column's cell on, are in exactly when its value
// passes every condition on the column.
pub fn column_spans(column: Column, conditions: [Condition]) -> List<Span> {
  proved require every condition in conditions {
    if condition.column == column.name { condition.test.fits(column) }
  }

  claim spans.is_ordered(result) and end_at_cells(result)
  claim every value: Value {
    every bytes: List<u8> {
      if begins_with(bytes, column, value) {
        spans.covers(result, bytes) == value_passes(column, conditions, value)
      }
    }
  }

  var allowed = spans.between([], [cells.past_tags])
  for condition in conditions {
    if condition.column == column.name {
      allowed = spans.intersect(allowed, test_spans(column, condition.test))
    }
  }

  allowed
}

fn test_spans(column: Column, test: Test) -> List<Span> {
  proved require test.fits(column)
  claim spans.is_ordered(result) and end_at_cells(result)
  claim every value: Value {
    every bytes: List<u8> {
      if begins_with(bytes, column, value) { spans.covers(result, bytes) == test.passes(value) }
    }
  }

  match test {
    :equals(value) => list_spans(column, [value])
    :one_of(values) => list_spans(column, values)
    :between(low, high) => spans.intersect(
      range_spans(column, low, :above, is_included: true),
      range_spans(column, high, :below, is_included: true),
    )
    // A jump can aim for an end that's included, so "over 3" becomes "at least 4".
    :greater_than(:int(n)) if n < Int.max_value() =>
      range_spans(column, :int(n + 1), :above, is_included: true)
    :less_than(:int(n)) if n > Int.min_value() =>
      range_spans(column, :int(n - 1), :below, is_included: true)
    :at_least(bound) => range_spans(column, bound, :above, is_included: true)
    :greater_than(bound) => range_spans(column, bound, :above, is_included: false)
    :at_most(bound) => range_spans(column, bound, :below, is_included: true)
    :less_than(bound) => range_spans(column, bound, :below, is_included: false)
    :is_present => spans.between([cells.first_present_tag], [cells.missing_last])
  }
}

// Everything that begins with this cell.
fn span_of(cell: [u8]) -> Span { Span { low: cell, high: cells.past(cell) } }

fn list_spans(column: Column, values: [Value]) -> List<Span> {
  proved require every value in values { column.can_hold(value) }
  claim spans.is_ordered(result) and end_at_cells(result)
  claim every value: Value {
    every bytes: List<u8> {
      if begins_with(bytes, column, value) { spans.covers(result, bytes) == values.has(value) }
    }
  }

  var listed = values.map(value => cells.encode_cell(column, value))
  listed.sort()
  listed.dedup()
  prove every cell in listed {
    any value in values { cell == cells.cell_of(column, value) }
  }

  prove every value in values { listed.has(cells.cell_of(column, value)) }
  allowed = listed.map(cell => span_of(cell))
  proof listed_spans_are_right(column, values, listed, allowed)
  allowed
}

type Side = above | below

// The values that are present, and on one side of `bound`.
fn range_spans(column: Column, bound: Value, side: Side, is_included: Bool) -> List<Span> {
  proved require can_bound(column, bound)
  claim spans.is_ordered(result) and end_at_cells(result)
  claim every value: Value {
    every bytes: List<u8> {
      if begins_with(bytes, column, value) {
        spans.covers(result, bytes)
          == ((is_included and value == bound)
            or if side == :above {
              columns.is_less(bound, value)
            } else {
              columns.is_less(value, bound)
            })
      }
    }
  } by {
    bound_splits(bytes, column, value, bound)
  }

  own = span_of(cells.encode_cell(column, bound))
  proof cell_makes_edges(column, bound)
  if (side == :above) == (column.order == :ascending) {
    spans.between(if is_included { own.low } else { own.high }, [cells.missing_last])
  } else {
    spans.between([cells.first_present_tag], if is_included { own.high } else { own.low })
  }
}

// What the conditions mean, for claims.

pub spec fn Test.passes(self, value: Value) -> Bool {
  match self {
    :equals(wanted) => value == wanted
    :one_of(wanted) => wanted.has(value)
    :between(low, high) => (value == low or columns.is_less(low, value))
      and (value == high or columns.is_less(value, high))
    :at_least(low) => value == low or columns.is_less(low, value)
    :greater_than(low) => columns.is_less(low, value)
    :at_most(high) => value == high or columns.is_less(value, high)
    :less_than(high) => columns.is_less(value, high)
    :is_present => value is not :missing
  }
}

pub spec fn value_passes(column: Column, conditions: [Condition], value: Value) -> Bool {
  every condition in conditions {
    if condition.column == column.name { condition.test.passes(value) }
  }
}

pub spec fn key_passes(key_columns: [Column], conditions: [Condition], key: [Value]) -> Bool {
  key.size == key_columns.size
    and every at, column in key_columns { value_passes(column, conditions, key[at]) }
}

pub spec fn Test.fits(self, column: Column) -> Bool {
  match self {
    :equals(value) => column.can_hold(value)
    :one_of(values) => every value in values { column.can_hold(value) }
    :between(low, high) => can_bound(column, low) and can_bound(column, high)
    :at_least(bound) | :greater_than(bound) | :at_most(bound) | :less_than(bound) =>
      can_bound(column, bound)
    :is_present => true
  }
}

spec fn can_bound(column: Column, bound: Value) -> Bool {
  bound is not :missing and column.can_hold(bound)
}

// Whether each condition names a column, and suits it.
pub spec fn all_fit(key_columns: [Column], conditions: [Condition]) -> Bool {
  every condition in conditions {
    any column in key_columns {
      column.name == condition.column and condition.test.fits(column)
    }
  }
}

// Whether the bytes are a value's cell, followed by nothing or by other cells.
pub spec fn begins_with(bytes: [u8], column: Column, value: Value) -> Bool {
  cell = cells.cell_of(column, value)
  column.can_hold(value)
    and cell.is_prefix_of(bytes)
    and (bytes.size == cell.size or bytes[cell.size] < cells.past_tags)
}

// Whether no span ends partway through the keys that begin with one cell.
pub spec fn end_at_cells(allowed: [Span]) -> Bool {
  every span in allowed { is_edge(span.low) and is_edge(span.high) }
}

pub spec fn is_edge(bytes: [u8]) -> Bool {
  if [cells.past_tags].less(bytes) { return false }
  if not cells.has_cell(bytes) { return true }
  bytes.size == cells.cell_end(bytes) or bytes[cells.cell_end(bytes)..] == [cells.past_tags]
}
