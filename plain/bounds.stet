// Turns a column's conditions into spans of encoded keys.
part proofs/bounds

import ../src/columns { Column, Value }
import ../src/conditions { Condition, Test, can_bound, value_passes }
import ./cells
import ./spans { Span }

// Returns the spans that a key's bytes, from this column's cell on, are in exactly when its value
// passes every condition on the column.
pub fn column_spans(column: Column, conditions: [Condition]) -> List<Span> {
  proved require every condition in conditions {
    if condition.column == column.name { condition.test.fits(column) }
  }

  claim spans.is_ordered(result) and end_at_cells(result)
  claim every value: Value {
    every bytes: List<u8> {
      if begins_with(bytes, column, value) {
        spans.covers(result, bytes) == value_passes(column, conditions, value)
      }
    }
  }

  var allowed = all_spans(column)
  for condition in conditions {
    if condition.column == column.name {
      allowed = spans.intersect(allowed, test_spans(column, condition.test))
    }
  }

  allowed
}

// Every value that a column can hold. The spans end at its first and last values, where it has
// them, so that a jump can aim for the first, and a scan knows that nothing follows the last.
fn all_spans(column: Column) -> List<Span> {
  claim spans.is_ordered(result) and end_at_cells(result)
  claim every value: Value {
    every bytes: List<u8> {
      if begins_with(bytes, column, value) { spans.covers(result, bytes) }
    }
  }

  present = match column.kind {
    :int => spans.intersect(
      range_spans(column, :int(Int.min_value()), :above, is_included: true),
      range_spans(column, :int(Int.max_value()), :below, is_included: true),
    )
    :text => range_spans(column, :text(""), :above, is_included: true)
  }

  missing = span_of(cells.encode_cell(column, :missing))
  prove are_present(present)
  prove every value: Value {
    every bytes: List<u8> {
      if begins_with(bytes, column, value) {
        if value is :missing { missing.has(bytes) } else { spans.covers(present, bytes) }
      }
    }
  }

  if column.missing == :first { [missing] + present } else { present + [missing] }
}

fn test_spans(column: Column, test: Test) -> List<Span> {
  proved require test.fits(column)
  claim spans.is_ordered(result) and end_at_cells(result)
  claim every value: Value {
    every bytes: List<u8> {
      if begins_with(bytes, column, value) { spans.covers(result, bytes) == test.passes(value) }
    }
  }

  match test {
    :equals(value) => list_spans(column, [value])
    :one_of(values) => list_spans(column, values)
    :between(low, high) => spans.intersect(
      range_spans(column, low, :above, is_included: true),
      range_spans(column, high, :below, is_included: true),
    )
    // A jump can aim for an end that's included, so "over 3" becomes "at least 4".
    :greater_than(:int(n)) if n < Int.max_value() =>
      range_spans(column, :int(n + 1), :above, is_included: true)
    :less_than(:int(n)) if n > Int.min_value() =>
      range_spans(column, :int(n - 1), :below, is_included: true)
    :at_least(bound) => range_spans(column, bound, :above, is_included: true)
    :greater_than(bound) => range_spans(column, bound, :above, is_included: false)
    :at_most(bound) => range_spans(column, bound, :below, is_included: true)
    :less_than(bound) => range_spans(column, bound, :below, is_included: false)
    :is_present => spans.between([cells.first_present_tag], [cells.missing_last])
  }
}

// Everything that begins with this cell.
fn span_of(cell: [u8]) -> Span { Span { low: cell, high: cells.past(cell) } }

fn list_spans(column: Column, values: [Value]) -> List<Span> {
  proved require every value in values { column.can_hold(value) }
  claim spans.is_ordered(result) and end_at_cells(result)
  claim every value: Value {
    every bytes: List<u8> {
      if begins_with(bytes, column, value) { spans.covers(result, bytes) == values.has(value) }
    }
  }

  var listed = values.map(value => cells.encode_cell(column, value))
  listed.sort()
  listed.dedup()
  prove every cell in listed {
    any value in values { cell == cells.cell_of(column, value) }
  }

  prove every value in values { listed.has(cells.cell_of(column, value)) }
  allowed = listed.map(cell => span_of(cell))
  proof listed_spans_are_right(column, values, listed, allowed)
  allowed
}

type Side = above | below

// The values that are present, and on one side of `bound`.
fn range_spans(column: Column, bound: Value, side: Side, is_included: Bool) -> List<Span> {
  proved require can_bound(column, bound)
  claim spans.is_ordered(result) and end_at_cells(result) and are_present(result)
  claim every value: Value {
    every bytes: List<u8> {
      if begins_with(bytes, column, value) {
        spans.covers(result, bytes)
          == ((is_included and value == bound)
            or if side == :above {
              columns.is_less(bound, value)
            } else {
              columns.is_less(value, bound)
            })
      }
    }
  } by {
    bound_splits(bytes, column, value, bound)
  }

  own = span_of(cells.encode_cell(column, bound))
  proof cell_makes_edges(column, bound)
  if (side == :above) == (column.order == :ascending) {
    spans.between(if is_included { own.low } else { own.high }, [cells.missing_last])
  } else {
    spans.between([cells.first_present_tag], if is_included { own.high } else { own.low })
  }
}

// Whether the bytes are a value's cell, followed by nothing or by other cells.
pub spec fn begins_with(bytes: [u8], column: Column, value: Value) -> Bool {
  cell = cells.cell_of(column, value)
  column.can_hold(value)
    and cell.is_prefix_of(bytes)
    and (bytes.size == cell.size or bytes[cell.size] < cells.past_tags)
}

// Whether the spans lie between the two places that a missing value can have.
spec fn are_present(allowed: [Span]) -> Bool {
  every span in allowed {
    not span.low.less([cells.first_present_tag]) and not [cells.missing_last].less(span.high)
  }
}

// Whether no span ends partway through the keys that begin with one cell.
pub spec fn end_at_cells(allowed: [Span]) -> Bool {
  every span in allowed { is_edge(span.low) and is_edge(span.high) }
}

pub spec fn is_edge(bytes: [u8]) -> Bool {
  if [cells.past_tags].less(bytes) { return false }
  if not cells.has_cell(bytes) { return true }
  bytes.size == cells.cell_end(bytes) or bytes[cells.cell_end(bytes)..] == [cells.past_tags]
}
