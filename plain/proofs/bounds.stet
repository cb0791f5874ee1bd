// Why comparing a key's bytes with a span's ends compares the values.
part of bounds

import ./byte_order

pub proof fn bound_splits(bytes: [u8], column: Column, value: Value, bound: Value) {
  spec cell = cells.cell_of(column, bound)

  require begins_with(bytes, column, value), column.can_hold(bound)

  claim bytes.less(cell) == column.precedes(value, bound)
  claim bytes.less(cell + [cells.past_tags]) == (value == bound or column.precedes(value, bound))
  claim value == bound or column.precedes(value, bound) != column.precedes(bound, value)

  rest = bytes[cells.cell_of(column, value).size..]
  if value != bound {
    cells.cells_decide(column, value, rest, bound, [])
    cells.cells_decide(column, value, rest, bound, [cells.past_tags])
  }
}

proof fn tag_tells_presence(bytes: [u8], column: Column, value: Value) {
  about begins_with(bytes, column, value)

  require begins_with(bytes, column, value)

  claim bytes.less([cells.past_tags]) and not bytes.less([])
  claim bytes.less([cells.first_present_tag]) == (value is :missing and column.missing == :first)
  claim bytes.less([cells.missing_last]) == not (value is :missing and column.missing == :last)
}

proof fn cell_makes_edges(column: Column, value: Value) {
  spec cell = cells.cell_of(column, value)

  claim is_edge(cell) and is_edge(cell + [cells.past_tags])

  cells.cell_is_whole(column, value, [])
  cells.cell_is_whole(column, value, [cells.past_tags])
}

proof fn cell_spans_are_apart(column: Column, values: [Value], low: [u8], high: [u8]) {
  require every value in values { column.can_hold(value) }
  require any value in values { low == cells.cell_of(column, value) }
  require any value in values { high == cells.cell_of(column, value) }
  require low.less(high)
  claim not high.less(low + [cells.past_tags])

  if values.first_where(value => low == cells.cell_of(column, value)) is some(a)
      and values.first_where(value => high == cells.cell_of(column, value)) is some(b) {
    cells.cells_sort(column, a, b)
    cells.cells_decide(column, a, [cells.past_tags], b, [])
  }
}

proof fn listed_spans_are_right(
  column: Column,
  values: [Value],
  listed: [List<u8>],
  allowed: [Span],
) {
  require every value in values {
    column.can_hold(value) and listed.has(cells.cell_of(column, value))
  }

  require every cell in listed {
    any value in values { cell == cells.cell_of(column, value) }
  }

  require every j in 0..listed.size {
    every i in 0..j { listed[i].less(listed[j]) }
  }

  require allowed.size == listed.size
  require every at, span in allowed {
    span.low == listed[at] and span.high == listed[at] + [cells.past_tags]
  }

  claim spans.is_ordered(allowed) and end_at_cells(allowed)
  claim every value: Value {
    every bytes: List<u8> {
      if begins_with(bytes, column, value) { spans.covers(allowed, bytes) == values.has(value) }
    }
  } by {
    prove every bound in values {
      (not bytes.less(cells.cell_of(column, bound))
          and bytes.less(cells.cell_of(column, bound) + [cells.past_tags]))
        == (value == bound)
    } by {
      bound_splits(bytes, column, value, bound)
    }

    prove if values.has(value) { spans.covers(allowed, bytes) } by {
      if listed.find_where(cell => cell == cells.cell_of(column, value)) is some(at) {
        prove allowed[at].has(bytes)
      }
    }

    prove every at, span in allowed {
      if span.has(bytes) { values.has(value) }
    } by {
      prove any bound in values { listed[at] == cells.cell_of(column, bound) }
    }
  }

  prove every value in values {
    is_edge(cells.cell_of(column, value))
      and is_edge(cells.cell_of(column, value) + [cells.past_tags])
  } by {
    cell_makes_edges(column, value)
  }

  prove every j in 0..listed.size {
    every i in 0..j { not allowed[j].low.less(allowed[i].high) }
  } by {
    cell_spans_are_apart(column, values, listed[i], listed[j])
  }
}
