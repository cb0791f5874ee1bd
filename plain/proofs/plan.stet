// Why a plan accepts just the keys that pass, before and after its spans are tightened.
part of plan

import ./byte_order

spec fn decides(level: [Span], column: Column, wanted: [Condition]) -> Bool {
  every value: Value {
    every bytes: List<u8> {
      if bounds.begins_with(bytes, column, value) {
        spans.covers(level, bytes) == conditions.value_passes(column, wanted, value)
      }
    }
  }
}

proof fn first_value_begins_key(key_columns: [Column], bytes: [u8], key: [Value]) {
  require cells.spells(key_columns, bytes, key), key.size > 0
  claim bounds.begins_with(bytes, key_columns[0], key[0]) and cells.has_cell(bytes)
  claim cells.spells(key_columns[1..], bytes[cells.cell_end(bytes)..], key[1..])

  cells.cell_is_whole(key_columns[0], key[0], cells.bytes_of(key_columns[1..], key[1..]))
}

pub proof fn keys_begin_with_values(key_columns: [Column], bytes: [u8]) {
  require cells.is_key(key_columns, bytes), key_columns.size > 0
  claim any value: Value { bounds.begins_with(bytes, key_columns[0], value) }
}

proof fn each_value_begins_a_tail(key_columns: [Column], bytes: [u8], key: [Value], at: Int) {
  require cells.spells(key_columns, bytes, key), 0 <= at < key.size, bytes.size <= Size.max_items()
  decreases at
  claim any tail: List<u8> { bounds.begins_with(tail, key_columns[at], key[at]) }

  first_value_begins_key(key_columns, bytes, key)
  if at > 0 {
    each_value_begins_a_tail(key_columns[1..], bytes[cells.cell_end(bytes)..], key[1..], at - 1)
  }
}

proof fn levels_decide(
  levels: [List<Span>],
  key_columns: [Column],
  wanted: [Condition],
  bytes: [u8],
  key: [Value],
) {
  require cells.spells(key_columns, bytes, key), bytes.size <= Size.max_items()
  require levels.size <= key_columns.size
  require every i, level in levels { decides(level, key_columns[i], wanted) }
  decreases levels.size
  claim accepts(levels, bytes)
    == every i in 0..levels.size { conditions.value_passes(key_columns[i], wanted, key[i]) }

  if levels.size > 0 {
    first_value_begins_key(key_columns, bytes, key)
    levels_decide(levels[1..], key_columns[1..], wanted, bytes[cells.cell_end(bytes)..], key[1..])
  }
}

// Whether two levels agree on all the bytes that the next level allows.
spec fn are_interchangeable(a: [Span], b: [Span], next: [Span]) -> Bool {
  every bytes: List<u8> {
    if is_followed_by(bytes, next) { spans.covers(a, bytes) == spans.covers(b, bytes) }
  }
}

spec fn is_followed_by(bytes: [u8], next: [Span]) -> Bool {
  cells.has_cell(bytes) and spans.covers(next, bytes[cells.cell_end(bytes)..])
}

proof fn level_can_be_replaced(levels: [List<Span>], at: Int, other: [Span], bytes: [u8]) {
  require 0 <= at < levels.size - 1, bytes.size <= Size.max_items()
  require are_interchangeable(levels[at], other, levels[at + 1])
  decreases at
  claim accepts(levels.with_item_at(at, other), bytes) == accepts(levels, bytes)

  if at > 0 and cells.has_cell(bytes) {
    level_can_be_replaced(levels[1..], at - 1, other, bytes[cells.cell_end(bytes)..])
  }
}

spec fn low_with(low: [u8], start: [u8]) -> [u8] {
  if cells.cell_end(low) == low.size { low + start } else { low }
}

spec fn high_with(high: [u8], end: [u8]) -> [u8] {
  if high.size == 0 or high[high.size - 1] != cells.past_tags { return high }
  cell = high[..high.size - 1]
  if cells.cell_end(cell) == cell.size { cell + end } else { high }
}

proof fn tight_ends_agree(span: Span, start: [u8], end: [u8], bytes: [u8]) {
  require cells.has_cell(bytes), not [cells.past_tags].less(end)
  require not bytes[cells.cell_end(bytes)..].less(start), bytes[cells.cell_end(bytes)..].less(end)
  claim bytes.less(low_with(span.low, start)) == bytes.less(span.low)
  claim bytes.less(high_with(span.high, end)) == bytes.less(span.high)

  rest = bytes[cells.cell_end(bytes)..]
  if cells.cell_end(span.low) == span.low.size {
    if span.low.is_prefix_of(bytes) {
      cells.cell_is_first(span.low, bytes)
    } else {
      byte_order.prefix_decides(span.low, start, bytes)
    }
  }

  if high_with(span.high, end) != span.high {
    cell = span.high[..span.high.size - 1]
    prove span.high == cell + [cells.past_tags]
    if cell.is_prefix_of(bytes) {
      byte_order.shared_prefix_is_ignored(cell, rest, [cells.past_tags])
    } else {
      byte_order.prefix_decides(cell, end, bytes)
    }
  }
}

proof fn tight_span_is_inside(low: [u8], high: [u8], start: [u8], end: [u8]) {
  require low.less(high), bounds.is_edge(low), bounds.is_edge(high)
  require start.less(end), not [cells.past_tags].less(end)
  claim not low_with(low, start).less(low) and not high.less(high_with(high, end))
  claim low_with(low, start).less(high_with(high, end))

  if cells.cell_end(low) == low.size and low.is_prefix_of(high) {
    prove high[..high.size - 1] == low
    return
  }

  if cells.cell_end(low) == low.size { byte_order.prefix_decides(low, start, high) }
  if high_with(high, end) != high {
    cell = high[..high.size - 1]
    if cell.is_prefix_of(low_with(low, start)) {
      cells.cell_is_first(cell, low_with(low, start))
      if cells.cell_end(low) == low.size {
        cells.cell_is_first(low, low + start)
      } else {
        cells.cell_is_first(cell, low)
      }

      prove false
    }

    byte_order.prefix_decides(cell, [cells.past_tags], low_with(low, start))
  }
}

proof fn tightening_is_safe(level: [Span], tight: [Span], next: [Span]) {
  require is_level(level), bounds.end_at_cells(level), is_level(next), tight.size == level.size
  require every at, span in level {
    tight[at].low == low_with(span.low, next[0].low)
      and tight[at].high == high_with(span.high, next[next.size - 1].high)
  }

  claim is_level(tight) and are_interchangeable(level, tight, next)

  start = next[0].low
  end = next[next.size - 1].high
  prove every at, span in level {
    not tight[at].low.less(span.low)
      and not span.high.less(tight[at].high)
      and tight[at].low.less(tight[at].high)
  } by {
    tight_span_is_inside(span.low, span.high, start, end)
  }

  prove every bytes: List<u8> {
    if is_followed_by(bytes, next) { spans.covers(level, bytes) == spans.covers(tight, bytes) }
  } by {
    prove every at, span in level { span.has(bytes) == tight[at].has(bytes) } by {
      tight_ends_agree(span, start, end, bytes)
    }
  }
}
