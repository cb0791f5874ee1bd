// A query's conditions, in the form that a scan tests keys against.
part proofs/plan

import ./bounds
import ./cells
import ../src/columns { Column, Value }
import ../src/conditions { Condition }
import ./spans { Span }

// A key matches if, for each of the first `levels.size` columns, its bytes from that column's cell
// on are in one of that level's spans. Later columns have no conditions.
pub type Plan { pub readonly levels: List<List<Span>> }
  claim every level in @levels { is_level(level) }

pub fn Plan.everything() -> Plan { Plan { levels: [] } }

// Returns none if some column's conditions rule out every value.
pub fn Plan.of(key_columns: [Column], wanted: [Condition]) -> Plan? {
  proved require columns.have_distinct_names(key_columns)
    and conditions.all_fit(key_columns, wanted)
  claim if result is some(plan) { plan.levels.size <= key_columns.size }

  // The plan accepts a key's bytes exactly when the key passes every condition.
  claim every key: List<Value> {
    every bytes: List<u8> {
      if cells.spells(key_columns, bytes, key) {
        (result is some(plan) and accepts(plan.levels, bytes))
          == conditions.key_passes(key_columns, wanted, key)
      }
    }
  }

  var levels = List<List<Span>>()
  for at, column in key_columns[..depth(key_columns, wanted)] {
    invariant every i, level in levels {
      is_level(level) and bounds.end_at_cells(level) and decides(level, key_columns[i], wanted)
    }

    allowed = bounds.column_spans(column, wanted)
    if allowed.is_empty() {
      prove every key: List<Value> {
        every bytes: List<u8> {
          if cells.spells(key_columns, bytes, key) {
            not conditions.value_passes(column, wanted, key[at])
          }
        }
      } by {
        each_value_begins_a_tail(key_columns, bytes, key, at)
      }

      return none
    }

    levels.push(allowed)
  }

  spec loose = levels
  prove every key: List<Value> {
    every bytes: List<u8> {
      if cells.spells(key_columns, bytes, key) {
        accepts(loose, bytes) == conditions.key_passes(key_columns, wanted, key)
      }
    }
  } by {
    levels_decide(loose, key_columns, wanted, bytes, key)
  }

  for at in reverse 1..levels.size {
    invariant every i in 0..at - 1 { bounds.end_at_cells(levels[i]) }
    invariant every level in levels { is_level(level) }

    // Tightening changes where jumps land, and never what matches.
    invariant every bytes: List<u8> { accepts(levels, bytes) == accepts(loose, bytes) }

    tight = tightened(levels[at - 1], levels[at])
    prove every bytes: List<u8> {
      accepts(levels.with_item_at(at - 1, tight), bytes) == accepts(levels, bytes)
    } by {
      level_can_be_replaced(levels, at - 1, tight, bytes)
    }

    levels[at - 1] = tight
  }

  Plan { levels }
}

// The number of columns up to the last one that has a condition.
fn depth(key_columns: [Column], wanted: [Condition]) -> Size {
  claim result <= key_columns.size
  claim every at in result..key_columns.size {
    every each in wanted { each.column != key_columns[at].name }
  }

  last = key_columns.find_last_where(column => wanted.any(each => each.column == column.name))
  if last is some(at) { at + 1 } else { 0 }
}

// Where a span includes the value at one of its ends, moves that end in to where the next level
// starts or finishes. A jump then lands on all the columns at once, and a scan that has used up a
// span's last value goes straight to the next span, or stops.
fn tightened(level: [Span], next: [Span]) -> List<Span> {
  proved require is_level(level) and bounds.end_at_cells(level) and is_level(next)
  claim is_level(result) and are_interchangeable(level, result, next)

  start = next[0].low
  end = next[next.size - 1].high
  tight =
    level.map(span => Span { low: tight_low(span.low, start), high: tight_high(span.high, end) })
  proof tightening_is_safe(level, tight, next)
  tight
}

fn tight_low(low: [u8], start: [u8]) -> List<u8> {
  claim result == low_with(low, start)

  if cells.is_cell(low) { concat([low, start]) } else { low }
}

fn tight_high(high: [u8], end: [u8]) -> List<u8> {
  claim result == high_with(high, end)

  if high.strip_suffix([cells.past_tags]) is some(cell) and cells.is_cell(cell) {
    concat([cell, end])
  } else {
    high
  }
}

pub spec fn accepts(levels: [List<Span>], bytes: [u8]) -> Bool {
  if levels.size == 0 { return true }
  cells.has_cell(bytes)
    and spans.covers(levels[0], bytes)
    and accepts(levels[1..], bytes[cells.cell_end(bytes)..])
}

pub spec fn is_level(level: [Span]) -> Bool {
  level.size > 0
    and spans.is_ordered(level)
    and every span in level { not [cells.past_tags].less(span.high) }
}
