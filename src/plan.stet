// A query's conditions, in the form that a scan tests keys against.
import ./cells
import ./columns { Column }
import ./conditions { Condition }
import ./spans { Span }

// A key matches if, for each of the first `levels.size` columns, its bytes from that column's cell
// on are in one of that level's spans. Later columns have no conditions.
pub type Plan { pub readonly levels: List<List<Span>> }

pub fn Plan.everything() -> Plan { Plan { levels: [] } }

// Returns none if some column's conditions rule out every value.
pub fn Plan.of(key_columns: [Column], wanted: [Condition]) -> Plan? {
  proved require columns.have_distinct_names(key_columns)
    and conditions.all_fit(key_columns, wanted)

  var levels = List<List<Span>>()
  for column in key_columns[..depth(key_columns, wanted)] {
    allowed = conditions.column_spans(column, wanted)
    if allowed.is_empty() { return none }
    levels.push(allowed)
  }

  for level in reverse 1..levels.size { tighten(edit levels[level - 1], levels[level]) }
  Plan { levels }
}

// Where a span includes the value at one of its ends, moves that end in to where the next level
// starts or finishes. A jump then lands on all the columns at once, and a scan that has used up a
// span's last value goes straight to the next span, or stops.
fn tighten(edit level: [Span], next: [Span]) {
  for edit span in level {
    if cells.is_cell(span.low) { span.low.extend(next[0].low) }
    if span.high.strip_suffix([cells.past_tags]) is some(cell) and cells.is_cell(cell) {
      span.high = concat([cell, next[next.size - 1].high])
    }
  }
}

// The number of columns up to the last one that has a condition.
fn depth(key_columns: [Column], wanted: [Condition]) -> Size {
  last = key_columns.find_last_where(column => wanted.any(each => each.column == column.name))
  if last is some(at) { at + 1 } else { 0 }
}
