// A query's conditions, in the form that a scan tests keys against.
import ./columns { Column }
import ./conditions { Condition }
import ./spans { Span }

// A key matches if, for each of the first `levels.size` columns, its bytes from that column's cell
// on are in one of that level's spans. Later columns have no conditions.
pub type Plan { pub readonly levels: List<List<Span>> }

pub fn Plan.everything() -> Plan { Plan { levels: [] } }

// Returns none if some column's conditions rule out every value.
pub fn Plan.of(key_columns: [Column], wanted: [Condition]) -> Plan? {
  var levels = List<List<Span>>()
  for column in key_columns[..depth(key_columns, wanted)] {
    allowed = conditions.column_spans(column, wanted)
    if allowed.is_empty() { return none }
    levels.push(allowed)
  }

  Plan { levels }
}

// The number of columns up to the last one that has a condition.
fn depth(key_columns: [Column], wanted: [Condition]) -> Size {
  last = key_columns.find_last_where(column => wanted.any(each => each.column == column.name))
  if last is some(at) { at + 1 } else { 0 }
}
