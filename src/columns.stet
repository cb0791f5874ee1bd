// The columns of a key, and the values that they hold.
import ./problems { Problem }

// What a key holds in one column. Numbers go in order of size, and texts in order of their UTF-8
// bytes.
pub type Value = missing | int(Int) | text(Text)

pub type Kind = int | text
pub type Order = ascending | descending

// Where a column's missing values go in key order, whether the column ascends or descends.
pub type Missing = first | last

pub data Column { name: Text, kind: Kind, order: Order = :ascending, missing: Missing = :last }

// Any column may have a missing value.
fn Column.can_hold(self, value: Value) -> Bool {
  match value {
    :missing => true
    :int(_) => @kind == :int
    :text(_) => @kind == :text
  }
}

pub fn check_columns(columns: [Column]) fails Problem {
  if columns.is_empty() { fail :no_columns }
  for at, column in columns {
    if columns[..at].any(earlier => earlier.name == column.name) {
      fail :repeated_column(column.name)
    }
  }
}

pub fn check_key(columns: [Column], key: [Value]) fails Problem {
  if key.size != columns.size {
    fail :wrong_key_size(expected: columns.size, given: key.size)
  }

  for at, column in columns { column.check_value(key[at]) }
}

internal fn Column.check_value(self, value: Value) fails Problem {
  if not @can_hold(value) { fail :wrong_kind(@name) }
}
