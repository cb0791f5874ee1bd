// The columns of a key, and the values that they hold.

// What a key holds in one column. Numbers go in order of size, and texts in order of their UTF-8
// bytes.
pub type Value = missing | int(Int) | text(Text)

pub type Kind = int | text
pub type Order = ascending | descending

// Where a column's missing values go in key order, whether the column ascends or descends.
pub type Missing = first | last

pub data Column { name: Text, kind: Kind, order: Order = :ascending, missing: Missing = :last }

// Any column may have a missing value.
pub fn Column.can_hold(self, value: Value) -> Bool {
  match value {
    :missing => true
    :int(_) => @kind == :int
    :text(_) => @kind == :text
  }
}
