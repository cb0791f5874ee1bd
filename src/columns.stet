// The columns of a key, and the values that they hold.
import ./problems { Problem }

// What a key holds in one column. Numbers go in order of size, and texts in order of their UTF-8
// bytes.
pub type Value = missing | int(Int) | text(Text)

// Without this, other packages couldn't print a key.
Value is Shown {
  fn text(self) -> Text {
    match self {
      :missing => "(missing)"
      :int(number) => "{number}"
      :text(text) => text
    }
  }
}

pub type Kind = int | text
pub type Order = ascending | descending

// Where a column's missing values go in key order, whether the column ascends or descends.
pub type Missing = first | last

pub data Column { name: Text, kind: Kind, order: Order = :ascending, missing: Missing = :last }

// Any column may have a missing value.
pub fn Column.can_hold(self, value: Value) -> Bool {
  claim result == (value is :missing or (value is :int(_)) == (@kind == :int))

  match value {
    :missing => true
    :int(_) => @kind == :int
    :text(_) => @kind == :text
  }
}

pub fn check_columns(columns: [Column]) fails Problem {
  claim succeeds == (columns.size > 0 and have_distinct_names(columns))
  claim if fails Problem(problem) { is_true_of_columns(problem, columns) }

  if columns.is_empty() { fail :no_columns }
  for at, column in columns {
    if columns[..at].any(earlier => earlier.name == column.name) {
      fail :repeated_column(column.name)
    }
  }
}

pub fn check_key(columns: [Column], key: [Value]) fails Problem {
  claim succeeds == fits(columns, key)
  claim if fails Problem(problem) { is_true_of_key(problem, columns, key) }

  if key.size != columns.size {
    fail :wrong_key_size(expected: columns.size, given: key.size)
  }

  for at, column in columns { column.check_value(key[at]) }
}

internal fn Column.check_value(self, value: Value) fails Problem {
  if not @can_hold(value) { fail :wrong_kind(@name) }
}

// What each problem means, for claims.

pub spec fn is_true_of_columns(problem: Problem, columns: [Column]) -> Bool {
  match problem {
    :no_columns => columns.size == 0
    :repeated_column(name) => any j in 0..columns.size {
      any i in 0..j { columns[i].name == name and columns[j].name == name }
    }
    else => false
  }
}

pub spec fn is_true_of_key(problem: Problem, columns: [Column], key: [Value]) -> Bool {
  match problem {
    :wrong_key_size(expected, given) =>
      expected == columns.size and given == key.size and given != expected
    :wrong_kind(name) => key.size == columns.size
      and any at, column in columns { column.name == name and not column.can_hold(key[at]) }
    else => false
  }
}

// The declared order, for claims.

pub spec fn have_distinct_names(columns: [Column]) -> Bool {
  every j in 0..columns.size {
    every i in 0..j { columns[i].name != columns[j].name }
  }
}

pub spec fn fits(columns: [Column], key: [Value]) -> Bool {
  key.size == columns.size and every at, column in columns { column.can_hold(key[at]) }
}

// False if either value is missing.
pub spec fn is_less(a: Value, b: Value) -> Bool {
  (a is :int(m) and b is :int(n) and m < n)
    or (a is :text(s) and b is :text(t) and s.bytes.less(t.bytes))
}

pub spec fn Column.precedes(self, a: Value, b: Value) -> Bool {
  if a is :missing { return b is not :missing and @missing == :first }
  if b is :missing { return @missing == :last }
  if @order == :ascending { is_less(a, b) } else { is_less(b, a) }
}

// The first column in which two keys differ decides their order.
pub spec fn key_precedes(columns: [Column], a: [Value], b: [Value]) -> Bool {
  if columns.size == 0 or a.size == 0 or b.size == 0 { return false }
  if a[0] == b[0] {
    key_precedes(columns[1..], a[1..], b[1..])
  } else {
    columns[0].precedes(a[0], b[0])
  }
}
