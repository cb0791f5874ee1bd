// The options of a query, which apply after its conditions.
import ./columns { Column, Value }
import ./problems { Problem }

// Rows that agree in this column and all before it are a group, which gives its first `count`.
pub data Groups { column: Text, count: Int }

// The same, once it's checked. `depth` is the number of columns that a group's rows agree in.
pub data Grouping { depth: Size, count: Int }

pub fn check_groups(key_columns: [Column], groups: Groups?) -> Grouping? fails Problem {
  by = try groups
  at = key_columns.find_where(column => column.name == by.column)
    else fail :unknown_column(by.column)
  if by.count < 1 { fail :count_below_one(by.count) }
  Grouping { depth: at + 1, count: by.count }
}

// A place is a whole key, or a key's first values.
pub fn check_place(key_columns: [Column], after: [Value]?) fails Problem {
  place = after else return
  if not (1 <= place.size <= key_columns.size) {
    fail :wrong_place_size(most: key_columns.size, given: place.size)
  }

  columns.check_key(key_columns[..place.size], place)
}

pub fn check_limit(limit: Int?) fails Problem {
  if limit is some(most) and most < 1 { fail :limit_below_one(most) }
}
