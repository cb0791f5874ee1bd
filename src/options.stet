// The options of a query, which apply after its conditions.
import ./columns { Column, Value }
import ./problems { Problem }

// A place is a whole key, or a key's first values.
pub fn check_place(key_columns: [Column], after: [Value]?) fails Problem {
  place = after else return
  if not (1 <= place.size <= key_columns.size) {
    fail :wrong_place_size(most: key_columns.size, given: place.size)
  }

  columns.check_key(key_columns[..place.size], place)
}

pub fn check_limit(limit: Int?) fails Problem {
  if limit is some(most) and most < 1 { fail :limit_below_one(most) }
}
