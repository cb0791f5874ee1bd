// The options of a query, which apply after its conditions.
import ./problems { Problem }

pub fn check_limit(limit: Int?) fails Problem {
  if limit is some(most) and most < 1 { fail :limit_below_one(most) }
}
