// The options of a query, which apply after its conditions.
import ./columns { Column, Value }
import ./conditions { Direction }
import ./problems { Problem }
import ./store { Entry }

// Rows that agree in this column and all before it are a group, which gives its first `count`.
pub data Groups { column: Text, count: Int }

// The same, once it's checked. `depth` is the number of columns that a group's rows agree in.
pub data Grouping { depth: Size, count: Int }

pub fn check_groups(key_columns: [Column], groups: Groups?) -> Grouping? fails Problem {
  claim succeeds == groups_fit(key_columns, groups)
  claim if fails Problem(problem) { is_true_of_groups(problem, key_columns, groups) }
  claim if succeeds { result == grouping_of(key_columns, groups) }

  by = try groups
  at = key_columns.find_where(column => column.name == by.column)
    else fail :unknown_column(by.column)
  if by.count < 1 { fail :count_below_one(by.count) }
  Grouping { depth: at + 1, count: by.count }
}

// A place is a whole key, or a key's first values.
pub fn check_place(key_columns: [Column], after: [Value]?) fails Problem {
  claim succeeds == place_fits(key_columns, after)
  claim if fails Problem(problem) { is_true_of_place(problem, key_columns, after) }

  place = after else return
  if not (1 <= place.size <= key_columns.size) {
    fail :wrong_place_size(most: key_columns.size, given: place.size)
  }

  columns.check_key(key_columns[..place.size], place)
}

pub fn check_limit(limit: Int?) fails Problem {
  claim succeeds == limit_fits(limit)
  claim if fails Problem(problem) { is_true_of_limit(problem, limit) }

  if limit is some(most) and most < 1 { fail :limit_below_one(most) }
}

// What fits, and what each problem means, for claims.

pub spec fn groups_fit(key_columns: [Column], groups: Groups?) -> Bool {
  by = groups else return true
  by.count >= 1 and any column in key_columns { column.name == by.column }
}

pub spec fn place_fits(key_columns: [Column], after: [Value]?) -> Bool {
  place = after else return true
  1 <= place.size <= key_columns.size
    and every at, value in place { key_columns[at].can_hold(value) }
}

pub spec fn limit_fits(limit: Int?) -> Bool { limit is not some(most) or most >= 1 }

pub spec fn is_true_of_groups(problem: Problem, key_columns: [Column], groups: Groups?) -> Bool {
  by = groups else return false
  match problem {
    :unknown_column(name) => name == by.column
      and every column in key_columns { column.name != name }
    :count_below_one(count) => count == by.count and count < 1
    else => false
  }
}

pub spec fn is_true_of_place(problem: Problem, key_columns: [Column], after: [Value]?) -> Bool {
  place = after else return false
  match problem {
    :wrong_place_size(most, given) =>
      most == key_columns.size and given == place.size and not (1 <= given <= most)
    :wrong_kind(name) => place.size <= key_columns.size and any at, value in place {
      key_columns[at].name == name and not key_columns[at].can_hold(value)
    }
    else => false
  }
}

pub spec fn is_true_of_limit(problem: Problem, limit: Int?) -> Bool {
  problem is :limit_below_one(most) and limit == most and most < 1
}

// What the options mean, for claims.

// What the groups and the place leave of the entries that match.
pub spec fn applied<V: Owned>(
  matching: [Entry<V>],
  key_columns: [Column],
  direction: Direction,
  grouping: Grouping?,
  after: [Value]?,
) -> List<Entry<V>> {
  matching.filter(entry => is_kept(entry.key, matching, key_columns, direction, grouping, after))
}

// The place has no say in which rows are their group's first.
pub spec fn is_kept<V: Owned>(
  key: [Value],
  matching: [Entry<V>],
  key_columns: [Column],
  direction: Direction,
  grouping: Grouping?,
  after: [Value]?,
) -> Bool {
  (grouping is not some(by)
      or matching.count(other => leads(other.key, key, key_columns, direction, by.depth))
        < by.count)
    and (after is not some(place) or is_ahead(key_columns, place, key, direction))
}

// Whether one key is in the same group as another, and is met before it.
pub spec fn leads(
  a: [Value],
  b: [Value],
  key_columns: [Column],
  direction: Direction,
  depth: Int,
) -> Bool {
  depth <= min(a.size, b.size)
    and (every at in 0..depth { a[at] == b[at] })
    and is_ahead(key_columns, a, b, direction)
}

// The first items, as far as the limit.
pub spec fn cut<V: Owned>(entries: [Entry<V>], limit: Int?) -> List<Entry<V>> {
  if limit is some(most) and 0 <= most < entries.size { entries[..most] } else { entries }
}

pub spec fn grouping_of(key_columns: [Column], groups: Groups?) -> Grouping? {
  require key_columns.size <= Size.max_items()

  by = try groups
  at = try key_columns.find_where(column => column.name == by.column)
  Grouping { depth: Size(at + 1), count: by.count }
}

// Whether a scan meets one key before another. Neither is ahead of a place that it begins with.
pub spec fn is_ahead(key_columns: [Column], a: [Value], b: [Value], direction: Direction) -> Bool {
  if direction == :forward {
    columns.key_precedes(key_columns, a, b)
  } else {
    columns.key_precedes(key_columns, b, a)
  }
}
