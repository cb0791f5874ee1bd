// The spec's rules, written as plainly as possible. Nothing here calls the package's code.
import ../src/columns { Column, Value }
import ../src/conditions { Condition, Direction, Test }
import ../src/options { Groups }

pub fn key_precedes(columns: [Column], a: [Value], b: [Value]) -> Bool {
  for at, column in columns {
    if a[at] != b[at] { return precedes(column, a[at], b[at]) }
  }

  false
}

// Whether a scan meets one key before another. Neither is ahead of a place that it begins with.
pub fn is_ahead(columns: [Column], a: [Value], b: [Value], direction: Direction) -> Bool {
  shared = columns[..min(a.size, b.size)]
  if direction == :forward { key_precedes(shared, a, b) } else { key_precedes(shared, b, a) }
}

// For two values that differ.
fn precedes(column: Column, a: Value, b: Value) -> Bool {
  if a == :missing { return column.missing == :first }
  if b == :missing { return column.missing == :last }
  if column.order == :ascending { is_less(a, b) } else { is_less(b, a) }
}

fn is_less(a: Value, b: Value) -> Bool {
  match (a, b) {
    (:int(x), :int(y)) => x < y
    (:text(x), :text(y)) => x < y
    else => false
  }
}

pub fn passes(test: Test, value: Value) -> Bool {
  match test {
    :equals(wanted) => value == wanted
    :one_of(wanted) => wanted.has(value)
    :between(low, high) => passes(:at_least(low), value) and passes(:at_most(high), value)
    :at_least(low) => value == low or is_less(low, value)
    :greater_than(low) => is_less(low, value)
    :at_most(high) => value == high or is_less(value, high)
    :less_than(high) => is_less(value, high)
    :is_present => value != :missing
  }
}

pub fn matches(columns: [Column], conditions: [Condition], key: [Value]) -> Bool {
  conditions.all(condition => {
    at = columns.find_where(column => column.name == condition.column) else panic("no such column")
    passes(condition.test, key[at])
  })
}

// Sorts the entries, and then filters every one.
pub fn query(
  columns: [Column],
  entries: Map<List<Value>, Int>,
  conditions: [Condition],
) -> List<(List<Value>, Int)> {
  var all = entries.map((key, value) => (key, value))
  all.sort_with((a, b) => key_precedes(columns, a.0, b.0))
  all.filter(entry => matches(columns, conditions, entry.0))
}

pub data Options { groups: Groups? = none, after: List<Value>? = none, limit: Int? = none }

// The number of columns that a group's rows agree in.
pub fn depth_of(columns: [Column], groups: Groups) -> Int {
  1 + (columns.find_where(column => column.name == groups.column) else panic("no such column"))
}

// Applies the options to the rows of `query`, and says whether the limit cut any off.
pub fn page(
  columns: [Column],
  matching: [(List<Value>, Int)],
  direction: Direction,
  options: Options,
) -> (List<(List<Value>, Int)>, Bool) {
  var rows = if direction == :forward { copy matching } else { matching.reversed() }
  if options.groups is some(groups) {
    rows = rows
      .group_by(row => copy row.0[..depth_of(columns, groups)])
      .values()
      .flat_map(members => copy members.first_items(groups.count))
  }

  if options.after is some(place) {
    rows.retain(row => is_ahead(columns, place, row.0, direction))
  }

  limit = options.limit else rows.size
  (rows.first_items(limit), rows.size > limit)
}

pub type Renaming = done(entries: Map<List<Value>, Int>, changed: Int) | key_taken(List<Value>)

// Puts every entry in a new map, under the key that it has after a rename. If two would share a
// key, gives the first such key in place of the map.
pub fn rename(
  columns: [Column],
  entries: Map<List<Value>, Int>,
  at: Int,
  old_value: Value,
  new_value: Value,
) -> Renaming {
  var after = Map<List<Value>, Int>(), changed = 0, shared_keys = List<List<Value>>()
  for key, value in entries {
    var new_key = copy key
    if key[at] == old_value { new_key[at] = new_value }
    if new_key != key { changed += 1 }
    if after.put(new_key, value) is not none { shared_keys.push(new_key) }
  }

  shared_keys.sort_with((a, b) => key_precedes(columns, a, b))
  if shared_keys.first() is some(key) {
    :key_taken(key)
  } else {
    :done(entries: after, changed: changed)
  }
}
