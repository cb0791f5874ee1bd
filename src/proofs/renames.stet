// What a rename promises, in the caller's own terms, and why its query finds the right keys.
part of compound_map

// Whether a rename happens or is refused, nothing that's stored is lost or replaced.
fn rename_loses_nothing(
  edit map: CompoundMap<Int>,
  column: Str,
  old_value: Value,
  new_value: Value,
) {
  spec at = renames.position(old map.columns, column)

  claim every key: List<Value> {
    if (old map).get(key) returns some(value) {
      if succeeds and key[at] == old_value {
        map.get(key.with_item_at(at, new_value)) == value
      } else {
        map.get(key) == value
      }
    }
  }

  _ = map.rename(column, old_value, new_value)
}

// Two maps that hold the same give the same answers, however they were made. So a map that has had
// a rename reads like one whose keys were put that way from the start.
fn queries_are_alike(
  a: CompoundMap<Int>,
  b: CompoundMap<Int>,
  wanted: [Condition],
  direction: Direction,
  groups: Groups?,
  after: [Value]?,
  limit: Int?,
) -> Bool {
  proved require hold_the_same(a, b)
  claim if succeeds { result }

  first = a.query(wanted, direction, groups, after, limit)
  second = b.query(wanted, direction, groups, after, limit)
  proof only_the_entries_matter(a, b, wanted, direction, groups, after)
  if first.items.size != second.items.size { return false }
  for at, row in first.items {
    if row.key() != second.items[at].key() or row.value != second.items[at].value { return false }
  }

  first.has_more == second.has_more and (first.has_more or first.seeks == second.seeks)
}

fn leading_values_are_alike(
  a: CompoundMap<Int>,
  b: CompoundMap<Int>,
  direction: Direction,
) -> Bool {
  proved require hold_the_same(a, b)
  claim result

  (first, second) = (a.leading_values(direction), b.leading_values(direction))
  proof only_the_entries_matter(a, b, [], direction, none, none)
  proof sorted_values_are_unique(a.columns[0], direction, first.items, second.items)
  first.items == second.items and first.seeks == second.seeks
}

// Whether two maps have the same columns, and `get` finds the same under every key.
spec fn hold_the_same(a: CompoundMap<Int>, b: CompoundMap<Int>) -> Bool {
  a.columns == b.columns and every key: List<Value> {
    if columns.fits(a.columns, key) { a.store.value_of(key) == b.store.value_of(key) }
  }
}

proof fn only_the_entries_matter(
  a: CompoundMap<Int>,
  b: CompoundMap<Int>,
  wanted: [Condition],
  direction: Direction,
  groups: Groups?,
  after: [Value]?,
) {
  require hold_the_same(a, b), a.can_read(wanted, groups, after)

  claim identical(a.store.entries(), b.store.entries())
  claim identical(
    a.selected(wanted, direction, groups, after),
    b.selected(wanted, direction, groups, after),
  )
  claim a.seeks_with(wanted, direction, groups, after)
    == b.seeks_with(wanted, direction, groups, after)

  a.store.entries_are_found()
  sorted_keys_are_unique(a.columns, a.store.keys, b.store.keys)
}

// The same keys can be sorted in only one way.
proof fn sorted_keys_are_unique(key_columns: [Column], a: [List<Value>], b: [List<Value>]) {
  require coding.are_sorted(key_columns, a), coding.are_sorted(key_columns, b)
  require every key in a {
    columns.fits(key_columns, key) and any other in b { other == key }
  }

  require every key in b {
    any other in a { other == key }
  }

  decreases a.size
  claim a == b

  if a.size > 0 {
    (last, b_last) = (a[a.size - 1], b[b.size - 1])
    order_is_strict(key_columns, last, b_last)
    sorted_keys_are_unique(key_columns, a[..a.size - 1], b[..b.size - 1])
  }
}

proof fn sorted_values_are_unique(column: Column, direction: Direction, a: [Value], b: [Value]) {
  require matcher.are_in_order(a, column, direction), matcher.are_in_order(b, column, direction)
  require every value in a { b.has(value) }, every value in b { a.has(value) }
  decreases a.size
  claim a == b

  if a.size > 0 {
    sorted_values_are_unique(column, direction, a[..a.size - 1], b[..b.size - 1])
  }
}

proof fn matches_have_the_value<V: Owned>(
  map: CompoundMap<V>,
  wanted: [Condition],
  at: Int,
  value: Value,
) {
  spec keys = map.filtered(wanted, :forward).map(entry => entry.key)

  require 0 <= at < map.columns.size, wanted.size == 1
  require wanted[0].column == map.columns[at].name, wanted[0].test == :equals(value)

  claim renames.are_all_with(keys, map.store, at, value)
  claim keys.size == map.store.keys.count(key => key.get(at) == value)
  claim every key in keys { columns.fits(map.columns, key) }

  map.store.keys_fit()
  map.store.entries_are_found()
  map.store.keys_are_distinct()
  prove every key in map.store.keys {
    conditions.key_passes(map.columns, wanted, key) == (key.get(at) == value)
  }

  keys_stay_distinct(
    map.store.entries(),
    entry => conditions.key_passes(map.columns, wanted, entry.key),
  )
}

spec fn have_distinct_keys<V: Owned>(entries: [Entry<V>]) -> Bool {
  every j in 0..entries.size {
    every i in 0..j { entries[i].key != entries[j].key }
  }
}

proof fn keys_stay_distinct<V: Owned>(entries: [Entry<V>], keep: fn(Entry<V>) -> Bool) {
  require have_distinct_keys(entries)
  decreases entries.size
  claim have_distinct_keys(entries.filter(keep))

  if entries.size > 0 { keys_stay_distinct(entries[..entries.size - 1], keep) }
}
