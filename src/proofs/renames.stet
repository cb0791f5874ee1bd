// What a rename promises, in the caller's own terms, and why its query finds the right keys.
part of compound_map

proof fn matches_have_the_value<V: Owned>(
  map: CompoundMap<V>,
  wanted: [Condition],
  at: Int,
  value: Value,
) {
  spec keys = map.filtered(wanted, :forward).map(entry => entry.key)

  require 0 <= at < map.columns.size, wanted.size == 1
  require wanted[0].column == map.columns[at].name, wanted[0].test == :equals(value)

  claim renames.are_all_with(keys, map.store, at, value)
  claim keys.size == map.store.keys.count(key => key.get(at) == value)
  claim every key in keys { columns.fits(map.columns, key) }

  map.store.keys_fit()
  map.store.entries_are_found()
  map.store.keys_are_distinct()
  prove every key in map.store.keys {
    conditions.key_passes(map.columns, wanted, key) == (key.get(at) == value)
  }

  keys_stay_distinct(
    map.store.entries(),
    entry => conditions.key_passes(map.columns, wanted, entry.key),
  )
}

spec fn have_distinct_keys<V: Owned>(entries: [Entry<V>]) -> Bool {
  every j in 0..entries.size {
    every i in 0..j { entries[i].key != entries[j].key }
  }
}

proof fn keys_stay_distinct<V: Owned>(entries: [Entry<V>], keep: fn(Entry<V>) -> Bool) {
  require have_distinct_keys(entries)
  decreases entries.size
  claim have_distinct_keys(entries.filter(keep))

  if entries.size > 0 { keys_stay_distinct(entries[..entries.size - 1], keep) }
}
