// What the map promises, in the caller's own terms. A function that lends a value can't have
// claims, so those of `get` are here too. Nothing calls this code, which is only for its proofs.
part of compound_map

// A new map has nothing under any key.
fn new_map(key_columns: List<Column>) -> CompoundMap<Int> {
  claim every key: List<Value> {
    if succeeds and result.get(key) returns value { value is none }
  }

  CompoundMap.new(key_columns)
}

// `get` refuses exactly the keys that don't fit, and otherwise always answers.
fn value_found(map: CompoundMap<Int>, key: [Value]) -> Int? {
  claim succeeds == columns.fits(map.columns, key)
  claim if fails Problem(problem) { columns.is_true_of_key(problem, map.columns, key) }
  claim if succeeds { result == map.store.value_of(key) }
  claim never panics
  claim terminates

  copy try map.get(key)
}

// An edit through `get` changes that key's value, and nothing else.
fn edit_in_place(edit map: CompoundMap<Int>, key: [Value], value: Int) {
  claim if fails { identical(map, old map) }
  claim map.columns == old map.columns and map.size() == old map.size()
  claim every other: List<Value> {
    if succeeds and map.get(other) returns now and (old map).get(other) returns was {
      now == if other == key and was is not none { some(value) } else { was }
    }
  }

  spec before = map.store
  if edit map.get(key) is some(stored) { stored = value }
  proof if before.location_of(key) is some(location) {
    map.store.only_one_value_differs(before, location, key)
  }
}

data Found { key: List<Value>, value: Int }

fn rows_found(map: CompoundMap<Int>, wanted: [Condition], direction: Direction) -> List<Found> {
  // Each row passes the conditions, and has the value that `get` finds under its key.
  claim every row in if succeeds { result } else { [] } {
    columns.fits(map.columns, row.key)
      and conditions.key_passes(map.columns, wanted, row.key)
      and map.get(row.key) == row.value
  }

  // No key that's in the map and passes the conditions is lost.
  claim every key: List<Value> {
    if succeeds
        and map.get(key) returns some(_)
        and conditions.key_passes(map.columns, wanted, key) {
      any row in result { row.key == key }
    }
  }

  // The keys come in the declared order or its reverse, so none comes twice.
  claim if succeeds {
    every j in 0..result.size {
      every i in 0..j {
        is_ahead(map.columns, result[i].key, result[j].key, direction)
      }
    }
  }

  // The map's size is the number of its keys.
  claim if succeeds and wanted.is_empty() { result.size == map.size() }

  rows = map.query(wanted, direction).items
  spec entries = map.filtered(wanted, direction)
  var found = List<Found>()
  for at, row in rows {
    invariant found.size == at
    invariant every n, each in found {
      each.key == entries[n].key and each.value == entries[n].value
    }

    found.push(Found { key: row.key(), value: row.value })
  }

  proof filtered_entries_are_the_maps(map, wanted, direction)
  found
}

// Reading a scan to its end gives the rows of the same query, and the same count of seeks.
fn scan_agrees_with_query(
  map: CompoundMap<Int>,
  wanted: [Condition],
  direction: Direction,
  groups: Groups?,
  after: [Value]?,
) -> Bool {
  claim if succeeds { result }
  claim terminates

  found = map.query(wanted, direction, groups, after)
  var rows = map.scan(wanted, direction, groups, after), count = 0
  spec entries = map.selected(wanted, direction, groups, after)
  loop {
    invariant 0 <= count <= entries.size and identical(rows.remaining(), entries[count..])
    invariant rows.seeks_in_all() == found.seeks  // Those made so far, and those still to come.
    decreases entries.size - count

    row = rows.next() else return count == found.items.size and rows.seeks == found.seeks
    if row.key() != found.items[count].key() or row.value != found.items[count].value {
      return false
    }

    count += 1
  }
}

// The leading values are just those that begin a key which `get` finds.
fn leading_values_found(map: CompoundMap<Int>, direction: Direction) -> List<Value> {
  claim every key: List<Value> {
    if map.get(key) returns some(_) { result.has(key[0]) }
  }

  claim every value in result {
    any key in map.store.keys { key.first() == value and map.get(key) is not none }
  }

  proof map.store.keys_fit()
  map.leading_values(direction).items
}

spec fn are_in_scan_order(
  key_columns: [Column],
  entries: [Entry<Int>],
  direction: Direction,
) -> Bool {
  every j in 0..entries.size {
    every i in 0..j {
      is_ahead(key_columns, entries[i].key, entries[j].key, direction)
    }
  }
}

proof fn filtered_entries_are_the_maps(
  map: CompoundMap<Int>,
  wanted: [Condition],
  direction: Direction,
) {
  spec all = matcher.entries_of(map.store, direction)
  spec entries = map.filtered(wanted, direction)

  claim every entry in entries {
    columns.fits(map.columns, entry.key)
      and conditions.key_passes(map.columns, wanted, entry.key)
      and map.store.value_of(entry.key) == entry.value
  }

  claim every at, key in map.store.keys {
    if conditions.key_passes(map.columns, wanted, key) {
      any entry in entries { entry.key == key }
    }
  } by {
    prove all[if direction == :forward { at } else { all.size - 1 - at }].key == key
  }

  claim are_in_scan_order(map.columns, entries, direction)
  claim if wanted.is_empty() { entries.size == map.size() }

  map.store.keys_fit()
  map.store.entries_are_found()
  filter_keeps_order(
    map.columns,
    all,
    direction,
    entry => conditions.key_passes(map.columns, wanted, entry.key),
  )
  if wanted.is_empty() {
    filter_all(all, entry => conditions.key_passes(map.columns, wanted, entry.key))
  }
}

proof fn filter_keeps_order(
  key_columns: [Column],
  entries: [Entry<Int>],
  direction: Direction,
  keep: fn(Entry<Int>) -> Bool,
) {
  require are_in_scan_order(key_columns, entries, direction)
  decreases entries.size
  claim are_in_scan_order(key_columns, entries.filter(keep), direction)

  if entries.size > 0 {
    earlier = entries[..entries.size - 1]
    filter_keeps_order(key_columns, earlier, direction, keep)
  }
}
