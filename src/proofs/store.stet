// The parts of a store's validity, and how a change keeps them.
part of store

// Whether the leaves hold the coded keys, in the order of the index.
pub spec fn Store.is_stored(self) -> Bool {
  @has_tables()
    and @layout.fits(@index.ids())
    and hold(@leaves, @layout, @coded_keys)
    and @size == @coded_keys.size
    and @columns.size > 0
    and every each in @leaves { each.width() == @columns.size }
}

spec fn Store.has_tables(self) -> Bool {
  @index.id_count() == @leaves.size and @stems.is_valid(@leaves.size)
}

spec fn hold<V: Owned>(leaves: [Leaf<V>], layout: Layout, coded_keys: [List<Code>]) -> Bool {
  layout.is_sound()
    and layout.starts.size == leaves.size
    and layout.size() == coded_keys.size
    and every id, each in leaves {
      each.coded_keys.size == layout.ends[id] - layout.starts[id]
        and every slot, coded_key in each.coded_keys {
          coded_key == coded_keys[layout.starts[id] + slot]
        }
    }
}

// Partway through a change, the dictionaries count one more key than the leaves have.
spec fn Store.is_valid_without(self, codes: [Code], key: [Value], may_be_empty: Int) -> Bool {
  @is_stored()
    and @is_filled(may_be_empty)
    and @is_small(-1)
    and coding.are_for(@columns, @key_columns)
    and coding.code_one_more(@columns, @coded_keys, @keys, codes, key)
    and coding.are_sorted(@key_columns, @keys)
}

// The same, once that key has a location, which may be in a new leaf.
spec fn Store.is_ready_for(self, location: Location, codes: [Code], key: [Value]) -> Bool {
  @is_valid_without(codes, key, if location.is_taken { -1 } else { location.leaf })
    and @is_location(location, codes)
}

// Partway through a put, one leaf may be empty, or have an entry too many.

pub spec fn Store.is_filled(self, except: Int) -> Bool { @layout.is_filled(@index.ids(), except) }

spec fn Store.is_small(self, except: Int) -> Bool {
  every id in 0..@layout.starts.size {
    id == except or (@layout.ends.get(id) else 0) - @layout.starts[id] <= leaf.max_size
  }
}

// Where a key's codes belong among the coded keys.

spec fn Store.is_searchable(self, key: [Code]) -> Bool {
  @is_stored() and @is_filled(-1) and leaf.can_locate(@coded_keys, key, @columns)
}

spec fn Store.position(self, key: [Code]) -> Int { leaf.slot_for(@coded_keys, key, @columns) }

spec fn Store.position_after(self, key: [Code]) -> Int {
  @position(key) + Int(@coded_keys.get(@position(key)) == key)
}

spec fn Store.position_of(self, location: Location) -> Int {
  (@layout.starts.get(location.leaf) else 0) + location.slot
}

spec fn Store.has_slot(self, location: Location) -> Bool {
  @index.ids().has(location.leaf)
    and location.leaf < @leaves.size
    and location.slot + Int(location.is_taken) <= @leaves[location.leaf].size()
}

spec fn Store.is_location(self, location: Location, key: [Code]) -> Bool {
  @has_slot(location)
    and @position_of(location) == @position(key)
    and location.is_taken == (@coded_keys.get(@position(key)) == key)
}

spec fn Store.is_found(self, found: Location?, key: [Code]) -> Bool {
  if found is some(location) {
    location.is_taken and @is_location(location, key)
  } else {
    @coded_keys.get(@position(key)) != key
  }
}

pub spec fn Store.is_location_of(self, found: Location?, key: [Value]) -> Bool {
  require @is_valid()

  location = found else return @value_of(key) is none
  location.is_taken
    and @has_slot(location)
    and @keys[@position_of(location)] == key
    and identical(@value_of(key), some(@leaves[location.leaf].values[location.slot]))
}

// Whether a key is new, and belongs just at this gap.
spec fn Store.falls_in(self, gap: Gap, key: [Code]) -> Bool {
  @index.is_gap(gap)
    and @position(key) == @layout.cut(@index.ids(), @index.position(gap))
    and @coded_keys.get(@position(key)) != key
}

proof fn Store.leaf_can_locate(self, id: LeafId, key: [Code]) {
  spec coded_keys = @leaves[id].coded_keys
  spec start = @layout.starts[id]

  require @is_searchable(key), id < @leaves.size

  claim coded_keys.size == 0 or @index.ids().has(id)
  claim every slot, coded_key in coded_keys {
    leaf.are_known(coded_key, @columns)
      and (leaf.key_order(coded_key, key, @columns) < 0) == (start + slot < @position(key))
      and (leaf.key_order(coded_key, key, @columns) <= 0) == (start + slot < @position_after(key))
  }

  claim coded_keys.has(key)
    == (@coded_keys.get(@position(key)) == key
      and start <= @position(key) < start + coded_keys.size)
  claim leaf.slot_for(coded_keys, key, @columns)
    == max(0, min(@position(key) - start, coded_keys.size))
  claim leaf.can_locate(coded_keys, key, @columns)
}

// A key's slot in any leaf is the one that's nearest to its position.
proof fn Store.leaf_slot_is_near(self, id: LeafId, slot: Int, is_taken: Bool, key: [Code]) {
  spec coded_keys = @leaves[id].coded_keys
  spec start = @layout.starts[id]

  require @is_searchable(key),
    id < @leaves.size,
    leaf.is_slot_for(coded_keys, slot, is_taken, key, @columns)

  claim slot == max(0, min(@position(key) - start, coded_keys.size))
  claim is_taken
    == (@coded_keys.get(@position(key)) == key
      and start <= @position(key) < start + coded_keys.size)

  @leaf_can_locate(id, key)
}

// The values.

spec fn values_in<V: Owned>(
  leaves: [Leaf<V>],
  layout: Layout,
  coded_keys: [List<Code>],
) -> List<V> {
  opaque

  require hold(leaves, layout, coded_keys)
  claim result.size == coded_keys.size
  claim every id, each in leaves {
    every slot, value in each.values { identical(value, result[layout.starts[id] + slot]) }
  }

  range_list(0, coded_keys.size)
    .map(at => leaves[layout.owners[at]].values[at - layout.starts[layout.owners[at]]])
}

proof fn Store.values_are(self, expected: [V]) {
  require hold(@leaves, @layout, @coded_keys), expected.size == @coded_keys.size
  require every id, each in @leaves {
    every slot, value in each.values { identical(value, expected[@layout.starts[id] + slot]) }
  }

  claim identical(@values(), expected)
}

spec fn value_in<V: Owned>(keys: [List<Value>], values: [V], key: [Value]) -> V? {
  opaque

  require keys.size == values.size
  claim (result is none) == every other in keys { other != key }

  values[try keys.find_where(other => other == key)]
}

proof fn no_key_precedes_itself(key_columns: [Column], key: [Value]) {
  decreases key.size
  claim not columns.key_precedes(key_columns, key, key)

  if key.size > 0 and key_columns.size > 0 { no_key_precedes_itself(key_columns[1..], key[1..]) }
}

proof fn values_are_found<V: Owned>(
  key_columns: [Column],
  keys: [List<Value>],
  values: [V],
  at: Int,
) {
  require coding.are_sorted(key_columns, keys), keys.size == values.size, 0 <= at < keys.size
  claim every n, key in keys { n == at or key != keys[at] }
  claim identical(value_in(keys, values, keys[at]), some(values[at]))

  no_key_precedes_itself(key_columns, keys[at])
}

proof fn one_value_changes<V: Owned>(
  key_columns: [Column],
  keys: [List<Value>],
  values: [V],
  at: Int,
  value: V,
) {
  require coding.are_sorted(key_columns, keys), keys.size == values.size, 0 <= at < keys.size
  claim identical(value_in(keys, values, keys[at]), some(values[at]))
  claim every key: List<Value> {
    identical(
      value_in(keys, values.with_item_at(at, value), key),
      if key == keys[at] { some(value) } else { value_in(keys, values, key) },
    )
  }

  values_are_found(key_columns, keys, values, at)
}

proof fn one_key_is_added<V: Owned>(
  keys: [List<Value>],
  values: [V],
  at: Int,
  added: [Value],
  value: V,
) {
  require keys.size == values.size, 0 <= at <= keys.size, every key in keys { key != added }
  claim every key: List<Value> {
    identical(
      value_in(keys[..at] + [added] + keys[at..], values[..at] + [value] + values[at..], key),
      if key == added { some(value) } else { value_in(keys, values, key) },
    )
  }
}

proof fn one_key_is_removed<V: Owned>(
  key_columns: [Column],
  keys: [List<Value>],
  values: [V],
  at: Int,
) {
  require coding.are_sorted(key_columns, keys), keys.size == values.size, 0 <= at < keys.size
  claim coding.are_sorted(key_columns, keys.without(at))
  claim every key: List<Value> {
    identical(
      value_in(keys.without(at), values.without(at), key),
      if key == keys[at] { none } else { value_in(keys, values, key) },
    )
  }

  values_are_found(key_columns, keys, values, at)
}

pub proof fn Store.keys_fit(self) {
  require @is_valid()
  claim every at, key in @keys { columns.fits(@key_columns, key) } by {
    prove coding.spells(@columns, @coded_keys[at], key)
  }
}

pub proof fn Store.keys_are_distinct(self) {
  require @is_valid()
  claim every j in 0..@keys.size {
    every i in 0..j { @keys[i] != @keys[j] }
  } by {
    no_key_precedes_itself(@key_columns, @keys[i])
  }
}

pub proof fn Store.entries_are_found(self) {
  require @is_valid()
  claim every at, entry in @entries() { identical(@value_of(entry.key), some(entry.value)) } by {
    values_are_found(@key_columns, @keys, @values(), at)
  }
}

// A write to one slot of one leaf changes only the value of the key that's there.
pub proof fn Store.only_one_value_differs(
  self,
  before: Store<V>,
  location: Location,
  key: [Value],
) {
  spec value = @leaves[location.leaf].values[location.slot]

  require @is_valid(), before.is_valid(), before.is_location_of(location, key)
  require @layout == before.layout, @keys == before.keys
  require every id, each in @leaves {
    every slot, now in each.values {
      (id == location.leaf and slot == location.slot)
        or identical(now, before.leaves[id].values[slot])
    }
  }

  claim every other: List<Value> {
    identical(@value_of(other), if other == key { some(value) } else { before.value_of(other) })
  }

  at = before.position_of(location)
  @values_are(before.values().with_item_at(at, value))
  one_value_changes(before.key_columns, @keys, before.values(), at, value)
}
