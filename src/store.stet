// A map's entries, in key order. The keys that it's given have to fit its columns.
part proofs/store

import ./coding
import ./columns { Column, Value }
import ./dictionary { Code, Dictionary }
import ./index { Gap, Index, LeafId }
import ./layout { Layout }
import ./leaf { Leaf }
import ./stems { StemCache }

// A query may have to return every entry in one list.
pub type EntryCount = Int where 0 <= it <= Size.max_items()

pub type Store<V: Owned> {
  pub readonly columns: List<Dictionary>,
  pub readonly leaves: List<Leaf<V>> = [],  // By id. Those that are in the index aren't empty.
  pub readonly index: Index = Index.new(),
  pub readonly size: EntryCount = 0,
  stems: StemCache = StemCache.new(0),

  // For proofs: every key in order, the same keys as codes, and which leaf has each.
  pub readonly key_columns: ProofOnly<List<Column>>,
  pub readonly keys: ProofOnly<List<List<Value>>> = proof_only([]),
  pub readonly coded_keys: ProofOnly<List<List<Code>>> = proof_only([]),
  pub readonly layout: ProofOnly<Layout> = proof_only(Layout {}),
}

// Where a key is, or where it would go.
pub data Location { leaf: LeafId, slot: Size, is_taken: Bool }

// A key's codes need no allocation if it has up to this many columns.
const few_columns = 8

internal fn Store.new(key_columns: [Column]) -> Store<V> {
  proved require key_columns.size > 0
  claim result.is_valid() and result.key_columns == key_columns and result.size == 0

  dictionaries = key_columns.map(column => Dictionary.new(column))
  Store { columns: dictionaries, key_columns: proof_only(key_columns) }
}

pub inline fn Store.value_at(self, location: Location) -> edit V {
  @leaves[location.leaf].value_at(location.slot)
}

// Returns none unless the key is in the store.
internal inline fn Store.location_of(self, key: [Value]) -> Location? {
  proved require @is_valid() and columns.fits(@key_columns, key)
  claim @is_location_of(result, key)
  claim never panics
  claim terminates

  with_codes(key.size, (edit codes) => @find(key, edit codes))
}

internal fn Store.put(edit self, key: [Value], take value: V) -> V? {
  proved require @is_valid() and columns.fits(@key_columns, key)
  claim @is_valid() and identical(result, (old self).value_of(key))
  claim @size == old @size + Int(result is none)
  claim every other: List<Value> {
    identical(
      @value_of(other),
      if other == key { some(old value) } else { (old self).value_of(other) },
    )
  }

  claim if old @size < 1 << 48 { out_of_room never called }

  // This can't use `with_codes`, since a closure can't move the value.
  var few = [0; few_columns], many = List<Code>()
  if key.size > few_columns { many.grow_to(key.size, 0) }
  edit codes = if key.size > few_columns { many[..] } else { few[..key.size] }
  @put_by_codes(key, edit codes, value)
}

inline fn Store.put_by_codes(edit self, key: [Value], edit codes: [Code], take value: V) -> V? {
  proved require @is_valid() and columns.fits(@key_columns, key) and codes.size == key.size
  claim @is_valid() and identical(result, (old self).value_of(key))
  claim @size == old @size + Int(result is none)
  claim every other: List<Value> {
    identical(
      @value_of(other),
      if other == key { some(old value) } else { (old self).value_of(other) },
    )
  }

  spec before = self
  coding.acquire(edit @columns, key, edit codes)
  proof coding.one_more_is_coded(before.columns, @columns, @coded_keys, @keys, codes, key)
  location = @location_for(codes, proof_only(key))
  if location.is_taken {
    // The key was already counted.
    spec acquired = @columns
    coding.release(edit @columns, codes, proof_only(key))
    proof coding.one_fewer_is_coded(acquired, @columns, @coded_keys, @keys, codes, key)
    proof one_value_changes(@key_columns, @keys, before.values(), @position_of(location), value)
    return @replace_at(location, value)
  }

  @add_entry(location, codes, proof_only(key), value)
  none
}

// Finds a key that has just been counted, or else makes room for it.
inline fn Store.location_for(edit self, codes: [Code], key: ProofOnly<List<Value>>) -> Location {
  proved require @is_valid_without(codes, key, -1)
  claim @is_ready_for(result, codes, key) and identical(@values(), (old self).values())
  claim if result.is_taken {
    @keys[@position_of(result)] == key
  } else {
    every other in @keys { other != key }
  }

  proof coding.key_has_a_slot(@columns, @key_columns, @coded_keys, @keys, codes, key)
  @guess_location(codes) else @make_location(codes)
}

// Adds an entry whose key is new, and is already counted.
inline fn Store.add_entry(
  edit self,
  location: Location,
  codes: [Code],
  key: ProofOnly<List<Value>>,
  take value: V,
) {
  proved require @is_ready_for(location, codes, key) and not location.is_taken
  claim @is_valid() and identical(@columns, old @columns) and @size == old @size + 1
  claim every other: List<Value> {
    identical(
      @value_of(other),
      if other == key { some(old value) } else { value_in(old @keys, (old self).values(), other) },
    )
  }

  claim if old @size < 1 << 48 { out_of_room never called }

  spec at = @position_of(location)
  proof coding.key_has_a_slot(@columns, @key_columns, @coded_keys, @keys, codes, key)
  proof coding.one_is_put_in(@columns, @coded_keys, @keys, at, codes, key)
  proof one_key_is_added(@keys, @values(), at, key, value)
  @insert_at(location, codes, value)
  @keys = proof_only(@keys[..at] + [key] + @keys[at..])
  proof coding.key_has_a_slot(@columns, @key_columns, @coded_keys, @keys, codes, key)
  if @leaves[location.leaf].is_overfull() { @split(location.leaf, codes) }
}

inline fn Store.replace_at(edit self, location: Location, take value: V) -> V {
  spec at = (old self).position_of(location)

  proved require @is_stored() and @has_slot(location) and location.is_taken
  claim @is_stored() and identical(result, (old self).values()[at])
  claim identical(@values(), (old self).values().with_item_at(at, old value))

  spec expected = @values().with_item_at(at, value)
  replaced = @leaves[location.leaf].replace_value(location.slot, value)
  proof @values_are(expected)
  replaced
}

inline fn Store.insert_at(edit self, location: Location, key: [Code], take value: V) {
  spec at = (old self).position_of(location)
  spec values = (old self).values()

  proved require @is_stored() and @has_slot(location) and key.size == @columns.size
  proved require @is_filled(location.leaf) and @is_small(-1)
  claim @coded_keys == (old @coded_keys)[..at] + [key] + (old @coded_keys)[at..]
  claim @is_stored() and @is_filled(-1) and @is_small(location.leaf) and @size == old @size + 1
  claim identical(@values(), values[..at] + [old value] + values[at..])
  claim @index.ids().has(location.leaf)
    and @layout.starts[location.leaf] <= at < @layout.ends[location.leaf]

  spec expected = values[..at] + [value] + values[at..]
  @leaves[location.leaf].insert(location.slot, key, value)
  @size = EntryCount.of(@size + 1) else out_of_room(@size)
  @layout = proof_only(@layout.grown(@index.ids(), location.leaf, at))
  @coded_keys = proof_only(@coded_keys[..at] + [key] + @coded_keys[at..])
  proof @values_are(expected)
}

// The one panic that a caller can reach.
internal fn out_of_room(size: EntryCount) -> never {
  proved require size == 1 << 48

  panic("a map has room for {size} entries")
}

internal fn Store.remove(edit self, key: [Value]) -> V? {
  proved require @is_valid() and columns.fits(@key_columns, key)
  claim @is_valid() and identical(result, (old self).value_of(key))
  claim @size == old @size - Int(result is not none)
  claim every other: List<Value> {
    identical(@value_of(other), if other == key { none } else { (old self).value_of(other) })
  }

  with_codes(key.size, (edit codes) => @remove_by_codes(key, edit codes))
}

inline fn Store.remove_by_codes(edit self, key: [Value], edit codes: [Code]) -> V? {
  proved require @is_valid() and columns.fits(@key_columns, key) and codes.size == key.size
  claim @is_valid() and identical(result, (old self).value_of(key))
  claim @size == old @size - Int(result is not none)
  claim every other: List<Value> {
    identical(@value_of(other), if other == key { none } else { (old self).value_of(other) })
  }

  location = try @find(key, edit codes)
  value = @take_entry(location, codes, proof_only(key))
  spec counted = @columns
  coding.release(edit @columns, codes, proof_only(key))
  proof coding.one_fewer_is_coded(counted, @columns, @coded_keys, @keys, codes, key)
  some(value)
}

// Takes an entry out, but leaves its key counted, so that the key's texts keep their codes.
inline fn Store.take_entry(
  edit self,
  location: Location,
  codes: [Code],
  key: ProofOnly<List<Value>>,
) -> V {
  spec at = (old self).position_of(location)

  proved require @is_valid()
    and coding.spells(@columns, codes, key)
    and @is_location_of(location, key)
  claim @is_valid_without(codes, key, -1) and identical(@columns, old @columns)
  claim 0 <= at < old @size and (old @keys)[at] == key and @size == old @size - 1
  claim @coded_keys == (old @coded_keys).without(at) and @keys == (old @keys).without(at)
  claim identical(some(result), (old self).value_of(key))
  claim every other: List<Value> {
    identical(
      value_in(@keys, @values(), other),
      if other == key { none } else { (old self).value_of(other) },
    )
  }

  proof coding.key_has_a_slot(@columns, @key_columns, @coded_keys, @keys, codes, key)
  proof coding.one_is_taken_out(@columns, @coded_keys, @keys, at)
  proof one_key_is_removed(@key_columns, @keys, @values(), at)
  value = @remove_at(location, codes)
  @keys = proof_only(@keys.without(at))
  value
}

// `key` is the one that's there.
inline fn Store.remove_at(edit self, location: Location, key: [Code]) -> V {
  spec at = (old self).position_of(location)

  proved require @is_searchable(key) and @is_small(-1) and @has_slot(location) and location.is_taken
  proved require @coded_keys[at] == key
  claim @coded_keys == (old @coded_keys).without(at) and @size == old @size - 1
  claim @is_stored() and @is_filled(-1) and @is_small(-1)
  claim identical(@values(), (old self).values().without(at))
    and identical(result, (old self).values()[at])

  spec expected = @values().without(at)
  spec ids = @index.ids()
  spec shrunk = @layout.shrunk(ids, location.leaf, at)
  proof @layout.leaves_are_apart(location.leaf)
  if @leaves[location.leaf].size() == 1 {
    gap = @gap_after_leaf(proof_only(location.leaf), key)
    proof shrunk.empty_leaf_can_go(ids, @index.position(gap) - 1)
    @index.remove_before(gap)
  }

  value = @leaves[location.leaf].remove(location.slot)
  @size -= 1
  @layout = proof_only(shrunk)
  @coded_keys = proof_only(@coded_keys.without(at))
  proof @values_are(expected)
  value
}

// Returns none unless the key that has these codes is in the store.
internal inline fn Store.location_by_codes(
  self,
  codes: [Code],
  key: ProofOnly<List<Value>>,
) -> Location? {
  proved require @is_valid() and coding.spells(@columns, codes, key)
  claim @is_location_of(result, key)

  proof coding.key_has_a_slot(@columns, @key_columns, @coded_keys, @keys, codes, key)
  found = @find_codes(codes)
  proof if found is some(location) {
    values_are_found(@key_columns, @keys, @values(), @position_of(location))
  }

  found
}

// Moves an entry to the key that has another value in one column, and returns that value's code.
// With that code as `known`, no text is copied or looked up.
internal fn Store.move_entry(
  edit self,
  codes: [Code],
  key: ProofOnly<List<Value>>,
  at: Size,
  new_value: Value,
  known: Code?,
) -> Code {
  spec new_key = key.with_item_at(at, new_value)

  proved require @is_valid() and coding.spells(@columns, codes, key) and at < key.size
  proved require @key_columns[at].can_hold(new_value)
    and (known is not some(code) or @columns[at].stands_for(code, new_value))
  proved require @value_of(key) is not none and @value_of(new_key) is none
  claim @is_valid() and @size == old @size and @columns[at].stands_for(result, new_value)
  claim every other: List<Value> {
    identical(
      @value_of(other),
      if other == new_key {
        (old self).value_of(key)
      } else if other == key {
        none
      } else {
        (old self).value_of(other)
      },
    )
  }

  // Every other key keeps its codes.
  claim every coded_key: List<Code> {
    every other: List<Value> {
      if other != key
          and (old self).value_of(other) is not none
          and coding.spells(old @columns, coded_key, other) {
        coding.spells(@columns, coded_key, other)
      }
    }
  } by {
    // A key can be coded in only one way.
    n = (old @keys).find_where(each => each == other) else 0
    if other != key
        and (old self).value_of(other) is not none
        and coding.spells(old @columns, coded_key, other) {
      coding.codes_sort_as_keys(
        old @columns,
        @key_columns,
        coded_key,
        other,
        (old @coded_keys)[n],
        other,
      )
      prove coded_key == (old @coded_keys)[n]
    }
  }

  claim out_of_room never called

  location = @location_by_codes(codes, key) else never
  value = @take_entry(location, codes, key)
  var new_codes = copy codes
  coding.exchange(edit @columns, edit new_codes, at, new_value, known, key, @coded_keys, @keys)
  new_location = @location_for(new_codes, proof_only(new_key))
  @add_entry(new_location, new_codes, proof_only(new_key), value)
  new_codes[at]
}

inline fn with_codes<R: Any>(width: Size, work: fn(edit [Code]) -> R) -> R {
  var few = [0; few_columns], many = List<Code>()
  if width > few_columns { many.grow_to(width, 0) }
  edit codes = if width > few_columns { many[..] } else { few[..width] }
  work(edit codes)
}

// Fills in the key's codes, and returns none unless it's in the store.
inline fn Store.find(self, key: [Value], edit codes: [Code]) -> Location? {
  proved require @is_valid() and columns.fits(@key_columns, key) and codes.size == key.size
  claim @is_location_of(result, key)
  claim if result is not none { coding.spells(@columns, codes, key) }

  if not coding.look_up(@columns, key, edit codes) { return none }
  @location_by_codes(codes, proof_only(key))
}

inline fn Store.find_codes(self, key: [Code]) -> Location? {
  proved require @is_searchable(key)
  claim @is_found(result, key)

  if @stems.guess(leaf.stem_hash(key)) is some(id) {
    proof @leaf_can_locate(id, key)
    match @leaves[id].look_for(key, @columns) {
      :at(slot) => return Location { leaf: id, slot, is_taken: true }
      :absent => return none
      :unknown => {}
    }
  }

  @search(key)
}

// Returns none unless the key belongs in the leaf that's noted for its stem.
inline fn Store.guess_location(self, key: [Code]) -> Location? {
  proved require @is_searchable(key)
  claim if result is some(location) { @is_location(location, key) }

  id = try @stems.guess(leaf.stem_hash(key))
  guess = @leaves[id]
  if guess.size() == 0 { return none }
  proof @leaf_can_locate(id, key)
  (slot, is_taken) = try guess.search_stem(key, @columns)
  proof @leaf_slot_is_near(id, slot, is_taken, key)
  if (slot == 0 or slot == guess.size()) and not is_taken and not @is_between_neighbors(id, key) {
    return none
  }

  Location { leaf: id, slot, is_taken }
}

fn Store.is_between_neighbors(self, id: LeafId, key: [Code]) -> Bool {
  proved require @is_searchable(key) and @index.ids().has(id)
  claim if result {
    @layout.starts[id] <= @position(key) and @position_after(key) <= @layout.ends[id]
  }

  if @next_leaf(id) is some(next) and @compare_at(next, 0, key) <= 0 { return false }
  previous = @previous_leaf(id) else return true
  @compare_at(previous, @leaves[previous].size() - 1, key) < 0
}

// Like `Leaf.compare`.
inline fn Store.compare_at(self, id: LeafId, slot: Int, key: [Code]) -> Int {
  spec at = @layout.starts[id] + slot

  proved require @is_searchable(key) and id < @leaves.size and 0 <= slot < @leaves[id].size()
  claim (result < 0) == (at < @position(key)) and (result <= 0) == (at < @position_after(key))

  @leaves[id].compare(slot, key, @columns)
}

internal inline fn Store.next_leaf(self, id: LeafId) -> LeafId? {
  proved require @is_stored() and @is_filled(-1) and @index.ids().has(id)
  claim if result is some(next) {
    @is_listed(next) and @layout.starts[next] == @layout.ends[id]
  } else {
    @layout.ends[id] == @size
  }

  @index.next(id)
}

internal inline fn Store.previous_leaf(self, id: LeafId) -> LeafId? {
  proved require @is_stored() and @is_filled(-1) and @index.ids().has(id)
  claim if result is some(previous) {
    @is_listed(previous) and @layout.ends[previous] == @layout.starts[id]
  } else {
    @layout.starts[id] == 0
  }

  @index.previous(id)
}

// The gap after the last leaf that begins at or before this key.
fn Store.gap_after(self, key: [Code]) -> Gap {
  proved require @is_searchable(key)
  claim @is_gap_at(result, @position_after(key))

  count: ProofOnly<Int> = proof_only(@layout.count_before(@index.ids(), @position_after(key)))
  prove every id in @index.ids() { @is_listed(id) }
  @index.gap_after(count, id => @compare_at(id, 0, key) <= 0)
}

// `key` is one of the leaf's keys.
inline fn Store.gap_after_leaf(self, id: ProofOnly<LeafId>, key: [Code]) -> Gap {
  proved require @is_searchable(key)
    and id < @leaves.size
    and @coded_keys.get(@position(key)) == key
  proved require @layout.starts[id] <= @position(key) < @layout.ends[id]
  claim @index.is_gap(result) and @index.ids().get(@index.position(result) - 1) == id

  prove @layout.owners[@position(key)] == id
  @gap_after(key)
}

fn Store.search(self, key: [Code]) -> Location? {
  proved require @is_searchable(key)
  claim @is_found(result, key)

  id = try @index.before(@gap_after(key))
  Location { leaf: id, slot: try @leaves[id].find(key), is_taken: true }
}

// Finds the key, or else a location for it, which may be in a new leaf.
fn Store.make_location(edit self, key: [Code]) -> Location {
  proved require @is_searchable(key) and @is_small(-1)
  claim @is_stored() and @is_small(-1) and @is_location(result, key)
  claim @is_filled(if result.is_taken { -1 } else { result.leaf })
  claim identical(@values(), (old self).values())

  gap = @gap_after(key)
  location = @location_before(gap, key) else @location_between(gap, key)
  @note_stem(location.leaf)
  location
}

// Returns none if the key comes after all of the leaf that's before its gap.
inline fn Store.location_before(self, gap: Gap, key: [Code]) -> Location? {
  proved require @is_searchable(key) and @is_gap_at(gap, @position_after(key))
  claim if result is some(location) { @is_location(location, key) } else { @falls_in(gap, key) }

  id = try @index.before(gap)
  proof @leaf_can_locate(id, key)
  (slot, is_taken) = @leaves[id].search(key, @columns)
  proof @leaf_slot_is_near(id, slot, is_taken, key)
  if slot < @leaves[id].size() { Location { leaf: id, slot, is_taken } } else { none }
}

// For a key that falls between two leaves, prefers one that it leaves narrow.
fn Store.location_between(edit self, gap: Gap, key: [Code]) -> Location {
  proved require @is_searchable(key) and @is_small(-1) and @falls_in(gap, key)
  claim @is_stored() and @is_small(-1) and @is_location(result, key) and not result.is_taken
  claim @is_filled(result.leaf) and identical(@values(), (old self).values())

  (before, after) = (@index.before(gap), @index.after(gap))
  if before is some(id) and @leaves[id].has_stem_of(key) { return @end_of(id) }
  if after is some(id) and @leaves[id].has_stem_of(key) { return start_of(id) }
  if before is some(id) and @leaves[id].takes_any_key() { return @end_of(id) }
  if after is some(id) and @leaves[id].takes_any_key() { return start_of(id) }
  start_of(@add_empty_leaf(gap, key))
}

fn start_of(id: LeafId) -> Location { Location { leaf: id, slot: 0, is_taken: false } }

fn Store.end_of(self, id: LeafId) -> Location {
  proved require id < @leaves.size

  Location { leaf: id, slot: @leaves[id].size(), is_taken: false }
}

inline fn Store.add_empty_leaf(edit self, gap: Gap, key: [Code]) -> LeafId {
  spec ids = (old @index).ids()
  spec count = (old @index).position(gap)

  proved require @is_stored() and @is_filled(-1) and @is_small(-1)
  proved require @index.is_gap(gap) and key.size == @columns.size
  claim @is_stored() and @is_filled(result) and @is_small(-1) and @index.ids().has(result)
  claim @layout.starts[result] == (old @layout).cut(ids, count)
  claim identical(@values(), (old self).values())

  spec expected = @values()
  id = @add_leaf(gap, Leaf.new(key))
  @layout = proof_only(@layout.with_leaf(ids, count, id, @layout.cut(ids, count)))
  proof @values_are(expected)
  id
}

// `key` is one of the leaf's keys.
fn Store.split(edit self, id: LeafId, key: [Code]) {
  proved require @is_searchable(key)
    and @is_small(id)
    and id < @leaves.size
    and @leaves[id].size() > 1
  proved require @coded_keys.get(@position(key)) == key
    and @layout.starts[id] <= @position(key) < @layout.ends[id]
  claim @is_stored() and @is_filled(-1) and @is_small(-1)
  claim identical(@values(), (old self).values())

  gap = @gap_after_leaf(proof_only(id), key)
  spec expected = @values()
  spec ids = @index.ids()
  spec count = @index.position(gap)
  later = @leaves[id].split()
  later_id = @add_leaf(gap, later)
  @layout =
    proof_only(@layout.with_leaf(ids, count, later_id, @layout.starts[id] + @leaves[id].size()))
  proof @values_are(expected)
  @note_stem(id)
  @note_stem(later_id)
}

fn Store.add_leaf(edit self, gap: Gap, take added: Leaf<V>) -> LeafId {
  spec ids = (old @index).ids()
  spec count = (old @index).position(gap)

  proved require @index.is_gap(gap) and @has_tables()
  claim @index.ids() == ids[..count] + [result] + ids[count..] and not ids.has(result)
  claim @has_tables()
    and result <= old @leaves.size
    and @leaves.size == max(old @leaves.size, result + 1)
  claim every id, each in @leaves {
    identical(each, if id == result { old added } else { (old @leaves)[id] })
  }

  id = @index.insert(gap)
  if id == @leaves.size { @leaves.push(added) } else { @leaves[id] = added }
  if not @stems.suits(@leaves.size) {
    @stems = StemCache.new(@leaves.size)
    for each in 0..@leaves.size { @note_stem(each) }
  }

  id
}

fn Store.note_stem(edit self, id: LeafId) {
  proved require id < @leaves.size and @stems.is_valid(@leaves.size)
  claim @stems.is_valid(@leaves.size)

  if @leaves[id].keys is :narrow(stem, _) { @stems.note(leaf.stem_hash(stem), id) }
}

// Enough to rebuild a key, in one number. That's its leaf's id, and then 16 bits that are its
// offset in a narrow leaf, or its slot in a wide one.
pub type Handle { bits: u64, pub readonly position: ProofOnly<Int> }

// `here` is the leaf with this id.
internal inline fn Store.handle_of(self, id: LeafId, here: Leaf<V>, slot: Int) -> Handle {
  proved require @is_valid()
    and id < @leaves.size
    and identical(here, @leaves[id])
    and 0 <= slot < here.size()
  claim @gave(result) and result.position == @layout.starts[id] + slot

  low = if here.keys is :narrow(_, offsets) { offsets[slot] } else { u16(slot) }
  Handle { bits: handle_bits(id, low), position: proof_only(@layout.starts[id] + slot) }
}

inline fn handle_bits(id: LeafId, low: u16) -> u64 {
  proved require id < 1 << 48
  claim result >> 16 == id and result & 0xffff == low

  (u64(id) << 16) | u64(low)
}

// This is most of what a query costs its caller, and a list that's written out is quicker to build.
internal inline fn Store.key_of(self, handle: Handle) -> List<Value> {
  proved require @is_valid() and @gave(handle)
  claim result == @keys[handle.position]

  (id, low) = (Int(handle.bits >> 16), u16(handle.bits & 0xffff))
  spec slot = handle.position - @layout.starts[id]
  spec coded_key = @leaves[id].coded_keys[slot]
  prove coding.spells(@columns, coded_key, @keys[handle.position])
  proof @leaves[id].key_is_held(slot)
  match @leaves[id].keys {
    :narrow(stem, _) => match (@columns[..], stem[..]) {
      ([a], [x]) => [a.value(leaf.code_of(x, low))]
      ([a, b], [x, y]) => [a.value(x), b.value(leaf.code_of(y, low))]
      ([a, b, c], [x, y, z]) => [a.value(x), b.value(y), c.value(leaf.code_of(z, low))]
      ([a, b, c, d], [w, x, y, z]) => [
        a.value(w),
        b.value(x),
        c.value(y),
        d.value(leaf.code_of(z, low)),
      ]
      else => @decode(stem, proof_only(@keys[handle.position]), offset: low)
    }
    :wide(width, codes) => @decode(codes.chunk(low, width), proof_only(@keys[handle.position]))
  }
}

// The key that has these codes. If they're a narrow leaf's stem, `offset` completes the last one.
internal fn Store.decode(
  self,
  codes: [Code],
  key: ProofOnly<List<Value>>,
  offset: Int = 0,
) -> List<Value> {
  proved require codes.size == key.size == @columns.size
  proved require every at, code in codes {
    @columns[at].stands_for(code + if at == codes.size - 1 { offset } else { 0 }, key[at])
  }

  claim result == key

  var values = List<Value>()
  values.reserve_exact(codes.size)
  for at, code in codes {
    values.push(@columns[at].value(code + if at == codes.size - 1 { offset } else { 0 }))
  }

  values
}

// The same entries, for claims.

pub spec data Entry<V: Owned> { key: List<Value>, value: V }

// Every entry, in key order.
pub spec fn Store.entries(self) -> List<Entry<V>> {
  opaque

  require @is_valid()
  claim result.size == @size
  claim every at, entry in result {
    entry.key == @keys[at] and identical(entry.value, @values()[at])
  }

  range_list(0, @size).map(at => Entry { key: @keys[at], value: @values()[at] })
}

// Each key's value, in key order.
pub spec fn Store.values(self) -> List<V> {
  require hold(@leaves, @layout, @coded_keys)

  values_in(@leaves, @layout, @coded_keys)
}

pub spec fn Store.value_of(self, key: [Value]) -> V? {
  require @is_valid()

  value_in(@keys, @values(), key)
}

// What all of the store's code relies on.
pub spec fn Store.is_valid(self) -> Bool {
  @is_stored()
    and @is_filled(-1)
    and @is_small(-1)
    and coding.are_for(@columns, @key_columns)
    and coding.code_all(@columns, @coded_keys, @keys)
    and coding.are_sorted(@key_columns, @keys)
}

// Whether a leaf is in the index, and so has entries.
pub spec fn Store.is_listed(self, id: LeafId) -> Bool {
  @index.ids().has(id) and id < @leaves.size and @leaves[id].size() > 0
}

// Whether this is the gap after the leaves that begin before a position.
pub spec fn Store.is_gap_at(self, gap: Gap, position: Int) -> Bool {
  require @is_stored()

  (ids, count) = (@index.ids(), @index.position(gap))
  @index.is_gap(gap)
    and (count == 0 or @layout.starts[ids[count - 1]] < position)
    and position <= @layout.cut(ids, count)
}

// Whether a handle is that of the entry at its position.
pub spec fn Store.gave(self, handle: Handle) -> Bool {
  require @is_valid()

  if not (0 <= handle.position < @size) { return false }
  id = @layout.owners[handle.position]
  slot = handle.position - @layout.starts[id]
  handle.bits >> 16 == id
    and handle.bits & 0xffff
      == if @leaves[id].keys is :narrow(_, offsets) { offsets[slot] } else { slot }
}
