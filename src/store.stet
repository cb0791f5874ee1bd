// A map's entries, in key order. The keys that it's given have to fit its columns.
import ./columns { Column, Value }
import ./dictionary { Code, Dictionary }
import ./index { Gap, Index, LeafId }
import ./leaf { Leaf }
import ./stems { StemCache }

pub type Store<V: Owned> {
  pub readonly columns: List<Dictionary>,
  pub readonly leaves: List<Leaf<V>> = [],  // By id. Those that are in the index aren't empty.
  pub readonly index: Index = Index.new(),
  pub readonly size: Size = 0,
  stems: StemCache = StemCache.new(0),
}

// Where a key is, or where it would go.
data Place { leaf: LeafId, slot: Size, is_taken: Bool }

// A key's codes need no allocation if it has up to this many columns.
const few_columns = 8

pub fn Store.new(key_columns: [Column]) -> Store<V> {
  Store { columns: key_columns.map(column => Dictionary.new(column)) }
}

pub fn Store.get(self, key: [Value]) -> edit V? {
  place = try with_codes(key.size, (edit codes) => @find(key, edit codes))
  @leaves[place.leaf].value_at(place.slot)
}

pub fn Store.put(edit self, key: [Value], take value: V) -> V? {
  // This can't use `with_codes`, since a closure can't move the value.
  var few = [0; few_columns], many = List<Code>()
  if key.size > few_columns { many.grow_to(key.size, 0) }
  edit codes = if key.size > few_columns { many[..] } else { few[..key.size] }
  for column, part in key { codes[column] = @columns[column].acquire(part) }

  place = @guess_place(codes) else @make_place(codes)
  if place.is_taken {
    @release(codes)
    return replace(edit @leaves[place.leaf].value_at(place.slot), value)
  }

  @leaves[place.leaf].insert(place.slot, codes, value)
  @size += 1
  if @leaves[place.leaf].is_overfull() { @split(place.leaf, codes) }
  none
}

pub fn Store.remove(edit self, key: [Value]) -> V? {
  with_codes(key.size, (edit codes) => {
    place = try @find(key, edit codes)
    if @leaves[place.leaf].size() == 1 { @index.remove_before(@gap_after(codes)) }

    @release(codes)
    @size -= 1
    some(@leaves[place.leaf].remove(place.slot))
  })
}

inline fn with_codes<R: Any>(width: Size, work: fn(edit [Code]) -> R) -> R {
  var few = [0; few_columns], many = List<Code>()
  if width > few_columns { many.grow_to(width, 0) }
  edit codes = if width > few_columns { many[..] } else { few[..width] }
  work(edit codes)
}

inline fn Store.release(edit self, codes: [Code]) {
  for column, code in codes { @columns[column].release(code) }
}

// Fills in the key's codes, and returns none unless it's in the store.
inline fn Store.find(self, key: [Value], edit codes: [Code]) -> Place? {
  for column, part in key { codes[column] = try @columns[column].code_of(part) }
  if @stems.guess(leaf.stem_hash(codes)) is some(id) {
    match @leaves[id].look_for(codes, @columns) {
      :at(slot) => return Place { leaf: id, slot, is_taken: true }
      :absent => return none
      :unknown => {}
    }
  }

  @search(codes)
}

// Returns none unless the key belongs in the leaf that's noted for its stem.
inline fn Store.guess_place(self, key: [Code]) -> Place? {
  id = try @stems.guess(leaf.stem_hash(key))
  guess = @leaves[id]
  if guess.size() == 0 { return none }
  (slot, is_taken) = try guess.search_stem(key, @columns)
  if (slot == 0 or slot == guess.size()) and not is_taken and not @is_between_neighbors(id, key) {
    return none
  }

  Place { leaf: id, slot, is_taken }
}

fn Store.is_between_neighbors(self, id: LeafId, key: [Code]) -> Bool {
  if @index.next(id) is some(next) and @leaves[next].compare(0, key, @columns) <= 0 { return false }
  previous = @leaves[@index.previous(id) else return true]
  previous.compare(previous.size() - 1, key, @columns) < 0
}

// The gap after the last leaf that begins at or before this key.
fn Store.gap_after(self, key: [Code]) -> Gap {
  @index.gap_after(id => @leaves[id].compare(0, key, @columns) <= 0)
}

fn Store.search(self, key: [Code]) -> Place? {
  id = try @index.before(@gap_after(key))
  Place { leaf: id, slot: try @leaves[id].find(key), is_taken: true }
}

fn Store.place_in(self, id: LeafId, key: [Code]) -> Place {
  (slot, is_taken) = @leaves[id].search(key, @columns)
  Place { leaf: id, slot, is_taken }
}

// Finds the key, or else a place for it, which may be in a new leaf.
fn Store.make_place(edit self, key: [Code]) -> Place {
  gap = @gap_after(key)
  place = match @index.before(gap).map(id => @place_in(id, key)) {
    some(inside) if inside.slot < @leaves[inside.leaf].size() => inside
    else => @place_between(gap, key)
  }

  @note_stem(place.leaf)
  place
}

// For a key that falls between two leaves, prefers one that it leaves narrow.
fn Store.place_between(edit self, gap: Gap, key: [Code]) -> Place {
  (before, after) = (@index.before(gap), @index.after(gap))
  if before is some(id) and @leaves[id].has_stem_of(key) { return @end_of(id) }
  if after is some(id) and @leaves[id].has_stem_of(key) { return start_of(id) }
  if before is some(id) and @leaves[id].takes_any_key() { return @end_of(id) }
  if after is some(id) and @leaves[id].takes_any_key() { return start_of(id) }
  start_of(@add_leaf(gap, Leaf.new(key)))
}

fn start_of(id: LeafId) -> Place { Place { leaf: id, slot: 0, is_taken: false } }

fn Store.end_of(self, id: LeafId) -> Place {
  Place { leaf: id, slot: @leaves[id].size(), is_taken: false }
}

fn Store.add_leaf(edit self, gap: Gap, take added: Leaf<V>) -> LeafId {
  id = @index.insert(gap)
  if id == @leaves.size { @leaves.push(added) } else { @leaves[id] = added }
  if not @stems.suits(@leaves.size) {
    @stems = StemCache.new(@leaves.size)
    for each in 0..@leaves.size { @note_stem(each) }
  }

  id
}

// `key` is one of the leaf's keys.
fn Store.split(edit self, id: LeafId, key: [Code]) {
  gap = @gap_after(key)
  later = @leaves[id].split()
  later_id = @add_leaf(gap, later)
  @note_stem(id)
  @note_stem(later_id)
}

fn Store.note_stem(edit self, id: LeafId) {
  if @leaves[id].keys is :narrow(stem, _) { @stems.note(leaf.stem_hash(stem), id) }
}

pub fn Store.key_at(self, id: LeafId, slot: Size) -> List<Value> {
  @key_of(handle_of(id, @leaves[id], slot))
}

// Enough to rebuild a key, in one number. That's its leaf's id, and then 16 bits that are its
// offset in a narrow leaf, or its slot in a wide one.
pub type Handle = Int

pub inline fn handle_of<V: Owned>(id: LeafId, here: Leaf<V>, slot: Int) -> Handle {
  (id << 16) | if here.keys is :narrow(_, offsets) { Int(offsets[slot]) } else { slot }
}

// This is most of what a query costs its caller, and a list that's written out is quicker to build.
pub inline fn Store.key_of(self, handle: Handle) -> List<Value> {
  low = handle & 0xffff
  match @leaves[handle >> 16].keys {
    :narrow(stem, _) => match (@columns[..], stem[..]) {
      ([a], [x]) => [a.value(x | low)]
      ([a, b], [x, y]) => [a.value(x), b.value(y | low)]
      ([a, b, c], [x, y, z]) => [a.value(x), b.value(y), c.value(z | low)]
      ([a, b, c, d], [w, x, y, z]) => [a.value(w), b.value(x), c.value(y), d.value(z | low)]
      else => @decode(stem, low)
    }
    :wide(width, codes) => @decode(codes.chunk(low, width), 0)
  }
}

// `offset` is added to the last code.
fn Store.decode(self, codes: [Code], offset: Int) -> List<Value> {
  last = codes.size - 1
  List.filled_by(
    codes.size,
    at => @columns[at].value(codes[at] + if at == last { offset } else { 0 }),
  )
}

// The same entries, for claims.

pub type Entry<V: Owned> = MapEntry<List<Value>, V>

pub spec fn Store.entries(self) -> List<Entry<V>> { @index.ids().flat_map(id => @entries_of(id)) }

pub spec fn Store.entries_of(self, id: LeafId) -> List<Entry<V>> {
  values = @leaves[id].values
  range_list(0, values.size).map(slot => MapEntry { key: @key_at(id, slot), value: values[slot] })
}

// What all of the store's code relies on.
pub spec fn Store.is_valid(self, key_columns: [Column]) -> Bool {
  ids = @index.ids()
  key_columns.size == @columns.size > 0
    and @index.id_count() == @leaves.size
    and (every id, each in @leaves {
      each.width() == @columns.size and (each.size() > 0) == ids.has(id)
    })
    and @stems.is_valid(@leaves.size)
    and @size == @entries().size
    and are_in_key_order(@entries(), key_columns)
}

spec fn are_in_key_order<V: Owned>(entries: [Entry<V>], key_columns: [Column]) -> Bool {
  every at in 1..entries.size {
    columns.key_precedes(key_columns, entries[at - 1].key, entries[at].key)
  }
}
