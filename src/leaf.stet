// Up to a few hundred neighboring entries, in key order. Here a key is a code for each column.
part proofs/leaf

import ./dictionary { Code, Dictionary }
import ./ranks
import ./search { first_failing }

// An entry's position in its leaf is its slot.
pub type Leaf<V: Owned> {
  pub readonly keys: Keys,
  pub readonly values: List<V> = [],
  room: Size = 0,
  pub readonly coded_keys: ProofOnly<List<List<Code>>> = proof_only([]),  // Each slot's whole key.
}
  claim @values.size == @coded_keys.size <= max_size + 1 and @room <= 2 * max_size
  claim @keys.width() > 0 and are_of_width(@coded_keys, @keys.width()) and @keys.hold(@coded_keys)

// If the keys differ only in the low 16 bits of their last code, a leaf is narrow, and stores the
// rest once, as their stem. A wide leaf has each whole key in turn.
pub type Keys = narrow(stem: List<Code>, offsets: List<u16>) | wide(width: Size, codes: List<Code>)

// A leaf is split when it has more entries than this. A put moves half of them, on average.
const max_narrow_size = 512
const max_wide_size = 128
pub const max_size = max_narrow_size

// A narrow leaf with fewer entries than this isn't worth keeping narrow.
const min_narrow_size = 32

// Room is added in steps of this many entries at most, since doubling would waste a third of it.
const max_growth = 32

// An empty leaf, for keys like this one.
internal fn Leaf.new(key: [Code]) -> Leaf<V> {
  proved require key.size > 0
  claim result.coded_keys.size == 0 and result.width() == key.size

  Leaf { keys: :narrow(stem: stem_of(key), offsets: []) }
}

fn stem_of(key: [Code]) -> List<Code> {
  proved require key.size > 0
  claim is_stem(result) and share_stem(result, key)

  var stem = copy key
  stem[key.size - 1] = base_of(key[key.size - 1])
  stem
}

inline fn base_of(code: Code) -> Code {
  claim result == code - code.floor_mod(1 << 16)

  code & ~0xffff
}

// The code that has this base and this offset.
internal inline fn code_of(base: Code, offset: u16) -> Code {
  proved require base.floor_mod(1 << 16) == 0
  claim result == base + offset

  base | Int(offset)
}

inline fn offset_of(key: [Code]) -> u16 {
  proved require key.size > 0
  claim result == key[key.size - 1].floor_mod(1 << 16)

  u16(key[key.size - 1] & 0xffff)
}

inline fn have_same_stem(a: [Code], b: [Code]) -> Bool {
  proved require a.size == b.size > 0
  claim result == share_stem(a, b)

  last = a.size - 1
  for column in 0..last {
    if a[column] != b[column] { return false }
  }

  base_of(a[last]) == base_of(b[last])
}

// The same for all keys that have one stem, and for the stem itself.
internal inline fn stem_hash(key: [Code]) -> u64 {
  proved require key.size > 0

  var hash = mixed(u64.wrap(key[key.size - 1] >> 16))
  for code in key[..key.size - 1] { hash = mixed(hash +% u64.wrap(code)) }
  hash
}

inline fn mixed(number: u64) -> u64 {
  factor: u64 = 0x9e37_79b9_7f4a_7c15
  number.mul_high(factor) ^ (number *% factor)
}

pub inline fn Leaf.size(self) -> Size { @values.size }

internal inline fn Leaf.code(self, slot: Int, column: Int) -> Code {
  proved require 0 <= slot < @size() and 0 <= column < @width()
  claim result == @coded_keys[slot][column]

  proof if @keys is :wide(width, _) { codes_split(@coded_keys, width, slot) }
  match @keys {
    :narrow(stem, offsets) => if column == stem.size - 1 {
      stem[column] + offsets[slot]
    } else {
      stem[column]
    }
    :wide(width, codes) => codes[slot * width + column]
  }
}

pub inline fn Leaf.value_at(self, slot: Size) -> edit V {
  @values.get(slot) else panic("a key's slot is in its leaf")
}

internal inline fn Leaf.replace_value(edit self, slot: Size, take value: V) -> V {
  proved require slot < @size()
  claim identical(@values, (old @values).with_item_at(slot, old value))
  claim identical(result, (old @values)[slot])

  replace(edit @values[slot], value)
}

internal inline fn Leaf.has_stem_of(self, key: [Code]) -> Bool {
  proved require key.size == @width()

  @keys is :narrow(stem, _) and have_same_stem(stem, key)
}

pub inline fn Leaf.prefetch_keys(self) {
  :narrow(stem, offsets) = @keys else return
  stem.prefetch(0)
  for at in 0..offsets.size by 32 { offsets.prefetch(at) }
}

pub inline fn Leaf.prefetch_entry(self, slot: Int) {
  if @keys is :narrow(_, offsets) { offsets.prefetch(slot) }
  @values.prefetch(slot)
}

// Whether two slots' keys are the same in their first `count` columns.
internal inline fn Leaf.agree(self, a: Int, b: Int, count: Size) -> Bool {
  proved require 0 <= a < @size() and 0 <= b < @size() and count <= @width()
  claim result == (count <= first_difference(@coded_keys[a], @coded_keys[b]))

  for column in 0..count {
    if @code(a, column) != @code(b, column) { return false }
  }

  true
}

// Whether a key with another stem should go here, and not in a new leaf next to this one.
pub fn Leaf.takes_any_key(self) -> Bool { @keys is :wide(_, _) or @size() < min_narrow_size }

pub fn Leaf.is_overfull(self) -> Bool {
  claim if result { @size() > 1 } else { @size() <= max_size }

  @size() > if @keys is :wide(_, _) { max_wide_size } else { max_narrow_size }
}

// Returns -1 if a slot's key comes before this one, 0 if they're the same, and otherwise 1.
internal inline fn Leaf.compare(self, slot: Int, key: [Code], columns: [Dictionary]) -> Int {
  proved require 0 <= slot < @size()
    and are_known(@coded_keys[slot], columns)
    and are_known(key, columns)
  claim result == key_order(@coded_keys[slot], key, columns)

  for column, code in key {
    stored = @code(slot, column)
    if stored != code {
      return if columns[column].precedes(stored, code) { -1 } else { 1 }
    }
  }

  0
}

// Returns the slot that a key has or would have, and whether it's there.
internal fn Leaf.search(self, key: [Code], columns: [Dictionary]) -> (Size, Bool) {
  proved require @size() > 0 and can_locate(@coded_keys, key, columns)
  claim is_slot_for(@coded_keys, result.0, result.1, key, columns)

  if @search_stem(key, columns) is some(found) { return found }

  // A comparison may have to wait for a rank or a text. So the search narrows to an eighth of the
  // leaf and then to a slot, and fetches all that a stage may need before it starts.
  (size, step) = (@size(), @size() / 8 + 1)
  spec found = slot_for(@coded_keys, key, columns)
  spec varying = if size > 0 {
    min(first_difference(@coded_keys[0], @coded_keys[size - 1]), key.size - 1)
  } else {
    0
  }

  column = first_failing(
    0,
    key.size - 1,
    proof_only(varying),
    at => size > 0 and @agree(0, size - 1, at + 1),
  )
  columns[column].prefetch_for(key[column], size / step, n => @code((n + 1) * step - 1, column))
  start = step * first_failing(
    0,
    size / step,
    proof_only(found / step),
    n => @compare((n + 1) * step - 1, key, columns) < 0,
  )

  end = min(start + step - 1, size)
  columns[column].prefetch_for(key[column], end - start, n => @code(start + n, column))
  slot = first_failing(start, end, proof_only(found), at => @compare(at, key, columns) < 0)
  (slot, slot < size and @compare(slot, key, columns) == 0)
}

// Returns a key's slot, if it's here. This only tests codes for equality, so it needs no
// dictionary.
internal fn Leaf.find(self, key: [Code]) -> Size? {
  proved require key.size == @width()
  claim if result is some(slot) {
    slot < @size() and @coded_keys[slot] == key
  } else {
    not @coded_keys.has(key)
  }

  match @keys {
    :narrow(stem, offsets) => if have_same_stem(stem, key) {
      Size.of(find_offset(offsets, offset_of(key)))
    } else {
      none
    }
    :wide(width, codes) => {
      for slot in 0..@size() {
        proof codes_split(@coded_keys, width, slot)
        at = slot * width
        if (codes[at] == key[0]) & (codes[at + width - 1] == key[width - 1])
            and codes[at..at + width] == key {
          return slot
        }
      }

      none
    }
  }
}

// Like `search`, but returns none unless this is a narrow leaf of the key's stem.
internal inline fn Leaf.search_stem(self, key: [Code], columns: [Dictionary]) -> (Size, Bool)? {
  proved require @size() > 0 and can_locate(@coded_keys, key, columns)
  claim if result is some(found) { is_slot_for(@coded_keys, found.0, found.1, key, columns) }

  :narrow(stem, offsets) = @keys else return none
  if not have_same_stem(stem, key) { return none }
  last = key.size - 1
  proof @last_codes_decide(key, columns)
  slot = columns[last].count_before(key[last], stem[last], offsets)
  (slot, slot < offsets.size and offsets[slot] == offset_of(key))
}

// What a narrow leaf can tell about a key without a search.
pub type Sighting = at(Size) | absent | unknown

internal inline fn Leaf.look_for(self, key: [Code], columns: [Dictionary]) -> Sighting {
  proved require key.size == @width() and are_known(key, columns)
  proved require every coded_key in @coded_keys { are_known(coded_key, columns) }
  claim if result is :at(slot) { slot < @size() and @coded_keys[slot] == key }
  claim if result is :absent {
    @size() > 0
      and not @coded_keys.has(key)
      and key_order(@coded_keys[0], key, columns)
        < 0
        < key_order(@coded_keys[@size() - 1], key, columns)
  }

  :narrow(stem, offsets) = @keys else return :unknown
  @values.prefetch(offsets.size / 2)
  slot = find_offset(offsets, offset_of(key))
  if not have_same_stem(stem, key) or offsets.is_empty() { return :unknown }
  if slot >= 0 { return :at(slot) }

  last = key.size - 1
  is_inside = columns[last].precedes(stem[last] + offsets[0], key[last])
    and columns[last].precedes(key[last], stem[last] + offsets[offsets.size - 1])
  if is_inside { :absent } else { :unknown }
}

// Returns -1 if it isn't there. Reading every offset is quicker than a binary search, which waits
// for one cache line after another.
simd fn find_offset(offsets: [u16], wanted: u16) -> Int {
  proved require offsets.size <= max_size + 1
  claim if result == -1 {
    not offsets.has(wanted)
  } else {
    0 <= result < offsets.size and offsets[result] == wanted
  }

  if offsets.size < 16 { return offsets.find(wanted) else -1 }

  // Each lane has 1 more than the slot of its match, or else 0.
  var found = [u16(0); 16]
  for block in 0..offsets.size.ceil_div(16) {
    invariant every lane in found {
      lane == 0 or (lane <= offsets.size and offsets[lane - 1] == wanted)
    }

    invariant (any lane in found { lane > 0 })
      or every at in 0..min(block * 16, offsets.size) { offsets[at] != wanted }

    start = min(block * 16, offsets.size - 16)
    lanes = offsets[start..start + 16]
    first = u16(start + 1)
    for k in 0..16 {
      found[k] = if lanes[k] == wanted { first +% u16(k) } else { found[k] }
    }
  }

  var highest: u16 = 0
  for k in 0..16 {
    invariant (highest == 0 or found.has(highest)) and every n in 0..k { found[n] <= highest }

    highest = max(highest, found[k])
  }

  Int(highest) - 1
}

internal inline fn Leaf.insert(edit self, slot: Size, key: [Code], take value: V) {
  proved require slot <= @size() <= max_size and key.size == @width()
  claim @coded_keys == (old @coded_keys)[..slot] + [key] + (old @coded_keys)[slot..]
    and @width() == (old self).width()
  claim identical(@values, (old @values)[..slot] + [old value] + (old @values)[slot..])

  if @keys is :narrow(stem, _) and not have_same_stem(stem, key) { @widen(key.size) }
  if @size() == @room { @make_room() }
  proof codes_cut(@coded_keys, key.size, slot)
  proof codes_join(@coded_keys[..slot], [key], @coded_keys[slot..])
  match edit @keys {
    :narrow(_, offsets) => offsets.insert(slot, offset_of(key))
    :wide(width, codes) => {
      (start, end) = (slot * width, codes.size)
      codes.extend(key)
      codes.copy_items(start, start + width, end - start)
      codes[start..start + width].copy_from(key)
    }
  }

  @values.insert(slot, value)
  @coded_keys = proof_only(@coded_keys[..slot] + [key] + @coded_keys[slot..])
}

internal fn Leaf.remove(edit self, slot: Size) -> V {
  proved require slot < @size()
  claim @coded_keys == (old @coded_keys).without(slot) and @width() == (old self).width()
  claim identical(@values, (old @values).without(slot)) and identical(result, (old @values)[slot])

  proof codes_cut(@coded_keys, @width(), slot)
  proof codes_cut(@coded_keys, @width(), slot + 1)
  proof codes_join(@coded_keys[..slot], [], @coded_keys[slot + 1..])
  match edit @keys {
    :narrow(_, offsets) => offsets.remove(slot)
    :wide(width, codes) => codes.remove_range(slot * width, (slot + 1) * width)
  }

  value = @values.remove(slot)
  @coded_keys = proof_only(@coded_keys.without(slot))
  if @size() < @room / 4 { @trim() }
  value
}

// Moves the later entries to a new leaf, and returns it. A wide leaf is cut between two stems if it
// can be, so that a long run of one stem ends up in a narrow leaf.
internal fn Leaf.split(edit self) -> Leaf<V> {
  proved require @size() > 1
  claim 0 < @size() < (old self).size() and @width() == result.width() == (old self).width()
  claim @coded_keys == (old @coded_keys)[..@size()]
    and result.coded_keys == (old @coded_keys)[@size()..]
  claim identical(@values, (old @values)[..@size()])
    and identical(result.values, (old @values)[@size()..])

  spec coded_keys = @coded_keys
  var slot = @size() / 2
  proof codes_cut(coded_keys, @width(), coded_keys.size)
  keys: Keys = match edit @keys {
    :narrow(stem, offsets) => :narrow(stem: stem, offsets: offsets.split_off(slot))
    :wide(width, codes) => {
      slot = new_stem_near(slot, width, codes) else slot
      proof codes_cut(coded_keys, width, slot)
      :wide(width: width, codes: codes.split_off(slot * width))
    }
  }

  var later = Leaf {
    keys,
    values: @values.split_off(slot),
    coded_keys: proof_only(coded_keys[slot..]),
  }

  @coded_keys = proof_only(coded_keys[..slot])
  @trim()
  later.trim()
  later
}

// The nearest slot whose stem differs from the one before it.
fn new_stem_near(middle: Size, width: Size, codes: [Code]) -> Size? {
  proved require width > 0 and 2 * middle * width <= codes.size
  claim if result is some(slot) { 0 < slot < 2 * middle }

  for distance in 0..middle {
    for slot in [middle - distance, middle + distance] {
      if not have_same_stem(codes.chunk(slot - 1, width), codes.chunk(slot, width)) { return slot }
    }
  }

  none
}

fn Leaf.widen(edit self, width: Size) {
  proved require width == @width() and @keys is :narrow(_, _)
  claim @keys is :wide(_, _) and @is_same_as(old self)

  var codes = List<Code>()
  codes.reserve_exact(@room * width)
  for slot in 0..@size() {
    for column in 0..width {
      invariant codes == joined(@coded_keys[..slot]) + @coded_keys[slot][..column]

      codes.push(@code(slot, column))
    }
  }

  @keys = :wide(width: width, codes: codes)
}

fn Leaf.make_room(edit self) {
  claim @is_same_as(old self) and @keys == old @keys

  more = @size().clamp(4, max_growth)
  match edit @keys {
    :narrow(_, offsets) => offsets.reserve_exact(more)
    :wide(width, codes) => codes.reserve_exact(more * width)
  }

  @values.reserve_exact(more)
  @room = @size() + more
}

// Frees the spare room, and makes the leaf narrow if it can be.
fn Leaf.trim(edit self) {
  claim @is_same_as(old self)

  if @narrowed_keys() is some(keys) { @keys = keys }
  match edit @keys {
    :narrow(_, offsets) => offsets.shrink_to_fit()
    :wide(_, codes) => codes.shrink_to_fit()
  }

  @values.shrink_to_fit()
  @room = @size()
}

// Returns none unless the leaf is wide, and its keys have one stem.
fn Leaf.narrowed_keys(self) -> Keys? {
  claim if result is some(keys) { keys.width() == @width() and keys.hold(@coded_keys) }

  :wide(width, codes) = @keys else return none
  if @size() == 0 { return none }
  stem = stem_of(codes[..width])
  var offsets = List<u16>()
  for slot in 0..@size() {
    proof codes_split(@coded_keys, width, slot)
    key = codes.chunk(slot, width)
    if not have_same_stem(stem, key) { return none }
    offsets.push(offset_of(key))
  }

  :narrow(stem: stem, offsets: offsets)
}

// For claims.

// The number of codes in each key.
pub spec fn Leaf.width(self) -> Int { @keys.width() }

pub spec fn are_known(key: [Code], columns: [Dictionary]) -> Bool {
  key.size == columns.size and every at, values in columns { values.knows(key[at]) }
}

// The first column in which two keys differ, or else their size.
pub spec fn first_difference<T: Exact + Equal>(a: [T], b: [T]) -> Int {
  opaque

  claim 0 <= result <= min(a.size, b.size)
  claim every at in 0..result { a[at] == b[at] }
  claim result == min(a.size, b.size) or a[result] != b[result]

  range_list(0, min(a.size, b.size)).find_where(at => a[at] != b[at]) else min(a.size, b.size)
}

// What `Leaf.compare` returns.
pub spec fn key_order(a: [Code], b: [Code], columns: [Dictionary]) -> Int {
  opaque

  claim -1 <= result <= 1
  claim if a.size == b.size == columns.size { (result == 0) == (a == b) }

  at = first_difference(a, b)
  if at >= min(columns.size, min(a.size, b.size)) { return 0 }
  if columns[at].ordinal(a[at]) < columns[at].ordinal(b[at]) { -1 } else { 1 }
}

// Whether the coded keys and the key are known, and the coded keys that come before the key are
// first.
pub spec fn can_locate(coded_keys: [List<Code>], key: [Code], columns: [Dictionary]) -> Bool {
  slot = slot_for(coded_keys, key, columns)
  are_known(key, columns)
    and (every coded_key in coded_keys { are_known(coded_key, columns) })
    and is_slot_for(coded_keys, slot, coded_keys.get(slot) == key, key, columns)
}

pub spec fn slot_for(coded_keys: [List<Code>], key: [Code], columns: [Dictionary]) -> Int {
  coded_keys.find_where(coded_key => key_order(coded_key, key, columns) >= 0) else coded_keys.size
}

// Whether a key belongs in this slot, and is already there if the slot `is_taken`.
pub spec fn is_slot_for(
  coded_keys: [List<Code>],
  slot: Int,
  is_taken: Bool,
  key: [Code],
  columns: [Dictionary],
) -> Bool {
  0 <= slot <= coded_keys.size - Int(is_taken) and every at, coded_key in coded_keys {
    key_order(coded_key, key, columns)
      == if at < slot { -1 } else if at == slot and is_taken { 0 } else { 1 }
  }
}
