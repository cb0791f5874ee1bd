// A short run of a map's entries, in key order. Here a key is a code for each column.
import ./dictionary { Code, Dictionary }
import ./search { first_failing }

// An entry's position in its leaf is its slot.
pub type Leaf<V: Owned> { pub readonly keys: Keys, pub values: List<V> = [], room: Size = 0 }

// If the keys differ only in the low 16 bits of their last code, a leaf is narrow, and stores the
// rest once, as their stem. A wide leaf has each whole key in turn.
pub type Keys = narrow(stem: List<Code>, offsets: List<u16>) | wide(width: Size, codes: List<Code>)

// A leaf is split when it has more entries than this. A put moves half of them, on average.
const max_narrow_size = 512
const max_wide_size = 128

// A narrow leaf with fewer entries than this isn't worth keeping narrow.
const min_narrow_size = 32

// Room is added in steps of this many entries at most, since doubling would waste a third of it.
const max_growth = 32

// An empty leaf, for keys like this one.
pub fn Leaf.new(key: [Code]) -> Leaf<V> { Leaf { keys: :narrow(stem: stem_of(key), offsets: []) } }

fn stem_of(key: [Code]) -> List<Code> {
  var stem = copy key
  stem[key.size - 1] = base_of(key[key.size - 1])
  stem
}

inline fn base_of(code: Code) -> Code { code & ~0xffff }

inline fn offset_of(key: [Code]) -> u16 { u16(key[key.size - 1] & 0xffff) }

inline fn have_same_stem(a: [Code], b: [Code]) -> Bool {
  last = a.size - 1
  for column in 0..last {
    if a[column] != b[column] { return false }
  }

  base_of(a[last]) == base_of(b[last])
}

// The same for all keys that have one stem, and for the stem itself.
pub inline fn stem_hash(key: [Code]) -> u64 {
  var hash = mixed(u64.wrap(key[key.size - 1] >> 16))
  for code in key[..key.size - 1] { hash = mixed(hash +% u64.wrap(code)) }
  hash
}

inline fn mixed(number: u64) -> u64 {
  factor: u64 = 0x9e37_79b9_7f4a_7c15
  number.mul_high(factor) ^ (number *% factor)
}

pub inline fn Leaf.size(self) -> Size { @values.size }

pub inline fn Leaf.code(self, slot: Int, column: Int) -> Code {
  match @keys {
    :narrow(stem, offsets) => if column == stem.size - 1 {
      stem[column] + offsets[slot]
    } else {
      stem[column]
    }
    :wide(width, codes) => codes[slot * width + column]
  }
}

pub inline fn Leaf.has_stem_of(self, key: [Code]) -> Bool {
  @keys is :narrow(stem, _) and have_same_stem(stem, key)
}

pub inline fn Leaf.prefetch_keys(self) {
  :narrow(stem, offsets) = @keys else return
  stem.prefetch(0)
  for at in 0..offsets.size by 32 { offsets.prefetch(at) }
}

pub inline fn Leaf.prefetch_entry(self, slot: Int) {
  if @keys is :narrow(_, offsets) { offsets.prefetch(slot) }
  @values.prefetch(slot)
}

// Whether two slots' keys are the same in their first `count` columns.
pub inline fn Leaf.agree(self, a: Int, b: Int, count: Size) -> Bool {
  for column in 0..count {
    if @code(a, column) != @code(b, column) { return false }
  }

  true
}

// Whether a key with another stem should go here, and not in a new leaf next to this one.
pub fn Leaf.takes_any_key(self) -> Bool { @keys is :wide(_, _) or @size() < min_narrow_size }

pub fn Leaf.is_overfull(self) -> Bool {
  @size() > if @keys is :wide(_, _) { max_wide_size } else { max_narrow_size }
}

// Returns -1 if a slot's key comes before this one, 0 if they're the same, and otherwise 1.
pub inline fn Leaf.compare(self, slot: Int, key: [Code], columns: [Dictionary]) -> Int {
  for column, code in key {
    stored = @code(slot, column)
    if stored != code {
      return if columns[column].precedes(stored, code) { -1 } else { 1 }
    }
  }

  0
}

// Returns the slot that a key has or would have, and whether it's there.
pub fn Leaf.search(self, key: [Code], columns: [Dictionary]) -> (Size, Bool) {
  if @search_stem(key, columns) is some(found) { return found }

  // A comparison may have to wait for a rank or a text. So the search narrows to an eighth of the
  // leaf and then to a slot, and fetches all that a stage may need before it starts.
  (size, step) = (@size(), @size() / 8 + 1)
  column = first_failing(0, key.size - 1, at => size > 0 and @agree(0, size - 1, at + 1))
  columns[column].prefetch_for(key[column], size / step, n => @code((n + 1) * step - 1, column))
  start = step * first_failing(0, size / step, n => @compare((n + 1) * step - 1, key, columns) < 0)

  end = min(start + step - 1, size)
  columns[column].prefetch_for(key[column], end - start, n => @code(start + n, column))
  slot = first_failing(start, end, at => @compare(at, key, columns) < 0)
  (slot, slot < size and @compare(slot, key, columns) == 0)
}

// Returns a key's slot, if it's here. This only tests codes for equality, so it needs no
// dictionary.
pub fn Leaf.find(self, key: [Code]) -> Size? {
  match @keys {
    :narrow(stem, offsets) => if have_same_stem(stem, key) {
      Size.of(find_offset(offsets, offset_of(key)))
    } else {
      none
    }
    :wide(width, codes) => {
      for slot in 0..@size() {
        at = slot * width
        if (codes[at] == key[0]) & (codes[at + width - 1] == key[width - 1])
            and codes[at..at + width] == key {
          return slot
        }
      }

      none
    }
  }
}

// Like `search`, but returns none unless this is a narrow leaf of the key's stem.
pub inline fn Leaf.search_stem(self, key: [Code], columns: [Dictionary]) -> (Size, Bool)? {
  :narrow(stem, offsets) = @keys else return none
  if not have_same_stem(stem, key) { return none }
  last = key.size - 1
  slot = columns[last].count_before(key[last], stem[last], offsets)
  (slot, slot < offsets.size and offsets[slot] == offset_of(key))
}

// What a narrow leaf can tell about a key without a search.
pub type Sighting = at(Size) | absent | unknown

pub inline fn Leaf.look_for(self, key: [Code], columns: [Dictionary]) -> Sighting {
  :narrow(stem, offsets) = @keys else return :unknown
  @values.prefetch(offsets.size / 2)
  slot = find_offset(offsets, offset_of(key))
  if not have_same_stem(stem, key) or offsets.is_empty() { return :unknown }
  if slot >= 0 { return :at(slot) }

  last = key.size - 1
  is_inside = columns[last].precedes(stem[last] + offsets[0], key[last])
    and columns[last].precedes(key[last], stem[last] + offsets[offsets.size - 1])
  if is_inside { :absent } else { :unknown }
}

// Returns -1 if it isn't there. Reading every offset is quicker than a binary search, which waits
// for one cache line after another.
simd fn find_offset(offsets: [u16], wanted: u16) -> Int {
  if offsets.size < 16 { return offsets.find(wanted) else -1 }

  // Each lane has 1 more than the slot of its match, or else 0.
  var found = [u16(0); 16]
  for block in 0..offsets.size.ceil_div(16) {
    start = min(block * 16, offsets.size - 16)
    lanes = offsets[start..start + 16]
    first = u16(start + 1)
    for k in 0..16 {
      found[k] = if lanes[k] == wanted { first +% u16(k) } else { found[k] }
    }
  }

  var highest: u16 = 0
  for k in 0..16 { highest = max(highest, found[k]) }
  Int(highest) - 1
}

pub inline fn Leaf.insert(edit self, slot: Size, key: [Code], take value: V) {
  if @keys is :narrow(stem, _) and not have_same_stem(stem, key) { @widen(key.size) }
  if @size() == @room { @make_room() }
  match edit @keys {
    :narrow(_, offsets) => offsets.insert(slot, offset_of(key))
    :wide(width, codes) => {
      (start, end) = (slot * width, codes.size)
      codes.extend(key)
      codes.copy_items(start, start + width, end - start)
      codes[start..start + width].copy_from(key)
    }
  }

  @values.insert(slot, value)
}

pub fn Leaf.remove(edit self, slot: Size) -> V {
  match edit @keys {
    :narrow(_, offsets) => offsets.remove(slot)
    :wide(width, codes) => codes.remove_range(slot * width, (slot + 1) * width)
  }

  value = @values.remove(slot)
  if @size() < @room / 4 { @trim() }
  value
}

// Moves the later entries to a new leaf, and returns it. A wide leaf is cut between two stems if it
// can be, so that a long run of one stem ends up in a narrow leaf.
pub fn Leaf.split(edit self) -> Leaf<V> {
  var slot = @size() / 2
  keys: Keys = match edit @keys {
    :narrow(stem, offsets) => :narrow(stem: stem, offsets: offsets.split_off(slot))
    :wide(width, codes) => {
      slot = new_stem_near(slot, width, codes) else slot
      :wide(width: width, codes: codes.split_off(slot * width))
    }
  }

  var later = Leaf { keys, values: @values.split_off(slot) }
  @trim()
  later.trim()
  later
}

// The nearest slot whose stem differs from the one before it.
fn new_stem_near(middle: Size, width: Size, codes: [Code]) -> Size? {
  for distance in 0..middle {
    for slot in [middle - distance, middle + distance] {
      if not have_same_stem(codes.chunk(slot - 1, width), codes.chunk(slot, width)) { return slot }
    }
  }

  none
}

fn Leaf.widen(edit self, width: Size) {
  var codes = List<Code>()
  codes.reserve_exact(@room * width)
  for slot in 0..@size() {
    for column in 0..width { codes.push(@code(slot, column)) }
  }

  @keys = :wide(width: width, codes: codes)
}

fn Leaf.make_room(edit self) {
  more = @size().clamp(4, max_growth)
  match edit @keys {
    :narrow(_, offsets) => offsets.reserve_exact(more)
    :wide(width, codes) => codes.reserve_exact(more * width)
  }

  @values.reserve_exact(more)
  @room = @size() + more
}

// Frees the spare room, and makes the leaf narrow if it can be.
fn Leaf.trim(edit self) {
  if @keys is :wide(width, codes) and @size() > 0 {
    keys = codes.chunks(width).list()
    if keys.all(key => have_same_stem(keys[0], key)) {
      @keys = :narrow(stem: stem_of(keys[0]), offsets: keys.map(key => offset_of(key)))
    }
  }

  match edit @keys {
    :narrow(_, offsets) => offsets.shrink_to_fit()
    :wide(_, codes) => codes.shrink_to_fit()
  }

  @values.shrink_to_fit()
  @room = @size()
}

// There's a key of this many codes for each value.
pub spec fn Leaf.is_valid(self, key_size: Size) -> Bool {
  @size() <= @room <= 2 * max_narrow_size and match @keys {
    :narrow(stem, offsets) =>
      stem.size == key_size and stem == stem_of(stem) and offsets.size == @size()
    :wide(width, codes) => width == key_size and codes.size == width * @size()
  }
}
