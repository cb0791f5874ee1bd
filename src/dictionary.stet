// Gives each value of a column a number, its code, so that keys are stored as a few numbers and
// each text is kept only once.
import ./columns { Column, Value }
import ./ranks { Point, Rank }

// Two values of a column are the same exactly when their codes are. Nearly every number is its own
// code. The lowest codes stand for the values that a Dictionary lists: texts, the missing value and
// the numbers that those codes displace.
pub type Code = Int

pub const first_listed: Code = Int.min_value()
pub const first_number: Code = first_listed + (1 << 56)

// A listed value's code is `first_listed` plus its position in `uses` and `ranks`.
pub type Dictionary {
  pub readonly column: Column,
  uses: Map<Value, Size> = Map(),  // How many keys have each value.
  ranks: List<Rank> = [],
  vacant: List<Size> = [],  // The positions that hold a placeholder.
}
  claim @ranks.size == @uses.size
  claim every at in 0..@uses.size { is_listing(@column, at, @uses.key_at(at), @ranks[at]) }
  claim every at in @vacant { at < @uses.size and is_own_code(@uses.key_at(at)) }
  claim every j in 0..@vacant.size {
    every i in 0..j { @vacant[i] != @vacant[j] }
  }

pub fn Dictionary.new(column: Column) -> Dictionary {
  claim result.column == column
  claim every value: Value { result.uses_of(value) == 0 }

  Dictionary { column }
}

// This counts placeholders too.
pub fn Dictionary.listed_count(self) -> Size { @ranks.size }

pub fn listed_code(position: Size) -> Code { first_listed + position }

// Returns none for a number that's its own code.
pub fn position_of(code: Code) -> Size? {
  if code < first_number { code - first_listed } else { none }
}

// Returns none only for a value that no key has.
internal inline fn Dictionary.code_of(self, value: Value) -> Code? {
  proved require @column.can_hold(value)
  claim if result is some(code) { @stands_for(code, value) }
  claim every code: Code {
    if @stands_for(code, value) { result == code }
  }

  if value is :int(number) and number >= first_number { return number }
  first_listed + try @uses.position(value)
}

// Counts one more key that has this value, and returns its code.
internal inline fn Dictionary.acquire(edit self, value: Value) -> Code {
  proved require @column.can_hold(value)
  claim @stands_for(result, value) and @has_gained(old self, value)

  if value is :int(number) and number >= first_number { return number }
  position = @uses.position(value) else @list(value)
  @uses.value_at(position) += 1
  first_listed + position
}

// The same for a value whose code is known, which saves reading its text.
internal inline fn Dictionary.acquire_again(edit self, code: Code) {
  spec value = (old self).value_of(code)

  proved require @knows(code)
  claim @stands_for(code, value) and @has_gained(old self, value)

  if code < first_number { @uses.value_at(code - first_listed) += 1 }
}

// Counts one key fewer, and forgets a value that's no longer used.
internal inline fn Dictionary.release(edit self, code: Code) {
  spec value = (old self).value_of(code)

  proved require @knows(code) and (is_own_code(value) or @uses_of(value) > 0)
  claim @has_lost(old self, value)

  if code >= first_number { return }
  edit count = @uses.value_at(code - first_listed)
  count -= 1
  if count == 0 { @forget(code - first_listed) }
}

// A Map fills the gap that a removal leaves with its last entry. So to change the value at one
// position, and move no other, these add the new one and then remove the old.
fn Dictionary.list(edit self, value: Value) -> Size {
  proved require @column.can_hold(value) and not is_own_code(value) and not @uses.has(value)
  claim result < @uses.size and @uses.key_at(result) == value and @column == old @column
  claim every other: Value {
    is_own_code(other) or @uses_of(other) == (old self).uses_of(other)
  }

  claim @uses.size >= old @uses.size and every at in 0..old @uses.size {
    is_own_code((old @uses).key_at(at)) or @uses.key_at(at) == (old @uses).key_at(at)
  }

  rank = ranks.rank_of(@column, value)
  @uses[value] = 0
  if @vacant.pop() is some(position) {
    @uses.swap_remove(placeholder(position))
    @ranks[position] = rank
    position
  } else {
    @ranks.push(rank)
    @ranks.size - 1
  }
}

fn Dictionary.forget(edit self, position: Size) {
  proved require position < @uses.size and not is_own_code(@uses.key_at(position))
  proved require @uses.value_at(position) == 0
  claim @column == old @column
  claim every other: Value {
    is_own_code(other) or @uses_of(other) == (old self).uses_of(other)
  }

  claim @uses.size == old @uses.size
    and every at in 0..@uses.size { at == position or @uses.key_at(at) == (old @uses).key_at(at) }

  unused = copy @uses.key_at(position)
  @uses[placeholder(position)] = 0
  @uses.swap_remove(unused)
  @ranks[position] = 0  // With a long text's rank, a comparison would look for the text.
  @vacant.push(position)
}

// This number is its own code, so no real value is listed under it.
fn placeholder(position: Size) -> Value { :int(position) }

internal inline fn Dictionary.value(self, code: Code) -> Value {
  proved require @knows(code)
  claim result == @value_of(code)

  if code >= first_number { return :int(code) }

  // Copying the whole Value would take a call, which this avoids.
  match @uses.key_at(code - first_listed) {
    :text(text) => :text(copy text[..])
    :int(number) => :int(number)
    :missing => :missing
  }
}

// Returns none for a text or the missing value.
internal fn Dictionary.number(self, code: Code) -> Int? {
  proved require @knows(code)
  claim (result is not none) == (@value_of(code) is :int(_))

  if code >= first_number { return code }
  if @uses.key_at(code - first_listed) is :int(number) { number } else { none }
}

internal inline fn Dictionary.rank(self, code: Code) -> Rank {
  proved require @has_given(code)
  claim result == if @knows(code) { ranks.exact_rank(@column, @value_of(code)) } else { 0 }

  if code >= first_number {
    ranks.number_rank(@column.order, code)
  } else {
    @ranks[code - first_listed]
  }
}

// Starts to fetch what comparing one value with several others will read.
internal inline fn Dictionary.prefetch_for(self, code: Code, count: Int, other: fn(Int) -> Code) {
  needs_texts = code < first_number and ranks.may_be_shared(@rank(code))
  for n in 0..count { @prefetch(other(n), needs_texts) }
}

inline fn Dictionary.prefetch(self, code: Code, needs_text: Bool) {
  proved require @has_given(code)

  position = position_of(code) else return
  @ranks.prefetch(position)
  if needs_text and @uses.key_at(position) is :text(text) { text.bytes.prefetch(0) }
}

// Whether one value comes before another in key order.
internal inline fn Dictionary.precedes(self, a: Code, b: Code) -> Bool {
  proved require @knows(a) and @knows(b)
  claim result == (@ordinal(a) < @ordinal(b))

  proof @codes_are_distinct(a, b)
  proof ranks.ranks_decide(@column, @value_of(a), @value_of(b))
  (a_rank, b_rank) = (@rank(a), @rank(b))
  if a_rank == b_rank and a != b { @compare_long(a, @long_text(b)) < 0 } else { a_rank < b_rank }
}

// Of the values whose codes are `base` plus each offset, which are in key order, counts those that
// come before this one.
internal inline fn Dictionary.count_before(self, code: Code, base: Code, offsets: [u16]) -> Size {
  proved require @knows(code) and @knows_all(base, offsets)
  claim result <= offsets.size
  claim result == 0 or @ordinal(base + offsets[result - 1]) < @ordinal(code)
  claim result == offsets.size or @ordinal(base + offsets[result]) >= @ordinal(code)

  rank = @rank(code)
  prove every offset in offsets {
    ranks.may_be_shared(rank)
      or (@ordinal(base + offset) < @ordinal(code)) == (@exact_rank(base + offset) < rank)
  } by {
    ranks.ranks_decide(@column, @value_of(base + offset), @value_of(code))
  }

  if ranks.may_be_shared(rank) {
    offsets.partition_point(offset => @precedes(base + offset, code))
  } else {
    @count_below(rank, base, offsets)
  }
}

// The same, but counts those whose ranks are below this one.
internal inline fn Dictionary.count_below(self, rank: Rank, base: Code, offsets: [u16]) -> Size {
  proved require @knows_all(base, offsets)
  claim result <= offsets.size
  claim result == 0 or @exact_rank(base + offsets[result - 1]) < rank
  claim result == offsets.size or @exact_rank(base + offsets[result]) >= rank

  if base >= first_number {
    return offsets.partition_point(offset => ranks.number_rank(@column.order, base + offset) < rank)
  }

  listed = @ranks[base - first_listed..]
  offsets.partition_point(offset => listed[offset] < rank)
}

// Returns -1 if the value comes before the point, 0 if it's at the point, and otherwise 1.
internal inline fn Dictionary.compare(self, code: Code, point: Point) -> Int {
  proved require @has_given(code) and point.fits(@column)
  claim result == ranks.order_of(@ordinal(code), point.ordinal(@column.order))

  proof if @knows(code) { ranks.points_split_values(@column, point, @value_of(code)) }

  rank = @rank(code)
  if point.long is some(long) and rank == point.rank {
    order = @compare_long(code, long.text)
    return if order == 0 { -long.side } else { order }
  }

  Int(rank > point.rank) - Int(rank < point.rank)
}

fn Dictionary.compare_long(self, code: Code, text: Str) -> Int {
  proved require @knows(code) and @value_of(code) is :text(_)
  claim @value_of(code) is :text(own)
    and result == ranks.order_of(
      ranks.text_ordinal(@column.order, own),
      ranks.text_ordinal(@column.order, text),
    )

  ranks.compare_texts(@column.order, @long_text(code), text)
}

fn Dictionary.long_text(self, code: Code) -> Str {
  proved require @knows(code) and @value_of(code) is :text(_)
  claim @value_of(code) is :text(text) and result == text

  :text(text) = @uses.key_at(code - first_listed) else never
  text
}

// What codes mean, for claims.

pub spec fn is_own_code(value: Value) -> Bool { value is :int(number) and number >= first_number }

// A position has a placeholder, or else a value with its rank.
spec fn is_listing(column: Column, position: Int, value: Value, rank: Int) -> Bool {
  if is_own_code(value) {
    value is :int(number) and number == position and rank == 0
  } else {
    column.can_hold(value) and rank == ranks.exact_rank(column, value)
  }
}

// Whether a code stands for a value, or did until that was forgotten.
pub spec fn Dictionary.has_given(self, code: Int) -> Bool {
  if code >= first_number {
    @column.kind == :int and code <= Int.max_value()
  } else {
    0 <= code - first_listed < @ranks.size
  }
}

// Whether a code stands for a value.
pub spec fn Dictionary.knows(self, code: Int) -> Bool {
  opaque

  claim if result { @has_given(code) and @column.can_hold(@value_of(code)) }

  @has_given(code) and (code >= first_number or not is_own_code(@uses.key_at(code - first_listed)))
}

// Whether these are some known codes that differ only in their low 16 bits.
pub spec fn Dictionary.knows_all(self, base: Code, offsets: [u16]) -> Bool {
  base.floor_mod(1 << 16) == 0
    and offsets.size > 0
    and every offset in offsets { @knows(base + offset) }
}

pub spec fn Dictionary.value_of(self, code: Int) -> Value {
  opaque

  if not @has_given(code) { return :missing }
  if code >= first_number { :int(code) } else { @uses.key_at(code - first_listed) }
}

pub spec fn Dictionary.stands_for(self, code: Int, value: Value) -> Bool {
  @knows(code) and @value_of(code) == value
}

// How many keys have a value, unless it's its own code.
pub spec fn Dictionary.uses_of(self, value: Value) -> Int {
  opaque

  @uses.get(value) else 0
}

// A placeholder has the rank 0, and compares as if that were its ordinal.
pub spec fn Dictionary.ordinal(self, code: Int) -> Int {
  if @knows(code) { ranks.ordinal(@column, @value_of(code)) } else { 0 }
}

pub spec fn Dictionary.exact_rank(self, code: Int) -> Int {
  ranks.exact_rank(@column, @value_of(code))
}

pub proof fn Dictionary.codes_are_distinct(self, a: Int, b: Int) {
  require @knows(a), @knows(b)
  claim (a == b) == (@value_of(a) == @value_of(b))
  claim (a == b) == (@ordinal(a) == @ordinal(b))

  ranks.values_have_their_ordinals(@column, @value_of(a), @value_of(b))
}

// Whether this is what a dictionary became when one more key had a value.
pub spec fn Dictionary.has_gained(self, before: Dictionary, value: Value) -> Bool {
  @column == before.column
    and (every other: Value {
      is_own_code(other) or @uses_of(other) == before.uses_of(other) + Int(other == value)
    })
    and every code: Code {
      if before.knows(code) { @stands_for(code, before.value_of(code)) }
    }
}

// The same for one key fewer. Only a value that's no longer used can lose its code.
pub spec fn Dictionary.has_lost(self, before: Dictionary, value: Value) -> Bool {
  @column == before.column
    and (every other: Value {
      is_own_code(other) or @uses_of(other) == before.uses_of(other) - Int(other == value)
    })
    and every code: Code {
      if before.knows(code)
          and (before.value_of(code) != value or is_own_code(value) or @uses_of(value) > 0) {
        @stands_for(code, before.value_of(code))
      }
    }
}
