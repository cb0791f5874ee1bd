// Gives each value of a column a number, its code, so that keys are stored as a few numbers and
// each text is kept only once.
import ./columns { Column, Value }
import ./ranks { LongText, Point, Rank }

// Two values of a column are the same exactly when their codes are. Nearly every number is its own
// code. The lowest codes stand for the values that a Dictionary lists: texts, the missing value and
// the numbers that those codes displace.
pub type Code = Int

const first_listed: Code = Int.min_value()
pub const first_number: Code = first_listed + (1 << 56)

// A listed value's code is `first_listed` plus its position in `uses` and `ranks`.
pub type Dictionary {
  column: Column,
  uses: Map<Value, Size> = Map(),  // How many keys have each value.
  ranks: List<Rank> = [],
  vacant: List<Size> = [],  // The positions that hold a placeholder.
}

pub fn Dictionary.new(column: Column) -> Dictionary { Dictionary { column } }

// This counts placeholders too.
pub fn Dictionary.listed_count(self) -> Size { @ranks.size }

pub fn listed_code(position: Size) -> Code { first_listed + position }

// Returns none for a number that's its own code.
pub fn position_of(code: Code) -> Size? {
  if code < first_number { code - first_listed } else { none }
}

// Returns none only for a value that no key has.
pub inline fn Dictionary.code_of(self, value: Value) -> Code? {
  if value is :int(number) and number >= first_number { return number }
  first_listed + try @uses.position(value)
}

// Counts one more key that has this value, and returns its code.
pub inline fn Dictionary.acquire(edit self, value: Value) -> Code {
  if value is :int(number) and number >= first_number { return number }
  position = @uses.position(value) else @list(value)
  @uses.value_at(position) += 1
  first_listed + position
}

// Counts one key fewer, and forgets a value that's no longer used.
pub inline fn Dictionary.release(edit self, code: Code) {
  if code >= first_number { return }
  edit count = @uses.value_at(code - first_listed)
  count -= 1
  if count == 0 { @forget(code - first_listed) }
}

// A Map fills the gap that a removal leaves with its last entry. So to change the value at one
// position, and move no other, these add the new one and then remove the old.
fn Dictionary.list(edit self, value: Value) -> Size {
  @uses[value] = 0
  rank = ranks.rank_of(@column, value)
  if @vacant.pop() is some(position) {
    @uses.swap_remove(placeholder(position))
    @ranks[position] = rank
    position
  } else {
    @ranks.push(rank)
    @ranks.size - 1
  }
}

fn Dictionary.forget(edit self, position: Size) {
  unused = copy @uses.key_at(position)
  @uses[placeholder(position)] = 0
  @uses.swap_remove(unused)
  @ranks[position] = 0  // With a long text's rank, a comparison would look for the text.
  @vacant.push(position)
}

// This number is its own code, so no real value is listed under it.
fn placeholder(position: Size) -> Value { :int(position) }

pub inline fn Dictionary.value(self, code: Code) -> Value {
  if code >= first_number { return :int(code) }

  // Copying the whole Value would take a call, which this avoids.
  match @uses.key_at(code - first_listed) {
    :text(text) => :text(copy text[..])
    :int(number) => :int(number)
    :missing => :missing
  }
}

// Returns none for a text or the missing value.
pub fn Dictionary.number(self, code: Code) -> Int? {
  if code >= first_number { return code }
  if @uses.key_at(code - first_listed) is :int(number) { number } else { none }
}

pub inline fn Dictionary.rank(self, code: Code) -> Rank {
  if code >= first_number {
    ranks.number_rank(@column.order, code)
  } else {
    @ranks[code - first_listed]
  }
}

// Starts to fetch what comparing one value with several others will read.
pub inline fn Dictionary.prefetch_for(self, code: Code, count: Int, other: fn(Int) -> Code) {
  needs_texts = code < first_number and ranks.may_be_shared(@rank(code))
  for n in 0..count {
    position = position_of(other(n)) else continue
    @ranks.prefetch(position)
    if needs_texts and @uses.key_at(position) is :text(text) { text.bytes.prefetch(0) }
  }
}

// Whether one value comes before another in key order.
pub inline fn Dictionary.precedes(self, a: Code, b: Code) -> Bool {
  (a_rank, b_rank) = (@rank(a), @rank(b))
  if a_rank == b_rank and a != b { @compare_long(a, @long_text(b)) < 0 } else { a_rank < b_rank }
}

// Of the values whose codes are `base` plus each offset, which are in key order, counts those that
// come before this one.
pub inline fn Dictionary.count_before(self, code: Code, base: Code, offsets: [u16]) -> Size {
  rank = @rank(code)
  if ranks.may_be_shared(rank) {
    offsets.partition_point(offset => @precedes(base + offset, code))
  } else {
    @count_below(rank, base, offsets)
  }
}

// The same, but counts those whose ranks are below this one.
pub inline fn Dictionary.count_below(self, rank: Rank, base: Code, offsets: [u16]) -> Size {
  if base >= first_number {
    return offsets.partition_point(offset => ranks.number_rank(@column.order, base + offset) < rank)
  }

  listed = @ranks[base - first_listed..]
  offsets.partition_point(offset => listed[offset] < rank)
}

// Returns -1 if the value comes before the point, 0 if it's at the point, and otherwise 1.
pub inline fn Dictionary.compare(self, code: Code, point: Point) -> Int {
  rank = @rank(code)
  if point.long is some(long) and rank == point.rank {
    order = @compare_long(code, long.text)
    return if order == 0 { -long.side } else { order }
  }

  Int(rank > point.rank) - Int(rank < point.rank)
}

fn Dictionary.compare_long(self, code: Code, text: Str) -> Int {
  ranks.compare_texts(@column.order, @long_text(code), text)
}

fn Dictionary.long_text(self, code: Code) -> Str {
  :text(text) = @uses.key_at(code - first_listed) else panic("only long texts share a rank")
  text
}

// It lists just the values of these codes, with their ranks and counts, and placeholders.
pub spec fn Dictionary.is_valid(self, column: Column, codes: [Code]) -> Bool {
  @column == column
    and @ranks.size == @uses.size
    and (every code in codes {
      if code >= first_number { column.kind == :int } else { code - first_listed < @uses.size }
    })
    and @vacant.sorted() == range_list(0, @uses.size).filter(at => @uses.value_at(at) == 0)
    and every at in 0..@uses.size {
      value = @uses.key_at(at)
      @uses.value_at(at) == codes.count(code => code == first_listed + at)
        and if @vacant.has(at) {
          value == placeholder(at) and @ranks[at] == 0
        } else {
          column.can_hold(value)
            and @code_of(value) == first_listed + at
            and @ranks[at] == ranks.rank_of(column, value)
        }
    }
}
