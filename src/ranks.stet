// Ranks values in their column's order, so that comparing two is nearly always one comparison of
// numbers.
part proofs/ranks

import ./columns { Column, Order, Value }

// A value with a lower rank comes earlier. Only long texts, which are ranked by their first bytes,
// can share one. Ranks are even, which leaves room for a point on each side of a value.
pub type Rank = i128

// A text's rank holds this many of its bytes, and then its size. Any longer text is a long one.
const ranked_bytes = 15

// Every value that's present lies between minus this and this.
const present_limit: Rank = 1 << 126

// The same for every value, including the missing one.
const outer_limit: Rank = present_limit + 3

pub fn rank_of(column: Column, value: Value) -> Rank {
  claim result == exact_rank(column, value)

  match value {
    :missing => if column.missing == :first { -present_limit - 2 } else { present_limit + 2 }
    :int(number) => number_rank(column.order, number)
    :text(text) => if column.order == :ascending { text_rank(text) } else { -text_rank(text) }
  }
}

pub fn number_rank(order: Order, number: Int) -> Rank {
  if order == :ascending { i128(number) << 1 } else { -(i128(number) << 1) }
}

fn text_rank(text: [u8]) -> Rank {
  claim result == exact_text_rank(text)

  var head = [u8(0); 16]
  size = min(text.size, ranked_bytes)
  head[1..size + 1].copy_from(text[..size])
  proof halves_join(head)
  number = (i128(head.load_be64(0)) << 64) + i128(head.load_be64(8))
  (number << 6) + 2 * min(text.size, ranked_bytes + 1)
}

// True of a long text's rank, and of no other text's.
pub fn may_be_shared(rank: Rank) -> Bool {
  claim result == is_long_rank(rank)

  rank & 63 == 2 * (ranked_bytes + 1)
}

// The order of two texts in a column, as -1, 0 or 1.
pub fn compare_texts(order: Order, a: Str, b: Str) -> Int {
  claim result == order_of(text_ordinal(order, a), text_ordinal(order, b)) by {
    texts_have_their_ordinals(order, a, b)
  }

  ascending = if a < b { -1 } else { Int(a != b) }
  if order == :ascending { ascending } else { -ascending }
}

// Somewhere in a column's order, either at a value or between two.
pub data Point { rank: Rank, long: Box<LongText>? = none }

// Tells a point from the other long texts of its rank. `side` is -1 for just before the text, 0 for
// the text itself and 1 for just after it.
pub data LongText { text: Text, side: Int }

pub fn Point.at(column: Column, value: Value) -> Point {
  claim if column.can_hold(value) { result.fits(column) }
  claim result.ordinal(column.order) == ordinal(column, value)

  Point.beside(column, value, 0)
}

internal fn Point.beside(column: Column, value: Value, side: Int) -> Point {
  proved require -1 <= side <= 1
  claim if column.can_hold(value) { result.fits(column) }
  claim if side == 0 { result.ordinal(column.order) == ordinal(column, value) }
  claim every other: Value {
    if column.can_hold(value) and column.can_hold(other) {
      order_of(ordinal(column, other), result.ordinal(column.order))
        == if other == value {
          -side
        } else {
          order_of(ordinal(column, other), ordinal(column, value))
        }
    }
  } by {
    points_split_values(column, result, other)
    values_have_their_ordinals(column, other, value)
  }

  rank = rank_of(column, value)
  if value is :text(text) and text.size > ranked_bytes {
    Point { rank, long: Box.of(LongText { text, side }) }
  } else {
    Point { rank: rank + side }
  }
}

// Before every value that's present if `side` is -1, and after every one if it's 1. A missing value
// lies further out.
internal fn Point.outside_present(side: Int) -> Point {
  proved require side == -1 or side == 1
  claim every column: Column { result.fits(column) }
  claim every order: Order {
    result.ordinal(order) == if side == 1 { present_edge() } else { -present_edge() }
  }

  Point { rank: present_limit * side }
}

// Returns -1 if this point comes before the other, 0 if they're the same, and otherwise 1.
pub fn Point.compare(self, other: Point, column: Column) -> Int {
  claim if @fits(column) and other.fits(column) {
    result == order_of(@ordinal(column.order), other.ordinal(column.order))
  }

  if @rank != other.rank {
    return if @rank < other.rank { -1 } else { 1 }
  }

  some(mine) = @long else return 0
  some(theirs) = other.long else return 0
  if mine.text == theirs.text {
    Int(mine.side > theirs.side) - Int(mine.side < theirs.side)
  } else {
    compare_texts(column.order, mine.text, theirs.text)
  }
}

// For claims, each value and each point has an ordinal, which is a number of any size. Ordinals are
// in the column's order, with no ties, so that other proofs only have to compare numbers.

pub spec fn ordinal(column: Column, value: Value) -> Int {
  opaque

  claim -outer_edge() < result < outer_edge()
  claim if value is :missing {
    if column.missing == :first { result < -present_edge() } else { result > present_edge() }
  } else {
    -present_edge() < result < present_edge()
  }

  tie = if value is :text(text) and is_long(value) { text_ordinal(column.order, text) } else { 0 }
  unfold ordinal_from(exact_rank(column, value), tie)
  ordinal_from(exact_rank(column, value), tie)
}

pub spec fn Point.ordinal(self, order: Order) -> Int {
  opaque

  ordinal_from(
    @rank,
    if @long is some(long) { text_ordinal(order, long.text) + long.side } else { 0 },
  )
}

// Ordinals that are outside all values, and outside those that are present.
pub spec fn outer_edge() -> Int { outer_limit * rank_width() }
pub spec fn present_edge() -> Int { present_limit * rank_width() }

// How far apart the ordinals of two numbers in a row are.
pub spec fn number_width() -> Int { 2 * rank_width() }

// A point has a text exactly when its rank is a long text's.
pub spec fn Point.fits(self, column: Column) -> Bool {
  -outer_limit <= @rank <= outer_limit
    and if @long is some(long) {
      column.kind == :text
        and long.text.size > ranked_bytes
        and -1 <= long.side <= 1
        and @rank == exact_rank(column, :text(long.text))
    } else {
      column.kind == :int or not is_long_rank(@rank)
    }
}

pub spec fn order_of(a: Int, b: Int) -> Int {
  if a < b { -1 } else if a == b { 0 } else { 1 }
}

pub spec fn is_long(value: Value) -> Bool { value is :text(text) and text.size > ranked_bytes }

pub spec fn is_long_rank(rank: Int) -> Bool { rank.floor_mod(64) == 2 * (ranked_bytes + 1) }

pub spec fn exact_rank(column: Column, value: Value) -> Int {
  opaque

  claim result.floor_mod(2) == 0
  claim if value is not :int(_) { is_long_rank(result) == is_long(value) }
  claim match value {
    :missing => result
      == if column.missing == :first { -present_limit - 2 } else { present_limit + 2 }
    :int(number) => result == if column.order == :ascending { 2 * number } else { -2 * number }
    :text(_) => -present_limit + 2 < result < present_limit - 2
  }

  sign = if column.order == :ascending { 1 } else { -1 }
  match value {
    :missing => if column.missing == :first { -present_limit - 2 } else { present_limit + 2 }
    :int(number) => sign * 2 * number
    :text(text) => sign * exact_text_rank(text)
  }
}
