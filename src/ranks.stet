// Places values in their column's order, so that comparing two is nearly always one comparison of
// numbers.
import ./columns { Column, Order, Value }

// A value with a lower rank comes earlier. Only long texts, which are ranked by their first bytes,
// can share one. Ranks are even, which leaves room for a point on each side of a value.
pub type Rank = i128

// A text's rank holds this many of its bytes, and then its size. Any longer text is a long one.
const ranked_bytes = 15

// Every value that's present lies between minus this and this.
const present_limit: Rank = 1 << 126

// The same for every value, including the missing one.
const outer_limit: Rank = present_limit + 3

pub fn rank_of(column: Column, value: Value) -> Rank {
  match value {
    :missing => if column.missing == :first { -present_limit - 2 } else { present_limit + 2 }
    :int(number) => number_rank(column.order, number)
    :text(text) => if column.order == :ascending { text_rank(text) } else { -text_rank(text) }
  }
}

pub fn number_rank(order: Order, number: Int) -> Rank {
  if order == :ascending { i128(number) << 1 } else { -(i128(number) << 1) }
}

fn text_rank(text: [u8]) -> Rank {
  var head = [u8(0); 16]
  size = min(text.size, ranked_bytes)
  head[1..size + 1].copy_from(text[..size])
  number = (i128(head.load_be64(0)) << 64) + i128(head.load_be64(8))
  (number << 6) + 2 * min(text.size, ranked_bytes + 1)
}

// True of a long text's rank, and of no other text's.
pub fn may_be_shared(rank: Rank) -> Bool { rank & 63 == 2 * (ranked_bytes + 1) }

// The order of two texts in a column, as -1, 0 or 1.
pub fn compare_texts(order: Order, a: Str, b: Str) -> Int {
  ascending = if a < b { -1 } else { Int(a != b) }
  if order == :ascending { ascending } else { -ascending }
}

// A place in a column's order, which is at a value or between two.
pub data Point { rank: Rank, long: Box<LongText>? = none }

// Tells a point from the other long texts of its rank. `side` is -1 for just before the text, 0 for
// the text itself and 1 for just after it.
pub data LongText { text: Text, side: Int }

pub fn Point.at(column: Column, value: Value) -> Point { Point.beside(column, value, 0) }

pub fn Point.beside(column: Column, value: Value, side: Int) -> Point {
  rank = rank_of(column, value)
  if value is :text(text) and text.size > ranked_bytes {
    Point { rank, long: Box.of(LongText { text, side }) }
  } else {
    Point { rank: rank + side }
  }
}

// Before every value if `side` is -1, and after every value if it's 1.
pub fn Point.outside_all(side: Int) -> Point { Point { rank: outer_limit * side } }

pub fn Point.is_outside_all(self) -> Bool { @rank == outer_limit or @rank == -outer_limit }

// Like `outside_all`, for the values that are present. A missing value lies further out.
pub fn Point.outside_present(side: Int) -> Point { Point { rank: present_limit * side } }

// Returns -1 if this point comes before the other, 0 if they're the same, and otherwise 1.
pub fn Point.compare(self, other: Point, order: Order) -> Int {
  if @rank != other.rank {
    return if @rank < other.rank { -1 } else { 1 }
  }

  some(mine) = @long else return 0
  some(theirs) = other.long else return 0
  if mine.text == theirs.text {
    (mine.side - theirs.side).sign()
  } else {
    compare_texts(order, mine.text, theirs.text)
  }
}
