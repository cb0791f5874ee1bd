// Why ranks and ordinals follow the declared order.
part of ranks

// Ordinals are in the declared order, and no two values share one.
pub proof fn values_have_their_ordinals(column: Column, a: Value, b: Value) {
  require column.can_hold(a), column.can_hold(b)
  claim column.precedes(a, b) == (ordinal(column, a) < ordinal(column, b))
  claim (a == b) == (ordinal(column, a) == ordinal(column, b))

  ranks_follow_the_order(column, a, b)
  ranks_decide(column, a, b)
}

// Two values are in the order of their ranks, unless both are long texts with one rank.
pub proof fn ranks_decide(column: Column, a: Value, b: Value) {
  spec (a_rank, b_rank) = (exact_rank(column, a), exact_rank(column, b))

  require column.can_hold(a), column.can_hold(b)

  claim if a_rank < b_rank { ordinal(column, a) < ordinal(column, b) }
  claim if a_rank > b_rank { ordinal(column, a) > ordinal(column, b) }
  claim if a_rank == b_rank and a != b { is_long(a) and is_long(b) }
  claim if a_rank == b_rank and a is :text(s) and b is :text(t) {
    ordinal(column, a) - ordinal(column, b)
      == text_ordinal(column.order, s) - text_ordinal(column.order, t)
  }

  ranks_follow_the_order(column, a, b)
  ranks_follow_the_order(column, b, a)
}

// Where a value lies from a point is decided by their ranks, or else by their texts.
pub proof fn points_split_values(column: Column, point: Point, value: Value) {
  spec (rank, distance) =
    (exact_rank(column, value), ordinal(column, value) - point.ordinal(column.order))

  require point.fits(column), column.can_hold(value)

  claim if rank != point.rank { order_of(distance, 0) == order_of(rank, point.rank) }
  claim if rank == point.rank {
    if point.long is some(long) {
      value is :text(text)
        and distance
          == text_ordinal(column.order, text) - text_ordinal(column.order, long.text) - long.side
    } else {
      distance == 0
    }
  }
}

pub proof fn points_have_their_ordinals(column: Column, a: Point, b: Point) {
  spec distance = a.ordinal(column.order) - b.ordinal(column.order)

  require a.fits(column), b.fits(column)

  claim if a.rank != b.rank { order_of(distance, 0) == order_of(a.rank, b.rank) }
  claim if a.rank == b.rank {
    if a.long is some(mine) {
      b.long is some(theirs)
        and distance
          == text_ordinal(column.order, mine.text)
            + mine.side
            - text_ordinal(column.order, theirs.text)
            - theirs.side
    } else {
      b.long is none and distance == 0
    }
  }

  claim if distance == 0 { a == b }

  if a.long is some(mine) and b.long is some(theirs) {
    texts_have_their_ordinals(column.order, mine.text, theirs.text)
  }
}

proof fn ranks_follow_the_order(column: Column, a: Value, b: Value) {
  require column.can_hold(a), column.can_hold(b)
  claim if column.precedes(a, b) {
    exact_rank(column, a) < exact_rank(column, b)
      or (exact_rank(column, a) == exact_rank(column, b) and is_long(a) and is_long(b))
  }

  claim if a is :text(s) and b is :text(t) {
    column.precedes(a, b) == (text_ordinal(column.order, s) < text_ordinal(column.order, t))
  }

  claim a == b or column.precedes(a, b) or column.precedes(b, a)

  if a is :text(s) and b is :text(t) {
    text_ranks_sort(s, t)
    texts_have_their_ordinals(column.order, s, t)
  }
}

// A text's rank.

spec fn head_of(text: [u8]) -> [u8] { padded(text, ranked_bytes) }

spec fn exact_text_rank(text: [u8]) -> Int {
  claim 0 <= result < present_limit - 2

  big_endian(head_of(text)) * 64 + 2 * min(text.size, ranked_bytes + 1)
}

proof fn halves_join(head: [u8; 16]) {
  require head[0] == 0
  claim (Int(head.load_be64(0)) << 64) + Int(head.load_be64(8)) == big_endian(head[1..])
}

proof fn text_ranks_sort(a: [u8], b: [u8]) {
  claim if a.less(b) {
    exact_text_rank(a) < exact_text_rank(b)
      or (exact_text_rank(a) == exact_text_rank(b) and min(a.size, b.size) > ranked_bytes)
  }

  big_endian_order(head_of(a), head_of(b))
  padding_keeps_order(a, b, ranked_bytes)
}

spec fn padded(text: [u8], room: Int) -> [u8] {
  require room >= 0

  text[..min(text.size, room)] + repeated_byte(0, room - min(text.size, room))
}

proof fn padding_keeps_order(a: [u8], b: [u8], room: Int) {
  spec (first, second) = (padded(a, room), padded(b, room))

  require room >= 0
  decreases room

  claim if a.less(b) or a.size == 0 { not second.less(first) }
  claim if a.less(b) and first == second { a.size < b.size or b.size > room }

  if room > 0 {
    (a_rest, b_rest) = (a[min(1, a.size)..], b[min(1, b.size)..])
    padding_keeps_order(a_rest, b_rest, room - 1)
    prove first[1..] == padded(a_rest, room - 1)
    prove second[1..] == padded(b_rest, room - 1)
    if first[0] == second[0] { less_past(second, first, 1) }
    if a.size > 0 and b.size > 0 and a[0] == b[0] { less_past(a, b, 1) }
  }
}

// An ordinal is a rank times a width, plus a tie-breaker that's under half of that width. A text's
// tie-breaker is the text as a number, with a digit for each byte that any text could have.

const max_text_size = 1 << 56

spec fn ordinal_from(rank: Int, tie: Int) -> Int { rank * rank_width() + tie }

pub spec fn rank_width() -> Int { 32 * digit_weight(max_text_size) }

pub spec fn text_ordinal(order: Order, text: [u8]) -> Int {
  opaque

  claim -rank_width() < 4 * result < rank_width()
  claim result.floor_mod(4) == 0

  number = text_number(text, max_text_size)
  if order == :ascending { 4 * number } else { -4 * number }
}

pub proof fn texts_have_their_ordinals(order: Order, a: Str, b: Str) {
  require a.size <= max_text_size, b.size <= max_text_size
  claim (text_ordinal(order, a) < text_ordinal(order, b))
    == if order == :ascending { a.bytes.less(b.bytes) } else { b.bytes.less(a.bytes) }
  claim (text_ordinal(order, a) == text_ordinal(order, b)) == (a == b)

  text_numbers_sort(a, b, max_text_size)
  text_numbers_sort(b, a, max_text_size)
}

spec fn digit_weight(room: Int) -> Int {
  opaque

  claim result >= 1

  if room <= 0 { 1 } else { 257 * digit_weight(room - 1) }
}

spec fn text_number(text: [u8], room: Int) -> Int {
  opaque

  claim 0 <= result < digit_weight(room)

  if text.size == 0 or room <= 0 { return 0 }
  unfold digit_weight(room)
  (text[0] + 1) * digit_weight(room - 1) + text_number(text[1..], room - 1)
}

proof fn text_numbers_sort(a: [u8], b: [u8], room: Int) {
  require a.size <= room, b.size <= room
  decreases room
  claim if a.less(b) { text_number(a, room) < text_number(b, room) }

  if a.size > 0 and b.size > 0 and a[0] == b[0] { text_numbers_sort(a[1..], b[1..], room - 1) }
}

// In a column of numbers, ordinals are as evenly spaced as ranks are.
pub proof fn numbers_are_spaced(column: Column, a: Value, b: Value) {
  spec distance = ordinal(column, a) - ordinal(column, b)
  spec rank_distance = exact_rank(column, a) - exact_rank(column, b)

  require column.kind == :int, column.can_hold(a), column.can_hold(b)

  claim distance == 0 or distance >= number_width() or distance <= -number_width()
  claim order_of(distance, number_width()) == order_of(rank_distance, 2)
  claim order_of(distance, -number_width()) == order_of(rank_distance, -2)
}
