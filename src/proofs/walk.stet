// Why a jump never passes a match.
part of walk

pub proof fn Walk.keys_are_in_order(self, turn: Int, later: Int) {
  require @is_valid(), 0 <= turn <= later < @keys.size
  claim turn == later or @is_ahead(turn, later)
}

// The keys that a jump passes come first, so a binary search can find where it lands.
pub proof fn Walk.passed_keys_come_first(self, jump: Jump) {
  spec landing = @landing(jump)

  require @is_valid()

  claim every turn in 0..@keys.size { @passes(jump, turn) == (turn < landing) } by {
    if turn > landing { @passing_is_in_order(jump, landing, turn) }
  }
}

proof fn Walk.passing_is_in_order(self, jump: Jump, turn: Int, later: Int) {
  require @is_ahead(turn, later), @passes(jump, later)
  claim @passes(jump, turn)
}

// Whether nothing matches from this key on, among those that share its first values.
spec fn Walk.is_used_up(self, turn: Int, count: Int) -> Bool {
  every later in turn..@keys.size { not (@agree(turn, later, count) and @matches(later)) }
}

spec fn Walk.is_safe(self, turn: Int, jump: Jump?) -> Bool {
  (jump is none or (jump is some(made) and made.from == turn and @can_make(made)))
    and turn < @after_jump(jump)
    and every skipped in turn..@after_jump(jump) { not @matches(skipped) }
}

proof fn Walk.jump_is_safe(self, turn: Int) {
  spec level = @failing(turn)

  require @is_valid(), 0 <= turn < @keys.size, not @matches(turn)

  claim @is_safe(turn, @jump_from(turn))

  span = @zone(turn, level) / 2
  prove every later in turn..@keys.size {
    if @agree(turn, later, level) and @matches(later) {
      span < @levels[level].size and @spot(later, level) >= @low(level, span)
    }
  } by {
    @zones_are_in_order(turn, later, level)
  }

  if span < @levels[level].size {
    @jump_to_span_is_safe(turn, level, Size(span))
  } else {
    @carry_is_safe(turn, level)
  }
}

pub proof fn Walk.zones_are_in_order(self, turn: Int, later: Int, level: Int) {
  require @is_valid(),
    0 <= turn <= later < @keys.size,
    0 <= level < @levels.size,
    @agree(turn, later, level)
  claim @spot(turn, level) <= @spot(later, level)
  claim @zone(turn, level) <= @zone(later, level)
}

proof fn Walk.jump_to_span_is_safe(self, turn: Int, level: Int, span: Size) {
  spec jump = Jump { from: turn, kept: level, aim: :span(span) }

  require @is_valid(), 0 <= turn < @keys.size, 0 <= level < @levels.size, span < @levels[level].size
  require @spot(turn, level) < @low(level, span)
  require every later in turn..@keys.size {
    if @agree(turn, later, level) and @matches(later) { @spot(later, level) >= @low(level, span) }
  }

  claim @is_safe(turn, jump)

  @passed_keys_come_first(jump)
  prove every later in turn..@keys.size { not (@matches(later) and @passes(jump, later)) } by {
    @keys_are_in_order(turn, later)
  }
}

proof fn Walk.jump_past_value_is_safe(self, turn: Int, kept: Int, aim: Aim) {
  spec jump = Jump { from: turn, kept, aim }

  require @is_valid(), 0 <= turn < @keys.size, 0 < kept <= @columns.size, @is_used_up(turn, kept)
  require aim is :beyond or (aim is :next_number and @value(turn, kept - 1) is :int(_))

  claim @is_safe(turn, jump)

  @passed_keys_come_first(jump)
  prove @passes(jump, turn)
  prove every later in turn..@keys.size { not (@matches(later) and @passes(jump, later)) } by {
    @keys_are_in_order(turn, later)
    if aim is :next_number { @no_number_is_between(turn, later, kept - 1) }
  }
}

proof fn Walk.no_number_is_between(self, turn: Int, later: Int, column: Int) {
  require @is_valid(), 0 <= turn < @keys.size, 0 <= later < @keys.size, 0 <= column < @columns.size
  require @value(turn, column) is :int(_)
  claim not (@spot(turn, column)
    < @spot(later, column)
    < @spot(turn, column) + ranks.number_width())

  ranks.numbers_are_spaced(@columns[column], @value(later, column), @value(turn, column))
}

proof fn Walk.carry_is_safe(self, turn: Int, used_up: Int) {
  require @is_valid(),
    0 <= turn < @keys.size,
    0 <= used_up <= @failing(turn),
    @is_used_up(turn, used_up)
  decreases used_up
  claim @is_safe(turn, @carried(turn, used_up))

  if used_up == 0 { return }
  level = used_up - 1
  (spans, span) = (@levels[level], @zone(turn, level) / 2)
  if @spot(turn, level) != spans[span].high(@columns[level], @direction) {
    @jump_past_value_is_safe(
      turn,
      used_up,
      if @value(turn, level) is :int(_) { :next_number } else { :beyond },
    )
    return
  }

  prove every later in turn..@keys.size {
    if @agree(turn, later, level) and @matches(later) {
      span + 1 < spans.size and @spot(later, level) >= @low(level, span + 1)
    }
  } by {
    @zones_are_in_order(turn, later, level)
  }

  if span + 1 < spans.size {
    @jump_to_span_is_safe(turn, level, Size(span + 1))
  } else {
    @carry_is_safe(turn, level)
  }
}

// What the real scan's steps do to what's left to find, and to count.

pub proof fn Walk.first_jump_is_safe(self) {
  spec landing = @landing(first_jump())

  require @is_valid()

  claim @can_make(first_jump()) and @found_from(landing) == @found_from(0)
  claim every turn in 0..landing { not @matches(turn) }

  @nothing_is_found(0, landing)
}

proof fn Walk.nothing_is_found(self, start: Int, end: Int) {
  require start <= end <= @keys.size, every turn in start..end { not @matches(turn) }
  decreases end - start
  claim @found_from(start) == @found_from(end)

  if start < end { @nothing_is_found(start + 1, end) }
}

pub proof fn Walk.jump_is_counted(self, turn: Int) {
  require @is_valid(), 0 <= turn < @keys.size, not @matches(turn)
  claim @found_from(turn) == @found_from(@after(turn))
  claim @jumps_from(turn) == Int(@jump_from(turn) is not none) + @jumps_from(@after(turn))
  claim if @jump_from(turn) is some(jump) { @can_make(jump) }

  @jump_is_safe(turn)
  @nothing_is_found(turn, @after(turn))
}

pub proof fn Walk.run_is_found(self, start: Int, end: Int) {
  require @is_valid(), 0 <= start <= end <= @keys.size, every turn in start..end { @matches(turn) }
  decreases end - start
  claim @found_from(start) == range_list(start, end) + @found_from(end)
  claim @jumps_from(start) == @jumps_from(end)

  if start < end { @run_is_found(start + 1, end) }
}

pub proof fn Walk.matching_is_allowed(self, turn: Int) {
  require @is_valid(), 0 <= turn < @keys.size
  claim @matches(turn) == plan.allow(@levels, @columns, @direction, @keys[turn])
}

// Segments.

// Whether these keys agree at every level but the last, and pass those levels.
pub spec fn Walk.is_segment(self, start: Int, end: Int) -> Bool {
  0 <= start < end <= @keys.size
    and 0 <= @levels.size - 1 <= @failing(end - 1)
    and every turn in start..end { @agree(turn, end - 1, @levels.size - 1) }
}

pub spec fn Walk.last_zone(self) -> Int {
  if @levels.last() is some(spans) { 2 * spans.size } else { 0 }
}

pub proof fn Walk.segment_is_in_order(self, start: Int, end: Int) {
  spec last = @levels.size - 1

  require @is_valid(), @is_segment(start, end)

  claim every turn in start..end {
    @failing(turn) >= last and @matches(turn) == (@zone(turn, last) % 2 == 1)
  }

  claim every later in start..end {
    every turn in start..later { @zone(turn, last) <= @zone(later, last) }
  } by {
    @zones_are_in_order(turn, later, last)
  }
}

// If two keys pass the levels, and differ in them only within one span of the last, then so do all
// the keys between.
pub proof fn Walk.ends_show_a_run(self, start: Int, end: Int) {
  spec last = @levels.size - 1

  require @is_valid(), 0 <= start < end <= @keys.size, 0 <= last <= @failing(end - 1)
  require @agree(start, end - 1, last), @zone(start, last) == @zone(end - 1, last)
  require @zone(start, last) % 2 == 1

  claim @is_run(start, end)

  prove end <= @agreeing_end(start, last)
  @segment_is_in_order(start, end)
}

// Every key in a gap gives the same jump, which lands just after them unless the gap goes on.
pub proof fn Walk.gap_takes_one_jump(self, start: Int, end: Int) {
  spec last = @levels.size - 1
  spec zone = @zone(start, last)

  require @is_valid(), @is_segment(start, end), zone % 2 == 0, zone < @last_zone()
  require every turn in start..end { @zone(turn, last) == zone }

  claim not @matches(start) and not @matches(end - 1)
  claim @jump_from(end - 1) == Jump { from: end - 1, kept: last, aim: :span(Size(zone / 2)) }
  claim @found_from(start) == @found_from(@after(end - 1))
  claim @jumps_from(start) == 1 + @jumps_from(@after(end - 1))
  claim @after(end - 1) == end
    or (end < @keys.size and @agree(end, end - 1, last) and @zone(end, last) == zone)

  @segment_is_in_order(start, end)
  first = Jump { from: start, kept: last, aim: :span(Size(zone / 2)) }
  final = Jump { ..first, from: end - 1 }
  prove @jump_from(start) == first
  @jumps_land_together(first, final)
  @jump_is_counted(start)
  @passed_keys_come_first(final)
  if end < @keys.size and @passes(final, end) { @keys_are_in_order(end - 1, end) }
}

pub proof fn Walk.jumps_land_together(self, a: Jump, b: Jump) {
  require @is_valid(), a.kept == b.kept, a.aim == b.aim, @agree(a.from, b.from, a.kept)
  claim @landing(a) == @landing(b)

  prove every column in 0..@columns.size { @bound(a, column) == @bound(b, column) }
}

// Once a key is past the last level's spans, its jump passes the rest of its segment.
pub proof fn Walk.rest_of_segment_is_passed(self, turn: Int, end: Int) {
  spec last = @levels.size - 1

  require @is_valid(), @is_segment(turn, end), @zone(turn, last) == @last_zone()

  claim @failing(turn) == last
    and every level in 0..last { @zone(turn, level) == @zone(end - 1, level) }
  claim end <= @after_jump(@carried(turn, last))
  claim @found_from(turn) == @found_from(@after_jump(@carried(turn, last)))
  claim @jumps_from(turn)
    == Int(@carried(turn, last) is not none) + @jumps_from(@after_jump(@carried(turn, last)))

  @jump_is_counted(turn)
  @carry_passes(turn, last, end - 1)
}

// The keys that share their first values are together.
pub spec fn Walk.agreeing_end(self, turn: Int, count: Int) -> Int {
  opaque

  require @is_valid(), 0 <= turn < @keys.size, count <= @columns.size
  claim turn < result <= @keys.size
  claim every later in turn..@keys.size { @agree(later, turn, count) == (later < result) }

  end = range_list(0, @keys.size)
      .find_where(later => later >= turn and not @agree(later, turn, count))
    else @keys.size
  prove every later in turn..end { @agree(later, turn, count) }
  prove every later in end..@keys.size { not @agree(later, turn, count) } by {
    @keys_are_in_order(turn, end)
    @keys_are_in_order(end, later)
  }

  end
}

// A carry passes all the keys that share the values which are used up.
proof fn Walk.carry_passes(self, turn: Int, used_up: Int, later: Int) {
  require @is_valid(), 0 <= turn <= later < @keys.size, 0 <= used_up <= @failing(turn)
  require @agree(turn, later, used_up)
  decreases used_up
  claim later < @after_jump(@carried(turn, used_up))

  unfold @carried(turn, used_up)
  if used_up > 0 { @carry_passes(turn, used_up - 1, later) }
  if @carried(turn, used_up) is some(jump) { @passed_keys_come_first(jump) }
}

// A jump beyond a key's first value lands on the next value of that column.
pub proof fn Walk.next_value_follows(self, turn: Int) {
  spec jump = Jump { from: turn, kept: 1, aim: :beyond }
  spec landing = @landing(jump)

  require @is_valid(), 0 <= turn < @keys.size, @columns.size > 0

  claim turn < landing and (landing == @keys.size or @spot(turn, 0) < @spot(landing, 0))
  claim every passed in turn..landing { @value(passed, 0) == @value(turn, 0) } by {
    @keys_are_in_order(turn, passed)
    @spots_are_in_order(turn, passed, 0)
  }

  @passed_keys_come_first(jump)
}

pub proof fn Walk.spots_are_in_order(self, a: Int, b: Int, column: Int) {
  spec (first, second) = (@value(a, column), @value(b, column))

  require @is_valid(), 0 <= a < @keys.size, 0 <= b < @keys.size, 0 <= column < @columns.size

  claim (@spot(a, column) == @spot(b, column)) == (first == second)
  claim (@spot(a, column) < @spot(b, column))
    == if @direction == :forward {
      @columns[column].precedes(first, second)
    } else {
      @columns[column].precedes(second, first)
    }

  ranks.values_have_their_ordinals(@columns[column], first, second)
}
