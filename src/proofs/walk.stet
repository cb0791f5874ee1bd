// Why a jump never passes a match.
part of walk

pub proof fn Walk.keys_are_in_order(self, turn: Int, later: Int) {
  require @is_valid(), 0 <= turn <= later < @keys.size
  claim turn == later or @is_ahead(turn, later)
}

// The keys that a jump passes come first, so a binary search can find where it lands.
pub proof fn Walk.passed_keys_come_first(self, jump: Jump) {
  spec landing = @landing(jump)

  require @is_valid()

  claim every turn in 0..@keys.size { @passes(jump, turn) == (turn < landing) } by {
    unfold @landing(jump)
    if turn > landing { @passing_is_in_order(jump, landing, turn) }
  }
}

proof fn Walk.passing_is_in_order(self, jump: Jump, turn: Int, later: Int) {
  require @is_ahead(turn, later), @passes(jump, later)
  claim @passes(jump, turn)
}

// A key that matches is in a span at every level, so it's at or after the start of the first.
proof fn Walk.match_is_in_spans(self, turn: Int) {
  require @is_valid(), @matches(turn)
  claim every column in 0..@columns.size { @spot(turn, column) >= @low(column, 0) }
}

// Whether nothing matches from this key on, among those that share its first values.
spec fn Walk.is_used_up(self, turn: Int, count: Int) -> Bool {
  every later in turn..@keys.size { not (@agree(turn, later, count) and @matches(later)) }
}

spec fn Walk.is_safe(self, turn: Int, jump: Jump?) -> Bool {
  (jump is none or (jump is some(made) and made.from == turn and @can_make(made)))
    and turn < @after_jump(jump)
    and every skipped in turn..@after_jump(jump) { not @matches(skipped) }
}

proof fn Walk.jump_is_safe(self, turn: Int) {
  spec level = @failing(turn)

  require @is_valid(), 0 <= turn < @keys.size, not @matches(turn)

  claim @is_safe(turn, @jump_from(turn))

  unfold @jump_from(turn)
  span = @zone(turn, level) / 2
  prove every later in turn..@keys.size {
    if @agree(turn, later, level) and @matches(later) {
      span < @levels[level].size and @spot(later, level) >= @low(level, span)
    }
  } by {
    @keys_are_in_order(turn, later)
    @zones_are_in_order(turn, later, level)
  }

  if span < @levels[level].size {
    @jump_to_span_is_safe(turn, level, Size(span))
  } else {
    @carry_is_safe(turn, level)
  }
}

pub proof fn Walk.zones_are_in_order(self, turn: Int, later: Int, level: Int) {
  require @is_valid(),
    0 <= turn <= later < @keys.size,
    0 <= level < @levels.size,
    @agree(turn, later, level)
  claim @spot(turn, level) <= @spot(later, level)
  claim @zone(turn, level) <= @zone(later, level)

  @keys_are_in_order(turn, later)
  spans = @levels[level]
  if @zone(later, level) < 2 * spans.size {
    span = spans[@zone(later, level) / 2]
    prove span.low(@columns[level], @direction) <= span.high(@columns[level], @direction)
  }
}

proof fn Walk.jump_to_span_is_safe(self, turn: Int, level: Int, span: Size) {
  spec jump = Jump { from: turn, kept: level, aim: :span(span) }

  require @is_valid(), 0 <= turn < @keys.size, 0 <= level < @levels.size, span < @levels[level].size
  require @spot(turn, level) < @low(level, span)
  require every later in turn..@keys.size {
    if @agree(turn, later, level) and @matches(later) { @spot(later, level) >= @low(level, span) }
  }

  claim @is_safe(turn, jump)

  @passed_keys_come_first(jump)
  prove @deciding(jump, turn) == level and @passes(jump, turn)
  prove every later in turn..@keys.size { not (@matches(later) and @passes(jump, later)) } by {
    @keys_are_in_order(turn, later)
    @match_is_in_spans(later)
    cases @agree(turn, later, level)
  }
}

proof fn Walk.jump_past_value_is_safe(self, turn: Int, kept: Int, aim: Aim) {
  spec jump = Jump { from: turn, kept, aim }

  require @is_valid(), 0 <= turn < @keys.size, 0 < kept <= @columns.size, @is_used_up(turn, kept)
  require aim is :beyond or (aim is :next_number and @value(turn, kept - 1) is :int(_))

  claim @is_safe(turn, jump)

  @passed_keys_come_first(jump)
  prove @passes(jump, turn)
  prove every later in turn..@keys.size { not (@matches(later) and @passes(jump, later)) } by {
    @keys_are_in_order(turn, later)
    @match_is_in_spans(later)
    prove @parting(turn, later) < kept
    if aim is :next_number { @no_number_is_between(turn, later, kept - 1) }
  }
}

proof fn Walk.no_number_is_between(self, turn: Int, later: Int, column: Int) {
  require @is_valid(), 0 <= turn < @keys.size, 0 <= later < @keys.size, 0 <= column < @columns.size
  require @value(turn, column) is :int(_)
  claim not (@spot(turn, column)
    < @spot(later, column)
    < @spot(turn, column) + ranks.number_width())

  unfold @spot(turn, column)
  unfold @spot(later, column)
  ranks.numbers_are_spaced(@columns[column], @value(later, column), @value(turn, column))
}

proof fn Walk.carry_is_safe(self, turn: Int, used_up: Int) {
  require @is_valid(),
    0 <= turn < @keys.size,
    0 <= used_up <= @failing(turn),
    @is_used_up(turn, used_up)
  decreases used_up
  claim @is_safe(turn, @carried(turn, used_up))

  unfold @carried(turn, used_up)
  if used_up == 0 { return }
  level = used_up - 1
  (spans, span) = (@levels[level], @zone(turn, level) / 2)
  if @spot(turn, level) != spans[span].high(@columns[level], @direction) {
    @jump_past_value_is_safe(
      turn,
      used_up,
      if @value(turn, level) is :int(_) { :next_number } else { :beyond },
    )
    return
  }

  prove every later in turn..@keys.size {
    if @agree(turn, later, level) and @matches(later) {
      span + 1 < spans.size and @spot(later, level) >= @low(level, span + 1)
    }
  } by {
    @zones_are_in_order(turn, later, level)
    prove @spot(turn, level) < @spot(later, level)
    prove @zone(later, level) % 2 == 1 and @zone(later, level) > 2 * span + 1
  }

  if span + 1 < spans.size {
    @jump_to_span_is_safe(turn, level, Size(span + 1))
  } else {
    @carry_is_safe(turn, level)
  }
}

// What the real scan's steps do to what's left to find, and to count.

pub proof fn Walk.first_jump_is_safe(self) {
  spec landing = @landing(first_jump())

  require @is_valid()

  claim @can_make(first_jump()) and @found_from(landing) == @found_from(0)

  @passed_keys_come_first(first_jump())
  prove every turn in 0..landing { not @matches(turn) } by {
    if @matches(turn) { @match_is_in_spans(turn) }
  }

  @nothing_is_found(0, landing)
}

proof fn Walk.nothing_is_found(self, start: Int, end: Int) {
  require start <= end <= @keys.size, every turn in start..end { not @matches(turn) }
  decreases end - start
  claim @found_from(start) == @found_from(end)

  unfold @found_from(start)
  if start < end { @nothing_is_found(start + 1, end) }
}

pub proof fn Walk.jump_is_counted(self, turn: Int) {
  require @is_valid(), 0 <= turn < @keys.size, not @matches(turn)
  claim @found_from(turn) == @found_from(@after(turn))
  claim @jumps_from(turn) == Int(@jump_from(turn) is not none) + @jumps_from(@after(turn))
  claim if @jump_from(turn) is some(jump) { @can_make(jump) }

  unfold @jumps_from(turn)
  @jump_is_safe(turn)
  @nothing_is_found(turn, @after(turn))
}

pub proof fn Walk.run_is_found(self, start: Int, end: Int) {
  require @is_valid(), 0 <= start <= end <= @keys.size, every turn in start..end { @matches(turn) }
  decreases end - start
  claim @found_from(start) == range_list(start, end) + @found_from(end)
  claim @jumps_from(start) == @jumps_from(end)

  unfold @found_from(start)
  unfold @jumps_from(start)
  if start < end { @run_is_found(start + 1, end) }
}

pub proof fn Walk.matching_is_allowed(self, turn: Int) {
  require @is_valid(), 0 <= turn < @keys.size
  claim @matches(turn) == plan.allow(@levels, @columns, @direction, @keys[turn])

  prove every level, spans in @levels {
    (@zone(turn, level) % 2 == 1)
      == plan.covers(spans, @columns[level], @direction, @keys[turn][level])
  } by {
    unfold @spot(turn, level)
    if @zone(turn, level) % 2 == 1 {
      prove spans[@zone(turn, level) / 2].has(@columns[level], @direction, @keys[turn][level])
    }
  }
}
