// Why counting each group's rows, and jumping out of it, keeps just what the model does.
part of walk

pub proof fn Walk.carry_leaves_just_the_group(self, turn: Int, depth: Int) {
  spec landing = @after_jump(@carried(turn, depth))

  require @is_valid(), 0 <= turn < @keys.size, @matches(turn), 0 <= depth <= @levels.size

  claim turn < landing
  claim every later in turn..@keys.size {
    if @matches(later) { (later < landing) == @agree(later, turn, depth) }
  } by {
    if not @agree(turn, later, depth) { @carry_stops_at(turn, depth, later) }
  }

  @carry_passes(turn, depth, turn)
}

// A carry passes no match outside the values that are used up.
proof fn Walk.carry_stops_at(self, turn: Int, used_up: Int, later: Int) {
  require @is_valid(), 0 <= turn <= later < @keys.size, 0 < used_up <= @failing(turn)
  require @matches(later), not @agree(turn, later, used_up)
  decreases used_up
  claim @after_jump(@carried(turn, used_up)) <= later

  @keys_are_in_order(turn, later)
  level = used_up - 1
  if @agree(turn, later, level) { @zones_are_in_order(turn, later, level) }
  (spans, span) = (@levels[level], @zone(turn, level) / 2)
  if @spot(turn, level) != spans[span].high(@columns[level], @direction) {
    if @value(turn, level) is :int(_) { @no_number_is_between(turn, later, level) }
  } else if span + 1 < spans.size {
    prove if @agree(turn, later, level) { @spot(later, level) >= @low(level, span + 1) }
    prove not @passes(Jump { from: turn, kept: level, aim: :span(Size(span + 1)) }, later)
  } else {
    @carry_stops_at(turn, level, later)
  }

  if @carried(turn, used_up) is some(jump) { @passed_keys_come_first(jump) }
}

// Whether the group of the turn `last` has given this many matches before `turn`, and no other
// group that has a match left has given any.
pub spec fn Walk.has_counted(self, turn: Int, depth: Int, last: Int, count: Int) -> Bool {
  every later in turn..@keys.size {
    if @matches(later) {
      @given(later, depth, turn) == if @agree(later, last, depth) { count } else { 0 }
    }
  }
}

pub proof fn Walk.none_is_given(self, member: Int, depth: Int, start: Int, end: Int) {
  require 0 <= start <= end,
    every turn in start..end { not (@matches(turn) and @agree(turn, member, depth)) }
  decreases end - start
  claim @given(member, depth, end) == @given(member, depth, start)

  if start < end { @none_is_given(member, depth, start, end - 1) }
}

proof fn Walk.given_grows(self, member: Int, depth: Int, start: Int, end: Int) {
  require 0 <= start <= end
  decreases end - start
  claim @given(member, depth, end) >= @given(member, depth, start)

  if start < end { @given_grows(member, depth, start, end - 1) }
}

pub proof fn Walk.every_match_is_kept(self, turn: Int) {
  require turn >= 0
  decreases @keys.size - turn
  claim @kept_from(turn, none, 0) == @found_from(turn)

  if turn < @keys.size { @every_match_is_kept(turn + 1) }
}

// The turn of the next match, or else the number of keys.
pub spec fn Walk.next_match(self, turn: Int) -> Int { @found_from(turn).first() else @keys.size }

// Up to the next match, groups make no difference.
pub proof fn Walk.gap_is_crossed(self, turn: Int, by: Grouping, first: Int) {
  spec next = @next_match(turn)

  require @is_valid(), @can_group(by), 0 <= turn <= @keys.size
  decreases @keys.size - turn

  claim every skipped in turn..next { not @matches(skipped) }
  claim next == @keys.size or @matches(next)
  claim @kept_from(turn, by, first) == @kept_from(next, by, first)
  claim @jumps_by(turn, by) - @jumps_by(next, by) == @jumps_from(turn) - @jumps_from(next)

  if turn < @keys.size and not @matches(turn) { @gap_is_crossed(@after(turn), by, first) }
}

// The next match adds one to its group's count, which is 0 unless that's the group of `last`.
pub proof fn Walk.match_is_counted(self, turn: Int, next: Int, depth: Int, last: Int, count: Int) {
  spec earlier = if @agree(next, last, depth) { count } else { 0 }

  require @is_valid(), 0 <= depth <= @levels.size, 0 <= turn <= next < @keys.size, @matches(next)
  require every skipped in turn..next { not @matches(skipped) }
  require @has_counted(turn, depth, last, count), count == 0 or 0 <= last < turn

  claim @given(next, depth, next) == earlier
  claim @has_counted(next + 1, depth, next, earlier + 1)

  prove every later in next + 1..@keys.size {
    if @matches(later) {
      @given(later, depth, next + 1) == if @agree(later, next, depth) { earlier + 1 } else { 0 }
    }
  } by {
    @none_is_given(later, depth, turn, next)
    if count != 0 and @agree(later, last, depth) { prove later < @agreeing_end(last, depth) }
  }
}

// A run that goes on from a match, in its group and before `first`, only adds to that group's
// count.
pub proof fn Walk.run_is_counted(self, turn: Int, end: Int, by: Grouping, first: Int, count: Int) {
  spec total = count + end - turn

  require @is_valid(), @can_group(by), 0 < turn < end <= first, @is_run(turn, end)
  require @agree(end - 1, turn - 1, by.depth), @has_counted(turn, by.depth, turn - 1, count)
  require total <= by.count
  decreases end - turn

  claim @has_counted(end, by.depth, end - 1, total)
  claim @kept_from(turn, by, first) == @kept_from(end, by, first)
  claim @jumps_by(turn, by)
    == if total < by.count {
      @jumps_by(end, by)
    } else {
      Int(@carried(end - 1, by.depth) is not none) + @jumps_by(@after_group(end - 1, by.depth), by)
    }

  // The run's first match adds one, and the rest is a shorter run.
  prove turn < @agreeing_end(turn - 1, by.depth)
  @match_is_counted(turn, turn, by.depth, turn - 1, count)
  if turn + 1 < end { @run_is_counted(turn + 1, end, by, first, count + 1) }
}

// Once a group has given its count, the jump out of it passes nothing that would be kept.
pub proof fn Walk.group_is_left(self, last: Int, by: Grouping, first: Int) {
  spec landing = @after_group(last, by.depth)

  require @is_valid(), @can_group(by), 0 <= last < @keys.size, @matches(last)
  require @has_counted(last + 1, by.depth, last, by.count)

  claim @has_counted(landing, by.depth, last, 0)
  claim @kept_from(last + 1, by, first) == @kept_from(landing, by, first)

  prove every later in landing..@keys.size {
    if @matches(later) { @given(later, by.depth, landing) == 0 }
  } by {
    @none_is_given(later, by.depth, last + 1, landing)
  }

  // A group's count only grows, so each match that's passed is over it.
  prove every passed in last + 1..landing { not @is_kept(passed, by, first) } by {
    @given_grows(passed, by.depth, last + 1, passed)
  }
}
