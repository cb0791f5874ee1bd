// The skip scan, as a model for proofs. It meets a list of keys in turn. One that matches is
// found, and one that doesn't gives a jump, or ends the scan. The real scan is proved to find the
// same keys, and to count the same jumps.
part proofs/walk, proofs/groups

import ./columns { Column, Value }
import ./conditions { Direction }
import ./options { Grouping }
import ./plan { Level, Span }
import ./ranks

// What a jump aims for, after the values that it keeps.
pub type Aim =
  | span(Size)   // The start of this span of the next level, and of each later level's first.
  | next_number  // The number after the last kept value, and the start of each later level.
  | beyond       // Past all the keys that begin with the kept values.

// The keys are in the order that the scan meets them, and a key's position there is its turn.
pub spec data Walk {
  columns: List<Column> = [],
  keys: List<List<Value>> = [],
  levels: List<Level> = [],
  direction: Direction = :forward,
}

// A jump keeps the first few values of the key whose turn is `from`.
pub spec data Jump { from: Int, kept: Int, aim: Aim }

pub spec fn Walk.is_valid(self) -> Bool {
  opaque

  claim if result { plan.are_levels(@levels, @columns, @direction) }
  claim if result {
    every key in @keys { columns.fits(@columns, key) }
  }

  plan.are_levels(@levels, @columns, @direction)
    and (every key in @keys { columns.fits(@columns, key) })
    and every later in 0..@keys.size {
      every turn in 0..later { @is_ahead(turn, later) }
    }
}

// The first column in which two keys differ decides which is met first.
pub spec fn Walk.is_ahead(self, turn: Int, later: Int) -> Bool {
  column = @parting(turn, later)
  column < @columns.size and @spot(turn, column) < @spot(later, column)
}

pub spec fn Walk.parting(self, a: Int, b: Int) -> Int {
  opaque

  claim 0 <= result <= @columns.size and @agree(a, b, result)
  claim result == @columns.size or @spot(a, result) != @spot(b, result)

  range_list(0, @columns.size).find_where(column => @spot(a, column) != @spot(b, column))
    else @columns.size
}

pub spec fn Walk.agree(self, a: Int, b: Int, count: Int) -> Bool {
  every column in 0..count { @spot(a, column) == @spot(b, column) }
}

pub spec fn Walk.value(self, turn: Int, column: Int) -> Value {
  if 0 <= turn < @keys.size and 0 <= column < @keys[turn].size {
    @keys[turn][column]
  } else {
    :missing
  }
}

pub spec fn Walk.spot(self, turn: Int, column: Int) -> Int {
  opaque

  claim -ranks.outer_edge() < result < ranks.outer_edge()

  if not (0 <= column < @columns.size) { return 0 }
  plan.spot(@columns[column], @direction, @value(turn, column))
}

// Which keys match.

// A level cuts a column's values into zones. Zone 2n is the gap before span n, and zone 2n + 1 is
// that span. So a value passes if its zone is odd, and the last zone is past every span.
pub spec fn zone_of(spans: [Span], column: Column, direction: Direction, spot: Int) -> Int {
  opaque

  claim 0 <= result <= 2 * spans.size
  claim if plan.are_in_order(spans, column, direction) {
    every at, span in spans {
      (spot < span.low(column, direction)) == (result <= 2 * at)
        and (spot <= span.high(column, direction)) == (result <= 2 * at + 1)
    }
  }

  at = spans.find_where(span => spot <= span.high(column, direction)) else return 2 * spans.size
  2 * at + Int(spans[at].low(column, direction) <= spot)
}

pub spec fn Walk.zone(self, turn: Int, level: Int) -> Int {
  if not (0 <= level < min(@levels.size, @columns.size)) { return 0 }
  zone_of(@levels[level], @columns[level], @direction, @spot(turn, level))
}

// The first level that a key fails, or else the number of levels.
pub spec fn Walk.failing(self, turn: Int) -> Int {
  opaque

  claim 0 <= result <= @levels.size and every level in 0..result { @zone(turn, level) % 2 == 1 }
  claim result == @levels.size or @zone(turn, result) % 2 == 0

  range_list(0, @levels.size).find_where(level => @zone(turn, level) % 2 == 0) else @levels.size
}

pub spec fn Walk.matches(self, turn: Int) -> Bool { @failing(turn) == @levels.size }

pub spec fn Walk.is_run(self, start: Int, end: Int) -> Bool {
  end <= @keys.size and every turn in start..end { @matches(turn) }
}

// The turns of the keys that match, from this one on.
pub spec fn Walk.found_from(self, turn: Int) -> List<Int> {
  opaque

  decreases @keys.size - turn
  claim every each in result { turn <= each < @keys.size }
  claim result.size <= max(0, @keys.size - turn)

  if turn >= @keys.size { return [] }
  if @matches(turn) { [turn] + @found_from(turn + 1) } else { @found_from(turn + 1) }
}

// Where a jump lands.

pub spec fn Walk.can_make(self, jump: Jump) -> Bool {
  0 <= jump.kept <= @columns.size
    and (jump.kept == 0 or 0 <= jump.from < @keys.size)
    and match jump.aim {
      :span(at) => jump.kept >= @levels.size or at < @levels[jump.kept].size
      :next_number => jump.kept > 0 and @value(jump.from, jump.kept - 1) is :int(_)
      :beyond => true
    }
}

// The spot that a jump aims for in a column.
pub spec fn Walk.bound(self, jump: Jump, column: Int) -> Int {
  if column < jump.kept {
    is_next = column == jump.kept - 1 and jump.aim is :next_number
    return @spot(jump.from, column) + if is_next { ranks.number_width() } else { 0 }
  }

  if jump.aim is :beyond { return ranks.outer_edge() }
  @low(column, if jump.aim is :span(at) and column == jump.kept { at } else { 0 })
}

pub spec fn Walk.low(self, level: Int, span: Int) -> Int {
  if 0 <= level < min(@levels.size, @columns.size) and 0 <= span < @levels[level].size {
    @levels[level][span].low(@columns[level], @direction)
  } else {
    -ranks.outer_edge()
  }
}

// The first column in which a key differs from what a jump aims for.
pub spec fn Walk.deciding(self, jump: Jump, turn: Int) -> Int {
  opaque

  claim 0 <= result <= @columns.size
  claim every column in 0..result { @spot(turn, column) == @bound(jump, column) }
  claim result == @columns.size or @spot(turn, result) != @bound(jump, result)

  range_list(0, @columns.size).find_where(column => @spot(turn, column) != @bound(jump, column))
    else @columns.size
}

pub spec fn Walk.passes(self, jump: Jump, turn: Int) -> Bool {
  column = @deciding(jump, turn)
  if column < @columns.size {
    @spot(turn, column) < @bound(jump, column)
  } else {
    jump.aim is :beyond
  }
}

// The turn of the first key that a jump doesn't pass.
pub spec fn Walk.landing(self, jump: Jump) -> Int {
  opaque

  claim 0 <= result <= @keys.size

  range_list(0, @keys.size).find_where(turn => not @passes(jump, turn)) else @keys.size
}

// Which jumps are made.

// The jump from a key that doesn't match, or none if the scan ends there.
pub spec fn Walk.jump_from(self, turn: Int) -> Jump? {
  opaque

  require @is_valid(), not @matches(turn)

  level = @failing(turn)
  span = @zone(turn, level) / 2
  if span < @levels[level].size {
    Jump { from: turn, kept: level, aim: :span(Size(span)) }
  } else {
    @carried(turn, level)
  }
}

// The same, once nothing more can match among the keys that share this one's first values.
pub spec fn Walk.carried(self, turn: Int, used_up: Int) -> Jump? {
  opaque

  require @is_valid(), 0 <= used_up <= @failing(turn)
  decreases used_up

  if used_up == 0 { return none }
  level = used_up - 1
  (spans, span) = (@levels[level], @zone(turn, level) / 2)
  if @spot(turn, level) != spans[span].high(@columns[level], @direction) {
    Jump {
      from: turn,
      kept: used_up,
      aim: if @value(turn, level) is :int(_) { :next_number } else { :beyond },
    }
  } else if span + 1 < spans.size {
    Jump { from: turn, kept: level, aim: :span(Size(span + 1)) }
  } else {
    @carried(turn, level)
  }
}

pub spec fn Walk.after_jump(self, jump: Jump?) -> Int {
  if jump is some(made) { @landing(made) } else { @keys.size }
}

// The turn of the key that's looked at after one that doesn't match.
pub spec fn Walk.after(self, turn: Int) -> Int {
  opaque

  require @is_valid(), 0 <= turn < @keys.size, not @matches(turn)
  claim result == @after_jump(@jump_from(turn))

  // A jump always moves on, and never passes a key that matches.
  claim turn < result <= @keys.size
  claim every skipped in turn..result { not @matches(skipped) }

  @jump_is_safe(turn)
  @after_jump(@jump_from(turn))
}

// The number of jumps that are made from this turn on.
pub spec fn Walk.jumps_from(self, turn: Int) -> Int {
  opaque

  require @is_valid(), turn >= 0
  decreases @keys.size - turn
  claim 0 <= result <= max(0, @keys.size - turn)

  if turn >= @keys.size { return 0 }
  if @matches(turn) { return @jumps_from(turn + 1) }
  Int(@jump_from(turn) is not none) + @jumps_from(@after(turn))
}

// A scan begins with a seek for the start of every level.
pub spec fn first_jump() -> Jump { Jump { from: 0, kept: 0, aim: :span(0) } }

// A scan by groups. It keeps the first matches of each, and leaves one that has given its count.

pub spec fn Walk.can_group(self, by: Grouping) -> Bool {
  0 < by.depth <= @levels.size and by.count > 0
}

// The number of matches before the turn `end` that are in the same group as `member`.
pub spec fn Walk.given(self, member: Int, depth: Int, end: Int) -> Int {
  opaque

  decreases end
  claim 0 <= result <= max(0, end)

  if end <= 0 { return 0 }
  @given(member, depth, end - 1) + Int(@matches(end - 1) and @agree(end - 1, member, depth))
}

// The keys before the turn `first` count toward their group, but aren't kept.
pub spec fn Walk.is_kept(self, turn: Int, grouping: Grouping?, first: Int) -> Bool {
  @matches(turn)
    and turn >= first
    and (grouping is not some(by) or @given(turn, by.depth, turn) < by.count)
}

// The turns of the keys that are kept, from this one on.
pub spec fn Walk.kept_from(self, turn: Int, grouping: Grouping?, first: Int) -> List<Int> {
  opaque

  decreases @keys.size - turn
  claim every each in result { turn <= each < @keys.size }
  claim result.size <= max(0, @keys.size - turn)

  if turn >= @keys.size { return [] }
  later = @kept_from(turn + 1, grouping, first)
  if @is_kept(turn, grouping, first) { [turn] + later } else { later }
}

// The turn of the key that's looked at after leaving this one's group.
pub spec fn Walk.after_group(self, turn: Int, depth: Int) -> Int {
  opaque

  require @is_valid(), 0 <= turn < @keys.size, @matches(turn), 0 <= depth <= @levels.size
  claim result == @after_jump(@carried(turn, depth))

  // The jump passes all of the group's matches, and no others.
  claim turn < result <= @keys.size
  claim every later in turn..@keys.size {
    if @matches(later) { (later < result) == @agree(later, turn, depth) }
  }

  @carry_leaves_just_the_group(turn, depth)
  @after_jump(@carried(turn, depth))
}

// Like `jumps_from`, but with a jump out of each group that has given its count.
pub spec fn Walk.jumps_by(self, turn: Int, by: Grouping) -> Int {
  opaque

  require @is_valid(), @can_group(by), turn >= 0
  decreases @keys.size - turn
  claim result >= 0

  if turn >= @keys.size { return 0 }
  if not @matches(turn) {
    return Int(@jump_from(turn) is not none) + @jumps_by(@after(turn), by)
  }

  if @given(turn, by.depth, turn) + 1 < by.count { return @jumps_by(turn + 1, by) }
  Int(@carried(turn, by.depth) is not none) + @jumps_by(@after_group(turn, by.depth), by)
}
