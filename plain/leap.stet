// Decides what a scan does at a key: return it, jump to the next key that could match, or stop.
part proofs/leap

import ../src/conditions { Direction }
import ./cells
import ./plan { Plan }
import ./spans { Span }

// A forward jump goes to the first key at or above its target, and a backward jump goes to the
// last key below its target.
pub type Move = accept | jump(List<u8>) | stop

// Where a key first fails.
type Miss {
  level: Size,
  at: Size,           // Where that level's cell begins in the key.
  previous_at: Size,  // Where the cell before it begins, if there is one.
  spans_below: Size,  // How many of the level's spans lie below the key.
}

// The target of a scan's first seek.
pub fn first_target(query: Plan, direction: Direction) -> List<u8> {
  claim every key: List<u8> {
    if cells.has_cell(key) and plan.accepts(query.levels, key) {
      not is_passed(key, result, direction)
    }
  }

  allowed = query.levels.first()
    else return if direction == :forward { [] } else { [cells.past_tags] }
  if direction == :forward { allowed[0].low } else { allowed[allowed.size - 1].high }
}

pub fn next_move(query: Plan, key: [u8], direction: Direction) -> Move {
  proved require cells.has_cells(key, query.levels.size)
  claim (result is :accept) == plan.accepts(query.levels, key)
  claim is_safe(result, query.levels, key, direction)

  miss = first_miss(query, key) else return :accept
  match direction {
    :forward => leap_forward(query, key, miss)
    :backward => leap_backward(query, key, miss)
  }
}

// The target of a jump over all the keys that begin with these cells.
pub fn beyond(prefix: [u8], direction: Direction) -> List<u8> {
  if direction == :forward { cells.past(prefix) } else { prefix }
}

fn first_miss(query: Plan, key: [u8]) -> Miss? {
  proved require cells.has_cells(key, query.levels.size)
  claim (result is none) == plan.accepts(query.levels, key)
  claim if result is some(miss) { miss.is_right(query.levels, key) }

  var at: Size = 0, previous_at: Size = 0
  for level, allowed in query.levels {
    invariant at <= key.size and cells.has_cells(key[at..], query.levels.size - level)
    invariant plan.accepts(query.levels, key) == plan.accepts(query.levels[level..], key[at..])

    // Any matching key that shares the cells so far has to match from this level on.
    invariant is_position(query.levels, key, level, at, previous_at)

    rest = key[at..]
    spans_below = spans.count_below(allowed, rest)
    if spans_below == allowed.size or rest < allowed[spans_below].low {
      return Miss { level, at, previous_at, spans_below }
    }

    proof next_position(query.levels, key, level, at)
    previous_at = at
    at += cells.cell_size(rest)
  }

  none
}

// Goes to the column's next span. If it has no more, the column before it has to move on. A number
// has a next value to aim for, but the next text is only known once a seek has found it.
fn leap_forward(query: Plan, key: [u8], miss: Miss) -> Move {
  proved require miss.is_right(query.levels, key)
  claim result is not :accept and is_safe(result, query.levels, key, :forward)

  proof forward_leaps_are_safe(query.levels, key, miss)
  allowed = query.levels[miss.level]
  if miss.spans_below < allowed.size {
    return :jump(concat([key[..miss.at], allowed[miss.spans_below].low]))
  }

  if miss.level == 0 { return :stop }
  match cells.neighbor(key[miss.previous_at..miss.at], 1) {
    some(next) => {
      proof next_number_is_safe(query.levels, key, miss, next)
      :jump(concat([key[..miss.previous_at], next, allowed[0].low]))
    }
    none => :jump(beyond(key[..miss.at], :forward))
  }
}

fn leap_backward(query: Plan, key: [u8], miss: Miss) -> Move {
  proved require miss.is_right(query.levels, key)
  claim result is not :accept and is_safe(result, query.levels, key, :backward)

  proof backward_leaps_are_safe(query.levels, key, miss)
  allowed = query.levels[miss.level]
  if miss.spans_below > 0 {
    return :jump(concat([key[..miss.at], allowed[miss.spans_below - 1].high]))
  }

  if miss.level == 0 { return :stop }
  match cells.neighbor(key[miss.previous_at..miss.at], -1) {
    some(next) => {
      proof previous_number_is_safe(query.levels, key, miss, next)
      :jump(concat([key[..miss.previous_at], next, allowed[allowed.size - 1].high]))
    }
    none => :jump(beyond(key[..miss.at], :backward))
  }
}

// A jump leaves the key behind, and never passes a later key that matches. A scan only stops if no
// later key matches. That's for all keys that could exist, whether or not they're in the map.
pub spec fn is_safe(move: Move, levels: [List<Span>], key: [u8], direction: Direction) -> Bool {
  match move {
    :accept => true
    :jump(target) => is_safe_jump(target, levels, key, direction)
    :stop => every other: List<u8> {
      not (is_later(other, key, direction) and plan.accepts(levels, other))
    }
  }
}

pub spec fn is_safe_jump(
  target: [u8],
  levels: [List<Span>],
  key: [u8],
  direction: Direction,
) -> Bool {
  is_passed(key, target, direction) and every other: List<u8> {
    if is_later(other, key, direction) and plan.accepts(levels, other) {
      not is_passed(other, target, direction)
    }
  }
}

pub spec fn is_later(other: [u8], key: [u8], direction: Direction) -> Bool {
  if direction == :forward { key.less(other) } else { other.less(key) }
}

// Whether a jump to the target leaves this key behind.
pub spec fn is_passed(key: [u8], target: [u8], direction: Direction) -> Bool {
  key.less(target) == (direction == :forward)
}
