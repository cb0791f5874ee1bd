// Decides what a scan does at a key: return it, jump to the next key that could match, or stop.
import ./cells
import ./plan { Plan }
import ./spans

pub type Direction = forward | backward

// A forward jump goes to the first key at or above its target, and a backward jump goes to the
// last key below its target.
pub type Move = accept | jump(List<u8>) | stop

// Where a key first fails.
type Miss {
  level: Size,
  at: Size,           // Where that level's cell begins in the key.
  previous_at: Size,  // Where the cell before it begins, if there is one.
  spans_below: Size,  // How many of the level's spans lie below the key.
}

// The target of a scan's first seek.
pub fn first_target(plan: Plan, direction: Direction) -> List<u8> {
  allowed = plan.levels.first()
    else return if direction == :forward { [] } else { [cells.past_tags] }
  if direction == :forward { allowed[0].low } else { allowed[allowed.size - 1].high }
}

pub fn next_move(plan: Plan, key: [u8], direction: Direction) -> Move {
  miss = first_miss(plan, key) else return :accept
  match direction {
    :forward => leap_forward(plan, key, miss)
    :backward => leap_backward(plan, key, miss)
  }
}

// The target of a jump over all the keys that begin with these cells.
pub fn beyond(prefix: [u8], direction: Direction) -> List<u8> {
  if direction == :forward { cells.past(prefix) } else { prefix }
}

fn first_miss(plan: Plan, key: [u8]) -> Miss? {
  var at: Size = 0, previous_at: Size = 0
  for level, allowed in plan.levels {
    rest = key[at..]
    spans_below = spans.count_below(allowed, rest)
    if spans_below == allowed.size or rest < allowed[spans_below].low {
      return Miss { level, at, previous_at, spans_below }
    }

    previous_at = at
    at += cells.cell_size(rest)
  }

  none
}

// Goes to the column's next span. If it has no more, the column before it has to move on. A number
// has a next value to aim for, but the next text is only known once a seek has found it.
fn leap_forward(plan: Plan, key: [u8], miss: Miss) -> Move {
  allowed = plan.levels[miss.level]
  if miss.spans_below < allowed.size {
    return :jump(concat([key[..miss.at], allowed[miss.spans_below].low]))
  }

  if miss.level == 0 { return :stop }
  match cells.neighbor(key[miss.previous_at..miss.at], 1) {
    some(next) => :jump(concat([key[..miss.previous_at], next, allowed[0].low]))
    none => :jump(beyond(key[..miss.at], :forward))
  }
}

fn leap_backward(plan: Plan, key: [u8], miss: Miss) -> Move {
  allowed = plan.levels[miss.level]
  if miss.spans_below > 0 {
    return :jump(concat([key[..miss.at], allowed[miss.spans_below - 1].high]))
  }

  if miss.level == 0 { return :stop }
  match cells.neighbor(key[miss.previous_at..miss.at], -1) {
    some(next) => :jump(concat([key[..miss.previous_at], next, allowed[allowed.size - 1].high]))
    none => :jump(beyond(key[..miss.at], :backward))
  }
}
