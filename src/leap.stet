// Decides what a scan does at a key: return it, jump to the next key that could match, or stop.
import ./cells
import ./plan { Plan }
import ./spans

pub type Direction = forward | backward

// A forward jump goes to the first key at or above its target, and a backward jump goes to the
// last key below its target.
pub type Move = accept | jump(List<u8>) | stop

// Where a key first fails: the level, the position of its cell in the key, and how many of the
// level's spans lie below it.
type Miss { level: Size, at: Size, spans_below: Size }

// The target of a scan's first seek.
pub fn first_target(plan: Plan, direction: Direction) -> List<u8> {
  allowed = plan.levels.first()
    else return if direction == :forward { [] } else { [cells.past_tags] }
  if direction == :forward { allowed[0].low } else { allowed[allowed.size - 1].high }
}

pub fn next_move(plan: Plan, key: [u8], direction: Direction) -> Move {
  miss = first_miss(plan, key) else return :accept
  match direction {
    :forward => leap_forward(plan, key, miss)
    :backward => leap_backward(plan, key, miss)
  }
}

// The target of a jump over all the keys that begin with these cells.
pub fn beyond(prefix: [u8], direction: Direction) -> List<u8> {
  if direction == :forward { cells.past(prefix) } else { prefix }
}

fn first_miss(plan: Plan, key: [u8]) -> Miss? {
  var at: Size = 0
  for level, allowed in plan.levels {
    rest = key[at..]
    spans_below = spans.count_below(allowed, rest)
    if spans_below == allowed.size or rest < allowed[spans_below].low {
      return Miss { level, at, spans_below }
    }

    at += cells.cell_size(rest)
  }

  none
}

// Goes to the column's next span. If it has no more, the columns before it have to move on.
fn leap_forward(plan: Plan, key: [u8], miss: Miss) -> Move {
  allowed = plan.levels[miss.level]
  prefix = key[..miss.at]
  if miss.spans_below < allowed.size {
    return :jump(concat([prefix, allowed[miss.spans_below].low]))
  }

  if miss.level == 0 { :stop } else { :jump(beyond(prefix, :forward)) }
}

fn leap_backward(plan: Plan, key: [u8], miss: Miss) -> Move {
  allowed = plan.levels[miss.level]
  prefix = key[..miss.at]
  if miss.spans_below > 0 {
    return :jump(concat([prefix, allowed[miss.spans_below - 1].high]))
  }

  if miss.level == 0 { :stop } else { :jump(beyond(prefix, :backward)) }
}
