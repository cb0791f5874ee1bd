// Why a jump never passes a matching key.
part of leap

import ./byte_order

// Whether the matching keys that begin with this prefix go on to match from this level.
spec fn leads_to(levels: [List<Span>], prefix: [u8], level: Int) -> Bool {
  0 <= level <= levels.size and every other: List<u8> {
    if prefix.is_prefix_of(other) and plan.accepts(levels, other) {
      plan.accepts(levels[level..], other[prefix.size..])
    }
  }
}

// Whether a level's cell begins at `at`, and the one before it at `previous_at`.
spec fn is_position(
  levels: [List<Span>],
  key: [u8],
  level: Int,
  at: Int,
  previous_at: Int,
) -> Bool {
  if not (0 <= previous_at <= at <= key.size and leads_to(levels, key[..at], level)) {
    return false
  }

  if level == 0 { return at == 0 }
  leads_to(levels, key[..previous_at], level - 1)
    and cells.cell_end(key[previous_at..at]) == at - previous_at
}

spec fn Miss.is_right(self, levels: [List<Span>], key: [u8]) -> Bool {
  @level < levels.size
    and is_position(levels, key, @level, @at, @previous_at)
    and plan.is_level(levels[@level])
    and cells.has_cell(key[@at..])
    and spans.are_below(levels[@level], @spans_below, key[@at..])
    and (@spans_below == levels[@level].size or key[@at..].less(levels[@level][@spans_below].low))
}

proof fn next_position(levels: [List<Span>], key: [u8], level: Int, at: Int) {
  require 0 <= at <= key.size,
    leads_to(levels, key[..at], level),
    level < levels.size,
    cells.has_cell(key[at..])
  claim is_position(levels, key, level + 1, at + cells.cell_end(key[at..]), at)

  cells.cell_end_stays(key[at..], [])
}

// The key is in a gap between spans. A matching key with the same prefix is on one side of that
// gap, and any other is on one side of the whole prefix.
proof fn matches_avoid_the_gap(levels: [List<Span>], key: [u8], miss: Miss, other: [u8]) {
  spec prefix = key[..miss.at]
  spec allowed = levels[miss.level]
  spec below = miss.spans_below

  require miss.is_right(levels, key), plan.accepts(levels, other), other.size <= Size.max_items()

  claim if prefix.is_prefix_of(other) and key.less(other) { below < allowed.size }
  claim if prefix.is_prefix_of(other) and other.less(key) { below > 0 }
  claim if key.less(other) and below < allowed.size { not other.less(prefix + allowed[below].low) }
  claim if other.less(key) and below > 0 { other.less(prefix + allowed[below - 1].high) }
  claim if not prefix.is_prefix_of(other) {
    other.less(key) == other.less(prefix)
      and other.less(key) == other.less(prefix + [cells.past_tags])
  }

  prove key == prefix + key[miss.at..]
  if prefix.is_prefix_of(other) {
    rest = other[miss.at..]
    prove other == prefix + rest
    prove plan.accepts(levels[miss.level..], rest)

    prove (below > 0 and rest.less(allowed[below - 1].high))
      or (below < allowed.size and not rest.less(allowed[below].low))
  } else {
    byte_order.prefix_decides(prefix, key[miss.at..], other)
    byte_order.prefix_decides(prefix, [cells.past_tags], other)
    if below < allowed.size { byte_order.prefix_decides(prefix, allowed[below].low, other) }
  }
}

proof fn forward_leaps_are_safe(levels: [List<Span>], key: [u8], miss: Miss) {
  spec prefix = key[..miss.at]
  spec allowed = levels[miss.level]

  require miss.is_right(levels, key)

  claim if miss.spans_below < allowed.size {
    is_safe_jump(prefix + allowed[miss.spans_below].low, levels, key, :forward)
  } else {
    is_safe_jump(prefix + [cells.past_tags], levels, key, :forward)
      and (miss.level > 0 or is_safe(:stop, levels, key, :forward))
  }

  prove key == prefix + key[miss.at..]
  target = if miss.spans_below < allowed.size {
    allowed[miss.spans_below].low
  } else {
    [cells.past_tags]
  }

  prove every other: List<u8> {
    if key.less(other) and plan.accepts(levels, other) {
      not other.less(prefix + target) and (miss.spans_below < allowed.size or miss.level > 0)
    }
  } by {
    matches_avoid_the_gap(levels, key, miss, other)
  }
}

proof fn backward_leaps_are_safe(levels: [List<Span>], key: [u8], miss: Miss) {
  spec prefix = key[..miss.at]
  spec allowed = levels[miss.level]

  require miss.is_right(levels, key)

  claim if miss.spans_below > 0 {
    is_safe_jump(prefix + allowed[miss.spans_below - 1].high, levels, key, :backward)
  } else {
    is_safe_jump(prefix, levels, key, :backward)
      and (miss.level > 0 or is_safe(:stop, levels, key, :backward))
  }

  prove key == prefix + key[miss.at..]
  target = if miss.spans_below > 0 { allowed[miss.spans_below - 1].high } else { [] }
  prove every other: List<u8> {
    if other.less(key) and plan.accepts(levels, other) {
      other.less(prefix + target) and (miss.spans_below > 0 or miss.level > 0)
    }
  } by {
    matches_avoid_the_gap(levels, key, miss, other)
  }
}

// Take a matching key that doesn't have `own` in this level, where `next` is adjacent to that.
// Either it has `next` there, and is within the ends of the following level, or it's on one side of
// both.
proof fn matches_around_neighbor(
  levels: [List<Span>],
  prefix: [u8],
  level: Int,
  own: [u8],
  next: [u8],
  other: [u8],
) {
  spec allowed = levels[level + 1]
  spec start = prefix + next + allowed[0].low
  spec end = prefix + next + allowed[allowed.size - 1].high

  require leads_to(levels, prefix, level), level + 1 < levels.size, plan.is_level(allowed)
  require cells.are_adjacent(own, next) or cells.are_adjacent(next, own)
  require plan.accepts(levels, other),
    other.size <= Size.max_items(),
    not (prefix + own).is_prefix_of(other)

  claim if other.less(prefix + own) { other.less(end) } else { not other.less(start) }

  if (prefix + next).is_prefix_of(other) {
    rest = other[prefix.size + next.size..]
    prove other == prefix + next + rest
    spans.covered_bytes_are_between_ends(allowed, rest)
    return
  }

  byte_order.prefix_decides(prefix + next, allowed[0].low, other)
  if prefix.is_prefix_of(other) {
    rest = other[prefix.size..]
    prove other == prefix + rest
    prove plan.accepts(levels[level..], rest)
    if cells.are_adjacent(own, next) { cells.nothing_is_between(own, next, rest) }
  } else {
    byte_order.prefix_decides(prefix, own, other)
    byte_order.prefix_decides(prefix, next, other)
  }
}

proof fn next_number_is_safe(levels: [List<Span>], key: [u8], miss: Miss, next: [u8]) {
  spec prefix = key[..miss.previous_at]
  spec own = key[miss.previous_at..miss.at]
  spec start = levels[miss.level][0].low

  require miss.is_right(levels, key), miss.level > 0, miss.spans_below == levels[miss.level].size
  require cells.are_adjacent(own, next)

  claim is_safe_jump(prefix + next + start, levels, key, :forward)

  prove key == prefix + (own + key[miss.at..]) and key[..miss.at] == prefix + own
  cells.adjacent_cells_sort(own, key[miss.at..], next, start)
  prove every other: List<u8> {
    if key.less(other) and plan.accepts(levels, other) { not other.less(prefix + next + start) }
  } by {
    matches_avoid_the_gap(levels, key, miss, other)
    matches_around_neighbor(levels, prefix, miss.level - 1, own, next, other)
  }
}

proof fn previous_number_is_safe(levels: [List<Span>], key: [u8], miss: Miss, next: [u8]) {
  spec prefix = key[..miss.previous_at]
  spec own = key[miss.previous_at..miss.at]
  spec end = levels[miss.level][levels[miss.level].size - 1].high

  require miss.is_right(levels, key), miss.level > 0, miss.spans_below == 0
  require cells.are_adjacent(next, own)

  claim is_safe_jump(prefix + next + end, levels, key, :backward)

  prove key == prefix + (own + key[miss.at..]) and key[..miss.at] == prefix + own
  cells.adjacent_cells_sort(next, end, own, key[miss.at..])
  prove every other: List<u8> {
    if other.less(key) and plan.accepts(levels, other) { other.less(prefix + next + end) }
  } by {
    matches_avoid_the_gap(levels, key, miss, other)
    matches_around_neighbor(levels, prefix, miss.level - 1, own, next, other)
  }
}
