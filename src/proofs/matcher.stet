// What a matcher's fields mean, and how its steps follow the model.
part of matcher

pub spec fn Matcher.model(self) -> Walk { @cursor.walk(@levels) }

pub spec fn Matcher.turns_left(self) -> List<Int> { @model().found_from(@cursor.turn()) }

// Whether a matcher has no run that it has found but not returned.
pub spec fn Matcher.is_new(self) -> Bool { @run_left == 0 }

// Whether the cursor has just stepped over a match, and has made no jump since.
pub spec fn Matcher.has_just_matched(self) -> Bool {
  @cursor.leaf is not none
    and @cursor.at > 0
    and @model().matches(@cursor.turn() - 1)
    and @seeks <= @cursor.turn()
}

spec fn are_spans_of(spans: [Size], levels: [Level]) -> Bool {
  spans.size == levels.size and every level, span in spans { span < levels[level].size }
}

spec fn is_table<V: Owned>(zones: [Zone], here: Cursor<V>, levels: [Level]) -> Bool {
  last = levels.size - 1
  0 <= last < here.store.columns.size
    and segment.is_table(zones, here.store.columns[last], levels[last], here.direction)
}

// The rest of the segment is in the spans that have been reached, or at the last level, after them.
// The segment ends with its leaf, or where the keys stop agreeing.
spec fn is_in_segment<V: Owned>(
  here: Cursor<V>,
  levels: [Level],
  spans: [Size],
  segment_end: Size,
) -> Bool {
  id = here.leaf else return false
  (model, last, end) = (here.walk(levels), levels.size - 1, here.first_turn(id) + segment_end)
  size = here.store.leaves[id].size()
  spans.size == levels.size
    and segment_end <= size
    and model.is_segment(here.turn(), end)
    and (segment_end == size or not model.agree(end, end - 1, last))
    and (every level in 0..last { spans[level] == model.zone(end - 1, level) / 2 })
    and every turn in here.turn()..end { 2 * spans[last] <= model.zone(turn, last) }
}

spec fn is_in_run<V: Owned>(here: Cursor<V>, levels: [Level], size: Size) -> Bool {
  here.leaf is some(id)
    and here.at + size <= here.store.leaves[id].size()
    and every turn in here.turn()..here.turn() + size { here.walk(levels).matches(turn) }
}

// Whether the next entry is in this leaf, and isn't known to match.
spec fn Matcher.is_at(self, id: LeafId, here: Leaf<V>) -> Bool {
  @cursor.leaf == id and @cursor.is_leaf(id, here) and @cursor.at < here.size() and @run_left == 0
}

spec fn Matcher.can_jump_from(self, id: LeafId, slot: Size) -> Bool {
  @cursor.store.is_listed(id)
    and slot < @cursor.store.leaves[id].size()
    and @segment_end == 0
    and @run_left == 0
}

spec fn Matcher.has_spans_of(self, turn: Int, count: Int) -> Bool {
  count <= @spans.size
    and every level in 0..count { @spans[level] == @model().zone(turn, level) / 2 }
}

spec fn Matcher.suits(self, found: Runs) -> Bool {
  found.layout == @cursor.store.layout
    and found.direction == @cursor.direction
    and found.count <= @cursor.turn()
}

pub spec fn Matcher.is_like(self, before: Matcher<V>) -> Bool {
  identical(@cursor.store, before.cursor.store)
    and @cursor.direction == before.cursor.direction
    and @levels == before.levels
}

// Whether a matcher has made this jump, or has ended if there's none.
spec fn Matcher.has_made(self, before: Matcher<V>, jump: walk.Jump?) -> Bool {
  @is_like(before)
    and @cursor.turn() == max(before.cursor.turn(), before.model().after_jump(jump))
    and @seeks == before.seeks + Int(jump is not none)
    and @run_left == 0
}

// Whether a matcher has only passed keys that don't match, and has counted its jumps.
spec fn Matcher.has_skipped(self, before: Matcher<V>) -> Bool {
  @is_like(before)
    and @run_left == 0
    and @seeks_in_all() == before.seeks_in_all()
    and @turns_left() == before.turns_left()
}

// The same, but it may also have passed the runs that it has found.
spec fn Matcher.follows(self, before: Matcher<V>, found: Runs, found_before: Runs) -> Bool {
  @is_like(before)
    and found.is_like(found_before)
    and @suits(found)
    and (@run_left == 0 or not found.are_wanted)
    and @cursor.turn() >= before.cursor.turn()
    and @seeks_in_all() == before.seeks_in_all()
    and found.turns() + @turns_left() == found_before.turns() + before.turns_left()
}

proof fn leaf_is_shown<V: Owned>(
  at: Cursor<V>,
  levels: [Level],
  here: Leaf<V>,
  zoning: Zoning,
  crossing: Crossing,
) {
  spec last = levels.size - 1

  require at.walk(levels).is_valid(), at.is_leaf(crossing.leaf, here), last >= 0
  require crossing.walk == at.walk(levels),
    crossing.first == at.first_turn(crossing.leaf),
    crossing.end <= here.size()
  require zoning.column == last, identical(zoning.values, at.store.columns[last])
  require zoning.spans == levels[last], zoning.direction == at.direction

  claim crossing.shows(here, zoning)

  prove every slot, coded_key in here.coded_keys {
    zoning.values.knows(coded_key[last])
      and zoning.zone(coded_key[last]) == crossing.zone_at(flipped(slot, here.size(), at.direction))
  } by {
    at.entry_is_walked(crossing.leaf, slot, levels)
  }
}

// From turns to entries.

pub spec fn entries_at<V: Owned>(entries: [Entry<V>], turns: [Int]) -> List<Entry<V>> {
  opaque

  require every turn in turns { 0 <= turn < entries.size }
  claim result.size == turns.size
    and every at, turn in turns { identical(result[at], entries[turn]) }

  turns.map(turn => entries[turn])
}

spec fn show_turns<V: Owned>(rows: [Row<V>], entries: [Entry<V>], turns: [Int]) -> Bool {
  rows.size == turns.size
    and every at, turn in turns { 0 <= turn < entries.size and rows[at].shows(entries[turn]) }
}

// The leading values.

// Whether the values are the first ones of the keys before this turn, and come before the next's.
spec fn have_listed(values: [Value], model: Walk, turn: Int) -> Bool {
  model.columns.size > 0
    and are_in_order(values, model.columns[0], model.direction)
    and (every earlier in 0..turn { values.has(model.value(earlier, 0)) })
    and every value in values {
      any earlier in 0..turn {
        model.value(earlier, 0) == value
          and (turn == model.keys.size or model.spot(earlier, 0) < model.spot(turn, 0))
      }
    }
}

proof fn one_more_is_listed(values: [Value], model: Walk, turn: Int) {
  spec landing = model.landing(walk.Jump { from: turn, kept: 1, aim: :beyond })
  spec next = model.value(turn, 0)

  require model.is_valid(), 0 <= turn < model.keys.size, have_listed(values, model, turn)

  claim turn < landing and have_listed(values + [next], model, landing)

  model.next_value_follows(turn)
  prove every earlier in 0..turn {
    if model.spot(earlier, 0) < model.spot(turn, 0) {
      are_in_order([model.value(earlier, 0), next], model.columns[0], model.direction)
    }
  } by {
    model.spots_are_in_order(earlier, turn, 0)
  }
}

proof fn all_are_listed<V: Owned>(values: [Value], store: Store<V>, direction: Direction) {
  spec model = cursor.walk_of(store, [], direction)

  require store.is_valid(), model.is_valid(), have_listed(values, model, store.size)

  claim are_leading(values, store.entries())

  prove every at, entry in store.entries() {
    entry.key.size > 0 and entry.key[0] == model.value(flipped(at, store.size, direction), 0)
  }
}
