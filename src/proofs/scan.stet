// What a quota's fields mean, and why a scan begins with just the rows that the options leave.
part of scan

spec fn Quota.suits<V: Owned>(self, matches: Matcher<V>) -> Bool {
  (here, model) = (matches.cursor, matches.model())
  last = here.turn_at(@last)
  model.can_group(@grouping)
    and (@recount_until is not some(first)
      or plan.are_levels(first, here.store.key_columns, here.direction))
    and 0 <= @given <= @grouping.count
    and (@given == 0 or (here.has_entry(@last) and 0 <= last < here.turn()))
    and (@given < @grouping.count or (matches.has_just_matched() and last == here.turn() - 1))
    and model.has_counted(here.turn(), @grouping.depth, last, @given)
}

// The matches before this turn are only recounted.
spec fn first_returned<V: Owned>(
  store: Store<V>,
  recount_until: Start?,
  direction: Direction,
) -> Int {
  if recount_until is some(first) { cursor.start_turn(store, first, direction) } else { 0 }
}

spec fn Quota.first_turn<V: Owned>(self, matches: Matcher<V>) -> Int {
  first_returned(matches.cursor.store, @recount_until, matches.cursor.direction)
}

spec fn Quota.turns_left<V: Owned>(self, matches: Matcher<V>) -> List<Int> {
  matches.model().kept_from(matches.cursor.turn(), @grouping, @first_turn(matches))
}

// A group that has given its count hasn't been left yet, so that jump is still to come.
spec fn Quota.jumps_left<V: Owned>(self, matches: Matcher<V>) -> Int {
  require @suits(matches)

  turn = matches.cursor.turn()
  model = matches.model()
  if @given < @grouping.count { return model.jumps_by(turn, @grouping) }
  Int(model.carried(turn - 1, @grouping.depth) is not none)
    + model.jumps_by(model.after_group(turn - 1, @grouping.depth), @grouping)
}

// Whether a quota and its matcher have moved on together, and have counted their jumps.
spec fn Quota.follows<V: Owned>(
  self,
  matches: Matcher<V>,
  before: Quota,
  matches_before: Matcher<V>,
) -> Bool {
  before.suits(matches_before)
    and @suits(matches)
    and @grouping == before.grouping
    and @recount_until == before.recount_until
    and matches.is_like(matches_before)
    and matches.cursor.turn() >= matches_before.cursor.turn()
    and matches.seeks + @jumps_left(matches)
      == matches_before.seeks + before.jumps_left(matches_before)
}

// Whether the matcher has just stepped over `last`, which has been counted.
spec fn Quota.has_just_counted<V: Owned>(self, matches: Matcher<V>) -> Bool {
  @suits(matches)
    and @given > 0
    and matches.has_just_matched()
    and matches.cursor.turn_at(@last) == matches.cursor.turn() - 1
}

// The turn of the first key that's past the group of `last`, or isn't before `recount_until`.
spec fn Quota.recount_end<V: Owned>(self, matches: Matcher<V>) -> Int {
  require @has_just_counted(matches)

  min(
    @first_turn(matches),
    matches.model().agreeing_end(matches.cursor.turn() - 1, @grouping.depth),
  )
}

// Like `follows`, where they've made no jump, and passed no row that's to be returned.
spec fn Quota.has_recounted<V: Owned>(
  self,
  matches: Matcher<V>,
  before: Quota,
  matches_before: Matcher<V>,
) -> Bool {
  @follows(matches, before, matches_before)
    and @has_just_counted(matches)
    and matches.seeks == matches_before.seeks
    and @turns_left(matches) == before.turns_left(matches_before)
}

// Where a scan begins.

spec fn jumps(model: Walk, turn: Int, grouping: Grouping?) -> Int {
  if not model.is_valid() or turn < 0 { return 0 }
  if grouping is some(by) and model.can_group(by) {
    model.jumps_by(turn, by)
  } else {
    model.jumps_from(turn)
  }
}

// Whether no group that has a match from this turn on has one before it.
spec fn can_begin(model: Walk, turn: Int, grouping: Grouping?) -> Bool {
  by = grouping else return true
  model.can_group(by) and every later in turn..model.keys.size {
    if model.matches(later) { model.given(later, by.depth, turn) == 0 }
  }
}

pub spec fn allowed<V: Owned>(
  store: Store<V>,
  levels: [Level],
  direction: Direction,
) -> List<Entry<V>> {
  require store.is_valid()

  matcher.entries_of(store, direction)
    .filter(entry => plan.allow(levels, store.key_columns, direction, entry.key))
}

spec fn can_open<V: Owned>(
  store: Store<V>,
  levels: [Level],
  direction: Direction,
  grouping: Grouping?,
) -> Bool {
  store.is_valid()
    and plan.are_levels(levels, store.key_columns, direction)
    and (grouping is not some(by) or (0 < by.depth <= levels.size and by.count > 0))
}

// Whether a scan that begins at one turn, and returns nothing before another, gives what it
// should.
spec fn is_right<V: Owned>(
  store: Store<V>,
  levels: [Level],
  direction: Direction,
  grouping: Grouping?,
  after: [Value]?,
  turn: Int,
  first: Int,
) -> Bool {
  require store.is_valid(), turn >= 0

  model = cursor.walk_of(store, levels, direction)
  can_begin(model, turn, grouping)
    and identical(
      matcher.entries_at(
        matcher.entries_of(store, direction),
        model.kept_from(turn, grouping, first),
      ),
      options.applied(
        allowed(store, levels, direction),
        store.key_columns,
        direction,
        grouping,
        after,
      ),
    )
}

pub proof fn start_of_all_is_right<V: Owned>(
  store: Store<V>,
  levels: [Level],
  direction: Direction,
  grouping: Grouping?,
) {
  spec turn = cursor.start_turn(store, levels, direction)

  require can_open(store, levels, direction, grouping)

  claim is_right(store, levels, direction, grouping, none, turn, 0)

  cursor.walk_is_valid(store, levels, direction)
  cursor.walk_of(store, levels, direction).first_jump_is_safe()
  turns_are_right(store, levels, direction, grouping, none, turn, 0)
}

// This covers a place that isn't inside a group, and one that nothing could follow.
proof fn start_after_is_right<V: Owned>(
  store: Store<V>,
  levels: [Level],
  direction: Direction,
  grouping: Grouping?,
  place: [Value],
  first: Start?,
) {
  spec turn = turn_of(store, first, direction)

  require can_open(store, levels, direction, grouping), options.place_fits(store.key_columns, place)
  require start.is_start(first, place, 1, levels, store.key_columns, direction)

  claim if first is none or grouping is not some(by) or by.depth >= place.size {
    is_right(store, levels, direction, grouping, place, turn, 0)
  }

  cursor.walk_is_valid(store, levels, direction)
  start_splits_matches(store, levels, direction, place, 1, first)
  if first is none or grouping is not some(by) or by.depth >= place.size {
    turns_are_right(store, levels, direction, grouping, place, turn, 0)
  }
}

proof fn recount_is_right<V: Owned>(
  store: Store<V>,
  levels: [Level],
  direction: Direction,
  by: Grouping,
  place: [Value],
  first: Start,
  beginning: Start?,
) {
  spec turn = turn_of(store, beginning, direction)
  spec first_turn = cursor.start_turn(store, first, direction)

  require can_open(store, levels, direction, by),
    options.place_fits(store.key_columns, place),
    by.depth < place.size
  require start.is_start(first, place, 1, levels, store.key_columns, direction)
  require start.is_start(beginning, place[..by.depth], 0, levels, store.key_columns, direction)

  claim is_right(store, levels, direction, by, place, turn, first_turn)

  cursor.walk_is_valid(store, levels, direction)
  start_splits_matches(store, levels, direction, place, 1, first)
  start_splits_matches(store, levels, direction, place[..by.depth], 0, beginning)

  turns_are_right(store, levels, direction, by, place, turn, first_turn)
}

spec fn turn_of<V: Owned>(store: Store<V>, first: Start?, direction: Direction) -> Int {
  if first is some(levels) { cursor.start_turn(store, levels, direction) } else { store.keys.size }
}

// The matches that a seek for a start passes are those on the near side of its place.
proof fn start_splits_matches<V: Owned>(
  store: Store<V>,
  levels: [Level],
  direction: Direction,
  place: [Value],
  side: Int,
  first: Start?,
) {
  spec model = cursor.walk_of(store, levels, direction)
  spec turn = turn_of(store, first, direction)

  require can_open(store, levels, direction, none),
    model.is_valid(),
    options.place_fits(store.key_columns, place)
  require start.is_start(first, place, side, levels, store.key_columns, direction)

  claim every each, key in model.keys {
    if model.matches(each) {
      (each >= turn) == (start.side_of(key, place, model.columns, direction) >= side)
    }
  } by {
    model.matching_is_allowed(each)
    if first is some(aim) {
      cursor.walk_is_valid(store, aim, direction)
      start_is_reached(cursor.walk_of(store, aim, direction), each)
    }
  }

  claim every key in model.keys {
    options.is_ahead(model.columns, place, key, direction)
      == (start.side_of(key, place, model.columns, direction) > 0)
  } by {
    start.sides_follow_the_order(key, place, model.columns, direction)
  }

  // So it splits no group that's as deep as the place.
  claim every later in turn..model.keys.size {
    every earlier in 0..turn {
      not (model.matches(earlier)
        and model.matches(later)
        and model.agree(earlier, later, place.size))
    }
  } by {
    if model.agree(earlier, later, place.size) { values_agree(model, earlier, later, place.size) }
  }
}

proof fn start_is_reached(model: Walk, turn: Int) {
  spec (key, jump) = (model.keys[turn], walk.first_jump())

  require model.is_valid(), 0 <= turn < model.keys.size

  claim (turn >= model.landing(jump))
    == start.reaches(key, model.levels, model.columns, model.direction)

  model.passed_keys_come_first(jump)
  prove every at in 0..model.levels.size {
    start.lead(key, model.levels, model.columns, model.direction, at)
      == model.spot(turn, at) - model.bound(jump, at)
  }
}

// From turns to entries.

proof fn values_agree(model: Walk, a: Int, b: Int, count: Int) {
  require model.is_valid(),
    0 <= a < model.keys.size,
    0 <= b < model.keys.size,
    count <= model.columns.size
  claim every at in 0..count {
    (model.spot(a, at) == model.spot(b, at)) == (model.keys[a][at] == model.keys[b][at])
  } by {
    model.spots_are_in_order(a, b, at)
  }
}

proof fn turns_follow_the_order(model: Walk, a: Int, b: Int) {
  require model.is_valid(),
    0 <= a < model.keys.size,
    0 <= b < model.keys.size,
    model.columns.size > 0
  claim options.is_ahead(model.columns, model.keys[a], model.keys[b], model.direction) == (a < b)

  model.keys_are_in_order(min(a, b), max(a, b))
  values_agree(model, a, b, model.columns.size)
  start.sides_follow_the_order(model.keys[b], model.keys[a], model.columns, model.direction)
}

spec fn are_walked<V: Owned>(entries: [Entry<V>], model: Walk) -> Bool {
  model.is_valid()
    and entries.size == model.keys.size
    and every at, entry in entries { entry.key == model.keys[at] }
}

spec fn allowed_in<V: Owned>(entries: [Entry<V>], model: Walk) -> List<Entry<V>> {
  entries.filter(entry => plan.allow(model.levels, model.columns, model.direction, entry.key))
}

proof fn leading_entries_are_given<V: Owned>(
  model: Walk,
  entries: [Entry<V>],
  member: Int,
  depth: Int,
  end: Int,
) {
  require are_walked(entries, model),
    0 <= member < entries.size,
    0 <= end <= entries.size,
    0 < depth <= model.columns.size
  decreases end
  claim allowed_in(entries[..end], model).count(
    other => options.leads(other.key, model.keys[member], model.columns, model.direction, depth)
  ) == model.given(member, depth, min(end, member))

  if end > 0 {
    leading_entries_are_given(model, entries, member, depth, end - 1)
    model.matching_is_allowed(end - 1)
    values_agree(model, end - 1, member, depth)
    turns_follow_the_order(model, end - 1, member)
    prove options.leads(
      entries[end - 1].key,
      model.keys[member],
      model.columns,
      model.direction,
      depth,
    ) == (end <= member and model.agree(end - 1, member, depth))
  }
}

// It's enough that the two turns leave out just the matches up to the place, and split no group.
proof fn turns_are_right<V: Owned>(
  store: Store<V>,
  levels: [Level],
  direction: Direction,
  grouping: Grouping?,
  after: [Value]?,
  turn: Int,
  first: Int,
) {
  spec model = cursor.walk_of(store, levels, direction)
  spec entries = matcher.entries_of(store, direction)
  spec matching = allowed(store, levels, direction)

  require can_open(store, levels, direction, grouping),
    model.is_valid(),
    0 <= turn <= model.keys.size
  require every each, key in model.keys {
    if model.matches(each) {
      (each >= max(turn, first))
        == (after is not some(place) or options.is_ahead(model.columns, place, key, direction))
    }
  }

  require every later in turn..model.keys.size {
    every earlier in 0..turn {
      not (grouping is some(by)
        and model.matches(earlier)
        and model.matches(later)
        and model.agree(earlier, later, by.depth))
    }
  }

  claim is_right(store, levels, direction, grouping, after, turn, first)

  if grouping is some(by) {
    prove every later in turn..model.keys.size {
      if model.matches(later) { model.given(later, by.depth, turn) == 0 }
    } by {
      model.none_is_given(later, by.depth, 0, turn)
    }
  }

  prove every each, key in model.keys {
    (each >= turn and model.is_kept(each, grouping, first))
      == (model.matches(each)
        and options.is_kept(key, matching, model.columns, direction, grouping, after))
  } by {
    if grouping is some(by) {
      leading_entries_are_given(model, entries, each, by.depth, entries.size)
    }
  }

  kept_entries_are_applied(model, entries, matching, grouping, after, turn, first, 0)
}

proof fn kept_entries_are_applied<V: Owned>(
  model: Walk,
  entries: [Entry<V>],
  matching: [Entry<V>],
  grouping: Grouping?,
  after: [Value]?,
  turn: Int,
  first: Int,
  at: Int,
) {
  require are_walked(entries, model), 0 <= at <= entries.size, 0 <= turn <= entries.size
  require every each, key in model.keys {
    (each >= turn and model.is_kept(each, grouping, first))
      == (model.matches(each)
        and options.is_kept(key, matching, model.columns, model.direction, grouping, after))
  }

  decreases entries.size - at
  claim identical(
    matcher.entries_at(entries, model.kept_from(max(at, turn), grouping, first)),
    allowed_in(entries[at..], model).filter(
      entry => options.is_kept(entry.key, matching, model.columns, model.direction, grouping, after)
    ),
  )

  if at < entries.size {
    kept_entries_are_applied(model, entries, matching, grouping, after, turn, first, at + 1)
    model.matching_is_allowed(at)
  }
}
