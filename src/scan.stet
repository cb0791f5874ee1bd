// A caller's scan, which applies a query's options to the rows that a matcher finds.
part proofs/scan

import ./columns { Column, Value }
import ./conditions { Direction }
import ./cursor { Cursor, Mark }
import ./matcher { Matcher, Results, Row }
import ./options { Grouping }
import ./plan { Level, Plan }
import ./search { gallop }
import ./start { Start }
import ./store { Entry, Store }
import ./walk { Walk }

// A query in progress, which finds each row when it's asked for.
pub unique type Scan<V: Owned> {
  matches: Matcher<V>,
  quota: Quota?,
  pub readonly seeks: Size,  // The seeks made so far.
}
  claim @seeks == @matches.seeks and (@quota is not some(quota) or quota.suits(@matches))

// Counts the rows that each group has given.
//
// A place inside a group gives it no fresh count. So the scan starts at that group's beginning, and
// recounts it: the matches up to the place use up the count, but aren't returned.
type Quota {
  grouping: Grouping,
  recount_until: Start?,  // The first possible key after the place, or none if there's no recount.
  given: Int = 0,         // By the group of `last`, or 0 once that has been left.
  last: Mark = Mark {},   // The last match that was counted.
}

// Makes the seek that finds where to start, unless no key after the place could match.
internal inline fn open<V: Owned>(
  store: Store<V>,
  key_columns: [Column],
  take planned: Plan,
  after: [Value]?,
) -> Scan<V> {
  from store
  spec query = old planned
  spec matching = matcher.entries_of(store, query.direction)
    .filter(entry => conditions.key_passes(key_columns, query.wanted, entry.key))

  proved require store.is_valid() and key_columns == store.key_columns
  proved require planned.columns == key_columns and options.place_fits(key_columns, after)
  claim identical(
    result.remaining(),
    options.applied(matching, key_columns, query.direction, query.grouping, after),
  )
  claim result.seeks_in_all()
    == if query.levels is some(all) {
      seeks_for(store, all, key_columns, query.direction, query.grouping, after)
    } else {
      0
    }

  claim result.seeks == Cursor.seek.calls.size <= 1 and result.is_new()

  proof store.keys_fit()
  (direction, grouping) = (planned.direction, planned.grouping)
  levels = planned.into_levels() else return empty(store)
  proof filter_same(
    matcher.entries_of(store, direction),
    entry => plan.allow(levels.value, key_columns, direction, entry.key),
    entry => conditions.key_passes(key_columns, query.wanted, entry.key),
  )

  place = after else {
    proof start_of_all_is_right(store, levels, direction, grouping)
    return Scan.of(matcher.start(store, levels, direction), grouping)
  }

  next = start.after(place, levels, key_columns, direction)
  proof start_after_is_right(store, levels, direction, grouping, place, next)
  first = next else return empty(store)
  if grouping is some(by) and by.depth < place.size {
    // The place is inside a group, which has to be counted from its beginning.
    beginning = start.at_or_after(place[..by.depth], levels, key_columns, direction)
    proof recount_is_right(store, levels, direction, by, place, first, beginning)
    recounted = beginning else return empty(store)
    return Scan.of(
      matcher.start(store, levels, direction, recounted),
      grouping,
      recount_until: first,
    )
  }

  Scan.of(matcher.start(store, levels, direction, first), grouping)
}

fn empty<V: Owned>(store: Store<V>) -> Scan<V> {
  proved require store.is_valid()
  claim result.remaining().size == 0 and result.seeks_in_all() == 0 and result.is_new()
  claim result.seeks == 0

  Scan { matches: matcher.empty(store), quota: none, seeks: 0 }
}

inline fn Scan.of(
  take matches: Matcher<V>,
  grouping: Grouping?,
  take recount_until: Start? = none,
) -> Scan<V> {
  spec model = (old matches).model()
  spec turn = (old matches).cursor.turn()
  spec store = (old matches).cursor.store
  spec direction = (old matches).cursor.direction

  proved require matches.is_new()
  proved require recount_until is not some(first)
    or plan.are_levels(first, store.key_columns, direction)
  proved require can_begin(model, turn, grouping)
  claim identical(
    result.remaining(),
    matcher.entries_at(
      matcher.entries_of(store, direction),
      model.kept_from(
        turn,
        grouping,
        if grouping is none { 0 } else { first_returned(store, old recount_until, direction) },
      ),
    ),
  )
  claim result.seeks == (old matches).seeks and result.is_new()
  claim result.seeks_in_all() == result.seeks + jumps(model, turn, grouping)

  proof model.every_match_is_kept(turn)
  quota = if grouping is some(by) { Quota { grouping: by, recount_until } } else { none }
  Scan { seeks: matches.seeks, matches, quota }
}

pub Scan<V> is Iterator {
  // Returns the next row, or none if there are no more.
  fn next(edit self) -> Row<V>? {
    spec was = (old self).remaining()

    claim (result is none) == (was.size == 0)
    claim if result is some(row) {
      row.shows(was[0]) and identical(@remaining(), was[1..])
    } else {
      @remaining().size == 0
    }

    // It counts each jump that the model makes, and has counted them all by the end.
    claim @seeks_in_all() == (old self).seeks_in_all()
    claim if result is none { @seeks == @seeks_in_all() }

    // No seek through the store goes uncounted.
    claim old @seeks + Cursor.seek.calls.size <= @seeks
    claim never panics
    claim terminates

    row = if edit @quota is some(quota) { quota.next_row(edit @matches) } else { @matches.next() }
    @seeks = @matches.seeks
    row
  }
}

fn Quota.next_row<V: Owned>(edit self, edit matches: Matcher<V>) -> Row<V>? {
  spec was = (old self).turns_left(old matches)
  spec entries = matcher.entries_of((old matches).cursor.store, (old matches).cursor.direction)

  proved require @suits(matches)
  claim @follows(matches, old self, old matches)
  claim if result is some(row) {
    was.size > 0 and row.shows(entries[was[0]]) and @turns_left(matches) == was[1..]
  } else {
    was.size == 0 and @turns_left(matches).size == 0 and @jumps_left(matches) == 0
  }

  claim (old matches).seeks + Cursor.seek.calls.size <= matches.seeks

  loop {
    // A row that's only recounted leaves the rows to come as they were.
    invariant @follows(matches, old self, old matches) and @turns_left(matches) == was
    invariant (old matches).seeks + Cursor.seek.calls.size <= matches.seeks
    decreases matches.cursor.store.size - matches.cursor.turn()

    if @given == @grouping.count { @leave_group(edit matches) }
    row = try @count_next(edit matches)
    if not @is_up_to_place(matches, @last) { return row }
    if matches.run_left > 0 { @recount_run(edit matches) }
  }
}

// The last match was only recounted. This recounts the run that it began, with no step for each
// row.
fn Quota.recount_run<V: Owned>(edit self, edit matches: Matcher<V>) {
  proved require @has_just_counted(matches)
  claim @has_recounted(matches, old self, old matches)
  claim Cursor.seek never called

  is_whole_leaf = @recount_in_leaf(edit matches)

  // A run that filled its leaf is likely to fill more.
  if is_whole_leaf { @recount_by_strides(edit matches) }
}

// Searches the rest of the run in this leaf for where the recount ends. Returns whether it has
// recounted the whole leaf.
inline fn Quota.recount_in_leaf<V: Owned>(edit self, edit matches: Matcher<V>) -> Bool {
  proved require @has_just_counted(matches)
  claim @has_recounted(matches, old self, old matches)

  here = matches.cursor
  id = here.leaf else never
  most = min(matches.run_left, @grouping.count - @given)
  answer: ProofOnly<Int> = proof_only((@recount_end(matches) - here.turn()).clamp(0, most))
  size = gallop(0, most, answer, n => @is_recounted(matches, here.mark_in(id, here.at + n)))
  is_whole_leaf = size + 1 == here.store.leaves[id].size()
  spec before = matches
  matches.pass_in_run(size)
  @count_run(size, matches, proof_only(before))
  is_whole_leaf
}

// A recount passes at most this many leaves at a time, which limits what a failed try wastes.
const max_stride = 64

// Recounts whole leaves. It tries twice as many after a stride that works, and half as many after
// one that doesn't.
fn Quota.recount_by_strides<V: Owned>(edit self, edit matches: Matcher<V>) {
  proved require @has_just_counted(matches)
  claim @has_recounted(matches, old self, old matches)

  var stride: Size = 1
  while stride > 0 {
    invariant @has_recounted(matches, old self, old matches) and stride <= max_stride
    decreases 2 * max_stride * (matches.cursor.store.size - matches.cursor.turn()) + stride

    stride = if @recount_leaves(edit matches, stride) {
      min(2 * stride, max_stride)
    } else {
      stride / 2
    }
  }
}

// Recounts all of the next few leaves, or else none of them, and then returns false.
inline fn Quota.recount_leaves<V: Owned>(edit self, edit matches: Matcher<V>, count: Size) -> Bool {
  proved require @has_just_counted(matches)
  claim @has_recounted(matches, old self, old matches)
  claim result == (matches.cursor.turn() > (old matches).cursor.turn())

  ahead = matches.cursor.leaves_ahead(count) else return false
  if ahead.size > @grouping.count - @given or not @is_recounted(matches, ahead.last) {
    return false
  }

  spec before = matches
  if not matches.pass_stretch(ahead) { return false }
  @count_run(ahead.size, matches, proof_only(before))
  true
}

// Whether a match is too early to be returned.
inline fn Quota.is_up_to_place<V: Owned>(self, matches: Matcher<V>, mark: Mark) -> Bool {
  proved require @suits(matches) and matches.cursor.has_entry(mark)
  claim result == (matches.cursor.turn_at(mark) < @first_turn(matches))

  @recount_until is some(first) and matches.cursor.is_short_of(mark, first)
}

// Whether the recount goes as far as a later entry, without leaving the group of `last`.
inline fn Quota.is_recounted<V: Owned>(self, matches: Matcher<V>, mark: Mark) -> Bool {
  proved require @has_just_counted(matches)
    and matches.cursor.has_entry(mark)
    and matches.cursor.turn_at(mark) >= matches.cursor.turn()
  claim result == (matches.cursor.turn_at(mark) < @recount_end(matches))

  @is_up_to_place(matches, mark)
    and matches.cursor.agree(mark, @last, @grouping.depth, proof_only(matches.levels))
}

// Counts a run that the matcher has just passed.
inline fn Quota.count_run<V: Owned>(
  edit self,
  size: Size,
  matches: Matcher<V>,
  before: ProofOnly<Matcher<V>>,
) {
  spec turn = before.cursor.turn()

  proved require @has_just_counted(before) and size <= @grouping.count - @given
  proved require matches.is_like(before)
    and matches.has_just_matched()
    and matches.seeks == before.seeks
  proved require matches.cursor.turn() == turn + size and before.model().is_run(turn, turn + size)
  proved require size == 0 or turn + size <= @recount_end(before)
  claim @has_recounted(matches, old self, before)

  proof if size > 0 {
    matches.model().run_is_counted(turn, turn + size, @grouping, @first_turn(matches), @given)
  }

  @given += size
  @last = matches.cursor.last_met()
}

inline fn Quota.leave_group<V: Owned>(edit self, edit matches: Matcher<V>) {
  proved require @suits(matches) and @given == @grouping.count
  claim @follows(matches, old self, old matches) and @given == 0
  claim @turns_left(matches) == (old self).turns_left(old matches)
  claim (old matches).seeks + Cursor.seek.calls.size <= matches.seeks

  proof matches.model().group_is_left(matches.cursor.turn() - 1, @grouping, @first_turn(matches))
  matches.leave_behind(@grouping.depth)
  @given = 0
}

// Finds the next match, and counts it toward its group.
inline fn Quota.count_next<V: Owned>(edit self, edit matches: Matcher<V>) -> Row<V>? {
  spec was = (old self).turns_left(old matches)
  spec entries = matcher.entries_of((old matches).cursor.store, (old matches).cursor.direction)
  spec model = (old matches).model()
  spec turn = (old matches).cursor.turn()
  spec next = model.next_match(turn)

  proved require @suits(matches) and @given < @grouping.count
  claim @follows(matches, old self, old matches)
  claim if result is some(row) {
    turn <= next < entries.size
      and row.shows(entries[next])
      and @has_just_counted(matches)
      and next == matches.cursor.turn() - 1
      and was == (if next < @first_turn(matches) { [] } else { [next] }) + @turns_left(matches)
  } else {
    was.size == 0 and @turns_left(matches).size == 0 and @jumps_left(matches) == 0
  }

  claim (old matches).seeks + Cursor.seek.calls.size <= matches.seeks

  proof model.gap_is_crossed(turn, @grouping, @first_turn(matches))
  row = try matches.next()
  (mark, depth) = (matches.cursor.last_met(), @grouping.depth)
  proof model.match_is_counted(turn, next, depth, matches.cursor.turn_at(@last), @given)
  is_same = @given > 0 and matches.cursor.agree(mark, @last, depth, proof_only(matches.levels))
  @given = if is_same { @given + 1 } else { 1 }
  @last = mark
  row
}

// Reads a new scan as far as the limit, and then looks for one more row.
internal fn read_page<V: Owned>(take scan: Scan<V>, limit: Int?) -> Results<Row<V>> {
  spec all = (old scan).remaining()

  proved require scan.is_new() and options.limit_fits(limit)
  claim matcher.are_rows_of(result.items, options.cut(all, limit))
  claim result.has_more == (result.items.size < all.size)
  claim result.seeks <= (old scan).seeks_in_all()
  claim result.has_more or result.seeks == (old scan).seeks_in_all()
  claim (old scan).seeks + Cursor.seek.calls.size <= result.seeks

  if scan.quota is none and limit is none { return matcher.read_all(take scan.matches) }

  var rows = scan, items = List<Row<V>>()
  while rows.next() is some(row) {
    invariant identical(rows.remaining(), all[items.size..])
      and matcher.are_rows_of(items, all[..items.size])
    decreases all.size - items.size

    if items.size == limit { return Results { items, seeks: rows.seeks, has_more: true } }
    items.push(row)
  }

  Results { items, seeks: rows.seeks }
}

// For claims.

// The entries that a scan has yet to return, in the order that it will.
pub spec fn Scan.remaining(self) -> List<Entry<V>> {
  quota = @quota else return @matches.remaining()
  entries = matcher.entries_of(@matches.cursor.store, @matches.cursor.direction)
  matcher.entries_at(entries, quota.turns_left(@matches))
}

// The seeks that a scan has made, and the jumps that the model has yet to make.
pub spec fn Scan.seeks_in_all(self) -> Int {
  if @quota is some(quota) { @seeks + quota.jumps_left(@matches) } else { @matches.seeks_in_all() }
}

// Whether a scan has no run that it has found but not returned.
pub spec fn Scan.is_new(self) -> Bool { @matches.is_new() }

// The seeks that a scan makes if it's read to its end.
pub spec fn seeks_for<V: Owned>(
  store: Store<V>,
  levels: [Level],
  key_columns: [Column],
  direction: Direction,
  grouping: Grouping?,
  after: [Value]?,
) -> Int {
  require plan.are_levels(levels, key_columns, direction), options.place_fits(key_columns, after)

  var aim = levels
  if after is some(place) {
    aim = start.after(place, levels, key_columns, direction) else return 0
    if grouping is some(by) and 0 < by.depth < place.size {
      aim = start.at_or_after(place[..by.depth], levels, key_columns, direction) else return 0
    }
  }

  1 + jumps(
    cursor.walk_of(store, levels, direction),
    cursor.start_turn(store, aim, direction),
    grouping,
  )
}
