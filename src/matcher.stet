// Finds the rows that pass a query's conditions. It walks a store by a plan's levels, jumps over
// the keys that can't match, and counts its seeks. scan.stet applies the options to what it finds.
//
// It works a segment at a time, as segment.stet describes. walk.stet has the model that it follows.
part proofs/matcher

import ./columns { Column, Value }
import ./conditions { Direction }
import ./cursor { Cursor, Mark, Stretch, Target, flipped, slot_of, start_turn, walk_is_valid }
import ./index { LeafId }
import ./leaf { Leaf }
import ./plan { Level }
import ./runs { Runs }
import ./segment { Crossing, Zoning }
import ./start { Start }
import ./store { Entry, Handle, Store }
import ./walk { Aim, Walk }
import ./zones { Zone, gap_before, passes, span_number }

// What a query found, how many seeks that took, and whether its limit kept back another row.
pub data Results<T> { items: List<T>, seeks: Size, has_more: Bool = false }

// An entry that a query found. It borrows from the map.
pub type Row<V: Owned> { store: read Store<V>, handle: Handle, pub readonly value: read V }
  claim @store.is_valid() and @store.gave(@handle)

// Returns the row's key, with a Value for each column. Each call builds it anew.
pub fn Row.key(self) -> List<Value> {
  claim result == @stored_key()
  claim never panics
  claim terminates

  @store.key_of(@handle)
}

inline fn row_at<V: Owned>(
  store: Store<V>,
  id: LeafId,
  here: Leaf<V>,
  at: Int,
  direction: Direction,
) -> Row<V> {
  proved require store.is_valid() and id < store.leaves.size and identical(here, store.leaves[id])
  proved require 0 <= at < here.size()
  claim result.shows(
    entries_of(store, direction)[cursor.first_turn(store.layout, id, direction) + at]
  )

  slot = slot_of(at, here.size(), direction)
  Row { store, handle: store.handle_of(id, here, slot), value: here.values[slot] }
}

// A search for the rows that match, which finds each one when it's asked for. It can't be copied,
// since a loop over a copy would leave this one's `seeks` behind.
pub unique type Matcher<V: Owned> {
  pub readonly cursor: Cursor<V>,
  pub readonly levels: Frozen<List<Level>>,
  spans: List<Size>,  // The span that each level has reached.
  zones: List<Zone> = [],  // The table of the last level's zones, once it's worth making.
  segment_end: Size = 0,  // The cursor is in a segment that passes while its `at` is below this.
  pub readonly run_left: Size = 0,  // How many entries from the cursor on are known to match.
  wants_zones: Bool = true,  // Not once it has left a run unread.
  pub readonly seeks: Size,  // The seeks made so far.
}
  claim @cursor.walk(@levels).is_valid() and are_spans_of(@spans, @levels)
  claim @seeks <= @cursor.turn() + 1
  claim @zones.is_empty() or is_table(@zones, @cursor, @levels)
  claim @cursor.at >= @segment_end or is_in_segment(@cursor, @levels, @spans, @segment_end)
  claim @run_left == 0 or is_in_run(@cursor, @levels, @run_left)

// Seeks the first key that could match, which is the start of each level unless `first` gives a
// later one.
internal fn start<V: Owned>(
  store: Store<V>,
  take levels: Frozen<List<Level>>,
  direction: Direction,
  first: Start? = none,
) -> Matcher<V> {
  from store
  spec aim = first else old levels

  proved require store.is_valid() and plan.are_levels(levels, store.key_columns, direction)
  proved require first is not some(own) or plan.are_levels(own, store.key_columns, direction)
  claim identical(result.cursor.store, store) and result.cursor.direction == direction
  claim result.levels == old levels and result.cursor.turn() == start_turn(store, aim, direction)
  claim result.seeks == 1 and Cursor.seek.calls.size == 1 and result.is_new()

  var cursor = Cursor.new(store, direction)
  proof walk_is_valid(store, levels, direction)
  proof cursor.start_can_be_sought(aim)
  cursor.seek(Target { aim: :span(0) }, first else levels)
  Matcher { cursor, spans: List.filled(levels.size, 0), levels, seeks: 1 }
}

// A matcher for conditions that nothing can match, which has no seek to make.
internal fn empty<V: Owned>(store: Store<V>) -> Matcher<V> {
  proved require store.is_valid()
  claim result.remaining().size == 0 and result.seeks_in_all() == 0 and result.is_new()

  var cursor = Cursor.new(store, :forward)
  cursor.finish()
  proof walk_is_valid(store, [], :forward)
  Matcher { cursor, levels: Frozen.of([]), spans: [], seeks: 0 }
}

pub Matcher<V> is Iterator {
  // Returns the next row that matches, or none if there are no more.
  fn next(edit self) -> Row<V>? {
    spec was = (old self).remaining()

    claim (result is none) == (was.size == 0)
    claim if result is some(row) {
      row.shows(was[0]) and identical(@remaining(), was[1..])
    } else {
      @remaining().size == 0
    }

    claim @is_like(old self)
    claim if result is none {
      @cursor.turn() == @cursor.store.size
    } else {
      @has_just_matched() and (old self).turns_left() == [@cursor.turn() - 1] + @turns_left()
    }

    // It counts each jump that the model makes, and has counted them all by the end.
    claim @seeks_in_all() == (old self).seeks_in_all()
    claim if result is none { @seeks == @seeks_in_all() }

    // No seek through the store goes uncounted. A jump within a segment needs none.
    claim old @seeks + Cursor.seek.calls.size <= @seeks
    claim never panics
    claim terminates

    if @run_left == 0 {
      var unwanted = @new_runs(are_wanted: false)
      @find_runs(edit unwanted)
    }

    id = try @cursor.leaf
    at = @cursor.at
    proof @model().run_is_found(@cursor.turn(), @cursor.turn() + 1)
    spec turns = @turns_left()
    @cursor.move_to(at + 1)
    @run_left -= 1
    prove @turns_left() == turns[1..]
    row_at(@cursor.store, id, @cursor.store.leaves[id], at, @cursor.direction)
  }
}

// Jumps over the keys that share their first `depth` values with the row that was just returned.
internal fn Matcher.leave_behind(edit self, depth: Size) {
  spec model = (old self).model()
  spec turn = (old @cursor).turn() - 1

  proved require @has_just_matched() and depth <= @levels.size
  claim @is_like(old self) and @cursor.turn() == model.after_group(turn, depth)
  claim @seeks == old @seeks + Int(model.carried(turn, depth) is not none)
  claim old @seeks + Cursor.seek.calls.size <= @seeks

  mark = @cursor.last_met()
  (@segment_end, @run_left) = (0, 0)

  // With the table, finding a run's end takes a look at each entry, even those that are leapt over.
  (@zones, @wants_zones) = ([], false)
  for level in 0..depth {
    invariant are_spans_of(@spans, @levels) and @has_spans_of(turn, level)

    @spans[level] = span_number(@zone_of(mark, level))
  }

  prove turn < model.after_group(turn, depth)
  @carry(mark.leaf, mark.slot, depth)
}

// Passes some of the entries that are known to match, without making their rows.
internal inline fn Matcher.pass_in_run(edit self, count: Size) {
  spec turn = (old @cursor).turn()

  proved require @has_just_matched() and count <= @run_left
  claim @is_like(old self) and @has_just_matched() and @seeks == old @seeks
  claim @cursor.turn() == turn + count and (old self).model().is_run(turn, turn + count)

  @cursor.move_to(@cursor.at + count)
  @run_left -= count
}

// The same for the entries that come next in other leaves, if their two ends show that they all
// match. Otherwise this stays where it is, and returns false.
internal inline fn Matcher.pass_stretch(edit self, ahead: Stretch) -> Bool {
  spec model = (old self).model()
  spec turn = (old @cursor).turn()

  proved require @has_just_matched() and @cursor.is_next(ahead) and @levels.size > 0
  claim @is_like(old self) and @has_just_matched() and @seeks == old @seeks
  claim if result {
    @cursor.turn() == turn + ahead.size and model.is_run(turn, turn + ahead.size)
  } else {
    identical(self, old self)
  }

  last = @levels.size - 1
  if not @cursor.agree(ahead.first, ahead.last, last, proof_only(@levels)) { return false }
  for level in 0..last {
    invariant level <= model.failing(turn + ahead.size - 1)

    if not passes(@zone_of(ahead.last, level)) { return false }
  }

  zone = @zone_of(ahead.last, last)
  if not passes(zone) or zone != @zone_of(ahead.first, last) { return false }
  proof model.ends_show_a_run(turn, turn + ahead.size)
  (@segment_end, @run_left) = (0, 0)
  @cursor.move_past(ahead.last)
  true
}

inline fn Matcher.zone_of(self, mark: Mark, level: Size) -> Zone {
  proved require @cursor.has_entry(mark) and level < @levels.size
  claim result == @model().zone(@cursor.turn_at(mark), level)

  @zone_at(mark.leaf, @cursor.store.leaves[mark.leaf], mark.slot, level)
}

// While the rows of one run are made, the memory of the one that's this far ahead is fetched.
const runs_ahead = 16

// Reads all of a new matcher. The rows are counted first, so that their list is never moved.
internal fn read_all<V: Owned>(take matches: Matcher<V>) -> Results<Row<V>> {
  proved require matches.is_new()
  claim are_rows_of(result.items, (old matches).remaining())
    and result.seeks == (old matches).seeks_in_all()
  claim not result.has_more and (old matches).seeks + Cursor.seek.calls.size <= result.seeks

  var rows = matches, found = rows.new_runs(are_wanted: true)
  rows.find_runs(edit found)
  Results { items: rows_of(rows.cursor.store, found, rows.cursor.direction), seeks: rows.seeks }
}

fn rows_of<V: Owned>(store: Store<V>, found: Runs, direction: Direction) -> List<Row<V>> {
  from store
  spec entries = entries_of(store, direction)

  proved require store.is_valid() and found.layout == store.layout and found.direction == direction
  claim show_turns(result, entries, found.turns())

  var items = List<Row<V>>()
  items.reserve_exact(found.count)
  for at, run in found.list {
    // The rows so far are those of the runs so far.
    invariant show_turns(items, entries, runs.turns_of(found.list[..at], store.layout, direction))

    if found.list.get(at + runs_ahead) is some(later) {
      ahead = store.leaves[later.leaf]
      ahead.prefetch_entry(slot_of(later.at, ahead.size(), direction))
    }

    spec done = runs.turns_of(found.list[..at], store.layout, direction)
    spec first = cursor.first_turn(store.layout, run.leaf, direction)
    here = store.leaves[run.leaf]
    for n in Int(run.at)..Int(run.at) + run.size {
      invariant show_turns(items, entries, done + range_list(first + run.at, first + n))

      items.push(row_at(store, run.leaf, here, n, direction))
    }
  }

  items
}

inline fn Matcher.new_runs(self, are_wanted: Bool) -> Runs {
  claim @suits(result) and result.are_wanted == are_wanted and result.turns().size == 0

  Runs.new(are_wanted, proof_only(@cursor.store.layout), proof_only(@cursor.direction))
}

// Adds each run to `found`, and leaves the cursor with no leaf. But if runs aren't wanted, the
// cursor stays at the first, and `run_left` is its size.
inline fn Matcher.find_runs(edit self, edit found: Runs) {
  proved require @suits(found) and @run_left == 0
  claim @follows(old self, found, old found)
  claim @run_left > 0 or @cursor.leaf is none
  claim old @seeks + Cursor.seek.calls.size <= @seeks

  while @run_left == 0 {
    // Each round keeps step with the model, and counts the seeks that it makes.
    invariant @follows(old self, found, old found)
    invariant old @seeks + Cursor.seek.calls.size <= @seeks
    decreases 2 * (@cursor.store.size - @cursor.turn()) + Int(@run_left == 0)

    if @cursor.at >= @segment_end { @segment_end = 0 }
    id = @cursor.current_leaf() else return
    here = @cursor.store.leaves[id]
    if @levels.is_empty() {
      @take_leaf(id, here, edit found)
    } else if @segment_end > 0 or @enter_segment(id, here) {
      @cross_segment(id, here, edit found)
    }
  }
}

// With no conditions, the rest of a leaf is one run.
inline fn Matcher.take_leaf(edit self, id: LeafId, here: Leaf<V>, edit found: Runs) {
  proved require @is_at(id, here) and @suits(found) and @levels.is_empty()
  claim @follows(old self, found, old found)
    and (@run_left > 0 or @cursor.turn() > (old @cursor).turn())

  size = here.size() - @cursor.at
  proof @model().run_is_found(@cursor.turn(), @cursor.turn() + size)
  if found.add(id, @cursor.at, size) { @cursor.move_to(here.size()) } else { @run_left = size }
}

// Tests the next key against every level but the last. If it fails, this jumps and returns false.
fn Matcher.enter_segment(edit self, id: LeafId, here: Leaf<V>) -> Bool {
  proved require @is_at(id, here) and @segment_end == 0 and @levels.size > 0
  claim @has_skipped(old self)
  claim old @seeks + Cursor.seek.calls.size <= @seeks
  claim if result {
    identical(@cursor, old @cursor) and @cursor.at < @segment_end
  } else {
    @cursor.turn() > (old @cursor).turn()
  }

  last = @levels.size - 1
  slot = slot_of(@cursor.at, here.size(), @cursor.direction)
  spec model = @model()
  spec turn = @cursor.turn()
  for level in 0..last {
    invariant are_spans_of(@spans, @levels) and level <= model.failing(turn)
    invariant every earlier in 0..level { @spans[earlier] == model.zone(turn, earlier) / 2 }

    zone = @zone_at(id, here, slot, level)
    if not passes(zone) {
      @leave_gap(id, slot, level, zone)
      return false
    }

    @spans[level] = span_number(zone)
  }

  end = @cursor.end_of_segment(id, here, last, proof_only(@levels))
  @spans[last] = 0
  @segment_end = end
  prove every level in 0..last {
    model.zone(@cursor.first_turn(id) + end - 1, level) == model.zone(turn, level)
  }

  true
}

inline fn Matcher.zone_at(self, id: LeafId, here: Leaf<V>, slot: Int, level: Size) -> Zone {
  proved require @cursor.is_leaf(id, here) and 0 <= slot < here.size() and level < @levels.size
  claim result == @model().zone(@cursor.turn_of(id, slot), level)

  proof @cursor.entry_is_walked(id, slot, @levels)
  zoning = Zoning {
    column: level,
    values: @cursor.store.columns[level],
    spans: @levels[level],
    direction: @cursor.direction,
  }

  zoning.search(here.code(slot, level))
}

// The next key, which is in this slot, passes the earlier levels and is in a gap at this one.
inline fn Matcher.leave_gap(edit self, id: LeafId, slot: Size, level: Size, zone: Zone) {
  spec turn = (old @cursor).turn()

  proved require @can_jump_from(id, slot) and @cursor.turn_of(id, slot) == turn
  proved require level == @model().failing(turn) < @levels.size
    and zone == @model().zone(turn, level)
  proved require @has_spans_of(turn, level)
  claim @has_skipped(old self) and @cursor.turn() > turn
  claim old @seeks + Cursor.seek.calls.size <= @seeks

  proof @model().jump_is_counted(turn)
  if span_number(zone) < @levels[level].size {
    @jump(id, slot, level, :span(span_number(zone)))
  } else {
    @carry(id, slot, level)
  }
}

// Goes on through the cursor's segment, and jumps when nothing more in it can match.
inline fn Matcher.cross_segment(edit self, id: LeafId, here: Leaf<V>, edit found: Runs) {
  proved require @is_at(id, here) and @suits(found) and @cursor.at < @segment_end
  claim @follows(old self, found, old found)
    and (@run_left > 0 or @cursor.turn() > (old @cursor).turn())
  claim old @seeks + Cursor.seek.calls.size <= @seeks

  last = @levels.size - 1
  values = @cursor.store.columns[last]
  zoning = Zoning { column: last, values, spans: @levels[last], direction: @cursor.direction }

  // Making the table costs about a seek for each value, so it waits until there have been that
  // many.
  if @zones.size < values.listed_count() <= @seeks and @wants_zones { @zones = zoning.table() }

  var crossing = Crossing {
    leaf: id,
    at: @cursor.at,
    end: @segment_end,
    zone: gap_before(@spans[last]),
    seeks: @seeks,
    walk: proof_only(@model()),
    first: proof_only(@cursor.first_turn(id)),
  }

  proof leaf_is_shown(@cursor, @levels, here, zoning, crossing)
  crossing.cross(here, zoning, @zones, edit found)
  @catch_up(id, here, crossing)
}

// Moves to where a crossing of the cursor's segment stopped, and makes any jump that it calls for.
inline fn Matcher.catch_up(edit self, id: LeafId, here: Leaf<V>, crossing: Crossing) {
  spec model = (old self).model()
  spec turn = crossing.turn()

  proved require @is_at(id, here)
    and @cursor.at < @segment_end
    and crossing.is_valid()
    and crossing.has_stopped()
  proved require crossing.walk == model and crossing.first == @cursor.first_turn(id)
  proved require @cursor.at <= crossing.at and crossing.end == @segment_end
  claim @is_like(old self) and @run_left == crossing.run_left
  claim @seeks_in_all() == crossing.seeks + model.jumps_from(turn)
    and @turns_left() == model.found_from(turn)
  claim @cursor.turn() >= turn and (@run_left > 0 or @cursor.turn() > (old @cursor).turn())
  claim crossing.seeks + Cursor.seek.calls.size <= @seeks + Int(crossing.is_jumping())

  (direction, last) = (@cursor.direction, @levels.size - 1)
  spec end = crossing.first + crossing.end
  @seeks = crossing.seeks
  if crossing.zone == gap_before(@levels[last].size) {
    proof model.rest_of_segment_is_passed(turn, end)
    @cursor.move_to(@segment_end)
    @segment_end = 0
    return @carry(id, slot_of(crossing.at, here.size(), direction), last)
  }

  proof if crossing.is_jumping() { model.gap_takes_one_jump(end - 1, end) }
  if crossing.at == here.size() and not passes(crossing.zone) {
    // The last jump passed the rest of the leaf, so it may pass more. It has been counted.
    slot = slot_of(here.size() - 1, here.size(), direction)
    @segment_end = 0
    @cursor.move_to(crossing.at)
    @cursor.seek(
      Target { leaf: id, slot, kept: last, aim: :span(span_number(crossing.zone)) },
      @levels,
    )
    return
  }

  @cursor.move_to(crossing.at)
  @spans[last] = span_number(crossing.zone)
  @run_left = crossing.run_left
}

// No more keys are wanted that have this slot's first `used_up` values, so one of those columns has
// to move on. One that's at the end of its span goes to its next span. Otherwise a number has a
// next value to aim for, but the next text is only known once a seek has found it.
fn Matcher.carry(edit self, id: LeafId, slot: Size, used_up: Size) {
  spec model = (old self).model()
  spec turn = (old @cursor).turn_of(id, slot)

  proved require @can_jump_from(id, slot) and used_up <= model.failing(turn)
  proved require @has_spans_of(turn, used_up)
    and @seeks <= model.after_jump(model.carried(turn, used_up))
  claim @has_made(old self, model.carried(turn, used_up))
  claim old @seeks + Cursor.seek.calls.size <= @seeks

  proof @cursor.entry_is_walked(id, slot, @levels)
  for level in reverse 0..used_up {
    invariant model.carried(turn, level) == model.carried(turn, used_up)

    code = @cursor.store.leaves[id].code(slot, level)
    values = @cursor.store.columns[level]
    span = @spans[level]
    if values.compare(code, @levels[level][span].end) != 0 {
      return @jump(
        id,
        slot,
        level + 1,
        if values.number(code) is none { :beyond } else { :next_number },
      )
    }

    if span + 1 < @levels[level].size { return @jump(id, slot, level, :span(span + 1)) }
  }

  @cursor.finish()
}

fn Matcher.jump(edit self, id: LeafId, slot: Size, kept: Size, aim: Aim) {
  spec jump = (old @cursor).jump_to(Target { leaf: id, slot, kept, aim })

  proved require @can_jump_from(id, slot)
    and @model().can_make(jump)
    and @seeks <= @model().landing(jump)
  claim @has_made(old self, jump)
  claim old @seeks + Cursor.seek.calls.size <= @seeks

  @cursor.seek(Target { leaf: id, slot, kept, aim }, @levels)
  @seeks += 1
}

// Reads one key for each value of the first column, and jumps over the rest that have that value.
internal fn leading_values<V: Owned>(store: Store<V>, direction: Direction) -> Results<Value> {
  proved require store.is_valid()
  claim are_leading(result.items, store.entries())
  claim are_in_order(result.items, store.key_columns[0], direction)
  claim result.seeks == result.items.size + 1 and Cursor.seek.calls.size == result.items.size

  var cursor = Cursor.new(store, direction), items = List<Value>(), seeks: Size = 1
  spec model = cursor.walk([])
  proof walk_is_valid(store, [], direction)
  while cursor.current_leaf() is some(id) {
    invariant have_listed(items, model, cursor.turn()) and items.size <= cursor.turn()
    decreases store.size - cursor.turn()

    here = store.leaves[id]
    slot = slot_of(cursor.at, here.size(), direction)
    proof cursor.entry_is_walked(id, slot, [])
    proof one_more_is_listed(items, model, cursor.turn())
    items.push(store.columns[0].value(here.code(slot, 0)))
    cursor.seek(Target { leaf: id, slot, kept: 1, aim: :beyond }, [])
    seeks += 1
  }

  proof all_are_listed(items, store, direction)
  Results { items, seeks }
}

// What the answers mean, for claims.

// Every entry, in the order that a scan meets them.
pub spec fn entries_of<V: Owned>(store: Store<V>, direction: Direction) -> List<Entry<V>> {
  require store.is_valid()

  if direction == :forward { store.entries() } else { store.entries().reversed() }
}

// The entries that a matcher has yet to return, in the order that it will.
pub spec fn Matcher.remaining(self) -> List<Entry<V>> {
  entries_at(entries_of(@cursor.store, @cursor.direction), @turns_left())
}

// The seeks that a matcher has made, and the jumps that the model has yet to make.
pub spec fn Matcher.seeks_in_all(self) -> Int { @seeks + @model().jumps_from(@cursor.turn()) }

// What `key` returns.
pub spec fn Row.stored_key(self) -> List<Value> { @store.keys[@handle.position] }

pub spec fn Row.shows(self, entry: Entry<V>) -> Bool {
  @stored_key() == entry.key and identical(@value, entry.value)
}

// Whether the rows are these entries, in this order.
pub spec fn are_rows_of<V: Owned>(rows: [Row<V>], entries: [Entry<V>]) -> Bool {
  rows.size == entries.size and every at, row in rows { row.shows(entries[at]) }
}

// Whether each value begins some entry's key, and each entry's key begins with one of the values.
pub spec fn are_leading<V: Owned>(values: [Value], entries: [Entry<V>]) -> Bool {
  (every value in values {
    any entry in entries { entry.key.first() == value }
  }) and every entry in entries { entry.key.size > 0 and values.has(entry.key[0]) }
}

// Whether the values are in the column's order, or its reverse, with no repeats.
pub spec fn are_in_order(values: [Value], column: Column, direction: Direction) -> Bool {
  every j in 0..values.size {
    every i in 0..j {
      if direction == :forward {
        column.precedes(values[i], values[j])
      } else {
        column.precedes(values[j], values[i])
      }
    }
  }
}
