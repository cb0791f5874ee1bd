// A position in a store, which moves in one direction, by steps or by seeks.
part proofs/cursor

import ./coding
import ./columns
import ./conditions { Direction }
import ./dictionary { Code, Dictionary }
import ./index { Gap, LeafId }
import ./layout { Layout }
import ./leaf { Leaf }
import ./plan { Level, facing, in_direction }
import ./ranks { Point }
import ./search { first_failing, gallop }
import ./store { Store }
import ./walk { Aim, Jump, Walk }

// `at` counts the entries of the leaf that are behind the cursor. `leaf` is none past the end.
pub type Cursor<V: Owned> {
  pub readonly store: read Store<V>,
  pub readonly direction: Direction,
  pub readonly leaf: LeafId?,
  pub readonly at: Size = 0,
}
  claim @store.is_valid()
  claim if @leaf is some(id) { @store.is_listed(id) and @at <= @store.leaves[id].size() }

// Where a seek goes. It begins with the first `kept` values of the key in one slot of one leaf.
pub data Target { leaf: LeafId = 0, slot: Size = 0, kept: Size = 0, aim: Aim }

// Where an entry is.
pub data Mark { leaf: LeafId = 0, slot: Size = 0 }

// The entries from `first` to `last`, with both included.
pub data Stretch { first: Mark, last: Mark, size: Size }

// The start of the span that the target aims for in this column, if it does.
inline fn Target.start_in(self, column: Size, levels: [Level]) -> read Point? {
  if column < @kept or column >= levels.size or @aim is :beyond { return none }
  levels[column][if @aim is :span(at) and column == @kept { at } else { 0 }].start
}

// A cursor at the first entry.
internal fn Cursor.new(store: Store<V>, direction: Direction) -> Cursor<V> {
  proved require store.is_valid()
  claim identical(result.store, store) and result.direction == direction and result.turn() == 0

  leaf = if direction == :forward { store.index.first() } else { store.index.last() }
  Cursor { store, direction, leaf }
}

// The slot of the entry that a scan meets after `at` others, in a leaf of this size.
internal inline fn slot_of(at: Int, size: Size, direction: Direction) -> Int {
  proved require 0 <= at < size

  if direction == :forward { at } else { size - 1 - at }
}

// Returns the leaf that has the next entry, after stepping out of one that's used up.
pub inline fn Cursor.current_leaf(edit self) -> LeafId? {
  claim result == @leaf and @turn() == (old self).turn()
  claim if result is some(id) { @at < @store.leaves[id].size() }
  claim if old @leaf is some(id) and old @at < @store.leaves[id].size() {
    @leaf == id and @at == old @at
  }

  claim if old @leaf is none { result is none }

  id = try @leaf
  if @at == @store.leaves[id].size() { @leave(id) }
  @leaf
}

// Moves within the leaf.
internal inline fn Cursor.move_to(edit self, at: Size) {
  proved require @leaf is some(id) and at <= @store.leaves[id].size()
  claim @at == at

  @at = at
}

// Moves to just after an entry, in any leaf.
internal inline fn Cursor.move_past(edit self, mark: Mark) {
  proved require @has_entry(mark)
  claim @leaf == mark.leaf and @at > 0 and @turn() == (old self).turn_at(mark) + 1

  @leaf = mark.leaf
  @at = slot_of(mark.slot, @store.leaves[mark.leaf].size(), @direction) + 1
}

inline fn Cursor.leave(edit self, id: LeafId) {
  proved require @leaf == id and @at == @store.leaves[id].size()
  claim @turn() == (old self).turn() and @at == 0

  (@leaf, @at) = (@following(id), 0)
}

inline fn Cursor.following(self, id: LeafId) -> LeafId? {
  proved require @store.is_listed(id)
  claim if result is some(next) { @store.is_listed(next) }
  claim (if result is some(next) { @first_turn(next) } else { @store.size })
    == @first_turn(id) + @store.leaves[id].size()

  if @direction == :forward { @store.next_leaf(id) } else { @store.previous_leaf(id) }
}

// A scan that leaps from each leaf to the next would spend most of its time waiting for memory. So
// this fetches the keys of a leaf that's a little ahead, and the record of one that's further on.
fn Cursor.prefetch_ahead(self) {
  near = @following(@following(@leaf else return) else return) else return
  @store.leaves[near].prefetch_keys()
  @store.leaves.prefetch(@following(@following(near) else return) else return)
}

// Where the keys of this leaf that share the next one's first `count` values end.
internal inline fn Cursor.end_of_segment(
  self,
  id: LeafId,
  here: Leaf<V>,
  count: Size,
  levels: ProofOnly<List<Level>>,
) -> Size {
  proved require @walk(levels).is_valid()
    and @leaf == id
    and @is_leaf(id, here)
    and @at < here.size()
  proved require count < @store.columns.size
  claim result == min(here.size(), @walk(levels).agreeing_end(@turn(), count) - @first_turn(id))

  size = here.size()
  if here.keys is :narrow(_, _) {
    proof @stem_is_walked(id, levels)
    return size
  }

  answer: ProofOnly<Int> =
    proof_only(min(size, @walk(levels).agreeing_end(@turn(), count) - @first_turn(id)))
  gallop(@at + 1, size, answer, at => @is_in_segment(id, here, at, count, levels))
}

inline fn Cursor.is_in_segment(
  self,
  id: LeafId,
  here: Leaf<V>,
  at: Int,
  count: Size,
  levels: ProofOnly<List<Level>>,
) -> Bool {
  proved require @walk(levels).is_valid()
    and @leaf == id
    and @is_leaf(id, here)
    and @at <= at < here.size()
  proved require count < @store.columns.size
  claim result == (@first_turn(id) + at < @walk(levels).agreeing_end(@turn(), count))

  (own, other) = (slot_of(@at, here.size(), @direction), slot_of(at, here.size(), @direction))
  proof @slots_agree(id, own, other, count, levels)
  here.agree(own, other, count)
}

// The entry that the cursor has just stepped over.
internal inline fn Cursor.last_met(self) -> Mark {
  proved require @leaf is not none and @at > 0
  claim @has_entry(result) and @turn_at(result) == @turn() - 1

  @mark_in(@leaf else never, @at - 1)
}

// The entry of a leaf that a scan meets after `at` others.
internal inline fn Cursor.mark_in(self, id: LeafId, at: Int) -> Mark {
  proved require @store.is_listed(id) and 0 <= at < @store.leaves[id].size()
  claim @has_entry(result) and @turn_at(result) == @first_turn(id) + at

  Mark { leaf: id, slot: slot_of(at, @store.leaves[id].size(), @direction) }
}

// The entries of the next few leaves. Returns none unless there are that many, and the cursor is at
// the end of its own. This reads none of their keys.
internal inline fn Cursor.leaves_ahead(self, count: Size) -> Stretch? {
  claim if result is some(ahead) { @is_next(ahead) }

  id = try @leaf
  if @at < @store.leaves[id].size() { return none }
  first = try @following(id)
  var last = first, size: Size = @store.leaves[first].size()
  for _ in 1..count {
    invariant @store.is_listed(last)
      and size > 0
      and @turn() + size == @first_turn(last) + @store.leaves[last].size()

    last = try @following(last)
    size += @store.leaves[last].size()
  }

  Stretch { first: @mark_in(first, 0), last: @mark_in(last, @store.leaves[last].size() - 1), size }
}

// The codes of an entry's key.
internal inline fn Cursor.codes_at(self, mark: Mark) -> List<Code> {
  proved require @has_entry(mark)
  claim coding.spells(
    @store.columns,
    result,
    @store.keys[flipped(@turn_at(mark), @store.size, @direction)],
  )

  here = @store.leaves[mark.leaf]
  List.filled_by(@store.columns.size, column => here.code(mark.slot, column))
}

// Whether two entries' keys have the same first `count` values.
internal inline fn Cursor.agree(
  self,
  a: Mark,
  b: Mark,
  count: Size,
  levels: ProofOnly<List<Level>>,
) -> Bool {
  spec model = @walk(levels)

  proved require @has_entry(a) and @has_entry(b) and count <= @store.columns.size
  claim result == model.agree(@turn_at(a), @turn_at(b), count)

  proof @entry_is_walked(a.leaf, a.slot, levels)
  proof @entry_is_walked(b.leaf, b.slot, levels)
  for column in 0..count {
    code = @store.leaves[a.leaf].code(a.slot, column)
    other = @store.leaves[b.leaf].code(b.slot, column)
    proof @store.columns[column].codes_are_distinct(code, other)
    if code != other { return false }
  }

  true
}

// Whether a seek for the start of each level would pass an entry.
internal inline fn Cursor.is_short_of(self, mark: Mark, levels: [Level]) -> Bool {
  proved require @has_entry(mark) and plan.are_levels(levels, @store.key_columns, @direction)
  claim result == (@turn_at(mark) < start_turn(@store, levels, @direction))

  proof @start_can_be_sought(levels)
  here = @store.leaves[mark.leaf]
  @is_passed(proof_only(mark.leaf), here, mark.slot, Target { aim: :span(0) }, levels)
}

pub fn Cursor.finish(edit self) {
  claim @leaf is none

  @leaf = none
}

// Moves on to the first entry that the target doesn't pass. That's usually near, so this leaf and
// the next are tried before the index.
internal fn Cursor.seek(edit self, target: Target, levels: [Level]) {
  spec landing = (old self).landing(target, levels)

  proved require @can_seek(target, levels)
  claim @turn() == max((old self).turn(), landing)

  for tries in 0..2 {
    invariant max(@turn(), landing) == max((old self).turn(), landing)
    invariant tries == 0 or @at == 0
    invariant tries < 2 or 0 < @turn() <= landing

    id = @leaf else return
    size = @store.leaves[id].size()
    if @at < size { @at = @count_passed(id, target, levels) }
    if @at < size { return }
    @leave(id)
    @prefetch_ahead()
  }

  if @leaf is not none { @seek_far(target, levels) }
}

// The target has passed a leaf, so a forward seek always finds one that begins before it.
fn Cursor.seek_far(edit self, target: Target, levels: [Level]) {
  spec landing = (old self).landing(target, levels)

  proved require @can_seek(target, levels) and landing > 0
  claim @turn() == landing

  gap = @gap_for(target, levels)
  (@leaf, @at) = (@store.index.before(gap), 0)
  if @leaf is some(id) { @at = @count_passed(id, target, levels) }
}

// The gap after the leaves that begin before the target, in key order.
inline fn Cursor.gap_for(self, target: Target, levels: [Level]) -> Gap {
  proved require @can_seek(target, levels)
  claim @store.is_gap_at(result, @landing_in_store(target, levels))

  prove every id in @store.index.ids() { @store.is_listed(id) }
  count: ProofOnly<Int> =
    proof_only(@store.layout.count_before(@store.index.ids(), @landing_in_store(target, levels)))
  gap = @store.index.gap_after(count, id => @begins_before(id, target, levels))
  proof @store.layout.leaves_adjoin(@store.index.ids(), @store.index.position(gap))
  gap
}

inline fn Cursor.begins_before(self, id: LeafId, target: Target, levels: [Level]) -> Bool {
  proved require @can_seek(target, levels) and @store.is_listed(id)
  claim result == (@store.layout.starts[id] < @landing_in_store(target, levels))

  @is_passed(proof_only(id), @store.leaves[id], 0, target, levels) == (@direction == :forward)
}

// The number of a leaf's entries that a target passes, given that it passes the first `at`.
fn Cursor.count_passed(self, id: LeafId, target: Target, levels: [Level]) -> Size {
  proved require @can_seek(target, levels) and @leaf == id
  claim result == @passed_count(id, target, levels)

  here = @store.leaves[id]
  size = here.size()
  :narrow(stem, offsets) =
    here.keys else return @count_whole_keys_passed(proof_only(id), here, target, levels)
  spec model = @walk(levels)
  spec jump = @jump_to(target)
  proof @stem_is_walked(id, levels)
  proof model.passed_keys_come_first(jump)
  last = stem.size - 1
  for column in 0..last {
    invariant @stem_ties(id, column, target, levels)

    if @decide(column, stem[column], target, levels) is some(is_passed) {
      prove model.passes(jump, @first_turn(id)) == is_passed
      prove model.passes(jump, @first_turn(id) + size - 1) == is_passed
      return if is_passed { size } else { @at }
    }
  }

  if target.start_in(last, levels) is some(point) and point.long is none {
    return max(@at, @count_short_of(point, stem[last], offsets, proof_only(id), target, levels))
  }

  answer: ProofOnly<Int> = proof_only(@passed_count(id, target, levels))
  first_failing(@at, size, answer, at => @is_last_passed(id, here, at, target, levels))
}

// For a narrow leaf whose stem agrees with the target, which then aims for a point with no text.
inline fn Cursor.count_short_of(
  self,
  point: Point,
  base: Code,
  offsets: [u16],
  id: ProofOnly<LeafId>,
  target: Target,
  levels: [Level],
) -> Size {
  spec last = @store.columns.size - 1

  proved require @can_seek(target, levels)
    and @store.is_listed(id)
    and @stem_ties(id, last, target, levels)
  proved require @store.leaves[id].keys is :narrow(stem, all)
    and base == stem[last]
    and offsets == all
  proved require point.long is none
    and point.fits(@store.key_columns[last])
    and target.aim is not :beyond
  proved require @walk(levels).bound(@jump_to(target), last)
    == facing(point.ordinal(@store.key_columns[last].order), @direction)
  claim result == max(0, min(@landing(target, levels) - @first_turn(id), offsets.size))

  values = @store.columns[@store.columns.size - 1]
  prove every slot, offset in offsets {
    values.knows(base + offset)
      and (@turn_of(id, slot) < @landing(target, levels))
        == if @direction == :forward {
          values.exact_rank(base + offset) < point.rank
        } else {
          values.exact_rank(base + offset) > point.rank
        }
  } by {
    @last_code_decides(id, slot, target, levels)
    ranks.points_split_values(values.column, point, values.value_of(base + offset))
  }

  if @direction == :forward {
    values.count_below(point.rank, base, offsets)
  } else {
    offsets.size - values.count_below(point.rank + 1, base, offsets)
  }
}

// For a leaf whose keys agree with the target before their last column.
inline fn Cursor.is_last_passed(
  self,
  id: LeafId,
  here: Leaf<V>,
  at: Int,
  target: Target,
  levels: [Level],
) -> Bool {
  proved require @can_seek(target, levels) and @is_leaf(id, here) and 0 <= at < here.size()
  proved require @stem_ties(id, @store.columns.size - 1, target, levels)
  claim result == (@first_turn(id) + at < @landing(target, levels))

  (slot, last) = (slot_of(at, here.size(), @direction), @store.columns.size - 1)
  proof @last_code_decides(id, slot, target, levels)
  @decide(last, here.code(slot, last), target, levels) else (target.aim is :beyond)
}

// A jump from within a wide leaf usually passes few keys, since few share their first values.
fn Cursor.count_whole_keys_passed(
  self,
  id: ProofOnly<LeafId>,
  here: Leaf<V>,
  target: Target,
  levels: [Level],
) -> Size {
  proved require @can_seek(target, levels) and @is_leaf(id, here) and @leaf == id
  claim result == @passed_count(id, target, levels)

  size = here.size()
  answer: ProofOnly<Int> = proof_only(@passed_count(id, target, levels))
  if @at > 0 {
    gallop(
      @at,
      size,
      answer,
      at => @is_passed(id, here, slot_of(at, size, @direction), target, levels),
    )
  } else {
    first_failing(
      0,
      size,
      answer,
      at => @is_passed(id, here, slot_of(at, size, @direction), target, levels),
    )
  }
}

fn Cursor.is_passed(
  self,
  id: ProofOnly<LeafId>,
  here: Leaf<V>,
  slot: Int,
  target: Target,
  levels: [Level],
) -> Bool {
  proved require @can_seek(target, levels) and @is_leaf(id, here) and 0 <= slot < here.size()
  claim result == (@turn_of(id, slot) < @landing(target, levels))

  spec model = @walk(levels)
  proof @entry_is_walked(id, slot, levels)
  proof model.passed_keys_come_first(@jump_to(target))
  for column in 0..@store.columns.size {
    invariant column <= model.deciding(@jump_to(target), @turn_of(id, slot))

    if @decide(column, here.code(slot, column), target, levels) is some(is_passed) {
      return is_passed
    }
  }

  target.aim is :beyond
}

// Whether a target passes a key that agrees with it before this column, and has this code there.
// Returns none if they still agree.
inline fn Cursor.decide(self, column: Size, code: Code, target: Target, levels: [Level]) -> Bool? {
  spec spot = @spot_of(column, code)
  spec bound = @walk(levels).bound(@jump_to(target), column)

  proved require @can_seek(target, levels)
    and column < @store.columns.size
    and @store.columns[column].knows(code)
  claim if result is some(is_passed) {
    spot != bound and is_passed == (spot < bound)
  } else {
    spot == bound
  }

  values = @store.columns[column]
  if column < target.kept {
    proof @entry_is_walked(target.leaf, target.slot, levels)
    own = @store.leaves[target.leaf].code(target.slot, column)
    if column == target.kept - 1 and target.aim is :next_number {
      return decide_by_next(values, code, own, @direction)
    }

    proof values.codes_are_distinct(code, own)
    if code == own { return none }
    return values.precedes(code, own) == (@direction == :forward)
  }

  point = target.start_in(column, levels) else return target.aim is :beyond
  order = in_direction(values.compare(code, point), @direction)
  if order == 0 { none } else { order < 0 }
}

// The ranks of two numbers in a row differ by 2. Where the numbers run out, nothing has that rank.
inline fn decide_by_next(values: Dictionary, code: Code, own: Code, direction: Direction) -> Bool? {
  spec spot = facing(values.ordinal(code), direction)
  spec bound = facing(values.ordinal(own), direction) + ranks.number_width()

  proved require values.knows(code) and values.knows(own) and values.value_of(own) is :int(_)
  claim if result is some(is_passed) {
    spot != bound and is_passed == (spot < bound)
  } else {
    spot == bound
  }

  proof ranks.numbers_are_spaced(values.column, values.value_of(code), values.value_of(own))
  (rank, next) = (values.rank(code), values.rank(own) + in_direction(2, direction))
  if rank == next { none } else { (rank < next) == (direction == :forward) }
}

// For claims. An entry's turn is the number of entries that a scan meets before it.

// The turn of the next entry.
pub spec fn Cursor.turn(self) -> Int {
  if @leaf is some(id) { @first_turn(id) + @at } else { @store.size }
}

pub spec fn Cursor.first_turn(self, id: LeafId) -> Int { first_turn(@store.layout, id, @direction) }

pub spec fn first_turn(layout: Layout, id: LeafId, direction: Direction) -> Int {
  if id >= min(layout.starts.size, layout.ends.size) { return 0 }
  if direction == :forward { layout.starts[id] } else { layout.size() - layout.ends[id] }
}

pub spec fn Cursor.turn_of(self, id: LeafId, slot: Int) -> Int {
  flipped((@store.layout.starts.get(id) else 0) + slot, @store.size, @direction)
}

pub spec fn Cursor.has_entry(self, mark: Mark) -> Bool {
  @store.is_listed(mark.leaf) and mark.slot < @store.leaves[mark.leaf].size()
}

pub spec fn Cursor.turn_at(self, mark: Mark) -> Int { @turn_of(mark.leaf, mark.slot) }

// Whether a stretch begins with the next entry.
pub spec fn Cursor.is_next(self, ahead: Stretch) -> Bool {
  @has_entry(ahead.first)
    and @has_entry(ahead.last)
    and ahead.size > 0
    and @turn_at(ahead.first) == @turn()
    and @turn_at(ahead.last) == @turn() + ahead.size - 1
}

// Where a seek for the start of each level lands.
pub spec fn start_turn<V: Owned>(store: Store<V>, levels: [Level], direction: Direction) -> Int {
  walk_of(store, levels, direction).landing(walk.first_jump())
}

// Turns a position in key order into a turn, or back.
pub spec fn flipped(at: Int, size: Int, direction: Direction) -> Int {
  if direction == :forward { at } else { size - 1 - at }
}

// The model of a scan of this store.
pub spec fn Cursor.walk(self, levels: [Level]) -> Walk { walk_of(@store, levels, @direction) }

pub spec fn Cursor.jump_to(self, target: Target) -> Jump {
  Jump { from: @turn_of(target.leaf, target.slot), kept: target.kept, aim: target.aim }
}

pub spec fn Cursor.can_seek(self, target: Target, levels: [Level]) -> Bool {
  @walk(levels).is_valid()
    and @walk(levels).can_make(@jump_to(target))
    and (target.kept == 0
      or (target.leaf < @store.leaves.size and target.slot < @store.leaves[target.leaf].size()))
}

// The turn of the first entry that a target doesn't pass.
pub spec fn Cursor.landing(self, target: Target, levels: [Level]) -> Int {
  @walk(levels).landing(@jump_to(target))
}
