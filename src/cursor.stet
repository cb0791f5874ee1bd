// A position in a store, which moves in one direction, by steps or by seeks.
import ./conditions { Direction }
import ./dictionary { Code, Dictionary }
import ./index { LeafId }
import ./leaf { Leaf }
import ./plan { Level, in_direction }
import ./ranks { Point }
import ./search { first_failing, gallop }
import ./store { Entry, Store }
import ./walk { Aim }

// `at` counts the entries of the leaf that are behind the cursor. `leaf` is none past the end.
pub type Cursor<V: Owned> {
  pub readonly store: read Store<V>,
  pub readonly direction: Direction,
  pub readonly leaf: LeafId?,
  pub at: Size = 0,
}

// Where a seek goes. It begins with the first `kept` values of the key in one slot of one leaf.
pub data Target { leaf: LeafId = 0, slot: Size = 0, kept: Size = 0, aim: Aim }

// The start of the span that the target aims for in this column, if it does.
inline fn Target.start_in(self, column: Size, levels: [Level]) -> read Point? {
  if column < @kept or column >= levels.size or @aim is :beyond { return none }
  levels[column][if @aim is :span(at) and column == @kept { at } else { 0 }].start
}

// A cursor at the first entry.
pub fn Cursor.new(store: Store<V>, direction: Direction) -> Cursor<V> {
  leaf = if direction == :forward { store.index.first() } else { store.index.last() }
  Cursor { store, direction, leaf }
}

// The slot of the entry that a scan meets after `at` others, in a leaf of this size.
pub inline fn slot_of(at: Int, size: Size, direction: Direction) -> Int {
  if direction == :forward { at } else { size - 1 - at }
}

// Returns the leaf that has the next entry, after stepping out of one that's used up.
pub inline fn Cursor.current_leaf(edit self) -> LeafId? {
  id = try @leaf
  if @at == @store.leaves[id].size() { @leave(id) }
  @leaf
}

inline fn Cursor.leave(edit self, id: LeafId) {
  @leaf = @following(id)
  @at = 0
}

inline fn Cursor.following(self, id: LeafId) -> LeafId? {
  if @direction == :forward { @store.index.next(id) } else { @store.index.previous(id) }
}

// A scan that leaps from each leaf to the next would spend most of its time waiting for memory. So
// this fetches the keys of a leaf that's a little ahead, and the record of one that's further on.
fn Cursor.prefetch_ahead(self) {
  near = @following(@following(@leaf else return) else return) else return
  @store.leaves[near].prefetch_keys()
  @store.leaves.prefetch(@following(@following(near) else return) else return)
}

pub fn Cursor.finish(edit self) { @leaf = none }

// Moves on to the first entry that the target doesn't pass. That's usually near, so this leaf and
// the next are tried before the index.
pub fn Cursor.seek(edit self, target: Target, levels: [Level]) {
  for _ in 0..2 {
    id = @leaf else return
    size = @store.leaves[id].size()
    if @at < size { @at = @count_passed(id, target, levels) }
    if @at < size { return }
    @leave(id)
    @prefetch_ahead()
  }

  if @leaf is not none { @seek_far(target, levels) }
}

// The target has passed a leaf, so a forward seek always finds one that begins before it.
fn Cursor.seek_far(edit self, target: Target, levels: [Level]) {
  gap = @store.index.gap_after(id => {
    @is_passed(@store.leaves[id], 0, target, levels) == (@direction == :forward)
  })

  @leaf = @store.index.before(gap)
  @at = 0
  if @leaf is some(id) { @at = @count_passed(id, target, levels) }
}

// The number of a leaf's entries that a target passes, given that it passes the first `at`.
fn Cursor.count_passed(self, id: LeafId, target: Target, levels: [Level]) -> Size {
  here = @store.leaves[id]
  size = here.size()
  :narrow(stem, offsets) = here.keys else return @count_whole_keys_passed(here, target, levels)
  last = stem.size - 1
  for column in 0..last {
    if @decide(column, stem[column], target, levels) is some(is_passed) {
      return if is_passed { size } else { @at }
    }
  }

  if target.start_in(last, levels) is some(point) and point.long is none {
    values = @store.columns[last]
    return max(
      @at,
      if @direction == :forward {
        values.count_below(point.rank, stem[last], offsets)
      } else {
        size - values.count_below(point.rank + 1, stem[last], offsets)
      },
    )
  }

  first_failing(@at, size, proof_only(@at), at => {
    code = here.code(slot_of(at, size, @direction), last)
    @decide(last, code, target, levels) else (target.aim is :beyond)
  })
}

// A jump from within a wide leaf usually passes few keys, since few share their first values.
fn Cursor.count_whole_keys_passed(self, here: Leaf<V>, target: Target, levels: [Level]) -> Size {
  size = here.size()
  if @at > 0 {
    gallop(
      @at,
      size,
      proof_only(@at),
      at => @is_passed(here, slot_of(at, size, @direction), target, levels),
    )
  } else {
    first_failing(
      0,
      size,
      proof_only(0),
      at => @is_passed(here, slot_of(at, size, @direction), target, levels),
    )
  }
}

fn Cursor.is_passed(self, here: Leaf<V>, slot: Int, target: Target, levels: [Level]) -> Bool {
  for column in 0..@store.columns.size {
    if @decide(column, here.code(slot, column), target, levels) is some(is_passed) {
      return is_passed
    }
  }

  target.aim is :beyond
}

// Whether a target passes a key that agrees with it before this column, and has this code there.
// Returns none if they still agree.
inline fn Cursor.decide(self, column: Size, code: Code, target: Target, levels: [Level]) -> Bool? {
  values = @store.columns[column]
  if column < target.kept {
    own = @store.leaves[target.leaf].code(target.slot, column)
    if column == target.kept - 1 and target.aim is :next_number {
      return decide_by_next(values, code, own, @direction)
    }

    if code == own { return none }
    return values.precedes(code, own) == (@direction == :forward)
  }

  point = target.start_in(column, levels) else return target.aim is :beyond
  order = in_direction(values.compare(code, point), @direction)
  if order == 0 { none } else { order < 0 }
}

// The ranks of two numbers in a row differ by 2. Where the numbers run out, nothing has that rank.
inline fn decide_by_next(values: Dictionary, code: Code, own: Code, direction: Direction) -> Bool? {
  (rank, next) = (values.rank(code), values.rank(own) + in_direction(2, direction))
  if rank == next { none } else { (rank < next) == (direction == :forward) }
}

// The entries from the cursor on, in the order that it meets them.
pub spec fn Cursor.remaining(self) -> List<Entry<V>> {
  id = @leaf else return []
  (entries, layout) = (@store.entries(), @store.layout)
  if @direction == :forward {
    entries[layout.starts[id] + @at..]
  } else {
    entries[..layout.ends[id] - @at].reversed()
  }
}
