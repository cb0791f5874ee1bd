// Where each leaf's entries are in the list of all of a store's entries. This is only for proofs.
import ./index { LeafId }

// The leaf with some id has the entries from `starts[id]` up to `ends[id]`, and `owners` has the
// id of each entry's leaf.
pub spec data Layout { starts: List<Int> = [], ends: List<Int> = [], owners: List<Int> = [] }

pub spec fn Layout.size(self) -> Int { @owners.size }

// Whether the leaves with these ids hold all of the entries, in this order.
pub spec fn Layout.fits(self, ids: [LeafId]) -> Bool {
  opaque

  claim if result { @is_sound() and index.are_distinct(ids) }
  claim if result {
    every id in ids { id < @starts.size }
  }

  @is_sound()
    and index.are_distinct(ids)
    and (every id in ids { id < @starts.size })
    and (every id in 0..@starts.size {
      @starts[id] == @ends[id] or any each in ids { each == id }
    })
    and (every at, id in ids { @starts[id] == @cut(ids, at) })
    and @size() == @cut(ids, ids.size)
}

pub spec fn Layout.is_sound(self) -> Bool {
  @starts.size == @ends.size
    and (every id in 0..@starts.size { 0 <= @starts[id] <= @ends[id] <= @size() })
    and (every at, id in @owners { 0 <= id < @starts.size and @starts[id] <= at < @ends[id] })
    and every id in 0..@starts.size {
      every at in @starts[id]..@ends[id] { @owners[at] == id }
    }
}

// The number of entries in the first `count` leaves.
pub spec fn Layout.cut(self, ids: [LeafId], count: Int) -> Int {
  if 0 < count <= ids.size { @ends.get(ids[count - 1]) else 0 } else { 0 }
}

pub proof fn Layout.leaves_adjoin(self, ids: [LeafId], at: Int) {
  require @fits(ids), 0 <= at <= ids.size
  claim @cut(ids, at) == if at < ids.size { @starts[ids[at]] } else { @size() }
}

// Two leaves that aren't empty don't overlap.
pub proof fn Layout.leaves_are_apart(self, id: Int) {
  require @is_sound(), 0 <= id < @starts.size
  claim every other in 0..@starts.size {
    if other != id and @starts[other] < @ends[other] and @starts[id] < @ends[id] {
      @ends[other] <= @starts[id] or @ends[id] <= @starts[other]
    }
  }
}

// Whether every listed leaf has an entry, apart from one that's being changed.
pub spec fn Layout.is_filled(self, ids: [LeafId], except: Int) -> Bool {
  every id in ids {
    id == except or (@starts.get(id) else 0) < (@ends.get(id) else 0)
  }
}

// The layout after a leaf gains an entry at some position, or loses one.

pub spec fn Layout.grown(self, ids: [LeafId], id: LeafId, at: Int) -> Layout {
  opaque
  spec can_grow = @fits(ids) and @is_filled(ids, id) and ids.has(id) and @has_positions(id, at, at)

  claim if can_grow {
    result.size() == @size() + 1 and result.is_shifted(self, id, 1)
  }

  claim every other in 0..min(@starts.size, @ends.size) {
    if can_grow and other != id and @starts[other] < @ends[other] {
      @ends[other] <= @starts[id] or @ends[id] <= @starts[other]
    }
  }

  claim if can_grow { result.is_sound() }
  claim if can_grow { result.fits(ids) and result.is_filled(ids, -1) }

  if not (@is_sound() and @has_positions(id, at, at)) { return self }
  @leaves_are_apart(id)
  @shifted(id, 1, @owners[..at] + [id] + @owners[at..])
}

pub spec fn Layout.shrunk(self, ids: [LeafId], id: LeafId, at: Int) -> Layout {
  opaque
  spec can_shrink =
    @fits(ids) and @is_filled(ids, -1) and ids.has(id) and @has_positions(id, at, at + 1)

  claim if can_shrink {
    result.size() == @size() - 1 and result.is_shifted(self, id, -1)
  }

  claim if can_shrink { result.is_sound() }
  claim if can_shrink { result.fits(ids) and result.is_filled(ids, id) }

  if not (@is_sound() and @has_positions(id, at, at + 1)) { return self }
  @leaves_are_apart(id)
  @shifted(id, -1, @owners.without(at))
}

// Whether the positions from `start` up to `end` are in a leaf.
spec fn Layout.has_positions(self, id: LeafId, start: Int, end: Int) -> Bool {
  id < min(@starts.size, @ends.size) and @starts[id] <= start and end <= @ends[id]
}

spec fn Layout.shifted(self, id: LeafId, change: Int, owners: [Int]) -> Layout {
  opaque

  require @starts.size == @ends.size, id < @starts.size
  claim result.is_shifted(self, id, change) and result.owners == owners

  all = range_list(0, @starts.size)
  Layout {
    starts: all.map(
      other => @starts[other] + if other != id and @starts[other] >= @ends[id] { change } else { 0 }
    ),
    ends: all.map(
      other => @ends[other] + if other == id or @starts[other] >= @ends[id] { change } else { 0 }
    ),
    owners,
  }
}

// Whether one leaf's end has moved, along with the leaves that are after it.
pub spec fn Layout.is_shifted(self, before: Layout, id: LeafId, change: Int) -> Bool {
  id < @starts.size
    and @starts.size == before.starts.size == @ends.size == before.ends.size
    and every other in 0..@starts.size {
      is_later = other != id and before.starts[other] >= before.ends[id]
      @starts[other] == before.starts[other] + (if is_later { change } else { 0 })
        and @ends[other] == before.ends[other] + if is_later or other == id { change } else { 0 }
    }
}

pub proof fn Layout.empty_leaf_can_go(self, ids: [LeafId], at: Int) {
  require @fits(ids), 0 <= at < ids.size, @starts[ids[at]] == @ends[ids[at]]
  claim @fits(ids[..at] + ids[at + 1..])
}

// The layout after a new leaf goes after the first `count`. It takes the entries from `start` on
// out of the leaf before it, and so may be empty.
pub spec fn Layout.with_leaf(self, ids: [LeafId], count: Int, id: LeafId, start: Int) -> Layout {
  opaque
  spec can_add = @can_add(ids, count, id, start)

  claim if can_add {
    result.size() == @size()
      and result.starts.size == result.ends.size == max(@starts.size, id + 1)
      and result.starts[id] == start
      and result.ends[id] == @cut(ids, count)
  }

  claim every other in 0..@starts.size {
    if can_add and other != id {
      result.starts[other] == @starts[other]
        and result.ends[other]
          == if count > 0 and other == ids[count - 1] { start } else { @ends[other] }
    }
  }

  claim if can_add { result.is_sound() }
  claim if can_add { result.fits(ids[..count] + [id] + ids[count..]) }

  if not @can_add(ids, count, id, start) { return self }
  end = @cut(ids, count)
  all = range_list(0, max(@starts.size, id + 1))
  Layout {
    starts: all.map(other => if other == id { start } else { @starts[other] }),
    ends: all.map(other => {
      if other == id {
        end
      } else if count > 0 and other == ids[count - 1] {
        start
      } else {
        @ends[other]
      }
    }),
    owners: range_list(0, @size()).map(at => if start <= at < end { id } else { @owners[at] }),
  }
}

spec fn Layout.can_add(self, ids: [LeafId], count: Int, id: LeafId, start: Int) -> Bool {
  @fits(ids)
    and @starts.size == @ends.size
    and 0 <= count <= ids.size
    and not ids.has(id)
    and id <= @starts.size
    and if count == 0 { start == 0 } else { @has_positions(ids[count - 1], start - 1, start) }
}

// The number of leaves that begin before a position.
pub spec fn Layout.count_before(self, ids: [LeafId], position: Int) -> Int {
  opaque

  claim 0 <= result <= ids.size
  claim every at, id in ids {
    if @fits(ids) { (at < result) == (@starts[id] < position) }
  } by {
    if result < at and @fits(ids) { @leaves_are_in_order(ids, result, at) }
  }

  ids.find_where(id => (@starts.get(id) else 0) >= position) else ids.size
}

proof fn Layout.leaves_are_in_order(self, ids: [LeafId], earlier: Int, later: Int) {
  require @fits(ids), 0 <= earlier <= later < ids.size
  decreases later
  claim @starts[ids[earlier]] <= @starts[ids[later]]

  if earlier < later { @leaves_are_in_order(ids, earlier, later - 1) }
}
