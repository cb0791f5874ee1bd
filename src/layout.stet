// Where each leaf's entries are in the list of all of a store's entries. This is only for proofs.
import ./index { LeafId }

// The leaf with some id has the entries from `starts[id]` up to `ends[id]`, and `owners` has the
// id of each entry's leaf.
pub spec data Layout { starts: List<Int> = [], ends: List<Int> = [], owners: List<Int> = [] }

pub spec fn Layout.size(self) -> Int { @owners.size }

// Whether the leaves with these ids hold all of the entries, in this order.
pub spec fn Layout.fits(self, ids: [LeafId]) -> Bool {
  opaque

  claim if result { @is_sound() and index.are_distinct(ids) }
  claim if result {
    every id in ids { id < @starts.size }
  }

  @is_sound()
    and index.are_distinct(ids)
    and (every id in ids { id < @starts.size })
    and (every id in 0..@starts.size {
      @starts[id] == @ends[id] or any each in ids { each == id }
    })
    and (every at, id in ids { @starts[id] == @cut(ids, at) })
    and @size() == @cut(ids, ids.size)
}

pub spec fn Layout.is_sound(self) -> Bool {
  @starts.size == @ends.size
    and (every id in 0..@starts.size { 0 <= @starts[id] <= @ends[id] <= @size() })
    and (every at, id in @owners { 0 <= id < @starts.size and @starts[id] <= at < @ends[id] })
    and every id in 0..@starts.size {
      every at in @starts[id]..@ends[id] { @owners[at] == id }
    }
}

spec fn Layout.has_leaf(self, id: LeafId) -> Bool { id < @starts.size and id < @ends.size }

// The number of entries in the first `count` leaves.
pub spec fn Layout.cut(self, ids: [LeafId], count: Int) -> Int {
  if 0 < count <= ids.size { @ends.get(ids[count - 1]) else 0 } else { 0 }
}

pub proof fn Layout.leaves_adjoin(self, ids: [LeafId], at: Int) {
  require @fits(ids), 0 <= at <= ids.size
  claim @cut(ids, at) == if at < ids.size { @starts[ids[at]] } else { @size() }
}

pub proof fn Layout.filled_leaves_are_listed(self, ids: [LeafId], id: Int) {
  require @fits(ids), 0 <= id < @starts.size
  claim @starts[id] == @ends[id] or any each in ids { each == id }
}

// Two leaves that aren't empty don't overlap.
pub proof fn Layout.leaves_are_apart(self, id: Int) {
  require @is_sound(), 0 <= id < @starts.size
  claim every other in 0..@starts.size {
    if other != id and @starts[other] < @ends[other] and @starts[id] < @ends[id] {
      @ends[other] <= @starts[id] or @ends[id] <= @starts[other]
    }
  } by {
    prove @owners[@starts[other]] == other and @owners[@starts[id]] == id
  }
}

// Whether every listed leaf has an entry, apart from one that's being changed.
pub spec fn Layout.is_filled(self, ids: [LeafId], except: Int) -> Bool {
  every id in ids {
    id == except or (@starts.get(id) else 0) < (@ends.get(id) else 0)
  }
}

// The layout after a leaf gains an entry at some position, or loses one.

pub spec fn Layout.grown(self, ids: [LeafId], id: LeafId, at: Int) -> Layout {
  opaque

  require @fits(ids),
    @is_filled(ids, id),
    ids.has(id),
    @has_leaf(id),
    @starts[id] <= at <= @ends[id]
  claim result.size() == @size() + 1 and result.is_shifted(self, id, 1)
  claim every other in 0..@starts.size {
    if other != id and @starts[other] < @ends[other] {
      @ends[other] <= @starts[id] or @ends[id] <= @starts[other]
    }
  }

  claim result.is_sound()
  claim result.fits(ids) and result.is_filled(ids, -1)

  @leaves_are_apart(id)
  @shifted(id, 1, @owners[..at] + [id] + @owners[at..])
}

pub spec fn Layout.shrunk(self, ids: [LeafId], id: LeafId, at: Int) -> Layout {
  opaque

  require @fits(ids), @is_filled(ids, -1), ids.has(id), @has_leaf(id), @starts[id] <= at < @ends[id]
  claim result.size() == @size() - 1 and result.is_shifted(self, id, -1)
  claim result.is_sound()
  claim result.fits(ids) and result.is_filled(ids, id)

  @leaves_are_apart(id)
  @shifted(id, -1, @owners.without(at))
}

spec fn Layout.shifted(self, id: LeafId, change: Int, owners: [Int]) -> Layout {
  opaque

  require @starts.size == @ends.size, id < @starts.size
  claim result.is_shifted(self, id, change) and result.owners == owners

  all = range_list(0, @starts.size)
  Layout {
    starts: all.map(
      other => @starts[other] + if other != id and @starts[other] >= @ends[id] { change } else { 0 }
    ),
    ends: all.map(
      other => @ends[other] + if other == id or @starts[other] >= @ends[id] { change } else { 0 }
    ),
    owners,
  }
}

// Whether one leaf's end has moved, along with the leaves that are after it.
pub spec fn Layout.is_shifted(self, before: Layout, id: LeafId, change: Int) -> Bool {
  id < @starts.size
    and @starts.size == before.starts.size == @ends.size == before.ends.size
    and every other in 0..@starts.size {
      is_later = other != id and before.starts[other] >= before.ends[id]
      @starts[other] == before.starts[other] + (if is_later { change } else { 0 })
        and @ends[other] == before.ends[other] + if is_later or other == id { change } else { 0 }
    }
}

pub proof fn Layout.empty_leaf_can_go(self, ids: [LeafId], at: Int) {
  require @fits(ids), 0 <= at < ids.size, @starts[ids[at]] == @ends[ids[at]]
  claim @fits(ids[..at] + ids[at + 1..])
}

// The layout after a new leaf goes after the first `count`. It takes the entries from `start` on
// out of the leaf before it, and so may be empty.
pub spec fn Layout.with_leaf(self, ids: [LeafId], count: Int, id: LeafId, start: Int) -> Layout {
  opaque

  require @fits(ids), 0 <= count <= ids.size, not ids.has(id), id <= @starts.size
  require count == 0 or @has_leaf(ids[count - 1])
  require if count == 0 { start == 0 } else { @starts[ids[count - 1]] < start <= @cut(ids, count) }
  claim result.size() == @size()
    and result.starts.size == result.ends.size == max(@starts.size, id + 1)
  claim result.starts[id] == start and result.ends[id] == @cut(ids, count)
  claim every other in 0..@starts.size {
    other == id
      or (result.starts[other] == @starts[other]
        and result.ends[other]
          == if count > 0 and other == ids[count - 1] { start } else { @ends[other] })
  }

  claim result.is_sound()
  claim result.fits(ids[..count] + [id] + ids[count..])

  end = @cut(ids, count)
  all = range_list(0, max(@starts.size, id + 1))
  Layout {
    starts: all.map(other => if other == id { start } else { @starts[other] }),
    ends: all.map(other => {
      if other == id {
        end
      } else if count > 0 and other == ids[count - 1] {
        start
      } else {
        @ends[other]
      }
    }),
    owners: range_list(0, @size()).map(at => if start <= at < end { id } else { @owners[at] }),
  }
}
