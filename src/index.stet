// Keeps the ids of a map's leaves in order. It knows nothing of keys, so a search is given a test.

// An id is a small number, and a removed one is given out again.
pub type LeafId = Size

// The ids are listed in blocks, none of them empty, for searches, and are linked, for scans.
pub type Index {
  blocks: List<List<LeafId>> = [],
  links: List<Link> = [],
  vacant: List<LeafId> = [],
}

data Link { previous: LeafId?, next: LeafId? }

// The place just before `blocks[block][at]`. Only the very start has an `at` of 0.
pub data Gap { block: Size, at: Size }

const max_block_size = 512

pub fn Index.new() -> Index { Index {} }

// The gap after the ids that pass, which have to come first.
pub inline fn Index.gap_after(self, passes: fn(LeafId) -> Bool) -> Gap {
  count = @blocks.partition_point(block => passes(block[0]))
  if count == 0 { return Gap { block: 0, at: 0 } }
  Gap { block: count - 1, at: 1 + @blocks[count - 1][1..].partition_point(id => passes(id)) }
}

pub fn Index.before(self, gap: Gap) -> LeafId? {
  if gap.at == 0 { none } else { @blocks[gap.block][gap.at - 1] }
}

pub fn Index.after(self, gap: Gap) -> LeafId? {
  if @before(gap) is some(id) { @next(id) } else { @first() }
}

pub fn Index.first(self) -> LeafId? { (try @blocks.first()).first() }
pub fn Index.last(self) -> LeafId? { (try @blocks.last()).last() }
pub fn Index.next(self, id: LeafId) -> LeafId? { @links[id].next }
pub fn Index.previous(self, id: LeafId) -> LeafId? { @links[id].previous }

// Returns the new id, which is one that was removed or else the next unused number.
pub fn Index.insert(edit self, gap: Gap) -> LeafId {
  link = Link { previous: @before(gap), next: @after(gap) }
  id = @vacant.pop() else @links.size
  if id == @links.size { @links.push(link) } else { @links[id] = link }
  if link.previous is some(previous) { @links[previous].next = id }
  if link.next is some(next) { @links[next].previous = id }

  if @blocks.is_empty() { @blocks.push([]) }
  @blocks[gap.block].insert(gap.at, id)
  if @blocks[gap.block].size > max_block_size {
    later = @blocks[gap.block].split_off(max_block_size / 2)
    @blocks.insert(gap.block + 1, later)
  }

  id
}

pub fn Index.remove_before(edit self, gap: Gap) {
  id = @blocks[gap.block].remove(gap.at - 1)
  if @blocks[gap.block].is_empty() { @blocks.remove(gap.block) }

  link = @links[id]
  if link.previous is some(previous) { @links[previous].next = link.next }
  if link.next is some(next) { @links[next].previous = link.previous }
  @vacant.push(id)
}

pub spec fn Index.ids(self) -> List<LeafId> { @blocks.flatten() }

// Each id is either listed once or vacant, and the links follow the blocks.
pub spec fn Index.is_valid(self, id_count: Size) -> Bool {
  ids = @ids()
  @links.size == id_count
    and (ids + @vacant).sorted() == range_list(0, id_count)
    and (every block in @blocks { block.size > 0 })
    and every at, id in ids {
      @previous(id) == ids.get(at - 1) and @next(id) == ids.get(at + 1)
    }
}
