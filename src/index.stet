// Keeps the ids of a map's leaves in order. It knows nothing of keys, so a search is given a test.

part proofs/index

import ./search { first_failing }

// An id is a small number, and a removed one is given out again.
pub type LeafId = Size

// The ids are listed in blocks, none of them empty, for searches, and are linked, for scans.
pub type Index {
  blocks: List<List<LeafId>> = [],
  links: List<Link> = [],
  vacant: List<LeafId> = [],
}
  claim every block in @blocks { block.size > 0 }
  claim joined(@blocks).size + @vacant.size == @links.size
  claim are_linked(joined(@blocks), @links) and are_distinct(joined(@blocks))
  claim are_distinct(@vacant)
    and every id in @vacant { id < @links.size and not joined(@blocks).has(id) }

data Link { previous: LeafId?, next: LeafId? }

// The gap just before `blocks[block][at]`. Only the very start has an `at` of 0.
pub data Gap { block: Size, at: Size }

const max_block_size = 512

pub fn Index.new() -> Index {
  claim result.ids().size == 0 and result.id_count() == 0

  Index {}
}

// The gap after the ids that pass, which have to come first. `count` is how many do.
internal inline fn Index.gap_after(self, count: ProofOnly<Int>, passes: fn(LeafId) -> Bool) -> Gap {
  blocks = first_failing(0, @blocks.size, @blocks_before(count), block => passes(@id_at(block, 0)))
  if blocks == 0 { return @gap_at(0, 0) }
  block = blocks - 1
  at = first_failing(1, @blocks[block].size, @ids_in(block, count), n => passes(@id_at(block, n)))
  @gap_at(block, at)
}

inline fn Index.id_at(self, block: Int, at: Int) -> LeafId {
  proved require 0 <= block < @blocks.size and 0 <= at < @blocks[block].size
  claim @ids().get(start_of(@blocks, block) + at) == result

  @blocks[block][at]
}

inline fn Index.gap_at(self, block: Size, at: Size) -> Gap {
  proved require @is_gap(Gap { block, at })
  claim @is_gap(result)
    and @position(result) == if at == 0 { 0 } else { start_of(@blocks, block) + at }

  Gap { block, at }
}

internal fn Index.before(self, gap: Gap) -> LeafId? {
  proved require @is_gap(gap)
  claim result == @ids().get(@position(gap) - 1)

  if gap.at == 0 { none } else { @blocks[gap.block][gap.at - 1] }
}

internal fn Index.after(self, gap: Gap) -> LeafId? {
  proved require @is_gap(gap)
  claim result == @ids().get(@position(gap))

  if @before(gap) is some(id) { @next(id) } else { @first() }
}

pub fn Index.first(self) -> LeafId? {
  claim result == @ids().first()

  proof if @blocks.size > 0 { blocks_split(@blocks, 0) }
  (try @blocks.first()).first()
}

pub fn Index.last(self) -> LeafId? {
  claim result == @ids().last()

  (try @blocks.last()).last()
}

internal fn Index.next(self, id: LeafId) -> LeafId? {
  proved require @ids().has(id)
  claim every at, each in @ids() {
    if each == id { result == @ids().get(at + 1) }
  }

  @links[id].next
}

internal fn Index.previous(self, id: LeafId) -> LeafId? {
  proved require @ids().has(id)
  claim every at, each in @ids() {
    if each == id { result == @ids().get(at - 1) }
  }

  @links[id].previous
}

// Returns the new id, which is one that was removed or else the next unused number.
internal fn Index.insert(edit self, gap: Gap) -> LeafId {
  spec ids = (old self).ids()
  spec position = (old self).position(gap)

  proved require @is_gap(gap)
  claim @ids() == ids[..position] + [result] + ids[position..] and not ids.has(result)
  claim result <= (old self).id_count() and @id_count() == max((old self).id_count(), result + 1)

  link = Link { previous: @before(gap), next: @after(gap) }
  id = @vacant.pop() else @links.size
  if id == @links.size { @links.push(link) } else { @links[id] = link }
  if link.previous is some(previous) { @links[previous].next = id }
  if link.next is some(next) { @links[next].previous = id }
  insert_id(edit @blocks, gap, id)
  id
}

fn insert_id(edit blocks: List<List<LeafId>>, gap: Gap, id: LeafId) {
  spec ids = joined(old blocks)
  spec position = position_in(old blocks, gap)

  proved require is_gap_in(blocks, gap) and every block in blocks { block.size > 0 }
  claim joined(blocks) == ids[..position] + [id] + ids[position..]
  claim every block in blocks { block.size > 0 }

  if blocks.is_empty() { blocks.push([]) }
  proof blocks_split(blocks, gap.block)
  blocks[gap.block].insert(gap.at, id)
  proof blocks_split(blocks, gap.block)
  prove joined(blocks) == ids[..position] + [id] + ids[position..]
  if blocks[gap.block].size > max_block_size {
    later = blocks[gap.block].split_off(max_block_size / 2)
    blocks.insert(gap.block + 1, later)
    proof blocks_split(blocks, gap.block)
    proof blocks_split(blocks, gap.block + 1)
  }
}

internal fn Index.remove_before(edit self, gap: Gap) {
  spec ids = (old self).ids()
  spec position = (old self).position(gap)

  proved require @is_gap(gap) and position > 0
  claim @ids() == ids[..position - 1] + ids[position..] and @id_count() == (old self).id_count()

  id = remove_id(edit @blocks, gap)
  link = @links[id]
  if link.previous is some(previous) { @links[previous].next = link.next }
  if link.next is some(next) { @links[next].previous = link.previous }
  @vacant.push(id)
}

fn remove_id(edit blocks: List<List<LeafId>>, gap: Gap) -> LeafId {
  spec ids = joined(old blocks)
  spec position = position_in(old blocks, gap)

  proved require is_gap_in(blocks, gap)
    and position > 0
    and every block in blocks { block.size > 0 }
  claim joined(blocks) == ids[..position - 1] + ids[position..] and result == ids[position - 1]
  claim every block in blocks { block.size > 0 }

  proof blocks_split(blocks, gap.block)
  id = blocks[gap.block].remove(gap.at - 1)
  proof blocks_split(blocks, gap.block)
  if blocks[gap.block].is_empty() { blocks.remove(gap.block) }
  id
}

// For claims.

// The ids, in order.
pub spec fn Index.ids(self) -> List<LeafId> { joined(@blocks) }

// Every id that has been given out is below this.
pub spec fn Index.id_count(self) -> Int { @links.size }

pub spec fn Index.is_gap(self, gap: Gap) -> Bool { is_gap_in(@blocks, gap) }

// The number of ids before a gap.
pub spec fn Index.position(self, gap: Gap) -> Int { position_in(@blocks, gap) }
