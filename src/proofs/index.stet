// The blocks, seen as one list of ids.
part of index

spec fn joined(blocks: [List<LeafId>]) -> List<LeafId> {
  opaque

  claim every block in blocks {
    every id in block { result.has(id) }
  }

  blocks.flat_map(block => block)
}

spec fn is_gap_in(blocks: [List<LeafId>], gap: Gap) -> Bool {
  if gap.at == 0 {
    gap.block == 0
  } else {
    gap.block < blocks.size and gap.at <= blocks[gap.block].size
  }
}

spec fn position_in(blocks: [List<LeafId>], gap: Gap) -> Int {
  opaque

  claim 0 <= result <= joined(blocks).size

  if gap.at == 0 or not is_gap_in(blocks, gap) { return 0 }
  blocks_split(blocks, gap.block)
  joined(blocks[..gap.block]).size + gap.at
}

proof fn blocks_split(blocks: [List<LeafId>], at: Int) {
  require 0 <= at < blocks.size
  claim joined(blocks) == joined(blocks[..at]) + blocks[at] + joined(blocks[at + 1..])
  claim joined(blocks[..at + 1]) == joined(blocks[..at]) + blocks[at]
}

spec fn are_linked(ids: [LeafId], links: [Link]) -> Bool {
  every at, id in ids {
    id < links.size and links[id].previous == ids.get(at - 1) and links[id].next == ids.get(at + 1)
  }
}

pub spec fn are_distinct(ids: [LeafId]) -> Bool {
  every j in 0..ids.size {
    every i in 0..j { ids[i] != ids[j] }
  }
}

// The number of ids before a block.
spec fn start_of(blocks: [List<LeafId>], block: Int) -> Int {
  if 0 <= block <= blocks.size { joined(blocks[..block]).size } else { 0 }
}

// What the two searches for a gap will find. The first is for the blocks that begin before it.

inline fn Index.blocks_before(self, count: ProofOnly<Int>) -> ProofOnly<Int> {
  proved require 0 <= count <= @ids().size
  claim 0 <= result <= @blocks.size
  claim every block in 0..@blocks.size { (block < result) == (start_of(@blocks, block) < count) }
  claim if result == 0 {
    count == 0
  } else {
    count <= start_of(@blocks, result - 1) + @blocks[result - 1].size
  }

  spec found = range_list(0, @blocks.size).find_where(block => start_of(@blocks, block) >= count)
    else @blocks.size

  proof_only(found)
}

inline fn Index.ids_in(self, block: Int, count: ProofOnly<Int>) -> ProofOnly<Int> {
  proved require 0 <= start_of(@blocks, block) < count
  claim result == count - start_of(@blocks, block)

  proof_only(count - start_of(@blocks, block))
}
