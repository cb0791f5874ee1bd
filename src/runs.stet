// The runs that a query has found. A run is a stretch of one leaf's entries that all match.
import ./conditions { Direction }
import ./cursor { first_turn }
import ./index { LeafId }
import ./layout { Layout }

// `at` counts the entries of the leaf that a scan meets before the run.
pub data Run { leaf: LeafId, at: u16, size: u16 }

// A matcher that's read a row at a time doesn't want its runs, and stops at each one.
pub type Runs {
  pub readonly are_wanted: Bool,
  pub readonly list: List<Run> = [],
  pub readonly count: Size = 0,  // The entries in all of them.
  pub readonly layout: ProofOnly<Layout>,
  pub readonly direction: ProofOnly<Direction>,
}
  claim @count == turns_of(@list, @layout, @direction).size and (@are_wanted or @count == 0)
  claim every run in @list {
    0 < run.size and run.at + run.size <= leaf_size(@layout, run.leaf)
  }

pub inline fn Runs.new(
  are_wanted: Bool,
  layout: ProofOnly<Layout>,
  direction: ProofOnly<Direction>,
) -> Runs {
  claim result.are_wanted == are_wanted
    and result.layout == layout
    and result.direction == direction
  claim result.turns().size == 0

  Runs { are_wanted, layout, direction }
}

// Returns false if runs aren't wanted.
internal inline fn Runs.add(edit self, id: LeafId, at: Size, size: Size) -> Bool {
  spec start = first_turn(old @layout, id, old @direction) + at

  proved require size > 0
    and at + size <= leaf_size(@layout, id) <= 0xffff
    and @count + size <= 1 << 56
  claim result == @are_wanted
  claim @turns() == (old self).turns() + if result { range_list(start, start + size) } else { [] }

  if not @are_wanted { return false }
  @list.push(Run { leaf: id, at: u16(at), size: u16(size) })
  @count += size
  true
}

// For claims.

// The turn of each entry in the runs.
pub spec fn Runs.turns(self) -> List<Int> { turns_of(@list, @layout, @direction) }

pub spec fn turns_of(runs: [Run], layout: Layout, direction: Direction) -> List<Int> {
  opaque

  runs.flat_map(run => run.turns(layout, direction))
}

pub spec fn Run.turns(self, layout: Layout, direction: Direction) -> List<Int> {
  start = first_turn(layout, @leaf, direction) + @at
  range_list(start, start + @size)
}

pub spec fn leaf_size(layout: Layout, id: LeafId) -> Int {
  if id < min(layout.starts.size, layout.ends.size) {
    layout.ends[id] - layout.starts[id]
  } else {
    0
  }
}

pub spec fn Runs.is_like(self, other: Runs) -> Bool {
  @are_wanted == other.are_wanted and @layout == other.layout and @direction == other.direction
}
