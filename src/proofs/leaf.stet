// How a leaf's two layouts hold its rows.
part of leaf

spec fn Keys.width(self) -> Int {
  match self {
    :narrow(stem, _) => stem.size
    :wide(width, _) => width
  }
}

spec fn Keys.hold(self, rows: [List<Code>]) -> Bool {
  match self {
    :narrow(stem, offsets) => is_stem(stem) and are_offsets(offsets, stem, rows)
    :wide(_, codes) => codes == joined(rows)
  }
}

spec fn Leaf.is_same_as(self, other: Leaf<V>) -> Bool {
  @rows == other.rows and identical(@values, other.values) and @width() == other.width()
}

spec fn are_of_width(rows: [List<Code>], width: Int) -> Bool {
  every row in rows { row.size == width }
}

// Narrow leaves.

spec fn is_stem(stem: [Code]) -> Bool {
  stem.size > 0 and stem[stem.size - 1].floor_mod(1 << 16) == 0
}

spec fn share_stem(a: [Code], b: [Code]) -> Bool {
  last = a.size - 1
  a.size == b.size > 0
    and (every at in 0..last { a[at] == b[at] })
    and a[last].floor_div(1 << 16) == b[last].floor_div(1 << 16)
}

spec fn are_offsets(offsets: [u16], stem: [Code], rows: [List<Code>]) -> Bool {
  offsets.size == rows.size and every slot, row in rows { is_row(row, stem, offsets[slot]) }
}

spec fn is_row(row: [Code], stem: [Code], offset: Int) -> Bool {
  last = stem.size - 1
  row.size == stem.size > 0
    and row[last] == stem[last] + offset
    and every at in 0..last { row[at] == stem[at] }
}

// Keys of one stem are in the order of their last codes.
proof fn Leaf.last_codes_decide(self, key: [Code], columns: [Dictionary]) {
  spec last = key.size - 1

  require key.size == @width(),
    are_known(key, columns),
    every row in @rows { are_known(row, columns) }

  claim every slot, row in @rows {
    if @keys is :narrow(stem, offsets) and share_stem(stem, key) {
      code = stem[last] + offsets[slot]
      columns[last].knows(code)
        and key_order(row, key, columns)
          == ranks.order_of(columns[last].ordinal(code), columns[last].ordinal(key[last]))
    }
  } by {
    columns[last].codes_are_distinct(row[last], key[last])
    unfold key_order(row, key, columns)
  }
}

// Wide leaves.

spec fn joined(rows: [List<Code>]) -> List<Code> {
  opaque

  rows.flat_map(row => row)
}

proof fn rows_join(a: [List<Code>], b: [List<Code>], c: [List<Code>]) {
  claim joined(a + b + c) == joined(a) + joined(b) + joined(c)
  claim if b.size <= 1 { joined(b) == (b.first() else []) }
}

proof fn rows_cut(rows: [List<Code>], width: Int, slot: Int) {
  require are_of_width(rows, width), 0 <= slot <= rows.size
  claim joined(rows) == joined(rows[..slot]) + joined(rows[slot..])
  claim joined(rows[..slot]).size == slot * width

  joined_size(rows[..slot], width)
}

proof fn joined_size(rows: [List<Code>], width: Int) {
  require are_of_width(rows, width)
  decreases rows.size
  claim joined(rows).size == rows.size * width

  if rows.size > 0 { joined_size(rows[..rows.size - 1], width) }
}

proof fn rows_split(rows: [List<Code>], width: Int, slot: Int) {
  require are_of_width(rows, width), 0 <= slot < rows.size
  claim 0 <= slot * width and slot * width + width <= joined(rows).size
  claim joined(rows)[slot * width..slot * width + width] == rows[slot]

  joined_size(rows[..slot], width)
  rows_join(rows[..slot], [rows[slot]], rows[slot + 1..])
}

pub proof fn Leaf.row_is_held(self, slot: Int) {
  require 0 <= slot < @rows.size
  claim match @keys {
    :narrow(stem, offsets) => is_stem(stem) and is_row(@rows[slot], stem, offsets[slot])
    :wide(width, codes) => 0 <= slot * width
      and slot * width + width <= codes.size
      and codes[slot * width..slot * width + width] == @rows[slot]
  }

  rows_split(@rows, @width(), slot)
}
