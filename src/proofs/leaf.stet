// How a leaf's two layouts hold its coded keys.
part of leaf

spec fn Keys.width(self) -> Int {
  match self {
    :narrow(stem, _) => stem.size
    :wide(width, _) => width
  }
}

spec fn Keys.hold(self, coded_keys: [List<Code>]) -> Bool {
  match self {
    :narrow(stem, offsets) => is_stem(stem) and are_offsets(offsets, stem, coded_keys)
    :wide(_, codes) => codes == joined(coded_keys)
  }
}

spec fn Leaf.is_same_as(self, other: Leaf<V>) -> Bool {
  @coded_keys == other.coded_keys and identical(@values, other.values) and @width() == other.width()
}

spec fn are_of_width(coded_keys: [List<Code>], width: Int) -> Bool {
  every coded_key in coded_keys { coded_key.size == width }
}

// Narrow leaves.

spec fn is_stem(stem: [Code]) -> Bool {
  stem.size > 0 and stem[stem.size - 1].floor_mod(1 << 16) == 0
}

spec fn share_stem(a: [Code], b: [Code]) -> Bool {
  last = a.size - 1
  a.size == b.size > 0
    and (every at in 0..last { a[at] == b[at] })
    and a[last].floor_div(1 << 16) == b[last].floor_div(1 << 16)
}

spec fn are_offsets(offsets: [u16], stem: [Code], coded_keys: [List<Code>]) -> Bool {
  offsets.size == coded_keys.size
    and every slot, coded_key in coded_keys { is_made_of(coded_key, stem, offsets[slot]) }
}

spec fn is_made_of(coded_key: [Code], stem: [Code], offset: Int) -> Bool {
  last = stem.size - 1
  coded_key.size == stem.size > 0
    and coded_key[last] == stem[last] + offset
    and every at in 0..last { coded_key[at] == stem[at] }
}

// Keys of one stem are in the order of their last codes.
proof fn Leaf.last_codes_decide(self, key: [Code], columns: [Dictionary]) {
  spec last = key.size - 1

  require key.size == @width(),
    are_known(key, columns),
    every coded_key in @coded_keys { are_known(coded_key, columns) }

  claim every slot, coded_key in @coded_keys {
    if @keys is :narrow(stem, offsets) and share_stem(stem, key) {
      code = stem[last] + offsets[slot]
      columns[last].knows(code)
        and key_order(coded_key, key, columns)
          == ranks.order_of(columns[last].ordinal(code), columns[last].ordinal(key[last]))
    }
  } by {
    columns[last].codes_are_distinct(coded_key[last], key[last])
    unfold key_order(coded_key, key, columns)
  }
}

// Wide leaves.

spec fn joined(coded_keys: [List<Code>]) -> List<Code> {
  opaque

  coded_keys.flat_map(coded_key => coded_key)
}

proof fn codes_join(a: [List<Code>], b: [List<Code>], c: [List<Code>]) {
  claim joined(a + b + c) == joined(a) + joined(b) + joined(c)
  claim if b.size <= 1 { joined(b) == (b.first() else []) }
}

proof fn codes_cut(coded_keys: [List<Code>], width: Int, slot: Int) {
  require are_of_width(coded_keys, width), 0 <= slot <= coded_keys.size
  claim joined(coded_keys) == joined(coded_keys[..slot]) + joined(coded_keys[slot..])
  claim joined(coded_keys[..slot]).size == slot * width

  joined_size(coded_keys[..slot], width)
}

proof fn joined_size(coded_keys: [List<Code>], width: Int) {
  require are_of_width(coded_keys, width)
  decreases coded_keys.size
  claim joined(coded_keys).size == coded_keys.size * width

  if coded_keys.size > 0 { joined_size(coded_keys[..coded_keys.size - 1], width) }
}

proof fn codes_split(coded_keys: [List<Code>], width: Int, slot: Int) {
  require are_of_width(coded_keys, width), 0 <= slot < coded_keys.size
  claim 0 <= slot * width and slot * width + width <= joined(coded_keys).size
  claim joined(coded_keys)[slot * width..slot * width + width] == coded_keys[slot]

  joined_size(coded_keys[..slot], width)
  codes_join(coded_keys[..slot], [coded_keys[slot]], coded_keys[slot + 1..])
}

pub proof fn Leaf.key_is_held(self, slot: Int) {
  require 0 <= slot < @coded_keys.size
  claim match @keys {
    :narrow(stem, offsets) => is_stem(stem) and is_made_of(@coded_keys[slot], stem, offsets[slot])
    :wide(width, codes) => 0 <= slot * width
      and slot * width + width <= codes.size
      and codes[slot * width..slot * width + width] == @coded_keys[slot]
  }

  codes_split(@coded_keys, @width(), slot)
}
