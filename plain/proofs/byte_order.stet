// Facts about the order of byte strings.

pub proof fn shared_prefix_is_ignored(prefix: [u8], a: [u8], b: [u8]) {
  claim (prefix + a).less(prefix + b) == a.less(b)
}

pub proof fn prefix_comes_first(prefix: [u8], rest: [u8]) { claim not (prefix + rest).less(prefix) }

// Bytes that don't begin with a prefix are on the same side of everything that does.
pub proof fn prefix_decides(prefix: [u8], rest: [u8], other: [u8]) {
  require not prefix.is_prefix_of(other)
  decreases prefix.size
  claim other.less(prefix + rest) == other.less(prefix)
  claim (prefix + rest).less(other) == prefix.less(other)

  if other.size > 0 and prefix[0] == other[0] { prefix_decides(prefix[1..], rest, other[1..]) }
}
