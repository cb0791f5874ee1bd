// Sets of byte strings, kept as lists of spans that are in order and don't overlap.

// The byte strings from `low` up to, but not including, `high`.
pub data Span { low: List<u8>, high: List<u8> }

// The set of one span, which is empty unless `low` is below `high`.
pub fn between(low: [u8], high: [u8]) -> List<Span> {
  claim is_ordered(result)
  claim every span in result { span.low == low and span.high == high }
  claim every bytes: List<u8> {
    covers(result, bytes) == (not bytes.less(low) and bytes.less(high))
  }

  if low < high { [Span { low, high }] } else { [] }
}

pub fn intersect(a: [Span], b: [Span]) -> List<Span> {
  proved require is_ordered(a) and is_ordered(b)
  claim is_ordered(result)
  claim every span in result { has_ends_of(span, a, b) }
  claim every bytes: List<u8> {
    covers(result, bytes) == (covers(a, bytes) and covers(b, bytes))
  }

  var both = List<Span>(), i: Size = 0, j: Size = 0
  while i < a.size and j < b.size {
    invariant every span in both {
      (every k in i..a.size { not a[k].low.less(span.high) })
        or every k in j..b.size { not b[k].low.less(span.high) }
    }

    invariant every bytes: List<u8> {
      (covers(a, bytes) and covers(b, bytes))
        == (covers(both, bytes) or (covers(a[i..], bytes) and covers(b[j..], bytes)))
    }

    low = if a[i].low < b[j].low { b[j].low } else { a[i].low }
    high = if a[i].high < b[j].high { a[i].high } else { b[j].high }
    if low < high { both.push(Span { low, high }) }
    if a[i].high < b[j].high { i += 1 } else { j += 1 }
  }

  both
}

// The number of spans that lie wholly below `bytes`.
pub fn count_below(spans: [Span], bytes: [u8]) -> Size {
  proved require is_ordered(spans)
  claim are_below(spans, result, bytes)

  spans.partition_point(span => span.high <= bytes)
}

pub spec fn Span.has(self, bytes: [u8]) -> Bool { not bytes.less(@low) and bytes.less(@high) }

pub spec fn covers(spans: [Span], bytes: [u8]) -> Bool {
  any span in spans { span.has(bytes) }
}

// No span is empty, and each ends before the next begins.
pub spec fn is_ordered(spans: [Span]) -> Bool {
  (every span in spans { span.low.less(span.high) }) and every j in 0..spans.size {
    every i in 0..j { not spans[j].low.less(spans[i].high) }
  }
}

// Whether exactly the first `count` spans lie wholly below the bytes.
pub spec fn are_below(spans: [Span], count: Int, bytes: [u8]) -> Bool {
  0 <= count <= spans.size and every at, span in spans { (at < count) == not bytes.less(span.high) }
}

// Whether each end of a span is an end of a span in one of two lists.
pub spec fn has_ends_of(span: Span, a: [Span], b: [Span]) -> Bool {
  ((any each in a { each.low == span.low }) or any each in b { each.low == span.low })
    and ((any each in a { each.high == span.high }) or any each in b { each.high == span.high })
}

pub proof fn covered_bytes_are_between_ends(spans: [Span], bytes: [u8]) {
  require is_ordered(spans), covers(spans, bytes)
  claim spans.size > 0 and not bytes.less(spans[0].low) and bytes.less(spans[spans.size - 1].high)
}
