// Sets of byte strings, kept as lists of spans that are in order and don't overlap.

// The byte strings from `low` up to, but not including, `high`.
pub data Span { low: List<u8>, high: List<u8> }

// The set of one span, which is empty unless `low` is below `high`.
pub fn between(low: [u8], high: [u8]) -> List<Span> {
  if low < high { [Span { low, high }] } else { [] }
}

pub fn intersect(a: [Span], b: [Span]) -> List<Span> {
  var both = List<Span>(), i: Size = 0, j: Size = 0
  while i < a.size and j < b.size {
    low = if a[i].low < b[j].low { b[j].low } else { a[i].low }
    high = if a[i].high < b[j].high { a[i].high } else { b[j].high }
    if low < high { both.push(Span { low, high }) }
    if a[i].high < b[j].high { i += 1 } else { j += 1 }
  }

  both
}

// The number of spans that lie wholly below `bytes`.
pub fn count_below(spans: [Span], bytes: [u8]) -> Size {
  spans.partition_point(span => span.high <= bytes)
}
