// A level cuts a column's values into zones, in the order that a scan meets them. Zone 2n is the
// gap before span n, and zone 2n + 1 is that span. The last zone is the gap past every span.
//
// walk.stet checks this code, so it and the claims about its zones do their own arithmetic.

pub type Zone = Size

// Whether the values in this zone pass their level.
pub inline fn passes(zone: Zone) -> Bool { zone % 2 == 1 }

// The position of the span that this zone is, or is the gap before.
pub inline fn span_number(zone: Zone) -> Size { zone / 2 }

// Given the number of spans, this is the last zone.
internal inline fn gap_before(span: Int) -> Zone {
  proved require 0 <= span <= Size.max_items()

  2 * span
}

internal inline fn zone_of_span(span: Int) -> Zone {
  proved require 0 <= span < Size.max_items()

  2 * span + 1
}
