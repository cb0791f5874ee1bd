// The inner loop of a scan. A segment is the entries of one leaf that agree in every column before
// the last level's, so within it only one column decides what matches and where a jump lands.
part proofs/segment

import ./conditions { Direction }
import ./cursor { first_turn, flipped, slot_of }
import ./dictionary { Code, Dictionary }
import ./index { LeafId }
import ./leaf { Leaf }
import ./plan { Span, facing, in_direction }
import ./runs { Runs, leaf_size }
import ./search { first_failing, gallop }
import ./walk { Walk }
import ./zones { Zone, gap_before, passes, span_number, zone_of_span }

// The last level of a plan, with the column that it tests.
pub data Zoning { column: Size, values: read Dictionary, spans: [Span], direction: Direction }

internal fn Zoning.last_zone(self) -> Zone {
  proved require @is_valid()

  gap_before(@spans.size)
}

// Whether a value is in this zone, which can't be the last, or in an earlier one.
inline fn Zoning.is_within(self, code: Code, zone: Zone) -> Bool {
  proved require @is_valid() and @values.has_given(code) and zone < @last_zone()
  claim result == (@zone(code) <= zone)

  span = @spans[span_number(zone)]
  if passes(zone) {
    in_direction(@values.compare(code, span.end), @direction) <= 0
  } else {
    in_direction(@values.compare(code, span.start), @direction) < 0
  }
}

// The value can't be in a zone before `earliest`.
inline fn Zoning.zone_of(self, code: Code, earliest: Zone) -> Zone {
  proved require @is_valid() and @values.has_given(code) and earliest <= @zone(code)
  claim result == @zone(code)

  answer: ProofOnly<Int> = proof_only(@span(code))
  span =
    gallop(span_number(earliest), @spans.size, answer, at => not @is_within(code, zone_of_span(at)))
  @zone_by(code, span)
}

// The same, for a value that could be anywhere.
internal inline fn Zoning.search(self, code: Code) -> Zone {
  proved require @is_valid() and @values.has_given(code)
  claim result == @zone(code)

  answer: ProofOnly<Int> = proof_only(@span(code))
  span = first_failing(0, @spans.size, answer, at => not @is_within(code, zone_of_span(at)))
  @zone_by(code, span)
}

// The value is in this span, or in the gap before it.
inline fn Zoning.zone_by(self, code: Code, span: Int) -> Zone {
  proved require @is_valid() and @values.has_given(code) and span == @span(code)
  claim result == @zone(code)

  gap = gap_before(span)
  if gap == @last_zone() or @is_within(code, gap) { gap } else { zone_of_span(span) }
}

// The zone of each value that the column's dictionary lists, by its position.
internal fn Zoning.table(self) -> List<Zone> {
  proved require @is_valid()
  claim @is_table(result)

  var zones = List<Zone>()
  zones.reserve_exact(@values.listed_count())
  for at in 0..@values.listed_count() {
    invariant zones.size == at
      and every n, zone in zones { zone == @zone(dictionary.first_listed + n) }

    zones.push(@zone_of(dictionary.listed_code(at), 0))
  }

  zones
}

// A scan's progress through a segment. `at` and `end` count a leaf's entries, as a Cursor does.
pub data Crossing {
  leaf: LeafId,
  at: Size,
  end: Size,
  zone: Zone,  // That of the last entry that was tested.
  seeks: Size,
  run_left: Size = 0,
  walk: ProofOnly<Walk>,
  first: ProofOnly<Int>,  // The turn of the leaf's first entry.
}

// Jumps out of each gap, and adds each run of matches to `found`. It stops at the segment's end, at
// an entry in the last zone, or at a run that isn't wanted, whose size is then `run_left`. `table`
// is the zoning's table, or is empty.
internal inline fn Crossing.cross<V: Owned>(
  edit self,
  here: Leaf<V>,
  zoning: Zoning,
  table: [Zone],
  edit found: Runs,
) {
  proved require @can_start(found)
    and @shows(here, zoning)
    and (table.is_empty() or zoning.is_table(table))
  claim @follows(old self, found, old found) and @has_stopped()

  last_zone = zoning.last_zone()
  if not table.is_empty()
      and here.keys is :narrow(stem, offsets)
      and zoning.column == stem.size - 1
      and dictionary.position_of(stem[zoning.column]) is some(base) {
    proof @table_shows(here, zoning, table)
    zones = table[base..]

    // Each direction gets a loop of its own.
    if zoning.direction == :forward {
      @leap_by_table(Lookup { zones, offsets, direction: :forward }, last_zone, edit found)
    } else {
      @leap_by_table(Lookup { zones, offsets, direction: :backward }, last_zone, edit found)
    }
  } else {
    @leap(here, zoning, edit found)
  }
}

inline fn Crossing.leap<V: Owned>(edit self, here: Leaf<V>, zoning: Zoning, edit found: Runs) {
  proved require @can_start(found) and @shows(here, zoning)
  claim @follows(old self, found, old found) and @has_stopped()

  while @at < @end {
    invariant @follows(old self, found, old found) and @run_left == 0
    decreases @end - @at

    zone = zoning.zone_of(@code_at(here, zoning, @at), @zone)
    if zone == zoning.last_zone() { return @stop_in(zone, found) }
    answer: ProofOnly<Int> = proof_only(@zone_end(zone))
    next = gallop(@at + 1, @end, answer, n => zoning.is_within(@code_at(here, zoning, n), zone))
    if not @pass(zone, next, edit found) { return }
  }
}

inline fn Crossing.code_at<V: Owned>(self, here: Leaf<V>, zoning: Zoning, at: Int) -> Code {
  proved require @shows(here, zoning) and 0 <= at < here.size()
  claim zoning.values.knows(result) and zoning.zone(result) == @zone_at(at)

  here.code(slot_of(at, here.size(), zoning.direction), zoning.column)
}

// The zones of a narrow leaf's entries, by their offsets.
data Lookup { zones: [Zone], offsets: [u16], direction: Direction }

inline fn Crossing.look_up(self, lookup: Lookup, at: Int) -> Zone {
  proved require @is_shown_by(lookup) and 0 <= at < @end
  claim result == @zone_at(at)

  lookup.zones[lookup.offsets[slot_of(at, lookup.offsets.size, lookup.direction)]]
}

inline fn Crossing.leap_by_table(edit self, lookup: Lookup, last_zone: Zone, edit found: Runs) {
  proved require @can_start(found) and @is_shown_by(lookup) and last_zone == @walk.last_zone()
  claim @follows(old self, found, old found) and @has_stopped()

  while @at < @end {
    invariant @follows(old self, found, old found) and @run_left == 0
    decreases @end - @at

    zone = @look_up(lookup, @at)
    if zone == last_zone { return @stop_in(zone, found) }
    next = if passes(zone) { @run_end(lookup) } else { @gap_end(lookup, zone) }
    if not @pass(zone, next, edit found) { return }
  }
}

inline fn Crossing.run_end(self, lookup: Lookup) -> Size {
  proved require @is_shown_by(lookup) and @at < @end and @passes_at(@at)
  claim @at < result <= @end and every at in @at..result { @passes_at(at) }

  var next = @at + 1
  while next < @end and passes(@look_up(lookup, next)) { next += 1 }
  next
}

// A jump looks at this many entries in turn, which is quicker than a binary search if it lands
// there.
const short_jump = 16

inline fn Crossing.gap_end(self, lookup: Lookup, zone: Zone) -> Size {
  proved require @is_valid() and @is_shown_by(lookup) and @at < @end and zone == @zone_at(@at)
  claim result == @zone_end(zone)

  answer: ProofOnly<Int> = proof_only(@zone_end(zone))
  near = min(@at + short_jump, @end)
  var next = @at + 1
  while next < near and @look_up(lookup, next) == zone { next += 1 }

  if next < near {
    next
  } else {
    first_failing(next, @end, answer, n => @look_up(lookup, n) == zone)
  }
}

// Jumps over a gap, or takes a run, that ends at `next`. Returns false if the run isn't wanted.
inline fn Crossing.pass(edit self, zone: Zone, next: Size, edit found: Runs) -> Bool {
  proved require @can_start(found) and zone == @zone_at(@at) and zone < @walk.last_zone()
  proved require if not passes(zone) {
    next == @zone_end(zone)
  } else {
    @at < next <= @end and every at in @at..next { @passes_at(at) }
  }

  claim @follows(old self, found, old found)
  claim if result { @at > old @at and @run_left == 0 } else { @run_left > 0 }

  proof @walk.segment_is_in_order(@first + @at, @first + @end)
  proof if not passes(zone) {
    @walk.gap_takes_one_jump(@first + @at, @first + next)
  } else {
    @walk.run_is_found(@first + @at, @first + next)
  }

  @zone = zone
  if not passes(zone) {
    @seeks += 1
  } else if not found.add(@leaf, @at, next - @at) {
    @run_left = next - @at
    return false
  }

  @at = next
  true
}

inline fn Crossing.stop_in(edit self, last_zone: Zone, found: Runs) {
  proved require @can_start(found) and last_zone == @zone_at(@at) == @walk.last_zone()
  claim @follows(old self, found, found) and @has_stopped()

  @zone = last_zone
}
