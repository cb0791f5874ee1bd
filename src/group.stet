// The inner loop of a scan. A group is the entries of one leaf that agree in every column before
// the last level's, so within it only one column decides what matches and where a jump lands.
import ./conditions { Direction }
import ./cursor { slot_of }
import ./dictionary { Code, Dictionary }
import ./leaf { Leaf }
import ./plan { Span, in_direction }
import ./search { first_failing, gallop }

// A level cuts a column's values into zones. Zone 2n is the gap before span n, and zone 2n + 1 is
// that span. So a value passes if its zone is odd, and the last zone is past every span.
pub type Zone = Size

// The last level of a plan, with the column that it tests.
pub data Zoning { column: Size, values: read Dictionary, spans: [Span], direction: Direction }

pub fn Zoning.last_zone(self) -> Zone { 2 * @spans.size }

// Whether a value is in this zone, which can't be the last, or in an earlier one.
inline fn Zoning.is_within(self, code: Code, zone: Zone) -> Bool {
  span = @spans[zone / 2]
  if zone % 2 == 0 {
    in_direction(@values.compare(code, span.start), @direction) < 0
  } else {
    in_direction(@values.compare(code, span.end), @direction) <= 0
  }
}

// The value can't be in a zone before `earliest`.
inline fn Zoning.zone_of(self, code: Code, earliest: Zone) -> Zone {
  gap = 2 * gallop(
    earliest / 2,
    @spans.size,
    proof_only(earliest / 2),
    span => not @is_within(code, 2 * span + 1),
  )
  if gap == @last_zone() or @is_within(code, gap) { gap } else { gap + 1 }
}

// The zone of each value that the column's dictionary lists, by its position.
pub fn Zoning.table(self) -> List<Zone> {
  List.filled_by(@values.listed_count(), at => @zone_of(dictionary.listed_code(at), 0))
}

// A scan's progress through a group. `at` and `end` count a leaf's entries, as a Cursor does.
pub data Crossing {
  at: Size,
  end: Size,
  zone: Zone,  // That of the last entry that was tested.
  seeks: Size = 0,
  run_left: Size = 0,
}

// Jumps out of each gap, and passes the start and size of each run of matches to `take_run`. It
// stops at the group's end, at an entry in the last zone, or at a run that isn't taken, whose size
// is then `run_left`. `table` is the zoning's table, or is empty.
pub inline fn Crossing.cross<V: Owned>(
  edit self,
  here: Leaf<V>,
  zoning: Zoning,
  table: [Zone],
  take_run: fn(Size, Size) -> Bool,
) {
  (size, end, last_zone) = (here.size(), @end, zoning.last_zone())
  if not table.is_empty()
      and here.keys is :narrow(stem, offsets)
      and zoning.column == stem.size - 1
      and dictionary.position_of(stem[zoning.column]) is some(base) {
    zones = table[base..]
    if zoning.direction == :forward {
      @leap_by_table(last_zone, at => zones[offsets[at]], take_run)
    } else {
      @leap_by_table(last_zone, at => zones[offsets[size - 1 - at]], take_run)
    }
  } else {
    @leap(
      last_zone,
      (at, earliest) => zoning.zone_of(code_at(here, zoning, at), earliest),
      (at, zone) => gallop(
        at + 1,
        end,
        unproved(),
        n => zoning.is_within(code_at(here, zoning, n), zone),
      ),
      take_run,
    )
  }
}

// A placeholder for a search's answer, until this module is proved.
fn unproved() -> ProofOnly<Int> { proof_only(0) }

inline fn code_at<V: Owned>(here: Leaf<V>, zoning: Zoning, at: Int) -> Code {
  here.code(slot_of(at, here.size(), zoning.direction), zoning.column)
}

// `next_from` returns where the run or the gap that an entry is in ends.
inline fn Crossing.leap(
  edit self,
  last_zone: Zone,
  zone_at: readonly fn(Size, Zone) -> Zone,
  next_from: readonly fn(Size, Zone) -> Size,
  take_run: fn(Size, Size) -> Bool,
) {
  while @at < @end {
    @zone = zone_at(@at, @zone)
    if @zone == last_zone { return }
    next = next_from(@at, @zone)
    if @zone % 2 == 0 {
      @seeks += 1
    } else if not take_run(@at, next - @at) {
      @run_left = next - @at
      return
    }

    @at = next
  }
}

// A jump looks at this many entries in turn, which is quicker than a binary search if it lands
// there.
const short_jump = 16

inline fn Crossing.leap_by_table(
  edit self,
  last_zone: Zone,
  zone_at: readonly fn(Int) -> Zone,
  take_run: fn(Size, Size) -> Bool,
) {
  end = @end
  @leap(
    last_zone,
    (at, _) => zone_at(at),
    (at, zone) => {
      var next = at + 1
      if zone % 2 == 1 {
        while next < end and zone_at(next) % 2 == 1 { next += 1 }
        return next
      }

      near = min(at + short_jump, end)
      while next < near and zone_at(next) == zone { next += 1 }
      if next < near {
        next
      } else {
        first_failing(next, end, unproved(), n => zone_at(n) == zone)
      }
    },
    take_run,
  )
}
