// Why crossing a segment finds what the walk does, in as many jumps.
part of segment

pub spec fn Zoning.is_valid(self) -> Bool { plan.is_level(@spans, @values.column, @direction) }

pub spec fn Zoning.zone(self, code: Int) -> Int {
  walk.zone_of(@spans, @values.column, @direction, facing(@values.ordinal(code), @direction))
}

// The span that a value is in, or is in the gap before.
spec fn Zoning.span(self, code: Int) -> Int { @zone(code) / 2 }

pub spec fn Zoning.is_table(self, table: [Zone]) -> Bool {
  is_table(table, @values, @spans, @direction)
}

pub spec fn is_table(
  table: [Zone],
  values: Dictionary,
  spans: [Span],
  direction: Direction,
) -> Bool {
  table.size == values.listed_count() and every at, zone in table {
    zone == walk.zone_of(
      spans,
      values.column,
      direction,
      facing(values.ordinal(dictionary.first_listed + at), direction),
    )
  }
}

pub spec fn Crossing.zone_at(self, at: Int) -> Int {
  @walk.zone(@first + at, @walk.levels.size - 1)
}

spec fn Crossing.passes_at(self, at: Int) -> Bool { @zone_at(at) % 2 == 1 }

// Whether the leaf's codes are in the zones that the walk has for them.
pub spec fn Crossing.shows<V: Owned>(self, here: Leaf<V>, zoning: Zoning) -> Bool {
  zoning.is_valid()
    and 2 * zoning.spans.size == @walk.last_zone()
    and zoning.column < here.width()
    and @end <= here.size()
    and every slot, coded_key in here.coded_keys {
      zoning.values.knows(coded_key[zoning.column])
        and zoning.zone(coded_key[zoning.column])
          == @zone_at(flipped(slot, here.size(), zoning.direction))
    }
}

spec fn Crossing.is_shown_by(self, lookup: Lookup) -> Bool {
  @end <= lookup.offsets.size and every slot, offset in lookup.offsets {
    offset < lookup.zones.size
      and lookup.zones[offset] == @zone_at(flipped(slot, lookup.offsets.size, lookup.direction))
  }
}

proof fn Crossing.table_shows<V: Owned>(self, here: Leaf<V>, zoning: Zoning, table: [Zone]) {
  require @shows(here, zoning), zoning.is_table(table), zoning.column == here.width() - 1
  claim every slot in 0..here.size() {
    if here.keys is :narrow(stem, offsets) and stem[zoning.column] < dictionary.first_number {
      position = stem[zoning.column] - dictionary.first_listed + offsets[slot]
      position < table.size
        and table[position] == @zone_at(flipped(slot, here.size(), zoning.direction))
    }
  }

  claim if here.size() > 0
      and here.keys is :narrow(stem, _)
      and stem[zoning.column] < dictionary.first_number {
    stem[zoning.column] - dictionary.first_listed < table.size
  }
}

// What's left is a segment, none of which is in an earlier zone than `zone`.
pub spec fn Crossing.is_valid(self) -> Bool {
  @walk.is_valid()
    and @first >= 0
    and @seeks <= 1 + @first + @at
    and 0 < @end
    and @at + @run_left <= @end
    and @first + @end <= @walk.keys.size <= Size.max_items()
    and @walk.is_segment(@first + min(@at, @end - 1), @first + @end)
    and (every at in @at..@end { @zone <= @zone_at(at) })
    and (every at in @at..@at + @run_left { @walk.matches(@first + at) })
    and if @at == @end {
      @zone < @walk.last_zone() and (@zone % 2 == 1 or @zone == @zone_at(@end - 1))
    } else {
      @run_left == 0 or @zone < @walk.last_zone()
    }
}

// Whether the last jump reached the segment's end, and so may go on past it.
pub spec fn Crossing.is_jumping(self) -> Bool { @at == @end and @zone % 2 == 0 }

// The turn that the walk goes on from.
pub spec fn Crossing.turn(self) -> Int {
  opaque

  require @is_valid()
  claim @first + @at <= result <= @walk.keys.size
  claim result == if @is_jumping() { @walk.after(@first + @end - 1) } else { @first + @at }

  if @is_jumping() { @walk.after(@first + @end - 1) } else { @first + @at }
}

pub spec fn Crossing.suits(self, found: Runs) -> Bool {
  @first == first_turn(found.layout, @leaf, found.direction)
    and @end <= leaf_size(found.layout, @leaf) <= 0xffff
    and found.count <= @first + @at
}

pub spec fn Crossing.can_start(self, found: Runs) -> Bool {
  @is_valid() and @suits(found) and @at < @end and @run_left == 0
}

// Whether the runs and the seeks so far, with those to come, are as they were before.
pub spec fn Crossing.follows(self, before: Crossing, found: Runs, found_before: Runs) -> Bool {
  before.is_valid()
    and @is_valid()
    and @leaf == before.leaf
    and @end == before.end
    and @walk == before.walk
    and @first == before.first
    and @at >= before.at
    and @seeks >= before.seeks + Int(@is_jumping())
    and found.is_like(found_before)
    and @suits(found)
    and (@run_left == 0 or not found.are_wanted)
    and @seeks + @walk.jumps_from(@turn()) == before.seeks + @walk.jumps_from(before.turn())
    and found.turns() + @walk.found_from(@turn())
      == found_before.turns() + @walk.found_from(before.turn())
}

pub spec fn Crossing.has_stopped(self) -> Bool {
  @at == @end or @run_left > 0 or @zone == @walk.last_zone()
}

// Where the entries that are in this zone, or an earlier one, end.
spec fn Crossing.zone_end(self, zone: Int) -> Int {
  opaque

  require @is_valid(), @at < @end
  claim @at <= result <= @end
  claim every at in @at..@end {
    @zone_at(@at) <= @zone_at(at) and (at < result) == (@zone_at(at) <= zone)
  }

  @walk.segment_is_in_order(@first + @at, @first + @end)
  range_list(@at, @end).find_where(at => @zone_at(at) > zone).map(n => @at + n) else @end
}
