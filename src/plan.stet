// Checks a query, and puts its conditions in the form that a scan tests keys against.
part proofs/plan

import ./columns { Column, Value }
import ./conditions { Condition, Direction, Test }
import ./options { Grouping, Groups }
import ./problems { Problem }
import ./ranks { Point }

// A query that has been checked and planned for some columns. Every scan begins from one.
pub type Plan {
  pub readonly direction: Direction,
  pub readonly grouping: Grouping?,

  // None if nothing can match. They're frozen so that many scans can keep the same ones.
  pub readonly levels: Frozen<List<Level>>?,

  // For proofs: what the plan was made from.
  pub readonly columns: ProofOnly<List<Column>>,
  pub readonly wanted: ProofOnly<List<Condition>>,
  pub readonly groups: ProofOnly<Groups?>,
}
  claim columns.have_distinct_names(@columns)
    and conditions.all_fit(@columns, @wanted)
    and options.groups_fit(@columns, @groups)
  claim @grouping == options.grouping_of(@columns, @groups)
  claim levels(@columns, @wanted, @direction, @grouping) returns _
    and @levels?.value == levels(@columns, @wanted, @direction, @grouping)

// The place is no part of the plan. It's checked here so that a call that's refused doesn't pay for
// sorting a long list.
internal inline fn Plan.new(
  key_columns: [Column],
  wanted: [Condition],
  direction: Direction,
  groups: Groups?,
  after: [Value]? = none,
) -> Plan fails Problem {
  proved require columns.have_distinct_names(key_columns)
  claim if succeeds { result.is_for(key_columns, wanted, direction, groups) }

  conditions.check_conditions(key_columns, wanted)
  grouping = options.check_groups(key_columns, groups)
  options.check_place(key_columns, after)
  Plan {
    direction,
    grouping,
    levels: if levels(key_columns, wanted, direction, grouping) is some(all) {
      Frozen.of(all)
    } else {
      none
    },
    columns: proof_only(key_columns),
    wanted: proof_only(wanted),
    groups: proof_only(groups),
  }
}

// Hands the levels to a scan.
internal inline fn Plan.into_levels(take self) -> Frozen<List<Level>>? { take @levels }

// The values from `start` to `end`, with both included. An end that excludes a value is a point
// beside it.
pub data Span { start: Point, end: Point }

// The spans that a column's value has to be in. There's at least one, and they don't overlap. They
// and their ends are in the order that the scan meets them.
pub type Level = List<Span>

// Returns a level for each column, up to the last one that has a condition or is grouped by.
// Returns none if some column's conditions rule out every value.
internal fn levels(
  key_columns: [Column],
  wanted: [Condition],
  direction: Direction,
  grouping: Grouping? = none,
) -> List<Level>? {
  proved require columns.have_distinct_names(key_columns)
    and conditions.all_fit(key_columns, wanted)
    and depth_of(grouping) <= key_columns.size
  claim if result is some(all) {
    are_levels(all, key_columns, direction) and all.size >= depth_of(grouping)
  }

  claim every key: List<Value> {
    if columns.fits(key_columns, key) {
      conditions.key_passes(key_columns, wanted, key)
        == (result is some(all) and allow(all, key_columns, direction, key))
    }
  }

  last = key_columns.find_last_where(column => wanted.any(each => each.column == column.name))
  var all = List<Level>()
  for at, column in key_columns[..max((last else -1) + 1, depth_of(grouping))] {
    invariant all.size == at and are_levels(all, key_columns, direction)
    invariant every n in 0..at { stands_for(all[n], key_columns[n], direction, wanted) }

    all.push(try level_of(column, wanted, direction))
  }

  all
}

inline fn depth_of(grouping: Grouping?) -> Size { grouping?.depth else 0 }

// Returns none if the column's conditions rule out every value.
internal inline fn level_of(column: Column, wanted: [Condition], direction: Direction) -> Level? {
  proved require every condition in wanted {
    if condition.column == column.name { condition.test.fits(column) }
  }

  claim if result is some(spans) { is_level(spans, column, direction) }
  claim stands_for(result else [], column, direction, wanted)

  spans = column_spans(column, wanted)
  if spans.is_empty() { return none }
  if direction == :forward { spans } else { turned(spans, proof_only(column), proof_only(wanted)) }
}

// The same spans, for a scan that goes backward.
fn turned(
  take spans: List<Span>,
  column: ProofOnly<Column>,
  wanted: ProofOnly<List<Condition>>,
) -> List<Span> {
  proved require is_level(spans, column, :forward) and stands_for(spans, column, :forward, wanted)
  claim is_level(result, column, :backward) and stands_for(result, column, :backward, wanted)

  var back = spans
  back.reverse()
  for at in 0..back.size {
    edit span = back[at]
    swap(edit span.start, edit span.end)
  }

  prove every n, span in old spans {
    back[back.size - 1 - n] == Span { start: span.end, end: span.start }
  }

  back
}

fn column_spans(column: Column, wanted: [Condition]) -> List<Span> {
  proved require every condition in wanted {
    if condition.column == column.name { condition.test.fits(column) }
  }

  claim result.is_empty() or is_level(result, column, :forward)
  claim stands_for(result, column, :forward, wanted)

  var allowed = all_spans(column)
  for condition in wanted {
    if condition.column == column.name {
      allowed = intersect(allowed, test_spans(column, condition.test), column)
    }
  }

  allowed
}

// Every value that a column can hold. The spans end at its first and last values, where it has
// them, so that a jump can aim for the first, and a scan knows that nothing follows the last.
fn all_spans(column: Column) -> List<Span> {
  claim are_in_order(result, column, :forward)
  claim every value: Value {
    if column.can_hold(value) { covers(result, column, :forward, value) }
  }

  (present, missing) = (present_span(column), span_of(Point.at(column, :missing)))
  if column.missing == :first { [missing, present] } else { [present, missing] }
}

fn present_span(column: Column) -> Span {
  claim are_in_order([result], column, :forward)
  claim every value: Value {
    if column.can_hold(value) {
      result.has(column, :forward, value) == (value is not :missing)
    }
  }

  if column.kind == :text {
    return range_span(column, :text(""), :above, is_included: true)
  }

  least = Point.at(column, :int(Int.min_value()))
  greatest = Point.at(column, :int(Int.max_value()))
  if column.order == :ascending {
    Span { start: least, end: greatest }
  } else {
    Span { start: greatest, end: least }
  }
}

fn test_spans(column: Column, test: Test) -> List<Span> {
  proved require test.fits(column)
  claim are_in_order(result, column, :forward)
  claim every value: Value {
    if column.can_hold(value) {
      covers(result, column, :forward, value) == test.passes(value)
    }
  } by {
    if test is :equals(wanted) { ranks.values_have_their_ordinals(column, value, wanted) }
  }

  match test {
    :equals(value) => [span_of(Point.at(column, value))]
    :one_of(values) => list_spans(column, values)
    :between(low, high) => intersect(
      [range_span(column, low, :above, is_included: true)],
      [range_span(column, high, :below, is_included: true)],
      column,
    )
    // A jump can aim for an end that's included, so "over 3" becomes "at least 4".
    :greater_than(:int(n)) if n < Int.max_value() => [
      range_span(column, :int(n + 1), :above, is_included: true),
    ]
    :less_than(:int(n)) if n > Int.min_value() => [
      range_span(column, :int(n - 1), :below, is_included: true),
    ]
    :at_least(bound) => [range_span(column, bound, :above, is_included: true)]
    :greater_than(bound) => [range_span(column, bound, :above, is_included: false)]
    :at_most(bound) => [range_span(column, bound, :below, is_included: true)]
    :less_than(bound) => [range_span(column, bound, :below, is_included: false)]
    :is_present => [present_span(column)]
  }
}

pub fn span_of(point: Point) -> Span { Span { start: point, end: point } }

fn list_spans(column: Column, values: [Value]) -> List<Span> {
  proved require every value in values { column.can_hold(value) }
  claim are_in_order(result, column, :forward)
  claim every value: Value {
    if column.can_hold(value) { covers(result, column, :forward, value) == values.has(value) }
  }

  distinct_points(column, values).map(point => span_of(point))
}

// The points of the values, in order.
fn distinct_points(column: Column, values: [Value]) -> List<Point> {
  proved require every value in values { column.can_hold(value) }
  claim every point in result { point.fits(column) }
  claim every j in 0..result.size {
    every i in 0..j {
      result[i].ordinal(column.order) < result[j].ordinal(column.order)
    }
  }

  claim every value: Value {
    if column.can_hold(value) {
      values.has(value)
        == any point in result { point.ordinal(column.order) == ranks.ordinal(column, value) }
    }
  }

  var points = values.map(value => Point.at(column, value))
  prove every point in points { point.fits(column) }
  points.sort_with((a, b) => a.compare(b, column) < 0)
  spec sorted = points
  prove every point in points { point.fits(column) }
  prove every j in 0..points.size {
    every i in 0..j {
      points[i].ordinal(column.order) <= points[j].ordinal(column.order)
    }
  }

  points.dedup()
  proof repeats_are_dropped(sorted, column)
  prove every value: Value {
    if column.can_hold(value) {
      values.has(value)
        == any point in sorted { point.ordinal(column.order) == ranks.ordinal(column, value) }
    }
  } by {
    prove every other in values {
      (other == value) == (ranks.ordinal(column, other) == ranks.ordinal(column, value))
    } by {
      ranks.values_have_their_ordinals(column, other, value)
    }
  }

  prove every point in sorted { points.has(point) }
  points
}

type Side = above | below

// The values that are present, and on one side of `bound`.
fn range_span(column: Column, bound: Value, side: Side, is_included: Bool) -> Span {
  proved require conditions.can_bound(column, bound)
  claim are_in_order([result], column, :forward) by {
    // The prover can do without this, but then takes most of a minute.
    ranks.points_have_their_ordinals(column, result.start, result.end)
  }

  claim every value: Value {
    if column.can_hold(value) {
      result.has(column, :forward, value)
        == if value == bound {
          is_included
        } else if side == :above {
          columns.is_less(bound, value)
        } else {
          columns.is_less(value, bound)
        }
    }
  } by {
    ranks.values_have_their_ordinals(column, value, bound)
  }

  inward = if is_included { 0 } else { 1 }
  if (side == :above) == (column.order == :ascending) {
    Span { start: Point.beside(column, bound, inward), end: Point.outside_present(1) }
  } else {
    Span { start: Point.outside_present(-1), end: Point.beside(column, bound, -inward) }
  }
}

fn intersect(a: [Span], b: [Span], column: Column) -> List<Span> {
  proved require are_in_order(a, column, :forward) and are_in_order(b, column, :forward)
  claim are_in_order(result, column, :forward)
  claim every value: Value {
    covers(result, column, :forward, value)
      == (covers(a, column, :forward, value) and covers(b, column, :forward, value))
  }

  var both = List<Span>(), i: Size = 0, j: Size = 0
  while i < a.size and j < b.size {
    invariant every span in both {
      (every k in i..a.size { span.high(column, :forward) < a[k].low(column, :forward) })
        or every k in j..b.size { span.high(column, :forward) < b[k].low(column, :forward) }
    }

    invariant every value: Value {
      (covers(a, column, :forward, value) and covers(b, column, :forward, value))
        == (covers(both, column, :forward, value)
          or (covers(a[i..], column, :forward, value) and covers(b[j..], column, :forward, value)))
    }

    a_ends_first = a[i].end.compare(b[j].end, column) < 0
    start = if a[i].start.compare(b[j].start, column) < 0 { b[j].start } else { a[i].start }
    end = if a_ends_first { a[i].end } else { b[j].end }
    if start.compare(end, column) <= 0 { both.push(Span { start, end }) }
    if a_ends_first { i += 1 } else { j += 1 }
  }

  both
}

// Turns the result of a comparison in key order into one in the order of the scan.
internal inline fn in_direction(order: Int, direction: Direction) -> Int {
  proved require order > Int.min_value()

  if direction == :forward { order } else { -order }
}

// What a plan means, for claims. A value's spot is its ordinal, negated in a backward scan, so that
// a scan always meets lower spots first.

pub spec fn Plan.is_for(
  self,
  key_columns: [Column],
  wanted: [Condition],
  direction: Direction,
  groups: Groups?,
) -> Bool {
  @columns == key_columns and @wanted == wanted and @direction == direction and @groups == groups
}

pub spec fn facing(ordinal: Int, direction: Direction) -> Int {
  if direction == :forward { ordinal } else { -ordinal }
}

pub spec fn spot(column: Column, direction: Direction, value: Value) -> Int {
  facing(ranks.ordinal(column, value), direction)
}

pub spec fn Span.low(self, column: Column, direction: Direction) -> Int {
  facing(@start.ordinal(column.order), direction)
}

pub spec fn Span.high(self, column: Column, direction: Direction) -> Int {
  facing(@end.ordinal(column.order), direction)
}

pub spec fn Span.has(self, column: Column, direction: Direction, value: Value) -> Bool {
  @low(column, direction) <= spot(column, direction, value) <= @high(column, direction)
}

pub spec fn covers(spans: [Span], column: Column, direction: Direction, value: Value) -> Bool {
  any span in spans { span.has(column, direction, value) }
}

// Whether a key's value is in a span at every level.
pub spec fn allow(all: [Level], key_columns: [Column], direction: Direction, key: [Value]) -> Bool {
  all.size <= min(key_columns.size, key.size)
    and every at, level in all { covers(level, key_columns[at], direction, key[at]) }
}

pub spec fn are_levels(all: [Level], key_columns: [Column], direction: Direction) -> Bool {
  all.size <= key_columns.size
    and every at, level in all { is_level(level, key_columns[at], direction) }
}

pub spec fn is_level(spans: [Span], column: Column, direction: Direction) -> Bool {
  0 < spans.size <= 1 << 48 and are_in_order(spans, column, direction)
}

pub spec fn are_in_order(spans: [Span], column: Column, direction: Direction) -> Bool {
  (every span in spans {
    span.start.fits(column)
      and span.end.fits(column)
      and span.low(column, direction) <= span.high(column, direction)
  })
    and every j in 0..spans.size {
      every i in 0..j {
        spans[i].high(column, direction) < spans[j].low(column, direction)
      }
    }
}

// Whether the spans have just the values that pass the column's conditions.
pub spec fn stands_for(
  spans: [Span],
  column: Column,
  direction: Direction,
  wanted: [Condition],
) -> Bool {
  every value: Value {
    if column.can_hold(value) {
      covers(spans, column, direction, value) == conditions.value_passes(column, wanted, value)
    }
  }
}
