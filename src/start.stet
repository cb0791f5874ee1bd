// Works out where a scan starts, if it has a place to start after.
part proofs/start

import ./columns { Column, Value }
import ./conditions { Direction }
import ./leaf { first_difference }
import ./options
import ./plan { Level, facing, in_direction, spot }
import ./ranks { Point }

// The first key that a scan could want. It has a level with one point for each of its first
// columns, since a cursor seeks the start of each level.
pub type Start = List<Level>

// The first key after a place that could pass the levels, or none if no such key could.
internal fn after(
  place: [Value],
  levels: [Level],
  key_columns: [Column],
  direction: Direction,
) -> Start? {
  proved require can_start(place, levels, key_columns, direction)
  claim is_start(result, place, 1, levels, key_columns, direction)

  // That key shares as many of the place's first values as it can, and they all have to pass.
  shared = min(passing_count(place, levels, key_columns, direction), place.size - 1)
  for at in reverse 0..shared + 1 {
    invariant every key: List<Value> {
      if could_match(key, levels, key_columns, direction)
          and side_of(key, place, key_columns, direction) > 0 {
        first_difference(key, place) < at
      }
    }

    column = key_columns[at]
    next = if at < levels.size {
      next_in(levels[at], column, place[at], direction)
    } else {
      next_in(try plan.level_of(column, [], direction), column, place[at], direction)
    }

    if next is some(point) {
      var points = points_of(place[..at], key_columns)
      points.push(point)
      first = completed(points, levels)
      prove every key: List<Value> {
        if could_match(key, levels, key_columns, direction) {
          (side_of(key, place, key_columns, direction) > 0)
            == reaches(key, first, key_columns, direction)
        }
      } by {
        values_decide_first(key, place, at, first, points, levels, key_columns, direction)
      }

      return first
    }
  }

  none
}

// The same, but the key may also begin with the place.
internal fn at_or_after(
  place: [Value],
  levels: [Level],
  key_columns: [Column],
  direction: Direction,
) -> Start? {
  proved require can_start(place, levels, key_columns, direction)
  claim is_start(result, place, 0, levels, key_columns, direction)

  if passing_count(place, levels, key_columns, direction) == place.size {
    points = points_of(place, key_columns)
    first = completed(points, levels)
    prove every key: List<Value> {
      if could_match(key, levels, key_columns, direction) {
        (side_of(key, place, key_columns, direction) >= 0)
          == reaches(key, first, key_columns, direction)
      }
    } by {
      sides_follow_the_order(key, place, key_columns, direction)
    }

    first
  } else {
    prove every key: List<Value> {
      if could_match(key, levels, key_columns, direction) {
        side_of(key, place, key_columns, direction) != 0
      }
    } by {
      sides_follow_the_order(key, place, key_columns, direction)
    }

    after(place, levels, key_columns, direction)
  }
}

// How many of a place's first values pass their levels.
fn passing_count(
  place: [Value],
  levels: [Level],
  key_columns: [Column],
  direction: Direction,
) -> Size {
  proved require can_start(place, levels, key_columns, direction)
  claim result <= place.size
  claim result == place.size
    or (result < levels.size
      and not plan.covers(levels[result], key_columns[result], direction, place[result]))

  for at in 0..min(place.size, levels.size) {
    column = key_columns[at]
    point = Point.at(column, place[at])
    passed = levels[at].partition_point(span => order(span.end, point, column, direction) < 0)
    span = levels[at].get(passed) else return at
    if order(span.start, point, column, direction) > 0 { return at }
  }

  place.size
}

// Where a level's values that come after this one begin, or none if it has no such values.
fn next_in(spans: Level, column: Column, value: Value, direction: Direction) -> Point? {
  spec own = spot(column, direction, value)

  proved require plan.is_level(spans, column, direction) and column.can_hold(value)
  claim if result is some(next) { next.fits(column) and spot_of(next, column, direction) > own }
  claim every other: Value {
    if column.can_hold(other)
        and plan.covers(spans, column, direction, other)
        and spot(column, direction, other) > own {
      result is some(next) and spot_of(next, column, direction) <= spot(column, direction, other)
    }
  }

  point = Point.at(column, value)
  span =
    try spans.get(spans.partition_point(span => order(span.end, point, column, direction) <= 0))
  if order(span.start, point, column, direction) > 0 {
    span.start
  } else {
    just_after(column, value, direction)
  }
}

// A number has a next value to aim for, but the next text is only known once a seek has found it.
fn just_after(column: Column, value: Value, direction: Direction) -> Point {
  spec own = spot(column, direction, value)

  proved require column.can_hold(value)
  claim result.fits(column) and spot_of(result, column, direction) > own
  claim every other: Value {
    if column.can_hold(other) and spot(column, direction, other) > own {
      spot_of(result, column, direction) <= spot(column, direction, other)
    }
  }

  side = in_direction(1, direction)
  step = if column.order == :ascending { side } else { -side }
  if value is :int(number) and number.checked_add(step) is some(next) {
    prove every other: Value {
      if column.can_hold(other) {
        not (own < spot(column, direction, other) < own + ranks.number_width())
      }
    } by {
      ranks.numbers_are_spaced(column, other, value)
    }

    Point.at(column, :int(next))
  } else {
    Point.beside(column, value, side)
  }
}

// Compares two points in the order that a scan meets them.
fn order(a: Point, b: Point, column: Column, direction: Direction) -> Int {
  proved require a.fits(column) and b.fits(column)
  claim result == ranks.order_of(spot_of(a, column, direction), spot_of(b, column, direction))

  in_direction(a.compare(b, column), direction)
}

fn points_of(values: [Value], key_columns: [Column]) -> List<Point> {
  proved require values.size <= key_columns.size
    and every at, value in values { key_columns[at].can_hold(value) }
  claim result.size == values.size and are_points_of(result, values, key_columns)

  List.filled_by(values.size, at => Point.at(key_columns[at], values[at]))
}

// The key that begins with these points, and goes on with the start of each later level.
fn completed(points: [Point], levels: [Level]) -> Start {
  proved require every level in levels { level.size > 0 }
  claim is_made_of(result, points, levels)

  List.filled_by(max(points.size, levels.size), at => {
    [plan.span_of(if at < points.size { points[at] } else { levels[at][0].start })]
  })
}

// For claims.

pub spec fn can_start(
  place: [Value],
  levels: [Level],
  key_columns: [Column],
  direction: Direction,
) -> Bool {
  options.place_fits(key_columns, place) and plan.are_levels(levels, key_columns, direction)
}

pub spec fn could_match(
  key: [Value],
  levels: [Level],
  key_columns: [Column],
  direction: Direction,
) -> Bool {
  columns.fits(key_columns, key) and plan.allow(levels, key_columns, direction, key)
}

// Returns -1 if a scan meets the key before the place, 0 if it begins with the place, and
// otherwise 1.
pub spec fn side_of(
  key: [Value],
  place: [Value],
  key_columns: [Column],
  direction: Direction,
) -> Int {
  at = first_difference(key, place)
  if at >= min(min(key.size, place.size), key_columns.size) { return 0 }
  ranks.order_of(
    spot(key_columns[at], direction, key[at]),
    spot(key_columns[at], direction, place[at]),
  )
}

// Whether, of the keys that could match, a start is reached by just those whose side of the place
// is at least this.
pub spec fn is_start(
  start: Start?,
  place: [Value],
  side: Int,
  levels: [Level],
  key_columns: [Column],
  direction: Direction,
) -> Bool {
  (start is not some(first) or plan.are_levels(first, key_columns, direction))
    and every key: List<Value> {
      if could_match(key, levels, key_columns, direction) {
        (side_of(key, place, key_columns, direction) >= side)
          == reaches(key, start, key_columns, direction)
      }
    }
}

// Whether a seek for a start stops at this key or before it.
pub spec fn reaches(
  key: [Value],
  start: Start?,
  key_columns: [Column],
  direction: Direction,
) -> Bool {
  first = start else return false
  at = deciding(key, first, key_columns, direction)
  at == first.size or lead(key, first, key_columns, direction, at) > 0
}
