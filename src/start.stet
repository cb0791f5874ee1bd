// Works out where a scan starts, if it has a place to start after.
import ./columns { Column, Value }
import ./conditions { Direction }
import ./plan { Level, in_direction }
import ./ranks { Point }

// The first key that a scan could want. It has a level with one point for each of its first
// columns, since a cursor seeks the start of each level.
pub type Start = List<Level>

// The first key after a place that could pass the levels, or none if no such key could.
internal fn after(
  place: [Value],
  levels: [Level],
  key_columns: [Column],
  direction: Direction,
) -> Start? {
  // That key shares as many of the place's first values as it can, and they all have to pass.
  shared = min(passing_count(place, levels, key_columns, direction), place.size - 1)
  for at in reverse 0..shared + 1 {
    column = key_columns[at]
    next = if at < levels.size {
      next_in(levels[at], column, place[at], direction)
    } else {
      next_in(try plan.level_of(column, [], direction), column, place[at], direction)
    }

    if next is some(point) {
      var points = points_of(place[..at], key_columns)
      points.push(point)
      return completed(points, levels)
    }
  }

  none
}

// The same, but the key may also begin with the place.
internal fn at_or_after(
  place: [Value],
  levels: [Level],
  key_columns: [Column],
  direction: Direction,
) -> Start? {
  if passing_count(place, levels, key_columns, direction) == place.size {
    completed(points_of(place, key_columns), levels)
  } else {
    after(place, levels, key_columns, direction)
  }
}

// How many of a place's first values pass their levels.
fn passing_count(
  place: [Value],
  levels: [Level],
  key_columns: [Column],
  direction: Direction,
) -> Size {
  for at in 0..min(place.size, levels.size) {
    column = key_columns[at]
    point = Point.at(column, place[at])
    if not levels[at].any(span => {
      order(span.start, point, column, direction) <= 0 <= order(span.end, point, column, direction)
    }) {
      return at
    }
  }

  place.size
}

// Where a level's values that come after this one begin, or none if it has no such values.
fn next_in(spans: Level, column: Column, value: Value, direction: Direction) -> Point? {
  point = Point.at(column, value)
  span = try spans.first_where(span => order(span.end, point, column, direction) > 0)
  if order(span.start, point, column, direction) > 0 {
    span.start
  } else {
    just_after(column, value, direction)
  }
}

// A number has a next value to aim for, but the next text is only known once a seek has found it.
fn just_after(column: Column, value: Value, direction: Direction) -> Point {
  side = in_direction(1, direction)
  step = if column.order == :ascending { side } else { -side }
  if value is :int(number) and number.checked_add(step) is some(next) {
    Point.at(column, :int(next))
  } else {
    Point.beside(column, value, side)
  }
}

// Compares two points in the order that a scan meets them.
fn order(a: Point, b: Point, column: Column, direction: Direction) -> Int {
  in_direction(a.compare(b, column), direction)
}

fn points_of(values: [Value], key_columns: [Column]) -> List<Point> {
  List.filled_by(values.size, at => Point.at(key_columns[at], values[at]))
}

// The key that begins with these points, and goes on with the start of each later level.
fn completed(points: [Point], levels: [Level]) -> Start {
  List.filled_by(max(points.size, levels.size), at => {
    [plan.span_of(if at < points.size { points[at] } else { levels[at][0].start })]
  })
}
