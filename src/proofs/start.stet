// How a key compares with a place, and with a start.
part of start

spec fn spot_of(point: Point, column: Column, direction: Direction) -> Int {
  facing(point.ordinal(column.order), direction)
}

// How far past a start a key is, in one column.
pub spec fn lead(
  key: [Value],
  first: Start,
  key_columns: [Column],
  direction: Direction,
  at: Int,
) -> Int {
  if not (0 <= at < min(min(key.size, first.size), key_columns.size) and first[at].size > 0) {
    return 0
  }

  spot(key_columns[at], direction, key[at]) - first[at][0].low(key_columns[at], direction)
}

// The first column in which a key differs from a start.
pub spec fn deciding(
  key: [Value],
  first: Start,
  key_columns: [Column],
  direction: Direction,
) -> Int {
  opaque

  claim 0 <= result <= first.size
  claim every at in 0..result { lead(key, first, key_columns, direction, at) == 0 }
  claim result == first.size or lead(key, first, key_columns, direction, result) != 0

  range_list(0, first.size).find_where(at => lead(key, first, key_columns, direction, at) != 0)
    else first.size
}

// A key is after a place exactly when the declared order says so.
pub proof fn sides_follow_the_order(
  key: [Value],
  place: [Value],
  key_columns: [Column],
  direction: Direction,
) {
  spec at = first_difference(key, place)

  require columns.fits(key_columns, key), options.place_fits(key_columns, place)

  claim options.is_ahead(key_columns, place, key, direction)
    == (side_of(key, place, key_columns, direction) > 0)
  claim (side_of(key, place, key_columns, direction) == 0) == (at == place.size)

  order_is_decided(key_columns, key, place, at)
  if at < place.size {
    ranks.values_have_their_ordinals(key_columns[at], key[at], place[at])
  }
}

proof fn order_is_decided(key_columns: [Column], a: [Value], b: [Value], at: Int) {
  spec size = min(a.size, b.size)

  require 0 <= at <= size <= key_columns.size, every column in 0..at { a[column] == b[column] }
  require at == size or a[at] != b[at]
  decreases at

  claim columns.key_precedes(key_columns, a, b)
    == (at < size and key_columns[at].precedes(a[at], b[at]))

  if at > 0 { order_is_decided(key_columns[1..], a[1..], b[1..], at - 1) }
}

// Whether a start is these points, and then the start of each later level.
spec fn is_made_of(first: Start, points: [Point], levels: [Level]) -> Bool {
  first.size == max(points.size, levels.size) and every at, level in first {
    level.size == 1
      and level[0].start == level[0].end
      and if at < points.size {
        level[0].start == points[at]
      } else {
        levels[at].size > 0 and level[0].start == levels[at][0].start
      }
  }
}

spec fn are_points_of(points: [Point], values: [Value], key_columns: [Column]) -> Bool {
  values.size <= min(points.size, key_columns.size) and every at, value in values {
    points[at].fits(key_columns[at])
      and points[at].ordinal(key_columns[at].order) == ranks.ordinal(key_columns[at], value)
  }
}

// A key that could match is never short of a start in the columns that come from the levels.
proof fn only_the_points_decide(
  key: [Value],
  first: Start,
  points: [Point],
  levels: [Level],
  key_columns: [Column],
  direction: Direction,
) {
  require could_match(key, levels, key_columns, direction),
    plan.are_levels(levels, key_columns, direction)
  require is_made_of(first, points, levels), points.size <= key_columns.size

  claim every at in points.size..first.size { lead(key, first, key_columns, direction, at) >= 0 }
  claim every at, point in points {
    lead(key, first, key_columns, direction, at)
      == spot(key_columns[at], direction, key[at]) - spot_of(point, key_columns[at], direction)
  }
}

// A start that begins with a place's values sorts keys as the place does, as far as they go.
proof fn values_decide_first(
  key: [Value],
  place: [Value],
  count: Int,
  first: Start,
  points: [Point],
  levels: [Level],
  key_columns: [Column],
  direction: Direction,
) {
  spec at = first_difference(key, place)
  spec is_reached = reaches(key, first, key_columns, direction)

  require could_match(key, levels, key_columns, direction),
    can_start(place, levels, key_columns, direction)
  require 0 <= count <= points.size <= min(count + 1, place.size)
  require are_points_of(points, place[..count], key_columns), is_made_of(first, points, levels)

  claim is_reached
    == if at < count {
      side_of(key, place, key_columns, direction) > 0
    } else {
      count == points.size
        or spot(key_columns[count], direction, key[count])
          >= spot_of(points[count], key_columns[count], direction)
    }

  sides_follow_the_order(key, place, key_columns, direction)
  only_the_points_decide(key, first, points, levels, key_columns, direction)
}
