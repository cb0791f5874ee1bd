// A query's conditions, in the form that a scan tests keys against.
import ./columns { Column, Order, Value }
import ./conditions { Condition, Direction, Test }
import ./ranks { Point }

// The values from `start` to `end`, with both included. An end that excludes a value is a point
// beside it.
pub data Span { start: Point, end: Point }

// The spans that a column's value has to be in. There's at least one, and they don't overlap. They
// and their ends are in the order that the scan meets them.
pub type Level = List<Span>

// Returns a level for each column, up to the last one that has a condition. Returns none if some
// column's conditions rule out every value. The conditions have to fit the columns.
pub fn levels(key_columns: [Column], wanted: [Condition], direction: Direction) -> List<Level>? {
  last = key_columns.find_last_where(column => wanted.any(each => each.column == column.name))
  var all = List<Level>()
  for column in key_columns[..(last else -1) + 1] {
    var spans = column_spans(column, wanted)
    if spans.is_empty() { return none }
    if direction == :backward {
      spans.reverse()
      for edit span in spans { swap(edit span.start, edit span.end) }
    }

    all.push(spans)
  }

  all
}

fn column_spans(column: Column, wanted: [Condition]) -> List<Span> {
  var allowed: List<Span>? = none
  for condition in wanted {
    if condition.column != column.name { continue }
    spans = test_spans(column, condition.test)
    allowed = if allowed is some(earlier) { intersect(earlier, spans, column.order) } else { spans }
  }

  allowed else [Span { start: Point.outside_all(-1), end: Point.outside_all(1) }]
}

fn test_spans(column: Column, test: Test) -> List<Span> {
  match test {
    :equals(value) => [span_of(Point.at(column, value))]
    :one_of(values) => list_spans(column, values)
    :between(low, high) => intersect(
      [range_span(column, low, :above, is_included: true)],
      [range_span(column, high, :below, is_included: true)],
      column.order,
    )
    // A jump can aim for an end that's included, so "over 3" becomes "at least 4".
    :greater_than(:int(n)) if n < Int.max_value() => [
      range_span(column, :int(n + 1), :above, is_included: true),
    ]
    :less_than(:int(n)) if n > Int.min_value() => [
      range_span(column, :int(n - 1), :below, is_included: true),
    ]
    :at_least(bound) => [range_span(column, bound, :above, is_included: true)]
    :greater_than(bound) => [range_span(column, bound, :above, is_included: false)]
    :at_most(bound) => [range_span(column, bound, :below, is_included: true)]
    :less_than(bound) => [range_span(column, bound, :below, is_included: false)]
    :is_present => [Span { start: Point.outside_present(-1), end: Point.outside_present(1) }]
  }
}

fn span_of(point: Point) -> Span { Span { start: point, end: point } }

fn list_spans(column: Column, values: [Value]) -> List<Span> {
  var points = values.map(value => Point.at(column, value))
  points.sort_with((a, b) => a.compare(b, column.order) < 0)
  points.dedup()
  points.map(point => span_of(point))
}

type Side = above | below

// The values that are present, and on one side of `bound`.
fn range_span(column: Column, bound: Value, side: Side, is_included: Bool) -> Span {
  inward = if is_included { 0 } else { 1 }
  if (side == :above) == (column.order == :ascending) {
    Span { start: Point.beside(column, bound, inward), end: Point.outside_present(1) }
  } else {
    Span { start: Point.outside_present(-1), end: Point.beside(column, bound, -inward) }
  }
}

fn intersect(a: [Span], b: [Span], order: Order) -> List<Span> {
  var both = List<Span>(), i: Size = 0, j: Size = 0
  while i < a.size and j < b.size {
    a_ends_first = a[i].end.compare(b[j].end, order) < 0
    start = if a[i].start.compare(b[j].start, order) < 0 { b[j].start } else { a[i].start }
    end = if a_ends_first { a[i].end } else { b[j].end }
    if start.compare(end, order) <= 0 { both.push(Span { start, end }) }
    if a_ends_first { i += 1 } else { j += 1 }
  }

  both
}

// Turns the result of a comparison in key order into one in the order of the scan.
pub inline fn in_direction(order: Int, direction: Direction) -> Int {
  if direction == :forward { order } else { -order }
}
