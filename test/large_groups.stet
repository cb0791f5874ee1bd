// Reads one group of a million rows by pages, checks the rows and the seeks, and prints the times.
import skipscan { Column, CompoundMap, Results, Value, first_per }
import ./support/checks { Mismatch }
import ./support/paging { Totals, check_pages, check_values }

const days = 1_000_000

fn read_by_pages(map: CompoundMap<Int>, count: Int, seeks: Int) {
  expected = Totals {
    pages: 20_000,
    rows: days,
    seeks,
    first: [:int(1), :int(0)],
    last: [:int(1), :int(days - 1)],
  }

  check_pages("a count of {count}", Clock.monotonic(), expected, so_far => {
    page = map.query([], groups: first_per("region", count), after: so_far.last, limit: 50)
    check_values(page, so_far.rows, 50)
    page
  })
}

// The count ends near day 600,000, and leaves this many days of the first region.
fn check_deep_count(map: CompoundMap<Int>, count: Int, left: Size) {
  place: List<Value> = [:int(1), :int(599_999)]
  found = map.query([], groups: first_per("region", count), after: place, limit: 50)
  items = found.items.map(row => row.key())
  expected = keys_of(1, 600_000, left) + keys_of(2, 0, 10)
  if Results { items, seeks: found.seeks, has_more: found.has_more }
      != Results { items: expected, seeks: 2 } {
    fail Mismatch { title: "a count of {count}" }
  }
}

fn keys_of(region: Int, first_day: Int, count: Size) -> List<List<Value>> {
  List.filled_by(count, n => [Value.int(region), :int(first_day + n)])
}

fn main() {
  var map = CompoundMap<Int>.new(["region", "day"].map(name => Column { name, kind: :int }))
  for day in 0..days { _ = map.put([:int(1), :int(day)], day) }
  read_by_pages(map, days, 20_001)
  read_by_pages(map, Int.max_value(), 20_000)

  for key in keys_of(2, 0, 10) { _ = map.put(key, 0) }
  check_deep_count(map, 600_025, 25)
  check_deep_count(map, 599_990, 0)
}
