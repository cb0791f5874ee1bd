// Reads one group of a million rows by pages, checks the rows and the seeks, and prints the times.
import skipscan { Column, CompoundMap, Results, Value, first_per }

const days = 1_000_000

data Mismatch { title: Text }

fn check_pages(map: CompoundMap<Int>, count: Int, expected_seeks: Int) {
  start = Clock.monotonic()
  var place: List<Value>? = none, pages = 0, rows = 0, seeks = 0
  loop {
    page = map.query([], groups: first_per("region", count), after: place, limit: 50)
    if page.items.map(row => copy row.value) != List.filled_by(50, n => rows + n) {
      fail Mismatch { title: "a page" }
    }

    if Clock.monotonic() - start > 10s { fail Mismatch { title: "the time for the pages" } }
    (pages, rows, seeks) = (pages + 1, rows + 50, seeks + page.seeks)
    if not page.has_more { break }
    place = page.items.last()?.key()
  }

  if (pages, rows, seeks) != (20_000, days, expected_seeks) { fail Mismatch { title: "the pages" } }
  Console.print("a count of {count}: {pages} pages in {Clock.monotonic() - start}")
}

// The count ends near day 600,000, and leaves this many days of the first region.
fn check_deep_count(map: CompoundMap<Int>, count: Int, left: Size) {
  place: List<Value> = [:int(1), :int(599_999)]
  found = map.query([], groups: first_per("region", count), after: place, limit: 50)
  items = found.items.map(row => row.key())
  expected = keys_of(1, 600_000, left) + keys_of(2, 0, 10)
  if Results { items, seeks: found.seeks, has_more: found.has_more }
      != Results { items: expected, seeks: 2 } {
    fail Mismatch { title: "a count of {count}" }
  }
}

fn keys_of(region: Int, first_day: Int, count: Size) -> List<List<Value>> {
  List.filled_by(count, n => [Value.int(region), :int(first_day + n)])
}

fn main() {
  var map = CompoundMap<Int>.new(["region", "day"].map(name => Column { name, kind: :int }))
  for day in 0..days { _ = map.put([:int(1), :int(day)], day) }
  check_pages(map, days, 20_001)
  check_pages(map, Int.max_value(), 20_000)

  for key in keys_of(2, 0, 10) { _ = map.put(key, 0) }
  check_deep_count(map, 600_025, 25)
  check_deep_count(map, 599_990, 0)
}
