// Reads a million entries by groups and by pages, checks the rows and the seeks, and prints the
// times.
import skipscan { Column, CompoundMap, Results, Row, Value, first_per, on }

const regions = 20
const days = 500
const products = 100
const size = regions * days * products

data Mismatch { title: Text }

// Each entry's value is its position in key order.
fn full_map() -> CompoundMap<Int> {
  var map =
    CompoundMap<Int>.new(["region", "day", "product"].map(name => Column { name, kind: :int }))
  for at in 0..size {
    _ = map.put(
      [:int(1 + at / (days * products)), :int(1 + at / products % days), :int(1 + at % products)],
      at,
    )
  }

  map
}

fn values(count: Size, first: Int, step: Int = 1) -> List<Int> {
  List.filled_by(count, n => first + n * step)
}

// The quickest of a few runs is the one that's printed.
fn check(
  title: Str,
  expected: Results<Int>,
  query: fn() -> Results<Row<Int>> fails skipscan.Problem,
) {
  var best = 1h
  for _ in 0..20 {
    start = Clock.monotonic()
    found = query()
    best = min(best, Clock.monotonic() - start)
    items = found.items.map(row => copy row.value)
    if Results { items, seeks: found.seeks, has_more: found.has_more } != expected {
      fail Mismatch { title }
    }
  }

  Console.print("{title}: {expected.items.size} rows and {expected.seeks} seeks in {best}")
}

fn read_by_pages(map: CompoundMap<Int>) {
  start = Clock.monotonic()
  var place: List<Value>? = none, queries = 0, seeks = 0, count = 0
  loop {
    page = map.query([], after: place, limit: 100)
    if page.items.map(row => copy row.value) != values(100, count) {
      fail Mismatch { title: "a page" }
    }

    (queries, seeks, count) = (queries + 1, seeks + page.seeks, count + 100)
    if not page.has_more { break }
    place = page.items.last()?.key()
  }

  if (queries, seeks, count) != (10_000, 10_000, size) { fail Mismatch { title: "all the pages" } }
  Console.print("everything: {queries} pages and {seeks} seeks in {Clock.monotonic() - start}")
}

fn main() {
  map = full_map()
  check(
    "each region's first",
    Results { items: values(20, 0, days * products), seeks: 21 },
    () => map.query([], groups: first_per("region", 1)),
  )
  check(
    "each day's first",
    Results { items: values(10_000, 0, products), seeks: 10_001 },
    () => map.query([], groups: first_per("day", 1)),
  )
  check(
    "the first ten",
    Results { items: values(10, 0), seeks: 1, has_more: true },
    () => map.query([], limit: 10),
  )

  deep: List<Value> = [:int(20), :int(500), :int(50)]
  check(
    "ten near the end",
    Results { items: values(10, size - 50), seeks: 1, has_more: true },
    () => map.query([], after: deep, limit: 10),
  )

  // The region has given its count long before the place, so the recount stops there and jumps.
  check(
    "nothing left in a region",
    Results { items: [], seeks: 2 },
    () => map.query([], groups: first_per("region", 3), after: deep),
  )

  most = Int.max_value()
  check(
    "the greatest count and limit",
    Results { items: values(50, size - 50), seeks: 1 },
    () => map.query([], groups: first_per("day", most), after: deep, limit: most),
  )
  check(
    "each day's last",
    Results { items: values(10_000, size - 1, -products), seeks: 10_001 },
    () => map.query([on("product", :is_present)], :backward, first_per("day", 1)),
  )
  read_by_pages(map)
}
