// Reads a million entries by groups and by pages, checks the rows and the seeks, and prints the
// times.
import skipscan { CompoundMap, Results, Row, Value, first_per, on }
import ./support/checks { Mismatch, quickest, values_of }
import ./support/large_map { days, full_map, key_of, products, size }
import ./support/paging { Totals, check_pages, check_values }

fn values(count: Size, first: Int, step: Int = 1) -> List<Int> {
  List.filled_by(count, n => first + n * step)
}

// The quickest of a few runs is the one that's printed.
fn check(
  title: Str,
  expected: Results<Int>,
  query: fn() -> Results<Row<Int>> fails skipscan.Problem,
) {
  best = quickest(20, _ => {
    start = Clock.monotonic()
    found = query()
    time = Clock.monotonic() - start
    items = values_of(found.items)
    if Results { items, seeks: found.seeks, has_more: found.has_more } != expected {
      fail Mismatch { title }
    }

    time
  })

  Console.print("{title}: {expected.items.size} rows and {expected.seeks} seeks in {best}")
}

fn read_by_pages(map: CompoundMap<Int>) {
  expected = Totals {
    pages: 10_000,
    rows: size,
    seeks: 10_000,
    first: key_of(0)[..],
    last: key_of(size - 1)[..],
  }

  check_pages("everything", Clock.monotonic(), expected, so_far => {
    page = map.query([], after: so_far.last, limit: 100)
    check_values(page, so_far.rows, 100)
    page
  })
}

fn main() {
  map = full_map()
  check(
    "each region's first",
    Results { items: values(20, 0, days * products), seeks: 21 },
    () => map.query([], groups: first_per("region", 1)),
  )
  check(
    "each day's first",
    Results { items: values(10_000, 0, products), seeks: 10_001 },
    () => map.query([], groups: first_per("day", 1)),
  )
  check(
    "the first ten",
    Results { items: values(10, 0), seeks: 1, has_more: true },
    () => map.query([], limit: 10),
  )

  deep: List<Value> = [:int(20), :int(500), :int(50)]
  check(
    "ten near the end",
    Results { items: values(10, size - 50), seeks: 1, has_more: true },
    () => map.query([], after: deep, limit: 10),
  )

  // The region has given its count long before the place, so the recount stops there and jumps.
  check(
    "nothing left in a region",
    Results { items: [], seeks: 2 },
    () => map.query([], groups: first_per("region", 3), after: deep),
  )

  most = Int.max_value()
  check(
    "the greatest count and limit",
    Results { items: values(50, size - 50), seeks: 1 },
    () => map.query([], groups: first_per("day", most), after: deep, limit: most),
  )
  check(
    "each day's last",
    Results { items: values(10_000, size - 1, -products), seeks: 10_001 },
    () => map.query([on("product", :is_present)], :backward, first_per("day", 1)),
  )
  read_by_pages(map)
}
