// The scripts' paging loop.
import skipscan { Problem, Results, Row, Value }
import ./checks { Mismatch, values_of }

// What the pages of one query add up to, with the keys of their first and last rows.
pub data Totals {
  pages: Int = 0,
  rows: Int = 0,
  seeks: Int = 0,
  first: List<Value>? = none,
  last: List<Value>? = none,
}

// Reads pages until no more follow, checks their totals, and prints the time since `start`, which
// may be up to 10 s. `next_page` is given the totals so far, whose `last` is its place.
pub fn check_pages(
  title: Str,
  start: MonotonicTime,
  expected: Totals,
  next_page: fn(Totals) -> Results<Row<Int>> fails Problem | Mismatch,
) {
  var totals = Totals {}
  loop {
    page = next_page(totals)
    totals = Totals {
      pages: totals.pages + 1,
      rows: totals.rows + page.items.size,
      seeks: totals.seeks + page.seeks,
      first: totals.first else page.items.first()?.key(),
      last: page.items.last()?.key(),
    }

    if Clock.monotonic() - start > 10s { fail Mismatch { title: "the time for {title}" } }
    if not page.has_more { break }
  }

  if totals != expected { fail Mismatch { title } }
  Console.print(
    "{title}: {totals.pages} pages and {totals.seeks} seeks in {Clock.monotonic() - start}"
  )
}

// Checks that a page has this many rows, whose values count up from `first`.
pub fn check_values(page: Results<Row<Int>>, first: Int, size: Size) {
  if values_of(page.items) != List.filled_by(size, n => first + n) {
    fail Mismatch { title: "the page from {first}" }
  }
}
