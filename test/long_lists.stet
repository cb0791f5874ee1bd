// Reads a million rows by pages, for a list of 100,000 customers, and prints the times.
import skipscan { Column, CompoundMap, Condition, Direction, Kind, Value, on }

data Mismatch { title: Text }

// What the pages of one query add up to.
data Export {
  pages: Int = 0,
  rows: Int = 0,
  seeks: Int = 0,
  first: List<Value>? = none,
  last: List<Value>? = none,
}

fn customer(kind: Kind, n: Int) -> Value {
  if kind == :int { :int(n) } else { :text("c{n.zero_pad(6)}") }
}

fn all_sales(kind: Kind) -> CompoundMap<Int> {
  var sales =
    CompoundMap<Int>.new([Column { name: "customer", kind }, Column { name: "day", kind: :int }])
  for n in 0..2_000_000 { _ = sales.put([customer(kind, n / 10), :int(n % 10)], n) }
  sales
}

// Every even customer, in a mixed order unless the step is 1.
fn chosen(kind: Kind, step: Int) -> List<Value> {
  List.filled_by(100_000, i => customer(kind, 2 * (step * i % 100_000)))
}

fn check(
  title: Str,
  sales: CompoundMap<Int>,
  wanted: [Condition],
  direction: Direction,
  expected: Export,
) {
  start = Clock.monotonic()
  prepared = sales.prepare(wanted, direction)
  var found = Export {}
  loop {
    page = prepared.query(sales, after: found.last, limit: 50)
    found = Export {
      pages: found.pages + 1,
      rows: found.rows + page.items.size,
      seeks: found.seeks + page.seeks,
      first: found.first else page.items.first()?.key(),
      last: page.items.last()?.key(),
    }

    if Clock.monotonic() - start > 10s { fail Mismatch { title: "the time for {title}" } }
    if not page.has_more { break }
  }

  if found != expected { fail Mismatch { title } }
  Console.print("{title}: {found.pages} pages in {Clock.monotonic() - start}")
}

fn check_numbers() {
  sales = all_sales(:int)
  expected = Export {
    pages: 20_000,
    rows: 1_000_000,
    seeks: 139_998,
    first: [:int(0), :int(0)],
    last: [:int(199_998), :int(9)],
  }

  check("mixed numbers", sales, [on("customer", :one_of(chosen(:int, 7919)))], :forward, expected)
  check("sorted numbers", sales, [on("customer", :one_of(chosen(:int, 1)))], :forward, expected)
}

fn check_texts() {
  sales = all_sales(:text)
  var texts = chosen(:text, 7919) + [:missing, :text("c000000")]
  check("texts, backward", sales, [on("customer", :one_of(texts))], :backward, Export {
    pages: 20_000,
    rows: 1_000_000,
    seeks: 139_999,
    first: [:text("c199998"), :int(9)],
    last: [:text("c000000"), :int(0)],
  })

  texts.push(:int(7))
  wanted = [on("customer", :one_of(texts))]
  check_refusal(() => sales.query(wanted, :backward, limit: 1).seeks)
  check_refusal(() => sales.prepare(wanted, :backward).query(sales, limit: 1).seeks)
}

fn check_refusal(first_page: fn() -> Int fails skipscan.Problem) {
  _ = first_page() catch :wrong_kind("customer") { return }
  fail Mismatch { title: "a number among the texts" }
}

fn main() {
  check_numbers()
  check_texts()
}
