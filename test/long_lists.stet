// Reads a million rows by pages, for a list of 100,000 customers, and prints the times.
import skipscan { Column, CompoundMap, Condition, Direction, Kind, Value, on }
import ./support/checks { Mismatch }
import ./support/paging { Totals, check_pages }

fn customer(kind: Kind, n: Int) -> Value {
  if kind == :int { :int(n) } else { :text("c{n.zero_pad(6)}") }
}

fn all_sales(kind: Kind) -> CompoundMap<Int> {
  var sales =
    CompoundMap<Int>.new([Column { name: "customer", kind }, Column { name: "day", kind: :int }])
  for n in 0..2_000_000 { _ = sales.put([customer(kind, n / 10), :int(n % 10)], n) }
  sales
}

// Every even customer, in a mixed order unless the step is 1.
fn chosen(kind: Kind, step: Int) -> List<Value> {
  List.filled_by(100_000, i => customer(kind, 2 * (step * i % 100_000)))
}

fn check(
  title: Str,
  sales: CompoundMap<Int>,
  wanted: [Condition],
  direction: Direction,
  expected: Totals,
) {
  start = Clock.monotonic()
  prepared = sales.prepare(wanted, direction)
  check_pages(
    title,
    start,
    expected,
    so_far => prepared.query(sales, after: so_far.last, limit: 50),
  )
}

fn check_numbers() {
  sales = all_sales(:int)
  expected = Totals {
    pages: 20_000,
    rows: 1_000_000,
    seeks: 139_998,
    first: [:int(0), :int(0)],
    last: [:int(199_998), :int(9)],
  }

  check("mixed numbers", sales, [on("customer", :one_of(chosen(:int, 7919)))], :forward, expected)
  check("sorted numbers", sales, [on("customer", :one_of(chosen(:int, 1)))], :forward, expected)
}

fn check_texts() {
  sales = all_sales(:text)
  var texts = chosen(:text, 7919) + [:missing, :text("c000000")]
  check("texts, backward", sales, [on("customer", :one_of(texts))], :backward, Totals {
    pages: 20_000,
    rows: 1_000_000,
    seeks: 139_999,
    first: [:text("c199998"), :int(9)],
    last: [:text("c000000"), :int(0)],
  })

  texts.push(:int(7))
  wanted = [on("customer", :one_of(texts))]
  check_refusal(() => sales.query(wanted, :backward, limit: 1).seeks)
  check_refusal(() => sales.prepare(wanted, :backward).query(sales, limit: 1).seeks)
}

fn check_refusal(first_page: fn() -> Int fails skipscan.Problem) {
  _ = first_page() catch :wrong_kind("customer") { return }
  fail Mismatch { title: "a number among the texts" }
}

fn main() {
  check_numbers()
  check_texts()
}
