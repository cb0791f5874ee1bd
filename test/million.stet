// Times queries on a million entries, beside a filter of every entry, and checks that the two
// agree.
import skipscan { Column, CompoundMap, Condition, Direction, Value, on }
import ./support/checks { Mismatch, values_of }

const regions = 20
const days = 500
const products = 100

data Sale { region: Text, day: Int, product: Int }

// The sales in key order.
fn all_sales() -> List<Sale> {
  List.filled_by(regions * days * products, n => Sale {
    region: "region {(n / (days * products)).zero_pad(2)}",
    day: n / products % days,
    product: n % products,
  })
}

// Each sale's value is its position in `sales`.
fn load(sales: [Sale]) -> CompoundMap<Int> {
  var map = CompoundMap<Int>.new([
    Column { name: "region", kind: :text },
    Column { name: "day", kind: :int },
    Column { name: "product", kind: :int },
  ])

  start = Clock.monotonic()
  for n in 0..sales.size {
    at = n * 7919 % sales.size  // This scatters them.
    _ = map.put([:text(sales[at].region), :int(sales[at].day), :int(sales[at].product)], at)
  }

  Console.print("{map.size()} puts in {Clock.monotonic() - start}")
  map
}

fn compare(
  title: Str,
  map: CompoundMap<Int>,
  wanted: [Condition],
  sales: [Sale],
  keep: fn(Sale) -> Bool,
) {
  filter_start = Clock.monotonic()
  var expected = List<Int>()
  for at, sale in sales {
    if keep(sale) { expected.push(at) }
  }

  filter_time = Clock.monotonic() - filter_start

  for direction in Direction.all {
    start = Clock.monotonic()
    found = map.query(wanted, direction)
    time = Clock.monotonic() - start
    if values_of(found.items) != expected { fail Mismatch { title } }
    Console.print(
      "{title}, {direction}: {found.items.size} rows and {found.seeks} seeks in {time} (a filter takes {filter_time})"
    )
    expected.reverse()
  }
}

fn main() {
  sales = all_sales()
  map = load(sales)

  start = Clock.monotonic()
  leading = map.leading_values()
  Console.print(
    "{leading.items.size} regions and {leading.seeks} seeks in {Clock.monotonic() - start}"
  )
  if leading.items.size != regions or leading.seeks != regions + 1 {
    fail Mismatch { title: "regions" }
  }

  compare("everything", map, [], sales, _ => true)
  compare("one day", map, [on("day", :equals(:int(250)))], sales, sale => sale.day == 250)
  compare("one product", map, [on("product", :equals(:int(7)))], sales, sale => sale.product == 7)
  compare(
    "most products",
    map,
    [on("product", :at_least(:int(7)))],
    sales,
    sale => sale.product >= 7,
  )

  even = List.filled_by(100_000, n => Value.int(2 * n))
  compare("a long list", map, [on("product", :one_of(even))], sales, sale => sale.product % 2 == 0)
}
