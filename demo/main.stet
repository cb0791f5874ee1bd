// A program that uses the package. Sales are keyed by region, day and product, and wanted by day.
import skipscan { Column, CompoundMap, Results, Row, Value, first_per, on }

fn year_of_sales() -> CompoundMap<Int> {
  var sales = CompoundMap<Int>.new([
    Column { name: "region", kind: :text },
    Column { name: "day", kind: :int, order: :descending },
    Column { name: "product", kind: :text, missing: :first },
  ])

  for region in ["east", "north", "west"] {
    for day in 1..=365 {
      for product in ["cocoa", "coffee", "tea"] {
        units = (day * product.size + region.size) % 50
        _ = sales.put([:text(region), :int(day), :text(product)], units)
      }
    }
  }

  // Nobody wrote down what this sale was of.
  _ = sales.put([:text("north"), :int(200), :missing], 4)
  sales
}

fn print_rows(title: Str, found: Results<Row<Int>>) {
  Console.print("{title} ({found.seeks.with_noun("seek", "seeks")}):")
  for row in found.items { Console.print("  {row.key()}: {row.value}") }
}

fn main() {
  sales = year_of_sales()
  regions = sales.leading_values()
  Console.print("{sales.size()} sales in {regions.items} ({regions.seeks} seeks)")

  print_rows("Tea or unknown on day 200", sales.query([
    on("day", :equals(:int(200))),
    on("product", :one_of([:text("tea"), :missing])),
  ]))

  print_rows(
    "Cocoa after day 363, backward",
    sales.query(
      [on("day", :greater_than(:int(363))), on("product", :equals(:text("cocoa")))],
      :backward,
    ),
  )

  // A scan does only the work for the rows that are read.
  var scan = sales.scan([on("region", :at_least(:text("m"))), on("day", :at_most(:int(31)))])
  if scan.next() is some(row) {
    Console.print("First from m on, in January: {row.key()} ({scan.seeks} seeks)")
  }

  print_rows("The latest sale in each region", sales.query([], groups: first_per("region", 1)))

  // A place is only values, so the map could be edited between these pages.
  one_day = sales.prepare([on("day", :equals(:int(200)))])
  var place: List<Value>? = none
  loop {
    page = one_day.query(sales, after: place, limit: 4)
    print_rows("A page of day 200", page)
    if not page.has_more { break }
    place = page.items.last()?.key()
  }
}
