// Counts the seeks that typical queries make. Each count is worked out from the shape of the data.
import skipscan { Column, CompoundMap, Condition, Direction, Missing, Order, Value, on }

// 4 regions, each with the days 1 to 20, each with the products 1 to 10.
fn full_sales(orders: [Order]) -> CompoundMap<()> {
  var sales = CompoundMap<()>.new([
    Column { name: "region", kind: :text, order: orders[0] },
    Column { name: "day", kind: :int, order: orders[1] },
    Column { name: "product", kind: :int, order: orders[2] },
  ])

  for region in ["east", "north", "south", "west"] {
    for day in 1..=20 {
      for product in 1..=10 { _ = sales.put([:text(region), :int(day), :int(product)], ()) }
    }
  }

  sales
}

// The numbers of rows and of seeks, which have to be the same however the columns and the scan go.
fn cost(wanted: [Condition]) -> (Int, Int) {
  var costs = Set<(Int, Int)>()
  for bits in 0..8 {
    sales = full_sales(List.filled_by(3, at => Order.all[(bits >> at) & 1]))
    for direction in Direction.all {
      found = sales.query(wanted, direction)
      costs.add((found.items.size, found.seeks))
    }
  }

  expect costs.size == 1
  costs.keys()[0]
}

fn north() -> Condition { on("region", :equals(:text("north"))) }

test "reading everything takes one seek" { expect cost([]) == (800, 1) }

test "conditions that contradict each other take no seek" {
  expect cost([on("day", :one_of([]))]) == (0, 0)
  expect cost([on("day", :between(:int(5), :int(4)))]) == (0, 0)
  expect cost([north(), on("region", :equals(:text("south")))]) == (0, 0)
}

test "one run of keys takes one seek" {
  expect cost([north()]) == (200, 1)
  expect cost([north(), on("day", :between(:int(5), :int(7)))]) == (30, 1)
  expect cost([north(), on("day", :equals(:int(5))), on("product", :equals(:int(5)))]) == (1, 1)
}

test "lists take one seek for each combination" {
  expect cost([
    on("region", :one_of([:text("west"), :text("north")])),
    on("day", :one_of([:int(9), :int(3), :int(15)])),
    on("product", :one_of([:int(2), :int(8)])),
  ]) == (12, 12)
}

test "a day alone takes two seeks for each region, and one to find that there are no more" {
  expect cost([on("day", :equals(:int(5)))]) == (40, 9)
  expect cost([on("day", :equals(:int(5))), on("product", :equals(:int(5)))]) == (4, 9)
}

test "a run of numbers takes one seek for each, since the next is known" {
  product = on("product", :equals(:int(5)))
  expect cost([north(), on("day", :between(:int(5), :int(14))), product]) == (10, 10)
  expect cost([
    north(),
    on("day", :greater_than(:int(4))),
    on("day", :less_than(:int(15))),
    product,
  ]) == (10, 10)

  // In each region, one more seek looks for a 21st day, and lands on the next region.
  expect cost([product]) == (80, 1 + 4 * (20 + 1))
}

// 100 shops, each with the products 1 to 10. No sale has a coupon.
fn sales_without_coupons() -> CompoundMap<()> {
  var sales = CompoundMap<()>.new([
    Column { name: "shop", kind: :int },
    Column { name: "coupon", kind: :text, missing: each(Missing.all) },
    Column { name: "product", kind: :int },
  ])

  for shop in 0..100 {
    for product in 1..=10 { _ = sales.put([:int(shop), :missing, :int(product)], ()) }
  }

  sales
}

// A scan that meets `:missing` first can aim straight for it, and then has to look for a text. One
// that meets it last has to look for a text first, and then knows that the shop is finished.
test "a missing value at the end of a column costs no extra seek" {
  shops = on("shop", :one_of(List.filled_by(10, n => Value.int(10 * n))))
  wanted = [shops, on("product", :equals(:int(5)))]
  expect sales_without_coupons().query(wanted, each(Direction.all)).seeks == 2 * 10
}

test "a range that lies past the end of its column takes no seek" {
  wanted = each(
    on("product", :greater_than(:int(Int.max_value()))),
    on("product", :less_than(:int(Int.min_value()))),
    on("coupon", :less_than(:text(""))),
  )

  expect sales_without_coupons().query([wanted], each(Direction.all)).seeks == 0
}
