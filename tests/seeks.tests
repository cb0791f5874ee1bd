// Counts the seeks that typical queries make. Each count is worked out from the shape of the data.
import skipscan { Column, CompoundMap, Condition, Direction, Order, Value, on }

// 4 regions, each with the days 1 to 20, each with the products 1 to 10. The columns go either way.
fn full_sales() -> CompoundMap<()> {
  var sales = CompoundMap<()>.new([
    Column { name: "region", kind: :text, order: each(Order.all) },
    Column { name: "day", kind: :int, order: each(Order.all) },
    Column { name: "product", kind: :int, order: each(Order.all) },
  ])

  for region in ["east", "north", "south", "west"] {
    for day in 1..=20 {
      for product in 1..=10 { _ = sales.put([:text(region), :int(day), :int(product)], ()) }
    }
  }

  sales
}

// The numbers of rows and of seeks, in either direction.
fn cost(wanted: [Condition]) -> (Int, Int) {
  sales = full_sales()
  found = sales.query(wanted, each(Direction.all))
  (found.items.size, found.seeks)
}

fn north() -> Condition { on("region", :equals(:text("north"))) }

test "reading everything takes one seek" { expect cost([]) == (800, 1) }

test "conditions that contradict each other take no seek" {
  expect cost([on("day", :one_of([]))]) == (0, 0)
  expect cost([on("day", :between(:int(5), :int(4)))]) == (0, 0)
  expect cost([north(), on("region", :equals(:text("south")))]) == (0, 0)
}

test "one run of keys takes one seek" {
  expect cost([north()]) == (200, 1)
  expect cost([north(), on("day", :between(:int(5), :int(7)))]) == (30, 1)
  expect cost([north(), on("day", :equals(:int(5))), on("product", :equals(:int(5)))]) == (1, 1)
}

test "lists take one seek for each combination" {
  expect cost([
    on("region", :one_of([:text("west"), :text("north")])),
    on("day", :one_of([:int(9), :int(3), :int(15)])),
    on("product", :one_of([:int(2), :int(8)])),
  ]) == (12, 12)
}

test "a day alone takes two seeks for each region, and one to find that there are no more" {
  expect cost([on("day", :equals(:int(5)))]) == (40, 9)
  expect cost([on("day", :equals(:int(5))), on("product", :equals(:int(5)))]) == (4, 9)
}
