// Reads small maps through prepared queries. Each row is named by its value.
import skipscan { Column, CompoundMap, first_per, on }
import ./rows { page }
import ./small_map { east, jam, north, only_tea, six_sales, tea, ten_sales, west }

test "a prepared query sees the edits between its pages" {
  var sales = ten_sales()
  teas = sales.prepare(only_tea(), groups: first_per("region", 2))
  expect page(teas.query(sales, limit: 2)) == ([1, 4], true)
  _ = sales.put([north, :int(9), tea], 11)
  expect sales.rename("region", :missing, :text("central")) == 2
  expect page(teas.query(sales, after: [east, :int(2), tea])) == ([11, 7], false)
  expect teas.scan(sales).map(row => copy row.value) == [9, 10, 1, 4, 11, 7]
}

test "a prepared query reads a map with other columns as that map's own query would" {
  teas = ten_sales().prepare(only_tea(), :backward)
  var prices = CompoundMap<Int>.new([
    Column { name: "product", kind: :text, order: :descending },
    Column { name: "size", kind: :int },
  ])

  for at, product in [tea, jam, tea] { _ = prices.put([product, :int(at)], at) }
  expect page(teas.query(prices)) == ([2, 0], false)
  numbered = CompoundMap<Int>.new([Column { name: "product", kind: :int }])
  expect teas.query(numbered) fails :wrong_kind("product")
}

test "a prepared query follows the order of whichever map it reads" {
  (rising, falling) = (six_sales(), six_sales(:descending))
  later = rising.prepare([on("day", :at_least(:int(2)))], groups: first_per("region", 1))
  expect page(later.query(rising)) == ([2, 5], false) and later.query(rising).seeks == 5
  expect page(later.query(falling)) == ([3, 6], false) and later.query(falling).seeks == 3
  expect page(later.query(rising)) == ([2, 5], false)
}

test "a prepared query finds a text that came later, and doesn't take it for one that has gone" {
  var sales = six_sales()
  in_west = sales.prepare([on("region", :equals(west))])
  in_east = sales.prepare([on("region", :equals(east))])
  expect page(in_west.query(sales)) == ([], false) and in_west.query(sales).seeks == 1

  for day in 1..=3 { expect sales.remove([east, :int(day)]) == day }
  _ = sales.put([west, :int(1)], 7)
  expect page(in_west.query(sales)) == ([7], false) and in_west.query(sales).seeks == 1
  expect page(in_east.query(sales)) == ([], false) and in_east.query(sales).seeks == 1
}

test "on a map without the group's column, a prepared query's problem is that and not its limit" {
  later = six_sales().prepare([on("day", :at_least(:int(2)))], groups: first_per("region", 1))
  days = CompoundMap<Int>.new([Column { name: "day", kind: :int }])
  expect later.query(days, limit: 0) fails :unknown_column("region")
  expect later.scan(days) fails :unknown_column("region")
}
