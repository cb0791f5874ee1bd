// Reads a small map by pages and by groups. Each row is named by its value.
import skipscan { Column, CompoundMap, Condition, Results, Row, Value, on }

const east = Value.text("east")
const north = Value.text("north")
const jam = Value.text("jam")
const tea = Value.text("tea")

fn no_sales() -> CompoundMap<Int> {
  CompoundMap<Int>.new([
    Column { name: "region", kind: :text },
    Column { name: "day", kind: :int, order: :descending },
    Column { name: "product", kind: :text, missing: :first },
  ])
}

fn ten_sales() -> CompoundMap<Int> {
  keys: List<List<Value>> = [
    [east, :int(3), tea],
    [east, :int(2), :missing],
    [east, :int(2), jam],
    [east, :int(2), tea],
    [east, :missing, tea],
    [north, :int(5), jam],
    [north, :int(1), tea],
    [:text("west"), :int(4), jam],
    [:missing, :int(2), tea],
    [:missing, :int(1), tea],
  ]

  var sales = no_sales()
  for at, key in keys { _ = sales.put(key, at + 1) }
  sales
}

fn only_tea() -> List<Condition> { [on("product", :equals(tea))] }

// The rows, and whether more follow.
fn page(found: Results<Row<Int>>) -> (List<Int>, Bool) {
  (found.items.map(row => copy row.value), found.has_more)
}

test "a limit cuts the rows, and the answer says whether more follow" {
  sales = ten_sales()
  expect page(sales.query(only_tea(), limit: 3)) == ([1, 4, 5], true)
  expect page(sales.query(only_tea(), :backward, limit: 5)) == ([10, 9, 7, 5, 4], true)
  expect page(sales.query(only_tea(), limit: each(6, 7))) == ([1, 4, 5, 7, 9, 10], false)
  expect page(sales.query(only_tea())) == ([1, 4, 5, 7, 9, 10], false)
}

test "the next page starts after the last row of the one before" {
  sales = ten_sales()
  expect page(sales.query(only_tea(), after: [east, :missing, tea], limit: 3))
    == ([7, 9, 10], false)
  expect page(sales.query(only_tea(), :backward, after: [north, :int(1), tea], limit: 2))
    == ([5, 4], true)
}

test "a place may be short, and needn't be in the map" {
  sales = ten_sales()
  expect page(sales.query([], after: [east, :int(2)])) == ([5, 6, 7, 8, 9, 10], false)
  expect page(sales.query([], :backward, after: [east, :int(2)])) == ([1], false)
  expect page(sales.query([], after: [east, :int(2), :text("milk")]))
    == ([4, 5, 6, 7, 8, 9, 10], false)
  expect page(sales.query([], after: [:text("south")])) == ([8, 9, 10], false)
  expect page(sales.query([], :backward, after: [:text("south")])) == ([7, 6, 5, 4, 3, 2, 1], false)
  expect page(sales.query([], after: [:missing])) == ([], false)
  expect page(sales.query([], :backward, after: [:missing], limit: 1)) == ([8], true)
}

test "a row's key is still a place after the map is edited" {
  var sales = ten_sales()
  first = sales.query([], limit: 4)
  expect page(first) == ([1, 2, 3, 4], true)
  place = first.items[3].key()
  expect sales.remove(place) == 4 and sales.remove([north, :int(5), jam]) == 6
  _ = sales.put([east, :int(9), tea], 11)
  _ = sales.put([east, :int(1), :text("oil")], 12)
  expect page(sales.query([], after: place, limit: 4)) == ([12, 5, 7, 8], true)
}

test "options that don't fit are refused, even if the map is empty or nothing can match" {
  sales = each(ten_sales(), no_sales())
  wanted = each(List<Condition>(), [on("product", :one_of([]))])
  expect sales.query(wanted, after: []) fails :wrong_place_size(most: 3, given: 0)
  expect sales.query(wanted, after: [east, :int(2), tea, tea]) fails :wrong_place_size(
    most: 3,
    given: 4,
  )
  expect sales.query(wanted, after: [east, tea]) fails :wrong_kind("day")
  expect sales.scan(wanted, after: [east, tea]) fails :wrong_kind("day")
  expect sales.query(wanted, limit: 0) fails :limit_below_one(0)
  expect sales.query(wanted, limit: -1) fails :limit_below_one(-1)
}

test "the greatest number is fine as a limit" {
  expect page(ten_sales().query([], limit: Int.max_value()))
    == ([1, 2, 3, 4, 5, 6, 7, 8, 9, 10], false)
}
