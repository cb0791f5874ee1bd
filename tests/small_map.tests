// The small map of the tickets' cases. Each row is named by its value.
import skipscan { Column, CompoundMap, Results, Row, Value }

pub const east = Value.text("east")
pub const north = Value.text("north")
pub const jam = Value.text("jam")
pub const tea = Value.text("tea")
pub const all_ten: List<Int> = [1, 2, 3, 4, 5, 6, 7, 8, 9, 10]

pub fn no_sales() -> CompoundMap<Int> {
  CompoundMap<Int>.new([
    Column { name: "region", kind: :text },
    Column { name: "day", kind: :int, order: :descending },
    Column { name: "product", kind: :text, missing: :first },
  ])
}

pub fn ten_sales() -> CompoundMap<Int> {
  keys: List<List<Value>> = [
    [east, :int(3), tea],
    [east, :int(2), :missing],
    [east, :int(2), jam],
    [east, :int(2), tea],
    [east, :missing, tea],
    [north, :int(5), jam],
    [north, :int(1), tea],
    [:text("west"), :int(4), jam],
    [:missing, :int(2), tea],
    [:missing, :int(1), tea],
  ]

  var sales = no_sales()
  for at, key in keys { _ = sales.put(key, at + 1) }
  sales
}

// The rows, and whether more follow.
pub fn page(found: Results<Row<Int>>) -> (List<Int>, Bool) {
  (found.items.map(row => copy row.value), found.has_more)
}
