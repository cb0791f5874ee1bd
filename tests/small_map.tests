// Maps that are small enough to work out their answers by hand. Each row is named by its value.
import skipscan { Column, CompoundMap, Condition, Order, Value, on }

pub const east = Value.text("east")
pub const north = Value.text("north")
pub const west = Value.text("west")
pub const jam = Value.text("jam")
pub const tea = Value.text("tea")
pub const all_ten: List<Int> = [1, 2, 3, 4, 5, 6, 7, 8, 9, 10]

pub fn no_sales() -> CompoundMap<Int> {
  CompoundMap<Int>.new([
    Column { name: "region", kind: :text },
    Column { name: "day", kind: :int, order: :descending },
    Column { name: "product", kind: :text, missing: :first },
  ])
}

pub fn ten_sales() -> CompoundMap<Int> {
  keys: List<List<Value>> = [
    [east, :int(3), tea],
    [east, :int(2), :missing],
    [east, :int(2), jam],
    [east, :int(2), tea],
    [east, :missing, tea],
    [north, :int(5), jam],
    [north, :int(1), tea],
    [west, :int(4), jam],
    [:missing, :int(2), tea],
    [:missing, :int(1), tea],
  ]

  var sales = no_sales()
  for at, key in keys { _ = sales.put(key, at + 1) }
  sales
}

// East's days 1 to 3 hold 1, 2 and 3, and north's hold 4, 5 and 6.
pub fn six_sales(day_order: Order = :ascending) -> CompoundMap<Int> {
  var sales = CompoundMap<Int>.new([
    Column { name: "region", kind: :text },
    Column { name: "day", kind: :int, order: day_order },
  ])

  for at, region in [east, north] {
    for day in 1..=3 { _ = sales.put([region, :int(day)], 3 * at + day) }
  }

  sales
}

pub fn only_tea() -> List<Condition> { [on("product", :equals(tea))] }
