import random
import ../tests/checked_map { CheckedMap }
import ../tests/model

fn on(column: Str, test: conditions.Test) -> Condition { Condition { column, test } }

const days = 1100
const products = 33  // Just enough for each region's day to keep a leaf of its own.

const sales_columns = [
  Column { name: "region", kind: :text },
  Column { name: "day", kind: :int, order: :descending },
  Column { name: "product", kind: :text, missing: :first },
]

fn keys_of(region: Str, first_day: Int, end_day: Int) -> List<List<Value>> {
  List.filled_by((end_day - first_day) * products, n => [
    Value.text(region),
    :int(first_day + n / products),
    if n % products == 0 { :missing } else { :text("product {n % products}") },
  ])
}

fn put_all(edit sales: CheckedMap, keys: [List<Value>]) {
  for n, key in keys { sales.put(key, n) }
}

fn remove_all(edit sales: CheckedMap, keys: [List<Value>]) {
  for key in keys { sales.remove(key) }
}

// The index has at most 512 leaves in a block.
fn leaf_count(sales: CheckedMap) -> Int { sales.map.store.leaves.count(leaf => leaf.size() > 0) }

fn check_queries(sales: CheckedMap) {
  sorted = sales.matching([])
  expect sales.map.size() == sorted.size
  for wanted in [
    List<Condition>(),
    [on("day", :one_of([:int(3), :int(days / 2), :int(days - 1)]))],
    [on("product", :one_of([:missing, :text("product 7")]))],
    [on("region", :at_least(:text("north"))), on("day", :between(:int(250), :int(260)))],
  ] {
    sales.check_rows(wanted, sorted.filter(entry => model.matches(sales_columns, wanted, entry.0)))
    sales.check_against_plain(wanted)
  }

  sales.check_leading_values()
}

test "queries stay right as several blocks of the index empty and refill" {
  set_time_limit(120s)
  var rng = random.new(1), sales = CheckedMap.with_plain(sales_columns)
  (east, north, west) =
    (keys_of("east", 0, 300), keys_of("north", 0, days), keys_of("west", 0, 300))
  for keys in [east, north, west] { put_all(edit sales, keys) }
  expect leaf_count(sales) >= 600 + days
  check_queries(sales)

  // Over a thousand leaves in a row go, so the middle blocks do.
  remove_all(edit sales, north)
  expect leaf_count(sales) <= 600
  check_queries(sales)

  // They come back under other ids, first as wide leaves, and then the blocks at each end go.
  var shuffled = copy north
  rng.shuffle(edit shuffled)
  put_all(edit sales, shuffled)
  check_queries(sales)
  remove_all(edit sales, east + west)
  check_queries(sales)

  remove_all(edit sales, shuffled)
  expect leaf_count(sales) == 0
  check_queries(sales)
  put_all(edit sales, north.reversed())
  expect leaf_count(sales) >= days
  check_queries(sales)
}

test "a rename frees the old text, and one that changes nothing doesn't keep the new" {
  var map = CompoundMap<Int>.new(sales_columns)
  for key in keys_of("east", 0, 3) { _ = map.put(key, 0) }
  expect map.rename("region", :text("east"), :text("south")) == 3 * products
  expect map.rename("region", :text("east"), :text("west")) == 0
  expect map.store.columns[0].code_of(:text(each("east", "west"))) is none
}
