import random
import ./plain/plain_map
import ./tests/model

fn empty_sales() -> CompoundMap<Int> {
  CompoundMap<Int>.new([
    Column { name: "region", kind: :text },
    Column { name: "day", kind: :int, order: :descending, missing: :first },
  ])
}

test "a key's value can be set, edited, replaced and removed" {
  var sales = empty_sales()
  key: List<Value> = [:text("north"), :int(3)]
  expect sales.put(key, 10) is none
  expect sales.put([:text("north"), :missing], 7) is none
  if edit sales.get(key) is some(units) { units += 1 }
  expect sales.put(key, 20) == 11 and sales.size() == 2
  expect sales.remove(key) == 20
  expect sales.remove(key) is none and sales.get(key) is none
  expect sales.get([:text("north"), :missing]) == 7 and sales.size() == 1
}

test "a map needs columns, with different names" {
  day = Column { name: "day", kind: :int }
  expect CompoundMap<Int>.new([]) fails :no_columns
  expect CompoundMap<Int>.new([
    day,
    Column { name: "x", kind: :int },
    Column { ..day, kind: :text },
  ]) fails :repeated_column("day")
}

test "a key that doesn't fit the columns is refused, and changes nothing" {
  var sales = empty_sales()
  _ = sales.put([:text("north"), :int(3)], 1)
  expect sales.put([:text("north")], 2) fails :wrong_key_size(expected: 2, given: 1)
  expect sales.get([]) fails :wrong_key_size(expected: 2, given: 0)
  expect sales.remove([:text("north"), :int(3), :missing]) fails :wrong_key_size(
    expected: 2,
    given: 3,
  )
  expect sales.put([:int(3), :int(3)], 2) fails :wrong_kind("region")
  expect sales.remove([:text("north"), :text("3")]) fails :wrong_kind("day")
  expect sales.size() == 1 and sales.get([:text("north"), :int(3)]) == 1
}

expect "{Problem.wrong_key_size(expected: 2, given: 3)}" == "a key needs 2 values, not 3"

test "a query refuses a condition that doesn't fit" {
  sales = empty_sales()
  expect sales.query([on("week", :is_present)]) fails :unknown_column("week")
  expect sales.query([on("region", :one_of([])), on("day", :equals(:text("3")))]) fails :wrong_kind(
    "day"
  )
}

test "a scan seeks only as far as it's read" {
  var sales = empty_sales()
  for region in ["east", "north", "west"] {
    for day in 1..=3 { _ = sales.put([:text(region), :int(day)], day) }
  }

  var rows = sales.scan([on("day", :equals(:int(2)))])
  expect rows.next()?.key() == [:text("east"), :int(2)] and rows.seeks == 2
  expect rows.next()?.key() == [:text("north"), :int(2)] and rows.seeks == 4
  expect rows.next()?.key() == [:text("west"), :int(2)] and rows.seeks == 6
  expect rows.next() is none and rows.next() is none and rows.seeks == 7
}

test "the leading values take one seek each, plus one" {
  var sales = empty_sales()
  expect sales.leading_values() == Results<Value> { items: [], seeks: 1 }
  for region in [Value.text("north"), :missing, :text("nor")] {
    for day in 1..=1000 { _ = sales.put([region, :int(day)], day) }
  }

  expect sales.leading_values()
    == Results<Value> { items: [:text("nor"), :text("north"), :missing], seeks: 4 }
}

// A large map, with the plain version and the model beside it. They're given the same changes.
type Trio {
  fast: CompoundMap<Int>,
  plain: plain_map.CompoundMap<Int>,
  entries: Map<List<Value>, Int> = Map(),
}

const days = 1100
const products = 33  // Just enough for each region's day to keep a leaf of its own.

fn Trio.new() -> Trio {
  key_columns = [
    Column { name: "region", kind: :text },
    Column { name: "day", kind: :int, order: :descending },
    Column { name: "product", kind: :text, missing: :first },
  ]

  Trio { fast: CompoundMap.new(key_columns), plain: plain_map.CompoundMap.new(key_columns) }
}

fn keys_of(region: Str, first_day: Int, end_day: Int) -> List<List<Value>> {
  List.filled_by((end_day - first_day) * products, n => [
    Value.text(region),
    :int(first_day + n / products),
    if n % products == 0 { :missing } else { :text("product {n % products}") },
  ])
}

fn Trio.put_all(edit self, keys: [List<Value>]) {
  for n, key in keys {
    replaced = @entries.put(key, n)
    expect @fast.put(key, n) == replaced and @plain.put(key, n) == replaced
  }
}

fn Trio.remove_all(edit self, keys: [List<Value>]) {
  for key in keys {
    removed = @entries.swap_remove(key)
    expect @fast.remove(key) == removed and @plain.remove(key) == removed
  }
}

// The index has at most 512 leaves in a block.
fn Trio.leaf_count(self) -> Int { @fast.store.leaves.count(leaf => leaf.size() > 0) }

fn Trio.check_queries(self) {
  sorted = model.query(@fast.columns, @entries, [])
  expect @fast.size() == sorted.size
  for wanted in [
    List<Condition>(),
    [on("day", :one_of([:int(3), :int(days / 2), :int(days - 1)]))],
    [on("product", :one_of([:missing, :text("product 7")]))],
    [on("region", :at_least(:text("north"))), on("day", :between(:int(250), :int(260)))],
  ] {
    var expected = sorted.filter(entry => model.matches(@fast.columns, wanted, entry.0))
    for direction in Direction.all {
      found = @fast.query(wanted, direction)
      expect found.items.map(row => (row.key(), copy row.value)) == expected
      expect found.seeks == @plain.query(wanted, direction).seeks
      expected.reverse()
    }
  }

  var regions = sorted.map(entry => entry.0[0])
  regions.dedup()
  expect @fast.leading_values() == Results { items: regions, seeks: regions.size + 1 }
  expect @fast.leading_values(:backward).items == regions.reversed()
}

test "queries stay right as several blocks of the index empty and refill" {
  set_time_limit(120s)
  var rng = random.new(1), trio = Trio.new()
  (east, north, west) =
    (keys_of("east", 0, 300), keys_of("north", 0, days), keys_of("west", 0, 300))
  for keys in [east, north, west] { trio.put_all(keys) }
  expect trio.leaf_count() >= 600 + days
  trio.check_queries()

  // Over a thousand leaves in a row go, so the middle blocks do.
  trio.remove_all(north)
  expect trio.leaf_count() <= 600
  trio.check_queries()

  // They come back under other ids, first as wide leaves, and then the blocks at each end go.
  var shuffled = copy north
  rng.shuffle(edit shuffled)
  trio.put_all(shuffled)
  trio.check_queries()
  trio.remove_all(east + west)
  trio.check_queries()

  trio.remove_all(shuffled)
  expect trio.leaf_count() == 0
  trio.check_queries()
  trio.put_all(north.reversed())
  expect trio.leaf_count() >= days
  trio.check_queries()
}

test "an edit through `get` changes one value, which a query then shows" {
  var sales = empty_sales()
  for day in 1..=3 { _ = sales.put([:text("north"), :int(day)], day) }
  if edit sales.get([:text("north"), :int(2)]) is some(units) { units = 20 }
  expect sales.query([]).items.map(row => copy row.value) == [3, 20, 1]
  expect sales.get([:int(1), :int(2)]) fails :wrong_kind("region")
}
