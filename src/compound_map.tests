import random
import ../plain/plain_map
import ../tests/model

fn on(column: Str, test: conditions.Test) -> Condition { Condition { column, test } }

// A large map, with the plain version and the model beside it. They're given the same changes.
type Trio {
  fast: CompoundMap<Int>,
  plain: plain_map.CompoundMap<Int>,
  entries: Map<List<Value>, Int> = Map(),
}

const days = 1100
const products = 33  // Just enough for each region's day to keep a leaf of its own.

fn Trio.new() -> Trio {
  key_columns = [
    Column { name: "region", kind: :text },
    Column { name: "day", kind: :int, order: :descending },
    Column { name: "product", kind: :text, missing: :first },
  ]

  Trio { fast: CompoundMap.new(key_columns), plain: plain_map.CompoundMap.new(key_columns) }
}

fn keys_of(region: Str, first_day: Int, end_day: Int) -> List<List<Value>> {
  List.filled_by((end_day - first_day) * products, n => [
    Value.text(region),
    :int(first_day + n / products),
    if n % products == 0 { :missing } else { :text("product {n % products}") },
  ])
}

fn Trio.put_all(edit self, keys: [List<Value>]) {
  for n, key in keys {
    replaced = @entries.put(key, n)
    expect @fast.put(key, n) == replaced and @plain.put(key, n) == replaced
  }
}

fn Trio.remove_all(edit self, keys: [List<Value>]) {
  for key in keys {
    removed = @entries.swap_remove(key)
    expect @fast.remove(key) == removed and @plain.remove(key) == removed
  }
}

// The index has at most 512 leaves in a block.
fn Trio.leaf_count(self) -> Int { @fast.store.leaves.count(leaf => leaf.size() > 0) }

fn Trio.check_queries(self) {
  sorted = model.query(@fast.columns, @entries, [])
  expect @fast.size() == sorted.size
  for wanted in [
    List<Condition>(),
    [on("day", :one_of([:int(3), :int(days / 2), :int(days - 1)]))],
    [on("product", :one_of([:missing, :text("product 7")]))],
    [on("region", :at_least(:text("north"))), on("day", :between(:int(250), :int(260)))],
  ] {
    var expected = sorted.filter(entry => model.matches(@fast.columns, wanted, entry.0))
    for direction in Direction.all {
      found = @fast.query(wanted, direction)
      expect found.items.map(row => (row.key(), copy row.value)) == expected
      expect found.seeks == @plain.query(wanted, direction).seeks
      expected.reverse()
    }
  }

  var regions = sorted.map(entry => entry.0[0])
  regions.dedup()
  expect @fast.leading_values() == Results { items: regions, seeks: regions.size + 1 }
  expect @fast.leading_values(:backward).items == regions.reversed()
}

test "queries stay right as several blocks of the index empty and refill" {
  set_time_limit(120s)
  var rng = random.new(1), trio = Trio.new()
  (east, north, west) =
    (keys_of("east", 0, 300), keys_of("north", 0, days), keys_of("west", 0, 300))
  for keys in [east, north, west] { trio.put_all(keys) }
  expect trio.leaf_count() >= 600 + days
  trio.check_queries()

  // Over a thousand leaves in a row go, so the middle blocks do.
  trio.remove_all(north)
  expect trio.leaf_count() <= 600
  trio.check_queries()

  // They come back under other ids, first as wide leaves, and then the blocks at each end go.
  var shuffled = copy north
  rng.shuffle(edit shuffled)
  trio.put_all(shuffled)
  trio.check_queries()
  trio.remove_all(east + west)
  trio.check_queries()

  trio.remove_all(shuffled)
  expect trio.leaf_count() == 0
  trio.check_queries()
  trio.put_all(north.reversed())
  expect trio.leaf_count() >= days
  trio.check_queries()
}

test "a rename frees the old text, and one that changes nothing doesn't keep the new" {
  var map = Trio.new().fast
  for key in keys_of("east", 0, 3) { _ = map.put(key, 0) }
  expect map.rename("region", :text("east"), :text("south")) == 3 * products
  expect map.rename("region", :text("east"), :text("west")) == 0
  expect map.store.columns[0].code_of(:text(each("east", "west"))) is none
}
