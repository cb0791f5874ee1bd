// Times the package on two years of a retailer's sales, as an ordinary caller would use it. Each
// part prints a digest of its answers and seeks, so that two builds can be compared. The times go
// to standard error.
import random
import skipscan { Column, CompoundMap, Condition, Direction, Row, Value, on }

const region_names: List<Text> = [
  "north", "south", "east", "west", "central", "coast",
  "highlands", "islands", "lakes", "metro", "plains", "valley",
]

const days = 730
const product_count = 2000

type Shop { regions: List<Value>, products: List<Value> }

// The positions of a sale's region and product in the Shop's lists.
data Sale { region: Int, product: Int }

// The last product is the missing one.
fn Shop.new() -> Shop {
  kinds = ["tea", "soap", "bread", "rice", "candle", "pasta", "jam", "socks"]
  var products = List.filled_by(product_count, n => {
    Value.text("{kinds[n % kinds.size]}-{(n * 7919 % 100_000).zero_pad(5)}")
  })

  products.push(:missing)
  Shop { regions: region_names.map(name => Value.text(name)), products }
}

fn Shop.key(self, day: Int, sale: Sale) -> [Value; 3] {
  [@regions[sale.region], :int(day), @products[sale.product]]
}

// About one product in six sells in each region. The sales come in no order.
fn sales_on(day: Int) -> List<Sale> {
  var rng = random.new(day), sales = List<Sale>()
  for region in 0..region_names.size {
    for product in 0..=product_count {
      if rng.below(6) == 0 { sales.push(Sale { region, product }) }
    }
  }

  rng.shuffle(edit sales)
  sales
}

type Tally { count: Int = 0, seeks: Int = 0, digest: Int = 0, time: Duration = 0s }

fn Tally.add(edit self, number: Int) { @digest = @digest *% 31 +% number }

fn Tally.add_values(edit self, values: [Value]) {
  for value in values {
    @add(match value {
      :missing => -1
      :int(number) => number
      :text(text) => text.size + text[text.size - 1]
    })
  }
}

fn Tally.add_row(edit self, row: Row<Int>) {
  @add_values(row.key())
  @add(row.value)
  @count += 1
}

fn Tally.timed(edit self, work: fn(edit Tally) fails skipscan.Problem) {
  start = Clock.monotonic()
  work(edit self)
  @time += Clock.monotonic() - start
}

fn Tally.report(self, title: Str) {
  Console.print("{title}: {@count} items, {@seeks} seeks, digest {@digest}")
  Log.line("{title}: {@time.ms()} ms")
}

fn direction_of(turn: Int) -> Direction {
  if turn % 2 == 0 { :forward } else { :backward }
}

fn put_all(shop: Shop, edit map: CompoundMap<Int>) {
  var puts = Tally {}
  for day in 0..days {
    sales = sales_on(day)
    puts.timed((edit tally) => {
      for sale in sales {
        tally.add(map.put(shop.key(day, sale), day + sale.product) else 1)
      }
    })
  }

  puts.count = map.size()
  puts.report("puts")
}

// Half of the keys are of real sales, and the rest are drawn at random, so most of those miss.
fn look_up(shop: Shop, map: CompoundMap<Int>) {
  var rng = random.new(1), wanted = List<(u16, u8, u16)>()
  for day in 0..days {
    for sale in sales_on(day)[..685] { wanted.push((u16(day), u8(sale.region), u16(sale.product))) }
  }

  while wanted.size < 1_000_000 {
    wanted.push(
      (u16(rng.below(days)), u8(rng.below(region_names.size)), u16(rng.below(product_count)))
    )
  }

  rng.shuffle(edit wanted)
  var lookups = Tally {}
  lookups.timed((edit tally) => {
    for (day, region, product) in wanted {
      if map.get(shop.key(day, Sale { region, product })) is some(units) {
        tally.add(units)
        tally.count += 1
      }
    }
  })

  lookups.report("lookups")
}

fn list_regions(map: CompoundMap<Int>) {
  var listings = Tally {}
  listings.timed((edit tally) => {
    for turn in 0..1000 {
      found = map.leading_values(direction_of(turn))
      tally.add_values(found.items)
      tally.count += found.items.size
      tally.seeks += found.seeks
    }
  })

  listings.report("listings")
}

fn run_queries(
  title: Str,
  map: CompoundMap<Int>,
  count: Int,
  conditions: fn(edit random.Rng) -> List<Condition>,
) {
  var rng = random.new(count), queries = Tally {}
  for turn in 0..count {
    wanted = conditions(edit rng)
    queries.timed((edit tally) => {
      found = map.query(wanted, direction_of(turn))
      for row in found.items { tally.add_row(row) }
      tally.seeks += found.seeks
    })
  }

  queries.report(title)
}

fn scan_weeks(map: CompoundMap<Int>) {
  var rng = random.new(2), scans = Tally {}
  scans.timed((edit tally) => {
    for turn in 0..10_000 {
      var rows = map.scan([some_days(edit rng, 7)], direction_of(turn))
      for _ in 0..20 { tally.add_row(rows.next() else break) }
      tally.seeks += rows.seeks
    }
  })

  scans.report("scans of a week")
}

fn remove_oldest(shop: Shop, edit map: CompoundMap<Int>) {
  var removals = Tally {}
  for day in 0..100 {
    sales = sales_on(day)
    removals.timed((edit tally) => {
      for sale in sales { tally.add(map.remove(shop.key(day, sale)) else -1) }
    })
  }

  removals.count = map.size()
  removals.report("removals")
}

fn some_days(edit rng: random.Rng, count: Int) -> Condition {
  first = rng.below(days - count + 1)
  on("day", :between(:int(first), :int(first + count - 1)))
}

fn some_of(edit rng: random.Rng, column: Str, values: [Value], count: Int) -> Condition {
  var positions = List.filled_by(values.size, at => at)
  rng.shuffle(edit positions)
  on(column, :one_of(positions[..count].map(at => values[at])))
}

fn main() {
  shop = Shop.new()
  var map = CompoundMap<Int>.new([
    Column { name: "region", kind: :text },
    Column { name: "day", kind: :int, order: :descending },
    Column { name: "product", kind: :text },
  ])

  put_all(shop, edit map)
  look_up(shop, map)
  list_regions(map)
  run_queries("one day", map, 1000, (edit rng) => [on("day", :equals(:int(rng.below(days))))])
  run_queries("a month in three regions", map, 100, (edit rng) => [
    some_of(edit rng, "region", shop.regions, 3),
    some_days(edit rng, 30),
  ])

  run_queries("one product", map, 100, (edit rng) => [
    on("product", :equals(shop.products[rng.below(product_count)])),
  ])

  run_queries("50 products", map, 10, (edit rng) => [
    some_of(edit rng, "product", shop.products, 50),
  ])
  run_queries("1,000 products", map, 2, (edit rng) => [
    some_of(edit rng, "product", shop.products, 1000),
  ])
  run_queries("everything", map, 2, (edit _) => [])
  scan_weeks(map)
  remove_oldest(shop, edit map)
}
