// If a group's matching rows lie side by side, a page deep inside it costs far less than stepping
// through them. This tries that in many kinds of map, and checks each page against the whole
// answer.
import random
import skipscan { Column, CompoundMap, Condition, Direction, Order, Value, first_per, on }
import ./support/checks { Mismatch, quickest, values_of }

const group_size = 200_000
const page_size = 10

// A page takes a few hundred times less than a scan of its group. With a step for each row before
// it, it would take longer than that scan.
const least_times_as_quick = 15

// What follows the region in a key. These make leaves of each kind.
type Shape = days | timestamps | texts | few_products | many_products

fn Shape.key(self, region: Int, n: Int) -> List<Value> {
  (day, product): (Value, Value?) = match self {
    :days => (:int(n), none)
    :timestamps => (:int(n * 86_400_000), none)
    :texts => (:text("a text that is longer than a rank {n.zero_pad(6)}"), none)
    :few_products => (:int(n / 3), :int(n % 3))
    :many_products => (:int(n / 100), :text("product {n % 100}"))
  }

  var key: List<Value> = [:int(region), day]
  if product is some(value) { key.push(value) }
  key
}

// There are three regions, and the middle one is large.
fn any_map(shape: Shape, is_shuffled: Bool, edit rng: random.Rng) -> CompoundMap<Int> {
  sample = shape.key(0, 0)
  var map = CompoundMap<Int>.new(List.filled_by(sample.size, at => Column {
    name: ["region", "day", "product"][at],
    kind: if sample[at] is :text(_) { :text } else { :int },
    order: Order.all[rng.below(2)],
  }))

  for n in 0..group_size {
    _ = map.put(shape.key(1, if is_shuffled { n * 7919 % group_size } else { n }), n)
  }

  for region in [0, 2] { _ = map.put(shape.key(region, 1000), -1 - region) }
  map
}

fn time_of(work: fn() -> Int fails skipscan.Problem) -> Duration {
  quickest(5, _ => {
    start = Clock.monotonic()
    _ = work()
    Clock.monotonic() - start
  })
}

fn check(title: Str, map: CompoundMap<Int>, wanted: [Condition], direction: Direction, depth: Int) {
  stepping = time_of(() => map.scan(wanted, direction).count())
  place = map.query(wanted, direction, limit: depth + 1).items[depth].key()

  // The count ends long before the place, around it, on its page, or never.
  for count in [depth / 2, depth - 1, depth, depth + 1, depth + 5, Int.max_value()] {
    groups = first_per("region", count)
    whole = map.query(wanted, direction, groups).items
    earlier_regions = Int(whole[0].key()[0] != place[0])  // Each has one row.
    passed = min(depth + 1, earlier_regions + min(count, group_size))
    found = map.query(wanted, direction, groups, place, page_size).items
    if values_of(found) != values_of(whole[passed..].first_items(page_size)) {
      fail Mismatch { title }
    }

    paging = time_of(() => map.query(wanted, direction, groups, place, page_size).seeks)
    if paging * least_times_as_quick > stepping { fail Mismatch { title: "the time for {title}" } }
  }
}

fn main() {
  var rng = random.new(1)
  for shape in Shape.all {
    for is_shuffled in [false, true] {
      map = any_map(shape, is_shuffled, edit rng)
      (low, high) = (shape.key(1, 500)[1], shape.key(1, group_size - 500)[1])
      for wanted in [
        List<Condition>(),
        [on("region", :equals(:int(1)))],
        [on("day", :is_present)],
        [on("day", :between(low, high))],
      ] {
        for direction in Direction.all {
          depth = group_size * 3 / 4 + rng.below(group_size / 5)
          check("{shape}, {direction}", map, wanted, direction, depth)
        }
      }
    }
  }
}
