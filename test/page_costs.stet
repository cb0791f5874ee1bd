// However long its conditions are, reading an answer by pages costs about what reading it whole
// does. This draws maps and lists of many kinds, and compares both the rows and the times.
import random
import skipscan {
  Column, CompoundMap, Condition, Direction, Groups, Missing, Order, Row, Value, first_per, on,
}
import ./support/checks { Mismatch, values_of }

const value_count = 50_000
const page_size = 4

// The pages take a few times as long as one query. If each so much as glanced at every listed
// value, they'd take hundreds.
const most_times_as_long = 40

data Search { wanted: List<Condition>, direction: Direction, groups: Groups? }

type Spelling = numbers | texts | long_texts
type Listing = rising | falling | shuffled
type Call = query | scan

fn Spelling.value(self, n: Int) -> Value {
  match self {
    :numbers => :int(n)
    :texts => :text(n.zero_pad(6))
    :long_texts => :text("a text that is longer than a rank {n.zero_pad(6)}")
  }
}

// The column "id" is at this position, and the two others have two values each.
fn any_map(spelling: Spelling, position: Size, edit rng: random.Rng) -> CompoundMap<Int> {
  var columns = ["a", "b"].map(name => Column { name, kind: :int })
  columns.insert(position, Column {
    name: "id",
    kind: if spelling == :numbers { :int } else { :text },
    order: Order.all[rng.below(2)],
    missing: Missing.all[rng.below(2)],
  })

  var map = CompoundMap<Int>.new(columns)
  for n in 0..4 * value_count {
    var key: List<Value> = [:int(n % 2), :int(n / 2 % 2)]
    key.insert(position, spelling.value(n / 4))
    _ = map.put(key, n)
  }

  map
}

// Half of the listed values are in no key.
fn any_search(spelling: Spelling, listing: Listing, edit rng: random.Rng) -> Search {
  var ids = List.filled_by(value_count, n => spelling.value(2 * n)) + [Value.missing]
  if listing == :falling { ids.reverse() }
  if listing == :shuffled { rng.shuffle(edit ids) }
  var wanted: List<Condition> = [on("id", :one_of(ids))]
  if rng.below(2) == 0 { wanted.push(on("id", :at_least(spelling.value(100)))) }
  if rng.below(2) == 0 { wanted.push(on("b", :equals(:int(1)))) }
  groups = if rng.below(2) == 0 { first_per("id", 3) } else { none }
  Search { wanted, direction: Direction.all[rng.below(2)], groups }
}

// Returns none if that takes too long.
fn read_by_pages(map: CompoundMap<Int>, search: Search, call: Call, most: Duration) -> List<Int>? {
  start = Clock.monotonic()
  prepared = map.prepare(search.wanted, search.direction, search.groups)
  var found = List<Int>(), place: List<Value>? = none
  while Clock.monotonic() - start <= most {
    rows = match call {
      :query => prepared.query(map, place, page_size).items
      :scan => {
        var scan = prepared.scan(map, place)
        var page = List<Row<Int>>()
        for _ in 0..page_size { page.push(scan.next() else break) }
        page
      }
    }

    place = (rows.last() else return found).key()
    for row in rows { found.push(row.value) }
  }

  none
}

// There are a few tries, so that one pause of the machine can't fail the comparison.
fn check(title: Str, map: CompoundMap<Int>, search: Search, call: Call) {
  for _ in 0..5 {
    start = Clock.monotonic()
    whole = map.query(search.wanted, search.direction, search.groups).items
    most = (Clock.monotonic() - start) * most_times_as_long
    found = read_by_pages(map, search, call, most) else continue
    if found.is_empty() or found != values_of(whole) { fail Mismatch { title } }
    return
  }

  fail Mismatch { title: "the time for {title}" }
}

fn main() {
  var rng = random.new(1)
  for spelling in Spelling.all {
    for position in 0..3 {
      map = any_map(spelling, position, edit rng)
      for listing in Listing.all {
        for call in Call.all {
          title = "a {call} of {listing} {spelling} in column {position}"
          check(title, map, any_search(spelling, listing, edit rng), call)
        }
      }
    }
  }
}
