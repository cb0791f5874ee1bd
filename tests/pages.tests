// Reads a small map by pages and by groups. Each row is named by its value.
import skipscan { Column, CompoundMap, Condition, Problem, Value, first_per, on }
import ./rows { page }
import ./small_map { all_ten, east, jam, no_sales, north, six_sales, tea, ten_sales, west }

fn only_tea() -> List<Condition> { [on("product", :equals(tea))] }

test "a limit cuts the rows, and the answer says whether more follow" {
  sales = ten_sales()
  expect page(sales.query(only_tea(), limit: 3)) == ([1, 4, 5], true)
  expect page(sales.query(only_tea(), :backward, limit: 5)) == ([10, 9, 7, 5, 4], true)
  expect page(sales.query(only_tea(), limit: each(6, 7))) == ([1, 4, 5, 7, 9, 10], false)
  expect page(sales.query(only_tea())) == ([1, 4, 5, 7, 9, 10], false)
}

test "the next page starts after the last row of the one before" {
  sales = ten_sales()
  expect page(sales.query(only_tea(), after: [east, :missing, tea], limit: 3))
    == ([7, 9, 10], false)
  expect page(sales.query(only_tea(), :backward, after: [north, :int(1), tea], limit: 2))
    == ([5, 4], true)
}

test "a place may be short, and needn't be in the map" {
  sales = ten_sales()
  expect page(sales.query([], after: [east, :int(2)])) == ([5, 6, 7, 8, 9, 10], false)
  expect page(sales.query([], :backward, after: [east, :int(2)])) == ([1], false)
  expect page(sales.query([], after: [east, :int(2), :text("milk")]))
    == ([4, 5, 6, 7, 8, 9, 10], false)
  expect page(sales.query([], after: [:text("south")])) == ([8, 9, 10], false)
  expect page(sales.query([], :backward, after: [:text("south")])) == ([7, 6, 5, 4, 3, 2, 1], false)
  expect page(sales.query([], after: [:missing])) == ([], false)
  expect page(sales.query([], :backward, after: [:missing], limit: 1)) == ([8], true)
}

test "each group gives its first matching rows" {
  sales = ten_sales()
  (regions, days) = (first_per("region", 1), first_per("day", 1))
  expect page(sales.query([], groups: regions)) == ([1, 6, 8, 9], false)
  expect page(sales.query([], :backward, groups: regions)) == ([10, 8, 7, 5], false)
  expect page(sales.query(only_tea(), groups: regions)) == ([1, 7, 9], false)
  expect page(sales.query([], groups: days)) == ([1, 2, 5, 6, 7, 8, 9, 10], false)
  early = [on("day", :at_most(:int(2))), on("product", :is_present)]
  expect page(sales.query(early, groups: days)) == ([3, 7, 9, 10], false)
  expect page(sales.query([], groups: first_per("product", 1))) == (all_ten, false)
}

test "pages of groups join up, and a place gives its group no fresh count" {
  sales = ten_sales()
  groups = first_per("region", 2)
  var place: List<Value>? = none
  pages: List<(List<Int>, Bool)> = [([1, 2, 6], true), ([7, 8, 9], true), ([10], false)]
  for expected in pages {
    found = sales.query([], groups: groups, after: place, limit: 3)
    expect page(found) == expected
    place = found.items.last()?.key()
  }

  expect page(sales.query([], groups: groups, after: [east, :int(3), tea], limit: 3))
    == ([2, 6, 7], true)
  expect page(sales.query([], groups: groups, after: [east, :int(2)], limit: 3))
    == ([6, 7, 8], true)
  expect page(sales.query([], groups: first_per("day", 1), after: [east]))
    == ([6, 7, 8, 9, 10], false)
  expect page(sales.query([], :backward, groups: first_per("region", 1), limit: 4))
    == ([10, 8, 7, 5], false)
}

test "a scan leaves a group only when it's asked for the next row" {
  sales = ten_sales()
  var rows = sales.scan([], groups: first_per("region", 2), after: [east, :int(3), tea])
  expect rows.next()?.value == 2 and rows.seeks == 1
  expect rows.next()?.value == 6 and rows.seeks == 2
  expect rows.next()?.value == 7 and rows.seeks == 2
  expect rows.next()?.value == 8 and rows.seeks == 3
  expect rows.next()?.value == 9 and rows.next()?.value == 10 and rows.seeks == 3

  // Nothing can follow the missing region, so there's no jump to make.
  expect rows.next() is none and rows.next() is none and rows.seeks == 3
}

test "a row's key is still a place after the map is edited" {
  var sales = ten_sales()
  first = sales.query([], limit: 4)
  expect page(first) == ([1, 2, 3, 4], true)
  place = first.items[3].key()
  expect sales.remove(place) == 4 and sales.remove([north, :int(5), jam]) == 6
  _ = sales.put([east, :int(9), tea], 11)
  _ = sales.put([east, :int(1), :text("oil")], 12)
  expect page(sales.query([], after: place, limit: 4)) == ([12, 5, 7, 8], true)
}

test "a rename between pages can repeat some entries under their new keys, and miss others" {
  var sales = six_sales()
  expect page(sales.query([], limit: 2)) == ([1, 2], true)
  expect sales.rename("region", east, west) == 3
  expect sales.rename("region", north, :text("central")) == 3
  rest = sales.query([], after: [east, :int(2)])
  expect page(rest) == ([1, 2, 3], false) and rest.items.all(row => row.key()[0] == west)
}

test "a removal between pages can give a group more than its count" {
  var sales = six_sales()
  groups = first_per("region", 2)
  expect page(sales.query([], groups: groups, limit: 2)) == ([1, 2], true)
  expect sales.remove([east, :int(1)]) == 1
  rest = sales.query([], groups: groups, after: [east, :int(2)])
  expect page(rest) == ([3, 4, 5], false) and rest.seeks == 3
}

test "a recount jumps over the keys that don't match, and counts those seeks" {
  var sales =
    CompoundMap<Int>.new(["region", "day", "product"].map(name => Column { name, kind: :int }))
  for n in 0..2000 { _ = sales.put([:int(1), :int(n / 10), :int(n % 10)], n) }
  found = sales.query(
    [on("product", :at_most(:int(4)))],
    groups: first_per("region", 753),
    after: [:int(1), :int(149), :int(9)],
    limit: 10,
  )
  expect page(found) == ([1500, 1501, 1502], false)

  // One to start, one to leave each of 150 days, and one to leave the region.
  expect found.seeks == 152
}

test "a prepared query sees the edits between its pages" {
  var sales = ten_sales()
  teas = sales.prepare(only_tea(), groups: first_per("region", 2))
  expect page(teas.query(sales, limit: 2)) == ([1, 4], true)
  _ = sales.put([north, :int(9), tea], 11)
  expect sales.rename("region", :missing, :text("central")) == 2
  expect page(teas.query(sales, after: [east, :int(2), tea])) == ([11, 7], false)
  expect teas.scan(sales).map(row => copy row.value) == [9, 10, 1, 4, 11, 7]
}

test "a prepared query reads a map with other columns as that map's own query would" {
  teas = ten_sales().prepare(only_tea(), :backward)
  var prices = CompoundMap<Int>.new([
    Column { name: "product", kind: :text, order: :descending },
    Column { name: "size", kind: :int },
  ])

  for at, product in [tea, jam, tea] { _ = prices.put([product, :int(at)], at) }
  expect page(teas.query(prices)) == ([2, 0], false)
  numbered = CompoundMap<Int>.new([Column { name: "product", kind: :int }])
  expect teas.query(numbered) fails :wrong_kind("product")
}

test "a prepared query follows the order of whichever map it reads" {
  (rising, falling) = (six_sales(), six_sales(:descending))
  later = rising.prepare([on("day", :at_least(:int(2)))], groups: first_per("region", 1))
  expect page(later.query(rising)) == ([2, 5], false) and later.query(rising).seeks == 5
  expect page(later.query(falling)) == ([3, 6], false) and later.query(falling).seeks == 3
  expect page(later.query(rising)) == ([2, 5], false)
}

test "a prepared query finds a text that came later, and doesn't take it for one that has gone" {
  var sales = six_sales()
  in_west = sales.prepare([on("region", :equals(west))])
  in_east = sales.prepare([on("region", :equals(east))])
  expect page(in_west.query(sales)) == ([], false) and in_west.query(sales).seeks == 1

  for day in 1..=3 { expect sales.remove([east, :int(day)]) == day }
  _ = sales.put([west, :int(1)], 7)
  expect page(in_west.query(sales)) == ([7], false) and in_west.query(sales).seeks == 1
  expect page(in_east.query(sales)) == ([], false) and in_east.query(sales).seeks == 1
}

test "on a map without the group's column, a prepared query's problem is that and not its limit" {
  later = six_sales().prepare([on("day", :at_least(:int(2)))], groups: first_per("region", 1))
  days = CompoundMap<Int>.new([Column { name: "day", kind: :int }])
  expect later.query(days, limit: 0) fails :unknown_column("region")
  expect later.scan(days) fails :unknown_column("region")
}

test "options that don't fit are refused, even if the map is empty or nothing can match" {
  sales = each(ten_sales(), no_sales())
  wanted = each(List<Condition>(), [on("product", :one_of([]))])
  expect sales.query(wanted, after: []) fails :wrong_place_size(most: 3, given: 0)
  expect sales.query(wanted, after: [east, :int(2), tea, tea]) fails :wrong_place_size(
    most: 3,
    given: 4,
  )
  expect sales.query(wanted, after: [east, tea]) fails :wrong_kind("day")
  expect sales.scan(wanted, after: [east, tea]) fails :wrong_kind("day")
  expect sales.query(wanted, groups: first_per("Day", 1)) fails :unknown_column("Day")
  expect sales.query(wanted, groups: first_per("day", 0)) fails :count_below_one(0)
  expect sales.scan(wanted, groups: first_per("day", -1)) fails :count_below_one(-1)
  expect sales.query(wanted, limit: 0) fails :limit_below_one(0)
  expect sales.query(wanted, limit: -1) fails :limit_below_one(-1)
}

fn two_regions() -> CompoundMap<Int> {
  var map = CompoundMap<Int>.new(["region", "day"].map(name => Column { name, kind: :int }))
  for n in 0..20 { _ = map.put([:int(1 + n / 10), :int(n % 10)], n) }
  map
}

fn problem_of(call: fn() -> Int fails Problem) -> Problem? {
  _ = call() catch problem { return problem }
  none
}

test "a problem is about the conditions first, and then the groups, the place and the limit" {
  map = two_regions()
  wanted = each(List<Condition>(), [on("colour", :is_present)])
  groups = each(none, some(first_per("region", 0)))
  place: List<Value>? = if each(false, true) { [:text("x")] } else { none }
  limit = each(none, some(0))

  var problems = List<Problem>()
  if not wanted.is_empty() { problems.push(:unknown_column("colour")) }
  if groups is not none { problems.push(:count_below_one(0)) }
  if place is not none { problems.push(:wrong_kind("region")) }
  first = copy problems.first()
  expect problem_of(() => map.scan(wanted, :forward, groups, place).seeks) == first
  expect problem_of(() => map.prepare(wanted, :forward, groups).scan(map, place).seeks) == first

  if limit is not none { problems.push(:limit_below_one(0)) }
  expect problem_of(() => map.query(wanted, :forward, groups, place, limit).seeks)
    == problems.first()
  expect problem_of(() => map.prepare(wanted, :forward, groups).query(map, place, limit).seeks)
    == problems.first()
}

test "the greatest number is fine as a count and as a limit" {
  groups = each(none, some(first_per("region", Int.max_value())))
  expect page(ten_sales().query([], groups: groups, limit: Int.max_value())) == (all_ten, false)
}
