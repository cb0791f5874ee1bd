// Reads a small map by pages and by groups. Each row is named by its value.
import skipscan { Column, CompoundMap, Value, first_per, on }
import ./rows { page }
import ./small_map { all_ten, east, jam, north, only_tea, six_sales, tea, ten_sales, west }

test "a limit cuts the rows, and the answer says whether more follow" {
  sales = ten_sales()
  expect page(sales.query(only_tea(), limit: 3)) == ([1, 4, 5], true)
  expect page(sales.query(only_tea(), :backward, limit: 5)) == ([10, 9, 7, 5, 4], true)
  expect page(sales.query(only_tea(), limit: each(6, 7))) == ([1, 4, 5, 7, 9, 10], false)
  expect page(sales.query(only_tea())) == ([1, 4, 5, 7, 9, 10], false)
}

test "the next page starts after the last row of the one before" {
  sales = ten_sales()
  expect page(sales.query(only_tea(), after: [east, :missing, tea], limit: 3))
    == ([7, 9, 10], false)
  expect page(sales.query(only_tea(), :backward, after: [north, :int(1), tea], limit: 2))
    == ([5, 4], true)
}

test "a place may be short, and needn't be in the map" {
  sales = ten_sales()
  expect page(sales.query([], after: [east, :int(2)])) == ([5, 6, 7, 8, 9, 10], false)
  expect page(sales.query([], :backward, after: [east, :int(2)])) == ([1], false)
  expect page(sales.query([], after: [east, :int(2), :text("milk")]))
    == ([4, 5, 6, 7, 8, 9, 10], false)
  expect page(sales.query([], after: [:text("south")])) == ([8, 9, 10], false)
  expect page(sales.query([], :backward, after: [:text("south")])) == ([7, 6, 5, 4, 3, 2, 1], false)
  expect page(sales.query([], after: [:missing])) == ([], false)
  expect page(sales.query([], :backward, after: [:missing], limit: 1)) == ([8], true)
}

test "each group gives its first matching rows" {
  sales = ten_sales()
  (regions, days) = (first_per("region", 1), first_per("day", 1))
  expect page(sales.query([], groups: regions)) == ([1, 6, 8, 9], false)
  expect page(sales.query([], :backward, groups: regions)) == ([10, 8, 7, 5], false)
  expect page(sales.query(only_tea(), groups: regions)) == ([1, 7, 9], false)
  expect page(sales.query([], groups: days)) == ([1, 2, 5, 6, 7, 8, 9, 10], false)
  early = [on("day", :at_most(:int(2))), on("product", :is_present)]
  expect page(sales.query(early, groups: days)) == ([3, 7, 9, 10], false)
  expect page(sales.query([], groups: first_per("product", 1))) == (all_ten, false)
}

test "pages of groups join up, and a place gives its group no fresh count" {
  sales = ten_sales()
  groups = first_per("region", 2)
  var place: List<Value>? = none
  pages: List<(List<Int>, Bool)> = [([1, 2, 6], true), ([7, 8, 9], true), ([10], false)]
  for expected in pages {
    found = sales.query([], groups: groups, after: place, limit: 3)
    expect page(found) == expected
    place = found.items.last()?.key()
  }

  expect page(sales.query([], groups: groups, after: [east, :int(3), tea], limit: 3))
    == ([2, 6, 7], true)
  expect page(sales.query([], groups: groups, after: [east, :int(2)], limit: 3))
    == ([6, 7, 8], true)
  expect page(sales.query([], groups: first_per("day", 1), after: [east]))
    == ([6, 7, 8, 9, 10], false)
  expect page(sales.query([], :backward, groups: first_per("region", 1), limit: 4))
    == ([10, 8, 7, 5], false)
}

test "a scan leaves a group only when it's asked for the next row" {
  sales = ten_sales()
  var rows = sales.scan([], groups: first_per("region", 2), after: [east, :int(3), tea])
  expect rows.next()?.value == 2 and rows.seeks == 1
  expect rows.next()?.value == 6 and rows.seeks == 2
  expect rows.next()?.value == 7 and rows.seeks == 2
  expect rows.next()?.value == 8 and rows.seeks == 3
  expect rows.next()?.value == 9 and rows.next()?.value == 10 and rows.seeks == 3

  // Nothing can follow the missing region, so there's no jump to make.
  expect rows.next() is none and rows.next() is none and rows.seeks == 3
}

test "a row's key is still a place after the map is edited" {
  var sales = ten_sales()
  first = sales.query([], limit: 4)
  expect page(first) == ([1, 2, 3, 4], true)
  place = first.items[3].key()
  expect sales.remove(place) == 4 and sales.remove([north, :int(5), jam]) == 6
  _ = sales.put([east, :int(9), tea], 11)
  _ = sales.put([east, :int(1), :text("oil")], 12)
  expect page(sales.query([], after: place, limit: 4)) == ([12, 5, 7, 8], true)
}

test "a rename between pages can repeat some entries under their new keys, and miss others" {
  var sales = six_sales()
  expect page(sales.query([], limit: 2)) == ([1, 2], true)
  expect sales.rename("region", east, west) == 3
  expect sales.rename("region", north, :text("central")) == 3
  rest = sales.query([], after: [east, :int(2)])
  expect page(rest) == ([1, 2, 3], false) and rest.items.all(row => row.key()[0] == west)
}

test "a removal between pages can give a group more than its count" {
  var sales = six_sales()
  groups = first_per("region", 2)
  expect page(sales.query([], groups: groups, limit: 2)) == ([1, 2], true)
  expect sales.remove([east, :int(1)]) == 1
  rest = sales.query([], groups: groups, after: [east, :int(2)])
  expect page(rest) == ([3, 4, 5], false) and rest.seeks == 3
}

test "a recount jumps over the keys that don't match, and counts those seeks" {
  var sales =
    CompoundMap<Int>.new(["region", "day", "product"].map(name => Column { name, kind: :int }))
  for n in 0..2000 { _ = sales.put([:int(1), :int(n / 10), :int(n % 10)], n) }
  found = sales.query(
    [on("product", :at_most(:int(4)))],
    groups: first_per("region", 753),
    after: [:int(1), :int(149), :int(9)],
    limit: 10,
  )
  expect page(found) == ([1500, 1501, 1502], false)

  // One to start, one to leave each of 150 days, and one to leave the region.
  expect found.seeks == 152
}

test "the greatest number is fine as a count and as a limit" {
  groups = each(none, some(first_per("region", Int.max_value())))
  expect page(ten_sales().query([], groups: groups, limit: Int.max_value())) == (all_ten, false)
}
