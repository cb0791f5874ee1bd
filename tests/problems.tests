// Which options a query refuses, and which problem it gives if several things are wrong.
import skipscan { Column, CompoundMap, Condition, Problem, Value, first_per, on }
import ./small_map { east, no_sales, tea, ten_sales }

test "options that don't fit are refused, even if the map is empty or nothing can match" {
  sales = each(ten_sales(), no_sales())
  wanted = each(List<Condition>(), [on("product", :one_of([]))])
  expect sales.query(wanted, after: []) fails :wrong_place_size(most: 3, given: 0)
  expect sales.query(wanted, after: [east, :int(2), tea, tea]) fails :wrong_place_size(
    most: 3,
    given: 4,
  )
  expect sales.query(wanted, after: [east, tea]) fails :wrong_kind("day")
  expect sales.scan(wanted, after: [east, tea]) fails :wrong_kind("day")
  expect sales.query(wanted, groups: first_per("Day", 1)) fails :unknown_column("Day")
  expect sales.query(wanted, groups: first_per("day", 0)) fails :count_below_one(0)
  expect sales.scan(wanted, groups: first_per("day", -1)) fails :count_below_one(-1)
  expect sales.query(wanted, limit: 0) fails :limit_below_one(0)
  expect sales.query(wanted, limit: -1) fails :limit_below_one(-1)
}

fn two_regions() -> CompoundMap<Int> {
  var map = CompoundMap<Int>.new(["region", "day"].map(name => Column { name, kind: :int }))
  for n in 0..20 { _ = map.put([:int(1 + n / 10), :int(n % 10)], n) }
  map
}

fn problem_of(call: fn() -> Int fails Problem) -> Problem? {
  _ = call() catch problem { return problem }
  none
}

test "a problem is about the conditions first, and then the groups, the place and the limit" {
  map = two_regions()
  wanted = each(List<Condition>(), [on("colour", :is_present)])
  groups = each(none, some(first_per("region", 0)))
  place: List<Value>? = if each(false, true) { [:text("x")] } else { none }
  limit = each(none, some(0))

  var problems = List<Problem>()
  if not wanted.is_empty() { problems.push(:unknown_column("colour")) }
  if groups is not none { problems.push(:count_below_one(0)) }
  if place is not none { problems.push(:wrong_kind("region")) }
  first = copy problems.first()
  expect problem_of(() => map.scan(wanted, :forward, groups, place).seeks) == first
  expect problem_of(() => map.prepare(wanted, :forward, groups).scan(map, place).seeks) == first

  if limit is not none { problems.push(:limit_below_one(0)) }
  expect problem_of(() => map.query(wanted, :forward, groups, place, limit).seeks)
    == problems.first()
  expect problem_of(() => map.prepare(wanted, :forward, groups).query(map, place, limit).seeks)
    == problems.first()
}
