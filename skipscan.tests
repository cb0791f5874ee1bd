import ./tests/rows { keys_of, values_of }

fn empty_sales() -> CompoundMap<Int> {
  CompoundMap<Int>.new([
    Column { name: "region", kind: :text },
    Column { name: "day", kind: :int, order: :descending, missing: :first },
  ])
}

test "a key's value can be set, edited, replaced and removed" {
  var sales = empty_sales()
  key: List<Value> = [:text("north"), :int(3)]
  expect sales.put(key, 10) is none
  expect sales.put([:text("north"), :missing], 7) is none
  if edit sales.get(key) is some(units) { units += 1 }
  expect sales.put(key, 20) == 11 and sales.size() == 2
  expect sales.remove(key) == 20
  expect sales.remove(key) is none and sales.get(key) is none
  expect sales.get([:text("north"), :missing]) == 7 and sales.size() == 1
}

test "a map needs columns, with different names" {
  day = Column { name: "day", kind: :int }
  expect CompoundMap<Int>.new([]) fails :no_columns
  expect CompoundMap<Int>.new([
    day,
    Column { name: "x", kind: :int },
    Column { ..day, kind: :text },
  ]) fails :repeated_column("day")
}

test "a key that doesn't fit the columns is refused, and changes nothing" {
  var sales = empty_sales()
  _ = sales.put([:text("north"), :int(3)], 1)
  expect sales.put([:text("north")], 2) fails :wrong_key_size(expected: 2, given: 1)
  expect sales.get([]) fails :wrong_key_size(expected: 2, given: 0)
  expect sales.remove([:text("north"), :int(3), :missing]) fails :wrong_key_size(
    expected: 2,
    given: 3,
  )
  expect sales.put([:int(3), :int(3)], 2) fails :wrong_kind("region")
  expect sales.remove([:text("north"), :text("3")]) fails :wrong_kind("day")
  expect sales.size() == 1 and sales.get([:text("north"), :int(3)]) == 1
}

test "each problem says what's wrong" {
  expect "{Problem.no_columns}" == "a key needs at least one column"
  expect "{Problem.repeated_column("day")}" == "two columns are named day"
  expect "{Problem.wrong_key_size(expected: 2, given: 3)}" == "a key needs 2 values, not 3"
  expect "{Problem.wrong_kind("day")}" == "the column day can't hold that kind of value"
  expect "{Problem.unknown_column("week")}" == "no column is named week"
  expect "{Problem.missing_bound("day")}"
    == "a range on the column day can't end at a missing value"
  expect "{Problem.wrong_place_size(most: 3, given: 4)}"
    == "a place needs at least one value and at most 3, not 4"
  expect "{Problem.count_below_one(-2)}" == "a group's count has to be at least 1, not -2"
  expect "{Problem.limit_below_one(0)}" == "a limit has to be at least 1, not 0"
  expect "{Problem.key_taken([:text("east"), :int(2), :missing])}"
    == "a rename would make the key [east, 2, (missing)], which is already in the map"
}

test "a query refuses a condition that doesn't fit" {
  sales = empty_sales()
  expect sales.query([on("week", :is_present)]) fails :unknown_column("week")
  expect sales.query([on("region", :one_of([])), on("day", :equals(:text("3")))]) fails :wrong_kind(
    "day"
  )
}

test "a scan seeks only as far as it's read" {
  var sales = empty_sales()
  for region in ["east", "north", "west"] {
    for day in 1..=3 { _ = sales.put([:text(region), :int(day)], day) }
  }

  var rows = sales.scan([on("day", :equals(:int(2)))])
  expect rows.next()?.key() == [:text("east"), :int(2)] and rows.seeks == 2
  expect rows.next()?.key() == [:text("north"), :int(2)] and rows.seeks == 4
  expect rows.next()?.key() == [:text("west"), :int(2)] and rows.seeks == 6
  expect rows.next() is none and rows.next() is none and rows.seeks == 7
}

test "the leading values take one seek each, plus one" {
  var sales = empty_sales()
  expect sales.leading_values() == Results<Value> { items: [], seeks: 1 }
  for region in [Value.text("north"), :missing, :text("nor")] {
    for day in 1..=1000 { _ = sales.put([region, :int(day)], day) }
  }

  expect sales.leading_values()
    == Results<Value> { items: [:text("nor"), :text("north"), :missing], seeks: 4 }
}

test "an edit through `get` changes one value, which a query then shows" {
  var sales = empty_sales()
  for day in 1..=3 { _ = sales.put([:text("north"), :int(day)], day) }
  if edit sales.get([:text("north"), :int(2)]) is some(units) { units = 20 }
  expect values_of(sales.query([])) == [3, 20, 1]
  expect sales.get([:int(1), :int(2)]) fails :wrong_kind("region")
}

test "a row gives back its key, however many columns share a narrow leaf" {
  width = each(1..=10)
  var map = CompoundMap<Int>.new(List.filled_by(width, at => Column { name: "c{at}", kind: :int }))
  keys = [-7, -1].map(last => List.filled_by(width, at => {
    Value.int(if at == width - 1 { last } else { at })
  }))

  for key in keys { _ = map.put(key, 0) }
  expect keys_of(map.query([])) == keys
}
