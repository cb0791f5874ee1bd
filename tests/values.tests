// The proofs are of maps of Ints. These try the kinds of value that are least like one.
import skipscan { Column, CompoundMap, Value, on }

fn columns() -> List<Column> {
  [Column { name: "shop", kind: :text }, Column { name: "day", kind: :int }]
}

// Each shop's days have many stems, so leaves are widened as well as split.
fn key_of(n: Int) -> List<Value> { [:text("shop {n % 3}"), :int(n * 500)] }

test "a value of none isn't taken for a key that's absent" {
  var map = CompoundMap<Int?>.new(columns())
  expect map.put(key_of(0), none) is none
  expect map.get(key_of(0)) is some(none) and map.query([]).items.size == 1
  expect map.put(key_of(0), none) is some(none) and map.size() == 1
  expect map.remove(key_of(0)) is some(none) and map.size() == 0
  expect map.remove(key_of(0)) is none
}

unique type Receipt { note: Text }

test "values that can't be copied stay with their keys" {
  var map = CompoundMap<Receipt>.new(columns())
  for n in 0..2000 { expect map.put(key_of(n), Receipt { note: "{n}" }) is none }
  expect map.query([on("day", :between(:int(500), :int(1500)))]).items
      .map(row => copy row.value.note)
    == ["3", "1", "2"]
  for n in 0..2000 {
    expect (map.remove(key_of(n)) else panic("it was put")).note == "{n}"
  }
}

test "values that can't be copied move with a rename, and stay if it's refused" {
  var map = CompoundMap<Receipt>.new(columns())
  for n in 0..2100 { _ = map.put(key_of(n), Receipt { note: "{n}" }) }
  last: List<Value> = [:text("shop 0"), key_of(2098)[1]]
  _ = map.put(last, Receipt { note: "in the way" })
  expect map.rename("shop", :text("shop 1"), :text("shop 0")) fails :key_taken(_)
  expect map.remove(last)?.note == "in the way"
  expect map.rename("shop", :text("shop 1"), :text("shop 0")) == 700 and map.size() == 2100
  for n in 0..2100 {
    shop = if n % 3 == 2 { "shop 2" } else { "shop 0" }
    expect map.get([:text(shop), :int(n * 500)])?.note == "{n}"
  }
}

test "a rename moves a value of none, and doesn't replace one" {
  var map = CompoundMap<Int?>.new(columns())
  _ = map.put([:text("a"), :int(1)], none)
  _ = map.put([:text("b"), :int(1)], 5)
  expect map.rename("shop", :text("b"), :text("a")) fails :key_taken(_)
  expect map.rename("shop", :text("a"), :text("c")) == 1
  expect map.get([:text("c"), :int(1)]) is some(none) and map.size() == 2
}

test "a copy of a map shares no key or value with it" {
  var map = CompoundMap<Text>.new(columns())
  for n in 0..2000 { _ = map.put(key_of(n), "{n}") }
  var other = copy map
  for n in 0..1000 { _ = other.remove(key_of(n)) }
  for n in 1000..2000 {
    if edit other.get(key_of(n)) is some(note) { note.add("!") }
  }

  for n in 0..2000 {
    expect map.get(key_of(n)) == "{n}"
    expect (other.get(key_of(n)) else "gone") == if n < 1000 { "gone" } else { "{n}!" }
  }
}
