// Renames values in a small map, where each row is named by its value, and then in drawn maps,
// which are compared with the model.
import random
import skipscan { CompoundMap, Condition, Results, Value, first_per, on }
import ./checked_map { CheckedMap }
import ./model { Options }
import ./rows { entries_of, page, values_of }
import ./samples { picked }
import ./shapes { Shape }
import ./small_map { east, jam, no_sales, north, tea, ten_sales, west }

const chai = Value.text("chai")
const south = Value.text("south")

fn order(sales: CompoundMap<Int>) -> List<Int> { values_of(sales.query([])) }

fn entries(sales: CompoundMap<Int>) -> List<(List<Value>, Int)> { entries_of(sales.query([])) }

test "a rename in the last column moves keys among their neighbors" {
  var sales = ten_sales()
  expect sales.rename("product", tea, chai) == 6
  expect order(sales) == [1, 2, 4, 3, 5, 6, 7, 8, 9, 10]
  expect sales.get([east, :int(2), chai]) == 4 and sales.get([east, :int(2), tea]) is none
  expect page(sales.query([on("product", :equals(chai))])) == ([1, 4, 5, 7, 9, 10], false)
  expect sales.query([on("product", :equals(tea))]).items.is_empty()
}

test "a rename in the leading column moves a whole group" {
  var sales = ten_sales()
  expect sales.rename("region", east, south) == 5
  expect order(sales) == [6, 7, 1, 2, 3, 4, 5, 8, 9, 10]
  expect sales.leading_values()
    == Results<Value> { items: [north, south, west, :missing], seeks: 5 }
  expect page(sales.query([], groups: first_per("region", 1))) == ([6, 1, 8, 9], false)
}

test "a rename to a value that's in use joins two groups" {
  var sales = ten_sales()
  expect sales.rename("region", west, north) == 1
  expect order(sales) == [1, 2, 3, 4, 5, 6, 8, 7, 9, 10]
  expect sales.leading_values() == Results<Value> { items: [east, north, :missing], seeks: 4 }
}

test "a rename follows a descending column's order" {
  var sales = ten_sales()
  expect sales.rename("day", :int(2), :int(9)) == 4
  expect order(sales) == [2, 3, 4, 1, 5, 6, 7, 8, 9, 10]
  expect page(sales.query([], after: [east, :int(9)], limit: 2)) == ([1, 5], true)
}

test "the old value may be missing" {
  var sales = ten_sales()
  expect sales.rename("region", :missing, :text("central")) == 2
  expect order(sales) == [9, 10, 1, 2, 3, 4, 5, 6, 7, 8]
}

test "the new value may be missing" {
  var sales = ten_sales()
  expect sales.rename("day", :int(5), :missing) == 1
  expect order(sales) == [1, 2, 3, 4, 5, 7, 6, 8, 9, 10]
}

test "a rename with nothing to change answers 0" {
  var sales = ten_sales()
  (old_value, new_value) = each(
    (Value.text("oil"), tea),
    (Value.text("Tea"), chai),
    (east, south),
    (tea, tea),
    (Value.missing, Value.missing),
  )
  expect sales.rename("product", old_value, new_value) == 0
  expect entries(sales) == entries(ten_sales())
}

test "a rename that doesn't fit is refused, even if nothing would change" {
  before = if each(false, true) { ten_sales() } else { no_sales() }
  var sales = copy before
  expect sales.rename("Product", tea, chai) fails :unknown_column("Product")
  expect sales.rename("day", :int(2), :text("two")) fails :wrong_kind("day")
  expect sales.rename("day", :int(77), :text("two")) fails :wrong_kind("day")
  expect sales.rename("product", :int(7), tea) fails :wrong_kind("product")
  expect sales.rename("product", :int(7), :int(7)) fails :wrong_kind("product")
  expect sales.rename("Product", tea, tea) fails :unknown_column("Product")
  expect entries(sales) == entries(before)
}

test "a rename onto a key that's taken is refused whole, and names the first such key" {
  var sales = ten_sales()

  // Row 1 comes before the clash, and could have moved.
  expect sales.rename("product", tea, jam) fails :key_taken([east, :int(2), jam])
  expect sales.rename("product", :missing, tea) fails :key_taken([east, :int(2), tea])
  expect sales.rename("day", :int(2), :missing) fails :key_taken([east, :missing, tea])
  expect sales.rename("region", north, :missing) fails :key_taken([:missing, :int(1), tea])
  expect entries(sales) == entries(ten_sales())

  _ = sales.put([north, :int(1), jam], 11)
  expect sales.rename("product", tea, jam) fails :key_taken([east, :int(2), jam])
  expect sales.remove([east, :int(2), jam]) == 3
  expect sales.rename("product", tea, jam) fails :key_taken([north, :int(1), jam])
  expect sales.remove([north, :int(1), jam]) == 11
  expect sales.rename("product", tea, jam) == 6
  expect sales.get([east, :int(2), jam]) == 4 and sales.size() == 9
}

// The same entries, in a map that has never had a rename.
fn afresh(checked: CheckedMap) -> CompoundMap<Int> {
  var map = CompoundMap<Int>.new(checked.map.columns)
  for key, value in checked.entries { _ = map.put(key, value) }
  map
}

// Removes each key that a rename would make.
fn clear_the_way(edit checked: CheckedMap, at: Int, old_value: Value, new_value: Value) {
  for key in checked.entries.keys().filter(key => key[at] == old_value) {
    var taken = copy key
    taken[at] = new_value
    checked.remove(taken)
  }
}

test "after renames, maps of every shape read as if their keys had been put that way" {
  set_time_limit(120s)
  var rng = random.new(each(0..2))
  shape = Shape.new(each(0..shapes.count), edit rng)
  var checked = CheckedMap.new(shape.columns), moves = 0, refusals = 0
  for n in 0..1500 { checked.put(shape.any_key(edit rng), n) }
  for round in 0..12 {
    at = rng.below(shape.columns.size)
    old_value = copy checked.entries.key_at(rng.below(checked.entries.size))[at]

    // Half of the new values are samples, which most shapes have never stored.
    column = shape.columns[at]
    new_value = if round % 2 == 0 {
      shape.any_value(at, edit rng)
    } else {
      picked(samples.all_values(column) + samples.awkward_values(column), rng.below(1000))
    }

    moves += checked.rename(at, old_value, new_value) else {
      refusals += 1
      clear_the_way(edit checked, at, old_value, new_value)
      checked.rename(at, old_value, new_value) else panic("no key is in the way")
    }

    expect checked.map.size() == checked.entries.size
    for key, value in checked.entries { expect checked.map.get(key) == value }
    checked.check_leading_values()

    fresh = afresh(checked)
    either: List<Condition> = [on(column.name, :one_of([old_value, new_value]))]
    for wanted in [either, shape.any_conditions(edit rng)] {
      options = samples.any_options(shape.columns, shape.any_key(edit rng), edit rng)
      matching = checked.matching(wanted)
      checked.check_page(wanted, matching, Options {})
      checked.check_page(wanted, matching, options)
      expect checked.map.query(wanted, :forward, options.groups, options.after, options.limit).seeks
        == fresh.query(wanted, :forward, options.groups, options.after, options.limit).seeks
    }
  }

  expect moves > 0 and refusals > 0
}
