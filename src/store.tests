import random
import ../tests/model
import ../tests/shapes { Shape }

fn all_entries(store: Store<Int>) -> List<(List<Value>, Int)> {
  var all = List<(List<Value>, Int)>(), next = store.index.first()
  while next is some(id) {
    expect store.leaves[id].size() > 0
    for slot, value in store.leaves[id].values { all.push((store.key_at(id, slot), value)) }
    next = store.index.next(id)
  }

  all
}

fn Store.key_at(self, id: LeafId, slot: Size) -> List<Value> {
  @key_of(@handle_of(id, @leaves[id], slot))
}

fn Store.get(self, key: [Value]) -> read V? { @value_at(try @location_of(key)) }

fn check_holds(store: Store<Int>, key_columns: [Column], entries: Map<List<Value>, Int>) {
  expect store.size == entries.size and all_entries(store) == model.query(key_columns, entries, [])
  for key, value in entries { expect store.get(key) == value }
}

type Arrival = shuffled | in_order | reversed

test "puts and removals agree with the model, however the keys arrive" {
  var rng = random.new(1)
  shape = Shape.new(each(0..shapes.count), edit rng)
  var keys = List.filled_by(2500, _ => shape.any_key(edit rng))
  arrival = each(Arrival.all)
  if arrival != :shuffled {
    keys.sort_with((a, b) => model.key_precedes(shape.columns, a, b))
  }

  if arrival == :reversed { keys.reverse() }

  var store = Store<Int>.new(shape.columns), entries = Map<List<Value>, Int>()
  for n, key in keys { expect store.put(key, n) == entries.put(key, n) }
  check_holds(store, shape.columns, entries)

  for n, key in keys[..2000] {
    expect store.remove(key) == entries.swap_remove(key)
    other = shape.any_key(edit rng)
    expect store.get(other) == entries.get(other)
    if n % 8 == 0 { expect store.put(other, n) == entries.put(other, n) }
  }

  check_holds(store, shape.columns, entries)

  // Nothing is left behind, not even a text.
  for key, value in entries { expect store.remove(key) == value }
  check_holds(store, shape.columns, Map())
  for column, values in shape.values {
    expect values.all(value => value is :int(_) or store.columns[column].code_of(value) is none)
  }
}

test "a last column can have more texts than an offset can count" {
  key_columns = [Column { name: "word", kind: :text }]
  var store = Store<Int>.new(key_columns), entries = Map<List<Value>, Int>()
  for n in 0..65_000 { _ = store.columns[0].acquire(:text("unused {n}")) }
  for n in 0..2000 {
    key: List<Value> = [:text("{n * 7 % 2000}")]
    expect store.put(key, n) == entries.put(key, n)
  }

  check_holds(store, key_columns, entries)
}
