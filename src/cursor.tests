import random
import ../tests/model
import ../tests/shapes { Shape }
import ./columns { Value }
import ./conditions { Condition }

type Filled { shape: Shape, store: Store<()>, keys: List<List<Value>> }

// The keys are in the order that a scan meets them.
fn Filled.new(number: Int, direction: Direction, edit rng: random.Rng) -> Filled {
  shape = Shape.new(number, edit rng)
  var store = Store<()>.new(shape.columns)
  var keys = List.filled_by(2500, _ => shape.any_key(edit rng))
  for key in keys { _ = store.put(key, ()) }
  keys.sort_with((a, b) => model.key_precedes(shape.columns, a, b))
  keys.dedup()
  if direction == :backward { keys.reverse() }
  Filled { shape, store, keys }
}

// A jump over the keys that share the next one's first values.
fn jump_here(edit cursor: Cursor<()>, kept: Size) -> Target? {
  id = try cursor.current_leaf()
  slot = slot_of(cursor.at, cursor.store.leaves[id].size(), cursor.direction)
  Target { leaf: id, slot, kept, aim: :beyond }
}

fn next_key(edit cursor: Cursor<()>) -> List<Value>? {
  here = try jump_here(edit cursor, 0)
  cursor.store.key_of(cursor.store.handle_of(here.leaf, cursor.store.leaves[here.leaf], here.slot))
}

test "jumps beyond some first values land on each run of keys that share them" {
  var rng = random.new(1)
  direction = each(Direction.all)
  filled = Filled.new(each(0..shapes.count), direction, edit rng)
  for kept in 1..=filled.shape.columns.size {
    var cursor = Cursor.new(filled.store, direction)
    for run in filled.keys.chunks_by(key => copy key[..kept]) {
      expect next_key(edit cursor) == run[0]
      cursor.seek(try jump_here(edit cursor, kept), [])
    }

    expect next_key(edit cursor) is none
  }
}

test "a seek for a key lands on it, or on the next" {
  var rng = random.new(2)
  direction = each(Direction.all)
  filled = Filled.new(each(0..shapes.count), direction, edit rng)
  key_columns = filled.shape.columns
  for _ in 0..100 {
    key = filled.shape.any_key(edit rng)
    wanted = List.filled_by(key.size, at => Condition { column: "c{at}", test: :equals(key[at]) })
    var cursor = Cursor.new(filled.store, direction)
    cursor.seek(Target { aim: :span(0) }, try plan.levels(key_columns, wanted, direction))
    expect next_key(edit cursor) == filled.keys.first_where(other => {
      other == key or model.key_precedes(key_columns, key, other) == (direction == :forward)
    })
  }
}
