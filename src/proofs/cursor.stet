// How a store's leaves and codes show the keys of a walk.
part of cursor

pub spec fn walk_of<V: Owned>(store: Store<V>, levels: [Level], direction: Direction) -> Walk {
  opaque

  claim result.columns == store.key_columns
    and result.levels == levels
    and result.direction == direction
  claim result.keys.size == store.keys.size
  claim every turn, key in result.keys {
    key == store.keys[flipped(turn, store.keys.size, direction)]
  }

  keys = if direction == :forward { store.keys } else { store.keys.reversed() }
  Walk { columns: store.key_columns, keys, levels, direction }
}

pub proof fn walk_is_valid<V: Owned>(store: Store<V>, levels: [Level], direction: Direction) {
  spec model = walk_of(store, levels, direction)

  require store.is_valid(), plan.are_levels(levels, store.key_columns, direction)

  claim model.is_valid()

  store.keys_fit()
  prove every later in 0..model.keys.size {
    every turn in 0..later { model.is_ahead(turn, later) }
  } by {
    sorted_keys_are_ahead(model, turn, later)
  }
}

pub proof fn Cursor.start_can_be_sought(self, levels: [Level]) {
  spec target = Target { aim: :span(0) }

  require plan.are_levels(levels, @store.key_columns, @direction)

  claim @can_seek(target, levels)
    and @landing(target, levels) == start_turn(@store, levels, @direction)

  walk_is_valid(@store, levels, @direction)
  @walk(levels).jumps_land_together(@jump_to(target), walk.first_jump())
}

proof fn sorted_keys_are_ahead(model: Walk, turn: Int, later: Int) {
  spec (a, b) = (model.keys[turn], model.keys[later])

  require 0 <= turn < later < model.keys.size,
    columns.fits(model.columns, a),
    columns.fits(model.columns, b)
  require if model.direction == :forward {
    columns.key_precedes(model.columns, a, b)
  } else {
    columns.key_precedes(model.columns, b, a)
  }

  claim model.is_ahead(turn, later)

  coding.first_difference_decides(model.columns, a, b)
  coding.first_difference_decides(model.columns, b, a)
  prove every at, column in model.columns {
    model.spot(turn, at) == plan.spot(column, model.direction, a[at])
      and model.spot(later, at) == plan.spot(column, model.direction, b[at])
  }
}

pub spec fn Cursor.is_leaf(self, id: LeafId, here: Leaf<V>) -> Bool {
  @store.is_listed(id) and identical(here, @store.leaves[id])
}

pub spec fn Cursor.spot_of(self, column: Int, code: Code) -> Int {
  if 0 <= column < @store.columns.size {
    facing(@store.columns[column].ordinal(code), @direction)
  } else {
    0
  }
}

// A slot's codes stand for the values that the walk has at its turn.
pub proof fn Cursor.entry_is_walked(self, id: LeafId, slot: Int, levels: [Level]) {
  spec model = @walk(levels)
  spec turn = @turn_of(id, slot)
  spec coded_key = @store.leaves[id].coded_keys[slot]

  require id < @store.leaves.size, 0 <= slot < @store.leaves[id].size()

  claim 0 <= turn < model.keys.size and coded_key.size == @store.columns.size == model.columns.size
  claim every column, values in @store.columns {
    values.stands_for(coded_key[column], model.value(turn, column))
      and model.spot(turn, column) == @spot_of(column, coded_key[column])
  }
}

// Two keys have the same first codes exactly when they have the same first values.
proof fn Cursor.slots_agree(self, id: LeafId, a: Int, b: Int, count: Int, levels: [Level]) {
  spec coded_keys = @store.leaves[id].coded_keys
  spec model = @walk(levels)

  require id < @store.leaves.size,
    0 <= a < coded_keys.size,
    0 <= b < coded_keys.size,
    count <= @store.columns.size

  claim (count <= leaf.first_difference(coded_keys[a], coded_keys[b]))
    == model.agree(@turn_of(id, b), @turn_of(id, a), count)

  @entry_is_walked(id, a, levels)
  @entry_is_walked(id, b, levels)
  prove every column in 0..count {
    (coded_keys[a][column] == coded_keys[b][column])
      == (model.spot(@turn_of(id, a), column) == model.spot(@turn_of(id, b), column))
  } by {
    @store.columns[column].codes_are_distinct(coded_keys[a][column], coded_keys[b][column])
  }
}

// Every key of a narrow leaf begins with the values of its stem.
pub proof fn Cursor.stem_is_walked(self, id: LeafId, levels: [Level]) {
  spec here = @store.leaves[id]

  require @store.is_listed(id)

  claim every turn in @first_turn(id)..@first_turn(id) + here.size() {
    if here.keys is :narrow(stem, _) {
      every column in 0..stem.size - 1 {
        @store.columns[column].knows(stem[column])
          and @walk(levels).spot(turn, column) == @spot_of(column, stem[column])
      }
    }
  } by {
    slot = flipped(turn - @first_turn(id), here.size(), @direction)
    @entry_is_walked(id, slot, levels)
  }

  claim if here.keys is :narrow(stem, _) {
    every column in 0..stem.size - 1 { @store.columns[column].knows(stem[column]) }
  }
}

// Whether all of a leaf's keys agree with a target in their first columns.
spec fn Cursor.stem_ties(self, id: LeafId, count: Int, target: Target, levels: [Level]) -> Bool {
  id < @store.leaves.size
    and every turn in @first_turn(id)..@first_turn(id) + @store.leaves[id].size() {
      count <= @walk(levels).deciding(@jump_to(target), turn)
    }
}

proof fn Cursor.last_code_decides(self, id: LeafId, slot: Int, target: Target, levels: [Level]) {
  spec last = @store.columns.size - 1
  spec code = @store.leaves[id].coded_keys[slot][last]
  spec bound = @walk(levels).bound(@jump_to(target), last)

  require @can_seek(target, levels),
    @stem_ties(id, last, target, levels),
    0 <= slot < @store.leaves[id].size()

  claim @store.columns[last].knows(code)
  claim (@turn_of(id, slot) < @landing(target, levels))
    == (@spot_of(last, code) < bound or (@spot_of(last, code) == bound and target.aim is :beyond))

  @entry_is_walked(id, slot, levels)
  @walk(levels).passed_keys_come_first(@jump_to(target))
  prove last <= @walk(levels).deciding(@jump_to(target), @turn_of(id, slot))
}

spec fn Cursor.passed_count(self, id: LeafId, target: Target, levels: [Level]) -> Int {
  require id < @store.leaves.size

  max(@at, min(@landing(target, levels) - @first_turn(id), @store.leaves[id].size()))
}

// The number of entries that are before a target in key order.
spec fn Cursor.landing_in_store(self, target: Target, levels: [Level]) -> Int {
  if @direction == :forward {
    @landing(target, levels)
  } else {
    @store.size - @landing(target, levels)
  }
}
