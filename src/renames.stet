// Moves entries to keys that have another value in one column.
import ./coding
import ./columns { Column, Value }
import ./dictionary { Code }
import ./matcher
import ./plan { Level }
import ./problems { Problem }
import ./scan
import ./store { Store, out_of_room }

// The keys that a rename changes. It holds only their codes, since they may all share a long text.
pub data Moving { coded_keys: List<List<Code>>, keys: ProofOnly<List<List<Value>>> }

// Returns the column's position.
pub fn check(key_columns: [Column], column: Str, old_value: Value, new_value: Value) -> Size
    fails Problem {
  claim succeeds == fits(key_columns, column, old_value, new_value)
  claim if fails Problem(problem) {
    is_true_of(problem, key_columns, column, old_value, new_value)
  }

  claim if succeeds { result == position(key_columns, column) }

  at = key_columns.find_where(each => each.name == column) else fail :unknown_column(column)
  key_columns[at].check_value(old_value)
  key_columns[at].check_value(new_value)
  at
}

// The codes of each key that the levels allow, in key order.
internal fn read_codes<V: Owned>(
  store: Store<V>,
  take levels: Frozen<List<Level>>,
) -> List<List<Code>> {
  spec all = scan.allowed(store, old levels, :forward)

  proved require store.is_valid() and plan.are_levels(levels, store.key_columns, :forward)
  claim result.size == all.size
    and every at, codes in result { coding.spells(store.columns, codes, all[at].key) }

  proof scan.start_of_all_is_right(store, levels, :forward, none)
  var matches = matcher.start(store, levels, :forward), coded_keys = List<List<Code>>()
  proof matches.model().every_match_is_kept(matches.cursor.turn())
  while matches.next() is not none {
    invariant coded_keys.size <= all.size and identical(matches.remaining(), all[coded_keys.size..])

    // The codes so far are those of the keys so far.
    invariant every at, codes in coded_keys { coding.spells(store.columns, codes, all[at].key) }
    decreases all.size - coded_keys.size

    coded_keys.push(matches.cursor.codes_at(matches.cursor.last_met()))
  }

  coded_keys
}

// Returns the first of the keys' new keys that's already in the store.
internal fn first_taken<V: Owned>(
  store: Store<V>,
  moving: Moving,
  at: Size,
  new_value: Value,
) -> List<Value>? {
  spec keys = moving.keys

  proved require store.is_valid() and can_rename(store, moving, at, new_value)
  claim if result is some(taken) {
    store.value_of(taken) is not none
      and any key in keys { taken == with_value(key, at, new_value) }
  } else {
    every key in keys { store.value_of(with_value(key, at, new_value)) is none }
  }

  // A value with no code is in no key.
  new_code = try store.columns[at].code_of(new_value)
  for n, coded_key in moving.coded_keys {
    spec new_key = with_value(keys[n], at, new_value)
    var codes = copy coded_key
    codes[at] = new_code
    if store.location_by_codes(codes, proof_only(new_key)) is not none {
      return store.decode(codes, proof_only(new_key))
    }
  }

  none
}

// The keys are all of those that have the old value, and none of their new keys is taken.
internal fn move_all<V: Owned>(
  edit store: Store<V>,
  moving: Moving,
  at: Size,
  old_value: ProofOnly<Value>,
  new_value: Value,
) {
  spec before = old store
  spec keys = moving.keys

  proved require store.is_valid() and can_rename(store, moving, at, new_value)
  proved require are_all_with(keys, store, at, old_value) and old_value != new_value
  proved require every key in keys { store.value_of(with_value(key, at, new_value)) is none }
  claim store.is_valid() and store.key_columns == before.key_columns and store.size == before.size
  claim every key: List<Value> {
    if at < key.size {
      identical(store.value_of(key), value_after(before, key, at, old_value, new_value))
    }
  }

  claim if keys.size == 0 { identical(store, before) }
  claim out_of_room never called

  var new_code: Code? = none
  for done, coded_key in moving.coded_keys {
    // The codes that are still to be used haven't changed.
    invariant new_code is not some(code) or store.columns[at].stands_for(code, new_value)
    invariant every n in done..keys.size {
      coding.spells(store.columns, moving.coded_keys[n], keys[n])
    }

    // The keys so far have moved, and every other is as it was.
    invariant every n in 0..done {
      store.value_of(keys[n]) is none
        and identical(store.value_of(with_value(keys[n], at, new_value)), before.value_of(keys[n]))
    }

    invariant every other: List<Value> {
      identical(store.value_of(other), before.value_of(other)) or any n in 0..done {
        other == keys[n] or other == with_value(keys[n], at, new_value)
      }
    }

    new_code = store.move_entry(coded_key, proof_only(keys[done]), at, new_value, new_code)
  }
}

// What a rename means, for claims.

// The position of the column with this name, or else the number of columns.
pub spec fn position(key_columns: [Column], column: Str) -> Int {
  key_columns.find_where(each => each.name == column) else key_columns.size
}

pub spec fn fits(key_columns: [Column], column: Str, old_value: Value, new_value: Value) -> Bool {
  at = position(key_columns, column)
  at < key_columns.size
    and key_columns[at].can_hold(old_value)
    and key_columns[at].can_hold(new_value)
}

pub spec fn is_true_of(
  problem: Problem,
  key_columns: [Column],
  column: Str,
  old_value: Value,
  new_value: Value,
) -> Bool {
  match problem {
    :unknown_column(name) => name == column and every each in key_columns { each.name != name }
    :wrong_kind(name) => name == column and any each in key_columns {
      each.name == name and not (each.can_hold(old_value) and each.can_hold(new_value))
    }
    else => false
  }
}

pub spec fn with_value(key: [Value], at: Int, value: Value) -> List<Value> {
  if 0 <= at < key.size { key.with_item_at(at, value) } else { key }
}

// Whether a key is in the store, and a rename would turn another into it.
pub spec fn is_taken<V: Owned>(
  store: Store<V>,
  key: [Value],
  at: Int,
  old_value: Value,
  new_value: Value,
) -> Bool {
  require store.is_valid()

  old_value != new_value
    and key.get(at) == new_value
    and store.value_of(key) is not none
    and store.value_of(with_value(key, at, old_value)) is not none
}

// What's under a key after a rename, given the store from before it.
pub spec fn value_after<V: Owned>(
  before: Store<V>,
  key: [Value],
  at: Int,
  old_value: Value,
  new_value: Value,
) -> V? {
  require before.is_valid()

  moved = before.value_of(with_value(key, at, old_value))
  if key.get(at) == new_value and moved is not none { return moved }
  if key.get(at) == old_value { none } else { before.value_of(key) }
}

// Whether these are just the store's keys that have a value in a column, once each.
pub spec fn are_all_with<V: Owned>(
  keys: [List<Value>],
  store: Store<V>,
  at: Int,
  value: Value,
) -> Bool {
  require store.is_valid()

  (every key in keys { key.get(at) == value and store.value_of(key) is not none })
    and (every key in store.keys {
      key.get(at) != value or any each in keys { each == key }
    })
    and every j in 0..keys.size {
      every i in 0..j { keys[i] != keys[j] }
    }
}

pub spec fn can_rename<V: Owned>(store: Store<V>, moving: Moving, at: Int, value: Value) -> Bool {
  0 <= at < store.key_columns.size
    and store.key_columns[at].can_hold(value)
    and coding.spell_all(store.columns, moving.coded_keys, moving.keys)
}
