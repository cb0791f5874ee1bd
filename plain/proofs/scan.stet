// Why a scan's seeks drop only entries that don't match.
part of scan

// Whether a seek dropped just the entries that its target passes.
spec fn lands<V: Owned>(
  before: [Stored<V>],
  after: [Stored<V>],
  target: [u8],
  direction: Direction,
) -> Bool {
  dropped = before.size - after.size
  dropped >= 0 and identical(after, before[dropped..]) and every at, entry in before {
    leap.is_passed(entry.key, target, direction) == (at < dropped)
  }
}

proof fn ranges_split<V: Owned>(rest: Entries<V>, target: List<u8>) {
  spec all = rest.entries()
  spec below = sorted.entries_below(all, target)

  require rest.is_valid()

  claim identical(below + sorted.entries_from(all, target), all)
  claim every at, entry in all { entry.key.less(target) == (at < below.size) }

  sorted.ranges_split_at_key(all, sorted.WrappedKey<List<u8>> { key: target })
}

proof fn keys_come_in_order<V: Owned>(rest: Entries<V>, direction: Direction) {
  spec all = rest.remaining()

  require faces(rest, direction)

  claim every j in 0..all.size {
    every i in 0..j { leap.is_later(all[j].key, all[i].key, direction) }
  }

  rest.is_ascending_when_valid()
}

proof fn accepted_step<V: Owned>(query: Plan, first: Stored<V>, rest: [Stored<V>]) {
  claim identical(
    accepted(query, [first] + rest),
    if plan.accepts(query.levels, first.key) {
      [first] + accepted(query, rest)
    } else {
      accepted(query, rest)
    },
  )
}

proof fn seek_keeps_matches<V: Owned>(
  query: Plan,
  before: [Stored<V>],
  after: [Stored<V>],
  target: [u8],
  direction: Direction,
) {
  require lands(before, after, target, direction)
  require every entry in before {
    if plan.accepts(query.levels, entry.key) { not leap.is_passed(entry.key, target, direction) }
  }

  claim identical(accepted(query, after), accepted(query, before))

  dropped = before[..before.size - after.size]
  filter_join(dropped, after, entry => plan.accepts(query.levels, entry.key))
}

// Whether the values are those of the entries before `rest`, and come before those of `rest`.
spec fn have_listed<V: Owned>(
  values: [Value],
  whole: [Stored<V>],
  rest: [Stored<V>],
  column: Column,
  direction: Direction,
) -> Bool {
  done = whole.size - rest.size
  done >= 0
    and identical(rest, whole[done..])
    and are_leading(values, whole[..done], column)
    and are_in_order(values, column, direction)
    and every entry in rest {
      every later: Value {
        if bounds.begins_with(entry.key, column, later) {
          every value in values { comes_before(value, later, column, direction) }
        }
      }
    }
}

// Of the keys after one that has some value, a jump beyond it passes just those that have it too.
proof fn jump_passes_one_value(
  key: [u8],
  value: Value,
  other: [u8],
  later: Value,
  column: Column,
  direction: Direction,
) {
  spec cell = cells.cell_of(column, value)
  spec target = if direction == :forward { cell + [cells.past_tags] } else { cell }

  require bounds.begins_with(key, column, value), bounds.begins_with(other, column, later)
  require leap.is_later(other, key, direction)

  claim if leap.is_passed(other, target, direction) {
    later == value
  } else {
    comes_before(value, later, column, direction)
  }

  bounds.bound_splits(key, column, value, value)
  bounds.bound_splits(other, column, later, value)
}

proof fn one_more_is_listed<V: Owned>(
  values: [Value],
  whole: [Stored<V>],
  before: [Stored<V>],
  after: [Stored<V>],
  column: Column,
  direction: Direction,
  value: Value,
) {
  spec cell = cells.cell_of(column, value)
  spec target = if direction == :forward { cell + [cells.past_tags] } else { cell }

  require have_listed(values, whole, before, column, direction), begin_with_values(whole, column)
  require before.size > 0, bounds.begins_with(before[0].key, column, value)
  require every entry in before[1..] { leap.is_later(entry.key, before[0].key, direction) }
  require lands(before[1..], after, target, direction)

  claim have_listed(values + [value], whole, after, column, direction)

  was_done = whole.size - before.size
  done = whole.size - after.size
  prove every at in was_done + 1..whole.size {
    every later: Value {
      if bounds.begins_with(whole[at].key, column, later) {
        if at < done { later == value } else { comes_before(value, later, column, direction) }
      }
    }
  } by {
    jump_passes_one_value(before[0].key, value, whole[at].key, later, column, direction)
  }
}
