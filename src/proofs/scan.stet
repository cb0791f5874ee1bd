// Why a scan's seeks drop only entries that don't match.
part of scan

// Whether a seek dropped just the entries that its target passes.
spec fn lands<V: Owned>(
  before: [Stored<V>],
  after: [Stored<V>],
  target: [u8],
  direction: Direction,
) -> Bool {
  dropped = before.size - after.size
  dropped >= 0 and identical(after, before[dropped..]) and every at, entry in before {
    leap.is_passed(entry.key, target, direction) == (at < dropped)
  }
}

proof fn ranges_split<V: Owned>(rest: Entries<V>, target: List<u8>) {
  spec all = rest.entries()
  spec below = sorted.entries_below(all, target)

  require rest.is_valid()

  claim identical(below + sorted.entries_from(all, target), all)
  claim every at, entry in all { entry.key.less(target) == (at < below.size) }

  rest.is_ascending_when_valid()
  sorted.keys_are_ordered(sorted.keys_of(all) + [sorted.WrappedKey<List<u8>> { key: target }])
  sorted.ranges_split_at_key(all, sorted.WrappedKey<List<u8>> { key: target })
}

proof fn keys_come_in_order<V: Owned>(rest: Entries<V>, direction: Direction) {
  spec all = rest.remaining()

  require faces(rest, direction)

  claim every j in 0..all.size {
    every i in 0..j { leap.is_later(all[j].key, all[i].key, direction) }
  }

  rest.is_ascending_when_valid()
}

proof fn accepted_step<V: Owned>(query: Plan, first: Stored<V>, rest: [Stored<V>]) {
  claim identical(
    accepted(query, [first] + rest),
    if plan.accepts(query.levels, first.key) {
      [first] + accepted(query, rest)
    } else {
      accepted(query, rest)
    },
  )
}

proof fn seek_keeps_matches<V: Owned>(
  query: Plan,
  before: [Stored<V>],
  after: [Stored<V>],
  target: [u8],
  direction: Direction,
) {
  require lands(before, after, target, direction)
  require every entry in before {
    if plan.accepts(query.levels, entry.key) { not leap.is_passed(entry.key, target, direction) }
  }

  claim identical(accepted(query, after), accepted(query, before))

  dropped = before[..before.size - after.size]
  prove identical(before, dropped + after)
  filter_join(dropped, after, entry => plan.accepts(query.levels, entry.key))
  filter_none(dropped, entry => plan.accepts(query.levels, entry.key))
}
