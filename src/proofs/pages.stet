// What reading by pages and by groups promises, in the caller's own terms. Nothing calls this code,
// which is only for its proofs.
part of compound_map

// Pages that are each read after the last row of the one before join up to the whole answer.
fn pages_joined(
  map: CompoundMap<Int>,
  wanted: [Condition],
  direction: Direction,
  groups: Groups?,
  limit: Int,
) -> List<Found> {
  spec whole = map.selected(wanted, direction, groups, none)

  claim succeeds == (map.can_read(wanted, groups, none) and limit >= 1)
  claim if succeeds { are_found(result, whole) }
  claim terminates

  var found = List<Found>(), place: List<Value>? = none
  loop {
    invariant found.size <= whole.size and are_found(found, whole[..found.size])
    invariant identical(map.selected(wanted, direction, groups, place), whole[found.size..])
    decreases whole.size - found.size

    page = map.query(wanted, direction, groups, place, limit)
    spec done = found.size
    for at, row in page.items {
      invariant found.size == done + at and are_found(found, whole[..done + at])

      found.push(Found { key: row.key(), value: row.value })
    }

    if not page.has_more { return found }
    place = found[found.size - 1].key
    proof the_rest_follows(map, wanted, direction, groups, found.size - 1)
  }
}

spec fn are_found(found: [Found], entries: [Entry<Int>]) -> Bool {
  found.size == entries.size and every at, each in found {
    each.key == entries[at].key and each.value == entries[at].value
  }
}

data Pages { keys: List<List<Value>> = [], has_more: Bool = true }

// Reads each page from the next version of a map, so any edits may come between them.
fn pages_between_edits(
  key_columns: [Column],
  versions: [CompoundMap<Int>],
  wanted: [Condition],
  direction: Direction,
  groups: Groups?,
  limit: Int,
) -> Pages {
  proved require every map in versions { map.columns == key_columns }

  // The keys come in order, and none comes twice.
  claim if succeeds {
    every j in 0..result.keys.size {
      every i in 0..j {
        is_ahead(key_columns, result.keys[i], result.keys[j], direction)
          and result.keys[i] != result.keys[j]
      }
    }
  }

  // Without groups, no matching key that stayed throughout is missed.
  claim every key: List<Value> {
    if succeeds and groups is none and not result.has_more and stays(key, versions, wanted) {
      result.keys.has(key)
    }
  }

  var pages = Pages {}
  for map in versions {
    // The keys so far are in order, and any that's still owed comes after them.
    invariant are_in_order(pages.keys, key_columns, direction) and pages.has_more
    invariant every key: List<Value> {
      if groups is none and stays(key, versions, wanted) {
        pages.keys.has(key) or follows(key, pages.keys, key_columns, direction)
      }
    }

    page = page_after(map, wanted, direction, groups, pages.keys, limit)
    proof pages_stay_in_order(pages.keys, page.keys, key_columns, direction)
    pages = Pages { keys: pages.keys + page.keys, has_more: page.has_more }
    if not page.has_more { break }
  }

  pages
}

// Whether a key passes the conditions, and `get` finds it in every version.
spec fn stays(key: [Value], versions: [CompoundMap<Int>], wanted: [Condition]) -> Bool {
  every map in versions { is_match(key, map, wanted) }
}

spec fn is_match(key: [Value], map: CompoundMap<Int>, wanted: [Condition]) -> Bool {
  conditions.key_passes(map.columns, wanted, key) and map.store.value_of(key) is not none
}

// The page after the last of the keys that have been read.
fn page_after(
  map: CompoundMap<Int>,
  wanted: [Condition],
  direction: Direction,
  groups: Groups?,
  earlier: [List<Value>],
  limit: Int,
) -> Pages {
  claim if succeeds {
    are_in_order(result.keys, map.columns, direction)
      and (result.keys.size > 0 or not result.has_more)
  }

  claim if succeeds {
    every key in result.keys { follows(key, earlier, map.columns, direction) }
  }

  claim every key: List<Value> {
    if succeeds
        and groups is none
        and is_match(key, map, wanted)
        and follows(key, earlier, map.columns, direction) {
      result.keys.has(key)
        or (result.has_more and follows(key, result.keys, map.columns, direction))
    }
  }

  place = earlier.last()
  page = map.query(wanted, direction, groups, place, limit)
  spec entries = map.selected(wanted, direction, groups, place)
  proof selected_entries_are_the_maps(map, wanted, direction, groups, place)
  var keys = List<List<Value>>()
  for at, row in page.items {
    invariant keys.size == at and every n, key in keys { key == entries[n].key }

    keys.push(row.key())
  }

  Pages { keys, has_more: page.has_more }
}

// Whether a key comes after the last of these, if there is one.
spec fn follows(
  key: [Value],
  keys: [List<Value>],
  key_columns: [Column],
  direction: Direction,
) -> Bool {
  keys.size == 0 or is_ahead(key_columns, keys[keys.size - 1], key, direction)
}

spec fn are_in_order(keys: [List<Value>], key_columns: [Column], direction: Direction) -> Bool {
  (every key in keys { columns.fits(key_columns, key) }) and every j in 0..keys.size {
    every i in 0..j {
      is_ahead(key_columns, keys[i], keys[j], direction) and keys[i] != keys[j]
    }
  }
}

proof fn pages_stay_in_order(
  earlier: [List<Value>],
  later: [List<Value>],
  key_columns: [Column],
  direction: Direction,
) {
  require are_in_order(earlier, key_columns, direction), are_in_order(later, key_columns, direction)
  require every key in later { follows(key, earlier, key_columns, direction) }
  claim are_in_order(earlier + later, key_columns, direction)

  prove every a in earlier {
    every b in later { is_ahead(key_columns, a, b, direction) and a != b }
  } by {
    coding.order_is_transitive(key_columns, a, earlier[earlier.size - 1], b)
  }
}

proof fn order_is_strict(key_columns: [Column], a: [Value], b: [Value]) {
  require columns.fits(key_columns, a), columns.fits(key_columns, b)
  claim not (columns.key_precedes(key_columns, a, b) and columns.key_precedes(key_columns, b, a))
}

proof fn selected_entries_are_the_maps(
  map: CompoundMap<Int>,
  wanted: [Condition],
  direction: Direction,
  groups: Groups?,
  after: [Value]?,
) {
  spec entries = map.selected(wanted, direction, groups, after)
  spec matching = map.filtered(wanted, direction)
  spec grouping = options.grouping_of(map.columns, groups)

  claim entries.size <= map.size() and are_in_scan_order(map.columns, entries, direction)
  claim every entry in entries {
    columns.fits(map.columns, entry.key)
      and (after is not some(place) or is_ahead(map.columns, place, entry.key, direction))
  }

  claim every j in 0..entries.size {
    every i in 0..j {
      entries[i].key != entries[j].key
        and not is_ahead(map.columns, entries[j].key, entries[i].key, direction)
    }
  } by {
    order_is_strict(map.columns, entries[i].key, entries[j].key)
  }

  claim every key in map.store.keys {
    if groups is none
        and conditions.key_passes(map.columns, wanted, key)
        and (after is not some(place) or is_ahead(map.columns, place, key, direction)) {
      any entry in entries { entry.key == key }
    }
  }

  filtered_entries_are_the_maps(map, wanted, direction)
  filter_keeps_order(
    map.columns,
    matching,
    direction,
    entry => options.is_kept(entry.key, matching, map.columns, direction, grouping, after),
  )
}

// What follows one of an answer's rows is the rest of that answer.
proof fn the_rest_follows(
  map: CompoundMap<Int>,
  wanted: [Condition],
  direction: Direction,
  groups: Groups?,
  at: Int,
) {
  spec whole = map.selected(wanted, direction, groups, none)
  spec place = whole[at].key

  require 0 <= at < whole.size

  claim options.place_fits(map.columns, place)
  claim identical(map.selected(wanted, direction, groups, place), whole[at + 1..])

  selected_entries_are_the_maps(map, wanted, direction, groups, none)
  matching = map.filtered(wanted, direction)
  the_place_applies_last(
    matching,
    matching,
    map.columns,
    direction,
    options.grouping_of(map.columns, groups),
    place,
  )
  order_is_strict(map.columns, place, place)
  filter_none(whole[..at + 1], entry => is_ahead(map.columns, place, entry.key, direction))
  filter_all(whole[at + 1..], entry => is_ahead(map.columns, place, entry.key, direction))
  filter_join(
    whole[..at + 1],
    whole[at + 1..],
    entry => is_ahead(map.columns, place, entry.key, direction),
  )
}

proof fn the_place_applies_last(
  entries: [Entry<Int>],
  matching: [Entry<Int>],
  key_columns: [Column],
  direction: Direction,
  grouping: options.Grouping?,
  place: [Value],
) {
  decreases entries.size
  claim identical(
    entries.filter(
      entry => options.is_kept(entry.key, matching, key_columns, direction, grouping, place)
    ),
    entries
      .filter(entry => options.is_kept(entry.key, matching, key_columns, direction, grouping, none))
      .filter(entry => is_ahead(key_columns, place, entry.key, direction)),
  )

  if entries.size > 0 {
    the_place_applies_last(entries[1..], matching, key_columns, direction, grouping, place)
  }
}

// No group gives more than its count, and none gives less while it has matches left.
pub proof fn groups_give_their_count(
  map: CompoundMap<Int>,
  wanted: [Condition],
  direction: Direction,
  groups: Groups,
  values: [Value],
) {
  spec matching = map.filtered(wanted, direction)
  spec named = map.columns.find_where(column => column.name == groups.column)

  require options.groups_fit(map.columns, groups), values.size > 0, named == values.size - 1

  claim members(map.selected(wanted, direction, groups, none), values)
    == min(groups.count, members(matching, values))

  filtered_entries_are_the_maps(map, wanted, direction)
  by = options.Grouping { depth: Size(values.size), count: groups.count }
  first_members_are_kept(matching, map.columns, direction, by, values, matching.size)
}

// The number of entries whose keys begin with these values.
spec fn members(entries: [Entry<Int>], values: [Value]) -> Int {
  entries.count(entry => values.is_prefix_of(entry.key))
}

proof fn first_members_are_kept(
  matching: [Entry<Int>],
  key_columns: [Column],
  direction: Direction,
  by: options.Grouping,
  values: [Value],
  end: Int,
) {
  require are_in_scan_order(key_columns, matching, direction),
    every entry in matching { columns.fits(key_columns, entry.key) }
  require 0 <= end <= matching.size, values.size == by.depth, by.count > 0
  decreases end

  claim members(
    matching[..end].filter(
      entry => options.is_kept(entry.key, matching, key_columns, direction, by, none)
    ),
    values,
  ) == min(by.count, members(matching[..end], values))

  if end == 0 { return }
  first_members_are_kept(matching, key_columns, direction, by, values, end - 1)
  if values.is_prefix_of(matching[end - 1].key) {
    earlier_members_lead(matching, key_columns, direction, values, end - 1, matching.size)
  }
}

proof fn earlier_members_lead(
  matching: [Entry<Int>],
  key_columns: [Column],
  direction: Direction,
  values: [Value],
  at: Int,
  end: Int,
) {
  spec key = matching[at].key

  require are_in_scan_order(key_columns, matching, direction),
    every entry in matching { columns.fits(key_columns, entry.key) }
  require 0 <= at < matching.size, 0 <= end <= matching.size, values.is_prefix_of(key)
  decreases end

  claim matching[..end].count(
    other => options.leads(other.key, key, key_columns, direction, values.size)
  ) == members(matching[..min(at, end)], values)

  if end == 0 { return }
  earlier_members_lead(matching, key_columns, direction, values, at, end - 1)
  order_is_strict(key_columns, key, matching[end - 1].key)
}
