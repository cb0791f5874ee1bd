// What a query promises, in the caller's own terms and with no mention of bytes. Nothing calls this
// code, which is only here for its proof.
part of plain_map

fn keys_found(
  map: CompoundMap<Int>,
  wanted: [Condition],
  direction: Direction,
) -> List<List<Value>> {
  // No entry that passes the conditions is lost, and nothing else is returned.
  claim if succeeds {
    every key in result { columns.fits(map.columns, key) }
  }

  claim every key: List<Value> {
    if succeeds and map.get(key) returns value {
      result.has(key) == (value is not none and conditions.key_passes(map.columns, wanted, key))
    }
  }

  // The keys come in the declared order or its reverse, so none comes twice.
  claim if succeeds {
    every j in 0..result.size {
      every i in 0..j { is_ahead(map.columns, result[i], result[j], direction) }
    }
  }

  keys = map.query(wanted, direction).items.map(row => row.key())
  spec found = map.filtered(wanted, direction)
  prove every at, key in keys {
    cells.spells(map.columns, found[at].key, key)
      and conditions.key_passes(map.columns, wanted, key)
  }

  proof map.encoded.is_ascending_when_valid()
  proof filter_keeps_order(
    map.columns,
    wanted,
    scan.in_direction(map.encoded.entries(), direction),
    direction,
  )
  prove every j in 0..keys.size {
    every i in 0..j { is_ahead(map.columns, keys[i], keys[j], direction) }
  } by {
    cells.keys_sort_as_declared(map.columns, keys[i], keys[j])
    cells.keys_sort_as_declared(map.columns, keys[j], keys[i])
  }

  prove every key: List<Value> {
    every entry in map.encoded.entries() {
      if cells.spells(map.columns, entry.key, key)
          and conditions.key_passes(map.columns, wanted, key) {
        keys.has(key)
      }
    }
  } by {
    prove any each in found { each.key == entry.key }
  }

  keys
}

spec fn is_ahead(key_columns: [Column], a: [Value], b: [Value], direction: Direction) -> Bool {
  if direction == :forward {
    columns.key_precedes(key_columns, a, b)
  } else {
    columns.key_precedes(key_columns, b, a)
  }
}

spec fn are_in_scan_order(entries: [scan.Stored<Int>], direction: Direction) -> Bool {
  every j in 0..entries.size {
    every i in 0..j { leap.is_later(entries[j].key, entries[i].key, direction) }
  }
}

proof fn filter_keeps_order(
  key_columns: [Column],
  wanted: [Condition],
  entries: [scan.Stored<Int>],
  direction: Direction,
) {
  require are_in_scan_order(entries, direction)
  decreases entries.size
  claim are_in_scan_order(
    entries.filter(entry => matches(key_columns, wanted, entry.key)),
    direction,
  )

  if entries.size > 0 {
    earlier = entries[..entries.size - 1]
    last = entries[entries.size - 1]
    filter_keeps_order(key_columns, wanted, earlier, direction)
    prove every kept in earlier.filter(entry => matches(key_columns, wanted, entry.key)) {
      leap.is_later(last.key, kept.key, direction)
    }
  }
}
