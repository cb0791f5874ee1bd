// The plain version of the package's map, which keeps each key as bytes in a SortedMap. The package
// doesn't import it. Its claims are proved, and tests/versions.tests checks that the fast map gives
// the same answers, down to the count of seeks.

// No key or condition may crash a caller, so each index and sum has to be proved safe.
must only panic explicitly

part proofs/laws

import sorted { SortedMap }
import ../src/columns { Column, Value }
import ../src/conditions { Condition, Direction }
import ../src/problems { Problem }
import ./cells
import ./leap
import ./plan { Plan }
import ./scan { Results, Row, Scan }

// A map from keys to values of type V. A key is a list with one Value for each column.
pub type CompoundMap<V: Owned> {
  pub readonly columns: List<Column>,
  encoded: SortedMap<List<u8>, V>,
}
  claim @columns.size > 0 and columns.have_distinct_names(@columns)
  claim @encoded.is_valid()
  claim every entry in @encoded.entries() { cells.is_key(@columns, entry.key) }
  claim every pub method except [get] { @columns == old @columns }

// Returns an empty map. It needs at least one column, and each needs a name of its own.
pub fn CompoundMap.new(take key_columns: List<Column>) -> CompoundMap<V> fails Problem {
  claim succeeds == (old key_columns.size > 0 and columns.have_distinct_names(old key_columns))
  claim if succeeds { result.columns == old key_columns and result.size() == 0 }

  columns.check_columns(key_columns)
  CompoundMap { columns: key_columns, encoded: SortedMap.new() }
}

// The number of entries.
pub fn CompoundMap.size(self) -> Size { @encoded.size }

// Sets the value of a key. Returns the value that it replaces, or none if the key is new.
pub fn CompoundMap.put(edit self, key: [Value], take value: V) -> V? fails Problem {
  claim succeeds == columns.fits(@columns, key)
  claim if fails { identical(self, old self) }
  claim if succeeds {
    identical(@get(key), some(old value)) and identical(result, (old self).get(key))
  }

  claim if succeeds {
    @size() == old @size() + if result is none { 1 } else { 0 }
  }

  claim every other: List<Value> {
    if succeeds and other != key and @get(other) returns now and (old self).get(other) returns was {
      identical(now, was)
    }
  } by {
    cells.keys_sort_as_declared(@columns, key, other)
  }

  @encoded.put(@encode(key), value)
}

// Returns the value of a key, to read or to edit in place, or none if the key isn't in the map.
pub fn CompoundMap.get(self, key: [Value]) -> edit V? fails Problem { @encoded.get(@encode(key)) }

// Removes a key and returns its value, or returns none if the key isn't in the map.
pub fn CompoundMap.remove(edit self, key: [Value]) -> V? fails Problem {
  claim succeeds == columns.fits(@columns, key)
  claim if fails { identical(self, old self) }
  claim if succeeds { @get(key) is none and identical(result, (old self).get(key)) }
  claim if succeeds {
    @size() == old @size() - if result is none { 0 } else { 1 }
  }

  claim every other: List<Value> {
    if succeeds and other != key and @get(other) returns now and (old self).get(other) returns was {
      identical(now, was)
    }
  } by {
    cells.keys_sort_as_declared(@columns, key, other)
  }

  @encoded.remove(@encode(key))
}

// Returns the entries whose keys pass all of the conditions, in key order or its reverse. A column
// may have any number of conditions.
pub fn CompoundMap.query(
  self,
  wanted: [Condition],
  direction: Direction = :forward,
) -> Results<Row<V>> fails Problem {
  from self
  claim succeeds == conditions.all_fit(@columns, wanted)
  claim if succeeds { scan.are_rows_of(result.items, @filtered(wanted, direction)) }
  claim terminates

  var rows = @scan(wanted, direction), items = List<Row<V>>()
  spec all = rows.remaining()
  while rows.next() is some(row) {
    invariant items.size <= all.size and identical(rows.remaining(), all[items.size..])
    decreases all.size - items.size

    items.push(row)
  }

  Results { items, seeks: rows.seeks }
}

// Like `query`, but finds each row only when it's asked for, so that the caller can stop early.
pub fn CompoundMap.scan(self, wanted: [Condition], direction: Direction = :forward) -> Scan<V>
    fails Problem {
  from self
  claim succeeds == conditions.all_fit(@columns, wanted)
  claim if succeeds { identical(result.remaining(), @filtered(wanted, direction)) }

  conditions.check_conditions(@columns, wanted)
  spec entries = scan.in_direction(@encoded.entries(), direction)
  query = Plan.of(@columns, wanted) else return scan.empty(@encoded.iter())
  prove every entry in @encoded.entries() {
    cells.has_cells(entry.key, query.levels.size)
      and cells.has_cells(entry.key, 1)
      and cells.are_cells(entry.key)
  } by {
    cells.keys_have_cells(@columns, entry.key, query.levels.size)
  }

  prove every entry in entries {
    plan.accepts(query.levels, entry.key) == matches(@columns, wanted, entry.key)
  }

  scan.start(@encoded.iter(), query, direction)
}

// Returns the distinct values of the first column, in key order or its reverse. That takes one seek
// for each value, and one more. `:missing` counts as a value.
pub fn CompoundMap.leading_values(self, direction: Direction = :forward) -> Results<Value> {
  claim result.seeks == result.items.size + 1
  claim scan.are_leading(result.items, @encoded.entries(), @columns[0])
  claim scan.are_in_order(result.items, @columns[0], direction)

  scan.leading_values(@encoded.iter(), direction, proof_only(@columns[0]))
}

fn CompoundMap.encode(self, key: [Value]) -> List<u8> fails Problem {
  claim succeeds == columns.fits(@columns, key)
  claim if succeeds {
    result == cells.bytes_of(@columns, key) and cells.is_key(@columns, result)
  }

  columns.check_key(@columns, key)
  cells.encode_key(@columns, key)
}

// What filtering every entry would give.
pub spec fn CompoundMap.filtered(
  self,
  wanted: [Condition],
  direction: Direction,
) -> List<scan.Stored<V>> {
  scan.in_direction(@encoded.entries(), direction)
    .filter(entry => matches(@columns, wanted, entry.key))
}

// Whether the key that these bytes stand for passes every condition.
spec fn matches(key_columns: [Column], wanted: [Condition], bytes: [u8]) -> Bool {
  any key: List<Value> {
    cells.spells(key_columns, bytes, key) and conditions.key_passes(key_columns, wanted, key)
  }
}
