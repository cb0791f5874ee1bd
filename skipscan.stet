// An ordered map keyed by several columns, which answers conditions on any of them by leaping over
// the keys that can't match.

pub module

import sorted { SortedMap }
import ./src/cells
import ./src/columns
import ./src/problems

pub type Column = columns.Column
pub type Kind = columns.Kind
pub type Order = columns.Order
pub type Missing = columns.Missing
pub type Value = columns.Value
pub type Problem = problems.Problem

// A map from keys to values of type V. A key is a list with one Value for each column.
pub type CompoundMap<V: Owned> {
  pub readonly columns: List<Column>,
  encoded: SortedMap<List<u8>, V>,
}

// Returns an empty map. It needs at least one column, and each needs a name of its own.
pub fn CompoundMap.new(take key_columns: List<Column>) -> CompoundMap<V> fails Problem {
  columns.check_columns(key_columns)
  CompoundMap { columns: key_columns, encoded: SortedMap.new() }
}

// The number of entries.
pub fn CompoundMap.size(self) -> Size { @encoded.size }

// Sets the value of a key. Returns the value that it replaces, or none if the key is new.
pub fn CompoundMap.put(edit self, key: [Value], take value: V) -> V? fails Problem {
  @encoded.put(@encode(key), value)
}

// Returns the value of a key, to read or to edit in place, or none if the key isn't in the map.
pub fn CompoundMap.get(self, key: [Value]) -> edit V? fails Problem { @encoded.get(@encode(key)) }

// Removes a key and returns its value, or returns none if the key isn't in the map.
pub fn CompoundMap.remove(edit self, key: [Value]) -> V? fails Problem {
  @encoded.remove(@encode(key))
}

fn CompoundMap.encode(self, key: [Value]) -> List<u8> fails Problem {
  columns.check_key(@columns, key)
  cells.encode_key(@columns, key)
}
