// No key or condition may crash a caller, so each index and sum in the package has to be proved
// safe. Most of those proofs need the store's claims. If this line were in skipscan.stet, every
// importer would have to find them all again, which takes minutes and doesn't always succeed.
must only panic explicitly

import ./skipscan { Column, CompoundMap, Condition, Direction, Groups, Value }

// Makes each of the package's calls, so that all of its code is covered.
pub fn use_everything(
  columns: [Column],
  key: [Value],
  wanted: [Condition],
  direction: Direction,
  groups: Groups?,
  after: [Value]?,
  limit: Int?,
  column: Str,
  old_value: Value,
  new_value: Value,
) {
  var map = CompoundMap<Int>.new(columns)
  _ = map.put(key, 1)
  if edit map.get(key) is some(value) { value = 2 }
  for row in map.query(wanted, direction, groups, after, limit).items { _ = row.key() }
  var rows = map.scan(wanted, direction, groups, after)
  while rows.next() is some(row) { _ = row.key() }
  prepared = map.prepare(wanted, direction, groups)
  _ = prepared.query(map, after, limit)
  _ = prepared.scan(map, after)
  _ = map.leading_values(direction)
  _ = map.rename(column, old_value, new_value)
  _ = map.remove(key)
}
