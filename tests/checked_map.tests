// A map that's given the same changes as the model, and as the version in plain/ if it's asked for,
// so that a test can compare their answers.
import skipscan { Column, CompoundMap, Condition, Direction, Results, Value }
import ../plain/plain_map
import ./model { Options }
import ./rows { entries_of, keys_of }

pub data CheckedMap {
  map: CompoundMap<Int>,
  entries: Map<List<Value>, Int> = Map(),  // What the model is given.
  plain: plain_map.CompoundMap<Int>? = none,
}

pub fn CheckedMap.new(columns: [Column]) -> CheckedMap {
  CheckedMap { map: CompoundMap.new(columns) }
}

pub fn CheckedMap.with_plain(columns: [Column]) -> CheckedMap {
  CheckedMap { map: CompoundMap.new(columns), plain: plain_map.CompoundMap<Int>.new(columns) }
}

pub fn CheckedMap.put(edit self, key: List<Value>, value: Int) {
  replaced = @entries.put(key, value)
  expect @map.put(key, value) == replaced
  if edit @plain is some(plain) { expect plain.put(key, value) == replaced }
}

pub fn CheckedMap.remove(edit self, key: List<Value>) {
  removed = @entries.swap_remove(key)
  expect @map.remove(key) == removed
  if edit @plain is some(plain) { expect plain.remove(key) == removed }
}

// Returns the number of keys that changed, or none if the rename was refused.
pub fn CheckedMap.rename(edit self, at: Int, old_value: Value, new_value: Value) -> Int? {
  require @plain is none  // The plain version has no rename.

  name = copy @map.columns[at].name
  match model.rename(@map.columns, @entries, at, old_value, new_value) {
    :done(entries, changed) => {
      expect @map.rename(name, old_value, new_value) == changed
      @entries = entries
      changed
    }
    :key_taken(key) => {
      expect @map.rename(name, old_value, new_value) fails :key_taken(named) and named == key
      none
    }
  }
}

// What the model gives for the conditions.
pub fn CheckedMap.matching(self, wanted: [Condition]) -> List<(List<Value>, Int)> {
  model.query(@map.columns, @entries, wanted)
}

pub fn CheckedMap.check_query(self, wanted: [Condition]) { @check_rows(wanted, @matching(wanted)) }

// The same, for a test that already has the model's answer, which is slow to work out.
pub fn CheckedMap.check_rows(self, wanted: [Condition], matching: [(List<Value>, Int)]) {
  expect entries_of(@map.query(wanted)) == matching
  expect entries_of(@map.query(wanted, :backward)) == matching.reversed()
}

// The same, with options.
pub fn CheckedMap.check_page(
  self,
  wanted: [Condition],
  matching: [(List<Value>, Int)],
  options: Options,
) {
  for direction in Direction.all {
    found = @map.query(wanted, direction, options.groups, options.after, options.limit)
    expect (entries_of(found), found.has_more)
      == model.page(@map.columns, matching, direction, options)

    // A scan that's read one row further has made the same seeks.
    var rows = @map.scan(wanted, direction, options.groups, options.after)
    for row in found.items { expect rows.next()?.key() == row.key() }
    expect (rows.next() is not none) == found.has_more and rows.seeks == found.seeks

    // Preparing the query changes nothing.
    prepared = @map.prepare(wanted, direction, options.groups)
    again = prepared.query(@map, options.after, options.limit)
    expect keys_of(again) == keys_of(found)
    expect again.has_more == found.has_more and again.seeks == found.seeks
  }
}

// Compares the rows, and the count of seeks after each one.
pub fn CheckedMap.check_against_plain(self, wanted: [Condition]) {
  plain = @plain else panic("this needs a map from `with_plain`")
  for direction in Direction.all {
    found = @map.query(wanted, direction)
    var rows = @map.scan(wanted, direction), expected = plain.scan(wanted, direction), count = 0
    expect rows.seeks == expected.seeks
    while expected.next() is some(row) {
      for same in [rows.next() else panic("the scan ended early"), found.items[count]] {
        expect same.key() == row.key() and same.value == row.value
      }

      expect rows.seeks == expected.seeks
      count += 1
    }

    expect rows.next() is none and rows.next() is none and found.items.size == count
    expect rows.seeks == expected.seeks and found.seeks == expected.seeks
  }
}

pub fn CheckedMap.check_leading_values(self) {
  var items = @matching([]).map(entry => entry.0[0])
  items.dedup()
  seeks = items.size + 1
  for direction in Direction.all {
    expect @map.leading_values(direction) == Results { items, seeks }
    if @plain is some(plain) {
      found = plain.leading_values(direction)
      expect found.items == items and found.seeks == seeks
    }

    items.reverse()
  }
}
