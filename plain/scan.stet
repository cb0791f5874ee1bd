// Walks a map's entries by a plan, and counts its seeks.
part proofs/scan

import sorted { Entry, Iter }
import ./cells
import ../src/columns { Column, Value }
import ../src/conditions { Direction }
import ./bounds
import ./leap
import ./plan { Plan }

// One of a map's entries, and a range of them. Their keys are encoded.
pub type Stored<V: Owned> = Entry<List<u8>, V>
pub type Entries<V: Owned> = Iter<List<u8>, V>

// What a query found, and how many seeks that took.
pub data Results<T> { items: List<T>, seeks: Size }

// An entry that a query found. It borrows from the map.
pub type Row<V: Owned> { encoded_key: [u8], pub readonly value: read V }
  claim cells.are_cells(@encoded_key)

// Returns the row's key, with a Value for each column. Each call builds it anew.
pub fn Row.key(self) -> List<Value> {
  claim every key_columns: List<Column> {
    every key: List<Value> {
      if cells.spells(key_columns, @encoded_key, key) { result == key }
    }
  }

  cells.decode_key(@encoded_key)
}

// A query in progress, which finds each row when it's asked for. It can't be copied, since a loop
// over a copy would leave this one's `seeks` behind.
pub unique type Scan<V: Owned> {
  rest: Entries<V>,
  plan: Plan,
  direction: Direction,
  pub readonly seeks: Size,  // The seeks made so far.
}
  claim faces(@rest, @direction) and have_cells(@rest.remaining(), @plan.levels.size)

// Seeks the first key that could match.
pub fn start<V: Owned>(all: Entries<V>, take query: Plan, direction: Direction) -> Scan<V> {
  from all
  proved require faces(all, :forward)
    and have_cells(all.entries(), query.levels.size)
    and have_cells(all.entries(), 1)
  claim identical(result.remaining(), accepted(query, in_direction(all.entries(), direction)))
  claim result.seeks == 1 and seek.calls.size == 1

  whole = facing(all, direction)
  target = leap.first_target(query, direction)
  rest = seek(whole, target, direction)
  proof seek_keeps_matches(query, whole.remaining(), rest.remaining(), target, direction)
  Scan { rest, plan: query, direction, seeks: 1 }
}

// A scan for conditions that nothing can match, which has no seek to make.
pub fn empty<V: Owned>(all: Entries<V>) -> Scan<V> {
  from all
  proved require faces(all, :forward)
  claim result.remaining().size == 0

  Scan { rest: emptied(all), plan: Plan.everything(), direction: :forward, seeks: 0 }
}

pub Scan<V> is Iterator {
  // Returns the next row that matches, or none if there are no more.
  fn next(edit self) -> Row<V>? {
    spec was = (old self).remaining()

    claim (result is none) == (was.size == 0)
    claim if result is some(row) {
      row.shows(was[0]) and identical(@remaining(), was[1..])
    } else {
      @remaining().size == 0
    }

    claim @seeks == old @seeks + seek.calls.size
    claim terminates

    loop {
      invariant faces(@rest, @direction) and have_cells(@rest.remaining(), @plan.levels.size)
      invariant identical(@remaining(), (old self).remaining())
      decreases @rest.remaining().size

      entry = try @rest.next()
      spec after = @rest.remaining()
      prove every other in after { leap.is_later(other.key, entry.key, @direction) }
      proof accepted_step(@plan, entry, after)
      match leap.next_move(@plan, entry.key, @direction) {
        :accept => return Row { encoded_key: entry.key, value: entry.value }
        :jump(target) => {
          @rest = seek(@rest, target, @direction)
          @seeks += 1
          proof seek_keeps_matches(@plan, after, @rest.remaining(), target, @direction)
        }
        :stop => {
          prove accepted(@plan, after).size == 0
          @rest = emptied(@rest)
        }
      }
    }
  }
}

// Reads one key for each value of the first column, and jumps over the rest that have that value.
pub fn leading_values<V: Owned>(
  all: Entries<V>,
  direction: Direction,
  column: ProofOnly<Column>,
) -> Results<Value> {
  proved require faces(all, :forward) and begin_with_values(all.entries(), column)
  claim are_leading(result.items, all.entries(), column)
    and are_in_order(result.items, column, direction)
  claim result.seeks == result.items.size + 1 and seek.calls.size == result.items.size
  claim terminates

  var rest = facing(all, direction), items = List<Value>(), seeks: Size = 1
  spec whole = rest.remaining()
  loop {
    invariant have_listed(items, whole, rest.remaining(), column, direction)
    decreases rest.remaining().size

    spec before = rest.remaining()
    proof keys_come_in_order(rest, direction)
    entry = rest.next() else break
    prove any first: Value { bounds.begins_with(entry.key, column, first) }
    prove every first: Value {
      if bounds.begins_with(entry.key, column, first) {
        cells.has_cell(entry.key)
          and entry.key[..cells.cell_end(entry.key)] == cells.cell_of(column, first)
      }
    } by {
      cells.cell_is_whole(column, first, entry.key[cells.cell_of(column, first).size..])
    }

    proof cells.cell_end_stays(entry.key, [])
    cell = entry.key[..cells.cell_size(entry.key)]
    value = cells.decode_cell(cell)
    rest = seek(rest, leap.beyond(cell, direction), direction)
    proof one_more_is_listed(items, whole, before, rest.remaining(), column, direction, value)
    items.push(value)
    seeks += 1
  }

  Results { items, seeks }
}

fn facing<V: Owned>(all: Entries<V>, direction: Direction) -> Entries<V> {
  proved require faces(all, :forward)
  claim faces(result, direction)
    and identical(result.remaining(), in_direction(all.entries(), direction))

  if direction == :forward { all } else { all.descending() }
}

fn seek<V: Owned>(rest: Entries<V>, target: List<u8>, direction: Direction) -> Entries<V> {
  from rest
  proved require faces(rest, direction)
  claim faces(result, direction) and lands(rest.remaining(), result.remaining(), target, direction)

  proof ranges_split(rest, target)
  if direction == :forward { rest.at_least(target) } else { rest.less_than(target) }
}

// No key is below the empty one.
fn emptied<V: Owned>(rest: Entries<V>) -> Entries<V> {
  proved require rest.is_valid()
  claim result.is_valid()
    and result.is_reversed() == rest.is_reversed()
    and result.remaining().size == 0

  rest.less_than([])
}

// The entries that a scan has yet to return, in the order that it will.
pub spec fn Scan.remaining(self) -> List<Stored<V>> { accepted(@plan, @rest.remaining()) }

pub spec fn accepted<V: Owned>(query: Plan, entries: [Stored<V>]) -> List<Stored<V>> {
  entries.filter(entry => plan.accepts(query.levels, entry.key))
}

pub spec fn in_direction<V: Owned>(entries: [Stored<V>], direction: Direction) -> List<Stored<V>> {
  if direction == :forward { entries } else { entries.reversed() }
}

pub spec fn Row.shows(self, entry: Stored<V>) -> Bool {
  @encoded_key == entry.key and identical(@value, entry.value)
}

// Whether the rows are these entries, in this order.
pub spec fn are_rows_of<V: Owned>(rows: [Row<V>], entries: [Stored<V>]) -> Bool {
  rows.size == entries.size and every at, row in rows { row.shows(entries[at]) }
}

pub spec fn faces<V: Owned>(rest: Entries<V>, direction: Direction) -> Bool {
  rest.is_valid() and rest.is_reversed() == (direction == :backward)
}

pub spec fn have_cells<V: Owned>(entries: [Stored<V>], count: Int) -> Bool {
  every entry in entries {
    cells.has_cells(entry.key, count) and cells.are_cells(entry.key)
  }
}

pub spec fn begin_with_values<V: Owned>(entries: [Stored<V>], column: Column) -> Bool {
  every entry in entries {
    any value: Value { bounds.begins_with(entry.key, column, value) }
  }
}

// Whether each value begins some entry's key, and each entry's key begins with one of the values.
pub spec fn are_leading<V: Owned>(values: [Value], entries: [Stored<V>], column: Column) -> Bool {
  (every value in values {
    any entry in entries { bounds.begins_with(entry.key, column, value) }
  })
    and every entry in entries {
      any value in values { bounds.begins_with(entry.key, column, value) }
    }
}

// Whether the values are in the column's order, or its reverse, with no repeats.
pub spec fn are_in_order(values: [Value], column: Column, direction: Direction) -> Bool {
  every j in 0..values.size {
    every i in 0..j { comes_before(values[i], values[j], column, direction) }
  }
}

spec fn comes_before(a: Value, b: Value, column: Column, direction: Direction) -> Bool {
  if direction == :forward { column.precedes(a, b) } else { column.precedes(b, a) }
}
