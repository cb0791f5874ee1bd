// Walks a map's entries by a plan, and counts its seeks.
import sorted { Iter }
import ./cells
import ./columns { Value }
import ./leap { Direction }
import ./plan { Plan }

// Some of a map's entries, with their keys encoded.
pub type Entries<V: Owned> = Iter<List<u8>, V>

// What a query found, and how many seeks that took.
pub data Results<T> { items: List<T>, seeks: Size }

// An entry that a query found. It borrows from the map.
pub type Row<V: Owned> { encoded_key: [u8], pub readonly value: read V }

// Returns the row's key, with a Value for each column. Each call builds it anew.
pub fn Row.key(self) -> List<Value> { cells.decode_key(@encoded_key) }

// A query in progress, which finds each row when it's asked for. It can't be copied, since a loop
// over a copy would leave this one's `seeks` behind.
pub unique type Scan<V: Owned> {
  rest: Entries<V>,
  plan: Plan,
  direction: Direction,
  pub readonly seeks: Size,  // The seeks made so far.
}
  claim @rest.is_valid() and have_cells(@rest, @plan.levels.size)

// Seeks the first key that could match. With no plan nothing can match, so there's no seek to make.
pub fn start<V: Owned>(all: Entries<V>, take plan: Plan?, direction: Direction) -> Scan<V> {
  from all
  proved require all.is_valid()
  proved require if plan is some(possible) { have_cells(all, possible.levels.size) }

  rest = facing(all, direction)
  match take plan {
    some(possible) => {
      first = seek(rest, leap.first_target(possible, direction), direction)
      Scan { rest: first, plan: possible, direction, seeks: 1 }
    }
    none => Scan { rest: emptied(rest), plan: Plan.everything(), direction, seeks: 0 }
  }
}

pub Scan<V> is Iterator {
  // Returns the next row that matches, or none if there are no more.
  fn next(edit self) -> Row<V>? {
    loop {
      entry = try @rest.next()
      match leap.next_move(@plan, entry.key, @direction) {
        :accept => return Row { encoded_key: entry.key, value: entry.value }
        :jump(target) => {
          @rest = seek(@rest, target, @direction)
          @seeks += 1
        }
        :stop => @rest = emptied(@rest)
      }
    }
  }
}

// Reads one key for each value of the first column, and jumps over the rest that have that value.
pub fn leading_values<V: Owned>(all: Entries<V>, direction: Direction) -> Results<Value> {
  var rest = facing(all, direction), items = List<Value>(), seeks: Size = 1
  while rest.next() is some(entry) {
    cell = entry.key[..cells.cell_size(entry.key)]
    items.push(cells.decode_cell(cell))
    rest = seek(rest, leap.beyond(cell, direction), direction)
    seeks += 1
  }

  Results { items, seeks }
}

fn facing<V: Owned>(all: Entries<V>, direction: Direction) -> Entries<V> {
  if direction == :forward { all } else { all.descending() }
}

fn seek<V: Owned>(rest: Entries<V>, target: List<u8>, direction: Direction) -> Entries<V> {
  from rest

  if direction == :forward { rest.at_least(target) } else { rest.less_than(target) }
}

// No key is below the empty one.
fn emptied<V: Owned>(rest: Entries<V>) -> Entries<V> { rest.less_than([]) }

pub spec fn have_cells<V: Owned>(keys: Entries<V>, count: Int) -> Bool {
  every entry in keys.entries() { cells.has_cells(entry.key, count) }
}
