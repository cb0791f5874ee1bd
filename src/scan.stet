// The skip scan. It walks a store by a plan's levels, jumps over the keys that can't match, and
// counts its seeks.
//
// It works a group at a time, as group.stet describes.
import ./columns { Column, Value }
import ./conditions { Direction }
import ./cursor { Cursor, Target, slot_of }
import ./group { Crossing, Zone, Zoning }
import ./index { LeafId }
import ./leaf { Leaf }
import ./plan { Level, in_direction }
import ./runs { Runs }
import ./search { gallop }
import ./store { Entry, Handle, Store }
import ./walk { Aim }

// What a query found, and how many seeks that took.
pub data Results<T> { items: List<T>, seeks: Size }

// An entry that a query found. It borrows from the map.
pub type Row<V: Owned> { store: read Store<V>, handle: Handle, pub readonly value: read V }

// Returns the row's key, with a Value for each column. Each call builds it anew.
pub fn Row.key(self) -> List<Value> { @store.key_of(@handle) }

inline fn row_at<V: Owned>(store: Store<V>, id: LeafId, here: Leaf<V>, slot: Int) -> Row<V> {
  Row { store, handle: store.handle_of(id, here, slot), value: here.values[slot] }
}

// A query in progress, which finds each row when it's asked for. It can't be copied, since a loop
// over a copy would leave this one's `seeks` behind.
pub unique type Scan<V: Owned> {
  cursor: Cursor<V>,
  levels: List<Level>,
  spans: List<Size>,         // The span that each level has reached.
  zones: List<Zone> = [],    // The table of the last level's zones, once it's worth making.
  group_end: Size = 0,       // The cursor is in a group that passes while its `at` is below this.
  run_left: Size = 0,        // How many entries from the cursor on are known to match.
  pub readonly seeks: Size,  // The seeks made so far.
}

// Seeks the first key that could match.
pub fn start<V: Owned>(store: Store<V>, take levels: List<Level>, direction: Direction) -> Scan<V> {
  from store

  var cursor = Cursor.new(store, direction)
  cursor.seek(Target { aim: :span(0) }, levels)
  Scan { cursor, spans: List.filled(levels.size, 0), levels, seeks: 1 }
}

// A scan for conditions that nothing can match, which has no seek to make.
pub fn empty<V: Owned>(store: Store<V>) -> Scan<V> {
  var cursor = Cursor.new(store, :forward)
  cursor.finish()
  Scan { cursor, levels: [], spans: [], seeks: 0 }
}

pub Scan<V> is Iterator {
  // Returns the next row that matches, or none if there are no more.
  fn next(edit self) -> Row<V>? {
    if @run_left == 0 {
      var unwanted = @new_runs(are_wanted: false)
      @find_runs(edit unwanted)
    }

    id = try @cursor.leaf
    here = @cursor.store.leaves[id]
    slot = slot_of(@cursor.at, here.size(), @cursor.direction)
    @cursor.move_to(@cursor.at + 1)
    @run_left -= 1
    row_at(@cursor.store, id, here, slot)
  }
}

// While the rows of one run are made, the memory of the one that's this far ahead is fetched.
const runs_ahead = 16

// Reads all of a new scan. The rows are counted first, so that their list is never moved.
pub fn read_all<V: Owned>(take scan: Scan<V>) -> Results<Row<V>> {
  var rows = scan, found = rows.new_runs(are_wanted: true)
  rows.find_runs(edit found)
  Results { items: rows_of(rows.cursor.store, found, rows.cursor.direction), seeks: rows.seeks }
}

fn rows_of<V: Owned>(store: Store<V>, found: Runs, direction: Direction) -> List<Row<V>> {
  from store

  var items = List<Row<V>>()
  items.reserve_exact(found.count)
  for at, run in found.list {
    if found.list.get(at + runs_ahead) is some(later) {
      ahead = store.leaves[later.leaf]
      ahead.prefetch_entry(slot_of(later.at, ahead.size(), direction))
    }

    here = store.leaves[run.leaf]
    for n in Int(run.at)..Int(run.at) + run.size {
      items.push(row_at(store, run.leaf, here, slot_of(n, here.size(), direction)))
    }
  }

  items
}

// Adds each run to `found`, and leaves the cursor with no leaf. But if runs aren't wanted, the
// cursor stays at the first, and `run_left` is its size.
inline fn Scan.find_runs(edit self, edit found: Runs) {
  while @run_left == 0 {
    if @cursor.at >= @group_end { @group_end = 0 }
    id = @cursor.current_leaf() else return
    here = @cursor.store.leaves[id]
    if @levels.is_empty() {
      size = here.size() - @cursor.at
      if found.add(id, @cursor.at, size) { @cursor.move_to(here.size()) } else { @run_left = size }
    } else if @group_end > 0 or @enter_group(id, here) {
      @cross_group(id, here, edit found)
    }
  }
}

inline fn Scan.new_runs(self, are_wanted: Bool) -> Runs {
  Runs.new(are_wanted, proof_only(@cursor.store.layout), proof_only(@cursor.direction))
}

// Tests the next key against every level but the last. If it fails, this jumps and returns false.
fn Scan.enter_group(edit self, id: LeafId, here: Leaf<V>) -> Bool {
  (direction, size, last) = (@cursor.direction, here.size(), @levels.size - 1)
  slot = slot_of(@cursor.at, size, direction)
  for level in 0..last {
    spans = @levels[level]
    if spans[0].start.is_outside_all() { continue }  // The column has no condition.
    code = here.code(slot, level)
    values = @cursor.store.columns[level]
    span =
      spans.partition_point(each => in_direction(values.compare(code, each.end), direction) > 0)
    if span == spans.size {
      @carry(id, slot, level)
      return false
    }

    if in_direction(values.compare(code, spans[span].start), direction) < 0 {
      @jump(id, slot, level, :span(span))
      return false
    }

    @spans[level] = span
  }

  @spans[last] = 0
  @group_end = if here.keys is :narrow(_, _) {
    size
  } else {
    gallop(
      @cursor.at + 1,
      size,
      proof_only(@cursor.at + 1),
      at => here.agree(slot, slot_of(at, size, direction), last),
    )
  }

  true
}

// Goes on through the cursor's group, and jumps when nothing more in it can match.
inline fn Scan.cross_group(edit self, id: LeafId, here: Leaf<V>, edit found: Runs) {
  (direction, last) = (@cursor.direction, @levels.size - 1)
  values = @cursor.store.columns[last]
  zoning = Zoning { column: last, values, spans: @levels[last], direction }

  // Making the table costs about a seek for each value, so it waits until there have been that
  // many.
  if @zones.size < values.listed_count() <= @seeks { @zones = zoning.table() }

  var crossing = Crossing {
    leaf: id,
    at: @cursor.at,
    end: @group_end,
    zone: 2 * @spans[last],
    seeks: @seeks,
    walk: proof_only(@cursor.walk(@levels)),
    first: proof_only(@cursor.first_turn(id)),
  }

  crossing.cross(here, zoning, @zones, edit found)
  is_past_spans = crossing.zone == zoning.last_zone()
  @cursor.move_to(crossing.at)
  @spans[last] = crossing.zone / 2
  @seeks = crossing.seeks
  @run_left = crossing.run_left

  if is_past_spans {
    @cursor.move_to(@group_end)
    @carry(id, slot_of(crossing.at, here.size(), direction), last)
  } else if crossing.at == here.size() and crossing.zone % 2 == 0 {
    // The last jump passed the rest of the leaf, so it may pass more. It has been counted.
    slot = slot_of(here.size() - 1, here.size(), direction)
    @cursor.seek(Target { leaf: id, slot, kept: last, aim: :span(@spans[last]) }, @levels)
    @group_end = 0
  }
}

// The key in this slot is past a level's last span, so an earlier column has to move on. One that's
// at the end of its span goes to its next span. Otherwise a number has a next value to aim for, but
// the next text is only known once a seek has found it.
fn Scan.carry(edit self, id: LeafId, slot: Size, used_up: Size) {
  for level in reverse 0..used_up {
    code = @cursor.store.leaves[id].code(slot, level)
    values = @cursor.store.columns[level]
    span = @spans[level]
    if values.compare(code, @levels[level][span].end) != 0 {
      return @jump(
        id,
        slot,
        level + 1,
        if values.number(code) is none { :beyond } else { :next_number },
      )
    }

    if span + 1 < @levels[level].size { return @jump(id, slot, level, :span(span + 1)) }
  }

  @cursor.finish()
}

fn Scan.jump(edit self, id: LeafId, slot: Size, kept: Size, aim: Aim) {
  @cursor.seek(Target { leaf: id, slot, kept, aim }, @levels)
  @group_end = 0
  @seeks += 1
}

// Reads one key for each value of the first column, and jumps over the rest that have that value.
pub fn leading_values<V: Owned>(store: Store<V>, direction: Direction) -> Results<Value> {
  claim result.seeks == result.items.size + 1 and Cursor.seek.calls.size == result.items.size

  var cursor = Cursor.new(store, direction), items = List<Value>(), seeks: Size = 1
  while cursor.current_leaf() is some(id) {
    here = store.leaves[id]
    slot = slot_of(cursor.at, here.size(), direction)
    items.push(store.columns[0].value(here.code(slot, 0)))
    cursor.seek(Target { leaf: id, slot, kept: 1, aim: :beyond }, [])
    seeks += 1
  }

  Results { items, seeks }
}

// What the answers mean, for claims.

// The entries that a scan has yet to return, in the order that it will.
pub spec fn Scan.remaining(self) -> List<Entry<V>> {
  entries = @cursor.store.entries()
  ahead = if @cursor.direction == :forward { entries } else { entries.reversed() }
  ahead[@cursor.turn()..].filter(entry => @accepts(entry.key))
}

spec fn Scan.accepts(self, key: [Value]) -> Bool {
  every at, spans in @levels {
    values = @cursor.store.columns[at]
    values.code_of(key[at]) is some(code) and any span in spans {
      values.compare(code, span.start) * values.compare(code, span.end) <= 0
    }
  }
}

pub spec fn Row.shows(self, entry: Entry<V>) -> Bool {
  @key() == entry.key and identical(@value, entry.value)
}

// Whether the rows are these entries, in this order.
pub spec fn are_rows_of<V: Owned>(rows: [Row<V>], entries: [Entry<V>]) -> Bool {
  rows.size == entries.size and every at, row in rows { row.shows(entries[at]) }
}

// Whether each value begins some entry's key, and each entry's key begins with one of the values.
pub spec fn are_leading<V: Owned>(values: [Value], entries: [Entry<V>]) -> Bool {
  (every value in values {
    any entry in entries { entry.key[0] == value }
  }) and every entry in entries { values.has(entry.key[0]) }
}

// Whether the values are in the column's order, or its reverse, with no repeats.
pub spec fn are_in_order(values: [Value], column: Column, direction: Direction) -> Bool {
  every at in 1..values.size {
    (a, b) = (values[at - 1], values[at])
    if direction == :forward { column.precedes(a, b) } else { column.precedes(b, a) }
  }
}
