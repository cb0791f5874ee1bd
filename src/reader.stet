// Applies a query's options to a scan. A group here is the caller's: all the rows that agree in
// their first columns, whichever leaves they're in.
import ./columns { Column, Value }
import ./conditions { Direction }
import ./cursor { Mark }
import ./options { Grouping }
import ./plan { Level }
import ./scan { Results, Row, Scan }
import ./start { Start }
import ./store { Entry, Store }

// A query in progress, which finds each row when it's asked for. Callers know it as a Scan.
pub unique type Reader<V: Owned> {
  matches: Scan<V>,
  quota: Quota?,
  pub readonly seeks: Size,  // The seeks made so far.
}

// Counts the rows that each group has given.
type Quota {
  grouping: Grouping,
  first: Start,    // The rows before this are counted, but not returned.
  given: Int = 0,  // By the group of `last`, or 0 once that has been left.
  last: Mark = Mark {},
}

// Makes the seek that finds where to start, unless no key after the place could match.
internal fn open<V: Owned>(
  store: Store<V>,
  take levels: List<Level>,
  key_columns: [Column],
  direction: Direction,
  grouping: Grouping?,
  after: [Value]?,
) -> Reader<V> {
  from store

  place = after else return Reader.of(scan.start(store, levels, direction), grouping, [])
  first = start.after(place, levels, key_columns, direction) else return empty(store)
  if grouping is some(by) and by.depth < place.size {
    // The place is inside a group, which has to be counted from its beginning.
    recounted =
      start.at_or_after(place[..by.depth], levels, key_columns, direction) else return empty(store)
    return Reader.of(scan.start(store, levels, direction, recounted), grouping, first)
  }

  Reader.of(scan.start(store, levels, direction, first), grouping, [])
}

internal fn empty<V: Owned>(store: Store<V>) -> Reader<V> { Reader.of(scan.empty(store), none, []) }

inline fn Reader.of(take matches: Scan<V>, grouping: Grouping?, take first: Start) -> Reader<V> {
  quota = if grouping is some(by) { Quota { grouping: by, first } } else { none }
  Reader { seeks: matches.seeks, matches, quota }
}

pub Reader<V> is Iterator {
  // Returns the next row, or none if there are no more.
  fn next(edit self) -> Row<V>? {
    row = if edit @quota is some(quota) { quota.next_row(edit @matches) } else { @matches.next() }
    @seeks = @matches.seeks
    row
  }
}

fn Quota.next_row<V: Owned>(edit self, edit matches: Scan<V>) -> Row<V>? {
  loop {
    if @given == @grouping.count {
      matches.leave_behind(@grouping.depth)
      @given = 0
    }

    row = try matches.next()
    mark = matches.cursor.last_met()
    @given = if @given > 0 and matches.cursor.agree(@last, mark, @grouping.depth) {
      @given + 1
    } else {
      1
    }

    @last = mark
    if not matches.cursor.is_short_of(mark, @first) { return row }
  }
}

// Reads a new reader as far as the limit, and then looks for one more row.
internal fn read_page<V: Owned>(take reader: Reader<V>, limit: Int?) -> Results<Row<V>> {
  if reader.quota is none and limit is none { return scan.read_all(take reader.matches) }

  var rows = reader, items = List<Row<V>>()
  while rows.next() is some(row) {
    if items.size == limit { return Results { items, seeks: rows.seeks, has_more: true } }
    items.push(row)
  }

  Results { items, seeks: rows.seeks }
}

// For claims.

// The entries that a reader has yet to return, in the order that it will.
pub spec fn Reader.remaining(self) -> List<Entry<V>> { @matches.remaining() }

// The seeks that a reader has made, and the jumps that the model has yet to make.
pub spec fn Reader.seeks_in_all(self) -> Int { @matches.seeks_in_all() }

pub spec fn Reader.is_new(self) -> Bool { @matches.is_new() }
