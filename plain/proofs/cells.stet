// Why cells sort as their values do, and read back.
part of cells

proof fn utf8_lacks_0xff(text: [u8]) {
  require is_utf8(text)
  claim every byte in text { byte < 0xff }
}

// A cell's end doesn't depend on what follows it.
pub proof fn cell_end_stays(bytes: [u8], rest: [u8]) {
  require has_cell(bytes)
  claim has_cell(bytes[..cell_end(bytes)] + rest)
  claim cell_end(bytes[..cell_end(bytes)] + rest) == cell_end(bytes)
}

// Bytes that begin with a whole cell have that as their first cell.
pub proof fn cell_is_first(cell: [u8], bytes: [u8]) {
  require cell_end(cell) == cell.size, cell.is_prefix_of(bytes)
  claim cell_end(bytes) == cell.size and bytes == cell + bytes[cell.size..]
}

pub proof fn cell_is_whole(column: Column, value: Value, rest: [u8]) {
  claim has_cell(cell_of(column, value) + rest)
  claim cell_end(cell_of(column, value) + rest) == cell_of(column, value).size

  if value is :text(text) { utf8_lacks_0xff(text.bytes) }
}

proof fn shifted_texts_sort(a: [u8], b: [u8]) {
  require (every byte in a { byte < 0xff }), every byte in b { byte < 0xff }
  decreases a.size
  claim (shifted(a) + [0]).less(shifted(b) + [0]) == a.less(b)

  if a.size > 0 and b.size > 0 { shifted_texts_sort(a[1..], b[1..]) }
}

proof fn flipped_texts_sort(a: [u8], b: [u8]) {
  require (every byte in a { byte < 0xff }), every byte in b { byte < 0xff }
  decreases a.size
  claim (flipped(a) + [0xff]).less(flipped(b) + [0xff]) == b.less(a)

  if a.size > 0 and b.size > 0 { flipped_texts_sort(a[1..], b[1..]) }
}

proof fn words_sort(tag: u8, a: Int, b: Int) {
  require 0 <= a < 1 << 64, 0 <= b < 1 << 64
  claim ([tag] + big_endian_bytes(a, 8)).less([tag] + big_endian_bytes(b, 8)) == (a < b)

  prove pow256(8) == 1 << 64

  big_endian_order(big_endian_bytes(a, 8), big_endian_bytes(b, 8))
  byte_order.shared_prefix_is_ignored([tag], big_endian_bytes(a, 8), big_endian_bytes(b, 8))
}

pub proof fn cells_sort(column: Column, a: Value, b: Value) {
  require column.can_hold(a), column.can_hold(b)
  claim cell_of(column, a).less(cell_of(column, b)) == column.precedes(a, b)

  if a is :int(x) and b is :int(y) {
    words_sort(int_ascending, x - Int.min_value(), y - Int.min_value())
    words_sort(int_descending, Int.max_value() - x, Int.max_value() - y)
  }

  if a is :text(x) and b is :text(y) {
    utf8_lacks_0xff(x.bytes)
    utf8_lacks_0xff(y.bytes)
    shifted_texts_sort(x.bytes, y.bytes)
    flipped_texts_sort(x.bytes, y.bytes)
    byte_order.shared_prefix_is_ignored(
      [text_ascending],
      shifted(x.bytes) + [0],
      shifted(y.bytes) + [0],
    )
    byte_order.shared_prefix_is_ignored(
      [text_descending],
      flipped(x.bytes) + [0xff],
      flipped(y.bytes) + [0xff],
    )
  }
}

// The cells of two different values decide the order, whatever follows them.
pub proof fn cells_decide(column: Column, a: Value, after_a: [u8], b: Value, after_b: [u8]) {
  require column.can_hold(a), column.can_hold(b), a != b
  claim (cell_of(column, a) + after_a).less(cell_of(column, b) + after_b) == column.precedes(a, b)
  claim (cell_of(column, b) + after_b).less(cell_of(column, a) + after_a)
    == not column.precedes(a, b)

  first = cell_of(column, a)
  second = cell_of(column, b)
  cells_sort(column, a, b)
  cells_sort(column, b, a)
  prove column.precedes(a, b) != column.precedes(b, a)
  cell_is_whole(column, a, after_a)
  cell_is_whole(column, b, after_b)
  cell_is_whole(column, a, [])

  prove if second.is_prefix_of(first) { false }

  byte_order.prefix_decides(first, after_a, second + after_b)
}

// Encoded keys sort in the declared order, and different keys have different bytes.
pub proof fn keys_sort_as_declared(key_columns: [Column], a: [Value], b: [Value]) {
  require columns.fits(key_columns, a), columns.fits(key_columns, b)
  decreases a.size
  claim bytes_of(key_columns, a).less(bytes_of(key_columns, b))
    == columns.key_precedes(key_columns, a, b)
  claim (bytes_of(key_columns, a) == bytes_of(key_columns, b)) == (a == b)

  if a.size > 0 {
    rest_a = bytes_of(key_columns[1..], a[1..])
    rest_b = bytes_of(key_columns[1..], b[1..])
    if a[0] == b[0] {
      keys_sort_as_declared(key_columns[1..], a[1..], b[1..])
    } else {
      cells_decide(key_columns[0], a[0], rest_a, b[0], rest_b)
    }
  }
}

// Whether `done` is the start of a key, and `rest` is the bytes of its other values.
spec fn is_partly_read(key_columns: [Column], key: [Value], done: [Value], rest: [u8]) -> Bool {
  done.size <= key.size == key_columns.size
    and done == key[..done.size]
    and rest == bytes_of(key_columns[done.size..], key[done.size..])
}

proof fn one_more_is_read(key_columns: [Column], key: [Value], done: [Value], rest: [u8]) {
  require is_partly_read(key_columns, key, done, rest), rest.size > 0
  claim done.size < key.size and has_cell(rest)
  claim rest[..cell_end(rest)] == cell_of(key_columns[done.size], key[done.size])
  claim is_partly_read(key_columns, key, done + [key[done.size]], rest[cell_end(rest)..])

  next = done.size + 1
  cell_is_whole(key_columns[done.size], key[done.size], bytes_of(key_columns[next..], key[next..]))
}

pub proof fn adjacent_cells_sort(low: [u8], after_low: [u8], high: [u8], after_high: [u8]) {
  require are_adjacent(low, high)
  claim (low + after_low).less(high + after_high)

  big_endian_order(low[1..], high[1..])
}

// No cell comes between two adjacent ones.
pub proof fn nothing_is_between(low: [u8], high: [u8], bytes: [u8]) {
  require are_adjacent(low, high), has_cell(bytes)
  require not low.is_prefix_of(bytes), not high.is_prefix_of(bytes)
  claim bytes.less(low) == bytes.less(high)

  if bytes[0] == low[0] {
    cell = bytes[..int_cell_size]
    less_before(bytes, low, int_cell_size)
    less_before(bytes, high, int_cell_size)
    big_endian_order(cell[1..], low[1..])
    big_endian_order(cell[1..], high[1..])
    prove cell.less(low) == cell[1..].less(low[1..])
      and cell.less(high) == cell[1..].less(high[1..])
  }
}

proof fn each_value_has_a_cell(key_columns: [Column], key: [Value], count: Int) {
  require count <= key.size == key_columns.size
  decreases key.size
  claim has_cells(bytes_of(key_columns, key), count) and are_cells(bytes_of(key_columns, key))

  if key.size > 0 {
    cell_is_whole(key_columns[0], key[0], bytes_of(key_columns[1..], key[1..]))
    each_value_has_a_cell(key_columns[1..], key[1..], count - 1)
  }
}

pub proof fn keys_have_cells(key_columns: [Column], bytes: [u8], count: Int) {
  require is_key(key_columns, bytes), count <= key_columns.size
  claim has_cells(bytes, count) and are_cells(bytes)

  prove every key: List<Value> {
    if spells(key_columns, bytes, key) { has_cells(bytes, count) and are_cells(bytes) }
  } by {
    each_value_has_a_cell(key_columns, key, count)
  }
}
