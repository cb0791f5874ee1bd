// Turns keys into bytes that sort in the declared order, so that comparing two keys is a single
// comparison of bytes.
//
// Each value becomes a cell, and a key is its cells, one after another. A cell begins with a tag:
//
//     missing        nothing more. Its tag is below or above those of all other values.
//     a number       8 bytes, most significant first, counted from the column's first number
//     a text         its bytes, shifted or flipped to leave room for a final 0 or 0xff
//
// No cell begins with another, so the first cell in which two keys differ decides their order.
part proofs/cells

import ../src/columns { Column, Value }
import ./proofs/byte_order

const missing_first: u8 = 0
const int_ascending: u8 = 1
const int_descending: u8 = 2
const text_ascending: u8 = 3
const text_descending: u8 = 4
pub const missing_last: u8 = 5

pub const first_present_tag: u8 = int_ascending

// A byte that's above every tag.
pub const past_tags: u8 = 0xff

const int_cell_size = 9

pub fn encode_key(key_columns: [Column], key: [Value]) -> List<u8> {
  require key.size == key_columns.size
  claim result == bytes_of(key_columns, key)

  var bytes = List<u8>()
  for at, value in key {
    invariant bytes + bytes_of(key_columns[at..], key[at..]) == bytes_of(key_columns, key)

    add_cell(edit bytes, key_columns[at], value)
  }

  bytes
}

pub fn encode_cell(column: Column, value: Value) -> List<u8> {
  claim result == cell_of(column, value)

  var cell = List<u8>()
  add_cell(edit cell, column, value)
  cell
}

fn add_cell(edit bytes: List<u8>, column: Column, value: Value) {
  claim bytes == old bytes + cell_of(column, value)

  proof if value is :text(text) { utf8_lacks_0xff(text.bytes) }
  match value {
    :missing => bytes.push(if column.missing == :first { missing_first } else { missing_last })
    :int(number) => if column.order == :ascending {
      bytes.push(int_ascending)
      bytes.put_be64(u64(i128(number) - Int.min_value()))
    } else {
      bytes.push(int_descending)
      bytes.put_be64(u64(Int.max_value() - i128(number)))
    }
    // UTF-8 never has the byte 0xff, so a text needs no escapes.
    :text(text) => if column.order == :ascending {
      bytes.push(text_ascending)
      for byte in text.bytes { bytes.push(byte + 1) }
      bytes.push(0)
    } else {
      bytes.push(text_descending)
      for byte in text.bytes { bytes.push(0xfe - byte) }
      bytes.push(0xff)
    }
  }
}

// Returns bytes that sort after each key that begins with these cells, and before all later keys.
pub fn past(prefix: [u8]) -> List<u8> {
  claim result == prefix + [past_tags]

  concat([prefix, [past_tags]])
}

// The size of the cell that `bytes` begin with.
pub fn cell_size(bytes: [u8]) -> Size {
  proved require bytes.size > 0
  claim result == cell_end(bytes)

  match bytes[0] {
    cells.int_ascending | cells.int_descending => int_cell_size
    cells.text_ascending => bytes.find_or_end(0) + 1
    cells.text_descending => bytes.find_or_end(0xff) + 1
    else => 1
  }
}

// Whether these bytes are one whole cell, and no more.
pub fn is_cell(bytes: [u8]) -> Bool {
  claim result == (cell_end(bytes) == bytes.size)

  not bytes.is_empty() and cell_size(bytes) == bytes.size
}

// Returns the cell that's `step` places after a number's cell in key order. Returns none for any
// other cell, or if the numbers end first.
pub fn neighbor(cell: [u8], step: Int) -> List<u8>? {
  proved require cell_end(cell) == cell.size
  claim if result is some(next) and step == 1 { are_adjacent(cell, next) }
  claim if result is some(next) and step == -1 { are_adjacent(next, cell) }

  if cell[0] != int_ascending and cell[0] != int_descending { return none }
  var moved: List<u8> = [cell[0]]
  moved.put_be64(try u64.of(i128(cell.load_be64(1)) + step))
  moved
}

// Whether these bytes are whole cells, with nothing left over.
fn are_whole_cells(bytes: [u8]) -> Bool {
  claim result == are_cells(bytes)
  claim terminates

  var rest = bytes
  while not rest.is_empty() {
    size = cell_size(rest)
    if size > rest.size or rest[0] == past_tags { return false }
    rest = rest[size..]
  }

  true
}

pub fn decode_key(bytes: [u8]) -> List<Value> {
  require are_whole_cells(bytes)  // This can run, so a test that damages the bytes keeps to it.
  claim terminates
  claim every key_columns: List<Column> {
    every original: List<Value> {
      if spells(key_columns, bytes, original) { result == original }
    }
  }

  var key = List<Value>(), rest = bytes
  while not rest.is_empty() {
    invariant every key_columns: List<Column> {
      every original: List<Value> {
        if spells(key_columns, bytes, original) { is_partly_read(key_columns, original, key, rest) }
      }
    }

    size = cell_size(rest)
    value = decode_cell(rest[..size])
    prove every key_columns: List<Column> {
      every original: List<Value> {
        if spells(key_columns, bytes, original) {
          is_partly_read(key_columns, original, key + [value], rest[size..])
        }
      }
    } by {
      one_more_is_read(key_columns, original, key, rest)
    }

    key.push(value)
    rest = rest[size..]
  }

  key
}

pub fn decode_cell(cell: [u8]) -> Value {
  proved require cell_end(cell) == cell.size
  claim every column: Column {
    every value: Value {
      if cell == cell_of(column, value) { result == value }
    }
  }

  match cell[0] {
    cells.int_ascending => :int(Int(i128(cell.load_be64(1)) + Int.min_value()))
    cells.int_descending => :int(Int(Int.max_value() - i128(cell.load_be64(1))))
    cells.text_ascending => text_value(cell[1..cell.size - 1].map(byte => byte - 1))
    cells.text_descending => text_value(cell[1..cell.size - 1].map(byte => 0xfe - byte))
    else => :missing
  }
}

fn text_value(take bytes: List<u8>) -> Value {
  :text(bytes.into_text() else panic("a text's cell is made from valid UTF-8"))
}

// The same format, for claims.

pub spec fn cell_of(column: Column, value: Value) -> [u8] {
  match value {
    :missing => [if column.missing == :first { missing_first } else { missing_last }]
    :int(number) => if column.order == :ascending {
      [int_ascending] + big_endian_bytes(number - Int.min_value(), 8)
    } else {
      [int_descending] + big_endian_bytes(Int.max_value() - number, 8)
    }
    :text(text) => if column.order == :ascending {
      [text_ascending] + (shifted(text.bytes) + [0])
    } else {
      [text_descending] + (flipped(text.bytes) + [0xff])
    }
  }
}

spec fn shifted(text: [u8]) -> [u8] { text.map(byte => byte +% 1) }
spec fn flipped(text: [u8]) -> [u8] { text.map(byte => 0xfe -% byte) }

pub spec fn bytes_of(key_columns: [Column], key: [Value]) -> [u8] {
  if key_columns.size == 0 or key.size == 0 { return [] }
  cell_of(key_columns[0], key[0]) + bytes_of(key_columns[1..], key[1..])
}

// Whether these bytes are the encoding of this key.
pub spec fn spells(key_columns: [Column], bytes: [u8], key: [Value]) -> Bool {
  columns.fits(key_columns, key) and bytes == bytes_of(key_columns, key)
}

pub spec fn is_key(key_columns: [Column], bytes: [u8]) -> Bool {
  any key: List<Value> { spells(key_columns, bytes, key) }
}

// Where the first cell ends, which is past the end of the bytes if it's cut short.
pub spec fn cell_end(bytes: [u8]) -> Int {
  claim result >= 1

  if bytes.size == 0 { return 1 }
  if bytes[0] == int_ascending or bytes[0] == int_descending { return int_cell_size }
  if bytes[0] == text_ascending { return bytes.find_or_end(0) + 1 }
  if bytes[0] == text_descending { return bytes.find_or_end(0xff) + 1 }
  1
}

// Whether the bytes begin with a whole cell.
pub spec fn has_cell(bytes: [u8]) -> Bool { cell_end(bytes) <= bytes.size and bytes[0] < past_tags }

// Whether the bytes begin with at least this many whole cells.
pub spec fn has_cells(bytes: [u8], count: Int) -> Bool {
  count <= 0 or (has_cell(bytes) and has_cells(bytes[cell_end(bytes)..], count - 1))
}

// Whether the bytes are whole cells, with nothing left over.
pub spec fn are_cells(bytes: [u8]) -> Bool {
  bytes.size == 0 or (has_cell(bytes) and are_cells(bytes[cell_end(bytes)..]))
}

// Whether these are the cells of two numbers, and the second comes straight after the first.
pub spec fn are_adjacent(low: [u8], high: [u8]) -> Bool {
  low.size == int_cell_size
    and high.size == int_cell_size
    and (low[0] == int_ascending or low[0] == int_descending)
    and high[0] == low[0]
    and big_endian(high[1..]) == big_endian(low[1..]) + 1
}
