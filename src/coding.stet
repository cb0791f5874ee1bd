// How the dictionaries of a store's columns turn its keys into codes.
import ./columns { Column, Value }
import ./dictionary { Code, Dictionary, is_own_code }
import ./leaf { can_locate, first_difference, is_slot_for, key_order, slot_for }
import ./ranks

// Counts one more key, and fills in its codes.
internal inline fn acquire(edit dictionaries: [Dictionary], key: [Value], edit codes: [Code]) {
  proved require key.size == codes.size == dictionaries.size
  proved require every at, each in dictionaries { each.column.can_hold(key[at]) }
  claim spells(dictionaries, codes, key)
  claim every at, each in dictionaries { each.has_gained((old dictionaries)[at], key[at]) }

  for column, part in key { codes[column] = dictionaries[column].acquire(part) }
}

// Counts one key fewer.
internal inline fn release(
  edit dictionaries: [Dictionary],
  codes: [Code],
  key: ProofOnly<List<Value>>,
) {
  proved require spells(dictionaries, codes, key)
  proved require every at, each in dictionaries {
    is_own_code(key[at]) or each.uses_of(key[at]) > 0
  }

  claim every at, each in dictionaries { each.has_lost((old dictionaries)[at], key[at]) }

  for column, code in codes { dictionaries[column].release(code) }
}

// Counts a key under another value of one column, and changes its code there. `known` is the new
// value's code, if that has been found. `coded_keys` and `keys` are the other keys that are
// counted.
internal fn exchange(
  edit dictionaries: [Dictionary],
  edit codes: [Code],
  at: Size,
  value: Value,
  known: Code?,
  key: ProofOnly<List<Value>>,
  coded_keys: ProofOnly<List<List<Code>>>,
  keys: ProofOnly<List<List<Value>>>,
) {
  proved require code_one_more(dictionaries, coded_keys, keys, codes, key) and at < key.size
  proved require keys.size < 1 << 48
  proved require dictionaries[at].column.can_hold(value) and key[at] != value
  proved require known is not some(code) or dictionaries[at].stands_for(code, value)
  claim code_one_more(dictionaries, coded_keys, keys, codes, key.with_item_at(at, value))
  claim every n, each in dictionaries { each.column == (old dictionaries)[n].column }
  claim never panics

  dictionaries[at].release(codes[at])
  if known is some(code) {
    dictionaries[at].acquire_again(code)
    codes[at] = code
  } else {
    codes[at] = dictionaries[at].acquire(value)
  }
}

// Fills in a key's codes. Returns false only if it has a value that no key has.
internal inline fn look_up(dictionaries: [Dictionary], key: [Value], edit codes: [Code]) -> Bool {
  proved require key.size == codes.size == dictionaries.size
  proved require every at, each in dictionaries { each.column.can_hold(key[at]) }
  claim if result { spells(dictionaries, codes, key) }
  claim every coded_key: List<Code> {
    if spells(dictionaries, coded_key, key) { result }
  }

  for column, part in key {
    codes[column] = dictionaries[column].code_of(part) else return false
  }

  true
}

// For claims.

pub spec fn spells(dictionaries: [Dictionary], codes: [Code], key: [Value]) -> Bool {
  codes.size == key.size == dictionaries.size
    and every at, each in dictionaries { each.stands_for(codes[at], key[at]) }
}

pub spec fn are_for(dictionaries: [Dictionary], key_columns: [Column]) -> Bool {
  dictionaries.size == key_columns.size
    and every at, each in dictionaries { each.column == key_columns[at] }
}

// Whether the coded keys spell the keys, and the dictionaries count just these keys.
pub spec fn code_all(
  dictionaries: [Dictionary],
  coded_keys: [List<Code>],
  keys: [List<Value>],
) -> Bool {
  opaque

  claim if result {
    coded_keys.size == keys.size
      and every at, coded_key in coded_keys { spells(dictionaries, coded_key, keys[at]) }
  }

  coded_keys.size == keys.size
    and (every at, coded_key in coded_keys { spells(dictionaries, coded_key, keys[at]) })
    and every column, each in dictionaries {
      every value: Value {
        is_own_code(value) or each.uses_of(value) == count_with(keys, column, value)
      }
    }
}

// The same, but they also count one key that isn't in the lists.
pub spec fn code_one_more(
  dictionaries: [Dictionary],
  coded_keys: [List<Code>],
  keys: [List<Value>],
  coded_key: [Code],
  key: [Value],
) -> Bool {
  opaque

  claim if result {
    spells(dictionaries, coded_key, key) and spell_all(dictionaries, coded_keys, keys)
  }

  spells(dictionaries, coded_key, key)
    and spell_all(dictionaries, coded_keys, keys)
    and every column, each in dictionaries {
      every value: Value {
        is_own_code(value)
          or each.uses_of(value) == count_with(keys, column, value) + Int(key[column] == value)
      }
    }
}

pub spec fn spell_all(
  dictionaries: [Dictionary],
  coded_keys: [List<Code>],
  keys: [List<Value>],
) -> Bool {
  coded_keys.size == keys.size
    and every at, coded_key in coded_keys { spells(dictionaries, coded_key, keys[at]) }
}

spec fn count_with(keys: [List<Value>], column: Int, value: Value) -> Int {
  opaque

  claim result >= 0

  keys.count(key => 0 <= column < key.size and key[column] == value)
}

pub spec fn are_sorted(key_columns: [Column], keys: [List<Value>]) -> Bool {
  every j in 0..keys.size {
    every i in 0..j { columns.key_precedes(key_columns, keys[i], keys[j]) }
  }
}

// A key is counted from when it's acquired until it's released.
pub proof fn one_more_is_coded(
  before: [Dictionary],
  after: [Dictionary],
  coded_keys: [List<Code>],
  keys: [List<Value>],
  coded_key: [Code],
  key: [Value],
) {
  require code_all(before, coded_keys, keys), before.size == after.size
  require spells(after, coded_key, key),
    every column, each in after { each.has_gained(before[column], key[column]) }
  claim code_one_more(after, coded_keys, keys, coded_key, key)
}

pub proof fn one_fewer_is_coded(
  before: [Dictionary],
  after: [Dictionary],
  coded_keys: [List<Code>],
  keys: [List<Value>],
  coded_key: [Code],
  key: [Value],
) {
  require code_one_more(before, coded_keys, keys, coded_key, key), before.size == after.size
  require every column, each in after { each.has_lost(before[column], key[column]) }
  claim code_all(after, coded_keys, keys)
}

// A key may be taken out of the lists, or put anywhere in them, while it's still counted.
pub proof fn one_is_taken_out(
  dictionaries: [Dictionary],
  coded_keys: [List<Code>],
  keys: [List<Value>],
  at: Int,
) {
  require code_all(dictionaries, coded_keys, keys), 0 <= at < coded_keys.size
  claim code_one_more(
    dictionaries,
    coded_keys.without(at),
    keys.without(at),
    coded_keys[at],
    keys[at],
  )
}

pub proof fn one_is_put_in(
  dictionaries: [Dictionary],
  coded_keys: [List<Code>],
  keys: [List<Value>],
  at: Int,
  coded_key: [Code],
  key: [Value],
) {
  require code_one_more(dictionaries, coded_keys, keys, coded_key, key), 0 <= at <= coded_keys.size
  claim code_all(
    dictionaries,
    coded_keys[..at] + [coded_key] + coded_keys[at..],
    keys[..at] + [key] + keys[at..],
  )
}

// The first column in which two keys differ decides their order.
pub proof fn first_difference_decides(key_columns: [Column], a: [Value], b: [Value]) {
  spec at = first_difference(a, b)

  require columns.fits(key_columns, a), columns.fits(key_columns, b)
  decreases a.size

  claim columns.key_precedes(key_columns, a, b)
    == (at < a.size
      and ranks.ordinal(key_columns[at], a[at]) < ranks.ordinal(key_columns[at], b[at]))
  claim at == a.size
    or ranks.ordinal(key_columns[at], a[at]) != ranks.ordinal(key_columns[at], b[at])

  if at < a.size {
    ranks.values_have_their_ordinals(key_columns[at], a[at], b[at])
  }

  if at > 0 { first_difference_decides(key_columns[1..], a[1..], b[1..]) }
}

pub proof fn order_is_transitive(key_columns: [Column], a: [Value], b: [Value], c: [Value]) {
  require columns.fits(key_columns, a), columns.fits(key_columns, b), columns.fits(key_columns, c)
  claim if columns.key_precedes(key_columns, a, b) and columns.key_precedes(key_columns, b, c) {
    columns.key_precedes(key_columns, a, c)
  }
}

// Codes compare as their keys do.
pub proof fn codes_sort_as_keys(
  dictionaries: [Dictionary],
  key_columns: [Column],
  a_codes: [Code],
  a: [Value],
  b_codes: [Code],
  b: [Value],
) {
  spec order = key_order(a_codes, b_codes, dictionaries)

  require are_for(dictionaries, key_columns),
    spells(dictionaries, a_codes, a),
    spells(dictionaries, b_codes, b)

  claim (order < 0) == columns.key_precedes(key_columns, a, b)
  claim (order > 0) == columns.key_precedes(key_columns, b, a)
  claim (order == 0) == (a == b)

  prove every at in 0..a.size { (a_codes[at] == b_codes[at]) == (a[at] == b[at]) } by {
    dictionaries[at].codes_are_distinct(a_codes[at], b_codes[at])
  }

  prove first_difference(a_codes, b_codes) == first_difference(a, b) == first_difference(b, a)
  first_difference_decides(key_columns, a, b)
  first_difference_decides(key_columns, b, a)
}

// Any key has a slot among sorted ones, and its codes tell where.
pub proof fn key_has_a_slot(
  dictionaries: [Dictionary],
  key_columns: [Column],
  coded_keys: [List<Code>],
  keys: [List<Value>],
  coded_key: [Code],
  key: [Value],
) {
  spec slot = slot_for(coded_keys, coded_key, dictionaries)

  require are_for(dictionaries, key_columns),
    are_sorted(key_columns, keys),
    spells(dictionaries, coded_key, key)
  require coded_keys.size == keys.size,
    every at, other in coded_keys { spells(dictionaries, other, keys[at]) }

  claim can_locate(coded_keys, coded_key, dictionaries)
  claim every at in 0..coded_keys.size { (keys[at] == key) == (coded_keys[at] == coded_key) }
  claim if coded_keys.get(slot) != coded_key {
    are_sorted(key_columns, keys[..slot] + [key] + keys[slot..])
  }

  prove every at, other in coded_keys {
    order = key_order(other, coded_key, dictionaries)
    (order < 0) == columns.key_precedes(key_columns, keys[at], key)
      and (order > 0) == columns.key_precedes(key_columns, key, keys[at])
      and (order == 0) == (keys[at] == key)
  } by {
    codes_sort_as_keys(dictionaries, key_columns, other, keys[at], coded_key, key)
  }

  prove every at in slot + 1..coded_keys.size {
    columns.key_precedes(key_columns, key, keys[at])
  } by {
    order_is_transitive(key_columns, key, keys[slot], keys[at])
  }
}
