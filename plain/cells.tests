import ../tests/model
import ../tests/samples
import ../src/columns { Missing, Order }

fn check_pair(key_columns: [Column], a: [Value], b: [Value]) {
  expect (encode_key(key_columns, a) < encode_key(key_columns, b))
    == model.key_precedes(key_columns, a, b)
  expect decode_key(encode_key(key_columns, a)) == a
}

test "keys of two columns sort as declared, and read back" {
  key_columns = [each(samples.all_columns("a")), each(samples.all_columns("b"))]
  keys = samples.all_values(key_columns[0]).flat_map(first => {
    samples.all_values(key_columns[1]).map(second => copy [first, second][..])
  })

  for a in keys {
    for b in keys { check_pair(key_columns, a, b) }
  }
}

test "any texts and numbers sort as declared, and read back" (
  orders: [Order; 2],
  missing: Missing,
  a: (Text, Int),
  b: (Text, Int),
) {
  key_columns = [
    Column { name: "word", kind: :text, order: orders[0], missing },
    Column { name: "number", kind: :int, order: orders[1], missing },
  ]

  check_pair(key_columns, [:text(a.0), :int(a.1)], [:text(b.0), :int(b.1)])
  check_pair(key_columns, [:text(a.0), :int(a.1)], [:text(a.0), :int(b.1)])
  check_pair(key_columns, [:text(a.0), :int(a.1)], [:text(a.0 + b.0), :int(b.1)])
}
