// The package's own functions still use the plain version, so they give the answers to match.
import random
import skipscan { CompoundMap }
import ../tests/shapes { Shape }

test "a scan finds the plain version's rows, with as many seeks at each" {
  var rng = random.new(each(0..3))
  shape = Shape.new(each(0..shapes.count), edit rng)
  var store = Store<Int>.new(shape.columns), plain = CompoundMap<Int>.new(shape.columns)
  for n in 0..2500 {
    key = shape.any_key(edit rng)
    expect store.put(key, n) == plain.put(key, n)
  }

  for _ in 0..30 {
    wanted = shape.any_conditions(edit rng)
    for is_forward in [true, false] {
      direction: Direction = if is_forward { :forward } else { :backward }
      levels = plan.levels(shape.columns, wanted, direction) else continue
      var rows = start(store, levels, direction)
      var expected = plain.scan(wanted, if is_forward { :forward } else { :backward })
      while expected.next() is some(row) {
        found = try rows.next()
        expect found.key() == row.key()
          and found.value == row.value
          and rows.seeks == expected.seeks
      }

      expect rows.next() is none and rows.seeks == expected.seeks
    }
  }
}
