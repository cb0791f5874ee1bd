import ../tests/model
import ../tests/samples

fn check_pair(column: Column, a: Value, b: Value) {
  expected = if a == b { 0 } else if model.key_precedes([column], [a], [b]) { -1 } else { 1 }
  for a_side in -1..=1 {
    for b_side in -1..=1 {
      found = Point.beside(column, a, a_side).compare(Point.beside(column, b, b_side), column)

      // Just after one value may be the same point as just before the next.
      if a == b {
        expect found == (a_side - b_side).sign()
      } else {
        expect found == expected or (found == 0 and a_side == -expected and b_side == expected)
      }
    }
  }
}

test "points are in the declared order" {
  column = each(samples.all_columns("a"))
  values = samples.all_values(column) + samples.awkward_values(column)
  for a in values {
    for b in values { check_pair(column, a, b) }

    point = Point.at(column, a)
    for side in [-1, 1] {
      is_further_out = a is :missing and (column.missing == :first) == (side == -1)
      expect (Point.outside_present(side).compare(point, column) == side) != is_further_out
    }
  }
}

test "any texts and numbers are in the declared order" (
  order: Order,
  texts: [Text; 3],
  numbers: [Int; 2],
) {
  word = Column { name: "word", kind: :text, order }
  check_pair(word, :text(texts[0]), :text(texts[1]))
  check_pair(word, :text(texts[0]), :text(texts[0] + texts[1]))
  check_pair(word, :text(texts[0] + texts[1]), :text(texts[0] + texts[2]))
  check_pair(Column { ..word, kind: :int }, :int(numbers[0]), :int(numbers[1]))
}
