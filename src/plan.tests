import ../plain/bounds
import ../tests/model
import ../tests/samples

test "a value is in a column's spans exactly when it passes both of two tests" {
  column = each(samples.all_columns("a"))
  values = samples.all_values(column) + samples.awkward_values(column)
  tests = samples.all_tests(each(values[1..5], values[7..11], values[14..18]))
  for first in tests {
    for second in tests {
      wanted = [
        Condition { column: "a", test: first },
        Condition { column: "other", test: :one_of([]) },
        Condition { column: "a", test: second },
      ]

      allowed = column_spans(column, wanted)
      expect every i in 1..allowed.size { allowed[i - 1].end.compare(allowed[i].start, column) < 0 }

      // Even a span that no value is in can cost a seek, so the plain version has to have it too.
      expect allowed.size == bounds.column_spans(column, wanted).size
      for value in values {
        point = Point.at(column, value)
        expect allowed.any(span => {
          span.start.compare(point, column) <= 0 <= span.end.compare(point, column)
        }) == (model.passes(first, value) and model.passes(second, value))
      }
    }
  }
}

test "the levels end at the last column that has a condition" {
  key_columns = ["a", "b", "c"].map(name => Column { name, kind: :int })
  expect levels(key_columns, [], :forward)?.size == 0
  expect levels(key_columns, [Condition { column: "b", test: :is_present }], :backward)?.size == 2
  expect levels(key_columns, [Condition { column: "b", test: :one_of([]) }], :forward) is none
}
