import ../tests/model
import ../tests/samples

test "a cell is in a column's spans exactly when its value passes both of two tests" {
  column = each(samples.all_columns("a"))
  tests = samples.all_tests(samples.present_values(column)[..5])
  for first in tests {
    for second in tests {
      allowed = column_spans(column, [
        Condition { column: "a", test: first },
        Condition { column: "other", test: :one_of([]) },
        Condition { column: "a", test: second },
      ])

      expect every i in 1..allowed.size { allowed[i - 1].high <= allowed[i].low }
      for value in samples.all_values(column) {
        // What follows the cell makes no difference.
        for rest in [0, 1] {
          bytes = cells.encode_cell(column, value) + List.filled(rest, cells.missing_last)
          expect allowed.any(span => span.low <= bytes < span.high)
            == (model.passes(first, value) and model.passes(second, value))
        }
      }
    }
  }
}
