import ../tests/model
import ../tests/samples

test "codes compare as their values do, and read back" {
  column = each(samples.all_columns("a"))
  values = samples.all_values(column) + samples.awkward_values(column)
  var dictionary = Dictionary.new(column)
  codes = values.map(value => dictionary.acquire(value))
  for i, a in values {
    expect dictionary.value(codes[i]) == a and dictionary.code_of(a) == codes[i]
    expect dictionary.number(codes[i]) == if a is :int(number) { some(number) } else { none }
    for j, b in values {
      precedes = model.key_precedes([column], [a], [b])
      expect dictionary.precedes(codes[i], codes[j]) == precedes
      for side in -1..=1 {
        expect dictionary.compare(codes[i], Point.beside(column, b, side))
          == if a == b { -side } else if precedes { -1 } else { 1 }
      }
    }
  }
}

type Step = acquire(u8) | release(u8)

test "a value keeps its code while it's used, and its room is then reused" (
  shape: u8,
  steps: List<Step>,
) {
  column = samples.all_columns("a")[shape % 8]
  values = samples.all_values(column)
  var dictionary = Dictionary.new(column), held = List<(Value, Code)>(), most_held = 0
  for step in steps {
    match step {
      :acquire(pick) => {
        value = values[pick % values.size]
        held.push((value, dictionary.acquire(value)))
      }
      :release(pick) => if held.size > 0 { dictionary.release(held.remove(pick % held.size).1) }
    }

    most_held = max(most_held, Set.of(held.map(each => each.1)).size)
    expect dictionary.uses.size <= most_held
    for (value, code) in held {
      expect dictionary.code_of(value) == code and dictionary.value(code) == value
      expect dictionary.rank(code) == ranks.rank_of(column, value)
    }

    for value in values {
      if value is not :int(_) {
        expect (dictionary.code_of(value) is not none) == held.any(each => each.0 == value)
      }
    }
  }
}
