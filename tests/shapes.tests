// Maps that are large enough to have many leaves, in shapes that make different kinds of leaf.
import random
import ../src/columns { Column, Missing, Order, Value }
import ../src/conditions { Condition, Test }
import ./samples

// A column's values, from which keys are drawn.
type Spread =
  | numbers(first: Int, step: Int, count: Int)
  | texts(prefix: Text, count: Int)
  | awkward_numbers
  | awkward_texts

const spreads: List<List<Spread>> = [
  [:texts("r", 3), :numbers(0, 1, 4), :texts("product ", 150)],  // A narrow leaf for each stem.
  [:numbers(5, 1, 2), :texts("a text that is longer than a rank ", 1500)],  // Several for each.
  [:numbers(64_500, 1, 2500)],  // The last column has two stems.
  [:numbers(0, 1, 600), :texts("", 2), :numbers(-1, 1, 3)],  // Only wide leaves.
  [:texts("", 2), :numbers(0, 1 << 40, 900)],
  [:awkward_numbers, :awkward_texts, :awkward_numbers],
  [:awkward_texts, :numbers(0, 1, 100), :awkward_texts],
  List.filled(9, Spread.numbers(0, 1, 2)) + [Spread.texts("", 3)],
]

pub const count = spreads.size

pub data Shape { columns: List<Column>, values: List<List<Value>> }

pub fn Shape.new(number: Int, edit rng: random.Rng) -> Shape {
  var shape = Shape { columns: [], values: [] }
  for at, spread in spreads[number] {
    column = Column {
      name: "c{at}",
      kind: if spread is :numbers(_, _, _) | :awkward_numbers { :int } else { :text },
      order: Order.all[rng.below(2)],
      missing: Missing.all[rng.below(2)],
    }

    shape.columns.push(column)
    shape.values.push(match spread {
      :numbers(first, step, size) => List.filled_by(size, n => Value.int(first + n * step))
      :texts(prefix, size) => List.filled_by(size, n => Value.text("{prefix}{n}"))
      :awkward_numbers | :awkward_texts =>
        samples.present_values(column) + samples.awkward_values(column)
    })
  }

  shape
}

pub fn Shape.present_value(self, column: Int, edit rng: random.Rng) -> Value {
  @values[column][rng.below(@values[column].size)]
}

pub fn Shape.any_value(self, column: Int, edit rng: random.Rng) -> Value {
  if rng.below(200) == 0 { :missing } else { @present_value(column, edit rng) }
}

pub fn Shape.any_key(self, edit rng: random.Rng) -> List<Value> {
  List.filled_by(@columns.size, column => @any_value(column, edit rng))
}

// Up to three conditions, on any columns.
pub fn Shape.any_conditions(self, edit rng: random.Rng) -> List<Condition> {
  List.filled_by(rng.below(4), _ => {
    column = rng.below(@columns.size)
    Condition { column: @columns[column].name, test: @any_test(column, edit rng) }
  })
}

fn Shape.any_test(self, column: Int, edit rng: random.Rng) -> Test {
  bound = @present_value(column, edit rng)
  match rng.below(11) {
    0 => :equals(@any_value(column, edit rng))
    1 => :between(bound, @present_value(column, edit rng))
    2 => :at_least(bound)
    3 => :greater_than(bound)
    4 => :at_most(bound)
    5 => :less_than(bound)
    6 => :is_present
    7 => :one_of([bound, :missing])
    else => :one_of(List.filled_by(1 << rng.below(9), _ => @any_value(column, edit rng)))
  }
}
