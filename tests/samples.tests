// Columns and values for tests. There are few enough values that keys and conditions often meet,
// and they sit at the edges of the encoding.
import ../src/columns { Column, Kind, Missing, Order, Value }

const numbers = [0, 1, 2, -1, 255, 256, -256, Int.max_value(), Int.min_value()]
const texts: List<Text> = ["a", "b", "", "a\0", "ab", "\0", "a\u{1}", "é", "\u{10ffff}"]

// Every way to declare a column.
pub fn all_columns(name: Str) -> List<Column> {
  Kind.all.flat_map(kind => Order.all.flat_map(order => {
    Missing.all.map(missing => Column { name, kind, order, missing })
  }))
}

pub fn present_values(column: Column) -> List<Value> {
  match column.kind {
    :int => numbers.map(number => Value.int(number))
    :text => texts.map(text => Value.text(text))
  }
}

pub fn all_values(column: Column) -> List<Value> { [Value.missing] + present_values(column) }
