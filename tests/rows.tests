// Turns a query's rows, which borrow from the map, into plain data that a test can compare.
import skipscan { Results, Row, Value }

pub fn keys_of(found: Results<Row<Int>>) -> List<List<Value>> { found.items.map(row => row.key()) }

pub fn values_of(found: Results<Row<Int>>) -> List<Int> { found.items.map(row => copy row.value) }

pub fn entries_of(found: Results<Row<Int>>) -> List<(List<Value>, Int)> {
  found.items.map(row => (row.key(), copy row.value))
}

// The rows' values, and whether more follow.
pub fn page(found: Results<Row<Int>>) -> (List<Int>, Bool) { (values_of(found), found.has_more) }
