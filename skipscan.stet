// An ordered map keyed by several columns, which answers conditions on any of them by leaping over
// the keys that can't match. With `sales` keyed by region, day (descending) and product, this reads
// the sales of tea by pages, each after the last row of the one before. `prepare` checks and sorts
// the conditions once, so that no page pays for a long list of values:
//
//     teas = sales.prepare([on("product", :equals(:text("tea")))])
//     var place: List<Value>? = none
//     loop {
//       page = teas.query(sales, after: place, limit: 50)
//       for row in page.items { Console.print("{row.key()} sold {row.value}") }
//       if not page.has_more { break }
//       place = page.items.last()?.key()
//     }
//
// And this reports the latest sale in each region, with one jump over the rest of each:
//
//     for row in sales.query([], groups: first_per("region", 1)).items {
//       Console.print("{row.key()} sold {row.value}")
//     }
//
// `rename` changes one value in one column of every key that has it, and returns how many changed.
// If a new key is already in the map, it fails with `:key_taken`, and changes nothing:
//
//     changed = sales.rename("product", :text("tea"), :text("chai"))

pub module

import ./src/columns
import ./src/compound_map
import ./src/conditions
import ./src/matcher
import ./src/options
import ./src/problems
import ./src/scan
import ./src/store

pub type CompoundMap<V: Owned> = compound_map.CompoundMap<V>
pub type Column = columns.Column
pub type Kind = columns.Kind
pub type Order = columns.Order
pub type Missing = columns.Missing
pub type Value = columns.Value
pub type Test = conditions.Test
pub type Condition = conditions.Condition
pub type Direction = conditions.Direction
pub type Groups = options.Groups
pub type Prepared = compound_map.Prepared
pub type Row<V: Owned> = matcher.Row<V>
pub type Scan<V: Owned> = scan.Scan<V>
pub type Results<T> = matcher.Results<T>
pub type Entry<V: Owned> = store.Entry<V>  // Only claims can use this.
pub type Problem = problems.Problem

// A condition on the column with this name, as in `on("day", :at_least(:int(3)))`.
pub fn on(column: Str, take test: Test) -> Condition { Condition { column, test } }

// Groups by the column with this name, each of which gives its first `count` rows.
pub fn first_per(column: Str, count: Int) -> Groups { Groups { column, count } }
