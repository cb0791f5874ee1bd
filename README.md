# skipscan

An ordered map keyed by several columns that answers conditions on any of them by leaping over keys that cannot match. When a scan meets a key that fails, it works out the next key that could succeed, and jumps there.

Add it to a Stet project with `stet add PATH/TO/skipscan acme/skipscan`.

```stet
import acme/skipscan { Column, CompoundMap, on }

fn main() {
  var sales = CompoundMap<Int>.new([
    Column { name: "region", kind: :text },
    Column { name: "day", kind: :int, order: :descending },
    Column { name: "product", kind: :text, missing: :first },
  ])

  for region in ["north", "south"] {
    for day in 1..=365 { _ = sales.put([:text(region), :int(day), :text("tea")], day % 9) }
  }

  found = sales.query([on("day", :equals(:int(200)))])
  for row in found.items { Console.print("{row.key()} sold {row.value}") }
  Console.print("{found.seeks} seeks")
}
```
```text
[north, 200, tea] sold 2
[south, 200, tea] sold 2
5 seeks
```
demo/main.stet is a longer example.

## Columns and keys
A column's `kind` is `:int` or `:text`. Its `order` is `:ascending` (the default) or `:descending`. Its `missing` values go `:first` or `:last` (the default) in key order, whichever way it runs. Texts go in the order of their UTF-8 bytes.

A key is a list with a value for each column: `:int(n)`, `:text(s)` or `:missing`, which prints as `(missing)`.

| Call | What it does |
|-|-|
| `CompoundMap<V>.new(columns)` | Makes an empty map. |
| `put(key, value)` | Sets a key's value, and returns the one that it replaces. |
| `get(key)` | Returns a key's value, which you can edit in place. |
| `remove(key)` | Takes a key out, and returns its value. |
| `size()` | Returns the number of entries. |
| `query(conditions, direction)` | Returns the matching rows as `items`, and the `seeks` that it made. A row has `key()` and `value`. |
| `scan(conditions, direction)` | The same, a row at a time, so that you can stop early. Read it with `while rows.next() is some(row)`, and `rows.seeks` has the seeks so far. |
| `leading_values(direction)` | Returns the first column's distinct values as `items`, and the `seeks` that it made. |

The direction is `:forward`, which is the default, or `:backward`. Rows borrow from the map, so `copy row.value` to keep one. A call fails with a `Problem`, and changes nothing, if its key or conditions don't fit the columns.

## Conditions
A condition is `on(column, test)`. A row has to pass all of them, and a column may have several.

| Test | Matches |
|-|-|
| `:equals(v)`, `:one_of([v, …])` | Those values, which may include `:missing`. |
| `:between(low, high)` | The values from `low` to `high`, with both included. |
| `:at_least(v)`, `:greater_than(v)`, `:at_most(v)`, `:less_than(v)` | The values on one side of `v`. |
| `:is_present` | Any value but `:missing`. |

A range means the same in a descending column. It never matches a missing value, and can't end at one.

## Seeks
Finding where to start is one seek, and each jump is another. Skipping pays when the columns before the one that you ask about have few values. Among a million entries of 20 regions, 500 days and 100 products, one day takes 41 seeks and under 0.3 ms. One product takes 10,021 seeks and about 5 ms, which is as long as filtering a plain list. test/million.stet measures these.

## Speed and memory
The map is fastest and smallest when values repeat, and many keys differ only in their last column. bench/sales.stet has 2.9 million such entries, with Int values. There a put takes about 0.2 µs, a lookup 0.4 µs, and a row with its key 40 ns. An entry takes about 11 bytes, and each row that `query` returns takes 24 more, so use `scan` for a large result.

`key()` builds a new list and copies each text, which is most of a row's cost, so call it once for a row. Each distinct text is stored once, at about 100 bytes, and a column whose texts are nearly all different is the worst case. bench/shapes.stet times that and other shapes. Time either with `stet build`.

## What's proved, and what's tested
These are proved of the package, for maps whose values are Ints and for calls that return:
- `new`, `put`, `remove`, `query` and `scan` fail exactly when what they're given doesn't fit, and then change nothing.
- The size goes up by one when `put` returns none, goes down by one when `remove` returns a value, and is otherwise left alone by them. Neither changes the columns.
- `leading_values` reports one seek for each value that it returns, plus one.

The rest is only tested:
- A query or a scan returns exactly the entries that filtering every entry would, in the declared order or its reverse, so no jump passes a matching key.
- `leading_values` returns each value of the first column once, in order.
- `put`, `get` and `remove` do what the table says, and change no other key's value.
- Every call ends, and none panics. Indexes and sums are checked as the code runs.
- How few seeks a query makes, and which `Problem` is reported.

The tests compare the package with a model that sorts and filters every entry. They also compare it, row by row and seek by seek, with the slower version in plain/, which the package doesn't use. That version is proved to return what a filter would, in the declared order, and never to jump past a match, given the claims of Stet's own libraries.

## How it works
| File in src/ | Its job |
|-|-|
| ranks.stet | Places a value in its column's order by one number. |
| dictionary.stet | Gives each value of a column a code, so that a key is a few numbers. |
| leaf.stet | Holds a few hundred entries in order, with two bytes for each key if they share the rest. |
| index.stet, stems.stet | Keep the leaves in order, and guess a key's leaf. |
| store.stet | Puts, finds and removes keys. |
| plan.stet | Turns the conditions into spans of values for each column. |
| scan.stet, group.stet | Work out each jump, and count the seeks. |
| cursor.stet | Makes the seeks. |
