# skipscan

An ordered map keyed by several columns that answers conditions on any of them by leaping over keys that cannot match. When a scan meets a key that fails, it works out the next key that could succeed, and jumps there.

Add it to a Stet project with `stet add PATH/TO/skipscan acme/skipscan`.

```stet
import acme/skipscan { Column, CompoundMap, on }

fn main() {
  var sales = CompoundMap<Int>.new([
    Column { name: "region", kind: :text },
    Column { name: "day", kind: :int, order: :descending },
    Column { name: "product", kind: :text, missing: :first },
  ])

  for region in ["north", "south"] {
    for day in 1..=365 { _ = sales.put([:text(region), :int(day), :text("tea")], day % 9) }
  }

  found = sales.query([on("day", :equals(:int(200)))])
  for row in found.items { Console.print("{row.key()} sold {row.value}") }
  Console.print("{found.seeks} seeks")
}
```
```text
[north, 200, tea] sold 2
[south, 200, tea] sold 2
5 seeks
```
demo/main.stet is a longer example.

## Columns and keys
A column's `kind` is `:int` or `:text`. Its `order` is `:ascending` (the default) or `:descending`. Its `missing` values go `:first` or `:last` (the default) in key order, whichever way it runs. Texts go in the order of their UTF-8 bytes.

A key is a list with a value for each column: `:int(n)`, `:text(s)` or `:missing`, which prints as `(missing)`.

| Call | What it does |
|-|-|
| `CompoundMap<V>.new(columns)` | Makes an empty map. |
| `put(key, value)` | Sets a key's value, and returns the one that it replaces. |
| `get(key)` | Returns a key's value, which you can edit in place. |
| `remove(key)` | Takes a key out, and returns its value. |
| `size()` | Returns the number of entries. |
| `query(conditions, direction)` | Returns the matching rows as `items`, and the `seeks` that it made. A row has `key()` and `value`. |
| `scan(conditions, direction)` | The same, a row at a time, so that you can stop early. Read it with `while rows.next() is some(row)`, and `rows.seeks` has the seeks so far. |
| `leading_values(direction)` | Returns the first column's distinct values as `items`, and the `seeks` that it made. |

The direction is `:forward`, which is the default, or `:backward`. Rows borrow from the map, so `copy row.value` to keep one. A call fails with a `Problem`, and changes nothing, if its key or conditions don't fit the columns.

## Conditions
A condition is `on(column, test)`. A row has to pass all of them, and a column may have several.

| Test | Matches |
|-|-|
| `:equals(v)`, `:one_of([v, …])` | Those values, which may include `:missing`. |
| `:between(low, high)` | The values from `low` to `high`, with both included. |
| `:at_least(v)`, `:greater_than(v)`, `:at_most(v)`, `:less_than(v)` | The values on one side of `v`. |
| `:is_present` | Any value but `:missing`. |

A range means the same in a descending column. It never matches a missing value, and can't end at one.

## Seeks
Finding where to start is one seek, and each jump is another. Skipping pays when the columns before the one that you ask about have few values. Among a million entries of 20 regions, 500 days and 100 products, one day takes 41 seeks and about 0.3 ms. One product takes 10,021 seeks and about 10 ms, which is slower than filtering a plain list. test/million.stet measures these.

## What's proved, and what's tested
These are proved for all columns, keys and conditions, in both directions:
- A query or a scan returns exactly the entries that filtering every entry would, in the same order, and each row gives back the key that was put.
- A jump never passes a matching key, and a scan never stops before one.
- `leading_values` returns each value of the first column once, in order, with one seek for each, plus one.
- Keys are in the declared order.
- `put` and `remove` do what the table says, and change no other key's value.
- `new`, `put`, `remove`, `query` and `scan` fail exactly when what they're given doesn't fit, and then change nothing.
- A query ends, and no index or sum can fail, apart from a count of seeks passing 2^56.

The proofs are checked for maps whose values are Ints, and they rely on the claims of Stet's own libraries, including `sorted`, which stores the entries. That a stored text is still valid UTF-8 is checked each time that it's read back.

These are only tested: how few seeks a query makes, which `Problem` is reported, `get`'s refusals and edits made through it, and the time that things take. The tests also compare the package with a plain model, which sorts and filters every entry.

## How it works
src/cells.stet encodes a key as bytes that sort in the declared order. src/conditions.stet and src/plan.stet turn the conditions into spans of those bytes, src/leap.stet works out each jump, and src/scan.stet makes the seeks. The lemmas are in src/proofs/.
