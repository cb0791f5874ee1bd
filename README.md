# skipscan

An ordered map keyed by several columns that answers conditions on any of them by leaping over keys that cannot match. When a scan meets a key that fails, it works out the next key that could succeed, and jumps there.

Add it to a Stet project with `stet add PATH/TO/skipscan acme/skipscan`.

```stet
import acme/skipscan { Column, CompoundMap, on }

fn main() {
  var sales = CompoundMap<Int>.new([
    Column { name: "region", kind: :text },
    Column { name: "day", kind: :int, order: :descending },
    Column { name: "product", kind: :text, missing: :first },
  ])

  for region in ["north", "south"] {
    for day in 1..=365 { _ = sales.put([:text(region), :int(day), :text("tea")], day % 9) }
  }

  found = sales.query([on("day", :equals(:int(200)))])
  for row in found.items { Console.print("{row.key()} sold {row.value}") }
  Console.print("{found.seeks} seeks")
}
```
```text
[north, 200, tea] sold 2
[south, 200, tea] sold 2
5 seeks
```
demo/main.stet is a longer example.

## Columns and keys
A column's `kind` is `:int` or `:text`. Its `order` is `:ascending` (the default) or `:descending`. Its `missing` values go `:first` or `:last` (the default) in key order, whichever way it runs. Texts go in the order of their UTF-8 bytes.

A key is a list with a value for each column: `:int(n)`, `:text(s)` or `:missing`, which prints as `(missing)`.

| Call | What it does |
|-|-|
| `CompoundMap<V>.new(columns)` | Makes an empty map. |
| `put(key, value)` | Sets a key's value, and returns the one that it replaces. |
| `get(key)` | Returns a key's value, which you can edit in place. |
| `remove(key)` | Takes a key out, and returns its value. |
| `size()` | Returns the number of entries. |
| `query(conditions, direction)` | Returns the matching rows as `items`, and the `seeks` that it made. A row has `key()` and `value`. |
| `scan(conditions, direction)` | The same, a row at a time, so that you can stop early. Read it with `while rows.next() is some(row)`, and `rows.seeks` has the seeks so far. |
| `leading_values(direction)` | Returns the first column's distinct values as `items`, and the `seeks` that it made. |

The direction is `:forward`, which is the default, or `:backward`. Rows borrow from the map, so `copy row.value` to keep one. A call fails with a `Problem`, and changes nothing, if its key or conditions don't fit the columns.

## Conditions
A condition is `on(column, test)`. A row has to pass all of them, and a column may have several.

| Test | Matches |
|-|-|
| `:equals(v)`, `:one_of([v, …])` | Those values, which may include `:missing`. |
| `:between(low, high)` | The values from `low` to `high`, with both included. |
| `:at_least(v)`, `:greater_than(v)`, `:at_most(v)`, `:less_than(v)` | The values on one side of `v`. |
| `:is_present` | Any value but `:missing`. |

A range means the same in a descending column. It never matches a missing value, and can't end at one.

## Seeks
Finding where to start is one seek, and each jump is another. Skipping pays when the columns before the one that you ask about have few values. Among a million entries of 20 regions, 500 days and 100 products, one day takes 41 seeks and under 0.3 ms. One product takes 10,021 seeks and about 5 ms, which is as long as filtering a plain list. test/million.stet measures these.

## Speed and memory
The map is fastest and smallest when values repeat, and many keys differ only in their last column. bench/sales.stet has 2.9 million such entries, with Int values. There a put takes about 0.2 µs, a lookup 0.4 µs, and a row with its key 40 ns. An entry takes about 11 bytes, and each row that `query` returns takes 24 more, so use `scan` for a large result.

`key()` builds a new list and copies each text, which is most of a row's cost, so call it once for a row. Each distinct text is stored once, at about 100 bytes, and a column whose texts are nearly all different is the worst case. bench/shapes.stet times that and other shapes. Time either with `stet build`.

## What's proved, and what's tested
These are proved of the code that callers run:
- `new`, `put`, `get`, `remove`, `query` and `scan` fail exactly when what they're given doesn't fit, and then change nothing. The `Problem` says something that's really wrong, and names a column or gives the sizes at fault.
- A new map is empty. `put`, `remove` and an edit through `get` do what the table says to their own key, and change no other key's value. `size()` is the number of keys.
- A query or a scan returns exactly the keys that `get` finds and that pass the conditions, so no jump passes a match. They come once each, in the declared order or its reverse. Each row has the key that was put, and the value that `get` finds under it.
- `leading_values` returns each value of the first column once, in order, and reports one seek for each, plus one.
- A scan that's read to its end gives the same rows and the same count of seeks as the query. That count is one, plus one for each jump of the simple skip scan in src/walk.stet, or zero when it's seen beforehand that nothing can match. As a scan goes, it counts each seek that its cursor makes.
- Every call ends, no index is out of range, and no sum overflows. Only `put` can panic, and only when the map already has 2^48 entries.

The claims are in src/compound_map.stet and on `Scan.next`, and src/proofs/laws.stet puts them in a caller's terms. What fits, the order of keys and what passes a condition are defined in src/columns.stet and src/conditions.stet.

The proofs stop here:
- They're of maps whose values are Ints. The code never looks at a value, but to have a proof for another type, put a claim on your own function that calls the map. `stet prove deps` checks the package's proofs again, in about three minutes.
- They take the claims of Stet's own libraries as given, and that `Map.key_at` returns for a position in the map. Running out of memory isn't covered, and nor is filling the `Map` of a column's texts, which has room for 2^32 - 1.
- `stet add` still counts about 160 unproved guards, and two loops that may not end. It doesn't use the package's claims, which rule those out. proved.stet is where they're proved, and says why it's a separate file.

The rest is only tested:
- That each jump goes as far as the next key that could succeed. The proof would still hold if both the scan and src/walk.stet jumped less far. tests/jumps.tests checks the count of seeks against a list of the keys that could succeed.
- Each `Problem`'s message.
- That removing keys frees their texts.
- Maps of other values than Ints, such as optionals, texts and values that can't be copied.

The tests compare the package with a model that sorts and filters every entry. They also compare it, row by row and seek by seek, with the slower version in plain/, which the package doesn't use and which has proofs of its own. One of them empties and refills several blocks of the index, in a map of over 50,000 keys, and queries it along the way.

## How it works
| File in src/ | Its job |
|-|-|
| compound_map.stet | Checks what a caller gives, and states what each call promises. |
| ranks.stet | Places a value in its column's order by one number. |
| dictionary.stet, coding.stet | Give each value of a column a code, so that a key is a few numbers. |
| leaf.stet | Holds a few hundred entries in order, with two bytes for each key if they share the rest. |
| index.stet, stems.stet | Keep the leaves in order, and guess a key's leaf. |
| store.stet | Puts, finds and removes keys. |
| plan.stet | Turns the conditions into spans of values for each column. |
| scan.stet, group.stet | Work out each jump, and count the seeks. |
| runs.stet | Lists the stretches of matching entries that a query has found. |
| cursor.stet, search.stet | Make the seeks. |

The rest is only for the proofs, and does nothing at run time. To them, the store is one sorted list of keys, and layout.stet says which part of it each leaf holds. walk.stet is a skip scan over such a list, which the real scan is proved to follow. proofs/ has the lemmas.
