# skipscan

skipscan is a Stet package with an ordered map whose keys have several columns, such as region, day and product. You can ask for entries by any of those columns, such as the day alone, without reading the rest. When a scan meets a key that fails, it works out the next key that could succeed, and jumps there.

## Getting started
In your project, run `stet add PATH/TO/skipscan acme/skipscan`. Then save this program as src/main.stet, and run it with `stet run src/main.stet`.

```stet
import acme/skipscan { Column, CompoundMap, Value, first_per, on }

fn main() {
  var sales = CompoundMap<Int>.new([
    Column { name: "region", kind: :text },
    Column { name: "day", kind: :int, order: :descending },
    Column { name: "product", kind: :text, missing: :first },
  ])

  for region in ["north", "south"] {
    for day in 1..=365 { _ = sales.put([:text(region), :int(day), :text("tea")], day % 9) }
  }

  found = sales.query([on("day", :equals(:int(200)))])
  for row in found.items { Console.print("{row.key()} sold {row.value}") }
  Console.print("{found.seeks} seeks")

  // A paging loop. The query is prepared once, and each page starts after the last row of the one
  // before.
  early = sales.prepare([on("day", :at_most(:int(60)))])
  var place: List<Value>? = none
  loop {
    page = early.query(sales, after: place, limit: 50)
    Console.print("a page of {page.items.size} rows")
    if not page.has_more { break }
    place = page.items.last()?.key()
  }

  // A report by groups. Days descend, so a region's first row is its latest sale.
  for row in sales.query([], groups: first_per("region", 1)).items {
    Console.print("latest: {row.key()}")
  }

  // A rename changes one value in one column, in every key that has it.
  changed = sales.rename("product", :text("tea"), :text("chai"))
  Console.print("{changed} keys changed")
}
```
It prints:
```text
[north, 200, tea] sold 2
[south, 200, tea] sold 2
5 seeks
a page of 50 rows
a page of 50 rows
a page of 20 rows
latest: [north, 365, tea]
latest: [south, 365, tea]
730 keys changed
```
demo/main.stet is a longer example.

## Columns and keys
A column's `kind` is `:int` or `:text`. Its `order` is `:ascending` (the default) or `:descending`. Its `missing` values go `:first` or `:last` (the default) in key order, whichever way it runs. Texts go in the order of their UTF-8 bytes.

A key is a list with a value for each column: `:int(n)`, `:text(s)` or `:missing`, which prints as `(missing)`.

| Call | What it does |
|-|-|
| `CompoundMap<V>.new(columns)` | Makes an empty map. |
| `put(key, value)` | Sets a key's value, and returns the one that it replaces. |
| `get(key)` | Returns a key's value, which you can edit in place. |
| `remove(key)` | Takes a key out, and returns its value. |
| `rename(column, old_value, new_value)` | Gives each key that has the old value in that column the new one, and returns how many keys changed. |
| `size()` | Returns the number of entries. |
| `query(conditions, direction, groups, after, limit)` | Returns the matching rows as `items`, the `seeks` that it made, and `has_more`. A row has `key()` and `value`. |
| `scan(conditions, direction, groups, after)` | The same, a row at a time, so that you can stop early. Read it with `while rows.next() is some(row)`, and `rows.seeks` has the seeks so far. |
| `prepare(conditions, direction, groups)` | Checks and sorts the conditions once, for a paging loop. Its result has `query(map, after, limit)` and `scan(map, after)`, which give just what the map's own would. |
| `leading_values(direction)` | Returns the first column's distinct values as `items`, and the `seeks` that it made. |

The direction is `:forward`, which is the default, or `:backward`. Rows borrow from the map, so `copy row.value` to keep one. A call fails with a `Problem`, and changes nothing, if its key, values, conditions or options don't fit the columns.

## Conditions
A condition is `on(column, test)`. A row has to pass all of them, and a column may have several.

| Test | Matches |
|-|-|
| `:equals(v)`, `:one_of([v, …])` | Those values, which may include `:missing`. |
| `:between(low, high)` | The values from `low` to `high`, with both included. |
| `:at_least(v)`, `:greater_than(v)`, `:at_most(v)`, `:less_than(v)` | The values on one side of `v`. |
| `:is_present` | Any value but `:missing`. |

A range means the same in a descending column. It never matches a missing value, and can't end at one.

## Pages and groups
A query has three options, which apply after its conditions, in this order. Give any of them by name, in the same order. A scan has the first two.

| Option | Keeps |
|-|-|
| `groups: first_per(column, count)` | Each group's first `count` matching rows, in the direction of reading. Rows that agree in that column and all before it are a group, and missing agrees with missing. |
| `after: place` | The rows that come after a place, in the direction of reading. A place is a key, or its first one or more values, which pass over every key that begins with them. |
| `limit: n` | At most `n` rows. `has_more` says whether another would have followed, and is false if there's no limit. |

An unknown group column is refused. So is a count or a limit below 1, and a place that's empty, longer than a key or has a value of the wrong kind.

A place is only values, so it needn't be in the map or pass the conditions. A place inside a group gives it no fresh count, since its matching rows up to the place still use the count up.

**Call `prepare` before a paging loop.** The map's own `query` and `scan` check and sort their conditions on every call. With a list of 100,000 values, 20,000 pages take minutes that way, and under 0.1 s if they're prepared. A prepared query can read any map, but only saves time on one with the columns that it was prepared for.

**You can edit the map between pages,** even those of a prepared query. No key then comes twice and, without groups, no matching key that stayed throughout is missed. But take care in two cases:
- An edit between pages can give a group more than its count, since each page counts the group as it is then. If you read a group's two rows and then remove the first, the next page gives its third.
- A rename doesn't update a place that you've kept. So a renamed entry can come again under its new key, or be missed.

## Renaming
A renamed key keeps its other columns and what's stored under it, and moves to where it now belongs in the order. The old value is matched exactly, and only in the named column. Either value may be `:missing`, and the new one may already be in use. If no key has the old value, or the two are the same, the answer is 0.

A rename never replaces what's stored. If a key that it would make is already in the map, it fails with `:key_taken(key)` for the first such key, and changes nothing. Remove or merge one of the two entries, and try again. An unknown column is refused too, and so is a value of the wrong kind, even if nothing would change.

## Speed and memory
Finding where to start is one seek, with or without a place, and each jump is another. Leaving a group that has given its count is one jump. A query with a limit stops at the first row past its page, and counts the seeks that found it.

Skipping pays when the columns before the one that you ask about have few values. Among a million entries of 20 regions, 500 days and 100 products, one day takes 41 seeks and under 0.3 ms. One product takes 10,021 seeks and about 5 ms, which is as long as filtering a plain list.

The map is fastest and smallest when values repeat, and many keys differ only in their last column. An entry with an Int value then takes about 11 bytes. Each distinct text is stored once, at about 100 bytes, so a column whose texts are nearly all different is the worst case. A rename costs one query, and then a lookup, a removal and a put for each key that changes, with no copy of its texts.

- **Use `scan` for a large result,** since `query` holds 24 bytes for each row.
- **Call `key()` once for a row.** It builds a new list and copies each text, which is most of a row's cost.
- **Pages through a large group can be slow.** Each page recounts its place's group from the beginning, as far as the place or the count, and makes those seeks again. That's quick for matching rows that lie side by side, but not if a condition is on a later column, such as the product, or lists every value. A million rows can then take minutes, even if they all pass. Read such a group with one `scan`, or leave `groups` out if you want all of its rows.
- **Put a value of over about 1 KB in a `Box`,** as in `CompoundMap<Box<[u8; 65536]>>` and `put(key, Box.of(array))`. A put or a removal moves up to 500 of the values that follow its key, which is worst for rising times in a descending column, or for removals from the front. Putting 40,000 such arrays takes 30 to 40 s as they are, and at most 2 s boxed. A `List` or a `Text` needs no box, however long it is.

## What's proved
- A call fails exactly when what it's given doesn't fit, or a rename's new key is taken. It then changes nothing, and its `Problem` names something that's really wrong. For a query or a scan, that's the first of the conditions, the groups, the place and the limit that doesn't fit.
- A new map is empty, and `size()` is the number of keys. `get` finds what was last put under a key, or edited there, until it's removed. `put` and `remove` return the value that was there. None of these changes another key's value.
- A rename moves just the entries that had the old value to their new keys, and returns how many keys changed.
- A query or a scan, prepared or not, returns exactly what filtering every entry and then applying the options would, in the same order. So no jump passes a match. `has_more` is true exactly when the limit cut a row off.
- If the map doesn't change, pages that are each read after the last row of the one before join up to the whole answer. If it does, the keys stay in order, none comes twice and, without groups, no matching key that stayed throughout is missed.
- Two maps with the same columns and entries give the same answers, however they were filled or renamed. They count the same seeks too, unless a limit cuts the rows.
- `leading_values` returns each value of the first column once, in order, and reports one seek for each, plus one.
- A query with no limit, or a scan that's read to its end, counts one seek to start and one for each jump of a simple model (src/walk.stet). Leaving a group is at most one jump, a limit never adds a seek, and none goes uncounted. The count is zero only if nothing can match.
- Every call ends. Only `put` can panic, and only when the map already has 2^48 entries.

The proofs have these limits:
- **A program under `must not panic` can't release a call of `query`.** Use `must only panic explicitly`, which works. `stet add` also counts about 190 unproved guards and seven loops that may not end, because it doesn't use the claims that rule those out. `stet prove deps` checks those claims again, in a few minutes.
- They're of maps whose values are Ints. The code never looks at a value, but to have a proof for another type, put a claim on your own function that calls the map. That can't be proved for a map of `()`.
- They assume the claims of Stet's own libraries, and that `Map.key_at` returns for a position in the map, and `plan.levels` for conditions that fit. They don't cover running out of memory, or of a column's room for 2^32 - 1 different texts.
- They don't say which `Problem` you get if several conditions are wrong, or several things about a key, a rename or one option.

## What's only tested
- Each jump, and the seek after a place, goes as far as the next key that could succeed, and a query stops as soon as it knows whether more follow. The proofs would still hold if both the scan and its model jumped less far.
- Conditions that no value could pass take no seek.
- Each `Problem` has the right message, and `:key_taken` names the first of the keys that are taken.
- Removing or renaming keys frees their texts.
- The map works for other values than Ints, such as optionals, texts and values that can't be copied.

The tests also compare the package with a model that sorts and filters every entry, and with the slower version in plain/. Time and memory are only measured, and a small count of seeks doesn't prove that a call is quick.

To change the package, start with CONTRIBUTING.md, which describes the code, the proofs and the tests.
