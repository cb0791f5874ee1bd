# skipscan

An ordered map keyed by several columns that answers conditions on any of them by leaping over keys that cannot match. When a scan meets a key that fails, it works out the next key that could succeed, and jumps there.

Add it to a Stet project with `stet add PATH/TO/skipscan acme/skipscan`.

```stet
import acme/skipscan { Column, CompoundMap, Value, first_per, on }

fn main() {
  var sales = CompoundMap<Int>.new([
    Column { name: "region", kind: :text },
    Column { name: "day", kind: :int, order: :descending },
    Column { name: "product", kind: :text, missing: :first },
  ])

  for region in ["north", "south"] {
    for day in 1..=365 { _ = sales.put([:text(region), :int(day), :text("tea")], day % 9) }
  }

  found = sales.query([on("day", :equals(:int(200)))])
  for row in found.items { Console.print("{row.key()} sold {row.value}") }
  Console.print("{found.seeks} seeks")

  // A paging loop. The query is prepared once, and each page starts after the last row of the one
  // before.
  early = sales.prepare([on("day", :at_most(:int(60)))])
  var place: List<Value>? = none
  loop {
    page = early.query(sales, after: place, limit: 50)
    Console.print("a page of {page.items.size} rows")
    if not page.has_more { break }
    place = page.items.last()?.key()
  }

  // A report by groups. Days descend, so a region's first row is its latest sale.
  for row in sales.query([], groups: first_per("region", 1)).items {
    Console.print("latest: {row.key()}")
  }

  // A rename changes one value in one column, in every key that has it.
  changed = sales.rename("product", :text("tea"), :text("chai"))
  Console.print("{changed} keys changed")
}
```
```text
[north, 200, tea] sold 2
[south, 200, tea] sold 2
5 seeks
a page of 50 rows
a page of 50 rows
a page of 20 rows
latest: [north, 365, tea]
latest: [south, 365, tea]
730 keys changed
```
demo/main.stet is a longer example.

## Columns and keys
A column's `kind` is `:int` or `:text`. Its `order` is `:ascending` (the default) or `:descending`. Its `missing` values go `:first` or `:last` (the default) in key order, whichever way it runs. Texts go in the order of their UTF-8 bytes.

A key is a list with a value for each column: `:int(n)`, `:text(s)` or `:missing`, which prints as `(missing)`.

| Call | What it does |
|-|-|
| `CompoundMap<V>.new(columns)` | Makes an empty map. |
| `put(key, value)` | Sets a key's value, and returns the one that it replaces. |
| `get(key)` | Returns a key's value, which you can edit in place. |
| `remove(key)` | Takes a key out, and returns its value. |
| `rename(column, old_value, new_value)` | Gives each key that has the old value in that column the new one, and returns how many keys changed. |
| `size()` | Returns the number of entries. |
| `query(conditions, direction, groups, after, limit)` | Returns the matching rows as `items`, the `seeks` that it made, and `has_more`. A row has `key()` and `value`. |
| `scan(conditions, direction, groups, after)` | The same, a row at a time, so that you can stop early. Read it with `while rows.next() is some(row)`, and `rows.seeks` has the seeks so far. |
| `prepare(conditions, direction, groups)` | Checks and sorts the conditions once, for a paging loop. The `Prepared` that it returns has `query(map, after, limit)` and `scan(map, after)`, which give just what the map's own would. |
| `leading_values(direction)` | Returns the first column's distinct values as `items`, and the `seeks` that it made. |

The direction is `:forward`, which is the default, or `:backward`. Rows borrow from the map, so `copy row.value` to keep one. A call fails with a `Problem`, and changes nothing, if its key, values, conditions or options don't fit the columns.

## Conditions
A condition is `on(column, test)`. A row has to pass all of them, and a column may have several.

| Test | Matches |
|-|-|
| `:equals(v)`, `:one_of([v, …])` | Those values, which may include `:missing`. |
| `:between(low, high)` | The values from `low` to `high`, with both included. |
| `:at_least(v)`, `:greater_than(v)`, `:at_most(v)`, `:less_than(v)` | The values on one side of `v`. |
| `:is_present` | Any value but `:missing`. |

A range means the same in a descending column. It never matches a missing value, and can't end at one.

## Pages and groups
A query has three options, which apply after its conditions, in this order. Give any of them by name, in the same order. A scan has the first two.

| Option | Keeps |
|-|-|
| `groups: first_per(column, count)` | Each group's first `count` matching rows, in the direction of reading. Rows that agree in that column and all before it are a group, and missing agrees with missing. |
| `after: place` | The rows that come after a place, in the direction of reading. A place is a key, or its first one or more values, which pass over every key that begins with them. |
| `limit: n` | At most `n` rows. `has_more` says whether another would have followed, and is false if there's no limit. |

A place is only values. It needn't be in the map or pass the conditions, so you can keep a row's `key()`, edit the map, and go on from there. No key then comes twice and, without groups, no matching key that stayed throughout is missed. A place inside a group gives it no fresh count: its matching rows up to the place still use the count up.

Call `prepare` before a paging loop, as the example does. The map's own `query` and `scan` take a place too, but they check and sort their conditions on every call, so each page would pay for the whole of a `:one_of` list. A `Prepared` holds none of the map's entries, so you can edit the map between its pages. It can read any map, but only saves time on one with the columns that it was prepared for.

An unknown group column is refused. So is a count or a limit below 1, and a place that's empty, longer than a key or has a value of the wrong kind.

## Renaming
A renamed key keeps its other columns and what's stored under it, and moves to where it now belongs in the order. The old value is matched exactly, and only in the named column. Either value may be `:missing`, and the new one may already be in use. If no key has the old value, or the two are the same, the answer is 0.

A rename never replaces what's stored. If a key that it would make is already in the map, it fails with `:key_taken(key)` for the first such key, and changes nothing. Remove or merge one of the two entries, and try again. An unknown column is refused too, and so is a value of the wrong kind, even if nothing would change.

A place is only values, so a rename doesn't update one that you've kept. To a paging loop, it's as if you'd removed the old keys and put the new ones.

## Seeks
Finding where to start is one seek, and each jump is another. Skipping pays when the columns before the one that you ask about have few values. Among a million entries of 20 regions, 500 days and 100 products, one day takes 41 seeks and under 0.3 ms. One product takes 10,021 seeks and about 5 ms, which is as long as filtering a plain list. test/million.stet measures these.

Starting after a place is the seek that finds where to start, and leaving a group that has given its count is one jump. A query with a limit stops at the first row past its page, and counts the seeks that found it. In a map of the same size, each region's first row takes 21 seeks, each day's takes 10,001 and about 2 ms, and a page of ten from anywhere takes one seek and about a microsecond. test/pages.stet checks these counts, and prints the times.

A prepared page doesn't pay for the length of a list. For a list of 100,000 numbers or texts in any order, a million rows in 20,000 pages take under 0.1 s, where they'd take minutes without `prepare`. test/long_lists.stet prints these times.

A place inside a group costs more, since that group is recounted from its beginning, as far as the place or its count, and its seeks are made again. Matching rows that lie side by side are counted a few hundred at a time. So a million rows in one group take about 0.2 s in pages of 50, whatever the count (test/large_groups.stet), or under 1 s if their last column is sparse.

A recount still takes a step wherever the conditions have to be tested again: at each jump, at each value of a list, and each time a column changes that comes before the last one with a condition. With a condition on the product, that's once a day, even if every product passes. A million rows then take 2 s by pages if a day has 1,000 products, 7 to 25 s if it has 100, and minutes if it has ten. Read such a group with one `scan`, or leave `groups` out if you want all of its rows.

## Speed and memory
The map is fastest and smallest when values repeat, and many keys differ only in their last column. bench/sales.stet has 2.9 million such entries, with Int values. There a put takes about 0.2 µs, a lookup 0.4 µs, and a row with its key 40 ns. An entry takes about 11 bytes, and each row that `query` returns takes 24 more, so use `scan` for a large result.

`key()` builds a new list and copies each text, which is most of a row's cost, so call it once for a row. Each distinct text is stored once, at about 100 bytes, and a column whose texts are nearly all different is the worst case. bench/shapes.stet times that and other shapes. Time either with `stet build`.

**Put a large value in a `Box`.** Values are stored side by side in key order, so a put or a removal moves up to 500 of those that follow its key. That's slow if the value itself is over about 1 KB, as a fixed array or a record that holds one can be. It's worst when each put lands just ahead of the last, as with rising times in a descending column, or when you remove keys from the front. So use `CompoundMap<Box<[u8; 65536]>>`, and `put(key, Box.of(array))`. Putting 40,000 such arrays takes 30 to 40 s as they are, and 0.5 to 2 s boxed. A `List` or a `Text` needs no box, however long it is.

A rename takes one query for the old value, and then a lookup, a removal and a put for each key. Among the million entries above, a day's 2,000 keys take under 1 ms and a product's 10,000 take about 5 ms, where filling the map takes 60 ms. test/renames.stet prints these. While it works, it holds a number for each column of each key that changes, which is about 60 bytes for three columns, and no copy of their texts. So 200,000 keys that share a text of 10,000 bytes are renamed in 0.1 s, by a program that peaks under 25 MB (test/long_texts.stet).

## What's proved, and what's tested
These are proved of the code that callers run:
- `new`, `put`, `get`, `remove`, `prepare`, `query` and `scan` fail exactly when what they're given doesn't fit, and then change nothing. The `Problem` says something that's really wrong, and names a column or gives the sizes or the number at fault.
- If several things are wrong with a query or a scan, its `Problem` is about the first of the conditions, the groups, the place and the limit.
- A new map is empty. `get` finds what was last put under a key, or edited there, until it's removed. `put` and `remove` return the value that was there. None of these changes another key's value. `size()` is the number of keys.
- `rename` fails exactly when its column is unknown, a value is of the wrong kind or one of its new keys is taken. It then changes nothing, and its `Problem` says something that's really wrong. Otherwise each value whose key had the old value is under its new key, the old keys are gone, and every other key is as it was. The answer is the number of keys that changed, and `size()` stays the same.
- Two maps with the same columns and entries give the same rows, `has_more` and leading values, however they were filled. They give the same seeks too, unless a limit cuts the rows. So after a rename, a map reads as if its keys had been put that way from the start.
- With no options, a query or a scan returns exactly the keys that `get` finds and that pass the conditions, so no jump passes a match. They come once each, in the declared order or its reverse. Each row has the key that was put, and the value that `get` finds under it.
- With options, it returns exactly what's left of those rows after keeping each group's first, dropping those up to the place and cutting at the limit. `has_more` is true exactly when the limit cut a row off. Before the place and the limit apply, each group gives its count, or all of its matches if it has fewer.
- A prepared query or scan makes the same promises as the map's own, of its rows, seeks and problems, on any map.
- If the map doesn't change, pages that are each read after the last row of the one before join up to the whole answer.
- If it changes between pages, the keys stay in order and none comes twice. Without groups, no matching key that stayed throughout is missed. That's a promise about keys, so an entry that's renamed between pages can come again under its new key, or be missed.
- `leading_values` returns each value of the first column once, in order, and reports one seek for each, plus one.
- A scan that's read to its end gives the same rows and the same count of seeks as the query with no limit. A limit never adds to the count.
- That count is one to start, plus one for each jump that a simple model of the scan makes (src/walk.stet). Leaving a group is at most one jump, and no seek goes uncounted. The count is zero only if nothing can match.
- Every call ends, no index is out of range, and no sum overflows. Only `put` can panic, and only when the map already has 2^48 entries.

The claims are in src/compound_map.stet, in src/prepared.stet and on `Scan.next`, and laws.stet, pages.stet and renames.stet in src/proofs/ put them in a caller's terms. What fits, the order of keys, what passes a condition, what the options keep and what a rename leaves are defined in src/columns.stet, src/conditions.stet, src/options.stet and src/renames.stet.

The proofs stop here:
- They're of maps whose values are Ints. The code never looks at a value, but to have a proof for another type, put a claim on your own function that calls the map. `stet prove deps` checks the package's proofs again, in about three minutes.
- They take the claims of Stet's own libraries as given, and that `Map.key_at` returns for a position in the map, and `plan.levels` for conditions that fit. Running out of memory isn't covered, and nor is filling the `Map` of a column's texts, which has room for 2^32 - 1.
- They don't say which `Problem` you get if several conditions are wrong, or several things about a key, a rename or one option.
- `stet add` still counts about 190 unproved guards, and seven loops that may not end. It doesn't use the package's claims, which rule those out. proved.stet is where they're proved, and says why it's a separate file.

The rest is only tested:
- That each jump, and the seek after a place, goes as far as the next key that could succeed, and that a query stops as soon as it knows whether more follow. The proofs would still hold if both the scan and src/walk.stet jumped less far. tests/jumps.tests checks the count of seeks against a list of the keys that could succeed.
- That conditions which no value could pass take no seek.
- Each `Problem`'s message.
- That `:key_taken` names the first of the keys that are taken.
- That removing or renaming keys frees their texts.
- Maps of other values than Ints, such as optionals, texts and values that can't be copied.

Time and memory are only measured, and a small count of seeks doesn't prove that a call is quick. So it's also only measured that a rename leaps to its keys and copies no text for each, that a prepared page doesn't pay for a list's length, and that a recount doesn't step through its rows. rename_costs.stet, page_costs.stet and recount_costs.stet in test/ check those in many kinds of map.

The tests compare the package with a model that sorts and filters every entry, and then applies the options. For a rename, it puts every entry in a new map. They also compare reads with no options, row by row and seek by seek, with the slower version in plain/, which the package doesn't use and which has proofs of its own. One of them empties and refills several blocks of the index, in a map of over 50,000 keys, and queries it along the way.

## How it works
| File in src/ | Its job |
|-|-|
| compound_map.stet | Checks what a caller gives, and states what each call promises. |
| prepared.stet | Keeps a query's plan, for its pages to share. |
| ranks.stet | Ranks a value in its column's order by one number. |
| dictionary.stet, coding.stet | Give each value of a column a code, so that a key is a few numbers. |
| leaf.stet | Holds a few hundred entries in order, with two bytes for each key if they share the rest. |
| index.stet, stems.stet | Keep the leaves in order, and guess a key's leaf. |
| store.stet | Puts, finds, moves and removes keys. |
| renames.stet | Checks a rename and its new keys, and then moves the entries. |
| plan.stet | Turns the conditions into spans of values for each column. |
| options.stet, scan.stet | Check the options, count or recount each group's rows and cut at the limit. |
| start.stet | Works out the first key after a place that could match. |
| matcher.stet, segment.stet | Work out each jump, and count the seeks. |
| runs.stet | Lists the stretches of matching entries that a query has found. |
| cursor.stet, search.stet | Make the seeks. |

The rest is only for the proofs, and does nothing at run time. To them, the store is one sorted list of keys, and layout.stet says which part of it each leaf holds. walk.stet is a skip scan over such a list, which the real scan is proved to follow. proofs/ has the lemmas.
