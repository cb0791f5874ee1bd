# Reviews

## 2027-01-07, at a9cb224
I found no wrong answer, lost value or panic. I found one case that takes minutes where seconds would do.

### What I tried
All of it was from a program that had added the package with `stet add`.
- 3,000 random maps of texts against a model of my own, with puts, removals, 90,000 renames and 360,000 reads, each as a query and as a scan. They had 1 to 12 columns of every kind and order, and up to 150,000 puts at a time. The values included the least and greatest Ints, `"\0"`, texts that aren't ASCII, and long texts that share their beginning. Rows, `has_more`, leading values, the counts of renames and the key in `:key_taken` all agreed.
- Nine shapes of a million keys, such as descending, sparse, all different and long URLs, which I filled, read, paged, renamed, replaced and emptied. No step took over 6 s.
- Maps of `()`, of 4 KB arrays, of values that can't be copied and of other maps. Keeping rows across a rename, which doesn't compile.
- README's example, `stet prove deps`, and claims on a caller's functions for a map of texts. They work as README says.

### Bug: each page pays for the whole of a `:one_of` list
- **Input.** Two ascending number columns hold every key of customers 0 to 199,999 and days 0 to 9. The condition is `on("customer", :one_of(ids))`, where `ids` is `2 * (i * 7919 % 100_000)` for each `i` below 100,000. Read it with README's paging loop, 50 rows to a page.
- **The right answer.** A million rows in 20,000 pages, in seconds. NOTES.md's rule 9 says that time follows the rows returned and the seeks made, and a page here is 50 rows and 7 seeks. Each call does have to check the list's values, but 20,000 calls that only do that, and are then refused for a bad place, take under 3 s.
- **What it did.** It gave a million rows in 284 s, or in 93 s with the ids sorted. One query with no limit gives them in 0.1 s. The time grows with the square of the list: with ten rows for each id, 10,000 ids took 1.9 s and 30,000 took 19 s. README doesn't mention this cost.

### For the owner to decide
README or NOTES.md names each of these, so I don't count them as bugs.
1. **Paging through one large group takes minutes.** A million rows in one group, with a count of a million and pages of 50, took 233 s. One query takes 0.07 s, and the same pages without groups take 0.02 s. Rule 8 allows the recount. Is that acceptable for a count that's meant as "all of them"?
2. **A rename between pages can repeat or miss what's stored.** A map has east 1 to 3 and north 1 to 3. After a page of east's first two, rename east to west and north to central. The rest of the pages give those two entries again, and none of north's. No key comes twice, so rule 7 holds, but a total that's added up over the pages is wrong, with no warning.
3. **With groups, an edit between pages can give a group more than its count.** In that map, by region with a count of 2, read east's first two and then remove the first. The next page begins with east's third.
4. **A rename can need far more memory than the map.** Renaming a 10 KB text that 200,000 keys share peaked at 1.9 GB, though the map stores that text once. For a text of 200 bytes it was 65 MB, and for 10 bytes, 24 MB.
5. **A rename can't merge two values if any of their keys clash.** That's the open question in NOTES.md. In my 4,050 refusals, nothing changed and the first clash was named.

## 2027-01-07, at a076c94
I found no new bug. The code hasn't changed since the review above, so its bug is still open.

### What I tried
I looked where that review didn't, again from programs that had added the package.
- **Copies, and other targets.** 2,000 random maps against a model of my own, with copies that were then edited apart, edits through `get`, 48,000 renames and 240,000 reads, each whole and by pages of changing size. Numbers lay on both sides of 2^16, 2^31, 2^32 and 2^53, and at the ends of Int. Texts were around 15 bytes long, and on both sides of U+FFFF. All agreed. Built as JavaScript and as Wasm, the first 60 maps agreed too, with the same total of seeks.
- **Sharing.** A `Frozen` map that's edited, queries from several cores, and arguments that are read from the map being changed all gave the right answers. Editing the map while reading its rows doesn't compile, and nor does writing to a row or to `columns`.
- **Values with a `cleanup`.** Through 50,000 puts, with removals, renames and refusals among them, each was dropped exactly once, and none early.
- **Refusals.** All 16 mixes of good and bad conditions, groups, places and limits gave the problem that NOTES.md says comes first.
- **Long use.** A window of 100,000 different texts stayed under 18 MB through 20 million puts, and a map of 10,000 keys stayed under 2 MB through 100,000 renames. Removing or renaming keys freed their 10 KB texts and values. Swapping old texts for new took under 1 µs a pair at each of 64 sizes of map.
- **Large input.** Lists of a million values (sorted, reversed or all the same), 100,000 conditions, 1,000 columns, ten orders of filling, and a map of 3 million keys that's drained from both ends. Each step took under a second.
- **Shipping.** README's example passes `stet release`, and prints what README says.

### For the owner to decide
None of these gives a wrong answer or breaks a rule, so I don't count them as bugs.
1. **Large arrays as values make puts and removals slow, and README doesn't say so.** Take 20 sensors with 2,000 rising times each, in a descending column, and a `[u8; 65536]` under each key. Filling that took 41 s, against under 2 s with each array in a `Box`. With the times ascending it filled in 1.5 s, but removing the oldest first took 16 s. With 16 KB arrays the slow fill took 9 s, and with 4 KB, 1.5 s. Should README advise a `Box`?
2. **A program that says `must not panic` can't release a call of `query`.** `stet prove` reports 80 places in the package that may panic, though README says it's proved that only `put` can. README names the unproved guards, but not this result of them. `must only panic explicitly` passes.
3. **An emptied map can stay large.** After putting 2 million different texts and removing them all, each map still held about 155 MB. NOTES.md says that the places are kept for later keys. To get that memory back, a caller has to make a new map.
