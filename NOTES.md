# Notes

## Rules that must always hold
1. A query returns exactly what I'd get by filtering every entry, keeping each group's first rows, dropping those up to the place, and cutting at the limit. It's in the same order, forward or backward, and says exactly whether another row would have followed.
2. A jump goes to the next key that could succeed. It never passes a matching key, unless that's up to the place or in a group that has given its count.
3. Listing the distinct values of the leading column takes one seek per value, plus one.
4. Keys are in the order that I declared: column by column, each ascending or descending, with missing values first or last.
5. What I put under a key is what I get back, with the same key, until I replace, remove or rename it. A put or a removal touches no other key.
6. A key, a condition, an option or a rename that doesn't fit is refused, and changes nothing, even if the map is empty, nothing can match or nothing would change.
7. Pages of one query, each read after the last row of the page before, join up to its whole answer. If I edit the map between pages, no key comes twice and, without groups, no matching key that stayed throughout is missed.
8. Starting after a place is one seek, except that the place's own group may be recounted as far as its count. Leaving a group that has given its count is one jump. A query stops once it has its page and knows whether more follow, and every seek is counted.
9. Time and memory follow the rows returned and the seeks made, never the rows leapt over or the size of a count or a limit.
   - A recount also takes a step for every hundred or so matching rows that lie side by side, and one wherever the conditions have to be tested again. So pages through a large group may be slow if a condition is on a later column or lists every value, even when every row passes.
   - The length of a query's conditions is paid for once by `prepare`, and not by its pages, or else once by each call.
   - A rename's time and memory follow the keys that it changes, or would have, and the seeks of a query for its old value. Its memory never grows with a text's length times the number of keys that share it.
10. A rename moves just the entries whose keys have exactly its old value in its column, and answers how many they were. Afterward, lookups, queries, pages, groups and the leading values are just what they'd be if those keys had been put that way from the start. It never overwrites or merges, so if one of its new keys is taken, all of it is refused and nothing changes.

## Other rules
- A jump counts as a seek even if it lands on the next entry or past the last, and stepping on from a match doesn't. So groups by the last column, with a count of 1, take a jump for each row.
- A jump doesn't guess the next text. Strictly, the text after `"a"` is `"a\0"`, but a scan acts as if there could be another between any two. That can cost a seek, and never a row.
- If no key after the place could pass the conditions, a query makes no seek. If no key after a group could, leaving that group ends the query with no jump.
- A scan leaves a group, or recounts the place's, only when it's asked for the next row.
- A problem with a prepared query's conditions or groups comes from `prepare`, and one with its place or limit comes from the page. On a map with other columns, the page checks all four.
- If several things are wrong with a rename, the problem is about the first of them: the column, the values' kinds and then the first key, in key order, that's taken.
- Two missing values are the same value, so two keys that are missing in the same columns, and agree in the rest, are one key. `:missing` counts among the leading column's distinct values.
- Conditions that no value could pass aren't an error, such as an empty list, a `:between` whose ends are the wrong way round, or `:less_than` the empty text. The query returns nothing.
- The room that removed keys had in the map's tables is kept, and reused by later keys. Their texts and values are freed.
- Column names have to match exactly, including their case.
