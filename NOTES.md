# Notes

## Open questions
- **What may a column hold?** The spec doesn't say. A column holds whole numbers or text, and any value may be missing. Dates, money and flags fit as one of those.
- **Does a range match a missing value?** The spec doesn't say. It never does, as in SQL. But unlike in SQL, asking for the value `:missing`, alone or in a list, finds it.
- **What counts as a seek?** Finding where a scan starts is one, and each jump is one more, even if it lands on the next entry or past the last. Stepping on from a match is none. That's the reading under which the leading column's values take "one seek per value, plus one".
- **Should a jump guess the next text?** The spec has a scan jump to "the next key that could succeed". Strictly, the text after `"a"` is `"a\0"`, but a scan acts as if there could be another text between any two. That can only cost seeks where the keys and conditions have both a text and the same text with `"\0"` added, and it never changes the rows. Guessing it would take a new kind of jump, with its proofs.

## Rules that must always hold
1. A query returns exactly the entries that filtering every entry would, in the same order, forward or backward.
2. A jump goes to the next key that could succeed, and never passes a matching key.
3. Listing the distinct values of the leading column takes one seek per value, plus one.
4. Keys are in the order that I declared: column by column, each ascending or descending, with missing values first or last.
5. What I put under a key is what I get back, with the same key, until I replace or remove it. No other key is touched.
6. A key or a condition that doesn't fit the columns is refused, and changes nothing.

## Other rules
- Two missing values are the same value, so two keys that are missing in the same columns, and agree in the rest, are one key. `:missing` counts among the leading column's distinct values.
- Listing the leading values of an empty map takes one seek.
- Conditions that no value could pass aren't an error, such as an empty list, a `:between` whose ends are the wrong way round, or `:less_than` the empty text. The query returns nothing, and makes no seek.
- Removing keys frees their texts and values. The places that they had in the map's tables are kept, and reused by later keys.
- A map has room for 2^48 entries, and a `put` of one more panics. A column has room for about 2^32 different texts.
- Column names have to match exactly, including their case.
