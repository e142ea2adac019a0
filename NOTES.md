# Notes

## Open questions
- Is one exception to the speed in rule 17 acceptable? A list that a write could change has to be
  searched, even if a sum or the new value shows that it needs no patch. An amount for the field that
  10,000 lists test takes about 2 ms, where it would take 1 ms. Avoiding that needs an index of rows
  by id, which every list would pay for in memory, so there's none.

## Rules that must always hold
1. A fresh result is what my query would return after all the writes that I've reported, even when
   the calls of rule 10 are mixed in with my own.
2. A write that's known to be outside my query, both before and after, never costs me a refetch. If
   it takes a sum to know that, rule 16 comes first.
3. A value that neither my write nor a fresh list gives, and that isn't the sum of an amount and an
   old number that one of them gives, is never guessed: it might match, and it might have changed.
4. A slow reply never brings back old data, and no write is counted twice, even with the calls of
   rule 10 mixed in.
5. I'm told of every remembered result that a write patched or discarded.
6. A reply never becomes the result of a query that it wasn't fetched for.
7. A write that says enough patches my result, and doesn't cost me a refetch, unless a fresh list
   contradicts it.
8. Nothing that was fetched before I discarded a table is fresh afterward.
9. A held reply is let go as soon as the writes that it waits for have finished.
10. A reply, a cancel or a finished write that belongs to a cache with another name never changes my
    cache in any way.
11. An old value that a fresh list shows is as good as one that I gave myself: the write costs no
    more refetches.
12. Filling in a write never costs a refetch. If my writes and replies are true, whatever would stay
    fresh without it still does.
13. The order in which my lists were fetched never changes what a write does.
14. When I give the old number or a fresh list shows it, an amount does to my remembered results just
    what giving the sum would.
15. A write with no amount is about as quick as it would be if there were no amounts.
16. After a write that a fresh list contradicts, nothing that it could change is fresh until it's
    fetched again, and all else is as it was. This outranks rules 11, 12 and 14.
17. If my writes and replies are true, looking for contradictions changes no result or notice, and a
    write is about as quick as it would be without it.
18. Once a discard or a contradicted write has spoiled a fetch's reply, the fetch takes no memory for
    writes, earlier or later.

## Other rules
- Two queries share a result only if they have the same conditions and fields, in the same order,
  and the same sort keys and limit.
- A reply's rows have to give every field that the query uses or sorts by. Other fields are dropped.
- A list at its limit is discarded when a row leaves it or moves past its end.
- A write only leaves a field alone if `rest_unchanged` covers it, or it gives the same value before
  and after. So a contradicted write of 7 votes to 8 discards the count of those with at least 1.
- A count contradicts no write, but is discarded by one that would take it below 0.
- When a list shows that a record was outside the same conditions, a condition that's repeated counts
  once.
- If old values that were filled in put a record in a list that doesn't have it, or out of one that
  does, the values are believed, and the list may be discarded.
- A reply for a full page can depend on the order of the records that it missed. It's tried in the
  order that they'd have with nothing filled in, and with all the old values given by hand, but not
  in those that giving only some of them would make.
- If the lists disagree about any of a record's old values, none of them shows its old number, so an
  amount only has a sum if the write gives that number.
- A field's amounts are added up in the order that they were given, and then added to the old number.
  Once their total hasn't fit in 64 bits, a later amount doesn't bring it back.
- An amount of 0 is like any other: without the old number, the field has changed to an unknown value.
- An amount still counts if its field is in the `except` of `rest_unchanged`.
- A reply that's refused ends its fetch. Neither it nor a discarded one disturbs a fresh result.
- A notice from `finish_write` is about a reply, so it can say :discarded while the query still has
  a fresh result.
- `forget` doesn't cancel a query's fetches, so a later reply is remembered again.
- A held reply waits only for its table's writes that were started before it came.
- Nothing is evicted: a result stays until it's discarded or forgotten.
- 2 equals 2.0 but not "2". Every NaN is the same value, which is above infinity.
