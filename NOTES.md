# Notes

## Open questions
None.

## Rules that must always hold
1. A fresh result is what my query would return after all the writes that I've reported. So a slow
   reply never brings back old data, no write is counted twice, and a reply, a cancel or a finished
   write that belongs to a cache with another name never changes my cache in any way.
2. A reply never becomes the result of a query that it wasn't fetched for.
3. After a write that a fresh list contradicts, nothing that it could change is fresh until it's
   fetched again, and all else is as it was. Rules 4 and 5 are about all other writes.
4. A write never costs me a refetch if it's known to be outside my query, both before and after, or
   if it says enough to patch my result.
5. An old value that a fresh list shows is as good as one that I gave myself, in whatever order my
   lists were fetched, and an amount for it does to my results just what giving the sum would. If my
   writes and replies are true, filling in a write never costs a refetch.
6. A value that neither my write nor a fresh list gives, and that isn't the sum of an amount and an
   old number that one of them gives, is never guessed: it might match, and it might have changed.
7. I'm told of every remembered result that a write patched or discarded.
8. Nothing that was fetched before I discarded a table is fresh afterward.
9. Once a discard or a contradicted write has spoiled a fetch, it takes no memory for writes,
   earlier or later.
10. A held reply is let go as soon as the writes that it waits for have finished.

## Other rules
- Two queries share a result only if they have the same conditions and fields, in the same order,
  and the same sort keys and limit. Sorting by a field adds it to the fields.
- A list at its limit is discarded when a row leaves it or moves past its end.
- A reply's rows have to give every field that the query uses or sorts by. Other fields are dropped.
- An old value that's filled in is only taken to hold afterward if `rest_unchanged` covers its
  field.
- A write only leaves a field alone if `rest_unchanged` covers it, or it gives the same value before
  and after. So a contradicted write of 7 votes to 8 discards the count of those with at least 1.
- A count contradicts no write, but is discarded by one that would take it below 0.
- When a list shows that a record was outside the same conditions, a condition that's repeated
  counts once.
- If old values that were filled in put a record in a list that doesn't have it, or out of one that
  does, the values are believed, and the list may be discarded.
- A reply for a full page can depend on the order of the records that it missed. It's tried in the
  order that they'd have with all the old values given by hand, and with nothing filled in, but not
  in those that giving only some of them would make.
- If the lists disagree about any of a record's old values, none of them shows its old number, so an
  amount only has a sum if the write gives that number.
- A field's amounts are added up in the order that they were given, and then added to the old
  number. Once their total hasn't fit in 64 bits, a later amount doesn't bring it back.
- An amount of 0 is like any other: without the old number, the field has changed to an unknown
  value.
- An amount still counts if its field is in the `except` of `rest_unchanged`.
- A reply that's refused ends its fetch. One that's discarded doesn't disturb a fresh result.
- A notice from `finish_write` is about a reply, so it can say :discarded while the query still has
  a fresh result.
- `forget` doesn't cancel a query's fetches, so a later reply is remembered again.
- A Fetch or a PendingWrite that was given to a cache with another name is still good in its own.
- Nothing is evicted: a result stays until it's discarded or forgotten.
- 2 equals 2.0, as an id too, and counts as a whole number. Every NaN is the same value, which is
  above infinity.
- Lists have no index by id. The owner prefers the time that searching them takes to its memory.
