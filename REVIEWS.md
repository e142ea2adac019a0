# Reviews

## 2027-01-07, at 42555f8 (updates with amounts)
**No bug found.**

### What was tried
All but the tests were run from a separate program that added the package with `stet add`.
- 200,000 random runs (12 million updates) against a plain database of my own, with small numbers,
  many ties, pages, counts and replies in flight, beside a twin cache that was given the sums. No
  fresh result was wrong, and no write gave the two different results or notices. No reply was lost
  to an amount that its sum would have saved, and 71 went the other way.
- Old values of -0.0, 5e-324, 2^53, ±2^63, infinity, false and "4", odd field names, the two misuses
  (both panic), README.md's examples, the demo, and the ticket's cases in tests/amounts.tests.
- Writes with no amount, before and after the ticket: the old long random runs give the same tallies,
  and bench/ gives about the same times.
- Size: 10,000 votes on 100,000 tied rows take 2.8 s, and the reply that missed them 1.9 s. A million
  votes on one row, 10,000 amounts in one update, and 100,000 unfinished writes with 1,000 held
  replies each take under a second.

### Known gaps, for the owner to decide
README.md or NOTES.md allows each of these, and each was seen. "Ranked" lists tasks by their votes.

These leave a wrong result marked fresh, with no warning:
1. **README.md's `report_vote`, copied as it stands, can count a vote twice.** The server takes Dry
   from 4 to 5, a reply for Ranked arrives with 5, and then the vote is reported. Ranked shows 6.
   `start_write` prevents it, but that example doesn't show or mention it. Should it?
2. **Two quick clicks that both give the old number lose a vote.** Ranked shows 4, and two updates
   each say "was 4, add 1". The server has 6, but Ranked shows 5, and the second gives no notice. The
   cache sees that 4 isn't the list's 5, and believes the write. With no old number it's right.
   Should a list that contradicts an amount's old number be discarded?
3. **A vote that's reported, and then echoed by a feed, is counted twice:** 4 becomes 6, not 5. The
   error is carried into every later sum, until the list is refetched.
4. **A server whose sums aren't exact.** 0 votes less 1 shows -1 where the server stops at 0, and the
   float 2^53 plus 1 shows 9007199254740993, which no float holds.
5. **One wrong list spreads.** It shows 4 votes where the server has 1. After a vote, the count of
   tasks with at least 5 goes from 0 to 1.
6. **Two caches with one name** take each other's replies.

These only cost refetches:

7. **A vote for a task that no fresh list shows** discards a full page of Ranked, and the reply to
   Ranked's first fetch. So on a busy board a "top 10" seldom stays fresh, unless the app gives the
   old number or holds a list of all the votes. A count's reply is likewise discarded by any write
   that overlaps it and may change it.
8. **Lists that disagree about another field.** Ranked shows Dry with 4 votes, and another list calls
   it "Air". A vote discards Ranked, though giving the sum patches it. The ticket's must-hold 1 has no
   such exception, but it takes a list that's already wrong.
9. **A write that's never finished** holds its table's replies for good, even after `discard_all`.

## 2027-01-07, at 98ee22c (a second look, mostly away from amounts)
**No bug found.**

### What was tried
All but the tests were run from separate programs that added the package with `stet add`. The first
three were checked against a model of my own in Python.
- Values: 3 million pairs were compared, looked up and read back, with random float bits, the
  neighbors of ±2^53 and ±2^63, NaNs, and text with a NUL, combining marks or emoji.
- Replies: 237,000, many with a row added, changed or moved, or a field left out. Just the 81,000
  that no server could have sent were refused.
- 59,000 random runs (2.4 million writes) with held replies, limits of 0 to 4, up to three sort keys,
  repeated keys and conditions, and the id as any of them. No fresh result or notice of a write was
  wrong. Four rival caches had no lists, or were given old values by hand. Only one did better, and
  just once, which is gap 15.
- JavaScript and Wasm: the tests pass as both (Wasm skips the one that panics), and 2.2 million calls
  from those runs give the same answers there as natively.
- Size: 200,000 rows with ids that might hash badly, 100,000 queries, 100,000 held replies, rows of
  1,000 fields or 1 MB, and a page that missed a million inserts. The slowest write took 13 ms, to
  patch 10,000 lists, and no reply took as long as the 3 s that README.md gives.

### More known gaps, for the owner to decide
Each was seen, and comes from a rule in README.md or NOTES.md, or from a reply that's wrong. "Open"
lists the open tasks, 1 "Wash", 2 "Dry" and 3 "Fold". It and its count of 3 are fresh.

These leave a wrong result marked fresh, with no warning:

10. **A repeated write discards the list that notices it, but still changes the count.** Report the
    delete of Dry twice, with its old values, as after a double click that the server accepts both
    times. Open is discarded, and the count is 1, not 2. With only the id, both are right. An insert
    that's reported twice leaves 5, not 4. Should a write that a list contradicts discard the counts?
11. **An id of another kind is another record.** A delete of `"2"`, as read from a URL, leaves Dry in
    Open with no notice. An upsert of `"2"` lists it twice, and the count is 4. Likewise a row whose
    `done` is 1, as SQLite gives it, isn't counted by `equal("done", true)`, and a write to `"Tasks"`
    does nothing to `"tasks"`.
12. **A server with its own page size.** Open has no limit, but the server sends only two rows. An
    update that renames Fold and gives all its new values takes the count, which was right, to 4.
    This is an everyday way into gap 5, and "What your app has to ensure" doesn't name it. Should it?
13. **A server that ignores case** goes unnoticed while its replies happen to be in byte order. In a
    list by title, an inserted "air" goes last, where the server has it first. The refetch is then
    refused as out of order, and the wrong list stays fresh. Should a refused reply drop the result?
14. **Old data is believed over a fresh list.** A reply from a replica that lags undoes a reported
    rename of Dry. An update that wrongly says that Dry went from "done" to "archived" leaves it in
    Open, though Open showed that it wasn't "done".

These only cost refetches or memory:

15. **Giving some old values by hand can save a reply that filling in loses,** which is NOTES.md's
    exception to its rule 11. A list by votes has Wash 5, Dry 4 and Fold 1, and its top 2 is being
    fetched. Dry and then Fold are saved with the titles that they had, Dry is deleted, and Fold's
    votes become 9. The reply is discarded, but had the first write given Dry's old title, it would
    be patched.
16. **The order of the builder's calls can matter.** `using(["title"]).descending("votes")` and
    `descending("votes").using(["title"])` don't share a result.
17. **`finish_write` can say `:discarded` of a result that's fresh,** when it's a held reply that was
    lost. An app that trusts the notice without calling `get` refetches for nothing.
18. **A fetch that's never ended grows without limit,** even after `discard_all` has made its reply
    useless. 100 of them, and then renames of 20,000 tasks, took 720 MB.
