# Reviews

## 2027-01-07, at 42555f8 (updates with amounts)
**No bug found.**

### What was tried
All but the tests were run from a separate program that added the package with `stet add`.
- 200,000 random runs (12 million updates) against a plain database of my own, with small numbers,
  many ties, pages, counts and replies in flight, beside a twin cache that was given the sums. No
  fresh result was wrong, and no write gave the two different results or notices. No reply was lost
  to an amount that its sum would have saved, and 71 went the other way.
- Old values of -0.0, 5e-324, 2^53, ±2^63, infinity, false and "4", odd field names, the two misuses
  (both panic), README.md's examples, the demo, and the ticket's cases in tests/amounts.tests.
- Writes with no amount, before and after the ticket: the old long random runs give the same tallies,
  and bench/ gives about the same times.
- Size: 10,000 votes on 100,000 tied rows take 2.8 s, and the reply that missed them 1.9 s. A million
  votes on one row, 10,000 amounts in one update, and 100,000 unfinished writes with 1,000 held
  replies each take under a second.

### Known gaps, for the owner to decide
README.md or NOTES.md allows each of these, and each was seen. "Ranked" lists tasks by their votes.

These leave a wrong result marked fresh, with no warning:
1. **README.md's `report_vote`, copied as it stands, can count a vote twice.** The server takes Dry
   from 4 to 5, a reply for Ranked arrives with 5, and then the vote is reported. Ranked shows 6.
   `start_write` prevents it, but that example doesn't show or mention it. Should it?
2. **Two quick clicks that both give the old number lose a vote.** Ranked shows 4, and two updates
   each say "was 4, add 1". The server has 6, but Ranked shows 5, and the second gives no notice. The
   cache sees that 4 isn't the list's 5, and believes the write. With no old number it's right.
   Should a list that contradicts an amount's old number be discarded?
3. **A vote that's reported, and then echoed by a feed, is counted twice:** 4 becomes 6, not 5. The
   error is carried into every later sum, until the list is refetched.
4. **A server whose sums aren't exact.** 0 votes less 1 shows -1 where the server stops at 0, and the
   float 2^53 plus 1 shows 9007199254740993, which no float holds.
5. **One wrong list spreads.** It shows 4 votes where the server has 1. After a vote, the count of
   tasks with at least 5 goes from 0 to 1.
6. **Two caches with one name** take each other's replies.

These only cost refetches:

7. **A vote for a task that no fresh list shows** discards a full page of Ranked, and the reply to
   Ranked's first fetch. So on a busy board a "top 10" seldom stays fresh, unless the app gives the
   old number or holds a list of all the votes. A count's reply is likewise discarded by any write
   that overlaps it and may change it.
8. **Lists that disagree about another field.** Ranked shows Dry with 4 votes, and another list calls
   it "Air". A vote discards Ranked, though giving the sum patches it. The ticket's must-hold 1 has no
   such exception, but it takes a list that's already wrong.
9. **A write that's never finished** holds its table's replies for good, even after `discard_all`.
