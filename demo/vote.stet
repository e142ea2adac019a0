// README.md's example of a vote. A test checks that it's the same from the import on.

import stale { Cache, Notice, PendingWrite, Record, Write }

type Heard = counted | refused | no_answer

// Call this before you send the vote. A reply may show the vote before you hear that it was
// counted, so replies are held until then.
fn start_vote(edit cache: Cache) -> PendingWrite { cache.start_write("tasks") }

// Call this once for each vote, however it ends. Then show or refetch what the notices name.
fn finish_vote(edit cache: Cache, sent: PendingWrite, id: Int, heard: Heard) -> List<Notice> {
  vote = Write.update("tasks", Record(id), Record(id)).adding("votes", 1).rest_unchanged()
  notices: List<Notice> = match heard {
    :counted => cache.report(vote)
    :refused => []
    // It may have been counted. If the server could still count it later, settle that first.
    :no_answer => cache.report(Write.unknown("tasks", id))
  }

  notices + cache.finish_write(sent)
}
