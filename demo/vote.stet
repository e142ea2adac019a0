// README.md's example of a vote. A test checks that it's the same from the import on.

import stale { Cache, Record, Write }

fn report_vote(edit cache: Cache, id: Int) {
  cache.report(Write.update("tasks", Record(id), Record(id)).adding("votes", 1).rest_unchanged())
}
