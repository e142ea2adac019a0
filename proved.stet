// The package's promises, as claims about a whole run of calls. Nothing here is for users to call.

import ./answer { Answer }
import ./cache { Arrival, Cache }
import ./meaning { Table, is_answer, is_known_outside, is_step }
import ./query { Query }
import ./write { Write }

// Whether these are the states that the query's table went through, before and after each write.
spec fn is_history(query: Query, writes: [Write], tables: [Table]) -> Bool {
  tables.size == writes.size + 1
    and every i, write in writes { is_step(query, write, tables[i], tables[i + 1]) }
}

// Starts a fetch, and reports any number of writes, with the reply arriving partway through them.
// Whenever the server read its reply, it isn't refused, and a result that's fresh at the end is
// right.
pub fn fetch_among_writes(
  edit cache: Cache,
  query: Query,
  writes: [Write],
  arrival: Size,
  reply: Answer,
  tables: ProofOnly<List<Table>>,
) {
  require arrival <= writes.size
  proved require is_history(query, writes, tables), cache.is_right(query, tables[0])
  proved require any moment in 0..=arrival { is_answer(query, tables[moment], reply) }
  claim succeeds and cache.is_right(query, tables[writes.size])

  fetch = cache.start_fetch(query)
  for at in 0..arrival {
    invariant cache.is_right(query, tables[at])
    invariant every moment in 0..=at { cache.is_ready(fetch, tables[moment], tables[at]) }
    invariant cache.held_reply(fetch) is none

    cache.report(writes[at])
    prove cache.is_ready(fetch, tables[0], tables[at + 1])
  }

  _ = cache.finish_fetch(fetch, reply)
  for at in arrival..writes.size {
    invariant cache.is_right(query, tables[at])

    cache.report(writes[at])
  }
}

// No number of writes that are known to be outside a query can cost it its reply.
pub fn fetch_among_outside_writes(
  edit cache: Cache,
  query: Query,
  writes: [Write],
  reply: Answer,
) -> Arrival {
  proved require every write in writes { is_known_outside(query, write) }
  claim if succeeds { result is :kept | :held }

  fetch = cache.start_fetch(query)
  for write in writes {
    invariant cache.has_missed_nothing(fetch)

    cache.report(write)
  }

  cache.finish_fetch(fetch, reply)
}
