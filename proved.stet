// The package's promises, as claims about a whole run of calls. Nothing here is for users to call.

part plain_terms, proofs/running

import ./answer { Answer }
import ./cache { Arrival, Cache, Fetch, FetchEnded, Notice }
import ./meaning {
  Table, could_change, is_answer, is_known_outside, is_step, says_enough_for_reply,
}
import ./pending { PendingWrite }
import ./query { Condition, Query }
import ./value { Value }
import ./write { Write }

// Whether these are the states that the query's table went through, before and after each write.
spec fn is_history(query: Query, writes: [Write], tables: [Table]) -> Bool {
  tables.size == writes.size + 1
    and every i, write in writes { is_step(query, write, tables[i], tables[i + 1]) }
}

// Lists that are right never contradict a write that's true, so nothing is discarded for that.
pub proof fn true_write_is_trusted(
  cache: Cache,
  query: Query,
  write: Write,
  before: Table,
  after: Table,
) {
  claim if cache.is_all_right(query.table, before) and is_step(query, write, before, after) {
    not cache.distrusts(query, write)
  }
}

// Starts a fetch, and reports any number of writes, with the reply arriving partway through them.
// Whenever the server read its reply, it isn't refused, and a result that's fresh at the end is
// right.
pub fn fetch_among_writes(
  edit cache: Cache,
  query: Query,
  writes: [Write],
  arrival: Size,
  reply: Answer,
  tables: ProofOnly<List<Table>>,
) {
  spec ends_fresh = (old cache).has_nothing_pending(query.table)
    and every write in writes { says_enough_for_reply(query, write) }

  require arrival <= writes.size
  proved require is_history(query, writes, tables), cache.is_all_right(query.table, tables[0])
  proved require any moment in 0..=arrival { is_answer(query, tables[moment], reply) }
  claim succeeds and cache.is_right(query, tables[writes.size])

  // If each write says enough, and there's none to wait for, then the result is fresh at the end.
  claim if ends_fresh { cache.get(query) is not none }

  fetch = cache.start_fetch(query)
  for at in 0..arrival {
    invariant cache.is_all_right(query.table, tables[at])
    invariant every moment in 0..=at { cache.is_ready(fetch, tables[moment], tables[at]) }
    invariant if ends_fresh {
      cache.knows_what_was_missed(fetch) and cache.has_nothing_pending(query.table)
    }

    prove cache.fills_truly(query, writes[at], tables[at])
    proof true_write_is_trusted(cache, query, writes[at], tables[at], tables[at + 1])
    cache.report(writes[at])
    prove cache.is_ready(fetch, tables[0], tables[at + 1])
  }

  _ = cache.finish_fetch(fetch, reply)
  for at in arrival..writes.size {
    invariant if ends_fresh { cache.get(query) is not none }
    invariant cache.is_all_right(query.table, tables[at])

    prove cache.fills_truly(query, writes[at], tables[at])
    cache.report(writes[at])
  }
}

// Whether the query's table went through these states, and the cache was right about the first.
spec fn hears_truth(cache: Cache, query: Query, writes: [Write], tables: [Table]) -> Bool {
  is_history(query, writes, tables) and cache.is_all_right(query.table, tables[0])
}

// Whether each write is known to be outside the query. If it takes a sum to know that, the writes
// have to be true, or a list might contradict one.
spec fn are_outside(cache: Cache, query: Query, writes: [Write], tables: [Table]) -> Bool {
  (every write in writes { is_known_outside(query, write) })
    and (hears_truth(cache, query, writes, tables)
      or every write in writes { not could_change(query, write) })
}

// No number of writes that are known to be outside a query can cost it its reply.
pub fn fetch_among_outside_writes(
  edit cache: Cache,
  query: Query,
  writes: [Write],
  reply: Answer,
  tables: ProofOnly<List<Table>>,
) -> Arrival {
  spec is_true = hears_truth(old cache, query, writes, tables)

  proved require are_outside(cache, query, writes, tables)
  claim if succeeds {
    result == if (old cache).has_nothing_pending(query.table) { :kept } else { :held }
  }

  fetch = cache.start_fetch(query)
  for at, write in writes {
    invariant cache.has_missed_nothing(fetch)
    invariant if is_true { cache.is_all_right(query.table, tables[at]) }

    proof next_write_is_trusted(cache, query, writes, tables, at)
    cache.report(write)
  }

  cache.finish_fetch(fetch, reply)
}

// Nor can holding the reply for one of the app's own writes: it's remembered when that finishes.
pub fn held_among_outside_writes(
  edit cache: Cache,
  query: Query,
  writes: [Write],
  arrival: Size,
  reply: Answer,
  tables: ProofOnly<List<Table>>,
) -> List<Notice> {
  spec is_true = hears_truth(old cache, query, writes, tables)

  require arrival <= writes.size
  proved require are_outside(cache, query, writes, tables)
  proved require cache.has_nothing_pending(query.table)

  claim if any table: Table { is_answer(query, table, reply) } {
    succeeds and result.has(Notice { query, outcome: :kept }) and cache.get(query) is not none
  }

  sent = cache.start_write(query.table)
  fetch = cache.start_fetch(query)
  for at in 0..arrival {
    invariant cache.has_missed_nothing(fetch) and cache.held_reply(fetch) is none
    invariant if is_true { cache.is_all_right(query.table, tables[at]) }
    invariant every each: PendingWrite {
      (cache.is_pending(each) and each.table == query.table) == (each == sent)
    }

    proof next_write_is_trusted(cache, query, writes, tables, at)
    cache.report(writes[at])
  }

  _ = cache.finish_fetch(fetch, reply)
  for at in arrival..writes.size {
    invariant cache.has_missed_nothing(fetch) and cache.waits_only_for(fetch, sent)
    invariant if is_true { cache.is_all_right(query.table, tables[at]) }

    proof next_write_is_trusted(cache, query, writes, tables, at)
    cache.report(writes[at])
  }

  cache.finish_write(sent)
}

// Whatever calls either has had, a reply that belongs to a cache with another name changes nothing.
pub fn reply_to_wrong_cache(
  edit cache: Cache,
  edit other: Cache,
  query: Query,
  reply: Answer,
) -> Arrival {
  proved require cache.name != other.name
  claim fails FetchEnded and identical(cache, old cache)

  cache.finish_fetch(other.start_fetch(query), reply)
}

// Nor does canceling that cache's fetch.
pub fn cancel_in_wrong_cache(edit cache: Cache, edit other: Cache, query: Query) {
  proved require cache.name != other.name
  claim identical(cache, old cache)

  cache.cancel_fetch(other.start_fetch(query))
}

// Nor does finishing that cache's write, which gives no notices.
pub fn finish_in_wrong_cache(edit cache: Cache, edit other: Cache, table: Str) -> List<Notice> {
  proved require cache.name != other.name
  claim result.is_empty() and identical(cache, old cache)

  cache.finish_write(other.start_write(table))
}

// Anything that an app can do to a cache. A call that ends a fetch or a write names it by the
// position of the call that started it. A stray one is given any Fetch or PendingWrite that belongs
// to another name.
pub type Call =
  | start_fetch(Query)
  | finish_fetch(Size, Answer)
  | cancel_fetch(Size)
  | forget(Query)
  | report(Write)
  | start_write(Text)
  | finish_write(Size)
  | discard_table(Text)
  | discard_all
  | finish_stray_fetch(Fetch, Answer)
  | cancel_stray_fetch(Fetch)
  | finish_stray_write(PendingWrite)

// What really happened to one query's table. Moment n is when n calls have been made.
pub spec data Truth {
  // The table at each moment, as the writes that had been reported by then left it.
  tables: List<Table>,
  // What the server read, for the fetch that started at each position.
  readings: List<Reading>,
}

// By the moment `reported_by`, every write that the server had made to `table` has been reported.
pub spec data Reading { table: Table, reported_by: Int }

// What README.md says that an app has to ensure, for the queries of one query's table.
spec fn is_fair(query: Query, calls: [Call], truth: Truth) -> Bool {
  truth.tables.size == calls.size + 1
    and truth.readings.size == calls.size
    and every at in 0..calls.size { is_fair_at(at, query, calls, truth) }
}

spec fn is_fair_at(at: Int, query: Query, calls: [Call], truth: Truth) -> Bool {
  call = calls.get(at) else return false
  before = truth.tables.get(at) else return false
  after = truth.tables.get(at + 1) else return false
  match call {
    :report(write) => is_step(query, write, before, after)
    :discard_table(table) => table == query.table or identical(before, after)
    :discard_all => true
    :finish_fetch(start, reply) => identical(before, after)
      and if calls.get(start) is some(:start_fetch(asked)) and asked.table == query.table {
        was_read(reply, start, asked, truth) and is_announced(start, at, query, calls, truth)
      }
    else => identical(before, after)
  }
}

spec fn was_read(reply: Answer, start: Int, query: Query, truth: Truth) -> Bool {
  reading = truth.readings.get(start) else return false
  is_answer(query, reading.table, reply) and is_recent(reading, start, truth)
}

// Whether the server read each record as it was at some moment since the fetch started. Those
// moments may differ, since writes to different records can be reported out of order.
spec fn is_recent(reading: Reading, start: Int, truth: Truth) -> Bool {
  every id: Value {
    any moment in start..=reading.reported_by {
      truth.tables.get(moment) is some(table) and identical(table.get(id), reading.table.get(id))
    }
  }
}

// Whether the writes that a reply shows are reported before it arrives, or else before the end of
// some write to its table that the app had started by then.
spec fn is_announced(start: Int, arrival: Int, query: Query, calls: [Call], truth: Truth) -> Bool {
  reading = truth.readings.get(start) else return false
  reading.reported_by <= arrival
    or any sent in 0..arrival { is_unfinished(sent, reading.reported_by, query, calls) }
}

// Whether the call at `sent` starts a write to the query's table that isn't finished by `moment`.
spec fn is_unfinished(sent: Int, moment: Int, query: Query, calls: [Call]) -> Bool {
  calls.get(sent) is some(:start_write(table))
    and table == query.table
    and every at in sent..moment {
      not (calls.get(at) is some(:finish_write(start)) and start == sent)
    }
}

// Makes any calls in any order, on any queries and tables, with fetches and writes overlapping as
// they like, and other caches' mixed in. Wherever it stops, a result that's fresh is right, so no
// held, slow or stray reply has brought back old data or counted a write twice.
pub fn any_calls(
  name: Str,
  calls: [Call],
  stop: Size,
  query: Query,
  truth: ProofOnly<Truth>,
) -> Cache {
  require stop <= calls.size
  proved require is_fair(query, calls, truth)
  claim result.is_right(query, truth.tables[stop])

  var app = App { cache: Cache(name) }
  for at in 0..stop {
    invariant app.is_sound(at, query, calls, truth)

    app.make_call(at, query, calls, truth)
  }

  app.cache
}

// A cache, and what each call that started a fetch or a write returned.
type App { cache: Cache, fetches: Map<Int, Fetch> = Map(), writes: Map<Int, PendingWrite> = Map() }

fn App.make_call(edit self, at: Size, query: Query, calls: [Call], truth: ProofOnly<Truth>) {
  require at < calls.size
  proved require is_fair_at(at, query, calls, truth), @is_sound(at, query, calls, truth)
  claim @has_handles(at + 1, query, calls)
  claim @has_ready_fetches(at + 1, query, truth)
  claim @has_fair_replies(at + 1, query, calls, truth)
  claim truth.tables.get(at + 1) is some(now) and @cache.is_all_right(query.table, now)

  match calls[at] {
    :start_fetch(asked) => @fetches[at] = @cache.start_fetch(asked)
    :finish_fetch(start, reply) => if @fetches.get(start) is some(fetch) {
      proof reading_is_ready(self, start, at, query, truth)
      _ = @cache.finish_fetch(fetch, reply) catch _ { return }
    }
    :cancel_fetch(start) => if @fetches.get(start) is some(fetch) { @cache.cancel_fetch(fetch) }
    :forget(asked) => @cache.forget(asked)
    :report(write) => {
      spec earlier = self
      @cache.report(write)
      prove @has_ready_fetches(at + 1, query, truth) by {
        prove every fetch: Fetch {
          if fetch.query.table == query.table {
            earlier.cache.fills_truly(fetch.query, write, truth.tables[at])
              and is_step(fetch.query, write, truth.tables[at], truth.tables[at + 1])
          }
        }
      }
    }
    :start_write(table) => @writes[at] = @cache.start_write(table)
    :finish_write(start) => if @writes.get(start) is some(write) {
      proof due_replies_are_good(self, start, at, query, calls, truth)
      @cache.finish_write(write)
    }
    :discard_table(table) => @cache.discard_table(table)
    :discard_all => @cache.discard_all()
    :finish_stray_fetch(fetch, reply) => if fetch.cache_name != @cache.name {
      _ = @cache.finish_fetch(fetch, reply) catch _ { return }
    }
    :cancel_stray_fetch(fetch) => if fetch.cache_name != @cache.name { @cache.cancel_fetch(fetch) }
    :finish_stray_write(write) => if write.cache_name != @cache.name { @cache.finish_write(write) }
  }
}
