// The remembered results, and the fetches that are under way. Each of the cache's jobs has a file
// in cache/.

part cache/fetches, cache/holding, cache/reports, cache/survey, cache/discards, cache/terms
part proofs/holding, proofs/reporting

import ./answer { Answer, Outcome }
import ./change {
  change_for, change_if_any, change_narrows, could_change_if_wrong, gives_old_values, knows_as_much,
  could_change_if_true,
}
import ./contradiction { is_at_odds }
import ./facts { Facts, are_right_lists, has_values_of }
import ./meaning {
  Table, contradicts, could_change, gives_value, is_answer, is_known_outside, is_step, row_for,
  says_enough, says_enough_for_reply, says_sum, works_out,
}
import ./missed { Missed }
import ./pending { Pending, PendingWrite }
import ./query { Query }
import ./reply { BadReply, accept }
import ./value { Value }
import ./write { Write }

// It only holds fresh results. One that goes stale is dropped, so it can't be read by mistake.
pub type Cache {
  // It's shared with what the cache hands out, so that a long name isn't copied for each request.
  internal readonly name: Frozen<Text>,
  results: Map<Query, Answer> = Map(),
  flights: Map<Fetch, Flight> = Map(),
  pending: Pending,
  internal readonly next_ticket: Int = 0,
}
  claim @pending.cache_name == @name
  claim every fetch: Fetch {
    if @flights.has(fetch) { fetch.cache_name == @name and fetch.ticket < @next_ticket }
  }

  claim every write: PendingWrite {
    if @pending.has(write) { write.ticket < @next_ticket }
  }

  claim every fetch: Fetch {
    if @flights.get(fetch)?.held is some(held) { held.came_at <= @next_ticket }
  }

  // A reply is only held while a write that it waits for is unfinished.
  claim every fetch: Fetch {
    if @flights.get(fetch) is some(flight) { not flight.is_due(fetch, @pending) }
  }

  // It keeps its name for good.
  claim every pub method { @name == old @name }

  // No other call starts or finishes a write.
  claim every pub method except [start_write, finish_write] { identical(@pending, old @pending) }

  // No other call starts or ends a fetch, or touches a held reply.
  claim every pub method except [start_fetch, finish_fetch, cancel_fetch, finish_write] {
    every fetch: Fetch {
      @is_under_way(fetch) == (old self).is_under_way(fetch)
        and identical(@flights.get(fetch)?.held, (old @flights).get(fetch)?.held)
    }
  }

  // A fetch that's spoiled stays so until it ends.
  claim every pub method {
    every fetch: Fetch {
      if (old self).is_spoiled(fetch) and @is_under_way(fetch) { @is_spoiled(fetch) }
    }
  }

  // Only a reply or a write puts anything new in a result.
  claim every pub method except [finish_fetch, finish_write, report] {
    every query: Query {
      @get(query) is none or identical(@get(query), (old self).get(query))
    }
  }

  // Starting a fetch or a write, or canceling a fetch, never costs a refetch.
  claim every pub method except [
    finish_fetch,
    finish_write,
    report,
    forget,
    discard_table,
    discard_all,
  ] { identical(@results, old @results) }

// Says what became of one query's result.
pub data Notice { query: Query, outcome: Outcome }

// Give it a name that this run of the app hasn't used, such as a count of sign-ins.
pub fn Cache.new(name: Str) -> Cache {
  claim result.name.value == name

  frozen: Frozen<Text> = Frozen.of(name)
  Cache { name: frozen, pending: Pending(frozen) }
}

// Returns the query's result if it's fresh, or none if it has to be fetched.
pub fn Cache.get(self, query: Query) -> read Answer? { @results.get(query) }

// Drops a result that the app no longer needs.
pub fn Cache.forget(edit self, query: Query) {
  claim every each: Query {
    identical(@get(each), if each == query { none } else { (old self).get(each) })
  }

  @results.swap_remove(query)
}
