// Starts fetches, and decides what becomes of their replies.

part of cache

// Stands for one request to the server. Every cache numbers its tickets from 0, so this holds the
// name of the one that made it. It holds the query too, so that even in a cache with the same name,
// a reply can't become some other query's result.
pub type Fetch { internal cache_name: Frozen<Text>, internal ticket: Int, internal query: Query }

Fetch is Equal

type Flight { missed: Missed, held: Held? = none }

// What became of a reply. One that's :held is settled by a later `finish_write`.
pub type Arrival = kept | patched | discarded | held

// The fetch isn't under way in this cache.
pub data FetchEnded {}

FetchEnded is Shown {
  fn text(self) -> Text {
    "the fetch was already finished or canceled, or is another cache's"
  }
}

// Call this before sending the request, so that no write slips by in between. End every fetch with
// `finish_fetch` or `cancel_fetch`, since it collects writes until then.
pub fn Cache.start_fetch(edit self, take query: Query) -> Fetch {
  claim result.query == old query and not (old @flights).has(result) and @has_missed_nothing(result)
  claim every table: Table { @is_ready(result, table, table) }
  claim @held_reply(result) is none and @keeps_fetches(old self, result)

  fetch = Fetch { cache_name: @name, ticket: @next_ticket, query }
  @next_ticket += 1
  @flights[fetch] = Flight { missed: Missed() }
  fetch
}

// Checks a reply against the writes that it may have missed, and remembers it if it's :kept or
// :patched. A reply that's refused ends the fetch too.
pub fn Cache.finish_fetch(edit self, fetch: Fetch, reply: Answer) -> Arrival
    fails BadReply | FetchEnded {
  spec query = fetch.query
  spec is_expected = (old self).is_under_way(fetch) and (old self).held_reply(fetch) is none

  claim every seen: Table, now: Table {
    if is_expected and (old self).is_ready(fetch, seen, now) and is_answer(query, seen, reply) {
      succeeds
        and (if (old self).knows_what_was_missed(fetch) { result != :discarded })
        and (if (old self).is_right(query, now) { @is_right(query, now) })
        and if result is :kept | :patched { @get(query) is not none and @is_right(query, now) }
    }
  }

  // An app can show a :kept reply as it came, since the result is what the server read.
  claim every seen: Table {
    if succeeds and result == :kept and is_answer(query, seen, reply) { @is_right(query, seen) }
  }

  // A reply waits for exactly the writes to its table that are unfinished, and is held if there are
  // any. Until then it changes no result.
  claim if succeeds {
    every write: PendingWrite {
      @waits_for(fetch, write) == ((old self).is_pending(write) and write.table == query.table)
    }
  }

  claim if succeeds {
    (result == :held) == @is_under_way(fetch)
      and (result == :held) == (@held_reply(fetch) is not none)
  }

  claim if succeeds and result is :kept | :patched { @get(query) is not none }
  claim if fails or result is :held | :discarded { identical(@get(query), (old self).get(query)) }
  claim if succeeds and @held_reply(fetch) is some(held) {
    identical(@flights[fetch].missed, (old @flights)[fetch].missed) and every seen: Table {
      if is_answer(query, seen, reply) { is_answer(query, seen, held) }
    }
  }

  claim if succeeds and (old self).has_missed_nothing(fetch) { result is :kept | :held }
  claim if succeeds and (old self).is_spoiled(fetch) { result is :discarded | :held }

  // A reply only ever becomes the result of the query that it was fetched for.
  claim every other: Query {
    other == query or identical(@get(other), (old self).get(other))
  }

  claim @keeps_fetches(old self, fetch)

  // A fetch that isn't under way here, or already has its reply, changes nothing.
  claim if not is_expected { fails FetchEnded and identical(self, old self) }

  if @flights.get(fetch)?.held is not none { fail FetchEnded {} }
  flight = @flights.swap_remove(fetch) else fail FetchEnded {}
  answer = accept(fetch.query, reply)
  if @pending.has_before(fetch.query.table, @next_ticket) {
    @flights[fetch] = Flight { ..flight, held: Held { answer, came_at: @next_ticket } }
    return :held
  }

  match settle(edit @results, fetch.query, flight.missed, answer) {
    :kept => :kept
    :patched => :patched
    :discarded => :discarded
  }
}

fn settle(
  edit results: Map<Query, Answer>,
  query: Query,
  missed: Missed,
  take reply: Answer,
) -> Outcome {
  claim if missed.is_empty() { result == :kept }
  claim if missed.is_spoiled { result == :discarded }
  claim if result != :discarded { results.has(query) }
  claim if result == :kept { identical(results.get(query), some(old reply)) }
  claim every other: Query {
    (other == query and result != :discarded)
      or identical(results.get(other), (old results).get(other))
  }

  claim every seen: Table, now: Table {
    if missed.leads(query, seen, now) and is_answer(query, seen, old reply) {
      if result == :discarded {
        not missed.is_known(query)
      } else {
        results.get(query) is some(fresh) and is_answer(query, now, fresh)
      }
    }
  }

  var answer = reply
  outcome = missed.catch_up(query, edit answer)
  if outcome != :discarded { results[query] = answer }
  outcome
}

// Ends a fetch that will get no reply. It does nothing if the fetch has already ended, or is
// another cache's.
pub fn Cache.cancel_fetch(edit self, fetch: Fetch) {
  claim not @is_under_way(fetch) and @keeps_fetches(old self, fetch)
  claim if not (old self).is_under_way(fetch) { identical(self, old self) }

  @flights.swap_remove(fetch)
}
