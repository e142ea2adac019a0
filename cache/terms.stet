// The terms in which claims describe a cache. None of this is ever run.

part of cache

// Whether the query's result, if it has one, is what it returns from the table.
pub spec fn Cache.is_right(self, query: Query, table: Table) -> Bool {
  if @get(query) is some(answer) { is_answer(query, table, answer) }
}

// Whether that's so of every query of the table with this name.
pub spec fn Cache.is_all_right(self, name: Text, table: Table) -> Bool {
  every query: Query {
    if query.table == name { @is_right(query, table) }
  }
}

// Whether the lists that fill in a write are right, if the write is to the query's table.
pub spec fn Cache.fills_truly(self, query: Query, write: Write, table: Table) -> Bool {
  if write.table == query.table { are_right_lists(@results, write.table, table) }
}

// Whether a fresh list contradicts the write.
pub spec fn Cache.is_contradicted(self, write: Write) -> Bool {
  any list: Query { contradicts(list, @get(list), write) }
}

// Whether the write is contradicted, and could change the query.
pub spec fn Cache.distrusts(self, query: Query, write: Write) -> Bool {
  could_change(query, write) and @is_contradicted(write)
}

// Whether the write or a fresh list gives a field this old value.
pub spec fn Cache.has_old_value(self, write: Write, field: Text, value: Value) -> Bool {
  if write.before.get(field) is some(given) { return given == value }
  any list: Query {
    list.table == write.table
      and row_for(write.after.id, @get(list)) is some(row)
      and gives_value(list, row, field, value)
  }
}

// Whether `fuller` is the write with any of the old values that the fresh lists show, or none of
// them, and with any of the sums that follow in place of their amounts. If a list has the record,
// it may also say that the record was there.
pub spec fn Cache.could_fill(self, write: Write, fuller: Write) -> Bool {
  fuller.table == write.table
    and fuller.after.id == write.after.id
    and fuller.exists == write.exists
    and fuller.also_changed == write.also_changed
    and (fuller.existed == write.existed
      or (write.existed is none and fuller.existed == true and any list: Query {
        list.table == write.table and row_for(write.after.id, @get(list)) is not none
      }))
    and (every field: Text {
      if fuller.before.get(field) is some(value) { @has_old_value(write, field, value) }
    })
    and every field: Text {
      (fuller.after.get(field) == write.after.get(field)
          and fuller.amounts.get(field) == write.amounts.get(field))
        or (fuller.after.get(field) is some(sum) and any was: Value {
          @has_old_value(write, field, was) and says_sum(write, field, was) == sum
        })
    }
}

// Whether a result stays fresh after a write, going by these facts.
pub spec fn stays_fresh(answer: Answer, query: Query, facts: Facts) -> Bool {
  change_for(query, facts) returns _
    and if change_if_any(query, facts) is some(change) { answer.survives(query, change) }
}

// Whether the query's result would stay fresh if nothing were filled in, and the app gave `by_hand`
// in place of the write. The write is true, and the table's results are right.
pub spec fn Cache.survives_by_hand(
  self,
  query: Query,
  write: Write,
  by_hand: Write,
  before: Table,
  after: Table,
) -> Bool {
  query.table == write.table
    and @is_all_right(write.table, before)
    and is_step(query, write, before, after)
    and @could_fill(write, by_hand)
    and is_step(query, by_hand, before, after)
    and @get(query) is some(answer)
    and Facts(by_hand) returns _
    and stays_fresh(answer, query, Facts(by_hand))
}

// Whether a fetch is ready for a reply that was read from `seen`, when the table has become `now`.
pub spec fn Cache.is_ready(self, fetch: Fetch, seen: Table, now: Table) -> Bool {
  @flights.get(fetch) is some(flight) and flight.missed.leads(fetch.query, seen, now)
}

pub spec fn Cache.is_under_way(self, fetch: Fetch) -> Bool { @flights.has(fetch) }

pub spec fn Cache.is_pending(self, write: PendingWrite) -> Bool { @pending.has(write) }

pub spec fn Cache.has_nothing_pending(self, table: Str) -> Bool {
  every write: PendingWrite {
    if @pending.has(write) { write.table != table }
  }
}

pub spec fn Cache.held_reply(self, fetch: Fetch) -> Answer? { @flights.get(fetch)?.held?.answer }

// Whether a fetch's reply is held, and will be for as long as this write is unfinished.
pub spec fn Cache.waits_for(self, fetch: Fetch, write: PendingWrite) -> Bool {
  @flights.get(fetch)?.held is some(held)
    and @pending.has(write)
    and write.table == fetch.query.table
    and write.ticket < held.came_at
}

pub spec fn Cache.waits_only_for(self, fetch: Fetch, write: PendingWrite) -> Bool {
  @waits_for(fetch, write)
    and every other: PendingWrite { other == write or not @waits_for(fetch, other) }
}

// Whether a held reply was read from a table from which it can catch up with `now`.
pub spec fn Cache.holds_good_reply(self, fetch: Fetch, now: Table) -> Bool {
  @held_reply(fetch) is some(reply) and any seen: Table {
    @is_ready(fetch, seen, now) and is_answer(fetch.query, seen, reply)
  }
}

pub spec fn Cache.has_missed_nothing(self, fetch: Fetch) -> Bool {
  @flights.get(fetch) is some(flight) and flight.missed.is_empty()
}

// Whether enough is known of the writes that a fetch has missed for its reply to catch up.
pub spec fn Cache.knows_what_was_missed(self, fetch: Fetch) -> Bool {
  @flights.get(fetch) is some(flight) and flight.missed.is_known(fetch.query)
}

// Whether a fetch has missed a discard or a contradicted write, so that no reply to it can be used.
pub spec fn Cache.is_spoiled(self, fetch: Fetch) -> Bool {
  @flights.get(fetch) is some(flight) and flight.missed.is_spoiled
}

// Whether a query's result is gone, with a notice if it had one, and its fetches are spoiled.
pub spec fn Cache.has_discarded(self, query: Query, earlier: Cache, notices: [Notice]) -> Bool {
  @get(query) is none
    and notices.has(Notice { query, outcome: :discarded }) == (earlier.get(query) is not none)
    and every fetch: Fetch {
      if fetch.query == query { @is_spoiled(fetch) == earlier.is_under_way(fetch) }
    }
}

// Whether a query's result and its fetches are as they were, and it has no notice.
pub spec fn Cache.has_spared(self, query: Query, earlier: Cache, notices: [Notice]) -> Bool {
  identical(@get(query), earlier.get(query))
    and notices.all(notice => notice.query != query)
    and every fetch: Fetch {
      if fetch.query == query { identical(@flights.get(fetch), earlier.flights.get(fetch)) }
    }
}

// Whether every fetch but one is as it was.
pub spec fn Cache.keeps_fetches(self, earlier: Cache, apart_from: Fetch) -> Bool {
  every fetch: Fetch {
    fetch == apart_from or identical(@flights.get(fetch), earlier.flights.get(fetch))
  }
}
