// What stays true from one call to the next in the runs of proved.stet.

part of proved

// While the cache is right, the next of a run of true writes is filled in truly, and believed.
proof fn next_write_is_trusted(
  cache: Cache,
  query: Query,
  writes: [Write],
  tables: [Table],
  at: Int,
) {
  require 0 <= at < writes.size
  claim if is_history(query, writes, tables) and cache.is_all_right(query.table, tables[at]) {
    cache.fills_truly(query, writes[at], tables[at]) and not cache.distrusts(query, writes[at])
  } by {
    true_write_is_trusted(cache, query, writes[at], tables[at], tables[at + 1])
  }
}

spec fn App.is_sound(self, at: Int, query: Query, calls: [Call], truth: Truth) -> Bool {
  @has_handles(at, query, calls)
    and @has_ready_fetches(at, query, truth)
    and @has_fair_replies(at, query, calls, truth)
    and truth.tables.get(at) is some(now)
    and @cache.is_all_right(query.table, now)
}

// The app has every fetch that's under way and every unfinished write, each under one position.
spec fn App.has_handles(self, at: Int, query: Query, calls: [Call]) -> Bool {
  (every start: Int {
    if @fetches.get(start) is some(fetch) {
      start < at
        and calls.get(start) == :start_fetch(fetch.query)
        and fetch.ticket < @cache.next_ticket
        and every other: Int { other == start or @fetches.get(other) != fetch }
    }
  })
    and (every fetch: Fetch {
      if @cache.is_under_way(fetch) {
        any start: Int { @fetches.get(start) == fetch }
      }
    })
    and (every sent: Int {
      if @writes.get(sent) is some(write) {
        sent < at
          and write.ticket < @cache.next_ticket
          and every other: Int { other == sent or @writes.get(other) != write }
      }
    })
    and every sent in 0..at {
      if is_unfinished(sent, at, query, calls) {
        @writes.get(sent) is some(write) and write.table == query.table and @cache.is_pending(write)
      }
    }
}

// Each fetch is ready for a reply that was read at any moment since it started.
spec fn App.has_ready_fetches(self, at: Int, query: Query, truth: Truth) -> Bool {
  every start: Int, moment: Int {
    if @fetches.get(start) is some(fetch)
        and fetch.query.table == query.table
        and @cache.is_under_way(fetch)
        and start <= moment <= at {
      truth.tables.get(moment) is some(seen)
        and truth.tables.get(at) is some(now)
        and @cache.is_ready(fetch, seen, now)
    }
  }
}

// A held reply that shows a write which is still to be reported waits for a write that outlasts it.
spec fn App.has_fair_replies(self, at: Int, query: Query, calls: [Call], truth: Truth) -> Bool {
  every start: Int {
    if @fetches.get(start) is some(fetch)
        and fetch.query.table == query.table
        and @cache.held_reply(fetch) is some(reply) {
      was_read(reply, start, fetch.query, truth)
        and truth.readings.get(start) is some(reading)
        and (reading.reported_by <= at or any sent in 0..at {
          is_unfinished(sent, reading.reported_by, query, calls)
            and @writes.get(sent) is some(write)
            and @cache.waits_for(fetch, write)
        })
    }
  }
}

// Once all that the server read has been reported, a fetch is ready for the reply.
proof fn reading_is_ready(app: App, start: Int, at: Int, query: Query, truth: Truth) {
  require app.has_ready_fetches(at, query, truth)
  claim if app.fetches.get(start) is some(fetch)
      and fetch.query.table == query.table
      and app.cache.is_under_way(fetch)
      and truth.readings.get(start) is some(reading)
      and reading.reported_by <= at
      and is_recent(reading, start, truth)
      and truth.tables.get(at) is some(now) {
    app.cache.is_ready(fetch, reading.table, now)
  }
}

// A reply that only waits for the write which is being finished shows nothing that's unreported.
proof fn due_replies_are_good(
  app: App,
  sent: Int,
  at: Int,
  query: Query,
  calls: [Call],
  truth: Truth,
) {
  require app.is_sound(at, query, calls, truth),
    calls.get(at) is some(:finish_write(start)) and start == sent
  claim every fetch: Fetch {
    if app.writes.get(sent) is some(write)
        and fetch.query.table == query.table
        and app.cache.waits_only_for(fetch, write)
        and truth.tables.get(at) is some(now) {
      app.cache.holds_good_reply(fetch, now)
    }
  }

  prove every start: Int {
    if app.fetches.get(start) is some(fetch)
        and app.writes.get(sent) is some(write)
        and fetch.query.table == query.table
        and app.cache.waits_only_for(fetch, write)
        and truth.tables.get(at) is some(now) {
      app.cache.holds_good_reply(fetch, now)
    }
  } by {
    // The write that outlasts the reply's reports can only be this one, so they've all been made.
    reading_is_ready(app, start, at, query, truth)
  }
}
