// Holds replies back while one of the app's own writes may have been made but not reported.

part of cache

// A reply that has come, and may show writes that haven't been reported. If it were remembered now,
// they would be applied to it a second time when they are. It waits for the writes to its table
// whose tickets are below `came_at`.
type Held { answer: Answer, came_at: Int }

// Whether a reply is held, and all the writes that it waits for have finished.
fn Flight.is_due(self, fetch: Fetch, pending: Pending) -> Bool {
  @held is some(held) and not pending.has_before(fetch.query.table, held.came_at)
}

// Call this before sending a write, since a reply can show the write before the app hears that it
// was made. Until `finish_write`, replies about this table are held back.
pub fn Cache.start_write(edit self, table: Str) -> PendingWrite {
  write = PendingWrite { cache_name: @name, ticket: @next_ticket, table }
  @next_ticket += 1
  @pending.add(write)
  write
}

// Call this once the write has been reported, or is known not to have been made. If you can't tell,
// call `discard_table` first. It returns a notice for each reply that no longer has to be held. A
// reply doesn't wait for writes that were started after it came. It ignores another cache's write.
pub fn Cache.finish_write(edit self, write: PendingWrite) -> ignorable List<Notice> {
  claim every other: PendingWrite {
    @is_pending(other) == (other != write and (old self).is_pending(other))
  }

  claim if write.cache_name != @name { result.is_empty() and identical(self, old self) }

  // A reply is let go just when the last write that it waits for finishes.
  claim every fetch: Fetch {
    identical(
      @flights.get(fetch),
      if (old self).waits_only_for(fetch, write) { none } else { (old @flights).get(fetch) },
    )
  }

  // If the replies that it lets go can catch up, a result that's fresh is right.
  claim every query: Query, now: Table {
    if (old self).is_right(query, now) and every fetch: Fetch {
      if fetch.query == query and (old self).waits_only_for(fetch, write) {
        (old self).holds_good_reply(fetch, now)
      }
    } {
      @is_right(query, now)
    }
  }

  // Each of them gets a notice, and is remembered if it missed nothing.
  claim every fetch: Fetch {
    if (old self).waits_only_for(fetch, write) {
      result.any(notice => notice.query == fetch.query)
        and if (old self).has_missed_nothing(fetch) {
          result.has(Notice { query: fetch.query, outcome: :kept })
            and @get(fetch.query) is not none
        }
    }
  }

  // There are just as many notices as replies, even if several are for one query.
  claim result.size == old @flights.size - @flights.size

  // A reply that knows enough of what it missed is remembered too.
  claim every fetch: Fetch, now: Table {
    if (old self).waits_only_for(fetch, write)
        and (old self).holds_good_reply(fetch, now)
        and (old self).knows_what_was_missed(fetch) {
      @get(fetch.query) is not none
    }
  }

  // A spoiled one is never remembered.
  claim every query: Query {
    identical(@get(query), (old self).get(query)) or any fetch: Fetch {
      fetch.query == query
        and (old self).waits_only_for(fetch, write)
        and not (old self).is_spoiled(fetch)
    }
  }

  // No result is dropped, and none changes without a notice.
  claim every query: Query {
    identical(@get(query), (old self).get(query))
      or (@get(query) is not none
        and result.any(notice => notice.query == query and notice.outcome != :discarded))
  }

  if write.cache_name != @name { return [] }
  @pending.remove(write)
  due = @flights.filter_map((fetch, flight) => if flight.is_due(fetch, @pending) {
    fetch
  } else {
    none
  })

  settle_held(edit @results, edit @flights, due)
}

fn settle_held(
  edit results: Map<Query, Answer>,
  edit flights: Map<Fetch, Flight>,
  due: [Fetch],
) -> List<Notice> {
  claim every fetch: Fetch {
    identical(flights.get(fetch), if due.has(fetch) { none } else { (old flights).get(fetch) })
  }

  claim have_settled(due, old flights, old results, results, result)
  claim result.size == old flights.size - flights.size

  var notices = List<Notice>()
  for at, fetch in due {
    invariant every each: Fetch {
      identical(flights.get(each), if due[..at].has(each) { none } else { (old flights).get(each) })
    }

    invariant have_settled(due[..at], old flights, old results, results, notices)
    invariant notices.size == old flights.size - flights.size

    Flight { missed, held } = flights.swap_remove(fetch) else panic("the fetch was just read")
    Held { answer, .. } = take held else panic("only a held reply is due")
    outcome = settle(edit results, fetch.query, missed, answer)
    notices.push(Notice { query: fetch.query, outcome })
  }

  notices
}
