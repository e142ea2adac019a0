// The terms in which the steps of `Cache.finish_write` and `Cache.discard_where` say what they do.

part of cache

spec fn is_good(query: Query, flight: Flight?, now: Table) -> Bool {
  flight is some(found) and found.held is some(held) and any seen: Table {
    found.missed.leads(query, seen, now) and is_answer(query, seen, held.answer)
  }
}

// Whether the held replies of these fetches have been settled, each with its notice.
spec fn have_settled(
  fetches: [Fetch],
  flights: Map<Fetch, Flight>,
  earlier: Map<Query, Answer>,
  later: Map<Query, Answer>,
  notices: [Notice],
) -> Bool {
  (every query: Query, now: Table {
    if later.get(query) is some(answer) and every fetch in fetches {
      fetch.query != query or is_good(query, flights.get(fetch), now)
    } {
      identical(later.get(query), earlier.get(query)) or is_answer(query, now, answer)
    }
  })
    and (every fetch in fetches {
      notices.any(notice => notice.query == fetch.query)
        and if flights.get(fetch) is some(flight) and flight.missed.is_empty() {
          notices.has(Notice { query: fetch.query, outcome: :kept }) and later.has(fetch.query)
        }
    })
    and (every now: Table {
      every fetch in fetches {
        if is_good(fetch.query, flights.get(fetch), now)
            and flights.get(fetch) is some(flight)
            and flight.missed.is_known(fetch.query) {
          later.has(fetch.query)
        }
      }
    })
    and every query: Query {
      identical(later.get(query), earlier.get(query))
        or (later.has(query)
          and notices.any(notice => notice.query == query and notice.outcome != :discarded)
          and any fetch in fetches {
            fetch.query == query and flights.get(fetch)?.missed.is_spoiled == false
          })
    }
}

// Whether a fetch, if it's under way, has been spoiled and still holds any reply that it held.
spec fn has_been_spoiled(earlier: Flight?, later: Flight?) -> Bool {
  first = earlier else return later is none
  later is some(second) and second.missed.is_spoiled and identical(second.held, first.held)
}
