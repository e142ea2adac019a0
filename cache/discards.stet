// Gives up on results and fetches, when what has changed isn't known.

part of cache

// Takes account of writes that can't be described one by one, such as a bulk update, or an insert
// whose id isn't known. It discards the table's results, and the replies to its fetches under way.
pub fn Cache.discard_table(edit self, table: Str) -> ignorable List<Notice> {
  claim every query: Query {
    if query.table == table {
      @has_discarded(query, old self, result)
    } else {
      @has_spared(query, old self, result)
    }
  }

  @discard_where(query => query.table == table)
}

// Does the same for every table, as after a lost connection or a change of user.
pub fn Cache.discard_all(edit self) -> ignorable List<Notice> {
  claim every query: Query { @has_discarded(query, old self, result) }

  @discard_where(_ => true)
}

fn Cache.discard_where(edit self, is_stale: fn(Query) -> Bool) -> List<Notice> {
  claim every query: Query {
    if is_stale(query) {
      @has_discarded(query, old self, result)
    } else {
      @has_spared(query, old self, result)
    }
  }

  claim every notice in result { notice.outcome == :discarded }

  for fetch, edit flight in @flights {
    invariant every each: Fetch {
      if is_stale(each.query) and not _rest.has(each) {
        has_been_spoiled((old @flights).get(each), @flights.get(each))
      } else {
        identical(@flights.get(each), (old @flights).get(each))
      }
    }

    if is_stale(fetch.query) { flight.missed.spoil() }
  }

  stale = @results.keys().filter(is_stale)
  @results.retain((query, _) => not is_stale(query))
  stale.map(query => Notice { query, outcome: :discarded })
}
