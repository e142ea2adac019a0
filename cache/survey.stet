// The first step of a report, which changes nothing. It checks the write against the fresh lists,
// and finds the results and fetches that the other steps have to visit.

part of cache

// What a write could change if it's believed. Positions are in the cache's maps, and spoiled
// fetches are left out.
type Survey { results: List<Hit>, fetches: List<Size>, lacks_old_values: Bool }

// A result's position, and that of the record's row in it. A long list is slow to search, so one
// search serves both to check the write and to patch the list.
type Hit { at: Size, place: Size? }

// Returns none if a fresh list contradicts the write.
fn Cache.survey(self, facts: Facts) -> Survey? {
  claim (result is none) == @is_contradicted(facts.given)
  claim if result is some(survey) { @is_survey(survey, facts) }

  results = try results_hit(@results, facts)
  fetches = fetches_hit(@flights, facts)
  lacks_old_values = results.any(hit => not gives_old_values(@results.key_at(hit.at), facts.given))
    or fetches.any(at => not gives_old_values(@flights.key_at(at).query, facts.given))

  Survey { results, fetches, lacks_old_values }
}

fn results_hit(results: Map<Query, Answer>, facts: Facts) -> List<Hit>? {
  claim (result is none) == any list: Query { contradicts(list, results.get(list), facts.given) }
  claim if result is some(hits) { are_hits(hits, results, results.size, facts.summed()) }

  var hits = List<Hit>()
  for at in 0..results.size {
    invariant every i in 0..at {
      not contradicts(results.key_at(i), results.value_at(i), facts.given)
    }

    query = results.key_at(at)
    if not could_change_if_wrong(query, facts.given) { continue }
    answer = results.value_at(at)
    place = answer.place_of(facts.given.after.id)
    if is_at_odds(query, answer, place, facts.given) { return none }
    if could_change_if_true(query, facts.summed()) { hits.push(Hit { at, place }) }
  }

  hits
}

fn fetches_hit(flights: Map<Fetch, Flight>, facts: Facts) -> List<Size> {
  claim are_fetches_hit(result, flights, flights.size, facts.summed())

  var positions = List<Size>()
  for at in 0..flights.size {
    if flights.value_at(at).missed.is_spoiled { continue }

    // The first test only saves time, since it's the quicker one.
    query = flights.key_at(at).query
    if not could_change_if_wrong(query, facts.given) { continue }
    if could_change_if_true(query, facts.summed()) { positions.push(at) }
  }

  positions
}
