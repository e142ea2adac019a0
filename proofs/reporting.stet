// The terms in which the steps of `Cache.report` say what they do.

part of cache

import ../record { Record }

spec fn outcome_in(notices: [Notice], query: Query) -> Outcome {
  if notices.has(Notice { query, outcome: :discarded }) { return :discarded }
  if notices.has(Notice { query, outcome: :patched }) { :patched } else { :kept }
}

// Whether these are just the results, of the first `count`, that the write could change, in order.
spec fn are_hits(hits: [Hit], results: Map<Query, Answer>, count: Int, write: Write) -> Bool {
  count <= results.size
    and (every hit in hits {
      hit.at < count
        and could_change_if_true(results.key_at(hit.at), write)
        and hit.place == results.value_at(hit.at).place_of(write.after.id)
    })
    and (every at in 0..count {
      if could_change_if_true(results.key_at(at), write) { hits.any(hit => hit.at == at) }
    })
    and every j in 0..hits.size {
      every i in 0..j { hits[i].at < hits[j].at }
    }
}

spec fn is_fetch_hit(query: Query, flight: Flight, write: Write) -> Bool {
  not flight.missed.is_spoiled and could_change_if_true(query, write)
}

// Whether these are just the fetches, of the first `count`, that have to take in the write, in
// order.
spec fn are_fetches_hit(
  positions: [Size],
  flights: Map<Fetch, Flight>,
  count: Int,
  write: Write,
) -> Bool {
  count <= flights.size
    and (every at in positions {
      at < count and is_fetch_hit(flights.key_at(at).query, flights.value_at(at), write)
    })
    and (every at in 0..count {
      if is_fetch_hit(flights.key_at(at).query, flights.value_at(at), write) { positions.has(at) }
    })
    and every j in 0..positions.size {
      every i in 0..j { positions[i] < positions[j] }
    }
}

spec fn Cache.is_survey(self, survey: Survey, facts: Facts) -> Bool {
  are_hits(survey.results, @results, @results.size, facts.summed())
    and are_fetches_hit(survey.fetches, @flights, @flights.size, facts.summed())
    and every query: Query {
      if @results.has(query) and could_change_if_true(query, facts.summed()) {
        survey.lacks_old_values or gives_old_values(query, facts.given)
      }
    }
}

// Whether a remembered result, if there was one, has been brought up to date with a write.
spec fn has_followed(
  query: Query,
  facts: Facts,
  earlier: Answer?,
  later: Answer?,
  outcome: Outcome,
) -> Bool {
  first = earlier else return later is none and outcome == :kept
  second = later else return false
  (outcome == :patched or identical(first, second))
    and (if is_known_outside(query, facts.given)
        or not could_change_if_true(query, facts.summed()) {
          outcome == :kept
        })
    and (if outcome == :discarded { is_lost(first, query, facts) })
    and every before: Table, after: Table {
      if is_answer(query, before, first) and facts.are_step(query, before, after) {
        if outcome == :discarded {
          not says_enough(query, first, facts.fullest(), after.get(facts.given.after.id))
        } else {
          is_answer(query, after, second)
        }
      }
    }
}

// Whether no true write that says as much or less would leave the answer fresh, taken as it is.
spec fn is_lost(answer: Answer, query: Query, facts: Facts) -> Bool {
  opaque
  every other: Facts, before: Table, after: Table {
    if is_answer(query, before, answer)
        and facts.are_step(query, before, after)
        and says_no_more(other, facts, query)
        and is_step(query, other.given, before, after) {
      not stays_fresh(answer, query, other)
    }
  }
}

// Whether one write has nothing filled in, and knows no more than another that may have.
spec fn says_no_more(other: Facts, facts: Facts, query: Query) -> Bool {
  other.are_unfilled() and knows_as_much(query, facts.fullest(), other.summed())
}

// Whether a fetch, if it's under way, has added a write to those that it missed.
spec fn has_taken_in(query: Query, facts: Facts, earlier: Flight?, later: Flight?) -> Bool {
  first = earlier else return later is none
  second = later else return false
  identical(second.held, first.held)
    and second.missed.is_spoiled == first.missed.is_spoiled
    and (if first.missed.is_known(query) and says_enough_for_reply(query, facts.fullest()) {
      second.missed.is_known(query)
    })
    and (if is_known_outside(query, facts.given)
        or not could_change_if_true(query, facts.summed()) {
          identical(first, second)
        })
    and every seen: Table, before: Table, after: Table {
      if first.missed.leads(query, seen, before) and facts.are_step(query, before, after) {
        second.missed.leads(query, seen, after)
      }
    }
}

// No list that's right contradicts a write that's true. So a contradicted write can only be a true
// account for another table, whose results it leaves right.
proof fn contradiction_needs_an_error(cache: Cache, write: Write) {
  require cache.is_contradicted(write)
  claim every query: Query, before: Table, after: Table {
    if cache.fills_truly(query, write, before) and is_step(query, write, before, after) {
      query.table != write.table
    }
  }

  claim every query: Query, before: Table, after: Table {
    if query.table != write.table
        and is_step(query, write, before, after)
        and cache.is_right(query, before) {
      cache.is_right(query, after)
    }
  } by {
    if cache.get(query) is some(answer) { meaning.answers_carry_over(query, before, after, answer) }
  }
}

// Whether one write says enough for a result or a reply wherever another does.
spec fn says_no_less(fuller: Write, write: Write) -> Bool {
  (every query: Query, answer: Answer, now: Record? {
    if says_enough(query, answer, write, now) { says_enough(query, answer, fuller, now) }
  })
    and every query: Query {
      if says_enough_for_reply(query, write) { says_enough_for_reply(query, fuller) }
    }
}

proof fn filling_says_no_less(write: Write, fuller: Write) {
  require works_out(fuller, write)
  claim says_no_less(fuller, write)
}

// A result that the survey passed by has followed the write by staying as it was.
proof fn unhit_result_follows(query: Query, facts: Facts, answer: Answer?) {
  claim could_change_if_true(query, facts.summed())
    or has_followed(query, facts, answer, answer, :kept)

  if not could_change_if_true(query, facts.summed()) and answer is some(fresh) {
    prove every before: Table, after: Table {
      if is_answer(query, before, fresh) and facts.are_step(query, before, after) {
        is_answer(query, after, fresh)
      }
    } by {
      unhit_query_sees_nothing(query, facts)
      meaning.answers_carry_over(query, before, after, fresh)
    }
  }
}

// Likewise, such a fetch has nothing to take in.
proof fn unhit_fetch_follows(query: Query, facts: Facts, flight: Flight?) {
  claim (flight is some(found) and is_fetch_hit(query, found, facts.summed()))
    or has_taken_in(query, facts, flight, flight)

  if not could_change_if_true(query, facts.summed()) { unhit_query_sees_nothing(query, facts) }
}

proof fn unhit_query_sees_nothing(query: Query, facts: Facts) {
  require not could_change_if_true(query, facts.summed())
  claim every before: Table, after: Table, id: Value {
    if is_step(query, facts.given, before, after) {
      meaning.looks_same(query, before.get(id), after.get(id))
    }
  }
}

// Nothing that the app could read from the lists is missing from a write that was filled in.
proof fn hand_knows_no_more(cache: Cache, query: Query, facts: Facts, by_hand: Write) {
  require cache.could_fill(facts.given, by_hand)
  require (facts.given.existed == true and gives_old_values(query, facts.given))
    or every list: Query {
      if list.table == facts.given.table { has_values_of(facts.fullest(), list, cache.get(list)) }
    }

  claim knows_as_much(query, facts.fullest(), Facts(by_hand).summed())
}
