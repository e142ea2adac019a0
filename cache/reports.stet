// Brings the results and the fetches up to date with one write.

part of cache

// Takes account of a write that the server has made, and returns a notice for each remembered
// result that it patched or discarded. Report each write once, and those to one record in the order
// that the server made them. Old values that it leaves out are filled in from the fresh lists. If
// one of those contradicts it, every result and reply that it could change is discarded.
pub fn Cache.report(edit self, write: Write) -> ignorable List<Notice> {
  // Whatever really happened, a result that's still fresh is still right, if the lists were too.
  claim every query: Query, before: Table, after: Table {
    if (old self).is_right(query, before)
        and (old self).fills_truly(query, write, before)
        and is_step(query, write, before, after) {
      @is_right(query, after)
    }
  }

  // So if all of a table's results were right, they all still are.
  claim every query: Query, before: Table, after: Table {
    if (old self).is_all_right(query.table, before) and is_step(query, write, before, after) {
      @is_all_right(query.table, after)
    }
  }

  // A write that a fresh list contradicts discards all that it could change, and nothing else.
  claim every query: Query {
    if (old self).is_contradicted(write) {
      if could_change(query, write) {
        @has_discarded(query, old self, result)
      } else {
        @has_spared(query, old self, result)
      }
    }
  }

  // A write that's known to be outside a query leaves its result as it was.
  claim every query: Query {
    if is_known_outside(query, write) and not (old self).distrusts(query, write) {
      identical(@get(query), (old self).get(query))
    }
  }

  // If the write says enough, the result is still fresh, so it has been patched if it had to be.
  claim every query: Query, before: Table, after: Table {
    if (old self).get(query) is some(answer)
        and is_answer(query, before, answer)
        and (old self).fills_truly(query, write, before)
        and is_step(query, write, before, after)
        and says_enough(query, answer, write, after.get(write.after.id)) {
      @get(query) is not none
    }
  }

  // It's also still fresh if it would have been with nothing filled in, whether the app gave the
  // write as it did, or with any of the old values that the lists show, or sums for its amounts.
  claim every query: Query, by_hand: Write, before: Table, after: Table {
    if (old self).survives_by_hand(query, write, by_hand, before, after) { @get(query) is not none }
  }

  // No result changes without a notice.
  claim every query: Query {
    identical(@get(query), (old self).get(query)) or result.has(Notice {
      query,
      outcome: if @get(query) is none { :discarded } else { :patched },
    })
  }

  // Nor is there a notice of a result that wasn't there, or with the wrong outcome.
  claim every notice in result {
    (old self).get(notice.query) is not none
      and notice.outcome == if @get(notice.query) is none { :discarded } else { :patched }
  }

  claim every fetch: Fetch, seen: Table, before: Table, after: Table {
    if (old self).is_ready(fetch, seen, before)
        and (old self).fills_truly(fetch.query, write, before)
        and is_step(fetch.query, write, before, after) {
      @is_ready(fetch, seen, after) and @is_ready(fetch, after, after)
    }
  }

  claim every fetch: Fetch {
    if (old self).has_missed_nothing(fetch)
        and is_known_outside(fetch.query, write)
        and not (old self).distrusts(fetch.query, write) {
      @has_missed_nothing(fetch)
    }
  }

  claim every fetch: Fetch {
    if (old self).knows_what_was_missed(fetch)
        and says_enough_for_reply(fetch.query, write)
        and not (old self).distrusts(fetch.query, write) {
      @knows_what_was_missed(fetch)
    }
  }

  unfilled = Facts(write)
  survey = @survey(unfilled) else {
    // Nobody can tell whether the write or the list is wrong, so neither is believed.
    proof contradiction_needs_an_error(self, write)
    return @discard_where(query => could_change_if_wrong(query, write))
  }

  facts = @fill_in(unfilled, survey)
  add_to_flights(edit @flights, survey.fetches, facts)
  notices = apply_to_results(edit @results, survey.results, facts)
  remove_discarded(edit @results, notices)
  notices
}

// Searching every list takes several times as long as the rest, so it's only done if it can help.
fn Cache.fill_in(self, take unfilled: Facts, survey: Survey) -> Facts {
  from unfilled
  spec write = (old unfilled).given
  proved require unfilled.are_unfilled(), @is_survey(survey, unfilled)
  claim identical(result.given, write) and identical(result.summed(), (old unfilled).summed())
  claim says_no_less(result.fullest(), write) by { filling_says_no_less(write, result.fullest()) }

  // If the lists are right, what's filled in is true.
  claim every query: Query, before: Table, after: Table {
    if @fills_truly(query, write, before) and is_step(query, write, before, after) {
      result.are_step(query, before, after)
    }
  }

  // It's all that the app could have filled in by hand.
  claim every query: Query, by_hand: Write, before: Table, after: Table {
    if @survives_by_hand(query, write, by_hand, before, after)
        and could_change_if_true(query, result.summed()) {
      @get(query) is some(answer) and not is_lost(answer, query, result)
    }
  } by {
    prove result.are_step(query, before, after)
    hand_knows_no_more(self, query, result, by_hand)
  }

  if survey.lacks_old_values { unfilled.filled_in(@results) } else { unfilled }
}

fn add_to_flights(edit flights: Map<Fetch, Flight>, positions: [Size], facts: Facts) {
  proved require are_fetches_hit(positions, flights, flights.size, facts.summed())
  claim every fetch: Fetch {
    has_taken_in(fetch.query, facts, (old flights).get(fetch), flights.get(fetch))
  } by {
    unhit_fetch_follows(fetch.query, facts, (old flights).get(fetch))
  }

  for done, at in positions {
    invariant flights.keys() == (old flights).keys()
    invariant every i in 0..flights.size {
      if positions[..done].has(i) {
        has_taken_in(flights.key_at(i).query, facts, (old flights).value_at(i), flights.value_at(i))
      } else {
        identical(flights.value_at(i), (old flights).value_at(i))
      }
    }

    // It's taken out meanwhile, since editing it in place would copy its key.
    var missed = replace(edit flights.value_at(at).missed, Missed())
    missed.add(flights.key_at(at).query, facts)
    flights.value_at(at).missed = missed
  }
}

fn apply_to_results(edit results: Map<Query, Answer>, hits: [Hit], facts: Facts) -> List<Notice> {
  proved require are_hits(hits, results, results.size, facts.summed())
  claim every query: Query {
    has_followed(
      query,
      facts,
      (old results).get(query),
      results.get(query),
      outcome_in(result, query),
    )
  } by {
    unhit_result_follows(query, facts, (old results).get(query))
  }

  claim every notice in result {
    notice.outcome == outcome_in(result, notice.query) and notice.outcome != :kept
  }

  var notices = List<Notice>()
  for done, hit in hits {
    invariant every notice in notices {
      notice.outcome == outcome_in(notices, notice.query) and notice.outcome != :kept
    }

    invariant every i in 0..results.size {
      outcome = outcome_in(notices, results.key_at(i))
      if hits[..done].any(each => each.at == i) {
        has_followed(
          results.key_at(i),
          facts,
          (old results).value_at(i),
          results.value_at(i),
          outcome,
        )
      } else {
        identical(results.value_at(i), (old results).value_at(i)) and outcome == :kept
      }
    }

    // It's taken out meanwhile, since editing it in place would copy its key.
    var answer = replace(edit results.value_at(hit.at), :count(0))
    query = results.key_at(hit.at)
    outcome = follow(edit answer, hit.place, query, facts)
    if outcome != :kept { notices.push(Notice { query, outcome }) }
    results.value_at(hit.at) = answer
  }

  notices
}

fn follow(edit answer: Answer, place: Size?, query: Query, facts: Facts) -> Outcome {
  proved require place == answer.place_of(facts.given.after.id)
  proved require could_change_if_true(query, facts.summed())
  claim has_followed(query, facts, old answer, answer, result) by {
    prove every other: Facts, before: Table, after: Table {
      if is_answer(query, before, old answer)
          and facts.are_step(query, before, after)
          and says_no_more(other, facts, query)
          and is_step(query, other.given, before, after)
          and stays_fresh(old answer, query, other) {
        result != :discarded
      }
    } by {
      change = change_for(query, facts)
      change_narrows(query, facts, other)
      prove change.leads(query, before, after)
      prove (old answer).survives_less(query, change, change_if_any(query, other), before, after)
    }
  }

  answer.apply_at(place, query, change_for(query, facts))
}

fn remove_discarded(edit results: Map<Query, Answer>, notices: [Notice]) {
  claim every query: Query {
    identical(
      results.get(query),
      if outcome_in(notices, query) == :discarded { none } else { (old results).get(query) },
    )
  }

  for notice in notices {
    if notice.outcome == :discarded { results.swap_remove(notice.query) }
  }
}
