// Brings the results and the fetches up to date with one write.

part of cache

// Takes account of a write that the server has made, and returns a notice for each remembered
// result that it patched or discarded. Report each write once, and those to one record in the order
// that the server made them. Old values that it leaves out are filled in from the fresh lists. If
// one of those contradicts it, every result and reply that it could change is discarded.
pub fn Cache.report(edit self, write: Write) -> ignorable List<Notice> {
  // Whatever really happened, a result that's still fresh is still right, if the lists were too.
  claim every query: Query, before: Table, after: Table {
    if (old self).is_right(query, before)
        and (old self).fills_truly(query, write, before)
        and is_step(query, write, before, after) {
      @is_right(query, after)
    }
  }

  // So if all of a table's results were right, they all still are.
  claim every query: Query, before: Table, after: Table {
    if (old self).is_all_right(query.table, before) and is_step(query, write, before, after) {
      @is_all_right(query.table, after)
    }
  }

  // A write that a fresh list contradicts discards all that it could change, and nothing else.
  claim every query: Query {
    if (old self).is_contradicted(write) {
      if could_change(query, write) {
        @has_discarded(query, old self, result)
      } else {
        @has_spared(query, old self, result)
      }
    }
  }

  // A write that's known to be outside a query leaves its result as it was.
  claim every query: Query {
    if is_known_outside(query, write) and not (old self).distrusts(query, write) {
      identical(@get(query), (old self).get(query))
    }
  }

  // If the write says enough, the result is still fresh, so it has been patched if it had to be.
  claim every query: Query, before: Table, after: Table {
    if (old self).get(query) is some(answer)
        and is_answer(query, before, answer)
        and (old self).fills_truly(query, write, before)
        and is_step(query, write, before, after)
        and says_enough(query, answer, write, after.get(write.after.id)) {
      @get(query) is not none
    }
  }

  // It's also still fresh if it would have been with nothing filled in, whether the app gave the
  // write as it did, or with any of the old values that the lists show, or sums for its amounts.
  claim every query: Query, by_hand: Write, before: Table, after: Table {
    if (old self).survives_by_hand(query, write, by_hand, before, after) { @get(query) is not none }
  }

  // No result changes without a notice.
  claim every query: Query {
    identical(@get(query), (old self).get(query)) or result.has(Notice {
      query,
      outcome: if @get(query) is none { :discarded } else { :patched },
    })
  }

  // Nor is there a notice of a result that wasn't there, or with the wrong outcome.
  claim every notice in result {
    (old self).get(notice.query) is not none
      and notice.outcome == if @get(notice.query) is none { :discarded } else { :patched }
  }

  claim every fetch: Fetch, seen: Table, before: Table, after: Table {
    if (old self).is_ready(fetch, seen, before)
        and (old self).fills_truly(fetch.query, write, before)
        and is_step(fetch.query, write, before, after) {
      @is_ready(fetch, seen, after) and @is_ready(fetch, after, after)
    }
  }

  claim every fetch: Fetch {
    if (old self).has_missed_nothing(fetch)
        and is_known_outside(fetch.query, write)
        and not (old self).distrusts(fetch.query, write) {
      @has_missed_nothing(fetch)
    }
  }

  claim every fetch: Fetch {
    if (old self).knows_what_was_missed(fetch)
        and says_enough_for_reply(fetch.query, write)
        and not (old self).distrusts(fetch.query, write) {
      @knows_what_was_missed(fetch)
    }
  }

  // Nobody can tell whether the write or the list is wrong, so neither is believed.
  unfilled = Facts(write)
  looks = @results.map((query, answer) => look_at(query, answer, unfilled))
  if any_list_contradicts(@results, looks, write) {
    proof contradiction_needs_an_error(self, write)
    return @discard_where(query => could_change_if_wrong(query, write))
  }

  // Searching every list takes several times as long as the rest, so it's only done if it can help.
  flight_needs = @flights.map((fetch, _) => need_of(fetch.query, unfilled))
  needs_facts = flight_needs.has(:old_values) or looks.any(look => look.need == :old_values)
  facts = if needs_facts { unfilled.filled_in(@results) } else { unfilled }
  proof filling_says_no_less(write, facts.fullest())
  prove every query: Query, before: Table, after: Table {
    if (old self).fills_truly(query, write, before) and is_step(query, write, before, after) {
      facts.are_step(query, before, after)
    }
  }

  prove every query: Query, by_hand: Write, before: Table, after: Table {
    if (old self).survives_by_hand(query, write, by_hand, before, after) {
      not could_change_if_true(query, facts.summed())
        or (@get(query) is some(answer) and not is_lost(answer, query, facts))
    }
  } by {
    if could_change_if_true(query, facts.summed()) {
      prove facts.are_step(query, before, after)
      hand_knows_no_more(self, query, facts, by_hand)
    }
  }

  add_to_flights(edit @flights, flight_needs, facts)
  notices = apply_to_results(edit @results, looks, facts)
  remove_discarded(edit @results, notices)
  notices
}

// What a write needs for one result, and where that lists its record, if the write reaches it. A
// long list is slow to search, so one search serves both to check the write and to patch the list.
type Look { need: Need, place: Size? }

fn look_at(query: Query, answer: Answer, facts: Facts) -> Look {
  need = need_of(query, facts)
  Look {
    need,
    place: if need == :unreached { none } else { answer.place_of(facts.given.after.id) },
  }
}

fn any_list_contradicts(results: Map<Query, Answer>, looks: [Look], write: Write) -> Bool {
  proved require are_looks_at(looks, results, write)
  claim result == any list: Query { contradicts(list, results.get(list), write) }

  for at, look in looks {
    if look.need == :unreached { continue }
    if is_at_odds(results.key_at(at), results.value_at(at), look.place, write) { return true }
  }

  false
}

fn add_to_flights(edit flights: Map<Fetch, Flight>, needs: [Need], facts: Facts) {
  proved require needs.size == flights.size
  proved require every at in 0..needs.size {
    needs[at] == need_of(flights.key_at(at).query, Facts(facts.given))
  }

  claim every fetch: Fetch {
    has_taken_in(fetch.query, facts, (old flights).get(fetch), flights.get(fetch))
  }

  var at = 0
  for fetch, edit flight in flights {
    invariant every each: Fetch {
      if _rest.has(each) {
        identical(flights.get(each), (old flights).get(each))
      } else {
        has_taken_in(each.query, facts, (old flights).get(each), flights.get(each))
      }
    }

    if needs[at] is :nothing | :old_values { flight.missed.add(fetch.query, facts) }
    at += 1
  }
}

fn apply_to_results(edit results: Map<Query, Answer>, looks: [Look], facts: Facts) -> List<Notice> {
  proved require are_looks_at(looks, results, facts.given)
  claim every query: Query {
    has_followed(
      query,
      facts,
      (old results).get(query),
      results.get(query),
      outcome_in(result, query),
    )
  }

  claim every notice in result {
    notice.outcome == outcome_in(result, notice.query) and notice.outcome != :kept
  }

  var notices = List<Notice>(), at = 0
  for query, edit answer in results {
    invariant every notice in notices {
      notice.outcome == outcome_in(notices, notice.query) and notice.outcome != :kept
    }

    invariant every each: Query {
      if _rest.has(each) {
        identical(results.get(each), (old results).get(each)) and outcome_in(notices, each) == :kept
      } else {
        has_followed(
          each,
          facts,
          (old results).get(each),
          results.get(each),
          outcome_in(notices, each),
        )
      }
    }

    outcome = follow(edit answer, query, looks[at], facts)
    if outcome != :kept { notices.push(Notice { query, outcome }) }
    at += 1
  }

  notices
}

fn follow(edit answer: Answer, query: Query, look: Look, facts: Facts) -> Outcome {
  spec write = facts.given
  proved require is_look_at(look, query, answer, write)
  claim has_followed(query, facts, old answer, answer, result) by {
    prove every before: Table, after: Table {
      if is_answer(query, before, old answer) and facts.are_step(query, before, after) {
        if result == :discarded {
          not says_enough(query, old answer, facts.fullest(), after.get(write.after.id))
        } else {
          is_answer(query, after, answer)
        }
      }
    } by {
      if change_for(query, facts) is none {
        meaning.answers_carry_over(query, before, after, answer)
      }
    }
  }

  if look.need is :unreached | :outside { return :kept }
  change = change_for(query, facts) else return :kept
  outcome = answer.apply_at(look.place, query, change)
  prove every other: Write, before: Table, after: Table {
    if is_answer(query, before, old answer)
        and facts.are_step(query, before, after)
        and is_step(query, other, before, after)
        and knows_as_much(query, facts.fullest(), Facts(other).summed())
        and survives_unfilled(old answer, query, other) {
      outcome != :discarded
    }
  } by {
    change_narrows(query, facts, other)
    prove change.leads(query, before, after)
    prove (old answer).survives_less(query, change, change_for(query, Facts(other)), before, after)
  }

  outcome
}

fn remove_discarded(edit results: Map<Query, Answer>, notices: [Notice]) {
  claim every query: Query {
    identical(
      results.get(query),
      if outcome_in(notices, query) == :discarded { none } else { (old results).get(query) },
    )
  }

  for notice in notices {
    if notice.outcome == :discarded { results.swap_remove(notice.query) }
  }
}
