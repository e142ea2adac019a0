// The terms in which the steps of `Cache.report` say what they do.

part of cache

import ../record { Record }

spec fn outcome_in(notices: [Notice], query: Query) -> Outcome {
  if notices.has(Notice { query, outcome: :discarded }) { return :discarded }
  if notices.has(Notice { query, outcome: :patched }) { :patched } else { :kept }
}

spec fn is_look_at(look: Look, query: Query, answer: Answer, write: Write) -> Bool {
  look.need == need_of(query, Facts(write))
    and if look.need != :unreached { look.place == answer.place_of(write.after.id) }
}

spec fn are_looks_at(looks: [Look], results: Map<Query, Answer>, write: Write) -> Bool {
  looks.size == results.size and every at in 0..looks.size {
    is_look_at(looks[at], results.key_at(at), results.value_at(at), write)
  }
}

// Whether a remembered result, if there was one, has been brought up to date with a write.
spec fn has_followed(
  query: Query,
  facts: Facts,
  earlier: Answer?,
  later: Answer?,
  outcome: Outcome,
) -> Bool {
  first = earlier else return later is none and outcome == :kept
  second = later else return false
  (outcome == :patched or identical(first, second))
    and (if is_known_outside(query, facts.given)
        or not could_change_if_true(query, facts.summed()) {
          outcome == :kept
        })
    and (if outcome == :discarded { is_lost(first, query, facts) })
    and every before: Table, after: Table {
      if is_answer(query, before, first) and facts.are_step(query, before, after) {
        if outcome == :discarded {
          not says_enough(query, first, facts.fullest(), after.get(facts.given.after.id))
        } else {
          is_answer(query, after, second)
        }
      }
    }
}

// Whether no true write that says as much or less would leave the answer fresh, taken as it is.
spec fn is_lost(answer: Answer, query: Query, facts: Facts) -> Bool {
  opaque
  every other: Write, before: Table, after: Table {
    if is_answer(query, before, answer)
        and facts.are_step(query, before, after)
        and is_step(query, other, before, after)
        and knows_as_much(query, facts.fullest(), Facts(other).summed()) {
      not survives_unfilled(answer, query, other)
    }
  }
}

// Whether a fetch, if it's under way, has added a write to those that it missed.
spec fn has_taken_in(query: Query, facts: Facts, earlier: Flight?, later: Flight?) -> Bool {
  first = earlier else return later is none
  second = later else return false
  identical(second.held, first.held)
    and second.missed.is_spoiled == first.missed.is_spoiled
    and (if first.missed.is_known(query) and says_enough_for_reply(query, facts.fullest()) {
      second.missed.is_known(query)
    })
    and (if is_known_outside(query, facts.given)
        or not could_change_if_true(query, facts.summed()) {
          identical(first, second)
        })
    and every seen: Table, before: Table, after: Table {
      if first.missed.leads(query, seen, before) and facts.are_step(query, before, after) {
        second.missed.leads(query, seen, after)
      }
    }
}

// No list that's right contradicts a write that's true. So a contradicted write can only be a true
// account for another table, whose results it leaves right.
proof fn contradiction_needs_an_error(cache: Cache, write: Write) {
  require cache.is_contradicted(write)
  claim every query: Query, before: Table, after: Table {
    if cache.fills_truly(query, write, before) and is_step(query, write, before, after) {
      query.table != write.table
    }
  }

  claim every query: Query, before: Table, after: Table {
    if query.table != write.table
        and is_step(query, write, before, after)
        and cache.is_right(query, before) {
      cache.is_right(query, after)
    }
  } by {
    if cache.get(query) is some(answer) { meaning.answers_carry_over(query, before, after, answer) }
  }
}

proof fn filling_says_no_less(write: Write, fuller: Write) {
  require works_out(fuller, write)
  claim every query: Query, answer: Answer, now: Record? {
    if says_enough(query, answer, write, now) { says_enough(query, answer, fuller, now) }
  }

  claim every query: Query {
    if says_enough_for_reply(query, write) { says_enough_for_reply(query, fuller) }
  }
}

// Nothing that the app could read from the lists is missing from a write that was filled in.
proof fn hand_knows_no_more(cache: Cache, query: Query, facts: Facts, by_hand: Write) {
  require cache.could_fill(facts.given, by_hand)
  require (facts.given.existed == true and gives_old_values(query, facts.given))
    or every list: Query {
      if list.table == facts.given.table { has_values_of(facts.fullest(), list, cache.get(list)) }
    }

  claim knows_as_much(query, facts.fullest(), Facts(by_hand).summed())
}
