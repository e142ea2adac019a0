// The remembered results, and the fetches that are under way.

part cache_terms, proofs/holding, proofs/reporting

import ./answer { Answer, Outcome }
import ./change {
  Need, change_for, change_narrows, gives_old_values, knows_as_much, may_affect, need_of,
}
import ./contradiction { is_at_odds, reaches }
import ./facts { Facts, are_right_lists, facts_about, filled, is_filled_step }
import ./meaning {
  Table, adds_to, contradicts, could_change, gives_value, is_answer, is_known_outside, is_step,
  row_for, says_enough, says_enough_for_reply, says_sum,
}
import ./missed { Missed }
import ./pending { Pending, PendingWrite }
import ./query { Query }
import ./reply { BadReply, accept }
import ./value { Value }
import ./write { Write }

// It only holds fresh results. One that goes stale is dropped, so it can't be read by mistake.
pub type Cache {
  // It's shared with what the cache hands out, so that a long name isn't copied for each request.
  internal readonly name: Frozen<Text>,
  results: Map<Query, Answer> = Map(),
  flights: Map<Fetch, Flight> = Map(),
  pending: Pending,
  internal readonly next_ticket: Int = 0,
}
  claim @pending.cache_name == @name
  claim every fetch: Fetch {
    if @flights.has(fetch) { fetch.cache_name == @name and fetch.ticket < @next_ticket }
  }

  claim every write: PendingWrite {
    if @pending.has(write) { write.ticket < @next_ticket }
  }

  claim every fetch: Fetch {
    if @flights.get(fetch)?.held is some(held) { held.came_at <= @next_ticket }
  }

  // A reply is only held while a write that it waits for is unfinished.
  claim every fetch: Fetch {
    if @flights.get(fetch) is some(flight) { not flight.is_due(fetch, @pending) }
  }

  // It keeps its name for good.
  claim every pub method { @name == old @name }

  // No other call starts or finishes a write.
  claim every pub method except [start_write, finish_write] { identical(@pending, old @pending) }

  // No other call starts or ends a fetch, or touches a held reply.
  claim every pub method except [start_fetch, finish_fetch, cancel_fetch, finish_write] {
    every fetch: Fetch {
      @is_under_way(fetch) == (old self).is_under_way(fetch)
        and identical(@flights.get(fetch)?.held, (old @flights).get(fetch)?.held)
    }
  }

  // A fetch that's spoiled stays so until it ends.
  claim every pub method {
    every fetch: Fetch {
      if (old self).is_spoiled(fetch) and @is_under_way(fetch) { @is_spoiled(fetch) }
    }
  }

  // Only a reply or a write puts anything new in a result.
  claim every pub method except [finish_fetch, finish_write, report] {
    every query: Query {
      @get(query) is none or identical(@get(query), (old self).get(query))
    }
  }

  // Starting a fetch or a write, or canceling a fetch, never costs a refetch.
  claim every pub method except [
    finish_fetch,
    finish_write,
    report,
    forget,
    discard_table,
    discard_all,
  ] { identical(@results, old @results) }

// Stands for one request to the server. Every cache numbers its tickets from 0, so this holds the
// name of the one that made it. It holds the query too, so that even in a cache with the same name,
// a reply can't become some other query's result.
pub type Fetch { internal cache_name: Frozen<Text>, internal ticket: Int, internal query: Query }

Fetch is Equal

type Flight { missed: Missed, held: Held? = none }

// A reply that has come, and may show writes that haven't been reported. If it were remembered now,
// they would be applied to it a second time when they are. It waits for the writes to its table
// whose tickets are below `came_at`.
type Held { answer: Answer, came_at: Int }

// Whether a reply is held, and all the writes that it waits for have finished.
fn Flight.is_due(self, fetch: Fetch, pending: Pending) -> Bool {
  @held is some(held) and not pending.has_before(fetch.query.table, held.came_at)
}

// What became of a reply. One that's :held is settled by a later `finish_write`.
pub type Arrival = kept | patched | discarded | held

// Says what became of one query's result.
pub data Notice { query: Query, outcome: Outcome }

// The fetch isn't under way in this cache.
pub data FetchEnded {}

FetchEnded is Shown {
  fn text(self) -> Text {
    "the fetch was already finished or canceled, or is another cache's"
  }
}

// Give it a name that this run of the app hasn't used, such as a count of sign-ins.
pub fn Cache.new(name: Str) -> Cache {
  claim result.name.value == name

  frozen: Frozen<Text> = Frozen.of(name)
  Cache { name: frozen, pending: Pending(frozen) }
}

// Returns the query's result if it's fresh, or none if it has to be fetched.
pub fn Cache.get(self, query: Query) -> read Answer? { @results.get(query) }

// Drops a result that the app no longer needs.
pub fn Cache.forget(edit self, query: Query) {
  claim every each: Query {
    identical(@get(each), if each == query { none } else { (old self).get(each) })
  }

  @results.swap_remove(query)
}

// Call this before sending the request, so that no write slips by in between. End every fetch with
// `finish_fetch` or `cancel_fetch`, since it collects writes until then.
pub fn Cache.start_fetch(edit self, take query: Query) -> Fetch {
  claim result.query == old query and not (old @flights).has(result) and @has_missed_nothing(result)
  claim every table: Table { @is_ready(result, table, table) }
  claim @held_reply(result) is none and @keeps_fetches(old self, result)

  fetch = Fetch { cache_name: @name, ticket: @next_ticket, query }
  @next_ticket += 1
  @flights[fetch] = Flight { missed: Missed() }
  fetch
}

// Checks a reply against the writes that it may have missed, and remembers it if it's :kept or
// :patched. A reply that's refused ends the fetch too.
pub fn Cache.finish_fetch(edit self, fetch: Fetch, reply: Answer) -> Arrival
    fails BadReply | FetchEnded {
  spec query = fetch.query
  spec is_expected = (old self).is_under_way(fetch) and (old self).held_reply(fetch) is none

  claim every seen: Table, now: Table {
    if is_expected and (old self).is_ready(fetch, seen, now) and is_answer(query, seen, reply) {
      succeeds
        and (if (old self).knows_what_was_missed(fetch) { result != :discarded })
        and (if (old self).is_right(query, now) { @is_right(query, now) })
        and if result is :kept | :patched { @get(query) is not none and @is_right(query, now) }
    }
  }

  // An app can show a :kept reply as it came, since the result is what the server read.
  claim every seen: Table {
    if succeeds and result == :kept and is_answer(query, seen, reply) { @is_right(query, seen) }
  }

  // A reply waits for exactly the writes to its table that are unfinished, and is held if there are
  // any. Until then it changes no result.
  claim if succeeds {
    every write: PendingWrite {
      @waits_for(fetch, write) == ((old self).is_pending(write) and write.table == query.table)
    }
  }

  claim if succeeds {
    (result == :held) == @is_under_way(fetch)
      and (result == :held) == (@held_reply(fetch) is not none)
  }

  claim if succeeds and result is :kept | :patched { @get(query) is not none }
  claim if fails or result is :held | :discarded { identical(@get(query), (old self).get(query)) }
  claim if succeeds and @held_reply(fetch) is some(held) {
    identical(@flights[fetch].missed, (old @flights)[fetch].missed) and every seen: Table {
      if is_answer(query, seen, reply) { is_answer(query, seen, held) }
    }
  }

  claim if succeeds and (old self).has_missed_nothing(fetch) { result is :kept | :held }
  claim if succeeds and (old self).is_spoiled(fetch) { result is :discarded | :held }

  // A reply only ever becomes the result of the query that it was fetched for.
  claim every other: Query {
    other == query or identical(@get(other), (old self).get(other))
  }

  claim @keeps_fetches(old self, fetch)

  // A fetch that isn't under way here, or already has its reply, changes nothing.
  claim if not is_expected { fails FetchEnded and identical(self, old self) }

  if @flights.get(fetch)?.held is not none { fail FetchEnded {} }
  flight = @flights.swap_remove(fetch) else fail FetchEnded {}
  answer = accept(fetch.query, reply)
  if @pending.has_before(fetch.query.table, @next_ticket) {
    @flights[fetch] = Flight { ..flight, held: Held { answer, came_at: @next_ticket } }
    return :held
  }

  match settle(edit @results, fetch.query, flight.missed, answer) {
    :kept => :kept
    :patched => :patched
    :discarded => :discarded
  }
}

fn settle(
  edit results: Map<Query, Answer>,
  query: Query,
  missed: Missed,
  take reply: Answer,
) -> Outcome {
  claim if missed.is_empty() { result == :kept }
  claim if missed.has_gap { result == :discarded }
  claim if result != :discarded { results.has(query) }
  claim if result == :kept { identical(results.get(query), some(old reply)) }
  claim every other: Query {
    (other == query and result != :discarded)
      or identical(results.get(other), (old results).get(other))
  }

  claim every seen: Table, now: Table {
    if missed.leads(query, seen, now) and is_answer(query, seen, old reply) {
      if result == :discarded {
        not missed.is_known(query)
      } else {
        results.get(query) is some(fresh) and is_answer(query, now, fresh)
      }
    }
  }

  var answer = reply
  outcome = missed.catch_up(query, edit answer)
  if outcome != :discarded { results[query] = answer }
  outcome
}

// Ends a fetch that will get no reply. It does nothing if the fetch has already ended, or is
// another cache's.
pub fn Cache.cancel_fetch(edit self, fetch: Fetch) {
  claim not @is_under_way(fetch) and @keeps_fetches(old self, fetch)
  claim if not (old self).is_under_way(fetch) { identical(self, old self) }

  @flights.swap_remove(fetch)
}

// Takes account of a write that the server has made, and returns a notice for each remembered
// result that it patched or discarded. Report each write once, and those to one record in the order
// that the server made them. Old values that it leaves out are filled in from the fresh lists. If
// one of those contradicts it, every result and reply that it could change is discarded.
pub fn Cache.report(edit self, write: Write) -> ignorable List<Notice> {
  // Whatever really happened, a result that's still fresh is still right, if the lists were too.
  claim every query: Query, before: Table, after: Table {
    if (old self).is_right(query, before)
        and (old self).fills_truly(query, write, before)
        and is_step(query, write, before, after) {
      @is_right(query, after)
    }
  }

  // So if all of a table's results were right, they all still are.
  claim every query: Query, before: Table, after: Table {
    if (old self).is_all_right(query.table, before) and is_step(query, write, before, after) {
      @is_all_right(query.table, after)
    }
  }

  // A write that a fresh list contradicts discards all that it could change, and nothing else.
  claim every query: Query {
    if (old self).is_contradicted(write) {
      if could_change(query, write) {
        @has_discarded(query, old self, result)
      } else {
        @has_spared(query, old self, result)
      }
    }
  }

  // A write that's known to be outside a query leaves its result as it was.
  claim every query: Query {
    if is_known_outside(query, write) and not (old self).distrusts(query, write) {
      identical(@get(query), (old self).get(query))
    }
  }

  // If the write says enough, the result is still fresh, so it has been patched if it had to be.
  claim every query: Query, before: Table, after: Table {
    if (old self).get(query) is some(answer)
        and is_answer(query, before, answer)
        and (old self).fills_truly(query, write, before)
        and is_step(query, write, before, after)
        and says_enough(query, answer, write, after.get(write.after.id)) {
      @get(query) is not none
    }
  }

  // It's also still fresh if it would have been with nothing filled in, whether the app gave the
  // write as it did, or with any of the old values that the lists show, or sums for its amounts.
  claim every query: Query, by_hand: Write, before: Table, after: Table {
    if (old self).survives_by_hand(query, write, by_hand, before, after) { @get(query) is not none }
  }

  // No result changes without a notice.
  claim every query: Query {
    identical(@get(query), (old self).get(query)) or result.has(Notice {
      query,
      outcome: if @get(query) is none { :discarded } else { :patched },
    })
  }

  // Nor is there a notice of a result that wasn't there, or with the wrong outcome.
  claim every notice in result {
    (old self).get(notice.query) is not none
      and notice.outcome == if @get(notice.query) is none { :discarded } else { :patched }
  }

  claim every fetch: Fetch, seen: Table, before: Table, after: Table {
    if (old self).is_ready(fetch, seen, before)
        and (old self).fills_truly(fetch.query, write, before)
        and is_step(fetch.query, write, before, after) {
      @is_ready(fetch, seen, after) and @is_ready(fetch, after, after)
    }
  }

  claim every fetch: Fetch {
    if (old self).has_missed_nothing(fetch)
        and is_known_outside(fetch.query, write)
        and not (old self).distrusts(fetch.query, write) {
      @has_missed_nothing(fetch)
    }
  }

  claim every fetch: Fetch {
    if (old self).knows_what_was_missed(fetch)
        and says_enough_for_reply(fetch.query, write)
        and not (old self).distrusts(fetch.query, write) {
      @knows_what_was_missed(fetch)
    }
  }

  // Nobody can tell whether the write or the list is wrong, so neither is believed.
  looks = @results.map((query, answer) => look_at(query, answer, write))
  if any_list_contradicts(@results, looks, write) {
    proof contradiction_needs_an_error(self, write)
    return @discard_where(query => reaches(query, write))
  }

  // Searching every list takes several times as long as the rest, so it's only done if it can help.
  flight_needs = @flights.map((fetch, _) => need_of(fetch.query, write))
  needs_facts = flight_needs.has(:old_values) or looks.any(look => look.need == :old_values)
  facts = if needs_facts { facts_about(write, @results) } else { none }
  proof filling_says_no_less(write, filled(write, facts))
  prove every query: Query, before: Table, after: Table {
    if (old self).fills_truly(query, write, before) and is_step(query, write, before, after) {
      is_filled_step(query, write, facts, before, after)
    }
  }

  prove every query: Query, by_hand: Write, before: Table, after: Table {
    if (old self).survives_by_hand(query, write, by_hand, before, after) {
      not may_affect(query, write)
        or (@get(query) is some(answer) and not is_lost(answer, query, write, facts))
    }
  } by {
    if may_affect(query, write) {
      prove is_filled_step(query, write, facts, before, after)
      prove facts is not none or gives_old_values(query, write)
      hand_knows_no_more(self, query, write, facts, by_hand)
    }
  }

  add_to_flights(edit @flights, flight_needs, write, facts)
  notices = apply_to_results(edit @results, looks, write, facts)
  remove_discarded(edit @results, notices)
  notices
}

// What a write needs for one result, and where that lists its record, if the write reaches it. A
// long list is slow to search, so one search serves both to check the write and to patch the list.
type Look { need: Need, place: Size? }

fn look_at(query: Query, answer: Answer, write: Write) -> Look {
  need = need_of(query, write)
  Look { need, place: if need == :unreached { none } else { answer.place_of(write.after.id) } }
}

fn any_list_contradicts(results: Map<Query, Answer>, looks: [Look], write: Write) -> Bool {
  proved require are_looks_at(looks, results, write)
  claim result == any list: Query { contradicts(list, results.get(list), write) }

  for at, look in looks {
    if look.need == :unreached { continue }
    if is_at_odds(results.key_at(at), results.value_at(at), look.place, write) { return true }
  }

  false
}

fn add_to_flights(edit flights: Map<Fetch, Flight>, needs: [Need], write: Write, facts: Facts?) {
  proved require adds_to(filled(write, facts), write), needs.size == flights.size
  proved require every at in 0..needs.size { needs[at] == need_of(flights.key_at(at).query, write) }
  claim every fetch: Fetch {
    has_taken_in(fetch.query, write, facts, (old flights).get(fetch), flights.get(fetch))
  }

  var at = 0
  for fetch, edit flight in flights {
    invariant every each: Fetch {
      if _rest.has(each) {
        identical(flights.get(each), (old flights).get(each))
      } else {
        has_taken_in(each.query, write, facts, (old flights).get(each), flights.get(each))
      }
    }

    if needs[at] is :nothing | :old_values { flight.missed.add(fetch.query, write, facts) }
    at += 1
  }
}

fn apply_to_results(
  edit results: Map<Query, Answer>,
  looks: [Look],
  write: Write,
  facts: Facts?,
) -> List<Notice> {
  proved require adds_to(filled(write, facts), write), are_looks_at(looks, results, write)
  claim every query: Query {
    has_followed(
      query,
      write,
      facts,
      (old results).get(query),
      results.get(query),
      outcome_in(result, query),
    )
  }

  claim every notice in result {
    notice.outcome == outcome_in(result, notice.query) and notice.outcome != :kept
  }

  var notices = List<Notice>(), at = 0
  for query, edit answer in results {
    invariant every notice in notices {
      notice.outcome == outcome_in(notices, notice.query) and notice.outcome != :kept
    }

    invariant every each: Query {
      if _rest.has(each) {
        identical(results.get(each), (old results).get(each)) and outcome_in(notices, each) == :kept
      } else {
        has_followed(
          each,
          write,
          facts,
          (old results).get(each),
          results.get(each),
          outcome_in(notices, each),
        )
      }
    }

    outcome = follow(edit answer, query, looks[at], write, facts)
    if outcome != :kept { notices.push(Notice { query, outcome }) }
    at += 1
  }

  notices
}

fn follow(edit answer: Answer, query: Query, look: Look, write: Write, facts: Facts?) -> Outcome {
  proved require adds_to(filled(write, facts), write), is_look_at(look, query, answer, write)
  claim has_followed(query, write, facts, old answer, answer, result) by {
    prove every before: Table, after: Table {
      if is_answer(query, before, old answer)
          and is_filled_step(query, write, facts, before, after) {
        if result == :discarded {
          not says_enough(query, old answer, filled(write, facts), after.get(write.after.id))
        } else {
          is_answer(query, after, answer)
        }
      }
    } by {
      if change_for(query, write, facts) is none {
        meaning.answers_carry_over(query, before, after, answer)
      }
    }
  }

  if look.need is :unreached | :outside { return :kept }
  change = change_for(query, write, facts) else return :kept
  outcome = answer.apply_at(look.place, query, change)
  prove every other: Write, before: Table, after: Table {
    if is_answer(query, before, old answer)
        and is_filled_step(query, write, facts, before, after)
        and is_step(query, other, before, after)
        and knows_as_much(query, filled(write, facts), other)
        and survives_unfilled(old answer, query, other) {
      outcome != :discarded
    }
  } by {
    change_narrows(query, write, facts, other)
    prove change.leads(query, before, after)
    prove (old answer).survives_less(query, change, change_for(query, other), before, after)
  }

  outcome
}

fn remove_discarded(edit results: Map<Query, Answer>, notices: [Notice]) {
  claim every query: Query {
    identical(
      results.get(query),
      if outcome_in(notices, query) == :discarded { none } else { (old results).get(query) },
    )
  }

  for notice in notices {
    if notice.outcome == :discarded { results.swap_remove(notice.query) }
  }
}

// Call this before sending a write, since a reply can show the write before the app hears that it
// was made. Until `finish_write`, replies about this table are held back.
pub fn Cache.start_write(edit self, table: Str) -> PendingWrite {
  write = PendingWrite { cache_name: @name, ticket: @next_ticket, table }
  @next_ticket += 1
  @pending.add(write)
  write
}

// Call this once the write has been reported, or is known not to have been made. If you can't tell,
// call `discard_table` first. It returns a notice for each reply that no longer has to be held. A
// reply doesn't wait for writes that were started after it came. It ignores another cache's write.
pub fn Cache.finish_write(edit self, write: PendingWrite) -> ignorable List<Notice> {
  claim every other: PendingWrite {
    @is_pending(other) == (other != write and (old self).is_pending(other))
  }

  claim if write.cache_name != @name { result.is_empty() and identical(self, old self) }

  // A reply is let go just when the last write that it waits for finishes.
  claim every fetch: Fetch {
    identical(
      @flights.get(fetch),
      if (old self).waits_only_for(fetch, write) { none } else { (old @flights).get(fetch) },
    )
  }

  // If the replies that it lets go can catch up, a result that's fresh is right.
  claim every query: Query, now: Table {
    if (old self).is_right(query, now) and every fetch: Fetch {
      if fetch.query == query and (old self).waits_only_for(fetch, write) {
        (old self).holds_good_reply(fetch, now)
      }
    } {
      @is_right(query, now)
    }
  }

  // Each of them gets a notice, and is remembered if it missed nothing.
  claim every fetch: Fetch {
    if (old self).waits_only_for(fetch, write) {
      result.any(notice => notice.query == fetch.query)
        and if (old self).has_missed_nothing(fetch) {
          result.has(Notice { query: fetch.query, outcome: :kept })
            and @get(fetch.query) is not none
        }
    }
  }

  // There are just as many notices as replies, even if several are for one query.
  claim result.size == old @flights.size - @flights.size

  // A reply that knows enough of what it missed is remembered too.
  claim every fetch: Fetch, now: Table {
    if (old self).waits_only_for(fetch, write)
        and (old self).holds_good_reply(fetch, now)
        and (old self).knows_what_was_missed(fetch) {
      @get(fetch.query) is not none
    }
  }

  // A spoiled one is never remembered.
  claim every query: Query {
    identical(@get(query), (old self).get(query)) or any fetch: Fetch {
      fetch.query == query
        and (old self).waits_only_for(fetch, write)
        and not (old self).is_spoiled(fetch)
    }
  }

  // No result is dropped, and none changes without a notice.
  claim every query: Query {
    identical(@get(query), (old self).get(query))
      or (@get(query) is not none
        and result.any(notice => notice.query == query and notice.outcome != :discarded))
  }

  if write.cache_name != @name { return [] }
  @pending.remove(write)
  due = @flights.filter_map((fetch, flight) => if flight.is_due(fetch, @pending) {
    fetch
  } else {
    none
  })

  settle_held(edit @results, edit @flights, due)
}

fn settle_held(
  edit results: Map<Query, Answer>,
  edit flights: Map<Fetch, Flight>,
  due: [Fetch],
) -> List<Notice> {
  claim every fetch: Fetch {
    identical(flights.get(fetch), if due.has(fetch) { none } else { (old flights).get(fetch) })
  }

  claim have_settled(due, old flights, old results, results, result)
  claim result.size == old flights.size - flights.size

  var notices = List<Notice>()
  for at, fetch in due {
    invariant every each: Fetch {
      identical(flights.get(each), if due[..at].has(each) { none } else { (old flights).get(each) })
    }

    invariant have_settled(due[..at], old flights, old results, results, notices)
    invariant notices.size == old flights.size - flights.size

    Flight { missed, held } = flights.swap_remove(fetch) else panic("the fetch was just read")
    Held { answer, .. } = take held else panic("only a held reply is due")
    outcome = settle(edit results, fetch.query, missed, answer)
    notices.push(Notice { query: fetch.query, outcome })
  }

  notices
}

// Takes account of writes that can't be described one by one, such as a bulk update, or an insert
// whose id isn't known. It discards the table's results, and the replies to its fetches under way.
pub fn Cache.discard_table(edit self, table: Str) -> ignorable List<Notice> {
  claim every query: Query {
    if query.table == table {
      @has_discarded(query, old self, result)
    } else {
      @has_spared(query, old self, result)
    }
  }

  @discard_where(query => query.table == table)
}

// Does the same for every table, as after a lost connection or a change of user.
pub fn Cache.discard_all(edit self) -> ignorable List<Notice> {
  claim every query: Query { @has_discarded(query, old self, result) }

  @discard_where(_ => true)
}

fn Cache.discard_where(edit self, is_stale: fn(Query) -> Bool) -> List<Notice> {
  claim every query: Query {
    if is_stale(query) {
      @has_discarded(query, old self, result)
    } else {
      @has_spared(query, old self, result)
    }
  }

  claim every notice in result { notice.outcome == :discarded }

  for fetch, edit flight in @flights {
    invariant every each: Fetch {
      if is_stale(each.query) and not _rest.has(each) {
        has_been_spoiled((old @flights).get(each), @flights.get(each))
      } else {
        identical(@flights.get(each), (old @flights).get(each))
      }
    }

    if is_stale(fetch.query) { flight.missed.add_gap() }
  }

  stale = @results.keys().filter(is_stale)
  @results.retain((query, _) => not is_stale(query))
  stale.map(query => Notice { query, outcome: :discarded })
}
