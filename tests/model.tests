// Runs an app against the plain database, with writes and several fetches interleaved at random.

import random { Rng }
import stale { Answer, Cache, Fetch, Notice, Outcome }
import ./server { Event, Question, Table, random_event, random_question }

data Request {
  question: Question,
  fetch: Fetch,
  // The server answers at some moment between the fetch's start and its finish.
  reply: Answer? = none,
  missed_only_outside: Bool = true,
}

type App {
  rng: Rng,
  questions: List<Question>,
  cache: Cache = Cache(),
  table: Table = Map(),
  requests: List<Request> = [],
  // How often each thing happened, to show that the runs reach them all.
  seen: Map<Text, Int> = Map(),
}

fn App.new(seed: u64) -> App {
  var rng = random.new(seed), questions = List<Question>()
  for _ in 0..5 {
    question = random_question(edit rng)
    if questions.all(other => other.query() != question.query()) { questions.push(question) }
  }

  App { rng, questions }
}

fn App.step(edit self) {
  match @rng.below(10) {
    0 if @rng.below(20) == 0 => @write_in_bulk()
    0..=2 => @report(random_event(edit @rng, @table))
    3..=4 => {
      question = @questions[@rng.below(@questions.size)]
      @requests.push(Request { question, fetch: @cache.start_fetch(question.query()) })
    }
    else => @advance_request()
  }

  for question in @questions {
    if @cache.get(question.query()) is some(answer) { expect answer == question.answer(@table) }
  }
}

fn App.report(edit self, event: Event) {
  earlier = copy @cache
  event.happen(edit @table)
  notices = @cache.report(event.write)

  var expected = List<Notice>()
  for question in @questions {
    query = question.query()
    answer = earlier.get(query) else continue
    outcome: Outcome = match @cache.get(query) {
      some(now) => if now == answer { :kept } else { :patched }
      none => :discarded
    }

    if outcome != :kept { expected.push(Notice { query, outcome }) }
    if event.is_known_outside(question) { expect outcome == :kept }

    // Only a full page can depend on a record that neither it nor the write describes.
    is_page = answer is :rows(rows) and question.limit == rows.size
    if event.is_told_in_full and not is_page { expect outcome != :discarded }
    kind = if question.is_count { "count" } else if is_page { "page" } else { "list" }
    @seen.increment("{kind} {outcome}")
  }

  expect notices.size == expected.size and expected.all(notice => notices.has(notice))
  for edit request in @requests {
    if not event.is_known_outside(request.question) { request.missed_only_outside = false }
  }
}

fn App.write_in_bulk(edit self) {
  for _ in 0..3 { random_event(edit @rng, @table).happen(edit @table) }
  remembered = @questions.count(question => @cache.get(question.query()) is not none)
  expect @cache.discard_table("things").size == remembered
  for edit request in @requests { request.missed_only_outside = false }
}

fn App.advance_request(edit self) {
  if @requests.is_empty() { return }
  request = @requests.remove(@rng.below(@requests.size))
  query = request.question.query()
  if @rng.below(20) == 0 {
    @cache.cancel_fetch(request.fetch)
    @cache.forget(query)
  } else if request.reply is some(reply) {
    outcome = @cache.finish_fetch(request.fetch, reply)
    if request.missed_only_outside { expect outcome == :kept }
    if outcome == :kept { expect @cache.get(query) == reply }
    if outcome == :patched { expect @cache.get(query) is some(answer) and answer != reply }
    @seen.increment("reply {outcome}")
  } else {
    @requests.push(Request { ..request, reply: request.question.answer(@table) })
  }
}

test "whatever is fresh is what the database returns" (seed: u64) {
  var app = App(seed)
  for _ in 0..100 { app.step() }
}

test "a long run reaches every outcome many times" {
  var seen = Map<Text, Int>()
  for seed in 0..500 {
    var app = App(u64(seed))
    for _ in 0..200 { app.step() }
    for name, times in app.seen { seen.get_or_insert(name, 0) += times }
  }

  expect seen.size == 12 and seen.all((_, times) => times >= 200)
}
