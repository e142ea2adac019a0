// Runs an app against the plain database, with writes and several fetches interleaved at random.

import random { Rng }
import stale { Answer, Cache, Fetch, FetchEnded, Notice, Outcome, PendingWrite }
import ./server {
  Database, Event, Palette, Question, random_event, random_palette, random_questions, random_table,
  table_names,
}

data Request {
  question: Question,
  fetch: Fetch,
  // The server answers at some moment between the fetch's start and its finish.
  reply: Answer? = none,
  // The reply as it's sent, which may have more fields.
  padded_reply: Answer? = none,
  missed_only_outside: Bool = true,
  missed_only_full_writes: Bool = true,
  missed_bulk_write: Bool = false,
  // The unfinished writes that its reply is held for. It's empty until the reply arrives.
  awaited: List<PendingWrite> = [],
}

// Whether the reply may end this way, given the writes that were reported since its fetch started.
fn Request.allows(self, outcome: Outcome) -> Bool {
  if @missed_bulk_write { return outcome == :discarded }
  if @missed_only_outside { return outcome == :kept }
  is_whole_list = not @question.is_count and @question.limit is none
  outcome != :discarded or not (is_whole_list and @missed_only_full_writes)
}

// One of the app's own writes. It has an event once the server has made it.
data Sent { table: Int, pending: PendingWrite, event: Event? = none }

type App {
  rng: Rng,
  palette: Palette,
  questions: List<Question>,
  cache: Cache = Cache("new"),
  // The last user's cache starts the same fetches and writes, so only its name tells them apart.
  last_cache: Cache = Cache("old"),
  stray_fetches: List<(Question, Fetch)> = [],
  stray_writes: List<PendingWrite> = [],
  // The rows after the reported writes, and the server's, which may be ahead of those.
  reported: Database = Map(),
  served: Database = Map(),
  sent: List<Sent> = [],
  requests: List<Request> = [],
  ended: List<Fetch> = [],
  // How often each thing happened, to show that the runs reach them all.
  seen: Map<Text, Int> = Map(),
}

fn App.new(seed: u64) -> App {
  var rng = random.new(seed)
  palette = random_palette(edit rng)
  questions = random_questions(edit rng, palette)
  App { rng, palette, questions }
}

fn App.step(edit self) {
  table = random_table(edit @rng)
  match @rng.below(12) {
    0 if @rng.below(20) == 0 => @write_in_bulk(if @rng.below(4) == 0 { none } else { table })
    0..=1 => if @make_write(table) is some(event) { @report(event) }
    2 => {
      @sent.push(Sent { table, pending: @cache.start_write(table_names[table]) })
      @stray_writes.push(@last_cache.start_write(table_names[table]))
    }
    3..=4 => {
      question = @questions[@rng.below(@questions.size)]
      @requests.push(Request { question, fetch: @cache.start_fetch(question.query()) })
      @stray_fetches.push((question, @last_cache.start_fetch(question.query())))
    }
    5..=7 => @advance_write()
    8 if @rng.below(4) == 0 => @finish_again()
    else => @advance_request()
  }

  if @rng.below(4) == 0 { @make_stray_call() }
  for question in @questions {
    if @cache.get(question.query()) is some(answer) { expect answer == question.answer(@reported) }
  }
}

// Writes to one record have to be reported in order, so this gives up on one that's still pending.
fn App.make_write(edit self, table: Int) -> Event? {
  event = random_event(edit @rng, @palette, table, @served)
  if @sent.any(sent => sent.table == table and sent.event?.id == event.id) { return none }
  event.happen(edit @served)
  event
}

fn App.advance_write(edit self) {
  if @sent.is_empty() { return }
  sent = @sent.remove(@rng.below(@sent.size))
  if sent.event is some(event) {
    @report(event)
  } else if @make_write(sent.table) is some(event) {
    @sent.push(Sent { ..sent, event })
    return
  }

  due = @requests.filter(request => request.awaited == [sent.pending])
  @requests.retain(request => request.awaited != [sent.pending])
  for edit request in @requests { request.awaited.retain(write => write != sent.pending) }

  earlier = copy @cache
  notices = @cache.finish_write(sent.pending)
  expect notices.size == due.size and @cache.finish_write(sent.pending) == []
  for question in @questions {
    query = question.query()
    outcomes = notices.filter(notice => notice.query == query).map(notice => notice.outcome)
    replies = due.filter(request => request.question == question)
    expect outcomes.size == replies.size
    expect replies.all(request => outcomes.any(outcome => request.allows(outcome)))
    if outcomes.all(outcome => outcome == :discarded) {
      expect @cache.get(query) == earlier.get(query)
    } else {
      expect @cache.get(query) is not none
    }
  }

  for request in due { @ended.push(request.fetch) }
  for notice in notices { @seen.increment("held reply {notice.outcome}") }
}

fn App.report(edit self, event: Event) {
  earlier = copy @cache
  event.happen(edit @reported)
  notices = @cache.report(event.write())

  var expected = List<Notice>()
  for question in @questions {
    query = question.query()
    answer = earlier.get(query) else continue
    outcome: Outcome = match @cache.get(query) {
      some(now) => if now == answer { :kept } else { :patched }
      none => :discarded
    }

    if outcome != :kept { expected.push(Notice { query, outcome }) }
    if event.is_known_outside(question) { expect outcome == :kept }

    // Only a full page can depend on a record that neither it nor the write describes.
    is_page = answer is :rows(rows) and question.limit == rows.size
    if event.is_told_in_full and not is_page { expect outcome != :discarded }
    kind = if question.is_count { "count" } else if is_page { "page" } else { "list" }
    @seen.increment("{kind} {outcome}")
    if not event.summed().is_empty() { @seen.increment("{outcome} with a sum") }
  }

  expect notices.size == expected.size and expected.all(notice => notices.has(notice))
  for edit request in @requests {
    if event.is_known_outside(request.question) { continue }
    request.missed_only_outside = false
    if not event.is_told_in_full { request.missed_only_full_writes = false }
  }
}

// Changes one table, or else both, without describing how.
fn App.write_in_bulk(edit self, only: Int?) {
  for _ in 0..3 {
    if @make_write(only else @rng.below(2)) is some(event) { event.happen(edit @reported) }
  }

  earlier = copy @cache
  notices = if only is some(table) {
    @cache.discard_table(table_names[table])
  } else {
    @cache.discard_all()
  }

  var expected = List<Notice>()
  for question in @questions {
    query = question.query()
    is_hit = only is none or only == question.table
    expect @cache.get(query) == if is_hit { none } else { earlier.get(query) }
    if is_hit and earlier.get(query) is not none {
      expected.push(Notice { query, outcome: :discarded })
    }
  }

  expect notices.size == expected.size and expected.all(notice => notices.has(notice))
  for edit request in @requests {
    if only is none or only == request.question.table { request.missed_bulk_write = true }
  }
}

// A second reply to a fetch is refused, whether the first is still held or the fetch has ended.
fn App.finish_again(edit self) {
  held = @requests.filter(request => not request.awaited.is_empty()).map(request => request.fetch)
  for fetch in held + @ended.last_items(2) {
    expect @cache.finish_fetch(fetch, :rows([])) fails FetchEnded {}
  }
}

// The model takes no note of these calls, so if one changes the cache, a later step disagrees.
fn App.make_stray_call(edit self) {
  if @rng.below(3) == 0 {
    write = @rng.choice(@stray_writes.last_items(3)) else return
    expect @cache.finish_write(write) == []
    return
  }

  (question, fetch) = @rng.choice(@stray_fetches.last_items(3)) else return
  if @rng.below(2) == 0 {
    @cache.cancel_fetch(fetch)
  } else {
    expect @cache.finish_fetch(fetch, question.answer(Map())) fails FetchEnded {}
  }
}

fn App.advance_request(edit self) {
  if @requests.is_empty() { return }
  request = @requests.remove(@rng.below(@requests.size))
  if @rng.below(20) == 0 {
    @cache.cancel_fetch(request.fetch)
    @cache.forget(request.question.query())
    @ended.push(request.fetch)
  } else if not request.awaited.is_empty() {
    @requests.push(request)
  } else if request.reply is some(reply) {
    @deliver(request, reply)
  } else {
    extra = [1, 2, 3].filter(_ => @rng.below(4) == 0)
    @requests.push(Request {
      ..request,
      reply: request.question.answer(@served),
      padded_reply: request.question.answer(@served, extra),
    })
  }
}

fn App.deliver(edit self, request: Request, reply: Answer) {
  query = request.question.query()
  earlier = copy @cache
  awaited = @sent.filter(sent => sent.table == request.question.table).map(sent => sent.pending)
  arrival = @cache.finish_fetch(request.fetch, request.padded_reply else reply)
  expect (arrival == :held) == not awaited.is_empty()
  match arrival {
    :kept => expect request.allows(:kept) and @cache.get(query) == reply
    :patched =>
      expect request.allows(:patched) and @cache.get(query) is some(answer) and answer != reply
    :discarded => expect request.allows(:discarded) and @cache.get(query) == earlier.get(query)
    :held => expect @cache.get(query) == earlier.get(query)
  }

  if arrival == :held {
    @requests.push(Request { ..request, awaited })
  } else {
    @ended.push(request.fetch)
  }

  @seen.increment("reply {arrival}")
}

test "whatever is fresh is what the database returns" (seed: u64) {
  var app = App(seed)
  for _ in 0..100 { app.step() }
}

test "a long run reaches every outcome many times" {
  var seen = Map<Text, Int>()
  for seed in 0..2000 {
    var app = App(u64(seed))
    for _ in 0..200 { app.step() }
    for name, times in app.seen { seen.get_or_insert(name, 0) += times }
  }

  expect seen.size == 19 and seen.all((_, times) => times >= 200)
}

// Each reply and each write is true of one of two databases that have nothing to do with each
// other.
test "lists and writes that disagree never crash, and each change has a notice" (seed: u64) {
  var app = App(seed)
  var databases: List<Database> = [Map(), Map()]
  var fetches = List<(Question, Fetch)>()
  for _ in 0..100 {
    question = app.questions[app.rng.below(app.questions.size)]
    fetches.push((question, app.cache.start_fetch(question.query())))
    edit database = databases[app.rng.below(2)]
    if fetches.size > 3 {
      (asked, fetch) = fetches.remove(app.rng.below(fetches.size))
      _ = app.cache.finish_fetch(fetch, asked.answer(database))
    }

    event = random_event(edit app.rng, app.palette, question.table, database)
    event.happen(edit database)
    earlier = copy app.cache
    notices = app.cache.report(event.write())
    for query in app.questions.map(each => each.query()) {
      expect notices.count(notice => notice.query == query)
        == Int(app.cache.get(query) != earlier.get(query))
    }
  }
}
