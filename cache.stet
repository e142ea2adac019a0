// The remembered results, and the fetches that are under way.

import ./answer { Answer, Outcome }
import ./change { change_for }
import ./missed { Missed }
import ./query { Query }
import ./reply { BadReply, accept }
import ./write { Write }

// It only holds fresh results. One that goes stale is dropped, so it can't be read by mistake.
pub type Cache {
  results: Map<Query, Answer> = Map(),
  flights: Map<Fetch, Flight> = Map(),
  // The table of each write that has been sent and not yet finished.
  pending: Map<PendingWrite, Text> = Map(),
  next_ticket: Int = 0,
}

// Stands for one request to the server. Use it only with the cache that it came from.
pub type Fetch { ticket: Int }

Fetch is Equal

// Stands for a write that the server may have made, but that hasn't been reported yet.
pub type PendingWrite { ticket: Int }

PendingWrite is Equal

type Flight { query: Query, missed: Missed, held: Held? = none }

// A reply that has come, and may show writes that haven't been reported. If it were remembered now,
// they would be applied to it a second time when they are.
type Held { answer: Answer, awaited: List<PendingWrite> }

// What became of a reply. One that's :held is settled by a later `finish_write`.
pub type Arrival = kept | patched | discarded | held

// Says what became of one query's result.
pub data Notice { query: Query, outcome: Outcome }

// The fetch was already finished or canceled.
pub data FetchEnded {}

FetchEnded is Shown {
  fn text(self) -> Text { "the fetch was already finished or canceled" }
}

pub fn Cache.new() -> Cache { Cache {} }

// Returns the query's result if it's fresh, or none if it has to be fetched.
pub fn Cache.get(self, query: Query) -> read Answer? { @results.get(query) }

// Drops a result that the app no longer needs.
pub fn Cache.forget(edit self, query: Query) { @results.swap_remove(query) }

// Call this before sending the request, so that no write slips by in between. End every fetch with
// `finish_fetch` or `cancel_fetch`, since it collects writes until then.
pub fn Cache.start_fetch(edit self, take query: Query) -> Fetch {
  fetch = Fetch { ticket: @next_ticket }
  @next_ticket += 1
  @flights[fetch] = Flight { query, missed: Missed() }
  fetch
}

// Checks a reply against the writes that it may have missed, and remembers it if it's :kept or
// :patched. A reply that's refused ends the fetch too.
pub fn Cache.finish_fetch(edit self, fetch: Fetch, reply: Answer) -> Arrival
    fails BadReply | FetchEnded {
  if @flights.get(fetch)?.held is not none { fail FetchEnded {} }
  flight = @flights.swap_remove(fetch) else fail FetchEnded {}
  answer = accept(flight.query, reply)
  awaited = @pending.keys().filter(write => @pending[write] == flight.query.table)
  if not awaited.is_empty() {
    @flights[fetch] = Flight { ..flight, held: Held { answer, awaited } }
    return :held
  }

  match @settle(flight.query, flight.missed, answer) {
    :kept => :kept
    :patched => :patched
    :discarded => :discarded
  }
}

fn Cache.settle(edit self, query: Query, missed: Missed, take reply: Answer) -> Outcome {
  var answer = reply
  outcome = missed.catch_up(query, edit answer)
  if outcome != :discarded { @results[query] = answer }
  outcome
}

// Ends a fetch that will get no reply. It does nothing if the fetch has already ended.
pub fn Cache.cancel_fetch(edit self, fetch: Fetch) { @flights.swap_remove(fetch) }

// Takes account of a write that the server has made, and returns a notice for each remembered
// result that it patched or discarded. Report each write once, and those to one record in the order
// that the server made them.
pub fn Cache.report(edit self, write: Write) -> ignorable List<Notice> {
  for _, edit flight in @flights { flight.missed.add(flight.query, write) }

  var notices = List<Notice>()
  for query, edit answer in @results {
    change = change_for(query, write) else continue
    outcome = answer.apply(query, change)
    if outcome != :kept { notices.push(Notice { query, outcome }) }
  }

  for notice in notices {
    if notice.outcome == :discarded { @results.swap_remove(notice.query) }
  }

  notices
}

// Call this before sending a write, since a reply can show the write before the app hears that it
// was made. Until `finish_write`, replies about this table are held back.
pub fn Cache.start_write(edit self, table: Str) -> PendingWrite {
  write = PendingWrite { ticket: @next_ticket }
  @next_ticket += 1
  @pending[write] = table
  write
}

// Call this once the write has been reported, or has failed. It returns a notice for each reply
// that no longer has to be held. A reply doesn't wait for writes that were started after it came.
pub fn Cache.finish_write(edit self, write: PendingWrite) -> ignorable List<Notice> {
  @pending.swap_remove(write)

  var notices = List<Notice>()
  for fetch in @flights.keys() {
    if @flights[fetch].held is some(held) and not held.awaited.any(each => @pending.has(each)) {
      answer = held.answer
      flight = @flights.swap_remove(fetch) else panic("the fetch was just read")
      outcome = @settle(flight.query, flight.missed, answer)
      notices.push(Notice { query: flight.query, outcome })
    }
  }

  notices
}

// Takes account of writes that can't be described one by one, such as a bulk update, or an insert
// whose id isn't known. It discards the table's results, and the replies to its fetches under way.
pub fn Cache.discard_table(edit self, table: Str) -> ignorable List<Notice> {
  @discard_where(query => query.table == table)
}

// Does the same for every table, as after a lost connection or a change of user.
pub fn Cache.discard_all(edit self) -> ignorable List<Notice> { @discard_where(_ => true) }

fn Cache.discard_where(edit self, is_stale: fn(Query) -> Bool) -> List<Notice> {
  for _, edit flight in @flights {
    if is_stale(flight.query) { flight.missed.add_gap() }
  }

  stale = @results.keys().filter(is_stale)
  @results.retain((query, _) => not is_stale(query))
  stale.map(query => Notice { query, outcome: :discarded })
}
