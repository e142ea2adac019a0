// Runs a cache beside two rivals that fill in nothing. One is given the same writes, and the other
// is given the old values that the first cache's lists show. Neither may ever have more that's
// fresh. A copy of the cache that's given sums in place of amounts has to do just what it does.

import random { Rng }
import stale { Answer, Cache, Fetch, Query }
import ./board { load }
import ./server {
  Database, Event, Filter, Palette, Question, random_event, random_palette, random_questions,
  record,
}

// What the fresh lists show of a row, worked out from the database.
data Sighting {
  is_listed: Bool = false,
  fields: List<Int> = [],
  met: List<Filter> = [],
  outside: List<List<Filter>> = [],
}

// Whether it's known if the row was among those that the question asks about.
fn Sighting.settles(self, question: Question) -> Bool {
  filters = question.filters
  @outside.any(
    other => other.all(each => filters.has(each)) and filters.all(each => other.has(each))
  ) or (@is_listed and filters.all(each => @fields.has(each.field) or @met.has(each)))
}

data Request { question: Question, fetches: List<Fetch>, reply: Answer? = none }

type Race {
  rng: Rng,
  palette: Palette,
  questions: List<Question>,
  // The cache that fills in writes, and then its rivals.
  caches: List<Cache> = [Cache("filling"), Cache("as given"), Cache("by hand")],
  database: Database = Map(),
  requests: List<Request> = [],
  // How often the first cache had a result that each didn't.
  leads: List<Int> = [0, 0, 0],
  // How many writes patched a result, and had an amount whose old number only a list showed.
  filled_sums: Int = 0,
}

fn Race.new(seed: u64, only_wholes: Bool = false) -> Race {
  var rng = random.new(seed)
  all = random_palette(edit rng, only_wholes)

  // With few ids, a reply often misses several writes to one row.
  palette = Palette { ..all, ids: all.ids[..3] }
  questions = random_questions(edit rng, palette).map(each => Question { ..each, table: 0 })
  Race { rng, palette, questions }
}

fn Race.step(edit self) {
  question = @questions[@rng.below(@questions.size)]
  match @rng.below(10) {
    0..=3 => @write()
    4 => for edit cache in @caches { cache.forget(question.query()) }
    5..=6 => {
      var fetches = List<Fetch>()
      for edit cache in @caches { fetches.push(cache.start_fetch(question.query())) }
      @requests.push(Request { question, fetches })
    }
    else => for _ in 0..2 { @advance_request() }
  }

  for each in @questions {
    query = each.query()
    fresh = @caches[0].get(query)
    expect fresh is none or fresh == each.answer(@database)
    for at, rival in @caches {
      if rival.get(query) is not none {
        expect fresh is not none
      } else if fresh is not none {
        @leads[at] += 1
      }
    }
  }
}

fn Race.advance_request(edit self) {
  if @requests.is_empty() { return }
  request = @requests.remove(@rng.below(@requests.size))
  reply = request.reply else {
    @requests.push(Request { ..request, reply: request.question.answer(@database) })
    return
  }

  var arrivals = List<stale.Arrival>()
  for at, edit cache in @caches {
    arrivals.push(cache.finish_fetch(request.fetches[at], reply))
  }

  if arrivals[0] == :discarded { expect arrivals.all(arrival => arrival == :discarded) }
}

fn Race.sighting_of(self, event: Event) -> Sighting {
  var seen = Sighting {}
  id = record([event.id], []).id
  for question in @questions {
    :rows(rows) = @caches[0].get(question.query()) else continue
    if rows.any(row => row.id == id) {
      seen.is_listed = true
      seen.met += question.filters
      seen.fields += question.fields + question.order.map(key => key.0)
      seen.fields += question.filters.filter(each => each.sign == :equal).map(each => each.field)
    } else if question.limit != rows.size {
      seen.outside.push(question.filters)
    }
  }

  seen
}

fn Race.write(edit self) {
  event = random_event(edit @rng, @palette, 0, @database)
  seen = @sighting_of(event)
  fresh = @questions.filter(question => @caches[0].get(question.query()) is not none)

  var shuffled = Cache("shuffled"), order = copy fresh
  @rng.shuffle(edit order)
  for question in order {
    load(edit shuffled, question.query(), question.answer(@database))
  }

  event.happen(edit @database)
  shuffled.report(event.write())
  var twin = copy @caches[0]
  notices = @caches[0].report(event.write())
  expect twin.report(event.with_sums(seen.fields).write()) == notices
  is_patched = notices.any(notice => notice.outcome == :patched)
  if is_patched and event.summed(seen.fields) != event.summed() { @filled_sums += 1 }

  report_unfilled(edit @caches[1], event)
  by_hand = if seen.is_listed { event.with_old_values(seen.fields) } else { event }
  report_unfilled(edit @caches[2], by_hand)

  known = Set.of(event.told_after + event.summed(seen.fields))
  tells_end = event.kind == :delete or known.size == 3
  for question in fresh {
    query = question.query()
    expect @caches[0].get(query) == shuffled.get(query)
    expect @caches[0].get(query) == twin.get(query)
    if question.is_count and tells_end and seen.settles(question) {
      expect @caches[0].get(query) is not none
    }
  }
}

// Two lists that disagree about the row keep the write from being filled in. An insert has nothing
// to fill in, and they would contradict it.
fn report_unfilled(edit cache: Cache, event: Event) {
  write = event.write()
  if event.kind == :insert {
    cache.report(write)
    return
  }

  lists = [1, 2].map(limit => Query(write.table).using(["decoy"]).first(limit))
  for at, list in lists {
    load(edit cache, list, :rows([record([event.id], []).having("decoy", at)]))
  }

  cache.report(write)
  for list in lists { cache.forget(list) }
}

test "filling in is never worse than leaving a write as it is, or doing it by hand" (seed: u64) {
  var race = Race(seed)
  for _ in 0..100 { race.step() }
}

test "over a long run, filling in often does better than both" {
  var leads = [0, 0, 0]
  for seed in 0..500 {
    var race = Race(u64(seed))
    for _ in 0..200 { race.step() }
    for at, lead in race.leads { leads[at] += lead }
  }

  expect leads[1] > leads[2] and leads[2] >= 200
}

test "over a long run with whole numbers, an amount does just what its sum would" {
  var filled_sums = 0
  for seed in 0..500 {
    var race = Race(u64(seed), only_wholes: true)
    for _ in 0..200 { race.step() }
    filled_sums += race.filled_sums
  }

  expect filled_sums >= 100
}
