// Reports random writes that may be wrong, to a cache whose results and replies are right.

import random { Rng }
import stale { Cache, Fetch, Notice, Outcome, PendingWrite, Query }
import ./board { holding }
import ./server {
  Database, Event, Palette, Question, random_event, random_palette, random_questions, random_table,
  table_names,
}

type Scene { rng: Rng, palette: Palette, questions: List<Question>, database: Database = Map() }

fn Scene.new(seed: u64) -> Scene {
  var rng = random.new(seed)
  all = random_palette(edit rng)
  palette = Palette { ..all, ids: all.ids[..3] }
  questions = random_questions(edit rng, palette)
  Scene { rng, palette, questions }
}

fn Scene.make_write(edit self) -> Event {
  event = random_event(edit @rng, @palette, random_table(edit @rng), @database)
  event.happen(edit @database)
  event
}

fn Scene.cache_of(self, questions: [Question]) -> Cache {
  holding(questions.map(each => (each.query(), each.answer(@database))))
}

// Reports again a write that was made a little while ago, and returns whether it's contradicted.
fn Scene.report_old_write(edit self) -> Bool {
  event = @make_write()
  for _ in 0..@rng.below(4) { _ = @make_write() }
  fresh = @questions.filter(_ => @rng.below(3) > 0)
  earlier = @cache_of(fresh)

  var cache = copy earlier, in_flight = List<Fetch>(), sent = List<PendingWrite>()
  for table in table_names { sent.push(cache.start_write(table)) }
  for each in @questions {
    in_flight.push(cache.start_fetch(each.query()))
    expect cache.finish_fetch(cache.start_fetch(each.query()), each.answer(@database)) == :held
  }

  notices = cache.report(event.write())
  if not fresh.any(each => event.is_contradicted_by(each, @database)) {
    // It's believed, so if it tells all, it can only cost a count by taking it below zero.
    for each in fresh {
      if event.is_told_in_full and each.answer(@database) is :count(count) and count > 0 {
        expect cache.get(each.query()) is not none
      }
    }

    return false
  }

  lost = fresh.filter(each => event.could_change(each)).map(each => each.query())
  expect notices == lost.map(query => Notice { query, outcome: :discarded })
  for query in @questions.map(each => each.query()) {
    expect cache.get(query) == if lost.has(query) { none } else { earlier.get(query) }
  }

  var of_held = List<Notice>()
  for write in sent { of_held += cache.finish_write(write) }
  for at, each in @questions {
    outcome: Outcome = if event.could_change(each) { :discarded } else { :kept }
    expect of_held.has(Notice { query: each.query(), outcome })
    expect cache.finish_fetch(in_flight[at], each.answer(@database)).name == outcome.name
    expect (cache.get(each.query()) is none) == (outcome == :discarded)
  }

  true
}

test "a contradicted write discards just the results and replies that it could change" (seed: u64) {
  var scene = Scene(seed)
  for _ in 0..20 { _ = scene.report_old_write() }
}

test "over a long run, many old writes are contradicted, and many aren't" {
  var contradicted = 0
  for seed in 0..300 {
    var scene = Scene(u64(seed))
    for _ in 0..20 { contradicted += Int(scene.report_old_write()) }
  }

  expect 1_000 <= contradicted <= 5_000
}

// This doesn't use the rule, so it can't share the rule's mistakes.
test "beside a list of everything, repeating a write with all its values leaves nothing wrong" (
  seed: u64,
) {
  var scene = Scene(seed)
  for _ in 0..20 {
    event = scene.make_write()
    if not event.is_told_in_full { continue }
    var cache = scene.cache_of(scene.questions + [everything_in(event.table)])
    cache.report(event.write())
    for each in scene.questions {
      if cache.get(each.query()) is some(answer) { expect answer == each.answer(scene.database) }
    }
  }
}

fn everything_in(table: Int) -> Question {
  Question { table, filters: [], order: [], fields: [1, 2, 3], limit: none, is_count: false }
}
