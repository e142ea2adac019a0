import ./record { Record }
import ./tests/board { load, titled }

fn tasks(status: Str) -> Query { Query("tasks").equal("status", status).using(["title"]) }

fn adding(id: Int, title: Str) -> Write {
  Write.insert("tasks", titled(id, title).having("status", "open"))
}

test "one write keeps, patches and discards different results" {
  var cache = Cache("1")
  load(edit cache, tasks("open"), :rows([titled(1, "Wash")]))
  load(edit cache, tasks("done"), :rows([]))
  load(edit cache, tasks("late"), :rows([]))
  load(edit cache, tasks("open").count(), :count(1))

  before = Record(1).having("status", "open")
  expect cache.report(Write.update("tasks", before, Record(1).having("status", "done"))) == [
    Notice { query: tasks("open"), outcome: :patched },
    Notice { query: tasks("done"), outcome: :discarded },
    Notice { query: tasks("open").count(), outcome: :patched },
  ]

  expect cache.get(tasks("open")) == :rows([]) and cache.get(tasks("open").count()) == :count(0)
  expect cache.get(tasks("late")) == :rows([]) and cache.get(tasks("done")) is none
}

test "an older fetch that finishes last doesn't undo a write" {
  var cache = Cache("1")
  slow = cache.start_fetch(tasks("open"))
  cache.report(adding(1, "Wash"))
  load(edit cache, tasks("open"), :rows([titled(1, "Wash")]))
  expect cache.finish_fetch(slow, :rows([])) == :patched
  expect cache.get(tasks("open")) == :rows([titled(1, "Wash")])
}

test "a discarded reply leaves a fresh result alone" {
  var cache = Cache("1")
  load(edit cache, tasks("open").count(), :count(0))
  fetch = cache.start_fetch(tasks("open").count())
  cache.report(adding(1, "Wash"))
  expect cache.finish_fetch(fetch, :count(0)) == :discarded
  expect cache.get(tasks("open").count()) == :count(1)
}

test "a fetch ends once, however it ends" {
  var cache = Cache("1")
  fetch = cache.start_fetch(tasks("open"))
  match each(0..3) {
    0 => cache.cancel_fetch(fetch)
    1 => expect cache.finish_fetch(fetch, :count(0)) fails :wrong_kind
    else => expect cache.finish_fetch(fetch, :rows([])) == :kept
  }

  expect cache.flights.is_empty()
  cache.forget(tasks("open"))
  _ = cache.start_fetch(tasks("open"))
  expect cache.finish_fetch(fetch, :rows([])) fails FetchEnded {}
  expect cache.get(tasks("open")) is none
}

test "discarding a table reaches its fetches under way, and no other table" {
  var cache = Cache("1")
  load(edit cache, tasks("open"), :rows([]))
  load(edit cache, Query("people"), :rows([]))
  of_tasks = cache.start_fetch(tasks("done"))
  of_people = cache.start_fetch(Query("people").count())

  expect cache.discard_table("tasks") == [Notice { query: tasks("open"), outcome: :discarded }]
  expect cache.get(tasks("open")) is none and cache.get(Query("people")) == :rows([])
  expect cache.finish_fetch(of_tasks, :rows([])) == :discarded
  expect cache.finish_fetch(of_people, :count(0)) == :kept
  load(edit cache, tasks("done"), :rows([]))
}

test "nothing that was fetched before discard_all is remembered after it" {
  var cache = Cache("1")
  load(edit cache, Query("people"), :rows([]))
  fetch = cache.start_fetch(tasks("open"))
  expect cache.discard_all().size == 1
  expect cache.finish_fetch(fetch, :rows([])) == :discarded and cache.results.is_empty()
}

test "a discard reaches a reply that's already held" {
  var cache = Cache("1")
  sent = cache.start_write("tasks")
  expect cache.finish_fetch(cache.start_fetch(tasks("open")), :rows([])) == :held
  notices = if each(true, false) { cache.discard_all() } else { cache.discard_table("tasks") }
  expect notices == []
  expect cache.finish_write(sent) == [Notice { query: tasks("open"), outcome: :discarded }]
  expect cache.get(tasks("open")) is none
}

test "a write isn't counted twice when a reply overtakes the news of it" {
  var cache = Cache("1")
  count = tasks("open").count()
  sent = cache.start_write("tasks")
  expect cache.finish_fetch(cache.start_fetch(count), :count(1)) == :held
  expect cache.get(count) is none
  cache.report(adding(1, "Wash"))
  expect cache.finish_write(sent) == [Notice { query: count, outcome: :discarded }]
  expect cache.get(count) is none and cache.finish_write(sent) == []
}

test "a reply waits only for its table's writes that were sent before it came" {
  var cache = Cache("1")
  _ = cache.start_write("people")
  fetch = cache.start_fetch(tasks("open"))
  first = cache.start_write("tasks")
  failed = cache.start_write("tasks")
  expect cache.finish_fetch(fetch, :rows([])) == :held
  expect cache.finish_fetch(fetch, :rows([])) fails FetchEnded {}
  _ = cache.start_write("tasks")

  cache.report(adding(1, "Wash"))
  expect cache.finish_write(first) == []
  expect cache.finish_write(failed) == [Notice { query: tasks("open"), outcome: :patched }]
  expect cache.get(tasks("open")) == :rows([titled(1, "Wash")])
}

test "one write lets go of several replies, and a discarded one doesn't undo another" {
  var cache = Cache("1")
  count = tasks("open").count()
  sent = cache.start_write("tasks")
  early = cache.start_fetch(count)
  cache.report(adding(1, "Wash"))
  late = cache.start_fetch(count)
  expect cache.finish_fetch(early, :count(0)) == :held
  expect cache.finish_fetch(late, :count(1)) == :held

  outcomes = cache.finish_write(sent).map(notice => notice.outcome)
  expect outcomes.size == 2 and outcomes.has(:discarded) and outcomes.has(:kept)
  expect cache.get(count) == :count(1) and cache.flights.is_empty()
}

test "a held reply can be canceled" {
  var cache = Cache("1")
  sent = cache.start_write("tasks")
  fetch = cache.start_fetch(tasks("open"))
  expect cache.finish_fetch(fetch, :rows([])) == :held
  cache.cancel_fetch(fetch)
  expect cache.finish_write(sent) == [] and cache.get(tasks("open")) is none
}

test "a fetch from another cache is refused, and leaves this one's fetch under way" {
  var cache = Cache("1")
  stray = cache.start_fetch(Query("tasks").equal("owner", 1).count())
  cache = Cache(each("1", "2"))
  count = Query("tasks").equal("owner", 2).count()
  fetch = cache.start_fetch(count)

  expect cache.finish_fetch(stray, :count(7)) fails FetchEnded {}
  expect cache.get(count) is none
  cache.cancel_fetch(stray)
  expect cache.finish_fetch(fetch, :count(3)) == :kept and cache.get(count) == :count(3)
}

test "a write from another cache doesn't let go of this one's replies" {
  var cache = Cache("1")
  stray = cache.start_write("people")
  cache = Cache(each("1", "2"))
  sent = cache.start_write("tasks")
  count = tasks("open").count()
  expect cache.finish_fetch(cache.start_fetch(count), :count(1)) == :held

  expect cache.finish_write(stray) == []
  cache.report(adding(1, "Wash"))
  expect cache.finish_write(sent) == [Notice { query: count, outcome: :discarded }]
}

test "after discard_all, an earlier fetch can't pass for a new one of the same query" {
  var cache = Cache("1")
  count = tasks("open").count()
  earlier = cache.start_fetch(count)
  cache.discard_all()
  later = cache.start_fetch(count)
  expect cache.finish_fetch(earlier, :count(7)) == :discarded and cache.get(count) is none
  expect cache.finish_fetch(later, :count(3)) == :kept and cache.get(count) == :count(3)
}

test "a field that the server may have changed stays unknown when another is excepted later" {
  var cache = Cache("1")
  recent = Query("tasks").using(["title"]).descending("edited")
  load(edit cache, recent, :rows([
    titled(2, "Dry").having("edited", 2),
    titled(1, "Wash").having("edited", 1),
  ]))

  // An app's helper excepts the time of the edit from every write, and its caller adds the slug.
  saved = Write.update("tasks", Record(1), titled(1, "Rinse")).rest_unchanged(["edited"])
  cache.report(saved.rest_unchanged(["slug"]))
  expect cache.get(recent) is none
}

test "a long queue of writes drains quickly while replies are held" {
  var cache = Cache("1")
  queue = List.filled_by(10_000, _ => cache.start_write("tasks"))
  for list in 0..100 {
    expect cache.finish_fetch(cache.start_fetch(tasks("{list}")), :rows([])) == :held
  }

  for sent in queue[..queue.size - 1] { expect cache.finish_write(sent) == [] }
  expect cache.finish_write(queue[queue.size - 1]).size == 100
}
