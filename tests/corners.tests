// Corners of the interface that an app can come to rely on.

import sim
import stale { Answer, Cache, Fetch, Query, Record, Write }
import tasks
import ./board {
  all_tasks, discarded, dry, fold, holding, iron, open, patched, ranked, shown, task, wash,
}

fn open_tasks() -> Answer { :rows([wash(), dry(), fold()]) }

// The message that a reply is refused with.
fn refusal(edit cache: Cache, fetch: Fetch, reply: Answer) -> Text? {
  _ = cache.finish_fetch(fetch, reply) catch e { return "{e}" }
  none
}

test "an id of another kind, or a table that's spelled another way, is another record" {
  var cache = holding([(open(), open_tasks()), (open().count(), :count(3))])
  expect cache.report(Write.delete("tasks", Record("2"))) == []
  expect cache.report(Write.delete("Tasks", Record(2))) == []
  expect cache.get(open().count()) == :count(3)

  expect cache.report(Write.delete("tasks", Record(2.0)))
    == [patched(open()), patched(open().count())]
  expect shown(cache, open()) == "Wash, Fold" and cache.get(open().count()) == :count(2)
}

test "a refused reply ends its fetch, and leaves the fresh result in place" {
  var cache = holding([(ranked(), all_tasks())])
  fetch = cache.start_fetch(ranked())
  expect refusal(edit cache, fetch, :rows([dry(), wash(), fold(), iron()]))
    == "row 1 of the reply is out of order (ties have to be sorted by id)"
  expect shown(cache, ranked()) == "Wash 5, Dry 4, Fold 1, Iron 0"
  expect refusal(edit cache, fetch, all_tasks())
    == "the fetch was already finished or canceled, or is another cache's"
}

test "a refusal says what's wrong with the reply" {
  cases: List<(Query, Answer, Text)> = [
    (open().first(2), open_tasks(), "the reply has more rows than the query's limit"),
    (open(), :count(3), "the reply has rows for a count, or a count for a list"),
    (open(), all_tasks(), "row 3 of the reply doesn't meet the query's conditions"),
    (open(), :rows([wash(), dry(), dry()]), "row 2 of the reply has the id of an earlier row"),
  ]

  var cache = Cache("1")
  for (query, reply, message) in cases {
    fetch = cache.start_fetch(query)
    expect refusal(edit cache, fetch, reply) == message
  }
}

test "a fetch outlasts forget, and its reply is patched and remembered" {
  var cache = holding([(open(), open_tasks())])
  fetch = cache.start_fetch(open())
  cache.forget(open())

  rename = Write.update("tasks", Record(2), Record(2).having("title", "Air")).rest_unchanged()
  expect cache.report(rename) == []
  expect cache.finish_fetch(fetch, open_tasks()) == :patched
  expect shown(cache, open()) == "Wash, Air, Fold"
}

test "a notice from finish_write is about the reply, so the result may still be fresh" {
  count = open().count()
  var cache = holding([(count, :count(3))])
  fetch = cache.start_fetch(count)
  sent = cache.start_write("tasks")
  expect cache.finish_fetch(fetch, :count(3)) == :held

  expect cache.report(Write.insert("tasks", task(5, "Soak", "open", 0))) == [patched(count)]
  expect cache.finish_write(sent) == [discarded(count)]
  expect cache.get(count) == :count(4)
}

test "queries share a result if they're built by the same calls, and a count drops the limit" {
  cache = holding([(ranked(), all_tasks())])
  expect shown(cache, Query("tasks").using(["title"]).descending("votes"))
    == "Wash 5, Dry 4, Fold 1, Iron 0"
  expect cache.get(Query("tasks").descending("votes").using(["title"])) is none
  expect open().first(2).count() == open().count()
}

test "a limit on a count is caught" {
  count = open().count()
  sim.allow_panics(1)
  expect tasks.isolated(() => count.first(2)) fails tasks.StopReport { reason: :panic, .. }
}

test "an update that changes its id is caught" {
  (before, after) = (Record(2), Record(3))
  sim.allow_panics(1)
  expect tasks.isolated(() => Write.update("tasks", before, after)) fails tasks.StopReport {
    reason: :panic,
    ..,
  }
}
