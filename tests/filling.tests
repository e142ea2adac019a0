// Writes that are only partly known, on a task board whose fresh lists show the rest.

import stale { Answer, Cache, Notice, Outcome, Query, Record, Write }

fn task(id: Int, status: Str, due: Int, title: Str) -> Record {
  Record(id).having("status", status).having("due", due).having("title", title)
}

fn wash() -> Record { task(1, "open", 10, "Wash") }

fn dry() -> Record { task(2, "open", 20, "Dry") }

fn fold() -> Record { task(3, "done", 30, "Fold") }

fn titles() -> Query { Query("tasks").using(["title"]) }

fn open() -> Query { titles().equal("status", "open").ascending("due") }

fn done() -> Query { titles().equal("status", "done").ascending("due") }

// A row of Open or Done.
fn row(id: Int, title: Str, due: Int) -> Record {
  Record(id).having("title", title).having("due", due)
}

fn titled(id: Int, title: Str) -> Record { Record(id).having("title", title) }

// An update that gives no old values.
fn becoming(after: Record) -> Write { Write.update("tasks", Record(after.id), after) }

fn finishing(id: Int) -> Write {
  becoming(Record(id).having("status", "done")).rest_unchanged()
}

fn deleting(id: Int) -> Write { Write.delete("tasks", Record(id)) }

fn holding(results: [(Query, Answer)]) -> Cache {
  var cache = Cache("1")
  for (query, reply) in results { load(edit cache, query, reply) }
  cache
}

fn load(edit cache: Cache, query: Query, reply: Answer) {
  expect cache.finish_fetch(cache.start_fetch(query), reply) == :kept
}

fn patched(query: Query) -> Notice { Notice { query, outcome: :patched } }

fn discarded(query: Query) -> Notice { Notice { query, outcome: :discarded } }

// Open, Done and their counts, fetched in every order.
fn each_board(open_list: Query) -> Cache {
  var left: List<(Query, Answer)> = [
    (open_list, :rows([wash(), dry()])),
    (done(), :rows([fold()])),
    (open().count(), :count(2)),
    (done().count(), :count(1)),
  ]

  holding(List.filled_by(4, _ => left.remove(each(0..left.size))))
}

test "finishing a task moves its row and both counts, in whatever order they were fetched" {
  var cache = each_board(open())
  notices = cache.report(finishing(1))
  expect cache.get(open()) == :rows([row(2, "Dry", 20)])
  expect cache.get(done()) == :rows([row(1, "Wash", 10), row(3, "Fold", 30)])
  expect cache.get(open().count()) == :count(1) and cache.get(done().count()) == :count(2)
  expect notices.size == 4
  expect [open(), done(), open().count(), done().count()].all(query => notices.has(patched(query)))
}

test "a list that the write discards still shows how the record was" {
  var cache = each_board(open().first(2))
  expect cache.report(finishing(1)).has(discarded(open().first(2)))
  expect cache.get(open().first(2)) is none
  expect cache.get(done()) == :rows([row(1, "Wash", 10), row(3, "Fold", 30)])
  expect cache.get(open().count()) == :count(1) and cache.get(done().count()) == :count(2)
}

test "an old value isn't carried over if the field may have changed" {
  var cache = each_board(open())
  expect cache.report(finishing(1).rest_unchanged(["due"])).has(discarded(done()))
  expect cache.get(open()) == :rows([row(2, "Dry", 20)]) and cache.get(done()) is none
  expect cache.get(open().count()) == :count(1) and cache.get(done().count()) == :count(2)
}

test "an upsert of a listed record is an update, and a delete only needs its id" {
  var cache = holding([
    (open(), :rows([wash(), dry()])),
    (open().count(), :count(2)),
    (done().count(), :count(1)),
  ])

  expect cache.report(Write.upsert("tasks", task(2, "open", 20, "Air"))) == [patched(open())]
  expect cache.get(open()) == :rows([row(1, "Wash", 10), row(2, "Air", 20)])

  expect cache.report(deleting(1)) == [patched(open()), patched(open().count())]
  expect cache.get(open()) == :rows([row(2, "Air", 20)])
  expect cache.get(open().count()) == :count(1) and cache.get(done().count()) == :count(1)
}

test "after an unknown write, a listed record's new state is still unknown" {
  var cache = each_board(open())
  notices = cache.report(Write.unknown("tasks", 1))
  expect notices.size == 4 and notices.all(notice => notice.outcome == :discarded)
}

test "a new row is put together from several lists" {
  open_titles = titles().equal("status", "open")
  dues = Query("tasks").using(["due"])
  var cache = holding([
    (open_titles, :rows([wash(), dry()])),
    (dues, :rows([wash(), dry(), fold()])),
    (done(), :rows([fold()])),
  ])

  expect cache.report(finishing(1)) == [patched(open_titles), patched(done())]
  expect cache.get(open_titles) == :rows([titled(2, "Dry")])
  expect cache.get(done()) == :rows([row(1, "Wash", 10), row(3, "Fold", 30)])
}

test "a list that was forgotten or discarded, or is another table's, shows nothing" {
  var cache = Cache("1")
  match each(0..3) {
    0 => load(edit cache, Query("jobs").equal("status", "open"), :rows([wash(), dry()]))
    1 => {
      load(edit cache, open(), :rows([wash(), dry()]))
      cache.forget(open())
    }
    else => {
      load(edit cache, open(), :rows([wash(), dry()]))
      cache.discard_table("tasks")
    }
  }

  load(edit cache, open().count(), :count(2))
  expect cache.report(deleting(each(1, 3))) == [discarded(open().count())]
}

test "a held reply that already shows a write isn't taken for the record's past" {
  var cache = holding([(open().count(), :count(2))])
  sent = cache.start_write("tasks")
  reopened = task(3, "open", 30, "Fold")
  expect cache.finish_fetch(cache.start_fetch(open()), :rows([wash(), dry(), reopened])) == :held
  expect cache.report(becoming(reopened)) == [discarded(open().count())]
  cache.finish_write(sent)
  expect cache.get(open()) == :rows([row(1, "Wash", 10), row(2, "Dry", 20), row(3, "Fold", 30)])
}

test "nothing is filled in if two lists disagree" {
  var results: List<(Query, Answer)> = [
    (open(), :rows([wash(), dry()])),
    (open().count(), :count(2)),
    (titles(), :rows([titled(1, "Rinse"), dry(), fold()])),
  ]

  if each(false, true) { results.reverse() }
  var cache = holding(results)
  expect cache.report(deleting(1)).size == 3
  expect cache.get(open()) == :rows([row(2, "Dry", 20)]) and cache.get(open().count()) is none
  expect cache.get(titles()) == :rows([titled(2, "Dry"), titled(3, "Fold")])
}

test "nothing is filled in if a row or a condition disagrees with the write" {
  soon = Query("tasks").below("due", 15).count()
  var cache = holding([(open(), :rows([wash(), dry()])), (soon, :count(1))])
  before = each(titled(1, "Rinse"), Record(1).having("status", "late"))
  expect cache.report(Write.delete("tasks", before)).has(discarded(soon))
}

test "nothing is filled in if an inserted record is already listed" {
  var cache = holding([(open(), :rows([wash(), dry()])), (done(), :rows([fold()]))])
  insert = Write.insert("tasks", Record(1).having("status", "done")).rest_unchanged()
  expect cache.report(insert) == [discarded(done())]
}

fn due_below(due: Int) -> Query { titles().below("due", due) }

test "a list's range settles the same range, and a list without the record settles its count" {
  var cache = holding([
    (due_below(25), :rows([wash(), dry()])),
    (due_below(25).count(), :count(2)),
    (due_below(15).count(), :count(1)),
  ])

  expect cache.report(deleting(1))
    == [patched(due_below(25)), patched(due_below(25).count()), discarded(due_below(15).count())]
  expect cache.get(due_below(25)) == :rows([titled(2, "Dry")])
  expect cache.get(due_below(25).count()) == :count(1)

  expect cache.report(deleting(3)) == []
  expect cache.get(due_below(25).count()) == :count(1)
}

test "a range that the record met only carries over if its field is unchanged" {
  soon_done = due_below(25).equal("status", "done").count()
  var cache = holding([
    (due_below(25).equal("status", "open"), :rows([wash(), dry()])),
    (soon_done, :count(0)),
  ])

  cache.report(finishing(1))
  expect cache.get(soon_done) == :count(1)
  cache.report(finishing(2).rest_unchanged(["due"]))
  expect cache.get(soon_done) is none
}

test "a record that a list doesn't have was outside just the same conditions, in any order" {
  same = Query("tasks").below("due", 25.0).equal("status", "open")
  count = each(same, same.below("due", 25)).count()
  var cache = holding([
    (open().below("due", 25).first(3), :rows([wash(), dry()])),
    (count, :count(2)),
    (open().count(), :count(2)),
  ])

  expect cache.report(becoming(task(3, "open", 5, "Fold"))).has(discarded(open().count()))
  expect cache.get(count) == :count(3)
}

test "a list at its limit shows nothing of a record that it doesn't have" {
  (limit, rows) = each((1, [wash()][..]), (0, [wash()][..0]))
  var cache = holding([(open().first(limit), :rows(rows)), (open().count(), :count(2))])
  expect cache.report(deleting(2)) == [discarded(open().count())]
}

test "a count of none shows nothing" {
  late = Query("tasks").equal("status", "late")
  var cache = holding([(late.count(), :count(0))])
  expect cache.report(deleting(1)) == [discarded(late.count())]
}

test "lists that disagree about a value don't settle a range or an absence either" {
  var cache = holding([
    (due_below(25), :rows([wash(), dry()])),
    (done(), :rows([fold()])),
    (titles(), :rows([titled(1, "Rinse"), dry(), fold()])),
    (due_below(25).count(), :count(2)),
    (done().count(), :count(1)),
  ])

  cache.report(deleting(1))
  expect cache.get(due_below(25).count()) is none and cache.get(done().count()) is none
}

test "a list that another list's values contradict doesn't keep a deleted row" {
  dues = Query("tasks").using(["due"])
  var cache =
    holding([(due_below(25), :rows([wash()])), (dues, :rows([task(1, "open", 40, "Wash"), dry()]))])

  expect cache.report(deleting(each(1, 2))).has(discarded(due_below(25)))
}

test "the old values serve a reply that's in flight or held" {
  var cache = holding([(open(), :rows([wash(), dry()]))])
  fetch = cache.start_fetch(open().count())
  (status, outcome) = each(("open", Outcome.kept), ("done", Outcome.discarded))
  write = becoming(task(1, status, 10, "Soak"))

  if each(false, true) {
    sent = cache.start_write("tasks")
    expect cache.finish_fetch(fetch, :count(2)) == :held
    cache.report(write)
    expect cache.finish_write(sent) == [Notice { query: open().count(), outcome }]
  } else {
    cache.report(write)
    expect cache.finish_fetch(fetch, :count(2)).name == outcome.name
  }

  expect cache.get(open().count()) == if outcome == :kept { :count(2) } else { none }
}

test "a reply gets a missed row from the lists" {
  var cache = holding([(open(), :rows([wash(), dry()]))])
  fetch = cache.start_fetch(done())
  cache.report(finishing(1))
  expect cache.finish_fetch(fetch, :rows([fold()])) == :patched
  expect cache.get(done()) == :rows([row(1, "Wash", 10), row(3, "Fold", 30)])
}

test "a write that the lists show to change nothing still settles an earlier, unknown one" {
  var cache = Cache("1")
  slow = cache.start_fetch(open())
  cache.report(Write.unknown("tasks", 1))

  (now, rows) = each((wash(), [wash(), dry()][..]), (task(1, "late", 10, "Wash"), [dry()][..]))
  load(edit cache, open(), :rows(rows))
  fresh = copy cache.get(open())
  expect cache.report(becoming(now)) == []
  expect cache.finish_fetch(slow, :rows([task(1, "open", 10, "Soak"), dry()])) == :patched
  expect cache.get(open()) == fresh
}

test "a write that the lists show to change nothing still gives values for a later one" {
  var cache = holding([(open(), :rows([wash(), dry()]))])
  slow = cache.start_fetch(open().first(1))
  expect cache.report(becoming(dry())) == []
  cache.forget(open())

  cache.report(becoming(Record(2).having("due", 5)).rest_unchanged())
  expect cache.finish_fetch(slow, :rows([wash()])) == :patched
  expect cache.get(open().first(1)) == :rows([row(2, "Dry", 5)])
}

test "a write that the lists show to change nothing doesn't make a later one less known" {
  list = each(open(), titles())
  var cache = holding([(list, :rows([wash(), dry()]))])
  slow = cache.start_fetch(done())
  expect cache.report(becoming(titled(1, "Wash")).rest_unchanged()) == []
  cache.forget(list)

  // The record has only ever been in Done as it is now, so a reply that has it is right.
  cache.report(finishing(1))
  expect cache.finish_fetch(slow, :rows([task(1, "done", 10, "Wash"), fold()])) == :kept
}

// Only a row that's been pushed off a full page can leave without costing it.
test "a page's reply catches up whether or not a write that changed nothing is taken to come first" {
  var cache = holding([(open(), :rows([wash(), dry()]))])
  page = open().first(1)
  slow = cache.start_fetch(page)
  hurry = becoming(task(2, "open", 5, "Dry"))

  // The first way, the reply catches up if the app gives the old values. The second way, it does if
  // nothing is filled in.
  writes = each([becoming(wash()), hurry, deleting(1)], [becoming(dry()), deleting(1), hurry])
  for write in writes { cache.report(write) }
  expect cache.finish_fetch(slow, :rows([wash()])) == :patched
  expect cache.get(page) == :rows([row(2, "Dry", 5)])
}

// This runs out of steps if a write's work grows with pairs of results.
test "a write that only gives an id is filled in from 10,000 lists, each with its count" {
  var cache = Cache("1")
  for list in 0..10_000 {
    query = titles().at_least("due", list).below("due", list + 1)
    load(edit cache, query, :rows(List.filled_by(10, at => titled(list * 10 + at, "Wash"))))
    load(edit cache, query.count(), :count(10))
  }

  query = titles().at_least("due", 5_000).below("due", 5_001)
  expect cache.report(deleting(-1)) == []
  expect cache.report(deleting(50_005)) == [patched(query), patched(query.count())]
  expect cache.get(query.count()) == :count(9)
}
