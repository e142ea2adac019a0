// Writes that are only partly known, on a task board whose fresh lists show the rest. The board
// starts without Fold.

import stale { Answer, Cache, Notice, Outcome, Query, Record, Write }
import ./board { discarded, done, dry, holding, iron, load, open, patched, titled, titles, wash }

fn open_by_due() -> Query { open().ascending("due") }

fn done_by_due() -> Query { done().ascending("due") }

// A row of either of those.
fn row(id: Int, title: Str, due: Int) -> Record {
  Record(id).having("title", title).having("due", due)
}

// An update that gives no old values.
fn becoming(after: Record) -> Write { Write.update("tasks", Record(after.id), after) }

fn finishing(id: Int) -> Write {
  becoming(Record(id).having("status", "done")).rest_unchanged()
}

fn deleting(id: Int) -> Write { Write.delete("tasks", Record(id)) }

// Open, Done and their counts, fetched in every order.
fn each_board(open_list: Query) -> Cache {
  var left: List<(Query, Answer)> = [
    (open_list, :rows([wash(), dry()])),
    (done_by_due(), :rows([iron()])),
    (open().count(), :count(2)),
    (done().count(), :count(1)),
  ]

  holding(List.filled_by(4, _ => left.remove(each(0..left.size))))
}

test "finishing a task moves its row and both counts, in whatever order they were fetched" {
  var cache = each_board(open_by_due())
  notices = cache.report(finishing(1))
  expect cache.get(open_by_due()) == :rows([row(2, "Dry", 20)])
  expect cache.get(done_by_due()) == :rows([row(1, "Wash", 10), row(4, "Iron", 40)])
  expect cache.get(open().count()) == :count(1) and cache.get(done().count()) == :count(2)
  expect notices.size == 4
  expect [open_by_due(), done_by_due(), open().count(), done().count()].all(
    query => notices.has(patched(query))
  )
}

test "a list that the write discards still shows how the record was" {
  var cache = each_board(open_by_due().first(2))
  expect cache.report(finishing(1)).has(discarded(open_by_due().first(2)))
  expect cache.get(open_by_due().first(2)) is none
  expect cache.get(done_by_due()) == :rows([row(1, "Wash", 10), row(4, "Iron", 40)])
  expect cache.get(open().count()) == :count(1) and cache.get(done().count()) == :count(2)
}

test "an old value isn't carried over if the field may have changed" {
  var cache = each_board(open_by_due())
  expect cache.report(finishing(1).rest_unchanged(["due"])).has(discarded(done_by_due()))
  expect cache.get(open_by_due()) == :rows([row(2, "Dry", 20)]) and cache.get(done_by_due()) is none
  expect cache.get(open().count()) == :count(1) and cache.get(done().count()) == :count(2)
}

test "an upsert of a listed record is an update, and a delete only needs its id" {
  var cache = holding([
    (open_by_due(), :rows([wash(), dry()])),
    (open().count(), :count(2)),
    (done().count(), :count(1)),
  ])

  expect cache.report(Write.upsert("tasks", dry().having("title", "Air")))
    == [patched(open_by_due())]
  expect cache.get(open_by_due()) == :rows([row(1, "Wash", 10), row(2, "Air", 20)])

  expect cache.report(deleting(1)) == [patched(open_by_due()), patched(open().count())]
  expect cache.get(open_by_due()) == :rows([row(2, "Air", 20)])
  expect cache.get(open().count()) == :count(1) and cache.get(done().count()) == :count(1)
}

test "after an unknown write, a listed record's new state is still unknown" {
  var cache = each_board(open_by_due())
  notices = cache.report(Write.unknown("tasks", 1))
  expect notices.size == 4 and notices.all(notice => notice.outcome == :discarded)
}

test "a new row is put together from several lists" {
  dues = Query("tasks").using(["due"])
  var cache = holding([
    (open(), :rows([wash(), dry()])),
    (dues, :rows([wash(), dry(), iron()])),
    (done_by_due(), :rows([iron()])),
  ])

  expect cache.report(finishing(1)) == [patched(open()), patched(done_by_due())]
  expect cache.get(open()) == :rows([titled(2, "Dry")])
  expect cache.get(done_by_due()) == :rows([row(1, "Wash", 10), row(4, "Iron", 40)])
}

test "a list that was forgotten or discarded, or is another table's, shows nothing" {
  var cache = Cache("1")
  match each(0..3) {
    0 => load(edit cache, Query("jobs").equal("status", "open"), :rows([wash(), dry()]))
    1 => {
      load(edit cache, open_by_due(), :rows([wash(), dry()]))
      cache.forget(open_by_due())
    }
    else => {
      load(edit cache, open_by_due(), :rows([wash(), dry()]))
      cache.discard_table("tasks")
    }
  }

  load(edit cache, open().count(), :count(2))
  expect cache.report(deleting(each(1, 4))) == [discarded(open().count())]
}

test "a held reply that already shows a write isn't taken for the record's past" {
  var cache = holding([(open().count(), :count(2))])
  sent = cache.start_write("tasks")
  reopened = iron().having("status", "open")
  expect cache.finish_fetch(cache.start_fetch(open_by_due()), :rows([wash(), dry(), reopened]))
    == :held
  expect cache.report(becoming(reopened)) == [discarded(open().count())]
  cache.finish_write(sent)
  expect cache.get(open_by_due())
    == :rows([row(1, "Wash", 10), row(2, "Dry", 20), row(4, "Iron", 40)])
}

test "nothing is filled in if two lists disagree" {
  var results: List<(Query, Answer)> = [
    (open_by_due(), :rows([wash(), dry()])),
    (open().count(), :count(2)),
    (titles(), :rows([titled(1, "Rinse"), dry(), iron()])),
  ]

  if each(false, true) { results.reverse() }
  var cache = holding(results)
  expect cache.report(deleting(1)).size == 3
  expect cache.get(open_by_due()) == :rows([row(2, "Dry", 20)])
    and cache.get(open().count()) is none
  expect cache.get(titles()) == :rows([titled(2, "Dry"), titled(4, "Iron")])
}

// The write couldn't change the list, so the list doesn't contradict it.
test "nothing is filled in if a row or a condition disagrees with the write" {
  mine_soon = Query("tasks").below("due", 15).equal("owner", "me").count()
  var cache = holding([(open_by_due(), :rows([wash(), dry()])), (mine_soon, :count(0))])
  (before, notice) = each(
    (titled(1, "Wash").having("status", "open"), patched(mine_soon)),
    (titled(1, "Rinse"), discarded(mine_soon)),
    (Record(1).having("status", "late"), discarded(mine_soon)),
  )

  write = Write.update("tasks", before.having("owner", "you"), Record(1).having("owner", "me"))
  expect cache.report(write.rest_unchanged()) == [notice]
}

test "a delete isn't filled in if its old values put it outside a list that has it" {
  soon = Query("tasks").below("due", 15).count()
  var cache = holding([(open_by_due(), :rows([wash(), dry()])), (soon, :count(1))])
  expect cache.report(Write.delete("tasks", Record(1).having("status", "late")))
    == [discarded(soon)]
}

test "nothing is filled in if an inserted record is already listed" {
  var cache = holding([(open_by_due(), :rows([wash(), dry()])), (done_by_due(), :rows([iron()]))])
  insert = Write.insert("tasks", Record(1).having("status", "done")).rest_unchanged()
  expect cache.report(insert) == [discarded(done_by_due())]
}

fn due_below(due: Int) -> Query { titles().below("due", due) }

test "a list's range settles the same range, and a list without the record settles its count" {
  var cache = holding([
    (due_below(25), :rows([wash(), dry()])),
    (due_below(25).count(), :count(2)),
    (due_below(15).count(), :count(1)),
  ])

  expect cache.report(deleting(1))
    == [patched(due_below(25)), patched(due_below(25).count()), discarded(due_below(15).count())]
  expect cache.get(due_below(25)) == :rows([titled(2, "Dry")])
  expect cache.get(due_below(25).count()) == :count(1)

  expect cache.report(deleting(4)) == []
  expect cache.get(due_below(25).count()) == :count(1)
}

test "a range that the record met only carries over if its field is unchanged" {
  soon_done = due_below(25).equal("status", "done").count()
  var cache = holding([
    (due_below(25).equal("status", "open"), :rows([wash(), dry()])),
    (soon_done, :count(0)),
  ])

  cache.report(finishing(1))
  expect cache.get(soon_done) == :count(1)
  cache.report(finishing(2).rest_unchanged(["due"]))
  expect cache.get(soon_done) is none
}

test "a record that a list doesn't have was outside just the same conditions, in any order" {
  same = Query("tasks").below("due", 25.0).equal("status", "open")
  count = each(same, same.below("due", 25)).count()
  var cache = holding([
    (open_by_due().below("due", 25).first(3), :rows([wash(), dry()])),
    (count, :count(2)),
    (open().count(), :count(2)),
  ])

  expect cache.report(becoming(iron().having("status", "open").having("due", 5)))
    .has(discarded(open().count()))
  expect cache.get(count) == :count(3)
}

test "a list at its limit shows nothing of a record that it doesn't have" {
  (limit, rows) = each((1, [wash()][..]), (0, [wash()][..0]))
  var cache = holding([(open_by_due().first(limit), :rows(rows)), (open().count(), :count(2))])
  expect cache.report(deleting(2)) == [discarded(open().count())]
}

test "a count of none shows nothing" {
  late = Query("tasks").equal("status", "late")
  var cache = holding([(late.count(), :count(0))])
  expect cache.report(deleting(1)) == [discarded(late.count())]
}

test "lists that disagree about a value don't settle a range or an absence either" {
  var cache = holding([
    (due_below(25), :rows([wash(), dry()])),
    (done_by_due(), :rows([iron()])),
    (titles(), :rows([titled(1, "Rinse"), dry(), iron()])),
    (due_below(25).count(), :count(2)),
    (done().count(), :count(1)),
  ])

  cache.report(deleting(1))
  expect cache.get(due_below(25).count()) is none and cache.get(done().count()) is none
}

test "a list that disagrees with another's values doesn't keep a deleted row" {
  dues = Query("tasks").using(["due"])
  var cache =
    holding([(due_below(25), :rows([wash()])), (dues, :rows([wash().having("due", 40), dry()]))])

  expect cache.report(deleting(each(1, 2))).has(discarded(due_below(25)))
}

test "the old values serve a reply that's in flight or held" {
  var cache = holding([(open_by_due(), :rows([wash(), dry()]))])
  fetch = cache.start_fetch(open().count())
  (status, outcome) = each(("open", Outcome.kept), ("done", Outcome.discarded))
  write = becoming(wash().having("status", status).having("title", "Soak"))

  if each(false, true) {
    sent = cache.start_write("tasks")
    expect cache.finish_fetch(fetch, :count(2)) == :held
    cache.report(write)
    expect cache.finish_write(sent) == [Notice { query: open().count(), outcome }]
  } else {
    cache.report(write)
    expect cache.finish_fetch(fetch, :count(2)).name == outcome.name
  }

  expect cache.get(open().count()) == if outcome == :kept { :count(2) } else { none }
}

test "a reply gets a missed row from the lists" {
  var cache = holding([(open_by_due(), :rows([wash(), dry()]))])
  fetch = cache.start_fetch(done_by_due())
  cache.report(finishing(1))
  expect cache.finish_fetch(fetch, :rows([iron()])) == :patched
  expect cache.get(done_by_due()) == :rows([row(1, "Wash", 10), row(4, "Iron", 40)])
}

test "a write that the lists show to change nothing still settles an earlier, unknown one" {
  var cache = Cache("1")
  slow = cache.start_fetch(open_by_due())
  cache.report(Write.unknown("tasks", 1))

  (now, rows) = each((wash(), [wash(), dry()][..]), (wash().having("status", "late"), [dry()][..]))
  load(edit cache, open_by_due(), :rows(rows))
  fresh = copy cache.get(open_by_due())
  expect cache.report(becoming(now)) == []
  expect cache.finish_fetch(slow, :rows([wash().having("title", "Soak"), dry()])) == :patched
  expect cache.get(open_by_due()) == fresh
}

test "a write that the lists show to change nothing still gives values for a later one" {
  var cache = holding([(open_by_due(), :rows([wash(), dry()]))])
  slow = cache.start_fetch(open_by_due().first(1))
  expect cache.report(becoming(dry())) == []
  cache.forget(open_by_due())

  cache.report(becoming(Record(2).having("due", 5)).rest_unchanged())
  expect cache.finish_fetch(slow, :rows([wash()])) == :patched
  expect cache.get(open_by_due().first(1)) == :rows([row(2, "Dry", 5)])
}

test "a write that the lists show to change nothing doesn't make a later one less known" {
  list = each(open_by_due(), titles())
  var cache = holding([(list, :rows([wash(), dry()]))])
  slow = cache.start_fetch(done_by_due())
  expect cache.report(becoming(titled(1, "Wash")).rest_unchanged()) == []
  cache.forget(list)

  // The record has only ever been in Done as it is now, so a reply that has it is right.
  cache.report(finishing(1))
  expect cache.finish_fetch(slow, :rows([wash().having("status", "done"), iron()])) == :kept
}

// Only a row that's been pushed off a full page can leave without costing it.
test "a page's reply catches up whether or not a write that changed nothing is taken to come first" {
  var cache = holding([(open_by_due(), :rows([wash(), dry()]))])
  page = open_by_due().first(1)
  slow = cache.start_fetch(page)
  hurry = becoming(dry().having("due", 5))

  // The first way, the reply catches up if the app gives the old values. The second way, it does if
  // nothing is filled in.
  writes = each([becoming(wash()), hurry, deleting(1)], [becoming(dry()), deleting(1), hurry])
  for write in writes { cache.report(write) }
  expect cache.finish_fetch(slow, :rows([wash()])) == :patched
  expect cache.get(page) == :rows([row(2, "Dry", 5)])
}

test "a record that a page's reply missed takes its turn from the first write that changed it" {
  var cache = holding([(open_by_due(), :rows([wash(), dry()]))])
  page = open_by_due().first(1)
  slow = cache.start_fetch(page)
  for write in [becoming(wash()), becoming(dry()), becoming(dry().having("due", 5)), deleting(1)] {
    cache.report(write)
  }

  expect cache.finish_fetch(slow, :rows([wash()])) == :patched
  expect cache.get(page) == :rows([row(2, "Dry", 5)])
}

// This runs out of steps if a write's work grows with pairs of results.
test "a write that only gives an id is filled in from 10,000 lists, each with its count" {
  var cache = Cache("1")
  for list in 0..10_000 {
    query = titles().at_least("due", list).below("due", list + 1)
    load(edit cache, query, :rows(List.filled_by(10, at => titled(list * 10 + at, "Wash"))))
    load(edit cache, query.count(), :count(10))
  }

  query = titles().at_least("due", 5_000).below("due", 5_001)
  expect cache.report(deleting(-1)) == []
  expect cache.report(deleting(50_005)) == [patched(query), patched(query.count())]
  expect cache.get(query.count()) == :count(9)
}
