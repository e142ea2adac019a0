// Updates that say that a number went up or down, on a board of tasks that people vote for.

import sim
import stale { Answer, Cache, Query, Record, Value, Write }
import tasks
import ./board {
  discarded, dry, fold, holding, patched, ranked, rows_of, task, titled, titles, wash,
}

const largest = Int.max_value()
const smallest = Int.min_value()

fn popular() -> Query { titles().at_least("votes", 5) }

fn three_tasks() -> Answer { :rows([wash(), dry(), fold()]) }

fn ranking(in_order: [Record]) -> Answer { rows_of(ranked(), in_order) }

// An update that gives no values, and says nothing of the rest.
fn update(id: Int) -> Write { Write.update("tasks", Record(id), Record(id)) }

fn vote(id: Int, amount: Int) -> Write { update(id).adding("votes", amount).rest_unchanged() }

// A vote that gives the old number.
fn vote_from(id: Int, votes: Int, amount: Int) -> Write {
  before = Record(id).having("votes", votes)
  Write.update("tasks", before, Record(id)).adding("votes", amount).rest_unchanged()
}

test "a vote moves its row, and leaves alone a list that doesn't show votes" {
  var cache = holding([(ranked(), three_tasks()), (titles(), three_tasks())])
  expect cache.report(vote(2, 2)) == [patched(ranked())]
  expect cache.get(ranked()) == ranking([dry(6), wash(), fold()])
}

test "an amount says nothing of the other fields" {
  var cache = holding([(ranked(), three_tasks()), (titles(), three_tasks())])
  expect cache.report(update(2).adding("votes", 2)) == [discarded(ranked()), discarded(titles())]
}

test "votes take a task into a list and out of it, and its count follows" {
  var cache = holding([
    (ranked(), three_tasks()),
    (popular(), :rows([wash()])),
    (popular().count(), :count(1)),
  ])

  notices = [patched(ranked()), patched(popular()), patched(popular().count())]
  expect cache.report(vote(2, 1)) == notices
  expect cache.get(ranked()) == ranking([wash(), dry(5), fold()])
  expect cache.get(popular()) == :rows([titled(1, "Wash"), titled(2, "Dry")])
  expect cache.get(popular().count()) == :count(2)

  expect cache.report(vote(1, -1)) == notices
  expect cache.get(ranked()) == ranking([dry(5), wash(4), fold()])
  expect cache.get(popular()) == :rows([titled(2, "Dry")])
  expect cache.get(popular().count()) == :count(1)
}

test "the update can give the old number, and a count needs it" {
  var cache = holding([(popular().count(), :count(1))])
  expect cache.report(vote_from(2, 4, 1)) == [patched(popular().count())]
  expect cache.get(popular().count()) == :count(2)
  expect cache.report(vote(3, 1)) == [discarded(popular().count())]
}

test "amounts add up, whenever the rest is said to be unchanged, and 0 changes nothing" {
  var cache = holding([(ranked(), three_tasks())])
  rename = Write.update("tasks", Record(3), titled(3, "Iron"))
  cache.report(
    each(
      rename.rest_unchanged().adding("votes", 2).adding("votes", 3),
      rename.adding("votes", 2).rest_unchanged().adding("votes", 3),
      rename.adding("votes", 2).adding("votes", 3).rest_unchanged(),
      rename.adding("votes", 2).adding("votes", 3).rest_unchanged(["votes"]),
    )
  )

  expect cache.get(ranked()) == ranking([task(3, "Iron", "open", 6), wash(), dry()])
  expect cache.report(vote(1, 0)) == []
}

test "a new value is used, and the amount is ignored" {
  var cache = holding([(ranked(), three_tasks())])
  write = Write.update("tasks", Record(3), Record(3).having("votes", 9)).adding("votes", 1)
  cache.report(each(write, write.adding("votes", largest)).rest_unchanged())
  expect cache.get(ranked()) == ranking([fold(9), wash(), dry()])
}

test "a full page is patched, until a row moves past its end" {
  page = ranked().first(2)
  var cache = holding([(page, :rows([wash(), dry()]))])
  cache.report(vote(2, 2))
  expect cache.get(page) == ranking([dry(6), wash()])
  expect cache.report(vote(1, -1)) == [discarded(page)]
}

test "votes that aren't a whole number, or whose sum doesn't fit, become unknown" {
  (votes, amount) = each(
    (stale.null, 1),
    (stale.null, 0),
    (Value.of(1.5), 1),
    (Value.of(true), 1),
    (Value.of("1"), 1),
    (Value.of(0.0 / 0.0), 1),
    (Value.of(largest), 1),
    (Value.of(smallest), -1),
    (Value.of(F64(largest)), -1),
  )

  rows = [wash(), dry(), task(3, "Fold", "open", votes)]
  by_votes = if votes > Value.of(5) { [rows[2], wash(), dry()] } else { rows }
  var cache = holding([(ranked(), :rows(by_votes)), (titles(), :rows(rows))])
  expect cache.report(vote(3, amount)) == [discarded(ranked())]
}

test "a whole float counts as its number" {
  var cache = holding([(ranked(), :rows([wash(), dry(), task(3, "Fold", "open", 1.0)]))])
  cache.report(vote(3, 1))
  expect cache.get(ranked()) == ranking([wash(), dry(), fold(2)])
}

test "a sum is exact, right up to the ends of an Int" {
  var cache = holding([(ranked(), three_tasks())])
  cache.report(vote(2, largest - 4))
  cache.report(vote(3, smallest))
  cache.report(vote(3, -1))
  expect cache.get(ranked()) == ranking([dry(largest), wash(), fold(smallest)])

  // The amounts are added to each other first.
  expect cache.report(vote(2, 1).adding("votes", -1)) == []
}

test "amounts that once overflowed leave the field unknown" {
  var cache = holding([(ranked(), three_tasks())])
  write = vote(3, smallest).adding("votes", -1)
  expect cache.report(each(write, write.adding("votes", largest))) == [discarded(ranked())]
}

test "each field has its own amount, and one that's unknown doesn't spoil another" {
  views = Query("tasks").using(["views"])
  shares = Query("tasks").using(["shares"])
  row = wash().having("views", 10).having("shares", stale.null)
  var cache = holding([(ranked(), :rows([row])), (views, :rows([row])), (shares, :rows([row]))])
  expect cache.report(vote(1, 1).adding("views", -3).adding("shares", 1))
    == [patched(ranked()), patched(views), discarded(shares)]
  expect cache.get(ranked()) == ranking([wash(6)])
  expect cache.get(views) == :rows([Record(1).having("views", 7)])
}

test "an equality gives the old number, but a range doesn't, even for an amount of 0" {
  with_four = titles().equal("votes", 4)
  var cache = holding([(with_four, :rows([dry()])), (popular(), :rows([wash()]))])
  expect cache.report(vote(2, 1)) == [patched(with_four), patched(popular())]
  expect cache.get(popular()) == :rows([titled(1, "Wash"), titled(2, "Dry")])
  expect cache.report(vote(1, each(0, 1))).has(discarded(popular()))
}

test "lists that disagree give no old number, but the write still can" {
  var cache = holding([(ranked(), three_tasks()), (titles(), :rows([titled(2, "Air")]))])
  cache.report(vote_from(2, 4, 2))
  expect cache.get(ranked()) == ranking([dry(6), wash(), fold()])
  expect cache.report(vote(2, 1)) == [discarded(ranked())]
}

test "votes are counted once in a reply in flight, however many of them it saw" {
  var cache = holding([(Query("tasks").using(["votes"]), three_tasks())])
  fetch = cache.start_fetch(ranked())
  for _ in 0..2 { cache.report(vote(3, 1)) }
  _ = cache.finish_fetch(fetch, :rows([wash(), dry(), fold(each(1, 2, 3))]))
  expect cache.get(ranked()) == ranking([wash(), dry(), fold(3)])
}

test "two votes that overlap are each counted once in a held reply" {
  var cache = holding([(ranked(), three_tasks())])
  sent = [cache.start_write("tasks"), cache.start_write("tasks")]
  reply: Answer = :rows([wash(), dry(), fold(each(1, 2, 3))])
  expect cache.finish_fetch(cache.start_fetch(ranked()), reply) == :held
  for at, write in sent {
    cache.report(vote(3, 1))
    cache.finish_write(write)
    expect cache.get(ranked()) == ranking([wash(), dry(), fold(2 + at)])
  }
}

test "a reply's own number is never added to, since it may have seen the vote" {
  var cache = Cache("1")
  fetch = cache.start_fetch(ranked())
  cache.report(vote(3, 1))
  expect cache.finish_fetch(fetch, three_tasks()) == :discarded
}

test "a vote that's known to stay outside a query costs neither its result nor its reply" {
  var cache = holding([(popular().count(), :count(1))])
  fetch = cache.start_fetch(popular().count())
  expect cache.report(vote_from(3, 1, 1)) == []
  expect cache.finish_fetch(fetch, :count(1)) == :kept
}

test "an amount for the id, or on a write that isn't an update, is caught" {
  (write, field) = each(
    (update(1), "id"),
    (Write.insert("tasks", wash()), "votes"),
    (Write.delete("tasks", wash()), "votes"),
    (Write.upsert("tasks", wash()), "votes"),
    (Write.unknown("tasks", 1), "votes"),
  )

  sim.allow_panics(1)
  expect tasks.isolated(() => write.adding(field, 0)) fails tasks.StopReport { reason: :panic, .. }
}
