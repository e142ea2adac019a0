// Writes that a fresh list shows to be wrong, as after a double click.

import stale { Cache, Notice, Query, Record, Write }
import ./board {
  all_tasks, discarded, done, dry, fold, holding, iron, open, patched, ranked, shown, task, titles,
  wash,
}

fn with_votes(least: Int) -> Query { titles().at_least("votes", least) }

fn update(before: Record, after: Record) -> Write {
  Write.update("tasks", before, after).rest_unchanged()
}

fn vote(before: Record, amount: Int = 1) -> Write {
  update(before, Record(before.id)).adding("votes", amount)
}

fn status(name: Str) -> Record { Record(2).having("status", name) }

fn votes(number: Int) -> Record { Record(2).having("votes", number) }

fn delete_dry() -> Write { Write.delete("tasks", dry()) }

fn voting_board() -> Cache {
  holding([(ranked(), all_tasks()), (titles(), all_tasks()), (with_votes(6).count(), :count(0))])
}

fn open_board() -> Cache {
  holding([
    (open(), :rows([wash(), dry(), fold()])),
    (open().count(), :count(3)),
    (done(), :rows([iron()])),
    (done().count(), :count(1)),
  ])
}

test "a second vote from the same old number discards all that depends on votes" {
  var cache = voting_board()
  expect cache.report(vote(votes(4))) == [patched(ranked())]
  expect shown(cache, ranked()) == "Wash 5, Dry 5, Fold 1, Iron 0"

  expect cache.report(vote(votes(4))) == [discarded(ranked()), discarded(with_votes(6).count())]
  expect cache.get(ranked()) is none and cache.get(with_votes(6).count()) is none
  expect shown(cache, titles()) == "Wash, Dry, Fold, Iron"
}

test "two votes that give no old number both count" {
  var cache = voting_board()
  for _ in 0..2 { cache.report(vote(Record(2))) }
  expect shown(cache, ranked()) == "Dry 6, Wash 5, Fold 1, Iron 0"
  expect cache.get(with_votes(6).count()) == :count(1)
}

test "a repeated write discards the list that notices it, and its count" {
  (write, list, count) = each(
    (delete_dry(), "Wash, Fold", 2),
    (Write.insert("tasks", task(5, "Soak", "open", 0)), "Wash, Dry, Fold, Soak", 4),
    (update(status("open"), status("archived")), "Wash, Fold", 2),
  )

  var cache = open_board()
  cache.report(write)
  expect shown(cache, open()) == list and cache.get(open().count()) == :count(count)

  expect cache.report(write) == [discarded(open()), discarded(open().count())]
  expect cache.get(open()) is none and cache.get(open().count()) is none
  expect shown(cache, done()) == "Iron" and cache.get(done().count()) == :count(1)
}

test "a repeated write discards a reply in flight that it could change, but not a later one" {
  var cache = open_board()
  cache.report(delete_dry())
  of_titles = cache.start_fetch(titles())
  of_done = cache.start_fetch(done())
  cache.report(delete_dry())
  later = cache.start_fetch(titles())

  expect cache.finish_fetch(of_titles, :rows([wash(), fold(), iron()])) == :discarded
  expect cache.get(titles()) is none
  expect cache.finish_fetch(of_done, :rows([iron()])) == :kept
  expect cache.finish_fetch(later, :rows([wash(), fold(), iron()])) == :kept
}

test "a repeated write discards a held reply that it could change" {
  var cache = open_board()
  cache.report(delete_dry())
  sent = cache.start_write("tasks")
  expect cache.finish_fetch(cache.start_fetch(titles()), :rows([wash(), fold(), iron()])) == :held
  expect cache.finish_fetch(cache.start_fetch(done()), :rows([iron()])) == :held
  cache.report(delete_dry())

  expect cache.finish_write(sent) == [discarded(titles()), Notice { query: done(), outcome: :kept }]
  expect cache.get(titles()) is none
}

test "a wrong old title discards the list, and spares a count that doesn't depend on titles" {
  var cache = holding([(open(), :rows([wash(), dry(), fold()])), (open().count(), :count(3))])
  rename = update(Record(2).having("title", "Air"), Record(2).having("title", "Soak"))
  expect cache.report(rename) == [discarded(open())]
  expect cache.get(open().count()) == :count(3)
}

test "a delete with a wrong old title discards a count that the list's row would have patched" {
  count = with_votes(5).count()
  var cache = holding([(ranked(), all_tasks()), (count, :count(1))])
  expect cache.report(Write.delete("tasks", Record(1).having("title", "Rinse")))
    == [discarded(ranked()), discarded(count)]
}

test "a repeated delete that only gives its id isn't contradicted by a list with conditions" {
  var cache = holding([(open(), :rows([wash(), dry(), fold()])), (open().count(), :count(3))])
  cache.report(Write.delete("tasks", Record(2)))
  expect cache.report(Write.delete("tasks", Record(2))) == []
  expect cache.get(open().count()) == :count(2)
}

test "a list that a write couldn't change doesn't contradict it" {
  var cache = holding([(open(), :rows([wash(), dry(), fold()])), (open().count(), :count(3))])
  expect cache.report(update(status("done"), status("archived"))) == []
}

test "a repeated write that no list contradicts is believed" {
  var cache = holding([(open().count(), :count(3))])
  for _ in 0..2 { cache.report(delete_dry()) }
  expect cache.get(open().count()) == :count(1)
}

test "a list with no conditions contradicts a write to a record that it lacks, unless it's full" {
  (list, is_full) = each((titles(), false), (titles().first(5), false), (titles().first(4), true))
  var cache = holding([(list, all_tasks())])
  write =
    each(Write.delete("tasks", Record(9)), update(Record(9), Record(9).having("title", "Air")))
  expect cache.report(write) == if is_full { [] } else { [discarded(list)] }
}

test "a contradicted write reaches a count whose field it touches, wherever the number ends up" {
  count = with_votes(1).count()
  var cache = holding([(ranked(), all_tasks()), (count, :count(3))])
  write = each(update(votes(7), votes(8)), vote(votes(7), 0))
  expect cache.report(write) == [discarded(ranked()), discarded(count)]
}

test "a list contradicts an old number that fails its range, even if the sum would too" {
  var cache = holding([(with_votes(4), :rows([wash(), dry()]))])
  expect cache.report(vote(votes(1))) == [discarded(with_votes(4))]
}

test "a list that a write leaves alone doesn't contradict it, but still stops it being filled in" {
  tallies = Query("tasks").using(["votes"])
  var cache = holding([(titles(), all_tasks()), (tallies, all_tasks())])
  expect cache.report(vote(votes(4).having("title", "Air"))) == [patched(tallies)]
  expect cache.report(vote(Record(2).having("title", "Air"))) == [discarded(tallies)]
}
