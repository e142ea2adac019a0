// An app that makes a new cache at each sign-in, and then makes the same first calls as before.

import stale { Answer, Cache, FetchEnded, Notice, Query, Record, Write }

fn list() -> Query { Query("tasks").equal("status", "open").using(["title"]) }

fn count() -> Query { Query("tasks").count() }

fn just(id: Int, title: Str) -> Answer { :rows([Record(id).having("title", title)]) }

test "a reply is refused by a cache with another name, and is still good in its own" {
  (first_name, second_name) = each(
    ("1", "2"),
    ("a", "A"),
    ("A", "a"),
    ("", "a"),
    ("a", ""),
    ("a", "a "),
    ("\u{e9}", "e\u{301}"),
  )

  var first = Cache(first_name), second = Cache(second_name)
  of_first = first.start_fetch(list())
  of_second = second.start_fetch(list())

  expect second.finish_fetch(of_first, just(1, "Old")) fails FetchEnded {}
  expect second.get(list()) is none
  expect second.finish_fetch(of_second, just(2, "New")) == :kept
  expect second.get(list()) == just(2, "New")

  expect first.finish_fetch(of_first, just(1, "Old")) == :kept
  expect first.get(list()) == just(1, "Old") and second.get(list()) == just(2, "New")
}

test "canceling another cache's fetch leaves this one's under way" {
  var first = Cache("1"), second = Cache("2")
  of_first = first.start_fetch(count())
  of_second = second.start_fetch(count())

  second.cancel_fetch(of_first)
  expect second.finish_fetch(of_second, :count(4)) == :kept and second.get(count()) == :count(4)
}

test "finishing another cache's write doesn't get this one's counted twice" {
  var first = Cache("1"), second = Cache("2")
  of_first = first.start_write("tasks")
  of_second = second.start_write("tasks")
  expect second.finish_fetch(second.start_fetch(count()), :count(6)) == :held
  expect first.finish_fetch(first.start_fetch(list()), just(1, "Old")) == :held

  expect second.finish_write(of_first) == [] and second.get(count()) is none
  second.report(Write.insert("tasks", Record(6)))
  expect second.finish_write(of_second) == [Notice { query: count(), outcome: :discarded }]
  expect second.get(count()) is none
  expect second.finish_fetch(second.start_fetch(count()), :count(6)) == :kept
  expect second.get(count()) == :count(6)

  // The write is still good in its own cache.
  expect first.finish_write(of_first) == [Notice { query: list(), outcome: :kept }]
}

test "a cache keeps its name through discard_all" {
  var cache = Cache("1")
  earlier = cache.start_fetch(count())
  cache.discard_all()
  later = cache.start_fetch(count())
  expect cache.finish_fetch(earlier, :count(1)) == :discarded
  expect cache.finish_fetch(later, :count(2)) == :kept and cache.get(count()) == :count(2)
}

test "a lost write outlasts discard_all, but doesn't hold up a cache with a new name" {
  var first = Cache("1"), second = Cache("2")
  _ = first.start_write("tasks")
  first.discard_all()
  expect first.finish_fetch(first.start_fetch(count()), :count(5)) == :held
  expect second.finish_fetch(second.start_fetch(count()), :count(5)) == :kept
  expect first.get(count()) is none and second.get(count()) == :count(5)
}

test "discard_table takes account of the old cache's write, whether or not a reply showed it" {
  var first = Cache("1"), second = Cache("2")
  sent = first.start_write("tasks")
  expect second.finish_fetch(second.start_fetch(count()), :count(each(5, 6))) == :kept
  slow = second.start_fetch(count())

  first.finish_write(sent)
  expect second.discard_table("tasks") == [Notice { query: count(), outcome: :discarded }]
  expect second.finish_fetch(slow, :count(each(5, 6))) == :discarded
  expect second.get(count()) is none
  expect second.finish_fetch(second.start_fetch(count()), :count(6)) == :kept
}
