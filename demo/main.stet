// A to-do app that holds two lists and a count, and hears of a few writes. The server's replies are
// written out, where a real app would send a request.

import stale { Answer, Cache, Query, Record, Write }

fn task(id: Int, title: Str, status: Str, due: Int) -> Record {
  Record(id).having("title", title).having("status", status).having("due", due)
}

fn with_status(status: Str) -> Query {
  Query("tasks").equal("status", status).using(["title"]).ascending("due")
}

fn text_of(answer: Answer?) -> Text {
  match answer {
    some(:rows(rows)) => "{rows.filter_map(row => row.get("title"))}"
    some(:count(count)) => "{count}"
    none => "(refetch)"
  }
}

fn show(cache: Cache, event: Str) {
  open = text_of(cache.get(with_status("open")))
  count = text_of(cache.get(with_status("open").count()))
  done = text_of(cache.get(with_status("done")))
  Console.print("{event}\n  open: {open}  count: {count}  done: {done}")
}

fn main() {
  var cache = Cache("sign-in 1")
  wash = task(1, "Wash", "open", 10)
  dry = task(2, "Dry", "open", 20)
  _ = cache.finish_fetch(cache.start_fetch(with_status("open")), :rows([wash, dry]))
  _ = cache.finish_fetch(cache.start_fetch(with_status("open").count()), :count(2))
  _ = cache.finish_fetch(cache.start_fetch(with_status("done")), :rows([]))
  show(cache, "Three results are fetched.")

  // The app's own write goes between start_write and finish_write.
  sent = cache.start_write("tasks")
  cache.report(Write.insert("tasks", task(3, "Soak", "open", 5)))
  cache.finish_write(sent)
  show(cache, "Soak is added, and all of it is known.")

  after = Record(1).having("status", "done")
  cache.report(Write.update("tasks", Record(1), after).rest_unchanged())
  show(cache, "Wash is done. The write only gives its status, and the open list has the rest.")

  before = Record(4).having("status", "someday")
  cache.report(Write.update("tasks", before, Record(4).having("status", "done")).rest_unchanged())
  show(cache, "A task that's in no list is done, so its title isn't known.")

  fetch = cache.start_fetch(with_status("done"))
  cache.report(
    Write.update("tasks", Record(1), Record(1).having("title", "Rinse")).rest_unchanged()
  )
  reply: Answer = :rows([task(1, "Wash", "done", 10), task(4, "Iron", "done", 40)])
  arrival = cache.finish_fetch(fetch, reply)
  show(cache, "Wash is renamed during the refetch, so the reply is {arrival}.")
}
