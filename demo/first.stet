// README.md's first example. A test checks that it's the same from the import on.

import stale { Cache, Query, Record, Write }

fn task(id: Int, title: Str, votes: Int) -> Record {
  Record(id).having("title", title).having("votes", votes)
}

fn show(cache: Cache, query: Query) {
  match cache.get(query) {
    some(:rows(rows)) => for row in rows {
      title = row.get("title")?.as_text() else "(no title)"
      votes = row.get("votes")?.as_int() else 0
      Console.print("{title} has {votes} votes")
    }
    some(:count(count)) => Console.print("{count} tasks")
    none => Console.print("Fetch it again.")
  }
}

fn main() {
  sign_ins = 1  // Add one at each sign-in, so that no two caches have the same name.
  var cache = Cache("{sign_ins}")
  top = Query("tasks").using(["title"]).descending("votes").first(20)

  fetch = cache.start_fetch(top)

  // Send the request here. If it fails, call cache.cancel_fetch(fetch).
  _ = cache.finish_fetch(fetch, :rows([task(2, "Dry", 4)]))

  sent = cache.start_write("tasks")

  // Send the write here, and report it if it succeeds. If you can't tell, as after a timeout, call
  // cache.discard_table("tasks"). Finish it whatever happens.
  notices = cache.report(Write.insert("tasks", task(1, "Wash", 5))) + cache.finish_write(sent)

  for notice in notices { show(cache, notice.query) }
}
