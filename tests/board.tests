// A board of four tasks, and its lists, for tests to share.

import stale { Answer, Cache, Notice, Query, Record }

pub fn task(id: Int, title: Str, status: Str, votes: Int) -> Record {
  Record(id).having("title", title).having("status", status).having("votes", votes)
}

pub fn wash() -> Record { task(1, "Wash", "open", 5) }

pub fn dry(votes: Int = 4) -> Record { task(2, "Dry", "open", votes) }

pub fn fold() -> Record { task(3, "Fold", "open", 1) }

pub fn iron() -> Record { task(4, "Iron", "done", 0) }

pub fn all_tasks() -> Answer { :rows([wash(), dry(), fold(), iron()]) }

pub fn titles() -> Query { Query("tasks").using(["title"]) }

pub fn open() -> Query { titles().equal("status", "open") }

pub fn done() -> Query { titles().equal("status", "done") }

pub fn ranked() -> Query { titles().descending("votes") }

pub fn holding(results: [(Query, Answer)]) -> Cache {
  var cache = Cache("1")
  for (query, reply) in results {
    expect cache.finish_fetch(cache.start_fetch(query), reply) == :kept
  }

  cache
}

// A fresh list's titles, each with its votes if the list has them, or else none.
pub fn shown(cache: Cache, list: Query) -> Text? {
  some(:rows(rows)) = cache.get(list) else return none
  rows
    .map(
      row => [row.get("title"), row.get("votes")]
        .filter_map(value => value.map(v => "{v}"))
        .join(" ")
    )
    .join(", ")
}

pub fn patched(query: Query) -> Notice { Notice { query, outcome: :patched } }

pub fn discarded(query: Query) -> Notice { Notice { query, outcome: :discarded } }
