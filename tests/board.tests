// A board of four tasks, and its lists, for tests to share.

import stale { Answer, Cache, Notice, Query, Record, ToValue }

pub fn titled(id: Int, title: Str) -> Record { Record(id).having("title", title) }

// A task is due on the day that's ten times its id.
pub fn task(id: Int, title: Str, status: Str, votes: any ToValue) -> Record {
  titled(id, title).having("status", status).having("votes", votes).having("due", id * 10)
}

pub fn wash(votes: Int = 5) -> Record { task(1, "Wash", "open", votes) }

pub fn dry(votes: Int = 4) -> Record { task(2, "Dry", "open", votes) }

pub fn fold(votes: Int = 1) -> Record { task(3, "Fold", "open", votes) }

pub fn iron() -> Record { task(4, "Iron", "done", 0) }

pub fn all_tasks() -> Answer { :rows([wash(), dry(), fold(), iron()]) }

pub fn titles() -> Query { Query("tasks").using(["title"]) }

pub fn open() -> Query { titles().equal("status", "open") }

pub fn done() -> Query { titles().equal("status", "done") }

pub fn ranked() -> Query { titles().descending("votes") }

pub fn load(edit cache: Cache, query: Query, reply: Answer) {
  expect cache.finish_fetch(cache.start_fetch(query), reply) == :kept
}

pub fn holding(results: [(Query, Answer)]) -> Cache {
  var cache = Cache("1")
  for (query, reply) in results { load(edit cache, query, reply) }
  cache
}

// The rows that a list has for these tasks, which hold just its own fields.
pub fn rows_of(list: Query, tasks: [Record]) -> Answer {
  :rows(tasks.map(task => {
    var row = Record(task.id)
    for field in list.fields { row.set(field, task.get(field) else panic("no {field}")) }
    row
  }))
}

// A fresh list's titles, each with its votes if the list has them, or else none.
pub fn shown(cache: Cache, list: Query) -> Text? {
  some(:rows(rows)) = cache.get(list) else return none
  rows
    .map(
      row => [row.get("title"), row.get("votes")]
        .filter_map(value => value.map(v => "{v}"))
        .join(" ")
    )
    .join(", ")
}

pub fn patched(query: Query) -> Notice { Notice { query, outcome: :patched } }

pub fn discarded(query: Query) -> Notice { Notice { query, outcome: :discarded } }
