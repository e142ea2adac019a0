// A backlog that's so long that a test runs out of steps if each call's work grows with it.

import random
import stale { Cache, Notice, PendingWrite, Query }

const write_count = 100_000
const writes_per_reply = 10_000

type Order = oldest_first | newest_first | shuffled

fn positions_in(order: Order) -> List<Int> {
  var positions = List.filled_by(write_count, at => at), rng = random.new(1)
  match order {
    :oldest_first => {}
    :newest_first => positions.reverse()
    :shuffled => rng.shuffle(edit positions)
  }

  positions
}

fn list_after(at: Int) -> Query { Query("tasks").equal("list", at) }

test "in whatever order a backlog of writes finishes, each reply is let go with its last" {
  var cache = Cache("1"), sent = List<PendingWrite>()
  _ = cache.start_write("people")

  // How many writes each reply still waits for, by the position of the last one before it came.
  var awaited = Map<Int, Int>()
  for at in 0..write_count {
    sent.push(cache.start_write("tasks"))
    if sent.size % writes_per_reply == 0 {
      expect cache.finish_fetch(cache.start_fetch(list_after(at)), :rows([])) == :held
      awaited[at] = sent.size
    }
  }

  for at in positions_in(each(Order.all)) {
    var due = List<Notice>()
    for last, edit count in awaited {
      if at > last { continue }
      count -= 1
      if count == 0 { due.push(Notice { query: list_after(last), outcome: :kept }) }
    }

    notices = cache.finish_write(sent[at])
    expect notices.size == due.size and due.all(notice => notices.has(notice))
  }

  expect awaited.all((last, _) => cache.get(list_after(last)) == :rows([]))
}
