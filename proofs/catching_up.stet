// The proof that a reply catches up, one record at a time.

part of missed

import ../meaning { is_in }

// Whether these are the positions of all the entries.
spec fn Missed.is_order(self, order: [Int]) -> Bool {
  (every at in order { 0 <= at < @entries.size }) and every at in 0..@entries.size { order.has(at) }
}

// The table that the reply shows once the records at these positions have been brought up to date.
spec fn Missed.mixed(self, seen: Table, now: Table, done: [Int]) -> Table {
  claim every id: Value {
    identical(
      result.get(id),
      if @entries.position(id) is some(at) and done.has(at) { now.get(id) } else { seen.get(id) },
    )
  }

  last = done.last() else return seen
  rest = @mixed(seen, now, done[..done.size - 1])
  if not (0 <= last < @entries.size) { return rest }
  id = @entries.key_at(last)
  if now.get(id) is some(record) { rest.with_entry(id, record) } else { rest.without(id) }
}

spec fn Missed.has_caught_up(
  self,
  query: Query,
  reply: Answer,
  done: [Int],
  answer: Answer,
) -> Bool {
  every seen: Table, now: Table {
    if @leads(query, seen, now) and is_answer(query, seen, reply) {
      is_answer(query, @mixed(seen, now, done), answer)
    }
  }
}

proof fn next_change_leads(missed: Missed, order: [Int], done: Int, query: Query) {
  require 0 <= done < order.size, missed.is_order(order), not missed.is_spoiled
  claim every seen: Table, now: Table {
    if missed.leads(query, seen, now) {
      missed.entries.value_at(order[done]).change.leads(
        query,
        missed.mixed(seen, now, order[..done]),
        missed.mixed(seen, now, order[..done + 1]),
      )
    }
  }
}

proof fn last_change_arrives(
  missed: Missed,
  order: [Int],
  query: Query,
  seen: Table,
  now: Table,
  answer: Answer,
) {
  require missed.is_order(order), not missed.is_spoiled, missed.leads(query, seen, now)

  whole = missed.mixed(seen, now, order)
  claim if is_answer(query, whole, answer) { is_answer(query, now, answer) }

  meaning.answers_carry_over(query, whole, now, answer)
}
