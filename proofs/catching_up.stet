// The proof that a reply catches up, one record at a time.

part of missed

import ../meaning { is_in }

// The table that the reply shows once these records have been brought up to date.
spec fn mixed(seen: Table, now: Table, ids: [Value]) -> Table {
  claim every id: Value {
    identical(result.get(id), if ids.has(id) { now.get(id) } else { seen.get(id) })
  }

  last = ids.last() else return seen
  rest = mixed(seen, now, ids[..ids.size - 1])
  if now.get(last) is some(record) { rest.with_entry(last, record) } else { rest.without(last) }
}

spec fn Missed.has_caught_up(self, query: Query, reply: Answer, done: Int, answer: Answer) -> Bool {
  require 0 <= done <= @changes.size

  every seen: Table, now: Table {
    if @leads(query, seen, now) and is_answer(query, seen, reply) {
      is_answer(query, mixed(seen, now, @changes.keys()[..done]), answer)
    }
  }
}

proof fn next_change_leads(missed: Missed, query: Query, seen: Table, now: Table, at: Int) {
  require 0 <= at < missed.changes.size, not missed.has_gap

  ids = missed.changes.keys()
  claim if missed.leads(query, seen, now) {
    missed.changes.value_at(at)
      .leads(query, mixed(seen, now, ids[..at]), mixed(seen, now, ids[..at + 1]))
  }
}

proof fn last_change_arrives(
  missed: Missed,
  query: Query,
  seen: Table,
  now: Table,
  answer: Answer,
) {
  require not missed.has_gap

  whole = mixed(seen, now, missed.changes.keys())
  claim if missed.leads(query, seen, now) and is_answer(query, whole, answer) {
    is_answer(query, now, answer)
  }

  if missed.leads(query, seen, now) { meaning.answers_carry_over(query, whole, now, answer) }
}
