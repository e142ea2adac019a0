// The writes that were reported while a fetch was under way.
//
// The server may have answered before or after any of them. So for each record this keeps one
// Change, which leads to the record's latest state from every state that the reply might show.

part proofs/catching_up

import ./answer { Answer, Outcome }
import ./change { Change, Moves, change_for, could_change_if_true }
import ./facts { Facts }
import ./meaning { Table, is_answer, looks_same, says_enough_for_reply }
import ./query { Query }
import ./record { Record }
import ./value { Value }

pub type Missed {
  // By id, in the order that the records were first written to.
  entries: Map<Value, Entry> = Map(),
  next_turn: Int = 0,
  // Whether there were also writes that nobody could describe, or that a list contradicted.
  internal readonly is_spoiled: Bool = false,
}
  // The reply to a spoiled fetch can't catch up, so nothing is kept for it.
  claim if @is_spoiled { @entries.is_empty() and @next_turn == 0 }

// A record's turn is that of the first write to it that `takes_turn`, or else `last_turn`. So turns
// give the order that the entries would have if the app had given the old values by hand.
type Entry { change: Change, turn: Int }

const last_turn = Int.max_value()

// Whether a reply that was read from the table `seen` can catch up with the table `now`.
pub spec fn Missed.leads(self, query: Query, seen: Table, now: Table) -> Bool {
  @is_spoiled or every id: Value { @covers(query, id, seen.get(id), now.get(id)) }
}

spec fn Missed.covers(self, query: Query, id: Value, seen: Record?, now: Record?) -> Bool {
  change = @entries.get(id)?.change else return looks_same(query, seen, now)
  change.after.id == id and change.describes(query, seen, now) and change.describes(query, now, now)
}

pub spec fn Missed.is_empty(self) -> Bool { @entries.is_empty() and not @is_spoiled }

// Whether enough is known of every missed write that a reply which is right can catch up.
pub spec fn Missed.is_known(self, query: Query) -> Bool {
  not @is_spoiled and every id: Value {
    if @entries.get(id)?.change is some(change) {
      not query.is_count
        and query.limit is none
        and (change.is_known_edit() or change.has_known_end(query))
    }
  }
}

// Whether catching up did all that it should, if it took a reply from `earlier` to `later`.
pub spec fn Missed.is_right_outcome(
  self,
  query: Query,
  earlier: Answer,
  later: Answer,
  outcome: Outcome,
) -> Bool {
  (if @is_empty() { outcome == :kept })
    and (if @is_spoiled { outcome == :discarded })
    and (if outcome == :kept { identical(later, earlier) })
    and every seen: Table, now: Table {
      if @leads(query, seen, now) and is_answer(query, seen, earlier) {
        if outcome == :discarded { not @is_known(query) } else { is_answer(query, now, later) }
      }
    }
}

pub fn Missed.new() -> Missed {
  claim result.is_empty()
  claim every query: Query {
    every table: Table { result.leads(query, table, table) }
  }

  Missed {}
}

// Takes in a write to the query's table. Leave out one that couldn't change the query.
pub fn Missed.add(edit self, query: Query, facts: Facts) {
  proved require facts.given.table == query.table
  claim @is_spoiled == old @is_spoiled
  claim if (old self).is_known(query) and says_enough_for_reply(query, facts.fullest()) {
    @is_known(query)
  }

  claim every seen: Table, before: Table, after: Table {
    if (old self).leads(query, seen, before) and facts.are_step(query, before, after) {
      @leads(query, seen, after)
    }
  }

  if @is_spoiled { return }

  // A change is kept even if the facts show that it made no difference, since it may say where the
  // record ended up, which an earlier or a later write leaves unknown.
  latest = change_for(query, facts)
  turn = if takes_turn(query, facts) { @next_turn } else { last_turn }
  @next_turn += 1

  id = latest.after.id
  @entries[id] = match @entries.get(id) {
    some(earlier) => Entry {
      change: or_already_seen(joined(query, earlier.change, latest)),
      turn: min(earlier.turn, turn),
    }
    none => Entry { change: or_already_seen(latest), turn }
  }
}

// Whether a write that was missed would still have made an entry if the app had given its old
// values by hand. The order only matters to a page, so for any other query each write takes its
// turn.
fn takes_turn(query: Query, facts: Facts) -> Bool {
  query.limit is none or not facts.were_filled_in() or could_change_if_true(query, facts.fullest())
}

pub fn Missed.spoil(edit self) { self = Missed { is_spoiled: true } }

// Brings a reply up to date. If the outcome is :discarded, the reply mustn't be used.
pub fn Missed.catch_up(self, query: Query, edit reply: Answer) -> Outcome {
  claim @is_right_outcome(query, old reply, reply, result)

  if @is_spoiled { return :discarded }

  // A full page survives the loss of a row only if another has pushed it off first, so the order of
  // the changes matters. Trying both means that filling in a write is never worse than leaving it
  // as it was, nor than giving its old values by hand.
  as_written = List.filled_by(@entries.size, at => at)
  by_turn = as_written.sorted_by(at => @entries.value_at(at).turn)
  if by_turn != as_written {
    var attempt = copy reply
    outcome = @apply_in_order(by_turn, query, edit attempt)
    if outcome != :discarded {
      reply = attempt
      return outcome
    }
  }

  @apply_in_order(as_written, query, edit reply)
}

// Applies the changes at these positions, one after another.
fn Missed.apply_in_order(self, order: [Int], query: Query, edit reply: Answer) -> Outcome {
  proved require not @is_spoiled, @is_order(order)
  claim @is_right_outcome(query, old reply, reply, result) by {
    prove every seen: Table, now: Table {
      if result != :discarded and @leads(query, seen, now) and is_answer(query, seen, old reply) {
        is_answer(query, now, reply)
      }
    } by {
      last_change_arrives(self, order, query, seen, now, reply)
    }
  }

  var outcome = Outcome.kept
  for done, at in order {
    invariant outcome != :discarded and @has_caught_up(query, old reply, order[..done], reply)
    invariant if outcome == :kept { identical(reply, old reply) }

    proof next_change_leads(self, order, done, query)
    match reply.apply(query, @entries.value_at(at).change) {
      :kept => {}
      :patched => outcome = :patched
      :discarded => return :discarded
    }
  }

  outcome
}

// Widens a change to allow for a reply that already shows where it ends.
fn or_already_seen(take change: Change) -> Change {
  var wider = change
  if wider.moves.enters { wider.moves.stays_in = true }
  if wider.moves.leaves { wider.moves.stays_out = true }
  wider
}

// Returns one change that stands for two changes to the same record, made in turn.
fn joined(query: Query, first: Change, second: Change) -> Change {
  claim result.after.id == second.after.id or first.after.id != second.after.id
  claim every start: Record?, middle: Record?, end: Record? {
    if first.after.id == second.after.id
        and first.describes(query, start, middle)
        and second.describes(query, middle, end) {
      result.describes(query, start, end)
    }
  }

  claim if second.has_known_end(query) or (first.has_known_end(query) and second.is_known_edit()) {
    result.has_known_end(query)
  }

  claim if first.is_known_edit() and second.is_known_edit() { result.is_known_edit() }

  a = first.moves
  b = second.moves
  moves = Moves {
    stays_out: (a.stays_out and b.stays_out) or (a.enters and b.leaves),
    enters: (a.stays_out and b.enters) or (a.enters and b.stays_in),
    leaves: (a.leaves and b.stays_out) or (a.stays_in and b.leaves),
    stays_in: (a.stays_in and b.stays_in) or (a.leaves and b.enters),
  }

  // Nothing follows a record's fields while it's out, so they may all be different on its return.
  if (a.stays_out or a.leaves) and b.enters {
    changed = if first.makes_no_difference() { second.changed } else { query.fields }
    return Change { moves, after: second.after, changed }
  }

  var after = second.after
  for at, field in query.fields {
    invariant every each: Text {
      second.after.get(each) is none or after.get(each) is not none
    }

    invariant every each in query.fields[..at] {
      second.changed.has(each) or first.after.get(each) is none or after.get(each) is not none
    }

    invariant every each: Text {
      after.get(each) == second.after.get(each)
        or (query.fields.has(each)
          and not second.changed.has(each)
          and after.get(each) == first.after.get(each))
    }

    if not second.changed.has(field) and first.after.get(field) is some(value) {
      after.put(field, value)
    }
  }

  changed = query.fields.filter(field => first.changed.has(field) or second.changed.has(field))
  Change { moves, after, changed }
}
