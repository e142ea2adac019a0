// The writes that were reported while a fetch was under way.
//
// The server may have answered before or after any of them. So for each record this keeps one
// Change, which leads to the record's latest state from every state that the reply might show.

part proofs/catching_up

import ./answer { Answer, Outcome }
import ./change { Change, Moves, change_for, may_affect }
import ./facts { Facts, filled, is_filled_step }
import ./meaning { Table, adds_to, is_answer, is_known_outside, looks_same, says_enough_for_reply }
import ./query { Query }
import ./record { Record }
import ./value { Value }
import ./write { Write }

pub type Missed {
  changes: Map<Value, Change> = Map(),
  // For a page, the order that `changes` would have if the app had given the old values itself. It
  // would have no entry for a record until a write made a difference with those values known. This
  // is none until the two orders can differ.
  filled_order: Set<Value>? = none,
  // Whether there were also writes that nobody could describe, or that a list contradicted.
  internal readonly has_gap: Bool = false,
}
  // No reply can catch up across a gap, so nothing is kept for one.
  claim if @has_gap { @changes.is_empty() and @filled_order is none }

// Whether a reply that was read from the table `seen` can catch up with the table `now`.
pub spec fn Missed.leads(self, query: Query, seen: Table, now: Table) -> Bool {
  @has_gap or every id: Value { @covers(query, id, seen.get(id), now.get(id)) }
}

spec fn Missed.covers(self, query: Query, id: Value, seen: Record?, now: Record?) -> Bool {
  change = @changes.get(id) else return looks_same(query, seen, now)
  change.after.id == id and change.describes(query, seen, now) and change.describes(query, now, now)
}

pub spec fn Missed.is_empty(self) -> Bool { @changes.is_empty() and not @has_gap }

// Whether enough is known of every missed write that a reply which is right can catch up.
pub spec fn Missed.is_known(self, query: Query) -> Bool {
  not @has_gap and every id: Value {
    if @changes.get(id) is some(change) {
      not query.is_count
        and query.limit is none
        and (change.is_known_edit() or change.has_known_end(query))
    }
  }
}

pub fn Missed.new() -> Missed {
  claim result.is_empty()
  claim every query: Query {
    every table: Table { result.leads(query, table, table) }
  }

  Missed {}
}

pub fn Missed.add(edit self, query: Query, write: Write, facts: Facts? = none) {
  proved require adds_to(filled(write, facts), write)
  claim if is_known_outside(query, write) or not may_affect(query, write) {
    identical(self, old self)
  }

  claim @has_gap == old @has_gap
  claim if (old self).is_known(query) and says_enough_for_reply(query, filled(write, facts)) {
    @is_known(query)
  }

  claim every seen: Table, before: Table, after: Table {
    if (old self).leads(query, seen, before)
        and is_filled_step(query, write, facts, before, after) {
      @leads(query, seen, after)
    }
  }

  if @has_gap { return }

  // A change is kept even if the facts show that it made no difference, since it may say where the
  // record ended up, which an earlier or a later write leaves unknown.
  latest = change_for(query, write, facts) else return
  id = latest.after.id
  whole = if @changes.get(id) is some(earlier) { joined(query, earlier, latest) } else { latest }
  if query.limit is not none {
    if facts is some(known) and not may_affect(query, known.write) {
      if @filled_order is none { @filled_order = Set.of(@changes.keys()) }
    } else if edit @filled_order is some(order) {
      order.add(id)
    }
  }

  @changes[id] = or_already_seen(whole)
}

pub fn Missed.add_gap(edit self) { self = Missed { has_gap: true } }

// Brings a reply up to date. If the outcome is :discarded, the reply mustn't be used.
pub fn Missed.catch_up(self, query: Query, edit reply: Answer) -> Outcome {
  claim if @is_empty() { result == :kept }
  claim if @has_gap { result == :discarded }
  claim if result == :kept { identical(reply, old reply) }
  claim every seen: Table, now: Table {
    if @leads(query, seen, now) and is_answer(query, seen, old reply) {
      if result == :discarded { not @is_known(query) } else { is_answer(query, now, reply) }
    }
  }

  // A full page survives the loss of a row only if another has pushed it off first, so the order of
  // the changes matters. Trying both means that filling in a write is never worse than leaving it
  // as it was, nor than giving its old values by hand.
  if @filled_order is some(order) and order.any(id => order.position(id) != @changes.position(id)) {
    var second = copy reply
    outcome = @in_order(order).apply_changes(query, edit second)
    if outcome != :discarded {
      reply = second
      return outcome
    }
  }

  @apply_changes(query, edit reply)
}

// Returns the same changes, with these records' first.
fn Missed.in_order(self, order: Set<Value>) -> Missed {
  claim result.has_gap == @has_gap
  claim every id: Value { identical(result.changes.get(id), @changes.get(id)) }

  var changes = Map<Value, Change>()
  for id in order {
    if @changes.get(id) is some(change) { changes[id] = change }
  }

  for id, change in @changes { changes[id] = change }

  Missed { changes, has_gap: @has_gap }
}

fn Missed.apply_changes(self, query: Query, edit reply: Answer) -> Outcome {
  claim if @is_empty() { result == :kept }
  claim if @has_gap { result == :discarded }
  claim if result == :kept { identical(reply, old reply) }
  claim every seen: Table, now: Table {
    if @leads(query, seen, now) and is_answer(query, seen, old reply) {
      if result == :discarded { not @is_known(query) } else { is_answer(query, now, reply) }
    }
  } by {
    if result != :discarded { last_change_arrives(self, query, seen, now, reply) }
  }

  if @has_gap { return :discarded }

  var outcome = Outcome.kept
  for at in 0..@changes.size {
    invariant outcome != :discarded and @has_caught_up(query, old reply, at, reply)
    invariant if outcome == :kept { identical(reply, old reply) }

    match reply.apply(query, @changes.value_at(at)) {
      :kept => {}
      :patched => outcome = :patched
      :discarded => {
        prove every seen: Table, now: Table {
          if @leads(query, seen, now) and is_answer(query, seen, old reply) { not @is_known(query) }
        } by {
          next_change_leads(self, query, seen, now, at)
        }

        return :discarded
      }
    }

    prove every seen: Table, now: Table {
      if @leads(query, seen, now) and is_answer(query, seen, old reply) {
        is_answer(query, mixed(seen, now, @changes.keys()[..at + 1]), reply)
      }
    } by {
      next_change_leads(self, query, seen, now, at)
    }
  }

  outcome
}

// Widens a change to allow for a reply that already shows where it ends.
fn or_already_seen(take change: Change) -> Change {
  var wider = change
  if wider.moves.enters { wider.moves.stays_in = true }
  if wider.moves.leaves { wider.moves.stays_out = true }
  wider
}

// Returns one change that stands for two changes to the same record, made in turn.
fn joined(query: Query, first: Change, second: Change) -> Change {
  claim result.after.id == second.after.id or first.after.id != second.after.id
  claim every start: Record?, middle: Record?, end: Record? {
    if first.after.id == second.after.id
        and first.describes(query, start, middle)
        and second.describes(query, middle, end) {
      result.describes(query, start, end)
    }
  }

  claim if second.has_known_end(query) or (first.has_known_end(query) and second.is_known_edit()) {
    result.has_known_end(query)
  }

  claim if first.is_known_edit() and second.is_known_edit() { result.is_known_edit() }

  a = first.moves
  b = second.moves
  moves = Moves {
    stays_out: (a.stays_out and b.stays_out) or (a.enters and b.leaves),
    enters: (a.stays_out and b.enters) or (a.enters and b.stays_in),
    leaves: (a.leaves and b.stays_out) or (a.stays_in and b.leaves),
    stays_in: (a.stays_in and b.stays_in) or (a.leaves and b.enters),
  }

  // Nothing follows a record's fields while it's out, so they may all be different on its return.
  if (a.stays_out or a.leaves) and b.enters {
    changed = if first.makes_no_difference() { second.changed } else { query.fields }
    return Change { moves, after: second.after, changed }
  }

  var after = second.after
  for at, field in query.fields {
    invariant every each: Text {
      second.after.get(each) is none or after.get(each) is not none
    }

    invariant every each in query.fields[..at] {
      second.changed.has(each) or first.after.get(each) is none or after.get(each) is not none
    }

    invariant every each: Text {
      after.get(each) == second.after.get(each)
        or (query.fields.has(each)
          and not second.changed.has(each)
          and after.get(each) == first.after.get(each))
    }

    if not second.changed.has(field) and first.after.get(field) is some(value) {
      after.put(field, value)
    }
  }

  changed = query.fields.filter(field => first.changed.has(field) or second.changed.has(field))
  Change { moves, after, changed }
}
