// The writes that were reported while a fetch was under way.
//
// The server may have answered before or after any of them. So for each record this keeps one
// Change, which leads to the record's latest state from every state that the reply might show.

import ./answer { Answer, Outcome }
import ./change { Change, Moves, change_for }
import ./query { Query }
import ./record { Record }
import ./value { Value }
import ./write { Write }

pub type Missed {
  changes: Map<Value, Change> = Map(),
  // Whether there were also writes that nobody could describe.
  has_gap: Bool = false,
}

pub fn Missed.new() -> Missed { Missed {} }

pub fn Missed.add(edit self, query: Query, write: Write) {
  latest = change_for(query, write) else return
  id = latest.after.id
  whole = if @changes.get(id) is some(earlier) { joined(query, earlier, latest) } else { latest }
  @changes[id] = or_already_seen(whole)
}

pub fn Missed.add_gap(edit self) { @has_gap = true }

// Brings a reply up to date. If the outcome is :discarded, the reply mustn't be used.
pub fn Missed.catch_up(self, query: Query, edit reply: Answer) -> Outcome {
  if @has_gap { return :discarded }

  var outcome = Outcome.kept
  for _, change in @changes {
    match reply.apply(query, change) {
      :kept => {}
      :patched => outcome = :patched
      :discarded => return :discarded
    }
  }

  outcome
}

// Widens a change to allow for a reply that already shows where it ends.
fn or_already_seen(take change: Change) -> Change {
  var wider = change
  if wider.moves.enters { wider.moves.stays_in = true }
  if wider.moves.leaves { wider.moves.stays_out = true }
  wider
}

// Returns one change that stands for two changes to the same record, made in turn.
fn joined(query: Query, first: Change, second: Change) -> Change {
  a = first.moves
  b = second.moves
  moves = Moves {
    stays_out: (a.stays_out and b.stays_out) or (a.enters and b.leaves),
    enters: (a.stays_out and b.enters) or (a.enters and b.stays_in),
    leaves: (a.leaves and b.stays_out) or (a.stays_in and b.leaves),
    stays_in: (a.stays_in and b.stays_in) or (a.leaves and b.enters),
  }

  // Nothing follows a record's fields while it's out, so they may all be different on its return.
  if (a.stays_out or a.leaves) and b.enters {
    return Change { moves, after: second.after, changed: query.fields }
  }

  var after = second.after
  for field in query.fields {
    if not second.changed.has(field) and first.after.get(field) is some(value) {
      after.put(field, value)
    }
  }

  changed = query.fields.filter(field => first.changed.has(field) or second.changed.has(field))
  Change { moves, after, changed }
}
