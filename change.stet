// What a write may have done to one record, as one query sees it.

part proofs/narrowing

import ./facts { Clues, Facts, no_clues }
import ./meaning {
  Table, could_change, is_in, is_known_outside, is_part_of, is_summed, is_true_of, looks_same,
  is_plain_edit, tells_end, tells_start, leaves_alone,
}
import ./query { Query }
import ./record { Record, id_field }
import ./sides { ends_in, may_turn, was_in }
import ./value { Value }
import ./write { Write }

// A record is "in" if it exists and meets the query's conditions. Each flag is true unless what's
// known rules that move out, so the less is known, the more are true.
pub data Moves { stays_out: Bool, enters: Bool, leaves: Bool, stays_in: Bool }

pub spec fn Moves.allows(self, before: Bool, after: Bool) -> Bool {
  match (before, after) {
    (false, false) => @stays_out
    (false, true) => @enters
    (true, false) => @leaves
    (true, true) => @stays_in
  }
}

pub spec fn Moves.narrows(self, other: Moves) -> Bool {
  (if @stays_out { other.stays_out })
    and (if @enters { other.enters })
    and (if @leaves { other.leaves })
    and if @stays_in { other.stays_in }
}

pub data Change {
  moves: Moves,
  // The record's id, and those of the query's fields whose values are known if it ends up in.
  after: Record,
  // Those of the query's fields that may have changed, if it stayed in.
  changed: List<Text>,
}

// Whether a change is a true account of how a record went from `before` to `after`.
pub spec fn Change.describes(self, query: Query, before: Record?, after: Record?) -> Bool {
  starts_in = is_in(query, before)
  @moves.allows(starts_in, is_in(query, after))
    and (if starts_in { before?.id == @after.id })
    and (every field in @changed { query.fields.has(field) })
    and (every field: Text {
      @after.get(field) is none or field == id_field or query.fields.has(field)
    })
    and if is_in(query, after) and after is some(new) {
      is_part_of(@after, new)
        and if starts_in and before is some(was) {
          every field in query.fields {
            @changed.has(field) or was.value(field) == new.value(field)
          }
        }
    }
}

// Whether a change accounts for all that the query can see of the difference between two tables.
pub spec fn Change.leads(self, query: Query, before: Table, after: Table) -> Bool {
  @describes(query, before.get(@after.id), after.get(@after.id)) and every id: Value {
    id == @after.id or looks_same(query, before.get(id), after.get(id))
  }
}

// Whether it's certain if the record ends up in, and its whole row is known if it does.
pub spec fn Change.has_known_end(self, query: Query) -> Bool {
  not (@moves.enters or @moves.stays_in)
    or (not (@moves.leaves or @moves.stays_out)
      and every field in query.fields { @after.get(field) is not none })
}

pub spec fn Change.has_known_start(self) -> Bool {
  not (@moves.stays_out or @moves.enters) or not (@moves.leaves or @moves.stays_in)
}

// Whether the record stays in or stays out, and each value that may have changed is known.
pub spec fn Change.is_known_edit(self) -> Bool {
  not (@moves.enters or @moves.leaves) and every field in @changed { @after.get(field) is not none }
}

pub spec fn Change.knows_all_of(self, query: Query, write: Write) -> Bool {
  (if tells_end(query, write) { @has_known_end(query) })
    and (if tells_start(query, write) { @has_known_start() })
    and (if is_plain_edit(query, write) { @is_known_edit() })
    and every field in @changed { not leaves_alone(write, field) }
}

// Whether a change says all that another does.
pub spec fn Change.narrows(self, other: Change) -> Bool {
  @moves.narrows(other.moves)
    and @after.id == other.after.id
    and (every field in @changed { other.changed.has(field) })
    and every field: Text {
      other.after.get(field) is none or @after.get(field) == other.after.get(field)
    }
}

pub fn Change.makes_no_difference(self) -> Bool {
  not (@moves.enters or @moves.leaves) and (not @moves.stays_in or @changed.is_empty())
}

// The change that a report applies, or none if it passes the query by.
pub spec fn change_if_any(query: Query, facts: Facts) -> Change? {
  if could_change_if_true(query, facts.summed()) { change_for(query, facts) } else { none }
}

// What a write to the query's table did to its record, going by all that's known.
pub fn change_for(query: Query, facts: Facts) -> Change {
  claim result.after.id == facts.given.after.id
  claim every before: Record?, after: Record? {
    if facts.are_true_of(before, after) { result.describes(query, before, after) }
  }

  // Nothing that the write says is lost, nor any value that was filled in.
  claim result.knows_all_of(query, facts.fullest())

  change_from(query, facts.fullest(), moves_for(query, facts.fullest(), facts.clues))
}

// Whether a write gives all that the query tests or uses of how its record was, so that the lists
// could add nothing.
pub fn gives_old_values(query: Query, write: Write) -> Bool {
  write.existed == false
    or (write.existed == true
      and write.before.has_all(query.fields)
      and query.conditions.all(each => write.before.get(each.field) is not none))
}

// Whether a write could change a query if it may be wrong, so that no sum can be trusted. Pass it
// as it was given. This is README.md's "could change", which decides what a list can contradict,
// and what's discarded if one does.
pub fn could_change_if_wrong(query: Query, write: Write) -> Bool {
  claim result == could_change(query, write)

  query.table == write.table
    and not (was_in(query, write) == false and ends_in(query, write) == false)
    and not (write.existed == true
      and write.exists == true
      and query.conditions.all(each => write.keeps(each.field))
      and query.fields.all(field => write.keeps(field)))
}

// Whether a write could change a query if it's believed. Pass it with its sums done. This rules out
// more, such as a vote that leaves its record on the same side of each condition, and decides what
// gets patched.
pub fn could_change_if_true(query: Query, write: Write) -> Bool {
  claim every given: Write {
    if result and is_summed(write, given) {
      could_change(query, given) and not is_known_outside(query, given)
    }
  }

  claim every before: Record?, after: Record? {
    if query.table == write.table and is_true_of(write, before, after) {
      result or looks_same(query, before, after)
    }
  }

  if query.table != write.table { return false }
  moves = moves_for(query, write, no_clues)
  may_be_edited = moves.stays_in and query.fields.any(field => not write.keeps(field))
  moves.enters or moves.leaves or may_be_edited
}

fn change_from(query: Query, write: Write, moves: Moves) -> Change {
  claim result.moves == moves and result.after.id == write.after.id
  claim every field: Text {
    result.changed.has(field) == (query.fields.has(field) and not write.keeps(field))
      and (field == id_field
        or result.after.get(field)
          == if query.fields.has(field) { write.value_after(field) } else { none })
  }

  var after = Record(write.after.id)
  for at, field in query.fields {
    invariant every each in query.fields[..at] {
      write.value_after(each) is none or after.get(each) is not none
    }

    invariant every each: Text {
      after.get(each) is none
        or each == id_field
        or (query.fields.has(each) and after.get(each) == write.value_after(each))
    }

    if write.value_after(field) is some(value) { after.put(field, value) }
  }

  changed = query.fields.filter(field => not write.keeps(field))
  Change { moves, after, changed }
}

fn moves_for(query: Query, write: Write, clues: Clues) -> Moves {
  claim every before: Record?, after: Record? {
    if is_true_of(write, before, after) and clues.are_true_of(before) {
      result.allows(is_in(query, before), is_in(query, after))
    }
  }

  conditions = query.conditions
  start = was_in(query, write, clues)
  end = ends_in(query, write, clues)
  Moves {
    stays_out: start != true and end != true,
    enters: end != false
      and (write.existed != true or conditions.any(each => may_turn(each, write, clues, true))),
    leaves: start != false
      and (write.exists != true or conditions.any(each => may_turn(each, write, clues, false))),
    stays_in: start != false and end != false,
  }
}
