// Fills in a write with what the fresh lists show of how its record was before it.

import ./answer { Answer }
import ./query { Condition, Query }
import ./record { Record }
import ./value { Value }
import ./write { Write }

// All that's known of a write.
pub data Facts {
  // The write, as if the app had given each old value that a list shows.
  write: Write,
  clues: Clues = Clues {},
}

// What the lists show of the record before the write, short of its values.
pub type Clues {
  // The range conditions that it met.
  met: Set<Condition> = Set(),
  // The conditions of each list that it was outside, as `in_one_order` gives them.
  outside: Set<List<Condition>> = Set(),
}

pub fn Clues.new() -> Clues { Clues {} }

pub fn Clues.has_met(self, condition: Condition) -> Bool { @met.has(condition) }

pub fn Clues.was_outside(self, query: Query) -> Bool {
  not @outside.is_empty() and @outside.has(in_one_order(query.conditions))
}

// Gives the same list for the same conditions, however a query orders or repeats them.
fn in_one_order(conditions: [Condition]) -> List<Condition> {
  var sorted = conditions.sorted_by(each => (each.field[..], Int(each.comparison), each.operand))
  sorted.dedup()
  sorted
}

// Returns none if there's nothing to fill in, or if two accounts of an old value differ. Call it
// before the write has changed any result.
pub fn facts_about(write: Write, results: Map<Query, Answer>) -> Facts? {
  // An inserted record has no old values, so a list that has it disagrees with the write.
  if write.existed == false { return none }

  var facts = Facts { write }
  for query, answer in results {
    if query.table == write.table and answer is :rows(rows) {
      if not facts.add_list(query, rows) { return none }
    }
  }

  facts
}

// Returns false if the list gives an old value that differs from one that's already known.
fn Facts.add_list(edit self, query: Query, rows: [Record]) -> Bool {
  row = rows.first_where(each => each.id == @write.after.id) else {
    // The record may lie beyond the end of a full page.
    if not query.is_full_at(rows.size) { @clues.outside.put(in_one_order(query.conditions)) }
    return true
  }

  @write.existed = true
  for field in query.fields {
    if row.get(field) is some(value) and not @add_value(field, value) { return false }
  }

  for each in query.conditions {
    if each.comparison != :equal {
      @clues.met.add(each)
    } else if not @add_value(each.field, each.operand) {
      return false
    }
  }

  true
}

fn Facts.add_value(edit self, field: Str, value: Value) -> Bool {
  if @write.before.get(field) is some(known) { return known == value }
  @write.before.put(field, value)
  true
}
