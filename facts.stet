// Fills in a write with what the fresh lists show of how its record was before it.

import ./answer { Answer }
import ./meaning { Table, adds_to, is_in, is_list, is_step, is_true_of, meets, meets_all, row_for }
import ./query { Condition, Query }
import ./record { Record }
import ./value { Value }
import ./write { Write }

// All that's known of a write.
pub data Facts {
  // The write, as if the app had given each old value that a list shows.
  write: Write,
  clues: Clues = Clues {},
}

// What the lists show of the record before the write, short of its values.
pub type Clues {
  // The range conditions that it met.
  met: Set<Condition> = Set(),
  // The conditions of each list that it was outside, as `in_one_order` gives them.
  outside: Set<List<Condition>> = Set(),
}

pub spec fn Clues.are_true_of(self, before: Record?) -> Bool {
  (every each: Condition {
    if @met.has(each) { before is some(real) and meets(real.value(each.field), each) }
  })
    and every conditions: List<Condition> {
      if @outside.has(conditions) { not meets_all(conditions, before) }
    }
}

pub spec fn Facts.are_true_of(self, before: Record?, after: Record?) -> Bool {
  is_true_of(@write, before, after) and @clues.are_true_of(before)
}

// The write with whatever was filled in.
pub spec fn filled(write: Write, facts: Facts?) -> Write {
  if facts is some(known) { known.write } else { write }
}

// Whether a write, and whatever was filled in, is a true account of how the query's table changed.
pub spec fn is_filled_step(
  query: Query,
  write: Write,
  facts: Facts?,
  before: Table,
  after: Table,
) -> Bool {
  is_step(query, write, before, after)
    and if write.table == query.table and facts is some(known) {
      known.are_true_of(before.get(write.after.id), after.get(write.after.id))
    }
}

// Whether the facts have all the old values that a result shows.
pub spec fn Facts.have_values_of(self, query: Query, answer: Answer?) -> Bool {
  row = row_for(@write.after.id, answer) else return true
  @write.existed == true
    and (every field in query.fields {
      row.get(field) is none or @write.before.get(field) == row.get(field)
    })
    and every each in query.conditions {
      if each.comparison == :equal { @write.before.get(each.field) == each.operand }
    }
}

// Whether each list of the named table is what its query returns.
pub spec fn are_right_lists(results: Map<Query, Answer>, name: Text, table: Table) -> Bool {
  every query: Query {
    if query.table == name and results.get(query) is some(:rows(rows)) {
      is_list(query, table, rows)
    }
  }
}

pub fn Clues.new() -> Clues { Clues {} }

pub fn Clues.has_met(self, condition: Condition) -> Bool { @met.has(condition) }

pub fn Clues.was_outside(self, query: Query) -> Bool {
  claim every before: Record? {
    if result and @are_true_of(before) { not is_in(query, before) }
  }

  not @outside.is_empty() and @outside.has(in_one_order(query.conditions))
}

// Gives the same list for the same conditions, however a query orders or repeats them.
fn in_one_order(conditions: [Condition]) -> List<Condition> {
  claim every each: Condition { result.has(each) == conditions.has(each) }

  var sorted = conditions.sorted_by(each => (each.field[..], Int(each.comparison), each.operand))
  sorted.dedup()
  sorted
}

// Returns none for an insert, or if two accounts of an old value differ. Call it before the write
// has changed any result.
pub fn facts_about(write: Write, results: Map<Query, Answer>) -> Facts? {
  claim adds_to(filled(write, result), write)
  claim every before: Table, after: Record? {
    if are_right_lists(results, write.table, before)
        and is_true_of(write, before.get(write.after.id), after)
        and write.existed != false {
      result is some(known) and known.are_true_of(before.get(write.after.id), after)
    }
  }

  claim every query: Query {
    if result is some(known) and query.table == write.table {
      known.have_values_of(query, results.get(query))
    }
  }

  // An inserted record has no old values, so a list that has it disagrees with the write.
  if write.existed == false { return none }

  var facts = Facts { write }
  for query, answer in results {
    invariant every each: Query {
      if each.table == write.table and not _rest.has(each) {
        facts.have_values_of(each, results.get(each))
      }
    }

    invariant every before: Table, after: Record? {
      if are_right_lists(results, write.table, before)
          and is_true_of(write, before.get(write.after.id), after) {
        facts.are_true_of(before.get(write.after.id), after)
      }
    }

    if query.table == write.table and answer is :rows(rows) {
      if not facts.add_list(query, rows) { return none }
    }
  }

  facts
}

// Returns false if the list gives an old value that differs from one that's already known.
fn Facts.add_list(edit self, query: Query, rows: [Record]) -> Bool {
  spec id = (old @write).after.id
  proved require @write.existed != false
  claim adds_to(@write, old @write)
  claim if result { @have_values_of(query, :rows(rows)) }
  claim every before: Table, after: Record? {
    if is_list(query, before, rows) and (old self).are_true_of(before.get(id), after) {
      result and @are_true_of(before.get(id), after)
    }
  }

  row = rows.first_where(each => each.id == @write.after.id) else {
    // The record may lie beyond the end of a full page.
    if not query.is_full_at(rows.size) { @clues.outside.put(in_one_order(query.conditions)) }
    return true
  }

  @write.existed = true
  for at, field in query.fields {
    invariant every each in query.fields[..at] {
      row.get(each) is none or @write.before.get(each) == row.get(each)
    }

    invariant adds_to(@write, old @write) and @write.existed == true
    invariant every before: Table, after: Record? {
      if is_list(query, before, rows) and (old self).are_true_of(before.get(id), after) {
        @are_true_of(before.get(id), after)
      }
    }

    if row.get(field) is some(value) and not @add_value(field, value) { return false }
  }

  for at, each in query.conditions {
    invariant every field in query.fields {
      row.get(field) is none or @write.before.get(field) == row.get(field)
    }

    invariant every earlier in query.conditions[..at] {
      if earlier.comparison == :equal { @write.before.get(earlier.field) == earlier.operand }
    }

    invariant adds_to(@write, old @write) and @write.existed == true
    invariant every before: Table, after: Record? {
      if is_list(query, before, rows) and (old self).are_true_of(before.get(id), after) {
        @are_true_of(before.get(id), after)
      }
    }

    if each.comparison != :equal {
      @clues.met.add(each)
    } else if not @add_value(each.field, each.operand) {
      return false
    }
  }

  true
}

fn Facts.add_value(edit self, field: Str, value: Value) -> Bool {
  if @write.before.get(field) is some(known) { return known == value }
  @write.before.put(field, value)
  true
}
