// Fills in a write with what the fresh lists show of how its record was before it.

import ./answer { Answer }
import ./meaning {
  Table, adds_to, is_in, is_list, is_step, is_summed, is_true_of, meets, meets_all, row_for,
  works_out,
}
import ./query { Condition, Query }
import ./record { Record }
import ./value { Value }
import ./write { Write }

// All that's known of a write, which comes in three stages: as it was `given`, `summed` and at its
// `fullest`. A stage is only stored if it was worked out, so that a write isn't copied for nothing.
pub type Facts {
  pub readonly given: read Write,
  with_sums: Write?,
  with_old_values: Write? = none,
  pub readonly clues: Clues = Clues {},
}
  claim is_summed(@summed(), @given) and works_out(@fullest(), @given)

// What the lists that have been read so far show: the write with their old values, and their clues.
type Findings { write: Write, clues: Clues = Clues {} }

// What the lists show of the record before the write, short of its values.
pub type Clues {
  // The range conditions that it met.
  met: Set<Condition> = Set(),
  // The conditions of each list that it was outside, as `in_one_order` gives them.
  outside: Set<List<Condition>> = Set(),
}

pub spec fn Clues.are_true_of(self, before: Record?) -> Bool {
  (every each: Condition {
    if @met.has(each) { before is some(real) and meets(real.value(each.field), each) }
  })
    and every conditions: List<Condition> {
      if @outside.has(conditions) { not meets_all(conditions, before) }
    }
}

spec fn Findings.are_true_of(self, before: Record?, after: Record?) -> Bool {
  is_true_of(@write, before, after) and @clues.are_true_of(before)
}

pub spec fn Facts.are_true_of(self, before: Record?, after: Record?) -> Bool {
  is_true_of(@fullest(), before, after) and @clues.are_true_of(before)
}

// Whether the write, and whatever was filled in, is a true account of how the query's table
// changed.
pub spec fn Facts.are_step(self, query: Query, before: Table, after: Table) -> Bool {
  id = @given.after.id
  is_step(query, @given, before, after)
    and if @given.table == query.table { @are_true_of(before.get(id), after.get(id)) }
}

// Whether nothing has been filled in.
pub spec fn Facts.are_unfilled(self) -> Bool {
  identical(@fullest(), @summed())
    and identical(@clues, no_clues)
    and every before: Record?, after: Record? {
      if is_true_of(@given, before, after) { @are_true_of(before, after) }
    }
}

// Whether a write has all the old values that a result shows.
pub spec fn has_values_of(write: Write, query: Query, answer: Answer?) -> Bool {
  row = row_for(write.after.id, answer) else return true
  write.existed == true
    and (every field in query.fields {
      row.get(field) is none or write.before.get(field) == row.get(field)
    })
    and every each in query.conditions {
      if each.comparison == :equal { write.before.get(each.field) == each.operand }
    }
}

// Whether each list of the named table is what its query returns.
pub spec fn are_right_lists(results: Map<Query, Answer>, name: Text, table: Table) -> Bool {
  every query: Query {
    if query.table == name and results.get(query) is some(:rows(rows)) {
      is_list(query, table, rows)
    }
  }
}

pub const no_clues: Clues = Clues {}

pub inline fn Clues.has_met(self, condition: Condition) -> Bool {
  not @met.is_empty() and @met.has(condition)
}

pub inline fn Clues.was_outside(self, query: Query) -> Bool {
  claim every before: Record? {
    if result and @are_true_of(before) { not is_in(query, before) }
  }

  not @outside.is_empty() and @outside.has(in_one_order(query.conditions))
}

// Gives the same list for the same conditions, however a query orders or repeats them.
fn in_one_order(conditions: [Condition]) -> List<Condition> {
  claim every each: Condition { result.has(each) == conditions.has(each) }

  var sorted = conditions.sorted_by(each => (each.field[..], Int(each.comparison), each.operand))
  sorted.dedup()
  sorted
}

// Returns what the write says by itself, with nothing filled in.
pub inline fn Facts.new(write: Write) -> Facts {
  claim identical(result.given, write) and result.are_unfilled()

  Facts { given: write, with_sums: if write.has_sums_to_do() { write.with_sums() } else { none } }
}

// The write, with the sums done that its own old values allow.
pub fn Facts.summed(self) -> read Write { @with_sums else @given }

// The write, as if the app had given each old value that was filled in, and done all the sums.
pub fn Facts.fullest(self) -> read Write { @with_old_values else @summed() }

pub fn Facts.were_filled_in(self) -> Bool { @with_old_values is not none }

// Adds what the lists show. Nothing is added if two accounts of an old value differ. Call it before
// the write has changed any result.
pub fn Facts.filled_in(take self, results: Map<Query, Answer>) -> Facts {
  from self
  spec write = (old self).given
  claim identical(result.given, write) and identical(result.summed(), (old self).summed())
  claim every before: Table, after: Record? {
    if are_right_lists(results, write.table, before)
        and is_true_of(write, before.get(write.after.id), after)
        and (old self).are_true_of(before.get(write.after.id), after) {
      result.are_true_of(before.get(write.after.id), after) and every query: Query {
        if query.table == write.table { has_values_of(result.fullest(), query, results.get(query)) }
      }
    }
  }

  // An inserted record has no old values, so a list that has it disagrees with the write.
  if @given.existed == false { return self }
  found = read_lists(@given, results) else return self
  Facts { ..self, with_old_values: found.write.with_sums(), clues: found.clues }
}

// Returns none if two accounts of an old value differ.
fn read_lists(write: Write, results: Map<Query, Answer>) -> Findings? {
  proved require write.existed != false
  claim if result is some(found) {
    adds_to(found.write, write) and every query: Query {
      if query.table == write.table { has_values_of(found.write, query, results.get(query)) }
    }
  }

  claim every before: Table, after: Record? {
    if are_right_lists(results, write.table, before)
        and is_true_of(write, before.get(write.after.id), after) {
      result is some(found) and found.are_true_of(before.get(write.after.id), after)
    }
  }

  var found = Findings { write }
  for query, answer in results {
    invariant every each: Query {
      if each.table == write.table and not _rest.has(each) {
        has_values_of(found.write, each, results.get(each))
      }
    }

    invariant every before: Table, after: Record? {
      if are_right_lists(results, write.table, before)
          and is_true_of(write, before.get(write.after.id), after) {
        found.are_true_of(before.get(write.after.id), after)
      }
    }

    if query.table == write.table and answer is :rows(rows) {
      if not found.add_list(query, rows) { return none }
    }
  }

  found
}

// Returns false if the list gives an old value that differs from one that's already known.
fn Findings.add_list(edit self, query: Query, rows: [Record]) -> Bool {
  spec id = (old @write).after.id
  proved require @write.existed != false
  claim adds_to(@write, old @write)
  claim if result { has_values_of(@write, query, :rows(rows)) }
  claim every before: Table, after: Record? {
    if is_list(query, before, rows) and (old self).are_true_of(before.get(id), after) {
      result and @are_true_of(before.get(id), after)
    }
  }

  row = rows.first_where(each => each.id == @write.after.id) else {
    // The record may lie beyond the end of a full page.
    if not query.is_full_at(rows.size) { @clues.outside.put(in_one_order(query.conditions)) }
    return true
  }

  @write.existed = true
  for at, field in query.fields {
    invariant every each in query.fields[..at] {
      row.get(each) is none or @write.before.get(each) == row.get(each)
    }

    invariant adds_to(@write, old @write) and @write.existed == true
    invariant every before: Table, after: Record? {
      if is_list(query, before, rows) and (old self).are_true_of(before.get(id), after) {
        @are_true_of(before.get(id), after)
      }
    }

    if row.get(field) is some(value) and not @add_value(field, value) { return false }
  }

  for at, each in query.conditions {
    invariant every field in query.fields {
      row.get(field) is none or @write.before.get(field) == row.get(field)
    }

    invariant every earlier in query.conditions[..at] {
      if earlier.comparison == :equal { @write.before.get(earlier.field) == earlier.operand }
    }

    invariant adds_to(@write, old @write) and @write.existed == true
    invariant every before: Table, after: Record? {
      if is_list(query, before, rows) and (old self).are_true_of(before.get(id), after) {
        @are_true_of(before.get(id), after)
      }
    }

    if each.comparison != :equal {
      @clues.met.add(each)
    } else if not @add_value(each.field, each.operand) {
      return false
    }
  }

  true
}

fn Findings.add_value(edit self, field: Str, value: Value) -> Bool {
  if @write.before.get(field) is some(known) { return known == value }
  @write.before.put(field, value)
  true
}
