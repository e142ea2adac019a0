// Fills in a write with what the fresh lists show of how its record was before it.

import ./answer { Answer }
import ./query { Query }
import ./record { Record }
import ./value { Value }
import ./write { Write }

// All that's known of a write.
pub data Facts {
  // The write, as if the app had given each old value that a list shows.
  write: Write,
}

// Returns none if there's nothing to fill in, or if two accounts of an old value differ. Call it
// before the write has changed any result.
pub fn facts_about(write: Write, results: Map<Query, Answer>) -> Facts? {
  // An inserted record has no old values, so a list that has it disagrees with the write.
  if write.existed == false { return none }

  var facts = Facts { write }
  for query, answer in results {
    if query.table == write.table and answer is :rows(rows) {
      if not facts.add_list(query, rows) { return none }
    }
  }

  facts
}

// Returns false if the list gives an old value that differs from one that's already known.
fn Facts.add_list(edit self, query: Query, rows: [Record]) -> Bool {
  row = rows.first_where(each => each.id == @write.after.id) else return true
  @write.existed = true
  for field in query.fields {
    if row.get(field) is some(value) and not @add_value(field, value) { return false }
  }

  for each in query.conditions {
    if each.comparison == :equal and not @add_value(each.field, each.operand) { return false }
  }

  true
}

fn Facts.add_value(edit self, field: Str, value: Value) -> Bool {
  if @write.before.get(field) is some(known) { return known == value }
  @write.before.put(field, value)
  true
}
