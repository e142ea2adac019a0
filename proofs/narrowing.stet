// The proof that the more is known of how a record was, the less a change leaves open.

part of change

// Whether a write knows all that another does of the fields that the query tests and uses.
pub spec fn knows_as_much(query: Query, write: Write, other: Write) -> Bool {
  write.table == other.table
    and (write.existed == other.existed or (other.existed is none and write.existed == true))
    and write.exists == other.exists
    and write.after.id == other.after.id
    and (every field in query.fields { knows_field(field, write, other) })
    and every each in query.conditions { knows_field(each.field, write, other) }
}

spec fn knows_field(field: Text, write: Write, other: Write) -> Bool {
  (other.before.get(field) is none or write.before.get(field) == other.before.get(field))
    and (if other.keeps(field) { write.keeps(field) })
    and (other.value_after(field) is none or write.value_after(field) == other.value_after(field))
}

proof fn moves_narrow(query: Query, write: Write, clues: Clues, other: Write) {
  require knows_as_much(query, write, other)
  claim moves_for(query, write, clues).narrows(moves_for(query, other, no_clues))
}

pub proof fn change_narrows(query: Query, facts: Facts, unfilled: Facts) {
  spec whole = facts.fullest()
  spec other = unfilled.summed()

  require unfilled.are_unfilled(), knows_as_much(query, whole, other), query.table == other.table

  claim if could_change_if_true(query, other) {
    change_for(query, facts).narrows(change_for(query, unfilled))
  } else {
    change_for(query, facts).makes_no_difference()
  }

  moves_narrow(query, whole, facts.clues, other)
  prove whole.after.id == other.after.id
  prove every field in query.fields {
    (if other.keeps(field) { whole.keeps(field) })
      and (other.value_after(field) is none or whole.value_after(field) == other.value_after(field))
  }
}
