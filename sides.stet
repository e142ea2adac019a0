// What a write shows of whether its record met a query's conditions, on each side of the write.
// Each answer is none if it isn't known.
//
// This only reads what it's passed. For sums to count, pass a write whose sums are done, and for
// what the lists show, pass one that's filled in, with their clues.

import ./facts { Clues, no_clues }
import ./query { Condition, Query }
import ./write { Write }

pub inline fn was_in(query: Query, write: Write, clues: Clues = no_clues) -> Bool? {
  by_values = all_hold(write.existed, query.conditions, each => held(each, write, clues))

  // If the old values put the record in a list that doesn't have it, they're believed, so that the
  // list is discarded.
  if by_values is none and clues.was_outside(query) { false } else { by_values }
}

pub inline fn ends_in(query: Query, write: Write, clues: Clues = no_clues) -> Bool? {
  all_hold(write.exists, query.conditions, each => holds(each, write, clues))
}

// Whether the write may have turned a condition to `outcome`, from its opposite.
pub fn may_turn(condition: Condition, write: Write, clues: Clues, outcome: Bool) -> Bool {
  not write.keeps(condition.field)
    and held(condition, write, clues) != outcome
    and holds(condition, write, clues) != (not outcome)
}

// Whether the record is there and every condition holds. One that fails settles it, even if others
// are unknown.
inline fn all_hold(
  is_there: Bool?,
  conditions: [Condition],
  verdict: fn(Condition) -> Bool?,
) -> Bool? {
  claim (result == true)
    == (is_there == true and every each in conditions { verdict(each) == true })
  claim (result == false)
    == (is_there == false or any each in conditions { verdict(each) == false })

  if is_there == false { return false }
  var so_far = is_there
  for each in conditions {
    match verdict(each) {
      some(true) => {}
      some(false) => return false
      none => so_far = none
    }
  }

  so_far
}

inline fn held(condition: Condition, write: Write, clues: Clues) -> Bool? {
  if write.before.get(condition.field) is some(value) { return condition.accepts(value) }
  if clues.has_met(condition) { true } else { none }
}

inline fn holds(condition: Condition, write: Write, clues: Clues) -> Bool? {
  if write.value_after(condition.field) is some(value) { return condition.accepts(value) }
  if clues.has_met(condition) and write.keeps(condition.field) { true } else { none }
}
