// Notices when a write and a fresh list can't both be right. This only goes by the write's own
// values, since nothing that's filled in or added up can be trusted until that's ruled out.

import ./answer { Answer }
import ./meaning { contradicts, could_change }
import ./query { Condition, Query }
import ./record { Record }
import ./write { Write }

// Whether the write could change the query, even if its sums are wrong.
pub fn reaches(query: Query, write: Write) -> Bool {
  claim result == could_change(query, write)

  query.table == write.table
    and not (starts_outside(query, write) and ends_outside(query, write))
    and not keeps_all_of(query, write)
}

// Whether a result contradicts a write that reaches it. `place` is where it lists the record.
pub fn is_at_odds(query: Query, answer: Answer, place: Size?, write: Write) -> Bool {
  proved require could_change(query, write), place == answer.place_of(write.after.id)
  claim result == contradicts(query, answer, write)

  :rows(rows) = answer else return false
  at = place else {
    // The record may lie beyond the end of a full page.
    return not query.is_full_at(rows.size) and starts_inside(query, write)
  }

  row = rows[at]
  starts_outside(query, write) or query.fields.any(field => {
    write.before.get(field) is some(given) and row.get(field) is some(listed) and given != listed
  })
}

fn starts_inside(query: Query, write: Write) -> Bool {
  write.existed == true and query.conditions.all(each => verdict(each, write.before) == true)
}

fn starts_outside(query: Query, write: Write) -> Bool {
  write.existed == false or query.conditions.any(each => verdict(each, write.before) == false)
}

fn ends_outside(query: Query, write: Write) -> Bool {
  write.exists == false or query.conditions.any(each => {
    verdict(each, write.after) == false
      or (write.existed == true
        and write.keeps_without_sums(each.field)
        and verdict(each, write.before) == false)
  })
}

fn keeps_all_of(query: Query, write: Write) -> Bool {
  write.existed == true
    and write.exists == true
    and query.conditions.all(each => write.keeps_without_sums(each.field))
    and query.fields.all(field => write.keeps_without_sums(field))
}

// Whether a record meets a condition, or none if it doesn't give the field.
fn verdict(condition: Condition, record: Record) -> Bool? {
  condition.accepts(try record.get(condition.field))
}
