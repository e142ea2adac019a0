// Notices when a write and a fresh list can't both be right. This only goes by the write's own
// values, since nothing that's filled in or added up can be trusted until that's ruled out.

import ./answer { Answer }
import ./meaning { contradicts, could_change }
import ./query { Query }
import ./sides { was_in }
import ./write { Write }

// Whether a result contradicts a write that could change it. `place` is where it lists the record.
pub fn is_at_odds(query: Query, answer: Answer, place: Size?, write: Write) -> Bool {
  proved require could_change(query, write), place == answer.place_of(write.after.id)
  claim result == contradicts(query, answer, write)

  :rows(rows) = answer else return false
  at = place else {
    // The record may lie beyond the end of a full page.
    return not query.is_full_at(rows.size) and was_in(query, write) == true
  }

  row = rows[at]
  was_in(query, write) == false or query.fields.any(field => {
    write.before.get(field) is some(given) and row.get(field) is some(listed) and given != listed
  })
}
