// What queries and writes mean, for the claims to use. None of this is ever run.
//
// A record here is the server's own, and so is known in full. It's none if it doesn't exist.

import ./query { Query }
import ./record { Record }
import ./write { Write }

// Whether the record exists and meets all of the query's conditions.
pub spec fn is_in(query: Query, record: Record?) -> Bool {
  record is some(real) and every each in query.conditions { each.accepts(real.value(each.field)) }
}

pub spec fn agree_on(fields: [Text], a: Record, b: Record) -> Bool {
  a.id == b.id and every field in fields { a.value(field) == b.value(field) }
}

// Whether a query can't tell two states of a record apart.
pub spec fn looks_same(query: Query, a: Record?, b: Record?) -> Bool {
  is_in(query, a) == is_in(query, b)
    and if is_in(query, a) and a is some(first) and b is some(second) {
      agree_on(query.fields, first, second)
    }
}

// Whether each value that's known is the real one.
pub spec fn is_part_of(known: Record, real: Record) -> Bool {
  known.id == real.id and every field: Text {
    if known.get(field) is some(value) { value == real.value(field) }
  }
}

// Whether all that a write says is true of a record that went from `before` to `after`.
pub spec fn is_true_of(write: Write, before: Record?, after: Record?) -> Bool {
  (if write.existed is some(existed) { existed == (before is not none) })
    and (if write.exists is some(exists) { exists == (after is not none) })
    and (if before is some(real) { is_part_of(write.before, real) })
    and (if after is some(real) { is_part_of(write.after, real) })
    and if write.also_changed is some(changed) and before is some(was) and after is some(new) {
      every field: Text {
        write.after.get(field) is not none
          or changed.has(field)
          or was.value(field) == new.value(field)
      }
    }
}

// Whether a write shows that its record was outside the query on both sides.
pub spec fn is_known_outside(query: Query, write: Write) -> Bool {
  (write.existed == false or fails_a_condition(query, write.before))
    and (write.exists == false or fails_a_condition(query, write.after))
}

spec fn fails_a_condition(query: Query, known: Record) -> Bool {
  any each in query.conditions {
    known.get(each.field) is some(value) and not each.accepts(value)
  }
}
