// What queries and writes mean, for the claims to use. None of this is ever run.
//
// A record here is the server's own, and so is known in full. It's none if it doesn't exist.

part proofs/tables

import ./answer { Answer }
import ./query { Condition, Query, SortKey }
import ./record { Record, id_field }
import ./value { Value }
import ./write { Write }

// What a condition means. The code has its own version, `Condition.accepts`. Keep the two apart, so
// that a slip in one doesn't change both.
pub spec fn meets(value: Value, condition: Condition) -> Bool {
  bound = condition.operand
  is_in_reach = not value.is_null() and kind_of(value) == kind_of(bound)
  match condition.comparison {
    :equal => value == bound
    :below => is_in_reach and value < bound
    :at_most => is_in_reach and not bound < value
    :above => is_in_reach and bound < value
    :at_least => is_in_reach and not value < bound
  }
}

spec type Kind = null | bool | number | text

spec fn kind_of(value: Value) -> Kind {
  if value.is_null() { return :null }
  if value.as_bool() is not none { return :bool }
  if value.as_text() is not none { :text } else { :number }
}

// Whether the record exists and meets all of the query's conditions.
pub spec fn is_in(query: Query, record: Record?) -> Bool { meets_all(query.conditions, record) }

pub spec fn meets_all(conditions: [Condition], record: Record?) -> Bool {
  record is some(real) and every each in conditions { meets(real.value(each.field), each) }
}

pub spec fn agree_on(fields: [Text], a: Record, b: Record) -> Bool {
  a.id == b.id and every field in fields { a.value(field) == b.value(field) }
}

// Whether a query can't tell two states of a record apart.
pub spec fn looks_same(query: Query, a: Record?, b: Record?) -> Bool {
  is_in(query, a) == is_in(query, b)
    and if is_in(query, a) and a is some(first) and b is some(second) {
      agree_on(query.fields, first, second)
    }
}

// Whether each value that's known is the real one.
pub spec fn is_part_of(known: Record, real: Record) -> Bool {
  known.id == real.id and every field: Text {
    if known.get(field) is some(value) { value == real.value(field) }
  }
}

// Whether all that a write says is true of a record that went from `before` to `after`.
pub spec fn is_true_of(write: Write, before: Record?, after: Record?) -> Bool {
  (if write.existed is some(existed) { existed == (before is not none) })
    and (if write.exists is some(exists) { exists == (after is not none) })
    and (if before is some(real) { is_part_of(write.before, real) })
    and (if after is some(real) { is_part_of(write.after, real) })
    and if before is some(was) and after is some(new) {
      every field: Text {
        (if says_unchanged(write, field) { was.value(field) == new.value(field) })
          and if says_sum(write, field, was.value(field)) is some(sum) { sum == new.value(field) }
      }
    }
}

// The value that a write's amount says that a field has, if it had this one before. The code has
// its own version, `Write.sum_for`. Keep the two apart.
pub spec fn says_sum(write: Write, field: Text, was: Value?) -> Value? {
  if write.after.get(field) is not none { return none }
  some(:exactly(amount)) = write.amounts.get(field) else return none
  number = try was?.as_int()
  if Int.min_value() <= number + amount <= Int.max_value() {
    Value.of(number + amount)
  } else {
    none
  }
}

// The same, from the old value that the write gives.
spec fn given_sum(write: Write, field: Text) -> Value? {
  says_sum(write, field, write.before.get(field))
}

// Whether one write says just what another does, but perhaps more of how the record was before.
pub spec fn adds_to(fuller: Write, write: Write) -> Bool {
  differs_by_old_values(fuller, write) and identical(fuller.after, write.after)
}

// The same, but each sum that its old values allow is given as a new value too.
pub spec fn works_out(fuller: Write, write: Write) -> Bool {
  differs_by_old_values(fuller, write) and fuller.after.id == write.after.id and every field: Text {
    fuller.after.get(field)
      == (write.after.get(field) else says_sum(write, field, fuller.before.get(field)))
  }
}

// Whether one write is another with its sums done, and nothing filled in.
pub spec fn is_summed(summed: Write, write: Write) -> Bool {
  works_out(summed, write)
    and summed.existed == write.existed
    and identical(summed.before, write.before)
}

// Whether, apart from their new values, one write only says more of how the record was before.
spec fn differs_by_old_values(fuller: Write, write: Write) -> Bool {
  fuller.table == write.table
    and (fuller.existed == write.existed or (write.existed is none and fuller.existed == true))
    and fuller.exists == write.exists
    and identical(fuller.amounts, write.amounts)
    and fuller.also_changed == write.also_changed
    and every field: Text {
      write.before.get(field) is none or fuller.before.get(field) == write.before.get(field)
    }
}

// The row that a result has for a record, if it's a list.
pub spec fn row_for(id: Value, answer: Answer?) -> Record? {
  some(:rows(rows)) = answer else return none
  rows.first_where(row => row.id == id)
}

// Whether a list's row, or one of its equality conditions, gives a field this value.
pub spec fn gives_value(query: Query, row: Record, field: Text, value: Value) -> Bool {
  (query.fields.has(field) and row.get(field) == value)
    or query.conditions.has(Condition { field, comparison: :equal, operand: value })
}

// Whether a write is to another table, or shows that its record was outside the query on both
// sides.
pub spec fn is_known_outside(query: Query, write: Write) -> Bool {
  write.table != query.table or (says_was_out(query, write) and says_ends_out(query, write))
}

spec fn says_was_out(query: Query, write: Write) -> Bool {
  write.existed == false or any each in query.conditions { rules_out(each, write.before) }
}

spec fn says_ends_out(query: Query, write: Write) -> Bool {
  ends_out_without_sums(query, write) or any each in query.conditions {
    given_sum(write, each.field) is some(sum) and not meets(sum, each)
  }
}

spec fn ends_out_without_sums(query: Query, write: Write) -> Bool {
  write.exists == false or any each in query.conditions {
    rules_out(each, write.after)
      or (write.existed == true
        and rules_out(each, write.before)
        and says_unchanged(write, each.field))
  }
}

spec fn rules_out(condition: Condition, known: Record) -> Bool {
  known.get(condition.field) is some(value) and not meets(value, condition)
}

pub spec fn says_unchanged(write: Write, field: Text) -> Bool {
  write.also_changed is some(changed)
    and not changed.has(field)
    and write.after.get(field) is none
    and not write.amounts.has(field)
}

// A write could change a query unless its own values, with no sums done, show that the record was
// outside it on both sides, or that it left alone every field that the query tests or uses.
pub spec fn could_change(query: Query, write: Write) -> Bool {
  write.table == query.table
    and not (says_was_out(query, write) and ends_out_without_sums(query, write))
    and not (write.existed == true
      and write.exists == true
      and (every each in query.conditions { shows_same(write, each.field) })
      and every field in query.fields { shows_same(write, field) })
}

spec fn shows_same(write: Write, field: Text) -> Bool {
  says_unchanged(write, field)
    or (write.after.get(field) is some(value) and write.before.get(field) == value)
}

// Whether a result is a list that the write could change, and the two can't both be right.
pub spec fn contradicts(query: Query, answer: Answer?, write: Write) -> Bool {
  some(:rows(rows)) = answer else return false
  could_change(query, write) and match row_for(write.after.id, answer) {
    some(row) => says_was_out(query, write) or any field in query.fields {
      write.before.get(field) is some(given) and row.get(field) is some(listed) and given != listed
    }
    none => (if query.limit is some(limit) { rows.size < limit })
      and write.existed == true
      and every each in query.conditions {
        write.before.get(each.field) is some(value) and meets(value, each)
      }
  }
}

// A write always gives its record's id, and never changes it.
pub spec fn leaves_alone(write: Write, field: Text) -> Bool {
  field == id_field or says_unchanged(write, field)
}

spec fn gives_after(write: Write, field: Text) -> Bool {
  write.after.get(field) is not none
    or given_sum(write, field) is not none
    or (write.existed == true
      and write.before.get(field) is not none
      and says_unchanged(write, field))
}

// Whether a write settles whether its record was in.
pub spec fn tells_start(query: Query, write: Write) -> Bool {
  says_was_out(query, write)
    or (write.existed == true
      and every each in query.conditions { write.before.get(each.field) is not none })
}

// Whether a write settles whether its record ends up in, and gives its whole row if it does.
pub spec fn tells_end(query: Query, write: Write) -> Bool {
  says_ends_out(query, write)
    or (write.exists == true
      and (every each in query.conditions { gives_after(write, each.field) })
      and every field in query.fields { gives_after(write, field) })
}

// Whether a write is an update that leaves alone what the query's conditions test, and gives each
// of the query's fields that it may change. It needn't say whether the record is in.
pub spec fn is_plain_edit(query: Query, write: Write) -> Bool {
  write.existed == true
    and write.exists == true
    and (every each in query.conditions { leaves_alone(write, each.field) })
    and every field in query.fields { says_unchanged(write, field) or gives_after(write, field) }
}

// Whether a write says enough that an answer mustn't be discarded. `now` is its record afterward.
pub spec fn says_enough(query: Query, answer: Answer, write: Write, now: Record?) -> Bool {
  match answer {
    :count(count) => count < Size.largest()
      and (is_plain_edit(query, write) or (tells_start(query, write) and tells_end(query, write)))
    :rows(rows) if query.limit != rows.size =>
      is_plain_edit(query, write) or tells_end(query, write)
    :rows(page) => not drops_off(query, page, write.after.id, now)
      and (tells_end(query, write)
        or (is_plain_edit(query, write)
          and every key in query.order { leaves_alone(write, key.field) }))
  }
}

// Whether a write says enough that a reply which missed it mustn't be discarded. A count may or may
// not include the write, and a page may lose a row, so this is only promised of a list with no
// limit.
pub spec fn says_enough_for_reply(query: Query, write: Write) -> Bool {
  not query.is_count
    and query.limit is none
    and (write.table != query.table or is_plain_edit(query, write) or tells_end(query, write))
}

// Whether a record that a page lists has left the query, or moved past the page's last row.
pub spec fn drops_off(query: Query, page: [Record], id: Value, now: Record?) -> Bool {
  last = page.last() else return false
  page.any(row => row.id == id)
    and not (is_in(query, now) and now is some(real) and not comes_before(query.order, last, real))
}

// Whether one record sorts before another.
pub spec fn comes_before(order: [SortKey], a: Record, b: Record) -> Bool {
  key = order.first() else return a.id < b.id
  if a.value(key.field) == b.value(key.field) { return comes_before(order[1..], a, b) }
  if key.is_descending {
    b.value(key.field) < a.value(key.field)
  } else {
    a.value(key.field) < b.value(key.field)
  }
}

// All of one table's records on the server, by id.
pub type Table = SpecMap<Value, Record>

// Whether an answer is what the query returns from a table.
pub spec fn is_answer(query: Query, table: Table, answer: Answer) -> Bool {
  match answer {
    :count(count) => query.is_count and count == count_in(query, table)
    :rows(rows) => not query.is_count and is_list(query, table, rows)
  }
}

pub spec fn count_in(query: Query, table: Table) -> Int {
  table.entry_list().count(entry => is_in(query, entry.value))
}

pub spec fn is_list(query: Query, table: Table, rows: [Record]) -> Bool {
  has_right_rows(query, table, rows) and is_in_order(query.order, rows)
}

// The rows are records that are in, and are within the limit. A record that's in is only left out
// if it lies beyond the end of a full page.
pub spec fn has_right_rows(query: Query, table: Table, rows: [Record]) -> Bool {
  (every row in rows { is_row(query, row, table.get(row.id)) })
    and (if query.limit is some(limit) { rows.size <= limit })
    and every id: Value {
      if is_in(query, table.get(id)) {
        rows.any(row => row.id == id) or is_beyond(query, rows, table.get(id))
      }
    }
}

pub spec fn is_beyond(query: Query, rows: [Record], record: Record?) -> Bool {
  query.limit == rows.size
    and record is some(real)
    and every row in rows { comes_before(query.order, row, real) }
}

// Whether a record is in, and the row holds its id and the query's fields, and nothing else.
pub spec fn is_row(query: Query, row: Record, record: Record?) -> Bool {
  is_in(query, record) and record is some(real) and row.id == real.id and every field: Text {
    row.get(field)
      == if field == id_field or query.fields.has(field) { some(real.value(field)) } else { none }
  }
}

pub spec fn is_in_order(order: [SortKey], rows: [Record]) -> Bool {
  every j in 0..rows.size {
    every i in 0..j {
      rows[i].id != rows[j].id and comes_before(order, rows[i], rows[j])
    }
  }
}

// Whether a write is a true account of how the query's table went from `before` to `after`.
pub spec fn is_step(query: Query, write: Write, before: Table, after: Table) -> Bool {
  every id: Value {
    if write.table == query.table and id == write.after.id {
      is_true_of(write, before.get(id), after.get(id))
    } else {
      identical(before.get(id), after.get(id))
    }
  }
}
