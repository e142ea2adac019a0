// The proof that each patch leaves a list with the right rows.

part of answer

import ../meaning { comes_before, has_right_rows, is_beyond, is_in, is_row }
import ../value { Value }

// The rows after a patch, with any new one last.
spec fn Patch.rows(self, rows: [Record]) -> [Record] {
  match self {
    :remove(at) if at < rows.size => rows.without(at)
    :insert(row) => rows + [row]
    :replace(at, row) if at < rows.size => rows.without(at) + [row]
    else => rows
  }
}

spec fn Patch.is_right(self, query: Query, rows: [Record], table: Table) -> Bool {
  self is :discard
    or (has_right_rows(query, table, @rows(rows)) and match self {
      :remove(at) => at < rows.size
      :insert(row) => rows.all(other => other.id != row.id)
      :replace(at, row) => at < rows.size and rows.without(at).all(other => other.id != row.id)
      else => true
    })
}

// What a list still gets right about a table in which only one record has changed.
spec fn is_right_apart_from(id: Value, query: Query, table: Table, rows: [Record]) -> Bool {
  (every row in rows { row.id == id or is_row(query, row, table.get(row.id)) })
    and (if query.limit is some(limit) { rows.size <= limit })
    and every other: Value {
      if other != id and is_in(query, table.get(other)) {
        rows.any(row => row.id == other) or is_beyond(query, rows, table.get(other))
      }
    }
}

proof fn patch_is_right(rows: [Record], query: Query, change: Change, before: Table, after: Table) {
  require is_list(query, before, rows), change.leads(query, before, after)
  claim if patch_for(rows, query, change) returns patch { patch.is_right(query, rows, after) }

  id = change.after.id
  others_are_right(rows, query, change, before, after)
  if rows.find_where(row => row.id == id) is some(at) {
    listed_is_right(rows, at, query, change, before.get(id), after)
  } else if query.is_full_at(rows.size) {
    beyond_page_is_right(rows, query, change, before.get(id), after)
  }
}

proof fn others_are_right(
  rows: [Record],
  query: Query,
  change: Change,
  before: Table,
  after: Table,
) {
  require has_right_rows(query, before, rows), change.leads(query, before, after)
  claim is_right_apart_from(change.after.id, query, after, rows)

  prove every id: Value {
    if id != change.after.id and is_in(query, after.get(id)) {
      rows.any(row => row.id == id) or is_beyond(query, rows, after.get(id))
    }
  } by {
    meaning.looks_carry_over(query, rows, before.get(id), after.get(id))
  }
}

proof fn listed_is_right(
  rows: [Record],
  at: Size,
  query: Query,
  change: Change,
  was: Record?,
  after: Table,
) {
  require at < rows.size, rows[at].id == change.after.id, is_row(query, rows[at], was)
  require is_in_order(query.order, rows), is_right_apart_from(change.after.id, query, after, rows)
  require change.describes(query, was, after.get(change.after.id))
  claim if patch_for_listed(rows, at, query, change) returns patch {
    patch.is_right(query, rows, after)
  }

  if patch_for_listed(rows, at, query, change) returns patch {
    if patch is :replace(_, row) {
      prove row.get(record.id_field) == change.after.id
      replacement_is_right(rows, at, query, row, after)
    } else if patch is :keep {
      prove every field in change.changed { rows[at].get(field) == change.after.get(field) }
    }
  }
}

proof fn beyond_page_is_right(
  rows: [Record],
  query: Query,
  change: Change,
  was: Record?,
  after: Table,
) {
  require rows.all(row => row.id != change.after.id), query.is_full_at(rows.size)
  require not is_in(query, was) or is_beyond(query, rows, was)
  require is_in_order(query.order, rows), is_right_apart_from(change.after.id, query, after, rows)
  require change.describes(query, was, after.get(change.after.id))
  claim patch_beyond_page(rows, query, change).is_right(query, rows, after)

  now = after.get(change.after.id)
  if is_in(query, now) and now is some(real) and rows.last() is some(last) {
    if not change.moves.enters and not query.order.any(key => change.changed.has(key.field)) {
      if was is some(earlier) { meaning.keys_carry_over(query.order, rows, earlier, real) }
    } else if not query.order.any(key => change.after.get(key.field) is none) {
      meaning.only_keys_matter(query.order, change.after, real, last)
      if comes_before(query.order, last, real) {
        prove every row in rows { comes_before(query.order, row, real) } by {
          meaning.is_transitive(query.order, row, last, real)
        }
      } else if change.after.has_all(query.fields) {
        replacement_is_right(rows, rows.size - 1, query, change.after, after)
      }
    }
  }
}

// A row can replace its own earlier state, or the last row of a full page, as long as it doesn't
// come after the end of that page.
proof fn replacement_is_right(rows: [Record], at: Size, query: Query, row: Record, table: Table) {
  require at < rows.size, is_in_order(query.order, rows), is_row(query, row, table.get(row.id))
  require is_right_apart_from(row.id, query, table, rows)
  require rows.without(at).all(other => other.id != row.id)
  require rows[at].id == row.id or (at == rows.size - 1 and query.is_full_at(rows.size))
  require not (query.is_full_at(rows.size) and comes_before(query.order, rows[rows.size - 1], row))
  claim has_right_rows(query, table, rows.without(at) + [row])

  last = rows[rows.size - 1]
  patched = rows.without(at) + [row]
  prove every id: Value {
    if is_in(query, table.get(id)) {
      patched.any(each => each.id == id) or is_beyond(query, patched, table.get(id))
    }
  } by {
    if table.get(id) is some(real) {
      if id != row.id and is_beyond(query, rows, table.get(id)) {
        meaning.is_no_later(query.order, row, last, real)
      } else if id != row.id and id == rows[at].id {
        meaning.keys_carry_over(query.order, patched, last, real)
        meaning.is_total(query.order, last, row)
      }
    }
  }
}

proof fn patch_is_found(rows: [Record], query: Query, change: Change, before: Table, after: Table) {
  require is_list(query, before, rows), change.leads(query, before, after)
  require can_patch(rows, query, change, after.get(change.after.id))
  claim if patch_for(rows, query, change) returns patch { patch is not :discard }

  if rows.find_where(row => row.id == change.after.id) is some(at) {
    prove is_row(query, rows[at], before.get(change.after.id))
    if patched_row(rows[at], change) returns some(row)
        and after.get(change.after.id) is some(real)
        and is_in(query, real) {
      prove row.get(record.id_field) == change.after.id
      meaning.only_keys_matter(query.order, row, real, rows[rows.size - 1])
    }
  }
}

// An answer that survives a change survives any true one that says more.
pub proof fn more_is_no_worse(
  answer: Answer,
  query: Query,
  change: Change,
  vaguer: Change?,
  before: Table,
  after: Table,
) {
  require is_answer(query, before, answer), change.leads(query, before, after)
  require answer.survives_less(query, change, vaguer, before, after)
  claim if (if answer is :rows(rows) { patch_for(rows, query, change) returns _ }) {
    answer.survives(query, change)
  }

  if answer is :rows(rows) and rows.last() is some(last) {
    if rows.find_where(row => row.id == change.after.id) is some(at) {
      listed_is_no_worse(
        rows,
        at,
        query,
        change,
        vaguer,
        before.get(change.after.id),
        after.get(change.after.id),
      )
    } else if vaguer is some(other) {
      meaning.only_keys_matter(query.order, change.after, other.after, last)
    }
  }
}

proof fn listed_is_no_worse(
  rows: [Record],
  at: Size,
  query: Query,
  change: Change,
  vaguer: Change?,
  was: Record?,
  now: Record?,
) {
  require at < rows.size, is_in_order(query.order, rows), is_row(query, rows[at], was)
  require change.describes(query, was, now)
  require match vaguer {
    some(other) => change.narrows(other)
      and other.describes(query, was, now)
      and patch_for_listed(rows, at, query, other) returns _
      and patch_for_listed(rows, at, query, other) is not :discard
    none => change.makes_no_difference()
  }

  claim if patch_for_listed(rows, at, query, change) returns patch { patch is not :discard }

  last = rows[rows.size - 1]
  meaning.is_asymmetric(query.order, rows[at], last)
  if change.moves.stays_in
      and now is some(real)
      and patched_row(rows[at], change) returns some(row) {
    prove row.get(record.id_field) == change.after.id
    meaning.only_keys_matter(query.order, row, real, last)
    meaning.only_keys_matter(query.order, rows[at], real, last)
    if vaguer is some(other) and patched_row(rows[at], other) returns some(other_row) {
      prove other_row.get(record.id_field) == change.after.id
      meaning.only_keys_matter(query.order, other_row, real, last)
    }
  }
}
