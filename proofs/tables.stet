// Lemmas about sort orders, and the answers that two similar tables give.

part of meaning

pub proof fn is_transitive(order: [SortKey], a: Record, b: Record, c: Record) {
  claim if comes_before(order, a, b) and comes_before(order, b, c) { comes_before(order, a, c) }

  if order.size > 0 { is_transitive(order[1..], a, b, c) }
}

pub proof fn is_asymmetric(order: [SortKey], a: Record, b: Record) {
  claim not (comes_before(order, a, b) and comes_before(order, b, a))

  if order.size > 0 { is_asymmetric(order[1..], a, b) }
}

pub proof fn is_total(order: [SortKey], a: Record, b: Record) {
  claim a.id == b.id or comes_before(order, a, b) or comes_before(order, b, a)

  if order.size > 0 { is_total(order[1..], a, b) }
}

pub spec fn sort_alike(order: [SortKey], a: Record, b: Record) -> Bool {
  a.id == b.id and every key in order { a.value(key.field) == b.value(key.field) }
}

pub proof fn only_keys_matter(order: [SortKey], a: Record, b: Record, other: Record) {
  claim if sort_alike(order, a, b) {
    comes_before(order, a, other) == comes_before(order, b, other)
      and comes_before(order, other, a) == comes_before(order, other, b)
  }

  if order.size > 0 { only_keys_matter(order[1..], a, b, other) }
}

// A row that fits between its neighbors is in order with all the rest.
pub proof fn fits_between(order: [SortKey], rows: [Record], at: Int, row: Record) {
  require 0 <= at <= rows.size
  require at == 0 or comes_before(order, rows[at - 1], row)
  require at == rows.size or not comes_before(order, rows[at], row)

  claim if is_in_order(order, rows) and rows.all(other => other.id != row.id) {
    is_in_order(order, rows[..at] + [row] + rows[at..])
  }

  if is_in_order(order, rows) and rows.all(other => other.id != row.id) {
    prove every i in 0..at { comes_before(order, rows[i], row) } by {
      is_transitive(order, rows[i], rows[at - 1], row)
    }

    prove every i in at..rows.size { comes_before(order, row, rows[i]) } by {
      is_total(order, rows[at], row)
      is_transitive(order, row, rows[at], rows[i])
    }
  }
}

pub proof fn order_is_ignored(query: Query, table: Table, a: [Record], b: [Record]) {
  claim if is_permutation(a, b) and has_right_rows(query, table, a) {
    has_right_rows(query, table, b)
  }
}

pub proof fn count_without(query: Query, table: Table, id: Value) {
  claim count_in(query, table)
    == count_in(query, table.without(id)) + Int(is_in(query, table.get(id)))
}

pub proof fn counts_agree(query: Query, a: Table, b: Table) {
  require every id: Value { is_in(query, a.get(id)) == is_in(query, b.get(id)) }
  decreases a.size() + b.size()
  claim count_in(query, a) == count_in(query, b)

  if a.size() + b.size() > 0 {
    id = if a.size() > 0 { a.keys()[0] } else { b.keys()[0] }
    count_without(query, a, id)
    counts_agree(query, a.without(id), b.without(id))
  }
}

pub proof fn count_follows(query: Query, before: Table, after: Table, id: Value) {
  claim if every other: Value {
    other == id or looks_same(query, before.get(other), after.get(other))
  } {
    count_in(query, after) - Int(is_in(query, after.get(id)))
      == count_in(query, before) - Int(is_in(query, before.get(id)))
  }

  if every other: Value {
    other == id or looks_same(query, before.get(other), after.get(other))
  } {
    counts_agree(query, before.without(id), after.without(id))
  }
}

// If a query can't tell two states of a record apart, a list stands in the same relation to both.
pub proof fn looks_carry_over(query: Query, rows: [Record], a: Record?, b: Record?) {
  require looks_same(query, a, b)
  claim every row in rows {
    if is_row(query, row, a) { is_row(query, row, b) }
  }

  claim if is_in(query, a) and is_beyond(query, rows, a) { is_beyond(query, rows, b) }

  if is_in(query, a) and a is some(first) and b is some(second) {
    keys_carry_over(query.order, rows, first, second)
  }
}

pub proof fn keys_carry_over(order: [SortKey], rows: [Record], a: Record, b: Record) {
  require sort_alike(order, a, b)
  claim every row in rows { comes_before(order, row, a) == comes_before(order, row, b) }
}

pub proof fn is_no_later(order: [SortKey], a: Record, b: Record, c: Record) {
  claim if not comes_before(order, b, a) and comes_before(order, b, c) { comes_before(order, a, c) }

  if order.size > 0 { is_no_later(order[1..], a, b, c) }
}

pub proof fn answers_carry_over(query: Query, a: Table, b: Table, answer: Answer) {
  require every id: Value { looks_same(query, a.get(id), b.get(id)) }
  claim if is_answer(query, a, answer) { is_answer(query, b, answer) }

  counts_agree(query, a, b)
  if answer is :rows(rows) and has_right_rows(query, a, rows) {
    prove every id: Value {
      if is_in(query, b.get(id)) {
        rows.any(row => row.id == id) or is_beyond(query, rows, b.get(id))
      }
    } by {
      looks_carry_over(query, rows, a.get(id), b.get(id))
    }
  }
}

pub proof fn equal_rows_carry_over(query: Query, table: Table, a: [Record], b: [Record]) {
  require is_list(query, table, a), a.size == b.size
  require every i in 0..a.size {
    a[i].id == b[i].id and every field: Text { a[i].get(field) == b[i].get(field) }
  }

  claim is_list(query, table, b)

  prove every j in 0..b.size {
    every i in 0..j { comes_before(query.order, b[i], b[j]) }
  } by {
    only_keys_matter(query.order, a[i], b[i], a[j])
    only_keys_matter(query.order, a[j], b[j], b[i])
  }

  prove every id: Value {
    if table.get(id) is some(real) and is_beyond(query, a, real) {
      every i in 0..b.size { comes_before(query.order, b[i], real) }
    }
  } by {
    if table.get(id) is some(real) and is_beyond(query, a, real) {
      prove every i in 0..b.size { comes_before(query.order, b[i], real) } by {
        only_keys_matter(query.order, a[i], b[i], real)
      }
    }
  }
}
