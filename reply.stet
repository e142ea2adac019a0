// Checks that a server's reply could be an answer to its query. One that couldn't shows that the
// server ran some other query, and then patches would drift away from what it returns.

import ./answer { Answer }
import ./meaning { Table, is_answer, is_list }
import ./query { Query, precedes }
import ./record { Record }
import ./value { Value }

// A number is a row's position in the reply, from 0.
pub type BadReply =
  | wrong_kind
  | too_many_rows
  | missing_field(Int, Text)
  | outside_conditions(Int)
  | out_of_order(Int)
  | repeated_id(Int)

BadReply is Shown {
  fn text(self) -> Text {
    match self {
      :wrong_kind => "the reply has rows for a count, or a count for a list"
      :too_many_rows => "the reply has more rows than the query's limit"
      :missing_field(at, field) => "row {at} of the reply has no {field}"
      :outside_conditions(at) => "row {at} of the reply doesn't meet the query's conditions"
      :out_of_order(at) => "row {at} of the reply is out of order (ties have to be sorted by id)"
      :repeated_id(at) => "row {at} of the reply has the id of an earlier row"
    }
  }
}

// Returns the reply without the fields that the query doesn't use, since nothing would keep those
// up to date.
internal fn accept(query: Query, reply: Answer) -> Answer fails BadReply {
  claim every table: Table {
    if is_answer(query, table, reply) { succeeds and is_answer(query, table, result) }
  }

  match reply {
    :count(count) if query.is_count => :count(count)
    :rows(rows) if not query.is_count => {
      check_rows(query, rows)
      :rows(trimmed(query, rows))
    }
    else => fail :wrong_kind
  }
}

fn trimmed(query: Query, rows: [Record]) -> List<Record> {
  claim every table: Table {
    if is_list(query, table, rows) { is_list(query, table, result) }
  } by {
    prove every i in 0..rows.size { result[i].get(record.id_field) == rows[i].id }
    meaning.equal_rows_carry_over(query, table, rows, result)
  }

  rows.map(row => row.only(query.fields))
}

fn check_rows(query: Query, rows: [Record]) fails BadReply {
  claim every table: Table {
    if is_list(query, table, rows) { succeeds }
  }

  if query.limit is some(limit) and rows.size > limit { fail :too_many_rows }

  var ids = Set<Value>()
  for at, row in rows {
    invariant every id in ids { rows[..at].any(earlier => earlier.id == id) }

    if query.fields.first_where(field => row.get(field) is none) is some(field) {
      fail :missing_field(at, field)
    }

    if query.conditions.any(
      each => row.get(each.field) is some(value) and not each.accepts(value)
    ) {
      fail :outside_conditions(at)
    }

    if ids.has(row.id) { fail :repeated_id(at) }
    ids.add(row.id)
    if at > 0 and not precedes(query.order, rows[at - 1], row) { fail :out_of_order(at) }
  }
}
