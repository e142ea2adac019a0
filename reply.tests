import ./value { null }

fn by_due() -> Query { Query("tasks").equal("status", "open").ascending("due") }

fn row(id: Int, due: Int) -> Record { Record(id).having("due", due) }

test "a reply keeps just the fields that its query uses" {
  full = row(1, 10).having("status", "open").having("note", "Hot")
  expect accept(by_due(), :rows([full, row(2, 10)])) == :rows([row(1, 10), row(2, 10)])
  expect accept(by_due(), :rows([])) == :rows([])
  expect accept(by_due().count(), :count(7)) == :count(7)
}

test "a null is a value, and a field that's left out isn't" {
  undated = Record(1).having("due", null)
  expect accept(by_due(), :rows([undated])) == :rows([undated])
  expect accept(by_due(), :rows([undated, Record(2)])) fails :missing_field(1, "due")
}

test "a reply that can't be the query's answer is refused" {
  expect accept(by_due().first(1), :rows([row(1, 10), row(2, 20)])) fails :too_many_rows
  expect accept(by_due(), :count(0)) fails :wrong_kind
  expect accept(by_due().count(), :rows([])) fails :wrong_kind
  expect accept(by_due(), :rows([row(1, 10).having("status", "OPEN")])) fails :outside_conditions(0)
  expect accept(by_due(), :rows([row(1, 20), row(2, 10)])) fails :out_of_order(1)
  expect accept(by_due(), :rows([row(2, 10), row(1, 10)])) fails :out_of_order(1)
  expect accept(by_due(), :rows([row(1, 10), row(2, 20), row(1, 30)])) fails :repeated_id(2)
}

expect "{BadReply.missing_field(1, "due")}" == "row 1 of the reply has no due"
