import ./change { change_for, could_change_if_true }
import ./facts { Facts }
import ./write { Write }

fn open_tasks() -> Query {
  Query("tasks").equal("status", "open").using(["title"]).ascending("due")
}

fn row(id: Int, title: Str, due: Int) -> Record {
  Record(id).having("title", title).having("due", due)
}

fn two_rows() -> Answer { :rows([row(1, "Wash", 10), row(2, "Dry", 20)]) }

fn status(id: Int, name: Str) -> Record { Record(id).having("status", name) }

// An update that only sets the given fields, with nothing known of what was there.
fn setting(after: Record) -> Write {
  Write.update("tasks", Record(after.id), after).rest_unchanged()
}

// Returns the answer after a write, or none if it was discarded.
fn after_write(query: Query, answer: Answer, write: Write) -> Answer? {
  var next = answer
  facts = Facts(write)
  if not could_change_if_true(query, facts.summed()) { return next }
  outcome = next.apply(query, change_for(query, facts))
  if outcome == :discarded { return none }
  expect (outcome == :kept) == (next == answer)
  next
}

fn list_after(write: Write) -> Answer? { after_write(open_tasks(), two_rows(), write) }

fn count_after(count: Size, write: Write) -> Answer? {
  after_write(open_tasks().count(), :count(count), write)
}

test "a new row goes in its place, with only the fields that the query uses" {
  new = row(3, "Iron", 15).having("status", "open").having("note", "Hot")
  expect list_after(Write.insert("tasks", new))
    == :rows([row(1, "Wash", 10), row(3, "Iron", 15), row(2, "Dry", 20)])
}

test "a row that leaves is removed, even if the write didn't know that it was in" {
  expect list_after(setting(status(1, "done"))) == :rows([row(2, "Dry", 20)])
  expect list_after(Write.delete("tasks", Record(2))) == :rows([row(1, "Wash", 10)])
  expect list_after(Write.delete("tasks", Record(3))) == two_rows()
}

test "a row is edited, and moves if its sort key changes" {
  expect list_after(setting(Record(1).having("title", "Rinse")))
    == :rows([row(1, "Rinse", 10), row(2, "Dry", 20)])
  expect list_after(setting(Record(1).having("due", 30)))
    == :rows([row(2, "Dry", 20), row(1, "Wash", 30)])
  expect list_after(setting(Record(1).having("due", 10))) == two_rows()
  expect list_after(setting(Record(3).having("due", 0))) == two_rows()
}

test "a list is discarded if a row's fate or one of its values is unknown" {
  expect list_after(Write.insert("tasks", row(3, "Iron", 15))) is none
  expect list_after(setting(status(3, "open"))) is none
  expect list_after(setting(Record(1)).rest_unchanged(["title"])) is none
  expect list_after(setting(Record(1)).rest_unchanged(["status"])) is none
}

test "a count is patched only if both sides are known" {
  expect count_after(2, Write.insert("tasks", status(3, "open"))) == :count(3)
  expect count_after(2, Write.update("tasks", status(1, "open"), status(1, "done"))) == :count(1)
  expect count_after(2, setting(Record(1).having("title", "Rinse"))) == :count(2)
  expect count_after(2, setting(status(1, "done"))) is none
  expect count_after(2, Write.insert("tasks", Record(3))) is none
}

test "an answer that can't have been right before the write is discarded" {
  expect count_after(0, Write.delete("tasks", status(1, "open"))) is none
  expect list_after(Write.insert("tasks", row(1, "Wash", 10).having("status", "open"))) is none
  expect list_after(Write.delete("tasks", status(3, "open"))) is none
}

fn page_after(write: Write) -> Answer? { after_write(open_tasks().first(2), two_rows(), write) }

test "a row that joins a full page pushes out the last" {
  expect page_after(Write.insert("tasks", row(3, "Iron", 15).having("status", "open")))
    == :rows([row(1, "Wash", 10), row(3, "Iron", 15)])
  expect page_after(setting(Record(2).having("due", 5)))
    == :rows([row(2, "Dry", 5), row(1, "Wash", 10)])
}

test "a full page ignores what happens beyond its end" {
  expect page_after(Write.insert("tasks", Record(3).having("due", 20))) == two_rows()
  expect page_after(Write.delete("tasks", status(3, "open"))) == two_rows()
  expect page_after(setting(Record(3).having("title", "Fold"))) == two_rows()
  expect after_write(open_tasks().first(0), :rows([]), Write.unknown("tasks", 1)) == :rows([])
}

test "a plain edit patches a page that's chosen and sorted by id" {
  page = Query("tasks").below("id", 9).descending("id").using(["title", "due"]).first(1)
  one_row: Answer = :rows([row(2, "Dry", 20)])
  expect after_write(page, one_row, setting(Record(1).having("title", "Rinse"))) == one_row
  expect after_write(page, one_row, setting(Record(2).having("title", "Fold")))
    == :rows([row(2, "Fold", 20)])
}

test "a full page is discarded if a record that it doesn't hold may belong on it" {
  expect page_after(Write.delete("tasks", Record(1))) is none
  expect page_after(setting(Record(1).having("due", 21))) is none
  expect page_after(setting(Record(3).having("due", 0))) is none
}

test "a page with room left is a whole list" {
  delete = Write.delete("tasks", Record(1))
  expect after_write(open_tasks().first(3), two_rows(), delete) == :rows([row(2, "Dry", 20)])
}
