import ./write { Write }

fn open_tasks() -> Query { Query("tasks").equal("status", "open").using(["title"]) }

fn row(title: Str) -> Record { Record(1).having("title", title) }

fn status(name: Str) -> Record { Record(1).having("status", name) }

fn adding(title: Str) -> Write { Write.insert("tasks", row(title).having("status", "open")) }

fn renaming(title: Str) -> Write {
  Write.update("tasks", Record(1), row(title)).rest_unchanged()
}

// Returns the reply once it has caught up with the writes, or none if it was discarded.
fn caught_up(query: Query, reply: Answer, writes: [Write]) -> Answer? {
  var missed = Missed(), answer = reply
  for write in writes {
    facts = Facts(write)
    if could_change_if_true(query, facts.summed()) { missed.add(query, facts) }
  }

  if missed.catch_up(query, edit answer) == :discarded { none } else { answer }
}

test "a list ends up the same, however many of the writes its reply had seen" {
  reply: Answer = each(:rows([]), :rows([row("A")]), :rows([row("B")]), :rows([row("C")]))
  writes = [adding("A"), renaming("B"), renaming("C")]
  expect caught_up(open_tasks(), reply, writes) == :rows([row("C")])
}

test "a slow reply doesn't bring back a deleted row" {
  reply: Answer = each(:rows([]), :rows([row("A")]))
  expect caught_up(open_tasks(), reply, [adding("A"), Write.delete("tasks", Record(1))])
    == :rows([])
}

test "a later write can settle what an earlier one left unknown" {
  vague = Write.unknown("tasks", 1)
  full = Write.upsert("tasks", row("B").having("status", "open"))
  expect caught_up(open_tasks(), :rows([row("A")]), [vague]) is none
  expect caught_up(open_tasks(), :rows([row("A")]), [vague, full]) == :rows([row("B")])
}

test "a row that left and came back isn't trusted, since it may have changed meanwhile" {
  close = Write.update("tasks", status("open"), status("done")).rest_unchanged()
  edit_closed = Write.update("tasks", status("done"), row("B")).rest_unchanged()
  reopen = Write.update("tasks", status("done"), status("open")).rest_unchanged()
  expect caught_up(open_tasks(), :rows([row("A")]), [close, edit_closed, reopen]) is none
}

test "a count is discarded if it may or may not include a write" {
  count = open_tasks().count()
  expect caught_up(count, :count(1), [adding("A")]) is none
  expect caught_up(count, :count(1), [adding("A"), Write.delete("tasks", status("open"))]) is none
  expect caught_up(count, :count(1), [renaming("B")]) == :count(1)
}

test "writes that can't both be true discard the reply" {
  delete = Write.delete("tasks", status("open"))
  expect caught_up(open_tasks(), :rows([row("A")]), [delete, delete]) is none
  expect caught_up(open_tasks().count(), :count(1), [delete, delete]) is none
}

test "a busy record takes no more memory than one write" {
  var missed = Missed()
  for n in 0..100 { missed.add(open_tasks(), Facts(renaming("{n}"))) }
  expect missed.entries.values().map(entry => entry.change.changed) == [["title"]]
}
