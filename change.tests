fn urgent() -> Query {
  Query("tasks").equal("status", "open").above("rank", 3).using(["title"])
}

fn task(status: Str) -> Record { Record(1).having("status", status) }

// Names the moves that the write leaves possible.
fn possible(write: Write) -> Text {
  facts = Facts(write)
  if not could_change_if_true(urgent(), facts.summed()) { return "no change" }
  change = change_for(urgent(), facts)
  moves = [
    (change.moves.stays_out, "stays out"),
    (change.moves.enters, "enters"),
    (change.moves.leaves, "leaves"),
    (change.moves.stays_in, "stays in"),
  ]

  moves.filter_map(((is_possible, name)) => if is_possible { name } else { none }).join(", ")
}

test "a write that's known in full makes just one move" {
  inside = task("open").having("rank", 5)
  expect possible(Write.insert("tasks", inside)) == "enters"
  expect possible(Write.delete("tasks", inside)) == "leaves"
  expect possible(Write.update("tasks", inside, inside.having("rank", 3))) == "leaves"
  expect possible(Write.update("tasks", inside, inside.having("rank", 4))) == "stays in"
}

test "one failed condition on each side puts a write outside" {
  expect possible(Write.update("tasks", task("done"), Record(1).having("rank", 0))) == "no change"
  expect possible(Write.insert("tasks", task("done"))) == "no change"
  expect possible(Write.delete("tasks", task("done"))) == "no change"
  expect possible(Write.unknown("people", 1)) == "no change"
}

test "an unknown value may match" {
  expect possible(Write.insert("tasks", task("open"))) == "stays out, enters"
  expect possible(Write.update("tasks", Record(1), task("done"))) == "stays out, leaves"
  expect possible(Write.upsert("tasks", task("open").having("rank", 5))) == "enters, stays in"
  expect possible(Write.unknown("tasks", 1)) == "stays out, enters, leaves, stays in"
}

test "a field that's left out may have changed, unless the write says otherwise" {
  rename = Write.update("tasks", Record(1), Record(1).having("title", "New"))
  expect possible(rename) == "stays out, enters, leaves, stays in"
  expect possible(rename.rest_unchanged()) == "stays out, stays in"
  expect possible(rename.rest_unchanged(["rank"])) == "stays out, enters, leaves, stays in"
}

test "a write to fields that the query doesn't use is no change" {
  note = Write.update("tasks", Record(1), Record(1).having("note", "Hi"))
  expect possible(note.rest_unchanged()) == "no change"
}

test "a value that was known before and is unchanged is known after" {
  before = task("done").having("title", "Old").having("rank", 5)
  reopen = Write.update("tasks", before, task("open")).rest_unchanged()
  expect possible(reopen) == "enters"
  expect change_for(urgent(), Facts(reopen)).after == Record(1).having("title", "Old")
}

test "a condition on the id is always known" {
  expect not could_change_if_true(Query("tasks").equal("id", 2), Write.unknown("tasks", 1))
}
