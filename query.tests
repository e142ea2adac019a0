import ./value { null }

// Returns which of these a condition accepts: null, true, 4, 5, 5.5 and "5".
fn accepted(query: Query) -> Text {
  values = [null, Value.of(true), Value.of(4), Value.of(5), Value.of(5.5), Value.of("5")]
  "{values.filter(value => query.conditions.all(condition => condition.accepts(value)))}"
}

test "a condition accepts only values of its own kind" {
  tasks = Query("tasks")
  expect accepted(tasks.equal("n", 5.0)) == "[5]"
  expect accepted(tasks.below("n", 5)) == "[4]"
  expect accepted(tasks.at_most("n", 5)) == "[4, 5]"
  expect accepted(tasks.above("n", 5)) == "[5.5]"
  expect accepted(tasks.at_least("n", 5)) == "[5, 5.5]"
  expect accepted(tasks.above("n", 4).below("n", 5.5)) == "[5]"
}

test "null equals null, and is in no range" {
  expect accepted(Query("tasks").equal("n", null)) == "[null]"
  expect accepted(Query("tasks").at_least("n", null)) == "[]"
}

test "rows sort by each key in turn, and then by id" {
  order = Query("tasks").descending("rank").ascending("title").order
  rows = [
    Record(9).having("rank", 2).having("title", "z"),
    Record(8).having("rank", 1).having("title", null),
    Record(3).having("rank", 1).having("title", "a"),
    Record(4).having("rank", 1).having("title", "a"),
    Record(1).having("rank", null).having("title", "a"),
  ]

  for i, a in rows {
    for j, b in rows { expect precedes(order, a, b) == (i < j) }
  }
}

test "the id can be sorted by like any field" {
  expect precedes(Query("tasks").descending("id").order, Record(2), Record(1))
}

test "a row holds the fields that it's sorted by, once each" {
  query = Query("tasks").using(["title", "rank"]).ascending("rank").descending("due")
  expect query.fields == ["title", "rank", "due"]
}

test "lists with the same conditions have the same count" {
  open = Query("tasks").equal("status", "open")
  expect open.using(["title"]).ascending("due").count() == open.count() and open.count() != open
}
