// Times the cache with many queries, with a long list, and with a reply that missed many writes.

import stale { Cache, Query, Record, Write }

const query_count = 10_000
const row_count = 100_000
const write_count = 1_000

fn task(id: Int, due: Int) -> Record {
  Record(id).having("owner", id % query_count).having("due", due).having("title", "Task {id}")
}

// Moves one of the tasks to the front of its lists.
fn hurry(number: Int) -> Write {
  id = number * 97 % row_count
  Write.update("tasks", task(id, id), task(id, -1 - number))
}

// Does the same, with no old values.
fn hurry_from_feed(number: Int) -> Write {
  id = number * 97 % row_count
  Write.update("tasks", Record(id), task(id, -1 - write_count - number))
}

// Puts one of the tasks off, by an amount.
fn delay(number: Int) -> Write {
  record = Record(number * 97 % row_count)
  Write.update("tasks", record, record).adding("due", row_count).rest_unchanged()
}

// Adds a task to the end of its lists.
fn add_last(number: Int) -> Write {
  Write.insert("tasks", task(row_count + number, 10 * row_count + number))
}

// Puts one of the tasks off by a day, and gives all of its old values.
fn delay_by_a_day(number: Int) -> Write {
  id = number * 97 % row_count
  Write.update("tasks", task(id, id % query_count), Record(id)).adding("due", 1).rest_unchanged()
}

fn delete_by_id(id: Int) -> Write { Write.delete("tasks", Record(id)) }

fn time_writes(edit cache: Cache, label: Str, write_for: fn(Int) -> Write) {
  start = Clock.monotonic()
  var notices = 0
  for number in 0..write_count { notices += cache.report(write_for(number)).size }
  Console.print("{label}: {(Clock.monotonic() - start) / write_count} a write, {notices} notices")
}

fn main() {
  by_due = Query("tasks").using(["title"]).ascending("due")
  var many = Cache("many")
  for owner in 0..query_count {
    rows =
      List.filled_by(row_count / query_count, n => owner + n * query_count).map(id => task(id, id))
    _ = many.finish_fetch(many.start_fetch(by_due.equal("owner", owner)), :rows(rows))
  }

  time_writes(edit many, "{query_count} lists", hurry)

  for owner in 0..query_count {
    count = Query("tasks").equal("owner", owner).count()
    _ = many.finish_fetch(many.start_fetch(count), :count(row_count / query_count))
  }

  time_writes(edit many, "with their counts, only new values", hurry_from_feed)
  time_writes(edit many, "with their counts, only an amount", delay)
  time_writes(edit many, "with their counts, only a listed id", delete_by_id)
  time_writes(edit many, "with their counts, only an unlisted id", n => delete_by_id(row_count + n))

  var days = Cache("days")
  for day in 0..query_count {
    rows = List.filled_by(row_count / query_count, n => task(day + n * query_count, day))
    _ = days.finish_fetch(days.start_fetch(by_due.equal("due", day)), :rows(rows))
  }

  time_writes(edit days, "{query_count} lists that test the field of an amount", delay_by_a_day)

  all = List.filled_by(row_count, id => task(id, id))
  var long = Cache("long")
  _ = long.finish_fetch(long.start_fetch(by_due), :rows(all))
  slow = long.start_fetch(by_due)
  time_writes(edit long, "one list of {row_count} rows", hurry)

  start = Clock.monotonic()
  arrival = long.finish_fetch(slow, :rows(all))
  Console.print("its reply, {arrival} after {write_count} writes: {Clock.monotonic() - start}")
  time_writes(edit long, "that list, only new values", hurry_from_feed)
  time_writes(edit long, "that list, only an amount", delay)
  time_writes(edit long, "that list, an insert at its end", add_last)
}
