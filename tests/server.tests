// A slow, plain database to compare the cache with. It has its own values, conditions and sorting,
// and only uses the package to put what it knows into the package's types.

import random { Rng }
import stale { Answer, Query, Record, Value, Write }

// A value is a number from 0 to 4, in the order that they sort: null, 1, 2, 2.5 and "a".
const value_count = 5
const id_count = 6
const field_names: List<Text> = ["id", "x", "y", "z"]

// Each row has a value for each of `field_names`, except that the first is its id.
pub type Row = List<Int>
pub type Table = Map<Int, Row>

pub type Sign = equal | below | at_most | above | at_least
pub data Filter { field: Int, sign: Sign, operand: Int }

pub data Question {
  filters: List<Filter>,
  // Each key is a field, and 1 for ascending or -1 for descending.
  order: List<(Int, Int)>,
  fields: List<Int>,
  limit: Size?,
  is_count: Bool,
}

fn value(field: Int, number: Int) -> Value {
  if field == 0 { return Value.of(number) }
  [stale.null, Value.of(1), Value.of(2), Value.of(2.5), Value.of("a")][number]
}

fn passes(filter: Filter, number: Int) -> Bool {
  is_numeric = filter.field == 0 or (1 <= number <= 3 and 1 <= filter.operand <= 3)
  is_in_reach = is_numeric or (number == 4 and filter.operand == 4)
  match filter.sign {
    :equal => number == filter.operand
    :below => is_in_reach and number < filter.operand
    :at_most => is_in_reach and number <= filter.operand
    :above => is_in_reach and number > filter.operand
    :at_least => is_in_reach and number >= filter.operand
  }
}

fn record(row: Row, fields: [Int]) -> Record {
  var result = Record(row[0])
  for field in fields { result.set(field_names[field], value(field, row[field])) }
  result
}

pub fn Question.answer(self, table: Table) -> Answer {
  rows = table.values().filter(row => @filters.all(filter => passes(filter, row[filter.field])))
  if @is_count { return :count(rows.size) }
  sorted = rows.sorted_by(row => (@order.map(((field, sign)) => row[field] * sign), row[0]))
  page = sorted.first_items(@limit else sorted.size)
  :rows(page.map(row => record(row, @fields + @order.map(key => key.0))))
}

pub fn Question.query(self) -> Query {
  var query = Query("things").using(@fields.map(field => field_names[field][..]))
  for filter in @filters {
    name = field_names[filter.field]
    operand = value(filter.field, filter.operand)
    query = match filter.sign {
      :equal => query.equal(name, operand)
      :below => query.below(name, operand)
      :at_most => query.at_most(name, operand)
      :above => query.above(name, operand)
      :at_least => query.at_least(name, operand)
    }
  }

  for (field, sign) in @order {
    name = field_names[field]
    query = if sign > 0 { query.ascending(name) } else { query.descending(name) }
  }

  if @limit is some(limit) { query = query.first(limit) }
  if @is_count { query.count() } else { query }
}

pub fn random_question(edit rng: Rng) -> Question {
  Question {
    filters: List.filled_by(rng.below(3), _ => Filter {
      field: rng.below(4),
      sign: Sign.all[rng.below(5)],
      operand: rng.below(value_count),
    }),
    order: List.filled_by(rng.below(3), _ => (rng.below(4), rng.below(2) * 2 - 1)),
    fields: List.filled_by(rng.below(3), _ => rng.below(4)),
    limit: if rng.below(2) == 0 { rng.below(4) } else { none },
    is_count: rng.below(4) == 0,
  }
}

// What really happened to a row, and a true but perhaps partial account of it.
pub data Event {
  id: Int,
  before: Row?,
  after: Row?,
  write: Write,
  // The fields that the write gives on each side, or none if it says that there's no row.
  told_before: List<Int>?,
  told_after: List<Int>?,
  is_told_in_full: Bool = false,
}

pub fn Event.happen(self, edit table: Table) {
  if @after is some(row) { table[@id] = row } else { table.swap_remove(@id) }
}

// Whether the write itself shows that the row failed the question on both sides.
pub fn Event.is_known_outside(self, question: Question) -> Bool {
  is_shown_outside(question, @id, @before, @told_before)
    and is_shown_outside(question, @id, @after, @told_after)
}

fn is_shown_outside(question: Question, id: Int, row: Row?, told: List<Int>?) -> Bool {
  fields = told else return true
  question.filters.any(filter => {
    if filter.field == 0 { return not passes(filter, id) }
    fields.has(filter.field) and row is some(values) and not passes(filter, values[filter.field])
  })
}

pub fn random_event(edit rng: Rng, table: Table) -> Event {
  id = rng.below(id_count)
  before: Row? = table.get(id)
  var row: Row = before else [id, 1, 2, 3]
  for field in 1..4 {
    if rng.below(5) < 2 { row[field] = rng.below(value_count) }
  }

  after: Row? = if rng.below(6) == 0 { none } else { row }
  is_told_in_full = rng.below(2) == 0
  told_before = [1, 2, 3].filter(_ => is_told_in_full or rng.below(2) == 0)
  told_after = [1, 2, 3].filter(_ => is_told_in_full or rng.below(2) == 0)
  vague = Event {
    id,
    before,
    after,
    write: Write.unknown("things", id),
    told_before: [],
    told_after: [],
  }

  if rng.below(20) == 0 { return vague }
  var event = match (before, after) {
    (none, none) => return vague
    (_, some(new)) if rng.below(10) == 0 => Event {
      ..vague,
      write: Write.upsert("things", record(new, told_after)),
      told_after,
    }
    (none, some(new)) => Event {
      ..vague,
      write: Write.insert("things", record(new, told_after)),
      told_before: none,
      told_after,
      is_told_in_full,
    }
    (some(was), none) => Event {
      ..vague,
      write: Write.delete("things", record(was, told_before)),
      told_before,
      told_after: none,
      is_told_in_full,
    }
    (some(was), some(new)) => Event {
      ..vague,
      write: Write.update("things", record(was, told_before), record(new, told_after)),
      told_before,
      told_after,
      is_told_in_full,
    }
  }

  if rng.below(3) > 0 {
    untold = [1, 2, 3].filter(field => not (event.told_after else []).has(field))
    changed = untold.filter(field => before is some(was) and was[field] != row[field])
    event.write = event.write.rest_unchanged(changed.map(field => field_names[field][..]))
  }

  event
}
