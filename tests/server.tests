// A slow, plain database to compare the cache with. It has its own values, conditions and sorting,
// and only uses the package to put what it knows into the package's types.

import random { Rng }
import stale { Answer, Query, Record, Value, Write }

type Kind = null | bool | number | text

// A value here is its position in this list, which is in the order that README.md gives. Where a
// number has two spellings, records use the first and queries the second.
fn ladder() -> List<(Kind, Value, Value)> {
  [
    (:null, stale.null, stale.null),
    (:bool, Value.of(false), Value.of(false)),
    (:bool, Value.of(true), Value.of(true)),
    (:number, Value.of(-1e19), Value.of(-1e19)),
    (:number, Value.of(Int.min_value()), Value.of(F64(Int.min_value()))),
    (:number, Value.of(-1.5), Value.of(-1.5)),
    (:number, Value.of(-1), Value.of(-1.0)),
    (:number, Value.of(-0.5), Value.of(-0.5)),
    (:number, Value.of(0), Value.of(-0.0)),
    (:number, Value.of(1), Value.of(1.0)),
    (:number, Value.of(2.0), Value.of(2)),
    (:number, Value.of(2.5), Value.of(2.5)),
    (:number, Value.of(10), Value.of(10.0)),
    (:number, Value.of(9_007_199_254_740_992.0), Value.of(9_007_199_254_740_992)),
    (:number, Value.of(9_007_199_254_740_993), Value.of(9_007_199_254_740_993)),
    (:number, Value.of(Int.max_value()), Value.of(Int.max_value())),
    (:number, Value.of(F64.infinity()), Value.of(F64.infinity())),
    (:number, Value.of(0.0 / 0.0), Value.of(-(0.0 / 0.0))),
    (:text, Value.of(""), Value.of("")),
    (:text, Value.of("10"), Value.of("10")),
    (:text, Value.of("2"), Value.of("2")),
    (:text, Value.of("A"), Value.of("A")),
    (:text, Value.of("Z"), Value.of("Z")),
    (:text, Value.of("a"), Value.of("a")),
    (:text, Value.of("a "), Value.of("a ")),
    (:text, Value.of("é"), Value.of("é")),
  ]
}

const rungs: List<(Kind, Value, Value)> = ladder()

// The whole numbers among the values, by their positions.
const wholes: Map<Int, i128> = Map.of_pairs([
  (4, -9_223_372_036_854_775_808),
  (6, -1),
  (8, 0),
  (9, 1),
  (10, 2),
  (12, 10),
  (13, 9_007_199_254_740_992),
  (14, 9_007_199_254_740_993),
  (15, 9_223_372_036_854_775_807),
])

const field_names: List<Text> = ["id", "x", "y", "z"]
pub const table_names: List<Text> = ["things", "others"]

// The few ids and values that one run uses, so that its writes and queries often meet. Both tables
// use the same ids.
pub data Palette { ids: List<Int>, values: List<Int> }

pub fn random_palette(edit rng: Rng, only_wholes: Bool = false) -> Palette {
  ids = random_values(edit rng, 6)
  if not only_wholes and rng.below(3) > 0 {
    return Palette { ids, values: random_values(edit rng, 5) }
  }

  // Some runs only have whole numbers, so that most of their amounts have a sum.
  var values = wholes.keys()
  rng.shuffle(edit values)
  Palette { ids, values: values[..5] }
}

// Returns neighbors, which are mostly of one kind, or else values from anywhere.
fn random_values(edit rng: Rng, count: Size) -> List<Int> {
  var all = List.filled_by(rungs.size, at => at)
  if rng.below(2) == 0 { rng.shuffle(edit all) }
  start = rng.below(all.size)
  List.filled_by(count, at => all[(start + at) % all.size])
}

fn Palette.pick(self, edit rng: Rng, field: Int) -> Int {
  choices = if field == 0 { @ids } else { @values }
  choices[rng.below(choices.size)]
}

// Each row has a value for each of `field_names`, of which the first is its id.
pub type Row = List<Int>

// The rows, by their table's position in `table_names` and their id.
pub type Database = Map<(Int, Int), Row>

pub type Sign = equal | below | at_most | above | at_least
pub data Filter { field: Int, sign: Sign, operand: Int }

pub data Question {
  table: Int,
  filters: List<Filter>,
  // Each key is a field, and 1 for ascending or -1 for descending.
  order: List<(Int, Int)>,
  fields: List<Int>,
  limit: Size?,
  is_count: Bool,
}

fn passes(filter: Filter, number: Int) -> Bool {
  kind = rungs[number].0
  is_in_reach = kind != :null and kind == rungs[filter.operand].0
  match filter.sign {
    :equal => number == filter.operand
    :below => is_in_reach and number < filter.operand
    :at_most => is_in_reach and number <= filter.operand
    :above => is_in_reach and number > filter.operand
    :at_least => is_in_reach and number >= filter.operand
  }
}

pub fn record(row: Row, fields: [Int]) -> Record {
  var result = Record(rungs[row[0]].1)
  for field in fields { result.set(field_names[field], rungs[row[field]].1) }
  result
}

// A server may send fields that weren't asked for, and those are in `extra`.
pub fn Question.answer(self, database: Database, extra: [Int] = []) -> Answer {
  all = database.filter_map((key, row) => if key.0 == @table { row } else { none })
  rows = all.filter(row => @filters.all(filter => passes(filter, row[filter.field])))
  if @is_count { return :count(rows.size) }
  sorted = rows.sorted_by(row => (@order.map(((field, sign)) => row[field] * sign), row[0]))
  page = sorted.first_items(@limit else sorted.size)
  :rows(page.map(row => record(row, @fields + @order.map(key => key.0) + extra)))
}

pub fn Question.query(self) -> Query {
  var query = Query(table_names[@table]).using(@fields.map(field => field_names[field][..]))
  for filter in @filters {
    name = field_names[filter.field]
    operand = rungs[filter.operand].2
    query = match filter.sign {
      :equal => query.equal(name, operand)
      :below => query.below(name, operand)
      :at_most => query.at_most(name, operand)
      :above => query.above(name, operand)
      :at_least => query.at_least(name, operand)
    }
  }

  for (field, sign) in @order {
    name = field_names[field]
    query = if sign > 0 { query.ascending(name) } else { query.descending(name) }
  }

  if @limit is some(limit) { query = query.first(limit) }
  if @is_count { query.count() } else { query }
}

// One table is the busier, so that runs still reach what takes many writes to the same rows.
pub fn random_table(edit rng: Rng) -> Int { Int(rng.below(4) == 0) }

fn random_question(edit rng: Rng, palette: Palette) -> Question {
  Question {
    table: random_table(edit rng),
    filters: List.filled_by(rng.below(3), _ => {
      field = rng.below(4)
      Filter { field, sign: Sign.all[rng.below(5)], operand: palette.pick(edit rng, field) }
    }),
    order: List.filled_by(rng.below(3), _ => (rng.below(4), rng.below(2) * 2 - 1)),
    fields: List.filled_by(rng.below(3), _ => rng.below(4)),
    limit: if rng.below(2) == 0 { rng.below(4) } else { none },
    is_count: rng.below(4) == 0,
  }
}

// Returns a few questions, some of which have the same filters in another order.
pub fn random_questions(edit rng: Rng, palette: Palette) -> List<Question> {
  var questions = List<Question>()
  for at in 0..9 {
    var question = random_question(edit rng, palette)
    if at >= 6 and rng.choice(questions) is some(other) {
      question.table = other.table
      question.filters = other.filters.reversed()
      question.is_count = not other.is_count
    }

    if questions.all(other => other.query() != question.query()) { questions.push(question) }
  }

  questions
}

pub type WriteKind = insert | update | delete | upsert | unknown

// What really happened to a row, and a true but perhaps partial account of it.
pub data Event {
  table: Int,
  id: Int,
  before: Row?,
  after: Row?,
  kind: WriteKind = :unknown,
  // The fields that the write gives on each side.
  told_before: List<Int> = [],
  told_after: List<Int> = [],
  is_told_in_full: Bool = false,
  // What was passed to `rest_unchanged`, if that was called.
  excepted: List<Int>? = none,
  // Each call of `adding`, as a field and an amount.
  amounts: List<(Int, Int)> = [],
}

pub fn Event.write(self) -> Write {
  name = table_names[@table]
  before = record(@before else [@id], @told_before)
  after = record(@after else [@id], @told_after)
  var write = match @kind {
    :insert => Write.insert(name, after)
    :update => Write.update(name, before, after)
    :delete => Write.delete(name, before)
    :upsert => Write.upsert(name, after)
    :unknown => Write.unknown(name, after.id)
  }

  for (field, amount) in @amounts { write = write.adding(field_names[field], amount) }
  excepted = @excepted else return write
  write.rest_unchanged(excepted.map(field => field_names[field][..]))
}

// The fields whose new values follow from their amounts, if these old values are known too.
pub fn Event.summed(self, known: [Int] = []) -> List<Int> {
  was = @before else return []
  [1, 2, 3].filter(field => {
    amounts = @amounts.filter(each => each.0 == field).map(each => each.1)
    is_known = known.has(field) or @told_before.has(field)
    is_known and not amounts.is_empty() and sum_of(was[field], amounts) is not none
  })
}

// Returns none if the value isn't a whole number, or some sum doesn't fit in an Int.
fn sum_of(value: Int, amounts: [Int]) -> Int? {
  var total: i128 = 0
  for amount in amounts {
    total += amount
    if Int.of(total) is none { return none }
  }

  Int.of(try wholes.get(value) + total)
}

// Returns the event as an app would tell it if it knew that the row was there, with these old
// values.
pub fn Event.with_old_values(self, fields: [Int]) -> Event {
  require @before is not none

  match @kind {
    :unknown => self
    :upsert => Event { ..self, kind: :update, told_before: fields }
    else => Event { ..self, told_before: @told_before + fields }
  }
}

// Returns the event as an app would tell it if it did the sums itself, knowing these old values.
pub fn Event.with_sums(self, known: [Int]) -> Event {
  summed = @summed(known)
  Event {
    ..self,
    told_after: @told_after + summed,
    amounts: @amounts.filter(each => not summed.has(each.0)),
  }
}

pub fn Event.happen(self, edit database: Database) {
  if @after is some(row) {
    database[(@table, @id)] = row
  } else {
    database.swap_remove((@table, @id))
  }
}

// Whether the write itself shows that the row failed the question on both sides.
pub fn Event.is_known_outside(self, question: Question) -> Bool {
  if question.table != @table { return true }
  (@kind == :insert or is_shown_outside(question, @id, @before, @told_before))
    and (@kind == :delete or is_shown_outside(question, @id, @after, @told_after + @summed()))
}

fn is_shown_outside(question: Question, id: Int, row: Row?, told: [Int]) -> Bool {
  question.filters.any(filter => {
    if filter.field == 0 { return not passes(filter, id) }
    told.has(filter.field) and row is some(values) and not passes(filter, values[filter.field])
  })
}

// The old value that the write gives a field.
fn Event.old_value(self, field: Int) -> Int? {
  if field == 0 { return @id }
  if @told_before.has(field) { (try @before)[field] } else { none }
}

// The new value that the write gives a field, with no sums done.
fn Event.new_value(self, field: Int) -> Int? {
  if field == 0 { return @id }
  if @told_after.has(field) { return (try @after)[field] }
  if @is_among_the_rest(field) { @old_value(field) } else { none }
}

fn Event.is_among_the_rest(self, field: Int) -> Bool {
  @excepted is some(excepted)
    and not (excepted + @told_after + @amounts.map(each => each.0)).has(field)
}

fn Event.says_it_was_outside(self, question: Question) -> Bool {
  @kind == :insert
    or question.filters.any(each => @old_value(each.field) is some(was) and not passes(each, was))
}

pub fn Event.could_change(self, question: Question) -> Bool {
  ends_outside = @kind == :delete
    or question.filters.any(each => @new_value(each.field) is some(new) and not passes(each, new))
  leaves_alone = @kind == :update
    and (question.row_fields() + question.filters.map(each => each.field)).all(field => {
      @is_among_the_rest(field) or (@old_value(field) is some(was) and @new_value(field) == was)
    })

  question.table == @table
    and not (@says_it_was_outside(question) and ends_outside)
    and not leaves_alone
}

fn Question.row_fields(self) -> List<Int> {
  if @is_count { [] } else { @fields + @order.map(key => key.0) }
}

// Whether the question's answer from this database contradicts the write.
pub fn Event.is_contradicted_by(self, question: Question, database: Database) -> Bool {
  :rows(rows) = question.answer(database) else return false
  if not @could_change(question) { return false }
  if rows.any(row => row.id == rungs[@id].1) {
    row = database[(@table, @id)]
    return @says_it_was_outside(question)
      or question.row_fields().any(field => @old_value(field) is some(was) and was != row[field])
  }

  question.limit != rows.size
    and @kind is :update | :delete
    and question.filters.all(each => @old_value(each.field) is some(was) and passes(each, was))
}

// Tells some of an update's new values by amounts. One that has no sum, or whose field is also
// given a value, is true whatever the field became.
fn Event.add_amounts(edit self, edit rng: Rng, was: Row, new: Row) {
  choices = [0, 0, 1, -1, 7, Int.max_value(), Int.min_value()]
  for field in 1..4 {
    if rng.below(2) == 0 { continue }
    var amounts = List.filled_by(rng.below(3), _ => choices[rng.below(choices.size)])
    var last = choices[rng.below(choices.size)]
    if wholes.get(was[field]) is some(from) and wholes.get(new[field]) is some(to) {
      last = Int.of(to - from - amounts.map(each => i128(each)).sum()) else last
    }

    amounts.push(last)
    sum = sum_of(was[field], amounts)
    is_exact = sum is some(number) and wholes.get(new[field]) == i128(number)
    if is_exact {
      @told_after.retain(each => each != field)
    } else if sum is not none and not @told_after.has(field) {
      continue
    }

    @amounts += amounts.map(amount => (field, amount))
  }
}

pub fn random_event(edit rng: Rng, palette: Palette, table: Int, database: Database) -> Event {
  id = palette.pick(edit rng, 0)
  before: Row? = database.get((table, id))
  var row: Row = before else [id, palette.values[1], palette.values[2], palette.values[3]]
  for field in 1..4 {
    if rng.below(5) < 2 { row[field] = palette.pick(edit rng, field) }
  }

  after: Row? = if rng.below(6) == 0 { none } else { row }
  is_told_in_full = rng.below(2) == 0
  told_before = [1, 2, 3].filter(_ => is_told_in_full or rng.below(2) == 0)
  told_after = [1, 2, 3].filter(_ => is_told_in_full or rng.below(2) == 0)
  unknown = Event { table, id, before, after }
  if rng.below(20) == 0 { return unknown }
  var event = match (before, after) {
    (none, none) => return unknown
    (_, some(_)) if rng.below(10) == 0 => Event { ..unknown, kind: :upsert, told_after }
    (none, some(_)) => Event { ..unknown, kind: :insert, told_after, is_told_in_full }
    (some(_), none) => Event { ..unknown, kind: :delete, told_before, is_told_in_full }
    (some(was), some(new)) => {
      var update = Event { ..unknown, kind: :update, told_before, told_after, is_told_in_full }
      if rng.below(3) > 0 { update.add_amounts(edit rng, was, new) }
      update
    }
  }

  if rng.below(3) > 0 {
    told = event.told_after + event.amounts.map(each => each.0)
    untold = [1, 2, 3].filter(field => not told.has(field))
    event.excepted = untold.filter(field => before is some(was) and was[field] != row[field])
  }

  event
}
