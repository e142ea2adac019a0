// The other claims speak of Values, Queries and Writes. These say what those mean in plain Ints,
// texts and records, as README.md does, so that a slip in how one is built or compared can't change
// the code and its claims alike. The order among floats is left to value.tests.

part of proved

import ./meaning { comes_before, is_in, is_part_of, is_true_of, says_unchanged }
import ./record { Record }
import ./value { null }

pub proof fn kinds_sort_in_turn(flag: Bool, whole: Int, float: F64, words: Text) {
  claim null < Value.of(flag)
  claim Value.of(flag) < Value.of(whole) < Value.of(words)
  claim Value.of(flag) < Value.of(float) < Value.of(words)
}

pub proof fn bools_keep_their_order(a: Bool, b: Bool) {
  claim (Value.of(a) < Value.of(b)) == (b and not a), (Value.of(a) == Value.of(b)) == (a == b)
}

pub proof fn ints_keep_their_order(a: Int, b: Int) {
  claim (Value.of(a) < Value.of(b)) == (a < b), (Value.of(a) == Value.of(b)) == (a == b)
}

pub proof fn texts_sort_by_bytes(a: Text, b: Str) {
  claim (Value.of(a) < Value.of(b)) == (a.bytes < b.bytes), (Value.of(a) == Value.of(b)) == (a == b)
}

pub proof fn a_record_holds_what_it_was_given(
  record: Record,
  field: Text,
  other: Text,
  value: Value,
) {
  claim Record(value).get(field) == if field == "id" { some(value) } else { none }
  claim record.having(field, value).get(other)
    == if other == field { some(value) } else { record.get(other) }
}

pub proof fn conditions_compare_ints(
  query: Query,
  record: Record,
  field: Text,
  n: Int,
  bound: Int,
) {
  require is_in(query, record), record.get(field) == Value.of(n)
  claim is_in(query.equal(field, bound), record) == (n == bound)
  claim is_in(query.below(field, bound), record) == (n < bound)
  claim is_in(query.at_most(field, bound), record) == (n <= bound)
  claim is_in(query.above(field, bound), record) == (n > bound)
  claim is_in(query.at_least(field, bound), record) == (n >= bound)
}

pub proof fn conditions_compare_texts(
  query: Query,
  record: Record,
  field: Text,
  words: Text,
  bound: Text,
) {
  require is_in(query, record), record.get(field) == Value.of(words)
  claim is_in(query.equal(field, bound), record) == (words == bound)
  claim is_in(query.below(field, bound), record) == (words < bound)
  claim is_in(query.at_most(field, bound), record) == (words <= bound)
  claim is_in(query.above(field, bound), record) == (words > bound)
  claim is_in(query.at_least(field, bound), record) == (words >= bound)
}

pub proof fn numbers_match_no_other_kind(condition: Condition, n: Int, flag: Bool, words: Text) {
  require condition.operand == Value.of(n)
  claim not condition.accepts(null),
    not condition.accepts(Value.of(flag)),
    not condition.accepts(Value.of(words))
}

pub proof fn null_is_in_no_range(condition: Condition) {
  claim condition.accepts(null) == (condition.comparison == :equal and condition.operand == null)
}

pub proof fn a_count_has_its_lists_records(query: Query, record: Record) {
  claim query.count().table == query.table, is_in(query.count(), record) == is_in(query, record)
}

pub proof fn rows_sort_by_value_then_id(
  table: Text,
  field: Text,
  a: Record,
  b: Record,
  x: Value,
  y: Value,
) {
  require a.get(field) == x, b.get(field) == y
  claim comes_before(Query(table).ascending(field).order, a, b)
    == (x < y or (x == y and a.id < b.id))
  claim comes_before(Query(table).descending(field).order, a, b)
    == (x > y or (x == y and a.id < b.id))
}

spec fn shows(known: Record, real: Record?) -> Bool {
  real is some(record) and is_part_of(known, record)
}

// Each way to build a write says what README.md's table says, and no more.
pub proof fn writes_say_what_was_meant(
  table: Text,
  first: Record,
  second: Record,
  before: Record?,
  after: Record?,
) {
  require first.id == second.id
  require before is none or before?.id == first.id, after is none or after?.id == first.id
  claim is_true_of(Write.insert(table, second), before, after)
    == (before is none and shows(second, after))
  claim is_true_of(Write.update(table, first, second), before, after)
    == (shows(first, before) and shows(second, after))
  claim is_true_of(Write.delete(table, first), before, after)
    == (shows(first, before) and after is none)
  claim is_true_of(Write.upsert(table, second), before, after) == shows(second, after)
  claim is_true_of(Write.unknown(table, first.id), before, after)
}

pub proof fn the_rest_is_unchanged(write: Write, except: [Str], before: Record, after: Record) {
  require write.also_changed is none
  claim is_true_of(write.rest_unchanged(except), before, after)
    == (is_true_of(write, before, after) and every field: Text {
      except.has(field)
        or write.after.get(field) is not none
        or write.amounts.has(field)
        or before.value(field) == after.value(field)
    })
}

// However many times a write is told that the rest is unchanged, a field that any of those calls
// excepted is never taken to have kept its value.
pub proof fn an_exception_is_never_lost(write: Write, except: [Str], field: Text) {
  claim says_unchanged(write.rest_unchanged(except), field)
    == (not except.has(field)
      and write.after.get(field) is none
      and not write.amounts.has(field)
      and (write.also_changed is none or says_unchanged(write, field)))
}

spec fn fits(number: Int) -> Bool { Int.min_value() <= number <= Int.max_value() }

// Whether a field went up by an amount, as far as README.md says that it has to.
spec fn went_up(field: Text, amount: Int, before: Record, after: Record) -> Bool {
  if before.value(field).as_int() is some(number) and fits(number + amount) {
    after.value(field) == Value.of(number + amount)
  }
}

spec fn may_have_amount(write: Write, field: Text) -> Bool {
  write.existed == true and write.exists == true and field != "id"
}

// An amount says that its field is the old number plus the amount, unless the update gives the new
// value, and says nothing of any other field.
pub proof fn an_amount_is_added(
  write: Write,
  field: Text,
  amount: Int,
  before: Record,
  after: Record,
) {
  require may_have_amount(write, field), write.also_changed is none, not write.amounts.has(field)
  claim is_true_of(write.adding(field, amount), before, after)
    == (is_true_of(write, before, after)
      and (write.after.get(field) is not none or went_up(field, amount, before, after)))
}

// A second amount adds to the first. If that overflows, neither says anything of the field.
pub proof fn amounts_add_up(
  write: Write,
  field: Text,
  first: Int,
  second: Int,
  before: Record,
  after: Record,
) {
  require may_have_amount(write, field), write.also_changed is none, not write.amounts.has(field)
  claim is_true_of(write.adding(field, first).adding(field, second), before, after)
    == (is_true_of(write, before, after)
      and (write.after.get(field) is not none
        or not fits(first + second)
        or went_up(field, first + second, before, after)))
}

// A field with an amount is never part of the rest, whichever is said first.
pub proof fn an_amount_is_never_unchanged(write: Write, field: Text, amount: Int, except: [Str]) {
  require may_have_amount(write, field)
  claim not says_unchanged(write.adding(field, amount).rest_unchanged(except), field)
  claim identical(
    write.adding(field, amount).rest_unchanged(except),
    write.rest_unchanged(except).adding(field, amount),
  )
}
