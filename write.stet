// What the app knows of one write to one record.

import ./meaning { is_summed, is_true_of }
import ./record { Record, id_field }
import ./value { ToValue, Value }

// A value that `before` or `after` leaves out could be anything, for all that the write says.
pub type Write {
  pub readonly table: Text,
  // Whether the record was there before and after the write, or none if that isn't known.
  internal existed: Bool?,
  internal exists: Bool?,
  internal before: Record,
  internal after: Record,
  // What an update added to each of these fields. It's ignored for one that `after` has.
  internal amounts: Map<Text, Amount> = Map(),
  // If this is given, only these fields and those in `after` or `amounts` can have changed.
  internal also_changed: List<Text>? = none,
} where before.id == after.id and (amounts.is_empty() or (existed == true and exists == true))

// The total of a field's amounts, unless it has ever failed to fit in an Int.
internal type Amount = exactly(Int) | overflowed

// A record that wasn't there now is.
pub fn Write.insert(table: Str, take after: Record) -> Write {
  Write { table, existed: false, exists: true, before: Record(after.id), after }
}

// A record was there, and still is. Report a change of id as a delete and an insert.
pub fn Write.update(table: Str, take before: Record, take after: Record) -> Write {
  require before.id == after.id

  Write { table, existed: true, exists: true, before, after }
}

// A record that was there no longer is.
pub fn Write.delete(table: Str, take before: Record) -> Write {
  Write { table, existed: true, exists: false, after: Record(before.id), before }
}

// A record is there now, and may or may not have been.
pub fn Write.upsert(table: Str, take after: Record) -> Write {
  Write { table, existed: none, exists: true, before: Record(after.id), after }
}

// Anything may have happened to a record, or nothing.
pub fn Write.unknown(table: Str, id: any ToValue) -> Write {
  record = Record(id.to_value())
  Write { table, existed: none, exists: none, before: record, after: record }
}

// Says that an update changed a field by an amount, which adds to any earlier one. The field's new
// value is unknown unless its old one is a whole number that the write or a fresh list gives, and
// each sum fits in an Int. If `after` has the field, the amount is ignored.
pub fn Write.adding(take self, field: Str, amount: Int) -> Write {
  require @existed == true and @exists == true, field != id_field

  var write = self
  edit total = write.amounts.get_or_insert(field, :exactly(0))
  if total is :exactly(earlier) {
    total = if earlier.checked_add(amount) is some(sum) { :exactly(sum) } else { :overflowed }
  }

  write
}

// Says that the fields which `after` leaves out, and which have no amount, kept their values. List
// in `except` any that the server may have changed by itself, such as the time of the last edit. A
// second call adds to them.
pub fn Write.rest_unchanged(take self, except: [Str] = []) -> Write {
  var write = self
  write.also_changed = (write.also_changed else []) + except.map(field => copy field)
  write
}

// Whether a field is known to have kept its value, if the record was there on both sides. An amount
// shows nothing, even one of 0, until `with_sums` has made it a new value.
internal fn Write.keeps(self, field: Str) -> Bool {
  if @after.get(field) is some(value) { return @before.get(field) == value }
  not @amounts.has(field) and @also_changed is some(fields) and not fields.has(field)
}

// A field's value after the write, if the write gives it, or keeps an old value that it gives.
internal fn Write.value_after(self, field: Str) -> read Value? {
  if @after.get(field) is some(value) { return value }
  if @existed == true and @keeps(field) { @before.get(field) } else { none }
}

// Returns the write as if the app had done each sum that its old values allow, and given that as
// the new value. Nothing else adds an amount to a number.
internal fn Write.with_sums(take self) -> Write {
  claim is_summed(result, old self)
  claim every before: Record?, after: Record? {
    is_true_of(result, before, after) == is_true_of(old self, before, after)
  }

  var write = self
  for field, _ in write.amounts {
    invariant write.after.id == (old self).after.id
    invariant every each: Text {
      write.after.get(each)
        == ((old self).after.get(each)
          else if _rest.has(each) { none } else { (old self).sum_for(each) })
    }

    if write.sum_for(field) is some(sum) { write.after.put(field, sum) }
  }

  write
}

internal fn Write.has_sums_to_do(self) -> Bool {
  claim result or is_summed(self, self)

  @amounts.any((field, _) => @sum_for(field) is not none)
}

// A field's old number plus its amount, unless the write gives its new value.
fn Write.sum_for(self, field: Str) -> Value? {
  if @after.get(field) is not none { return none }
  some(:exactly(amount)) = @amounts.get(field) else return none
  number = try @before.get(field)?.as_int()
  Value.of(try number.checked_add(amount))
}
