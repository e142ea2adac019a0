// What a query asks for: which records, in what order, and which of their fields.

import ./meaning { comes_before, meets }
import ./record { Record }
import ./value { ToValue, Value }

pub type Comparison = equal | below | at_most | above | at_least

pub data Condition { field: Text, comparison: Comparison, operand: Value }

pub data SortKey { field: Text, is_descending: Bool }

// A list of a table's records that meet every condition, or a count of them. The fields can be
// read, so an app can build its request from the query itself.
pub type Query {
  pub readonly table: Text,
  pub readonly conditions: List<Condition> = [],
  // What each row holds beside its id. A sort key's field is always among them.
  pub readonly fields: List<Text> = [],
  // Rows that tie on all of these are in ascending order of id.
  pub readonly order: List<SortKey> = [],
  // The most rows that the list holds.
  pub readonly limit: Size? = none,
  pub readonly is_count: Bool = false,
}
  claim every key in @order { @fields.has(key.field) }

Query is Equal

// Starts a query that lists the ids of all of a table's records.
pub fn Query.new(table: Str) -> Query { Query { table } }

pub fn Query.equal(take self, field: Str, operand: any ToValue) -> Query {
  @meeting(Condition { field, comparison: :equal, operand: operand.to_value() })
}

pub fn Query.below(take self, field: Str, operand: any ToValue) -> Query {
  @meeting(Condition { field, comparison: :below, operand: operand.to_value() })
}

pub fn Query.at_most(take self, field: Str, operand: any ToValue) -> Query {
  @meeting(Condition { field, comparison: :at_most, operand: operand.to_value() })
}

pub fn Query.above(take self, field: Str, operand: any ToValue) -> Query {
  @meeting(Condition { field, comparison: :above, operand: operand.to_value() })
}

pub fn Query.at_least(take self, field: Str, operand: any ToValue) -> Query {
  @meeting(Condition { field, comparison: :at_least, operand: operand.to_value() })
}

pub fn Query.meeting(take self, take condition: Condition) -> Query {
  var query = self
  query.conditions.push(condition)
  query
}

// Adds to the fields that each row holds.
pub fn Query.using(take self, fields: [Str]) -> Query {
  var query = self
  for field in fields { query.fields.push_unique(field) }
  query
}

// Sorts by a field, among the rows that tie on the earlier sort keys.
pub fn Query.ascending(take self, field: Str) -> Query {
  @sorted_by(SortKey { field, is_descending: false })
}

pub fn Query.descending(take self, field: Str) -> Query {
  @sorted_by(SortKey { field, is_descending: true })
}

fn Query.sorted_by(take self, take key: SortKey) -> Query {
  var query = self
  query.fields.push_unique(key.field)
  query.order.push(key)
  query
}

// Keeps only the list's first rows.
pub fn Query.first(take self, limit: Size) -> Query {
  require not @is_count

  Query { ..self, limit }
}

// Returns the query that counts all the records that meet this one's conditions, with no limit.
pub fn Query.count(self) -> Query {
  Query { table: @table, conditions: @conditions, is_count: true }
}

// Whether a list of this many rows is at its limit, so that more records may lie beyond its end.
internal fn Query.is_full_at(self, size: Size) -> Bool { @limit is some(limit) and size >= limit }

// A range only holds values of its operand's kind, so "7" isn't above 5, and null isn't below it.
internal fn Condition.accepts(self, value: Value) -> Bool {
  claim result == meets(value, self)

  match @comparison {
    :equal => value == @operand
    :below => value.is_comparable(@operand) and value < @operand
    :at_most => value.is_comparable(@operand) and value <= @operand
    :above => value.is_comparable(@operand) and value > @operand
    :at_least => value.is_comparable(@operand) and value >= @operand
  }
}

// Whether one row comes before another. Both have to hold the fields that are sorted by.
internal fn precedes(order: [SortKey], first: Record, second: Record) -> Bool {
  claim result == comes_before(order, first, second)

  for key in order {
    a = first.value(key.field)
    b = second.value(key.field)
    if a != b {
      return if key.is_descending { b < a } else { a < b }
    }
  }

  first.id < second.id
}
