// A record's id, and as many of its other values as are known.

import ./value { ToValue, Value, null }

// The name that queries use for a record's id.
internal const id_field = "id"

// A field that isn't given is unknown, which isn't the same as null.
pub type Record { pub readonly id: Value, values: Map<Text, Value> }

Record is Equal

pub fn Record.new(id: any ToValue) -> Record { Record { id: id.to_value(), values: Map() } }

// Returns the record with one more value known.
pub fn Record.having(take self, field: Str, value: any ToValue) -> Record {
  var record = self
  record.set(field, value.to_value())
  record
}

pub fn Record.set(edit self, field: Str, value: any ToValue) { @put(field, value.to_value()) }

internal fn Record.put(edit self, field: Str, take value: Value) {
  claim @get(field) == old value
  claim every other: Text { other == field or @get(other) == (old self).get(other) }

  if field == id_field { @id = value } else { @values[field] = value }
}

// Returns none if the field's value isn't known.
pub fn Record.get(self, field: Str) -> read Value? {
  if field == id_field { @id } else { @values.get(field) }
}

// Reads a record that's known in full, in which a field that's left out is null.
internal fn Record.value(self, field: Str) -> read Value { @get(field) else null }

internal fn Record.has_all(self, fields: [Text]) -> Bool {
  fields.all(field => @get(field) is not none)
}

// Returns the record's id, and its values for these fields.
internal fn Record.only(self, fields: [Text]) -> Record {
  claim every field: Text {
    result.get(field) == if field == id_field or fields.has(field) { @get(field) } else { none }
  }

  var record = Record(@id)
  for field in fields {
    if @get(field) is some(value) { record.put(field, value) }
  }

  record
}
