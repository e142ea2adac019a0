// The values that a record's fields hold, and the one order that they're compared in.

// Values sort by kind first, in this order.
type Kind = null | bool | number | text

// Null, a Bool, a number or a text. Each value has just one form, so that 2 equals 2.0, and
// comparing the fields in turn orders Ints and floats exactly, with no rounding.
pub type Value {
  kind: Int,
  // A number rounded toward zero, or 1 for true.
  whole: Int = 0,
  // What `whole` leaves out of a float, as `signed_bits` gives it. That's its fraction, or all of
  // it if it's beyond the range of an Int.
  rest: Int = 0,
  words: Text = "",
}
  claim Int(Kind.null) <= @kind <= Int(Kind.text)

Value is Ordered

pub const null: Value = Value { kind: Int(Kind.null) }

// Whatever can be passed where a Value is wanted.
pub trait ToValue { to_value(self) -> Value uses nothing }

pub Value is ToValue {
  fn to_value(self) -> Value { self }
}

pub Bool is ToValue {
  fn to_value(self) -> Value { Value { kind: Int(Kind.bool), whole: Int(self) } }
}

pub Int is ToValue {
  fn to_value(self) -> Value { Value { kind: Int(Kind.number), whole: self } }
}

pub F64 is ToValue {
  fn to_value(self) -> Value {
    kind = Int(Kind.number)
    if @is_nan() {
      return Value { kind, whole: Int.max_value(), rest: nan_bits }
    }

    if @trunc().to_int() is some(whole) {
      return Value { kind, whole, rest: signed_bits(self - @trunc()) }
    }

    whole = if self < 0.0 { Int.min_value() } else { Int.max_value() }
    Value { kind, whole, rest: signed_bits(self) }
  }
}

pub Str is ToValue {
  fn to_value(self) -> Value { Value { kind: Int(Kind.text), words: self } }
}

pub Text is ToValue {
  fn to_value(self) -> Value { Value { kind: Int(Kind.text), words: self } }
}

// Every NaN becomes this one, which is above infinity.
const nan_bits = 0x7ff8_0000_0000_0000

// Returns an Int that sorts as the float does, and is 0 for both zeros.
fn signed_bits(number: F64) -> Int {
  magnitude = Int(number.bits() & 0x7fff_ffff_ffff_ffff)
  if number < 0.0 { -magnitude } else { magnitude }
}

pub fn Value.of(value: any ToValue) -> Value { value.to_value() }

pub fn Value.is_null(self) -> Bool { @kind == Int(Kind.null) }

pub fn Value.as_bool(self) -> Bool? {
  if @kind == Int(Kind.bool) { @whole == 1 } else { none }
}

// Returns none unless the value is a whole number that fits.
pub fn Value.as_int(self) -> Int? {
  if @kind == Int(Kind.number) and @rest == 0 { @whole } else { none }
}

// An Int that no float holds exactly is rounded.
pub fn Value.as_float(self) -> F64? {
  if @kind != Int(Kind.number) { return none }
  magnitude = F64.from_bits(u64(@rest.abs()))
  rest = if @rest < 0 { -magnitude } else { magnitude }
  if magnitude < 1.0 { F64(@whole) + rest } else { rest }
}

pub fn Value.as_text(self) -> Str? {
  if @kind == Int(Kind.text) { @words } else { none }
}

// Whether a range that ends at one of the two can hold the other. As in SQL, null is in no range.
internal fn Value.is_comparable(self, other: Value) -> Bool {
  @kind == other.kind and not @is_null()
}

Value is Shown {
  fn text(self) -> Text {
    if @as_bool() is some(flag) { return "{flag}" }
    if @as_int() is some(number) { return "{number}" }
    if @as_float() is some(number) { return "{number}" }
    if @as_text() is some(words) { return words }
    "null"
  }
}
