const two_to_the_53 = 9_007_199_254_740_992

test "values sort by kind, and Ints and floats sort together exactly" {
  rising = [
    null,
    Value.of(false),
    Value.of(true),
    Value.of(-F64.infinity()),
    Value.of(-1e19),
    Value.of(Int.min_value()),
    Value.of(-1.5),
    Value.of(-1),
    Value.of(-1e-300),
    Value.of(0),
    Value.of(0.5),
    Value.of(F64(two_to_the_53)),
    Value.of(two_to_the_53 + 1),
    Value.of(F64(two_to_the_53 + 2)),
    Value.of(Int.max_value()),
    Value.of(F64(Int.max_value())),
    Value.of(F64.infinity()),
    Value.of(0.0 / 0.0),
    Value.of(""),
    Value.of("Z"),
    Value.of("a"),
    Value.of("é"),
  ]

  for i, a in rising {
    for j, b in rising { expect (a < b) == (i < j) and (a == b) == (i == j) }
  }
}

expect Value.of(2) == Value.of(2.0) and Value.of(-0.0) == Value.of(0)
expect Value.of(Int.min_value()) == Value.of(F64(Int.min_value()))
expect Value.of(2.5).as_int() is none and Value.of("2").as_int() is none
expect Value.of(true).as_float() is none and null.as_text() is none and null.as_bool() is none
expect "{[null, Value.of(true), Value.of(2.0), Value.of(-2.5)]}" == "[null, true, 2, -2.5]"

test "floats keep their order, and read back" (a: F64, b: F64) {
  if a.is_nan() or b.is_nan() {
    expect Value.of(a + b).as_float() is some(number) and number.is_nan()
    return
  }

  expect (Value.of(a) < Value.of(b)) == (a < b) and Value.of(a).as_float() == a
}

// Two floats that are drawn apart are seldom close, and it's close ones that rounding would
// confuse.
test "a float is below the next one" (number: F64) {
  low = number.abs()
  if not low.is_finite() { return }
  high = F64.from_bits(low.bits() + 1)
  expect Value.of(low) < Value.of(high) and Value.of(-high) < Value.of(-low)
}

test "an Int and a float near it compare exactly" (whole: Int) {
  // Doubling makes both whole, so that they can be compared as integers.
  float = F64(whole) + each(-0.5, 0.0, 0.5)
  high = (float / 4294967296.0).floor()
  low = (float - high * 4294967296.0) * 2.0
  doubled = i128(high.to_int() else panic("it's below 2^32")) * 8589934592
    + (low.to_int() else panic("it's below 2^33"))
  expect (Value.of(whole) < Value.of(float)) == (i128(whole) * 2 < doubled)
  expect (Value.of(whole) == Value.of(float)) == (i128(whole) * 2 == doubled)
}

test "the other kinds read back" (flag: Bool, number: Int, words: Text) {
  expect Value.of(flag).as_bool() == flag
  expect Value.of(number).as_int() == number
  expect Value.of(words).as_text() == words
}
