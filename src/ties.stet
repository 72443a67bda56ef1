// Decides which benefits and values are equal. Two that are equal on paper can differ in their last
// digits as floats, and that noise mustn't decide a tie.

// This leaves 30 of a float's 52 bits, which is about nine digits.
const dropped_bits = 22

// Noise can still split a tie that's right between two levels. Round inputs often give values that
// are exactly halfway, so the levels change at an arbitrary point instead, which is seldom hit.
const offset = 2_592_223

// Rounds a value, and gives it as a number to compare by. A larger value never has a lower level.
pub fn level(value: F64) -> Int {
  // The bits of positive floats are in the same order as the floats.
  size = Int((i128(value.abs().bits()) + offset) >> dropped_bits)
  if value < 0.0 { -size } else { size }
}

// `a - b`, or zero if the two agree to nine digits, since what's left then may be just noise.
pub fn difference(a: F64, b: F64) -> F64 {
  if (a - b).abs() <= 1e-9 * max(a.abs(), b.abs()) { 0.0 } else { a - b }
}

expect difference(0.1 + 0.2, 0.3) == 0.0 and difference(0.3, 0.1 + 0.2) == 0.0
expect difference(100_000_000.0, 100_000_001.0) == -1.0
expect difference(1e-200, 0.0) == 1e-200

expect level(0.1 + 0.2) == level(0.3)
expect level(0.999_999_999_999) == level(1.0)
expect level(F64.from_bits(0x414a_3a04_259f_ffff)) == level(F64.from_bits(0x414a_3a04_25a0_0001))
expect level(-0.0) == level(0.0)

test "levels are in the order of their values" (a: F64, b: F64) {
  if a <= b { expect level(a) <= level(b) }
}

test "values that differ in the ninth digit don't tie, however large or small they are" {
  value = each(-1.0, 1.0) * each(1.0, 1.999, 9.999) * each(1e-200, 1e-9, 1.0, 1e15)
  expect level(value) < level(value + 1e-9 * value.abs())
}
