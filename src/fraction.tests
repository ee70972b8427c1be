test "a fraction is kept in lowest terms" {
  expect Fraction(6, 8) == Fraction(3, 4)
  expect Fraction(0, 7) == Fraction.zero() and Fraction(7, 7) == Fraction.one()
  expect "{Fraction(6, 8)} {Fraction(0, 8)} {Fraction(8, 4)}" == "3/4 0 2"
}

test "a negative part or a zero denominator is refused" {
  (numerator, denominator) = each((-1, 2), (1, -2), (-1, -2), (1, 0), (0, 0))
  expect Fraction(numerator, denominator) fails InvalidFraction { .. }
}

test "sums and comparisons agree with plain arithmetic" (a: u8, b: u8, c: u8, d: u8) {
  (top, bottom, other_top, other_bottom) = (Int(a), Int(b) + 1, Int(c), Int(d) + 1)
  fraction = Fraction(top, bottom)
  other = Fraction(other_top, other_bottom)
  sum = Fraction(top * other_bottom + other_top * bottom, bottom * other_bottom)
  expect fraction.add(other) == sum
  expect fraction.compare(other) == (top * other_bottom - other_top * bottom).sign()
  expect fraction.is_zero() == (top == 0) and fraction.is_one() == (top == bottom)
  expect fraction.to_float() == F64(top) / F64(bottom)
}

test "parts that are too large for a float still convert" {
  huge = Nat.from_u64(10).pow(400)
  expect Fraction.from_nats(huge.add(Nat.from_u64(1)), huge.add(huge)).to_float() == 0.5
  expect Fraction.from_nats(huge, Nat.from_u64(1)).to_float() == F64.infinity()
}
