// Exact fractions of any size that are never negative.

import big { Nat }

// A fraction in lowest terms, so `==` compares values.
pub type Fraction { pub readonly numerator: Nat, pub readonly denominator: Nat }
  claim @denominator.value() > 0

Fraction is Equal

pub Fraction is Shown {
  fn text(self) -> Text {
    if @denominator == Nat.from_u64(1) { "{@numerator}" } else { "{@numerator}/{@denominator}" }
  }
}

pub data InvalidFraction { numerator: Int, denominator: Int }

pub InvalidFraction is Shown {
  fn text(self) -> Text {
    "{@numerator}/{@denominator} needs a numerator of 0 or more, and a denominator of 1 or more"
  }
}

pub fn Fraction.new(numerator: Int, denominator: Int) -> Fraction fails InvalidFraction {
  claim fails == (numerator < 0 or denominator < 1)
  claim if succeeds { result.equals(numerator, denominator) }

  if numerator < 0 or denominator < 1 { fail InvalidFraction { numerator, denominator } }
  Fraction.from_nats(Nat.from_u64(u64(numerator)), Nat.from_u64(u64(denominator)))
}

// The same as `new`, for numbers of any size.
pub fn Fraction.from_nats(numerator: Nat, denominator: Nat) -> Fraction {
  require not denominator.is_zero()
  claim result.equals(numerator.value(), denominator.value())

  common = numerator.gcd(denominator)
  Fraction {
    numerator: divide_exactly(numerator, common),
    denominator: divide_exactly(denominator, common),
  }
}

pub fn Fraction.zero() -> Fraction {
  claim result.equals(0, 1)

  Fraction { numerator: Nat.zero(), denominator: Nat.from_u64(1) }
}

pub fn Fraction.one() -> Fraction {
  claim result.equals(1, 1)

  Fraction { numerator: Nat.from_u64(1), denominator: Nat.from_u64(1) }
}

pub fn Fraction.is_zero(self) -> Bool {
  claim result == @equals(0, 1)

  @numerator.is_zero()
}

pub fn Fraction.is_one(self) -> Bool {
  claim result == @equals(1, 1)

  proof @numerator.equals_by_value(@denominator)
  @numerator == @denominator
}

pub fn Fraction.add(self, other: Fraction) -> Fraction {
  claim result.equals(
    @numerator.value() * other.denominator.value() + other.numerator.value() * @denominator.value(),
    @denominator.value() * other.denominator.value(),
  )

  Fraction.from_nats(
    @numerator.mul(other.denominator).add(other.numerator.mul(@denominator)),
    @denominator.mul(other.denominator),
  )
}

// Returns -1, 0 or 1, as this fraction is less than, equal to or greater than the other.
pub fn Fraction.compare(self, other: Fraction) -> Int {
  claim result == if @is_below(other) { -1 } else if other.is_below(self) { 1 } else { 0 }

  @numerator.mul(other.denominator).compare(other.numerator.mul(@denominator))
}

// Returns the nearest float, for display. A chance that's very close to 0 or 1 rounds to it.
pub fn Fraction.to_float(self) -> F64 {
  // The denominator isn't 0, so there's no quotient only if it's too large for a float.
  @numerator.to_integer().divide_to_float(@denominator.to_integer()) else F64.infinity()
}

// Whether this fraction has the same value as numerator / denominator.
pub spec fn Fraction.equals(self, numerator: Int, denominator: Int) -> Bool {
  @numerator.value() * denominator == numerator * @denominator.value()
}

pub spec fn Fraction.is_at_most(self, numerator: Int, denominator: Int) -> Bool {
  @numerator.value() * denominator <= numerator * @denominator.value()
}

pub spec fn Fraction.is_below(self, other: Fraction) -> Bool {
  @numerator.value() * other.denominator.value() < other.numerator.value() * @denominator.value()
}

fn divide_exactly(number: Nat, factor: Nat) -> Nat {
  claim factor.value() > 0 and result.value() * factor.value() == number.value()

  division = number.div_rem(factor) else panic("a common divisor is never 0")
  if not division.remainder.is_zero() { panic("a common divisor leaves no remainder") }
  division.quotient
}
