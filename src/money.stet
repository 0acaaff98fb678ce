// Money is exact to the cent, and all of it is in one currency.

pub type Money = Decimal(2)

// One loss, threshold or limit.
pub type Amount = Money where 0 <= it <= 1_000_000_000_000

// The largest Amount, for proofs that a total fits.
pub const max_cents = 100_000_000_000_000

// A part of a whole, so 0.25 is a quarter.
pub type Fraction = Decimal(6) where 0 <= it <= 1

// The number of a Fraction's units in a whole.
pub const whole = 1_000_000

// Rounds down, so the parts of an amount never add up to more than the amount.
pub fn part_of(amount: Money, fraction: Fraction) -> Money {
  require amount >= 0
  claim never panics
  claim result.units == amount.units * fraction.units / whole
  claim 0 <= result <= amount

  // A run spends most of its time here, and these cases need no arithmetic in 128 bits.
  if fraction == 1 { return amount }
  if amount.units <= Int.max_value() / whole {
    return Money.units(amount.units * fraction.units / whole)
  }

  amount.mul(fraction, :down) else panic("a part is no larger than its whole")
}

expect part_of(100.00, 0.25) == 25.00
expect part_of(0.03, 0.5) == 0.01
expect part_of(92_233_720_368.54, 0.999999) == 92_233_628_134.81
expect part_of(90_000_000_000_000_000.01, 0.5) == 45_000_000_000_000_000.00
expect part_of(90_000_000_000_000_000.01, 1) == 90_000_000_000_000_000.01
