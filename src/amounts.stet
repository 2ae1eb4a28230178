// Weights, money and rates. All of them are exact decimals, and nothing here uses a float.

pub type Kg = Decimal(3)  // Its units are grams.
pub type PositiveKg = Kg where it > 0, "must be above 0"

pub type Money = Decimal(2)  // Its units are cents.
pub type Price = Money where it >= 0, "can't be negative"

// A price for each of something, which may be finer than a cent.
pub type FineMoney = Decimal(4)
pub type Rate = FineMoney where it >= 0, "can't be negative"

// An amount doesn't fit in 64 bits. The inputs have no other upper limit.
pub data TooLarge {}

TooLarge is Shown {
  fn text(self) -> LogLine { "an amount is too large to work out exactly" }
}

// Whether an exact amount, counted in its smallest units, fits in 64 bits.
pub spec fn fits(units: Int) -> Bool { units <= Int.max_value() }

// The fraction `numerator / denominator`, rounded to the nearest whole number. A half goes up.
pub spec fn nearest(numerator: Int, denominator: Int) -> Int {
  claim if numerator >= 0 and denominator > 0 {
    -denominator < 2 * (result * denominator - numerator) <= denominator
  }

  if denominator > 0 { (2 * numerator + denominator) / (2 * denominator) } else { 0 }
}

// Multiplies exactly, and rounds once, to the cent. Every charge is rounded here.
pub fn round_cents(a: Int, b: Int, divisor: Int) -> Price {
  require a >= 0, b >= 0, divisor > 0
  claim succeeds == fits(nearest(a * b, divisor))
  claim if succeeds { result.units == nearest(a * b, divisor) }

  cents = (2 * i128(a) * b + divisor) / (2 * i128(divisor))
  Money.units(Int.of(cents) else fail TooLarge {})
}

const rate_units_per_cent = 100
const rate_units_per_percent = 10_000

pub spec fn flat_cents(rate: Rate) -> Int { nearest(rate.units, 100) }

// The price of a rate that's charged once.
pub fn flat_price(rate: Rate) -> Price {
  claim succeeds and result.units == flat_cents(rate)

  round_cents(1, rate.units, rate_units_per_cent)
}

pub spec fn percent_cents(cents: Int, rate: Rate) -> Int { nearest(cents * rate.units, 1_000_000) }

pub fn percent_of(base: Price, rate: Rate) -> Price {
  claim succeeds == fits(percent_cents(base.units, rate))
  claim if succeeds { result.units == percent_cents(base.units, rate) }

  round_cents(base.units, rate.units, 100 * rate_units_per_percent)
}

pub fn add(a: Price, b: Price) -> Price { a.checked_add(b) else fail TooLarge {} }

test "half a cent rounds up" {
  expect round_cents(1, 149, 100) == 0.01
  expect round_cents(1, 150, 100) == 0.02
  expect round_cents(1, 250, 100) == 0.03
}

test "the largest amounts are exact, or else refused" {
  most = Int.max_value()
  expect round_cents(most, most, most).units == most
  expect round_cents(most, 3, 2) fails TooLarge {}
}
