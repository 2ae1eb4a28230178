// Weights, money and rates. All of them are exact decimals, and nothing here uses a float.

pub type Kg = Decimal(3)  // Its units are grams.
pub type PositiveKg = Kg where it > 0, "must be above 0"

// An amount doesn't fit in 64 bits. The inputs have no other upper limit.
pub data TooLarge {}

TooLarge is Shown {
  fn text(self) -> LogLine { "an amount is too large to work out exactly" }
}
