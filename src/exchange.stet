// Converts a tariff's prices, the goods and the fees into the quote's currency, at a dated rate.
import csv
import time { Date }
import ./amounts { Price, fits, nearest, round_cents }
import ./periods { Gap, Period, find_in_force }

pub type Currency = Text
  where it.size == 3 and it.bytes.all(letter => letter is 'A'..='Z'),
    "must be three capital letters, such as USD"

pub type Ratio = Decimal(10)
pub type PositiveRatio = Ratio where it > 0, "must be above 0"

// One unit of `currency` is worth `rate` units of `into`.
pub data ExchangeRate {
  currency: Currency,
  into: Currency,
  rate: PositiveRatio,
  valid_from: Date,
  valid_to: Date,
} where valid_from <= valid_to, "valid_to is before valid_from"

pub ExchangeRate is csv.Csv

pub spec fn ExchangeRate.applies(self, currency: Currency, into: Currency, day: Date) -> Bool {
  @currency == currency and @into == into and @valid_from <= day <= @valid_to
}

pub spec fn has_rate(rates: [ExchangeRate], currency: Currency, into: Currency, day: Date) -> Bool {
  currency == into or rates.count(row => row.applies(currency, into, day)) == 1
}

pub spec fn is_rate(
  ratio: Ratio,
  rates: [ExchangeRate],
  currency: Currency,
  into: Currency,
  day: Date,
) -> Bool {
  if currency == into { return ratio == 1 }
  any row in rates { row.applies(currency, into, day) and row.rate == ratio }
}

pub spec fn rate_periods(rates: [ExchangeRate], currency: Currency, into: Currency) -> [Period] {
  rows = rates.filter(row => row.currency == currency and row.into == into)
  rows.map(row => Period { from: row.valid_from, to: row.valid_to })
}

// A rate is never inverted or chained, since that would make up a price that nobody gave.
pub fn find_rate(
  rates: [ExchangeRate],
  currency: Currency,
  into: Currency,
  day: Date,
) -> PositiveRatio {
  claim succeeds == has_rate(rates, currency, into, day)
  claim if succeeds { is_rate(result, rates, currency, into, day) }
  claim if fails Gap(gap) { gap.is_true(rate_periods(rates, currency, into), day) }

  if currency == into { return 1 }
  rows = rates.filter(row => row.currency == currency and row.into == into)
  match find_in_force(rows.map(row => Period { from: row.valid_from, to: row.valid_to }), day) {
    :at(at) => rows[at].rate
    :gap(gap) => fail gap
  }
}

pub spec fn converted_cents(cents: Int, ratio: Ratio) -> Int {
  nearest(cents * ratio.units, 10_000_000_000)
}

pub fn convert(local: Price, ratio: PositiveRatio) -> Price {
  claim succeeds == fits(converted_cents(local.units, ratio))
  claim if succeeds { result.units == converted_cents(local.units, ratio) }
  claim if ratio == 1 { succeeds and result == local }

  round_cents(local.units, ratio.units, 10_000_000_000)
}
