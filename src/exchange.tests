import ./samples { jan }

fn euro_rates() -> List<ExchangeRate> {
  [
    ExchangeRate { currency: "EUR", into: "USD", rate: 1.1, valid_from: jan(1), valid_to: jan(10) },
    ExchangeRate {
      currency: "EUR",
      into: "USD",
      rate: 1.2,
      valid_from: jan(11),
      valid_to: jan(20),
    },
    ExchangeRate { currency: "USD", into: "CNY", rate: 7, valid_from: jan(1), valid_to: jan(31) },
  ]
}

test "the day picks the rate" {
  expect find_rate(euro_rates(), "EUR", "USD", jan(10)) == 1.1
  expect find_rate(euro_rates(), "EUR", "USD", jan(11)) == 1.2
  expect find_rate(euro_rates(), "EUR", "USD", jan(21)) fails Gap.expired(jan(20))
}

test "a rate isn't inverted or chained" {
  expect find_rate(euro_rates(), "USD", "EUR", jan(5)) fails Gap.missing
  expect find_rate(euro_rates(), "EUR", "CNY", jan(5)) fails Gap.missing
}

test "the quote's own currency needs no rate" { expect find_rate([], "USD", "USD", jan(5)) == 1 }

test "a conversion is rounded to the cent" {
  expect convert(0.05, 1.1) == 0.06
  expect convert(0.04, 1.1) == 0.04
  expect convert(25_000_000, 0.000_061_234_5) == 1530.86
}
