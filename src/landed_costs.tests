import ./amounts { TooLarge }
import ./customs { Cover, Declaration, RatedItem }

const permit = RatedFee { name: "Permit", currency: "EUR", covers: :loading, rate: 5, ratio: 2 }

fn coats() -> LandedRates {
  declaration = Declaration {
    items: [RatedItem { name: "Coats", value: 900, duty_rate: 10 }],
    ratio: 1,
    cover: none,
    tax_rate: none,
    valuation: :cif,
  }

  LandedRates { currency: "USD", declaration, fees: [] }
}

fn summary(rates: LandedRates) -> List<Text> {
  price_landed(rates, 100, "USD").lines.map(line => "{line.amount} {line.cost.name}")
}

test "what the file leaves out has no line, and nor have the goods" {
  expect summary(coats()) == ["100.00 import_clearance"]
}

test "the premium, the duties, the tax and the fees each come under their own cost" {
  var rates = LandedRates { ..coats(), fees: [permit] }
  rates.declaration.cover = Cover { rate: 1, minimum: 0 }
  rates.declaration.tax_rate = 20
  expect summary(rates)
    == ["11.00 insurance", "101.10 import_clearance", "222.42 import_clearance", "10.00 loading"]
}

test "a fee is rounded in its own currency, and again when it's converted" {
  line = fee_line(RatedFee { ..permit, rate: 0.005, ratio: 2.5 })
  expect line.local == 0.01 and line.amount == 0.03
  expect fee_line(RatedFee { ..permit, rate: 100_000_000_000_000, ratio: 1000 }) fails TooLarge {}
}
