import ./samples { days, jan }

const occasion = Occasion { currency: "USD", departs: jan(5), imported: jan(15) }

// One rate up to the 10th, and another from the 11th.
fn changing(early: Rate, late: Rate) -> List<DatedRate> {
  [DatedRate { rate: late, valid: days(11, 20) }, DatedRate { rate: early, valid: days(1, 10) }]
}

fn exchange_rates() -> List<ExchangeRate> {
  early = ExchangeRate {
    currency: "EUR",
    into: "USD",
    rate: 2,
    valid_from: jan(1),
    valid_to: jan(10),
  }

  [early, ExchangeRate { ..early, rate: 3, valid_from: jan(11), valid_to: jan(20) }]
}

fn everything() -> LandedFile {
  coats = Item { name: "Coats", value: 100, duty_rates: changing(11, 12) }
  broker = Fee { name: "Broker", currency: "EUR", covers: :unloading, rates: changing(41, 42) }
  LandedFile {
    goods: Goods { currency: "EUR", items: [coats, Item { ..coats, name: "Hats" }] },
    insurance: Insurance { rates: changing(21, 22), minimum: 7 },
    tax_rates: changing(31, 32),
    fees: [broker, Fee { ..broker, name: "Permit" }],
  }
}

test "duty, tax and the goods go by the import day, and the rest by the first leg's" {
  rates = everything().find_rates(occasion, exchange_rates())
  declared = rates.declaration
  expect declared.ratio == 3 and declared.items[0].duty_rate == 12 and declared.tax_rate == 32
  expect declared.cover == Cover { rate: 21, minimum: 7 }
  expect rates.fees[0].rate == 41 and rates.fees[0].ratio == 2
}

fn LandedFile.expect_reason(self, reason: NoLandedRate) {
  _ = @find_rates(occasion, exchange_rates()) catch found {
    expect found == reason
    return
  }

  panic("it has every rate")
}

test "the reason is the goods' exchange rate, or else the first line's" {
  var file = everything()
  file.fees[1].currency = "CHF"
  file.expect_reason(:exchange("CHF", "USD", :missing))
  file.fees[0].rates = [DatedRate { rate: 1, valid: days(6, 20) }]
  file.expect_reason(:rate(:fee("Broker"), :not_yet(jan(6))))
  file.fees[0].currency = "GBP"
  file.expect_reason(:exchange("GBP", "USD", :missing))
  file.tax_rates = List<DatedRate>()
  file.expect_reason(:rate(:tax, :missing))
  file.goods.items[1].duty_rates.push(DatedRate { rate: 12 })
  file.expect_reason(:rate(:duty("Hats"), :conflict))
  file.goods.items[0].duty_rates = [DatedRate { rate: 1, valid: days(1, 14) }]
  file.expect_reason(:rate(:duty("Coats"), :expired(jan(14))))
  file.insurance = Insurance { rates: [] }
  file.expect_reason(:rate(:insurance, :missing))
  file.goods.currency = "CNY"
  file.expect_reason(:exchange("CNY", "USD", :missing))
}

test "only the goods are needed" {
  text = `{"goods": {"currency": "USD", "items": [{"name": "A", "value": 1, "duty_rates": []}]}}`
  file = json.decode_strict<LandedFile>(text)
  expect file.insurance is none and file.tax_rates is none and file.fees.is_empty()
  expect file.valuation == :cif
}
