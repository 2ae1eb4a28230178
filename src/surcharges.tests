import ./samples { days, jan }

const base = Base { actual: 50, chargeable: 80.5, freight: 333.33 }

fn fuel() -> Surcharge {
  Surcharge {
    name: "Fuel",
    basis: :per_shipment,
    covers: none,
    rates: [DatedRate { rate: 7, valid: days(11, 20) }, DatedRate { rate: 5, valid: days(2, 10) }],
  }
}

test "each basis has its own quantity" {
  expect price(:per_shipment, 12.5, base) == 12.50
  expect price(:per_actual_kg, 12.5, base) == 625
  expect price(:per_chargeable_kg, 12.5, base) == 1006.25
  expect price(:per_chargeable_tonne, 12.5, base) == 1.01
  expect price(:percent_of_freight, 12.5, base) == 41.67
}

test "the day picks the rate" {
  expect fuel().levy(jan(10), base) == :charged(5, 5, false)
  expect fuel().levy(jan(11), base) == :charged(7, 7, false)
}

test "a surcharge has its own minimum, on the days that it's charged" {
  surcharge = Surcharge { ..fuel(), minimum: 6, required: false }
  expect surcharge.levy(jan(10), base) == :charged(5, 6, true)
  expect surcharge.levy(jan(11), base) == :charged(7, 7, false)
  expect surcharge.levy(jan(21), base) == :not_in_force(:expired(jan(20)))
}

test "a required surcharge can't lapse" {
  required = Surcharge { ..fuel(), required: true }
  expect required.levy(jan(21), base) fails NoSurchargeRate { gap: :expired(jan(20)) }
  expect required.levy(jan(1), base) fails NoSurchargeRate { gap: :not_yet(jan(2)) }
}

test "two rates for one day aren't both charged, or both dropped" {
  var surcharge = Surcharge { ..fuel(), required: each(false, true) }
  surcharge.rates.push(each(DatedRate { rate: 1 }, fuel().rates[1]))
  expect surcharge.levy(jan(10), base) fails NoSurchargeRate { gap: :conflict }
}

test "a rate with no period applies on any day" {
  day = Date.parse(each("0000-01-01", "2026-12-31", "9999-12-31")) else panic("that's a date")
  undated = Surcharge { ..fuel(), rates: [DatedRate { rate: 3 }] }
  expect undated.levy(day, base) == :charged(3, 3, false)
}
