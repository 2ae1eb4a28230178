fn air_scale(allow_heavier_break: Bool) -> Scale {
  Scale {
    minimum: 75,
    allow_heavier_break,
    breaks: [
      Break { from_kg: 0, rate: 6 },
      Break { from_kg: 45, rate: 5 },
      Break { from_kg: 100, rate: 4 },
    ],
  }
}

fn billed(kg: PositiveKg, rate: Rate, amount: Price) -> Freight {
  Freight { billed: kg, rate, amount, is_minimum: false }
}

test "a break starts at its own weight" {
  scale = air_scale(allow_heavier_break: false)
  expect scale.freight(44.999) == billed(44.999, 6, 269.99)
  expect scale.freight(45) == billed(45, 5, 225)
  expect scale.freight(5000) == billed(5000, 4, 20_000)
}

test "a heavier break is used only if it's allowed and cheaper" {
  expect air_scale(allow_heavier_break: false).freight(90) == billed(90, 5, 450)
  expect air_scale(allow_heavier_break: true).freight(90) == billed(100, 4, 400)
  expect air_scale(allow_heavier_break: true).freight(79) == billed(79, 5, 395)
}

test "a heavier break that only ties isn't used" {
  expect air_scale(allow_heavier_break: true).freight(80) == billed(80, 5, 400)

  high_minimum = Scale { ..air_scale(allow_heavier_break: true), minimum: 500 }
  expect high_minimum.freight(90) == Freight { billed: 90, rate: 5, amount: 500, is_minimum: true }
}

test "the cheapest break may be beyond the next" {
  var scale = air_scale(allow_heavier_break: true)
  scale.breaks = scale.breaks + [Break { from_kg: 110, rate: 1 }]
  expect scale.freight(40) == billed(110, 1, 110)
}

test "a lighter break is never used, even if its rate is lower" {
  scale = Scale {
    allow_heavier_break: true,
    breaks: [Break { from_kg: 0, rate: 1 }, Break { from_kg: 10, rate: 2 }],
  }

  expect scale.freight(10) == billed(10, 2, 20)
}

test "a small shipment pays the minimum" {
  expect air_scale(allow_heavier_break: true).freight(2)
    == Freight { billed: 2, rate: 6, amount: 75, is_minimum: true }
  expect air_scale(allow_heavier_break: true).freight(12.5) == billed(12.5, 6, 75)
}

test "below the first break there's a rate only if a heavier break is allowed" {
  scale = Scale { allow_heavier_break: false, breaks: [Break { from_kg: 45, rate: 5 }] }
  expect scale.freight(44) is none
  expect Scale { ..scale, allow_heavier_break: true }.freight(44) == billed(45, 5, 225)
  expect Scale { allow_heavier_break: true, breaks: [] }.freight(44) is none
}

test "a rate may be for 100 kg or a tonne" {
  expect price_by_weight(1234, 45.55, :kg) == 56_208.70
  expect price_by_weight(1234, 45.55, :hundred_kg) == 562.09
  expect price_by_weight(1234, 45.55, :tonne) == 56.21
}
