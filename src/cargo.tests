const carton = Piece { count: 4, weight_kg: 12.5, length_cm: 60, width_cm: 40, height_cm: 50 }
const cartons = Cargo { weight: 50, volume: 0.48 }

test "the pieces are added up exactly" {
  expect measure([carton]) == cartons

  sample = Piece { weight_kg: 0.001, length_cm: 2.54, width_cm: 2.54, height_cm: 2.54 }
  expect measure([carton, sample]) == Cargo { weight: 50.001, volume: 0.480_016_387_064 }
}

test "bulky cargo is charged by its volume, which each factor converts differently" {
  expect cartons.chargeable_weight(:cm3_per_kg(6000), 0.001) == 80
  expect cartons.chargeable_weight(:kg_per_m3(333), 0.001) == 159.84
  expect cartons.chargeable_weight(:kg_per_m3(1000), 0.001) == 480
}

test "dense cargo is charged by its actual weight" {
  expect Cargo { weight: 80.001, volume: 0.48 }.chargeable_weight(:cm3_per_kg(6000), 0.001)
    == 80.001
}

test "any excess over a step rounds up to the next, and an exact multiple stays" {
  expect cartons.chargeable_weight(:cm3_per_kg(6000), 0.5) == 80
  expect Cargo { weight: 1, volume: 0.480_000_000_001 }.chargeable_weight(:cm3_per_kg(6000), 0.5)
    == 80.5
}

test "an amount that doesn't fit is refused" {
  expect measure([Piece { ..carton, count: Int.max_value() }]) fails TooLarge {}
  expect Cargo { weight: 1, volume: 9_000_000 }.volumetric_weight(
    :kg_per_m3(9_000_000_000_000)
  ) fails TooLarge {}
}

test "totals are refused only once they don't fit" {
  most = Int.max_value()
  speck = Piece { weight_kg: 0.001, length_cm: 0.01, width_cm: 0.01, height_cm: 0.01 }
  large =
    each(Piece { ..speck, weight_kg: Kg.units(most) }, Piece { ..speck, length_cm: Cm.units(most) })
  expect measure([large]) succeeds
  expect measure([large, speck]) fails TooLarge {}
}

test "a tariff may ignore volume by giving a huge divisor" {
  divisor = each(9_223_372_036_854_776, Int.max_value())
  expect cartons.chargeable_weight(:cm3_per_kg(divisor), 0.001) == 50
}
