import ./amounts { TooLarge }

fn items(values: [Value], duty_rate: Rate = 10) -> RatedItems {
  values.map(value => RatedItem { name: "Item", value, duty_rate })
}

fn declare(values: [Value]) -> Declaration {
  Declaration { items: items(values), ratio: 1, cover: none, tax_rate: none, valuation: :cif }
}

fn Assessment.customs_values(self) -> Text { @duties.map(duty => "{duty.base}").join(" ") }

test "leftover cents go to the items that lost most, the earlier on a tie" {
  expect spread(1, items([1, 1, 1])) == [0.34, 0.33, 0.33]
  expect spread(0.05, items([1, 1, 1])) == [0.02, 0.02, 0.01]
  expect spread(0.10, items([4, 1, 2])) == [0.06, 0.01, 0.03]
  expect spread(0.02, items([1, 3])) == [0.01, 0.01]
  expect spread(0.02, items([3, 1])) == [0.02, 0]
}

test "the largest amounts are spread exactly" {
  most = Money.units(Int.max_value())
  half = Money.units(Int.max_value() / 2)
  expect spread(most, items([half, half])) == [half + 0.01, half]
}

test "each item is converted by itself, and its part goes by its value as written" {
  assessed = Declaration { ..declare([0.01, 0.01, 0.02]), ratio: 0.5 }.assess(100)
  expect assessed.local_goods == 0.04 and assessed.goods == 0.03
  expect assessed.customs_values() == "25.01 25.01 50.01"
}

test "the insured value is rounded before the premium is" {
  assessed = Declaration { ..declare([0.04]), cover: Cover { rate: 25, minimum: 0 } }.assess(0.01)
  expect assessed.premium == Percentage { rate: 25, base: 0.06, amount: 0.02, is_minimum: false }
}

test "the premium is at least the minimum, and bears duty" {
  (minimum, amount, is_minimum): (Price, Price, Bool) =
    each((10.99, 11, false), (11, 11, false), (11.01, 11.01, true))
  assessed = Declaration { ..declare([900]), cover: Cover { rate: 1, minimum } }.assess(100)
  expect assessed.premium == Percentage { rate: 1, base: 1100, amount, is_minimum }
  expect assessed.duties[0].base == amount + 1000
}

test "under goods_only the carriage is insured, but bears no duty or tax" {
  cover = Cover { rate: 1, minimum: 0 }
  declared = Declaration { ..declare([600, 300]), cover, tax_rate: 20, valuation: :goods_only }
  assessed = declared.assess(100)
  expect assessed.premium?.amount == 11
  expect assessed.customs_values() == "600.00 300.00"
  expect assessed.tax == Percentage { rate: 20, base: 990, amount: 198, is_minimum: false }
}

test "an amount that's too large is refused, but only if it's needed" {
  largest = declare([Money.units(Int.max_value())])
  expect largest.assess(0).goods.units == Int.max_value()
  expect Declaration { ..largest, valuation: :goods_only }.assess(1).goods.units == Int.max_value()
  expect largest.assess(0.01) fails TooLarge {}
  expect Declaration { ..largest, tax_rate: 0 }.assess(0) fails TooLarge {}
  expect Declaration { ..largest, ratio: 1.01 }.assess(0) fails TooLarge {}
}
