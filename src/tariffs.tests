import ./samples { days, flat_tariff, flight, jan }

test "the day picks the version of the tariff" {
  first = flat_tariff(flight, days(1, 15), 4)
  second = flat_tariff(flight, days(16, 30), 5)
  expect find_tariff([second, first], flight, jan(15)) == first
  expect find_tariff([second, first], flight, jan(16)) == second
  expect find_tariff([second, first], flight, jan(31)) fails Gap.expired(jan(30))
}

test "no other carrier's, mode's or direction's tariff stands in" {
  other = each(
    Lane { ..flight, carrier: "Jetline" },
    Lane { ..flight, mode: :sea },
    Lane { ..flight, from: "FRA", to: "PVG" },
    Lane { ..flight, from: "SHA" },
    Lane { ..flight, to: "MUC" },
  )

  expect find_tariff([flat_tariff(other, days(1, 31), 4)], flight, jan(5)) fails Gap.missing
}
