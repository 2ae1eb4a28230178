import ./samples { days, jan }

test "a period includes its first and last days" {
  expect find_in_force([days(10, 20)], jan(9)) == :gap(:not_yet(jan(10)))
  expect find_in_force([days(10, 20)], jan(each(10, 20))) == :at(0)
  expect find_in_force([days(10, 20)], jan(21)) == :gap(:expired(jan(20)))
}

test "the periods may be in any order, with holes between them" {
  unsorted = [days(20, 25), days(6, 8), days(3, 5)]
  expect find_in_force(unsorted, jan(5)) == :at(2)
  expect find_in_force(unsorted, jan(6)) == :at(1)
  expect find_in_force(unsorted, jan(1)) == :gap(:not_yet(jan(3)))
  expect find_in_force(unsorted, jan(15)) == :gap(:expired(jan(8)))
}

test "periods that overlap conflict only on the days that they share" {
  expect find_in_force([days(1, 10), days(10, 20)], jan(10)) == :gap(:conflict)
  expect find_in_force([days(1, 10), days(10, 20)], jan(11)) == :at(1)
}

test "days are compared across months and years" {
  far = Date.of(9999, 1, 15) else panic("that's a date")
  december = Date.of(2026, 12, 31) else panic("that's a date")
  expect find_in_force([days(1, 31)], far) == :gap(:expired(jan(31)))
  expect find_in_force([Period { from: december, to: far }], jan(1)) == :at(0)
}

test "with no periods the rate is missing" { expect find_in_force([], jan(1)) == :gap(:missing) }
