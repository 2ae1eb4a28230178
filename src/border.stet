// Adds up the carriage to the border, which is the part of the freight that's insured and may bear
// duty.
import ./amounts { Price, add, fits }
import ./legs { PricedLeg }

// A leg's first line is its freight, and the others are its surcharges'.
pub spec fn dutiable_cents(priced: PricedLeg) -> Int {
  range_list(0, priced.charges.size).sum(at => {
    is_left_out = priced.leg.stage == :on_carriage
      or (priced.tariff.surcharges.get(at - 1) is some(surcharge) and not surcharge.dutiable)
    if is_left_out { 0 } else { priced.charges.get(at)?.amount.units else 0 }
  })
}

pub spec fn border_cents(legs: [PricedLeg]) -> Int { legs.sum(priced => dutiable_cents(priced)) }

fn dutiable_part(priced: PricedLeg) -> Price {
  require priced.charges.size == 1 + priced.tariff.surcharges.size
  claim succeeds == fits(dutiable_cents(priced))
  claim if succeeds { result.units == dutiable_cents(priced) }

  if priced.leg.stage == :on_carriage { return 0 }
  var part = priced.charges[0].amount
  for i, surcharge in priced.tariff.surcharges {
    if surcharge.dutiable { part = add(part, priced.charges[1 + i].amount) }
  }

  part
}

pub fn carriage_to_border(legs: [PricedLeg]) -> Price {
  require every priced in legs { priced.charges.size == 1 + priced.tariff.surcharges.size }
  claim succeeds == fits(border_cents(legs))
  claim if succeeds { result.units == border_cents(legs) }

  var carriage: Price = 0
  for priced in legs { carriage = add(carriage, dutiable_part(priced)) }
  carriage
}
