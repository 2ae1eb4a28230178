// Adds up the carriage to the border, which is the part of the freight that's insured and may bear
// duty.
import ./amounts { Price, add, fits }
import ./legs { PricedLeg }

// A leg's first line is its freight, and the others are its surcharges'.
pub spec fn dutiable_cents(priced: PricedLeg) -> Int {
  range_list(0, priced.charges.size).sum(at => {
    is_left_out = priced.leg.stage == :on_carriage
      or (priced.tariff.surcharges.get(at - 1) is some(surcharge) and not surcharge.dutiable)
    if is_left_out { 0 } else { priced.charges.get(at)?.amount.units else 0 }
  })
}

pub spec fn border_cents(legs: [PricedLeg]) -> Int { legs.sum(priced => dutiable_cents(priced)) }

// All the lines of the pre-carriage and main-carriage legs.
pub spec fn cents_before_on_carriage(legs: [PricedLeg]) -> Int {
  legs.sum(priced => {
    if priced.leg.stage == :on_carriage {
      0
    } else {
      priced.charges.sum(charge => charge.amount.units)
    }
  })
}

pub proof fn border_comes_before_on_carriage(legs: [PricedLeg]) {
  claim 0 <= border_cents(legs) <= cents_before_on_carriage(legs)
}

// However a routing's on-carriage legs are priced or marked, the same carriage is insured and
// bears duty.
pub proof fn on_carriage_is_left_out(xs: [PricedLeg], ys: [PricedLeg]) {
  require xs.size == ys.size and every i, x in xs {
    x == ys[i] or (x.leg.stage == :on_carriage and ys[i].leg.stage == :on_carriage)
  }

  claim border_cents(xs) == border_cents(ys)
}

fn dutiable_part(priced: PricedLeg) -> Price {
  require priced.charges.size == 1 + priced.tariff.surcharges.size
  claim succeeds == fits(dutiable_cents(priced))
  claim if succeeds { result.units == dutiable_cents(priced) }

  if priced.leg.stage == :on_carriage { return 0 }
  var part = priced.charges[0].amount
  for i, surcharge in priced.tariff.surcharges {
    if surcharge.dutiable { part = add(part, priced.charges[1 + i].amount) }
  }

  part
}

pub fn carriage_to_border(legs: [PricedLeg]) -> Price {
  require every priced in legs { priced.charges.size == 1 + priced.tariff.surcharges.size }
  claim succeeds == fits(border_cents(legs))
  claim if succeeds { result.units == border_cents(legs) }

  var carriage: Price = 0
  for priced in legs { carriage = add(carriage, dutiable_part(priced)) }
  carriage
}
