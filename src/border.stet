// Adds up the carriage to the border, which is the part of the freight that's insured and may bear
// duty.
import ./amounts { Price, add, fits }
import ./legs { PricedLeg }
import ./lines { lines_cents }

pub spec fn dutiable_cents(priced: PricedLeg) -> Int {
  priced.lines.sum(line => {
    is_left_out = priced.leg.stage == :on_carriage or not line.is_dutiable_carriage
    if is_left_out { 0 } else { line.amount.units }
  })
}

pub spec fn border_cents(legs: [PricedLeg]) -> Int { legs.sum(priced => dutiable_cents(priced)) }

// All the lines of the pre-carriage and main-carriage legs.
pub spec fn cents_before_on_carriage(legs: [PricedLeg]) -> Int {
  legs.sum(priced => if priced.leg.stage == :on_carriage { 0 } else { lines_cents(priced.lines) })
}

pub proof fn border_comes_before_on_carriage(legs: [PricedLeg]) {
  claim 0 <= border_cents(legs) <= cents_before_on_carriage(legs)
}

// However a routing's on-carriage legs are priced or marked, the same carriage is insured and
// bears duty.
pub proof fn on_carriage_is_left_out(xs: [PricedLeg], ys: [PricedLeg]) {
  require xs.size == ys.size and every i, x in xs {
    x == ys[i] or (x.leg.stage == :on_carriage and ys[i].leg.stage == :on_carriage)
  }

  claim border_cents(xs) == border_cents(ys)
}

fn dutiable_part(priced: PricedLeg) -> Price {
  claim succeeds == fits(dutiable_cents(priced))
  claim if succeeds { result.units == dutiable_cents(priced) }

  if priced.leg.stage == :on_carriage { return 0 }
  var part: Price = 0
  for line in priced.lines {
    if line.is_dutiable_carriage { part = add(part, line.amount) }
  }

  part
}

pub fn carriage_to_border(legs: [PricedLeg]) -> Price {
  claim succeeds == fits(border_cents(legs))
  claim if succeeds { result.units == border_cents(legs) }

  var carriage: Price = 0
  for priced in legs { carriage = add(carriage, dutiable_part(priced)) }
  carriage
}
