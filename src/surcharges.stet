// Dated charges on top of a leg's freight.
import json { Json }
import time { Date }
import ./amounts {
  PositiveKg, Price, Rate, TooLarge, fits, flat_cents, flat_price, percent_cents, percent_of,
}
import ./breaks { cents_by_weight, price_by_weight }
import ./incoterms { Cost }
import ./names { Name, are_distinct }
import ./periods { DatedRate, Gap, Period, find_in_force }

pub type Basis =
  | per_shipment
  | per_actual_kg
  | per_chargeable_kg
  | per_chargeable_tonne
  | percent_of_freight

// On a day that none of its rates covers, a required surcharge leaves the leg without a price, and
// any other isn't charged. One with no rates at all never has a price.
pub data Surcharge {
  name: Name,
  basis: Basis,
  covers: Cost?,  // If it's none, the surcharge goes with its leg's freight.
  minimum: Price = 0,
  required: Bool = true,
  dutiable: Bool = true,  // whether it's part of the carriage to the border, on a leg before that
  rates: List<DatedRate>,
}

pub Surcharge is Json

// Two with the same name would both be charged, where a new rate was surely meant.
pub type Surcharges = List<Surcharge>
  where are_distinct(it.map(surcharge => surcharge.name)), "must have different names"

// What a leg's surcharges are worked out from.
pub data Base { actual: PositiveKg, chargeable: PositiveKg, freight: Price }

pub type Levy = charged(rate: Rate, amount: Price, is_minimum: Bool) | not_in_force(Gap)

pub fn Levy.amount(self) -> Price {
  claim if self is :charged(_, amount, _) { result == amount } else { result == 0 }

  match self {
    :charged(_, amount, _) => amount
    :not_in_force(_) => 0
  }
}

pub data NoSurchargeRate { gap: Gap }

spec fn exact_cents(basis: Basis, rate: Rate, base: Base) -> Int {
  match basis {
    :per_shipment => flat_cents(rate)
    :per_actual_kg => cents_by_weight(base.actual.units, rate, :kg)
    :per_chargeable_kg => cents_by_weight(base.chargeable.units, rate, :kg)
    :per_chargeable_tonne => cents_by_weight(base.chargeable.units, rate, :tonne)
    :percent_of_freight => percent_cents(base.freight.units, rate)
  }
}

fn price(basis: Basis, rate: Rate, base: Base) -> Price {
  claim succeeds == fits(exact_cents(basis, rate, base))
  claim if succeeds { result.units == exact_cents(basis, rate, base) }

  match basis {
    :per_shipment => flat_price(rate)
    :per_actual_kg => price_by_weight(base.actual, rate, :kg)
    :per_chargeable_kg => price_by_weight(base.chargeable, rate, :kg)
    :per_chargeable_tonne => price_by_weight(base.chargeable, rate, :tonne)
    :percent_of_freight => percent_of(base.freight, rate)
  }
}

// Whether the tariff says what's due on that day, even if that's nothing.
pub spec fn Surcharge.is_known(self, day: Date) -> Bool {
  in_force = @rates.count(dated => dated.valid.has(day))
  in_force == 1 or (in_force == 0 and not @required and @rates.size > 0)
}

pub spec fn Surcharge.periods(self) -> [Period] { @rates.map(dated => dated.valid) }

pub spec fn Surcharge.cents_at(self, rate: Rate, base: Base) -> Int {
  if rate == 0 { 0 } else { max(@minimum.units, exact_cents(@basis, rate, base)) }
}

pub spec fn Surcharge.is_due(self, levy: Levy, day: Date, base: Base) -> Bool {
  match levy {
    :charged(rate, amount, is_minimum) => {
      (any dated in @rates { dated.valid.has(day) and dated.rate == rate })
        and amount.units == @cents_at(rate, base)
        and is_minimum == (rate > 0 and exact_cents(@basis, rate, base) < @minimum.units)
    }
    :not_in_force(gap) => {
      gap.is_true(@periods(), day) and every dated in @rates { not dated.valid.has(day) }
    }
  }
}

pub fn Surcharge.levy(self, day: Date, base: Base) -> Levy {
  claim if succeeds { @is_known(day) and @is_due(result, day, base) }
  claim if succeeds and result is :not_in_force(gap) { gap is :expired(_) | :not_yet(_) }
  claim if fails NoSurchargeRate(e) { not @is_known(day) and e.gap.is_true(@periods(), day) }
  claim if fails TooLarge(_) {
    any dated in @rates {
      dated.valid.has(day) and not fits(@cents_at(dated.rate, base))
    }
  }

  match find_in_force(@rates.map(dated => dated.valid), day) {
    :at(at) => {
      rate = @rates[at].rate
      amount = price(@basis, rate, base)
      minimum: Price = if rate == 0 { 0 } else { @minimum }  // A rate of 0 waives the surcharge.
      :charged(rate, max(amount, minimum), amount < minimum)
    }
    :gap(gap) if not @required and gap is :expired(_) | :not_yet(_) => :not_in_force(gap)
    :gap(gap) => fail NoSurchargeRate { gap }
  }
}
