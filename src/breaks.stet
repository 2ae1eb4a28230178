// The freight for a chargeable weight, from a tariff's breaks and its minimum charge.
import json { Json }
import ./amounts { Kg, PositiveKg, Price, Rate, fits, nearest, round_cents }

type Threshold = Kg where it >= 0, "can't be negative"

// From this weight up to the next break, the whole weight is charged at this rate.
pub data Break { from_kg: Threshold, rate: Rate }

pub type Breaks = List<Break>
  where every i in 1..it.size { it[i - 1].from_kg < it[i].from_kg },
    "must be in rising order of from_kg, with no weight twice"

// The weight that a rate is the price of.
pub table Unit | kilos: Int | label: Str {
  kg           | 1          | "kg"
  hundred_kg   | 100        | "100 kg"
  tonne        | 1000       | "t"
}

pub data Scale { per: Unit = :kg, minimum: Price = 0, allow_heavier_break: Bool, breaks: Breaks }

pub Scale is Json
pub Unit is Json { hundred_kg as "100kg" }

// `billed` is the chargeable weight, or else the weight at which a heavier break starts.
pub data Freight { billed: PositiveKg, rate: Rate, amount: Price, is_minimum: Bool }

pub spec fn cents_by_weight(grams: Int, rate: Rate, per: Unit) -> Int {
  grams_priced = match per {
    :kg => 1000
    :hundred_kg => 100_000
    :tonne => 1_000_000
  }

  nearest(grams * rate.units, grams_priced * 100)
}

pub fn price_by_weight(weight: PositiveKg, rate: Rate, per: Unit) -> Price {
  claim succeeds == fits(cents_by_weight(weight.units, rate, per))
  claim if succeeds { result.units == cents_by_weight(weight.units, rate, per) }

  // There are 1,000 grams to a kilogram, and 100 units of a rate to a cent.
  round_cents(weight.units, rate.units, per.kilos * 100_000)
}

// A weight may use the break that it falls in, and a heavier one only if the tariff says so.
pub spec fn Scale.allows(self, at: Int, weight: PositiveKg) -> Bool {
  if at < 0 or at >= @breaks.size { return false }
  if @breaks[at].from_kg > weight { return @allow_heavier_break }
  at == @breaks.size - 1 or weight < @breaks[at + 1].from_kg
}

pub spec fn Scale.cents_at(self, step: Break, weight: PositiveKg) -> Int {
  max(@minimum.units, cents_by_weight(max(weight.units, step.from_kg.units), step.rate, @per))
}

// Whether, of the first `count` breaks, this is the freight at one that's allowed, and no allowed
// one costs less, or as much at a lighter weight. It has to be none just when none is allowed.
spec fn Scale.is_best_of(self, count: Int, best: Freight?, weight: PositiveKg) -> Bool {
  freight = best else return every at in 0..count { not @allows(at, weight) }
  is_offered = any at in 0..count {
    @allows(at, weight)
      and freight.billed == max(weight, @breaks[at].from_kg)
      and freight.rate == @breaks[at].rate
      and freight.amount.units == @cents_at(@breaks[at], weight)
  }

  by_weight = cents_by_weight(freight.billed.units, freight.rate, @per)
  is_offered and freight.is_minimum == (by_weight < @minimum.units) and every at in 0..count {
    if @allows(at, weight) {
      cents = @cents_at(@breaks[at], weight)
      freight.amount.units < cents
        or (freight.amount.units == cents and freight.billed <= max(weight, @breaks[at].from_kg))
    }
  }
}

pub spec fn Scale.is_best(self, best: Freight?, weight: PositiveKg) -> Bool {
  @is_best_of(@breaks.size, best, weight)
}

pub spec fn Scale.has_rate_for(self, grams: Int) -> Bool {
  any step in @breaks { @allow_heavier_break or step.from_kg.units <= grams }
}

// Every break that's allowed is priced, so each of their prices has to fit.
pub spec fn Scale.prices_fit(self, weight: PositiveKg) -> Bool {
  every at, step in @breaks {
    if @allows(at, weight) { fits(@cents_at(step, weight)) }
  }
}

fn Scale.freight_at(self, step: Break, weight: PositiveKg) -> Freight {
  billed = max(weight, step.from_kg)
  by_weight = price_by_weight(billed, step.rate, @per)
  Freight {
    billed,
    rate: step.rate,
    amount: max(by_weight, @minimum),
    is_minimum: by_weight < @minimum,
  }
}

// Returns none if no break has a rate for this weight. Of two that cost the same, the lighter wins.
pub fn Scale.freight(self, weight: PositiveKg) -> Freight? {
  claim succeeds == @prices_fit(weight)
  claim if succeeds { @is_best(result, weight) }
  claim if succeeds { (result is not none) == @has_rate_for(weight.units) }

  // The carrier is never paid for less than it carries, and the shipper is never billed for more
  // unless the tariff allows it.
  claim if succeeds and result is some(freight) {
    freight.amount >= @minimum
      and freight.billed >= weight
      and (@allow_heavier_break or freight.billed == weight)
  }

  var best: Freight? = none
  for at, step in @breaks {
    // `best` is the cheapest of the breaks that have been tried.
    invariant @is_best_of(at, best, weight)
    invariant if best is some(so_far) and at < @breaks.size {
      so_far.billed <= max(weight, @breaks[at].from_kg)
    }

    // A break that the weight has reached is only passed over for the next, if it's reached too.
    invariant if best is none and (any i in 0..at { @breaks[i].from_kg <= weight }) {
      at < @breaks.size and @breaks[at].from_kg <= weight
    }

    is_outgrown = @breaks.get(at + 1) is some(next) and next.from_kg <= weight
    is_heavier = step.from_kg > weight
    if is_outgrown or (is_heavier and not @allow_heavier_break) { continue }

    offer = @freight_at(step, weight)
    if best is some(so_far) and so_far.amount <= offer.amount { continue }
    best = offer
  }

  best
}
