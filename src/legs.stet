// Prices one leg, by the rates that are in force on the day that it departs.
import time { Date }
import ./amounts { Kg, PositiveKg, Price, TooLarge, fits }
import ./breaks { Freight }
import ./cargo { Cargo }
import ./exchange {
  Currency, ExchangeRate, PositiveRatio, convert, converted_cents, find_rate, has_rate, is_rate,
  rate_periods,
}
import ./lines { Line, lines_cents }
import ./names { Name }
import ./periods { Gap }
import ./shipments { Leg, Routing }
import ./surcharges { Base, NoSurchargeRate, Surcharge }
import ./tariffs { Tariff, find_tariff, tariff_periods }

// All the rates that the agent has.
pub data Market { tariffs: List<Tariff>, exchange: List<ExchangeRate> = [] }

pub data PricedLeg {
  leg: Leg,
  tariff: Tariff,
  volumetric: Kg,
  chargeable: PositiveKg,
  ratio: PositiveRatio,
  lines: List<Line>,  // the freight's, and then one for each of the tariff's surcharges
} where lines.size > 0

pub spec fn PricedLeg.freight_line(self) -> Line { @lines[0] }
pub spec fn PricedLeg.surcharge_lines(self) -> [Line] { @lines[1..] }

pub spec fn total_cents(legs: [PricedLeg]) -> Int { legs.sum(leg => lines_cents(leg.lines)) }

pub proof fn lines_add_up_to_total(legs: [PricedLeg]) {
  claim lines_cents(legs.flat_map(leg => leg.lines)) == total_cents(legs)

  if legs.size > 0 { lines_add_up_to_total(legs[..legs.size - 1]) }
}

// Whether just one tariff is in force for the leg, with all that's needed to price it.
pub spec fn has_every_rate(leg: Leg, cargo: Cargo, currency: Currency, market: Market) -> Bool {
  day = leg.departs
  market.tariffs.count(tariff => tariff.applies(leg.lane, day)) == 1
    and any tariff in market.tariffs {
      tariff.applies(leg.lane, day)
        and has_rate(market.exchange, tariff.currency, currency, day)
        and tariff.freight.has_rate_for(
          cargo.chargeable_grams(tariff.volumetric, tariff.round_up_to_kg)
        )
        and every surcharge in tariff.surcharges { surcharge.is_known(day) }
    }
}

// Why a leg has no price.
pub type NoRate =
  | tariff(Gap)
  | weight(chargeable: PositiveKg)
  | surcharge(Name, Gap)
  | exchange(from: Currency, into: Currency, gap: Gap)

// Whether the leg really lacks the rate that this names, in the way that it says.
pub spec fn NoRate.is_true(
  self,
  leg: Leg,
  cargo: Cargo,
  currency: Currency,
  market: Market,
) -> Bool {
  day = leg.departs
  if self is :tariff(gap) {
    return market.tariffs.count(tariff => tariff.applies(leg.lane, day)) != 1
      and gap.is_true(tariff_periods(market.tariffs, leg.lane), day)
  }

  any tariff in market.tariffs {
    tariff.applies(leg.lane, day) and match self {
      :tariff(_) => false
      :weight(weight) => {
        cargo.is_chargeable(weight.units, tariff.volumetric, tariff.round_up_to_kg)
          and tariff.freight.is_best(none, weight)
      }
      :surcharge(name, gap) => any surcharge in tariff.surcharges {
        surcharge.name == name
          and not surcharge.is_known(day)
          and gap.is_true(surcharge.periods(), day)
      }
      :exchange(from, into, gap) => {
        from == tariff.currency
          and into == currency
          and not has_rate(market.exchange, from, into, day)
          and gap.is_true(rate_periods(market.exchange, from, into), day)
      }
    }
  }
}

spec fn PricedLeg.has_right_terms(self, cargo: Cargo, currency: Currency, market: Market) -> Bool {
  market.tariffs.count(tariff => tariff.applies(@leg.lane, @leg.departs)) == 1
    and market.tariffs.has(@tariff)
    and @tariff.applies(@leg.lane, @leg.departs)
    and cargo.is_volumetric(@volumetric.units, @tariff.volumetric)
    and cargo.is_chargeable(@chargeable.units, @tariff.volumetric, @tariff.round_up_to_kg)
    and has_rate(market.exchange, @tariff.currency, currency, @leg.departs)
    and is_rate(@ratio, market.exchange, @tariff.currency, currency, @leg.departs)
}

spec fn PricedLeg.has_right_freight(self) -> Bool {
  line = @freight_line()
  line.subject == :freight
    and line.is_dutiable_carriage
    and line.working is :by_weight(freight, per, chargeable)
    and per == @tariff.freight.per
    and chargeable == @chargeable
    and @tariff.freight.is_best(freight, @chargeable)
    and line.local == freight.amount
}

spec fn is_surcharge_line(line: Line, surcharge: Surcharge, day: Date, base: Base) -> Bool {
  line.subject == :surcharge(surcharge.name)
    and line.is_dutiable_carriage == surcharge.dutiable
    and line.working is :levied(basis, levy)
    and basis == surcharge.basis
    and surcharge.is_known(day)
    and surcharge.is_due(levy, day, base)
    and line.local == levy.amount()
}

spec fn PricedLeg.has_right_surcharges(self, cargo: Cargo) -> Bool {
  base = Base { actual: cargo.weight, chargeable: @chargeable, freight: @freight_line().local }
  @surcharge_lines().size == @tariff.surcharges.size and every i, surcharge in @tariff.surcharges {
    is_surcharge_line(@surcharge_lines()[i], surcharge, @leg.departs, base)
  }
}

spec fn PricedLeg.is_converted(self) -> Bool {
  every line in @lines {
    line.currency == @tariff.currency
      and line.amount.units == converted_cents(line.local.units, @ratio)
  }
}

pub spec fn PricedLeg.is_right(self, cargo: Cargo, currency: Currency, market: Market) -> Bool {
  @has_right_terms(cargo, currency, market)
    and @has_right_freight()
    and @has_right_surcharges(cargo)
    and @is_converted()
}

// Whether a surcharge is left out only if it isn't required, and the leg departs outside the dates
// that it has rates for.
pub spec fn PricedLeg.skips_only_out_of_season(self) -> Bool {
  @surcharge_lines().size == @tariff.surcharges.size and every i, surcharge in @tariff.surcharges {
    if @surcharge_lines()[i].working is :levied(_, :not_in_force(gap)) {
      not surcharge.required and gap is :expired(_) | :not_yet(_)
    }
  }
}

// A surcharge at a rate of 0 costs nothing, and at any other rate at least its minimum. Every leg
// of a ranked quote meets what this requires.
pub proof fn only_a_rate_of_zero_waives_the_minimum(
  priced: PricedLeg,
  cargo: Cargo,
  currency: Currency,
  market: Market,
) {
  require priced.is_right(cargo, currency, market)
  claim every i, surcharge in priced.tariff.surcharges {
    line = priced.surcharge_lines()[i]
    every dated in surcharge.rates {
      if dated.valid.has(priced.leg.departs) {
        if dated.rate == 0 {
          line.local == 0 and line.amount == 0
        } else {
          line.local >= surcharge.minimum
        }
      }
    }
  }
}

// Whether this is the leg at `at`, with each line under the cost that it has there.
pub spec fn PricedLeg.is_in_place(self, routing: Routing, at: Size) -> Bool {
  at < routing.legs.size
    and @leg == routing.legs[at]
    and @surcharge_lines().size == @tariff.surcharges.size
    and @freight_line().cost == @leg.stage.cost
    and every i, surcharge in @tariff.surcharges {
      @surcharge_lines()[i].cost == routing.cost_of(at, surcharge.covers)
    }
}

pub spec fn line_fits(cents: Int, ratio: PositiveRatio) -> Bool {
  fits(cents) and fits(converted_cents(cents, ratio))
}

// Whether the chargeable weight, the price of each allowed break, and each line in both currencies
// all fit in 64 bits.
pub spec fn amounts_fit(tariff: Tariff, day: Date, cargo: Cargo, ratio: PositiveRatio) -> Bool {
  grams = cargo.chargeable_grams(tariff.volumetric, tariff.round_up_to_kg)
  fits(grams) and every chargeable: PositiveKg {
    if chargeable.units == grams {
      tariff.freight.prices_fit(chargeable) and every freight: Freight {
        if tariff.freight.is_best(freight, chargeable) {
          base = Base { actual: cargo.weight, chargeable, freight: freight.amount }
          line_fits(freight.amount.units, ratio) and surcharges_fit(tariff, day, base, ratio)
        }
      }
    }
  }
}

pub spec fn surcharges_fit(tariff: Tariff, day: Date, base: Base, ratio: PositiveRatio) -> Bool {
  every surcharge in tariff.surcharges {
    every dated in surcharge.rates {
      if dated.valid.has(day) { line_fits(surcharge.cents_at(dated.rate, base), ratio) }
    }
  }
}

// Whether the rates that are in force for the leg give an amount that doesn't fit.
pub spec fn is_too_large(leg: Leg, cargo: Cargo, currency: Currency, market: Market) -> Bool {
  any tariff in market.tariffs {
    tariff.applies(leg.lane, leg.departs) and any ratio: PositiveRatio {
      is_rate(ratio, market.exchange, tariff.currency, currency, leg.departs)
        and not amounts_fit(tariff, leg.departs, cargo, ratio)
    }
  }
}

pub fn price_leg(
  routing: Routing,
  at: Size,
  cargo: Cargo,
  currency: Currency,
  market: Market,
) -> PricedLeg {
  require at < routing.legs.size
  claim if succeeds { result.is_right(cargo, currency, market) }
  claim if succeeds { result.is_in_place(routing, at) }
  claim if succeeds { result.skips_only_out_of_season() }
  claim if fails NoRate(reason) { reason.is_true(routing.legs[at], cargo, currency, market) }
  claim if succeeds { has_every_rate(routing.legs[at], cargo, currency, market) }
  claim if fails NoRate(_) {
    not has_every_rate(routing.legs[at], cargo, currency, market)
  }

  claim if fails TooLarge(_) { is_too_large(routing.legs[at], cargo, currency, market) }

  leg = routing.legs[at]
  tariff = find_tariff(market.tariffs, leg.lane, leg.departs) catch gap { fail NoRate.tariff(gap) }
  ratio = find_rate(market.exchange, tariff.currency, currency, leg.departs) catch gap {
    fail NoRate.exchange(tariff.currency, currency, gap)
  }

  // From here on, a call can only find an amount too large if `all_fit` is false.
  spec all_fit = amounts_fit(tariff, leg.departs, cargo, ratio)
  prove all_fit or is_too_large(leg, cargo, currency, market)

  volumetric = cargo.volumetric_weight(tariff.volumetric)
  chargeable = cargo.chargeable_weight(tariff.volumetric, tariff.round_up_to_kg)
  freight = tariff.freight.freight(chargeable) else fail NoRate.weight(chargeable)
  var lines: List<Line> = [
    Line {
      subject: :freight,
      working: :by_weight(freight, tariff.freight.per, chargeable),
      cost: leg.stage.cost,
      is_dutiable_carriage: true,
      currency: tariff.currency,
      local: freight.amount,
      amount: convert(freight.amount, ratio),
    },
  ]

  // A heavier break doesn't raise the weight here, or it could make the whole leg dearer.
  base = Base { actual: cargo.weight, chargeable, freight: freight.amount }

  // Once the freight is known, `all_fit` says something of each surcharge.
  prove if all_fit { surcharges_fit(tariff, leg.departs, base, ratio) }

  for surcharge in tariff.surcharges {
    levy = surcharge.levy(leg.departs, base) catch NoSurchargeRate(e) {
      fail NoRate.surcharge(surcharge.name, e.gap)
    }

    lines.push(Line {
      subject: :surcharge(surcharge.name),
      working: :levied(surcharge.basis, levy),
      cost: routing.cost_of(at, surcharge.covers),
      is_dutiable_carriage: surcharge.dutiable,
      currency: tariff.currency,
      local: levy.amount(),
      amount: convert(levy.amount(), ratio),
    })
  }

  PricedLeg { leg, tariff, volumetric, chargeable, ratio, lines }
}
