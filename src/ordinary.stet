// Proves that no ordinary shipment is refused as too large. The limits here are far beyond what an
// agent quotes, and owe nothing to the code, which doesn't enforce them.
import time { Date }
import ./amounts { PositiveKg, fits }
import ./cargo { Cargo }
import ./exchange { Currency, PositiveRatio, converted_cents }
import ./incoterms { Incoterm }
import ./legs { Market, PricedLeg, amounts_fit }
import ./quotes { are_prices_of, compare, overflows }
import ./shares { total_cents }
import ./shipments { Routing, Shipment }
import ./surcharges { Base, Surcharge }
import ./tariffs { Tariff }

const max_grams = 1_000_000_000           // 1,000 t
const max_volume = 1_000_000_000_000_000  // 1,000 m³

spec fn is_ordinary_surcharge(surcharge: Surcharge) -> Bool {
  surcharge.minimum <= 1_000_000_000 and every dated in surcharge.rates {
    if surcharge.basis == :percent_of_freight { dated.rate <= 100 } else { dated.rate <= 100_000 }
  }
}

spec fn is_ordinary_tariff(tariff: Tariff) -> Bool {
  is_at_most_water = match tariff.volumetric {
    :cm3_per_kg(divisor) => divisor >= 1000
    :kg_per_m3(density) => density <= 1000
  }

  is_at_most_water
    and tariff.round_up_to_kg <= 1000
    and tariff.freight.minimum <= 1_000_000_000
    and (every step in tariff.freight.breaks {
      step.from_kg.units <= max_grams and step.rate <= 100_000
    })
    and tariff.surcharges.size <= 20
    and every surcharge in tariff.surcharges { is_ordinary_surcharge(surcharge) }
}

spec fn is_ordinary_market(market: Market) -> Bool {
  (every tariff in market.tariffs { is_ordinary_tariff(tariff) })
    and every row in market.exchange { row.rate <= 1000 }
}

spec fn is_ordinary_cargo(cargo: Cargo) -> Bool {
  cargo.weight.units <= max_grams and cargo.volume.units <= max_volume
}

pub proof fn ordinary_amounts_are_never_refused(
  shipment: Shipment,
  incoterm: Incoterm,
  market: Market,
) {
  require shipment.pieces.sum(piece => piece.count * piece.weight_kg.units) <= max_grams
  require shipment.pieces.sum(piece => piece.exact_volume()) <= max_volume
  require every routing in shipment.routings { routing.legs.size <= 20 }
  require is_ordinary_market(market)
  claim compare(shipment, incoterm, market, none) succeeds

  prove every routing in shipment.routings {
    every cargo: Cargo {
      if is_ordinary_cargo(cargo) { not overflows(routing, cargo, shipment.currency, market) }
    }
  } by {
    routing_fits(routing, cargo, shipment.currency, market)
  }
}

// What those limits allow at most, with room for rounding.
const max_chargeable = 2 * max_grams
const max_local_cents = 20_000_000_000_000
const max_line_cents = 1000 * max_local_cents

proof fn freight_is_bounded(tariff: Tariff, weight: PositiveKg) {
  require is_ordinary_tariff(tariff), weight.units <= max_chargeable
  claim every step in tariff.freight.breaks {
    tariff.freight.cents_at(step, weight) <= max_local_cents
  }
}

proof fn surcharge_is_bounded(surcharge: Surcharge, base: Base) {
  require is_ordinary_surcharge(surcharge)
  require base.actual.units <= max_chargeable, base.chargeable.units <= max_chargeable
  require base.freight.units <= max_local_cents
  claim every dated in surcharge.rates { surcharge.cents_at(dated.rate, base) <= max_local_cents }
}

proof fn conversion_is_bounded(ratio: PositiveRatio) {
  require ratio <= 1000
  claim every cents in 0..=max_local_cents { converted_cents(cents, ratio) <= max_line_cents }
}

proof fn leg_fits(tariff: Tariff, day: Date, cargo: Cargo, ratio: PositiveRatio) {
  require is_ordinary_tariff(tariff), is_ordinary_cargo(cargo), ratio <= 1000
  claim amounts_fit(tariff, day, cargo, ratio)

  conversion_is_bounded(ratio)
  prove every weight: PositiveKg {
    if weight.units <= max_chargeable {
      every step in tariff.freight.breaks {
        tariff.freight.cents_at(step, weight) <= max_local_cents
      }
    }
  }
}

proof fn priced_leg_is_bounded(leg: PricedLeg, cargo: Cargo, currency: Currency, market: Market) {
  require is_ordinary_market(market),
    is_ordinary_cargo(cargo),
    leg.is_right(cargo, currency, market)
  claim leg.charges.sum(charge => charge.amount.units) <= 21 * max_line_cents

  freight_is_bounded(leg.tariff, leg.chargeable)
  base = Base { actual: cargo.weight, chargeable: leg.chargeable, freight: leg.freight.amount }
  prove every i, levy in leg.levies { levy.amount().units <= max_local_cents } by {
    surcharge_is_bounded(leg.tariff.surcharges[i], base)
  }

  // The freight and at most 20 surcharges make the leg's lines, and each is small once converted.
  prove leg.charges.size <= 21
    and every charge in leg.charges { charge.amount.units <= max_line_cents }
  sum_bounds(leg.charges, charge => charge.amount.units, 0, max_line_cents)
}

proof fn routing_fits(routing: Routing, cargo: Cargo, currency: Currency, market: Market) {
  require is_ordinary_market(market), is_ordinary_cargo(cargo), routing.legs.size <= 20
  claim not overflows(routing, cargo, currency, market)

  prove every leg in routing.legs {
    every tariff in market.tariffs {
      every ratio: PositiveRatio {
        if ratio <= 1000 { amounts_fit(tariff, leg.departs, cargo, ratio) }
      }
    }
  } by {
    leg_fits(tariff, leg.departs, cargo, ratio)
  }

  prove every leg: PricedLeg {
    if leg.is_right(cargo, currency, market) {
      leg.charges.sum(charge => charge.amount.units) <= 21 * max_line_cents
    }
  } by {
    priced_leg_is_bounded(leg, cargo, currency, market)
  }

  prove every legs: List<PricedLeg> {
    if are_prices_of(legs, routing, cargo, currency, market) { fits(total_cents(legs)) }
  } by {
    sum_bounds(legs, leg => leg.charges.sum(charge => charge.amount.units), 0, 21 * max_line_cents)
  }
}
