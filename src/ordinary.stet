// Proves that no ordinary shipment is refused as too large. The limits here are far beyond what an
// agent quotes, and owe nothing to the code, which doesn't enforce them.
import time { Date }
import ./amounts { PositiveKg, Rate, fits, percent_cents }
import ./border { border_cents }
import ./cargo { Cargo }
import ./customs { Declaration, customs_values_add_up }
import ./exchange { Currency, ExchangeRate, PositiveRatio, converted_cents }
import ./incoterms { Incoterm }
import ./landed_costs { fee_cents }
import ./landed_file { LandedFile, LandedRates, Occasion }
import ./legs { Market, PricedLeg, amounts_fit, total_cents }
import ./lines { lines_cents }
import ./periods { DatedRate }
import ./quotes {
  are_prices_of, compare, landed_overflows, landed_quote_fits, occasion_of, overflows,
}
import ./shipments { Routing, Shipment }
import ./surcharges { Base, Surcharge }
import ./tariffs { Tariff }

const max_grams = 1_000_000_000           // 1,000 t
const max_volume = 1_000_000_000_000_000  // 1,000 m³

spec fn is_ordinary_surcharge(surcharge: Surcharge) -> Bool {
  surcharge.minimum <= 1_000_000_000 and every dated in surcharge.rates {
    if surcharge.basis == :percent_of_freight { dated.rate <= 100 } else { dated.rate <= 100_000 }
  }
}

spec fn is_ordinary_tariff(tariff: Tariff) -> Bool {
  is_at_most_water = match tariff.volumetric {
    :cm3_per_kg(divisor) => divisor >= 1000
    :kg_per_m3(density) => density <= 1000
  }

  is_at_most_water
    and tariff.round_up_to_kg <= 1000
    and tariff.freight.minimum <= 1_000_000_000
    and (every step in tariff.freight.breaks {
      step.from_kg.units <= max_grams and step.rate <= 100_000
    })
    and tariff.surcharges.size <= 20
    and every surcharge in tariff.surcharges { is_ordinary_surcharge(surcharge) }
}

spec fn is_ordinary_market(market: Market) -> Bool {
  (every tariff in market.tariffs { is_ordinary_tariff(tariff) })
    and every row in market.exchange { row.rate <= 1000 }
}

spec fn is_ordinary_cargo(cargo: Cargo) -> Bool {
  cargo.weight.units <= max_grams and cargo.volume.units <= max_volume
}

const max_items = 1000
const max_freight_cents = 100_000_000_000_000  // a trillion

spec fn are_at_most(rates: [DatedRate], limit: Rate) -> Bool {
  every dated in rates { dated.rate <= limit }
}

spec fn is_ordinary_landed_file(landed_file: LandedFile) -> Bool {
  landed_file.goods.items.size <= max_items
    and (every item in landed_file.goods.items {
      item.value <= 1_000_000_000 and are_at_most(item.duty_rates, 100)
    })
    and (if landed_file.insurance is some(insurance) {
      insurance.minimum <= 1_000_000_000 and are_at_most(insurance.rates, 100)
    })
    and (if landed_file.tax_rates is some(rates) { are_at_most(rates, 100) })
    and landed_file.fees.size <= 20
    and every fee in landed_file.fees { are_at_most(fee.rates, 100_000) }
}

// Whether the routing's legs come to at most a trillion, if they have prices.
spec fn has_ordinary_freight(
  routing: Routing,
  cargo: Cargo,
  currency: Currency,
  market: Market,
) -> Bool {
  every legs: List<PricedLeg> {
    if are_prices_of(legs, routing, cargo, currency, market) {
      total_cents(legs) <= max_freight_cents
    }
  }
}

pub proof fn ordinary_amounts_are_never_refused(
  shipment: Shipment,
  incoterm: Incoterm,
  market: Market,
  landed_file: LandedFile?,
) {
  require shipment.pieces.sum(piece => piece.count * piece.weight_kg.units) <= max_grams
  require shipment.pieces.sum(piece => piece.exact_volume()) <= max_volume
  require every routing in shipment.routings { routing.legs.size <= 20 }
  require is_ordinary_market(market)
  require if landed_file is some(asked) {
    is_ordinary_landed_file(asked) and every routing in shipment.routings {
      every cargo: Cargo {
        if cargo.is_total_of(shipment.pieces) {
          has_ordinary_freight(routing, cargo, shipment.currency, market)
        }
      }
    }
  }

  claim compare(shipment, incoterm, market, landed_file) succeeds

  if landed_file is some(asked) {
    prove every routing in shipment.routings {
      every cargo: Cargo {
        if cargo.is_total_of(shipment.pieces) {
          not landed_overflows(routing, cargo, shipment.currency, market, asked)
        }
      }
    } by {
      landed_routing_fits(routing, cargo, shipment.currency, market, asked)
    }
  }

  prove every routing in shipment.routings {
    every cargo: Cargo {
      if is_ordinary_cargo(cargo) { not overflows(routing, cargo, shipment.currency, market) }
    }
  } by {
    routing_fits(routing, cargo, shipment.currency, market)
  }
}

// What those limits allow at most, with room for rounding.
const max_chargeable = 2 * max_grams
const max_local_cents = 20_000_000_000_000
const max_line_cents = 1000 * max_local_cents

proof fn freight_is_bounded(tariff: Tariff, weight: PositiveKg) {
  require is_ordinary_tariff(tariff), weight.units <= max_chargeable
  claim every step in tariff.freight.breaks {
    tariff.freight.cents_at(step, weight) <= max_local_cents
  }
}

proof fn surcharge_is_bounded(surcharge: Surcharge, base: Base) {
  require is_ordinary_surcharge(surcharge)
  require base.actual.units <= max_chargeable, base.chargeable.units <= max_chargeable
  require base.freight.units <= max_local_cents
  claim every dated in surcharge.rates { surcharge.cents_at(dated.rate, base) <= max_local_cents }
}

proof fn conversion_is_bounded(ratio: PositiveRatio) {
  require ratio <= 1000
  claim every cents in 0..=max_local_cents { converted_cents(cents, ratio) <= max_line_cents }
}

proof fn leg_fits(tariff: Tariff, day: Date, cargo: Cargo, ratio: PositiveRatio) {
  require is_ordinary_tariff(tariff), is_ordinary_cargo(cargo), ratio <= 1000
  claim amounts_fit(tariff, day, cargo, ratio)

  conversion_is_bounded(ratio)
  prove every weight: PositiveKg {
    if weight.units <= max_chargeable {
      every step in tariff.freight.breaks {
        tariff.freight.cents_at(step, weight) <= max_local_cents
      }
    }
  }
}

proof fn priced_leg_is_bounded(leg: PricedLeg, cargo: Cargo, currency: Currency, market: Market) {
  require is_ordinary_market(market),
    is_ordinary_cargo(cargo),
    leg.is_right(cargo, currency, market)
  claim lines_cents(leg.lines) <= 21 * max_line_cents

  freight_is_bounded(leg.tariff, leg.chargeable)
  base = Base {
    actual: cargo.weight,
    chargeable: leg.chargeable,
    freight: leg.freight_line().local,
  }

  prove every i, line in leg.surcharge_lines() { line.local.units <= max_local_cents } by {
    surcharge_is_bounded(leg.tariff.surcharges[i], base)
  }

  // The freight and at most 20 surcharges make the leg's lines, and each is small once converted.
  prove leg.lines.size <= 21 and every line in leg.lines { line.amount.units <= max_line_cents }
  sum_bounds(leg.lines, line => line.amount.units, 0, max_line_cents)
}

proof fn routing_fits(routing: Routing, cargo: Cargo, currency: Currency, market: Market) {
  require is_ordinary_market(market), is_ordinary_cargo(cargo), routing.legs.size <= 20
  claim not overflows(routing, cargo, currency, market)

  prove every leg in routing.legs {
    every tariff in market.tariffs {
      every ratio: PositiveRatio {
        if ratio <= 1000 { amounts_fit(tariff, leg.departs, cargo, ratio) }
      }
    }
  } by {
    leg_fits(tariff, leg.departs, cargo, ratio)
  }

  prove every leg: PricedLeg {
    if leg.is_right(cargo, currency, market) { lines_cents(leg.lines) <= 21 * max_line_cents }
  } by {
    priced_leg_is_bounded(leg, cargo, currency, market)
  }

  prove every legs: List<PricedLeg> {
    if are_prices_of(legs, routing, cargo, currency, market) { fits(total_cents(legs)) }
  } by {
    sum_bounds(legs, leg => lines_cents(leg.lines), 0, 21 * max_line_cents)
  }
}

const max_item_cents = 100_000_000_000_000  // a billion, at an exchange rate of 1,000
const max_goods_cents = max_items * max_item_cents
const max_spread_cents = 2 * max_goods_cents
const max_fee_cents = 10_000_000_000

spec fn is_ordinary_declaration(declared: Declaration) -> Bool {
  declared.items.size <= max_items
    and declared.ratio <= 1000
    and (every item in declared.items { item.value <= 1_000_000_000 and item.duty_rate <= 100 })
    and (if declared.cover is some(cover) { cover.minimum <= 1_000_000_000 and cover.rate <= 100 })
    and if declared.tax_rate is some(rate) { rate <= 100 }
}

spec fn are_ordinary_rates(rates: LandedRates) -> Bool {
  is_ordinary_declaration(rates.declaration)
    and rates.fees.size <= 20
    and every fee in rates.fees { fee.rate <= 100_000 and fee.ratio <= 1000 }
}

proof fn percentage_is_bounded(cents: Int, rate: Rate) {
  require cents >= 0, rate <= 100
  claim 0 <= percent_cents(cents, rate) <= cents
}

proof fn goods_are_bounded(declared: Declaration) {
  require is_ordinary_declaration(declared)
  claim 0 <= declared.goods_cents() <= max_goods_cents
}

proof fn duties_are_bounded(declared: Declaration, to_spread: Int) {
  require is_ordinary_declaration(declared), 0 <= to_spread <= max_spread_cents
  claim declared.duties_fit(to_spread)
  claim 0 <= declared.duties_cents(to_spread) <= 3 * max_goods_cents
  claim 0 <= declared.taxed_cents(to_spread) <= 6 * max_goods_cents

  goods_are_bounded(declared)
  customs_values_add_up(declared, to_spread)
  prove every at in 0..declared.items.size {
    0 <= declared.duty_cents(to_spread, at) <= declared.customs_cents(to_spread, at)
  }
}

proof fn declaration_fits(declared: Declaration, carriage: Int) {
  require is_ordinary_declaration(declared), 0 <= carriage <= max_freight_cents
  claim declared.amounts_fit(carriage) and declared.charged_cents(carriage) <= 11 * max_goods_cents

  goods_are_bounded(declared)
  sum_bounds(declared.items, item => item.value.units, 0, max_item_cents)
  if declared.cover is some(cover) {
    percentage_is_bounded(declared.insured_cents(carriage), cover.rate)
  }

  to_spread = declared.spread_cents(carriage)
  duties_are_bounded(declared, to_spread)
}

proof fn landed_costs_fit(legs: [PricedLeg], rates: LandedRates) {
  require are_ordinary_rates(rates), total_cents(legs) <= max_freight_cents
  claim landed_quote_fits(legs, rates)

  declaration_fits(rates.declaration, border_cents(legs))
  sum_bounds(rates.fees, fee => fee_cents(fee), 0, max_fee_cents)
}

proof fn landed_routing_fits(
  routing: Routing,
  cargo: Cargo,
  currency: Currency,
  market: Market,
  landed_file: LandedFile,
) {
  require is_ordinary_market(market), is_ordinary_landed_file(landed_file)
  require has_ordinary_freight(routing, cargo, currency, market)
  claim not landed_overflows(routing, cargo, currency, market, landed_file)

  occasion = occasion_of(routing, currency)
  prove every legs: List<PricedLeg> {
    every rates: LandedRates {
      if total_cents(legs) <= max_freight_cents
          and rates.are_of(landed_file, occasion, market.exchange) {
        landed_quote_fits(legs, rates)
      }
    }
  } by {
    landed_costs_fit(legs, rates)
  }
}
