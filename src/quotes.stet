// Quotes each routing, and ranks those that have a price.
import ./amounts { fits }
import ./border {
  border_cents, border_comes_before_on_carriage, carriage_to_border, cents_before_on_carriage,
}
import ./cargo { Cargo, measure, totals_fit }
import ./exchange { Currency }
import ./incoterms { Incoterm }
import ./landed_costs { LandedCosts, landed_amounts_fit, landed_cents, price_landed }
import ./landed_file { LandedFile, LandedRates, NoLandedRate, Occasion }
import ./legs {
  Market, NoRate, PricedLeg, has_every_rate, is_too_large, lines_add_up_to_total, price_leg,
  total_cents,
}
import ./lines { Line }
import ./shares { Shares, split }
import ./shipments { Leg, Routing, Shipment }

pub data Quote {
  routing: Routing,
  legs: List<PricedLeg>,
  landed_costs: LandedCosts?,
  shares: Shares,
}

// `at` is the position of the leg in its routing.
pub data Obstacle { at: Size, reason: NoRate }
pub data Unquotable { routing: Routing, obstacles: List<Obstacle>, no_landed_rate: NoLandedRate? }

// `ranked` starts with the cheapest. Ties, and the unquotable routings, keep the shipment's order.
pub data Comparison { cargo: Cargo, ranked: List<Quote>, unquotable: List<Unquotable> }

type Outcome = quoted(Quote) | unquotable(Unquotable)

pub fn occasion_of(routing: Routing, currency: Currency) -> Occasion {
  claim result.currency == currency
  claim result.departs == routing.legs[0].departs and result.imported == routing.import_day()

  Occasion { currency, departs: routing.legs[0].departs, imported: routing.import_day() }
}

pub spec fn Quote.lines(self) -> [Line] {
  of_legs = @legs.flat_map(leg => leg.lines)
  if @landed_costs is some(costs) { of_legs + costs.lines } else { of_legs }
}

pub spec fn are_prices_of(
  legs: [PricedLeg],
  routing: Routing,
  cargo: Cargo,
  currency: Currency,
  market: Market,
) -> Bool {
  legs.size == routing.legs.size and every at, leg in legs {
    leg.is_in_place(routing, at)
      and leg.is_right(cargo, currency, market)
      and has_every_rate(routing.legs[at], cargo, currency, market)
  }
}

spec fn Quote.is_right(self, cargo: Cargo, currency: Currency, market: Market) -> Bool {
  are_prices_of(@legs, @routing, cargo, currency, market)
}

pub spec fn has_landed_rates(
  routing: Routing,
  currency: Currency,
  market: Market,
  landed_file: LandedFile?,
) -> Bool {
  if landed_file is some(asked) {
    asked.has_every_rate(occasion_of(routing, currency), market.exchange)
  }
}

// Whether it has landed costs just if they were asked for, by its own days and its own legs.
pub spec fn Quote.has_right_landed(
  self,
  currency: Currency,
  market: Market,
  landed_file: LandedFile?,
) -> Bool {
  asked = landed_file else return @landed_costs is none
  costs = @landed_costs else return false
  costs.rates.are_of(asked, occasion_of(@routing, currency), market.exchange)
    and costs.carriage.units == border_cents(@legs)
    and costs.is_right(currency)
    and @shares.total.units == total_cents(@legs) + landed_cents(costs.rates, border_cents(@legs))
}

// Whether the customs values add up to the goods plus what's spread over them.
spec fn Quote.customs_add_up(self) -> Bool {
  if @landed_costs is some(costs) {
    costs.assessment.adds_up(costs.rates.declaration.valuation, border_cents(@legs))
  }
}

// Whether duty is charged on no more than the goods, the premium and the legs before the
// on-carriage.
spec fn Quote.spares_on_carriage(self) -> Bool {
  if @landed_costs is some(costs) {
    assessed = costs.assessment
    assessed.duties.sum(duty => duty.base.units)
      <= assessed.goods.units
        + (assessed.premium?.amount.units else 0)
        + cents_before_on_carriage(@legs)
  }
}

// Whether, on a leg before or after the main carriage, one party pays for both the freight and any
// insurance, or else both are shared.
spec fn insures_own_inland_leg(priced: PricedLeg, incoterm: Incoterm) -> Bool {
  priced.surcharge_lines().size == priced.tariff.surcharges.size
    and every i, surcharge in priced.tariff.surcharges {
      if priced.leg.stage != :main_carriage and surcharge.covers == :insurance {
        incoterm.payer(priced.surcharge_lines()[i].cost)
          == incoterm.payer(priced.freight_line().cost)
      }
    }
}

// Whether no charge on an inland leg comes under the inland carriage at the other end.
spec fn stays_at_own_end(priced: PricedLeg) -> Bool {
  every line in priced.lines {
    (if priced.leg.stage == :on_carriage { line.cost != :pre_carriage })
      and (if priced.leg.stage == :pre_carriage { line.cost != :on_carriage })
  }
}

pub spec fn landed_quote_fits(legs: [PricedLeg], rates: LandedRates) -> Bool {
  carriage = border_cents(legs)
  fits(carriage)
    and landed_amounts_fit(rates, carriage)
    and fits(total_cents(legs) + landed_cents(rates, carriage))
}

// Whether a routing has every rate, but its landed costs or the total with them don't fit in 64
// bits.
pub spec fn landed_overflows(
  routing: Routing,
  cargo: Cargo,
  currency: Currency,
  market: Market,
  landed_file: LandedFile,
) -> Bool {
  any legs: List<PricedLeg> {
    are_prices_of(legs, routing, cargo, currency, market) and any rates: LandedRates {
      rates.are_of(landed_file, occasion_of(routing, currency), market.exchange)
        and not landed_quote_fits(legs, rates)
    }
  }
}

// Whether an amount on one of the routing's legs, or else their total, doesn't fit in 64 bits.
pub spec fn overflows(routing: Routing, cargo: Cargo, currency: Currency, market: Market) -> Bool {
  (any leg in routing.legs { is_too_large(leg, cargo, currency, market) })
    or any legs: List<PricedLeg> {
      are_prices_of(legs, routing, cargo, currency, market) and not fits(total_cents(legs))
    }
}

// Whether each of these legs that lacks a rate has one true reason, in order, and no other has any.
spec fn are_obstacles_of(
  obstacles: [Obstacle],
  legs: [Leg],
  cargo: Cargo,
  currency: Currency,
  market: Market,
) -> Bool {
  are_true = every obstacle in obstacles {
    obstacle.at < legs.size
      and not has_every_rate(legs[obstacle.at], cargo, currency, market)
      and obstacle.reason.is_true(legs[obstacle.at], cargo, currency, market)
  }

  are_complete = every at, leg in legs {
    has_every_rate(leg, cargo, currency, market) or any obstacle in obstacles { obstacle.at == at }
  }

  are_true
    and are_complete
    and every i in 1..obstacles.size { obstacles[i - 1].at < obstacles[i].at }
}

spec fn Unquotable.is_right(
  self,
  cargo: Cargo,
  currency: Currency,
  market: Market,
  landed_file: LandedFile?,
) -> Bool {
  has_right_reason = match @no_landed_rate {
    some(reason) => not has_landed_rates(@routing, currency, market, landed_file)
      and landed_file is some(asked)
      and reason.is_first(asked, occasion_of(@routing, currency), market.exchange)
    none => has_landed_rates(@routing, currency, market, landed_file)
  }

  (@obstacles.size > 0 or @no_landed_rate is not none)
    and are_obstacles_of(@obstacles, @routing.legs, cargo, currency, market)
    and has_right_reason
}

// Returns the legs that have a price, and an obstacle for each of the others.
fn price_legs(
  routing: Routing,
  cargo: Cargo,
  currency: Currency,
  market: Market,
) -> (List<PricedLeg>, List<Obstacle>) {
  var legs = List<PricedLeg>(), obstacles = List<Obstacle>()
  for at in 0..routing.legs.size {
    invariant legs.size + obstacles.size == at
    invariant are_obstacles_of(obstacles, routing.legs[..at], cargo, currency, market)

    // Each leg that has a price has the right one.
    invariant every done in legs { done.is_right(cargo, currency, market) }
    invariant if obstacles.is_empty() {
      every i, done in legs { done.is_in_place(routing, i) }
    }

    priced = price_leg(routing, at, cargo, currency, market) catch NoRate(reason) {
      obstacles.push(Obstacle { at, reason })
      continue
    }

    legs.push(priced)
  }

  (legs, obstacles)
}

// Returns either the rates or why there are none. With no file, it returns neither.
fn find_landed_rates(
  routing: Routing,
  currency: Currency,
  market: Market,
  landed_file: LandedFile?,
) -> (LandedRates?, NoLandedRate?) {
  file = landed_file else return (none, none)
  rates = file.find_rates(occasion_of(routing, currency), market.exchange) catch reason {
    return (none, reason)
  }

  (rates, none)
}

fn all_lines(legs: [PricedLeg], landed_costs: LandedCosts?) -> List<Line> {
  var lines = legs.flat_map(leg => leg.lines)
  if landed_costs is some(costs) { lines.extend(costs.lines) }
  lines
}

// Tries every leg and the landed costs, so that the agent hears of each one that lacks a rate.
fn quote(
  routing: Routing,
  cargo: Cargo,
  currency: Currency,
  incoterm: Incoterm,
  market: Market,
  landed_file: LandedFile?,
) -> Outcome {
  claim if fails {
    overflows(routing, cargo, currency, market)
      or (landed_file is some(asked) and landed_overflows(routing, cargo, currency, market, asked))
  }

  claim if succeeds {
    match result {
      :quoted(quoted) => {
        quoted.routing == routing
          and (every leg in quoted.legs { leg.skips_only_out_of_season() })
          and quoted.is_right(cargo, currency, market)
          and has_landed_rates(routing, currency, market, landed_file)
          and quoted.has_right_landed(currency, market, landed_file)
          and quoted.customs_add_up()
          and quoted.spares_on_carriage()
          and quoted.shares.is_split_of(quoted.lines(), incoterm)
      }
      :unquotable(refused) =>
        refused.routing == routing and refused.is_right(cargo, currency, market, landed_file)
    }
  }

  (legs, obstacles) = price_legs(routing, cargo, currency, market)
  (rates, no_landed_rate) = find_landed_rates(routing, currency, market, landed_file)
  if not obstacles.is_empty() or no_landed_rate is not none {
    return :unquotable(Unquotable { routing, obstacles, no_landed_rate })
  }

  // If the total is too large, these are the prices that show it.
  prove are_prices_of(legs, routing, cargo, currency, market)
  proof border_comes_before_on_carriage(legs)
  proof lines_add_up_to_total(legs)

  var landed_costs: LandedCosts? = none
  if rates is some(found) {
    landed_costs = price_landed(found, carriage_to_border(legs), currency)
  }

  shares = split(all_lines(legs, landed_costs), incoterm)
  :quoted(Quote { routing, legs, landed_costs, shares })
}

pub spec fn is_listed_before(first: Routing, second: Routing, routings: [Routing]) -> Bool {
  any at, routing in routings { routing == second and routings[..at].has(first) }
}

spec fn has_overflow(shipment: Shipment, market: Market, landed_file: LandedFile?) -> Bool {
  not totals_fit(shipment.pieces) or any cargo: Cargo {
    cargo.is_total_of(shipment.pieces) and any routing in shipment.routings {
      overflows(routing, cargo, shipment.currency, market)
        or (landed_file is some(asked)
          and landed_overflows(routing, cargo, shipment.currency, market, asked))
    }
  }
}

pub fn compare(
  shipment: Shipment,
  incoterm: Incoterm,
  market: Market,
  landed_file: LandedFile?,
) -> Comparison {
  claim never panics
  claim terminates
  claim if fails { has_overflow(shipment, market, landed_file) }

  claim if succeeds { result.cargo.is_total_of(shipment.pieces) }
  claim if succeeds {
    every refused in result.unquotable {
      refused.is_right(result.cargo, shipment.currency, market, landed_file)
    }
  }

  claim if succeeds {
    every quoted in result.ranked {
      quoted.is_right(result.cargo, shipment.currency, market)
        and quoted.has_right_landed(shipment.currency, market, landed_file)
        and quoted.shares.is_split_of(quoted.lines(), incoterm)
    }
  }

  // No routing looks cheap because a premium, a duty, a tax or a fee has no rate.
  claim if succeeds {
    every quoted in result.ranked {
      has_landed_rates(quoted.routing, shipment.currency, market, landed_file)
    }
  }

  claim if succeeds {
    every quoted in result.ranked { quoted.customs_add_up() and quoted.spares_on_carriage() }
  }

  // No routing looks cheap because a rate is missing or in doubt, or a required one has lapsed.
  claim if succeeds {
    every quoted in result.ranked {
      every leg in quoted.legs { leg.skips_only_out_of_season() }
    }
  }

  // Nobody pays to insure the other party's truck, whatever the Incoterm table says.
  claim if succeeds {
    every quoted in result.ranked {
      every leg in quoted.legs { insures_own_inland_leg(leg, incoterm) }
    }
  }

  // Paying for the trucks at one end never means paying a charge on a truck at the other.
  claim if succeeds {
    every quoted in result.ranked {
      every leg in quoted.legs { stays_at_own_end(leg) }
    }
  }

  claim if succeeds {
    every i in 1..result.ranked.size {
      result.ranked[i - 1].shares.total <= result.ranked[i].shares.total
    }
  }

  claim if succeeds {
    every i in 1..result.ranked.size {
      if result.ranked[i - 1].shares.total == result.ranked[i].shares.total {
        is_listed_before(result.ranked[i - 1].routing, result.ranked[i].routing, shipment.routings)
      }
    }
  }

  // Each routing is either ranked or reported, once.
  claim if succeeds {
    every routing: Routing {
      result.ranked.count(quoted => quoted.routing == routing)
          + result.unquotable.count(refused => refused.routing == routing)
        == shipment.routings.count(asked => asked == routing)
    }
  }

  cargo = measure(shipment.pieces)
  var ranked = List<Quote>(), unquotable = List<Unquotable>()
  for at, routing in shipment.routings {
    invariant every quoted in ranked { shipment.routings[..at].has(quoted.routing) }
    invariant every j in 0..ranked.size {
      every i in 0..j {
        is_listed_before(ranked[i].routing, ranked[j].routing, shipment.routings)
      }
    }

    match quote(routing, cargo, shipment.currency, incoterm, market, landed_file) {
      :quoted(quoted) => ranked.push(quoted)
      :unquotable(refused) => unquotable.push(refused)
    }
  }

  ranked.sort_by(quoted => quoted.shares.total)
  Comparison { cargo, ranked, unquotable }
}
