// Quotes each routing, and ranks those that have a price.
import ./amounts { fits }
import ./cargo { Cargo, measure, totals_fit }
import ./exchange { Currency }
import ./incoterms { Incoterm }
import ./legs { Market, NoRate, PricedLeg, has_every_rate, is_too_large, price_leg }
import ./shares { Shares, split, total_cents }
import ./shipments { Leg, Routing, Shipment }

pub data Quote { routing: Routing, legs: List<PricedLeg>, shares: Shares }

// `at` is the position of the leg in its routing.
pub data Obstacle { at: Size, reason: NoRate }
pub data Unquotable { routing: Routing, obstacles: List<Obstacle> }

// `ranked` starts with the cheapest. Ties, and the unquotable routings, keep the shipment's order.
pub data Comparison { cargo: Cargo, ranked: List<Quote>, unquotable: List<Unquotable> }

type Outcome = quoted(Quote) | unquotable(Unquotable)

pub spec fn are_prices_of(
  legs: [PricedLeg],
  routing: Routing,
  cargo: Cargo,
  currency: Currency,
  market: Market,
) -> Bool {
  legs.size == routing.legs.size and every at, leg in legs {
    leg.is_in_place(routing, at)
      and leg.is_right(cargo, currency, market)
      and has_every_rate(routing.legs[at], cargo, currency, market)
  }
}

spec fn Quote.is_right(self, cargo: Cargo, currency: Currency, market: Market) -> Bool {
  are_prices_of(@legs, @routing, cargo, currency, market)
}

// Whether, on a leg before or after the main carriage, one party pays for both the freight and any
// insurance.
spec fn insures_own_inland_leg(priced: PricedLeg, incoterm: Incoterm) -> Bool {
  priced.charges.size == 1 + priced.tariff.surcharges.size
    and every i, surcharge in priced.tariff.surcharges {
      if priced.leg.stage != :main_carriage and surcharge.covers == :insurance {
        incoterm.payer(priced.charges[1 + i].cost) == incoterm.payer(priced.charges[0].cost)
      }
    }
}

// Whether an amount on one of the routing's legs, or else its total, doesn't fit in 64 bits.
pub spec fn overflows(routing: Routing, cargo: Cargo, currency: Currency, market: Market) -> Bool {
  (any leg in routing.legs { is_too_large(leg, cargo, currency, market) })
    or any legs: List<PricedLeg> {
      are_prices_of(legs, routing, cargo, currency, market) and not fits(total_cents(legs))
    }
}

// Whether each of these legs that lacks a rate has one true reason, in order, and no other has any.
spec fn are_obstacles_of(
  obstacles: [Obstacle],
  legs: [Leg],
  cargo: Cargo,
  currency: Currency,
  market: Market,
) -> Bool {
  are_true = every obstacle in obstacles {
    obstacle.at < legs.size
      and not has_every_rate(legs[obstacle.at], cargo, currency, market)
      and obstacle.reason.is_true(legs[obstacle.at], cargo, currency, market)
  }

  are_complete = every at, leg in legs {
    has_every_rate(leg, cargo, currency, market) or any obstacle in obstacles { obstacle.at == at }
  }

  are_true
    and are_complete
    and every i in 1..obstacles.size { obstacles[i - 1].at < obstacles[i].at }
}

spec fn Unquotable.is_right(self, cargo: Cargo, currency: Currency, market: Market) -> Bool {
  @obstacles.size > 0 and are_obstacles_of(@obstacles, @routing.legs, cargo, currency, market)
}

// Tries every leg, so that the agent hears of each one that lacks a rate.
fn quote(
  routing: Routing,
  cargo: Cargo,
  currency: Currency,
  incoterm: Incoterm,
  market: Market,
) -> Outcome {
  claim if fails { overflows(routing, cargo, currency, market) }
  claim if succeeds {
    match result {
      :quoted(quoted) => {
        quoted.routing == routing
          and (every leg in quoted.legs { leg.skips_only_out_of_season() })
          and quoted.is_right(cargo, currency, market)
          and quoted.shares.is_split_of(quoted.legs, incoterm)
      }
      :unquotable(refused) =>
        refused.routing == routing and refused.is_right(cargo, currency, market)
    }
  }

  var legs = List<PricedLeg>(), obstacles = List<Obstacle>()
  for at in 0..routing.legs.size {
    invariant legs.size + obstacles.size == at
    invariant are_obstacles_of(obstacles, routing.legs[..at], cargo, currency, market)

    // Each leg that has a price has the right one.
    invariant every done in legs { done.is_right(cargo, currency, market) }
    invariant if obstacles.is_empty() {
      every i, done in legs { done.is_in_place(routing, i) }
    }

    priced = price_leg(routing, at, cargo, currency, market) catch NoRate(reason) {
      obstacles.push(Obstacle { at, reason })
      continue
    }

    legs.push(priced)
  }

  if not obstacles.is_empty() { return :unquotable(Unquotable { routing, obstacles }) }

  // If the total is too large, these are the prices that show it.
  prove are_prices_of(legs, routing, cargo, currency, market)
  shares = split(legs, incoterm)
  :quoted(Quote { routing, legs, shares })
}

pub spec fn is_listed_before(first: Routing, second: Routing, routings: [Routing]) -> Bool {
  any at, routing in routings { routing == second and routings[..at].has(first) }
}

spec fn has_overflow(shipment: Shipment, market: Market) -> Bool {
  not totals_fit(shipment.pieces) or any cargo: Cargo {
    cargo.is_total_of(shipment.pieces)
      and any routing in shipment.routings { overflows(routing, cargo, shipment.currency, market) }
  }
}

pub fn compare(shipment: Shipment, incoterm: Incoterm, market: Market) -> Comparison {
  claim never panics
  claim terminates
  claim if fails { has_overflow(shipment, market) }

  claim if succeeds { result.cargo.is_total_of(shipment.pieces) }
  claim if succeeds {
    every refused in result.unquotable { refused.is_right(result.cargo, shipment.currency, market) }
  }

  claim if succeeds {
    every quoted in result.ranked {
      quoted.is_right(result.cargo, shipment.currency, market)
        and quoted.shares.is_split_of(quoted.legs, incoterm)
    }
  }

  // No routing looks cheap because a rate is missing or in doubt, or a required one has lapsed.
  claim if succeeds {
    every quoted in result.ranked {
      every leg in quoted.legs { leg.skips_only_out_of_season() }
    }
  }

  // Nobody pays to insure the other party's truck, whatever the Incoterm table says.
  claim if succeeds {
    every quoted in result.ranked {
      every leg in quoted.legs { insures_own_inland_leg(leg, incoterm) }
    }
  }

  claim if succeeds {
    every i in 1..result.ranked.size {
      result.ranked[i - 1].shares.total <= result.ranked[i].shares.total
    }
  }

  claim if succeeds {
    every i in 1..result.ranked.size {
      if result.ranked[i - 1].shares.total == result.ranked[i].shares.total {
        is_listed_before(result.ranked[i - 1].routing, result.ranked[i].routing, shipment.routings)
      }
    }
  }

  // Each routing is either ranked or reported, once.
  claim if succeeds {
    every routing: Routing {
      result.ranked.count(quoted => quoted.routing == routing)
          + result.unquotable.count(refused => refused.routing == routing)
        == shipment.routings.count(asked => asked == routing)
    }
  }

  cargo = measure(shipment.pieces)
  var ranked = List<Quote>(), unquotable = List<Unquotable>()
  for at, routing in shipment.routings {
    invariant every quoted in ranked { shipment.routings[..at].has(quoted.routing) }
    invariant every j in 0..ranked.size {
      every i in 0..j {
        is_listed_before(ranked[i].routing, ranked[j].routing, shipment.routings)
      }
    }

    match quote(routing, cargo, shipment.currency, incoterm, market) {
      :quoted(quoted) => ranked.push(quoted)
      :unquotable(refused) => unquotable.push(refused)
    }
  }

  ranked.sort_by(quoted => quoted.shares.total)
  Comparison { cargo, ranked, unquotable }
}
