// Quotes each routing, and ranks those that have a price.
import ./amounts { Price, add }
import ./cargo { Cargo, measure }
import ./exchange { Currency }
import ./legs { Market, NoRate, PricedLeg, price_leg }
import ./shipments { Routing, Shipment }

pub data Quote { routing: Routing, legs: List<PricedLeg>, total: Price }

// `at` is the position of the leg in its routing.
pub data Obstacle { at: Size, reason: NoRate }
pub data Unquotable { routing: Routing, obstacles: List<Obstacle> }

// `ranked` starts with the cheapest. Ties, and the unquotable routings, keep the shipment's order.
pub data Comparison { cargo: Cargo, ranked: List<Quote>, unquotable: List<Unquotable> }

type Outcome = quoted(Quote) | unquotable(Unquotable)

spec fn Quote.is_right(self, cargo: Cargo, currency: Currency, market: Market) -> Bool {
  @legs.size == @routing.legs.size
    and (every at in 0..@legs.size {
      @legs[at].leg == @routing.legs[at] and @legs[at].is_right(cargo, currency, market)
    })
    and @total.units == @legs.sum(leg => leg.charges.sum(charge => charge.amount.units))
}

// Tries every leg, so that the agent hears of each one that lacks a rate.
fn quote(routing: Routing, cargo: Cargo, currency: Currency, market: Market) -> Outcome {
  claim if succeeds {
    match result {
      :quoted(quoted) => quoted.routing == routing and quoted.is_right(cargo, currency, market)
      :unquotable(refused) => refused.routing == routing and refused.obstacles.size > 0
    }
  }

  var legs = List<PricedLeg>(), obstacles = List<Obstacle>(), total: Price = 0
  for at, leg in routing.legs {
    priced = price_leg(leg, cargo, currency, market) catch NoRate(reason) {
      obstacles.push(Obstacle { at, reason })
      continue
    }

    for charge in priced.charges { total = add(total, charge.amount) }
    legs.push(priced)
  }

  if not obstacles.is_empty() { return :unquotable(Unquotable { routing, obstacles }) }
  :quoted(Quote { routing, legs, total })
}

pub fn compare(shipment: Shipment, market: Market) -> Comparison {
  claim if succeeds {
    every quoted in result.ranked { quoted.is_right(result.cargo, shipment.currency, market) }
  }

  claim if succeeds {
    every i in 1..result.ranked.size { result.ranked[i - 1].total <= result.ranked[i].total }
  }

  // Each routing is either ranked or reported, once.
  claim if succeeds {
    every routing: Routing {
      result.ranked.count(quoted => quoted.routing == routing)
          + result.unquotable.count(refused => refused.routing == routing)
        == shipment.routings.count(asked => asked == routing)
    }
  }

  cargo = measure(shipment.pieces)
  var ranked = List<Quote>(), unquotable = List<Unquotable>()
  for routing in shipment.routings {
    match quote(routing, cargo, shipment.currency, market) {
      :quoted(quoted) => ranked.push(quoted)
      :unquotable(refused) => unquotable.push(refused)
    }
  }

  ranked.sort_by(quoted => quoted.total)
  Comparison { cargo, ranked, unquotable }
}
