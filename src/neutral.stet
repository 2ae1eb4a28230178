// Proves that the term, and what each surcharge or fee covers, decide only who pays.
import ./border { border_cents, dutiable_cents }
import ./cargo { Cargo }
import ./exchange { Currency, ExchangeRate }
import ./landed_costs { fee_cents, landed_cents }
import ./landed_file { Fee, LandedFile, LandedRates, Occasion }
import ./legs { Market, PricedLeg, has_every_rate, lines_add_up_to_total, total_cents }
import ./lines { lines_cents }
import ./incoterms { Incoterm }
import ./quotes {
  Comparison, Quote, are_prices_of, compare, has_landed_rates, is_listed_before, occasion_of,
}
import ./shipments { Leg, Routing, Routings, Shipment }
import ./surcharges { Base, Surcharge }
import ./tariffs { Tariff }

// Whether two tariffs differ only in what their surcharges cover.
spec fn are_alike(a: Tariff, b: Tariff) -> Bool {
  Tariff { ..a, surcharges: b.surcharges } == b
    and a.surcharges.size == b.surcharges.size
    and every i, surcharge in a.surcharges {
      Surcharge { ..surcharge, covers: b.surcharges[i].covers } == b.surcharges[i]
    }
}

spec fn have_same_prices(a: Market, b: Market) -> Bool {
  a.exchange == b.exchange
    and a.tariffs.size == b.tariffs.size
    and every i, tariff in a.tariffs { are_alike(tariff, b.tariffs[i]) }
}

// Whether two files of landed costs differ only in what their fees cover, or neither is given.
spec fn have_same_landed_prices(first: LandedFile?, second: LandedFile?) -> Bool {
  a = first else return second is none
  b = second else return false
  LandedFile { ..a, fees: b.fees } == b
    and a.fees.size == b.fees.size
    and every i, fee in a.fees { Fee { ..fee, covers: b.fees[i].covers } == b.fees[i] }
}

spec fn are_same_entry(x: Quote, y: Quote) -> Bool {
  x.routing == y.routing and x.shares.total == y.shares.total
}

spec fn are_same_ranking(xs: [Quote], ys: [Quote]) -> Bool {
  xs.size == ys.size and every i, x in xs { are_same_entry(x, ys[i]) }
}

pub proof fn only_the_shares_change(
  shipment: Shipment,
  term: Incoterm,
  other_term: Incoterm,
  a: Market,
  b: Market,
  landed_file: LandedFile?,
  other_file: LandedFile?,
) {
  require have_same_prices(a, b), have_same_landed_prices(landed_file, other_file)
  require compare(shipment, term, a, landed_file) succeeds,
    compare(shipment, other_term, b, other_file) succeeds
  claim are_same_ranking(
    compare(shipment, term, a, landed_file).ranked,
    compare(shipment, other_term, b, other_file).ranked,
  )

  xs = compare(shipment, term, a, landed_file).ranked
  ys = compare(shipment, other_term, b, other_file).ranked

  // Each run ranks every routing that the other does, at the same total.
  quotes_are_kept(shipment, term, other_term, a, b, landed_file, other_file)
  quotes_are_kept(shipment, other_term, term, b, a, other_file, landed_file)

  // Both are sorted by one strict order, so they agree at every rank.
  ranking_is_in_order(shipment, other_term, b, other_file)
  ranking_is_in_order(shipment, term, a, landed_file)
  rankings_agree_up_to(xs.size, xs, ys, shipment.routings)
  rankings_agree_up_to(ys.size, ys, xs, shipment.routings)
}

proof fn lacks_the_same_rates(leg: Leg, cargo: Cargo, currency: Currency, a: Market, b: Market) {
  require have_same_prices(a, b)
  claim has_every_rate(leg, cargo, currency, a) == has_every_rate(leg, cargo, currency, b)
}

proof fn leg_costs_the_same(
  x: PricedLeg,
  y: PricedLeg,
  cargo: Cargo,
  currency: Currency,
  a: Market,
  b: Market,
) {
  require have_same_prices(a, b), x.leg == y.leg
  require x.is_right(cargo, currency, a), y.is_right(cargo, currency, b)
  claim lines_cents(x.lines) == lines_cents(y.lines)
  claim dutiable_cents(x) == dutiable_cents(y)

  prove are_alike(x.tariff, y.tariff)
  prove x.chargeable == y.chargeable
  prove x.freight_line().local == y.freight_line().local
  prove x.ratio == y.ratio
  prove every i, line in x.surcharge_lines() { line.local == y.surcharge_lines()[i].local }
}

proof fn routing_costs_the_same(
  xs: [PricedLeg],
  ys: [PricedLeg],
  routing: Routing,
  cargo: Cargo,
  currency: Currency,
  a: Market,
  b: Market,
) {
  require have_same_prices(a, b)
  require are_prices_of(xs, routing, cargo, currency, a),
    are_prices_of(ys, routing, cargo, currency, b)
  claim total_cents(xs) == total_cents(ys) and border_cents(xs) == border_cents(ys)

  prove every i, x in xs {
    lines_cents(x.lines) == lines_cents(ys[i].lines) and dutiable_cents(x) == dutiable_cents(ys[i])
  } by {
    leg_costs_the_same(x, ys[i], cargo, currency, a, b)
  }
}

proof fn lacks_the_same_landed_rates(
  a: LandedFile,
  b: LandedFile,
  occasion: Occasion,
  exchange: [ExchangeRate],
) {
  require have_same_landed_prices(a, b)
  claim a.has_every_rate(occasion, exchange) == b.has_every_rate(occasion, exchange)
}

proof fn landed_costs_are_the_same(
  x: LandedRates,
  y: LandedRates,
  a: LandedFile,
  b: LandedFile,
  occasion: Occasion,
  exchange: [ExchangeRate],
  carriage: Int,
) {
  require have_same_landed_prices(a, b), a.has_every_rate(occasion, exchange)
  require x.are_of(a, occasion, exchange), y.are_of(b, occasion, exchange)
  claim landed_cents(x, carriage) == landed_cents(y, carriage)

  prove x.declaration == y.declaration
  prove every i, fee in x.fees { fee.rate == y.fees[i].rate and fee.ratio == y.fees[i].ratio }
}

proof fn quote_costs_the_same(
  x: Quote,
  y: Quote,
  cargo: Cargo,
  currency: Currency,
  a: Market,
  b: Market,
  landed_file: LandedFile?,
  other_file: LandedFile?,
) {
  require have_same_prices(a, b),
    have_same_landed_prices(landed_file, other_file),
    x.routing == y.routing
  require are_prices_of(x.legs, x.routing, cargo, currency, a),
    are_prices_of(y.legs, y.routing, cargo, currency, b)
  require has_landed_rates(x.routing, currency, a, landed_file)
  require x.has_right_landed(currency, a, landed_file), y.has_right_landed(currency, b, other_file)
  require x.shares.total.units == lines_cents(x.lines())
  require y.shares.total.units == lines_cents(y.lines())
  claim are_same_entry(x, y)

  lines_add_up_to_total(x.legs)
  lines_add_up_to_total(y.legs)
  routing_costs_the_same(x.legs, y.legs, x.routing, cargo, currency, a, b)
  if (x.landed_costs, y.landed_costs, landed_file, other_file)
      is (some(xs), some(ys), some(first), some(second)) {
    occasion = occasion_of(x.routing, currency)
    landed_costs_are_the_same(
      xs.rates,
      ys.rates,
      first,
      second,
      occasion,
      a.exchange,
      border_cents(x.legs),
    )
  }
}

spec fn are_among(xs: [Quote], ys: [Quote]) -> Bool {
  every x in xs {
    any y in ys { are_same_entry(x, y) }
  }
}

proof fn quotes_are_kept(
  shipment: Shipment,
  term: Incoterm,
  other_term: Incoterm,
  a: Market,
  b: Market,
  landed_file: LandedFile?,
  other_file: LandedFile?,
) {
  require have_same_prices(a, b), have_same_landed_prices(landed_file, other_file)
  require compare(shipment, term, a, landed_file) succeeds,
    compare(shipment, other_term, b, other_file) succeeds
  claim are_among(
    compare(shipment, term, a, landed_file).ranked,
    compare(shipment, other_term, b, other_file).ranked,
  )

  first = compare(shipment, term, a, landed_file)
  second = compare(shipment, other_term, b, other_file)
  prove every x in first.ranked {
    any y in second.ranked { are_same_entry(x, y) }
  } by {
    prove every leg in x.routing.legs {
      has_every_rate(leg, first.cargo, shipment.currency, b)
    } by {
      lacks_the_same_rates(leg, first.cargo, shipment.currency, a, b)
    }

    if landed_file is some(asked) and other_file is some(other) {
      lacks_the_same_landed_rates(
        asked,
        other,
        occasion_of(x.routing, shipment.currency),
        a.exchange,
      )
    }

    is_ranked(x.routing, shipment, other_term, b, other_file)
    prove every y in second.ranked {
      if y.routing == x.routing { are_same_entry(x, y) }
    } by {
      quote_costs_the_same(x, y, first.cargo, shipment.currency, a, b, landed_file, other_file)
    }
  }
}

proof fn is_ranked(
  routing: Routing,
  shipment: Shipment,
  term: Incoterm,
  market: Market,
  landed_file: LandedFile?,
) {
  require shipment.routings.has(routing), compare(shipment, term, market, landed_file) succeeds
  require every leg in routing.legs {
    has_every_rate(
      leg,
      compare(shipment, term, market, landed_file).cargo,
      shipment.currency,
      market,
    )
  }

  require has_landed_rates(routing, shipment.currency, market, landed_file)
  claim any quoted in compare(shipment, term, market, landed_file).ranked {
    quoted.routing == routing
  }

  comparison = compare(shipment, term, market, landed_file)
  prove every refused in comparison.unquotable { refused.routing != routing }
}

// Whether `x` is cheaper, or costs the same and is earlier in the shipment.
spec fn beats(x: Quote, y: Quote, routings: [Routing]) -> Bool {
  x.shares.total < y.shares.total
    or (x.shares.total == y.shares.total
      and (routings.find(x.routing) else 0) < (routings.find(y.routing) else 0))
}

spec fn is_in_order(ranked: [Quote], routings: [Routing]) -> Bool {
  every j in 0..ranked.size {
    every i in 0..j { beats(ranked[i], ranked[j], routings) }
  }
}

proof fn earlier_is_found_first(first: Routing, second: Routing, routings: Routings) {
  require is_listed_before(first, second, routings)
  claim (routings.find(first) else 0) < (routings.find(second) else 0)
  prove every j in 0..routings.size {
    every i in 0..j { routings[i] != routings[j] }
  }
}

proof fn order_is_transitive(ranked: [Quote], routings: [Routing]) {
  require every i in 1..ranked.size { beats(ranked[i - 1], ranked[i], routings) }
  claim is_in_order(ranked, routings)

  if ranked.size > 1 { order_is_transitive(ranked[..ranked.size - 1], routings) }
}

proof fn ranking_is_in_order(
  shipment: Shipment,
  term: Incoterm,
  market: Market,
  landed_file: LandedFile?,
) {
  require compare(shipment, term, market, landed_file) succeeds
  claim is_in_order(compare(shipment, term, market, landed_file).ranked, shipment.routings)

  ranked = compare(shipment, term, market, landed_file).ranked
  prove every i in 1..ranked.size { beats(ranked[i - 1], ranked[i], shipment.routings) } by {
    if ranked[i - 1].shares.total == ranked[i].shares.total {
      earlier_is_found_first(ranked[i - 1].routing, ranked[i].routing, shipment.routings)
    }
  }

  order_is_transitive(ranked, shipment.routings)
}

proof fn rankings_agree_up_to(count: Size, xs: [Quote], ys: [Quote], routings: [Routing]) {
  require is_in_order(xs, routings), is_in_order(ys, routings), are_among(xs, ys), are_among(ys, xs)
  require count <= xs.size
  claim count <= ys.size and every i in 0..count { are_same_entry(xs[i], ys[i]) }

  if count > 0 { rankings_agree_up_to(count - 1, xs, ys, routings) }
}
