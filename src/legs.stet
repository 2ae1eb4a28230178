// Prices one leg, by the rates that are in force on the day that it departs.
import ./amounts { Kg, PositiveKg, Price, add }
import ./breaks { Freight }
import ./cargo { Cargo }
import ./names { Name }
import ./periods { Gap }
import ./shipments { Leg }
import ./surcharges { Base, Levy, NoSurchargeRate }
import ./tariffs { Tariff, find_tariff }

// All the rates that the agent has.
pub data Market { tariffs: List<Tariff> }

pub data PricedLeg {
  leg: Leg,
  tariff: Tariff,
  volumetric: Kg,
  chargeable: PositiveKg,
  freight: Freight,
  levies: List<Levy>,  // one for each of the tariff's surcharges
  total: Price,
}

// Why a leg has no price.
pub type NoRate = tariff(Gap) | weight(chargeable: PositiveKg) | surcharge(Name, Gap)

pub spec fn PricedLeg.is_right(self, cargo: Cargo, market: Market) -> Bool {
  base = Base { actual: cargo.weight, chargeable: @chargeable, freight: @freight.amount }
  market.tariffs.has(@tariff)
    and @tariff.applies(@leg.lane, @leg.departs)
    and cargo.is_chargeable(@chargeable.units, @tariff.volumetric, @tariff.round_up_to_kg)
    and @tariff.freight.is_best(@freight, @chargeable)
    and @levies.size == @tariff.surcharges.size
    and (every i, surcharge in @tariff.surcharges {
      surcharge.is_known(@leg.departs) and surcharge.is_due(@levies[i], @leg.departs, base)
    })
    and @total.units == @freight.amount.units + @levies.sum(levy => levy.amount().units)
}

pub fn price_leg(leg: Leg, cargo: Cargo, market: Market) -> PricedLeg {
  claim if succeeds { result.leg == leg and result.is_right(cargo, market) }

  tariff = find_tariff(market.tariffs, leg.lane, leg.departs) catch gap { fail NoRate.tariff(gap) }
  volumetric = cargo.volumetric_weight(tariff.volumetric)
  chargeable = cargo.chargeable_weight(tariff.volumetric, tariff.round_up_to_kg)
  freight = tariff.freight.freight(chargeable) else fail NoRate.weight(chargeable)

  // A heavier break doesn't raise the weight here, or it could make the whole leg dearer.
  base = Base { actual: cargo.weight, chargeable, freight: freight.amount }
  var levies = List<Levy>(), total = freight.amount
  for surcharge in tariff.surcharges {
    levy = surcharge.levy(leg.departs, base) catch NoSurchargeRate(e) {
      fail NoRate.surcharge(surcharge.name, e.gap)
    }

    total = add(total, levy.amount())
    levies.push(levy)
  }

  PricedLeg { leg, tariff, volumetric, chargeable, freight, levies, total }
}
