// Prices one leg, by the rates that are in force on the day that it departs.
import ./amounts { Kg, PositiveKg }
import ./breaks { Freight }
import ./cargo { Cargo }
import ./periods { Gap }
import ./shipments { Leg }
import ./tariffs { Tariff, find_tariff }

// All the rates that the agent has.
pub data Market { tariffs: List<Tariff> }

pub data PricedLeg {
  leg: Leg,
  tariff: Tariff,
  volumetric: Kg,
  chargeable: PositiveKg,
  freight: Freight,
}

// Why a leg has no price.
pub type NoRate = tariff(Gap) | weight(chargeable: PositiveKg)

pub spec fn PricedLeg.is_right(self, cargo: Cargo, market: Market) -> Bool {
  market.tariffs.has(@tariff)
    and @tariff.applies(@leg.lane, @leg.departs)
    and cargo.is_chargeable(@chargeable.units, @tariff.volumetric, @tariff.round_up_to_kg)
    and @tariff.freight.is_best(@freight, @chargeable)
}

pub fn price_leg(leg: Leg, cargo: Cargo, market: Market) -> PricedLeg {
  claim if succeeds { result.leg == leg and result.is_right(cargo, market) }

  tariff = find_tariff(market.tariffs, leg.lane, leg.departs) catch gap { fail NoRate.tariff(gap) }
  volumetric = cargo.volumetric_weight(tariff.volumetric)
  chargeable = cargo.chargeable_weight(tariff.volumetric, tariff.round_up_to_kg)
  freight = tariff.freight.freight(chargeable) else fail NoRate.weight(chargeable)
  PricedLeg { leg, tariff, volumetric, chargeable, freight }
}
