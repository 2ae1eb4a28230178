// Carriers' price lists, and which of them prices a leg.
import json { Json }
import time { Date }
import ./amounts { PositiveKg }
import ./breaks { Scale }
import ./cargo { Factor }
import ./exchange { Currency }
import ./names { Name }
import ./periods { Gap, Period, find_in_force }
import ./surcharges { Surcharges }

pub type Mode = air | sea | road

// One carrier's service between two places, in one direction.
pub data Lane { carrier: Name, mode: Mode, from: Name, to: Name }

pub data Tariff {
  lane: Lane,
  valid: Period,
  currency: Currency,
  volumetric: Factor,
  round_up_to_kg: PositiveKg = 0.001,
  freight: Scale,
  surcharges: Surcharges = [],
}

pub Lane is Json
pub Tariff is Json

pub spec fn Tariff.applies(self, lane: Lane, day: Date) -> Bool {
  @lane == lane and @valid.from <= day <= @valid.to
}

pub spec fn tariff_periods(tariffs: [Tariff], lane: Lane) -> [Period] {
  tariffs.filter(tariff => tariff.lane == lane).map(tariff => tariff.valid)
}

// Fails unless just one tariff is in force on that lane and day.
pub fn find_tariff(tariffs: [Tariff], lane: Lane, day: Date) -> Tariff {
  claim succeeds == (tariffs.count(tariff => tariff.applies(lane, day)) == 1)
  claim if succeeds { tariffs.has(result) and result.applies(lane, day) }
  claim if succeeds {
    every tariff in tariffs {
      if tariff.applies(lane, day) { tariff == result }
    }
  }

  claim if fails Gap(gap) { gap.is_true(tariff_periods(tariffs, lane), day) }

  versions = tariffs.filter(tariff => tariff.lane == lane)
  match find_in_force(versions.map(tariff => tariff.valid), day) {
    :at(at) => versions[at]
    :gap(gap) => fail gap
  }
}
