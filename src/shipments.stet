// What the agent asks for: the cargo, and the routings to compare.
import json { Json }
import time { Date }
import ./cargo { Pieces }
import ./exchange { Currency }
import ./names { Name, are_distinct }
import ./tariffs { Lane }

pub data Leg { lane: Lane, departs: Date }

pub type Legs = List<Leg>
  where it.size > 0, "must have at least one leg",
    every i in 1..it.size { it[i - 1].lane.to == it[i].lane.from },
    "must each start where the one before ends",
    every i in 1..it.size { it[i - 1].departs <= it[i].departs },
    "can't depart before the leg before"

pub data Routing { name: Name, legs: Legs }

pub fn Routing.origin(self) -> Str { @legs[0].lane.from }
pub fn Routing.destination(self) -> Str { @legs[@legs.size - 1].lane.to }

// A routing that stopped short of the others would win the ranking unfairly.
fn have_same_ends(routings: [Routing]) -> Bool {
  routings.all(routing => {
    routing.origin() == routings[0].origin() and routing.destination() == routings[0].destination()
  })
}

pub type Routings = List<Routing>
  where it.size > 0, "must have at least one routing",
    are_distinct(it.map(routing => routing.name)), "must have different names",
    have_same_ends(it), "must all start at one place, and all end at one place"

pub data Shipment { currency: Currency, pieces: Pieces, routings: Routings }

pub Leg is Json
pub Routing is Json
pub Shipment is Json
