// What the agent asks for: the cargo, and the routings to compare.
import json { Json }
import time { Date }
import ./cargo { Pieces }
import ./exchange { Currency }
import ./incoterms { Cost }
import ./names { Name, are_distinct }
import ./tariffs { Lane }

// A leg's part in the journey, which is what an Incoterm goes by.
pub table Stage | cost: Cost {
  pre_carriage  | :pre_carriage
  main_carriage | :main_carriage
  on_carriage   | :on_carriage
}

claim every stage: Stage { stage.cost.name == stage.name }

pub data Leg { lane: Lane, departs: Date, stage: Stage }

pub type Legs = List<Leg>
  where it.size > 0, "must have at least one leg",
    every i in 1..it.size { it[i - 1].lane.to == it[i].lane.from },
    "must each start where the one before ends",
    every i in 1..it.size { it[i - 1].departs <= it[i].departs },
    "can't depart before the leg before",
    every i in 1..it.size { Int(it[i - 1].stage) <= Int(it[i].stage) },
    "must go from pre_carriage to main_carriage to on_carriage",
    it.any(leg => leg.stage == :main_carriage), "must have a main_carriage leg"

pub data Routing { name: Name, legs: Legs }

pub fn Routing.origin(self) -> Str { @legs[0].lane.from }
pub fn Routing.destination(self) -> Str { @legs[@legs.size - 1].lane.to }

// The day that the goods are imported, which duty and import tax go by.
pub fn Routing.import_day(self) -> Date {
  claim any at, leg in @legs {
    leg.departs == result
      and (leg.stage == :on_carriage or at == @legs.size - 1)
      and every i in 0..at { @legs[i].stage != :on_carriage }
  }

  @legs[@legs.find_where(leg => leg.stage == :on_carriage) else (@legs.size - 1)].departs
}

// Whether a cost can arise on the leg at `at`. The main carriage has one origin and one
// destination, and the cargo is delivered once. A term's insurance is that of the main carriage.
spec fn Routing.is_place_for(self, at: Size, cost: Cost) -> Bool {
  stage = @legs.get(at)?.stage else return false
  is_main = stage == :main_carriage
  is_first_main = is_main and every i in 0..at { @legs[i].stage == :pre_carriage }
  is_last_main = is_main and every i in at + 1..@legs.size { @legs[i].stage == :on_carriage }
  match cost {
    :pre_carriage => stage == :pre_carriage or is_first_main
    :origin_terminal | :loading => is_first_main
    :destination_terminal => is_last_main
    :on_carriage => is_last_main or stage == :on_carriage
    :unloading => at == @legs.size - 1
    :insurance => is_main
    else => true
  }
}

// The cost that a charge on the leg at `at` comes under, if its tariff says that it `covers` one.
// A tariff can't know where its lane falls in a routing. The handling at a port where the cargo
// changes ships is part of the main carriage, though each tariff calls that port an end.
pub fn Routing.cost_of(self, at: Size, covers: Cost?) -> Cost {
  require at < @legs.size

  claim result == match covers {
    some(named) if @is_place_for(at, named) => named
    some(:unloading) if @is_place_for(at, :destination_terminal) => :destination_terminal
    else => @legs[at].stage.cost
  }

  // Nobody pays for handling at a port or a door that isn't theirs.
  claim if result is :origin_terminal | :loading {
    @legs[at].stage == :main_carriage and every i in 0..at { @legs[i].stage != :main_carriage }
  }

  claim if result is :destination_terminal {
    @legs[at].stage == :main_carriage
      and every i in at + 1..@legs.size { @legs[i].stage != :main_carriage }
  }

  claim if result is :unloading { at == @legs.size - 1 }
  claim result == @legs[at].stage.cost
    or covers == result
    or (covers == :unloading and result == :destination_terminal)

  stage = @legs[at].stage
  cost = covers else return stage.cost

  // The stages are in order, so a leg's neighbors show whether it's at an end of the main carriage.
  is_main = stage == :main_carriage
  is_last = at == @legs.size - 1
  is_first_main = is_main and (at == 0 or @legs[at - 1].stage == :pre_carriage)
  is_last_main = is_main and (is_last or @legs[at + 1].stage == :on_carriage)
  match cost {
    :export_clearance | :main_carriage | :import_clearance => cost
    :pre_carriage | :origin_terminal | :loading => if is_first_main { cost } else { stage.cost }
    :insurance => if is_main { cost } else { stage.cost }
    :destination_terminal | :on_carriage => if is_last_main { cost } else { stage.cost }
    :unloading if is_last => cost
    // Unloading short of the place of delivery is handling at a terminal.
    :unloading => if is_last_main { :destination_terminal } else { stage.cost }
  }
}

// No column of the Incoterm table is ignored, whatever stages a routing has or lacks.
pub proof fn every_cost_has_a_place(routing: Routing, cost: Cost) {
  claim any at in 0..routing.legs.size { routing.cost_of(at, cost) == cost }

  // The origin's costs have a place on the first main-carriage leg, and the destination's on the
  // last.
  prove routing.legs.find_where(leg => leg.stage == :main_carriage) is some(first)
    and routing.cost_of(first, :origin_terminal) == :origin_terminal
  prove routing.legs.find_last_where(leg => leg.stage == :main_carriage) is some(last)
    and routing.cost_of(last, :destination_terminal) == :destination_terminal
}

// Adding trucks at either end changes no charge of the main carriage, except that the last port is
// no longer the place of delivery. `added` is how many come first.
pub proof fn trucks_leave_port_costs_at_the_port(
  short: Routing,
  long: Routing,
  added: Size,
  at: Size,
  covers: Cost?,
) {
  require added + short.legs.size <= long.legs.size
  require every i, leg in long.legs {
    if added <= i < added + short.legs.size {
      leg == short.legs[i - added]
    } else {
      leg.stage != :main_carriage
    }
  }

  require at < short.legs.size and short.legs[at].stage == :main_carriage
  claim match short.cost_of(at, covers) {
    :unloading => long.cost_of(added + at, covers) is :unloading | :destination_terminal
    cost => long.cost_of(added + at, covers) == cost
  }
}

// A routing that stopped short of the others would win the ranking unfairly.
fn have_same_ends(routings: [Routing]) -> Bool {
  routings.all(routing => {
    routing.origin() == routings[0].origin() and routing.destination() == routings[0].destination()
  })
}

pub type Routings = List<Routing>
  where it.size > 0, "must have at least one routing",
    are_distinct(it.map(routing => routing.name)), "must have different names",
    have_same_ends(it), "must all start at one place, and all end at one place"

pub data Shipment { incoterm: Name, currency: Currency, pieces: Pieces, routings: Routings }

pub Leg is Json
pub Routing is Json
pub Shipment is Json
