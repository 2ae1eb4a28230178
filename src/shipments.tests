import ./samples { flight, jan }
import ./writers { routing, shipment_file }

// A leg between two places, whose carrier and mode don't matter.
fn hop(from: Str, to: Str, departs: Str = "2027-01-10", stage: Str = "main_carriage") -> Text {
  writers.leg(writers.Lane { carrier: "C", mode: "sea", from, to }, departs, stage)
}

// Returns why a shipment with these routings is refused, or "accepted".
fn verdict(routings: [Text]) -> Text {
  text = shipment_file("FOB", routings)
  _ = json.decode_strict<Shipment>(text) catch e { return "{e.path}: {e.reason}" }
  "accepted"
}

test "routings may take different ways between the same places" {
  direct = routing("direct", [hop("A", "C")])
  expect verdict([direct, routing("by B", [hop("A", "B"), hop("B", "C")])]) == "accepted"
}

test "legs have to join up, in place and in time" {
  expect verdict([routing("x", [])]) == "routings[0].legs: must have at least one leg"
  expect verdict([routing("x", [hop("A", "B"), hop("C", "D")])])
    == "routings[0].legs: must each start where the one before ends"
  expect verdict([routing("x", [hop("A", "B"), hop("B", "C", "2027-01-09")])])
    == "routings[0].legs: can't depart before the leg before"
}

test "routings have to be comparable" {
  direct = routing("direct", [hop("A", "C")])
  expect verdict([]) == "routings: must have at least one routing"
  expect verdict([direct, direct]) == "routings: must have different names"
  expect verdict([direct, routing("short", [each(hop("A", "B"), hop("B", "C"))])])
    == "routings: must all start at one place, and all end at one place"
}

test "the stages have to be in order, around a main carriage" {
  expect verdict([routing("x", [hop("A", "B"), hop("B", "C", stage: "pre_carriage")])])
    == "routings[0].legs: must go from pre_carriage to main_carriage to on_carriage"
  expect verdict([routing("x", [hop("A", "B", stage: "on_carriage")])])
    == "routings[0].legs: must have a main_carriage leg"
}

test "a mistake is found after the second leg too" {
  start: List<Text> = [hop("A", "B", "2027-01-01", "pre_carriage"), hop("B", "C")]
  (last, problem) = each(
    (hop("B", "D"), "must each start where the one before ends"),
    (hop("C", "D", "2027-01-09"), "can't depart before the leg before"),
    (
      hop("C", "D", stage: "pre_carriage"),
      "must go from pre_carriage to main_carriage to on_carriage",
    ),
  )

  expect verdict([routing("x", start + [last])]) == "routings[0].legs: {problem}"
}

test "and after the second routing" {
  (first, second) = (routing("x", [hop("A", "C")]), routing("y", [hop("A", "C")]))
  expect verdict([first, second, first]) == "routings: must have different names"
  expect verdict([first, second, routing("z", [each(hop("A", "B"), hop("B", "C"))])])
    == "routings: must all start at one place, and all end at one place"
}

const transshipped: List<Stage> = [:pre_carriage, :main_carriage, :main_carriage, :on_carriage]

// The cost that such a charge would come under on each leg.
fn costs_by_leg(covers: Cost?, stages: [Stage] = transshipped) -> List<Cost> {
  lane = Lane { ..flight, to: flight.from }
  journey = Routing { name: "x", legs: stages.map(stage => Leg { lane, departs: jan(1), stage }) }
  List.filled_by(stages.size, at => journey.cost_of(at, covers))
}

test "a plain charge goes with its leg" {
  expect costs_by_leg(none) == [:pre_carriage, :main_carriage, :main_carriage, :on_carriage]
}

test "handling is a terminal's cost only at the ends of the main carriage" {
  origin = each(Cost.origin_terminal, Cost.loading)
  expect costs_by_leg(origin) == [:pre_carriage, origin, :main_carriage, :on_carriage]
  expect costs_by_leg(:destination_terminal)
    == [:pre_carriage, :main_carriage, :destination_terminal, :on_carriage]
  expect costs_by_leg(:unloading)
    == [:pre_carriage, :main_carriage, :destination_terminal, :unloading]
}

test "customs are what they say on any leg" {
  cost = each(Cost.export_clearance, Cost.import_clearance)
  expect costs_by_leg(cost) == [cost, cost, cost, cost]
}

test "insurance is the term's on each main-carriage leg, and otherwise goes with its leg" {
  expect costs_by_leg(:insurance) == [:pre_carriage, :insurance, :insurance, :on_carriage]
}

test "a charge for the main carriage is what it says on any leg" {
  cost = Cost.main_carriage
  expect costs_by_leg(cost) == [cost, cost, cost, cost]
}

test "a pickup or a delivery is what it says only at its own end of the main carriage" {
  expect costs_by_leg(:pre_carriage) == [:pre_carriage, :pre_carriage, :main_carriage, :on_carriage]
  expect costs_by_leg(:on_carriage) == [:pre_carriage, :main_carriage, :on_carriage, :on_carriage]
}

test "from port to port, the one leg has every cost" {
  cost = each(Cost.all)
  expect costs_by_leg(cost, [:main_carriage]) == [cost]
}

test "a routing that ends with its main carriage has a terminal and unloading there" {
  cost = each(Cost.destination_terminal, Cost.unloading)
  expect costs_by_leg(cost, [:pre_carriage, :main_carriage, :main_carriage])
    == [:pre_carriage, :main_carriage, cost]
}

test "the cargo is unloaded once, after the last of its trucks" {
  expect costs_by_leg(:unloading, [:main_carriage, :on_carriage, :on_carriage])
    == [:destination_terminal, :on_carriage, :unloading]
}

// The import day, in January, of a routing whose legs depart on the 1st, the 2nd and so on.
fn imported(stages: [Stage]) -> Int {
  lane = Lane { ..flight, to: flight.from }
  legs = List.filled_by(stages.size, at => Leg { lane, departs: jan(at + 1), stage: stages[at] })
  Routing { name: "a", legs }.import_day().day
}

test "the goods are imported when the first on-carriage leg departs, or else the last leg" {
  expect imported([:main_carriage]) == 1
  expect imported([:pre_carriage, :main_carriage, :main_carriage]) == 3
  expect imported([:pre_carriage, :main_carriage, :on_carriage]) == 3
  expect imported([:main_carriage, :on_carriage, :on_carriage]) == 2
}
