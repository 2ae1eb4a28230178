import ./amounts { Rate }
import ./cargo { measure }
import ./incoterms { Cost }
import ./legs { Market, price_leg }
import ./periods { DatedRate }
import ./samples { crate, days, flat_tariff, flight, jan }
import ./shipments { Leg, Routing, Stage }
import ./surcharges { Surcharge }
import ./tariffs { Lane, Tariff }

fn fee(name: Str, rate: Rate, covers: Cost?) -> Surcharge {
  Surcharge { name, basis: :per_shipment, covers, rates: [DatedRate { rate }] }
}

// The carriage of a routing whose legs each have a freight of 400, and these surcharges.
fn carriage(stages: [Stage], surcharges: [Surcharge]) -> Price {
  lane = Lane { ..flight, to: flight.from }
  market = Market { tariffs: [Tariff { ..flat_tariff(lane, days(1, 9), 4), surcharges }] }
  routing = Routing { name: "a", legs: stages.map(stage => Leg { lane, departs: jan(1), stage }) }
  cargo = measure([crate])
  carriage_to_border(
    List.filled_by(stages.size, at => price_leg(routing, at, cargo, "USD", market))
  )
}

test "it has the lines of the legs before the on-carriage, whatever they cover" {
  surcharges = [fee("Fee", 30, each(Cost.all))]
  expect carriage([:main_carriage], surcharges) == 430
  expect carriage([:pre_carriage, :main_carriage, :main_carriage], surcharges) == 1290
  expect carriage([:main_carriage, :on_carriage, :on_carriage], surcharges) == 430
}

test "it leaves out just the surcharges that aren't dutiable" {
  var surcharges = [fee("A", 1, none), fee("B", 2, none), fee("C", 4, none)]
  (at, expected): (Int, Price) = each((0, 812), (1, 810), (2, 806))
  surcharges[at].dutiable = false
  expect carriage([:pre_carriage, :main_carriage, :on_carriage], surcharges) == expected
}
