import ./amounts { Money, Rate, TooLarge }
import ./breaks { Break }
import ./incoterms { Cost }
import ./landed_file { Goods, Item }
import ./periods { DatedRate }
import ./samples { crate, days, flat_tariff, flight, incoterm, jan, truck }
import ./shipments { Routings }
import ./surcharges { Surcharge }
import ./tariffs { Lane, Tariff }

fn fly_and_drive(name: Str, fly: Int, drive: Int) -> Routing {
  legs: List<Leg> = [
    Leg { lane: flight, departs: jan(fly), stage: :main_carriage },
    Leg { lane: truck, departs: jan(drive), stage: :on_carriage },
  ]
  Routing { name, legs }
}

// Both carriers' rates change on the 11th, and end on the 20th.
fn january() -> List<Tariff> {
  [
    flat_tariff(flight, days(1, 10), 4),
    flat_tariff(flight, days(11, 20), 3),
    Tariff { ..flat_tariff(truck, days(1, 10), 1), volumetric: :kg_per_m3(10) },
    Tariff { ..flat_tariff(truck, days(11, 20), 2), volumetric: :kg_per_m3(10) },
  ]
}

fn compare_crate(
  routings: Routings,
  tariffs: [Tariff] = january(),
  landed_file: LandedFile? = none,
) -> Comparison {
  shipment = Shipment { incoterm: "CPT", currency: "USD", pieces: [crate], routings }
  compare(shipment, incoterm("CPT"), Market { tariffs }, landed_file)
}

fn Comparison.totals(self) -> Text {
  @ranked.map(quoted => "{quoted.routing.name} {quoted.shares.total}").join(", ")
}

fn freight_rate(leg: PricedLeg) -> Rate {
  :by_weight(freight, _, _) = leg.lines[0].working else panic("the freight comes first")
  freight.rate
}

test "each leg goes by its own factor, and by its own day" {
  [quoted] = compare_crate([fly_and_drive("a", 10, 11)]).ranked else panic("it has a price")
  expect quoted.legs.map(leg => "{leg.chargeable} kg at {freight_rate(leg)}")
    == ["100.000 kg at 4.0000", "50.000 kg at 2.0000"]
}

test "the cheapest comes first, and ties keep their order" {
  comparison = compare_crate([
    fly_and_drive("z", 10, 11),
    fly_and_drive("y", 11, 12),
    fly_and_drive("x", 1, 2),
    fly_and_drive("w", 12, 12),
  ])

  expect comparison.totals() == "y 400.00, w 400.00, x 450.00, z 500.00"
}

test "a routing with an expired leg isn't ranked, though its other legs are cheap" {
  comparison = compare_crate([
    fly_and_drive("late", 20, 21),
    fly_and_drive("early", 1, 2),
    fly_and_drive("later", 21, 22),
  ])

  expired = NoRate.tariff(:expired(jan(20)))
  expect comparison.totals() == "early 450.00"
  expect comparison.unquotable.map(refused => refused.obstacles) == [
    [Obstacle { at: 1, reason: expired }],
    [Obstacle { at: 0, reason: expired }, Obstacle { at: 1, reason: expired }],
  ]
}

test "a weight that no break covers is a missing rate" {
  var tariffs = january()
  tariffs[0].freight.breaks = [Break { from_kg: 300, rate: 1 }]
  comparison = compare_crate([fly_and_drive("a", 1, 2)], tariffs)
  expect comparison.ranked.is_empty()
  expect comparison.unquotable[0].obstacles == [Obstacle { at: 0, reason: :weight(100) }]
}

test "each leg that lacks a rate has its own reason, and the others have none" {
  var tariffs = january()
  tariffs[0].freight.breaks = []
  tariffs[3].currency = "EUR"
  circuit = Lane { ..flight, from: flight.to }
  tariffs.push(flat_tariff(circuit, days(1, 5), 1))
  legs: List<Leg> = [
    Leg { lane: flight, departs: jan(1), stage: :main_carriage },
    Leg { lane: circuit, departs: jan(5), stage: :main_carriage },
    Leg { lane: circuit, departs: jan(6), stage: :main_carriage },
    Leg { lane: truck, departs: jan(11), stage: :on_carriage },
  ]

  expect compare_crate([Routing { name: "a", legs }], tariffs).unquotable[0].obstacles == [
    Obstacle { at: 0, reason: :weight(100) },
    Obstacle { at: 2, reason: :tariff(:expired(jan(5))) },
    Obstacle { at: 3, reason: :exchange("EUR", "USD", :missing) },
  ]
}

test "a heavier break is billed as written, and doesn't raise a per-kilo surcharge" {
  var tariffs = january()
  tariffs[0].round_up_to_kg = 100
  tariffs[0].freight.allow_heavier_break = true
  tariffs[0].freight.breaks = [Break { from_kg: 0, rate: 4 }, Break { from_kg: 101, rate: 3 }]
  rates: List<DatedRate> = [DatedRate { rate: 1 }]
  tariffs[0].surcharges = [
    Surcharge { name: "Fuel", basis: :per_chargeable_kg, covers: none, rates },
  ]
  flown = compare_crate([fly_and_drive("a", 1, 2)], tariffs).ranked[0].legs[0]
  expect flown.lines.map(line => "{line.amount}") == ["303.00", "100.00"]
}

// What the seller and the buyer pay for one flight, whose freight is 400, with a fee of 30.
fn port_to_port(term: Str, covers: Cost) -> Text {
  fee = Surcharge { name: "Fee", basis: :per_shipment, covers, rates: [DatedRate { rate: 30 }] }
  tariff = Tariff { ..flat_tariff(flight, days(1, 10), 4), surcharges: [fee] }
  legs: List<Leg> = [Leg { lane: flight, departs: jan(1), stage: :main_carriage }]
  routings: Routings = [Routing { name: "a", legs }]
  shipment = Shipment { incoterm: term, currency: "USD", pieces: [crate], routings }
  shares = compare(shipment, incoterm(term), Market { tariffs: [tariff] }, none).ranked[0].shares
  "{shares.seller} and {shares.buyer}"
}

test port_to_port {
  "CFR", :destination_terminal => "400.00 and 30.00"
  "DAP", :destination_terminal => "430.00 and 0.00"
  "DAP", :unloading            => "400.00 and 30.00"
  "DPU", :unloading            => "430.00 and 0.00"
  "FOB", :pre_carriage         => "30.00 and 400.00"
  "CFR", :on_carriage          => "400.00 and 30.00"
  "CFR", :insurance            => "400.00 and 30.00"
  "CIF", :insurance            => "430.00 and 0.00"
}

test "a total is exact up to the last cent that fits, and then refused" {
  most = Money.units(Int.max_value())
  var tariffs = january()
  tariffs[0].freight.minimum = most - 50
  routings: Routings = [fly_and_drive("a", 1, 2)]
  expect compare_crate(routings, tariffs).ranked[0].shares.total == most

  tariffs[0].freight.minimum = most - 49.99
  expect compare_crate(routings, tariffs) fails TooLarge {}
}

test "an amount that's too large stops the run, though its routing has no price anyway" {
  var tariffs = january()
  tariffs[1].freight.allow_heavier_break = true
  tariffs[1].freight.breaks = [
    Break { from_kg: 0, rate: 3 },
    Break { from_kg: 999_999_999, rate: 999_999_999 },
  ]
  expect compare_crate([fly_and_drive("a", 1, 2)], tariffs).totals() == "a 450.00"
  expect compare_crate(
    [fly_and_drive("a", 1, 2), fly_and_drive("b", 11, 21)],
    tariffs,
  ) fails TooLarge {}
}

// Their duty is 100% up to the 20th.
fn coats(value: Money = 1000) -> LandedFile {
  item = Item { name: "Coats", value, duty_rates: [DatedRate { rate: 100, valid: days(1, 20) }] }
  LandedFile { goods: Goods { currency: "USD", items: [item] } }
}

test "landed costs count in the total, the shares and the ranking" {
  var tariffs = january()
  tariffs[3].freight.breaks[0].rate = 4
  routings: Routings = [fly_and_drive("early", 1, 2), fly_and_drive("late", 11, 12)]
  expect compare_crate(routings, tariffs).totals() == "early 450.00, late 500.00"

  comparison = compare_crate(routings, tariffs, coats())
  expect comparison.totals() == "late 1800.00, early 1850.00"
  expect comparison.ranked[0].shares.seller == 300 and comparison.ranked[0].shares.buyer == 1500
}

test "a routing that lacks a landed rate isn't ranked, and keeps its legs' reasons" {
  var landed_file = coats()
  landed_file.tax_rates = [DatedRate { rate: 0, valid: days(1, 10) }]
  routings: Routings = [
    fly_and_drive("a", 1, 11),
    fly_and_drive("b", 1, 10),
    fly_and_drive("c", 1, 21),
  ]
  comparison = compare_crate(routings, landed_file: landed_file)
  expect comparison.totals() == "b 1850.00"
  [a, c] = comparison.unquotable else panic("two lack a rate")
  expect a.obstacles.is_empty() and a.no_landed_rate == :rate(:tax, :expired(jan(10)))
  expect c.obstacles.size == 1 and c.no_landed_rate == :rate(:duty("Coats"), :expired(jan(20)))
}

test "a total with landed costs is exact up to the last cent that fits, and then refused" {
  most = Money.units(Int.max_value())
  routings: Routings = [fly_and_drive("a", 1, 2)]
  expect compare_crate(routings, landed_file: coats(most - 850)).ranked[0].shares.total == most
  expect compare_crate(routings, landed_file: coats(most - 849.99)) fails TooLarge {}
}
