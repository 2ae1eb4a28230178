// Which cost a line comes under, and so who pays it.
import server/scenarios
import /src/writers { Lane, Tariff, covers, goods, item, leg, routing, surcharge, tariff, undated }
import ./runner { Case, adler, blue, cover, jade, red, table_of, unloading }

const readme: Str = embed "../../README.md"

const jade_trucking = Lane { ..jade, carrier: "Jade Trucking" }

fn door_to_door(by_sea: [Text] = [leg(blue, "2027-01-15")]) -> Text {
  to_port = leg(jade_trucking, "2027-01-12", "pre_carriage")
  routing("Sea", [to_port] + by_sea + [leg(adler, "2027-02-22", "on_carriage")])
}

// Door to door, with insurance billed on each leg.
fn insured(term: Str) -> Case {
  legs = [
    leg(jade, "2027-01-12", "pre_carriage"),
    leg(blue, "2027-01-15"),
    leg(adler, "2027-02-22", "on_carriage"),
  ]

  tariffs: List<Tariff> = [
    tariff(jade, "1", [cover(10)]),
    tariff(blue, "2", [cover(25)]),
    tariff(adler, "1.5", [cover(40)]),
  ]

  Case { term, routings: [routing("Sea", legs)], tariffs }
}

// By ship and then by truck, with unloading billed on both.
fn discharged(term: Str) -> Case {
  legs = [leg(blue, "2027-01-15"), leg(adler, "2027-02-22", "on_carriage")]
  tariffs: List<Tariff> = [
    tariff(blue, "2", [unloading("Discharge", 70)]),
    tariff(adler, "1.5", [unloading("Tail lift", 20)]),
  ]

  Case { term, routings: [routing("Sea", legs)], tariffs }
}

fn pickup_and_delivery(pickup: Int, delivery: Int) -> List<Text> {
  [
    surcharge("Pickup", [undated("{pickup}")], [covers("pre_carriage")]),
    surcharge("Delivery", [undated("{delivery}")], [covers("on_carriage")]),
  ]
}

fn port_handling(origin: Int, loading: Int, destination: Int) -> List<Text> {
  [
    surcharge("Handling", [undated("{origin}")], [covers("origin_terminal")]),
    surcharge("Crane", [undated("{loading}")], [covers("loading")]),
    surcharge("Unstuffing", [undated("{destination}")], [covers("destination_terminal")]),
  ]
}

test "a CIF seller doesn't insure the buyer's truck" with scenarios {
  insured("CIF").expect_report("""
    Suzhou to Munich: 100 kg, 0.125 m³, CIF, in USD

    Rank  Routing   Total  Seller   Buyer
       1  Sea      525.00  335.00  190.00

    1. Sea
      Leg 1: Suzhou to Shanghai by road, Jade, departs 2027-01-12
        Tariff of 2027-01-01 to 2027-12-31, in USD
        Volumetric 20.834 kg, chargeable 100 kg
        Freight  100 kg at 1/kg      100.00  seller (pre carriage)
        Cover    per shipment         10.00  seller (pre carriage)
      Leg 2: Shanghai to Hamburg by sea, Blue Line, departs 2027-01-15
        Tariff of 2027-01-01 to 2027-12-31, in USD
        Volumetric 20.834 kg, chargeable 100 kg
        Freight  100 kg at 2/kg      200.00  seller (main carriage)
        Cover    per shipment         25.00  seller (insurance)
      Leg 3: Hamburg to Munich by road, Adler, departs 2027-02-22
        Tariff of 2027-01-01 to 2027-12-31, in USD
        Volumetric 20.834 kg, chargeable 100 kg
        Freight  100 kg at 1.5/kg    150.00  buyer (on carriage)
        Cover    per shipment         40.00  buyer (on carriage)
      Total 525.00 USD: the seller pays 335.00, and the buyer 190.00

    """)
}

test "an FOB buyer doesn't insure the seller's truck" with scenarios {
  insured("FOB").expect_report("""
    Suzhou to Munich: 100 kg, 0.125 m³, FOB, in USD

    Rank  Routing   Total  Seller   Buyer
       1  Sea      525.00  110.00  415.00

    1. Sea
      Leg 1: Suzhou to Shanghai by road, Jade, departs 2027-01-12
        Tariff of 2027-01-01 to 2027-12-31, in USD
        Volumetric 20.834 kg, chargeable 100 kg
        Freight  100 kg at 1/kg      100.00  seller (pre carriage)
        Cover    per shipment         10.00  seller (pre carriage)
      Leg 2: Shanghai to Hamburg by sea, Blue Line, departs 2027-01-15
        Tariff of 2027-01-01 to 2027-12-31, in USD
        Volumetric 20.834 kg, chargeable 100 kg
        Freight  100 kg at 2/kg      200.00  buyer (main carriage)
        Cover    per shipment         25.00  buyer (insurance)
      Leg 3: Hamburg to Munich by road, Adler, departs 2027-02-22
        Tariff of 2027-01-01 to 2027-12-31, in USD
        Volumetric 20.834 kg, chargeable 100 kg
        Freight  100 kg at 1.5/kg    150.00  buyer (on carriage)
        Cover    per shipment         40.00  buyer (on carriage)
      Total 525.00 USD: the seller pays 110.00, and the buyer 415.00

    """)
}

test "a CFR buyer pays for the ship's discharge, though a truck follows" with scenarios {
  discharged("CFR").expect_report("""
    Shanghai to Munich: 100 kg, 0.125 m³, CFR, in USD

    Rank  Routing   Total  Seller   Buyer
       1  Sea      440.00  200.00  240.00

    1. Sea
      Leg 1: Shanghai to Hamburg by sea, Blue Line, departs 2027-01-15
        Tariff of 2027-01-01 to 2027-12-31, in USD
        Volumetric 20.834 kg, chargeable 100 kg
        Freight    100 kg at 2/kg      200.00  seller (main carriage)
        Discharge  per shipment         70.00  buyer (destination terminal)
      Leg 2: Hamburg to Munich by road, Adler, departs 2027-02-22
        Tariff of 2027-01-01 to 2027-12-31, in USD
        Volumetric 20.834 kg, chargeable 100 kg
        Freight    100 kg at 1.5/kg    150.00  buyer (on carriage)
        Tail lift  per shipment         20.00  buyer (unloading)
      Total 440.00 USD: the seller pays 200.00, and the buyer 240.00

    """)
}

test "a DAP seller pays for the discharge, and the buyer for unloading the truck" with scenarios {
  discharged("DAP").expect_report("""
    Shanghai to Munich: 100 kg, 0.125 m³, DAP, in USD

    Rank  Routing   Total  Seller  Buyer
       1  Sea      440.00  420.00  20.00

    1. Sea
      Leg 1: Shanghai to Hamburg by sea, Blue Line, departs 2027-01-15
        Tariff of 2027-01-01 to 2027-12-31, in USD
        Volumetric 20.834 kg, chargeable 100 kg
        Freight    100 kg at 2/kg      200.00  seller (main carriage)
        Discharge  per shipment         70.00  seller (destination terminal)
      Leg 2: Hamburg to Munich by road, Adler, departs 2027-02-22
        Tariff of 2027-01-01 to 2027-12-31, in USD
        Volumetric 20.834 kg, chargeable 100 kg
        Freight    100 kg at 1.5/kg    150.00  seller (on carriage)
        Tail lift  per shipment         20.00  buyer (unloading)
      Total 440.00 USD: the seller pays 420.00, and the buyer 20.00

    """)
}

test "discharge at a transshipment port is part of the main carriage" with scenarios {
  (first, second) = (Lane { ..blue, to: "Singapore" }, Lane { ..red, from: "Singapore" })
  relay = routing("Relay", [leg(first, "2027-01-15"), leg(second, "2027-01-25")])
  tariffs: List<Tariff> = [
    tariff(first, "1", [unloading("Discharge", 35), cover(5)]),
    tariff(second, "2", [unloading("Discharge", 70), cover(15)]),
  ]

  case = Case { term: "CFR", routings: [relay], tariffs }
  case.expect_report("""
    Shanghai to Hamburg: 100 kg, 0.125 m³, CFR, in USD

    Rank  Routing   Total  Seller  Buyer
       1  Relay    425.00  335.00  90.00

    1. Relay
      Leg 1: Shanghai to Singapore by sea, Blue Line, departs 2027-01-15
        Tariff of 2027-01-01 to 2027-12-31, in USD
        Volumetric 20.834 kg, chargeable 100 kg
        Freight    100 kg at 1/kg    100.00  seller (main carriage)
        Discharge  per shipment       35.00  seller (main carriage)
        Cover      per shipment        5.00  buyer (insurance)
      Leg 2: Singapore to Hamburg by sea, Red Line, departs 2027-01-25
        Tariff of 2027-01-01 to 2027-12-31, in USD
        Volumetric 20.834 kg, chargeable 100 kg
        Freight    100 kg at 2/kg    200.00  seller (main carriage)
        Discharge  per shipment       70.00  buyer (unloading)
        Cover      per shipment       15.00  buyer (insurance)
      Total 425.00 USD: the seller pays 335.00, and the buyer 90.00

    """)
}

test "handling is a terminal's cost only at the ends of the main carriage, and customs on any leg"
    with scenarios {
  (feeder, onward) = (Lane { ..blue, to: "Singapore" }, Lane { ..red, from: "Singapore" })
  (to_kassel, from_kassel) = (Lane { ..adler, to: "Kassel" }, Lane { ..adler, from: "Kassel" })
  legs = [
    leg(jade, "2027-01-12", "pre_carriage"),
    leg(feeder, "2027-01-15"),
    leg(onward, "2027-01-25"),
    leg(to_kassel, "2027-02-22", "on_carriage"),
    leg(from_kassel, "2027-02-23", "on_carriage"),
  ]

  port_fee = surcharge("Port fee", [undated("30")], [covers("destination_terminal")])
  customs = surcharge("Import customs", [undated("55")], [covers("import_clearance")])
  case = Case {
    term: "FOB",
    routings: [routing("Relay", legs)],
    tariffs: [
      tariff(jade, "1", [surcharge("Depot", [undated("5")], [covers("origin_terminal")])]),
      tariff(feeder, "1", port_handling(10, 11, 12)),
      tariff(onward, "2", port_handling(20, 21, 22)),
      tariff(to_kassel, "1", [port_fee, customs]),
      tariff(from_kassel, "1", [customs]),
    ],
  }

  case.expect_report("""
    Suzhou to Munich: 100 kg, 0.125 m³, FOB, in USD

    Rank  Routing   Total  Seller   Buyer
       1  Relay    841.00  126.00  715.00

    1. Relay
      Leg 1: Suzhou to Shanghai by road, Jade, departs 2027-01-12
        Tariff of 2027-01-01 to 2027-12-31, in USD
        Volumetric 20.834 kg, chargeable 100 kg
        Freight         100 kg at 1/kg    100.00  seller (pre carriage)
        Depot           per shipment        5.00  seller (pre carriage)
      Leg 2: Shanghai to Singapore by sea, Blue Line, departs 2027-01-15
        Tariff of 2027-01-01 to 2027-12-31, in USD
        Volumetric 20.834 kg, chargeable 100 kg
        Freight         100 kg at 1/kg    100.00  buyer (main carriage)
        Handling        per shipment       10.00  seller (origin terminal)
        Crane           per shipment       11.00  seller (loading)
        Unstuffing      per shipment       12.00  buyer (main carriage)
      Leg 3: Singapore to Hamburg by sea, Red Line, departs 2027-01-25
        Tariff of 2027-01-01 to 2027-12-31, in USD
        Volumetric 20.834 kg, chargeable 100 kg
        Freight         100 kg at 2/kg    200.00  buyer (main carriage)
        Handling        per shipment       20.00  buyer (main carriage)
        Crane           per shipment       21.00  buyer (main carriage)
        Unstuffing      per shipment       22.00  buyer (destination terminal)
      Leg 4: Hamburg to Kassel by road, Adler, departs 2027-02-22
        Tariff of 2027-01-01 to 2027-12-31, in USD
        Volumetric 20.834 kg, chargeable 100 kg
        Freight         100 kg at 1/kg    100.00  buyer (on carriage)
        Port fee        per shipment       30.00  buyer (on carriage)
        Import customs  per shipment       55.00  buyer (import clearance)
      Leg 5: Kassel to Munich by road, Adler, departs 2027-02-23
        Tariff of 2027-01-01 to 2027-12-31, in USD
        Volumetric 20.834 kg, chargeable 100 kg
        Freight         100 kg at 1/kg    100.00  buyer (on carriage)
        Import customs  per shipment       55.00  buyer (import clearance)
      Total 841.00 USD: the seller pays 126.00, and the buyer 715.00

    """)
}

test "neither party pays for a pickup or a delivery on the other's truck" with scenarios {
  case = Case {
    term: "FOB",
    routings: [door_to_door()],
    tariffs: [
      tariff(jade_trucking, "1", pickup_and_delivery(10, 20)),
      tariff(blue, "2"),
      tariff(adler, "1.5", pickup_and_delivery(100, 40)),
    ],
  }

  case.expect_report("""
    Suzhou to Munich: 100 kg, 0.125 m³, FOB, in USD

    Rank  Routing   Total  Seller   Buyer
       1  Sea      620.00  130.00  490.00

    1. Sea
      Leg 1: Suzhou to Shanghai by road, Jade Trucking, departs 2027-01-12
        Tariff of 2027-01-01 to 2027-12-31, in USD
        Volumetric 20.834 kg, chargeable 100 kg
        Freight   100 kg at 1/kg      100.00  seller (pre carriage)
        Pickup    per shipment         10.00  seller (pre carriage)
        Delivery  per shipment         20.00  seller (pre carriage)
      Leg 2: Shanghai to Hamburg by sea, Blue Line, departs 2027-01-15
        Tariff of 2027-01-01 to 2027-12-31, in USD
        Volumetric 20.834 kg, chargeable 100 kg
        Freight   100 kg at 2/kg      200.00  buyer (main carriage)
      Leg 3: Hamburg to Munich by road, Adler, departs 2027-02-22
        Tariff of 2027-01-01 to 2027-12-31, in USD
        Volumetric 20.834 kg, chargeable 100 kg
        Freight   100 kg at 1.5/kg    150.00  buyer (on carriage)
        Pickup    per shipment        100.00  buyer (on carriage)
        Delivery  per shipment         40.00  buyer (on carriage)
      Total 620.00 USD: the seller pays 130.00, and the buyer 490.00

    """)
}

test "a pickup or a delivery at a transshipment port is part of the main carriage" with scenarios {
  (feeder, onward) = (Lane { ..blue, to: "Singapore" }, Lane { ..blue, from: "Singapore" })
  case = Case {
    term: "CFR",
    routings: [door_to_door([leg(feeder, "2027-01-15"), leg(onward, "2027-01-25")])],
    tariffs: [
      tariff(jade_trucking, "1"),
      tariff(feeder, "1", pickup_and_delivery(10, 20)),
      tariff(onward, "2", pickup_and_delivery(30, 40)),
      tariff(adler, "1.5"),
    ],
  }

  case.expect_report("""
    Suzhou to Munich: 100 kg, 0.125 m³, CFR, in USD

    Rank  Routing   Total  Seller   Buyer
       1  Sea      650.00  460.00  190.00

    1. Sea
      Leg 1: Suzhou to Shanghai by road, Jade Trucking, departs 2027-01-12
        Tariff of 2027-01-01 to 2027-12-31, in USD
        Volumetric 20.834 kg, chargeable 100 kg
        Freight   100 kg at 1/kg      100.00  seller (pre carriage)
      Leg 2: Shanghai to Singapore by sea, Blue Line, departs 2027-01-15
        Tariff of 2027-01-01 to 2027-12-31, in USD
        Volumetric 20.834 kg, chargeable 100 kg
        Freight   100 kg at 1/kg      100.00  seller (main carriage)
        Pickup    per shipment         10.00  seller (pre carriage)
        Delivery  per shipment         20.00  seller (main carriage)
      Leg 3: Singapore to Hamburg by sea, Blue Line, departs 2027-01-25
        Tariff of 2027-01-01 to 2027-12-31, in USD
        Volumetric 20.834 kg, chargeable 100 kg
        Freight   100 kg at 2/kg      200.00  seller (main carriage)
        Pickup    per shipment         30.00  seller (main carriage)
        Delivery  per shipment         40.00  buyer (on carriage)
      Leg 4: Hamburg to Munich by road, Adler, departs 2027-02-22
        Tariff of 2027-01-01 to 2027-12-31, in USD
        Volumetric 20.834 kg, chargeable 100 kg
        Freight   100 kg at 1.5/kg    150.00  buyer (on carriage)
      Total 650.00 USD: the seller pays 460.00, and the buyer 190.00

    """)
}

test "README.md's row for an inland named place keeps the truck out of the duty" with scenarios {
  customs = surcharge("Import customs", [undated("55")], [covers("import_clearance")])
  rows = readme.lines().map(line => "{line.trim()}").filter(line => line.starts_with("CPT Munich,"))
  case = Case {
    term: "CPT Munich",
    routings: [door_to_door()],
    tariffs: [tariff(jade_trucking, "1"), tariff(blue, "2"), tariff(adler, "1.5", [customs])],
    landed: [goods("USD", [item("Lamps", "5000", [undated("10")])])],
    incoterms: table_of(rows),
  }

  expect rows == ["CPT Munich,seller,seller,seller,seller,seller,buyer,seller,buyer,seller,buyer"]
  case.expect_report("""
    Suzhou to Munich: 100 kg, 0.125 m³, CPT Munich, in USD

    Rank  Routing     Total  Seller   Buyer
       1  Sea      1,035.00  450.00  585.00

    1. Sea
      Leg 1: Suzhou to Shanghai by road, Jade Trucking, departs 2027-01-12
        Tariff of 2027-01-01 to 2027-12-31, in USD
        Volumetric 20.834 kg, chargeable 100 kg
        Freight         100 kg at 1/kg      100.00  seller (pre carriage)
      Leg 2: Shanghai to Hamburg by sea, Blue Line, departs 2027-01-15
        Tariff of 2027-01-01 to 2027-12-31, in USD
        Volumetric 20.834 kg, chargeable 100 kg
        Freight         100 kg at 2/kg      200.00  seller (main carriage)
      Leg 3: Hamburg to Munich by road, Adler, departs 2027-02-22
        Tariff of 2027-01-01 to 2027-12-31, in USD
        Volumetric 20.834 kg, chargeable 100 kg
        Freight         100 kg at 1.5/kg    150.00  seller (on carriage)
        Import customs  per shipment         55.00  buyer (import clearance)
      Landed costs, imported on 2027-02-22
        Goods 5,000.00, carriage to the border 300.00
        Duty on Lamps   10% of 5,300.00     530.00  buyer (import clearance)
      Total 1,035.00 USD: the seller pays 450.00, and the buyer 585.00

    """)
}
