// The owner's worked cases, each with the whole report. All of them ship 100 kg, in USD.
import server/scenarios { CommandResult, run_command }
import ./main
import ./samples { incoterm_file }

fn object(fields: [Text]) -> Text { "\{{fields.join(", ")}}" }
fn list(name: Str, items: [Text]) -> Text { "\"{name}\": [{items.join(", ")}]" }
fn field(name: Str, value: Str) -> Text { "\"{name}\": \"{value}\"" }

fn valid(from: Str, to: Str) -> Text {
  "\"valid\": {object([field("from", from), field("to", to)])}"
}

data Lane { carrier: Text, mode: Text, from: Text, to: Text }

fn Lane.field(self) -> Text {
  ends: List<Text> = [field("from", @from), field("to", @to)]
  "\"lane\": {object([field("carrier", @carrier), field("mode", @mode)] + ends)}"
}

const blue = Lane { carrier: "Blue Line", mode: "sea", from: "Shanghai", to: "Hamburg" }
const red = Lane { ..blue, carrier: "Red Line" }
const jade = Lane { carrier: "Jade", mode: "road", from: "Suzhou", to: "Shanghai" }
const adler = Lane { carrier: "Adler", mode: "road", from: "Hamburg", to: "Munich" }

fn leg(lane: Lane, departs: Str, stage: Str = "main_carriage") -> Text {
  object([lane.field(), field("departs", departs), field("stage", stage)])
}

fn routing(name: Str, legs: [Text]) -> Text { object([field("name", name), list("legs", legs)]) }

// A surcharge for each shipment. It has one rate, and any other `fields`.
fn fee(name: Str, rate: [Text], fields: [Text] = []) -> Text {
  object(
    [field("name", name), field("basis", "per_shipment"), list("rates", [object(rate)])] + fields
  )
}

fn tariff(lane: Lane, per_kg: Str, surcharges: [Text] = []) -> Text {
  breaks = list("breaks", [object([`"from_kg": 0`, "\"rate\": {per_kg}"])])
  object([
    lane.field(),
    valid("2027-01-01", "2027-12-31"),
    `"currency": "USD", "volumetric": {"cm3_per_kg": 6000}`,
    "\"freight\": {object([`"allow_heavier_break": false`, breaks])}",
    list("surcharges", surcharges),
  ])
}

fn expect_report(term: Str, routings: [Text], tariffs: [Text], report: Str) {
  shipment = object([
    field("incoterm", term),
    field("currency", "USD"),
    `"pieces": [{"weight_kg": 100, "length_cm": 50, "width_cm": 50, "height_cm": 50}]`,
    list("routings", routings),
  ])

  tariff_file = "[{tariffs.join(", ")}]"
  files: [(Str, [u8])] = [("s", shipment), ("t", tariff_file), ("i", incoterm_file)]
  scenarios.run(main.main, autostart: false, files: files, () => {
    expect run_command("s t --incoterms i") == CommandResult { stdout: report }
  })
}

test "a lapsed surcharge that isn't marked can't win the ranking" with scenarios {
  bunker = fee("Bunker", [`"rate": 80`, valid("2027-01-01", "2027-01-31")])
  routings = [routing("Blue", [leg(blue, "2027-02-01")]), routing("Red", [leg(red, "2027-02-01")])]
  expect_report("FOB", routings, [tariff(blue, "2", [bunker]), tariff(red, "2.5")], """
    Shanghai to Hamburg: 100 kg, 0.125 m³, FOB, in USD

    Rank  Routing   Total  Seller   Buyer
       1  Red      250.00    0.00  250.00

    1. Red
      Leg 1: Shanghai to Hamburg by sea, Red Line, departs 2027-02-01
        Tariff of 2027-01-01 to 2027-12-31, in USD
        Volumetric 20.834 kg, chargeable 100 kg
        Freight  100 kg at 2.5/kg    250.00  buyer (main carriage)
      Total 250.00 USD: the seller pays 0.00, and the buyer 250.00

    Unquotable: Blue
      Leg 1: Shanghai to Hamburg by sea, Blue Line, departs 2027-02-01
        The rate for Bunker expired on 2027-01-31

    """)
}

test "only a surcharge that's marked as not required may be out of season" with scenarios {
  peak =
    fee("Peak season", [`"rate": 80`, valid("2027-01-01", "2027-01-31")], [`"required": false`])
  bunker = fee("Bunker", [`"rate": 30`, valid("2027-03-01", "2027-03-31")])
  routings = [
    routing("Early", [leg(blue, "2027-01-31")]),
    routing("Late", [leg(blue, "2027-02-01")]),
    routing("Red", [leg(red, "2027-02-01")]),
  ]

  expect_report("FOB", routings, [tariff(blue, "2", [peak]), tariff(red, "1", [bunker])], """
    Shanghai to Hamburg: 100 kg, 0.125 m³, FOB, in USD

    Rank  Routing   Total  Seller   Buyer
       1  Late     200.00    0.00  200.00
       2  Early    280.00    0.00  280.00

    1. Late
      Leg 1: Shanghai to Hamburg by sea, Blue Line, departs 2027-02-01
        Tariff of 2027-01-01 to 2027-12-31, in USD
        Volumetric 20.834 kg, chargeable 100 kg
        Freight      100 kg at 2/kg                 200.00  buyer (main carriage)
        Peak season  none: expired on 2027-01-31      0.00  buyer (main carriage)
      Total 200.00 USD: the seller pays 0.00, and the buyer 200.00

    2. Early
      Leg 1: Shanghai to Hamburg by sea, Blue Line, departs 2027-01-31
        Tariff of 2027-01-01 to 2027-12-31, in USD
        Volumetric 20.834 kg, chargeable 100 kg
        Freight      100 kg at 2/kg    200.00  buyer (main carriage)
        Peak season  per shipment       80.00  buyer (main carriage)
      Total 280.00 USD: the seller pays 0.00, and the buyer 280.00

    Unquotable: Red
      Leg 1: Shanghai to Hamburg by sea, Red Line, departs 2027-02-01
        The rate for Bunker doesn't start until 2027-03-01

    """)
}

fn cover(rate: Int) -> Text {
  fee("Cover", ["\"rate\": {rate}"], [field("covers", "insurance")])
}

// Door to door, with insurance billed on each leg.
fn expect_insured(term: Str, report: Str) {
  legs = [
    leg(jade, "2027-01-12", "pre_carriage"),
    leg(blue, "2027-01-15"),
    leg(adler, "2027-02-22", "on_carriage"),
  ]

  tariffs = [
    tariff(jade, "1", [cover(10)]),
    tariff(blue, "2", [cover(25)]),
    tariff(adler, "1.5", [cover(40)]),
  ]

  expect_report(term, [routing("Sea", legs)], tariffs, report)
}

test "a CIF seller doesn't insure the buyer's truck" with scenarios {
  expect_insured(
    "CIF",
    """
      Suzhou to Munich: 100 kg, 0.125 m³, CIF, in USD

      Rank  Routing   Total  Seller   Buyer
         1  Sea      525.00  335.00  190.00

      1. Sea
        Leg 1: Suzhou to Shanghai by road, Jade, departs 2027-01-12
          Tariff of 2027-01-01 to 2027-12-31, in USD
          Volumetric 20.834 kg, chargeable 100 kg
          Freight  100 kg at 1/kg      100.00  seller (pre carriage)
          Cover    per shipment         10.00  seller (pre carriage)
        Leg 2: Shanghai to Hamburg by sea, Blue Line, departs 2027-01-15
          Tariff of 2027-01-01 to 2027-12-31, in USD
          Volumetric 20.834 kg, chargeable 100 kg
          Freight  100 kg at 2/kg      200.00  seller (main carriage)
          Cover    per shipment         25.00  seller (insurance)
        Leg 3: Hamburg to Munich by road, Adler, departs 2027-02-22
          Tariff of 2027-01-01 to 2027-12-31, in USD
          Volumetric 20.834 kg, chargeable 100 kg
          Freight  100 kg at 1.5/kg    150.00  buyer (on carriage)
          Cover    per shipment         40.00  buyer (on carriage)
        Total 525.00 USD: the seller pays 335.00, and the buyer 190.00

      """,
  )
}

test "an FOB buyer doesn't insure the seller's truck" with scenarios {
  expect_insured(
    "FOB",
    """
      Suzhou to Munich: 100 kg, 0.125 m³, FOB, in USD

      Rank  Routing   Total  Seller   Buyer
         1  Sea      525.00  110.00  415.00

      1. Sea
        Leg 1: Suzhou to Shanghai by road, Jade, departs 2027-01-12
          Tariff of 2027-01-01 to 2027-12-31, in USD
          Volumetric 20.834 kg, chargeable 100 kg
          Freight  100 kg at 1/kg      100.00  seller (pre carriage)
          Cover    per shipment         10.00  seller (pre carriage)
        Leg 2: Shanghai to Hamburg by sea, Blue Line, departs 2027-01-15
          Tariff of 2027-01-01 to 2027-12-31, in USD
          Volumetric 20.834 kg, chargeable 100 kg
          Freight  100 kg at 2/kg      200.00  buyer (main carriage)
          Cover    per shipment         25.00  buyer (insurance)
        Leg 3: Hamburg to Munich by road, Adler, departs 2027-02-22
          Tariff of 2027-01-01 to 2027-12-31, in USD
          Volumetric 20.834 kg, chargeable 100 kg
          Freight  100 kg at 1.5/kg    150.00  buyer (on carriage)
          Cover    per shipment         40.00  buyer (on carriage)
        Total 525.00 USD: the seller pays 110.00, and the buyer 415.00

      """,
  )
}

fn unloading(name: Str, rate: Int) -> Text {
  fee(name, ["\"rate\": {rate}"], [field("covers", "unloading")])
}

// By ship and then by truck, with unloading billed on both.
fn expect_discharged(term: Str, report: Str) {
  legs = [leg(blue, "2027-01-15"), leg(adler, "2027-02-22", "on_carriage")]
  tariffs = [
    tariff(blue, "2", [unloading("Discharge", 70)]),
    tariff(adler, "1.5", [unloading("Tail lift", 20)]),
  ]

  expect_report(term, [routing("Sea", legs)], tariffs, report)
}

test "a CFR buyer pays for the ship's discharge, though a truck follows" with scenarios {
  expect_discharged(
    "CFR",
    """
      Shanghai to Munich: 100 kg, 0.125 m³, CFR, in USD

      Rank  Routing   Total  Seller   Buyer
         1  Sea      440.00  200.00  240.00

      1. Sea
        Leg 1: Shanghai to Hamburg by sea, Blue Line, departs 2027-01-15
          Tariff of 2027-01-01 to 2027-12-31, in USD
          Volumetric 20.834 kg, chargeable 100 kg
          Freight    100 kg at 2/kg      200.00  seller (main carriage)
          Discharge  per shipment         70.00  buyer (destination terminal)
        Leg 2: Hamburg to Munich by road, Adler, departs 2027-02-22
          Tariff of 2027-01-01 to 2027-12-31, in USD
          Volumetric 20.834 kg, chargeable 100 kg
          Freight    100 kg at 1.5/kg    150.00  buyer (on carriage)
          Tail lift  per shipment         20.00  buyer (unloading)
        Total 440.00 USD: the seller pays 200.00, and the buyer 240.00

      """,
  )
}

test "a DAP seller pays for the discharge, and the buyer for unloading the truck" with scenarios {
  expect_discharged(
    "DAP",
    """
      Shanghai to Munich: 100 kg, 0.125 m³, DAP, in USD

      Rank  Routing   Total  Seller  Buyer
         1  Sea      440.00  420.00  20.00

      1. Sea
        Leg 1: Shanghai to Hamburg by sea, Blue Line, departs 2027-01-15
          Tariff of 2027-01-01 to 2027-12-31, in USD
          Volumetric 20.834 kg, chargeable 100 kg
          Freight    100 kg at 2/kg      200.00  seller (main carriage)
          Discharge  per shipment         70.00  seller (destination terminal)
        Leg 2: Hamburg to Munich by road, Adler, departs 2027-02-22
          Tariff of 2027-01-01 to 2027-12-31, in USD
          Volumetric 20.834 kg, chargeable 100 kg
          Freight    100 kg at 1.5/kg    150.00  seller (on carriage)
          Tail lift  per shipment         20.00  buyer (unloading)
        Total 440.00 USD: the seller pays 420.00, and the buyer 20.00

      """,
  )
}

test "discharge at a transshipment port is part of the main carriage" with scenarios {
  (first, second) = (Lane { ..blue, to: "Singapore" }, Lane { ..red, from: "Singapore" })
  relay = routing("Relay", [leg(first, "2027-01-15"), leg(second, "2027-01-25")])
  tariffs = [
    tariff(first, "1", [unloading("Discharge", 35), cover(5)]),
    tariff(second, "2", [unloading("Discharge", 70), cover(15)]),
  ]

  expect_report("CFR", [relay], tariffs, """
    Shanghai to Hamburg: 100 kg, 0.125 m³, CFR, in USD

    Rank  Routing   Total  Seller  Buyer
       1  Relay    425.00  335.00  90.00

    1. Relay
      Leg 1: Shanghai to Singapore by sea, Blue Line, departs 2027-01-15
        Tariff of 2027-01-01 to 2027-12-31, in USD
        Volumetric 20.834 kg, chargeable 100 kg
        Freight    100 kg at 1/kg    100.00  seller (main carriage)
        Discharge  per shipment       35.00  seller (main carriage)
        Cover      per shipment        5.00  buyer (insurance)
      Leg 2: Singapore to Hamburg by sea, Red Line, departs 2027-01-25
        Tariff of 2027-01-01 to 2027-12-31, in USD
        Volumetric 20.834 kg, chargeable 100 kg
        Freight    100 kg at 2/kg    200.00  seller (main carriage)
        Discharge  per shipment       70.00  buyer (unloading)
        Cover      per shipment       15.00  buyer (insurance)
      Total 425.00 USD: the seller pays 335.00, and the buyer 90.00

    """)
}
