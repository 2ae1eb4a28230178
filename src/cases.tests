// The owner's worked cases, each with the whole report. All of them ship 100 kg, in USD.
import server/scenarios { CommandResult, run_command }
import ./main
import ./samples { incoterm_file }

fn object(fields: [Text]) -> Text { "\{{fields.join(", ")}}" }
fn list(name: Str, items: [Text]) -> Text { "\"{name}\": [{items.join(", ")}]" }
fn field(name: Str, value: Str) -> Text { "\"{name}\": \"{value}\"" }

fn valid(from: Str, to: Str) -> Text {
  "\"valid\": {object([field("from", from), field("to", to)])}"
}

data Lane { carrier: Text, mode: Text, from: Text, to: Text }

fn Lane.field(self) -> Text {
  ends: List<Text> = [field("from", @from), field("to", @to)]
  "\"lane\": {object([field("carrier", @carrier), field("mode", @mode)] + ends)}"
}

const blue = Lane { carrier: "Blue Line", mode: "sea", from: "Shanghai", to: "Hamburg" }
const red = Lane { ..blue, carrier: "Red Line" }

fn leg(lane: Lane, departs: Str, stage: Str = "main_carriage") -> Text {
  object([lane.field(), field("departs", departs), field("stage", stage)])
}

fn routing(name: Str, legs: [Text]) -> Text { object([field("name", name), list("legs", legs)]) }

// A surcharge for each shipment. It has one rate, and any other `fields`.
fn fee(name: Str, rate: [Text], fields: [Text] = []) -> Text {
  object(
    [field("name", name), field("basis", "per_shipment"), list("rates", [object(rate)])] + fields
  )
}

fn tariff(lane: Lane, per_kg: Str, surcharges: [Text] = []) -> Text {
  breaks = list("breaks", [object([`"from_kg": 0`, "\"rate\": {per_kg}"])])
  object([
    lane.field(),
    valid("2027-01-01", "2027-12-31"),
    `"currency": "USD", "volumetric": {"cm3_per_kg": 6000}`,
    "\"freight\": {object([`"allow_heavier_break": false`, breaks])}",
    list("surcharges", surcharges),
  ])
}

fn expect_report(term: Str, routings: [Text], tariffs: [Text], report: Str) {
  shipment = object([
    field("incoterm", term),
    field("currency", "USD"),
    `"pieces": [{"weight_kg": 100, "length_cm": 50, "width_cm": 50, "height_cm": 50}]`,
    list("routings", routings),
  ])

  tariff_file = "[{tariffs.join(", ")}]"
  files: [(Str, [u8])] = [("s", shipment), ("t", tariff_file), ("i", incoterm_file)]
  scenarios.run(main.main, autostart: false, files: files, () => {
    expect run_command("s t --incoterms i") == CommandResult { stdout: report }
  })
}

test "a lapsed surcharge that isn't marked can't win the ranking" with scenarios {
  bunker = fee("Bunker", [`"rate": 80`, valid("2027-01-01", "2027-01-31")])
  routings = [routing("Blue", [leg(blue, "2027-02-01")]), routing("Red", [leg(red, "2027-02-01")])]
  expect_report("FOB", routings, [tariff(blue, "2", [bunker]), tariff(red, "2.5")], """
    Shanghai to Hamburg: 100 kg, 0.125 m³, FOB, in USD

    Rank  Routing   Total  Seller   Buyer
       1  Red      250.00    0.00  250.00

    1. Red
      Leg 1: Shanghai to Hamburg by sea, Red Line, departs 2027-02-01
        Tariff of 2027-01-01 to 2027-12-31, in USD
        Volumetric 20.834 kg, chargeable 100 kg
        Freight  100 kg at 2.5/kg    250.00  buyer (main carriage)
      Total 250.00 USD: the seller pays 0.00, and the buyer 250.00

    Unquotable: Blue
      Leg 1: Shanghai to Hamburg by sea, Blue Line, departs 2027-02-01
        The rate for Bunker expired on 2027-01-31

    """)
}

test "only a surcharge that's marked as not required may be out of season" with scenarios {
  peak =
    fee("Peak season", [`"rate": 80`, valid("2027-01-01", "2027-01-31")], [`"required": false`])
  bunker = fee("Bunker", [`"rate": 30`, valid("2027-03-01", "2027-03-31")])
  routings = [
    routing("Early", [leg(blue, "2027-01-31")]),
    routing("Late", [leg(blue, "2027-02-01")]),
    routing("Red", [leg(red, "2027-02-01")]),
  ]

  expect_report("FOB", routings, [tariff(blue, "2", [peak]), tariff(red, "1", [bunker])], """
    Shanghai to Hamburg: 100 kg, 0.125 m³, FOB, in USD

    Rank  Routing   Total  Seller   Buyer
       1  Late     200.00    0.00  200.00
       2  Early    280.00    0.00  280.00

    1. Late
      Leg 1: Shanghai to Hamburg by sea, Blue Line, departs 2027-02-01
        Tariff of 2027-01-01 to 2027-12-31, in USD
        Volumetric 20.834 kg, chargeable 100 kg
        Freight      100 kg at 2/kg                 200.00  buyer (main carriage)
        Peak season  none: expired on 2027-01-31      0.00  buyer (main carriage)
      Total 200.00 USD: the seller pays 0.00, and the buyer 200.00

    2. Early
      Leg 1: Shanghai to Hamburg by sea, Blue Line, departs 2027-01-31
        Tariff of 2027-01-01 to 2027-12-31, in USD
        Volumetric 20.834 kg, chargeable 100 kg
        Freight      100 kg at 2/kg    200.00  buyer (main carriage)
        Peak season  per shipment       80.00  buyer (main carriage)
      Total 280.00 USD: the seller pays 0.00, and the buyer 280.00

    Unquotable: Red
      Leg 1: Shanghai to Hamburg by sea, Red Line, departs 2027-02-01
        The rate for Bunker doesn't start until 2027-03-01

    """)
}
