// The owner's worked cases, each with the whole report. All of them ship 100 kg, in USD.
import server/scenarios { CommandResult, run_command }
import ./main
import ./samples { incoterm_file }
import ./writers {
  Lane, Tariff, covers, dated, fee, goods, insurance, item, leg, list, object, routing,
  shipment_file, surcharge, tariff, tariff_file, undated,
}

const blue = Lane { carrier: "Blue Line", mode: "sea", from: "Shanghai", to: "Hamburg" }
const red = Lane { ..blue, carrier: "Red Line" }
const jade = Lane { carrier: "Jade", mode: "road", from: "Suzhou", to: "Shanghai" }
const adler = Lane { carrier: "Adler", mode: "road", from: "Hamburg", to: "Munich" }
const skyway = Lane { carrier: "Skyway", mode: "air", from: "Shanghai", to: "Munich" }

// `landed` has the fields of the landed file, and `exchange` has the rows of the exchange rates.
// If either is empty, its option is left out.
data Case {
  term: Text,
  routings: List<Text>,
  tariffs: List<Tariff>,
  landed: List<Text> = [],
  exchange: List<Text> = [],
  exchange_header: Text = "currency,into,rate,valid_from,valid_to",
  incoterms: Text = incoterm_file,
}

fn Case.expect_outcome(self, outcome: CommandResult) {
  shipment = shipment_file(@term, @routings)
  (tariffs, landed) = (tariff_file(@tariffs), object(@landed))
  exchange = "{@exchange_header}\n{@exchange.join("\n")}"
  files: [(Str, [u8])] = [
    ("s", shipment),
    ("t", tariffs),
    ("i", @incoterms),
    ("x", exchange),
    ("landed.json", landed),
  ]
  var command = "s t --incoterms i"
  if not @exchange.is_empty() { command += " --exchange x" }
  if not @landed.is_empty() { command += " --landed landed.json" }
  scenarios.run(main.main, autostart: false, files: files, () => {
    expect run_command(command) == outcome
  })
}

fn Case.expect_report(self, report: Str, exit_code: u8 = 0) {
  @expect_outcome(CommandResult { exit_code, stdout: report })
}

fn Case.expect_refusal(self, message: Str) {
  @expect_outcome(CommandResult { exit_code: 2, stderr: "freight: {message}\n" })
}

test "a lapsed surcharge that isn't marked can't win the ranking" with scenarios {
  bunker = surcharge("Bunker", [dated("80", "2027-01-01", "2027-01-31")])
  routings = [routing("Blue", [leg(blue, "2027-02-01")]), routing("Red", [leg(red, "2027-02-01")])]
  case = Case { term: "FOB", routings, tariffs: [tariff(blue, "2", [bunker]), tariff(red, "2.5")] }
  case.expect_report("""
    Shanghai to Hamburg: 100 kg, 0.125 m³, FOB, in USD

    Rank  Routing   Total  Seller   Buyer
       1  Red      250.00    0.00  250.00

    1. Red
      Leg 1: Shanghai to Hamburg by sea, Red Line, departs 2027-02-01
        Tariff of 2027-01-01 to 2027-12-31, in USD
        Volumetric 20.834 kg, chargeable 100 kg
        Freight  100 kg at 2.5/kg    250.00  buyer (main carriage)
      Total 250.00 USD: the seller pays 0.00, and the buyer 250.00

    Unquotable: Blue
      Leg 1: Shanghai to Hamburg by sea, Blue Line, departs 2027-02-01
        The rate for Bunker expired on 2027-01-31

    """)
}

test "only a surcharge that's marked as not required may be out of season" with scenarios {
  peak = surcharge("Peak season", [dated("80", "2027-01-01", "2027-01-31")], [`"required": false`])
  bunker = surcharge("Bunker", [dated("30", "2027-03-01", "2027-03-31")])
  routings = [
    routing("Early", [leg(blue, "2027-01-31")]),
    routing("Late", [leg(blue, "2027-02-01")]),
    routing("Red", [leg(red, "2027-02-01")]),
  ]

  case = Case {
    term: "FOB",
    routings,
    tariffs: [tariff(blue, "2", [peak]), tariff(red, "1", [bunker])],
  }

  case.expect_report("""
    Shanghai to Hamburg: 100 kg, 0.125 m³, FOB, in USD

    Rank  Routing   Total  Seller   Buyer
       1  Late     200.00    0.00  200.00
       2  Early    280.00    0.00  280.00

    1. Late
      Leg 1: Shanghai to Hamburg by sea, Blue Line, departs 2027-02-01
        Tariff of 2027-01-01 to 2027-12-31, in USD
        Volumetric 20.834 kg, chargeable 100 kg
        Freight      100 kg at 2/kg                 200.00  buyer (main carriage)
        Peak season  none: expired on 2027-01-31      0.00  buyer (main carriage)
      Total 200.00 USD: the seller pays 0.00, and the buyer 200.00

    2. Early
      Leg 1: Shanghai to Hamburg by sea, Blue Line, departs 2027-01-31
        Tariff of 2027-01-01 to 2027-12-31, in USD
        Volumetric 20.834 kg, chargeable 100 kg
        Freight      100 kg at 2/kg    200.00  buyer (main carriage)
        Peak season  per shipment       80.00  buyer (main carriage)
      Total 280.00 USD: the seller pays 0.00, and the buyer 280.00

    Unquotable: Red
      Leg 1: Shanghai to Hamburg by sea, Red Line, departs 2027-02-01
        The rate for Bunker doesn't start until 2027-03-01

    """)
}

fn cover(rate: Int) -> Text {
  surcharge("Cover", [undated("{rate}")], [covers("insurance")])
}

// Door to door, with insurance billed on each leg.
fn insured(term: Str) -> Case {
  legs = [
    leg(jade, "2027-01-12", "pre_carriage"),
    leg(blue, "2027-01-15"),
    leg(adler, "2027-02-22", "on_carriage"),
  ]

  tariffs: List<Tariff> = [
    tariff(jade, "1", [cover(10)]),
    tariff(blue, "2", [cover(25)]),
    tariff(adler, "1.5", [cover(40)]),
  ]

  Case { term, routings: [routing("Sea", legs)], tariffs }
}

test "a CIF seller doesn't insure the buyer's truck" with scenarios {
  insured("CIF").expect_report("""
    Suzhou to Munich: 100 kg, 0.125 m³, CIF, in USD

    Rank  Routing   Total  Seller   Buyer
       1  Sea      525.00  335.00  190.00

    1. Sea
      Leg 1: Suzhou to Shanghai by road, Jade, departs 2027-01-12
        Tariff of 2027-01-01 to 2027-12-31, in USD
        Volumetric 20.834 kg, chargeable 100 kg
        Freight  100 kg at 1/kg      100.00  seller (pre carriage)
        Cover    per shipment         10.00  seller (pre carriage)
      Leg 2: Shanghai to Hamburg by sea, Blue Line, departs 2027-01-15
        Tariff of 2027-01-01 to 2027-12-31, in USD
        Volumetric 20.834 kg, chargeable 100 kg
        Freight  100 kg at 2/kg      200.00  seller (main carriage)
        Cover    per shipment         25.00  seller (insurance)
      Leg 3: Hamburg to Munich by road, Adler, departs 2027-02-22
        Tariff of 2027-01-01 to 2027-12-31, in USD
        Volumetric 20.834 kg, chargeable 100 kg
        Freight  100 kg at 1.5/kg    150.00  buyer (on carriage)
        Cover    per shipment         40.00  buyer (on carriage)
      Total 525.00 USD: the seller pays 335.00, and the buyer 190.00

    """)
}

test "an FOB buyer doesn't insure the seller's truck" with scenarios {
  insured("FOB").expect_report("""
    Suzhou to Munich: 100 kg, 0.125 m³, FOB, in USD

    Rank  Routing   Total  Seller   Buyer
       1  Sea      525.00  110.00  415.00

    1. Sea
      Leg 1: Suzhou to Shanghai by road, Jade, departs 2027-01-12
        Tariff of 2027-01-01 to 2027-12-31, in USD
        Volumetric 20.834 kg, chargeable 100 kg
        Freight  100 kg at 1/kg      100.00  seller (pre carriage)
        Cover    per shipment         10.00  seller (pre carriage)
      Leg 2: Shanghai to Hamburg by sea, Blue Line, departs 2027-01-15
        Tariff of 2027-01-01 to 2027-12-31, in USD
        Volumetric 20.834 kg, chargeable 100 kg
        Freight  100 kg at 2/kg      200.00  buyer (main carriage)
        Cover    per shipment         25.00  buyer (insurance)
      Leg 3: Hamburg to Munich by road, Adler, departs 2027-02-22
        Tariff of 2027-01-01 to 2027-12-31, in USD
        Volumetric 20.834 kg, chargeable 100 kg
        Freight  100 kg at 1.5/kg    150.00  buyer (on carriage)
        Cover    per shipment         40.00  buyer (on carriage)
      Total 525.00 USD: the seller pays 110.00, and the buyer 415.00

    """)
}

fn unloading(name: Str, rate: Int) -> Text {
  surcharge(name, [undated("{rate}")], [covers("unloading")])
}

// By ship and then by truck, with unloading billed on both.
fn discharged(term: Str) -> Case {
  legs = [leg(blue, "2027-01-15"), leg(adler, "2027-02-22", "on_carriage")]
  tariffs: List<Tariff> = [
    tariff(blue, "2", [unloading("Discharge", 70)]),
    tariff(adler, "1.5", [unloading("Tail lift", 20)]),
  ]

  Case { term, routings: [routing("Sea", legs)], tariffs }
}

test "a CFR buyer pays for the ship's discharge, though a truck follows" with scenarios {
  discharged("CFR").expect_report("""
    Shanghai to Munich: 100 kg, 0.125 m³, CFR, in USD

    Rank  Routing   Total  Seller   Buyer
       1  Sea      440.00  200.00  240.00

    1. Sea
      Leg 1: Shanghai to Hamburg by sea, Blue Line, departs 2027-01-15
        Tariff of 2027-01-01 to 2027-12-31, in USD
        Volumetric 20.834 kg, chargeable 100 kg
        Freight    100 kg at 2/kg      200.00  seller (main carriage)
        Discharge  per shipment         70.00  buyer (destination terminal)
      Leg 2: Hamburg to Munich by road, Adler, departs 2027-02-22
        Tariff of 2027-01-01 to 2027-12-31, in USD
        Volumetric 20.834 kg, chargeable 100 kg
        Freight    100 kg at 1.5/kg    150.00  buyer (on carriage)
        Tail lift  per shipment         20.00  buyer (unloading)
      Total 440.00 USD: the seller pays 200.00, and the buyer 240.00

    """)
}

test "a DAP seller pays for the discharge, and the buyer for unloading the truck" with scenarios {
  discharged("DAP").expect_report("""
    Shanghai to Munich: 100 kg, 0.125 m³, DAP, in USD

    Rank  Routing   Total  Seller  Buyer
       1  Sea      440.00  420.00  20.00

    1. Sea
      Leg 1: Shanghai to Hamburg by sea, Blue Line, departs 2027-01-15
        Tariff of 2027-01-01 to 2027-12-31, in USD
        Volumetric 20.834 kg, chargeable 100 kg
        Freight    100 kg at 2/kg      200.00  seller (main carriage)
        Discharge  per shipment         70.00  seller (destination terminal)
      Leg 2: Hamburg to Munich by road, Adler, departs 2027-02-22
        Tariff of 2027-01-01 to 2027-12-31, in USD
        Volumetric 20.834 kg, chargeable 100 kg
        Freight    100 kg at 1.5/kg    150.00  seller (on carriage)
        Tail lift  per shipment         20.00  buyer (unloading)
      Total 440.00 USD: the seller pays 420.00, and the buyer 20.00

    """)
}

test "discharge at a transshipment port is part of the main carriage" with scenarios {
  (first, second) = (Lane { ..blue, to: "Singapore" }, Lane { ..red, from: "Singapore" })
  relay = routing("Relay", [leg(first, "2027-01-15"), leg(second, "2027-01-25")])
  tariffs: List<Tariff> = [
    tariff(first, "1", [unloading("Discharge", 35), cover(5)]),
    tariff(second, "2", [unloading("Discharge", 70), cover(15)]),
  ]

  case = Case { term: "CFR", routings: [relay], tariffs }
  case.expect_report("""
    Shanghai to Hamburg: 100 kg, 0.125 m³, CFR, in USD

    Rank  Routing   Total  Seller  Buyer
       1  Relay    425.00  335.00  90.00

    1. Relay
      Leg 1: Shanghai to Singapore by sea, Blue Line, departs 2027-01-15
        Tariff of 2027-01-01 to 2027-12-31, in USD
        Volumetric 20.834 kg, chargeable 100 kg
        Freight    100 kg at 1/kg    100.00  seller (main carriage)
        Discharge  per shipment       35.00  seller (main carriage)
        Cover      per shipment        5.00  buyer (insurance)
      Leg 2: Singapore to Hamburg by sea, Red Line, departs 2027-01-25
        Tariff of 2027-01-01 to 2027-12-31, in USD
        Volumetric 20.834 kg, chargeable 100 kg
        Freight    100 kg at 2/kg    200.00  seller (main carriage)
        Discharge  per shipment       70.00  buyer (unloading)
        Cover      per shipment       15.00  buyer (insurance)
      Total 425.00 USD: the seller pays 335.00, and the buyer 90.00

    """)
}

test "a quote has insurance, duty, tax and fees after its legs" with scenarios {
  legs = [
    leg(jade, "2027-01-12", "pre_carriage"),
    leg(blue, "2027-01-15"),
    leg(adler, "2027-02-22", "on_carriage"),
  ]

  at_port = covers("destination_terminal")
  tariffs: List<Tariff> = [
    tariff(jade, "0.5", [
      surcharge("Export customs", [undated("30")], [covers("export_clearance")]),
    ]),
    tariff(blue, "2", [
      surcharge("Unstuffing", [undated("85")], [at_port, `"dutiable": false`]),
      surcharge("Seal", [undated("20")], [at_port]),
    ]),
    tariff(adler, "1.5", [surcharge("Toll", [undated("10")], [`"dutiable": true`])]),
  ]

  landed: List<Text> = [
    goods("USD", [item("Speakers", "12000", [undated("4.5")])]),
    insurance([undated("0.35")], [`"minimum": 25`]),
    list("tax_rates", [undated("19")]),
    list("fees", [
      fee("Brokerage", "EUR", "import_clearance", [undated("65")]),
      fee("Certificate of origin", "USD", "export_clearance", [undated("17.505")]),
    ]),
  ]

  exchange: List<Text> = [
    "EUR,USD,1.08,2027-01-01,2027-02-14", "EUR,USD,1.095,2027-02-15,2027-03-31",
  ]
  case = Case { term: "CIF", routings: [routing("Sea", legs)], tariffs, landed, exchange }
  case.expect_report("""
    Suzhou to Munich: 100 kg, 0.125 m³, CIF, in USD

    Rank  Routing     Total  Seller     Buyer
       1  Sea      3,687.27  344.87  3,342.40

    1. Sea
      Leg 1: Suzhou to Shanghai by road, Jade, departs 2027-01-12
        Tariff of 2027-01-01 to 2027-12-31, in USD
        Volumetric 20.834 kg, chargeable 100 kg
        Freight                100 kg at 0.5/kg                  50.00  seller (pre carriage)
        Export customs         per shipment                      30.00  seller (export clearance)
      Leg 2: Shanghai to Hamburg by sea, Blue Line, departs 2027-01-15
        Tariff of 2027-01-01 to 2027-12-31, in USD
        Volumetric 20.834 kg, chargeable 100 kg
        Freight                100 kg at 2/kg                   200.00  seller (main carriage)
        Unstuffing             per shipment                      85.00  buyer (destination terminal)
        Seal                   per shipment                      20.00  buyer (destination terminal)
      Leg 3: Hamburg to Munich by road, Adler, departs 2027-02-22
        Tariff of 2027-01-01 to 2027-12-31, in USD
        Volumetric 20.834 kg, chargeable 100 kg
        Freight                100 kg at 1.5/kg                 150.00  buyer (on carriage)
        Toll                   per shipment                      10.00  buyer (on carriage)
      Landed costs, imported on 2027-02-22
        Goods 12,000.00, carriage to the border 300.00
        Insurance              0.35% of 13,530.00                47.36  seller (insurance)
        Duty on Speakers       4.5% of 12,347.36                555.63  buyer (import clearance)
        Import tax             19% of 12,902.99               2,451.57  buyer (import clearance)
        Brokerage              per shipment        65.00 EUR     70.20  buyer (import clearance)
        Certificate of origin  per shipment                      17.51  seller (export clearance)
      Total 3,687.27 USD: the seller pays 344.87, and the buyer 3,342.40

    """)
}

test "a lapsed duty makes a routing unquotable, and is given after its legs' reasons"
    with scenarios {
  (to_koper, from_koper) = (Lane { ..red, to: "Koper" }, Lane { ..adler, from: "Koper" })
  case = Case {
    term: "CFR",
    routings: [
      routing("Hamburg", [leg(blue, "2027-01-15"), leg(adler, "2027-02-22", "on_carriage")]),
      routing("Air", [leg(skyway, "2027-01-20")]),
      routing("Koper", [leg(to_koper, "2027-01-15"), leg(from_koper, "2027-02-10", "on_carriage")]),
    ],
    tariffs: [tariff(skyway, "5"), tariff(blue, "2"), tariff(adler, "1"), tariff(from_koper, "1")],
    landed: [
      goods("USD", [item("Coats", "1000", [dated("12", "2027-01-01", "2027-01-31")])]),
      list("tax_rates", [dated("19", "2027-01-01", "2027-01-31")]),
    ],
  }

  case.expect_report("""
    Shanghai to Munich: 100 kg, 0.125 m³, CFR, in USD

    Rank  Routing   Total  Seller   Buyer
       1  Air      999.20  500.00  499.20

    1. Air
      Leg 1: Shanghai to Munich by air, Skyway, departs 2027-01-20
        Tariff of 2027-01-01 to 2027-12-31, in USD
        Volumetric 20.834 kg, chargeable 100 kg
        Freight        100 kg at 5/kg     500.00  seller (main carriage)
      Landed costs, imported on 2027-01-20
        Goods 1,000.00, carriage to the border 500.00
        Duty on Coats  12% of 1,500.00    180.00  buyer (import clearance)
        Import tax     19% of 1,680.00    319.20  buyer (import clearance)
      Total 999.20 USD: the seller pays 500.00, and the buyer 499.20

    Unquotable: Hamburg
      Landed costs, imported on 2027-02-22
        The rate for Duty on Coats expired on 2027-01-31

    Unquotable: Koper
      Leg 1: Shanghai to Koper by sea, Red Line, departs 2027-01-15
        The tariff is missing
      Landed costs, imported on 2027-02-10
        The rate for Duty on Coats expired on 2027-01-31

    """)
}

test "duty and tax can change which routing is cheapest" with scenarios {
  case = Case {
    term: "DDP",
    routings: [
      routing("Air", [leg(skyway, "2027-02-01")]),
      routing("Sea", [leg(blue, "2027-01-15"), leg(adler, "2027-02-22", "on_carriage")]),
    ],
    tariffs: [tariff(skyway, "5"), tariff(blue, "2"), tariff(adler, "3.2")],
    landed: [
      goods("USD", [item("Coats", "1000", [undated("12")])]),
      list("tax_rates", [undated("19")]),
    ],
  }

  case.expect_report("""
    Shanghai to Munich: 100 kg, 0.125 m³, DDP, in USD

    Rank  Routing   Total  Seller  Buyer
       1  Sea      919.36  919.36   0.00
       2  Air      999.20  999.20   0.00

    1. Sea
      Leg 1: Shanghai to Hamburg by sea, Blue Line, departs 2027-01-15
        Tariff of 2027-01-01 to 2027-12-31, in USD
        Volumetric 20.834 kg, chargeable 100 kg
        Freight        100 kg at 2/kg      200.00  seller (main carriage)
      Leg 2: Hamburg to Munich by road, Adler, departs 2027-02-22
        Tariff of 2027-01-01 to 2027-12-31, in USD
        Volumetric 20.834 kg, chargeable 100 kg
        Freight        100 kg at 3.2/kg    320.00  seller (on carriage)
      Landed costs, imported on 2027-02-22
        Goods 1,000.00, carriage to the border 200.00
        Duty on Coats  12% of 1,200.00     144.00  seller (import clearance)
        Import tax     19% of 1,344.00     255.36  seller (import clearance)
      Total 919.36 USD: the seller pays 919.36, and the buyer 0.00

    2. Air
      Leg 1: Shanghai to Munich by air, Skyway, departs 2027-02-01
        Tariff of 2027-01-01 to 2027-12-31, in USD
        Volumetric 20.834 kg, chargeable 100 kg
        Freight        100 kg at 5/kg     500.00  seller (main carriage)
      Landed costs, imported on 2027-02-01
        Goods 1,000.00, carriage to the border 500.00
        Duty on Coats  12% of 1,500.00    180.00  seller (import clearance)
        Import tax     19% of 1,680.00    319.20  seller (import clearance)
      Total 999.20 USD: the seller pays 999.20, and the buyer 0.00

    """)
}

test "the carriage and a minimum premium are spread over foreign goods" with scenarios {
  (first, second) = (Lane { ..adler, to: "Kassel" }, Lane { ..adler, from: "Kassel" })
  legs = [
    leg(blue, "2027-01-15"),
    leg(first, "2027-02-22", "on_carriage"),
    leg(second, "2027-03-02", "on_carriage"),
  ]

  items = [
    item("Lamps", "3010", [undated("10")]),
    item("Cables", "1010", [undated("0")]),
    item("Shades", "1010", [undated("6.5")]),
    item("Bulbs", "2010", [undated("2.7")]),
  ]

  case = Case {
    term: "DAP",
    routings: [routing("Sea", legs)],
    tariffs: [tariff(blue, "2.0003"), tariff(first, "1"), tariff(second, "1")],
    landed: [
      goods("CNY", items),
      insurance([undated("0.35")], [`"minimum": 25`]),
      `"valuation": "cif", "fees": []`,
    ],
    exchange: [
      "CNY,USD,0.14,2027-01-01,2027-01-31",
      "CNY,USD,0.1385,2027-02-01,2027-02-28",
      "CNY,USD,0.13,2027-03-01,2027-03-31",
    ],
  }

  case.expect_report("""
    Shanghai to Munich: 100 kg, 0.125 m³, DAP, in USD

    Rank  Routing   Total  Seller  Buyer
       1  Sea      496.78  425.03  71.75

    1. Sea
      Leg 1: Shanghai to Hamburg by sea, Blue Line, departs 2027-01-15
        Tariff of 2027-01-01 to 2027-12-31, in USD
        Volumetric 20.834 kg, chargeable 100 kg
        Freight         100 kg at 2.0003/kg           200.03  seller (main carriage)
      Leg 2: Hamburg to Kassel by road, Adler, departs 2027-02-22
        Tariff of 2027-01-01 to 2027-12-31, in USD
        Volumetric 20.834 kg, chargeable 100 kg
        Freight         100 kg at 1/kg                100.00  seller (on carriage)
      Leg 3: Kassel to Munich by road, Adler, departs 2027-03-02
        Tariff of 2027-01-01 to 2027-12-31, in USD
        Volumetric 20.834 kg, chargeable 100 kg
        Freight         100 kg at 1/kg                100.00  seller (on carriage)
      Landed costs, imported on 2027-02-22
        Goods 975.06 (7,040.00 CNY at 0.1385 USD), carriage to the border 200.03
        Insurance       0.35% of 1,292.60, minimum     25.00  seller (insurance)
        Duty on Lamps   10% of 513.10                  51.31  buyer (import clearance)
        Duty on Cables  0% of 172.18                    0.00  buyer (import clearance)
        Duty on Shades  6.5% of 172.17                 11.19  buyer (import clearance)
        Duty on Bulbs   2.7% of 342.64                  9.25  buyer (import clearance)
      Total 496.78 USD: the seller pays 425.03, and the buyer 71.75

    """)
}

test "each landed rate goes by its own day" with scenarios {
  by_sea = [
    leg(jade, "2027-01-30", "pre_carriage"),
    leg(blue, "2027-02-02"),
    leg(adler, "2027-03-12", "on_carriage"),
  ]

  by_air = [leg(jade, "2027-02-27", "pre_carriage"), leg(skyway, "2027-02-28")]
  duty = [dated("14", "2027-01-01", "2027-02-28"), dated("25", "2027-03-01", "2027-12-31")]
  premium = [dated("0.3", "2027-01-01", "2027-01-31"), dated("0.4", "2027-02-01", "2027-12-31")]
  forklift = [dated("40", "2027-01-01", "2027-01-31"), dated("45", "2027-02-01", "2027-02-27")]
  case = Case {
    term: "FOB",
    routings: [routing("Sea", by_sea), routing("Air", by_air)],
    tariffs: [tariff(jade, "0.5"), tariff(blue, "2"), tariff(adler, "1.5"), tariff(skyway, "5")],
    landed: [
      goods("USD", [object([`"name": "Bicycles", "value": 5000`, list("duty_rates", duty)])]),
      insurance(premium),
      list("tax_rates", [dated("19", "2027-02-28", "2027-12-31")]),
      list("fees", [fee("Forklift", "USD", "unloading", forklift)]),
    ],
  }

  case.expect_report("""
    Suzhou to Munich: 100 kg, 0.125 m³, FOB, in USD

    Rank  Routing     Total  Seller     Buyer
       1  Air      2,607.26   50.00  2,557.26
       2  Sea      3,025.15   50.00  2,975.15

    1. Air
      Leg 1: Suzhou to Shanghai by road, Jade, departs 2027-02-27
        Tariff of 2027-01-01 to 2027-12-31, in USD
        Volumetric 20.834 kg, chargeable 100 kg
        Freight           100 kg at 0.5/kg       50.00  seller (pre carriage)
      Leg 2: Shanghai to Munich by air, Skyway, departs 2027-02-28
        Tariff of 2027-01-01 to 2027-12-31, in USD
        Volumetric 20.834 kg, chargeable 100 kg
        Freight           100 kg at 5/kg        500.00  buyer (main carriage)
      Landed costs, imported on 2027-02-28
        Goods 5,000.00, carriage to the border 550.00
        Insurance         0.4% of 6,105.00       24.42  buyer (insurance)
        Duty on Bicycles  14% of 5,574.42       780.42  buyer (import clearance)
        Import tax        19% of 6,354.84     1,207.42  buyer (import clearance)
        Forklift          per shipment           45.00  buyer (unloading)
      Total 2,607.26 USD: the seller pays 50.00, and the buyer 2,557.26

    2. Sea
      Leg 1: Suzhou to Shanghai by road, Jade, departs 2027-01-30
        Tariff of 2027-01-01 to 2027-12-31, in USD
        Volumetric 20.834 kg, chargeable 100 kg
        Freight           100 kg at 0.5/kg       50.00  seller (pre carriage)
      Leg 2: Shanghai to Hamburg by sea, Blue Line, departs 2027-02-02
        Tariff of 2027-01-01 to 2027-12-31, in USD
        Volumetric 20.834 kg, chargeable 100 kg
        Freight           100 kg at 2/kg        200.00  buyer (main carriage)
      Leg 3: Hamburg to Munich by road, Adler, departs 2027-03-12
        Tariff of 2027-01-01 to 2027-12-31, in USD
        Volumetric 20.834 kg, chargeable 100 kg
        Freight           100 kg at 1.5/kg      150.00  buyer (on carriage)
      Landed costs, imported on 2027-03-12
        Goods 5,000.00, carriage to the border 250.00
        Insurance         0.3% of 5,775.00       17.33  buyer (insurance)
        Duty on Bicycles  25% of 5,267.33     1,316.83  buyer (import clearance)
        Import tax        19% of 6,584.16     1,250.99  buyer (import clearance)
        Forklift          per shipment           40.00  buyer (unloading)
      Total 3,025.15 USD: the seller pays 50.00, and the buyer 2,975.15

    """)
}

fn by_air(term: Str, landed: [Text]) -> Case {
  routings: List<Text> = [routing("Air", [leg(skyway, "2027-02-01")])]
  Case { term, routings, tariffs: [tariff(skyway, "5")], landed }
}

test "under goods_only, the carriage and the premium bear no duty" with scenarios {
  case = by_air("EXW", [
    goods("USD", [item("Coats", "1000", [undated("12")]), item("Hats", "250.5", [undated("7")])]),
    insurance([undated("0.5")]),
    list("tax_rates", [undated("5")]),
    `"valuation": "goods_only"`,
  ])

  case.expect_report("""
    Shanghai to Munich: 100 kg, 0.125 m³, EXW, in USD

    Rank  Routing   Total  Seller   Buyer
       1  Air      716.57    0.00  716.57

    1. Air
      Leg 1: Shanghai to Munich by air, Skyway, departs 2027-02-01
        Tariff of 2027-01-01 to 2027-12-31, in USD
        Volumetric 20.834 kg, chargeable 100 kg
        Freight        100 kg at 5/kg      500.00  buyer (main carriage)
      Landed costs, imported on 2027-02-01
        Goods 1,250.50, carriage to the border 500.00
        Insurance      0.5% of 1,925.55      9.63  buyer (insurance)
        Duty on Coats  12% of 1,000.00     120.00  buyer (import clearance)
        Duty on Hats   7% of 250.50         17.54  buyer (import clearance)
        Import tax     5% of 1,388.04       69.40  buyer (import clearance)
      Total 716.57 USD: the seller pays 0.00, and the buyer 716.57

    """)
}

test "each routing gives the first landed rate that it lacks" with scenarios {
  case = Case {
    term: "CIF",
    routings: [
      routing("Early", [leg(skyway, "2027-01-20")]),
      routing("Later", [leg(skyway, "2027-02-20")]),
      routing("Latest", [leg(skyway, "2027-03-20")]),
    ],
    tariffs: [tariff(skyway, "5")],
    landed: [
      goods("CNY", [item("Coats", "7000", [undated("12")])]),
      insurance([dated("0.35", "2027-02-01", "2027-02-28")]),
      list("fees", [fee("Brokerage", "EUR", "import_clearance", [])]),
    ],
    exchange: ["CNY,USD,0.1385,2027-01-01,2027-02-28"],
  }

  report = """
    Shanghai to Munich: 100 kg, 0.125 m³, CIF, in USD

    No routing can be quoted.

    Unquotable: Early
      Landed costs, imported on 2027-01-20
        The rate for Insurance doesn't start until 2027-02-01

    Unquotable: Later
      Landed costs, imported on 2027-02-20
        The exchange rate from EUR into USD is missing

    Unquotable: Latest
      Landed costs, imported on 2027-03-20
        The exchange rate from CNY into USD expired on 2027-02-28

    """
  case.expect_report(report, exit_code: 1)
}

test "two items with one name are a mistake" with scenarios {
  case = by_air("CIF", [
    goods("USD", [item("Coats", "1000", [undated("12")]), item("Coats", "500", [undated("12")])]),
  ])
  case.expect_refusal("landed.json: \"goods.items\": must have different names")
}

test "a duty may be above 100%, and an item and a fee may share a name" with scenarios {
  permit = fee("Cigars", "USD", "loading", [undated("7")])
  case =
    by_air("FOB", [goods("USD", [item("Cigars", "100", [undated("250")])]), list("fees", [permit])])
  case.expect_report("""
    Shanghai to Munich: 100 kg, 0.125 m³, FOB, in USD

    Rank  Routing     Total  Seller     Buyer
       1  Air      2,007.00    7.00  2,000.00

    1. Air
      Leg 1: Shanghai to Munich by air, Skyway, departs 2027-02-01
        Tariff of 2027-01-01 to 2027-12-31, in USD
        Volumetric 20.834 kg, chargeable 100 kg
        Freight         100 kg at 5/kg      500.00  buyer (main carriage)
      Landed costs, imported on 2027-02-01
        Goods 100.00, carriage to the border 500.00
        Duty on Cigars  250% of 600.00    1,500.00  buyer (import clearance)
        Cigars          per shipment          7.00  seller (loading)
      Total 2,007.00 USD: the seller pays 7.00, and the buyer 2,000.00

    """)
}

// An Incoterm table with the example's columns, and just these rows.
fn table_of(rows: [Text]) -> Text { "{incoterm_file.lines()[0]}\n{rows.join("\n")}\n" }

// The term is CFR, but with `cell` under the destination terminal.
fn varied_cfr(cell: Str) -> Case {
  air = Lane { ..skyway, to: "Hamburg" }
  at_port = covers("destination_terminal")
  Case {
    term: "CFR 50/50",
    routings: [routing("Air", [leg(air, "2027-02-03")]), routing("Sea", [leg(blue, "2027-02-03")])],
    tariffs: [
      tariff(blue, "2", [surcharge("Unstuffing", [undated("85")], [at_port])]),
      tariff(air, "5", [surcharge("Handling", [undated("40.10")], [at_port])]),
    ],
    incoterms: table_of([
      "CFR,seller,seller,seller,seller,seller,buyer,buyer,buyer,buyer,buyer",
      "CFR 50/50,seller,seller,seller,seller,seller,buyer,{cell},buyer,buyer,buyer",
    ]),
  }
}

test "a shared line shows what each pays, and the halves count in the shares" with scenarios {
  varied_cfr("shared").expect_report("""
    Shanghai to Hamburg: 100 kg, 0.125 m³, CFR 50/50, in USD

    Rank  Routing   Total  Seller  Buyer
       1  Sea      285.00  242.50  42.50
       2  Air      540.10  520.05  20.05

    1. Sea
      Leg 1: Shanghai to Hamburg by sea, Blue Line, departs 2027-02-03
        Tariff of 2027-01-01 to 2027-12-31, in USD
        Volumetric 20.834 kg, chargeable 100 kg
        Freight     100 kg at 2/kg    200.00  seller (main carriage)
        Unstuffing  per shipment       85.00  seller 42.50, buyer 42.50 (destination terminal)
      Total 285.00 USD: the seller pays 242.50, and the buyer 42.50

    2. Air
      Leg 1: Shanghai to Hamburg by air, Skyway, departs 2027-02-03
        Tariff of 2027-01-01 to 2027-12-31, in USD
        Volumetric 20.834 kg, chargeable 100 kg
        Freight   100 kg at 5/kg    500.00  seller (main carriage)
        Handling  per shipment       40.10  seller 20.05, buyer 20.05 (destination terminal)
      Total 540.10 USD: the seller pays 520.05, and the buyer 20.05

    """)
}

test "a term with no shared cost is as before, though another row has one" with scenarios {
  case = Case { ..varied_cfr("shared"), term: "CFR" }
  case.expect_report("""
    Shanghai to Hamburg: 100 kg, 0.125 m³, CFR, in USD

    Rank  Routing   Total  Seller  Buyer
       1  Sea      285.00  200.00  85.00
       2  Air      540.10  500.00  40.10

    1. Sea
      Leg 1: Shanghai to Hamburg by sea, Blue Line, departs 2027-02-03
        Tariff of 2027-01-01 to 2027-12-31, in USD
        Volumetric 20.834 kg, chargeable 100 kg
        Freight     100 kg at 2/kg    200.00  seller (main carriage)
        Unstuffing  per shipment       85.00  buyer (destination terminal)
      Total 285.00 USD: the seller pays 200.00, and the buyer 85.00

    2. Air
      Leg 1: Shanghai to Hamburg by air, Skyway, departs 2027-02-03
        Tariff of 2027-01-01 to 2027-12-31, in USD
        Volumetric 20.834 kg, chargeable 100 kg
        Freight   100 kg at 5/kg    500.00  seller (main carriage)
        Handling  per shipment       40.10  buyer (destination terminal)
      Total 540.10 USD: the seller pays 500.00, and the buyer 40.10

    """)
}

test "any other word in a cell is a mistake, whose message lists shared" with scenarios {
  problem = "must be one of the allowed values (seller, buyer, shared), on line 3"
  varied_cfr(each("half", "50/50", "Shared")).expect_refusal("i: destination_terminal: {problem}")
}

test "shared freight and surcharges are halved in the quote's currency, even at 0.00"
    with scenarios {
  air = Lane { ..skyway, to: "Hamburg" }
  surcharges: List<Text> = [
    surcharge("Fuel", [undated("12.5")], basis: "percent_of_freight"),
    surcharge("Peak season", [dated("50", "2027-01-01", "2027-01-31")], [`"required": false`]),
    surcharge("Screening", [undated("15")], [covers("origin_terminal")]),
  ]

  case = Case {
    term: "FOB",
    routings: [routing("Air", [leg(jade, "2027-02-01", "pre_carriage"), leg(air, "2027-02-03")])],
    tariffs: [tariff(jade, "0.7501"), Tariff { ..tariff(air, "20", surcharges), currency: "EUR" }],
    exchange: ["EUR,USD,1.08,2027-01-01,2027-12-31"],
    incoterms: table_of(["FOB,seller,seller,seller,seller,shared,buyer,buyer,buyer,buyer,buyer"]),
  }

  case.expect_report("""
    Suzhou to Hamburg: 100 kg, 0.125 m³, FOB, in USD

    Rank  Routing     Total    Seller     Buyer
       1  Air      2,521.21  1,306.21  1,215.00

    1. Air
      Leg 1: Suzhou to Shanghai by road, Jade, departs 2027-02-01
        Tariff of 2027-01-01 to 2027-12-31, in USD
        Volumetric 20.834 kg, chargeable 100 kg
        Freight      100 kg at 0.7501/kg                           75.01  seller (pre carriage)
      Leg 2: Shanghai to Hamburg by air, Skyway, departs 2027-02-03
        Tariff of 2027-01-01 to 2027-12-31, in EUR at 1.08 USD
        Volumetric 20.834 kg, chargeable 100 kg
        Freight      100 kg at 20/kg              2,000.00 EUR  2,160.00  seller 1,080.00, buyer 1,080.00 (main carriage)
        Fuel         12.5% of the freight           250.00 EUR    270.00  seller 135.00, buyer 135.00 (main carriage)
        Peak season  none: expired on 2027-01-31      0.00 EUR      0.00  seller 0.00, buyer 0.00 (main carriage)
        Screening    per shipment                    15.00 EUR     16.20  seller (origin terminal)
      Total 2,521.21 USD: the seller pays 1,306.21, and the buyer 1,215.00

    """)
}

// By ship to Hamburg, and on by truck.
fn to_munich() -> Text {
  routing("Sea", [leg(blue, "2027-02-03"), leg(adler, "2027-03-10", "on_carriage")])
}

test "a shared truck's insurance is shared, and the ship's discharge isn't" with scenarios {
  case = Case {
    term: "CIF",
    routings: [to_munich()],
    tariffs: [
      tariff(blue, "2", [cover(30), unloading("Discharge", 44)]),
      tariff(adler, "1.5", [cover(12), unloading("Tail lift", 25)]),
    ],
    incoterms: table_of([
      "CIF,seller,seller,seller,seller,seller,seller,buyer,buyer,shared,shared",
    ]),
  }

  case.expect_report("""
    Shanghai to Munich: 100 kg, 0.125 m³, CIF, in USD

    Rank  Routing   Total  Seller   Buyer
       1  Sea      461.00  323.50  137.50

    1. Sea
      Leg 1: Shanghai to Hamburg by sea, Blue Line, departs 2027-02-03
        Tariff of 2027-01-01 to 2027-12-31, in USD
        Volumetric 20.834 kg, chargeable 100 kg
        Freight    100 kg at 2/kg      200.00  seller (main carriage)
        Cover      per shipment         30.00  seller (insurance)
        Discharge  per shipment         44.00  buyer (destination terminal)
      Leg 2: Hamburg to Munich by road, Adler, departs 2027-03-10
        Tariff of 2027-01-01 to 2027-12-31, in USD
        Volumetric 20.834 kg, chargeable 100 kg
        Freight    100 kg at 1.5/kg    150.00  seller 75.00, buyer 75.00 (on carriage)
        Cover      per shipment         12.00  seller 6.00, buyer 6.00 (on carriage)
        Tail lift  per shipment         25.00  seller 12.50, buyer 12.50 (unloading)
      Total 461.00 USD: the seller pays 323.50, and the buyer 137.50

    """)
}

test "the premium, the duty, the tax and a fee may be shared" with scenarios {
  case = Case {
    term: "DDP",
    routings: [to_munich()],
    tariffs: [tariff(blue, "2"), tariff(adler, "1.5")],
    landed: [
      goods("USD", [item("Lamps", "9750", [undated("5")])]),
      insurance([undated("0.3")], [`"minimum": 50`]),
      list("tax_rates", [undated("19")]),
      list("fees", [
        fee("Brokerage", "USD", "import_clearance", [undated("65")]),
        fee("Certificate", "USD", "export_clearance", [undated("20")]),
      ]),
    ],
    incoterms: table_of([
      "DDP,seller,seller,seller,seller,seller,shared,seller,shared,seller,buyer",
    ]),
  }

  case.expect_report("""
    Shanghai to Munich: 100 kg, 0.125 m³, DDP, in USD

    Rank  Routing     Total    Seller     Buyer
       1  Sea      2,980.00  1,675.00  1,305.00

    1. Sea
      Leg 1: Shanghai to Hamburg by sea, Blue Line, departs 2027-02-03
        Tariff of 2027-01-01 to 2027-12-31, in USD
        Volumetric 20.834 kg, chargeable 100 kg
        Freight        100 kg at 2/kg                  200.00  seller (main carriage)
      Leg 2: Hamburg to Munich by road, Adler, departs 2027-03-10
        Tariff of 2027-01-01 to 2027-12-31, in USD
        Volumetric 20.834 kg, chargeable 100 kg
        Freight        100 kg at 1.5/kg                150.00  seller (on carriage)
      Landed costs, imported on 2027-03-10
        Goods 9,750.00, carriage to the border 200.00
        Insurance      0.3% of 10,945.00, minimum       50.00  seller 25.00, buyer 25.00 (insurance)
        Duty on Lamps  5% of 10,000.00                 500.00  seller 250.00, buyer 250.00 (import clearance)
        Import tax     19% of 10,500.00              1,995.00  seller 997.50, buyer 997.50 (import clearance)
        Brokerage      per shipment                     65.00  seller 32.50, buyer 32.50 (import clearance)
        Certificate    per shipment                     20.00  seller (export clearance)
      Total 2,980.00 USD: the seller pays 1,675.00, and the buyer 1,305.00

    """)
}

test "on-carriage that's billed on an earlier leg bears duty, unless it's marked" with scenarios {
  inland = covers("on_carriage")
  surcharges = [
    surcharge("Delivery", [undated("100")], [inland]),
    surcharge("Inland fuel", [undated("30")], [inland, `"dutiable": false`]),
  ]

  case = Case {
    term: "CFR",
    routings: [routing("Sea", [leg(blue, "2027-02-03")])],
    tariffs: [tariff(blue, "2", surcharges)],
    landed: [goods("USD", [item("Lamps", "1000", [undated("10")])])],
    incoterms: table_of(["CFR,seller,seller,seller,seller,seller,buyer,buyer,buyer,shared,buyer"]),
  }

  case.expect_report("""
    Shanghai to Hamburg: 100 kg, 0.125 m³, CFR, in USD

    Rank  Routing   Total  Seller   Buyer
       1  Sea      460.00  265.00  195.00

    1. Sea
      Leg 1: Shanghai to Hamburg by sea, Blue Line, departs 2027-02-03
        Tariff of 2027-01-01 to 2027-12-31, in USD
        Volumetric 20.834 kg, chargeable 100 kg
        Freight        100 kg at 2/kg     200.00  seller (main carriage)
        Delivery       per shipment       100.00  seller 50.00, buyer 50.00 (on carriage)
        Inland fuel    per shipment        30.00  seller 15.00, buyer 15.00 (on carriage)
      Landed costs, imported on 2027-02-03
        Goods 1,000.00, carriage to the border 300.00
        Duty on Lamps  10% of 1,300.00    130.00  buyer (import clearance)
      Total 460.00 USD: the seller pays 265.00, and the buyer 195.00

    """)
}

// The freight is 1,000.00 CNY, and the exchange rates have just this header and this row.
fn in_yuan(header: Str, row: Str) -> Case {
  Case {
    term: "FOB",
    routings: [routing("Sea", [leg(blue, "2027-01-15")])],
    tariffs: [Tariff { ..tariff(blue, "10"), currency: "CNY" }],
    exchange: [row],
    exchange_header: header,
  }
}

test "an exchange rate per 100 units isn't taken as per unit" with scenarios {
  case = in_yuan(
    "currency,into,rate,units,valid_from,valid_to",
    "CNY,USD,13.85,100,2027-01-01,2027-12-31",
  )
  allowed = "The columns are currency, into, rate, valid_from, valid_to and an optional note"
  case.expect_refusal("x: the column \"units\" isn't allowed. {allowed}")
}

test "a note, empty columns and an extra column of the Incoterm table are ignored" with scenarios {
  case = Case {
    ..in_yuan(
      "currency,into,rate,note,valid_from,valid_to,,",
      "CNY,USD,0.1385,from the bank,2027-01-01,2027-12-31,,",
    ),
    incoterms: """
      {incoterm_file.lines()[0]},meaning
      FOB ,seller,seller,seller,seller,buyer,buyer,buyer,buyer,buyer,buyer,Free on board
      """,
  }

  case.expect_report("""
    Shanghai to Hamburg: 100 kg, 0.125 m³, FOB, in USD

    Rank  Routing   Total  Seller   Buyer
       1  Sea      138.50    0.00  138.50

    1. Sea
      Leg 1: Shanghai to Hamburg by sea, Blue Line, departs 2027-01-15
        Tariff of 2027-01-01 to 2027-12-31, in CNY at 0.1385 USD
        Volumetric 20.834 kg, chargeable 100 kg
        Freight  100 kg at 10/kg  1,000.00 CNY  138.50  buyer (main carriage)
      Total 138.50 USD: the seller pays 0.00, and the buyer 138.50

    """)
}

fn pickup_and_delivery(pickup: Int, delivery: Int) -> List<Text> {
  [
    surcharge("Pickup", [undated("{pickup}")], [covers("pre_carriage")]),
    surcharge("Delivery", [undated("{delivery}")], [covers("on_carriage")]),
  ]
}

const jade_trucking = Lane { ..jade, carrier: "Jade Trucking" }

fn door_to_door(by_sea: [Text] = [leg(blue, "2027-01-15")]) -> Text {
  to_port = leg(jade_trucking, "2027-01-12", "pre_carriage")
  routing("Sea", [to_port] + by_sea + [leg(adler, "2027-02-22", "on_carriage")])
}

test "neither party pays for a pickup or a delivery on the other's truck" with scenarios {
  case = Case {
    term: "FOB",
    routings: [door_to_door()],
    tariffs: [
      tariff(jade_trucking, "1", pickup_and_delivery(10, 20)),
      tariff(blue, "2"),
      tariff(adler, "1.5", pickup_and_delivery(100, 40)),
    ],
  }

  case.expect_report("""
    Suzhou to Munich: 100 kg, 0.125 m³, FOB, in USD

    Rank  Routing   Total  Seller   Buyer
       1  Sea      620.00  130.00  490.00

    1. Sea
      Leg 1: Suzhou to Shanghai by road, Jade Trucking, departs 2027-01-12
        Tariff of 2027-01-01 to 2027-12-31, in USD
        Volumetric 20.834 kg, chargeable 100 kg
        Freight   100 kg at 1/kg      100.00  seller (pre carriage)
        Pickup    per shipment         10.00  seller (pre carriage)
        Delivery  per shipment         20.00  seller (pre carriage)
      Leg 2: Shanghai to Hamburg by sea, Blue Line, departs 2027-01-15
        Tariff of 2027-01-01 to 2027-12-31, in USD
        Volumetric 20.834 kg, chargeable 100 kg
        Freight   100 kg at 2/kg      200.00  buyer (main carriage)
      Leg 3: Hamburg to Munich by road, Adler, departs 2027-02-22
        Tariff of 2027-01-01 to 2027-12-31, in USD
        Volumetric 20.834 kg, chargeable 100 kg
        Freight   100 kg at 1.5/kg    150.00  buyer (on carriage)
        Pickup    per shipment        100.00  buyer (on carriage)
        Delivery  per shipment         40.00  buyer (on carriage)
      Total 620.00 USD: the seller pays 130.00, and the buyer 490.00

    """)
}

test "a pickup or a delivery at a transshipment port is part of the main carriage" with scenarios {
  (feeder, onward) = (Lane { ..blue, to: "Singapore" }, Lane { ..blue, from: "Singapore" })
  case = Case {
    term: "CFR",
    routings: [door_to_door([leg(feeder, "2027-01-15"), leg(onward, "2027-01-25")])],
    tariffs: [
      tariff(jade_trucking, "1"),
      tariff(feeder, "1", pickup_and_delivery(10, 20)),
      tariff(onward, "2", pickup_and_delivery(30, 40)),
      tariff(adler, "1.5"),
    ],
  }

  case.expect_report("""
    Suzhou to Munich: 100 kg, 0.125 m³, CFR, in USD

    Rank  Routing   Total  Seller   Buyer
       1  Sea      650.00  460.00  190.00

    1. Sea
      Leg 1: Suzhou to Shanghai by road, Jade Trucking, departs 2027-01-12
        Tariff of 2027-01-01 to 2027-12-31, in USD
        Volumetric 20.834 kg, chargeable 100 kg
        Freight   100 kg at 1/kg      100.00  seller (pre carriage)
      Leg 2: Shanghai to Singapore by sea, Blue Line, departs 2027-01-15
        Tariff of 2027-01-01 to 2027-12-31, in USD
        Volumetric 20.834 kg, chargeable 100 kg
        Freight   100 kg at 1/kg      100.00  seller (main carriage)
        Pickup    per shipment         10.00  seller (pre carriage)
        Delivery  per shipment         20.00  seller (main carriage)
      Leg 3: Singapore to Hamburg by sea, Blue Line, departs 2027-01-25
        Tariff of 2027-01-01 to 2027-12-31, in USD
        Volumetric 20.834 kg, chargeable 100 kg
        Freight   100 kg at 2/kg      200.00  seller (main carriage)
        Pickup    per shipment         30.00  seller (main carriage)
        Delivery  per shipment         40.00  buyer (on carriage)
      Leg 4: Hamburg to Munich by road, Adler, departs 2027-02-22
        Tariff of 2027-01-01 to 2027-12-31, in USD
        Volumetric 20.834 kg, chargeable 100 kg
        Freight   100 kg at 1.5/kg    150.00  buyer (on carriage)
      Total 650.00 USD: the seller pays 460.00, and the buyer 190.00

    """)
}

const readme: Str = embed "../README.md"

test "README.md's row for an inland named place keeps the truck out of the duty" with scenarios {
  customs = surcharge("Import customs", [undated("55")], [covers("import_clearance")])
  rows = readme.lines().map(line => "{line.trim()}").filter(line => line.starts_with("CPT Munich,"))
  case = Case {
    term: "CPT Munich",
    routings: [door_to_door()],
    tariffs: [tariff(jade_trucking, "1"), tariff(blue, "2"), tariff(adler, "1.5", [customs])],
    landed: [goods("USD", [item("Lamps", "5000", [undated("10")])])],
    incoterms: table_of(rows),
  }

  expect rows == ["CPT Munich,seller,seller,seller,seller,seller,buyer,seller,buyer,seller,buyer"]
  case.expect_report("""
    Suzhou to Munich: 100 kg, 0.125 m³, CPT Munich, in USD

    Rank  Routing     Total  Seller   Buyer
       1  Sea      1,035.00  450.00  585.00

    1. Sea
      Leg 1: Suzhou to Shanghai by road, Jade Trucking, departs 2027-01-12
        Tariff of 2027-01-01 to 2027-12-31, in USD
        Volumetric 20.834 kg, chargeable 100 kg
        Freight         100 kg at 1/kg      100.00  seller (pre carriage)
      Leg 2: Shanghai to Hamburg by sea, Blue Line, departs 2027-01-15
        Tariff of 2027-01-01 to 2027-12-31, in USD
        Volumetric 20.834 kg, chargeable 100 kg
        Freight         100 kg at 2/kg      200.00  seller (main carriage)
      Leg 3: Hamburg to Munich by road, Adler, departs 2027-02-22
        Tariff of 2027-01-01 to 2027-12-31, in USD
        Volumetric 20.834 kg, chargeable 100 kg
        Freight         100 kg at 1.5/kg    150.00  seller (on carriage)
        Import customs  per shipment         55.00  buyer (import clearance)
      Landed costs, imported on 2027-02-22
        Goods 5,000.00, carriage to the border 300.00
        Duty on Lamps   10% of 5,300.00     530.00  buyer (import clearance)
      Total 1,035.00 USD: the seller pays 450.00, and the buyer 585.00

    """)
}

test "a surcharge that's waived for a month costs nothing in that month" with scenarios {
  rates = [dated("0", "2027-01-01", "2027-01-31"), dated("0.12", "2027-02-01", "2027-02-28")]
  screening = surcharge("Screening", rates, [`"minimum": 15`], "per_actual_kg")
  case = Case {
    term: "FOB",
    routings: [
      routing("Red", [leg(red, "2027-01-15")]),
      routing("Blue", [leg(blue, "2027-01-15")]),
      routing("February", [leg(blue, "2027-02-01")]),
      routing("March", [leg(blue, "2027-03-01")]),
    ],
    tariffs: [tariff(blue, "2", [screening]), tariff(red, "2.1")],
  }

  case.expect_report("""
    Shanghai to Hamburg: 100 kg, 0.125 m³, FOB, in USD

    Rank  Routing    Total  Seller   Buyer
       1  Blue      200.00    0.00  200.00
       2  Red       210.00    0.00  210.00
       3  February  215.00    0.00  215.00

    1. Blue
      Leg 1: Shanghai to Hamburg by sea, Blue Line, departs 2027-01-15
        Tariff of 2027-01-01 to 2027-12-31, in USD
        Volumetric 20.834 kg, chargeable 100 kg
        Freight    100 kg at 2/kg           200.00  buyer (main carriage)
        Screening  0/kg of actual weight      0.00  buyer (main carriage)
      Total 200.00 USD: the seller pays 0.00, and the buyer 200.00

    2. Red
      Leg 1: Shanghai to Hamburg by sea, Red Line, departs 2027-01-15
        Tariff of 2027-01-01 to 2027-12-31, in USD
        Volumetric 20.834 kg, chargeable 100 kg
        Freight  100 kg at 2.1/kg    210.00  buyer (main carriage)
      Total 210.00 USD: the seller pays 0.00, and the buyer 210.00

    3. February
      Leg 1: Shanghai to Hamburg by sea, Blue Line, departs 2027-02-01
        Tariff of 2027-01-01 to 2027-12-31, in USD
        Volumetric 20.834 kg, chargeable 100 kg
        Freight    100 kg at 2/kg                       200.00  buyer (main carriage)
        Screening  0.12/kg of actual weight, minimum     15.00  buyer (main carriage)
      Total 215.00 USD: the seller pays 0.00, and the buyer 215.00

    Unquotable: March
      Leg 1: Shanghai to Hamburg by sea, Blue Line, departs 2027-03-01
        The rate for Screening expired on 2027-02-28

    """)
}

test "a tiny rate brings a surcharge's minimum, and 0 the freight's and the premium's"
    with scenarios {
  surcharges = [
    surcharge("Documents", [undated("0")], [`"minimum": 30`]),
    surcharge("Wharfage", [undated("0.0001")], [`"minimum": 5`], "per_chargeable_tonne"),
  ]

  case = Case {
    term: "CIF",
    routings: [routing("Sea", [leg(blue, "2027-01-15")])],
    tariffs: [Tariff { ..tariff(blue, "0", surcharges), minimum: "45" }],
    landed: [
      goods("USD", [item("Lamps", "5000", [undated("10")])]),
      insurance([undated("0")], [`"minimum": 25`]),
    ],
  }

  case.expect_report("""
    Shanghai to Hamburg: 100 kg, 0.125 m³, CIF, in USD

    Rank  Routing   Total  Seller   Buyer
       1  Sea      582.50   75.00  507.50

    1. Sea
      Leg 1: Shanghai to Hamburg by sea, Blue Line, departs 2027-01-15
        Tariff of 2027-01-01 to 2027-12-31, in USD
        Volumetric 20.834 kg, chargeable 100 kg
        Freight        100 kg at 0/kg, minimum                    45.00  seller (main carriage)
        Documents      per shipment                                0.00  seller (main carriage)
        Wharfage       0.0001/t of chargeable weight, minimum      5.00  seller (main carriage)
      Landed costs, imported on 2027-01-15
        Goods 5,000.00, carriage to the border 50.00
        Insurance      0% of 5,555.00, minimum                    25.00  seller (insurance)
        Duty on Lamps  10% of 5,075.00                           507.50  buyer (import clearance)
      Total 582.50 USD: the seller pays 75.00, and the buyer 507.50

    """)
}

test "a stray space doesn't double a charge" with scenarios {
  case = Case {
    term: "FOB",
    routings: [routing("Sea", [leg(blue, "2027-01-15")])],
    tariffs: [
      tariff(blue, "2", [
        surcharge("Bunker", [undated("80")]),
        surcharge("Bunker ", [undated("90")]),
      ]),
    ],
  }

  case.expect_refusal("t: \"[0].surcharges[1].name\": can't start or end with a space")
}
