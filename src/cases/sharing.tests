// Costs that the seller and the buyer each pay half of.
import server/scenarios
import /src/writers {
  Lane, Tariff, covers, dated, fee, goods, insurance, item, leg, list, routing, surcharge, tariff,
  undated,
}
import ./runner { Case, adler, blue, cover, jade, skyway, table_of, unloading }

// The term is CFR, but with `cell` under the destination terminal.
fn varied_cfr(cell: Str) -> Case {
  air = Lane { ..skyway, to: "Hamburg" }
  at_port = covers("destination_terminal")
  Case {
    term: "CFR 50/50",
    routings: [routing("Air", [leg(air, "2027-02-03")]), routing("Sea", [leg(blue, "2027-02-03")])],
    tariffs: [
      tariff(blue, "2", [surcharge("Unstuffing", [undated("85")], [at_port])]),
      tariff(air, "5", [surcharge("Handling", [undated("40.10")], [at_port])]),
    ],
    incoterms: table_of([
      "CFR,seller,seller,seller,seller,seller,buyer,buyer,buyer,buyer,buyer",
      "CFR 50/50,seller,seller,seller,seller,seller,buyer,{cell},buyer,buyer,buyer",
    ]),
  }
}

// By ship to Hamburg, and on by truck.
fn to_munich() -> Text {
  routing("Sea", [leg(blue, "2027-02-03"), leg(adler, "2027-03-10", "on_carriage")])
}

test "a shared line shows what each pays, and the halves count in the shares" with scenarios {
  varied_cfr("shared").expect_report("""
    Shanghai to Hamburg: 100 kg, 0.125 m³, CFR 50/50, in USD

    Rank  Routing   Total  Seller  Buyer
       1  Sea      285.00  242.50  42.50
       2  Air      540.10  520.05  20.05

    1. Sea
      Leg 1: Shanghai to Hamburg by sea, Blue Line, departs 2027-02-03
        Tariff of 2027-01-01 to 2027-12-31, in USD
        Volumetric 20.834 kg, chargeable 100 kg
        Freight     100 kg at 2/kg    200.00  seller (main carriage)
        Unstuffing  per shipment       85.00  seller 42.50, buyer 42.50 (destination terminal)
      Total 285.00 USD: the seller pays 242.50, and the buyer 42.50

    2. Air
      Leg 1: Shanghai to Hamburg by air, Skyway, departs 2027-02-03
        Tariff of 2027-01-01 to 2027-12-31, in USD
        Volumetric 20.834 kg, chargeable 100 kg
        Freight   100 kg at 5/kg    500.00  seller (main carriage)
        Handling  per shipment       40.10  seller 20.05, buyer 20.05 (destination terminal)
      Total 540.10 USD: the seller pays 520.05, and the buyer 20.05

    """)
}

test "a term with no shared cost is as before, though another row has one" with scenarios {
  case = Case { ..varied_cfr("shared"), term: "CFR" }
  case.expect_report("""
    Shanghai to Hamburg: 100 kg, 0.125 m³, CFR, in USD

    Rank  Routing   Total  Seller  Buyer
       1  Sea      285.00  200.00  85.00
       2  Air      540.10  500.00  40.10

    1. Sea
      Leg 1: Shanghai to Hamburg by sea, Blue Line, departs 2027-02-03
        Tariff of 2027-01-01 to 2027-12-31, in USD
        Volumetric 20.834 kg, chargeable 100 kg
        Freight     100 kg at 2/kg    200.00  seller (main carriage)
        Unstuffing  per shipment       85.00  buyer (destination terminal)
      Total 285.00 USD: the seller pays 200.00, and the buyer 85.00

    2. Air
      Leg 1: Shanghai to Hamburg by air, Skyway, departs 2027-02-03
        Tariff of 2027-01-01 to 2027-12-31, in USD
        Volumetric 20.834 kg, chargeable 100 kg
        Freight   100 kg at 5/kg    500.00  seller (main carriage)
        Handling  per shipment       40.10  buyer (destination terminal)
      Total 540.10 USD: the seller pays 500.00, and the buyer 40.10

    """)
}

test "any other word in a cell is a mistake, whose message lists shared" with scenarios {
  problem = "must be one of the allowed values (seller, buyer, shared), on line 3"
  varied_cfr(each("half", "50/50", "Shared")).expect_refusal("i: destination_terminal: {problem}")
}

test "shared freight and surcharges are halved in the quote's currency, even at 0.00"
    with scenarios {
  air = Lane { ..skyway, to: "Hamburg" }
  surcharges: List<Text> = [
    surcharge("Fuel", [undated("12.5")], basis: "percent_of_freight"),
    surcharge("Peak season", [dated("50", "2027-01-01", "2027-01-31")], [`"required": false`]),
    surcharge("Screening", [undated("15")], [covers("origin_terminal")]),
  ]

  case = Case {
    term: "FOB",
    routings: [routing("Air", [leg(jade, "2027-02-01", "pre_carriage"), leg(air, "2027-02-03")])],
    tariffs: [tariff(jade, "0.7501"), Tariff { ..tariff(air, "20", surcharges), currency: "EUR" }],
    exchange: ["EUR,USD,1.08,2027-01-01,2027-12-31"],
    incoterms: table_of(["FOB,seller,seller,seller,seller,shared,buyer,buyer,buyer,buyer,buyer"]),
  }

  case.expect_report("""
    Suzhou to Hamburg: 100 kg, 0.125 m³, FOB, in USD

    Rank  Routing     Total    Seller     Buyer
       1  Air      2,521.21  1,306.21  1,215.00

    1. Air
      Leg 1: Suzhou to Shanghai by road, Jade, departs 2027-02-01
        Tariff of 2027-01-01 to 2027-12-31, in USD
        Volumetric 20.834 kg, chargeable 100 kg
        Freight      100 kg at 0.7501/kg                           75.01  seller (pre carriage)
      Leg 2: Shanghai to Hamburg by air, Skyway, departs 2027-02-03
        Tariff of 2027-01-01 to 2027-12-31, in EUR at 1.08 USD
        Volumetric 20.834 kg, chargeable 100 kg
        Freight      100 kg at 20/kg              2,000.00 EUR  2,160.00  seller 1,080.00, buyer 1,080.00 (main carriage)
        Fuel         12.5% of the freight           250.00 EUR    270.00  seller 135.00, buyer 135.00 (main carriage)
        Peak season  none: expired on 2027-01-31      0.00 EUR      0.00  seller 0.00, buyer 0.00 (main carriage)
        Screening    per shipment                    15.00 EUR     16.20  seller (origin terminal)
      Total 2,521.21 USD: the seller pays 1,306.21, and the buyer 1,215.00

    """)
}

test "a shared truck's insurance is shared, and the ship's discharge isn't" with scenarios {
  case = Case {
    term: "CIF",
    routings: [to_munich()],
    tariffs: [
      tariff(blue, "2", [cover(30), unloading("Discharge", 44)]),
      tariff(adler, "1.5", [cover(12), unloading("Tail lift", 25)]),
    ],
    incoterms: table_of([
      "CIF,seller,seller,seller,seller,seller,seller,buyer,buyer,shared,shared",
    ]),
  }

  case.expect_report("""
    Shanghai to Munich: 100 kg, 0.125 m³, CIF, in USD

    Rank  Routing   Total  Seller   Buyer
       1  Sea      461.00  323.50  137.50

    1. Sea
      Leg 1: Shanghai to Hamburg by sea, Blue Line, departs 2027-02-03
        Tariff of 2027-01-01 to 2027-12-31, in USD
        Volumetric 20.834 kg, chargeable 100 kg
        Freight    100 kg at 2/kg      200.00  seller (main carriage)
        Cover      per shipment         30.00  seller (insurance)
        Discharge  per shipment         44.00  buyer (destination terminal)
      Leg 2: Hamburg to Munich by road, Adler, departs 2027-03-10
        Tariff of 2027-01-01 to 2027-12-31, in USD
        Volumetric 20.834 kg, chargeable 100 kg
        Freight    100 kg at 1.5/kg    150.00  seller 75.00, buyer 75.00 (on carriage)
        Cover      per shipment         12.00  seller 6.00, buyer 6.00 (on carriage)
        Tail lift  per shipment         25.00  seller 12.50, buyer 12.50 (unloading)
      Total 461.00 USD: the seller pays 323.50, and the buyer 137.50

    """)
}

test "the premium, the duty, the tax and a fee may be shared" with scenarios {
  case = Case {
    term: "DDP",
    routings: [to_munich()],
    tariffs: [tariff(blue, "2"), tariff(adler, "1.5")],
    landed: [
      goods("USD", [item("Lamps", "9750", [undated("5")])]),
      insurance([undated("0.3")], [`"minimum": 50`]),
      list("tax_rates", [undated("19")]),
      list("fees", [
        fee("Brokerage", "USD", "import_clearance", [undated("65")]),
        fee("Certificate", "USD", "export_clearance", [undated("20")]),
      ]),
    ],
    incoterms: table_of([
      "DDP,seller,seller,seller,seller,seller,shared,seller,shared,seller,buyer",
    ]),
  }

  case.expect_report("""
    Shanghai to Munich: 100 kg, 0.125 m³, DDP, in USD

    Rank  Routing     Total    Seller     Buyer
       1  Sea      2,980.00  1,675.00  1,305.00

    1. Sea
      Leg 1: Shanghai to Hamburg by sea, Blue Line, departs 2027-02-03
        Tariff of 2027-01-01 to 2027-12-31, in USD
        Volumetric 20.834 kg, chargeable 100 kg
        Freight        100 kg at 2/kg                  200.00  seller (main carriage)
      Leg 2: Hamburg to Munich by road, Adler, departs 2027-03-10
        Tariff of 2027-01-01 to 2027-12-31, in USD
        Volumetric 20.834 kg, chargeable 100 kg
        Freight        100 kg at 1.5/kg                150.00  seller (on carriage)
      Landed costs, imported on 2027-03-10
        Goods 9,750.00, carriage to the border 200.00
        Insurance      0.3% of 10,945.00, minimum       50.00  seller 25.00, buyer 25.00 (insurance)
        Duty on Lamps  5% of 10,000.00                 500.00  seller 250.00, buyer 250.00 (import clearance)
        Import tax     19% of 10,500.00              1,995.00  seller 997.50, buyer 997.50 (import clearance)
        Brokerage      per shipment                     65.00  seller 32.50, buyer 32.50 (import clearance)
        Certificate    per shipment                     20.00  seller (export clearance)
      Total 2,980.00 USD: the seller pays 1,675.00, and the buyer 1,305.00

    """)
}

test "the seller pays each line's odd cent, and the earlier items get the leftover ones"
    with scenarios {
  at_port: List<Text> = [covers("destination_terminal"), `"dutiable": false`]
  customs = surcharge("Import customs", [undated("55")], [covers("import_clearance")])
  case = Case {
    term: "CIF 50/50",
    routings: [routing("Sea", [leg(blue, "2027-01-15"), leg(adler, "2027-02-22", "on_carriage")])],
    tariffs: [
      tariff(blue, "2", [
        surcharge("Unstuffing", [undated("85.01")], at_port),
        surcharge("Seal", [undated("0.01")], at_port),
      ]),
      Tariff { ..tariff(adler, "1.5", [customs]), currency: "EUR" },
    ],
    landed: [
      goods("USD", ["Lamps", "Shades", "Bulbs"].map(name => item(name, "100", [undated("4.5")]))),
      list("fees", [fee("Brokerage", "EUR", "import_clearance", [undated("10.005")])]),
    ],
    exchange: ["EUR,USD,1.095,2027-01-01,2027-12-31"],
    incoterms: table_of([
      "CIF 50/50,seller,seller,seller,seller,seller,seller,shared,shared,buyer,buyer",
    ]),
  }

  case.expect_report("""
    Shanghai to Munich: 100 kg, 0.125 m³, CIF 50/50, in USD

    Rank  Routing   Total  Seller   Buyer
       1  Sea      542.96  289.37  253.59

    1. Sea
      Leg 1: Shanghai to Hamburg by sea, Blue Line, departs 2027-01-15
        Tariff of 2027-01-01 to 2027-12-31, in USD
        Volumetric 20.834 kg, chargeable 100 kg
        Freight         100 kg at 2/kg                200.00  seller (main carriage)
        Unstuffing      per shipment                   85.01  seller 42.51, buyer 42.50 (destination terminal)
        Seal            per shipment                    0.01  seller 0.01, buyer 0.00 (destination terminal)
      Leg 2: Hamburg to Munich by road, Adler, departs 2027-02-22
        Tariff of 2027-01-01 to 2027-12-31, in EUR at 1.095 USD
        Volumetric 20.834 kg, chargeable 100 kg
        Freight         100 kg at 1.5/kg  150.00 EUR  164.25  buyer (on carriage)
        Import customs  per shipment       55.00 EUR   60.23  seller 30.12, buyer 30.11 (import clearance)
      Landed costs, imported on 2027-02-22
        Goods 300.00, carriage to the border 200.00
        Duty on Lamps   4.5% of 166.67                  7.50  seller 3.75, buyer 3.75 (import clearance)
        Duty on Shades  4.5% of 166.67                  7.50  seller 3.75, buyer 3.75 (import clearance)
        Duty on Bulbs   4.5% of 166.66                  7.50  seller 3.75, buyer 3.75 (import clearance)
        Brokerage       per shipment       10.01 EUR   10.96  seller 5.48, buyer 5.48 (import clearance)
      Total 542.96 USD: the seller pays 289.37, and the buyer 253.59

    """)
}
