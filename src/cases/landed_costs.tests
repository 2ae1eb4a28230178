// Insurance, duty, import tax and fees.
import server/scenarios
import /src/writers {
  Lane, Tariff, covers, dated, fee, goods, insurance, item, leg, list, object, routing, surcharge,
  tariff, undated,
}
import ./runner { Case, adler, blue, by_air, jade, red, skyway, table_of }

test "a quote has insurance, duty, tax and fees after its legs" with scenarios {
  legs = [
    leg(jade, "2027-01-12", "pre_carriage"),
    leg(blue, "2027-01-15"),
    leg(adler, "2027-02-22", "on_carriage"),
  ]

  at_port = covers("destination_terminal")
  tariffs: List<Tariff> = [
    tariff(jade, "0.5", [
      surcharge("Export customs", [undated("30")], [covers("export_clearance")]),
    ]),
    tariff(blue, "2", [
      surcharge("Unstuffing", [undated("85")], [at_port, `"dutiable": false`]),
      surcharge("Seal", [undated("20")], [at_port]),
    ]),
    tariff(adler, "1.5", [surcharge("Toll", [undated("10")], [`"dutiable": true`])]),
  ]

  landed: List<Text> = [
    goods("USD", [item("Speakers", "12000", [undated("4.5")])]),
    insurance([undated("0.35")], [`"minimum": 25`]),
    list("tax_rates", [undated("19")]),
    list("fees", [
      fee("Brokerage", "EUR", "import_clearance", [undated("65")]),
      fee("Certificate of origin", "USD", "export_clearance", [undated("17.505")]),
    ]),
  ]

  exchange: List<Text> = [
    "EUR,USD,1.08,2027-01-01,2027-02-14", "EUR,USD,1.095,2027-02-15,2027-03-31",
  ]
  case = Case { term: "CIF", routings: [routing("Sea", legs)], tariffs, landed, exchange }
  case.expect_report("""
    Suzhou to Munich: 100 kg, 0.125 m³, CIF, in USD

    Rank  Routing     Total  Seller     Buyer
       1  Sea      3,687.27  344.87  3,342.40

    1. Sea
      Leg 1: Suzhou to Shanghai by road, Jade, departs 2027-01-12
        Tariff of 2027-01-01 to 2027-12-31, in USD
        Volumetric 20.834 kg, chargeable 100 kg
        Freight                100 kg at 0.5/kg                  50.00  seller (pre carriage)
        Export customs         per shipment                      30.00  seller (export clearance)
      Leg 2: Shanghai to Hamburg by sea, Blue Line, departs 2027-01-15
        Tariff of 2027-01-01 to 2027-12-31, in USD
        Volumetric 20.834 kg, chargeable 100 kg
        Freight                100 kg at 2/kg                   200.00  seller (main carriage)
        Unstuffing             per shipment                      85.00  buyer (destination terminal)
        Seal                   per shipment                      20.00  buyer (destination terminal)
      Leg 3: Hamburg to Munich by road, Adler, departs 2027-02-22
        Tariff of 2027-01-01 to 2027-12-31, in USD
        Volumetric 20.834 kg, chargeable 100 kg
        Freight                100 kg at 1.5/kg                 150.00  buyer (on carriage)
        Toll                   per shipment                      10.00  buyer (on carriage)
      Landed costs, imported on 2027-02-22
        Goods 12,000.00, carriage to the border 300.00
        Insurance              0.35% of 13,530.00                47.36  seller (insurance)
        Duty on Speakers       4.5% of 12,347.36                555.63  buyer (import clearance)
        Import tax             19% of 12,902.99               2,451.57  buyer (import clearance)
        Brokerage              per shipment        65.00 EUR     70.20  buyer (import clearance)
        Certificate of origin  per shipment                      17.51  seller (export clearance)
      Total 3,687.27 USD: the seller pays 344.87, and the buyer 3,342.40

    """)
}

test "duty and tax can change which routing is cheapest" with scenarios {
  case = Case {
    term: "DDP",
    routings: [
      routing("Air", [leg(skyway, "2027-02-01")]),
      routing("Sea", [leg(blue, "2027-01-15"), leg(adler, "2027-02-22", "on_carriage")]),
    ],
    tariffs: [tariff(skyway, "5"), tariff(blue, "2"), tariff(adler, "3.2")],
    landed: [
      goods("USD", [item("Coats", "1000", [undated("12")])]),
      list("tax_rates", [undated("19")]),
    ],
  }

  case.expect_report("""
    Shanghai to Munich: 100 kg, 0.125 m³, DDP, in USD

    Rank  Routing   Total  Seller  Buyer
       1  Sea      919.36  919.36   0.00
       2  Air      999.20  999.20   0.00

    1. Sea
      Leg 1: Shanghai to Hamburg by sea, Blue Line, departs 2027-01-15
        Tariff of 2027-01-01 to 2027-12-31, in USD
        Volumetric 20.834 kg, chargeable 100 kg
        Freight        100 kg at 2/kg      200.00  seller (main carriage)
      Leg 2: Hamburg to Munich by road, Adler, departs 2027-02-22
        Tariff of 2027-01-01 to 2027-12-31, in USD
        Volumetric 20.834 kg, chargeable 100 kg
        Freight        100 kg at 3.2/kg    320.00  seller (on carriage)
      Landed costs, imported on 2027-02-22
        Goods 1,000.00, carriage to the border 200.00
        Duty on Coats  12% of 1,200.00     144.00  seller (import clearance)
        Import tax     19% of 1,344.00     255.36  seller (import clearance)
      Total 919.36 USD: the seller pays 919.36, and the buyer 0.00

    2. Air
      Leg 1: Shanghai to Munich by air, Skyway, departs 2027-02-01
        Tariff of 2027-01-01 to 2027-12-31, in USD
        Volumetric 20.834 kg, chargeable 100 kg
        Freight        100 kg at 5/kg     500.00  seller (main carriage)
      Landed costs, imported on 2027-02-01
        Goods 1,000.00, carriage to the border 500.00
        Duty on Coats  12% of 1,500.00    180.00  seller (import clearance)
        Import tax     19% of 1,680.00    319.20  seller (import clearance)
      Total 999.20 USD: the seller pays 999.20, and the buyer 0.00

    """)
}

test "the carriage and a minimum premium are spread over foreign goods" with scenarios {
  (first, second) = (Lane { ..adler, to: "Kassel" }, Lane { ..adler, from: "Kassel" })
  legs = [
    leg(blue, "2027-01-15"),
    leg(first, "2027-02-22", "on_carriage"),
    leg(second, "2027-03-02", "on_carriage"),
  ]

  items = [
    item("Lamps", "3010", [undated("10")]),
    item("Cables", "1010", [undated("0")]),
    item("Shades", "1010", [undated("6.5")]),
    item("Bulbs", "2010", [undated("2.7")]),
  ]

  case = Case {
    term: "DAP",
    routings: [routing("Sea", legs)],
    tariffs: [tariff(blue, "2.0003"), tariff(first, "1"), tariff(second, "1")],
    landed: [
      goods("CNY", items),
      insurance([undated("0.35")], [`"minimum": 25`]),
      `"valuation": "cif", "fees": []`,
    ],
    exchange: [
      "CNY,USD,0.14,2027-01-01,2027-01-31",
      "CNY,USD,0.1385,2027-02-01,2027-02-28",
      "CNY,USD,0.13,2027-03-01,2027-03-31",
    ],
  }

  case.expect_report("""
    Shanghai to Munich: 100 kg, 0.125 m³, DAP, in USD

    Rank  Routing   Total  Seller  Buyer
       1  Sea      496.78  425.03  71.75

    1. Sea
      Leg 1: Shanghai to Hamburg by sea, Blue Line, departs 2027-01-15
        Tariff of 2027-01-01 to 2027-12-31, in USD
        Volumetric 20.834 kg, chargeable 100 kg
        Freight         100 kg at 2.0003/kg           200.03  seller (main carriage)
      Leg 2: Hamburg to Kassel by road, Adler, departs 2027-02-22
        Tariff of 2027-01-01 to 2027-12-31, in USD
        Volumetric 20.834 kg, chargeable 100 kg
        Freight         100 kg at 1/kg                100.00  seller (on carriage)
      Leg 3: Kassel to Munich by road, Adler, departs 2027-03-02
        Tariff of 2027-01-01 to 2027-12-31, in USD
        Volumetric 20.834 kg, chargeable 100 kg
        Freight         100 kg at 1/kg                100.00  seller (on carriage)
      Landed costs, imported on 2027-02-22
        Goods 975.06 (7,040.00 CNY at 0.1385 USD), carriage to the border 200.03
        Insurance       0.35% of 1,292.60, minimum     25.00  seller (insurance)
        Duty on Lamps   10% of 513.10                  51.31  buyer (import clearance)
        Duty on Cables  0% of 172.18                    0.00  buyer (import clearance)
        Duty on Shades  6.5% of 172.17                 11.19  buyer (import clearance)
        Duty on Bulbs   2.7% of 342.64                  9.25  buyer (import clearance)
      Total 496.78 USD: the seller pays 425.03, and the buyer 71.75

    """)
}

test "under goods_only, the carriage and the premium bear no duty" with scenarios {
  case = by_air("EXW", [
    goods("USD", [item("Coats", "1000", [undated("12")]), item("Hats", "250.5", [undated("7")])]),
    insurance([undated("0.5")]),
    list("tax_rates", [undated("5")]),
    `"valuation": "goods_only"`,
  ])

  case.expect_report("""
    Shanghai to Munich: 100 kg, 0.125 m³, EXW, in USD

    Rank  Routing   Total  Seller   Buyer
       1  Air      716.57    0.00  716.57

    1. Air
      Leg 1: Shanghai to Munich by air, Skyway, departs 2027-02-01
        Tariff of 2027-01-01 to 2027-12-31, in USD
        Volumetric 20.834 kg, chargeable 100 kg
        Freight        100 kg at 5/kg      500.00  buyer (main carriage)
      Landed costs, imported on 2027-02-01
        Goods 1,250.50, carriage to the border 500.00
        Insurance      0.5% of 1,925.55      9.63  buyer (insurance)
        Duty on Coats  12% of 1,000.00     120.00  buyer (import clearance)
        Duty on Hats   7% of 250.50         17.54  buyer (import clearance)
        Import tax     5% of 1,388.04       69.40  buyer (import clearance)
      Total 716.57 USD: the seller pays 0.00, and the buyer 716.57

    """)
}

test "on-carriage that's billed on an earlier leg bears duty, unless it's marked" with scenarios {
  inland = covers("on_carriage")
  surcharges = [
    surcharge("Delivery", [undated("100")], [inland]),
    surcharge("Inland fuel", [undated("30")], [inland, `"dutiable": false`]),
  ]

  case = Case {
    term: "CFR",
    routings: [routing("Sea", [leg(blue, "2027-02-03")])],
    tariffs: [tariff(blue, "2", surcharges)],
    landed: [goods("USD", [item("Lamps", "1000", [undated("10")])])],
    incoterms: table_of(["CFR,seller,seller,seller,seller,seller,buyer,buyer,buyer,shared,buyer"]),
  }

  case.expect_report("""
    Shanghai to Hamburg: 100 kg, 0.125 m³, CFR, in USD

    Rank  Routing   Total  Seller   Buyer
       1  Sea      460.00  265.00  195.00

    1. Sea
      Leg 1: Shanghai to Hamburg by sea, Blue Line, departs 2027-02-03
        Tariff of 2027-01-01 to 2027-12-31, in USD
        Volumetric 20.834 kg, chargeable 100 kg
        Freight        100 kg at 2/kg     200.00  seller (main carriage)
        Delivery       per shipment       100.00  seller 50.00, buyer 50.00 (on carriage)
        Inland fuel    per shipment        30.00  seller 15.00, buyer 15.00 (on carriage)
      Landed costs, imported on 2027-02-03
        Goods 1,000.00, carriage to the border 300.00
        Duty on Lamps  10% of 1,300.00    130.00  buyer (import clearance)
      Total 460.00 USD: the seller pays 265.00, and the buyer 195.00

    """)
}

test "a duty may be above 100%, and an item and a fee may share a name" with scenarios {
  permit = fee("Cigars", "USD", "loading", [undated("7")])
  case =
    by_air("FOB", [goods("USD", [item("Cigars", "100", [undated("250")])]), list("fees", [permit])])
  case.expect_report("""
    Shanghai to Munich: 100 kg, 0.125 m³, FOB, in USD

    Rank  Routing     Total  Seller     Buyer
       1  Air      2,007.00    7.00  2,000.00

    1. Air
      Leg 1: Shanghai to Munich by air, Skyway, departs 2027-02-01
        Tariff of 2027-01-01 to 2027-12-31, in USD
        Volumetric 20.834 kg, chargeable 100 kg
        Freight         100 kg at 5/kg      500.00  buyer (main carriage)
      Landed costs, imported on 2027-02-01
        Goods 100.00, carriage to the border 500.00
        Duty on Cigars  250% of 600.00    1,500.00  buyer (import clearance)
        Cigars          per shipment          7.00  seller (loading)
      Total 2,007.00 USD: the seller pays 7.00, and the buyer 2,000.00

    """)
}

test "each landed rate goes by its own day" with scenarios {
  by_sea = [
    leg(jade, "2027-01-30", "pre_carriage"),
    leg(blue, "2027-02-02"),
    leg(adler, "2027-03-12", "on_carriage"),
  ]

  by_air = [leg(jade, "2027-02-27", "pre_carriage"), leg(skyway, "2027-02-28")]
  duty = [dated("14", "2027-01-01", "2027-02-28"), dated("25", "2027-03-01", "2027-12-31")]
  premium = [dated("0.3", "2027-01-01", "2027-01-31"), dated("0.4", "2027-02-01", "2027-12-31")]
  forklift = [dated("40", "2027-01-01", "2027-01-31"), dated("45", "2027-02-01", "2027-02-27")]
  case = Case {
    term: "FOB",
    routings: [routing("Sea", by_sea), routing("Air", by_air)],
    tariffs: [tariff(jade, "0.5"), tariff(blue, "2"), tariff(adler, "1.5"), tariff(skyway, "5")],
    landed: [
      goods("USD", [object([`"name": "Bicycles", "value": 5000`, list("duty_rates", duty)])]),
      insurance(premium),
      list("tax_rates", [dated("19", "2027-02-28", "2027-12-31")]),
      list("fees", [fee("Forklift", "USD", "unloading", forklift)]),
    ],
  }

  case.expect_report("""
    Suzhou to Munich: 100 kg, 0.125 m³, FOB, in USD

    Rank  Routing     Total  Seller     Buyer
       1  Air      2,607.26   50.00  2,557.26
       2  Sea      3,025.15   50.00  2,975.15

    1. Air
      Leg 1: Suzhou to Shanghai by road, Jade, departs 2027-02-27
        Tariff of 2027-01-01 to 2027-12-31, in USD
        Volumetric 20.834 kg, chargeable 100 kg
        Freight           100 kg at 0.5/kg       50.00  seller (pre carriage)
      Leg 2: Shanghai to Munich by air, Skyway, departs 2027-02-28
        Tariff of 2027-01-01 to 2027-12-31, in USD
        Volumetric 20.834 kg, chargeable 100 kg
        Freight           100 kg at 5/kg        500.00  buyer (main carriage)
      Landed costs, imported on 2027-02-28
        Goods 5,000.00, carriage to the border 550.00
        Insurance         0.4% of 6,105.00       24.42  buyer (insurance)
        Duty on Bicycles  14% of 5,574.42       780.42  buyer (import clearance)
        Import tax        19% of 6,354.84     1,207.42  buyer (import clearance)
        Forklift          per shipment           45.00  buyer (unloading)
      Total 2,607.26 USD: the seller pays 50.00, and the buyer 2,557.26

    2. Sea
      Leg 1: Suzhou to Shanghai by road, Jade, departs 2027-01-30
        Tariff of 2027-01-01 to 2027-12-31, in USD
        Volumetric 20.834 kg, chargeable 100 kg
        Freight           100 kg at 0.5/kg       50.00  seller (pre carriage)
      Leg 2: Shanghai to Hamburg by sea, Blue Line, departs 2027-02-02
        Tariff of 2027-01-01 to 2027-12-31, in USD
        Volumetric 20.834 kg, chargeable 100 kg
        Freight           100 kg at 2/kg        200.00  buyer (main carriage)
      Leg 3: Hamburg to Munich by road, Adler, departs 2027-03-12
        Tariff of 2027-01-01 to 2027-12-31, in USD
        Volumetric 20.834 kg, chargeable 100 kg
        Freight           100 kg at 1.5/kg      150.00  buyer (on carriage)
      Landed costs, imported on 2027-03-12
        Goods 5,000.00, carriage to the border 250.00
        Insurance         0.3% of 5,775.00       17.33  buyer (insurance)
        Duty on Bicycles  25% of 5,267.33     1,316.83  buyer (import clearance)
        Import tax        19% of 6,584.16     1,250.99  buyer (import clearance)
        Forklift          per shipment           40.00  buyer (unloading)
      Total 3,025.15 USD: the seller pays 50.00, and the buyer 2,975.15

    """)
}

test "a lapsed duty makes a routing unquotable, and is given after its legs' reasons"
    with scenarios {
  (to_koper, from_koper) = (Lane { ..red, to: "Koper" }, Lane { ..adler, from: "Koper" })
  case = Case {
    term: "CFR",
    routings: [
      routing("Hamburg", [leg(blue, "2027-01-15"), leg(adler, "2027-02-22", "on_carriage")]),
      routing("Air", [leg(skyway, "2027-01-20")]),
      routing("Koper", [leg(to_koper, "2027-01-15"), leg(from_koper, "2027-02-10", "on_carriage")]),
    ],
    tariffs: [tariff(skyway, "5"), tariff(blue, "2"), tariff(adler, "1"), tariff(from_koper, "1")],
    landed: [
      goods("USD", [item("Coats", "1000", [dated("12", "2027-01-01", "2027-01-31")])]),
      list("tax_rates", [dated("19", "2027-01-01", "2027-01-31")]),
    ],
  }

  case.expect_report("""
    Shanghai to Munich: 100 kg, 0.125 m³, CFR, in USD

    Rank  Routing   Total  Seller   Buyer
       1  Air      999.20  500.00  499.20

    1. Air
      Leg 1: Shanghai to Munich by air, Skyway, departs 2027-01-20
        Tariff of 2027-01-01 to 2027-12-31, in USD
        Volumetric 20.834 kg, chargeable 100 kg
        Freight        100 kg at 5/kg     500.00  seller (main carriage)
      Landed costs, imported on 2027-01-20
        Goods 1,000.00, carriage to the border 500.00
        Duty on Coats  12% of 1,500.00    180.00  buyer (import clearance)
        Import tax     19% of 1,680.00    319.20  buyer (import clearance)
      Total 999.20 USD: the seller pays 500.00, and the buyer 499.20

    Unquotable: Hamburg
      Landed costs, imported on 2027-02-22
        The rate for Duty on Coats expired on 2027-01-31

    Unquotable: Koper
      Leg 1: Shanghai to Koper by sea, Red Line, departs 2027-01-15
        The tariff is missing
      Landed costs, imported on 2027-02-10
        The rate for Duty on Coats expired on 2027-01-31

    """)
}

test "each routing gives the first landed rate that it lacks" with scenarios {
  case = Case {
    term: "CIF",
    routings: [
      routing("Early", [leg(skyway, "2027-01-20")]),
      routing("Later", [leg(skyway, "2027-02-20")]),
      routing("Latest", [leg(skyway, "2027-03-20")]),
    ],
    tariffs: [tariff(skyway, "5")],
    landed: [
      goods("CNY", [item("Coats", "7000", [undated("12")])]),
      insurance([dated("0.35", "2027-02-01", "2027-02-28")]),
      list("fees", [fee("Brokerage", "EUR", "import_clearance", [])]),
    ],
    exchange: ["CNY,USD,0.1385,2027-01-01,2027-02-28"],
  }

  report = """
    Shanghai to Munich: 100 kg, 0.125 m³, CIF, in USD

    No routing can be quoted.

    Unquotable: Early
      Landed costs, imported on 2027-01-20
        The rate for Insurance doesn't start until 2027-02-01

    Unquotable: Later
      Landed costs, imported on 2027-02-20
        The exchange rate from EUR into USD is missing

    Unquotable: Latest
      Landed costs, imported on 2027-03-20
        The exchange rate from CNY into USD expired on 2027-02-28

    """
  case.expect_report(report, exit_code: 1)
}
