// What a leg costs, and when it has no price.
import server/scenarios
import /src/writers {
  Lane, Tariff, covers, dated, fee, goods, insurance, item, leg, list, routing, surcharge, tariff,
  undated,
}
import ./runner { Case, adler, blue, jade, red, skyway }

fn airline(name: Str) -> Lane { Lane { ..blue, carrier: "{name} Air", mode: "air" } }

test "each leg goes by its own tariff's volumetric factor and step" with scenarios {
  legs = [
    leg(jade, "2027-01-12", "pre_carriage"),
    leg(blue, "2027-01-15"),
    leg(adler, "2027-02-22", "on_carriage"),
  ]

  surcharges = [
    surcharge("Stuffing", [undated("30")], [covers("origin_terminal")], "per_chargeable_tonne"),
    surcharge("Weighing", [undated("0.025")], basis: "per_actual_kg"),
  ]

  case = Case {
    term: "CFR",
    pieces: [
      `{"weight_kg": 150.2, "length_cm": 40, "width_cm": 50, "height_cm": 50}`,
      `{"count": 4, "weight_kg": 10, "length_cm": 100, "width_cm": 50, "height_cm": 50}`,
    ],
    routings: [routing("Sea", legs)],
    tariffs: [
      Tariff { ..tariff(jade, "0.5"), round_up_to_kg: "0.5" },
      Tariff { ..tariff(blue, "95", surcharges), volumetric: `"kg_per_m3": 1000`, per: "tonne" },
      Tariff {
        lane: adler,
        volumetric: `"kg_per_m3": 333`,
        round_up_to_kg: "10",
        per: "100kg",
        breaks: [(0, "71"), (300, "58")],
      },
    ],
  }

  case.expect_report("""
    Suzhou to Munich: 190.2 kg, 1.1 m³, CFR, in USD

    Rank  Routing   Total  Seller   Buyer
       1  Sea      452.11  237.51  214.60

    1. Sea
      Leg 1: Suzhou to Shanghai by road, Jade, departs 2027-01-12
        Tariff of 2027-01-01 to 2027-12-31, in USD
        Volumetric 183.334 kg, chargeable 190.5 kg
        Freight   190.5 kg at 0.5/kg            95.25  seller (pre carriage)
      Leg 2: Shanghai to Hamburg by sea, Blue Line, departs 2027-01-15
        Tariff of 2027-01-01 to 2027-12-31, in USD
        Volumetric 1,100 kg, chargeable 1,100 kg
        Freight   1,100 kg at 95/t             104.50  seller (main carriage)
        Stuffing  30/t of chargeable weight     33.00  seller (origin terminal)
        Weighing  0.025/kg of actual weight      4.76  seller (main carriage)
      Leg 3: Hamburg to Munich by road, Adler, departs 2027-02-22
        Tariff of 2027-01-01 to 2027-12-31, in USD
        Volumetric 366.3 kg, chargeable 370 kg
        Freight   370 kg at 58/100 kg          214.60  buyer (on carriage)
      Total 452.11 USD: the seller pays 237.51, and the buyer 214.60

    """)
}

test "a heavier break is billed only if it's allowed and cheaper" with scenarios {
  names = ["Allowed", "Barred", "Level", "Beyond", "Below", "Too light"]
  allowed = Tariff {
    lane: airline("Allowed"),
    breaks: [(0, "5"), (105, "4")],
    allow_heavier_break: true,
  }

  fuel = surcharge("Fuel", [undated("0.1")], basis: "per_chargeable_kg")
  case = Case {
    term: "FOB",
    routings: names.map(name => routing(name, [leg(airline(name), "2027-02-01")])),
    tariffs: [
      Tariff { ..allowed, round_up_to_kg: "10", surcharges: [fuel] },
      Tariff { lane: airline("Barred"), breaks: [(0, "5.1"), (105, "4")] },
      Tariff { ..allowed, lane: airline("Level"), breaks: [(0, "5"), (125, "4")] },
      Tariff {
        ..allowed,
        lane: airline("Beyond"),
        breaks: [(0, "1"), (100, "6"), (110, "5.5"), (300, "1.5")],
      },
      Tariff { ..allowed, lane: airline("Below"), breaks: [(200, "3")] },
      Tariff { lane: airline("Too light"), breaks: [(200, "3")] },
    ],
  }

  case.expect_report("""
    Shanghai to Hamburg: 100 kg, 0.125 m³, FOB, in USD

    Rank  Routing   Total  Seller   Buyer
       1  Allowed  430.00    0.00  430.00
       2  Beyond   450.00    0.00  450.00
       3  Level    500.00    0.00  500.00
       4  Barred   510.00    0.00  510.00
       5  Below    600.00    0.00  600.00

    1. Allowed
      Leg 1: Shanghai to Hamburg by air, Allowed Air, departs 2027-02-01
        Tariff of 2027-01-01 to 2027-12-31, in USD
        Volumetric 20.834 kg, chargeable 100 kg
        Freight  105 kg at 4/kg, heavier break    420.00  buyer (main carriage)
        Fuel     0.1/kg of chargeable weight       10.00  buyer (main carriage)
      Total 430.00 USD: the seller pays 0.00, and the buyer 430.00

    2. Beyond
      Leg 1: Shanghai to Hamburg by air, Beyond Air, departs 2027-02-01
        Tariff of 2027-01-01 to 2027-12-31, in USD
        Volumetric 20.834 kg, chargeable 100 kg
        Freight  300 kg at 1.5/kg, heavier break    450.00  buyer (main carriage)
      Total 450.00 USD: the seller pays 0.00, and the buyer 450.00

    3. Level
      Leg 1: Shanghai to Hamburg by air, Level Air, departs 2027-02-01
        Tariff of 2027-01-01 to 2027-12-31, in USD
        Volumetric 20.834 kg, chargeable 100 kg
        Freight  100 kg at 5/kg    500.00  buyer (main carriage)
      Total 500.00 USD: the seller pays 0.00, and the buyer 500.00

    4. Barred
      Leg 1: Shanghai to Hamburg by air, Barred Air, departs 2027-02-01
        Tariff of 2027-01-01 to 2027-12-31, in USD
        Volumetric 20.834 kg, chargeable 100 kg
        Freight  100 kg at 5.1/kg    510.00  buyer (main carriage)
      Total 510.00 USD: the seller pays 0.00, and the buyer 510.00

    5. Below
      Leg 1: Shanghai to Hamburg by air, Below Air, departs 2027-02-01
        Tariff of 2027-01-01 to 2027-12-31, in USD
        Volumetric 20.834 kg, chargeable 100 kg
        Freight  200 kg at 3/kg, heavier break    600.00  buyer (main carriage)
      Total 600.00 USD: the seller pays 0.00, and the buyer 600.00

    Unquotable: Too light
      Leg 1: Shanghai to Hamburg by air, Too light Air, departs 2027-02-01
        The tariff has no rate for 100 kg

    """)
}

test "the day picks a tariff's version from any file, and ties keep their order" with scenarios {
  sailings = [
    ("Last day", "2027-01-31"),
    ("Zulu", "2027-02-01"),
    ("Overlap", "2027-02-28"),
    ("Alpha", "2027-03-01"),
    ("Hole", "2027-04-15"),
  ]

  case = Case {
    term: "FOB",
    routings: sailings.map(((name, departs)) => routing(name, [leg(blue, departs)])),
    tariffs: [
      Tariff { ..tariff(blue, "3"), first_day: "2027-01-01", last_day: "2027-01-31" },
      Tariff { ..tariff(blue, "1"), first_day: "2027-05-01", last_day: "2027-05-31" },
    ],
    more_tariffs: [
      Tariff { ..tariff(blue, "2"), first_day: "2027-02-01", last_day: "2027-02-28" },
      Tariff {
        ..tariff(blue, "1.5"),
        first_day: "2027-02-28",
        last_day: "2027-03-31",
        minimum: "200",
      },
    ],
  }

  case.expect_report("""
    Shanghai to Hamburg: 100 kg, 0.125 m³, FOB, in USD

    Rank  Routing    Total  Seller   Buyer
       1  Zulu      200.00    0.00  200.00
       2  Alpha     200.00    0.00  200.00
       3  Last day  300.00    0.00  300.00

    1. Zulu
      Leg 1: Shanghai to Hamburg by sea, Blue Line, departs 2027-02-01
        Tariff of 2027-02-01 to 2027-02-28, in USD
        Volumetric 20.834 kg, chargeable 100 kg
        Freight  100 kg at 2/kg    200.00  buyer (main carriage)
      Total 200.00 USD: the seller pays 0.00, and the buyer 200.00

    2. Alpha
      Leg 1: Shanghai to Hamburg by sea, Blue Line, departs 2027-03-01
        Tariff of 2027-02-28 to 2027-03-31, in USD
        Volumetric 20.834 kg, chargeable 100 kg
        Freight  100 kg at 1.5/kg, minimum    200.00  buyer (main carriage)
      Total 200.00 USD: the seller pays 0.00, and the buyer 200.00

    3. Last day
      Leg 1: Shanghai to Hamburg by sea, Blue Line, departs 2027-01-31
        Tariff of 2027-01-01 to 2027-01-31, in USD
        Volumetric 20.834 kg, chargeable 100 kg
        Freight  100 kg at 3/kg    300.00  buyer (main carriage)
      Total 300.00 USD: the seller pays 0.00, and the buyer 300.00

    Unquotable: Overlap
      Leg 1: Shanghai to Hamburg by sea, Blue Line, departs 2027-02-28
        The tariff has more than one version in force

    Unquotable: Hole
      Leg 1: Shanghai to Hamburg by sea, Blue Line, departs 2027-04-15
        The tariff expired on 2027-03-31

    """)
}

test "a lapsed surcharge that isn't marked can't win the ranking" with scenarios {
  bunker = surcharge("Bunker", [dated("80", "2027-01-01", "2027-01-31")])
  routings = [routing("Blue", [leg(blue, "2027-02-01")]), routing("Red", [leg(red, "2027-02-01")])]
  case = Case { term: "FOB", routings, tariffs: [tariff(blue, "2", [bunker]), tariff(red, "2.5")] }
  case.expect_report("""
    Shanghai to Hamburg: 100 kg, 0.125 m³, FOB, in USD

    Rank  Routing   Total  Seller   Buyer
       1  Red      250.00    0.00  250.00

    1. Red
      Leg 1: Shanghai to Hamburg by sea, Red Line, departs 2027-02-01
        Tariff of 2027-01-01 to 2027-12-31, in USD
        Volumetric 20.834 kg, chargeable 100 kg
        Freight  100 kg at 2.5/kg    250.00  buyer (main carriage)
      Total 250.00 USD: the seller pays 0.00, and the buyer 250.00

    Unquotable: Blue
      Leg 1: Shanghai to Hamburg by sea, Blue Line, departs 2027-02-01
        The rate for Bunker expired on 2027-01-31

    """)
}

test "only a surcharge that's marked as not required may be out of season" with scenarios {
  peak = surcharge("Peak season", [dated("80", "2027-01-01", "2027-01-31")], [`"required": false`])
  bunker = surcharge("Bunker", [dated("30", "2027-03-01", "2027-03-31")])
  routings = [
    routing("Early", [leg(blue, "2027-01-31")]),
    routing("Late", [leg(blue, "2027-02-01")]),
    routing("Red", [leg(red, "2027-02-01")]),
  ]

  case = Case {
    term: "FOB",
    routings,
    tariffs: [tariff(blue, "2", [peak]), tariff(red, "1", [bunker])],
  }

  case.expect_report("""
    Shanghai to Hamburg: 100 kg, 0.125 m³, FOB, in USD

    Rank  Routing   Total  Seller   Buyer
       1  Late     200.00    0.00  200.00
       2  Early    280.00    0.00  280.00

    1. Late
      Leg 1: Shanghai to Hamburg by sea, Blue Line, departs 2027-02-01
        Tariff of 2027-01-01 to 2027-12-31, in USD
        Volumetric 20.834 kg, chargeable 100 kg
        Freight      100 kg at 2/kg                 200.00  buyer (main carriage)
        Peak season  none: expired on 2027-01-31      0.00  buyer (main carriage)
      Total 200.00 USD: the seller pays 0.00, and the buyer 200.00

    2. Early
      Leg 1: Shanghai to Hamburg by sea, Blue Line, departs 2027-01-31
        Tariff of 2027-01-01 to 2027-12-31, in USD
        Volumetric 20.834 kg, chargeable 100 kg
        Freight      100 kg at 2/kg    200.00  buyer (main carriage)
        Peak season  per shipment       80.00  buyer (main carriage)
      Total 280.00 USD: the seller pays 0.00, and the buyer 280.00

    Unquotable: Red
      Leg 1: Shanghai to Hamburg by sea, Red Line, departs 2027-02-01
        The rate for Bunker doesn't start until 2027-03-01

    """)
}

test "a surcharge that's waived for a month costs nothing in that month" with scenarios {
  rates = [dated("0", "2027-01-01", "2027-01-31"), dated("0.12", "2027-02-01", "2027-02-28")]
  screening = surcharge("Screening", rates, [`"minimum": 15`], "per_actual_kg")
  case = Case {
    term: "FOB",
    routings: [
      routing("Red", [leg(red, "2027-01-15")]),
      routing("Blue", [leg(blue, "2027-01-15")]),
      routing("February", [leg(blue, "2027-02-01")]),
      routing("March", [leg(blue, "2027-03-01")]),
    ],
    tariffs: [tariff(blue, "2", [screening]), tariff(red, "2.1")],
  }

  case.expect_report("""
    Shanghai to Hamburg: 100 kg, 0.125 m³, FOB, in USD

    Rank  Routing    Total  Seller   Buyer
       1  Blue      200.00    0.00  200.00
       2  Red       210.00    0.00  210.00
       3  February  215.00    0.00  215.00

    1. Blue
      Leg 1: Shanghai to Hamburg by sea, Blue Line, departs 2027-01-15
        Tariff of 2027-01-01 to 2027-12-31, in USD
        Volumetric 20.834 kg, chargeable 100 kg
        Freight    100 kg at 2/kg           200.00  buyer (main carriage)
        Screening  0/kg of actual weight      0.00  buyer (main carriage)
      Total 200.00 USD: the seller pays 0.00, and the buyer 200.00

    2. Red
      Leg 1: Shanghai to Hamburg by sea, Red Line, departs 2027-01-15
        Tariff of 2027-01-01 to 2027-12-31, in USD
        Volumetric 20.834 kg, chargeable 100 kg
        Freight  100 kg at 2.1/kg    210.00  buyer (main carriage)
      Total 210.00 USD: the seller pays 0.00, and the buyer 210.00

    3. February
      Leg 1: Shanghai to Hamburg by sea, Blue Line, departs 2027-02-01
        Tariff of 2027-01-01 to 2027-12-31, in USD
        Volumetric 20.834 kg, chargeable 100 kg
        Freight    100 kg at 2/kg                       200.00  buyer (main carriage)
        Screening  0.12/kg of actual weight, minimum     15.00  buyer (main carriage)
      Total 215.00 USD: the seller pays 0.00, and the buyer 215.00

    Unquotable: March
      Leg 1: Shanghai to Hamburg by sea, Blue Line, departs 2027-03-01
        The rate for Screening expired on 2027-02-28

    """)
}

test "a tiny rate brings a surcharge's minimum, and 0 the freight's and the premium's"
    with scenarios {
  surcharges = [
    surcharge("Documents", [undated("0")], [`"minimum": 30`]),
    surcharge("Wharfage", [undated("0.0001")], [`"minimum": 5`], "per_chargeable_tonne"),
  ]

  case = Case {
    term: "CIF",
    routings: [routing("Sea", [leg(blue, "2027-01-15")])],
    tariffs: [Tariff { ..tariff(blue, "0", surcharges), minimum: "45" }],
    landed: [
      goods("USD", [item("Lamps", "5000", [undated("10")])]),
      insurance([undated("0")], [`"minimum": 25`]),
    ],
  }

  case.expect_report("""
    Shanghai to Hamburg: 100 kg, 0.125 m³, CIF, in USD

    Rank  Routing   Total  Seller   Buyer
       1  Sea      582.50   75.00  507.50

    1. Sea
      Leg 1: Shanghai to Hamburg by sea, Blue Line, departs 2027-01-15
        Tariff of 2027-01-01 to 2027-12-31, in USD
        Volumetric 20.834 kg, chargeable 100 kg
        Freight        100 kg at 0/kg, minimum                    45.00  seller (main carriage)
        Documents      per shipment                                0.00  seller (main carriage)
        Wharfage       0.0001/t of chargeable weight, minimum      5.00  seller (main carriage)
      Landed costs, imported on 2027-01-15
        Goods 5,000.00, carriage to the border 50.00
        Insurance      0% of 5,555.00, minimum                    25.00  seller (insurance)
        Duty on Lamps  10% of 5,075.00                           507.50  buyer (import clearance)
      Total 582.50 USD: the seller pays 75.00, and the buyer 507.50

    """)
}

test "no exchange rate is inverted or chained, and the landed costs are still tried"
    with scenarios {
  air = Lane { ..skyway, to: "Hamburg" }
  duty = [undated("12"), dated("12", "2027-01-01", "2027-01-31")]
  broker = fee("Brokerage", "EUR", "import_clearance", [dated("65", "2027-01-01", "2027-02-28")])
  case = Case {
    term: "DDP",
    routings: [
      routing("Inverted", [leg(blue, "2027-01-15")]),
      routing("Chained", [leg(red, "2027-02-15")]),
      routing("Fee", [leg(air, "2027-03-15")]),
      routing("Later", [leg(air, "2027-04-15")]),
    ],
    tariffs: [
      Tariff { ..tariff(blue, "2"), currency: "CNY" },
      Tariff { ..tariff(red, "2"), currency: "GBP" },
      tariff(air, "5"),
    ],
    landed: [
      goods("USD", [item("Coats", "1000", duty)]),
      list("tax_rates", [dated("19", "2027-03-01", "2027-12-31")]),
      list("fees", [broker]),
    ],
    exchange: [
      "USD,CNY,7.2,2027-01-01,2027-12-31",
      "GBP,EUR,1.2,2027-01-01,2027-12-31",
      "EUR,USD,1.08,2027-01-01,2027-03-31",
    ],
  }

  report = """
    Shanghai to Hamburg: 100 kg, 0.125 m³, DDP, in USD

    No routing can be quoted.

    Unquotable: Inverted
      Leg 1: Shanghai to Hamburg by sea, Blue Line, departs 2027-01-15
        The exchange rate from CNY into USD is missing
      Landed costs, imported on 2027-01-15
        The rate for Duty on Coats has more than one version in force

    Unquotable: Chained
      Leg 1: Shanghai to Hamburg by sea, Red Line, departs 2027-02-15
        The exchange rate from GBP into USD is missing
      Landed costs, imported on 2027-02-15
        The rate for Import tax doesn't start until 2027-03-01

    Unquotable: Fee
      Landed costs, imported on 2027-03-15
        The rate for Brokerage expired on 2027-02-28

    Unquotable: Later
      Landed costs, imported on 2027-04-15
        The exchange rate from EUR into USD expired on 2027-03-31

    """
  case.expect_report(report, exit_code: 1)
}
