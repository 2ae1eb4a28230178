// What a leg costs, and when it has no price.
import server/scenarios
import /src/writers {
  Tariff, dated, goods, insurance, item, leg, routing, surcharge, tariff, undated,
}
import ./runner { Case, blue, red }

test "a lapsed surcharge that isn't marked can't win the ranking" with scenarios {
  bunker = surcharge("Bunker", [dated("80", "2027-01-01", "2027-01-31")])
  routings = [routing("Blue", [leg(blue, "2027-02-01")]), routing("Red", [leg(red, "2027-02-01")])]
  case = Case { term: "FOB", routings, tariffs: [tariff(blue, "2", [bunker]), tariff(red, "2.5")] }
  case.expect_report("""
    Shanghai to Hamburg: 100 kg, 0.125 m³, FOB, in USD

    Rank  Routing   Total  Seller   Buyer
       1  Red      250.00    0.00  250.00

    1. Red
      Leg 1: Shanghai to Hamburg by sea, Red Line, departs 2027-02-01
        Tariff of 2027-01-01 to 2027-12-31, in USD
        Volumetric 20.834 kg, chargeable 100 kg
        Freight  100 kg at 2.5/kg    250.00  buyer (main carriage)
      Total 250.00 USD: the seller pays 0.00, and the buyer 250.00

    Unquotable: Blue
      Leg 1: Shanghai to Hamburg by sea, Blue Line, departs 2027-02-01
        The rate for Bunker expired on 2027-01-31

    """)
}

test "only a surcharge that's marked as not required may be out of season" with scenarios {
  peak = surcharge("Peak season", [dated("80", "2027-01-01", "2027-01-31")], [`"required": false`])
  bunker = surcharge("Bunker", [dated("30", "2027-03-01", "2027-03-31")])
  routings = [
    routing("Early", [leg(blue, "2027-01-31")]),
    routing("Late", [leg(blue, "2027-02-01")]),
    routing("Red", [leg(red, "2027-02-01")]),
  ]

  case = Case {
    term: "FOB",
    routings,
    tariffs: [tariff(blue, "2", [peak]), tariff(red, "1", [bunker])],
  }

  case.expect_report("""
    Shanghai to Hamburg: 100 kg, 0.125 m³, FOB, in USD

    Rank  Routing   Total  Seller   Buyer
       1  Late     200.00    0.00  200.00
       2  Early    280.00    0.00  280.00

    1. Late
      Leg 1: Shanghai to Hamburg by sea, Blue Line, departs 2027-02-01
        Tariff of 2027-01-01 to 2027-12-31, in USD
        Volumetric 20.834 kg, chargeable 100 kg
        Freight      100 kg at 2/kg                 200.00  buyer (main carriage)
        Peak season  none: expired on 2027-01-31      0.00  buyer (main carriage)
      Total 200.00 USD: the seller pays 0.00, and the buyer 200.00

    2. Early
      Leg 1: Shanghai to Hamburg by sea, Blue Line, departs 2027-01-31
        Tariff of 2027-01-01 to 2027-12-31, in USD
        Volumetric 20.834 kg, chargeable 100 kg
        Freight      100 kg at 2/kg    200.00  buyer (main carriage)
        Peak season  per shipment       80.00  buyer (main carriage)
      Total 280.00 USD: the seller pays 0.00, and the buyer 280.00

    Unquotable: Red
      Leg 1: Shanghai to Hamburg by sea, Red Line, departs 2027-02-01
        The rate for Bunker doesn't start until 2027-03-01

    """)
}

test "a surcharge that's waived for a month costs nothing in that month" with scenarios {
  rates = [dated("0", "2027-01-01", "2027-01-31"), dated("0.12", "2027-02-01", "2027-02-28")]
  screening = surcharge("Screening", rates, [`"minimum": 15`], "per_actual_kg")
  case = Case {
    term: "FOB",
    routings: [
      routing("Red", [leg(red, "2027-01-15")]),
      routing("Blue", [leg(blue, "2027-01-15")]),
      routing("February", [leg(blue, "2027-02-01")]),
      routing("March", [leg(blue, "2027-03-01")]),
    ],
    tariffs: [tariff(blue, "2", [screening]), tariff(red, "2.1")],
  }

  case.expect_report("""
    Shanghai to Hamburg: 100 kg, 0.125 m³, FOB, in USD

    Rank  Routing    Total  Seller   Buyer
       1  Blue      200.00    0.00  200.00
       2  Red       210.00    0.00  210.00
       3  February  215.00    0.00  215.00

    1. Blue
      Leg 1: Shanghai to Hamburg by sea, Blue Line, departs 2027-01-15
        Tariff of 2027-01-01 to 2027-12-31, in USD
        Volumetric 20.834 kg, chargeable 100 kg
        Freight    100 kg at 2/kg           200.00  buyer (main carriage)
        Screening  0/kg of actual weight      0.00  buyer (main carriage)
      Total 200.00 USD: the seller pays 0.00, and the buyer 200.00

    2. Red
      Leg 1: Shanghai to Hamburg by sea, Red Line, departs 2027-01-15
        Tariff of 2027-01-01 to 2027-12-31, in USD
        Volumetric 20.834 kg, chargeable 100 kg
        Freight  100 kg at 2.1/kg    210.00  buyer (main carriage)
      Total 210.00 USD: the seller pays 0.00, and the buyer 210.00

    3. February
      Leg 1: Shanghai to Hamburg by sea, Blue Line, departs 2027-02-01
        Tariff of 2027-01-01 to 2027-12-31, in USD
        Volumetric 20.834 kg, chargeable 100 kg
        Freight    100 kg at 2/kg                       200.00  buyer (main carriage)
        Screening  0.12/kg of actual weight, minimum     15.00  buyer (main carriage)
      Total 215.00 USD: the seller pays 0.00, and the buyer 215.00

    Unquotable: March
      Leg 1: Shanghai to Hamburg by sea, Blue Line, departs 2027-03-01
        The rate for Screening expired on 2027-02-28

    """)
}

test "a tiny rate brings a surcharge's minimum, and 0 the freight's and the premium's"
    with scenarios {
  surcharges = [
    surcharge("Documents", [undated("0")], [`"minimum": 30`]),
    surcharge("Wharfage", [undated("0.0001")], [`"minimum": 5`], "per_chargeable_tonne"),
  ]

  case = Case {
    term: "CIF",
    routings: [routing("Sea", [leg(blue, "2027-01-15")])],
    tariffs: [Tariff { ..tariff(blue, "0", surcharges), minimum: "45" }],
    landed: [
      goods("USD", [item("Lamps", "5000", [undated("10")])]),
      insurance([undated("0")], [`"minimum": 25`]),
    ],
  }

  case.expect_report("""
    Shanghai to Hamburg: 100 kg, 0.125 m³, CIF, in USD

    Rank  Routing   Total  Seller   Buyer
       1  Sea      582.50   75.00  507.50

    1. Sea
      Leg 1: Shanghai to Hamburg by sea, Blue Line, departs 2027-01-15
        Tariff of 2027-01-01 to 2027-12-31, in USD
        Volumetric 20.834 kg, chargeable 100 kg
        Freight        100 kg at 0/kg, minimum                    45.00  seller (main carriage)
        Documents      per shipment                                0.00  seller (main carriage)
        Wharfage       0.0001/t of chargeable weight, minimum      5.00  seller (main carriage)
      Landed costs, imported on 2027-01-15
        Goods 5,000.00, carriage to the border 50.00
        Insurance      0% of 5,555.00, minimum                    25.00  seller (insurance)
        Duty on Lamps  10% of 5,075.00                           507.50  buyer (import clearance)
      Total 582.50 USD: the seller pays 75.00, and the buyer 507.50

    """)
}
