// What's refused as a mistake in the input, and what isn't.
import server/scenarios
import /src/samples { incoterm_file }
import /src/writers { Tariff, goods, item, leg, routing, surcharge, tariff, undated }
import ./runner { Case, adler, blue, by_air }

// The freight is 1,000.00 CNY, and the exchange rates have just this header and this row.
fn in_yuan(header: Str, row: Str) -> Case {
  Case {
    term: "FOB",
    routings: [routing("Sea", [leg(blue, "2027-01-15")])],
    tariffs: [Tariff { ..tariff(blue, "10"), currency: "CNY" }],
    exchange: [row],
    exchange_header: header,
  }
}

test "a routing that stops short of the others is a mistake" with scenarios {
  case = Case {
    term: "DAP",
    routings: [
      routing("Door", [leg(blue, "2027-01-15"), leg(adler, "2027-02-22", "on_carriage")]),
      routing("Port", [leg(blue, "2027-01-15")]),
    ],
    tariffs: [tariff(blue, "2"), tariff(adler, "1.5")],
  }

  case.expect_refusal(`s: "routings": must all start at one place, and all end at one place`)
}

test "two items with one name are a mistake" with scenarios {
  case = by_air("CIF", [
    goods("USD", [item("Coats", "1000", [undated("12")]), item("Coats", "500", [undated("12")])]),
  ])
  case.expect_refusal("landed.json: \"goods.items\": must have different names")
}

test "a stray space doesn't double a charge" with scenarios {
  case = Case {
    term: "FOB",
    routings: [routing("Sea", [leg(blue, "2027-01-15")])],
    tariffs: [
      tariff(blue, "2", [
        surcharge("Bunker", [undated("80")]),
        surcharge("Bunker ", [undated("90")]),
      ]),
    ],
  }

  case.expect_refusal("t: \"[0].surcharges[1].name\": can't start or end with a space")
}

test "an exchange rate per 100 units isn't taken as per unit" with scenarios {
  case = in_yuan(
    "currency,into,rate,units,valid_from,valid_to",
    "CNY,USD,13.85,100,2027-01-01,2027-12-31",
  )
  allowed = "The columns are currency, into, rate, valid_from, valid_to and an optional note"
  case.expect_refusal("x: the column \"units\" isn't allowed. {allowed}")
}

test "a note, empty columns and an extra column of the Incoterm table are ignored" with scenarios {
  case = Case {
    ..in_yuan(
      "currency,into,rate,note,valid_from,valid_to,,",
      "CNY,USD,0.1385,from the bank,2027-01-01,2027-12-31,,",
    ),
    incoterms: """
      {incoterm_file.lines()[0]},meaning
      FOB ,seller,seller,seller,seller,buyer,buyer,buyer,buyer,buyer,buyer,Free on board
      """,
  }

  case.expect_report("""
    Shanghai to Hamburg: 100 kg, 0.125 m³, FOB, in USD

    Rank  Routing   Total  Seller   Buyer
       1  Sea      138.50    0.00  138.50

    1. Sea
      Leg 1: Shanghai to Hamburg by sea, Blue Line, departs 2027-01-15
        Tariff of 2027-01-01 to 2027-12-31, in CNY at 0.1385 USD
        Volumetric 20.834 kg, chargeable 100 kg
        Freight  100 kg at 10/kg  1,000.00 CNY  138.50  buyer (main carriage)
      Total 138.50 USD: the seller pays 0.00, and the buyer 138.50

    """)
}
