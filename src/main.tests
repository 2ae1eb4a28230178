// These tests run the real main on a simulated machine, which has the files of examples/.
import json
import server/scenarios { CommandResult, run_command, write_file }
import ./samples { incoterm_file }

const shipment_file: Str = embed "../examples/shipment.json"
const tariff_file: Str = embed "../examples/tariffs.json"
const exchange_file: Str = embed "../examples/exchange.csv"
const expected: Str = embed "../examples/quotes.txt"
const landed_json: Str = embed "../examples/landed.json"
const expected_landed: Str = embed "../examples/landed_quotes.txt"
const arguments = "shipment.json tariffs.json --incoterms incoterms.csv --exchange exchange.csv"
const landed_arguments = "{arguments} --landed landed.json --term CIF"

fn with_examples(scene: fn()) {
  files: [(Str, [u8])] = [
    ("shipment.json", shipment_file),
    ("tariffs.json", tariff_file),
    ("exchange.csv", exchange_file),
    ("incoterms.csv", incoterm_file),
    ("landed.json", landed_json),
  ]
  scenarios.run(main, autostart: false, files: files, scene)
}

fn refused(message: Str) -> CommandResult {
  CommandResult { exit_code: 2, stderr: "freight: {message}\n" }
}

fn refused_column(problem: Str) -> CommandResult {
  allowed = "The columns are currency, into, rate, valid_from, valid_to and an optional note"
  refused("exchange.csv: {problem}. {allowed}")
}

type Letter = u8 where 'A' <= it <= 'Z' or 'a' <= it <= 'z'
type Heading = absent | note | other([Letter; 3])
type Place = Int where 0 <= it <= 5

// A column to add to the example's exchange rates, which have three rows.
data Column { at: Place, heading: Heading, cells: [u8?; 3], is_padded: Bool }

fn Column.name(self) -> Text {
  match @heading {
    :absent => ""
    :note => "note"
    :other(letters) => letters.map(letter => "{Char(letter)}").join("")
  }
}

fn Column.added_to(self, file: Str) -> Text {
  var text = ""
  for row, line in file.lines() {
    cell = if row == 0 { @name() } else { @cells[row - 1].map(number => "{number}") else "" }
    var cells = line.split(',').map(old_cell => "{old_cell}")
    cells.insert(@at, if @is_padded { " {cell}\t" } else { cell })
    text += "{cells.join(",")}\n"
  }

  text
}

// Quotes and shares

test "the example is ranked and itemized" with scenarios {
  with_examples(() => {
    expect run_command(arguments) == CommandResult { stdout: expected }
  })
}

test "the example's landed costs are ranked and itemized" with scenarios {
  with_examples(() => {
    expect run_command(landed_arguments) == CommandResult { stdout: expected_landed }
  })
}

// These shares were added up by hand, from the lines of the example's quote by sea.
test "each term divides the same total differently" with scenarios {
  (term, seller, buyer) = each(
    ("EXW", "0.00", "443.86"),
    ("FCA", "76.18", "367.68"),
    ("FOB", "92.56", "351.30"),
    ("CFR", "150.91", "292.95"),
    ("DAP", "383.63", "60.23"),
    ("DDP", "443.86", "0.00"),
  )

  with_examples(() => {
    printed = run_command("{arguments} --term {term}").stdout
    expect printed.contains("m³, {term}, in USD\n")
    expect printed.contains("Total 443.86 USD: the seller pays {seller}, and the buyer {buyer}\n")
  })
}

// These shares were added up by hand, from the lines of the example's landed quote by sea.
test "a CIF seller pays the premium, and a DDP seller the duty, the tax and the broker"
    with scenarios {
  (term, seller, buyer) = each(
    ("CFR", "150.91", "1,831.59"),
    ("CIF", "175.91", "1,806.59"),
    ("DAP", "408.63", "1,573.87"),
    ("DDP", "1,982.50", "0.00"),
  )

  with_examples(() => {
    printed = run_command(landed_arguments.replace("CIF", term)).stdout
    expect printed.contains("Total 1,982.50 USD: the seller pays {seller}, and the buyer {buyer}\n")
  })
}

// These shares were added up by hand, from the lines of the example's landed quote by sea.
test "the seller pays the odd cent of each shared line, and the shares still add up"
    with scenarios {
  cif = "CIF,seller,seller,seller,seller,seller,seller,buyer"
  with_examples(() => {
    write_file("incoterms.csv", incoterm_file.replace("{cif},buyer", "{cif},shared"))
    printed = run_command(landed_arguments).stdout
    expect printed.contains(" 60.23  seller 30.12, buyer 30.11 (import clearance)\n")
    expect printed.contains(" 202.13  seller 101.07, buyer 101.06 (import clearance)\n")
    expect printed.contains(" 1,147.51  seller 573.76, buyer 573.75 (import clearance)\n")
    expect printed.contains("Total 1,982.50 USD: the seller pays 962.86, and the buyer 1,019.64\n")
  })
}

test "a quote may be in any currency" with scenarios {
  with_examples(() => {
    write_file("shipment.json", shipment_file.replace("USD", "CHF"))
    write_file("tariffs.json", tariff_file.replace("USD", "CHF"))
    write_file("exchange.csv", exchange_file.replace("USD", "CHF"))
    expect run_command(arguments) == CommandResult { stdout: expected.replace("USD", "CHF") }
  })
}

test "landed costs may be quoted in any currency" with scenarios {
  with_examples(() => {
    write_file("shipment.json", shipment_file.replace("USD", "CHF"))
    write_file("tariffs.json", tariff_file.replace("USD", "CHF"))
    write_file("exchange.csv", exchange_file.replace("USD", "CHF"))
    expect run_command(landed_arguments).stdout == expected_landed.replace("USD", "CHF")
  })
}

test "a currency that's at par with the quote's is still shown" with scenarios {
  with_examples(() => {
    write_file("exchange.csv", exchange_file.replace("1.095", "1"))
    printed = run_command(arguments).stdout
    expect printed.contains("in EUR at 1 USD\n") and printed.contains("134.90 EUR  134.90  buyer")
  })
}

// Unquotable routings

test "it exits with 1 if no routing has a price" with scenarios {
  with_examples(() => {
    write_file("tariffs.json", "[]")
    outcome = run_command(arguments)
    expect outcome.exit_code == 1
    expect outcome.stdout.contains("No routing can be quoted.")
    expect outcome.stdout.count("The tariff is missing") == 9
  })
}

test "a lapsed fuel surcharge makes its routing unquotable" with scenarios {
  with_examples(() => {
    write_file("shipment.json", shipment_file.replace("2027-02-0", "2027-03-0"))
    printed = run_command(arguments).stdout
    expect printed.contains("Unquotable: Air via Frankfurt\n")
    expect printed.contains("    The rate for Fuel expired on 2027-02-28\n")
    expect printed.count("Air via Frankfurt") == 1
  })
}

test "a surcharge with no rate at all makes its routing unquotable" with scenarios {
  no_rates = each("[]", `[], "required": false`)
  with_examples(() => {
    write_file("tariffs.json", tariff_file.replace(`[{"rate": 85}]`, no_rates))
    printed = run_command(arguments).stdout
    expect printed.contains("Unquotable: Sea via Hamburg\n") and printed.count("Sea via") == 1
    expect printed.contains("2027-01-15\n    The rate for Unstuffing is missing\n")
    expect printed.contains("1. Air via Frankfurt\n")
  })
}

test "a routing that needs a missing exchange rate is unquotable" with scenarios {
  with_examples(() => {
    write_file("exchange.csv", exchange_file.replace("EUR,USD,1.095", "GBP,USD,1.095"))
    printed = run_command(arguments).stdout
    expect printed.contains("Unquotable: Sea via Hamburg\n")
    expect printed.contains("    The exchange rate from EUR into USD expired on 2027-02-14\n")
    expect printed.contains("1. Air via Frankfurt\n")
  })
}

test "a tariff that's in two files isn't chosen between" with scenarios {
  with_examples(() => {
    write_file("others.json", tariff_file)
    outcome = run_command("{arguments} others.json")
    expect outcome.exit_code == 1
    expect outcome.stdout.count("    The tariff has more than one version in force\n") == 8
  })
}

test "cargo that's lighter than the first break is reported with its weight" with scenarios {
  with_examples(() => {
    write_file("tariffs.json", tariff_file.replace(`0, "rate": 95`, `1000, "rate": 95`))
    printed = run_command(arguments).stdout
    expect printed.contains("2027-01-15\n    The tariff has no rate for 546 kg\n")
    expect printed.contains("Unquotable: Sea via Hamburg\n") and printed.count("Sea via") == 1
  })
}

// Reading the files

test "tariffs may be spread over several files" with scenarios {
  with_examples(() => {
    write_file("others.json", tariff_file.replace("2027", "2026"))
    expect run_command("{arguments} others.json") == CommandResult { stdout: expected }
  })
}

test "every file of tariffs is read, wherever it's named" with scenarios {
  tariffs = each("tariffs.json none none", "none tariffs.json none", "none none tariffs.json")
  with_examples(() => {
    write_file("none", "[]")
    outcome = run_command(arguments.replace("tariffs.json", tariffs))
    expect outcome == CommandResult { stdout: expected }
  })
}

// The weight is no multiple of anything but a gram, and each line is as small as it can be.
test "a field that's left out has the default that README.md gives" with scenarios {
  lane = `"lane": {"carrier": "C", "mode": "sea", "from": "A", "to": "B"}`
  shipment = [
    `{"incoterm": "CFR", "currency": "USD",`,
    ` "pieces": [{"weight_kg": 1.009, "length_cm": 1, "width_cm": 1, "height_cm": 1}],`,
    ` "routings": [{"name": "Direct", "legs": [{`,
    lane,
    `, "departs": "2027-01-05", "stage": "main_carriage"}]}]}`,
  ]
  tariffs = [
    `[{`,
    lane,
    `, "valid": {"from": "2027-01-01", "to": "2027-01-31"}, "currency": "USD",`,
    `  "volumetric": {"kg_per_m3": 1000},`,
    `  "freight": {"allow_heavier_break": false, "breaks": [{"from_kg": 0, "rate": 0.001}]},`,
    `  "surcharges": [{"name": "Always", "basis": "per_shipment", "rates": [{"rate": 0}]},`,
    `    {"name": "Later", "basis": "per_shipment", "required": false,`,
    `     "rates": [{"rate": 1, "valid": {"from": "2027-01-06", "to": "2027-01-31"}}]}]}]`,
  ]

  with_examples(() => {
    write_file("s", shipment.join(""))
    write_file("t", tariffs.join(""))
    expect run_command("s t --incoterms incoterms.csv").stdout == """
      A to B: 1.009 kg, 0.000001 m³, CFR, in USD

      Rank  Routing  Total  Seller  Buyer
         1  Direct    0.00    0.00   0.00

      1. Direct
        Leg 1: A to B by sea, C, departs 2027-01-05
          Tariff of 2027-01-01 to 2027-01-31, in USD
          Volumetric 0.001 kg, chargeable 1.009 kg
          Freight  1.009 kg at 0.001/kg                    0.00  seller (main carriage)
          Always   per shipment                            0.00  seller (main carriage)
          Later    none: doesn't start until 2027-01-06    0.00  seller (main carriage)
        Total 0.00 USD: the seller pays 0.00, and the buyer 0.00

      """

    write_file("t", tariffs.join("").replace(`"required": false,`, ""))
    outcome = run_command("s t --incoterms incoterms.csv")
    expect outcome.exit_code == 1
    expect outcome.stdout.ends_with("    The rate for Later doesn't start until 2027-01-06\n")
  })
}

test "a note column, a byte-order mark, spaces and line ends change nothing" with scenarios {
  (name, text) = each(("exchange.csv", exchange_file), ("incoterms.csv", incoterm_file))
  with_examples(() => {
    write_file(name, "\u{feff}" + text.replace(",", " , ").replace("\n", ",note\r\n"))
    expect run_command(arguments) == CommandResult { stdout: expected }
  })
}

test "a term in the Incoterm table may have a no-break space, which has to match" with scenarios {
  with_examples(() => {
    write_file("incoterms.csv", incoterm_file.replace("DAP", "DAP\u{a0}"))
    expect run_command(arguments) == CommandResult { stdout: expected }
    expect run_command("{arguments} --term DAP\u{a0}").stdout.contains("the seller pays 383.63,")
    expect run_command("{arguments} --term DAP") == refused("incoterms.csv: has no row for DAP")
    write_file("incoterms.csv", incoterm_file.replace("DAP", "\u{a0}"))
    expect run_command(arguments) == refused("incoterms.csv: term: can't be blank, on line 10")
  })
}

test "names that differ only by a zero-width character are different names" with scenarios {
  with_examples(() => {
    write_file("tariffs.json", tariff_file.replace("Unstuffing", "Stuffing\u{200b}"))
    printed = run_command(arguments).stdout
    expect printed.count("    Stuffing") == 2 and printed.contains("Total 443.86 USD")
  })
}

test "an exchange rate that's cut short at the end of its file is read as it stands"
    with scenarios {
  with_examples(() => {
    write_file("tariffs.json", tariff_file.replace("EUR", "USD"))
    header = "currency,into,valid_from,valid_to,rate"
    write_file("exchange.csv", "{header}\nCNY,USD,2027-01-01,2027-03-31,0.1")
    expect run_command(arguments).stdout.contains(", in CNY at 0.1 USD\n")
  })
}

// Refusals

test "an option that's given twice is refused, so that neither value is dropped" with scenarios {
  (option, value) =
    each(("--exchange", "rates.csv"), ("--incoterms", "terms.csv"), ("--term", "DAP"))
  with_examples(() => {
    write_file("rates.csv", exchange_file.replace("EUR,USD,1.095", "GBP,USD,1.095"))
    write_file("terms.csv", incoterm_file.replace("FOB,seller", "FOB,buyer"))
    outcome = run_command("{arguments} --term FOB {option} {value}")
    expect outcome.exit_code == 2 and outcome.stdout == ""
    expect outcome.stderr.contains("{option} was given twice")
  })
}

test "a missing file or a huge amount is refused" with scenarios {
  with_examples(() => {
    expect run_command("{arguments} x") == refused("x: no such file or folder")
    write_file("shipment.json", shipment_file.replace(`"count": 3`, `"count": 3000000000000`))
    expect run_command(arguments) == refused("an amount is too large to work out exactly")
  })
}

test "landed costs that are missing, huge or given twice are refused" with scenarios {
  with_examples(() => {
    expect run_command("{arguments} --landed x") == refused("x: no such file or folder")
    twice = run_command("{landed_arguments} --landed landed.json")
    expect twice.exit_code == 2 and twice.stderr.contains("--landed was given twice")
    write_file("landed.json", landed_json.replace("30100", "92233720368547758"))
    expect run_command(landed_arguments) == refused("an amount is too large to work out exactly")
  })
}

test "a mistake in the shipment is refused, with its place" with scenarios {
  (right, wrong, message) = each(
    (`"count": 3`, `"count": 0`, `"pieces[0].count": must be above 0`),
    (`"count"`, `"cuont"`, `"pieces[0]": line 5: cuont isn't allowed here. Did you mean count?`),
    (`18.5`, `0`, `"pieces[0].weight_kg": must be above 0`),
    (`18.5`, `18.5001`, `"pieces[0].weight_kg": must have at most 3 digits after the point`),
    (`60`, `0`, `"pieces[0].length_cm": must be above 0`),
    (`60`, `60.001`, `"pieces[0].length_cm": must have at most 2 digits after the point`),
    (`Later sailing`, ` `, `"routings[2].name": can't be blank`),
    (`USD`, `US`, `"currency": must be three capital letters, such as USD`),
  )

  with_examples(() => {
    write_file("shipment.json", shipment_file.replace(right, wrong))
    expect run_command(arguments) == refused("shipment.json: {message}")
  })
}

test "a mistake in a tariff is refused, with its place" with scenarios {
  (right, wrong, message) = each(
    (`1.8`, `-1.8`, `"[0].freight.breaks[0].rate": can't be negative`),
    (
      `minimum`,
      `minimun`,
      `"[0].freight": line 9: minimun isn't allowed here. Did you mean minimum?`,
    ),
    (`350`, `350.001`, `"[0].freight.minimum": must have at most 2 digits after the point`),
    (`500`, `0`, `"[0].freight.breaks": must be in rising order of from_kg, with no weight twice`),
    (`2027-12-31`, `2026-12-31`, `"[0].valid": ends before it starts`),
    (`2027-12-31`, `2027-02-30`, `"[0].valid.to": must be a date, such as 2026-01-02`),
    (`Unstuffing`, `Stuffing`, `"[2].surcharges": must have different names`),
    (`6000`, `0`, `"[1].volumetric.cm3_per_kg": must be above 0`),
    (`333`, `0`, `"[3].volumetric.kg_per_m3": must be above 0`),
    (`0.5,`, `0,`, `"[1].round_up_to_kg": must be above 0`),
    (`350`, `-350`, `"[0].freight.minimum": can't be negative`),
    (`350`, `350, "minimum": 1`, `"[0].freight.minimum": appears twice`),
    (`1.8`, `1.80001`, `"[0].freight.breaks[0].rate": must have at most 4 digits after the point`),
    (`200}`, `-200}`, `"[0].surcharges[0].rates[0].rate": can't be negative`),
    (`"required": false`, `"required": null`, `"[1].surcharges[1].required": is null`),
    (`"dutiable": false`, `"dutiable": null`, `"[2].surcharges[2].dutiable": is null`),
    (`"allow_heavier_break": false,`, "", `"[0].freight.allow_heavier_break": is needed`),
  )

  with_examples(() => {
    write_file("tariffs.json", tariff_file.replace(right, wrong))
    expect run_command(arguments) == refused("tariffs.json: {message}")
  })
}

test "a mistake in the landed costs is refused, with its place" with scenarios {
  broker = `{"name": "Brokerage", "currency": "USD", "covers": "loading", "rates": []}, `
  (right, wrong, message): (Str, Text, Str) = each(
    (`30100`, `0`, `"goods.items[0].value": must be above 0`),
    (`30100`, `1.001`, `"goods.items[0].value": must have at most 2 digits after the point`),
    (`4.7`, `-4.7`, `"goods.items[0].duty_rates[0].rate": can't be negative`),
    (`, "duty_rates": [{"rate": 4.7}]`, "", `"goods.items[0].duty_rates": is needed`),
    (`CNY`, `yuan`, `"goods.currency": must be three capital letters, such as USD`),
    (`25`, `-25`, `"insurance.minimum": can't be negative`),
    (`{"minimum": 25, "rates": [{"rate": 0.35}]}`, `null`, `"insurance": is null`),
    (`[{"rate": 19}]`, `null`, `"tax_rates": is null`),
    (`tax_rates`, `tax_rate`, `line 12: tax_rate isn't allowed here. Did you mean tax_rates?`),
    (`"covers": "import_clearance", `, "", `"fees[0].covers": is needed`),
    (`"fees": [`, `"fees": [` + broker, `"fees": must have different names`),
    (`"cif"`, `"fob"`, `"valuation": must be cif or goods_only`),
    (landed_json, `{}`, `"goods": is needed`),
    (
      landed_json,
      `{"goods": {"currency": "USD", "items": []}}`,
      `"goods.items": must have at least one item`,
    ),
  )

  with_examples(() => {
    write_file("landed.json", landed_json.replace(right, wrong))
    expect run_command(landed_arguments) == refused("landed.json: {message}")
  })
}

test "no name in a JSON file may start or end with a space" with scenarios {
  (file, text, field, name) = each(
    ("shipment.json", shipment_file, "incoterm", "FOB"),
    ("shipment.json", shipment_file, "routings[2].name", "Later sailing"),
    ("shipment.json", shipment_file, "routings[0].legs[1].lane.carrier", "Skyway"),
    ("shipment.json", shipment_file, "routings[0].legs[0].lane.from", "Suzhou"),
    ("shipment.json", shipment_file, "routings[0].legs[2].lane.to", "Munich"),
    ("tariffs.json", tariff_file, "[1].lane.carrier", "Skyway"),
    ("tariffs.json", tariff_file, "[0].lane.from", "Suzhou"),
    ("tariffs.json", tariff_file, "[0].lane.to", "Shanghai"),
    ("tariffs.json", tariff_file, "[1].surcharges[0].name", "Fuel"),
    ("landed.json", landed_json, "goods.items[1].name", "Shades"),
    ("landed.json", landed_json, "fees[0].name", "Brokerage"),
  )

  space = each(" ", "\t", "\u{a0}")
  padded = each("{space}{name}", "{name}{space}")
  with_examples(() => {
    write_file(file, text.replace(json.quote(name), json.quote(padded)))
    expect run_command(landed_arguments)
      == refused("{file}: \"{field}\": can't start or end with a space")
  })
}

test "a term that the table doesn't settle is refused" with scenarios {
  with_examples(() => {
    expect run_command("{arguments} --term DDU") == refused("incoterms.csv: has no row for DDU")
    write_file("incoterms.csv", incoterm_file.replace("FAS", "FOB"))
    expect run_command(arguments) == refused("incoterms.csv: has 2 rows for FOB")
    write_file("incoterms.csv", incoterm_file.replace("FOB,seller", "FOB,"))
    problem = "is empty, but must be one of the allowed values (seller, buyer, shared), on line 5"
    expect run_command(arguments) == refused("incoterms.csv: export_clearance: {problem}")
  })
}

test "a mistake in the exchange rates is refused, with its line" with scenarios {
  (right, wrong, message) = each(
    ("0.1385", "0", "rate: must be above 0"),
    ("0.1385", "0.13850000001", "rate: must be a number with at most 10 decimal places"),
    ("0.1385", "0,1385", "a row has a different number of cells than the header"),
    ("CNY", "cny", "currency: must be three capital letters, such as USD"),
    ("2027-03-31", "2026-03-31", "valid_to is before valid_from"),
  )

  with_examples(() => {
    write_file("exchange.csv", exchange_file.replace(right, wrong))
    expect run_command(arguments) == refused("exchange.csv: {message}, on line 2")
  })
}

test "nothing in the exchange rates goes unread, except a note" (column: Column) with scenarios {
  outcome = match column.heading {
    :other(_) => refused_column("the column \"{column.name()}\" isn't allowed")
    :absent if column.cells.any(cell => cell is not none) =>
      refused_column("column {column.at + 1} has no heading, but isn't empty")
    :absent | :note => CommandResult { stdout: expected }
  }

  with_examples(() => {
    write_file("exchange.csv", column.added_to(exchange_file))
    expect run_command(arguments) == outcome
  })
}

test "a column is refused even if it follows ignored ones, or no rate is needed" with scenarios {
  row = "\nGBP,USD,1.3,2027-01-01,2027-03-31"
  (rest, problem): (Text, Str) = each(
    (",note,,per{row},a,,100", `the column "per" isn't allowed`),
    (",,note,{row},,a,100", "column 8 has no heading, but isn't empty"),
    (",Note{row},a", `the column "Note" isn't allowed`),
    (",notes{row},a", `the column "notes" isn't allowed`),
    (",units", `the column "units" isn't allowed`),
  )

  with_examples(() => {
    write_file("tariffs.json", tariff_file.replace("CNY", "USD").replace("EUR", "USD"))
    write_file("exchange.csv", "currency,into,rate,valid_from,valid_to{rest}")
    expect run_command(arguments) == refused_column(problem)
  })
}

// Control codes in names

test "the name of a routing can't send control codes to the terminal" with scenarios {
  with_examples(() => {
    write_file(
      "shipment.json",
      shipment_file.replace(" via ", `\u001b\n`).replace("Later", `\u001b`),
    )
    outcome = run_command(arguments)
    expect outcome.exit_code == 0 and not outcome.stdout.contains("\u{1b}")
    expect outcome.stdout.lines().size == expected.lines().size
  })
}

test "nor can the name of a carrier, a place or a surcharge" with scenarios {
  (name, hostile) = (each("Blue Line", "Suzhou", "Bunker", "Fuel"), `\u001b\nx`)
  with_examples(() => {
    // The fuel surcharge has lapsed by then, so its name is in a reason.
    later = shipment_file.replace("2027-02-0", "2027-03-0")
    write_file("shipment.json", later)
    plain = run_command(arguments).stdout
    write_file("shipment.json", later.replace(name, hostile))
    write_file("tariffs.json", tariff_file.replace(name, hostile))
    printed = run_command(arguments).stdout
    expect plain.contains(name) and not printed.contains("\u{1b}")
    expect printed.lines().size == plain.lines().size
  })
}

test "nor can the name of an item or a fee" with scenarios {
  with_examples(() => {
    write_file("landed.json", landed_json.replace(each("Shades", "Brokerage"), `\u001b\nx`))
    outcome = run_command(landed_arguments)
    expect outcome.exit_code == 0 and not outcome.stdout.contains("\u{1b}")
    expect outcome.stdout.lines().size == expected_landed.lines().size
  })
}
