// This folder has the owner's worked cases, by subject. Each runs the real main, and checks all
// that it prints. This file runs them, and has what they share.
import server/scenarios { CommandResult, run_command }
import /src/main
import /src/samples { incoterm_file }
import /src/writers {
  Lane, Tariff, covers, hundred_kg, leg, object, routing, shipment_file, surcharge, tariff,
  tariff_file, undated,
}

// `landed` has the fields of the landed file, and `exchange` has the rows of the exchange rates.
// If either is empty, its option is left out.
pub data Case {
  term: Text,
  routings: List<Text>,
  tariffs: List<Tariff>,
  more_tariffs: List<Tariff> = [],  // in a second file
  pieces: List<Text> = [hundred_kg],
  landed: List<Text> = [],
  exchange: List<Text> = [],
  exchange_header: Text = "currency,into,rate,valid_from,valid_to",
  incoterms: Text = incoterm_file,
}

fn Case.expect_outcome(self, outcome: CommandResult) {
  shipment = shipment_file(@term, @routings, @pieces)
  (tariffs, more_tariffs) = (tariff_file(@tariffs), tariff_file(@more_tariffs))
  landed = object(@landed)
  exchange = "{@exchange_header}\n{@exchange.join("\n")}"
  files: [(Str, [u8])] = [
    ("s", shipment),
    ("t", tariffs),
    ("more", more_tariffs),
    ("i", @incoterms),
    ("x", exchange),
    ("landed.json", landed),
  ]
  var command = "s t"
  if not @more_tariffs.is_empty() { command += " more" }
  command += " --incoterms i"
  if not @exchange.is_empty() { command += " --exchange x" }
  if not @landed.is_empty() { command += " --landed landed.json" }
  scenarios.run(main.main, autostart: false, files: files, () => {
    expect run_command(command) == outcome
  })
}

pub fn Case.expect_report(self, report: Str, exit_code: u8 = 0) {
  @expect_outcome(CommandResult { exit_code, stdout: report })
}

pub fn Case.expect_refusal(self, message: Str) {
  @expect_outcome(CommandResult { exit_code: 2, stderr: "freight: {message}\n" })
}

// An Incoterm table with the example's columns, and just these rows.
pub fn table_of(rows: [Text]) -> Text { "{incoterm_file.lines()[0]}\n{rows.join("\n")}\n" }

pub const blue = Lane { carrier: "Blue Line", mode: "sea", from: "Shanghai", to: "Hamburg" }
pub const red = Lane { ..blue, carrier: "Red Line" }
pub const jade = Lane { carrier: "Jade", mode: "road", from: "Suzhou", to: "Shanghai" }
pub const adler = Lane { carrier: "Adler", mode: "road", from: "Hamburg", to: "Munich" }
pub const skyway = Lane { carrier: "Skyway", mode: "air", from: "Shanghai", to: "Munich" }

// One flight, whose freight is 500.00.
pub fn by_air(term: Str, landed: [Text]) -> Case {
  routings: List<Text> = [routing("Air", [leg(skyway, "2027-02-01")])]
  Case { term, routings, tariffs: [tariff(skyway, "5")], landed }
}

pub fn cover(rate: Int) -> Text {
  surcharge("Cover", [undated("{rate}")], [covers("insurance")])
}

pub fn unloading(name: Str, rate: Int) -> Text {
  surcharge(name, [undated("{rate}")], [covers("unloading")])
}
