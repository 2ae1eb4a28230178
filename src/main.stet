// The command. It reads the files, and leaves the pricing to modules that use no ports.
import cli
import csv
import io
import json { Json }
import system
import ./amounts { TooLarge }
import ./exchange { ExchangeRate, check_columns }
import ./incoterms { Incoterm, find_incoterm }
import ./landed { Landed }
import ./legs { Market }
import ./quotes
import ./report
import ./shipments { Shipment }
import ./tariffs { Tariff }

type TariffFiles = List<cli.File> where it.size > 0, "name at least one file of tariffs"

// Prices a shipment's routings from carriers' tariffs, ranks them, and splits each quote
// between the seller and the buyer.
data Options {
  shipment: cli.File,    // the cargo and its routings, as JSON
  tariffs: TariffFiles,  // lists of tariffs, as JSON
  incoterms: cli.File,   // who pays what under each term, as CSV
  term: Text?,           // use this term in place of the shipment's
  exchange: cli.File?,   // exchange rates, as CSV
  landed: cli.File?,     // the goods, and their insurance, duty, tax and fees, as JSON
}

Options is cli.Cli {
  shipment as "SHIPMENT", tariffs as "TARIFFS", term as "--term TERM"
}

data BadInput { message: Text }

fn read_file(file: cli.File) -> Text {
  io.read_text(file.path()) catch e { fail BadInput { message: "{e.unquoted()}" } }
}

fn read_json<T: Json + Owned>(file: cli.File) -> T {
  text = read_file(file)
  json.decode_strict<T>(text) catch e { fail BadInput { message: "{file.text()}: {e}" } }
}

fn decode_csv<T: csv.Csv + Owned>(file: cli.File, text: Str) -> List<T> {
  csv.decode<T>(text, ',', csv.RecordOptions { trim_cells: true }) catch e {
    fail BadInput { message: "{file.text()}: {e}" }
  }
}

fn read_exchange(file: cli.File) -> List<ExchangeRate> {
  text = read_file(file)
  rates = decode_csv<ExchangeRate>(file, text)
  check_columns(text) catch e { fail BadInput { message: "{file.text()}: {e}" } }
  rates
}

// Returns the report, and whether it has any quote.
fn run(options: Options) -> (Text, Bool) {
  shipment = read_json<Shipment>(options.shipment)
  rows = decode_csv<Incoterm>(options.incoterms, read_file(options.incoterms))
  incoterm = find_incoterm(rows, options.term else shipment.incoterm) catch e {
    fail BadInput { message: "{options.incoterms.text()}: {e}" }
  }

  market = Market {
    tariffs: options.tariffs.flat_map(file => read_json<List<Tariff>>(file)),
    exchange: if options.exchange is some(file) { read_exchange(file) } else { [] },
  }

  landed: Landed? = if options.landed is some(file) { read_json<Landed>(file) } else { none }
  comparison = quotes.compare(shipment, incoterm, market, landed) catch TooLarge(e) {
    fail BadInput { message: "{e}" }
  }

  (report.render(shipment, incoterm, comparison), not comparison.ranked.is_empty())
}

fn main() -> u8 {
  options = cli.read<Options>("freight", reject_repeats: true) catch e { return cli.report(e) }
  (text, has_quote) = run(options) catch e {
    return io.report(2, "freight: {system.unquoted_line(e.message)}")
  }

  io.write_stdout(text) catch e { return io.report(3, "freight: output was lost: {e}") }
  if has_quote { 0 } else { 1 }
}
