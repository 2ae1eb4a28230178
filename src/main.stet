// The command. Only this module and inputs.stet use ports, and the others work on plain values.
import cli
import io
import system
import ./amounts { TooLarge }
import ./inputs { BadInput, read_exchange, read_incoterm, read_json }
import ./landed_file { LandedFile }
import ./legs { Market }
import ./quotes
import ./report
import ./shipments { Shipment }
import ./tariffs { Tariff }

type TariffFiles = List<cli.File> where it.size > 0, "name at least one file of tariffs"

// Prices a shipment's routings from carriers' tariffs, ranks them, and splits each quote
// between the seller and the buyer.
data Options {
  shipment: cli.File,    // the cargo and its routings, as JSON
  tariffs: TariffFiles,  // lists of tariffs, as JSON
  incoterms: cli.File,   // who pays what under each term, as CSV
  term: Text?,           // use this term in place of the shipment's
  exchange: cli.File?,   // exchange rates, as CSV
  landed: cli.File?,     // the goods, and their insurance, duty, tax and fees, as JSON
}

Options is cli.Cli {
  shipment as "SHIPMENT", tariffs as "TARIFFS", term as "--term TERM"
}

// Returns the report, and whether it has any quote.
fn run(options: Options) -> (Text, Bool) {
  shipment = read_json<Shipment>(options.shipment)
  incoterm = read_incoterm(options.incoterms, options.term else shipment.incoterm)
  market = Market {
    tariffs: options.tariffs.flat_map(file => read_json<List<Tariff>>(file)),
    exchange: if options.exchange is some(file) { read_exchange(file) } else { [] },
  }

  landed_file = options.landed.map(file => read_json<LandedFile>(file))
  comparison = quotes.compare(shipment, incoterm, market, landed_file) catch TooLarge(e) {
    fail BadInput { message: "{e}" }
  }

  (report.render(shipment, incoterm, comparison), not comparison.ranked.is_empty())
}

fn main() -> u8 {
  options = cli.read<Options>("freight", reject_repeats: true) catch e { return cli.report(e) }
  (text, has_quote) = run(options) catch e {
    return io.report(2, "freight: {system.unquoted_line(e.message)}")
  }

  io.write_stdout(text) catch e { return io.report(3, "freight: output was lost: {e}") }
  if has_quote { 0 } else { 1 }
}
