// Reads the user's files. A mistake in one is reported under that file's name.
import cli
import csv
import io
import json { Json }
import ./exchange { ExchangeRate }
import ./incoterms { Incoterm, find_incoterm }

pub data BadInput { message: Text }

fn read_with<T: Owned, E: Shown>(file: cli.File, decode: fn(Str) -> T fails E) -> T {
  text = io.read_text(file.path()) catch e { fail BadInput { message: "{e.unquoted()}" } }
  decode(text) catch e { fail BadInput { message: "{file.text()}: {e}" } }
}

pub fn read_json<T: Json + Owned>(file: cli.File) -> T {
  read_with(file, text => json.decode_strict<T>(text))
}

pub fn read_incoterm(file: cli.File, term: Str) -> Incoterm {
  read_with(file, text => find_incoterm(decode_csv<Incoterm>(text), term))
}

pub fn read_exchange(file: cli.File) -> List<ExchangeRate> {
  read_with(file, text => decode_exchange(text))
}

fn decode_csv<T: csv.Csv + Owned>(text: Str) -> List<T> {
  csv.decode<T>(text, ',', csv.RecordOptions { trim_cells: true })
}

fn decode_exchange(text: Str) -> List<ExchangeRate> {
  rates = decode_csv<ExchangeRate>(text)
  check_exchange_columns(text)
  rates
}

type ExtraColumn = named(Text) | unnamed(at: Size)

ExtraColumn is Shown {
  fn text(self) -> Text {
    problem = match self {
      :named(heading) => "the column \"{heading}\" isn't allowed"
      :unnamed(at) => "column {at + 1} has no heading, but isn't empty"
    }

    used = csv.column_names<ExchangeRate>().join(", ")
    "{problem}. The columns are {used} and an optional note"
  }
}

const padding = ascii_set(" \t")  // what csv's `trim_cells` drops

// Refuses a column that would go unread, since it may change what a rate means, as "units" does.
fn check_exchange_columns(text: Str) {
  allowed = csv.column_names<ExchangeRate>() + ["note", ""]
  var reader = csv.named_reader(text, ',')
  headings: List<Text> = reader.names.map(name => name.trim_chars(padding))
  for heading in headings {
    if not allowed.has(heading) { fail ExtraColumn.named(heading) }
  }

  while reader.next() {
    for at, cell in reader.row {
      if headings[at] == "" and cell.trim_chars(padding) != "" { fail ExtraColumn.unnamed(at) }
    }
  }
}
