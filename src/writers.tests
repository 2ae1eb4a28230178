// Writes the JSON of the input files, for tests. A "field" here is the text `"name": value`.

pub fn object(fields: [Text]) -> Text { "\{{fields.join(", ")}}" }
pub fn list(name: Str, items: [Text]) -> Text { "\"{name}\": [{items.join(", ")}]" }
fn string(name: Str, value: Str) -> Text { "\"{name}\": \"{value}\"" }
fn number(name: Str, digits: Str) -> Text { "\"{name}\": {digits}" }
fn nested(name: Str, fields: [Text]) -> Text { "\"{name}\": {object(fields)}" }

// Rates

fn valid(from: Str, to: Str) -> Text { nested("valid", [string("from", from), string("to", to)]) }

pub fn undated(rate: Str) -> Text { object([number("rate", rate)]) }

pub fn dated(rate: Str, from: Str, to: Str) -> Text {
  object([number("rate", rate), valid(from, to)])
}

// The shipment

pub data Lane { carrier: Text, mode: Text, from: Text, to: Text }

fn Lane.field(self) -> Text {
  ends: List<Text> = [string("from", @from), string("to", @to)]
  nested("lane", [string("carrier", @carrier), string("mode", @mode)] + ends)
}

pub fn leg(lane: Lane, departs: Str, stage: Str = "main_carriage") -> Text {
  object([lane.field(), string("departs", departs), string("stage", stage)])
}

pub fn routing(name: Str, legs: [Text]) -> Text {
  object([string("name", name), list("legs", legs)])
}

pub const hundred_kg = `{"weight_kg": 100, "length_cm": 50, "width_cm": 50, "height_cm": 50}`

pub fn shipment_file(term: Str, routings: [Text], pieces: [Text] = [hundred_kg]) -> Text {
  object([
    string("incoterm", term),
    string("currency", "USD"),
    list("pieces", pieces),
    list("routings", routings),
  ])
}

// Tariffs

pub fn covers(cost: Str) -> Text { string("covers", cost) }

pub fn surcharge(
  name: Str,
  rates: [Text],
  fields: [Text] = [],
  basis: Str = "per_shipment",
) -> Text {
  object([string("name", name), string("basis", basis), list("rates", rates)] + fields)
}

// What's none is left out of the file.
pub data Tariff {
  lane: Lane,
  breaks: List<(Int, Text)>,  // the weight that each starts at, and its rate
  surcharges: List<Text> = [],
  first_day: Text = "2027-01-01",
  last_day: Text = "2027-12-31",
  currency: Text = "USD",
  volumetric: Text = `"cm3_per_kg": 6000`,
  round_up_to_kg: Text? = none,
  per: Text? = none,
  minimum: Text? = none,
  allow_heavier_break: Bool = false,
}

// A tariff with one rate for any weight.
pub fn tariff(lane: Lane, rate: Str, surcharges: [Text] = []) -> Tariff {
  Tariff { lane, breaks: [(0, rate)], surcharges }
}

fn Tariff.freight_field(self) -> Text {
  breaks = @breaks.map(((kg, rate)) => object([number("from_kg", "{kg}"), number("rate", rate)]))
  var fields: List<Text> = ["\"allow_heavier_break\": {@allow_heavier_break}"]
  if @per is some(unit) { fields.push(string("per", unit)) }
  if @minimum is some(minimum) { fields.push(number("minimum", minimum)) }
  nested("freight", fields + [list("breaks", breaks)])
}

fn Tariff.written(self) -> Text {
  var fields: List<Text> = [
    @lane.field(),
    valid(@first_day, @last_day),
    string("currency", @currency),
    nested("volumetric", [@volumetric]),
    @freight_field(),
    list("surcharges", @surcharges),
  ]

  if @round_up_to_kg is some(step) { fields.push(number("round_up_to_kg", step)) }
  object(fields)
}

pub fn tariff_file(tariffs: [Tariff]) -> Text {
  "[{tariffs.map(version => version.written()).join(", ")}]"
}

// Landed costs

pub fn item(name: Str, value: Str, duty_rates: [Text]) -> Text {
  object([string("name", name), number("value", value), list("duty_rates", duty_rates)])
}

pub fn goods(currency: Str, items: [Text]) -> Text {
  nested("goods", [string("currency", currency), list("items", items)])
}

pub fn insurance(rates: [Text], fields: [Text] = []) -> Text {
  nested("insurance", fields + [list("rates", rates)])
}

pub fn fee(name: Str, currency: Str, cost: Str, rates: [Text]) -> Text {
  object([string("name", name), string("currency", currency), covers(cost), list("rates", rates)])
}
