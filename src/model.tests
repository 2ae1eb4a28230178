// Compares the whole command with a plain model of the spec. The model uses whole numbers, and
// shares no code with the program.
import server/scenarios { run_command }
import ./main
import ./samples { incoterm_file }

type Small = Int where 1 <= it <= 9
type Day = Int where 1 <= it <= 9
type Cents = Int where 0 <= it <= 999
type Length = Int where 10 <= it <= 90

data Package { count: Small, kg: Small, cm: Length }

// A tariff. Its breaks are at 0, 10 and 30 kg, and it rounds up to a whole kg.
data Terms {
  density_tens: Small,
  rates: [Cents; 3],
  minimum: Cents,
  allows_heavier: Bool,
  is_in_euros: Bool,
  fuel_percent: Small,  // charged from day 3 to day 6
  handling: Cents,      // an origin terminal's cost
}

// The early tariff is valid to day 4, and the late one from day 5 to day 8.
data Carrier { early: Terms, late: Terms }

// A journey has three legs, with one carrier and one stage for each.
const stages = ["pre_carriage", "main_carriage", "on_carriage"]

table Term | sellers_legs: Int | name_in_file: Str {
  exw      | 0                 | "EXW"
  fob      | 1                 | "FOB"
  cfr      | 2                 | "CFR"
  dap      | 3                 | "DAP"
}

fn rounded(numerator: Int, denominator: Int) -> Int {
  numerator / denominator + if numerator % denominator * 2 >= denominator { 1 } else { 0 }
}

fn model_freight(package: Package, terms: Terms) -> Int {
  cm3 = package.count * package.cm * package.cm * package.cm
  var kg = package.count * package.kg
  while kg * 1_000_000 < cm3 * terms.density_tens * 10 { kg += 1 }

  // Where it's allowed, try declaring every heavier weight.
  heaviest = if terms.allows_heavier { kg + 30 } else { kg }
  var best = Int.max_value()
  for declared in kg..=heaviest {
    rate = terms.rates[if declared < 10 { 0 } else if declared < 30 { 1 } else { 2 }]
    best = min(best, declared * rate)
  }

  max(best, terms.minimum)
}

// Returns the total and the seller's share, or none if a tariff has expired.
fn model_quote(package: Package, carriers: [Carrier], days: [Day], term: Term) -> (Int, Int)? {
  var total = 0, seller = 0
  for leg, day in days {
    if day > 8 { return none }
    terms = if day <= 4 { carriers[leg].early } else { carriers[leg].late }
    freight = model_freight(package, terms)
    fuel = if 3 <= day <= 6 { rounded(freight * terms.fuel_percent, 100) } else { 0 }
    exchange = if not terms.is_in_euros { 100 } else if day <= 5 { 107 } else { 113 }
    carriage = rounded(freight * exchange, 100) + rounded(fuel * exchange, 100)
    handling = rounded(terms.handling * exchange, 100)
    total += carriage + handling
    if leg < term.sellers_legs {
      seller += carriage + handling
    } else if leg == 1 and term == :fob {
      seller += handling
    }
  }

  (total, seller)
}

fn dollars(cents: Int) -> Text { "{(cents / 100).with_commas()}.{(cents % 100).zero_pad(2)}" }

// The files are written with parentheses and single quotes, which need no escapes here.
fn as_json(text: Str) -> Text { text.replace("(", "\{").replace(")", "}").replace("'", "\"") }

fn lane(leg: Int) -> Text {
  "'lane': ('carrier': 'C{leg}', 'mode': 'road', 'from': 'P{leg}', 'to': 'P{leg + 1}')"
}

fn valid(from: Int, to: Int) -> Text {
  "'valid': ('from': '2027-01-0{from}', 'to': '2027-01-0{to}')"
}

fn tariff(leg: Int, terms: Terms, from: Int, to: Int) -> Text {
  rates = terms.rates.map(rate => dollars(rate))
  """
    ({lane(leg)}, {valid(from, to)}, 'currency': '{if terms.is_in_euros { "EUR" } else { "USD" }}',
     'volumetric': ('kg_per_m3': {terms.density_tens}0), 'round_up_to_kg': 1,
     'freight': ('minimum': {dollars(terms.minimum)}, 'allow_heavier_break': {terms.allows_heavier},
       'breaks': [('from_kg': 0, 'rate': {rates[0]}), ('from_kg': 10, 'rate': {rates[1]}),
         ('from_kg': 30, 'rate': {rates[2]})]),
     'surcharges': [
       ('name': 'Fuel', 'basis': 'percent_of_freight',
        'rates': [('rate': {terms.fuel_percent}, {valid(3, 6)})]),
       ('name': 'Handling', 'basis': 'per_shipment', 'covers': 'origin_terminal',
        'rates': [('rate': {dollars(terms.handling)})])])
    """
}

fn tariff_file(carriers: [Carrier]) -> Text {
  var tariffs = List<Text>()
  for leg, carrier in carriers {
    tariffs += [tariff(leg, carrier.late, 5, 8), tariff(leg, carrier.early, 1, 4)]
  }

  as_json("[{tariffs.join(",")}]")
}

fn shipment_file(package: Package, journeys: [List<Day>], term: Term) -> Text {
  var routings = List<Text>()
  for at, days in journeys {
    legs = List.filled_by(3, leg => {
      "({lane(leg)}, 'departs': '2027-01-0{days[leg]}', 'stage': '{stages[leg]}')"
    })

    routings.push("('name': 'R{at}', 'legs': [{legs.join(",")}])")
  }

  sides = "'length_cm': {package.cm}, 'width_cm': {package.cm}, 'height_cm': {package.cm}"
  as_json("""
    ('incoterm': '{term.name_in_file}', 'currency': 'USD', 'routings': [{routings.join(",")}],
     'pieces': [('count': {package.count}, 'weight_kg': {package.kg}, {sides})])
    """)
}

const exchange_file = """
  currency,into,rate,valid_from,valid_to
  EUR,USD,1.07,2027-01-01,2027-01-05
  EUR,USD,1.13,2027-01-06,2027-01-09
  """

test "the ranking and the shares match the model's" (
  package: Package,
  carriers: [Carrier; 3],
  departures: [[Day; 3]; 4],
  term: Term,
) with scenarios {
  journeys = departures.map(days => days.sorted())
  var quotes = List<(Int, Int, Int)>(), unquotable = List<Text>()
  for at, days in journeys {
    match model_quote(package, carriers, days, term) {
      some((total, seller)) => quotes.push((total, at, seller))
      none => unquotable.push("Unquotable: R{at}")
    }
  }

  var ranking: List<Text> = [
    if quotes.is_empty() { "No routing can be quoted." } else { "Rank Routing Total Seller Buyer" },
  ]
  for rank, (total, at, seller) in quotes.sorted() {
    ranking.push("{rank + 1} R{at} {dollars(total)} {dollars(seller)} {dollars(total - seller)}")
  }

  shipment = shipment_file(package, journeys, term)
  tariffs = tariff_file(carriers)
  files: [(Str, [u8])] = [
    ("s", shipment),
    ("t", tariffs),
    ("i", incoterm_file),
    ("x", exchange_file),
  ]
  scenarios.run(main.main, autostart: false, files: files, () => {
    outcome = run_command("s t --incoterms i --exchange x")
    expect outcome.stderr == ""
    expect outcome.exit_code == if quotes.is_empty() { 1 } else { 0 }

    summary = outcome.stdout.split_text("\n\n").get(1) else panic("the ranking follows the heading")
    expect summary.lines().map(line => line.words().list().join(" ")) == ranking
    expect outcome.stdout.lines().filter(line => line.starts_with("Unquotable")).join("\n")
      == unquotable.join("\n")
  })
}
