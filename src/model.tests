// Compares the whole command with a plain model of the spec. The model uses whole numbers, and
// shares no code with the program.
import server/scenarios { run_command }
import ./main

type Small = Int where 1 <= it <= 9
type Day = Int where 1 <= it <= 9
type Cents = Int where 0 <= it <= 999
type Length = Int where 10 <= it <= 90

type Grams = Int where 1 <= it <= 9000

data Package { count: Small, grams: Grams, cm: Length }

table Per | grams: Int | in_file: Str | label: Str {
  kg      | 1000       | "kg"         | "kg"
  hundred | 100_000    | "100kg"      | "100 kg"
  tonne   | 1_000_000  | "tonne"      | "t"
}

table Step | grams: Int {
  half_kg  | 500
  whole_kg | 1000
}

type Factor = density_tens(Small) | divisor_thousands(Small)

type Basis =
  | per_shipment
  | per_actual_kg
  | per_chargeable_kg
  | per_chargeable_tonne
  | percent_of_freight

// A surcharge. Here and in Terms, a field that's none is left out of the file.
data Extra {
  basis: Basis,
  rate: Cents,
  minimum: Cents?,
  required: Bool?,
  covers: Column?,
  dutiable: Bool?,
  is_seasonal: Bool,  // Then its rate is valid from day 3 to day 6, and otherwise always.
}

// A tariff. Its breaks are at 0, 10 and 30 kg.
data Terms {
  factor: Factor,
  step: Step?,
  per: Per?,
  rates: [Cents; 3],
  minimum: Cents?,
  allows_heavier: Bool,
  is_in_euros: Bool,
  extras: [Extra; 2],
}

// The early tariff is valid to day 4, and the late one from day 5 to day 8.
data Carrier { early: Terms, late: Terms }

// The columns of the Incoterm table.
type Column =
  | export_clearance
  | pre_carriage
  | origin_terminal
  | loading
  | main_carriage
  | insurance
  | destination_terminal
  | import_clearance
  | on_carriage
  | unloading

type Cell = seller | buyer | shared

// Who pays each column.
data Term { cells: [Cell; 10] }

// Every order of stages that up to three legs can have, as the stages' first letters.
type Shape = m | pm | mm | mo | ppm | pmm | pmo | mmm | mmo | moo

// A journey goes from P0 to P3. Its first leg is with the first carrier, and so on.
data Journey { shape: Shape, days: [Day; 3] }

fn Journey.legs(self) -> Size { @shape.name.size }
fn Journey.day(self, leg: Int) -> Day { @days.sorted()[leg] }

fn Journey.end_of(self, leg: Int) -> Int {
  if leg == @legs() - 1 { 3 } else { leg + 1 }
}

fn Journey.stage(self, leg: Int) -> Column {
  match @shape.name[leg] {
    'p' => :pre_carriage
    'm' => :main_carriage
    else => :on_carriage
  }
}

fn Journey.column(self, leg: Int, covers: Column?) -> Column {
  letters = @shape.name
  last_main = @legs() - letters.count("o") - 1
  match covers {
    none => @stage(leg)
    some(:origin_terminal | :loading) if leg != letters.count("p") => @stage(leg)
    some(:destination_terminal) if leg != last_main => @stage(leg)
    some(:unloading) if leg == last_main and @end_of(leg) != 3 => :destination_terminal
    some(:unloading) if @end_of(leg) != 3 => @stage(leg)
    some(:insurance) if letters[leg] != 'm' => @stage(leg)
    some(:pre_carriage) if letters[leg] != 'p' and leg != letters.count("p") => @stage(leg)
    some(:on_carriage) if letters[leg] != 'o' and leg != last_main => @stage(leg)
    some(column) => column
  }
}

fn rounded(numerator: Int, denominator: Int) -> Int {
  numerator / denominator + if numerator % denominator * 2 >= denominator { 1 } else { 0 }
}

fn dollars(cents: Int) -> Text { "{(cents / 100).with_commas()}.{(cents % 100).zero_pad(2)}" }

// Writes a count of hundredths, thousandths or the like, with no zeros at the end.
fn decimal(units: Int, places: Int) -> Text {
  if places == 0 { return units.with_commas() }
  if units % 10 == 0 { return decimal(units / 10, places - 1) }
  "{(units / 10.pow(places)).with_commas()}.{(units % 10.pow(places)).zero_pad(places)}"
}

fn kg(grams: Int) -> Text { "{decimal(grams, 3)} kg" }

fn Package.actual(self) -> Int { @count * @grams }
fn Package.cm3(self) -> Int { @count * @cm * @cm * @cm }

// A line of a quote, in the tariff's currency.
data Line { working: Text, cents: Int, cost: Column }

fn freight_line(grams: Int, terms: Terms, stage: Column) -> Line {
  per = terms.per else :kg
  minimum = terms.minimum else 0

  // Where it's allowed, try declaring every heavier weight.
  var weights: List<Int> = [grams], offers = List<Line>()
  if terms.allows_heavier {
    for extra in 1..=30 { weights.push((grams / 1000 + extra) * 1000) }
  }

  for declared in weights {
    rate = terms.rates[if declared < 10_000 { 0 } else if declared < 30_000 { 1 } else { 2 }]
    cents = rounded(declared * rate, per.grams)
    var working = "Freight {kg(declared)} at {decimal(rate, 2)}/{per.label}"
    if declared > grams { working += ", heavier break" }
    if cents < minimum { working += ", minimum" }
    offers.push(Line { working, cents: max(cents, minimum), cost: stage })
  }

  offers.min_by(offer => offer.cents) else panic("its own weight is an offer")
}

// Returns why it has no rate on that day, if it hasn't.
fn Extra.lapse(self, day: Day) -> Str? {
  if not @is_seasonal or 3 <= day <= 6 { return none }
  if day < 3 { "doesn't start until 2027-01-03" } else { "expired on 2027-01-06" }
}

// A quote may leave it out only if the file says in so many words that it isn't required.
fn Extra.may_lapse(self) -> Bool { @required == false }

// Returns the working and the cents, on a day that it has a rate.
fn Extra.charge(self, actual: Int, chargeable: Int, freight: Int) -> (Text, Int) {
  rate = decimal(@rate, 2)
  (working, cents): (Text, Int) = match @basis {
    :per_shipment => ("per shipment", Int(@rate))
    :per_actual_kg => ("{rate}/kg of actual weight", rounded(actual * @rate, 1000))
    :per_chargeable_kg => ("{rate}/kg of chargeable weight", rounded(chargeable * @rate, 1000))
    :per_chargeable_tonne =>
      ("{rate}/t of chargeable weight", rounded(chargeable * @rate, 1_000_000))
    :percent_of_freight => ("{rate}% of the freight", rounded(freight * @rate, 10_000))
  }

  if @rate == 0 { return (working, 0) }
  minimum = @minimum else 0
  if cents < minimum { ("{working}, minimum", minimum) } else { (working, cents) }
}

// What's printed about a routing, and the sums of its lines. It has no price if `reasons` has any.
data Answer {
  at: Int,
  lines: List<Text> = [],
  reasons: List<Text> = [],
  seller: Int = 0,
  buyer: Int = 0,
  to_border: Int = 0,
}

// Adds a line, whose cents are in euros if `exchange` isn't 100, and returns its amount.
fn Answer.add_line(edit self, line: Line, exchange: Int, term: Term) -> Int {
  amount = rounded(line.cents * exchange, 100)
  local = if exchange != 100 { " {dollars(line.cents)} EUR" } else { "" }
  cell = term.cells[Int(line.cost)]
  (seller, buyer) = match cell {
    :seller => (amount, 0)
    :buyer => (0, amount)
    :shared => (rounded(amount, 2), amount - rounded(amount, 2))
  }

  @seller += seller
  @buyer += buyer
  halves = "seller {dollars(seller)}, buyer {dollars(buyer)}"
  party = if cell == :shared { halves } else { cell.name }
  column = line.cost.name.replace("_", " ")
  @lines.push("{line.working}{local} {dollars(amount)} {party} ({column})")
  amount
}

// What a hundred of a currency are worth in dollars.
fn exchange_on(day: Day, is_in_euros: Bool) -> Int {
  if not is_in_euros { 100 } else if day <= 5 { 107 } else { 113 }
}

fn Answer.add_leg(
  edit self,
  package: Package,
  carrier: Carrier,
  journey: Journey,
  leg: Int,
  term: Term,
) {
  day = journey.day(leg)
  title = "Leg {leg + 1}: P{leg} to P{journey.end_of(leg)} by road, C{leg}, departs 2027-01-0{day}"
  if day > 8 {
    @reasons += [title, "The tariff expired on 2027-01-08"]
    return
  }

  terms = if day <= 4 { carrier.early } else { carrier.late }
  if terms.extras.find_where(extra => extra.lapse(day) is not none and not extra.may_lapse())
      is some(at) {
    @reasons += [title, "The rate for S{at} {terms.extras[at].lapse(day) else ""}"]
    return
  }

  volumetric = match terms.factor {
    :density_tens(tens) => (package.cm3() * tens + 99) / 100
    :divisor_thousands(thousands) => (package.cm3() + thousands - 1) / thousands
  }

  var chargeable = max(package.actual(), volumetric)
  while chargeable % (terms.step?.grams else 1) != 0 { chargeable += 1 }

  period = if day <= 4 { "2027-01-01 to 2027-01-04" } else { "2027-01-05 to 2027-01-08" }
  exchange = exchange_on(day, terms.is_in_euros)
  currency = if terms.is_in_euros { "EUR at {decimal(exchange, 2)} USD" } else { "USD" }
  @lines += [
    title,
    "Tariff of {period}, in {currency}",
    "Volumetric {kg(volumetric)}, chargeable {kg(chargeable)}",
  ]

  freight = freight_line(chargeable, terms, journey.stage(leg))
  var lines: List<Line> = [freight]
  for at, extra in terms.extras {
    (working, cents) = match extra.lapse(day) {
      some(lapse) => ("none: {lapse}", 0)
      none => extra.charge(package.actual(), chargeable, freight.cents)
    }

    lines.push(Line { working: "S{at} {working}", cents, cost: journey.column(leg, extra.covers) })
  }

  for at, line in lines {
    amount = @add_line(line, exchange, term)
    is_exempt = at > 0 and terms.extras[at - 1].dutiable == false
    if journey.shape.name[leg] != 'o' and not is_exempt { @to_border += amount }
  }
}

// A list of rates, with one for days 1 to 4 and another for days 5 to 9, unless it has a flaw.
data Rates { early: Cents, late: Cents }

type Flaw = empty | only_early | only_late | late_twice

fn Rates.on(self, day: Day) -> Int {
  if day <= 4 { @early } else { @late }
}

fn Flaw.lapse(self, day: Day) -> Str? {
  match self {
    :empty => "is missing"
    :only_early if day > 4 => "expired on 2027-01-04"
    :only_late if day <= 4 => "doesn't start until 2027-01-05"
    :late_twice if day > 4 => "has more than one version in force"
    else => none
  }
}

type Worth = Int where 1 <= it <= 99_999

// Small values make ties, and parts of a cent that matter.
data Article { cents: Worth, is_tiny: Bool, duty: Rates }

fn Article.value(self) -> Int {
  if @is_tiny { 1 + @cents % 3 } else { @cents }
}

data Policy { rates: Rates, minimum: Cents? }
data Levy { rates: Rates, is_in_euros: Bool, covers: Column }
type Count = Int where 0 <= it <= 2
type Flawed = premium | i0 | i1 | i2 | tax | f0 | f1

// The file of landed costs. It has the first `1 + more_articles` items and the first `levy_count`
// fees.
data Import {
  articles: [Article; 3],
  more_articles: Count,
  is_in_euros: Bool,
  policy: Policy?,
  tax: Rates?,
  levies: [Levy; 2],
  levy_count: Count,
  is_goods_only: Bool?,
  flaws: [(Flawed, Flaw)?; 2],
}

fn Import.items(self) -> [Article] { @articles[..1 + @more_articles] }
fn Import.fees(self) -> [Levy] { @levies[..@levy_count] }

fn Import.flaw(self, key: Str) -> Flaw? {
  for flaw in @flaws {
    if flaw is some((flawed, kind)) and flawed.name == key { return kind }
  }

  none
}

// Returns the reason for the first row that lacks a rate.
fn Import.reason(self, departs: Day, imported: Day) -> Text? {
  var rows = List<(Text, Text, Day)>()
  if @policy is not none { rows.push(("premium", "Insurance", departs)) }
  for at in 0..@items().size { rows.push(("i{at}", "Duty on I{at}", imported)) }
  if @tax is not none { rows.push(("tax", "Import tax", imported)) }
  for at in 0..@fees().size { rows.push(("f{at}", "F{at}", departs)) }
  for (key, name, day) in rows {
    if @flaw(key) is some(flaw) and flaw.lapse(day) is some(lapse) {
      return "The rate for {name} {lapse}"
    }
  }

  none
}

// Hands out the leftover cents one at a time.
fn parts_of(cents: Int, values: [Int]) -> List<Int> {
  var parts = values.map(value => cents * value / values.sum())
  var losses = values.map(value => cents * value % values.sum())
  while parts.sum() < cents {
    at = losses.find(losses.max() else 0) else panic("there's an item")
    parts[at] += 1
    losses[at] = -1
  }

  parts
}

fn percent(name: Str, rate: Int, base: Int, cost: Column, minimum: Int = 0) -> Line {
  cents = rounded(base * rate, 10_000)
  remark = if cents < minimum { ", minimum" } else { "" }
  working = "{name} {decimal(rate, 2)}% of {dollars(base)}{remark}"
  Line { working, cents: max(cents, minimum), cost }
}

fn Answer.add_import(edit self, file: Import, journey: Journey, term: Term) {
  departs = journey.day(0)
  imported = journey.day(journey.shape.name.find('o') else (journey.legs() - 1))
  title = "Landed costs, imported on 2027-01-0{imported}"
  if file.reason(departs, imported) is some(reason) { @reasons += [title, reason] }
  if not @reasons.is_empty() { return }

  exchange = exchange_on(imported, file.is_in_euros)
  written = file.items().map(item => item.value())
  values = written.map(value => rounded(value * exchange, 100))
  local = " ({dollars(written.sum())} EUR at {decimal(exchange, 2)} USD)"
  goods = "{dollars(values.sum())}{if file.is_in_euros { local } else { "" }}"
  @lines += [title, "Goods {goods}, carriage to the border {dollars(@to_border)}"]

  var spread = @to_border
  if file.policy is some(policy) {
    insured = rounded((values.sum() + @to_border) * 110, 100)
    line =
      percent("Insurance", policy.rates.on(departs), insured, :insurance, policy.minimum else 0)
    spread += @add_line(line, 100, term)
  }

  var taxed = 0
  for at, part in parts_of(if file.is_goods_only == true { 0 } else { spread }, written) {
    rate = file.items()[at].duty.on(imported)
    line = percent("Duty on I{at}", rate, values[at] + part, :import_clearance)
    taxed += values[at] + part + @add_line(line, 100, term)
  }

  if file.tax is some(tax) {
    _ = @add_line(percent("Import tax", tax.on(imported), taxed, :import_clearance), 100, term)
  }

  for at, fee in file.fees() {
    line = Line { working: "F{at} per shipment", cents: fee.rates.on(departs), cost: fee.covers }
    _ = @add_line(line, exchange_on(departs, fee.is_in_euros), term)
  }
}

// Every line of the report, with single spaces between its words.
fn model_report(package: Package, answers: [Answer]) -> List<Text> {
  cargo = "{kg(package.actual())}, {decimal(package.cm3(), 6)} m³"
  quotes = answers.filter(answer => answer.reasons.is_empty())
  var ranking = List<Text>(), details = List<Text>()
  for rank, quote in quotes.sorted_by(answer => (answer.seller + answer.buyer, answer.at)) {
    (seller, buyer) = (dollars(quote.seller), dollars(quote.buyer))
    total = dollars(quote.seller + quote.buyer)
    ranking.push("{rank + 1} R{quote.at} {total} {seller} {buyer}")
    details += ["", "{rank + 1}. R{quote.at}"]
    details += quote.lines
    details.push("Total {total} USD: the seller pays {seller}, and the buyer {buyer}")
  }

  for answer in answers {
    if answer.reasons.is_empty() { continue }
    details += ["", "Unquotable: R{answer.at}"]
    details += answer.reasons
  }

  top: List<Text> = [
    "P0 to P3: {cargo}, OURS, in USD",
    "",
    if quotes.is_empty() { "No routing can be quoted." } else { "Rank Routing Total Seller Buyer" },
  ]
  top + ranking + details
}

// The files are written with parentheses and single quotes, which need no escapes here.
fn as_json(text: Str) -> Text { text.replace("(", "\{").replace(")", "}").replace("'", "\"") }

fn lane(leg: Int, end: Int) -> Text {
  "'lane': ('carrier': 'C{leg}', 'mode': 'road', 'from': 'P{leg}', 'to': 'P{end}')"
}

fn valid(from: Int, to: Int) -> Text {
  "'valid': ('from': '2027-01-0{from}', 'to': '2027-01-0{to}')"
}

fn field(name: Str, value: Text?) -> Text {
  if value is some(text) { "'{name}': {text}," } else { "" }
}

fn surcharge(at: Int, extra: Extra) -> Text {
  """
    ('name': 'S{at}', 'basis': '{extra.basis.name}',
     {field("minimum", extra.minimum.map(cents => dollars(cents)))}
     {field("required", extra.required.map(required => "{required}"))}
     {field("covers", extra.covers.map(column => "'{column.name}'"))}
     {field("dutiable", extra.dutiable.map(dutiable => "{dutiable}"))}
     'rates': [({if extra.is_seasonal { "{valid(3, 6)}," } else { "" }} 'rate': {dollars(extra.rate)})])
    """
}

fn tariff(its_lane: Str, terms: Terms, from: Int, to: Int) -> Text {
  rates = terms.rates.map(rate => dollars(rate))
  factor = match terms.factor {
    :density_tens(tens) => "'kg_per_m3': {tens}0"
    :divisor_thousands(thousands) => "'cm3_per_kg': {thousands}000"
  }

  """
    ({its_lane}, {valid(from, to)}, 'currency': '{if terms.is_in_euros { "EUR" } else { "USD" }}',
     'volumetric': ({factor}),
     {field("round_up_to_kg", terms.step.map(step => decimal(step.grams, 3)))}
     'freight': ('allow_heavier_break': {terms.allows_heavier},
       {field("per", terms.per.map(per => "'{per.in_file}'"))}
       {field("minimum", terms.minimum.map(cents => dollars(cents)))}
       'breaks': [('from_kg': 0, 'rate': {rates[0]}), ('from_kg': 10, 'rate': {rates[1]}),
         ('from_kg': 30, 'rate': {rates[2]})]),
     'surcharges': [{surcharge(0, terms.extras[0])}, {surcharge(1, terms.extras[1])}])
    """
}

fn tariff_file(carriers: [Carrier]) -> Text {
  var tariffs = List<Text>()
  for leg, carrier in carriers {
    for end in leg + 1..=3 {
      tariffs.push(tariff(lane(leg, end), carrier.late, 5, 8))
      tariffs.push(tariff(lane(leg, end), carrier.early, 1, 4))
    }
  }

  as_json("[{tariffs.join(",")}]")
}

fn shipment_file(package: Package, journeys: [Journey]) -> Text {
  var routings = List<Text>()
  for at, journey in journeys {
    legs = List.filled_by(journey.legs(), leg => {
      when = "'departs': '2027-01-0{journey.day(leg)}', 'stage': '{journey.stage(leg).name}'"
      "({lane(leg, journey.end_of(leg))}, {when})"
    })

    routings.push("('name': 'R{at}', 'legs': [{legs.join(",")}])")
  }

  sides = "'length_cm': {package.cm}, 'width_cm': {package.cm}, 'height_cm': {package.cm}"
  as_json("""
    ('incoterm': 'OURS', 'currency': 'USD', 'routings': [{routings.join(",")}],
     'pieces': [('count': {package.count}, 'weight_kg': {decimal(package.grams, 3)}, {sides})])
    """)
}

fn Import.rate_list(self, key: Str, rates: Rates) -> Text {
  early = "({valid(1, 4)}, 'rate': {dollars(rates.early)})"
  late = "({valid(5, 9)}, 'rate': {dollars(rates.late)})"
  match @flaw(key) {
    none => "[{late}, {early}]"
    some(:empty) => "[]"
    some(:only_early) => "[{early}]"
    some(:only_late) => "[{late}]"
    some(:late_twice) => "[{late}, {early}, {late}]"
  }
}

fn currency_field(is_in_euros: Bool) -> Text {
  "'currency': '{if is_in_euros { "EUR" } else { "USD" }}'"
}

fn landed_file(file: Import) -> Text {
  var items = List<Text>(), fees = List<Text>()
  for at, item in file.items() {
    rates = file.rate_list("i{at}", item.duty)
    items.push("('name': 'I{at}', 'value': {dollars(item.value())}, 'duty_rates': {rates})")
  }

  for at, fee in file.fees() {
    terms = "{currency_field(fee.is_in_euros)}, 'covers': '{fee.covers.name}'"
    fees.push("('name': 'F{at}', {terms}, 'rates': {file.rate_list("f{at}", fee.rates)})")
  }

  insurance = file.policy.map(policy => {
    minimum = field("minimum", policy.minimum.map(cents => dollars(cents)))
    "({minimum} 'rates': {file.rate_list("premium", policy.rates)})"
  })

  valuation = file.is_goods_only.map(is_only => "'{if is_only { "goods_only" } else { "cif" }}'")
  as_json("""
    ({field("insurance", insurance)} {field("valuation", valuation)}
     {field("tax_rates", file.tax.map(tax => file.rate_list("tax", tax)))}
     'fees': [{fees.join(",")}],
     'goods': ({currency_field(file.is_in_euros)}, 'items': [{items.join(",")}]))
    """)
}

// The term to use comes after one that differs in every cell.
fn incoterm_file(term: Term) -> Text {
  """
    term,{Column.all.map(column => column.name).join(",")}
    THEIRS,{term.cells.map(cell => if cell == :seller { "buyer" } else { "seller" }).join(",")}
    OURS,{term.cells.map(cell => cell.name).join(",")}
    """
}

const exchange_file = """
  currency,into,rate,valid_from,valid_to
  EUR,USD,1.07,2027-01-01,2027-01-05
  EUR,USD,1.13,2027-01-06,2027-01-09
  """

fn expect_model(
  package: Package,
  carriers: [Carrier],
  journeys: [Journey],
  term: Term,
  landed: Import?,
) {
  var answers = List<Answer>()
  for at, journey in journeys {
    var answer = Answer { at }
    for leg in 0..journey.legs() { answer.add_leg(package, carriers[leg], journey, leg, term) }
    if landed is some(file) { answer.add_import(file, journey, term) }
    answers.push(answer)
  }

  shipment = shipment_file(package, journeys)
  incoterms = incoterm_file(term)
  tariffs = tariff_file(carriers)
  goods = landed.map(file => landed_file(file)) else ""
  option = if landed is none { "" } else { " --landed l" }
  files: [(Str, [u8])] = [
    ("s", shipment),
    ("t", tariffs),
    ("i", incoterms),
    ("x", exchange_file),
    ("l", goods),
  ]
  scenarios.run(main.main, autostart: false, files: files, () => {
    outcome = run_command("s t --incoterms i --exchange x{option}")
    expect outcome.stderr == ""
    expect outcome.exit_code == if answers.any(answer => answer.reasons.is_empty()) { 0 } else { 1 }
    expect outcome.stdout.lines().map(line => line.words().list().join(" "))
      == model_report(package, answers)
  })
}

test "every line of the report matches the model's" (
  package: Package,
  carriers: [Carrier; 3],
  journeys: [Journey; 4],
  term: Term,
) with scenarios {
  expect_model(package, carriers, journeys, term, none)
}

test "so does every line of a report with landed costs" (
  package: Package,
  carriers: [Carrier; 3],
  journeys: [Journey; 4],
  term: Term,
  landed: Import,
) with scenarios {
  expect_model(package, carriers, journeys, term, landed)
}
