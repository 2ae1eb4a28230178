// Lays out a comparison as text. It works out no prices.
import printf
import unicode
import ./amounts { Kg, Money, Rate }
import ./exchange { Currency, Ratio }
import ./incoterms { Incoterm }
import ./landed_costs { LandedCosts }
import ./landed_file { NoLandedRate }
import ./legs { NoRate, PricedLeg }
import ./lines { Line, Subject, Working }
import ./periods { Gap }
import ./quotes { Comparison, Quote, Unquotable }
import ./shares { Shares, split_line }
import ./shipments { Leg, Routing, Shipment }
import ./surcharges { Basis }

fn money(amount: Money) -> Text { amount.text().with_commas() }
fn kg(weight: Kg) -> Text { "{weight.text().without_trailing_zeros().with_commas()} kg" }
fn rate(value: Rate) -> Text { value.text().without_trailing_zeros().with_commas() }
fn ratio(value: Ratio) -> Text { value.text().without_trailing_zeros() }

// Names come from other people's files, so they mustn't reach the terminal as control codes.
fn safe_line(text: Str) -> Text { "{printf.replace_control_chars(text)}\n" }

fn leg_title(at: Int, leg: Leg) -> Text {
  lane = leg.lane
  "Leg {at + 1}: {lane.from} to {lane.to} by {lane.mode.name}, {lane.carrier}, departs {leg.departs}"
}

fn name_of(subject: Subject) -> Text {
  match subject {
    :freight => "Freight"
    :insurance => "Insurance"
    :duty(item) => "Duty on {item}"
    :tax => "Import tax"
    :surcharge(name) | :fee(name) => name
  }
}

fn surcharge_rate(basis: Basis, value: Rate) -> Text {
  match basis {
    :per_shipment => "per shipment"
    :per_actual_kg => "{rate(value)}/kg of actual weight"
    :per_chargeable_kg => "{rate(value)}/kg of chargeable weight"
    :per_chargeable_tonne => "{rate(value)}/t of chargeable weight"
    :percent_of_freight => "{rate(value)}% of the freight"
  }
}

fn minimum_remark(is_minimum: Bool) -> Str {
  if is_minimum { ", minimum" } else { "" }
}

fn describe(working: Working) -> Text {
  match working {
    :by_weight(freight, per, chargeable) => {
      billed = "{kg(freight.billed)} at {rate(freight.rate)}/{per.label}"
      break_remark = if freight.billed > chargeable { ", heavier break" } else { "" }
      "{billed}{break_remark}{minimum_remark(freight.is_minimum)}"
    }
    :levied(basis, :charged(value, _, is_minimum)) =>
      surcharge_rate(basis, value) + minimum_remark(is_minimum)
    :levied(_, :not_in_force(gap)) => "none: {gap.describe()}"
    :percent(worked) =>
      "{rate(worked.rate)}% of {money(worked.base)}{minimum_remark(worked.is_minimum)}"
    :per_shipment => "per shipment"
  }
}

fn halves(parts: Shares) -> Text { "seller {money(parts.seller)}, buyer {money(parts.buyer)}" }

// Whether a row ends with the amount, and the party or the halves, that the shares were added up
// from.
spec fn shows(row: [Text], line: Line, incoterm: Incoterm) -> Bool {
  row.size == 5 and row[3] == money(line.amount) and match incoterm.payer(line.cost) {
    :seller => row[4].starts_with("seller (")
    :buyer => row[4].starts_with("buyer (")
    :shared => row[4].starts_with(halves(split_line(line, incoterm)))
  }
}

fn row_of(line: Line, currency: Currency, incoterm: Incoterm) -> List<Text> {
  claim shows(result, line, incoterm)

  local = if line.currency == currency { "" } else { "{money(line.local)} {line.currency}" }
  payer = incoterm.payer(line.cost)
  cost = line.cost.name.replace("_", " ")
  paid_by = match payer {
    :seller | :buyer => "{payer.name} ({cost})"
    :shared => "{halves(split_line(line, incoterm))} ({cost})"
  }

  [name_of(line.subject), describe(line.working), local, money(line.amount), paid_by]
}

fn rows_of(lines: [Line], currency: Currency, incoterm: Incoterm) -> List<List<Text>> {
  claim result.size == lines.size and every i, row in result { shows(row, lines[i], incoterm) }

  lines.map(line => row_of(line, currency, incoterm))
}

fn leg_terms(priced: PricedLeg, currency: Currency) -> Text {
  tariff = priced.tariff
  var terms = "    Tariff of {tariff.valid.from} to {tariff.valid.to}, in {tariff.currency}"
  if tariff.currency != currency { terms += " at {ratio(priced.ratio)} {currency}" }

  "{terms}\n    Volumetric {kg(priced.volumetric)}, chargeable {kg(priced.chargeable)}\n"
}

fn landed_title(routing: Routing) -> Text { "Landed costs, imported on {routing.import_day()}" }

fn landed_terms(costs: LandedCosts, currency: Currency) -> Text {
  var goods = money(costs.assessment.goods)
  if costs.rates.currency != currency {
    local = "{money(costs.assessment.local_goods)} {costs.rates.currency}"
    goods += " ({local} at {ratio(costs.rates.declaration.ratio)} {currency})"
  }

  "    Goods {goods}, carriage to the border {money(costs.carriage)}\n"
}

// A quote's rows are laid out as one table, so that the columns line up across its sections.
data Sections {
  rows: List<List<Text>> = [],
  headings: Map<Size, Text> = Map(),  // by the position of the row that each goes above
}

fn Sections.add(edit self, heading: Str, take rows: List<List<Text>>) {
  @headings.get_or_insert(@rows.size, "").add(heading)
  @rows.append(rows)
}

fn Sections.laid_out(self) -> Text {
  table = unicode.format_table(@rows, [:left, :left, :right, :right])
  var text = ""
  for at, row in table.lines() {
    if @headings.get(at) is some(heading) { text += heading }
    text += "    {row}\n"
  }

  text
}

fn itemized(rank: Int, quote: Quote, currency: Currency, incoterm: Incoterm) -> Text {
  var sections = Sections {}
  for at, priced in quote.legs {
    heading = safe_line("  {leg_title(at, priced.leg)}") + leg_terms(priced, currency)
    sections.add(heading, rows_of(priced.lines, currency, incoterm))
  }

  if quote.landed_costs is some(costs) {
    heading = safe_line("  {landed_title(quote.routing)}") + landed_terms(costs, currency)
    sections.add(heading, rows_of(costs.lines, currency, incoterm))
  }

  shares = quote.shares
  parties = "the seller pays {money(shares.seller)}, and the buyer {money(shares.buyer)}"
  total = "  Total {money(shares.total)} {currency}: {parties}\n"
  safe_line("{rank}. {quote.routing.name}") + sections.laid_out() + total
}

fn no_rate(name: Str, gap: Gap) -> Text { "The rate for {name} {gap.describe()}" }

fn no_exchange_rate(from: Currency, into: Currency, gap: Gap) -> Text {
  "The exchange rate from {from} into {into} {gap.describe()}"
}

fn explain(reason: NoRate) -> Text {
  match reason {
    :tariff(gap) => "The tariff {gap.describe()}"
    :surcharge(name, gap) => no_rate(name, gap)
    :exchange(from, into, gap) => no_exchange_rate(from, into, gap)
    :weight(chargeable) => "The tariff has no rate for {kg(chargeable)}"
  }
}

fn explain_landed(reason: NoLandedRate) -> Text {
  match reason {
    :rate(subject, gap) => no_rate(name_of(subject), gap)
    :exchange(from, into, gap) => no_exchange_rate(from, into, gap)
  }
}

fn refusal(refused: Unquotable) -> Text {
  var text = safe_line("Unquotable: {refused.routing.name}")
  for obstacle in refused.obstacles {
    text += safe_line("  {leg_title(obstacle.at, refused.routing.legs[obstacle.at])}")
    text += safe_line("    {explain(obstacle.reason)}")
  }

  if refused.no_landed_rate is some(reason) {
    text += safe_line("  {landed_title(refused.routing)}")
      + safe_line("    {explain_landed(reason)}")
  }

  text
}

fn ranking(ranked: [Quote]) -> Text {
  if ranked.is_empty() { return "No routing can be quoted.\n" }
  var rows: List<List<Text>> = [["Rank", "Routing", "Total", "Seller", "Buyer"]]
  for at, quote in ranked {
    amounts = [quote.shares.total, quote.shares.seller, quote.shares.buyer]
    rows.push(["{at + 1}", quote.routing.name] + amounts.map(amount => money(amount)))
  }

  unicode.format_table(rows, [:right, :left, :right, :right, :right])
}

fn headline(shipment: Shipment, incoterm: Incoterm, comparison: Comparison) -> Text {
  routing = shipment.routings[0]
  volume = comparison.cargo.volume.text().without_trailing_zeros().with_commas()
  cargo = "{kg(comparison.cargo.weight)}, {volume} m³"
  terms = "{incoterm.term}, in {shipment.currency}"
  safe_line("{routing.origin()} to {routing.destination()}: {cargo}, {terms}")
}

pub fn render(shipment: Shipment, incoterm: Incoterm, comparison: Comparison) -> Text {
  var parts: List<Text> = [headline(shipment, incoterm, comparison), ranking(comparison.ranked)]
  for at, quote in comparison.ranked {
    parts.push(itemized(at + 1, quote, shipment.currency, incoterm))
  }

  for refused in comparison.unquotable { parts.push(refusal(refused)) }
  parts.join("\n")
}
