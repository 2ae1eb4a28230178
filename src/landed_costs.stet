// Prices a routing's landed costs, once it has every rate, as lines of its quote.
import ./amounts { Price, fits, flat_cents, flat_price }
import ./customs { Assessment, Percentage }
import ./exchange { Currency, convert, converted_cents }
import ./incoterms { Cost }
import ./landed_file { LandedRates, RatedFee, Row }
import ./legs { Charge }

// How a line was worked out. A fee's is in its own currency.
pub type Working = percent(Percentage) | per_shipment(Currency)

pub data Line { row: Row, working: Working, charge: Charge }

// `carriage` is the carriage to the border.
pub data LandedCosts {
  rates: LandedRates,
  carriage: Price,
  assessment: Assessment,
  lines: List<Line>,  // the premium's, each duty's, the tax's, and then each fee's
}

spec fn Line.is_percent(self, row: Row, cost: Cost, worked: Percentage) -> Bool {
  @row == row
    and @working == :percent(worked)
    and @charge.cost == cost
    and @charge.local == worked.amount
    and @charge.amount == worked.amount
}

fn percent_line(row: Row, cost: Cost, worked: Percentage) -> Line {
  charge = Charge { cost, local: worked.amount, amount: worked.amount }
  Line { row, working: :percent(worked), charge }
}

pub spec fn fee_cents(fee: RatedFee) -> Int { converted_cents(flat_cents(fee.rate), fee.ratio) }

spec fn Line.is_fee(self, fee: RatedFee) -> Bool {
  @row == :fee(fee.name)
    and @working == :per_shipment(fee.currency)
    and @charge.cost == fee.covers
    and @charge.local.units == flat_cents(fee.rate)
    and @charge.amount.units == fee_cents(fee)
}

fn fee_line(fee: RatedFee) -> Line {
  claim succeeds == fits(fee_cents(fee))
  claim if succeeds { result.is_fee(fee) }

  local = flat_price(fee.rate)
  charge = Charge { cost: fee.covers, local, amount: convert(local, fee.ratio) }
  Line { row: :fee(fee.name), working: :per_shipment(fee.currency), charge }
}

spec fn LandedCosts.has_right_lines(self) -> Bool {
  (items, duties) = (@rates.declaration.items, @assessment.duties)
  first_duty = if @assessment.premium is none { 0 } else { 1 }
  first_fee = first_duty + duties.size + if @assessment.tax is none { 0 } else { 1 }
  @lines.size == first_fee + @rates.fees.size
    and duties.size == items.size
    and (if @assessment.premium is some(premium) {
      @lines[0].is_percent(:insurance, :insurance, premium)
    })
    and (every at, duty in duties {
      @lines[first_duty + at].is_percent(:duty(items[at].name), :import_clearance, duty)
    })
    and (if @assessment.tax is some(tax) {
      @lines[first_fee - 1].is_percent(:tax, :import_clearance, tax)
    })
    and every at, fee in @rates.fees { @lines[first_fee + at].is_fee(fee) }
}

pub spec fn LandedCosts.is_right(self) -> Bool {
  @assessment.is_right(@rates.declaration, @carriage.units) and @has_right_lines()
}

pub spec fn lines_cents(lines: [Line]) -> Int { lines.sum(line => line.charge.amount.units) }

// What the landed costs add to a quote's total, however large it is. The goods aren't part of it.
pub spec fn landed_cents(rates: LandedRates, carriage: Int) -> Int {
  rates.declaration.charged_cents(carriage) + rates.fees.sum(fee => fee_cents(fee))
}

pub spec fn landed_amounts_fit(rates: LandedRates, carriage: Int) -> Bool {
  rates.declaration.amounts_fit(carriage) and every fee in rates.fees { fits(fee_cents(fee)) }
}

pub fn price_landed(rates: LandedRates, carriage: Price) -> LandedCosts {
  claim succeeds == landed_amounts_fit(rates, carriage.units)
  claim if succeeds {
    result.rates == rates and result.carriage == carriage and result.is_right()
  }

  claim if succeeds {
    result.assessment.adds_up(rates.declaration.valuation, carriage.units)
  }

  claim if succeeds {
    lines_cents(result.lines) == landed_cents(rates, carriage.units)
  }

  assessment = rates.declaration.assess(carriage)
  var lines = List<Line>()
  if assessment.premium is some(premium) {
    lines.push(percent_line(:insurance, :insurance, premium))
  }

  for at, item in rates.declaration.items {
    // The lines so far add up to the premium and the duties that have been seen.
    invariant lines_cents(lines)
      == (assessment.premium?.amount.units else 0)
        + assessment.duties[..at].sum(duty => duty.amount.units)

    lines.push(percent_line(:duty(item.name), :import_clearance, assessment.duties[at]))
  }

  if assessment.tax is some(tax) { lines.push(percent_line(:tax, :import_clearance, tax)) }
  for at, fee in rates.fees {
    invariant lines_cents(lines)
      == assessment.charged_cents() + rates.fees[..at].sum(done => fee_cents(done))

    lines.push(fee_line(fee))
  }

  LandedCosts { rates, carriage, assessment, lines }
}
