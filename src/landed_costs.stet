// Prices a routing's landed costs, once it has every rate, as lines of its quote.
import ./amounts { Price, fits, flat_cents, flat_price }
import ./customs { Assessment, Percentage }
import ./exchange { Currency, convert, converted_cents }
import ./incoterms { Cost }
import ./landed_file { LandedRates, RatedFee }
import ./lines { Line, Subject, lines_cents }

// `carriage` is the carriage to the border.
pub data LandedCosts {
  rates: LandedRates,
  carriage: Price,
  assessment: Assessment,
  lines: List<Line>,  // the premium's, each duty's, the tax's, and then each fee's
}

spec fn is_percent_line(
  line: Line,
  subject: Subject,
  cost: Cost,
  worked: Percentage,
  currency: Currency,
) -> Bool {
  line.subject == subject
    and line.working == :percent(worked)
    and line.cost == cost
    and line.currency == currency
    and line.local == worked.amount
    and line.amount == worked.amount
}

fn percent_line(take subject: Subject, cost: Cost, worked: Percentage, currency: Currency) -> Line {
  Line {
    subject,
    working: :percent(worked),
    cost,
    is_dutiable_carriage: false,
    currency,
    local: worked.amount,
    amount: worked.amount,
  }
}

pub spec fn fee_cents(fee: RatedFee) -> Int { converted_cents(flat_cents(fee.rate), fee.ratio) }

spec fn is_fee_line(line: Line, fee: RatedFee) -> Bool {
  line.subject == :fee(fee.name)
    and line.working == :per_shipment
    and line.cost == fee.covers
    and line.currency == fee.currency
    and line.local.units == flat_cents(fee.rate)
    and line.amount.units == fee_cents(fee)
}

fn fee_line(fee: RatedFee) -> Line {
  claim succeeds == fits(fee_cents(fee))
  claim if succeeds { is_fee_line(result, fee) }

  local = flat_price(fee.rate)
  Line {
    subject: :fee(fee.name),
    working: :per_shipment,
    cost: fee.covers,
    is_dutiable_carriage: false,
    currency: fee.currency,
    local,
    amount: convert(local, fee.ratio),
  }
}

spec fn LandedCosts.has_right_lines(self, currency: Currency) -> Bool {
  (items, duties) = (@rates.declaration.items, @assessment.duties)
  first_duty = if @assessment.premium is none { 0 } else { 1 }
  first_fee = first_duty + duties.size + if @assessment.tax is none { 0 } else { 1 }
  @lines.size == first_fee + @rates.fees.size
    and duties.size == items.size
    and (if @assessment.premium is some(premium) {
      is_percent_line(@lines[0], :insurance, :insurance, premium, currency)
    })
    and (every at, duty in duties {
      is_percent_line(
        @lines[first_duty + at],
        :duty(items[at].name),
        :import_clearance,
        duty,
        currency,
      )
    })
    and (if @assessment.tax is some(tax) {
      is_percent_line(@lines[first_fee - 1], :tax, :import_clearance, tax, currency)
    })
    and every at, fee in @rates.fees { is_fee_line(@lines[first_fee + at], fee) }
}

pub spec fn LandedCosts.is_right(self, currency: Currency) -> Bool {
  @assessment.is_right(@rates.declaration, @carriage.units) and @has_right_lines(currency)
}

// What the landed costs add to a quote's total, however large it is. The goods aren't part of it.
pub spec fn landed_cents(rates: LandedRates, carriage: Int) -> Int {
  rates.declaration.charged_cents(carriage) + rates.fees.sum(fee => fee_cents(fee))
}

pub spec fn landed_amounts_fit(rates: LandedRates, carriage: Int) -> Bool {
  rates.declaration.amounts_fit(carriage) and every fee in rates.fees { fits(fee_cents(fee)) }
}

// `currency` is the quote's.
pub fn price_landed(rates: LandedRates, carriage: Price, currency: Currency) -> LandedCosts {
  claim succeeds == landed_amounts_fit(rates, carriage.units)
  claim if succeeds {
    result.rates == rates and result.carriage == carriage and result.is_right(currency)
  }

  claim if succeeds {
    result.assessment.adds_up(rates.declaration.valuation, carriage.units)
  }

  claim if succeeds {
    lines_cents(result.lines) == landed_cents(rates, carriage.units)
  }

  assessment = rates.declaration.assess(carriage)
  var lines = List<Line>()
  if assessment.premium is some(premium) {
    lines.push(percent_line(:insurance, :insurance, premium, currency))
  }

  spec first_duty = lines.size
  for at, item in rates.declaration.items {
    invariant lines.size == first_duty + at and every i in 0..at {
      subject = Subject.duty(rates.declaration.items[i].name)
      is_percent_line(
        lines[first_duty + i],
        subject,
        :import_clearance,
        assessment.duties[i],
        currency,
      )
    }

    // The lines so far add up to the premium and the duties that have been seen.
    invariant lines_cents(lines)
      == (assessment.premium?.amount.units else 0)
        + assessment.duties[..at].sum(duty => duty.amount.units)

    lines.push(percent_line(:duty(item.name), :import_clearance, assessment.duties[at], currency))
  }

  if assessment.tax is some(tax) {
    lines.push(percent_line(:tax, :import_clearance, tax, currency))
  }

  for at, fee in rates.fees {
    invariant lines_cents(lines)
      == assessment.charged_cents() + rates.fees[..at].sum(done => fee_cents(done))

    lines.push(fee_line(fee))
  }

  LandedCosts { rates, carriage, assessment, lines }
}
