// Works out the premium, the duties and the import tax, once their rates are known.
import ./amounts { Money, Price, Rate, add, fits, nearest, percent_cents, percent_of, round_cents }
import ./exchange { PositiveRatio, convert, converted_cents }
import ./names { Name }

pub type Value = Money where it > 0, "must be above 0"

// Whether the carriage to the border and the premium are part of the customs values.
pub type Valuation = cif | goods_only

// `value` is in the goods' own currency. Here and below, a rate is a percentage.
pub data RatedItem { name: Name, value: Value, duty_rate: Rate }
pub type RatedItems = List<RatedItem> where it.size > 0

pub data Cover { rate: Rate, minimum: Price }

// The goods, with the rates that are in force for one routing.
pub data Declaration {
  items: RatedItems,
  ratio: PositiveRatio,
  cover: Cover?,
  tax_rate: Rate?,
  valuation: Valuation,
}

// An amount that's a percentage of `base`, or else a minimum.
pub data Percentage { rate: Rate, base: Price, amount: Price, is_minimum: Bool }

// `local_goods` is in the goods' own currency, and everything else is in the quote's.
pub data Assessment {
  local_goods: Price,
  goods: Price,
  premium: Percentage?,
  duties: List<Percentage>,  // one for each item, whose base is its customs value
  tax: Percentage?,
}

pub spec fn Percentage.is_of(self, cents: Int, rate: Rate, minimum: Price) -> Bool {
  @rate == rate
    and @base.units == cents
    and @amount.units == max(minimum.units, percent_cents(cents, rate))
    and @is_minimum == (percent_cents(cents, rate) < minimum.units)
}

fn percentage(base: Price, rate: Rate, minimum: Price = 0) -> Percentage {
  claim succeeds == fits(percent_cents(base.units, rate))
  claim if succeeds { result.is_of(base.units, rate, minimum) }

  by_rate = percent_of(base, rate)
  Percentage { rate, base, amount: max(by_rate, minimum), is_minimum: by_rate < minimum }
}

pub spec fn local_cents(items: [RatedItem]) -> Int { items.sum(item => item.value.units) }

// Divides an amount in proportion to the items' values. Each part is rounded down, and the leftover
// cents go to the items that lost most, the earlier on a tie.
fn spread(amount: Price, items: RatedItems) -> List<Money> {
  claim never panics
  claim terminates
  claim result.size == items.size and result.sum(part => part.units) == amount.units
  claim every part in result { 0 <= part <= amount }

  // No part is a whole cent from its exact share.
  claim every at, item in items {
    whole = local_cents(items)
    -whole < result[at].units * whole - amount.units * item.value.units < whole
  }

  amount.split_by_weights(items.map(item => item.value.units)) else panic("values are above 0")
}

// From here to `charged_cents`, these give each amount in cents, however large it is.
pub spec fn Declaration.goods_cents(self) -> Int {
  @items.sum(item => converted_cents(item.value.units, @ratio))
}

pub spec fn Declaration.insured_cents(self, carriage: Int) -> Int {
  nearest((@goods_cents() + carriage) * 11, 10)
}

pub spec fn Declaration.premium_cents(self, carriage: Int) -> Int {
  cover = @cover else return 0
  max(cover.minimum.units, percent_cents(@insured_cents(carriage), cover.rate))
}

pub spec fn Declaration.spread_cents(self, carriage: Int) -> Int {
  if @valuation == :goods_only { 0 } else { carriage + @premium_cents(carriage) }
}

pub spec fn Declaration.customs_cents(self, to_spread: Int, at: Int) -> Int {
  if not (0 <= at < @items.size and 0 <= to_spread and fits(to_spread)) { return 0 }
  part = spread(Money.units(to_spread), @items)[at]
  converted_cents(@items[at].value.units, @ratio) + part.units
}

pub proof fn customs_values_add_up(declared: Declaration, to_spread: Int) {
  require 0 <= to_spread and fits(to_spread)
  claim range_list(0, declared.items.size).sum(at => declared.customs_cents(to_spread, at))
    == declared.goods_cents() + to_spread
  claim every at in 0..declared.items.size {
    0 <= declared.customs_cents(to_spread, at) <= declared.goods_cents() + to_spread
  }
}

pub spec fn Declaration.duty_cents(self, to_spread: Int, at: Int) -> Int {
  item = @items.get(at) else return 0
  percent_cents(@customs_cents(to_spread, at), item.duty_rate)
}

pub spec fn Declaration.duties_cents(self, to_spread: Int) -> Int {
  range_list(0, @items.size).sum(at => @duty_cents(to_spread, at))
}

pub spec fn Declaration.taxed_cents(self, to_spread: Int) -> Int {
  range_list(0, @items.size).sum(at => @customs_cents(to_spread, at) + @duty_cents(to_spread, at))
}

pub spec fn Declaration.tax_cents(self, to_spread: Int) -> Int {
  if @tax_rate is some(rate) { percent_cents(@taxed_cents(to_spread), rate) } else { 0 }
}

// The premium, the duties and the tax together.
pub spec fn Declaration.charged_cents(self, carriage: Int) -> Int {
  to_spread = @spread_cents(carriage)
  @premium_cents(carriage) + @duties_cents(to_spread) + @tax_cents(to_spread)
}

pub spec fn Declaration.duties_fit(self, to_spread: Int) -> Bool {
  every at in 0..@items.size {
    fits(@customs_cents(to_spread, at)) and fits(@duty_cents(to_spread, at))
  }
}

pub spec fn Declaration.amounts_fit(self, carriage: Int) -> Bool {
  to_spread = @spread_cents(carriage)
  fits(local_cents(@items))
    and fits(@goods_cents())
    and (@cover is none or fits(@insured_cents(carriage)))
    and fits(@premium_cents(carriage))
    and fits(to_spread)
    and @duties_fit(to_spread)
    and (@tax_rate is none or fits(@taxed_cents(to_spread)))
    and fits(@tax_cents(to_spread))
}

spec fn Declaration.are_duties(self, duties: [Percentage], to_spread: Int) -> Bool {
  duties.size == @items.size and every at, item in @items {
    duties[at].is_of(@customs_cents(to_spread, at), item.duty_rate, 0)
  }
}

pub spec fn Assessment.charged_cents(self) -> Int {
  (@premium?.amount.units else 0)
    + @duties.sum(duty => duty.amount.units)
    + (@tax?.amount.units else 0)
}

pub spec fn Assessment.is_right(self, declared: Declaration, carriage: Int) -> Bool {
  has_right_premium = match declared.cover {
    some(cover) => @premium is some(premium)
      and premium.is_of(declared.insured_cents(carriage), cover.rate, cover.minimum)
    none => @premium is none
  }

  to_spread = declared.spread_cents(carriage)
  has_right_tax = match declared.tax_rate {
    some(rate) => @tax is some(tax) and tax.is_of(declared.taxed_cents(to_spread), rate, 0)
    none => @tax is none
  }

  @local_goods.units == local_cents(declared.items)
    and @goods.units == declared.goods_cents()
    and has_right_premium
    and declared.are_duties(@duties, to_spread)
    and has_right_tax
}

// Whether the customs values add up to the goods plus what's spread, so that no cent bears duty
// twice or escapes it.
pub spec fn Assessment.adds_up(self, valuation: Valuation, carriage: Int) -> Bool {
  premium = if @premium is some(charged) { charged.amount.units } else { 0 }
  @duties.sum(duty => duty.base.units)
    == @goods.units + if valuation == :cif { carriage + premium } else { 0 }
}

// The sum of the items' values, each converted by itself.
fn worth(items: [RatedItem], ratio: PositiveRatio) -> Price {
  claim succeeds == fits(items.sum(item => converted_cents(item.value.units, ratio)))
  claim if succeeds {
    result.units == items.sum(item => converted_cents(item.value.units, ratio))
  }

  var sum: Price = 0
  for item in items { sum = add(sum, convert(item.value, ratio)) }
  sum
}

// `to_spread` is divided among the items.
fn Declaration.duties(self, to_spread: Price) -> List<Percentage> {
  claim succeeds == @duties_fit(to_spread.units)
  claim if succeeds { @are_duties(result, to_spread.units) }
  claim if succeeds {
    result.sum(duty => duty.base.units) == @goods_cents() + to_spread.units
  }

  parts = spread(to_spread, @items)
  var duties = List<Percentage>()
  for at, item in @items {
    invariant duties.sum(duty => duty.base.units)
      == @items[..at].sum(done => converted_cents(done.value.units, @ratio))
        + parts[..at].sum(part => part.units)

    customs_value = add(convert(item.value, @ratio), parts[at])
    prove customs_value.units == @customs_cents(to_spread.units, at)
    duties.push(percentage(customs_value, item.duty_rate))
  }

  duties
}

fn tax_base(duties: [Percentage]) -> Price {
  claim succeeds == fits(duties.sum(duty => duty.base.units + duty.amount.units))
  claim if succeeds {
    result.units == duties.sum(duty => duty.base.units + duty.amount.units)
  }

  var taxed: Price = 0
  for duty in duties { taxed = add(taxed, add(duty.base, duty.amount)) }
  taxed
}

proof fn duties_add_up(declared: Declaration, duties: [Percentage], to_spread: Int) {
  require declared.are_duties(duties, to_spread)
  claim duties.sum(duty => duty.base.units + duty.amount.units) == declared.taxed_cents(to_spread)
  claim duties.sum(duty => duty.amount.units) == declared.duties_cents(to_spread)
}

pub fn Declaration.assess(self, carriage: Price) -> Assessment {
  claim succeeds == @amounts_fit(carriage.units)
  claim if succeeds { result.is_right(self, carriage.units) }
  claim if succeeds { result.adds_up(@valuation, carriage.units) }
  claim if succeeds { result.charged_cents() == @charged_cents(carriage.units) }

  local_goods = worth(@items, 1)
  goods = worth(@items, @ratio)

  var premium: Percentage? = none
  if @cover is some(cover) {
    insured = round_cents(add(goods, carriage).units, 110, 100)
    premium = percentage(insured, cover.rate, cover.minimum)
  }

  to_spread: Price = match @valuation {
    :cif => add(carriage, premium?.amount else 0)
    :goods_only => 0
  }

  duties = @duties(to_spread)
  proof duties_add_up(self, duties, to_spread.units)

  var tax: Percentage? = none
  if @tax_rate is some(rate) { tax = percentage(tax_base(duties), rate) }
  Assessment { local_goods, goods, premium, duties, tax }
}
