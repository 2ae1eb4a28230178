// The user's `--landed` file, and which of its rates are in force for a routing. landed_costs.stet
// prices them.
import json { Json }
import time { Date }
import ./amounts { Price, Rate }
import ./customs { Cover, Declaration, RatedItem, Valuation, Value }
import ./exchange {
  Currency, ExchangeRate, PositiveRatio, find_rate, has_rate, is_rate, rate_periods,
}
import ./incoterms { Cost }
import ./lines { Subject }
import ./names { Name, are_distinct }
import ./periods { DatedRate, Gap, find_in_force }

pub data Item { name: Name, value: Value, duty_rates: List<DatedRate> }

pub type Items = List<Item>
  where it.size > 0, "must have at least one item",
    are_distinct(it.map(item => item.name)), "must have different names"

pub data Goods { currency: Currency, items: Items }
pub data Insurance { rates: List<DatedRate>, minimum: Price = 0 }
pub data Fee { name: Name, currency: Currency, covers: Cost, rates: List<DatedRate> }
pub type Fees = List<Fee> where are_distinct(it.map(fee => fee.name)), "must have different names"

// No tax is due if `tax_rates` is left out, but an empty list is a missing rate.
pub data LandedFile {
  goods: Goods,
  insurance: Insurance? = none,
  tax_rates: List<DatedRate>? = none,
  fees: Fees = [],
  valuation: Valuation = :cif,
}

pub LandedFile is Json { null_is_none = false }

// What a routing's landed rates go by: the quote's currency, the day that its first leg departs,
// and its import day.
pub data Occasion { currency: Currency, departs: Date, imported: Date }

pub data RatedFee { name: Name, currency: Currency, covers: Cost, rate: Rate, ratio: PositiveRatio }

// `currency` is that of the goods.
pub data LandedRates { currency: Currency, declaration: Declaration, fees: List<RatedFee> }

// Why a routing has no landed costs.
pub type NoLandedRate = rate(Subject, Gap) | exchange(from: Currency, into: Currency, gap: Gap)

spec fn has_one(rates: [DatedRate], day: Date) -> Bool {
  rates.count(dated => dated.valid.has(day)) == 1
}

pub spec fn is_in_force(rate: Rate, rates: [DatedRate], day: Date) -> Bool {
  has_one(rates, day) and any dated in rates { dated.valid.has(day) and dated.rate == rate }
}

// Whether this says just how the subject lacks a rate on that day.
spec fn NoLandedRate.is_about_rate(self, subject: Subject, rates: [DatedRate], day: Date) -> Bool {
  self is :rate(named, gap)
    and named == subject
    and gap.is_true(rates.map(dated => dated.valid), day)
}

spec fn NoLandedRate.is_about_exchange(
  self,
  exchange: [ExchangeRate],
  currency: Currency,
  into: Currency,
  day: Date,
) -> Bool {
  self is :exchange(from, to, gap)
    and from == currency
    and to == into
    and gap.is_true(rate_periods(exchange, currency, into), day)
}

fn rate_for(subject: Subject, rates: [DatedRate], day: Date) -> Rate {
  claim succeeds == has_one(rates, day)
  claim if succeeds { is_in_force(result, rates, day) }
  claim if fails NoLandedRate(reason) { reason.is_about_rate(subject, rates, day) }

  match find_in_force(rates.map(dated => dated.valid), day) {
    :at(at) => rates[at].rate
    :gap(gap) => fail NoLandedRate.rate(subject, gap)
  }
}

fn ratio_for(
  exchange: [ExchangeRate],
  currency: Currency,
  into: Currency,
  day: Date,
) -> PositiveRatio {
  claim succeeds == has_rate(exchange, currency, into, day)
  claim if succeeds { is_rate(result, exchange, currency, into, day) }
  claim if fails NoLandedRate(reason) { reason.is_about_exchange(exchange, currency, into, day) }

  find_rate(exchange, currency, into, day) catch gap {
    fail NoLandedRate.exchange(currency, into, gap)
  }
}

spec fn Fee.has_rates(self, occasion: Occasion, exchange: [ExchangeRate]) -> Bool {
  has_rate(exchange, @currency, occasion.currency, occasion.departs)
    and has_one(@rates, occasion.departs)
}

// Whether just one of each rate and exchange rate is in force on its day.
pub spec fn LandedFile.has_every_rate(self, occasion: Occasion, exchange: [ExchangeRate]) -> Bool {
  has_rate(exchange, @goods.currency, occasion.currency, occasion.imported)
    and (if @insurance is some(insurance) { has_one(insurance.rates, occasion.departs) })
    and (every item in @goods.items { has_one(item.duty_rates, occasion.imported) })
    and (if @tax_rates is some(rates) { has_one(rates, occasion.imported) })
    and every fee in @fees { fee.has_rates(occasion, exchange) }
}

// Whether this is about the goods' exchange rate if that's lacking, and otherwise about the first
// line that lacks a rate.
pub spec fn NoLandedRate.is_first(
  self,
  file: LandedFile,
  occasion: Occasion,
  exchange: [ExchangeRate],
) -> Bool {
  goods = file.goods
  if not has_rate(exchange, goods.currency, occasion.currency, occasion.imported) {
    return @is_about_exchange(exchange, goods.currency, occasion.currency, occasion.imported)
  }

  if file.insurance is some(insurance) and not has_one(insurance.rates, occasion.departs) {
    return @is_about_rate(:insurance, insurance.rates, occasion.departs)
  }

  if goods.items.first_where(item => not has_one(item.duty_rates, occasion.imported))
      is some(item) {
    return @is_about_rate(:duty(item.name), item.duty_rates, occasion.imported)
  }

  if file.tax_rates is some(rates) and not has_one(rates, occasion.imported) {
    return @is_about_rate(:tax, rates, occasion.imported)
  }

  fee = file.fees.first_where(fee => not fee.has_rates(occasion, exchange)) else return false
  if has_rate(exchange, fee.currency, occasion.currency, occasion.departs) {
    @is_about_rate(:fee(fee.name), fee.rates, occasion.departs)
  } else {
    @is_about_exchange(exchange, fee.currency, occasion.currency, occasion.departs)
  }
}

spec fn Item.is_rated_as(self, rated: RatedItem, day: Date) -> Bool {
  rated.name == @name and rated.value == @value and is_in_force(rated.duty_rate, @duty_rates, day)
}

spec fn RatedFee.is_of(self, fee: Fee, occasion: Occasion, exchange: [ExchangeRate]) -> Bool {
  @name == fee.name
    and @currency == fee.currency
    and @covers == fee.covers
    and is_in_force(@rate, fee.rates, occasion.departs)
    and is_rate(@ratio, exchange, fee.currency, occasion.currency, occasion.departs)
}

// Whether these are the file's goods and fees, each with the rates of its day.
pub spec fn LandedRates.are_of(
  self,
  file: LandedFile,
  occasion: Occasion,
  exchange: [ExchangeRate],
) -> Bool {
  declared = @declaration
  has_right_cover = match file.insurance {
    some(insurance) => declared.cover is some(cover)
      and cover.minimum == insurance.minimum
      and is_in_force(cover.rate, insurance.rates, occasion.departs)
    none => declared.cover is none
  }

  has_right_tax = match file.tax_rates {
    some(rates) => declared.tax_rate is some(rate) and is_in_force(rate, rates, occasion.imported)
    none => declared.tax_rate is none
  }

  @currency == file.goods.currency
    and is_rate(declared.ratio, exchange, @currency, occasion.currency, occasion.imported)
    and declared.valuation == file.valuation
    and has_right_cover
    and has_right_tax
    and declared.items.size == file.goods.items.size
    and (every at, item in file.goods.items {
      item.is_rated_as(declared.items[at], occasion.imported)
    })
    and @fees.size == file.fees.size
    and every at, fee in @fees { fee.is_of(file.fees[at], occasion, exchange) }
}

// The order here decides which reason is given, if several rates are lacking.
pub fn LandedFile.find_rates(self, occasion: Occasion, exchange: [ExchangeRate]) -> LandedRates {
  claim succeeds == @has_every_rate(occasion, exchange)
  claim if succeeds { result.are_of(self, occasion, exchange) }
  claim if fails NoLandedRate(reason) { reason.is_first(self, occasion, exchange) }

  ratio = ratio_for(exchange, @goods.currency, occasion.currency, occasion.imported)

  var cover: Cover? = none
  if @insurance is some(insurance) {
    rate = rate_for(:insurance, insurance.rates, occasion.departs)
    cover = Cover { rate, minimum: insurance.minimum }
  }

  var items = List<RatedItem>()
  for item in @goods.items {
    duty_rate = rate_for(:duty(item.name), item.duty_rates, occasion.imported)
    items.push(RatedItem { name: item.name, value: item.value, duty_rate })
  }

  var tax_rate: Rate? = none
  if @tax_rates is some(rates) { tax_rate = rate_for(:tax, rates, occasion.imported) }

  var fees = List<RatedFee>()
  for fee in @fees {
    its_ratio = ratio_for(exchange, fee.currency, occasion.currency, occasion.departs)
    rate = rate_for(:fee(fee.name), fee.rates, occasion.departs)
    fees.push(RatedFee {
      name: fee.name,
      currency: fee.currency,
      covers: fee.covers,
      rate,
      ratio: its_ratio,
    })
  }

  declaration = Declaration { items, ratio, cover, tax_rate, valuation: @valuation }
  LandedRates { currency: @goods.currency, declaration, fees }
}
