// Dated rates, and which of several is in force on a day. Tariffs, surcharges, exchange rates,
// duties, the import tax, the insurance and fees all go by this one rule.
import json { Json }
import time { Date }
import ./amounts { Rate }

// Both days are included.
pub data Period { from: Date, to: Date } where from <= to, "ends before it starts"

pub Period is Json

pub fn Period.has(self, day: Date) -> Bool {
  claim result == (not day < @from and not @to < day)

  @from <= day <= @to
}

const always_valid = Period {
  from: Date { year: 0, month: 1, day: 1 },
  to: Date { year: 9999, month: 12, day: 31 },
}

claim every day: Date { always_valid.has(day) }

// One rate of a surcharge, a duty, the import tax, the insurance or a fee.
pub data DatedRate { rate: Rate, valid: Period = always_valid }

// Why there's no rate to use on a day.
pub type Gap = missing | expired(last_day: Date) | not_yet(first_day: Date) | conflict

// Whether this is why none of the periods can be used. In a hole between two, a rate has expired.
pub spec fn Gap.is_true(self, periods: [Period], day: Date) -> Bool {
  match self {
    :missing => periods.size == 0
    :expired(last_day) => {
      last_day < day
        and (any period in periods { period.to == last_day })
        and every period in periods { period.to <= last_day or day < period.from }
    }
    :not_yet(first_day) => {
      day < first_day
        and (any period in periods { period.from == first_day })
        and every period in periods { first_day <= period.from }
    }
    :conflict => periods.count(period => period.has(day)) > 1
  }
}

// Completes a sentence that starts with the name of a rate.
pub fn Gap.describe(self) -> Text {
  match self {
    :missing => "is missing"
    :expired(last_day) => "expired on {last_day}"
    :not_yet(first_day) => "doesn't start until {first_day}"
    :conflict => "has more than one version in force"
  }
}

pub type Lookup = at(Size) | gap(Gap)

// Returns the position of the only period that has the day. The periods may be in any order.
pub fn find_in_force(periods: [Period], day: Date) -> Lookup {
  claim match result {
    :at(at) => {
      at < periods.size and every i in 0..periods.size { periods[i].has(day) == (i == at) }
    }
    :gap(:conflict) => periods.count(period => period.has(day)) > 1
    :gap(_) => every period in periods { not period.has(day) }
  }

  claim if result is :gap(gap) { gap.is_true(periods, day) }

  if periods.find_where(period => period.has(day)) is some(at) {
    is_shared = periods[at + 1..].any(period => period.has(day))
    return if is_shared { :gap(:conflict) } else { :at(at) }
  }

  if periods.map(period => period.to).filter(to => to < day).max() is some(last_day) {
    return :gap(:expired(last_day))
  }

  first_day = periods.map(period => period.from).min() else return :gap(:missing)
  :gap(:not_yet(first_day))
}
