// One line of a quote, whether it's a leg's or a landed cost. It holds all that its row shows.
import ./amounts { PositiveKg, Price }
import ./breaks { Freight, Unit }
import ./customs { Percentage }
import ./exchange { Currency }
import ./incoterms { Cost }
import ./names { Name }
import ./surcharges { Basis, Levy }

// What a line charges for.
pub type Subject = freight | surcharge(Name) | insurance | duty(item: Name) | tax | fee(Name)

// How a line's amount was worked out.
pub type Working =
  | by_weight(freight: Freight, per: Unit, chargeable: PositiveKg)
  | levied(Basis, Levy)
  | percent(Percentage)
  | per_shipment

pub data Line {
  subject: Subject,
  working: Working,
  cost: Cost,                  // the column of the Incoterm table that says who pays it
  is_dutiable_carriage: Bool,  // whether it's carriage to the border, if its leg comes before that
  currency: Currency,          // the one that it was priced in
  local: Price,                // in that currency
  amount: Price,               // in the quote's currency
}

pub spec fn lines_cents(lines: [Line]) -> Int { lines.sum(line => line.amount.units) }
