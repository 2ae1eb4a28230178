// Divides a quote between the seller and the buyer.
import ./amounts { Money, Price, add, fits, nearest }
import ./incoterms { Cost, Incoterm }
import ./landed_costs { Line, lines_cents }
import ./legs { Charge, PricedLeg }

pub type Shares { pub readonly total: Price, pub readonly seller: Price, pub readonly buyer: Price }
  claim @seller + @buyer == @total

// Who owes a share, for the claims below. A Payer is a cell of the table, which may also say
// `shared`, and that isn't anyone who can owe.
type Party = seller | buyer

// What a party pays of one line. The seller's half is rounded like any other amount.
spec fn cents_owed(charge: Charge, incoterm: Incoterm, party: Party) -> Int {
  whole = charge.amount.units
  match (incoterm.payer(charge.cost), party) {
    (:seller, :seller) | (:buyer, :buyer) => whole
    (:seller, :buyer) | (:buyer, :seller) => 0
    (:shared, :seller) => nearest(whole, 2)
    (:shared, :buyer) => whole - nearest(whole, 2)
  }
}

spec fn owed(legs: [PricedLeg], incoterm: Incoterm, party: Party) -> Int {
  legs.sum(leg => leg.charges.sum(charge => cents_owed(charge, incoterm, party)))
}

spec fn landed_owed(landed_lines: [Line], incoterm: Incoterm, party: Party) -> Int {
  landed_lines.sum(line => cents_owed(line.charge, incoterm, party))
}

pub spec fn total_cents(legs: [PricedLeg]) -> Int {
  legs.sum(leg => leg.charges.sum(charge => charge.amount.units))
}

pub spec fn Shares.is_split_of(
  self,
  legs: [PricedLeg],
  landed_lines: [Line],
  incoterm: Incoterm,
) -> Bool {
  @total.units == total_cents(legs) + lines_cents(landed_lines)
    and @seller.units
      == owed(legs, incoterm, :seller) + landed_owed(landed_lines, incoterm, :seller)
    and @buyer.units == owed(legs, incoterm, :buyer) + landed_owed(landed_lines, incoterm, :buyer)
}

// Divides one line. If it's shared, the seller pays any odd cent.
pub fn split_charge(charge: Charge, incoterm: Incoterm) -> Shares {
  claim result.total == charge.amount
  claim result.seller.units == cents_owed(charge, incoterm, :seller)
  claim result.buyer.units == cents_owed(charge, incoterm, :buyer)

  // Nobody pays any of the other party's line, or over a cent more than the other of a shared one.
  claim match incoterm.payer(charge.cost) {
    :seller => result.buyer == 0
    :buyer => result.seller == 0
    :shared => -1 <= result.seller.units - result.buyer.units <= 1
  }

  total = charge.amount
  buyer: Price = match incoterm.payer(charge.cost) {
    :seller => 0
    :buyer => total
    :shared => Money.units(total.units / 2)
  }

  Shares { total, seller: total - buyer, buyer }
}

// Whatever becomes of one cost's cell, a line under another cost is divided as it was.
pub proof fn other_costs_are_left_alone(
  charge: Charge,
  term: Incoterm,
  varied: Incoterm,
  cost: Cost,
) {
  require every other: Cost { other == cost or varied.payer(other) == term.payer(other) }
  require charge.cost != cost
  claim split_charge(charge, varied) == split_charge(charge, term)
}

// Each line is divided by itself, so the shares are the sums of what the rows show.
pub fn split(legs: [PricedLeg], landed_lines: [Line], incoterm: Incoterm) -> Shares {
  claim succeeds == fits(total_cents(legs) + lines_cents(landed_lines))
  claim if succeeds { result.is_split_of(legs, landed_lines, incoterm) }

  var seller: Price = 0, buyer: Price = 0
  for at, leg in legs {
    // The two shares so far hold every charge that has been seen.
    invariant seller.units + buyer.units == total_cents(legs[..at])

    for i, charge in leg.charges {
      // That includes this leg's charges so far.
      invariant seller.units + buyer.units
        == total_cents(legs[..at]) + leg.charges[..i].sum(seen => seen.amount.units)

      parts = split_charge(charge, incoterm)
      seller = add(seller, parts.seller)
      buyer = add(buyer, parts.buyer)
    }
  }

  for at, line in landed_lines {
    invariant seller.units + buyer.units == total_cents(legs) + lines_cents(landed_lines[..at])

    parts = split_charge(line.charge, incoterm)
    seller = add(seller, parts.seller)
    buyer = add(buyer, parts.buyer)
  }

  Shares { total: add(seller, buyer), seller, buyer }
}
