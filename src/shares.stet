// Divides a quote between the seller and the buyer.
import ./amounts { Price, add, fits }
import ./incoterms { Incoterm, Party }
import ./landing { Line, lines_cents }
import ./legs { PricedLeg }

pub type Shares { pub readonly total: Price, pub readonly seller: Price, pub readonly buyer: Price }
  claim @seller + @buyer == @total

spec fn owed(legs: [PricedLeg], incoterm: Incoterm, party: Party) -> Int {
  legs.sum(leg => {
    leg.charges.sum(charge => if incoterm.payer(charge.cost) == party {
      charge.amount.units
    } else {
      0
    })
  })
}

spec fn landed_owed(landed: [Line], incoterm: Incoterm, party: Party) -> Int {
  landed.sum(line => if incoterm.payer(line.charge.cost) == party {
    line.charge.amount.units
  } else {
    0
  })
}

pub spec fn total_cents(legs: [PricedLeg]) -> Int {
  legs.sum(leg => leg.charges.sum(charge => charge.amount.units))
}

pub spec fn Shares.is_split_of(
  self,
  legs: [PricedLeg],
  landed: [Line],
  incoterm: Incoterm,
) -> Bool {
  @total.units == total_cents(legs) + lines_cents(landed)
    and @seller.units == owed(legs, incoterm, :seller) + landed_owed(landed, incoterm, :seller)
    and @buyer.units == owed(legs, incoterm, :buyer) + landed_owed(landed, incoterm, :buyer)
}

// Each charge is already in whole cents and goes to one party, so nothing is rounded here.
pub fn split(legs: [PricedLeg], landed: [Line], incoterm: Incoterm) -> Shares {
  claim succeeds == fits(total_cents(legs) + lines_cents(landed))
  claim if succeeds { result.is_split_of(legs, landed, incoterm) }

  var seller: Price = 0, buyer: Price = 0
  for at, leg in legs {
    // The two shares so far hold every charge that has been seen.
    invariant seller.units + buyer.units == total_cents(legs[..at])

    for i, charge in leg.charges {
      // That includes this leg's charges so far.
      invariant seller.units + buyer.units
        == total_cents(legs[..at]) + leg.charges[..i].sum(seen => seen.amount.units)

      match incoterm.payer(charge.cost) {
        :seller => seller = add(seller, charge.amount)
        :buyer => buyer = add(buyer, charge.amount)
      }
    }
  }

  for at, line in landed {
    invariant seller.units + buyer.units == total_cents(legs) + lines_cents(landed[..at])

    match incoterm.payer(line.charge.cost) {
      :seller => seller = add(seller, line.charge.amount)
      :buyer => buyer = add(buyer, line.charge.amount)
    }
  }

  Shares { total: add(seller, buyer), seller, buyer }
}
