// Divides a quote between the seller and the buyer.
import ./amounts { Money, Price, add, fits, nearest }
import ./incoterms { Cost, Incoterm }
import ./lines { Line, lines_cents }

pub type Shares { pub readonly total: Price, pub readonly seller: Price, pub readonly buyer: Price }
  claim @seller + @buyer == @total

// Who owes a share, for the claims below. A Payer is a cell of the table, which may also say
// `shared`, and that isn't anyone who can owe.
type Party = seller | buyer

// What a party pays of one line. The seller's half is rounded like any other amount.
spec fn cents_owed(line: Line, incoterm: Incoterm, party: Party) -> Int {
  whole = line.amount.units
  match (incoterm.payer(line.cost), party) {
    (:seller, :seller) | (:buyer, :buyer) => whole
    (:seller, :buyer) | (:buyer, :seller) => 0
    (:shared, :seller) => nearest(whole, 2)
    (:shared, :buyer) => whole - nearest(whole, 2)
  }
}

spec fn owed(lines: [Line], incoterm: Incoterm, party: Party) -> Int {
  lines.sum(line => cents_owed(line, incoterm, party))
}

pub spec fn Shares.is_split_of(self, lines: [Line], incoterm: Incoterm) -> Bool {
  @total.units == lines_cents(lines)
    and @seller.units == owed(lines, incoterm, :seller)
    and @buyer.units == owed(lines, incoterm, :buyer)
}

// Divides one line. If it's shared, the seller pays any odd cent.
pub fn split_line(line: Line, incoterm: Incoterm) -> Shares {
  claim result.total == line.amount
  claim result.seller.units == cents_owed(line, incoterm, :seller)
  claim result.buyer.units == cents_owed(line, incoterm, :buyer)

  // Nobody pays any of the other party's line, or over a cent more than the other of a shared one.
  claim match incoterm.payer(line.cost) {
    :seller => result.buyer == 0
    :buyer => result.seller == 0
    :shared => -1 <= result.seller.units - result.buyer.units <= 1
  }

  total = line.amount
  buyer: Price = match incoterm.payer(line.cost) {
    :seller => 0
    :buyer => total
    :shared => Money.units(total.units / 2)
  }

  Shares { total, seller: total - buyer, buyer }
}

// Whatever becomes of one cost's cell, a line under another cost is divided as it was.
pub proof fn other_costs_are_left_alone(line: Line, term: Incoterm, varied: Incoterm, cost: Cost) {
  require every other: Cost { other == cost or varied.payer(other) == term.payer(other) }
  require line.cost != cost
  claim split_line(line, varied) == split_line(line, term)
}

// Each line is divided by itself, so the shares are the sums of what the rows show.
pub fn split(lines: [Line], incoterm: Incoterm) -> Shares {
  claim succeeds == fits(lines_cents(lines))
  claim if succeeds { result.is_split_of(lines, incoterm) }

  var seller: Price = 0, buyer: Price = 0
  for at, line in lines {
    // The two shares so far hold every line that has been seen.
    invariant seller.units + buyer.units == lines_cents(lines[..at])

    parts = split_line(line, incoterm)
    seller = add(seller, parts.seller)
    buyer = add(buyer, parts.buyer)
  }

  Shares { total: add(seller, buyer), seller, buyer }
}
