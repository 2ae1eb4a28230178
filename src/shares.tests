import ./samples { incoterm }

// What the seller and the buyer pay of a shared line, which was 1.00 in its own currency.
fn halves_of(amount: Price) -> Text {
  term = Incoterm { ..incoterm("FOB"), loading: :shared }
  line = Line {
    subject: :fee("Crane"),
    working: :per_shipment,
    cost: :loading,
    is_dutiable_carriage: false,
    currency: "EUR",
    local: 1,
    amount,
  }

  parts = split_line(line, term)
  "{parts.seller} and {parts.buyer}"
}

test halves_of {
  0                    => "0.00 and 0.00"
  0.01                 => "0.01 and 0.00"
  85                   => "42.50 and 42.50"
  85.01                => "42.51 and 42.50"
  85.03                => "42.52 and 42.51"
  92233720368547758.07 => "46116860184273879.04 and 46116860184273879.03"
}
