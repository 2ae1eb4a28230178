# Notes

## Open questions about the spec
- **Is a surcharge whose dates have passed an "expired rate"?** A peak season surcharge just ends, but a fuel surcharge with no figure for this month is a hole in the price. So the tariff says which it is. A surcharge marked `required` makes the routing unquotable on a day that it has no rate for. Any other isn't charged on such a day, and the quote says so.
- **Which weight does a per-kilo surcharge use when a heavier break is billed?** The chargeable weight, and not the break's. Otherwise a "cheaper" break could make the leg dearer. Some airlines do use the break's weight.
- **What if the cargo is lighter than a tariff's first break?** If the tariff allows heavier breaks, it's billed at the cheapest of them. If not, its rate is missing.
- **What if two rates are in force on the same day?** The tool doesn't guess which one the carrier meant. The routing is unquotable.

## Rules that must always hold
1. Every leg is charged on the greater of my cargo's actual weight and its volumetric weight, by that leg's own factor.
2. Every leg is priced by its own carrier's tariff, with the surcharges and the exchange rate of the day that it departs.
3. I pay the cheapest break that the tariff allows me, never one that it doesn't, and never less than its minimum.
4. A routing with a missing or expired rate is reported as unquotable, and is never ranked.
5. No routing goes missing, and a dearer quote is never ranked above a cheaper one.
6. The seller's and the buyer's shares add up to the total, to the cent, and each pays just what the Incoterm table says.
