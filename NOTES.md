# Notes

## Open questions about the spec
- **Which weight does a per-kilo surcharge use when a heavier break is billed?** The chargeable weight, and not the break's. Otherwise a "cheaper" break could make the leg dearer. Some airlines do use the break's weight.
- **What if the cargo is lighter than a tariff's first break?** If the tariff allows heavier breaks, it's billed at the cheapest of them. If not, its rate is missing.
- **What if two rates are in force on the same day?** The tool doesn't guess which one the carrier meant. The routing is unquotable, even if the two are identical.
- **Who pays for handling that's billed on another leg?** Handling away from its place goes with its leg's stage. So under FCA, a trucker's `origin_terminal` fee is the seller's. The alternative is to follow `covers` everywhere.
- **Is a heavier break's weight rounded up to the tariff's step?** No. With a step of 100 kg and a break from 201 kg, 200 kg can be billed as 201 kg, though cargo that weighs 201 kg is billed as 300 kg. A carrier that rounds both would charge more than the quote.
- **Should an amount that's too large spoil only its own routing?** It stops the whole run, as a mistake in the input, and the message doesn't say where it is. It takes an amount that doesn't fit in 64 bits, such as a volume above some 9 million m³, or a placeholder break of 999,999,999 kg at 999,999,999. That holds even if the break wouldn't have been chosen, or the routing is unquotable anyway.

## Rules that must always hold
1. Every leg is charged on the greater of my cargo's actual weight and its volumetric weight, by that leg's own factor.
2. Every leg is priced by its own carrier's tariff, with the surcharges and the exchange rate of the day that it departs.
3. I pay the cheapest break that the tariff allows me, never one that it doesn't, and never less than its minimum.
4. A routing with a missing or expired rate is reported as unquotable, and is never ranked.
5. No routing goes missing, and a dearer quote is never ranked above a cheaper one.
6. The seller's and the buyer's shares add up to the total, to the cent, and each pays just what the Incoterm table says.
7. A ranked quote leaves out a surcharge only if its tariff says in so many words that it isn't required.
8. Whoever pays the freight of a pre-carriage or on-carriage leg also pays for the insurance billed on it.

## Other rules that a user would notice
- The pieces are added up first, and then the total weight is compared with the total volume.
- If two breaks cost the same after the minimum, the lighter is billed. A lighter break than the cargo's own is never used, and the last break has no upper limit.
- Quotes with equal totals keep the shipment's order, and get consecutive ranks.
- A routing's legs have to join up, depart in order, go through the stages in order, and include a main carriage. All routings have to share their two ends, and have different names. Anything else is a mistake in the input, and nothing is quoted.
- `origin_terminal` and `loading` count as such only on the first main-carriage leg, `destination_terminal` only on the last, and `unloading` only on the routing's last leg. On the last main-carriage leg, `unloading` counts as `destination_terminal` if another leg follows. Elsewhere they go with their leg's stage, so an FOB seller doesn't pay for handling at a transshipment port.
- `insurance` counts as such on any main-carriage leg. On a pre-carriage or on-carriage leg it goes with that leg's stage.
- A term's named place is given by the legs' stages. Any term may be used with any mode, even FOB by air.
- A percentage surcharge is a share of the freight after its minimum, and not of other surcharges. No rate can be negative, and a tariff can't have two surcharges with one name.
- An exchange rate is never inverted or chained. Every currency is kept to two decimal places, even the yen.
- Lengths and minimums may have 2 decimal places, weights and densities 3, rates 4 and exchange rates 10. More are refused, not rounded.
- An unknown field in a JSON file is refused. An extra column in a CSV file is ignored, but no two columns may have the same name.
