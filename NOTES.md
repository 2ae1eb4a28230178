# Notes

## Open questions about the spec
- Is a zero-width character, such as U+200B, white space at the end of a name? It's taken not to be, as in Unicode, so such a name is accepted. "Bunker" with one and "Bunker" without are both charged.

## Rules that must always hold
1. Every leg is charged on the greater of my cargo's actual weight and its volumetric weight, by that leg's own factor.
2. Every leg is priced by its own carrier's tariff, with the surcharges and the exchange rate of the day that it departs.
3. I pay the cheapest break that the tariff allows me, never one that it doesn't, and never less than its minimum.
4. A routing with a missing or expired rate is reported as unquotable, and is never ranked. That includes the rates and exchange rates of its landed costs.
5. No routing goes missing, and a dearer quote is never ranked above a cheaper one.
6. The seller's and the buyer's shares add up to the total, to the cent, and each pays just what the Incoterm table says. Under a `shared` cost that's half of each line, in the quote's currency, and the two halves add up to the line. The seller pays the odd cent, line by line.
7. A ranked quote leaves out a surcharge only if its tariff says in so many words that it isn't required.
8. Whoever pays the freight of a pre-carriage or on-carriage leg also pays for the insurance billed on it. If they share the freight, they share that insurance.
9. The term, and what a surcharge or a fee covers, decide only who pays. They never change a total or a rank.
10. The items' customs values add up, to the cent, to the goods plus what's spread over them.
11. No charge on an on-carriage leg ever bears duty, even if it's marked `"dutiable": true`.
12. Sharing one cost never changes who pays a line under another. A line whose cost isn't shared is paid in full by one party.
13. No charge on an on-carriage leg comes under pre-carriage, and none on a pre-carriage leg under on-carriage.
14. A surcharge at a rate of 0 costs nothing, and at any other rate at least its minimum.

## Other rules that a user would notice
- The pieces are added up first, and then the total weight is compared with the total volume.
- If two breaks cost the same after the minimum, the lighter is billed. A lighter break than the cargo's own is never used, and the last break has no upper limit.
- A heavier break is billed at its weight as written, and isn't rounded to the tariff's step.
- Cargo that's lighter than the first break takes the cheapest heavier break if the tariff allows it, and otherwise has no rate.
- A per-kilo surcharge on the chargeable weight uses that weight, even when a heavier break is billed.
- Two rates in force on one day make the routing unquotable, even if they're identical.
- An amount that's too large for 64 bits is a mistake in the input, and stops the whole run. That holds even if it's the price of an allowed break that wouldn't have been chosen, or its routing is unquotable anyway. Landed costs are only worked out for a routing that has every rate.
- Quotes with equal totals keep the shipment's order, and get consecutive ranks.
- A routing's legs have to join up, depart in order, go through the stages in order, and include a main carriage. All routings have to share their two ends, and have different names. Anything else is a mistake in the input, and nothing is quoted.
- `origin_terminal` and `loading` count as such only on the first main-carriage leg, `destination_terminal` only on the last, and `unloading` only on the routing's last leg. On the last main-carriage leg, `unloading` counts as `destination_terminal` if another leg follows. Elsewhere they go with their leg's stage, so an FOB seller doesn't pay for handling at a transshipment port.
- A surcharge that covers `pre_carriage` counts as such only on a pre-carriage leg or the first main-carriage leg, and one that covers `on_carriage` only on the last main-carriage leg or an on-carriage leg. Elsewhere each goes with its leg's stage. `main_carriage` and the two clearances count as such on any leg.
- A trucker's `origin_terminal` fee goes with the truck's stage, since that depot isn't the port.
- `insurance` counts as such on any main-carriage leg. On a pre-carriage or on-carriage leg it goes with that leg's stage.
- The on-carriage starts where the goods enter the importing country, whatever the term. An inland named place gets its own row in the Incoterm table, as README.md shows.
- Any term may be used with any mode, even FOB by air.
- A percentage surcharge is a share of the freight after its minimum, and not of other surcharges. No rate can be negative, and a tariff can't have two surcharges with one name.
- An exchange rate is never inverted or chained.
- Lengths, minimums and items' values may have 2 decimal places, weights and densities 3, rates 4 and exchange rates 10. More are refused, not rounded.
- An unknown field in a JSON file is refused. No two columns of a CSV file may have the same name, even if it's only spaces.
- An extra column in the exchange rates is refused even if it has only a heading, or no rate is needed. `note` has to be spelled just so.
- A name that's all white space is refused as blank. A no-break space in a CSV cell isn't dropped, so a term that starts or ends with one can only be named by `--term`.
- The insured value is rounded to the cent before the premium's rate is applied.
- A duty or tax rate may be above 100%. An item and a fee may share a name.
- `insurance` and `tax_rates` may be left out of the landed file, but `null` is refused, so that no tax is dropped by accident.
