# Notes

## Rules that must always hold
1. Every leg is charged on the greater of my cargo's actual weight and its volumetric weight, by that leg's own factor.
2. Every leg is priced by its own carrier's tariff, with the surcharges and the exchange rate of the day that it departs.
3. I pay the cheapest break that the tariff allows me, never one that it doesn't, and never less than its minimum.
4. A surcharge at a rate of 0 costs nothing, and at any other rate at least its minimum.
5. A routing with a missing or expired rate or exchange rate, on a leg or in its landed costs, is reported as unquotable and never ranked. A ranked quote leaves out a surcharge only if its tariff says in so many words that it isn't required.
6. No routing goes missing, and a dearer quote is never ranked above a cheaper one.
7. The seller's and the buyer's shares add up to the total, to the cent. Each line is paid as the Incoterm table says for its own cost, whatever it says for any other: in full by one party, or under `shared` in two halves that add up to the line, in the quote's currency. The seller pays the odd cent, line by line.
8. The term, and what a surcharge or a fee covers, decide only who pays. They never change a total or a rank.
9. Whoever pays the freight of a pre-carriage or on-carriage leg also pays for the insurance billed on it. If they share the freight, they share that insurance.
10. No charge on an on-carriage leg comes under pre-carriage, and none on a pre-carriage leg under on-carriage.
11. The items' customs values add up, to the cent, to the goods plus what's spread over them. No charge on an on-carriage leg is ever part of that, so none bears duty, even if it's marked `"dutiable": true`.

## Other rules that a user would notice
These are the ones that neither SPEC.md nor README.md gives.

**Prices**
- The pieces are added up first, and then the total weight is compared with the total volume.
- Breaks are compared after the minimum is applied. A lighter break than the cargo's own is never used, and the last break has no upper limit.
- Cargo that's lighter than the first break takes the cheapest heavier break if the tariff allows it, and otherwise has no rate.
- A surcharge on the chargeable weight uses that weight, even when a heavier break is billed.
- A percentage surcharge is a share of the freight after its minimum, and not of other surcharges.
- The insured value is rounded to the cent before the premium's rate is applied.
- An exchange rate is never inverted or chained.

**Ranking**
- Two rates in force on one day count as two even if they're identical, so the routing is unquotable.
- Quotes with equal totals get consecutive ranks.

**What's refused as a mistake in the input, and what isn't**
- A routing's legs have to join up, depart in order, go through the stages in order, and include a main carriage. All routings have to share their two ends, and have different names.
- An amount that's too large stops the whole run, even if it's the price of an allowed break that wouldn't have been chosen, or its routing is unquotable anyway. But landed costs are only worked out for a routing that has every rate.
- Lengths, minimums and items' values may have 2 decimal places, weights and densities 3, rates 4 and exchange rates 10. More are refused, not rounded.
- No rate can be negative. A duty or tax rate may be above 100%.
- A tariff can't have two surcharges with one name. An item and a fee may share a name.
- A name that's all white space is refused as blank. A no-break space in a CSV cell isn't dropped, so a term that starts or ends with one can only be named by `--term`.
- An unknown field in a JSON file is refused. So is `null` for `insurance` or `tax_rates` in the landed file, so that no tax is dropped by accident.
- No two columns of a CSV file may have the same name, even if it's only spaces.
- An extra column in the exchange rates is refused even if it has only a heading, or no rate is needed. `note` has to be spelled just so.
- Any term may be used with any mode, even FOB by air.
