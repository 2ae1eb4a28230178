# Reviews

## 2027-01-06, at c1c311f: no bug found

### What I tried
All of it ran through the built program.
- The owner's 22 cases, and 4,000 random shipments against a model of my own in exact fractions. They had up to seven legs, shared costs, landed costs, three currencies, ties, and rates that lapse or overlap. Every line's amount, cost and payer agreed, as did every customs value, share and rank, and the list of unquotable routings.
- Files that were empty, cut short, doubled, in UTF-16, or had a byte-order mark, other line ends or reordered columns. Odd numbers and dates, `null`, repeated and misspelled fields, and breaking the rules for periods, breaks, legs and routings. Each was read rightly or refused, apart from question 5.
- Names with control codes, new lines, emoji, Chinese or 100,000 letters, and names that look like the report's own rows.
- The same file or option twice, a link, a pipe, a folder, and a closed output.
- Amounts at the edge of 64 bits, and quotes in dong, whose exchange rates are beyond the limits that README.md gives.
- Size: 20,000 routings with many ties took 0.6 s, 100,000 surcharges and breaks 0.2 s, and 300,000 items 1.2 s. The slowest was 2,000 routings with 200,000 exchange rates, at 9 s.

### For the owner to decide
None of these breaks a written rule, but each could hurt a user.
1. **Should a shared destination terminal include port handling that the trucker bills?** I gave the example's truck from Hamburg a surcharge of 100 EUR that covers `destination_terminal`, and used README.md's "CFR 50/50". Its row is `109.50  buyer (on carriage)`, so the buyer pays all of a charge that the contract may split. Likewise, sharing `insurance` doesn't share a trucker's insurance, and sharing `unloading` doesn't share the ship's discharge if a truck follows.
2. **Should the premium be charged when the carrier already bills for insurance?** I gave the example's ship a surcharge of 40.00 that covers `insurance`, and ran it under CIF with `--landed`. The seller pays both that and the premium of 25.00, with no warning. If they're the same cover, that routing looks dearer than it is.
3. **Should the seller pay every odd cent?** This is NOTES.md's open question, and the cents add up. With 1,000 items that each bear a shared duty of 0.05, the seller pays 30.00 of the duty and the buyer 20.00. It's never more than a cent's difference for each line.
4. **Should a currency without cents be rounded to whole units?** In yen, a shared 12,835.00 is `seller 6,417.50, buyer 6,417.50`, and the total is 299,290.70. Nobody can pay those amounts.
5. **Should a CSV file have to end with a new line?** If `rate` is the last column of the exchange rates, and the file is cut short inside the last number, that number is used. With 0.1385 cut to 0.1, the example's quote by sea with landed costs is 1,564.19 and not 1,982.50. The report does show the rate that it used. With the columns in the example's order, a cut inside a row is refused.

### Noticed
- An exchange rate of `1.2E-05` is read, but `1.08E+00` is refused with "must be a number with at most 10 decimal places", which doesn't say what's wrong.
