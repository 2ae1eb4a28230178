# Reviews

## 2027-01-06, at c1c311f: no bug found

### What I tried
All of it ran through the built program.
- The owner's 22 cases, and 4,000 random shipments against a model of my own in exact fractions. They had up to seven legs, shared costs, landed costs, three currencies, ties, and rates that lapse or overlap. Every line's amount, cost and payer agreed, as did every customs value, share and rank, and the list of unquotable routings.
- Files that were empty, cut short, doubled, in UTF-16, or had a byte-order mark, other line ends or reordered columns. Odd numbers and dates, `null`, repeated and misspelled fields, and breaking the rules for periods, breaks, legs and routings. Each was read rightly or refused, apart from question 5.
- Names with control codes, new lines, emoji, Chinese or 100,000 letters, and names that look like the report's own rows.
- The same file or option twice, a link, a pipe, a folder, and a closed output.
- Amounts at the edge of 64 bits, and quotes in dong, whose exchange rates are beyond the limits that README.md gives.
- Size: 20,000 routings with many ties took 0.6 s, 100,000 surcharges and breaks 0.2 s, and 300,000 items 1.2 s. The slowest was 2,000 routings with 200,000 exchange rates, at 9 s.

### For the owner to decide
None of these breaks a written rule, but each could hurt a user.
1. **Should a shared destination terminal include port handling that the trucker bills?** I gave the example's truck from Hamburg a surcharge of 100 EUR that covers `destination_terminal`, and used README.md's "CFR 50/50". Its row is `109.50  buyer (on carriage)`, so the buyer pays all of a charge that the contract may split. Likewise, sharing `insurance` doesn't share a trucker's insurance, and sharing `unloading` doesn't share the ship's discharge if a truck follows.
2. **Should the premium be charged when the carrier already bills for insurance?** I gave the example's ship a surcharge of 40.00 that covers `insurance`, and ran it under CIF with `--landed`. The seller pays both that and the premium of 25.00, with no warning. If they're the same cover, that routing looks dearer than it is.
3. **Should the seller pay every odd cent?** This is NOTES.md's open question, and the cents add up. With 1,000 items that each bear a shared duty of 0.05, the seller pays 30.00 of the duty and the buyer 20.00. It's never more than a cent's difference for each line.
4. **Should a currency without cents be rounded to whole units?** In yen, a shared 12,835.00 is `seller 6,417.50, buyer 6,417.50`, and the total is 299,290.70. Nobody can pay those amounts.
5. **Should a CSV file have to end with a new line?** If `rate` is the last column of the exchange rates, and the file is cut short inside the last number, that number is used. With 0.1385 cut to 0.1, the example's quote by sea with landed costs is 1,564.19 and not 1,982.50. The report does show the rate that it used. With the columns in the example's order, a cut inside a row is refused.

### Noticed
- An exchange rate of `1.2E-05` is read, but `1.08E+00` is refused with "must be a number with at most 10 decimal places", which doesn't say what's wrong.

## 2027-01-06, at 9f0e602: a second review, and no bug found

### What I tried
I looked where the review above didn't. All of it ran through the built program.
- 5,000 numbers written with exponents or trailing zeros, in JSON and CSV. None was misread or rounded.
- What spreadsheets save: blank rows and columns, decimal commas, semicolons, quoted cells, and dates with times or in local forms. Also JSON values of the wrong shape, and options that were empty, shortened or joined by `=`.
- 15,000 random edits of the example's five files, with shared and landed costs. None crashed, and in the 2,784 runs that gave quotes, each party's rows added up to its share.
- The leftover cents of step 4, which aren't proved, on 1,500 lists of items with many ties and values of up to ten trillion. All went to the right items.
- A pipe that stalled for two minutes on the way in or out, an output file that hit its size limit, and a tariff file that was rewritten during 400 runs. Each run gave a whole answer, or said that it failed.
- Sizes that multiply: 1,000 routings with 1,000 items took 1.4 s, and one routing of 20,000 legs 5.6 s.
- README.md's commands, from a fresh clone and with a release. They print just what it says.

### For the owner to decide
Each of these follows a written rule or a test, but could hurt a user. The five above are still open.

6. **Should an inland named place change the duty?** NOTES.md says that a term's named place is given by the legs' stages. So for "CPT Munich" I marked the example's truck from Hamburg as `main_carriage`, and ran it with `--landed` and `--term CPT`. That truck and its Import customs then bear duty and tax: the carriage to the border is 358.86 and not 150.91, and the total is 2,034.75 and not 1,982.50. The stages give both the named place and the border, which differ here. Leaving the stages alone and adding a row to the Incoterm table, with `seller` under `destination_terminal` and `on_carriage`, gives the same seller's share and 1,982.50. README.md doesn't mention that.
7. **Should a charge that covers `pre_carriage` count as such after the main carriage?** I gave the truck from Hamburg a Pickup of 100 EUR that covers `pre_carriage`. Under FOB its row is `109.50  seller (pre carriage)`, so the seller pays for the buyer's truck in Germany. Insurance and terminal charges on that truck go with its stage.
8. **Should customs be charged on every leg whose tariff lists it?** I sent the example's sea cargo from Hamburg to Munich by way of Frankfurt, on two of Adler's tariffs. Import customs of 60.23 is charged twice, with no warning, though the goods are cleared once. That counts against a routing with more legs.
9. **Should two surcharges whose names differ only by a space both be charged?** With `"Bunker"` at 12.5% and `"Bunker "` at 14%, the quote has two rows that both read Bunker, for 6.48 and 7.26. The same name twice is refused.
10. **Should a surcharge at a rate of 0 still cost its minimum?** A rate of 0 is the natural way to waive a required surcharge for a while. With that rate, the example's Screening is still 15.00.
11. **Should an extra column in the exchange rates be ignored?** Some banks quote per 100 units. With a `per` column, and CNY at 13.85 per 100, the quote by sea is 7,985.18 and not 443.86. The report does show the rate that it used.

### Noticed
- Memory grows with the number of legs in all routings times the size of their tariffs. A year of daily departures, with three legs of five surcharges that change daily, took 116 MB. With 2,000 routings, five legs and 20 such surcharges, it took 4 GB, and 2.6 s.
- The refusal of `1.08E+00` above is only in CSV files, which take an exponent just if it has a minus sign. JSON takes both kinds.
