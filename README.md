# Multileg Freight Quoter

`freight` is a terminal command for freight agents. You give it a shipment, some candidate routings by air, sea and road, and the carriers' tariffs, which are their price lists. It prices each routing, ranks the quotes by total, and itemizes them. It also splits each quote between the seller and the buyer by its Incoterm, a standard trade term such as FOB that says who pays for what. It divides costs only, and says nothing about risk or liability.

## Quoting a shipment
Run these two commands from the top of the project. The first builds the program, and the second quotes the example shipment.

    stet release -o out/freight
    out/freight examples/shipment.json examples/tariffs.json \
      --incoterms examples/incoterms.csv --exchange examples/exchange.csv

That prints [examples/quotes.txt](examples/quotes.txt), which starts with the ranking:

    Suzhou to Munich: 67.5 kg, 0.546 m³, FOB, in USD

    Rank  Routing             Total  Seller   Buyer
       1  Sea via Hamburg    443.86   92.56  351.30
       2  Air via Frankfurt  772.80   91.18  681.62

Each quote follows, leg by leg. A leg is charged on the greater of the cargo's actual weight and its volumetric weight, which is its volume converted by the tariff's factor. Each line shows how it was worked out, and who pays it:

    Leg 2: Shanghai to Hamburg by sea, Blue Line, departs 2027-01-15
      Tariff of 2027-01-01 to 2027-01-31, in USD
      Volumetric 546 kg, chargeable 546 kg
      Freight         546 kg at 95/t                          51.87  buyer (main carriage)
      Bunker          12.5% of the freight                     6.48  buyer (main carriage)
      Stuffing        30/t of chargeable weight               16.38  seller (origin terminal)
      Unstuffing      per shipment                            85.00  buyer (destination terminal)

A routing with a missing or expired rate is listed last as unquotable, with a reason for each leg that lacks one.

To quote your own shipment, copy the files in examples/ and edit them. [The files](#the-files) describes every field. Add `--term DAP` to try another Incoterm. You may name several files of tariffs, but each option only once. You only need `--exchange` for tariffs, goods or fees in another currency.

The program exits with 0 if any routing has a quote, 1 if none has, 2 for a mistake in the input, and 3 if the output was lost.

## Who pays
Every line of a quote comes under one of ten costs, which the report shows in parentheses. Your Incoterm table has a column for each cost and a row for each term, and each cell says `seller`, `buyer` or `shared`. No term is built in. [examples/incoterms.csv](examples/incoterms.csv) is a usual reading of the eleven 2020 terms, so check it against your contract.

A leg's freight comes under the leg's stage, which the shipment gives as `pre_carriage`, `main_carriage` or `on_carriage`. A surcharge does too, unless its tariff says that it `covers` another cost, and that cost counts on this leg:

| A surcharge that covers | Comes under that cost on |
|-|-|
| `export_clearance`, `import_clearance` or `main_carriage` | Any leg |
| `pre_carriage` | A pre-carriage leg, or the first main-carriage leg |
| `origin_terminal` or `loading` | The first main-carriage leg |
| `insurance` | Any main-carriage leg |
| `destination_terminal` | The last main-carriage leg |
| `on_carriage` | The last main-carriage leg, or an on-carriage leg |
| `unloading` | The routing's last leg |

On any other leg, the surcharge goes with that leg's stage. So an FOB seller doesn't pay for handling where the cargo changes ships, and a fee at a trucker's depot goes with the truck. There's one exception: if another leg follows the main carriage, `unloading` on the last main-carriage leg comes under `destination_terminal`.

### Sharing a cost
For a contract such as "CFR, destination terminal charges 50/50", add a row to your Incoterm table with `shared` in that cost's cell, and name it in the shipment or by `--term "CFR 50/50"`:

    CFR 50/50,seller,seller,seller,seller,seller,buyer,shared,buyer,buyer,buyer

The seller and the buyer then each pay half of every line under that cost, whether it's freight, a surcharge or a landed cost. The line keeps its one row and its whole amount, and the halves count in the shares:

    Unstuffing  per shipment   85.00  seller 42.50, buyer 42.50 (destination terminal)

Each line is halved by itself, in the quote's currency. The seller pays any odd cent, so 85.01 is `seller 42.51, buyer 42.50`.

### An inland named place
The on-carriage starts where the goods enter the importing country, whatever the term. So under "CPT Munich", the truck from Hamburg is still `on_carriage`. Marked as `main_carriage`, it would bear duty. To have the seller pay as far as Munich, give the term its own row in your Incoterm table:

    CPT Munich,seller,seller,seller,seller,seller,buyer,seller,buyer,seller,buyer

That's CPT's row, with `seller` under `destination_terminal` and `on_carriage`.

## Landed costs
Add `--landed FILE` to quote the insurance, the duty, the import tax and fees such as brokerage. They count in the total, the shares and the ranking, and the goods themselves don't.

    out/freight examples/shipment.json examples/tariffs.json \
      --incoterms examples/incoterms.csv --exchange examples/exchange.csv \
      --landed examples/landed.json --term CIF

That prints [examples/landed_quotes.txt](examples/landed_quotes.txt), where this follows the legs of the quote by sea:

    Landed costs, imported on 2027-02-22
      Goods 5,567.70 (40,200.00 CNY at 0.1385 USD), carriage to the border 150.91
      Insurance       0.35% of 6,290.47, minimum                 25.00  seller (insurance)
      Duty on Lamps   4.7% of 4,300.56                          202.13  buyer (import clearance)
      Duty on Shades  6.5% of 1,443.05                           93.80  buyer (import clearance)
      Import tax      19% of 6,039.54                         1,147.51  buyer (import clearance)
      Brokerage       per shipment                 65.00 EUR     70.20  buyer (import clearance)
    Total 1,982.50 USD: the seller pays 175.91, and the buyer 1,806.59

1. Each item's value is converted, and their sum is the goods: 4,168.85 of lamps and 1,398.85 of shades.
2. The carriage to the border is the sum of the pre-carriage and main-carriage legs' lines, whatever they cover. Here it leaves out Unstuffing, which its tariff marks `"dutiable": false`, and the truck from Hamburg.
3. The insured value is 110% of the sum of those two. The premium is its rate on that, which would be 22.02, and at least the minimum.
4. The carriage to the border plus the premium, 175.91, is spread over the items in proportion to their values as written: 131.71 and 44.20. Each part is rounded down, and the leftover cents go, one each, to the items that lost most, the earlier on a tie. Under `goods_only`, nothing is spread. An item's customs value is its converted value plus its part.
5. Each item's duty is its rate on its customs value.
6. The tax is its rate on the sum of all customs values and duties.
7. A fee is charged once, and rounded and converted like a per-shipment surcharge.

The leg's stage decides what bears duty. So a surcharge that covers `on_carriage`, but is billed on a pre-carriage or main-carriage leg, bears duty unless it's marked `"dutiable": false`.

The premium comes under `insurance`, so this CIF seller pays it. Duty and tax come under `import_clearance`, and a fee under just what it covers.

The import day is when the first on-carriage leg departs, or the last leg if there's none. Duty, tax and the goods' exchange rate go by that day. Insurance, fees and their exchange rates go by the day that the first leg departs, which is why the brokerage is converted at January's 1.08.

A routing is unquotable if any of these rates is missing, expired, not yet started or given twice on its day. One reason follows those of its legs: the goods' exchange rate, or else the first row that lacks a rate, with a fee's exchange rate before its own.

    Unquotable: Later sailing
      Leg 2: Shanghai to Hamburg by sea, Blue Line, departs 2027-02-02
        The tariff expired on 2027-01-31
      Landed costs, imported on 2027-03-12
        The rate for Duty on Shades expired on 2027-02-28

## The files
Names have to match exactly. In a JSON file, a name can't start or end with white space, including a tab or a no-break space. Spaces and tabs around a CSV cell are dropped. A period includes its first and last days.

**The shipment** (JSON)

| Field | Meaning |
|-|-|
| `incoterm`, `currency` | A term from your table, and the currency of the quotes |
| `pieces` | Each has `length_cm`, `width_cm`, `height_cm`, the `weight_kg` of one package, and a `count` (default 1) |
| `routings` | Each has a `name` and `legs` |
| a leg's `lane` | `carrier`, `mode` (`air`, `sea` or `road`), `from` and `to` |
| a leg's `departs` | The day whose tariff, surcharges and exchange rate apply |
| a leg's `stage` | `pre_carriage`, `main_carriage` or `on_carriage`. The on-carriage starts where the goods enter the importing country |

**Tariffs** (a JSON list). For a new version of a tariff, add another with the same lane and a later period.

| Field | Meaning |
|-|-|
| `lane`, `valid`, `currency` | The lane as above, the period's `from` and `to`, and the currency of its prices |
| `volumetric` | `{"cm3_per_kg": 6000}` or `{"kg_per_m3": 333}` |
| `round_up_to_kg` | The chargeable weight is rounded up to a multiple of this (default 0.001) |
| `freight.breaks` | Each has `from_kg` and a `rate` for the whole weight, in rising order of weight |
| `freight.per` | What a rate is for: `kg` (the default), `100kg` or `tonne` |
| `freight.minimum` | The least freight, before surcharges (default 0) |
| `freight.allow_heavier_break` | Whether cargo may be billed at a heavier break's weight and rate, when that's cheaper. That weight isn't rounded to `round_up_to_kg`, so if your carrier does round it, write the rounded weight as the break's `from_kg` |
| `surcharges` | Each has a `name`, a `basis` and `rates`, and perhaps a `minimum`, `required`, `covers` and `dutiable` |
| a surcharge's `basis` | `per_shipment`, `per_actual_kg`, `per_chargeable_kg`, `per_chargeable_tonne` or `percent_of_freight` |
| a surcharge's `rates` | Each has a `rate`, and a `valid` period unless it always applies. If there are none, the routing is unquotable |
| a surcharge's `minimum` | The least that it costs at any rate above 0, however small (default 0). A rate of exactly 0 waives the surcharge, which keeps its row at 0.00. Freight and the insurance premium keep their minimums even at a rate of 0 |
| a surcharge's `required` | By default it's true, and a day that none of its rates covers makes the routing unquotable. Mark a seasonal surcharge with `"required": false`, as the example's Peak season is, and nothing is charged on such a day |
| a surcharge's `covers` | The cost that it comes under, which is a column of the Incoterm table. By default, that's its leg's stage. [Who pays](#who-pays) says which legs each cost counts on |
| a surcharge's `dutiable` | By default it's true. Mark such things as handling at the arrival port with `"dutiable": false`, to keep them out of the carriage to the border. Nothing on an on-carriage leg is part of that, however it's marked |

**Landed costs** (JSON). Only `goods` is needed, and what's left out has no row. Each list of rates is written like a surcharge's, and an empty one is a missing rate. All but a fee's are percentages.

| Field | Meaning |
|-|-|
| `goods` | A `currency`, and one or more `items` with different names |
| an item | A `name`, `duty_rates`, and a `value` above 0, which is its price before any carriage |
| `insurance` | The premium's `rates`, and perhaps a `minimum` in the quote's currency |
| `tax_rates` | The rates of the import tax |
| `fees` | Each has a `name` of its own, a `currency`, `rates`, and the column of the Incoterm table that it `covers` |
| `valuation` | `cif` (the default), or `goods_only`, as in the US |

**Incoterms** (CSV) has a `term` column, and a column for each of the ten costs under [Who pays](#who-pays). Any other column is ignored.

**Exchange rates** (CSV) has `currency`, `into`, `rate`, `valid_from` and `valid_to`. One unit of `currency` is worth `rate` of `into`, so divide a rate per 100 units by 100. A `note` column is ignored, and so is a wholly empty one with no heading. Any other column is a mistake in the input.

**Rounding.** The arithmetic is exact. Each line is rounded to the cent in its tariff's currency, and again when it's converted, with a half going up. Landed costs are rounded in the same way at each step above, except the fourth. The total is the sum of those lines, and each share is the sum of what that party pays of them.

## Limits
- Sharing follows the cost that a row shows. So port handling that a trucker bills goes with the truck, and sharing `destination_terminal` doesn't share it.
- Customs that two legs' tariffs list is charged twice, and the premium is charged as well as a carrier's insurance.
- Every currency has two decimal places, even the yen.
- A zero-width character, such as U+200B, isn't white space. Two names that differ only by one are different names, though they look alike, so two such surcharges are both charged.
- If `rate` is the last column of the exchange rates, a file that's cut short inside its last number is read as it stands, so 0.1385 could become 0.1.

## What's proved
The compiler proves these main points for every run that isn't refused for a mistake in the input, such as an amount that's too large. [The full list](#everything-thats-proved) is at the end of this page.

- Each leg is priced by its own tariff, with the rates of the day that it departs. It's charged on the greater of the actual and the volumetric weight, at the cheapest break that the tariff allows.
- A routing that lacks a rate that it needs is reported as unquotable, and is never ranked. Every other routing is ranked, with the cheapest first.
- Each line is paid as the Incoterm table says for its cost, and the two shares add up to the total, to the cent.
- The term decides only who pays, and changes no total or rank.

The proofs cover working out the quotes. They start after the files are read, and stop before the report is laid out, except for one rule about its rows. They rely on checks that run as the files are read: that each input is in its range, and that a routing's legs and a shipment's routings fit together.

## What's only tested
- Reading the files, and passing on what was read, is only tested. That includes the defaults of fields that are left out, such as a surcharge being required unless it says otherwise, and refusing an extra column in the exchange rates or a stray space in a name.
- The report as it's printed is only tested. That means how amounts and halves are written, the rest of each row (its name, its working, its amount in another currency and its cost), the ranking table, the totals and the wording of reasons. Two tests compare every printed line with a separate model's, on generated shipments, tariffs, Incoterm tables and landed costs.
- Only tests check which items get the leftover cents in step 4 of the landed costs, that unquotable routings are listed in the shipment's order, and the exit codes.
- The table in examples/incoterms.csv is only tested against a programmer's reading of the terms.

## Everything that's proved

**Prices**
- A leg's chargeable weight is the greater of the actual and the volumetric weight, by its own tariff's factor, rounded up to that tariff's step.
- A leg is priced by the one tariff of its lane that's in force on the day it departs, with that day's surcharges and exchange rate, and rounded as above.
- The freight is that of the cheapest break that the tariff allows, and is never below the minimum. Of two that cost the same, the lighter is billed.
- A surcharge whose rate that day is 0 costs nothing. At any other rate it costs at least its minimum, in its tariff's currency.
- A quote leaves out a surcharge only if its `required` is false, and its rates have expired or haven't started. That doesn't count as a missing rate.

**Landed costs**
- They use the rates and exchange rates of the days given above, and follow the seven steps. In step 4, what's proved is that the parts add up, and that each is less than a cent from its exact share.
- The premium, each duty, the tax and each fee have one line each, under the cost given above.
- The items' customs values add up, to the cent, to the goods plus what's spread. No charge on an on-carriage leg is part of them, however it's marked.

**Ranking, and unquotable routings**
- Every routing appears once, either ranked or unquotable.
- No quote is ranked above a cheaper one, and equal totals keep the shipment's order.
- A routing is unquotable if a leg or the landed costs lack a rate, or have two for the same day, and never otherwise.
- Each leg with such a problem gets one reason, in order. If the landed costs have any, they get one reason, for the first in the order given above.
- Every reason is true, down to whether the rate is missing, expired or not yet started, and the date.
- Changing the term, or what surcharges or fees cover, leaves the same routings ranked, in the same order and at the same totals. This assumes that neither run is refused as too large.

**Who pays**
- A quote's total is the sum of its lines, including its landed costs. Each party's share is the sum of its lines and halves, and the two shares add up to the total.
- A line is paid in full by the party that the term names for its cost. If that cost is shared, the two halves add up to the line's amount in the quote's currency. They're equal but for an odd cent, which is the seller's.
- Changing one cost's cell in the Incoterm table never changes who pays a line under another cost.
- Freight comes under its leg's stage. A surcharge does too, unless it `covers` a cost that can arise on that leg. The table under [Who pays](#who-pays) says where each cost can arise.
- There's one exception: if another leg follows the main carriage, unloading at its last port comes under the destination terminal. Apart from that, adding pre-carriage or on-carriage legs moves no main-carriage surcharge to another cost.
- No charge on an on-carriage leg comes under pre-carriage, and none on a pre-carriage leg under on-carriage.
- Whoever pays the freight of a pre-carriage or on-carriage leg also pays for the insurance billed on it, whatever the table says under `insurance`. If one is shared, so is the other.
- Each line gets one row for the report, with that line's amount in the quote's currency, and its payer or its halves.

**Large amounts**
- Working out the quotes always ends, and never crashes.
- A run is refused as too large only if an amount doesn't fit in 64 bits. That amount is the cargo's weight or volume, a chargeable weight, the price of an allowed break, a line or the goods in either currency, an amount in the seven steps, or a total.
- That never happens within these limits. The program doesn't enforce them, so larger input may still be quoted.

  | Of | At most |
  |-|-|
  | The cargo | 1,000 t and 1,000 m³ |
  | A routing | 20 legs |
  | A tariff | 20 surcharges, 1,000 kg to the m³, a step of 1,000 kg, and breaks that start by 1,000 t |
  | A price | 100,000 for a rate, 100 for a percentage, and a billion for a minimum |
  | An exchange rate | 1,000 |
  | With `--landed` | 1,000 items worth a billion each, 20 fees, and a trillion for all the legs of a routing |
