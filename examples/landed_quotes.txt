Suzhou to Munich: 67.5 kg, 0.546 m³, CIF, in USD

Rank  Routing               Total  Seller     Buyer
   1  Sea via Hamburg    1,982.50  175.91  1,806.59
   2  Air via Frankfurt  2,428.05  639.90  1,788.15

1. Sea via Hamburg
  Leg 1: Suzhou to Shanghai by road, Jade Trucking, departs 2027-01-12
    Tariff of 2027-01-01 to 2027-12-31, in CNY at 0.1385 USD
    Volumetric 163.8 kg, chargeable 164 kg
    Freight         164 kg at 1.8/kg, minimum   350.00 CNY     48.48  seller (pre carriage)
    Export customs  per shipment                200.00 CNY     27.70  seller (export clearance)
  Leg 2: Shanghai to Hamburg by sea, Blue Line, departs 2027-01-15
    Tariff of 2027-01-01 to 2027-01-31, in USD
    Volumetric 546 kg, chargeable 546 kg
    Freight         546 kg at 95/t                             51.87  seller (main carriage)
    Bunker          12.5% of the freight                        6.48  seller (main carriage)
    Stuffing        30/t of chargeable weight                  16.38  seller (origin terminal)
    Unstuffing      per shipment                               85.00  buyer (destination terminal)
  Leg 3: Hamburg to Munich by road, Adler, departs 2027-02-22
    Tariff of 2027-01-01 to 2027-06-30, in EUR at 1.095 USD
    Volumetric 181.818 kg, chargeable 190 kg
    Freight         190 kg at 71/100 kg         134.90 EUR    147.72  buyer (on carriage)
    Import customs  per shipment                 55.00 EUR     60.23  buyer (import clearance)
  Landed costs, imported on 2027-02-22
    Goods 5,567.70 (40,200.00 CNY at 0.1385 USD), carriage to the border 150.91
    Insurance       0.35% of 6,290.47, minimum                 25.00  seller (insurance)
    Duty on Lamps   4.7% of 4,300.56                          202.13  buyer (import clearance)
    Duty on Shades  6.5% of 1,443.05                           93.80  buyer (import clearance)
    Import tax      19% of 6,039.54                         1,147.51  buyer (import clearance)
    Brokerage       per shipment                 65.00 EUR     70.20  buyer (import clearance)
  Total 1,982.50 USD: the seller pays 175.91, and the buyer 1,806.59

2. Air via Frankfurt
  Leg 1: Suzhou to Shanghai by road, Jade Trucking, departs 2027-01-30
    Tariff of 2027-01-01 to 2027-12-31, in CNY at 0.1385 USD
    Volumetric 163.8 kg, chargeable 164 kg
    Freight         164 kg at 1.8/kg, minimum          350.00 CNY     48.48  seller (pre carriage)
    Export customs  per shipment                       200.00 CNY     27.70  seller (export clearance)
  Leg 2: Shanghai to Frankfurt by air, Skyway, departs 2027-02-01
    Tariff of 2027-01-01 to 2027-03-31, in USD
    Volumetric 91 kg, chargeable 91 kg
    Freight         100 kg at 4.4/kg, heavier break                  440.00  seller (main carriage)
    Fuel            0.92/kg of chargeable weight                      83.72  seller (main carriage)
    Peak season     none: expired on 2027-01-31                        0.00  seller (main carriage)
    Screening       0.12/kg of actual weight, minimum                 15.00  seller (origin terminal)
  Leg 3: Frankfurt to Munich by road, Adler, departs 2027-02-03
    Tariff of 2027-01-01 to 2027-06-30, in EUR at 1.08 USD
    Volumetric 181.818 kg, chargeable 190 kg
    Freight         190 kg at 48/100 kg                 91.20 EUR     98.50  buyer (on carriage)
    Import customs  per shipment                        55.00 EUR     59.40  buyer (import clearance)
  Landed costs, imported on 2027-02-03
    Goods 5,567.70 (40,200.00 CNY at 0.1385 USD), carriage to the border 614.90
    Insurance       0.35% of 6,800.86, minimum                        25.00  seller (insurance)
    Duty on Lamps   4.7% of 4,647.98                                 218.46  buyer (import clearance)
    Duty on Shades  6.5% of 1,559.62                                 101.38  buyer (import clearance)
    Import tax      19% of 6,527.44                                1,240.21  buyer (import clearance)
    Brokerage       per shipment                        65.00 EUR     70.20  buyer (import clearance)
  Total 2,428.05 USD: the seller pays 639.90, and the buyer 1,788.15

Unquotable: Later sailing
  Leg 2: Shanghai to Hamburg by sea, Blue Line, departs 2027-02-02
    The tariff expired on 2027-01-31
  Landed costs, imported on 2027-03-12
    The rate for Duty on Shades expired on 2027-02-28
