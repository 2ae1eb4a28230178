Suzhou to Munich: 67.5 kg, 0.546 m³

Rank  Routing               Total
   1  Sea via Hamburg      899.63
   2  Air via Frankfurt  1,234.92

1. Sea via Hamburg
  Leg 1: Suzhou to Shanghai by road, Jade Trucking, departs 2027-01-12
    Volumetric 163.8 kg, chargeable 164 kg, by the tariff of 2027-01-01 to 2027-12-31
    Freight         164 kg at 1.8/kg, minimum  350.00
    Export customs  per shipment               200.00
  Leg 2: Shanghai to Hamburg by sea, Blue Line, departs 2027-01-15
    Volumetric 546 kg, chargeable 546 kg, by the tariff of 2027-01-01 to 2027-01-31
    Freight         546 kg at 95/t              51.87
    Bunker          12.5% of the freight         6.48
    Stuffing        30/t of chargeable weight   16.38
    Unstuffing      per shipment                85.00
  Leg 3: Hamburg to Munich by road, Adler, departs 2027-02-22
    Volumetric 181.818 kg, chargeable 190 kg, by the tariff of 2027-01-01 to 2027-06-30
    Freight         190 kg at 71/100 kg        134.90
    Import customs  per shipment                55.00
  Total 899.63

2. Air via Frankfurt
  Leg 1: Suzhou to Shanghai by road, Jade Trucking, departs 2027-01-30
    Volumetric 163.8 kg, chargeable 164 kg, by the tariff of 2027-01-01 to 2027-12-31
    Freight         164 kg at 1.8/kg, minimum          350.00
    Export customs  per shipment                       200.00
  Leg 2: Shanghai to Frankfurt by air, Skyway, departs 2027-02-01
    Volumetric 91 kg, chargeable 91 kg, by the tariff of 2027-01-01 to 2027-03-31
    Freight         100 kg at 4.4/kg, heavier break    440.00
    Fuel            0.92/kg of chargeable weight        83.72
    Peak season     none: expired on 2027-01-31          0.00
    Screening       0.12/kg of actual weight, minimum   15.00
  Leg 3: Frankfurt to Munich by road, Adler, departs 2027-02-03
    Volumetric 181.818 kg, chargeable 190 kg, by the tariff of 2027-01-01 to 2027-06-30
    Freight         190 kg at 48/100 kg                 91.20
    Import customs  per shipment                        55.00
  Total 1,234.92

Unquotable: Later sailing
  Leg 2: Shanghai to Hamburg by sea, Blue Line, departs 2027-02-02
    The tariff expired on 2027-01-31
