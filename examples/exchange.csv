currency,into,rate,valid_from,valid_to
CNY,USD,0.1385,2027-01-01,2027-03-31
EUR,USD,1.08,2027-01-01,2027-02-14
EUR,USD,1.095,2027-02-15,2027-03-31
