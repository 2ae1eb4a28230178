#!/bin/sh
# Runs the built program on far more than an agent would compare: 100,000 pieces, 50,000 tariffs and
# 2,000 routings, and then 100,000 items.
set -eu

examples=$(dirname "$0")/../examples

awk 'function lane(n) {
  return sprintf("\"lane\": {\"carrier\": \"C%d\", \"mode\": \"sea\", \"from\": \"A\", \"to\": \"B\"}", n)
}
BEGIN {
  out = "tariffs.json"
  for (n = 0; n < 50000; n++) {
    printf "%s{%s, \"currency\": \"USD\",", n ? "," : "[", lane(n) > out
    printf "\"valid\": {\"from\": \"2027-01-01\", \"to\": \"2027-12-31\"}," > out
    printf "\"volumetric\": {\"kg_per_m3\": 1000}, \"freight\": {\"per\": \"tonne\"," > out
    printf "\"allow_heavier_break\": true, \"breaks\": [{\"from_kg\": 0, \"rate\": %d}]}}\n", 50000 - n > out
  }
  print "]" > out

  out = "shipment.json"
  printf "{\"incoterm\": \"CFR\", \"currency\": \"USD\", \"pieces\": " > out
  for (n = 0; n < 100000; n++) {
    printf "%s{\"weight_kg\": 2, \"length_cm\": 10, \"width_cm\": 10, \"height_cm\": 10}\n", n ? "," : "[" > out
  }
  printf "], \"routings\": " > out
  for (n = 0; n < 2000; n++) {
    printf "%s{\"name\": \"R%d\", \"legs\": [{%s,", n ? "," : "[", n, lane(n * 25) > out
    print "\"departs\": \"2027-06-01\", \"stage\": \"main_carriage\"}]}" > out
  }
  print "]}" > out
}'

start=$(date +%s)
"$PROGRAM" shipment.json tariffs.json --incoterms "$examples/incoterms.csv" > out
echo "took $(( $(date +%s) - start )) s"

# The last routing is the cheapest, with 200 t at 25.
grep -Eq '^ +1 +R1999 +5,000.00 +5,000.00 +0.00$' out
[ "$(grep -c '^  Total ' out)" = 2000 ]

# Writes a file of landed costs, with that many items worth 10 and that many fees of 1.
write_landed() {
  awk -v items="$1" -v fees="$2" 'BEGIN {
    printf "{\"tax_rates\": [{\"rate\": 20}], \"goods\": {\"currency\": \"USD\", \"items\": "
    for (n = 0; n < items; n++) {
      printf "%s{\"name\": \"I%d\", \"value\": 10, \"duty_rates\": [{\"rate\": 10}]}\n", n ? "," : "[", n
    }
    printf "]}, \"fees\": "
    for (n = 0; n < fees; n++) {
      printf "%s{\"name\": \"F%d\", \"currency\": \"USD\", \"covers\": \"loading\",", n ? "," : "[", n
      print "\"rates\": [{\"rate\": 1}]}"
    }
    print "]}"
  }' > landed.json
}

# Every routing with 100 items. The cheapest has a duty of 600, a tax of 1,320 and fees of 10.
write_landed 100 10
"$PROGRAM" shipment.json tariffs.json --incoterms "$examples/incoterms.csv" --landed landed.json > out
grep -Eq '^ +1 +R1999 +6,930.00 +5,010.00 +1,920.00$' out
[ "$(grep -c '^    Duty on ' out)" = 200000 ]

# The example's two quotes with 100,000 items. By sea, 150.91 is spread as a cent on each of the first.
write_landed 100000 10000
"$PROGRAM" "$examples/shipment.json" "$examples/tariffs.json" --incoterms "$examples/incoterms.csv" \
  --exchange "$examples/exchange.csv" --landed landed.json > out
grep -Eq '^    Duty on I15090 +10% of 10.01 ' out
grep -Eq '^    Duty on I15091 +10% of 10.00 ' out
echo "with landed costs too, took $(( $(date +%s) - start )) s"

# The same with every cost shared. The seller pays a cent more for each line with an odd cent.
sed -e 's/seller/shared/g' -e 's/buyer/shared/g' "$examples/incoterms.csv" > shared.csv
"$PROGRAM" "$examples/shipment.json" "$examples/tariffs.json" --incoterms shared.csv \
  --exchange "$examples/exchange.csv" --landed landed.json > out
[ "$(grep -c '^    Duty on .* seller 0.50, buyer 0.50 (import clearance)$' out)" = 200000 ]
tr -d ,. < out | awk '
  / seller [0-9]+ buyer / { for (i = 1; i < NF; i++) if ($(i + 1) == "seller") odd += $i % 2 }
  /^  Total / { if ($7 + $11 == $2 && $7 - $11 == odd) right++; odd = 0 }
  END { exit right != 2 }'
echo "with shared costs too, took $(( $(date +%s) - start )) s"
