#!/bin/sh
# Runs the built program on far more than an agent would compare: 100,000 pieces, 50,000 tariffs and
# 2,000 routings.
set -eu

awk 'function lane(n) {
  return sprintf("\"lane\": {\"carrier\": \"C%d\", \"mode\": \"sea\", \"from\": \"A\", \"to\": \"B\"}", n)
}
BEGIN {
  out = "tariffs.json"
  for (n = 0; n < 50000; n++) {
    printf "%s{%s, \"currency\": \"USD\",", n ? "," : "[", lane(n) > out
    printf "\"valid\": {\"from\": \"2027-01-01\", \"to\": \"2027-12-31\"}," > out
    printf "\"volumetric\": {\"kg_per_m3\": 1000}, \"freight\": {\"per\": \"tonne\"," > out
    printf "\"allow_heavier_break\": true, \"breaks\": [{\"from_kg\": 0, \"rate\": %d}]}}\n", 50000 - n > out
  }
  print "]" > out

  out = "shipment.json"
  printf "{\"incoterm\": \"CFR\", \"currency\": \"USD\", \"pieces\": " > out
  for (n = 0; n < 100000; n++) {
    printf "%s{\"weight_kg\": 2, \"length_cm\": 10, \"width_cm\": 10, \"height_cm\": 10}\n", n ? "," : "[" > out
  }
  printf "], \"routings\": " > out
  for (n = 0; n < 2000; n++) {
    printf "%s{\"name\": \"R%d\", \"legs\": [{%s,", n ? "," : "[", n, lane(n * 25) > out
    print "\"departs\": \"2027-06-01\", \"stage\": \"main_carriage\"}]}" > out
  }
  print "]}" > out
}'

start=$(date +%s)
"$PROGRAM" shipment.json tariffs.json --incoterms "$(dirname "$0")/../examples/incoterms.csv" > out
echo "took $(( $(date +%s) - start )) s"

# The last routing is the cheapest, with 200 t at 25.
grep -Eq '^ +1 +R1999 +5,000.00 +5,000.00 +0.00$' out
[ "$(grep -c '^  Total ' out)" = 2000 ]
