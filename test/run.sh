#!/bin/sh
# Runs the built program, $PROGRAM, on README.md's example, and checks its exit codes.
set -eu

examples=$(dirname "$0")/../examples

# Quotes the example shipment from a file of tariffs, and checks the exit code.
expect_exit() {
  code=0
  "$PROGRAM" "$examples/shipment.json" "$2" --incoterms "$examples/incoterms.csv" \
    --exchange "$examples/exchange.csv" > out 2> err || code=$?
  [ "$code" = "$1" ] || { echo "$2: expected exit code $1, but got $code: $(cat err)"; exit 1; }
}

expect_exit 0 "$examples/tariffs.json"
diff "$examples/quotes.txt" out

echo '[]' > empty.json
expect_exit 1 empty.json
grep -q 'No routing can be quoted' out

expect_exit 2 missing.json
grep -q 'no such file or folder' err
[ ! -s out ]

code=0
"$PROGRAM" "$examples/shipment.json" "$examples/tariffs.json" > out 2> err || code=$?
[ "$code" = 2 ] || { echo "no --incoterms: expected exit code 2, but got $code"; exit 1; }
grep -q 'incoterms is needed' err

# Not every system has a device that's always full.
if [ -c /dev/full ]; then
  code=0
  "$PROGRAM" "$examples/shipment.json" empty.json --incoterms "$examples/incoterms.csv" \
    > /dev/full 2> err || code=$?
  [ "$code" = 3 ] || { echo "lost output: expected exit code 3, but got $code"; exit 1; }
  grep -q 'output was lost' err
fi
