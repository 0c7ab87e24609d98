#!/bin/sh
# Runs the built program, $PROGRAM, on large inputs, and checks that the pieces add up.
set -eu
setup=$(dirname "$0")/../examples/nrf.json

# One amount over every date there is.
printf 'id,first,last,amount\nall,0000-01-01,9999-12-31,1000000000.01\n' > long.csv
"$PROGRAM" spread "$setup" long.csv > out
totals=$(awk -F, 'NR > 1 { sub(/\./, "", $8); cents += $8 } END { printf "%d %.0f", NR - 1, cents }' out)
[ "$totals" = "120001 100000000001" ] || { echo "pieces and cents: $totals"; exit 1; }

# 100,000 amounts of about a year each, whose ids are their values in cents.
awk 'BEGIN {
  print "id,first,last,amount"
  for (i = 1; i <= 100000; i++) {
    cents = i * 7919
    printf "%d,2024-%02d-%02d,2025-%02d-28,%d.%02d\n",
      cents, i % 12 + 1, i % 28 + 1, i % 11 + 1, cents / 100, cents % 100
  }
}' > many.csv
"$PROGRAM" spread "$setup" many.csv > out
right=$(awk -F, 'NR > 1 { sub(/\./, "", $8); cents[$1] += $8 }
  END { for (id in cents) if (cents[id] == id + 0) right++; print right }' out)
[ "$right" = 100000 ] || { echo "only $right amounts add up"; exit 1; }

# Leases with no end date make a table of 50 GB from a small file. It can't be held in memory, so
# its first rows have to come before the rest are worked out.
awk 'BEGIN {
  print "id,first,last,amount"
  for (i = 1; i <= 10000; i++) print i ",2024-02-04,9999-12-31,0"
}' > open.csv
row=$(timeout 15 "$PROGRAM" spread "$setup" open.csv | sed -n '2 { p; q; }')
[ "$row" = 1,2024,1,2024-02-04,2024-03-02,28,trading_days,0.00 ] || { echo "first row: '$row'"; exit 1; }
