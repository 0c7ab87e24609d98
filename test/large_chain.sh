#!/bin/sh
# Runs the built program, $PROGRAM, on two years of daily sales for 1,000 stores, and checks that
# the report adds up.
set -eu
example=$(dirname "$0")/../examples/nrf.json

# The stores differ, so that each needs a comparison of its own.
{
  sed '$d' "$example"
  awk 'BEGIN {
    printf ", \"settling_days\": 28, \"stores\": ["
    for (i = 1; i <= 1000; i++) {
      printf "%s{\"name\": \"Store %d\"", (i > 1 ? "," : ""), i
      if (i % 3 == 0) printf ", \"closed_weekdays\": [\"sunday\"]"
      if (i % 5 == 0) printf ", \"opened\": \"2024-%02d-%02d\"", i % 12 + 1, i % 28 + 1
      print "}"
    }
    print "]}"
  }'
} > chain.json

# Fiscal 2024 and 2025, with a few rows missing. The cents of 2025 are added up in `sold`.
awk 'BEGIN {
  split("31 28 31 30 31 30 31 31 30 31 30 31", days_in)
  print "store,date,amount"
  year = 2024; month = 2; day = 4
  for (n = 0; n < 728; n++) {
    for (i = 1; i <= 1000; i++) {
      if ((n + i) % 101 == 0) continue
      cents = (n * 7919 + i * 104729) % 1000003
      printf "Store %d,%d-%02d-%02d,%d.%02d\n", i, year, month, day, cents / 100, cents % 100
      if (n >= 364) sold += cents
    }
    if (++day > days_in[month] + (month == 2 && year == 2024)) { day = 1; month++ }
    if (month > 12) { month = 1; year++ }
  }
  printf "%.0f\n", sold > "sold"
}' > sales.csv

# Prints each column's total, once the rows have been checked.
totals() {
  timeout 30 "$PROGRAM" sales chain.json 2025 sales.csv "$@" > out
  tr -d . < out | awk -F, 'NR > 1 {
    if ($3 != $4 + $5 + $6 + $7 + $8) { print "columns: " $0 > "/dev/stderr"; exit 1 }
    for (c = 3; c <= 9; c++) {
      if ($2 != "") { stores[c] += $c; continue }
      if ($c != stores[c]) { print "stores: " $0 > "/dev/stderr"; exit 1 }
      total[c] += $c; stores[c] = 0
    }
  } END { for (c = 3; c <= 9; c++) printf "%.0f\n", total[c] }'
}

for align in restated same-date; do
  for by in week period year; do totals --by "$by" --align "$align" > "$by"; done

  cmp week year
  cmp period year
  [ "$(sed -n 1p year)" = "$(cat sold)" ] || { echo "sold $(cat sold), but got $(cat year)"; exit 1; }
done

# The same sales give the same totals with spaces, quotes and two extra columns of one name.
awk -F, '{ printf "note, \"%s\" ,\t%s, \"%s\" , \"note\"\n", $1, $2, $3 }' sales.csv > loose.csv
mv loose.csv sales.csv
totals --by year --align same-date > loose
cmp loose year
