#!/bin/sh
# Tries the built program, $PROGRAM, on the example files. It runs in an empty folder.
set -eu
examples=$(dirname "$0")/../examples

expect_line() {
  grep -qxF -- "$1" out || { echo "expected '$1', but got: $(cat out)"; exit 1; }
}

"$PROGRAM" calendar "$examples/nrf.json" 2023 > out
expect_line 2023,12,2023-12-31,2024-02-03,5

"$PROGRAM" locate "$examples/nrf.json" 2024-02-03 > out
expect_line 2024-02-03,2023,12,53,7

"$PROGRAM" spread "$examples/nrf.json" "$examples/amounts.csv" > out
expect_line insurance,2024,2,2024-03-03,2024-04-06,34,trading_days,3777.78

"$PROGRAM" compare "$examples/nrf.json" 2025 --period 3 > out
expect_line '2025-04-18,3,11,Good Friday,2024-03-29,holiday,'

"$PROGRAM" sales "$examples/chain.json" 2025 "$examples/sales.csv" > out
expect_line 1,,557.00,7.00,0.00,50.00,60.00,440.00,500.00,-12.00

code=0
"$PROGRAM" calendar missing.json 2023 2> out || code=$?
[ "$code" = 2 ]
expect_line 'fiscal: "missing.json": no such file or folder'

# Output that can't be written mustn't pass for a whole table.
if [ -w /dev/full ]; then
  code=0
  "$PROGRAM" calendar "$examples/nrf.json" 2023 > /dev/full 2> out || code=$?
  [ "$code" = 3 ]
  expect_line 'fiscal: the output is incomplete: "standard output": the disk is full'
fi
