#!/bin/sh
# Runs the built program, $PROGRAM, on the sample files.
set -eu
sample=$(dirname "$0")/../sample

reconcile() {
  code=0
  "$PROGRAM" --bank "$sample/bank.csv" --partner "$sample/partner.csv" \
    --bank-cutoff 2027-01-07T17:00:00-05:00 --partner-cutoff 2027-01-07T20:00:00+08:00 \
    --settlements "$sample/settlements.csv" --net-in USD --rates "$sample/rates.csv" || code=$?
}

reconcile > report.txt
diff "$sample/report.txt" report.txt
test "$code" = 1

# A report that can't be written mustn't pass for one that was.
if [ -c /dev/full ]; then
  reconcile > /dev/full 2> error.txt
  test "$code" = 3
  grep -q 'the report is incomplete' error.txt
fi

"$PROGRAM" --help | grep -q usage
