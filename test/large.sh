#!/bin/sh
# Runs the built program on 100,000 remittances, and on some that were reissued, reversed or agreed
# on 100,000 times.
set -eu

reconcile() {
  code=0
  "$PROGRAM" --bank bank.csv --partner partner.csv --bank-cutoff "$bank_cutoff" \
    --partner-cutoff 2027-01-07T00:00:00Z "$@" > report.txt || code=$?
}

start_files() {
  echo id,at,event,ref,replaces,recipient,amount,currency,rate,pay_currency > bank.csv
  echo id,at,event,ref,replaces,bank_ref,amount,currency > partner.csv
  echo id,partner_ref,bearer,amount,currency > agreed.csv
}

count=${COUNT:-100000}
at=2027-01-05T00:00:00Z
later=2027-01-06T00:00:00Z
bank_cutoff=2027-01-07T00:00:00Z

# Every tenth payout is a dong short.
start_files
seq "$count" | awk -v at=$at -v later=$later '{
  print $1 "," at ",sent,B" $1 ",,Family " $1 ",100,USD,25000,VND" >> "bank.csv"
  print "r" $1 "," at ",received,P" $1 ",,B" $1 ",," >> "partner.csv"
  print "p" $1 "," later ",paid,P" $1 ",,," ($1 % 10 ? 25000 : 24999) ",VND" >> "partner.csv"
}'
reconcile
test "$code" = 1
test "$(grep -c 'VND 1 short' report.txt)" = $((count / 10))
tail -n 1 report.txt | tr -d , | grep -q "owes the partner VND $((count * 25000 - count / 10))\.$"
reconcile --grace 720
test "$code" = 0
test "$(grep -c 'Give it until 2027-02-05T00:00:00Z\.$' report.txt)" = $((count / 10))

start_files
echo "0,$at,sent,B0,,Family,100,USD,25000,VND" >> bank.csv
echo "0,$later,paid,P$count,,B0,25000,VND" >> partner.csv
seq "$count" | awk -v at=$at '{
  print $1 "," at ",reissued,B" $1 ",B" ($1 - 1) ",,100,USD,25000,VND" >> "bank.csv"
  print $1 "," at ",reissued,P" $1 ",P" ($1 - 1) ",,," >> "partner.csv"
}'
reconcile
test "$code" = 0
grep -q '^1 remittance: 1 delivered' report.txt
reconcile --history P7
test "$(tail -n 1 report.txt)" = "  Delivered."

# Each reissue lowers the rate a moment after the last, and names someone else. Each replaced order
# is paid a dong, and the partner cancels the last of those.
start_files
echo "0,$at,sent,B0,,Family,100,USD,$count,VND" >> bank.csv
seq "$count" | awk -v count="$count" -v later=$later '{
  moment = sprintf("2027-01-05T01:00:%02d.%06dZ", $1 / 1000000, $1 % 1000000)
  print $1 "," moment ",reissued,B" $1 ",B" ($1 - 1) ",Family " $1 ",100,USD," \
    (count - $1) ".5,VND" >> "bank.csv"
  print $1 "," later ",paid,P" $1 ",,B" ($1 - 1) ",1,VND" >> "partner.csv"
}'
echo "stop,$later,cancelled,P$count,,,," >> partner.csv
reconcile
test "$code" = 1
test "$(grep -c '^  Family' report.txt)" = 2
grep -q 'was collected on a replaced order' report.txt
grep -q 'was collected, and the partner cancelled a reference that it had paid\.$' report.txt

# Each remittance is paid twice. The partner recovers a part, and the firms share the rest.
start_files
seq "$count" | awk -v at=$at -v later=$later '{
  print $1 "," at ",sent,B" $1 ",,Family " $1 ",100,USD,25000,VND" >> "bank.csv"
  print "p" $1 "," at ",paid,P" $1 ",,B" $1 ",25000,VND" >> "partner.csv"
  print "q" $1 "," later ",paid,P" $1 ",,,25000,VND" >> "partner.csv"
  print "r" $1 "," later ",reversed,P" $1 ",,,20000,VND" >> "partner.csv"
  print "b" $1 ",P" $1 ",bank,1000,VND\np" $1 ",P" $1 ",partner,4000,VND" >> "agreed.csv"
}'
reconcile --agreements agreed.csv
test "$code" = 0
tr -d , < report.txt | grep -q " 0 refunded $count closed 0 pending"
tail -n 1 report.txt | tr -d , | grep -q "owes the partner VND $((count * 26000))\.$"

# One remittance has many small payouts too many, each with a reversal and an agreement.
start_files
echo "0,$at,sent,B0,,Family,100,USD,25000,VND" >> bank.csv
echo "0,$at,paid,P0,,B0,25000,VND" >> partner.csv
seq "$count" | awk -v at=$at -v later=$later '{
  print "p" $1 "," at ",paid,P0,,,3,VND\nr" $1 "," later ",reversed,P0,,,2,VND" >> "partner.csv"
  print $1 ",P0,bank,1,VND" >> "agreed.csv"
}'
reconcile --agreements agreed.csv
test "$code" = 0
tail -n 1 report.txt | tr -d , | grep -q "owes the partner VND $((25000 + count))\.$"
reconcile --agreements agreed.csv --history B0
test "$(tail -n 1 report.txt)" = "  Closed by agreement."
reconcile --grace 25 --history B0
test "$code" = 0
test "$(tail -n 1 report.txt)" = "  Still settling: Give it until 2027-01-07T01:00:00Z."

# Each reissue names someone else, and each replaced order is paid a dong and marked completed. Half
# of the payouts are top-ups, after the reissues.
start_files
echo "0,$at,sent,B0,,Family,100,USD,$count,VND" >> bank.csv
seq "$count" | awk -v at=$at -v later=$later '{
  print "r" $1 "," at ",reissued,B" $1 ",B" ($1 - 1) ",Family " $1 ",,,," >> "bank.csv"
  print "c" $1 "," later ",completed,B" ($1 - 1) ",,,,,," >> "bank.csv"
  print $1 "," ($1 % 2 ? at : later) ",paid,P" $1 ",,B" ($1 - 1) ",1,VND" >> "partner.csv"
}'
reconcile
test "$code" = 1
grep -q 'was collected, but the bank has reissued it since\.$' report.txt

# The partner cancels many references by the bank's cutoff, and as many new ones after it.
start_files
echo "0,$at,sent,B0,,Family,100,USD,25000,VND" >> bank.csv
seq "$count" | awk -v at=$at -v later=$later '{
  print "p" $1 "," at ",cancelled,P" $1 ",,B0,," >> "partner.csv"
  print "q" $1 "," later ",cancelled,Q" $1 ",,B0,," >> "partner.csv"
}'
bank_cutoff=$at
reconcile
test "$code" = 1
grep -q '^Neither refunded nor collected (1)$' report.txt
