#!/bin/sh
# Runs the built program, $PROGRAM, on many ads and on the widest ranges that it accepts.
set -eu

# Of these 55,000 ads in 40 roles, the last 5,000 repost the first 5,000.
awk 'BEGIN {
  print "role,employer,min,max,per"
  for (row = 0; row < 55000; row++) {
    ad = row % 50000
    low = 30000 + 2000 * (ad % 40) + ad * 7919 % 40000
    high = ad % 7 == 0 ? "" : low + ad * 104729 % 30000
    print "role " ad % 40 ",employer " ad "," low "," high ",year"
  }
}' > many.csv
"$PROGRAM" many.csv --offer 90k --out many.svg
grep -qF 'from 50,000 distinct ads' many.svg
grep -qF 'Left out: 5,000 repostings' many.svg
test "$(grep -c '<polygon' many.svg)" = 40
test "$(grep -c '<circle' many.svg)" = 40

printf 'role,employer,min,max,per\nAny,a,1,1000000000000,year\nAny,b,1,,year\nAny,c,,1,year\n' > wide.csv
"$PROGRAM" wide.csv --offer 1000000000000 > wide.svg
grep -qF '(1 to 1,000,000,000,000)' wide.svg
