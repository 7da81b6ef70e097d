#!/bin/sh
# Runs the built program, $PROGRAM, on many ads and on the widest ranges that it accepts.
set -eu

# Of these 55,000 ads in 40 roles, the last 5,000 repost the first 5,000.
awk 'BEGIN {
  print "role,employer,min,max,per"
  for (row = 0; row < 55000; row++) {
    ad = row % 50000
    low = 30000 + 2000 * (ad % 40) + ad * 7919 % 40000
    high = ad % 7 == 0 ? "" : low + ad * 104729 % 30000
    print "role " ad % 40 ",employer " ad "," low "," high ",year"
  }
}' > many.csv
"$PROGRAM" many.csv --offer 90k --out many.svg
grep -qF 'from 50,000 distinct ads' many.svg
grep -qF 'Left out: 5,000 repostings' many.svg
test "$(grep -c '<polygon' many.svg)" = 40
test "$(grep -c '<circle' many.svg)" = 40
"$PROGRAM" many.csv --quartiles --out quartiles.svg
test "$(grep -o "<line class='quartile'" quartiles.svg | wc -l)" = 80

printf 'role,employer,min,max,per\nAny,a,1,1000000000000,year\nAny,b,1,,year\nAny,c,,1,year\n' > wide.csv
"$PROGRAM" wide.csv --offer 1000000000000 > wide.svg
grep -qF '(1 to 1,000,000,000,000)' wide.svg

# A third of those ads are open on each side, which leaves both quartiles open.
"$PROGRAM" wide.csv --quartiles --table > wide.txt
grep -q '^Any  *3  about 1  1 to 1,000,000,000,000  *undetermined  *undetermined$' wide.txt

# A fifth doesn't. All five ads allow a pay of 1, so nearly all of their weight gathers there.
printf 'Any,d,1,1000000000000,year\nAny,e,1,1000000000000,year\n' >> wide.csv
"$PROGRAM" wide.csv --quartiles --table > wide.txt
grep -q '^Any  *5  about 1  1 to 1,000,000,000,000  *about 1  *about 1$' wide.txt

# Of these 100,000 worded ads, every tenth is unread, and every tenth from the first has no pay.
awk 'BEGIN {
  print "role,employer,salary"
  for (ad = 0; ad < 100000; ad++) {
    low = 30000 + ad * 7919 % 40000
    text = "From $" low " to $" low + ad * 104729 % 30000 " a year + benefits"
    if (ad % 10 == 0) text = "Competitive"
    if (ad % 10 == 9) text = text " OTE"
    print "role " ad % 41 ",employer " ad "," text
  }
}' > worded.csv
"$PROGRAM" worded.csv --pay salary --out worded.svg 2> unread.txt
grep -qF 'from 80,000 distinct ads' worded.svg
grep -qF '10,000 ads with no pay and 10,000 ads with unread pay' worded.svg
test "$(grep -c 'OTE" is unread' unread.txt)" = 10000
test "$("$PROGRAM" worded.csv --pay salary --list 2> unread.txt | wc -l)" = 100001
