#!/bin/sh
# Counts a majority election far larger than any real one: 20,000 candidates for 1,001 seats, with
# 5,000 withdrawals and 50 resignations. Person N has N votes, and only the weaker half are women.
set -eu

awk 'BEGIN {
  print "workforce women 700001\nworkforce men 800000\nseats 1001\nminimum proportional"
  print "majority\nballots 1000000"
  for (at = 0; at < 20000; at++) {
    n = at * 7919 % 20000 + 1
    print (n <= 10000 ? "woman" : "man") " Person " n "\nvotes " n
  }
  for (n = 10001; n <= 15000; n++) print "withdrawn Person " n
  for (n = 0; n < 25; n++) print "resigned Person " 10000 - n "\nresigned Person " 20000 - n
}' > election

"$PROGRAM" election > out
sed -n '/^COUNCIL AFTER/,/^IF ONE/p' out | awk '/^Person/ { print $2 }' > members

# The minimum is 467, which leaves 534 seats to the men.
{ seq 19975 -1 19442; seq 9975 -1 9509; } | diff - members
[ "$(grep -c '^WITHDRAWAL OF' out)" = 5000 ]

# With the whole council absent, the next 534 men and 467 women stand in.
sed 's/^/absent Person /' members >> election
"$PROGRAM" election > meeting
head -n "$(wc -l < out)" meeting | diff out -
sed -n '/^STAND-INS/,$p' meeting | awk '/^Person/ { print $4 }' > invited
{ seq 19441 -1 18908; seq 9508 -1 9042; } | diff - invited

# With all of those absent too, the next ones stand in.
sed 's/^/absent Person /' invited >> election
"$PROGRAM" election > meeting
[ "$(grep -c 'none needed  *has no seat$' meeting)" = 1001 ]
sed -n '/^STAND-INS/,$p' meeting | awk '/^Person/ && $3 == "Person" { print $4 }' > invited
{ seq 18907 -1 18374; seq 9041 -1 8575; } | diff - invited
