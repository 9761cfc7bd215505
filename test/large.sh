#!/bin/sh
# Counts an election far larger than any real one: 100 lists of 200 candidates for 1,001 seats, with
# hundreds of substitutions, 5,000 withdrawals and 50 resignations. Only every tenth list has women,
# at its end.
set -eu

awk 'BEGIN {
  print "workforce women 700001\nworkforce men 800000\nseats 1001\nminimum proportional"
  for (list = 1; list <= 100; list++) {
    print "list List " list "\nvotes " 10007 + 37 * list
    for (position = 1; position <= 200; position++) {
      gender = (list % 10 == 0 && position > 100) ? "woman" : "man"
      print gender " Person " list "-" position
    }
  }
  for (list = 1; list <= 50; list++) {
    for (n = 0; n < 100; n++) print "withdrawn Person " list "-" (n < 80 ? 21 + n : 101 + n)
    print "resigned Person " list "-1"
  }
}' > election

"$PROGRAM" election > out
grep -q 'The minimum for women is 467 seats' out
sed -n '/^COUNCIL AFTER/,/^IF ONE/p' out > members
[ "$(grep -c '^Person' members)" = 1001 ]
[ "$(grep -c '(woman)' members)" = 467 ]
[ "$(grep -c '^WITHDRAWAL OF' out)" = 5000 ]

# With the whole council absent, the meeting has 1,001 other people. They include all 433 women who
# have neither a seat nor withdrawn.
awk '/^Person/ { print "absent Person " $2 }' members >> election
"$PROGRAM" election > meeting
head -n "$(wc -l < out)" meeting | diff out -
sed -n '/^STAND-INS/,$p' meeting | awk '/^Person/ { print $4 }' | sort -u > invited
[ "$(grep -c . invited)" = 1001 ]
[ "$(awk -F- '$1 % 10 == 0 && $2 > 100' invited | grep -c .)" = 433 ]

# With everyone else absent too, nobody is left to stand in.
awk '/^(man|woman)/ { free[$3] } /^(resigned|withdrawn|absent)/ { delete free[$3] }
  END { for (name in free) print "absent Person " name }' election > others
cat others >> election
"$PROGRAM" election > meeting
head -n "$(wc -l < out)" meeting | diff out -
[ "$(grep -c 'none needed  has no seat$' meeting)" = 13949 ]
[ "$(sed -n '/^STAND-INS/,$p' meeting | grep -c ' nobody')" = 1001 ]
