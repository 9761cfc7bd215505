WORKS COUNCIL SEAT COUNT

Workforce: 47 (women 16, men 31)

List  Votes  Candidates
A        24           2
B        12           1
C         5           1
D         5           1

The council has 3 seats, for this workforce (§ 9 BetrVG).

MINIMUM

Seat  Gender  Division  Quotient
   1  men       31 / 1     31.00
   2  women     16 / 1     16.00
   3  men       31 / 2     15.50
   -  men       31 / 3     10.33  next in line

The minimum for women is 1 seat, by the workforce (§ 5 WO).

SEATS BY HIGHEST QUOTIENTS

Seat  List and candidate  Division  Quotient
   1  A: Otto (man)         24 / 1     24.00
   2  A: Rainer (man)       24 / 2     12.00  equal to the next, which also wins
   3  B: Jan (man)          12 / 1     12.00
   -  C: Paula (woman)       5 / 1      5.00  tied for next in line
   -  D: Tanja (woman)       5 / 1      5.00  tied for next in line

MEETING THE MINIMUM

The minimum for women is 1 seat, and the quotients gave them 0.
The other winners, from the weakest up:

  Jan     12 / 1 = 12.00  gives up the seat, by draw
  Rainer  24 / 2 = 12.00  keeps the seat, by draw

THE COUNT IS STOPPED FOR A DRAW

  C  5 / 1 = 5.00  tied
  D  5 / 1 = 5.00  tied

Draw 1 of the 2 who are tied. Whoever is drawn gets a seat that passes between lists for the minimum.
Add these lines at the end of the file, with "won" or "lost" on each, and count again:

draw transfer
  won/lost C
  won/lost D
