WORKS COUNCIL SEAT COUNT

Workforce: 47 (women 16, men 31)

List  Votes  Candidates
A        24           2
B        12           1
C         5           1
D         5           1

The council has 3 seats, for this workforce (§ 9 BetrVG).

MINIMUM

Seat  Gender  Division  Quotient
   1  men       31 / 1     31.00
   2  women     16 / 1     16.00
   3  men       31 / 2     15.50
   -  men       31 / 3     10.33  next in line

The minimum for women is 1 seat, by the workforce (§ 5 WO).

SEATS BY HIGHEST QUOTIENTS

Seat  List and candidate  Division  Quotient
   1  A: Otto (man)         24 / 1     24.00
   2  A: Rainer (man)       24 / 2     12.00  equal to the next, which also wins
   3  B: Jan (man)          12 / 1     12.00
   -  C: Paula (woman)       5 / 1      5.00  tied for next in line
   -  D: Tanja (woman)       5 / 1      5.00  tied for next in line

MEETING THE MINIMUM

The minimum for women is 1 seat, and the quotients gave them 0.
The other winners, from the weakest up:

  Jan     12 / 1 = 12.00  gives up the seat, by draw
  Rainer  24 / 2 = 12.00  keeps the seat, by draw

Tanja replaces Jan.
  B has no woman left, so the seat passes to D.
  Its next quotient, 5 / 1 = 5.00, is tied for the highest, and it won the draw.
  Tanja is the first woman waiting on D, at position 1.

ELECTED COUNCIL

Member         List  Position  Why
Otto (man)     A            1  won seat 1 with 24 / 1 = 24.00
Rainer (man)   A            2  won seat 2 with 24 / 2 = 12.00
Tanja (woman)  D            1  replaces Jan for the minimum

IF ONE MEMBER RESIGNS NEXT

Member  Successor
Otto    Jan (B)
Rainer  Jan (B)
Tanja   Paula (C)  for the minimum
