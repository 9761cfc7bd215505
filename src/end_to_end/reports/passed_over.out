WORKS COUNCIL SEAT COUNT

Workforce: 47 (women 16, men 31)

List  Votes  Candidates
A        40           2
B         7           2
C         0           1

The council has 3 seats, for this workforce (§ 9 BetrVG).

MINIMUM

Seat  Gender  Division  Quotient
   1  men       31 / 1     31.00
   2  women     16 / 1     16.00
   3  men       31 / 2     15.50
   -  men       31 / 3     10.33  next in line

The minimum for women is 1 seat, by the workforce (§ 5 WO).

SEATS BY HIGHEST QUOTIENTS

Seat  List and candidate  Division  Quotient
   1  A: Otto (man)         40 / 1     40.00
   2  A: Rainer (man)       40 / 2     20.00
   3  B: Jan (man)           7 / 1      7.00
   -  B: Udo (man)           7 / 2      3.50  next in line

A has run out of candidates, so its quotients from 40 / 3 = 13.33 on are passed over (§ 15 (3) WO).

C has no votes, so none of its candidates is eligible.

MEETING THE MINIMUM

The minimum for women is 1 seat, and the quotients gave them 0.
THE MINIMUM CAN'T BE MET: the lists with votes have 0 such candidates. The other seats stay where they are (§ 15 (5) no. 5 WO).

ELECTED COUNCIL

Member        List  Position  Why
Otto (man)    A            1  won seat 1 with 40 / 1 = 40.00
Rainer (man)  A            2  won seat 2 with 40 / 2 = 20.00
Jan (man)     B            1  won seat 3 with 7 / 1 = 7.00

IF ONE MEMBER RESIGNS NEXT

Member  Successor
Otto    Udo (B)    the minimum can't be met
Rainer  Udo (B)    the minimum can't be met
Jan     Udo (B)    the minimum can't be met

STAND-INS FOR THE NEXT MEETING

Absent  Stand-in
Paula   none needed  has no seat
Otto    Udo (B)      the minimum can't be met
