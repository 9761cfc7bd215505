WORKS COUNCIL SEAT COUNT

Workforce: 40 (women 20, men 20)

List  Votes  Candidates
A        16           1
B         8           1
C         8           1
D         8           1

The council has 1 seat, as entered.

MINIMUM

There's no minimum with fewer than 3 seats (§ 15 (2) BetrVG).

SEATS BY HIGHEST QUOTIENTS

Seat  List and candidate  Division  Quotient
   1  A: Anna (woman)       16 / 1     16.00
   -  B: Jan (man)           8 / 1      8.00  tied for next in line
   -  C: Paula (woman)       8 / 1      8.00  tied for next in line
   -  D: Udo (man)           8 / 1      8.00  tied for next in line

ELECTED COUNCIL

Member        List  Position  Why
Anna (woman)  A            1  won seat 1 with 16 / 1 = 16.00

RESIGNATION OF Anna

Paula succeeds Anna.
  A has no candidate left, so the seat passes to C.
  Its next quotient, 8 / 1 = 8.00, is tied for the highest, and it won the draw.
  Paula is the first candidate waiting on C, at position 1.

COUNCIL AFTER THE RESIGNATIONS

Member         List  Position  Why
Paula (woman)  C            1  succeeds Anna

IF ONE MEMBER RESIGNS NEXT

Member  Successor
Paula   Jan (B) or Udo (D), by a draw

STAND-INS FOR THE NEXT MEETING

Absent  Stand-in
Paula   Udo (D), by draw
