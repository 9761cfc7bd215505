WORKS COUNCIL SEAT COUNT

Workforce: 42 (women 30, men 10, diverse 2)

List  Votes  Candidates
A        26           3
B        14           2

The council has 3 seats, for this workforce (§ 9 BetrVG).

MINIMUM

Seat  Gender  Division  Quotient
   1  women     30 / 1     30.00
   2  women     30 / 2     15.00
   3  men       10 / 1     10.00  won the draw
   -  women     30 / 3     10.00  lost the draw

The minimum for men is 1 seat, by the workforce (§ 5 WO).

SEATS BY HIGHEST QUOTIENTS

Seat  List and candidate  Division  Quotient
   1  A: Anna (woman)       26 / 1     26.00
   2  B: Paula (woman)      14 / 1     14.00
   3  A: Kim (diverse)      26 / 2     13.00
   -  A: Otto (man)         26 / 3      8.66  next in line

MEETING THE MINIMUM

The minimum for men is 1 seat, and the quotients gave them 0.
The other winners, from the weakest up:

  Kim    26 / 2 = 13.00  gives up the seat
  Paula  14 / 1 = 14.00  keeps the seat

Otto replaces Kim.
  Otto is the first man waiting on A, at position 3.

ELECTED COUNCIL

Member         List  Position  Why
Anna (woman)   A            1  won seat 1 with 26 / 1 = 26.00
Otto (man)     A            3  replaces Kim for the minimum
Paula (woman)  B            1  won seat 2 with 14 / 1 = 14.00

IF ONE MEMBER RESIGNS NEXT

Member  Successor
Anna    Kim (A)
Otto    Jan (B)    for the minimum
Paula   Jan (B)
