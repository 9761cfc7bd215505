WORKS COUNCIL SEAT COUNT

Workforce: 47 (women 16, men 31)

Majority election: 40 valid ballots, 8 candidates.

The council has 3 seats, for this workforce (§ 9 BetrVG).

MINIMUM

Seat  Gender  Division  Quotient
   1  men       31 / 1     31.00
   2  women     16 / 1     16.00
   3  men       31 / 2     15.50
   -  men       31 / 3     10.33  next in line

The minimum for women is 1 seat, by the workforce (§ 5 WO).

SEATS RESERVED FOR THE MINIMUM

Seat  Candidate              Votes
   1  Paula Neumann (woman)     12

SEATS BY MOST VOTES

Seat  Candidate             Votes
   2  Otto Brandt (man)        31
   3  Rainer Busch (man)       25
   -  Stefan Haas (man)        20
   -  Kim Berger (diverse)     14
   -  Tanja Keller (woman)      9
   -  Vera Sommer (woman)       7
   -  Uwe Lorenz (man)          0  not eligible

ELECTED COUNCIL

Member                 Votes  Why
Otto Brandt (man)         31  won seat 2 by most votes
Rainer Busch (man)        25  won seat 3 by most votes
Paula Neumann (woman)     12  won seat 1, reserved for women

WITHDRAWAL OF Tanja Keller

Tanja Keller is struck off, and can't become a successor. No seat changes.

RESIGNATION OF Paula Neumann

Vera Sommer succeeds Paula Neumann.
  The minimum calls for a woman.
  Vera Sommer has 7 votes, the most of any woman waiting.

RESIGNATION OF Otto Brandt

Stefan Haas succeeds Otto Brandt.
  Stefan Haas has 20 votes, the most of any candidate waiting.

COUNCIL AFTER THE RESIGNATIONS

Member               Votes  Why
Rainer Busch (man)      25  won seat 3 by most votes
Stefan Haas (man)       20  succeeds Otto Brandt
Vera Sommer (woman)      7  succeeds Paula Neumann

IF ONE MEMBER RESIGNS NEXT

Member        Successor
Rainer Busch  Kim Berger (14 votes)
Stefan Haas   Kim Berger (14 votes)
Vera Sommer   Kim Berger (14 votes)  the minimum can't be met
