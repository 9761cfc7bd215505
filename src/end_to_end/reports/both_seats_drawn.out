WORKS COUNCIL SEAT COUNT

Workforce: 47 (women 16, men 31)

Majority election: 40 valid ballots, 4 candidates.

The council has 3 seats, for this workforce (§ 9 BetrVG).

MINIMUM

Seat  Gender  Division  Quotient
   1  men       31 / 1     31.00
   2  women     16 / 1     16.00
   3  men       31 / 2     15.50
   -  men       31 / 3     10.33  next in line

The minimum for women is 1 seat, by the workforce (§ 5 WO).

SEATS RESERVED FOR THE MINIMUM

Seat  Candidate      Votes
   1  Tanja (woman)     12  won the draw
   -  Paula (woman)     12  lost the draw

SEATS BY MOST VOTES

Seat  Candidate      Votes
   2  Otto (man)        30
   3  Udo (man)         12  won the draw
   -  Paula (woman)     12  lost the draw

ELECTED COUNCIL

Member         Votes  Why
Otto (man)        30  won seat 2 by most votes
Tanja (woman)     12  won seat 1, reserved for women, by draw
Udo (man)         12  won seat 3 by most votes, by draw

IF ONE MEMBER RESIGNS NEXT

Member  Successor
Otto    Paula (12 votes)
Tanja   Paula (12 votes)  for the minimum
Udo     Paula (12 votes)
