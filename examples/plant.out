WORKS COUNCIL SEAT COUNT

Workforce: 160 (women 70, men 90)

List        Votes  Candidates
Production     78           6
Logistics      43           3
Office         29           4

The council has 7 seats, for this workforce (§ 9 BetrVG).

MINIMUM

Seat  Gender  Division  Quotient
   1  men       90 / 1     90.00
   2  women     70 / 1     70.00
   3  men       90 / 2     45.00
   4  women     70 / 2     35.00
   5  men       90 / 3     30.00
   6  women     70 / 3     23.33
   7  men       90 / 4     22.50
   -  men       90 / 5     18.00  next in line

The minimum for women is 3 seats, by the workforce (§ 5 WO).
