WORKS COUNCIL SEAT COUNT

Workforce: 160 (women 70, men 90)

List        Votes  Candidates
Production     78           6
Logistics      43           3
Office         29           4

The council has 7 seats, for this workforce (§ 9 BetrVG).

MINIMUM

Seat  Gender  Division  Quotient
   1  men       90 / 1     90.00
   2  women     70 / 1     70.00
   3  men       90 / 2     45.00
   4  women     70 / 2     35.00
   5  men       90 / 3     30.00
   6  women     70 / 3     23.33
   7  men       90 / 4     22.50
   -  men       90 / 5     18.00  next in line

The minimum for women is 3 seats, by the workforce (§ 5 WO).

SEATS BY HIGHEST QUOTIENTS

Seat  List and candidate               Division  Quotient
   1  Production: Bernd Koch (man)       78 / 1     78.00
   2  Logistics: Goran Petrović (man)    43 / 1     43.00
   3  Production: Aylin Demir (woman)    78 / 2     39.00
   4  Office: Jan Vogel (man)            29 / 1     29.00
   5  Production: Carsten Wolf (man)     78 / 3     26.00
   6  Logistics: Hans Meier (man)        43 / 2     21.50
   7  Production: Dieter Braun (man)     78 / 4     19.50
   -  Production: Emil Schäfer (man)     78 / 5     15.60  next in line

MEETING THE MINIMUM

The minimum for women is 3 seats, and the quotients gave them 1.
The other winners, from the weakest up:

  Dieter Braun  78 / 4 = 19.50  gives up the seat
  Hans Meier    43 / 2 = 21.50  gives up the seat
  Carsten Wolf  78 / 3 = 26.00  keeps the seat

Frauke Lang replaces Dieter Braun.
  Frauke Lang is the first woman waiting on Production, at position 6.

Lena Krüger replaces Hans Meier.
  Logistics has no woman left, so the seat passes to Office.
  No other list with votes has one.
  Lena Krüger is the first woman waiting on Office, at position 3.

ELECTED COUNCIL

Member                List        Position  Why
Bernd Koch (man)      Production         1  won seat 1 with 78 / 1 = 78.00
Aylin Demir (woman)   Production         2  won seat 3 with 78 / 2 = 39.00
Carsten Wolf (man)    Production         3  won seat 5 with 78 / 3 = 26.00
Frauke Lang (woman)   Production         6  replaces Dieter Braun for the minimum
Goran Petrović (man)  Logistics          1  won seat 2 with 43 / 1 = 43.00
Jan Vogel (man)       Office             1  won seat 4 with 29 / 1 = 29.00
Lena Krüger (woman)   Office             3  replaces Hans Meier for the minimum

RESIGNATION OF Aylin Demir

Mira Yılmaz succeeds Aylin Demir.
  The minimum calls for a woman.
  Production has no woman left, so the seat passes to Office.
  No other list with votes has one.
  Mira Yılmaz is the first woman waiting on Office, at position 4.

COUNCIL AFTER THE RESIGNATIONS

Member                List        Position  Why
Bernd Koch (man)      Production         1  won seat 1 with 78 / 1 = 78.00
Carsten Wolf (man)    Production         3  won seat 5 with 78 / 3 = 26.00
Frauke Lang (woman)   Production         6  replaces Dieter Braun for the minimum
Goran Petrović (man)  Logistics          1  won seat 2 with 43 / 1 = 43.00
Jan Vogel (man)       Office             1  won seat 4 with 29 / 1 = 29.00
Lena Krüger (woman)   Office             3  replaces Hans Meier for the minimum
Mira Yılmaz (woman)   Office             4  succeeds Aylin Demir

IF ONE MEMBER RESIGNS NEXT

Member          Successor
Bernd Koch      Dieter Braun (Production)
Carsten Wolf    Dieter Braun (Production)
Frauke Lang     Dieter Braun (Production)  the minimum can't be met
Goran Petrović  Hans Meier (Logistics)
Jan Vogel       Kim Berger (Office)
Lena Krüger     Kim Berger (Office)        the minimum can't be met
Mira Yılmaz     Kim Berger (Office)        the minimum can't be met
