WORKS COUNCIL SEAT COUNT

Workforce: 260 (women 130, men 130)

List  Votes  Candidates
A       109          10
B       120          11

The council has 20 seats, as entered.

MINIMUM

There's no minimum, since there are as many women as men.

SEATS BY HIGHEST QUOTIENTS

Seat  List and candidate  Division  Quotient
   1  B: B1 (woman)        120 / 1    120.00
   2  A: A1 (man)          109 / 1    109.00
   3  B: B2 (woman)        120 / 2     60.00
   4  A: A2 (man)          109 / 2     54.50
   5  B: B3 (woman)        120 / 3     40.00
   6  A: A3 (man)          109 / 3     36.33
   7  B: B4 (woman)        120 / 4     30.00
   8  A: A4 (man)          109 / 4     27.25
   9  B: B5 (woman)        120 / 5     24.00
  10  A: A5 (man)          109 / 5     21.80
  11  B: B6 (woman)        120 / 6     20.00
  12  A: A6 (man)          109 / 6     18.16
  13  B: B7 (woman)        120 / 7     17.14
  14  A: A7 (man)          109 / 7     15.57
  15  B: B8 (woman)        120 / 8     15.00
  16  A: A8 (man)          109 / 8     13.62
  17  B: B9 (woman)        120 / 9     13.33
  18  A: A9 (man)          109 / 9     12.11
  19  B: B10 (woman)      120 / 10     12.00
  20  B: B11 (woman)      120 / 11     10.90  above the next: 120 × 10 = 1200 > 109 × 11 = 1199
   -  A: A10 (man)        109 / 10     10.90  next in line

ELECTED COUNCIL

Member       List  Position  Why
A1 (man)     A            1  won seat 2 with 109 / 1 = 109.00
A2 (man)     A            2  won seat 4 with 109 / 2 = 54.50
A3 (man)     A            3  won seat 6 with 109 / 3 = 36.33
A4 (man)     A            4  won seat 8 with 109 / 4 = 27.25
A5 (man)     A            5  won seat 10 with 109 / 5 = 21.80
A6 (man)     A            6  won seat 12 with 109 / 6 = 18.16
A7 (man)     A            7  won seat 14 with 109 / 7 = 15.57
A8 (man)     A            8  won seat 16 with 109 / 8 = 13.62
A9 (man)     A            9  won seat 18 with 109 / 9 = 12.11
B1 (woman)   B            1  won seat 1 with 120 / 1 = 120.00
B2 (woman)   B            2  won seat 3 with 120 / 2 = 60.00
B3 (woman)   B            3  won seat 5 with 120 / 3 = 40.00
B4 (woman)   B            4  won seat 7 with 120 / 4 = 30.00
B5 (woman)   B            5  won seat 9 with 120 / 5 = 24.00
B6 (woman)   B            6  won seat 11 with 120 / 6 = 20.00
B7 (woman)   B            7  won seat 13 with 120 / 7 = 17.14
B8 (woman)   B            8  won seat 15 with 120 / 8 = 15.00
B9 (woman)   B            9  won seat 17 with 120 / 9 = 13.33
B10 (woman)  B           10  won seat 19 with 120 / 10 = 12.00
B11 (woman)  B           11  won seat 20 with 120 / 11 = 10.90

IF ONE MEMBER RESIGNS NEXT

Member  Successor
A1      A10 (A)
A2      A10 (A)
A3      A10 (A)
A4      A10 (A)
A5      A10 (A)
A6      A10 (A)
A7      A10 (A)
A8      A10 (A)
A9      A10 (A)
B1      A10 (A)
B2      A10 (A)
B3      A10 (A)
B4      A10 (A)
B5      A10 (A)
B6      A10 (A)
B7      A10 (A)
B8      A10 (A)
B9      A10 (A)
B10     A10 (A)
B11     A10 (A)
