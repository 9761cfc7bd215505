WORKS COUNCIL SEAT COUNT

Workforce: 47 (women 16, men 31)

List      Votes  Candidates
Workshop     30           3
Sales        14           3

The council has 3 seats, for this workforce (§ 9 BetrVG).

MINIMUM

Seat  Gender  Division  Quotient
   1  men       31 / 1     31.00
   2  women     16 / 1     16.00
   3  men       31 / 2     15.50
   -  men       31 / 3     10.33  next in line

The minimum for women is 1 seat, by the workforce (§ 5 WO).

SEATS BY HIGHEST QUOTIENTS

Seat  List and candidate               Division  Quotient
   1  Workshop: Otto Brandt (man)        30 / 1     30.00
   2  Workshop: Paula Neumann (woman)    30 / 2     15.00
   3  Sales: Stefan Haas (man)           14 / 1     14.00
   -  Workshop: Rainer Busch (man)       30 / 3     10.00  next in line

MEETING THE MINIMUM

The minimum for women is 1 seat, and the quotients gave them 1. Nobody is replaced.

ELECTED COUNCIL

Member                 List      Position  Why
Otto Brandt (man)      Workshop         1  won seat 1 with 30 / 1 = 30.00
Paula Neumann (woman)  Workshop         2  won seat 2 with 30 / 2 = 15.00
Stefan Haas (man)      Sales            1  won seat 3 with 14 / 1 = 14.00

WITHDRAWAL OF Tanja Keller

Tanja Keller is struck off Sales, and can't become a successor. No seat changes.

RESIGNATION OF Paula Neumann

Rainer Busch succeeds Paula Neumann.
  THE MINIMUM CAN'T BE MET: no woman is waiting on any list with votes.
  Rainer Busch is the first candidate waiting on Workshop, at position 3.

COUNCIL AFTER THE RESIGNATIONS

Member              List      Position  Why
Otto Brandt (man)   Workshop         1  won seat 1 with 30 / 1 = 30.00
Rainer Busch (man)  Workshop         3  succeeds Paula Neumann
Stefan Haas (man)   Sales            1  won seat 3 with 14 / 1 = 14.00

IF ONE MEMBER RESIGNS NEXT

Member        Successor
Otto Brandt   Uwe Lorenz (Sales)  the minimum can't be met
Rainer Busch  Uwe Lorenz (Sales)  the minimum can't be met
Stefan Haas   Uwe Lorenz (Sales)  the minimum can't be met
