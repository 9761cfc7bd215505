WORKS COUNCIL SEAT COUNT

Workforce: 160 (women 70, men 90)

List        Votes  Candidates
Production     78           6
Logistics      43           3
Office         29           4
