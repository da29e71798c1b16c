Statement for North as of 2026-10-20, in rupees
Paid                                          32,09,100.00
Milestone clawback                            20,00,000.00
Upkeep lost                                       9,100.00
Gross owed, before recoveries and refunds     20,09,100.00
  restorable by all repairs, in any district  15,00,000.00
Recovered                                     32,09,100.00
Refunded                                      12,00,000.00
Still to recover                                      0.00
Still to refund                                       0.00

Districts
District          Paid  Milestone clawback  Upkeep lost    Gross owed    Restorable
Hill      32,09,100.00        20,00,000.00     9,100.00  20,09,100.00  15,00,000.00

Milestones
Milestone  District  Due         Villages by then  On paper    Reached             Paid      Clawback
hill-half  Hill      2026-02-28  2, needs 2        2026-02-15  2026-02-15  12,00,000.00          0.00
hill-all   Hill      2026-03-31  3, needs 4        2026-03-20  not yet     20,00,000.00  20,00,000.00

Upkeep lost
Payment  Village  Days lost      Paid      Lost
U1       Barwa           91  9,100.00  9,100.00

Recoveries
Recovery  Date              Amount
R1        2026-09-15  32,09,100.00

Refunds
Refund  Date              Amount
B1      2026-10-20  12,00,000.00

Findings
Finding  Rejects  Status            Deadline    Villages cut off
F1       L3       repaired in time  2026-10-19  Barwa, Chandan, Devli
F2       L5       overdue           2026-09-13  Devli

The account is settled. North has nothing to pay, and no refund is due.
