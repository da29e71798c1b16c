As of 2026-09-30, in rupees
Paid                              50,27,300.00
Milestone clawback                32,00,000.00
Upkeep lost                          15,200.00
Owed                              32,15,200.00
  even without the findings               0.00
  restored by making all repairs  27,00,000.00

Milestones
Milestone  District  Due         Villages by then  On paper    Reached             Paid      Clawback
hill-half  Hill      2026-02-28  1, needs 2        2026-02-15  not yet     12,00,000.00  12,00,000.00
hill-all   Hill      2026-03-31  1, needs 4        2026-03-20  not yet     20,00,000.00  20,00,000.00
river-all  River     2026-03-31  3, needs 3        2026-03-15  2026-03-15  18,00,000.00          0.00

Upkeep lost
Payment  Village  Days lost      Paid      Lost
U1       Barwa           91  9,100.00  9,100.00
U3       Imli            61  9,100.00  6,100.00

Outstanding repairs, if made on 2026-09-30 (the amounts overlap)
Repair  Findings  Deadline             Restores alone  After all others
L3      F1        2026-10-19             12,00,000.00      27,00,000.00
L5      F2        2026-09-13 (missed)            0.00      15,00,000.00
L6      F3        2026-09-13 (missed)            0.00              0.00

Findings
Finding  Rejects  Status            Villages cut off
F1       L3       awaiting repair   Barwa, Chandan, Devli
F2       L5       overdue           Devli
F3       L6       overdue           Ghatpur
F4       Imli     repaired in time  Imli

Villages that were cut off
Village  District  Cut off                   Connected
Barwa    Hill      2026-02-15 to 2026-09-30  never
Chandan  Hill      2026-03-10 to 2026-09-30  never
Devli    Hill      2026-03-20 to 2026-09-30  never
Ghatpur  River     2026-02-10 to 2026-03-04  2026-03-05 to 2026-09-30
Imli     River     2026-03-15 to 2026-05-31  2026-06-01 to 2026-09-30
