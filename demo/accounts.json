{
  "as_of": "2026-10-10",
  "map": {
    "exchanges": ["Sadar", "Tehsil"],
    "junctions": ["Crossroads"],
    "districts": [
      {"name": "Hill", "builder": "North", "villages": [
        {"id": "Amli", "accepted": "2026-02-01"},
        {"id": "Barwa", "accepted": "2026-02-15"},
        {"id": "Chandan", "accepted": "2026-03-10"},
        {"id": "Devli", "accepted": "2026-03-20"}
      ]},
      {"name": "River", "builder": "South", "villages": [
        {"id": "Ghatpur", "accepted": "2026-02-10"},
        {"id": "Haldi", "accepted": "2026-03-05"},
        {"id": "Imli", "accepted": "2026-03-15"}
      ]}
    ],
    "links": [
      {"id": "L1", "ends": ["Sadar", "Crossroads"], "accepted": "2026-01-15"},
      {"id": "L2", "ends": ["Crossroads", "Amli"], "accepted": "2026-01-25"},
      {"id": "L3", "ends": ["Crossroads", "Barwa"], "accepted": "2026-02-10"},
      {"id": "L4", "ends": ["Barwa", "Chandan"], "accepted": "2026-03-01"},
      {"id": "L5", "ends": ["Chandan", "Devli"], "accepted": "2026-03-12"},
      {"id": "L6", "ends": ["Sadar", "Ghatpur"], "accepted": "2026-02-01"},
      {"id": "L7", "ends": ["Ghatpur", "Haldi"], "accepted": "2026-03-01"},
      {"id": "L8", "ends": ["Haldi", "Tehsil"], "accepted": "2026-03-01"},
      {"id": "L9", "ends": ["Haldi", "Imli"], "accepted": "2026-03-10"}
    ]
  },
  "terms": {
    "repair_days": 60,
    "milestones": [
      {"id": "hill-half", "district": "Hill", "target": {"percent": 50},
       "due": "2026-02-28", "amount": 1200000, "late_amount": 900000},
      {"id": "hill-all", "district": "Hill", "target": {"percent": 100},
       "due": "2026-03-31", "amount": 2000000, "late_amount": 1500000},
      {"id": "river-all", "district": "River", "target": {"villages": 3},
       "due": "2026-03-31", "amount": 1800000}
    ]
  },
  "payments": {
    "milestones": [
      {"id": "P1", "milestone": "hill-half", "paid_on": "2026-03-10", "amount": 1200000},
      {"id": "P2", "milestone": "hill-all", "paid_on": "2026-04-20", "amount": 2000000},
      {"id": "P3", "milestone": "river-all", "paid_on": "2026-04-20", "amount": 1800000}
    ],
    "upkeep": [
      {"id": "U1", "village": "Barwa", "paid_on": "2026-07-10",
       "from": "2026-04-01", "through": "2026-06-30", "amount": 9100},
      {"id": "U2", "village": "Ghatpur", "paid_on": "2026-07-10",
       "from": "2026-04-01", "through": "2026-06-30", "amount": 9100},
      {"id": "U3", "village": "Imli", "paid_on": "2026-07-10",
       "from": "2026-04-01", "through": "2026-06-30", "amount": 9100}
    ],
    "recoveries": [
      {"id": "R1", "builder": "North", "paid_on": "2026-09-15", "amount": 3209100},
      {"id": "R2", "builder": "South", "paid_on": "2026-10-05", "amount": 5000}
    ],
    "refunds": [
      {"id": "B1", "builder": "North", "paid_on": "2026-10-20", "amount": 1200000}
    ]
  },
  "findings": [
    {"id": "F1", "rejects": "L3", "found": "2026-08-20", "repaired": "2026-10-10"},
    {"id": "F2", "rejects": "L5", "found": "2026-07-15"},
    {"id": "F3", "rejects": "L6", "found": "2026-07-15"},
    {"id": "F4", "rejects": "Imli", "found": "2026-05-04", "repaired": "2026-06-01"}
  ]
}
