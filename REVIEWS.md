# Reviews

## 2027-01-08, at 56a324f

One bug was found, and it's about time and memory. No wrong amount or date was found.

**Tried,** all through the built program:
- 10,000 random cases against a new day-by-day model, with rings, several exchanges, tied dates,
  duplicates and three builders. It compared clawbacks, single repairs, lost and duplicated upkeep,
  and each finding's villages. Each statement added up, and named no other builder or its villages.
- Odd amounts, dates, targets and options, the years 0 and 9999, and the largest sums. Names in
  Indian scripts, or with control characters. A file that's empty, cut short or doubled, a repeated
  field, a report piped back in, and a full disk.
- Rings, trees, grids and hubs of up to 640,000 villages, with up to 400,000 findings.

### Bug: a meshed map that was accepted over several months takes minutes and gigabytes

**Input.** This writes an 8 MB case. Big has a grid of 40,000 villages, accepted over 300 days, and
an audit rejects a tenth of its links. Small has one village, on an exchange of its own.

```python
import datetime, json, random
r, N, W = random.Random(1), 40_000, 200
day = lambda: str(datetime.date(2026, 1, 1) + datetime.timedelta(r.randrange(300)))
pairs = [(v - 1, v) for v in range(N) if v % W] + [(v - W, v) for v in range(W, N)]
ends = [[f"V{a}", f"V{b}"] for a, b in pairs] + [["X", "V20100"], ["Y", "Solo"]]
links = [{"id": f"L{n}", "ends": e, "accepted": day()} for n, e in enumerate(ends)]
grid = [{"id": f"V{v}", "accepted": day()} for v in range(N)]
districts = [{"name": "Grid", "builder": "Big", "villages": grid},
             {"name": "Far", "builder": "Small", "villages": [{"id": "Solo", "accepted": day()}]}]
findings = [{"id": f"F{n}", "rejects": link["id"], "found": "2026-12-01"}
            for n, link in enumerate(r.sample(links[:-2], 8_000))]
print(json.dumps({"as_of": "2026-12-31", "terms": {"repair_days": 60, "milestones": []},
                  "map": {"exchanges": ["X", "Y"], "districts": districts, "links": links},
                  "payments": {}, "findings": findings}))
```

**Right answer.** `--builder Small` should take seconds. Its statement is one page, and no finding
touches it. The summary should too: README.md gives 10 s and 1.3 GB for 16 times the villages and 8
times the findings, and warns only of "thousands on one very long chain".

**What it did.**

| Run | Time | Memory | Printed |
|-|-:|-:|-|
| `--builder Small` | 215 s | 3.8 GB | one page, which is right |
| The summary | 218 s | 4.9 GB | 589 MB, with 80 million village names under the findings |
| The summary, with every `accepted` set to 2026-01-01 | 0.5 s | 0.1 GB | under 1 MB |

A like grid with 20 exchanges and 16,000 findings had printed nothing when it was stopped at 570 s.
Rings suffer less. At README.md's own size, 16 backbone rings of 400 junctions, each junction with
ten rings of ten villages, took 94 s and 2.1 GB, and printed 248 MB.

The long lists appear to follow the rule in NOTES.md, so whether a summary should print them whole is
for the owner.

### For the owner to decide

Each follows README.md or NOTES.md, but could hurt someone, and gives no warning. Untouched,
demo/case.json owes 32,15,200, and demo/accounts.json refunds North 12,00,000 and asks South for 1,100.

1. **A recovery that's entered twice is refunded.** In accounts.json, copy R1 as R3. North is to get
   44,09,100, though it was only ever paid 32,09,100.
2. **A mistyped later year drops a record from a statement.** In accounts.json, date F2 2027-07-15.
   North's statement omits it, and promises 32,00,000. Date R2 2027-10-05, and South is asked again
   for the 5,000 that it paid. Only the full report shows either record.
3. **A repair that's dated too early cancels its finding.** In case.json, give F1 the repair date
   2026-02-10, six months before it was found. It counts as in time, and 20,06,100 is owed.
4. **A second report of a mended fault undoes the repair.** In case.json, repair F1 on 2026-09-01, and
   20,15,200 is owed. Copy F1 as F5 without that date, and it's 32,15,200 again.
5. **Adding a planned village to the map claws back old milestones.** In case.json, remove the
   findings and add a village to Hill that isn't accepted. What's owed goes from 0 to 23,00,000.
6. **A milestone is clawed back before it's due.** In case.json, remove the findings and Devli's
   acceptance, and make hill-all due on 2027-03-31. All of its 20,00,000 is owed now.
7. **One day of service keeps a whole milestone.** In case.json, have F1 and F2 fail from 2026-03-21,
   the day after hill-all was reached. Nothing is clawed back, though they're never repaired.
8. **A small first payment makes the real one a duplicate.** In case.json, add 100 for U2's village
   and period, paid on 2026-04-01. All of U2's 9,100 is owed, so the quarter earns 100.
9. **A link's id can name another builder's village.** A finding on a link called Devli-Imli puts
   that name on South's statement, which hides Devli everywhere else.
10. **A stray space makes a second builder.** With districts built by "North" and "North ", the
    summary has two rows that look alike, and one is refunded while the other is asked to pay.
