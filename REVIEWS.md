# Reviews

## 2027-01-08, at 56a324f

One bug was found, and it's about time and memory. No wrong amount or date was found.

**Tried,** all through the built program:
- 10,000 random cases against a new day-by-day model, with rings, several exchanges, tied dates,
  duplicates and three builders. It compared clawbacks, single repairs, lost and duplicated upkeep,
  and each finding's villages. Each statement added up, and named no other builder or its villages.
- Odd amounts, dates, targets and options, the years 0 and 9999, and the largest sums. Names in
  Indian scripts, or with control characters. A file that's empty, cut short or doubled, a repeated
  field, a report piped back in, and a full disk.
- Rings, trees, grids and hubs of up to 640,000 villages, with up to 400,000 findings.

### Bug: a meshed map that was accepted over several months takes minutes and gigabytes

**Input.** This writes an 8 MB case. Big has a grid of 40,000 villages, accepted over 300 days, and
an audit rejects a tenth of its links. Small has one village, on an exchange of its own.

```python
import datetime, json, random
r, N, W = random.Random(1), 40_000, 200
day = lambda: str(datetime.date(2026, 1, 1) + datetime.timedelta(r.randrange(300)))
pairs = [(v - 1, v) for v in range(N) if v % W] + [(v - W, v) for v in range(W, N)]
ends = [[f"V{a}", f"V{b}"] for a, b in pairs] + [["X", "V20100"], ["Y", "Solo"]]
links = [{"id": f"L{n}", "ends": e, "accepted": day()} for n, e in enumerate(ends)]
grid = [{"id": f"V{v}", "accepted": day()} for v in range(N)]
districts = [{"name": "Grid", "builder": "Big", "villages": grid},
             {"name": "Far", "builder": "Small", "villages": [{"id": "Solo", "accepted": day()}]}]
findings = [{"id": f"F{n}", "rejects": link["id"], "found": "2026-12-01"}
            for n, link in enumerate(r.sample(links[:-2], 8_000))]
print(json.dumps({"as_of": "2026-12-31", "terms": {"repair_days": 60, "milestones": []},
                  "map": {"exchanges": ["X", "Y"], "districts": districts, "links": links},
                  "payments": {}, "findings": findings}))
```

**Right answer.** `--builder Small` should take seconds. Its statement is one page, and no finding
touches it. The summary should too: README.md gives 10 s and 1.3 GB for 16 times the villages and 8
times the findings, and warns only of "thousands on one very long chain".

**What it did.**

| Run | Time | Memory | Printed |
|-|-:|-:|-|
| `--builder Small` | 215 s | 3.8 GB | one page, which is right |
| The summary | 218 s | 4.9 GB | 589 MB, with 80 million village names under the findings |
| The summary, with every `accepted` set to 2026-01-01 | 0.5 s | 0.1 GB | under 1 MB |

A like grid with 20 exchanges and 16,000 findings had printed nothing when it was stopped at 570 s.
Rings suffer less. At README.md's own size, 16 backbone rings of 400 junctions, each junction with
ten rings of ten villages, took 94 s and 2.1 GB, and printed 248 MB.

The long lists appear to follow the rule in NOTES.md, so whether a summary should print them whole is
for the owner.

### For the owner to decide

Each follows README.md or NOTES.md, but could hurt someone, and gives no warning. Untouched,
demo/case.json owes 32,15,200, and demo/accounts.json refunds North 12,00,000 and asks South for 1,100.

1. **A recovery that's entered twice is refunded.** In accounts.json, copy R1 as R3. North is to get
   44,09,100, though it was only ever paid 32,09,100.
2. **A mistyped later year drops a record from a statement.** In accounts.json, date F2 2027-07-15.
   North's statement omits it, and promises 32,00,000. Date R2 2027-10-05, and South is asked again
   for the 5,000 that it paid. Only the full report shows either record.
3. **A repair that's dated too early cancels its finding.** In case.json, give F1 the repair date
   2026-02-10, six months before it was found. It counts as in time, and 20,06,100 is owed.
4. **A second report of a mended fault undoes the repair.** In case.json, repair F1 on 2026-09-01, and
   20,15,200 is owed. Copy F1 as F5 without that date, and it's 32,15,200 again.
5. **Adding a planned village to the map claws back old milestones.** In case.json, remove the
   findings and add a village to Hill that isn't accepted. What's owed goes from 0 to 23,00,000.
6. **A milestone is clawed back before it's due.** In case.json, remove the findings and Devli's
   acceptance, and make hill-all due on 2027-03-31. All of its 20,00,000 is owed now.
7. **One day of service keeps a whole milestone.** In case.json, have F1 and F2 fail from 2026-03-21,
   the day after hill-all was reached. Nothing is clawed back, though they're never repaired.
8. **A small first payment makes the real one a duplicate.** In case.json, add 100 for U2's village
   and period, paid on 2026-04-01. All of U2's 9,100 is owed, so the quarter earns 100.
9. **A link's id can name another builder's village.** A finding on a link called Devli-Imli puts
   that name on South's statement, which hides Devli everywhere else.
10. **A stray space makes a second builder.** With districts built by "North" and "North ", the
    summary has two rows that look alike, and one is refunded while the other is asked to pay.

## 2027-01-08, a second review, at 8276ac2

Two more bugs were found, and both are about time. Again, no wrong amount or date was found.

**Tried,** where the first review didn't look:
- A caller in another project: README.md's example, the years 0 and 9999, the largest amount, and
  writing a case, a report and a statement as JSON and reading them back.
- 3,000 random maps of 15 to 70 villages, with many tied dates. Each finding's villages matched a
  plain search, and shuffling the links changed nothing. The printed totals, milestones and upkeep
  matched the JSON. Repairing just the findings on a statement restored what it promised. Six audits
  in a row, each settled on its day, were all still settled when run again with `--as-of`.
- A byte-order mark, UTF-16, two targets in one, quoted numbers, exponents, nulls, placeholder dates,
  deep nesting, a symbolic link, a folder, and closed input or output.
- Large cases with years of short outages, monthly upkeep, or very many milestones.

This script, saved as gen.py, writes the input for both bugs. Its map is a plain tree, with a trunk
to each district and a spur to each village. An audit rejects a tenth of the spurs. Each district has
a milestone for every `STEP` villages, and each trunk has had `OUTAGES` outages of one day.

```python
import datetime, json, random, sys
N, SIZE, STEP, OUTAGES = map(int, sys.argv[1:])
r = random.Random(1)
day = lambda n: str(datetime.date(2022, 1, 1) + datetime.timedelta(n))
part = lambda id: {"id": id, "accepted": day(r.randrange(900))}
starts = range(0, N, SIZE)
districts = [{"name": f"D{d}", "builder": f"B{d}",
              "villages": [part(f"V{v}") for v in range(d, d + SIZE)]} for d in starts]
trunks = [{**part(f"T{d}"), "ends": ["X", f"J{d}"]} for d in starts]
spurs = [{**part(f"L{v}"), "ends": [f"J{v - v % SIZE}", f"V{v}"]} for v in range(N)]
terms = [{"id": f"M{d + n}", "district": f"D{d}", "target": {"villages": n}, "due": day(1000),
          "amount": 50_000} for d in starts for n in range(STEP, SIZE + 1, STEP)]
paid = [{"id": "P" + m["id"], "milestone": m["id"], "paid_on": day(1010), "amount": 50_000} for m in terms]
findings = [{"id": "F" + link["id"], "rejects": link["id"], "found": day(2180)}
            for link in r.sample(spurs, N // 10)]
findings += [{"id": f"F{link['id']}-{n}", "rejects": link["id"], "failed_from": day(n), "found": day(n),
              "repaired": day(n + 1)} for link in trunks for n in r.sample(range(900, 2180), OUTAGES)]
print(json.dumps({"as_of": day(2190), "terms": {"repair_days": 60, "milestones": terms},
                  "map": {"exchanges": ["X"], "junctions": [f"J{d}" for d in starts],
                          "districts": districts, "links": trunks + spurs},
                  "payments": {"milestones": paid}, "findings": findings}))
```

### Bug: paying for each village as it's connected takes minutes, once there are open findings

**Input.** A `STEP` of 1, so that each district has milestones for 1, 2, 3 and more villages. That's
how a case has to say that a builder earns 50,000 for each village.

**Right answer.** Seconds. The first case below has README.md's own numbers of villages and findings,
for which it gives 10 s. Each finding cuts off one village, so no list is long.

**What it did,** for the summary. The audit is on 2027-12-21, so `--as-of 2027-12-01` comes before it.

| `gen.py` | Case | Time | Before the audit | With 4 milestones a district |
|-|-|-:|-:|-:|
| `640000 1000 1 0` | 206 MB, 640 districts | 126 s | 9 s | 7 s |
| `40000 40000 1 0` | 12 MB, one district | 107 s | 0.6 s | 0.5 s |

### Bug: short outages on trunks make one builder's statement take minutes

**Input.** `gen.py 40000 1000 250 400`, which is 7 MB. Each of 40 trunks failed about twice a week for
three and a half years, and was mended the next day.

**Right answer.** `--builder B0` should take seconds. It prints 2.4 MB, about one district. The map
has no mesh, ring or long chain, so neither README.md's warning nor the first review's bug covers it.

**What it did.** Twice the outages take over three times as long.

| Outages on each trunk | 0 | 100 | 200 | 400 |
|-|-:|-:|-:|-:|
| Time | 0.4 s | 19 s | 58 s | 199 s |
| Memory | 0.1 GB | 0.8 GB | 1.5 GB | 2.8 GB |

The first review's bug is also wider than it says. A like grid with one acceptance date and only 500
findings took 51 s for a statement, when its one link to the exchange was rejected too.

### More for the owner to decide

These also follow README.md or NOTES.md, and give no warning.

11. **A district that changes hands takes its debts along.** A payment names no builder. In
    accounts.json, give Hill to East, and leave North an empty district. East is asked for 20,09,100
    of the money that went to North, and North is to get back all 32,09,100. If North has no district
    left, the case is refused.
12. **A repair that never held keeps a milestone.** In case.json, repair F1 on 2026-09-01, and add a
    finding of 09-02 that L3 failed from 09-01. As of 2028-01-01, hill-half still keeps its 12,00,000
    for two villages, though in Hill only Amli has ever had a day of service.
13. **A missed deadline hides one that still matters.** In case.json, add a finding on L3 that failed
    and was found on 2026-06-01. The summary prints "2026-07-31 (missed)" beside F1. F1's own deadline,
    2026-10-19, is nowhere on the page, and missing it costs 3,00,000. The JSON and a statement have it.
14. **Accepting a link again after its repair loses the original date.** A link has one `accepted`.
    In accounts.json, set L3's to 2026-10-10, the day of its repair in time. North's refund falls from
    12,00,000 to 9,00,000, and F1 disappears from its statement.
15. **A statement omits a rejected link while another route works.** In accounts.json, keep no
    recoveries, refunds or findings but F3, and have it reject L8. South's statement doesn't mention
    the finding or its deadline, though the repair period is running.
