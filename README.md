# Broadband Subsidy After Audit

A library that recalculates paid broadband milestones after an audit rejects fiber links or village
connections, and a small command that drives it. It finds when each village truly had a route to an
exchange, retests each district's targets, and reports clawbacks, lost and duplicated upkeep, the
villages that each fault cut off, and what each outstanding repair would restore. If the districts
name their builders, it also keeps an account for each, from one audit to the next.

[NOTES.md](NOTES.md) lists the rules that change what a builder owes. Read those first.

## Running it

    stet build
    tmp/main demo/case.json                       # prints demo/summary.txt
    tmp/main demo/case.json --json                # the whole report, with every village
    tmp/main demo/case.json --as-of 2026-10-20    # once L3's repair period has run out
    tmp/main demo/accounts.json                   # with builders, recoveries and a refund
    tmp/main demo/accounts.json --builder North   # that builder's statement

The summary names a finding's first 20 villages, in the map's order, and says how many more there
are. Statements, the JSON and `recalculate` give every village.

With no file, it reads standard input. It exits with 1 for a case that it refuses, 2 for a wrong
option, an unknown `--builder` or an unreadable file, and 3 if output was lost. A closed pipe ends
it with SIGPIPE.

To use it in a Stet program, run `stet add DIR program/subsidy` with this folder as DIR, and call
`recalculate`. It takes a [Case](src/subsidy/records.stet) and returns a
[Report](src/subsidy/report.stet), or fails with a [Problem](src/subsidy/problems.stet).
`statement_for(case, builder)` returns a [Statement](src/subsidy/statements.stet) instead, or none
for an unknown builder. `abridged_report(case, max_villages)` returns a Report in which each finding
lists only its first villages, and counts any others in `more_cut_off`.

```stet
import program/subsidy { Case, recalculate }

pub fn print_clawbacks(source: Str) {
  report = recalculate(Case.from_json(source))
  for milestone in report.milestones { Console.print("{milestone.id}: {milestone.clawback}") }
}
```

## A case

[demo/case.json](demo/case.json) is a complete one. Dates look like `2026-03-31`, and amounts are
rupees with up to two decimal places. A field with `?` can be left out.

| Field | What it holds |
|-|-|
| `as_of` | The report's date. Anything dated later hasn't happened yet, but is still checked. |
| `map.exchanges`, `map.junctions?` | Ids. These sites always work. |
| `map.districts` | `name`, its `builder?`, and `villages`, each with an `id` and the date it was `accepted?`. |
| `map.links` | `id`, the two sites at its `ends`, and the date it was `accepted?`. Links work both ways. |
| `terms.repair_days` | How long after a finding a repair is in time. |
| `terms.milestones` | `id`, `district`, `target` (`{"villages": 3}` or `{"percent": 80}`), `due`, `amount`, and the `late_amount?` that it earns after the due date. |
| `payments.milestones?` | `id`, `milestone`, `paid_on`, `amount`. A milestone can have several. |
| `payments.upkeep?` | `id`, `village`, `paid_on`, `amount`, and its period, `from` and `through`. |
| `payments.recoveries?`, `payments.refunds?` | `id`, `builder`, `paid_on`, `amount`. A recovery is taken back from a builder, and a refund is returned to one. |
| `findings` | `id`, the link or village that it `rejects`, the date it was `found`, and the dates `failed_from?` and `repaired?`. Without `failed_from`, it never worked. |

A case is refused if a link or a village was accepted on or before the day of a finding on it, and
that finding's repair is dated before the acceptance. A program gets the Problem
`repaired_before_acceptance`. A wrong year that still falls on or after the acceptance can't be
caught, since an audit can uncover an old outage that has since been mended. Nor can one on work that
wasn't accepted by the day of its finding. **So check any repair that's dated before its finding:**
it counts as in time, and can lower what's owed.

A repair closes only the finding that it's entered on. **So enter its date on every finding that it
cures.** The report lists the findings that are still open under each outstanding repair. The
summary gives each its own deadline, and in JSON the repair's `repair_by` is the earliest of them.

Each outstanding repair gets two amounts, both for a repair made on `as_of` that closes all of those
findings: what it restores alone, and what it restores once all the others are made. They cover
milestones only, and leave out any upkeep that the repair would save. Two cuts on one route restore
nothing alone, and either side of a ring restores the same money, so don't add them up. The totals
say what all of the repairs restore together, again for milestones only. In the JSON report, a
milestone that isn't reached has no `reached`.

A case with 640,000 villages, as many upkeep payments and 64,000 findings takes about 10 seconds and
1.3 GB. These were measured too:

| Case | Output | Time | Memory |
|-|-|-:|-:|
| 640,000 villages, with a milestone for each | The summary | 9 s | 1.6 GB |
| One district of 40,000, with a milestone for each | The summary | 0.5 s | 0.1 GB |
| 40,000 villages on 40 trunks, each with 400 outages | One district's statement | 1.5 s | 1.2 GB |
| The same | The summary, with every village's periods | 18 s | 5.6 GB |
| A grid of 40,000, with 8,000 rejected links | Another builder's statement | 0.5 s | 0.1 GB |
| The same | The summary | 4.5 s | 0.2 GB |
| The same | The JSON, which is 1.4 GB | 10 s | 3.9 GB |
| One ring of 20,000, with 10,000 outstanding repairs | The summary | 23 s | 0.2 GB |

The JSON and a statement list each finding's villages, so thousands of findings on one mesh or one very
long chain make them huge. On one ring or chain, quoting the repairs takes time in proportion to their
number times its length.

## Upkeep that was paid twice

A day of an upkeep payment is *duplicated* if an earlier payment for the same village covers it, even
if that day hasn't come yet. Earlier means by `paid_on`, and then by order in the case. A payment of
zero covers no days. The builder owes the later payment's share for those days, rounded down to the
paisa, even without the findings. The sum is `upkeep_duplicated`, which is part of `owed`.

**Enter two instalments for one period as one payment,** since they can't be told from a duplicate.

A duplicated day on which the village had no route is taken back once from each payment: as lost from
the first, and as duplicated from any later one.

The JSON report's `duplicates` lists each payment with a duplicated day, in the case's order. Its
`first_paid_by` is the earliest payment that covers its first duplicated day. A statement lists its
builder's own. The printed summary and statement mention duplicates only if they have one to list.

## Builders' accounts

Name a `builder` on every district, or on none. The JSON report then has `accounts`, with each
builder's share of the totals, district by district, and what has been `recovered` and `refunded`.
**`owed` is gross, so demand `to_recover` and pay out `to_refund`.** They come from `owed`, less
`recovered`, plus `refunded`. One builder's refund is never set against another's debt.

Keep every recovery and refund in the case from one audit to the next.
[demo/accounts.json](demo/accounts.json) has a demand, a recovery, a repair and a refund in turn. To
see each, run `tmp/main demo/accounts.json --builder North --as-of DATE`.

| Date | What's entered | Gross owed | The statement ends |
|-|-|-:|-|
| 2026-09-14 | The audit's findings | 32,09,100.00 | North must pay 32,09,100.00 rupees. |
| 2026-09-15 | Recovery R1, of 32,09,100 | 32,09,100.00 | The account is settled. |
| 2026-10-10 | F1's repair, which is in time | 20,09,100.00 | North will be refunded 12,00,000.00 rupees. |
| 2026-10-20 | Refund B1, of 12,00,000 | 20,09,100.00 | The account is settled. |

**If money is withheld from a later bill, enter that bill as paid in full, plus a recovery** of what
was withheld. Entering only the smaller payment would demand that money again.

Recovering too much shows as money to refund. But a case is refused if, at the end of any day, a
builder's refunds so far exceed its recoveries so far.

A recovery is a *possible repeat* if one earlier in the case has the same builder, date and amount.
The same goes among refunds. Those of zero, and those after `as_of`, are left out. **Both entries are
counted, so check them.** The summary and that builder's statement print a warning under their totals.
In JSON they have `possible_repeats`, only if there are any. Each has its `payment`, and the first
entry that it's the `same_as`. Recoveries come first, then refunds, each in the case's order.
**A copy with another date or amount isn't noticed.**

`--builder NAME` prints a page that can be sent to that builder as it is, such as
[demo/statement.txt](demo/statement.txt), or with `--json` the same as data. It has only that
builder's money and villages. It has no table of repairs, since those amounts span builders.

## What's proved

These hold for every report that `recalculate` or `abridged_report` returns. They're stated against
the case's own map, terms, payments and findings, in [rules.stet](src/subsidy/rules.stet) and
[promises.stet](src/subsidy/promises.stet), which call none of the library's logic.

- Every village on the map is listed. Up to `as_of`, it's connected on exactly the days when some
  route from an exchange was accepted and working. It's cut off on exactly the days when it had an
  accepted route, but none that worked. Its periods are in order, and don't touch or overlap.
- Each finding has the right deadline and status.
- A milestone is reached on the first day when enough of its district's villages were connected at
  once, leaving out the faults that were repaired in time. It's on time if that's by the due date,
  and otherwise it isn't. Its date without the findings and its counts of villages are exact too.
- On each milestone, the builder keeps what was paid by `as_of` or what was earned, whichever is less.
- The duplicates are exactly the upkeep payments with a duplicated day. Each has the right number of
  such days, the right share for them, rounded down, and the right `first_paid_by`.
- An upkeep payment loses exactly its share for the days up to `as_of` on which its village had no
  route, rounded down. Its duplicated days aren't counted as lost too.
- The totals add up those amounts and the payments made by `as_of`, and what's owed without the
  findings is exact too. Later payments are listed and left out. The total owed is never more than
  the total paid.
- No two payments have the same id, counting recoveries and refunds. One that's entered under two
  ids counts as two payments.
- If work was accepted by the day of a finding on it, that finding's repair isn't dated before the
  acceptance. The check for this refuses no other case. It names the first finding that breaks the
  rule, with its link or village and both dates.
- Each link or village with an open finding is listed once as a repair, with those findings, the
  earliest of their deadlines, and exactly how much milestone clawback it would restore.
- Every district names a builder or none does, and every recovery and refund names one of those
  builders. At the end of each day, no builder has had more refunded than recovered. The checks for
  these refuse no other case, and for too large a refund they give that builder's first such day.
- Each builder has one account, in the order of their first districts, and a case without builders
  has none. Every amount in them is exact, for each district and each builder, and the builders'
  shares add up to the totals.
- The report lists exactly the possible repeats, in order, each with the first entry that it matches.

[fairness.stet](src/subsidy/fairness.stet) proves these.

- Reordering the findings, or copying one under a new id with all of its dates, doesn't change the
  total owed. **A second report of a fault with other dates, or without its repair, can raise it.**
- Findings that were repaired in time change no milestone's date or clawback. If all of them were,
  every milestone keeps its original date.
- Entering `as_of` as the repair date on all of a link's or a village's open findings lowers the
  milestone clawback by exactly what the report said. That holds whether the repair is made alone,
  last or with all the others. It never raises the clawback or the lost upkeep, and doesn't change
  the duplicated upkeep.
- Entering `as_of` as the repair date on any open finding passes the check against acceptance dates.
- What a repair is said to restore is never negative, or more than the findings cost.
- An upkeep payment's lost and duplicated shares never add up to more than the payment.
- The first payment for a village's day is never counted as a duplicate for that day.
- If no day has been paid for twice, there are no duplicates, and only the clawback and the lost
  upkeep are owed. Each payment then loses all of its days so far without a route.

[settlement.stet](src/subsidy/settlement.stet) proves these.

- No builder is asked for more than it owes, or owes more than it was paid. A refund has no such
  limit: it returns whatever was entered as recovered beyond what's owed.
- Entering every `to_recover` and `to_refund` on `as_of` settles every account. If the case has no
  refund dated after `as_of`, those entries never put a builder's refunds above its recoveries.
- Builders, recoveries and refunds don't change the `totals`, or any milestone's date or clawback.

The proofs start at a `Case` and end at a `Report`. They don't say that a case is accepted, so a rule
about changing a case holds only if the changed one is accepted too. Nor do they say how long the
calculation takes, or that it finishes without a panic. Indexes and overflow are checked at run time.

## What's only tested

- Reading JSON, and which other cases are refused. Refusals are compared with a model, for ids of
  every kind in every field, and for a finding's dates in every order.
- That no other check refuses a case once an outstanding repair is entered on `as_of`.
- That no other check refuses a case once its accounts are settled, and that builders, recoveries
  and refunds change nothing else in the report but `accounts`, `possible_repeats` and the later
  payments.
- A builder's statement: what it lists, that it agrees with the full report, that it has nothing of
  another builder's, and that another's money never changes it.
- The villages that are listed or counted under each finding, on which no amount depends.
- The command, its JSON report and its printed pages, with their warnings and deadlines.

Dates, amounts, duplicates, repairs, accounts and each finding's villages are compared with a separate
day-by-day model on random cases, which cross the ends of months and years, and leap days.
`test/large.py` runs large rings, a star, a mesh and a chain through the built program, and checks the
milestone clawback and a sample of the single repairs against a plain search. It also limits the time
for tracing one cut, for one huge account or very many small ones, and for very many overlapping
payments for one village. `test/times.py` limits the time for short outages, for many findings on maps
of several shapes, and for very many milestones.
`test/library.sh` calls the library from another project.
