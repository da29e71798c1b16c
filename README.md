# Broadband Subsidy After Audit

A rural broadband program pays builders to connect villages by fiber, and later audits find that
some of that fiber never worked. This library works out when each village truly had service, and so
what each builder has to pay back. A small command drives it.

Officers supply a *case*, which has the map, the contract's terms, the payments and the audit's
findings. They get back a *report* on the whole program, or a *statement* for one builder. These are
the words that both use:

- A *link* is a length of fiber between two sites. A site is a village, a junction or an *exchange*,
  which is where service comes from. A link or a village is *accepted* when its work is signed off.
- A village is *connected* while it has a route to an exchange that's accepted and working all along.
  It's *cut off* while it has a route on paper, but none that works.
- A *milestone* is a sum that a builder earns by connecting enough of a district's villages by a due
  date. A *clawback* is the part of its payment that turns out not to have been earned.
- *Upkeep* is paid for keeping one village connected over a period. It's *lost* for the days when the
  village had no route, and *duplicated* for the days that an earlier payment already covered.
- A *finding* is an audit's rejection of one link, or of one village's connection. A *repair* closes
  it, and until then the repair is *outstanding*. A repair is *in time* if it's made by the finding's
  deadline, and the milestones then keep their original dates.
- A *recovery* is money that was taken back from a builder, and a *refund* is money that was returned
  to one.

Before you enter any records, read [the warnings](#warnings-about-entering-records).
[NOTES.md](NOTES.md) has the finer rules.

## Running it

From this folder, build the command and run it on the demo.

    stet build
    tmp/main demo/case.json

It prints [a summary](demo/summary.txt) of the report, which begins like this.

    As of 2026-09-30, in rupees
    Paid                              50,27,300.00
    Milestone clawback                32,00,000.00
    Upkeep lost                          15,200.00
    Owed                              32,15,200.00
      even without the findings               0.00
      restored by making all repairs  27,00,000.00

    Milestones
    Milestone  District  Due         Villages by then  On paper    Reached             Paid      Clawback
    hill-half  Hill      2026-02-28  1, needs 2        2026-02-15  not yet     12,00,000.00  12,00,000.00
    hill-all   Hill      2026-03-31  1, needs 4        2026-03-20  not yet     20,00,000.00  20,00,000.00
    river-all  River     2026-03-31  3, needs 3        2026-03-15  2026-03-15  18,00,000.00          0.00

The audit found that link L3 never worked, so only one of Hill's four villages was ever connected,
and both of its milestones are clawed back. River lost a link too, but had another route in time.

Here are some other ways to run it.

    tmp/main demo/case.json --json                # the whole report, with every village
    tmp/main demo/case.json --as-of 2026-10-20    # once L3's repair period has run out
    tmp/main demo/accounts.json                   # with builders, recoveries and a refund
    tmp/main demo/accounts.json --builder North   # that builder's statement

With no file, the command reads standard input. It exits with 1 for a case that it refuses, with 2
for a wrong option, an unknown `--builder` or an unreadable file, and with 3 if output was lost, as
on a full disk. A closed pipe ends it with SIGPIPE.

## Calling the library

In your own Stet project, run `stet add DIR program/subsidy`, with this folder as DIR. With a copy of
demo/case.json beside it, this program prints `hill-half: 1200000.00` and two more such lines.

```stet
import program/subsidy { Case, recalculate }

const source: [u8] = embed "case.json"

fn main() {
  report = recalculate(Case.from_json(source))
  for milestone in report.milestones { Console.print("{milestone.id}: {milestone.clawback}") }
}
```

The library has three functions. Each takes a [Case](src/subsidy/records.stet), and fails with a
[Problem](src/subsidy/problems.stet) if it refuses the case.

- `recalculate(case)` returns the whole [Report](src/subsidy/report.stet).
- `abridged_report(case, max_villages)` returns a Report in which each finding lists only its first
  villages, and counts any others in `more_cut_off`.
- `statement_for(case, builder)` returns a [Statement](src/subsidy/statements.stet), or none for an
  unknown builder.

## The format of a case

A case is written in JSON, and [demo/case.json](demo/case.json) is a complete one. Dates look like
`2026-03-31`, and amounts are rupees with up to two decimal places. A field with `?` can be left out.

| Field | What it holds |
|-|-|
| `as_of` | The report's date. Anything dated later hasn't happened yet, but is still checked. |
| `map.exchanges`, `map.junctions?` | Ids. These sites always work. |
| `map.districts` | `name`, its `builder?`, and `villages`, each with an `id` and the date it was `accepted?`. |
| `map.links` | `id`, the two sites at its `ends`, and the date it was `accepted?`. Links work both ways. |
| `terms.repair_days` | How long after a finding a repair is in time. |
| `terms.milestones` | `id`, `district`, `target` (`{"villages": 3}` or `{"percent": 80}`), `due`, `amount`, and the `late_amount?` that it earns after the due date. |
| `payments.milestones?` | `id`, `milestone`, `paid_on`, `amount`. A milestone can have several. |
| `payments.upkeep?` | `id`, `village`, `paid_on`, `amount`, and its period, `from` and `through`. |
| `payments.recoveries?`, `payments.refunds?` | `id`, `builder`, `paid_on`, `amount`. A recovery is taken back from a builder, and a refund is returned to one. |
| `findings` | `id`, the link or village that it `rejects`, the date it was `found`, and the dates `failed_from?` and `repaired?`. Without `failed_from`, it never worked. |

## Warnings about entering records

The program can't tell these mistakes from true records, so most of them pass without any message.

### Findings and repairs

- **Enter a repair's date on every finding that it cures.** A repair closes only the finding that
  it's entered on, since two findings on one link may be two different defects. So a second report of
  a fault, with other dates or without its repair, can raise what's owed.
- **Remove the date of a repair that never worked.** If it's left in, it can keep a milestone despite
  a new finding, even though the villages never had a day of service.
- **Check any repair that's dated before its finding.** It counts as in time, and can lower what's
  owed, since an audit can uncover an old outage that has since been mended. A wrong year is caught
  only if it puts the repair before the acceptance of work that was accepted by the day of the
  finding. The library's Problem for that is `repaired_before_acceptance`.

### The map

- **Keep the map as the contract has it.** Adding a village moves its district's percentage targets,
  even if the village is only planned, and that can claw back milestones that were met.
- **Changing a district's builder moves its old debts** and payments to the new one. Recoveries and
  refunds stay with the builder that they name. So the old builder would be refunded what it paid,
  and the case is refused if it has no district left.
- **Don't change `accepted` after a repair.** A link or a village has one acceptance date, so the
  original is lost, and a milestone's original date goes with it.
- **Spell each name the same way everywhere.** Names and ids are compared exactly, so a stray space
  in a name makes a second builder.

### Payments

- **Enter two instalments of upkeep for one period as one payment,** since they can't be told from a
  duplicate. However small the first was, all of the second would be owed.
- **Keep every recovery and refund in the case** from one audit to the next.
- **If money is withheld from a later bill, enter that bill as paid in full, plus a recovery** of
  what was withheld. Entering only the smaller payment would demand that money again.
- **Check every possible repeat.** That's a recovery with the same builder, date and amount as an
  earlier one, or a refund that matches an earlier refund. The summary and that builder's statement
  warn of it under their totals, but both entries are counted. A copy with another date or amount
  isn't noticed.

### Before you send a statement

- **Read the full report first.** A finding or a recovery with a mistyped later year hasn't happened
  yet, so it's missing from a statement. The report lists the finding as "not found yet", and the
  recovery among the payments that were left out.
- **Look at the links' ids.** A statement prints any link's id, even one that names another builder's
  village.
- **Look in the report for deadlines that a statement omits.** A statement leaves out a finding that
  cut off none of the builder's villages, though that repair period is running.

## Reading the results

**What's owed** is the milestone clawback, plus the lost upkeep, plus the duplicated upkeep. The part
that's owed "even without the findings" is what's duplicated, and any payment that the map itself
doesn't support. The summary and a statement mention duplicates only if they have one to list.

**Each outstanding repair** is listed once for its link or village, with the findings that are still
open on it. The summary gives each finding its own deadline. The repair has two amounts, which suppose
that it's made on `as_of` and closes all of those findings. One is what it restores alone, and the
other is what it restores once all the other repairs are made. Don't add them up, because two cuts on
one route restore nothing alone, and either side of a ring restores the same money. The totals say
what all of the repairs restore together. All of these amounts cover milestones only, and leave out
any upkeep that a repair would save.

**Each finding** lists the villages that it cut off. The summary names the first 20, in the map's
order, and says how many more there are. Statements, the JSON and `recalculate` give them all.

**Each builder has an account** if the districts name their builders, which all or none of them must
do. A case without builders has no `accounts`, and its summary says nothing of them. An account has
the builder's share of the totals, district by district, and what has been `recovered` and `refunded`.
Its `owed` is gross, so demand `to_recover` and pay out `to_refund`. They come from `owed`, less
`recovered`, plus `refunded`. One builder's refund is never set against another's debt. Recovering too
much shows as money to refund, even if it's more than was paid.

**A statement,** such as [demo/statement.txt](demo/statement.txt), has only one builder's money and
villages. It has no table of repairs, since those amounts span builders. `--json` gives the same as
data. The demo has a demand, a recovery, a repair and a refund in turn. To see each, run
`tmp/main demo/accounts.json --builder North --as-of DATE`.

| Date | What's entered | Gross owed | The statement ends |
|-|-|-:|-|
| 2026-09-14 | The audit's findings | 32,09,100.00 | North must pay 32,09,100.00 rupees. |
| 2026-09-15 | Recovery R1, of 32,09,100 | 32,09,100.00 | The account is settled. |
| 2026-10-10 | F1's repair, which is in time | 20,09,100.00 | North will be refunded 12,00,000.00 rupees. |
| 2026-10-20 | Refund B1, of 12,00,000 | 20,09,100.00 | The account is settled. |

**The JSON** has the fields in [report.stet](src/subsidy/report.stet). A few of them need a word more.

- A milestone that isn't reached has no `reached`.
- A repair's `repair_by` is the earliest of its findings' deadlines.
- `duplicates` lists each payment with a duplicated day, in the case's order. Its `first_paid_by` is
  the earliest payment that covers its first duplicated day.
- `possible_repeats` is there only if there are any. Each has its `payment`, and the first entry in
  the case that it's the `same_as`. Recoveries come first and then refunds, each in the case's order.
  Entries of zero, and those after `as_of`, are left out.

## Measured limits

A case with 640,000 villages, as many upkeep payments and 64,000 findings takes about 10 seconds and
1.3 GB. These cases were measured too.

| Case | Output | Time | Memory |
|-|-|-:|-:|
| 640,000 villages, with a milestone for each | The summary | 9 s | 1.6 GB |
| One district of 40,000, with a milestone for each | The summary | 0.5 s | 0.1 GB |
| 40,000 villages on 40 trunks, each with 400 outages | One district's statement | 1.5 s | 1.2 GB |
| The same | The summary, with every village's periods | 18 s | 5.6 GB |
| A grid of 40,000, with 8,000 rejected links | Another builder's statement | 0.5 s | 0.1 GB |
| The same | The summary | 4.5 s | 0.2 GB |
| The same | The JSON, which is 1.4 GB | 10 s | 3.9 GB |
| One ring of 20,000, with 10,000 outstanding repairs | The summary | 23 s | 0.2 GB |

The JSON and a statement list each finding's villages, so thousands of findings on one mesh or one very
long chain make them huge. On one ring or chain, quoting the repairs takes time in proportion to their
number times its length.

## What's proved

A proof covers every case, while a test covers only those that it tries. `stet prove` checks the
proofs, and `stet test --scripts` runs the tests.

The following hold for every report that `recalculate` or `abridged_report` returns. They're stated
against the case's own map, terms, payments and findings, in [rules.stet](src/subsidy/rules.stet) and
[promises.stet](src/subsidy/promises.stet), which call none of the library's logic.

- Every village on the map is listed. Up to `as_of`, it's connected on exactly the days when some
  route from an exchange was accepted and working. It's cut off on exactly the days when it had an
  accepted route, but none that worked. Its periods are in order, and don't touch or overlap.
- Each finding has the right deadline and status.
- A milestone is reached on the first day when enough of its district's villages were connected at
  once, leaving out the faults that were repaired in time. It's on time if that's by the due date,
  and otherwise it isn't. Its date without the findings and its counts of villages are exact too.
- On each milestone, the builder keeps what was paid by `as_of` or what was earned, whichever is less.
- The duplicates are exactly the upkeep payments with a duplicated day. Each has the right number of
  such days, the right share for them, rounded down, and the right `first_paid_by`.
- An upkeep payment loses exactly its share for the days up to `as_of` on which its village had no
  route, rounded down. Its duplicated days aren't counted as lost too.
- The totals add up those amounts and the payments made by `as_of`, and what's owed without the
  findings is exact too. Later payments are listed and left out. The total owed is never more than
  the total paid.
- No two payments have the same id, counting recoveries and refunds. One that's entered under two
  ids counts as two payments.
- If work was accepted by the day of a finding on it, that finding's repair isn't dated before the
  acceptance. The check for this refuses no other case. It names the first finding that breaks the
  rule, with its link or village and both dates.
- Each link or village with an open finding is listed once as a repair, with those findings, the
  earliest of their deadlines, and exactly how much milestone clawback it would restore.
- Every district names a builder or none does, and every recovery and refund names one of those
  builders. At the end of each day, no builder has had more refunded than recovered. The checks for
  these refuse no other case, and for too large a refund they give that builder's first such day.
- Each builder has one account, in the order of their first districts, and a case without builders
  has none. Every amount in them is exact, for each district and each builder, and the builders'
  shares add up to the totals.
- The report lists exactly the possible repeats, in order, each with the first entry that it matches.

A statement's account is proved to be the named builder's, and every amount in it is exact, for the
builder and for each of its districts.

[fairness.stet](src/subsidy/fairness.stet) proves that the rules treat a builder fairly, in these ways.

- Reordering the findings, or copying one under a new id with all of its dates, doesn't change the
  total owed.
- Findings that were repaired in time change no milestone's date or clawback. If all of them were,
  every milestone keeps its original date.
- Entering `as_of` as the repair date on all of a link's or a village's open findings lowers the
  milestone clawback by exactly what the report said. That holds whether the repair is made alone,
  last or with all the others. It never raises the clawback or the lost upkeep, and doesn't change
  the duplicated upkeep.
- Entering `as_of` as the repair date on any open finding passes the check against acceptance dates.
- What a repair is said to restore is never negative, or more than the findings cost.
- An upkeep payment's lost and duplicated shares never add up to more than the payment.
- The first payment for a village's day is never counted as a duplicate for that day.
- If no day has been paid for twice, there are no duplicates, and only the clawback and the lost
  upkeep are owed. Each payment then loses all of its days so far without a route.

[settlement.stet](src/subsidy/settlement.stet) proves the following about accounts.

- No builder is asked for more than it owes, or owes more than it was paid. A refund has no such
  limit: it returns whatever was entered as recovered beyond what's owed.
- Entering every `to_recover` and `to_refund` on `as_of` settles every account. If the case has no
  refund dated after `as_of`, those entries never put a builder's refunds above its recoveries.
- Builders, recoveries and refunds don't change the `totals`, or any milestone's date or clawback.

The proofs start at a `Case`, and end at a `Report` or a statement's account. They don't say that a
case is accepted, so a rule about changing a case holds only if the changed one is accepted too. Nor
do they say how long the calculation takes, or that it finishes without a panic. Indexes and overflow
are checked at run time.

## What's only tested

- Tests check how JSON is read, and which other cases are refused. They compare the refusals with a
  model, for ids of every kind in every field, and for a finding's dates in every order.
- They check that no other check refuses a case once an outstanding repair is entered on `as_of`, or
  once its accounts are settled.
- They check that builders, recoveries and refunds change nothing else in the report but `accounts`,
  `possible_repeats` and the later payments.
- They check that each builder has a statement, and what it lists beside its account. It has to agree
  with the full report and have nothing of another builder's, and another's money mustn't change it.
- They check the villages that are listed or counted under each finding. No amount depends on those.
- They check the command, with its exit codes, its JSON, and its printed warnings and deadlines.

The model is a separate, plain calculation that goes day by day. Dates, amounts, duplicates, repairs,
accounts and each finding's villages are compared with it on random cases, which cross the ends of
months and years, and leap days.

The scripts in test/ run the built command on large cases. They check its clawback and a sample of
the single repairs against a plain search, on maps of several shapes. They also limit its time for
very many findings, outages, milestones, payments and builders. One script calls the library from
another project.
