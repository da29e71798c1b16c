# Broadband Subsidy After Audit

A library that recalculates paid broadband milestones after an audit rejects fiber links or village
connections, and a small command that drives it. It finds when each village truly had a route to an
exchange, retests each district's targets, and reports clawbacks, lost upkeep, the villages that
each fault cut off, and what each outstanding repair would restore.

[NOTES.md](NOTES.md) lists the decisions that change what a builder owes. Read those first.

## Running it

    stet build
    tmp/main demo/case.json                       # prints demo/summary.txt
    tmp/main demo/case.json --json                # the whole report, with every village
    tmp/main demo/case.json --as-of 2026-10-20    # once L3's repair period has run out

With no file, it reads standard input. It exits with 1 for a case that it refuses, 2 for a wrong
option or an unreadable file, and 3 if output was lost.

From Stet, call `recalculate`. It takes a [Case](src/subsidy/records.stet) and returns a
[Report](src/subsidy/report.stet), or fails with a [Problem](src/subsidy/problems.stet).

```stet
import ./subsidy/audit { recalculate }
import ./subsidy/records { Case }

pub fn print_clawbacks(source: Str) {
  report = recalculate(Case.from_json(source))
  for milestone in report.milestones { Console.print("{milestone.id}: {milestone.clawback}") }
}
```

## A case

[demo/case.json](demo/case.json) is a complete one. Dates look like `2026-03-31`, and amounts are
rupees with up to two decimal places. A field with `?` can be left out.

| Field | What it holds |
|-|-|
| `as_of` | The report's date. Anything dated later hasn't happened yet. |
| `map.exchanges`, `map.junctions?` | Ids. These sites always work. |
| `map.districts` | `name`, and `villages`, each with an `id` and the date it was `accepted?`. |
| `map.links` | `id`, the two sites at its `ends`, and the date it was `accepted?`. Links work both ways. |
| `terms.repair_days` | How long after a finding a repair is in time. |
| `terms.milestones` | `id`, `district`, `target` (`{"villages": 3}` or `{"percent": 80}`), `due`, `amount`, and the `late_amount?` that it earns after the due date. |
| `payments.milestones?` | `id`, `milestone`, `paid_on`, `amount`. A milestone can have several. |
| `payments.upkeep?` | `id`, `village`, `paid_on`, `amount`, and its period, `from` and `through`. |
| `findings` | `id`, the link or village that it `rejects`, the date it was `found`, and the dates `failed_from?` and `repaired?`. Without `failed_from`, it never worked. |

Each outstanding repair gets two amounts, both for a repair made on `as_of`: what it restores alone,
and what it restores once all the others are made. Two cuts on one route restore nothing alone, and
either side of a ring restores the same money, so don't add them up. The totals say what all of the
repairs restore together. In the JSON report, a milestone that isn't reached has no `reached`.

A case with 640,000 villages, as many upkeep payments and 64,000 findings takes about 8 seconds and
1.3 GB. Each finding lists its villages, so thousands on one very long chain make a huge report.

## What's proved

These hold for every calculation that finishes.

- The route search gives a village exactly the days on which some route from an exchange was
  accepted and free of the faults that it's given.
- Once it's found, a fault covers exactly the days from its failure up to its repair. It's marked as
  counting against milestones unless it was repaired within the allowed period.
- A target is met on the first day when enough of the district's villages were connected at once,
  and it's on time only if that's by the due date.
- On each milestone, the builder keeps what was paid or what was earned, whichever is less. Better
  coverage never raises its clawback.
- An upkeep payment loses exactly its share for the days without a route, rounded down.
- The total that a report says is owed is never more than the total that it says was paid.

## What's only tested

- Reading and refusing records, turning the map into a graph, and adding up each milestone's payments.
- Giving each of the proved steps the right faults, and putting its answers in the report. That
  includes the rule that a repair in time keeps the original milestone date.
- What each repair would restore, the count of villages by the due date, and the amount that's owed
  even without findings.
- Tracing findings to villages, and the printed summary.

Dates and amounts are compared with a separate day-by-day model on random cases, and each repair's
amounts with what the model says once that repair is entered. `test/large.py` runs large rings, a
star, a mesh and a chain through the built program.
