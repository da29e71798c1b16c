#!/usr/bin/env python3
"""Checks the amounts and the time for very many milestones."""
import random

from kit.cases import day, staggered, tree
from kit.program import rows_under, run_within, total


def check_paying_per_village():
    summary = run_within(10, "one district, paid per village", tree(40_000, 40_000, 1, 0))
    assert total("Milestone clawback", summary) == total("restored by", summary) == "20,00,00,000.00"
    assert "L13379 FL13379 2028-02-19 50,000.00 50,000.00" in rows_under("Outstanding repairs", summary)

    summary = run_within(30, "640 districts, paid per village", tree(640_000, 1000, 1, 0))
    assert total("Milestone clawback", summary) == "3,20,00,00,000.00"


def check_many_milestones(size, due_dates):
    """Whatever the milestones' targets, dates, amounts and order, an audit adds little to their time."""
    case = tree(40_000, size, 1, 0)
    rng = random.Random(4)
    case["findings"] = [
        {"id": f"F{v}", "rejects": f"L{v}", "found": day(rng.choice([2000, 2180]))}
        for v in rng.sample(range(40_000), 10_000)
    ]
    for terms in case["terms"]["milestones"]:
        target = rng.choice([{"villages": 1 + rng.randrange(size)}, {"percent": 1 + rng.randrange(100)}])
        terms.update(target=target, due=day(1000 - rng.randrange(due_dates)), late_amount=rng.randrange(50_000))
    summary = run_within(10, f"districts of {size} milestones, with {due_dates} due dates", case)
    assert len(rows_under("Outstanding repairs", summary)) == 10_000


def check_due_dates(count, owed, without_findings, restored, alone, if_last):
    """The last two amounts are what repairing L0 restores."""
    summary = run_within(30, f"one district, with {count} due dates", staggered(40_000, count))
    assert total("Owed", summary) == owed
    assert total("even without the findings", summary) == without_findings
    assert total("restored by", summary) == restored
    assert f"L0 F0 2028-01-30 {alone} {if_last}" in rows_under("Outstanding repairs", summary)


def check_own_due_dates():
    summary = run_within(10, "a due date for each milestone", staggered(4000, 4000))
    assert len(rows_under("Outstanding repairs", summary)) == 1000


check_due_dates(4000, "66,78,00,000.00", "22,37,00,000.00", "44,41,00,000.00", "1,00,000.00", "0.00")
check_due_dates(1000, "1,17,12,00,000.00", "89,40,00,000.00", "27,72,00,000.00", "50,000.00", "50,000.00")
check_due_dates(48, "1,95,96,50,000.00", "1,94,48,50,000.00", "1,48,00,000.00", "50,000.00", "1,00,000.00")
check_due_dates(1, "2,00,00,00,000.00", "1,99,77,50,000.00", "22,50,000.00", "50,000.00", "50,000.00")
check_own_due_dates()
check_paying_per_village()
for district_size in (4000, 40_000):
    for date_count in (1, 1000):
        check_many_milestones(district_size, date_count)
