#!/usr/bin/env python3
"""Checks the amounts and the time for very many milestones."""
import random

from kit.cases import day, tree
from kit.program import rows_under, run_within, total


def check_paying_per_village():
    summary = run_within(10, "one district, paid per village", tree(40_000, 40_000, 1, 0))
    assert total("Milestone clawback", summary) == total("restored by", summary) == "20,00,00,000.00"
    assert "L13379 FL13379 2028-02-19 50,000.00 50,000.00" in rows_under("Outstanding repairs", summary)

    summary = run_within(30, "640 districts, paid per village", tree(640_000, 1000, 1, 0))
    assert total("Milestone clawback", summary) == "3,20,00,00,000.00"


def check_many_milestones(size, due_dates):
    """Whatever the milestones' targets, dates, amounts and order, an audit adds little to their time."""
    case = tree(40_000, size, 1, 0)
    rng = random.Random(4)
    case["findings"] = [
        {"id": f"F{v}", "rejects": f"L{v}", "found": day(rng.choice([2000, 2180]))}
        for v in rng.sample(range(40_000), 10_000)
    ]
    for terms in case["terms"]["milestones"]:
        target = rng.choice([{"villages": 1 + rng.randrange(size)}, {"percent": 1 + rng.randrange(100)}])
        terms.update(target=target, due=day(1000 - rng.randrange(due_dates)), late_amount=rng.randrange(50_000))
    summary = run_within(10, f"districts of {size} milestones, with {due_dates} due dates", case)
    assert len(rows_under("Outstanding repairs", summary)) == 10_000


check_paying_per_village()
for district_size in (4000, 40_000):
    for date_count in (1, 1000):
        check_many_milestones(district_size, date_count)
