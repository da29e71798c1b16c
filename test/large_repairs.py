#!/usr/bin/env python3
"""Checks the clawback and the outstanding repairs on large maps, against a plain search."""
import collections

from kit.cases import AMOUNT, UPKEEP, VILLAGES, paid_in_full
from kit.program import run_for_json
from kit.shapes import chain, grid_from_corner, rings_of_ten, star


def clawback_model(case):
    """Returns a function from the links that are still broken to the milestone clawback.

    Everything is accepted before the due date, and a fault that counts never worked, so a milestone
    is met just if enough villages have a route around those links.
    """
    links_at = collections.defaultdict(list)
    for link in case["map"]["links"]:
        first, second = link["ends"]
        links_at[first].append((link["id"], second))
        links_at[second].append((link["id"], first))
    villages = {
        district["name"]: {village["id"] for village in district["villages"]}
        for district in case["map"]["districts"]
    }

    def clawback(broken):
        connected = set(case["map"]["exchanges"])
        pending = list(connected)
        while pending:
            for link, site in links_at[pending.pop()]:
                if site not in connected and link not in broken:
                    connected.add(site)
                    pending.append(site)
        percent = {name: 100 * len(ids & connected) // len(ids) for name, ids in villages.items()}
        return AMOUNT * sum(
            percent[terms["district"]] < terms["target"]["percent"] for terms in case["terms"]["milestones"]
        )

    return clawback


def check_repairs(case, report):
    """Checks the first, middle and last repairs of each pair of amounts that the report gives."""
    clawback = clawback_model(case)
    broken = {finding["rejects"] for finding in case["findings"] if "repaired" not in finding}
    owed_now = clawback(broken)
    assert report["totals"]["milestone_clawback"] == owed_now
    assert {repair["repair"] for repair in report["repairs"]} == broken

    by_amounts = collections.defaultdict(list)
    for repair in report["repairs"]:
        by_amounts[repair["restores_alone"], repair["restores_if_last"]].append(repair["repair"])
    for (alone, if_last), links in by_amounts.items():
        for link in {links[0], links[len(links) // 2], links[-1]}:
            assert alone == owed_now - clawback(broken - {link}), link
            assert if_last == clawback({link}), link
    return set(by_amounts)


def check(shape, finding_count):
    case = paid_in_full(shape, finding_count)
    report, seconds = run_for_json(case)
    print(f"{shape.__name__}, {finding_count} findings: {seconds:.1f} s", flush=True)

    totals = report["totals"]
    assert len(report["villages"]) == VILLAGES
    assert len(report["repairs"]) == finding_count // 2
    assert totals["paid"] == AMOUNT * len(case["terms"]["milestones"]) + UPKEEP * VILLAGES
    assert totals["owed_without_findings"] == 0
    assert totals["owed"] <= totals["paid"]
    assert totals["restorable"] == totals["milestone_clawback"]  # Every repair would be in time.
    if shape is star:
        assert totals["upkeep_lost"] >= UPKEEP * (finding_count // 2)
        assert all(len(finding["cut_off"]) <= 1 for finding in report["findings"])
    return check_repairs(case, report)


amounts = check(rings_of_ten, VILLAGES // 10)
amounts |= check(star, VILLAGES // 10)
amounts |= check(grid_from_corner, VILLAGES // 100)
amounts |= check(chain, 20)  # Each of these findings lists most of the map's villages.

# The checked repairs include ones that stand in for each other, and ones that need each other.
assert any(alone > if_last for alone, if_last in amounts)
assert any(alone < if_last for alone, if_last in amounts)
