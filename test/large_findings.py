#!/usr/bin/env python3
"""Checks the villages that findings cut off on large maps, and the time that it takes to trace them."""
import random

from kit.cases import VILLAGES, big_and_small, cut_from_exchange, day, paid_in_full, tree
from kit.program import check_in_proportion, rows_under, run_for_json, run_within
from kit.shapes import chain, grid_from_corner, grid_from_middle, hub, ring, tangle, wheel


def scattered(position, rng):
    """The nearest links are there from the start, and the rest come in any order."""
    return 0 if position < 0.02 else rng.randrange(900)


def outwards(position, rng):
    """The work moves away from the exchange, with each link up to 300 days behind it."""
    return int(600 * position) + rng.randrange(300)


def check_one_cut(name, case, schedule):
    """Rejects the map's only link to an exchange. Tracing that is about one more pass over the map."""
    rng = random.Random(1)
    for district in case["map"]["districts"]:
        for village in district["villages"]:
            village["accepted"] = day(0)
    links = case["map"]["links"]
    for n, link in enumerate(links):
        link["accepted"] = day(schedule(n / len(links), rng))

    _, uncut = run_for_json(case)
    finding = {"id": "F", "rejects": links[0]["id"], "found": day(1420)}
    report, cut = run_for_json({**case, "findings": [finding]})
    check_in_proportion(f"{name}, {schedule.__name__}, one cut", cut, uncut)
    assert len(report["findings"][0]["cut_off"]) == VILLAGES


def check_short_outages():
    page = run_within(10, "short outages, a statement", tree(40_000, 1000, 250, 400), "--builder", "B0")
    assert len(rows_under("Findings", page)) == 506
    assert page.endswith("\nB0 must pay 50,000.00 rupees.\n")


def check_grid_statements():
    for name, case in [
        ("a grid", big_and_small(grid_from_middle, 40_000, 8000, 300)),
        ("a grid with no route", cut_from_exchange(big_and_small(grid_from_middle, 40_000, 500, 1))),
    ]:
        page = run_within(10, f"{name}, a statement", case, "--builder", "Small")
        assert "Findings" not in page and "The account is settled." in page


def check_grid_summary():
    summary = run_within(30, "a grid, the summary", big_and_small(grid_from_middle, 40_000, 8000, 300))
    first = rows_under("Findings", summary)[0]
    assert first.startswith("F0 ") and first.count("V") == 20
    assert " repair V3, " in first and first.endswith(", V34 and 29,219 more")


def check_bystander(shape):
    """Big's findings cut off very many villages, but not Small's, which lies on the way to them all."""
    case = cut_from_exchange(big_and_small(shape, 20_000, 10_000, 300))
    case["map"]["links"][-2]["ends"][0] = "Solo"
    page = run_within(5, f"a {shape.__name__}, a bystander's statement", case, "--builder", "Small")
    assert "Findings" not in page


def check_shared_loss(shape):
    """Each of 10,000 faults, with days of its own, cuts off all of Big's villages and Small's too."""
    case = big_and_small(shape, 20_000, 10_000, 300)
    case["map"]["links"][-1]["ends"][0] = "V5000"
    rng = random.Random(3)
    for finding in case["findings"]:
        finding.update(failed_from=day(rng.randrange(300), 2026), repaired=day(rng.randrange(301, 360), 2026))
    case = cut_from_exchange(case)

    # Only the village that the exchange feeds is upstream of a ring. A tangle has a few dead ends too.
    rows = rows_under("Findings", run_within(5, f"a {shape.__name__}, a shared loss, the summary", case))
    assert sum(row.endswith(" and 19,980 more") for row in rows) >= (9900 if shape is tangle else 10_000)
    assert rows[-1].endswith(" and 19,981 more")

    page = run_within(5, f"a {shape.__name__}, a shared loss, a statement", case, "--builder", "Small")
    listed = rows_under("Findings", page)
    assert [row.split()[0] for row in listed] == [row.split()[0] for row in rows if " and 19,98" in row]
    assert all(row.endswith(" 2027-01-30 Solo") for row in listed)


def check_hub():
    """A village that feeds all the others is rejected, and half of them get routes of their own, one by one."""
    case = big_and_small(hub, 60_000, 0, 1)
    case["as_of"] = day(3000, 2026)
    case["findings"] = [{"id": "F", "rejects": "V0", "found": case["as_of"]}]
    case["map"]["links"] += [
        {"id": f"K{n}", "ends": ["X0", f"V{n + 1}"], "accepted": day(n % 3000, 2026)} for n in range(30_000)
    ]

    # Ten villages had their own routes from the start.
    assert rows_under("Findings", run_within(3, "a hub, the summary", case))[0].endswith(" and 59,970 more")


for map_shape in (chain, wheel, tangle, grid_from_corner):
    uncut_case = paid_in_full(map_shape, 0)
    for link_schedule in (outwards, scattered):
        check_one_cut(map_shape.__name__, uncut_case, link_schedule)
check_short_outages()
check_grid_statements()
check_grid_summary()
check_hub()
for map_shape in (chain, ring, grid_from_middle, tangle):
    check_bystander(map_shape)
for map_shape in (ring, grid_from_middle, tangle):
    check_shared_loss(map_shape)
