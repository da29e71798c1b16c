#!/usr/bin/env python3
"""Runs the built program on cases with much to trace or to retest, and limits its processor time."""
import datetime
import json
import os
import random
import resource
import subprocess


def day(number, year=2022):
    return str(datetime.date(year, 1, 1) + datetime.timedelta(number))


def tree(count, size, step, outages):
    """A trunk to each district of `size` villages, and a spur to each village, a tenth of them rejected.

    There's a milestone for every `step` villages, and each trunk has had `outages` of one day.
    """
    rng = random.Random(1)

    def part(name):
        return {"id": name, "accepted": day(rng.randrange(900))}

    starts = range(0, count, size)
    districts = [
        {"name": f"D{d}", "builder": f"B{d}", "villages": [part(f"V{v}") for v in range(d, d + size)]}
        for d in starts
    ]
    trunks = [{**part(f"T{d}"), "ends": ["X", f"J{d}"]} for d in starts]
    spurs = [{**part(f"L{v}"), "ends": [f"J{v - v % size}", f"V{v}"]} for v in range(count)]
    milestones = [
        {"id": f"M{d + n}", "district": f"D{d}", "target": {"villages": n}, "due": day(1000), "amount": 50_000}
        for d in starts for n in range(step, size + 1, step)
    ]
    paid = [
        {"id": "P" + terms["id"], "milestone": terms["id"], "paid_on": day(1010), "amount": 50_000}
        for terms in milestones
    ]
    findings = [
        {"id": "F" + link["id"], "rejects": link["id"], "found": day(2180)}
        for link in rng.sample(spurs, count // 10)
    ]
    findings += [outage(link["id"], n) for link in trunks for n in rng.sample(range(900, 2180), outages)]
    return {
        "as_of": day(2190),
        "map": {"exchanges": ["X"], "junctions": [f"J{d}" for d in starts],
                "districts": districts, "links": trunks + spurs},
        "terms": {"repair_days": 60, "milestones": milestones},
        "payments": {"milestones": paid},
        "findings": findings,
    }


def outage(link, number):
    return {"id": f"F{link}-{number}", "rejects": link,
            "failed_from": day(number), "found": day(number), "repaired": day(number + 1)}


def grid(count):
    """200 villages wide, and fed near its middle."""
    across = [(v - 1, v) for v in range(count) if v % 200]
    return across + [(v - 200, v) for v in range(200, count)], count // 2 + 100


def chain(count):
    return [(v - 1, v) for v in range(1, count)], 0


def ring(count):
    return [(v, (v + 1) % count) for v in range(count)], 0


def tangle(count):
    rng = random.Random(2)
    return [(rng.randrange(v), v) for v in range(1, count) for _ in range(2)], 0


def star(count):
    return [(0, v) for v in range(1, count)], 0


def big_and_small(shape, count, rejected, building_days):
    """Big's villages are linked in that shape. Small has one village, on an exchange of its own."""
    rng = random.Random(1)

    def part(name):
        return {"id": name, "accepted": day(rng.randrange(300) % building_days, 2026)}

    pairs, fed = shape(count)
    ends = [[f"V{a}", f"V{b}"] for a, b in pairs] + [["X", f"V{fed}"], ["Y", "Solo"]]
    links = [{**part(f"L{n}"), "ends": each} for n, each in enumerate(ends)]
    districts = [
        {"name": "Grid", "builder": "Big", "villages": [part(f"V{v}") for v in range(count)]},
        {"name": "Far", "builder": "Small", "villages": [part("Solo")]},
    ]
    return {
        "as_of": "2026-12-31",
        "map": {"exchanges": ["X", "Y"], "districts": districts, "links": links},
        "terms": {"repair_days": 60, "milestones": []},
        "payments": {},
        "findings": [
            {"id": f"F{n}", "rejects": link["id"], "found": "2026-12-01"}
            for n, link in enumerate(rng.sample(links[:-2], rejected))
        ],
    }


def cut_from_exchange(case):
    finding = {"id": "FX", "rejects": case["map"]["links"][-2]["id"], "found": "2026-12-01"}
    return {**case, "findings": case["findings"] + [finding]}


def run(name, limit, case, *options):
    """Returns what the program printed."""
    before = resource.getrusage(resource.RUSAGE_CHILDREN).ru_utime
    printed = subprocess.run(
        [os.environ["PROGRAM"], *options],
        input=json.dumps(case), stdout=subprocess.PIPE, text=True, check=True, timeout=6 * limit,
    ).stdout
    seconds = resource.getrusage(resource.RUSAGE_CHILDREN).ru_utime - before
    print(f"{name}: {seconds:.1f} s", flush=True)
    assert seconds < limit
    return printed


def rows_under(title, page):
    """The rows of a table, with one space between words."""
    sections = [each for each in page.split("\n\n") if each.startswith(title)]
    return [" ".join(row.split()) for each in sections for row in each.splitlines()[2:]]


def check_short_outages():
    page = run("short outages, a statement", 10, tree(40_000, 1000, 250, 400), "--builder", "B0")
    assert len(rows_under("Findings", page)) == 506
    assert page.endswith("\nB0 must pay 50,000.00 rupees.\n")


def check_grid_statements():
    for name, case in [
        ("a grid", big_and_small(grid, 40_000, 8000, 300)),
        ("a grid with no route", cut_from_exchange(big_and_small(grid, 40_000, 500, 1))),
    ]:
        page = run(f"{name}, a statement", 10, case, "--builder", "Small")
        assert "Findings" not in page and "The account is settled." in page


def check_grid_summary():
    first = rows_under("Findings", run("a grid, the summary", 30, big_and_small(grid, 40_000, 8000, 300)))[0]
    assert first.startswith("F0 ") and first.count("V") == 20
    assert " repair V3, " in first and first.endswith(", V34 and 29,219 more")


def check_bystander(shape):
    """Big's findings cut off very many villages, but not Small's, which lies on the way to them all."""
    case = cut_from_exchange(big_and_small(shape, 20_000, 10_000, 300))
    case["map"]["links"][-2]["ends"][0] = "Solo"
    assert "Findings" not in run(f"a {shape.__name__}, a bystander's statement", 5, case, "--builder", "Small")


def check_shared_loss(shape):
    """Each of 10,000 faults, with days of its own, cuts off all of Big's villages and Small's too."""
    case = big_and_small(shape, 20_000, 10_000, 300)
    case["map"]["links"][-1]["ends"][0] = "V5000"
    rng = random.Random(3)
    for finding in case["findings"]:
        finding.update(failed_from=day(rng.randrange(300), 2026), repaired=day(rng.randrange(301, 360), 2026))
    case = cut_from_exchange(case)

    # Only the village that the exchange feeds is upstream of a ring. A tangle has a few dead ends too.
    rows = rows_under("Findings", run(f"a {shape.__name__}, a shared loss, the summary", 5, case))
    assert sum(row.endswith(" and 19,980 more") for row in rows) >= (9900 if shape is tangle else 10_000)
    assert rows[-1].endswith(" and 19,981 more")

    page = run(f"a {shape.__name__}, a shared loss, a statement", 5, case, "--builder", "Small")
    listed = rows_under("Findings", page)
    assert [row.split()[0] for row in listed] == [row.split()[0] for row in rows if " and 19,98" in row]
    assert all(row.endswith(" 2027-01-30 Solo") for row in listed)


def check_hub():
    """A village that feeds all the others is rejected, and half of them get routes of their own, one by one."""
    case = big_and_small(star, 60_000, 0, 1)
    case["as_of"] = day(3000, 2026)
    case["findings"] = [{"id": "F", "rejects": "V0", "found": case["as_of"]}]
    case["map"]["links"] += [
        {"id": f"K{n}", "ends": ["X", f"V{n + 1}"], "accepted": day(n % 3000, 2026)} for n in range(30_000)
    ]

    # Ten villages had their own routes from the start.
    assert rows_under("Findings", run("a hub, the summary", 3, case))[0].endswith(" and 59,970 more")


def total(name, page):
    return next(line for line in page.splitlines() if line.strip().startswith(name)).split()[-1]


def check_paying_per_village():
    summary = run("one district, paid per village", 10, tree(40_000, 40_000, 1, 0))
    assert total("Milestone clawback", summary) == total("restored by", summary) == "20,00,00,000.00"
    assert "L13379 FL13379 2028-02-19 50,000.00 50,000.00" in rows_under("Outstanding repairs", summary)

    summary = run("640 districts, paid per village", 30, tree(640_000, 1000, 1, 0))
    assert total("Milestone clawback", summary) == "3,20,00,00,000.00"


def check_many_milestones(size, due_dates):
    """Whatever the milestones' targets, dates, amounts and order, an audit adds little to their time."""
    case = tree(40_000, size, 1, 0)
    rng = random.Random(4)
    case["findings"] = [
        {"id": f"F{v}", "rejects": f"L{v}", "found": day(rng.choice([2000, 2180]))}
        for v in rng.sample(range(40_000), 10_000)
    ]
    for terms in case["terms"]["milestones"]:
        target = rng.choice([{"villages": 1 + rng.randrange(size)}, {"percent": 1 + rng.randrange(100)}])
        terms.update(target=target, due=day(1000 - rng.randrange(due_dates)), late_amount=rng.randrange(50_000))
    summary = run(f"districts of {size} milestones, with {due_dates} due dates", 10, case)
    assert len(rows_under("Outstanding repairs", summary)) == 10_000


check_short_outages()
check_grid_statements()
check_grid_summary()
check_hub()
check_paying_per_village()
for district_size in (4000, 40_000):
    for date_count in (1, 1000):
        check_many_milestones(district_size, date_count)
for map_shape in (chain, ring, grid, tangle):
    check_bystander(map_shape)
for map_shape in (ring, grid, tangle):
    check_shared_loss(map_shape)
