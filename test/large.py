#!/usr/bin/env python3
"""Runs the built program on large maps of several shapes, and checks their amounts, repairs and times.

The first argument is the number of villages. India has about 640,000.
"""
import collections
import datetime
import json
import os
import random
import resource
import subprocess
import sys

VILLAGES = int(sys.argv[1]) if len(sys.argv) > 1 else 40_000
DISTRICT_SIZE = 800
DAYS = [str(datetime.date(2023, 1, 1) + datetime.timedelta(n)) for n in range(1461)]
BUILDING_DAYS = DAYS[:900]
AMOUNT, UPKEEP = 1_000_000, 900


def rings(village):
    """Rings of ten villages, each of which starts and ends at an exchange."""
    exchange = f"X{village // 100}"
    return [f"V{village - 1}" if village % 10 else exchange] + [exchange] * (village % 10 == 9)


def chain(village):
    return [f"V{village - 1}" if village else "X0"]


def star(_village):
    return ["X0"]


def mesh(village):
    """One grid, 200 villages wide, with a single exchange at its corner."""
    left = [f"V{village - 1}"] if village % 200 else []
    above = [f"V{village - 200}"] if village >= 200 else []
    return left + above or ["X0"]


def tangle(village):
    """Each village is linked to two earlier ones, at random."""
    rng = random.Random(village)
    return [f"V{rng.randrange(village)}" for _ in range(2)] if village else ["X0"]


def wheel(village):
    """A line of villages, each of which is also linked to the first."""
    return ["V0", f"V{village - 1}"] if village else ["X0"]


def make_case(shape, finding_count):
    rng = random.Random(1)
    links = [
        {"id": f"L{village}-{n}", "ends": [end, f"V{village}"], "accepted": rng.choice(BUILDING_DAYS)}
        for village in range(VILLAGES)
        for n, end in enumerate(shape(village))
    ]
    districts = [
        {"name": f"D{first}", "villages": [
            {"id": f"V{village}", "accepted": rng.choice(BUILDING_DAYS)}
            for village in range(first, min(first + DISTRICT_SIZE, VILLAGES))
        ]}
        for first in range(0, VILLAGES, DISTRICT_SIZE)
    ]
    milestones = [
        {"id": f"{district['name']}-{percent}", "district": district["name"],
         "target": {"percent": percent}, "due": DAYS[1000], "amount": AMOUNT}
        for district in districts
        for percent in (50, 95, 100)
    ]
    payments = {
        "milestones": [
            {"id": f"P{terms['id']}", "milestone": terms["id"], "paid_on": DAYS[1010], "amount": AMOUNT}
            for terms in milestones
        ],
        "upkeep": [
            {"id": f"U{village}", "village": f"V{village}", "paid_on": DAYS[1400],
             "from": DAYS[1000], "through": DAYS[1364], "amount": UPKEEP}
            for village in range(VILLAGES)
        ],
    }

    # Half never worked, and await repair. The rest are outages that were repaired in time, and not
    # before the link was accepted.
    rejected = rng.sample(links, finding_count)
    findings = [
        {"id": f"F{n}", "rejects": link["id"], "found": DAYS[1420]} for n, link in enumerate(rejected)
    ]
    for finding, link in zip(findings[::2], rejected[::2]):
        start = rng.randrange(1300)
        repaired = max(DAYS[start + rng.randrange(100)], link["accepted"])
        finding.update(failed_from=DAYS[start], repaired=repaired)

    exchanges = [f"X{n}" for n in range(VILLAGES // 100 + 1)]
    return {
        "as_of": DAYS[-1],
        "map": {"exchanges": exchanges, "districts": districts, "links": links},
        "terms": {"repair_days": 60, "milestones": milestones},
        "payments": payments,
        "findings": findings,
    }


def clawback_model(case):
    """Returns a function from the links that are still broken to the milestone clawback.

    Everything is accepted before the due date, and a fault that counts never worked, so a milestone
    is met just if enough villages have a route around those links.
    """
    links_at = collections.defaultdict(list)
    for link in case["map"]["links"]:
        first, second = link["ends"]
        links_at[first].append((link["id"], second))
        links_at[second].append((link["id"], first))
    villages = {
        district["name"]: {village["id"] for village in district["villages"]}
        for district in case["map"]["districts"]
    }

    def clawback(broken):
        connected = set(case["map"]["exchanges"])
        pending = list(connected)
        while pending:
            for link, site in links_at[pending.pop()]:
                if site not in connected and link not in broken:
                    connected.add(site)
                    pending.append(site)
        percent = {name: 100 * len(ids & connected) // len(ids) for name, ids in villages.items()}
        return AMOUNT * sum(
            percent[terms["district"]] < terms["target"]["percent"] for terms in case["terms"]["milestones"]
        )

    return clawback


def check_repairs(case, report):
    """Checks the first, middle and last repairs of each pair of amounts that the report gives."""
    clawback = clawback_model(case)
    broken = {finding["rejects"] for finding in case["findings"] if "repaired" not in finding}
    owed_now = clawback(broken)
    assert report["totals"]["milestone_clawback"] == owed_now
    assert {repair["repair"] for repair in report["repairs"]} == broken

    by_amounts = collections.defaultdict(list)
    for repair in report["repairs"]:
        by_amounts[repair["restores_alone"], repair["restores_if_last"]].append(repair["repair"])
    for (alone, if_last), links in by_amounts.items():
        for link in {links[0], links[len(links) // 2], links[-1]}:
            assert alone == owed_now - clawback(broken - {link}), link
            assert if_last == clawback({link}), link
    return set(by_amounts)


def timed(case, *options):
    """Returns the report, and the processor time that it took, which other load barely changes."""
    source = json.dumps(case).encode()
    before = resource.getrusage(resource.RUSAGE_CHILDREN).ru_utime
    run = subprocess.run(
        [os.environ["PROGRAM"], "--json", *options],
        input=source, stdout=subprocess.PIPE, check=True, timeout=300,
    )
    return json.loads(run.stdout), resource.getrusage(resource.RUSAGE_CHILDREN).ru_utime - before


def check(shape, finding_count):
    case = make_case(shape, finding_count)
    report, seconds = timed(case)
    print(f"{shape.__name__}, {finding_count} findings: {seconds:.1f} s", flush=True)

    totals = report["totals"]
    assert len(report["villages"]) == VILLAGES
    assert len(report["repairs"]) == finding_count // 2
    assert totals["paid"] == AMOUNT * len(case["terms"]["milestones"]) + UPKEEP * VILLAGES
    assert totals["owed_without_findings"] == 0
    assert totals["owed"] <= totals["paid"]
    assert totals["restorable"] == totals["milestone_clawback"]  # Every repair would be in time.
    if shape is star:
        assert totals["upkeep_lost"] >= UPKEEP * (finding_count // 2)
        assert all(len(finding["cut_off"]) <= 1 for finding in report["findings"])
    return check_repairs(case, report)


def scattered(position, rng):
    """The nearest links are there from the start, and the rest come in any order."""
    return 0 if position < 0.02 else rng.randrange(900)


def outwards(position, rng):
    """The work moves away from the exchange, with each link up to 300 days behind it."""
    return int(600 * position) + rng.randrange(300)


def check_one_cut(name, case, schedule):
    """Rejects the map's only link to an exchange. Tracing that is about one more pass over the map."""
    rng = random.Random(1)
    for district in case["map"]["districts"]:
        for village in district["villages"]:
            village["accepted"] = DAYS[0]
    links = case["map"]["links"]
    for n, link in enumerate(links):
        link["accepted"] = DAYS[schedule(n / len(links), rng)]

    _, uncut = timed(case)
    report, cut = timed({**case, "findings": [{"id": "F", "rejects": "L0-0", "found": DAYS[1420]}]})
    print(f"{name}, {schedule.__name__}, one cut: {cut:.1f} s, against {uncut:.1f} s", flush=True)
    assert len(report["findings"][0]["cut_off"]) == VILLAGES
    assert cut < 5 * uncut + 1


def check_accounts(builder_count):
    """Gives each village a district of its own, a recovery and a refund, in no order of date."""
    case = make_case(rings, VILLAGES // 10)
    villages = [village for district in case["map"]["districts"] for village in district["villages"]]
    case["map"]["districts"] = [{"name": f"D{n}", "villages": [each]} for n, each in enumerate(villages)]
    case["terms"]["milestones"] = case["payments"]["milestones"] = []
    without, plain = timed(case)

    rng = random.Random(1)
    payments = case["payments"]
    payments["recoveries"], payments["refunds"] = [], []
    for n, district in enumerate(case["map"]["districts"]):
        district["builder"] = f"B{n % builder_count}"
        entry = {"builder": district["builder"], "paid_on": rng.choice(DAYS)}
        payments["recoveries"].append({**entry, "id": f"R{n}", "amount": 300})
        payments["refunds"].append({**entry, "id": f"B{n}", "amount": 200})
    report, seconds = timed(case)
    statement, statement_seconds = timed(case, "--builder", "B0")
    print(f"{builder_count} builders: {seconds:.1f} s, against {plain:.1f} s with none", flush=True)

    repeats = []
    for entries in payments["recoveries"], payments["refunds"]:
        first = {}
        for entry in entries:
            same_as = first.setdefault((entry["builder"], entry["paid_on"]), entry["id"])
            if same_as != entry["id"]:
                repeats.append({"payment": entry["id"], "same_as": same_as})

    accounts = report.pop("accounts")["builders"]
    assert report.pop("possible_repeats", []) == repeats
    assert report == without
    assert [account["name"] for account in accounts] == [f"B{n}" for n in range(builder_count)]
    lost = {loss["village"]: round(100 * loss["lost"]) for loss in report["upkeep"]}
    for first, account in enumerate(accounts):
        paise = sum(lost.get(f"V{n}", 0) - 100_00 for n in range(first, VILLAGES, builder_count))
        assert round(100 * account["to_recover"]) == max(paise, 0)
        assert round(100 * account["to_refund"]) == max(-paise, 0)
    assert statement["account"] == accounts[0]
    assert max(seconds, statement_seconds) < 5 * plain + 1


def check_duplicates():
    """Pays one village for many separate days in no order, and then again and again for them all."""
    case = make_case(star, 0)
    _, plain = timed(case)

    count = VILLAGES
    days = [str(datetime.date(2023, 1, 1) + datetime.timedelta(n)) for n in range(2 * count)]
    entry = {"village": "V0", "paid_on": DAYS[0], "amount": 1}
    single = [{**entry, "id": f"S{n}", "from": day, "through": day} for n, day in enumerate(days[1::2])]
    random.Random(1).shuffle(single)
    entry.update({"paid_on": DAYS[1], "from": days[0], "through": days[-1], "amount": len(days)})
    case["payments"]["upkeep"] = [{**entry, "id": f"W{n}"} for n in range(count)] + single
    report, seconds = timed(case)
    print(f"{2 * count} payments for one village: {seconds:.1f} s, against {plain:.1f} s", flush=True)

    assert [
        (each["payment"], each["days_duplicated"], each["first_paid_by"]) for each in report["duplicates"]
    ] == [("W0", count, "S0")] + [(f"W{n}", len(days), "W0") for n in range(1, count)]
    assert report["totals"]["upkeep_duplicated"] == count + (count - 1) * len(days)
    assert seconds < 5 * plain + 1


check_duplicates()
check_accounts(1)
check_accounts(VILLAGES)

amounts = check(rings, VILLAGES // 10)
amounts |= check(star, VILLAGES // 10)
amounts |= check(mesh, VILLAGES // 100)
amounts |= check(chain, 20)  # Each of these findings lists most of the map's villages.

# The checked repairs include ones that stand in for each other, and ones that need each other.
assert any(alone > if_last for alone, if_last in amounts)
assert any(alone < if_last for alone, if_last in amounts)

for map_shape in (chain, wheel, tangle, mesh):
    uncut_case = make_case(map_shape, 0)
    for link_schedule in (outwards, scattered):
        check_one_cut(map_shape.__name__, uncut_case, link_schedule)
