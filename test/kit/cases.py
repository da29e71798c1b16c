"""Large cases, for the scripts in test/ to change and run."""
import datetime
import functools
import random
import sys

# These are for `paid_in_full`. A script's first argument is its number of villages. India has about 640,000.
VILLAGES = int(sys.argv[1]) if len(sys.argv) > 1 else 40_000
DISTRICT_SIZE = 800
LAST_DAY = 1460
AMOUNT, UPKEEP = 1_000_000, 900


@functools.cache
def day(number, year=2022):
    return str(datetime.date(year, 1, 1) + datetime.timedelta(number))


def paid_in_full(shape, finding_count):
    """Every milestone is paid, and so is a year of each village's upkeep. The links are in village order."""
    rng = random.Random(1)
    links = [
        {"id": f"L{n}", "ends": ends, "accepted": day(rng.randrange(900))}
        for n, ends in enumerate(sorted(shape(VILLAGES), key=lambda ends: int(ends[1][1:])))
    ]
    districts = [
        {"name": f"D{first}", "villages": [
            {"id": f"V{village}", "accepted": day(rng.randrange(900))}
            for village in range(first, min(first + DISTRICT_SIZE, VILLAGES))
        ]}
        for first in range(0, VILLAGES, DISTRICT_SIZE)
    ]
    milestones = [
        {"id": f"{district['name']}-{percent}", "district": district["name"],
         "target": {"percent": percent}, "due": day(1000), "amount": AMOUNT}
        for district in districts
        for percent in (50, 95, 100)
    ]
    payments = {
        "milestones": [
            {"id": f"P{terms['id']}", "milestone": terms["id"], "paid_on": day(1010), "amount": AMOUNT}
            for terms in milestones
        ],
        "upkeep": [
            {"id": f"U{village}", "village": f"V{village}", "paid_on": day(1400),
             "from": day(1000), "through": day(1364), "amount": UPKEEP}
            for village in range(VILLAGES)
        ],
    }

    # Half never worked, and await repair. The rest are outages that were repaired in time, and not
    # before the link was accepted.
    rejected = rng.sample(links, finding_count)
    findings = [
        {"id": f"F{n}", "rejects": link["id"], "found": day(1420)} for n, link in enumerate(rejected)
    ]
    for finding, link in zip(findings[::2], rejected[::2]):
        start = rng.randrange(1300)
        repaired = max(day(start + rng.randrange(100)), link["accepted"])
        finding.update(failed_from=day(start), repaired=repaired)

    exchanges = [f"X{n}" for n in range(VILLAGES // 100 + 1)]
    return {
        "as_of": day(LAST_DAY),
        "map": {"exchanges": exchanges, "districts": districts, "links": links},
        "terms": {"repair_days": 60, "milestones": milestones},
        "payments": payments,
        "findings": findings,
    }


def tree(count, size, step, outages):
    """A trunk to each district of `size` villages, and a spur to each village, a tenth of them rejected.

    There's a milestone for every `step` villages, and each trunk has had `outages` of one day.
    """
    rng = random.Random(1)

    def part(name):
        return {"id": name, "accepted": day(rng.randrange(900))}

    starts = range(0, count, size)
    districts = [
        {"name": f"D{d}", "builder": f"B{d}", "villages": [part(f"V{v}") for v in range(d, d + size)]}
        for d in starts
    ]
    trunks = [{**part(f"T{d}"), "ends": ["X", f"J{d}"]} for d in starts]
    spurs = [{**part(f"L{v}"), "ends": [f"J{v - v % size}", f"V{v}"]} for v in range(count)]
    milestones = [
        {"id": f"M{d + n}", "district": f"D{d}", "target": {"villages": n}, "due": day(1000), "amount": 50_000}
        for d in starts for n in range(step, size + 1, step)
    ]
    paid = [
        {"id": "P" + terms["id"], "milestone": terms["id"], "paid_on": day(1010), "amount": 50_000}
        for terms in milestones
    ]
    findings = [
        {"id": "F" + link["id"], "rejects": link["id"], "found": day(2180)}
        for link in rng.sample(spurs, count // 10)
    ]
    findings += [outage(link["id"], n) for link in trunks for n in rng.sample(range(900, 2180), outages)]
    return {
        "as_of": day(2190),
        "map": {"exchanges": ["X"], "junctions": [f"J{d}" for d in starts],
                "districts": districts, "links": trunks + spurs},
        "terms": {"repair_days": 60, "milestones": milestones},
        "payments": {"milestones": paid},
        "findings": findings,
    }


def outage(link, number):
    return {"id": f"F{link}-{number}", "rejects": link,
            "failed_from": day(number), "found": day(number), "repaired": day(number + 1)}


def staggered(count, due_dates):
    """One district, with a link and a milestone for each village. A quarter of the links are rejected."""
    def part(name, n):
        return {"id": f"{name}{n}", "accepted": day(n % 900)}

    villages = [part("V", n) for n in range(count)]
    links = [{**part("L", n), "ends": ["X", f"V{n}"]} for n in range(count)]
    milestones = [
        {"id": f"M{n}", "district": "D", "target": {"villages": n + 1},
         "due": day(7919 * n % due_dates), "amount": 50_000}
        for n in range(count)
    ]
    paid = [{"id": f"P{n}", "milestone": f"M{n}", "paid_on": "2027-01-01", "amount": 50_000} for n in range(count)]
    return {
        "as_of": "2027-12-31",
        "map": {"exchanges": ["X"], "districts": [{"name": "D", "villages": villages}], "links": links},
        "terms": {"repair_days": 60, "milestones": milestones},
        "payments": {"milestones": paid},
        "findings": [{"id": f"F{n}", "rejects": f"L{n}", "found": "2027-12-01"} for n in range(0, count, 4)],
    }


def big_and_small(shape, count, rejected, building_days):
    """Big's villages are linked in that shape. Small has one village, on an exchange of its own."""
    rng = random.Random(1)

    def part(name):
        return {"id": name, "accepted": day(rng.randrange(300) % building_days, 2026)}

    ends = shape(count) + [("Y", "Solo")]
    links = [{**part(f"L{n}"), "ends": list(each)} for n, each in enumerate(ends)]
    districts = [
        {"name": "Grid", "builder": "Big", "villages": [part(f"V{v}") for v in range(count)]},
        {"name": "Far", "builder": "Small", "villages": [part("Solo")]},
    ]
    return {
        "as_of": "2026-12-31",
        "map": {"exchanges": ["X0", "Y"], "districts": districts, "links": links},
        "terms": {"repair_days": 60, "milestones": []},
        "payments": {},
        "findings": [
            {"id": f"F{n}", "rejects": link["id"], "found": "2026-12-01"}
            for n, link in enumerate(rng.sample(links[:-2], rejected))
        ],
    }


def cut_from_exchange(case):
    finding = {"id": "FX", "rejects": case["map"]["links"][-2]["id"], "found": "2026-12-01"}
    return {**case, "findings": case["findings"] + [finding]}
