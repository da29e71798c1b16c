#!/usr/bin/env python3
"""Checks the amounts and the time for very many upkeep payments, recoveries, refunds and builders."""
import random

from kit.cases import LAST_DAY, VILLAGES, day, paid_in_full
from kit.program import check_in_proportion, run_for_json
from kit.shapes import rings_of_ten, star


def check_accounts(builder_count):
    """Gives each village a district of its own, a recovery and a refund, in no order of date."""
    case = paid_in_full(rings_of_ten, VILLAGES // 10)
    villages = [village for district in case["map"]["districts"] for village in district["villages"]]
    case["map"]["districts"] = [{"name": f"D{n}", "villages": [each]} for n, each in enumerate(villages)]
    case["terms"]["milestones"] = case["payments"]["milestones"] = []
    without, plain = run_for_json(case)

    rng = random.Random(1)
    payments = case["payments"]
    payments["recoveries"], payments["refunds"] = [], []
    for n, district in enumerate(case["map"]["districts"]):
        district["builder"] = f"B{n % builder_count}"
        entry = {"builder": district["builder"], "paid_on": day(rng.randrange(LAST_DAY + 1))}
        payments["recoveries"].append({**entry, "id": f"R{n}", "amount": 300})
        payments["refunds"].append({**entry, "id": f"B{n}", "amount": 200})
    report, seconds = run_for_json(case)
    statement, statement_seconds = run_for_json(case, "--builder", "B0")
    check_in_proportion(f"{builder_count} builders", max(seconds, statement_seconds), plain)

    repeats = []
    for entries in payments["recoveries"], payments["refunds"]:
        first = {}
        for entry in entries:
            same_as = first.setdefault((entry["builder"], entry["paid_on"]), entry["id"])
            if same_as != entry["id"]:
                repeats.append({"payment": entry["id"], "same_as": same_as})

    accounts = report.pop("accounts")["builders"]
    assert report.pop("possible_repeats", []) == repeats
    assert report == without
    assert [account["name"] for account in accounts] == [f"B{n}" for n in range(builder_count)]
    lost = {loss["village"]: round(100 * loss["lost"]) for loss in report["upkeep"]}
    for first, account in enumerate(accounts):
        paise = sum(lost.get(f"V{n}", 0) - 100_00 for n in range(first, VILLAGES, builder_count))
        assert round(100 * account["to_recover"]) == max(paise, 0)
        assert round(100 * account["to_refund"]) == max(-paise, 0)
    assert statement["account"] == accounts[0]


def check_duplicates():
    """Pays one village for many separate days in no order, and then again and again for them all."""
    case = paid_in_full(star, 0)
    _, plain = run_for_json(case)

    count = VILLAGES
    days = [day(n) for n in range(2 * count)]
    entry = {"village": "V0", "paid_on": day(0), "amount": 1}
    single = [{**entry, "id": f"S{n}", "from": date, "through": date} for n, date in enumerate(days[1::2])]
    random.Random(1).shuffle(single)
    entry.update({"paid_on": day(1), "from": days[0], "through": days[-1], "amount": len(days)})
    case["payments"]["upkeep"] = [{**entry, "id": f"W{n}"} for n in range(count)] + single
    report, seconds = run_for_json(case)
    check_in_proportion(f"{2 * count} payments for one village", seconds, plain)

    assert [
        (each["payment"], each["days_duplicated"], each["first_paid_by"]) for each in report["duplicates"]
    ] == [("W0", count, "S0")] + [(f"W{n}", len(days), "W0") for n in range(1, count)]
    assert report["totals"]["upkeep_duplicated"] == count + (count - 1) * len(days)


check_duplicates()
check_accounts(1)
check_accounts(VILLAGES)
