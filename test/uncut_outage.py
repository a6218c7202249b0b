#!/usr/bin/env python3
"""Checks that on-or-off turbines cost little time or memory in an outage that doesn't cut them."""
import random
import resource

from outages import make_farm, plan_as_json, plan_as_tables

MAX_SECONDS = 30  # The slowest run takes about a second.

rng = random.Random(1)


def wind(farm, chance_of_calm):
    return {
        turbine["name"]: 0 if rng.random() < chance_of_calm else turbine["available_kw"]
        for turbine in farm["turbines"]
    }


def check_a_start_after_a_calm(limit_kw=10**9, is_marked=False, newer_farms=()):
    """Skua has 2**28 totals. Returns the newer farms' allowances in each period."""
    skua = make_farm("Skua", 2021, {"North": 1}, [(2**n, 2**n) for n in range(1, 29)])
    skua["turbines"][0]["keep_running"] = is_marked
    periods = [{"minutes": 60, "available_kw": {"Skua": wind(skua, chance)}} for chance in (1, 0)]
    printed = plan_as_json({"North": limit_kw}, [skua, *newer_farms], periods, MAX_SECONDS)
    account = printed["farms"][0]
    assert (account["delivered_kwh"], account["lost_kwh"]) == (536_870_910, 0)

    # This is the peak of all the runs so far, so the larger ones have to come later.
    peak_kb = resource.getrusage(resource.RUSAGE_CHILDREN).ru_maxrss
    assert peak_kb < 100_000, f"it took {peak_kb} KB"
    plans = [period["plan"] for period in printed["periods"]]
    return [[farm["allowance_kw"] for farm in plan["farms"][1:]] for plan in plans]


def check_a_week_of_lulls():
    sizes = [[rng.randint(10_000, 15_000) for _ in range(150)] for _ in range(50)]
    farms = [make_farm(f"F{n}", 2021, {"North": 1}, zip(own, own)) for n, own in enumerate(sizes)]
    winds = [{farm["name"]: wind(farm, 0.05) for farm in farms} for _ in range(336)]
    periods = [{"minutes": 30, "available_kw": now} for now in winds]
    _, energy, losses, stops, cables = plan_as_tables({"North": 10**9}, farms, periods, MAX_SECONDS)
    for farm, row in zip(farms, energy, strict=True):
        half_kwh = sum(sum(now[farm["name"]].values()) for now in winds)
        assert row == [farm["name"], f"{(half_kwh + 1) // 2:,}", "0"]
    assert [row[2:] for row in stops] == [["0", "0"]] * (50 * 150)
    assert losses == [] and cables == [["North", "0", "0"]]


check_a_start_after_a_calm()
check_a_start_after_a_calm(is_marked=True)
tern = make_farm("Tern", 2024, {"North": 1}, [(400, 1000)])
assert check_a_start_after_a_calm(536_871_410, newer_farms=[tern]) == [[1000], [500]]
check_a_week_of_lulls()
