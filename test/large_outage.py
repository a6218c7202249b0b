#!/usr/bin/env python3
"""Runs the built program on large outages, and checks their turbines' starts, stops and accounts."""
import random
from collections import Counter

from outages import make_farm, plan_as_json, plan_as_tables

rng = random.Random(1)


def check_the_most_periods():
    """Every other minute of 366 days has a cut, for which three turbines take turns to stop."""
    skua = make_farm("Skua", 2021, {"North": 1}, [(400, 1000)] * 3)
    pair = [{"minutes": 1, "cable_limits_kw": {"North": kw}} for kw in (1000, 3000)]
    periods, energy, _, stops, cables = plan_as_tables({"North": 0}, [skua], pair * 263_520)
    assert len(periods) == 527_040 and periods[-1][0] == "2028-12-31T23:59:00Z"
    assert energy[0] == ["Skua", "17,568,000", "8,784,000"]
    assert [row[2:] for row in stops] == [["87,840", "87,840"]] * 3
    assert cables[0] == ["North", "8,784,000", "263,520"]


def check_a_marked_week():
    """In a week of half hours, the queue reaches every turbine but the marked one."""
    skua = make_farm("Skua", 2021, {"North": 1}, [(400, 1000)] * 150)
    skua["turbines"][-1]["keep_running"] = True
    pair = [{"minutes": 30, "cable_limits_kw": {"North": kw}} for kw in (20_000, 150_000)]
    printed = plan_as_json({"North": 0}, [skua], pair * 168)
    *others, marked = [turbine["stops"] for turbine in printed["farms"][0]["turbines"]]
    assert marked == 0 and set(others) == {112, 113}


def check_farm(farm, changes, plans, account):
    """Returns the number of cut periods that the running turbines could meet."""
    turbines = farm["turbines"]
    delivered, lost, spared, were_running = 0, Counter(), 0, [True] * len(turbines)
    for period, plan in zip(changes, plans, strict=True):
        targets, kept = [turbine["target_kw"] for turbine in plan["turbines"]], []
        for turbine, target, was_running in zip(turbines, targets, were_running, strict=True):
            if turbine["name"] in period["available_kw"][farm["name"]]:
                turbine["available_kw"] = period["available_kw"][farm["name"]][turbine["name"]]
            low, high = turbine["minimum_kw"], turbine["available_kw"]
            assert target == 0 or low <= target <= high
            kept.append((low, high) if was_running and low <= high else (0, 0))

        assert sum(targets) == plan["allowance_kw"]
        were_running = [target > 0 for target in targets]
        if sum(low for low, _ in kept) <= sum(targets) <= sum(high for _, high in kept):
            assert were_running == [high > 0 for _, high in kept]
            spared += "bottleneck" in plan

        delivered += sum(targets) * period["minutes"]
        if "bottleneck" in plan:
            lost[plan["bottleneck"]] += (plan["full_kw"] - sum(targets)) * period["minutes"]

    assert account["delivered_kwh"] == (delivered + 30) // 60
    assert account["lost_kwh_by_cable"] == {cable: (n + 30) // 60 for cable, n in lost.items()}
    return spared


def check_a_busy_grid(farm_count, turbine_count, period_count, make_range):
    cables, farms, periods = ["A", "B", "C"], [], []
    for n in range(farm_count):
        fractions = {cable: rng.uniform(0.1, 1) for cable in rng.sample(cables, 2)}
        ranges = [make_range() for _ in range(turbine_count)]
        farms.append(make_farm(f"F{n}", 2000 + n % 3, fractions, ranges))
    for _ in range(period_count):
        limits = {rng.choice(cables): rng.randrange(farm_count * turbine_count * 6_000)}
        wind = {
            farm["name"]: {f"T{rng.randrange(turbine_count)}": rng.randrange(15_000)}
            for farm in farms
        }
        minutes = rng.randrange(1, 120)
        periods.append({"minutes": minutes, "cable_limits_kw": limits, "available_kw": wind})

    printed = plan_as_json(dict.fromkeys(cables, 10**9), farms, periods)
    spared = 0
    for at, farm in enumerate(farms):
        plans = [period["plan"]["farms"][at] for period in printed["periods"]]
        spared += check_farm(farm, periods, plans, printed["farms"][at])
    assert spared > 0

    by_farms = sum(farm["lost_kwh"] for farm in printed["farms"])
    assert by_farms == sum(cable["lost_kwh"] for cable in printed["cables"]) > 0


check_the_most_periods()
check_a_marked_week()
check_a_busy_grid(20, 100, 500, lambda: (rng.randrange(1_000, 3_000), rng.randrange(15_000)))
check_a_busy_grid(1, 200, 48, lambda: (rng.randrange(10_000, 15_000, 10),) * 2)
