#!/usr/bin/env python3
"""Runs the built program on large scenarios, and checks each printed plan against the rules."""
import json
import math
import os
import random
import subprocess
from collections import Counter
from fractions import Fraction

rng = random.Random(1)


def ordinary_turbine():
    return {"available_kw": rng.randrange(15_000), "minimum_kw": rng.randrange(1_000, 3_000)}


def sometimes_marked_turbine():
    return {**ordinary_turbine(), "keep_running": rng.random() < 0.1}


def on_or_off_turbine():
    kw = rng.randrange(10_000, 15_000, 10)
    return {"available_kw": kw, "minimum_kw": kw}


def largest_turbine():
    return {"available_kw": 250_000_000, "minimum_kw": rng.randrange(250_000_000)}


def make_scenario(farm_count, turbine_count, cable_count, year_count, make_turbine):
    cables = [f"C{n}" for n in range(cable_count)]
    farms, wanted = [], Counter()
    for n in range(farm_count):
        turbines = [{"name": f"T{t}", **make_turbine()} for t in range(turbine_count)]
        places = 9 if n % 2 else 17
        fractions = {cable: round(rng.random(), places) for cable in rng.sample(cables, 3)}
        for cable, fraction in fractions.items():
            wanted[cable] += fraction * sum(turbine["available_kw"] for turbine in turbines)
        connected = f"{1990 + rng.randrange(year_count)}-01-01"
        farms.append(
            {"name": f"F{n}", "connected": connected, "fractions": fractions, "turbines": turbines}
        )

    limits = {cable: min(int(wanted[cable] * rng.uniform(0.3, 1)), 10**9) for cable in cables}
    return json.dumps({"cable_limits_kw": limits, "farms": farms})


def only_the_newest_is_cut(farm_count):
    """The older farms all fit, which is as well, since each has about a million totals."""
    farms = []
    for n in range(farm_count):
        sizes = [rng.randrange(10_000, 15_000, 2) for _ in range(150)]
        turbines = [
            {"name": f"T{t}", "available_kw": kw, "minimum_kw": kw} for t, kw in enumerate(sizes)
        ]
        connected = "2026-01-01" if n == 0 else f"{1990 + n % 30}-01-01"
        farms.append(
            {"name": f"F{n}", "connected": connected, "fractions": {"A": 1}, "turbines": turbines}
        )

    full_kw = sum(turbine["available_kw"] for farm in farms for turbine in farm["turbines"])
    return json.dumps({"cable_limits_kw": {"A": full_kw - 1}, "farms": farms})


def check_marks(turbines, targets):
    """No unmarked turbine could stop and hand its target to a marked one that's stopped."""
    pairs = list(zip(turbines, targets))
    offered = [kw for turbine, kw in pairs if not turbine.get("keep_running")]
    for turbine, target in pairs:
        if turbine.get("keep_running") and target == 0:
            assert not any(turbine["minimum_kw"] <= kw <= turbine["available_kw"] for kw in offered)


def check(source, seconds=None):
    command = [os.environ["PROGRAM"], "--json"]
    run = subprocess.run(
        command, input=source, stdout=subprocess.PIPE, text=True, check=True, timeout=seconds
    )
    scenario, plan = json.loads(source, parse_float=Fraction), json.loads(run.stdout)
    assert len(plan["farms"]) == len(scenario["farms"])
    assert any("bottleneck" in planned for planned in plan["farms"])

    loads, loads_as_written = Counter(), Counter()
    for farm, planned in zip(scenario["farms"], plan["farms"]):
        targets = [turbine["target_kw"] for turbine in planned["turbines"]]
        assert len(targets) == len(farm["turbines"]) and sum(targets) == planned["allowance_kw"]
        for turbine, given in zip(farm["turbines"], planned["turbines"]):
            low, target, high = turbine["minimum_kw"], given["target_kw"], turbine["available_kw"]
            assert target == 0 or low <= target <= high
            if low <= high and target < high:
                assert farm["fractions"][given["bottleneck"]] > 0
        check_marks(farm["turbines"], targets)
        for cable, fraction in farm["fractions"].items():
            loads[cable] += Fraction(math.ceil(fraction * 10**9), 10**9) * sum(targets)
            loads_as_written[cable] += fraction * sum(targets)

    assert len(plan["cables"]) == len(scenario["cable_limits_kw"])
    for cable in plan["cables"]:
        limit = scenario["cable_limits_kw"][cable["name"]]
        assert cable["load_kw"] - 1 < loads[cable["name"]] <= cable["load_kw"] <= limit
        assert loads_as_written[cable["name"]] <= limit


check(make_scenario(1_000, 150, 200, 40, ordinary_turbine))
check(make_scenario(1_000, 20, 200, 1, ordinary_turbine))
check(make_scenario(4, 200, 3, 2, on_or_off_turbine))
check(make_scenario(50, 4, 20, 3, largest_turbine))
check(only_the_newest_is_cut(300), seconds=15)  # It takes under a second.
check(make_scenario(1_000, 150, 200, 40, sometimes_marked_turbine))
