"""Builds outages and runs the built program on them, for the scripts beside this file."""
import json
import os
import subprocess


def make_farm(name, year, fractions, ranges):
    """Each range is a turbine's minimum and its available output. The first turbine is T0."""
    turbines = [
        {"name": f"T{n}", "minimum_kw": low, "available_kw": high}
        for n, (low, high) in enumerate(ranges)
    ]
    connected = f"{year}-01-01"
    return {"name": name, "connected": connected, "fractions": fractions, "turbines": turbines}


def run(limits, farms, periods, options, seconds):
    scenario = {"cable_limits_kw": limits, "farms": farms}
    source = json.dumps({"scenario": scenario, "start": "2028-01-01T00:00:00Z", "periods": periods})
    command = [os.environ["PROGRAM"], "--outage", *options]
    return subprocess.check_output(command, input=source, text=True, timeout=seconds)


def plan_as_json(limits, farms, periods, seconds=None):
    return json.loads(run(limits, farms, periods, ["--json"], seconds))


def plan_as_tables(limits, farms, periods, seconds=None):
    """Returns each table without its heading, as rows of words."""
    tables = run(limits, farms, periods, [], seconds).split("\n\n")
    return [[row.split() for row in table.splitlines()[1:]] for table in tables]
