#!/usr/bin/env python3
"""Checks that a refusal keeps its names in a file of 1 GiB, which is more than std can parse."""
import json
import os
import subprocess

GIB = 2**30


def refusal_of(before, spaces, after, options):
    command = [os.environ["PROGRAM"], *options]
    pipe = subprocess.PIPE
    with subprocess.Popen(command, stdin=pipe, stdout=pipe, stderr=pipe) as program:
        program.stdin.write(before.encode())
        chunk = b" " * 2**20
        for done in range(0, spaces, len(chunk)):
            program.stdin.write(chunk[: spaces - done])
        printed, message = program.communicate(after.encode())
    assert (program.returncode, printed) == (1, b""), message
    return message.decode()


def check(given, message):
    source, options = json.dumps(given), ["--outage"] if "periods" in given else []
    for at, spaces in [(0, 0), (len(source), GIB - len(source)), (1, GIB)]:
        refusal = refusal_of(source[:at], spaces, source[at:], options)
        assert refusal == f"curtail: {message}\n", refusal


def scenario(limit_kw=500):
    turbines = [{"name": f"S{n}", "available_kw": 1000, "minimum_kw": 400} for n in (1, 2, 3)]
    skua = {"name": "Skua", "connected": "2021-09-15", "fractions": {"North": 1}}
    return {"cable_limits_kw": {"North": limit_kw}, "farms": [{**skua, "turbines": turbines}]}


def outage(**changes):
    periods = [{"minutes": 60, **changes}]
    return {"scenario": scenario(), "start": "2027-03-01T06:00:00Z", "periods": periods}


bad_wind = 'the available output of turbine "S1" of farm "Skua" must be 0 to 1000000000'
bad_limit = 'the limit of cable "North" must be 0 to 1000000000'
bad_fraction = 'the fraction of farm "Skua" on cable "North" must be 0 to 1'
check(outage(available_kw={"Skua": {"S1": -1}}), f"periods[0]: {bad_wind}")
check(outage(cable_limits_kw={"North": -5}), f"periods[0]: {bad_limit}")
check(outage(fractions={"Skua": {"North": 1.2}}), f"periods[0]: {bad_fraction}")
check(scenario(limit_kw=-5), bad_limit)

for options in [], ["--outage"]:
    cut_short = refusal_of("{", GIB, "", options)
    assert cut_short == "curtail: must be JSON in UTF-8, but is damaged or cut short\n", cut_short
