#!/usr/bin/env python3
"""Checks that the built program doesn't report success for a plan that nobody received."""
import os
import signal
import subprocess


def run_into(output):
    source = '{"cable_limits_kw": {}, "farms": []}'
    run = subprocess.run(
        [os.environ["PROGRAM"]], input=source, stdout=output, stderr=subprocess.PIPE, text=True
    )
    return run.returncode, run.stderr


with open("/dev/full", "w") as full_disk:
    ended = run_into(full_disk)
assert ended == (3, 'curtail: output was lost: "standard output": the disk is full\n'), ended

reader, writer = os.pipe()
os.close(reader)
ended = run_into(writer)
assert ended == (-signal.SIGPIPE, ""), ended
