#!/usr/bin/env python3
"""Runs a million followers through the built program, and audits its account against the campaign."""
import json
import os
import subprocess

FOLLOWERS = 1_000_000


def program(*arguments, source=None):
    command = [os.environ["PROGRAM"], *arguments]
    return subprocess.run(command, input=source, stdout=subprocess.PIPE, check=True).stdout


def seconds(time):
    return sum(float(part) * unit for part, unit in zip(time.split(":"), (3600, 60, 1)))


def is_quiet(hours, time):
    start, end = map(seconds, hours.split("-"))
    return start <= time < end if start < end else not end <= time < start


source = program("sample", str(FOLLOWERS))
campaign = json.loads(source)
output = program("run", "-", "--followers", source=source).decode()
rows = [line.split("\t") for line in output.split("\n\n")[0].split("\n")]

listed = {name for names in campaign["lists"].values() for name in names}
assert len(rows) == len(listed) == FOLLOWERS
assert {row[0] for row in rows} == listed

counts = {"delivered": 0, "opted out": 0, "over the cap": 0}
start = seconds(campaign["starts_at"])
for name, outcome, *stamp in rows:
    counts[outcome] += 1
    assert bool(stamp) == (outcome == "delivered"), name
    if outcome == "opted out":
        assert name in campaign["opt_outs"], name
    if outcome == "delivered":
        _, day, time = stamp[0].split(" ")
        if name in campaign["quiet_hours"]:
            assert not is_quiet(campaign["quiet_hours"][name], seconds(time)), name
        if name in campaign["opt_outs"]:
            elapsed = (int(day) - 1) * 86400 + seconds(time) - start
            assert elapsed < campaign["opt_outs"][name], name

# More people would accept it than the cap allows, so it has to be met exactly.
assert counts["delivered"] == campaign["cap"], counts
assert counts["opted out"] > 0 and counts["over the cap"] > 0, counts
