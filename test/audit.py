"""Runs a campaign through the built program, and audits its account against the campaign."""
import functools
import json
import math
import os
import subprocess

DAY = 86_400_000  # Times are whole milliseconds, so that ties compare exactly.
OUTCOMES = ("delivered", "opted out", "over the cap")
TIMED_OUTCOMES = (*OUTCOMES, "unreachable", "out of time")


def program(*arguments, source=None):
    command = [os.environ["PROGRAM"], *arguments]
    return subprocess.run(command, input=source, stdout=subprocess.PIPE, check=True).stdout


def time_of_day(text):
    parts = text.replace(".", ":").split(":")
    return sum(int(part) * unit for part, unit in zip(parts, (3_600_000, 60_000, 1000, 1)))


def moment(stamp):
    _, day, time = stamp.split(" ")
    return (int(day) - 1) * DAY + time_of_day(time)


@functools.cache
def start_and_end(hours):
    return tuple(map(time_of_day, hours.split("-")))


def is_within(hours, now):
    start, end = start_and_end(hours)
    return start <= now % DAY < end if start < end else not end <= now % DAY < start


def is_open(quiet, sending, now):
    return not (quiet and is_within(quiet, now)) and (not sending or is_within(sending, now))


@functools.cache
def next_open(quiet, sending, now):
    moments = (max(now, now - now % 60_000 + 60_000 * minutes) for minutes in range(1441))
    return next((each for each in moments if is_open(quiet, sending, each)), math.inf)


def read_summary(summary):
    span, *lines = summary.split("\n")
    start, end = map(moment, span.split(" to "))
    rows = [line.strip().rsplit(None, 1) for line in lines]
    return start, end, [(label, int(count.replace(",", ""))) for label, count in rows]


def run_and_audit(source, followers, *options, fills_cap=True):
    campaign = json.loads(source)
    output = program("run", "-", "--followers", *options, source=source).decode()
    account, summary, _ = output.split("\n\n")
    rows = [line.split("\t") for line in account.split("\n")]
    start, end, totals = read_summary(summary)
    assert start == time_of_day(campaign["starts_at"])

    entries = [name for names in campaign["lists"].values() for name in names]
    assert len(rows) == followers
    assert [row[0] for row in rows] == list(dict.fromkeys(entries))

    opt_outs = {name: start + 1000 * after for name, after in campaign["opt_outs"].items()}
    consented = set(campaign.get("night_consent", ()))
    reserved = set(campaign.get("reserved", ()))
    deadline = moment(campaign["ends_at"]) if "ends_at" in campaign else math.inf
    is_timed = "sending_hours" in campaign or "ends_at" in campaign
    counts = dict.fromkeys(TIMED_OUTCOMES if is_timed else OUTCOMES, 0)
    for name, outcome, *stamp in rows:
        counts[outcome] += 1
        quiet = campaign["quiet_hours"].get(name)
        sending = None if name in consented else campaign.get("sending_hours")
        assert bool(stamp) == (outcome == "delivered"), name
        if outcome != "delivered":
            assert (outcome == "opted out") == (name in opt_outs and opt_outs[name] <= end), name
        if outcome not in ("delivered", "opted out"):
            chance = next_open(quiet, sending, end)
            reason = "over the cap" if fills_cap and name not in reserved else "out of time"
            assert outcome == ("unreachable" if chance == math.inf else reason), name
            assert (fills_cap and name not in reserved) or chance >= deadline, name
        if outcome == "delivered":
            arrival = moment(stamp[0])
            assert start <= arrival <= end, name
            assert is_open(quiet, sending, arrival) and arrival < deadline, name
            if name in opt_outs:
                assert arrival < opt_outs[name], name

    sizes = [("list entries", len(entries)), ("cap", campaign["cap"]), ("followers", followers)]
    assert totals == sizes + list(counts.items()), totals

    # More people would accept it than the cap allows, so given time, it has to be met exactly.
    if fills_cap:
        assert counts["delivered"] == campaign["cap"] and counts["over the cap"] > 0, counts
    else:
        assert 0 < counts["delivered"] < campaign["cap"] and counts["out of time"] > 0, counts
    assert counts["opted out"] > 0, counts
    return end
