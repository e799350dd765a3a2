#!/usr/bin/env python3
"""Runs large campaigns through the built program, and audits each account against its campaign."""
import json
import unicodedata

from audit import DAY, moment, program, run_and_audit

STORM = "--loss 20 --duplicates 20 --delays 20 --outages 20 --slowdowns 30 --crashes 30".split()

million = program("sample", "1000000")
run_and_audit(million, 1_000_000)

# It starts at night, those who work nights are unreachable, and the deadline cuts the morning short.
campaign = json.loads(million)
assert list(campaign) == ["starts_at", "cap", "lists", "quiet_hours", "opt_outs"]
campaign["night_consent"] = campaign["lists"]["coupon_club"]
campaign.update(sending_hours="09:00-16:00", ends_at="day 2 09:10")
run_and_audit(json.dumps(campaign).encode(), 1_000_000, fills_cap=False)

# In a storm, sending for three minutes a day takes days, and a deadline finds many sends uncertain.
campaign = json.loads(program("sample", "20000", "--seed", "4"))
campaign["sending_hours"] = "07:59-08:02"
assert run_and_audit(json.dumps(campaign).encode(), 20_000, *STORM) > 2 * DAY
campaign["ends_at"] = "day 2 08:01"
end = run_and_audit(json.dumps(campaign).encode(), 20_000, *STORM, fills_cap=False)
assert end > moment(campaign["ends_at"])

# A sample's opt-outs all come in its first ten minutes. Here many more come long after its end.
campaign = json.loads(program("sample", "20000", "--seed", "2"))
for name in campaign["lists"]["coupon_club"]:
    campaign["opt_outs"].setdefault(name, 30 * 86_400)
assert run_and_audit(json.dumps(campaign).encode(), 20_000, *STORM) < 30 * DAY

# The coupon club's list comes from a system that decomposes names, and so do the opt-outs. It's the
# first to name the newcomers who are in it, so they're printed decomposed.
campaign = json.loads(program("sample", "100000", "--seed", "3"))
lists = campaign["lists"]
lists["coupon_club"] = [unicodedata.normalize("NFD", name) for name in lists["coupon_club"]]
first = {}
for names in lists.values():
    for name in names:
        first.setdefault(unicodedata.normalize("NFC", name), name)
opt_outs = campaign["opt_outs"]
campaign["opt_outs"] = {unicodedata.normalize("NFD", name): opt_outs[name] for name in opt_outs}
mixed = json.dumps(campaign).encode()

for label, names in lists.items():
    lists[label] = [first[unicodedata.normalize("NFC", name)] for name in names]
campaign["opt_outs"] = {first[name]: after for name, after in opt_outs.items()}
campaign["quiet_hours"] = {first[name]: hours for name, hours in campaign["quiet_hours"].items()}
uniform = json.dumps(campaign).encode()

run_and_audit(uniform, 100_000)
command = ("run", "-", "--followers", "--trace")
assert program(*command, source=mixed) == program(*command, source=uniform)
