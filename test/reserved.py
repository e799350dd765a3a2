#!/usr/bin/env python3
"""Audits the accounts of a million followers, some of whom are reserved."""
import json

from audit import program, run_and_audit

# A tenth are reserved. They're listed last, and those who are awake could fill the cap without them.
campaign = json.loads(program("sample", "1000000"))
campaign.update(cap=300_000, reserved=campaign["lists"]["newcomers"][-100_000:])
run_and_audit(json.dumps(campaign).encode(), 1_000_000)

# The deadline shuts out the reserved who sleep late, and others fill the cap in their place.
campaign["ends_at"] = "day 2 07:00"
run_and_audit(json.dumps(campaign).encode(), 1_000_000)
