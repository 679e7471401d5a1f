#!/usr/bin/env python3
"""Opens a trial that was saved by the last build that had no checks. The page fits its lines from
the farms in the results, so those have to be just what that build sent."""
import os, tarfile
from support.client import LOGIN, call, server

TONNES = [(6, 2), (9, 7), (14, 15), (19, 22), (22, 29), (26, 34), (70, 10)]

with tarfile.open(os.path.join(os.path.dirname(__file__), "support", "before_checks.tar.gz")) as saved:
    saved.extractall("data")

with server():
    call("account/sign_in", **LOGIN)
    [trial] = call("trials/list")
    results = call("results/of_trial", trial_id=trial["id"])
    plots = call("checks/in_trial", trial_id=trial["id"])["plots"]
    call("checks/accept", seen=plots[0]["revision"])
    assert call("checks/count", trial_id=trial["id"]) == 1

assert [farm["harvest"] for farm in results["farms"]] == [
    {"yields": [a * 1000, b * 1000], "average": (a + b) * 500} for a, b in TONNES
]
assert results["waiting"] == [] and results["set_aside"] == []
assert [(plot["farm"]["name"], plot["position"], plot["status"]) for plot in plots] == [
    ("Farm 7", 0, "odd"),
    ("Farm 7", 1, "odd"),
]
