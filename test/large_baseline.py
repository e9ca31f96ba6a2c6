#!/usr/bin/env python3
"""Runs the largest build against a baseline as large. slow/baselines.py goes further."""
from service import call, largest_build, run


def one_new_call(ci, lead):
    build = largest_build()
    call(ci, "PUT", "/apps/paint/builds/1", build, 201)
    call(lead, "PUT", "/apps/paint/baseline", {"build": "1", "reason": "Old debt"})

    build["calls"][0] = {"from": "f77777", "to": "f4242"}
    call(ci, "PUT", "/apps/paint/builds/2", build, 201)
    causes = call(ci, "GET", "/apps/paint/builds/2/report?limit=100&chains=100")["causes"]
    assert len(causes) == 100
    for cause in causes:
        for chain in cause["chains"]:
            assert {step["function"] for step in chain["steps"] if step["new_on"]} == {"f4242"}


run(one_new_call)
