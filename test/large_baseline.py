#!/usr/bin/env python3
"""Runs the largest build against a baseline as large. slow/baselines.py goes further."""
from graphs import largest_build
from service import App, run


def one_new_call(team):
    app, build = App(team, "tangled"), largest_build()
    app.upload_baseline("1", build)

    build["calls"][0] = {"from": "f77777", "to": "f4242"}
    app.upload("2", build)
    causes = app.causes("2", "limit=100&chains=100")
    assert len(causes) == 100
    for cause in causes:
        for chain in cause["chains"]:
            assert {step["function"] for step in chain["steps"] if step["new_on"]} == {"f4242"}


run(one_new_call)
