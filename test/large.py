#!/usr/bin/env python3
"""Runs the largest build through the built program."""
from graphs import largest_build
from service import App, run


def tangled(team):
    app, build = App(team, "tangled"), largest_build()
    app.upload("1", build)
    causes = app.causes("1", "limit=100&chains=100")
    assert len(causes) == 100

    first, second = causes[0]["chains"][:2]
    app.excuse("1", first)
    after = app.causes("1", f"platform={second['platforms'][0]}")[0]["chains"]
    assert first["steps"] not in [chain["steps"] for chain in after]
    assert len(after[0]["steps"]) == len(second["steps"])
    assert not app.verdict("1")["is_clean"]

    build["calls"].append(build["calls"][0])
    assert app.upload("1", build, 400)["field"] == "calls"


run(tangled)
