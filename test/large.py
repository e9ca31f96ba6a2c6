#!/usr/bin/env python3
"""Runs the largest build through the built program."""
from service import call, largest_build, run


def tangled(ci, lead):
    path = "/apps/paint/builds/tangled"
    build = largest_build()
    call(ci, "PUT", path, build, 201)
    causes = call(ci, "GET", path + "/report?limit=100&chains=100")["causes"]
    assert len(causes) == 100

    first, second = causes[0]["chains"][:2]
    call(lead, "POST", "/apps/paint/excuses", {**first, "build": "tangled", "reason": "Known"}, 201)
    after = call(ci, "GET", path + f"/report?platform={second['platforms'][0]}")["causes"][0]["chains"]
    assert first["steps"] not in [chain["steps"] for chain in after]
    assert len(after[0]["steps"]) == len(second["steps"])
    assert not call(ci, "GET", path + "/verdict")["is_clean"]

    build["calls"].append(build["calls"][0])
    assert call(ci, "PUT", path, build, 400)["field"] == "calls"


run(tangled)
