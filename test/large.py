#!/usr/bin/env python3
"""Runs the largest build through the built program."""
import random
from service import MAX_CALLS, MAX_FUNCTIONS, build_of, call, run


def tangled(ci, lead):
    """As many functions, calls and platforms as are allowed, with nearly all in one recursion."""
    rng = random.Random(1)
    platforms = [f"p{n}" for n in range(16)]
    names = [f"f{n}" for n in range(MAX_FUNCTIONS)]
    count = MAX_CALLS - 1000
    ends = zip(rng.choices(names, k=count), rng.choices(names, k=count))
    calls = [{"from": caller, "to": callee} for caller, callee in ends]
    for handed_off in rng.sample(calls, count // 10):
        handed_off["via"] = rng.choice(["background", "background_wait", "interface"])
    for limited in rng.sample(calls, count // 10):
        limited["platforms"] = rng.sample(platforms, 2)

    path = "/apps/paint/builds/tangled"
    build = build_of(platforms, names, set(names[::100]), names[1:1001], calls)
    call(ci, "PUT", path, build, 201)
    causes = call(ci, "GET", path + "/report?limit=100&chains=100")["causes"]
    assert len(causes) == 100

    first, second = causes[0]["chains"][:2]
    call(lead, "POST", "/apps/paint/excuses", {**first, "build": "tangled", "reason": "Known"}, 201)
    after = call(ci, "GET", path + f"/report?platform={second['platforms'][0]}")["causes"][0]["chains"]
    assert first["steps"] not in [chain["steps"] for chain in after]
    assert len(after[0]["steps"]) == len(second["steps"])
    assert not call(ci, "GET", path + "/verdict")["is_clean"]

    calls.append(calls[0])
    assert call(ci, "PUT", path, build, 400)["field"] == "calls"


run(tangled)
