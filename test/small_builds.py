#!/usr/bin/env python3
"""Runs builds of at most 1,000 calls and 10,000 routes under baselines. Each has to get its answers."""
from service import ADMIN, MAX_FUNCTIONS, build_of, call, run

PLATFORMS = [f"p{n}" for n in range(16)]


def sizes_of_arrivals(ci, lead, app, baseline, added, spare_functions=0):
    """Gives the size of each chain in the report on a build that adds some calls to its baseline."""
    call(ADMIN, "POST", "/apps", {"name": app}, 201, quiet=True)
    for build, pairs in [("1", baseline), ("2", baseline + added)]:
        assert len(pairs) <= 1000
        names = sorted({name for pair in pairs for name in pair}) + [f"spare{n}" for n in range(spare_functions)]
        calls = [{"from": caller, "to": callee} for caller, callee in pairs]
        upload = build_of(PLATFORMS, names, {"write"}, ["main"], calls)
        call(ci, "PUT", f"/apps/{app}/builds/{build}", upload, 201, quiet=True)

    call(lead, "PUT", f"/apps/{app}/baseline", {"build": "1", "reason": "Old debt"}, quiet=True)
    verdict = call(ci, "GET", f"/apps/{app}/builds/2/verdict")
    assert [platform["causes"] for platform in verdict["platforms"]] == [1] * 16
    refusal = call(lead, "PUT", f"/apps/{app}/baseline", {"build": "2", "reason": "Newer"}, 409)
    assert refusal["code"] == "has_new_chains"
    [cause] = call(ci, "GET", f"/apps/{app}/builds/2/report?chains=100")["causes"]
    assert cause["has_more_chains"]
    return [len(chain["steps"]) for chain in cause["chains"]]


def line(names):
    return list(zip(names, names[1:]))


def commands(count, root="main", goal="write"):
    """Each command's dialog runs the dispatcher again. The calls that are added make count² new routes."""
    baseline = [(root, "dispatch")]
    for n in range(count):
        baseline += [(root, f"cmd{n}"), ("dispatch", f"on{n}")]
        baseline += [(f"cmd{n}", callee) for callee in [goal, f"on{n}", "dispatch"]]
    return baseline, [(f"on{n}", f"cmd{n}") for n in range(count)]


def every_shape(ci, lead):
    for count in [30, 90]:
        assert sizes_of_arrivals(ci, lead, f"commands-{count}", *commands(count)) == [5] * count + [6] * (100 - count)

    assert sizes_of_arrivals(ci, lead, "spares", *commands(30), MAX_FUNCTIONS - 63) == [5] * 30 + [6] * 70

    # Each of 9,900 routes has over 400 steps.
    baseline, added = commands(99, root="f399")
    baseline += line(["main"] + [f"f{n}" for n in range(400)])
    assert sizes_of_arrivals(ci, lead, "long", baseline, added) == [405] * 99 + [406]

    # Each f has a caller that a long line leads to, but only from x or y, which every route ends in.
    baseline, added = commands(60, root="f199", goal="x")
    baseline += line(["main"] + [f"f{n}" for n in range(200)]) + line(["x", "y", "write"])
    baseline += [("main", "x"), ("main", "y"), ("x", "d0"), ("y", "d0")] + line([f"d{n}" for n in range(200)])
    baseline += [("d199", f"f{n}") for n in range(200)]
    assert sizes_of_arrivals(ci, lead, "dead-ends", baseline, added) == [207] * 60 + [208] * 40


run(every_shape)
