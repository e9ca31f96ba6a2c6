#!/usr/bin/env python3
"""Runs the largest builds against baselines as large. It takes about five minutes, after `stet build`:

    PROGRAM=tmp/main PORT=8080 URL=http://127.0.0.1:8080 DATA=$(mktemp -d) PYTHONPATH=test \\
      kit/bin/with-database slow/baselines.py
"""
from service import ADMIN, build_of, call, largest_build, run


def set_baseline(ci, lead, app, build):
    call(ADMIN, "POST", "/apps", {"name": app}, 201, quiet=True)
    call(ci, "PUT", f"/apps/{app}/builds/1", build, 201)
    call(lead, "PUT", f"/apps/{app}/baseline", {"build": "1", "reason": "Old debt"})


def expect_arrivals(ci, lead, app, build):
    call(ci, "PUT", f"/apps/{app}/builds/2", build, 201)
    assert len(call(ci, "GET", f"/apps/{app}/builds/2/report?limit=100&chains=100")["causes"]) == 100
    refusal = call(lead, "PUT", f"/apps/{app}/baseline", {"build": "2", "reason": "Newer"}, 409)
    assert refusal["code"] == "has_new_chains"


def every_call_new(ci, lead):
    set_baseline(ci, lead, "rewritten", largest_build())
    assert call(ci, "GET", "/apps/rewritten/builds/1/verdict")["is_clean"]
    expect_arrivals(ci, lead, "rewritten", largest_build(seed=2))


def behind_a_dispatcher(ci, lead):
    """f1 is the only entry. It calls the dispatcher f2, which the recursion behind it calls again."""
    build = largest_build()
    build["entries"] = build["entries"][:1]
    build["calls"] = [listed for listed in build["calls"][1000:] if listed["from"] != "f1"]
    build["calls"] += [{"from": "f1", "to": "f2"}]
    build["calls"] += [{"from": "f2", "to": f"f{n}"} for n in range(3, 1003)]
    build["calls"] += [{"from": f"f{n}", "to": "f2"} for n in range(5000, 5500)]
    set_baseline(ci, lead, "dispatcher", build)
    build["calls"].append({"from": "f77777", "to": "f4242"})
    expect_arrivals(ci, lead, "dispatcher", build)


def wordy(ci, lead):
    """Each is nearly 128 MiB, in the longest names."""
    names = [f"f{n}".ljust(4096, "x") for n in range(32_000)]
    set_baseline(ci, lead, "wordy", build_of(["linux"], names, set(names), names[:400], []))
    expect_arrivals(ci, lead, "wordy", build_of(["linux"], names, set(names), names[:500], []))


def every_limit(ci, lead):
    every_call_new(ci, lead)
    behind_a_dispatcher(ci, lead)
    wordy(ci, lead)


run(every_limit)
