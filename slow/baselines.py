#!/usr/bin/env python3
"""Runs the largest builds against baselines as large. It takes about five minutes, after `stet build`:

    PROGRAM=tmp/main PORT=8080 URL=http://127.0.0.1:8080 DATA=$(mktemp -d) PYTHONPATH=test \\
      kit/bin/with-database slow/baselines.py
"""
from graphs import build_of, largest_build, numbered
from service import App, run


def expect_arrivals(app, build):
    app.upload("2", build)
    assert len(app.causes("2", "limit=100&chains=100")) == 100
    app.expect_move_refused("2")


def every_call_new(team):
    app = App(team, "rewritten")
    app.upload_baseline("1", largest_build())
    assert app.verdict("1")["is_clean"]
    expect_arrivals(app, largest_build(seed=2))


def behind_a_dispatcher(team):
    """f1 is the only entry. It calls the dispatcher f2, which the recursion behind it calls again."""
    build = largest_build()
    build["entries"] = build["entries"][:1]
    build["calls"] = [listed for listed in build["calls"][1000:] if listed["from"] != "f1"]
    build["calls"] += [{"from": "f1", "to": "f2"}]
    build["calls"] += [{"from": "f2", "to": f"f{n}"} for n in range(3, 1003)]
    build["calls"] += [{"from": f"f{n}", "to": "f2"} for n in range(5000, 5500)]
    app = App(team, "dispatcher")
    app.upload_baseline("1", build)
    build["calls"].append({"from": "f77777", "to": "f4242"})
    expect_arrivals(app, build)


def wordy(team):
    """Each is nearly 128 MiB, in the longest names."""
    names = [name.ljust(4096, "x") for name in numbered("f", 32_000)]
    app = App(team, "wordy")
    app.upload_baseline("1", build_of(["linux"], names, set(names), names[:400], []))
    expect_arrivals(app, build_of(["linux"], names, set(names), names[:500], []))


run(every_call_new, behind_a_dispatcher, wordy)
