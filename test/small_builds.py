#!/usr/bin/env python3
"""Runs builds of at most 1,000 calls and 10,000 routes under baselines. Each has to get its answers."""
from graphs import MAX_FUNCTIONS, build_from, line, numbered
from service import App, run, sizes_in


def sizes_of_arrivals(app, baseline, added, spare_functions=0):
    """Gives the size of each chain in the report on a build that adds some calls to its baseline."""
    def build_with(pairs):
        assert len(pairs) <= 1000
        return build_from(pairs, {"write"}, platforms=numbered("p", 16), spares=numbered("spare", spare_functions))

    app.upload_baseline("1", build_with(baseline))
    app.upload("2", build_with(baseline + added))
    assert [platform["causes"] for platform in app.verdict("2")["platforms"]] == [1] * 16
    app.expect_move_refused("2")
    [cause] = app.causes("2", "chains=100")
    assert cause["has_more_chains"]
    return sizes_in(cause)


def commands(count, root="main", goal="write"):
    """Each command's dialog runs the dispatcher again. The calls that are added make count² new routes."""
    baseline = [(root, "dispatch")]
    for n in range(count):
        baseline += [(root, f"cmd{n}"), ("dispatch", f"on{n}")]
        baseline += [(f"cmd{n}", callee) for callee in [goal, f"on{n}", "dispatch"]]
    return baseline, [(f"on{n}", f"cmd{n}") for n in range(count)]


def every_shape(team):
    for count in [30, 90]:
        assert sizes_of_arrivals(App(team, f"commands-{count}"), *commands(count)) == [5] * count + [6] * (100 - count)

    assert sizes_of_arrivals(App(team, "spares"), *commands(30), MAX_FUNCTIONS - 63) == [5] * 30 + [6] * 70

    # Each of 9,900 routes has over 400 steps.
    baseline, added = commands(99, root="f399")
    baseline += line(["main"] + numbered("f", 400))
    assert sizes_of_arrivals(App(team, "long"), baseline, added) == [405] * 99 + [406]

    # Each f has a caller that a long line leads to, but only from x or y, which every route ends in.
    baseline, added = commands(60, root="f199", goal="x")
    baseline += line(["main"] + numbered("f", 200)) + line(["x", "y", "write"])
    baseline += [("main", "x"), ("main", "y"), ("x", "d0"), ("y", "d0")] + line(numbered("d", 200))
    baseline += [("d199", f"f{n}") for n in range(200)]
    assert sizes_of_arrivals(App(team, "dead-ends"), baseline, added) == [207] * 60 + [208] * 40


run(every_shape)
