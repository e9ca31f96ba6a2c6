#!/usr/bin/env python3
"""Runs thousands of excuses and chains through a dispatcher that has very many callers."""
from graphs import build_from, line, numbered
from service import App, run, sizes_in

SECONDS = 15


def excuse_routes(app, routes, platforms):
    """Each excuse names a build that has just a few of the routes, which is quicker to check."""
    for at in range(0, len(routes), 200):
        batch, build = routes[at:at + 200], f"excused-{at}"
        pairs = {pair for route in batch for pair in line(route)}
        app.upload(build, build_from(pairs, {route[-1] for route in batch}, platforms=platforms))
        for route in batch:
            steps = [{"function": name, "via": "interface" if name == "main" else "direct"} for name in route]
            app.excuse(build, {"platforms": platforms, "steps": steps})


def many_callers(team):
    app, handlers = App(team, "callers", within=SECONDS), numbered("on", 50_000)
    excuse_routes(app, [["main", "dispatch", name, "write"] for name in handlers[:4000]], ["linux"])
    excused = [("main", "dispatch")] + [pair for name in handlers[:4000] for pair in line(["dispatch", name, "write"])]

    loops = [("dispatch", name) for name in handlers[4000:]] + [(name, "dispatch") for name in handlers]
    app.upload("2", build_from(excused + loops, {"write"}))
    assert app.verdict("2")["is_clean"] and app.causes("2") == []

    ways_in = [pair for name in numbered("w", 50_000) for pair in line(["main", name, "dispatch"])]
    app.upload("3", build_from(excused + ways_in, {"write"}))
    assert app.verdict("3")["platforms"] == [{"platform": "linux", "causes": 1}]
    [cause] = app.causes("3")
    assert sizes_in(cause) == [5] * 3 and cause["has_more_chains"]

    app.upload_baseline("empty", build_from([], set()))
    app.set_baseline("2")


def two_ways_in(team):
    """main calls the dispatcher itself, and by way of the loop that each handler's dialog runs again."""
    app = App(team, "two-ways", within=SECONDS)
    platforms, handlers = ["linux", "macos", "windows"], numbered("on", 200_000)
    loop = [("main", "run_loop"), ("run_loop", "dispatch"), ("run_loop", "on_timer"), ("dialog", "run_loop")]
    loop += [("dispatch", name) for name in handlers] + [(name, "dialog") for name in handlers + ["on_timer"]]
    slow_calls = [(name, f"slow{n % 100}") for n, name in enumerate(handlers[:5000])]

    def build_with(added):
        return build_from(loop + added, set(numbered("slow", 100)), platforms=platforms)

    def expect_chains(sizes):
        causes = app.causes("1", "limit=100&chains=100")
        assert [(sizes_in(cause), cause["has_more_chains"]) for cause in causes] == [(sizes, False)] * 100
        assert all(chain["platforms"] == platforms for cause in causes for chain in cause["chains"])

    app.upload("1", build_with([("main", "dispatch")] + slow_calls))
    expect_chains([4] * 50 + [5] * 50)

    app.upload_baseline("one-way", build_with(slow_calls))
    expect_chains([4] * 50)
    app.remove_baseline()

    routes = [[*way, "dispatch", *pair] for pair in slow_calls[:3000] for way in [["main"], ["main", "run_loop"]]]
    excuse_routes(app, routes, platforms)
    app.upload("2", build_with([("main", "dispatch")] + slow_calls[:3000]))
    verdict = app.verdict("2")
    assert verdict["is_clean"] and verdict["unused_excuses"] == []


run(many_callers, two_ways_in)
