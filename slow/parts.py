#!/usr/bin/env python3
"""Sends the largest parts. It takes about three minutes, and is run as slow/baselines.py is."""
from concurrent.futures import ThreadPoolExecutor
from graphs import build_of, largest_build
from service import App, run


def largest_part(seed=1):
    part = largest_build(seed)
    for listed in part["calls"]:
        listed.pop("platforms", None)
    return part


def sixteen_at_once(team):
    app, part = App(team, "crowded"), largest_part()

    def send(platform):
        app.send_part("1", {**part, "platforms": [platform]})

    with ThreadPoolExecutor(16) as jobs:
        list(jobs.map(send, part["platforms"]))
    app.send_part("1", part, 200)
    app.upload("1", part, 200)


def nothing_shared(team):
    """Each pair is twice as large as a build may be."""
    app = App(team, "doubled")
    app.send_part("1", {**largest_part(), "platforms": ["linux"]})
    app.send_part("1", {**largest_part(seed=2), "platforms": ["macos"]}, 400)

    for platform, status in [("linux", 201), ("macos", 400)]:
        names = [f"{platform}{n}".ljust(4096, "x") for n in range(32_000)]
        app.send_part("wordy", build_of([platform], names, set(), names[:1], []), status)


def all_located(team):
    """Each build is nearly 128 MiB, in the longest names or in the most functions, each with a location."""
    app = App(team, "located")
    for build, count, size in [("long-located", 32_000, 4096), ("most-located", 500_000, 230)]:
        names = [f"f{n}".ljust(size, "x") for n in range(count)]
        for platform, prefix, status in [("linux", "", 201), ("macos", "", 201), ("bsd", "", 201), ("windows", "w", 400)]:
            own = [prefix + name[len(prefix):] for name in names]
            part = build_of([platform], own, set(own[:1]), own[:1], [])
            for function in part["functions"]:
                function["location"] = "a.c:1"
            app.send_part(build, part, status)
        app.causes(build)


def to_the_baseline(team):
    app, part = App(team, "accepted"), largest_part()
    app.send_part("1", {**part, "platforms": part["platforms"][:1]})
    app.set_baseline("1")
    assert app.send_part("1", {**part, "platforms": part["platforms"][1:]}, 409)["code"] == "is_baseline"


run(sixteen_at_once, nothing_shared, all_located, to_the_baseline)
