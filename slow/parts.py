#!/usr/bin/env python3
"""Sends the largest parts. It takes about three minutes, and is run as slow/baselines.py is."""
from concurrent.futures import ThreadPoolExecutor
from service import build_of, call, largest_build, run


def largest_part(seed=1):
    part = largest_build(seed)
    for listed in part["calls"]:
        listed.pop("platforms", None)
    return part


def sixteen_at_once(ci):
    path, part = "/apps/paint/builds/crowded", largest_part()

    def send(platform):
        call(ci, "POST", path + "/parts", {**part, "platforms": [platform]}, 201)

    with ThreadPoolExecutor(16) as jobs:
        list(jobs.map(send, part["platforms"]))
    call(ci, "POST", path + "/parts", part, 200)
    call(ci, "PUT", path, part, 200)


def nothing_shared(ci):
    """Each pair is twice as large as a build may be."""
    path = "/apps/paint/builds/doubled/parts"
    call(ci, "POST", path, {**largest_part(), "platforms": ["linux"]}, 201)
    call(ci, "POST", path, {**largest_part(seed=2), "platforms": ["macos"]}, 400)

    for platform, status in [("linux", 201), ("macos", 400)]:
        names = [f"{platform}{n}".ljust(4096, "x") for n in range(32_000)]
        call(ci, "POST", "/apps/paint/builds/wordy/parts", build_of([platform], names, set(), names[:1], []), status)


def all_located(ci):
    """Each build is nearly 128 MiB, in the longest names or in the most functions, each with a location."""
    for build, count, size in [("long-located", 32_000, 4096), ("most-located", 500_000, 230)]:
        names = [f"f{n}".ljust(size, "x") for n in range(count)]
        for platform, prefix, status in [("linux", "", 201), ("macos", "", 201), ("bsd", "", 201), ("windows", "w", 400)]:
            own = [prefix + name[len(prefix):] for name in names]
            part = build_of([platform], own, set(own[:1]), own[:1], [])
            for function in part["functions"]:
                function["location"] = "a.c:1"
            call(ci, "POST", f"/apps/paint/builds/{build}/parts", part, status)
        call(ci, "GET", f"/apps/paint/builds/{build}/report")


def to_the_baseline(ci, lead):
    path, part = "/apps/paint/builds/accepted/parts", largest_part()
    call(ci, "POST", path, {**part, "platforms": part["platforms"][:1]}, 201)
    call(lead, "PUT", "/apps/paint/baseline", {"build": "accepted", "reason": "Old debt"})
    assert call(ci, "POST", path, {**part, "platforms": part["platforms"][1:]}, 409)["code"] == "is_baseline"


def every_limit(ci, lead):
    sixteen_at_once(ci)
    nothing_shared(ci)
    all_located(ci)
    to_the_baseline(ci, lead)


run(every_limit)
