#!/usr/bin/env python3
"""Runs large builds of awkward shapes through the built program."""
from service import MAX_FUNCTIONS, build_of, call, run


def deep(ci):
    """One chain through every function."""
    names = [f"f{n}" for n in range(MAX_FUNCTIONS)]
    calls = [{"from": caller, "to": callee} for caller, callee in zip(names, names[1:])]
    path = "/apps/paint/builds/deep"
    call(ci, "PUT", path, build_of(["linux"], names, {names[-1]}, names[:1], calls), 201)
    assert len(call(ci, "GET", path + "/report")["causes"][0]["chains"][0]["steps"]) == len(names)


def wordy(ci):
    """Nearly 128 MiB, in the longest names."""
    names = [f"f{n}".ljust(4096, "x") for n in range(32_000)]
    path = "/apps/paint/builds/wordy"
    build = build_of(["linux"], names, set(names), names[:500], [])
    call(ci, "PUT", path, build, 201)
    call(ci, "PUT", path, build, 200)
    assert call(ci, "GET", path + "/verdict")["platforms"][0]["causes"] == 500


def all_excused(ci, lead):
    """A dispatcher that everything calls back into. Its verdict has to rule out every other route."""
    handlers, slow = [f"h{n}" for n in range(20_000)], [f"s{n}" for n in range(200)]
    calls = [{"from": "click", "to": "dispatch"}]
    calls += [{"from": "dispatch", "to": name} for name in handlers + slow]
    calls += [{"from": name, "to": "dispatch"} for name in handlers]
    platforms, path = ["linux", "macos", "windows"], "/apps/paint/builds/hub"
    call(ci, "PUT", path, build_of(platforms, ["click", "dispatch"] + handlers + slow, set(slow), ["click"], calls), 201)
    while causes := call(ci, "GET", path + "/report?limit=100")["causes"]:
        for cause in causes:
            [chain] = cause["chains"]
            call(lead, "POST", "/apps/paint/excuses", {**chain, "build": "hub", "reason": "Known"}, 201, quiet=True)
    assert call(ci, "GET", path + "/verdict")["is_clean"]


def dialogs(ci):
    """Every handler opens a dialog, which runs the dispatcher again. That makes no new route."""
    handlers, slow = [f"h{n}" for n in range(200_000)], [f"s{n}" for n in range(100)]
    calls = [{"from": "main", "to": "dispatch"}, {"from": "dialog", "to": "dispatch"}]
    calls += [{"from": "dispatch", "to": name} for name in handlers]
    calls += [{"from": name, "to": "dialog"} for name in handlers]
    calls += [{"from": name, "to": slow[n % 100]} for n, name in enumerate(handlers[:10_000])]
    names, path = ["main", "dispatch", "dialog"] + handlers + slow, "/apps/paint/builds/dialogs"
    call(ci, "PUT", path, build_of(["linux", "macos", "windows"], names, set(slow), ["main"], calls), 201)
    causes = call(ci, "GET", path + "/report?limit=100&chains=100")["causes"]
    assert [(len(cause["chains"]), cause["has_more_chains"]) for cause in causes] == [(100, False)] * 100


def every_shape(ci, lead):
    deep(ci)
    wordy(ci)
    all_excused(ci, lead)
    dialogs(ci)


run(every_shape)
