#!/usr/bin/env python3
"""Runs baselines with far too many routes to list, or of awkward shapes, through the built program."""
from service import ADMIN, MAX_FUNCTIONS, build_of, call, run

# There are 2^60 ways from f0 to f60.
DIAMONDS = [pair for n in range(60) for side in "ab" for pair in [(f"f{n}", f"{side}{n}"), (f"{side}{n}", f"f{n + 1}")]]


def comparer(ci, lead, app, entries, slow, baseline):
    """Sets a baseline in a new app. Returns a function that gives the causes of a build with more calls."""
    def upload(name, pairs):
        names = sorted({name for pair in pairs for name in pair})
        calls = [{"from": caller, "to": callee} for caller, callee in pairs]
        call(ci, "PUT", f"/apps/{app}/builds/{name}", build_of(["linux"], names, slow, entries, calls), 201, quiet=True)

    def causes_with(name, added):
        upload(name, baseline + added)
        causes = call(ci, "GET", f"/apps/{app}/builds/{name}/report")["causes"]
        assert call(ci, "GET", f"/apps/{app}/builds/{name}/verdict")["is_clean"] == (not causes)
        return causes

    call(ADMIN, "POST", "/apps", {"name": app}, 201, quiet=True)
    upload("base", baseline)
    call(lead, "PUT", f"/apps/{app}/baseline", {"build": "base", "reason": "Old debt"}, quiet=True)
    return causes_with


def names_in(chain):
    return [step["function"] for step in chain["steps"]]


def diamonds(ci, lead):
    causes_with = comparer(ci, lead, "diamonds", ["f0"], {"f60"}, DIAMONDS)
    assert causes_with("same", []) == []
    [cause] = causes_with("longer", [("f30", "x"), ("x", "y"), ("y", "f31")])
    assert [(len(chain["steps"]), "x" in names_in(chain)) for chain in cause["chains"]] == [(122, True)] * 3
    assert cause["has_more_chains"]


def dialogs(ci, lead, count):
    """Every handler opens a dialog, which runs the dispatcher again."""
    handlers = [f"h{n}" for n in range(count)]
    baseline = DIAMONDS + [("main", "dispatch"), ("dispatch", "f0"), ("dialog", "dispatch")]
    baseline += [pair for name in handlers for pair in [("dispatch", name), (name, "dialog")]]
    causes_with = comparer(ci, lead, f"dialogs-{count}", ["main"], {"f60"}, baseline)
    handler = [("dispatch", "on_new"), ("on_new", "dialog")]
    assert causes_with("handler", handler) == []
    assert causes_with("retries", [(name, name) for name in handlers]) == []
    [cause] = causes_with("slow-handler", handler + [("on_new", "f60")])
    assert [names_in(chain) for chain in cause["chains"]] == [["main", "dispatch", "on_new", "f60"]]
    assert not cause["has_more_chains"]


def deep(ci, lead):
    """One chain through every function, which is then pasted into an excuse."""
    names = [f"f{n}" for n in range(MAX_FUNCTIONS - 1)]
    causes_with = comparer(ci, lead, "deep", ["f0"], {names[-1]}, list(zip(names, names[1:])))
    [chain] = causes_with("longer", [("f250000", "x"), ("x", "f250001")])[0]["chains"]
    assert len(chain["steps"]) == MAX_FUNCTIONS
    call(lead, "POST", "/apps/deep/excuses", {**chain, "build": "longer", "reason": "Known"}, 201)
    call(lead, "PUT", "/apps/deep/baseline", {"build": "longer", "reason": "Old debt"})


def every_shape(ci, lead):
    diamonds(ci, lead)
    dialogs(ci, lead, 10_000)
    dialogs(ci, lead, 200_000)
    deep(ci, lead)


run(every_shape)
