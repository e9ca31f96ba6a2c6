#!/usr/bin/env python3
"""Runs large builds of awkward shapes through the built program."""
from graphs import MAX_FUNCTIONS, build_from, build_of, deep, dialogs, numbered
from service import App, run, sizes_in

PLATFORMS = ["linux", "macos", "windows"]


def longest_chain(app):
    pairs, last = deep(MAX_FUNCTIONS)
    app.upload("deep", build_from(pairs, {last}, "f0"))
    assert sizes_in(app.causes("deep")[0]) == [MAX_FUNCTIONS]


def wordy(app):
    """Nearly 128 MiB, in the longest names."""
    names = [name.ljust(4096, "x") for name in numbered("f", 32_000)]
    build = build_of(["linux"], names, set(names), names[:500], [])
    app.upload("wordy", build)
    app.upload("wordy", build, 200)
    assert app.verdict("wordy")["platforms"][0]["causes"] == 500


def all_excused(app):
    """A dispatcher that everything calls back into. Its verdict has to rule out every other route."""
    handlers, slow = numbered("h", 20_000), numbered("s", 200)
    pairs = [("click", "dispatch")] + [("dispatch", name) for name in handlers + slow]
    pairs += [(name, "dispatch") for name in handlers]
    app.upload("hub", build_from(pairs, set(slow), "click", PLATFORMS))
    while causes := app.causes("hub", "limit=100"):
        for cause in causes:
            [chain] = cause["chains"]
            app.excuse("hub", chain)
    assert app.verdict("hub")["is_clean"]


def many_dialogs(app):
    """Running the dispatcher again makes no new route."""
    handlers, slow = numbered("h", 200_000), numbered("s", 100)
    pairs = dialogs(handlers) + [(name, slow[n % 100]) for n, name in enumerate(handlers[:10_000])]
    app.upload("dialogs", build_from(pairs, set(slow), platforms=PLATFORMS))
    causes = app.causes("dialogs", "limit=100&chains=100")
    assert [(len(cause["chains"]), cause["has_more_chains"]) for cause in causes] == [(100, False)] * 100


def every_shape(team):
    app = App(team, "shapes")
    for shape in [longest_chain, wordy, all_excused, many_dialogs]:
        shape(app)


run(every_shape)
