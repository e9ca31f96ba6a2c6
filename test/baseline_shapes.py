#!/usr/bin/env python3
"""Runs baselines with far too many routes to list, or of awkward shapes, through the built program."""
from graphs import MAX_FUNCTIONS, build_from, deep, dialogs, line, numbered
from service import App, names_in, run

# There are 2^60 ways from f0 to f60.
DIAMONDS = [pair for n in range(60) for side in "ab" for pair in line([f"f{n}", f"{side}{n}", f"f{n + 1}"])]


def causes_in(app, build, upload):
    """Uploads a build and gives its causes, which its verdict has to agree with."""
    app.upload(build, upload)
    causes = app.causes(build)
    assert app.verdict(build)["is_clean"] == (not causes)
    return causes


def diamonds(team):
    def build_with(added):
        return build_from(DIAMONDS + added, {"f60"}, "f0")

    app = App(team, "diamonds")
    app.upload_baseline("base", build_with([]))
    assert causes_in(app, "same", build_with([])) == []
    [cause] = causes_in(app, "longer", build_with(line(["f30", "x", "y", "f31"])))
    assert [(len(chain["steps"]), "x" in names_in(chain)) for chain in cause["chains"]] == [(122, True)] * 3
    assert cause["has_more_chains"]


def diamonds_behind_dialogs(team):
    for count in [10_000, 200_000]:
        handlers = numbered("h", count)

        def build_with(added):
            return build_from(DIAMONDS + dialogs(handlers) + [("dispatch", "f0")] + added, {"f60"})

        app = App(team, f"dialogs-{count}")
        app.upload_baseline("base", build_with([]))
        handler = line(["dispatch", "on_new", "dialog"])
        assert causes_in(app, "handler", build_with(handler)) == []
        assert causes_in(app, "retries", build_with([(name, name) for name in handlers])) == []
        [cause] = causes_in(app, "slow-handler", build_with(handler + [("on_new", "f60")]))
        assert [names_in(chain) for chain in cause["chains"]] == [["main", "dispatch", "on_new", "f60"]]
        assert not cause["has_more_chains"]


def longest_chain(team):
    """A new function makes a chain through every one, which is then pasted into an excuse."""
    pairs, last = deep(MAX_FUNCTIONS - 1)
    app = App(team, "deep")
    app.upload_baseline("base", build_from(pairs, {last}, "f0"))
    longer = build_from(pairs + line(["f250000", "x", "f250001"]), {last}, "f0")
    [chain] = causes_in(app, "longer", longer)[0]["chains"]
    assert len(chain["steps"]) == MAX_FUNCTIONS
    app.excuse("longer", chain)
    app.set_baseline("longer")


run(diamonds, diamonds_behind_dialogs, longest_chain)
