#!/usr/bin/env python3
"""Whatever chain a report shows can be pasted into an excuse, if its app has room for the steps."""
from graphs import MAX_FUNCTIONS, build_from, line, numbered
from service import App, names_in, run


def excuse_one_chain(app, count, name_size, location_size):
    names = [name.ljust(name_size, "x") for name in numbered("f", count)]
    build = build_from(line(names), {names[-1]}, names[0])
    for function in build["functions"]:
        function["location"] = "x" * location_size

    app.upload("1", build)
    [chain] = app.causes("1")[0]["chains"]
    app.excuse("1", chain)
    assert app.verdict("1")["is_clean"]
    [listed] = app.excuses()
    assert names_in(listed) == names


def every_limit(team):
    """The first two nearly fill their app's 32 MiB, and the last has nearly 128 MiB of locations."""
    excuse_one_chain(App(team, "most-steps"), MAX_FUNCTIONS, 36, 1)
    excuse_one_chain(App(team, "longest-names"), 8000, 4096, 4096)
    excuse_one_chain(App(team, "most-locations"), 32_000, 1, 4096)


run(every_limit)
