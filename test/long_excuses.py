#!/usr/bin/env python3
"""Whatever chain a report shows can be pasted into an excuse, if its app has room for the steps."""
from service import ADMIN, MAX_FUNCTIONS, build_of, call, run


def excuse_one_chain(ci, lead, app, count, name_size, location_size):
    names = [f"f{n}".ljust(name_size, "x") for n in range(count)]
    calls = [{"from": caller, "to": callee} for caller, callee in zip(names, names[1:])]
    build = build_of(["linux"], names, {names[-1]}, names[:1], calls)
    for function in build["functions"]:
        function["location"] = "x" * location_size

    path = f"/apps/{app}/builds/1"
    call(ADMIN, "POST", "/apps", {"name": app}, 201, quiet=True)
    call(ci, "PUT", path, build, 201)
    [chain] = call(ci, "GET", path + "/report")["causes"][0]["chains"]
    call(lead, "POST", f"/apps/{app}/excuses", {**chain, "build": "1", "reason": "Known"}, 201)
    assert call(ci, "GET", path + "/verdict")["is_clean"]
    [listed] = call(ci, "GET", f"/apps/{app}/excuses")["items"]
    assert [step["function"] for step in listed["steps"]] == names


def every_limit(ci, lead):
    """The first two nearly fill their app's 32 MiB, and the last has nearly 128 MiB of locations."""
    excuse_one_chain(ci, lead, "most-steps", MAX_FUNCTIONS, 36, 1)
    excuse_one_chain(ci, lead, "longest-names", 8000, 4096, 4096)
    excuse_one_chain(ci, lead, "most-locations", 32_000, 1, 4096)


run(every_limit)
