#!/usr/bin/env python3
"""Takes a build to each of its limits by parts, and one past it. slow/parts.py goes further."""
import json
from graphs import MAX_CALLS, MAX_FUNCTIONS, build_of, numbered
from service import App, run

MAX_BYTES = 128 << 20


def expect_over(app, part, unit):
    assert unit in app.send_part("1", part, 400)["error"]


def most_functions_and_calls(team):
    app = App(team, "full")
    names = numbered("f", MAX_FUNCTIONS)
    calls = [{"from": names[n // 4], "to": names[n % 4]} for n in range(MAX_CALLS)]
    app.send_part("1", build_of(["linux"], names, set(), names[:1], calls[:-2]))

    # With its entry, the build has room for one more call.
    few = names[:4] + names[-1:]
    expect_over(app, build_of(["macos"], few, set(), names[:1], calls[-2:]), "calls")
    expect_over(app, build_of(["macos"], few + ["extra"], set(), names[:1], []), "functions")
    whole = app.send_part("1", build_of(["macos"], few, set(), names[:1], calls[-4:-1]))
    assert (whole["function_count"], whole["call_count"]) == (MAX_FUNCTIONS, MAX_CALLS - 1)


def most_bytes(team):
    app = App(team, "wordy")

    def upload_of(platforms, names):
        return build_of(platforms, names, set(), names[:1], [])

    names = [f"f{n}".ljust(4096, "x") for n in range(32_671)] + ["last"]
    spare = MAX_BYTES - len(json.dumps(upload_of(["linux", "macos"], names), separators=(",", ":")))
    names[-1] += "x" * spare
    assert spare > 0 and len(names[-1]) < 4096

    app.send_part("1", upload_of(["linux"], names[:20_000]))
    rest = names[:1] + names[15_000:]
    expect_over(app, upload_of(["macos"], rest[:-1] + [rest[-1] + "x"]), "bytes")
    app.send_part("1", upload_of(["macos"], rest))
    app.upload("1", upload_of(["linux", "macos"], names), 200)


def most_locations(team):
    """Linux's and windows's locations fill the build, and macos's are the same as linux's."""
    app, names = App(team, "located"), numbered("f", 16_200)

    def upload_of(platforms, letter):
        upload = build_of(platforms, names, set(names[:1]), names[:1], [])
        for function in upload["functions"]:
            function["location"] = letter * 4096
        return upload

    for platform, letter in [("windows", "w"), ("linux", "x"), ("macos", "x")]:
        app.send_part("1", upload_of([platform], letter))
    expect_over(app, upload_of(["bsd"], "b"), "bytes")
    app.upload("1", upload_of(["linux", "macos", "windows"], "w"), 200)
    for platform, letter in [("windows", "w"), ("macos", "x")]:
        [cause] = app.causes("1", f"platform={platform}")
        assert cause["chains"][0]["steps"][0]["location"] == letter * 4096


run(most_functions_and_calls, most_bytes, most_locations)
