#!/usr/bin/env python3
"""Takes a build to each of its limits by parts, and one past it. slow/parts.py goes further."""
import json
from service import MAX_CALLS, MAX_FUNCTIONS, build_of, call, run

MAX_BYTES = 128 << 20


def expect_over(ci, path, part, unit):
    assert unit in call(ci, "POST", path + "/parts", part, 400)["error"]


def most_functions_and_calls(ci):
    path = "/apps/paint/builds/full"
    names = [f"f{n}" for n in range(MAX_FUNCTIONS)]
    calls = [{"from": names[n // 4], "to": names[n % 4]} for n in range(MAX_CALLS)]
    call(ci, "POST", path + "/parts", build_of(["linux"], names, set(), names[:1], calls[:-2]), 201)

    # With its entry, the build has room for one more call.
    few = names[:4] + names[-1:]
    expect_over(ci, path, build_of(["macos"], few, set(), names[:1], calls[-2:]), "calls")
    expect_over(ci, path, build_of(["macos"], few + ["extra"], set(), names[:1], []), "functions")
    whole = call(ci, "POST", path + "/parts", build_of(["macos"], few, set(), names[:1], calls[-4:-1]), 201)
    assert (whole["function_count"], whole["call_count"]) == (MAX_FUNCTIONS, MAX_CALLS - 1)


def most_bytes(ci):
    path = "/apps/paint/builds/wordy"

    def upload_of(platforms, names):
        return build_of(platforms, names, set(), names[:1], [])

    names = [f"f{n}".ljust(4096, "x") for n in range(32_671)] + ["last"]
    spare = MAX_BYTES - len(json.dumps(upload_of(["linux", "macos"], names), separators=(",", ":")))
    names[-1] += "x" * spare
    assert spare > 0 and len(names[-1]) < 4096

    call(ci, "POST", path + "/parts", upload_of(["linux"], names[:20_000]), 201)
    rest = names[:1] + names[15_000:]
    expect_over(ci, path, upload_of(["macos"], rest[:-1] + [rest[-1] + "x"]), "bytes")
    call(ci, "POST", path + "/parts", upload_of(["macos"], rest), 201)
    call(ci, "PUT", path, upload_of(["linux", "macos"], names), 200)


def most_locations(ci):
    """Linux's and windows's locations fill the build, and macos's are the same as linux's."""
    path, names = "/apps/paint/builds/located", [f"f{n}" for n in range(16_200)]

    def upload_of(platforms, letter):
        upload = build_of(platforms, names, set(names[:1]), names[:1], [])
        for function in upload["functions"]:
            function["location"] = letter * 4096
        return upload

    for platform, letter in [("windows", "w"), ("linux", "x"), ("macos", "x")]:
        call(ci, "POST", path + "/parts", upload_of([platform], letter), 201)
    expect_over(ci, path, upload_of(["bsd"], "b"), "bytes")
    call(ci, "PUT", path, upload_of(["linux", "macos", "windows"], "w"), 200)
    for platform, letter in [("windows", "w"), ("macos", "x")]:
        [cause] = call(ci, "GET", path + f"/report?platform={platform}")["causes"]
        assert cause["chains"][0]["steps"][0]["location"] == letter * 4096


def every_limit(ci, lead):
    most_functions_and_calls(ci)
    most_bytes(ci)
    most_locations(ci)


run(every_limit)
