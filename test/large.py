#!/usr/bin/env python3
"""Runs the largest builds through the built program, and prints how long each request takes."""
import json, os, random, subprocess, time, urllib.error, urllib.request

URL, ADMIN = os.environ["URL"], "the-admin-token-for-this-script"
MAX_FUNCTIONS, MAX_CALLS = 500_000, 2_000_000


def call(token, method, path, body=None, expect=200, quiet=False):
    data = None if body is None else json.dumps(body, separators=(",", ":")).encode()
    headers = {"authorization": f"Bearer {token}", "content-type": "application/json"}
    began = time.monotonic()
    try:
        reply = urllib.request.urlopen(urllib.request.Request(URL + path, data, headers, method=method))
    except urllib.error.HTTPError as refusal:
        reply = refusal
    text = reply.read()
    if not quiet:
        print(f"{time.monotonic() - began:6.2f} s  {method} {path}, {len(data or '')} bytes in, {len(text)} out")
    assert reply.status == expect, (method, path, reply.status, text[:300])
    return json.loads(text) if text else None


def wait_for_server():
    for _ in range(300):
        try:
            return urllib.request.urlopen(URL + "/healthz").close()
        except OSError:
            time.sleep(0.1)
    raise SystemExit("the server didn't start")


def add_account(role):
    call(ADMIN, "POST", "/accounts", {"name": role, "role": role}, 201, quiet=True)
    return call(ADMIN, "POST", f"/accounts/{role}/token", {}, 201, quiet=True)["token"]


def build_of(platforms, names, slow, entries, calls):
    return {
        "platforms": platforms,
        "functions": [{"name": name, "slow": "disk"} if name in slow else {"name": name} for name in names],
        "entries": [{"function": name, "thread": "interface"} for name in entries],
        "calls": calls,
    }


def tangled(ci, lead):
    """As many functions, calls and platforms as are allowed, with nearly all in one recursion."""
    rng = random.Random(1)
    platforms = [f"p{n}" for n in range(16)]
    names = [f"f{n}" for n in range(MAX_FUNCTIONS)]
    calls = []
    for _ in range(MAX_CALLS - 1000):
        new = {"from": rng.choice(names), "to": rng.choice(names)}
        if rng.random() < 0.1:
            new["via"] = rng.choice(["background", "background_wait", "interface"])
        if rng.random() < 0.1:
            new["platforms"] = rng.sample(platforms, 2)
        calls.append(new)

    path = "/apps/paint/builds/tangled"
    build = build_of(platforms, names, set(names[::100]), names[1:1001], calls)
    call(ci, "PUT", path, build, 201)
    causes = call(ci, "GET", path + "/report?limit=100&chains=100")["causes"]
    assert len(causes) == 100

    first, second = causes[0]["chains"][:2]
    call(lead, "POST", "/apps/paint/excuses", {**first, "build": "tangled", "reason": "Known"}, 201)
    after = call(ci, "GET", path + f"/report?platform={second['platforms'][0]}")["causes"][0]["chains"]
    assert first["steps"] not in [chain["steps"] for chain in after]
    assert len(after[0]["steps"]) == len(second["steps"])
    assert not call(ci, "GET", path + "/verdict")["is_clean"]

    calls.append(calls[0])
    assert call(ci, "PUT", path, build, 400)["field"] == "calls"


def deep(ci):
    """One chain through every function."""
    names = [f"f{n}" for n in range(MAX_FUNCTIONS)]
    calls = [{"from": caller, "to": callee} for caller, callee in zip(names, names[1:])]
    path = "/apps/paint/builds/deep"
    call(ci, "PUT", path, build_of(["linux"], names, {names[-1]}, names[:1], calls), 201)
    assert len(call(ci, "GET", path + "/report")["causes"][0]["chains"][0]["steps"]) == len(names)


def wordy(ci):
    """Nearly 128 MiB, in the longest names."""
    names = [f"f{n}".ljust(4096, "x") for n in range(32_000)]
    path = "/apps/paint/builds/wordy"
    build = build_of(["linux"], names, set(names), names[:500], [])
    call(ci, "PUT", path, build, 201)
    call(ci, "PUT", path, build, 200)
    assert call(ci, "GET", path + "/verdict")["platforms"][0]["causes"] == 500


def all_excused(ci, lead):
    """A dispatcher that everything calls back into. Its verdict has to rule out every other route."""
    handlers, slow = [f"h{n}" for n in range(20_000)], [f"s{n}" for n in range(200)]
    calls = [{"from": "click", "to": "dispatch"}]
    calls += [{"from": "dispatch", "to": name} for name in handlers + slow]
    calls += [{"from": name, "to": "dispatch"} for name in handlers]
    platforms, path = ["linux", "macos", "windows"], "/apps/paint/builds/hub"
    call(ci, "PUT", path, build_of(platforms, ["click", "dispatch"] + handlers + slow, set(slow), ["click"], calls), 201)
    while causes := call(ci, "GET", path + "/report?limit=100")["causes"]:
        for cause in causes:
            [chain] = cause["chains"]
            call(lead, "POST", "/apps/paint/excuses", {**chain, "build": "hub", "reason": "Known"}, 201, quiet=True)
    assert call(ci, "GET", path + "/verdict")["is_clean"]


server = subprocess.Popen([os.environ["PROGRAM"]], env={**os.environ, "ADMIN_TOKEN": ADMIN})
try:
    wait_for_server()
    ci, lead = add_account("builder"), add_account("lead")
    call(ADMIN, "POST", "/apps", {"name": "paint"}, 201, quiet=True)
    tangled(ci, lead)
    deep(ci)
    wordy(ci)
    all_excused(ci, lead)
finally:
    server.terminate()
    server.wait()
