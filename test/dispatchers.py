#!/usr/bin/env python3
"""Runs thousands of excuses and chains through a dispatcher that has very many callers."""
import time
from service import ADMIN, build_of, call, run


class App:
    def __init__(self, ci, lead, name, platforms, slow):
        self.ci, self.lead, self.path, self.platforms, self.slow = ci, lead, f"/apps/{name}", platforms, slow
        call(ADMIN, "POST", "/apps", {"name": name}, 201, quiet=True)

    def upload(self, build, pairs):
        names = sorted({"main"} | {name for pair in pairs for name in pair})
        calls = [{"from": caller, "to": callee} for caller, callee in pairs]
        upload = build_of(self.platforms, names, self.slow, ["main"], calls)
        call(self.ci, "PUT", f"{self.path}/builds/{build}", upload, 201, quiet=True)

    def excuse(self, routes):
        """It names a build that has just those routes, which is quicker to check."""
        for at in range(0, len(routes), 200):
            batch, build = routes[at:at + 200], f"excused-{at}"
            self.upload(build, {pair for route in batch for pair in zip(route, route[1:])})
            for route in batch:
                steps = [{"function": name, "via": "interface" if name == "main" else "direct"} for name in route]
                excuse = {"build": build, "platforms": self.platforms, "reason": "Known", "steps": steps}
                call(self.lead, "POST", self.path + "/excuses", excuse, 201, quiet=True)

    def in_time(self, method, path, body=None):
        began = time.monotonic()
        answer = call(self.lead, method, self.path + path, body)
        assert time.monotonic() - began < 15
        return answer

    def ask(self, path):
        return self.in_time("GET", "/builds/" + path)

    def set_baseline(self, build):
        self.in_time("PUT", "/baseline", {"build": build, "reason": "Old debt"})


def sizes_in(cause):
    return [len(chain["steps"]) for chain in cause["chains"]]


def many_callers(ci, lead):
    app = App(ci, lead, "callers", ["linux"], {"write"})
    handlers = [f"on{n}" for n in range(50_000)]
    app.excuse([["main", "dispatch", name, "write"] for name in handlers[:4000]])
    first = [("main", "dispatch")] + [pair for name in handlers[:4000] for pair in [("dispatch", name), (name, "write")]]

    app.upload("2", first + [("dispatch", name) for name in handlers[4000:]] + [(name, "dispatch") for name in handlers])
    assert app.ask("2/verdict")["is_clean"] and app.ask("2/report")["causes"] == []

    app.upload("3", first + [pair for n in range(50_000) for pair in [("main", f"w{n}"), (f"w{n}", "dispatch")]])
    assert app.ask("3/verdict")["platforms"] == [{"platform": "linux", "causes": 1}]
    [cause] = app.ask("3/report")["causes"]
    assert sizes_in(cause) == [5] * 3 and cause["has_more_chains"]

    app.upload("empty", [])
    app.set_baseline("empty")
    app.set_baseline("2")


def two_ways_in(ci, lead):
    """main calls the dispatcher itself, and by way of the loop that each handler's dialog runs again."""
    platforms, handlers = ["linux", "macos", "windows"], [f"on{n}" for n in range(200_000)]
    app = App(ci, lead, "two-ways", platforms, {f"slow{n}" for n in range(100)})
    loop = [("main", "run_loop"), ("run_loop", "dispatch"), ("run_loop", "on_timer"), ("dialog", "run_loop")]
    loop += [("dispatch", name) for name in handlers] + [(name, "dialog") for name in handlers + ["on_timer"]]
    slow_calls = [(name, f"slow{n % 100}") for n, name in enumerate(handlers[:5000])]

    def expect_chains(sizes):
        causes = app.ask("1/report?limit=100&chains=100")["causes"]
        assert [(sizes_in(cause), cause["has_more_chains"]) for cause in causes] == [(sizes, False)] * 100
        assert all(chain["platforms"] == platforms for cause in causes for chain in cause["chains"])

    app.upload("1", loop + [("main", "dispatch")] + slow_calls)
    expect_chains([4] * 50 + [5] * 50)

    app.upload("one-way", loop + slow_calls)
    app.set_baseline("one-way")
    expect_chains([4] * 50)
    call(lead, "DELETE", app.path + "/baseline", expect=204, quiet=True)

    app.excuse([[*way, "dispatch", *pair] for pair in slow_calls[:3000] for way in [["main"], ["main", "run_loop"]]])
    app.upload("2", loop + [("main", "dispatch")] + slow_calls[:3000])
    verdict = app.ask("2/verdict")
    assert verdict["is_clean"] and verdict["unused_excuses"] == []


def every_shape(ci, lead):
    many_callers(ci, lead)
    two_ways_in(ci, lead)


run(every_shape)
