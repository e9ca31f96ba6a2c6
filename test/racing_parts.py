#!/usr/bin/env python3
"""Sends a build's parts to two copies of the server at once. Within one copy, they'd take turns."""
from concurrent.futures import ThreadPoolExecutor
from graphs import build_of, numbered
from service import PORT, URL, App, run, serving


def upload_for(platforms):
    """On each platform, click calls a slow function of its own."""
    calls = [{"from": "click", "to": f"write_{name}", "platforms": [name]} for name in platforms]
    slow = [listed["to"] for listed in calls]
    return build_of(platforms, ["click"] + slow, set(slow), ["click"], calls)


def two_copies(team):
    app, platforms = App(team, "racing"), numbered("p", 16)
    with serving(PORT + 1) as other, ThreadPoolExecutor(16) as jobs:
        for build in range(10):
            def send(n):
                return app.send_part(build, upload_for([platforms[n]]), url=[URL, other][n % 2])

            answers = list(jobs.map(send, range(16)))
            assert sorted(len(answer["platforms"]) for answer in answers) == list(range(1, 17))
            app.upload(build, upload_for(platforms), 200)


run(two_copies)
