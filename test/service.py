"""Runs the built program for the scripts here and in slow/, and prints how long each slow request takes."""
import contextlib, json, math, os, subprocess, time, urllib.error, urllib.request

URL, PORT, ADMIN = os.environ["URL"], int(os.environ["PORT"]), "the-admin-token-for-this-script"
SHOWN_SECONDS = 0.1


def call(token, method, path, body=None, expect=200, within=math.inf, url=URL):
    data = None if body is None else json.dumps(body, separators=(",", ":")).encode()
    headers = {"authorization": f"Bearer {token}", "content-type": "application/json"}
    began = time.monotonic()
    try:
        reply = urllib.request.urlopen(urllib.request.Request(url + path, data, headers, method=method))
    except urllib.error.HTTPError as refusal:
        reply = refusal
    text = reply.read()
    seconds = time.monotonic() - began
    if seconds >= SHOWN_SECONDS:
        print(f"{seconds:6.2f} s  {method} {path}, {len(data or '')} bytes in, {len(text)} out")
    assert reply.status == expect, (method, path, reply.status, text[:300])
    assert seconds < within, (method, path, seconds)
    return json.loads(text) if text else None


def add_account(role):
    call(ADMIN, "POST", "/accounts", {"name": role, "role": role}, 201)
    return call(ADMIN, "POST", f"/accounts/{role}/token", {}, 201)["token"]


class Team:
    """The tokens of a builder and a lead."""

    def __init__(self):
        self.ci, self.lead = add_account("builder"), add_account("lead")


class App:
    """Adds an app. Each of its reports, verdicts and baselines has to be answered `within` so many seconds."""

    def __init__(self, team, name, within=math.inf):
        self.team, self.path, self.within = team, f"/apps/{name}", within
        call(ADMIN, "POST", "/apps", {"name": name}, 201)

    def upload(self, build, upload, expect=201):
        return call(self.team.ci, "PUT", f"{self.path}/builds/{build}", upload, expect)

    def send_part(self, build, part, expect=201, url=URL):
        return call(self.team.ci, "POST", f"{self.path}/builds/{build}/parts", part, expect, url=url)

    def causes(self, build, query=""):
        return call(self.team.ci, "GET", f"{self.path}/builds/{build}/report?{query}", within=self.within)["causes"]

    def verdict(self, build):
        return call(self.team.ci, "GET", f"{self.path}/builds/{build}/verdict", within=self.within)

    def excuse(self, build, chain):
        """The chain has its platforms and steps, as in a report."""
        call(self.team.lead, "POST", f"{self.path}/excuses", {**chain, "build": build, "reason": "Known"}, 201)

    def excuses(self):
        return call(self.team.ci, "GET", f"{self.path}/excuses")["items"]

    def set_baseline(self, build, expect=200):
        body = {"build": build, "reason": "Old debt"}
        return call(self.team.lead, "PUT", f"{self.path}/baseline", body, expect, self.within)

    def upload_baseline(self, build, upload):
        self.upload(build, upload)
        self.set_baseline(build)

    def expect_move_refused(self, build):
        assert self.set_baseline(build, 409)["code"] == "has_new_chains"

    def remove_baseline(self):
        call(self.team.lead, "DELETE", f"{self.path}/baseline", expect=204)


def names_in(chain):
    return [step["function"] for step in chain["steps"]]


def sizes_in(cause):
    return [len(chain["steps"]) for chain in cause["chains"]]


def wait_for_server(url):
    for _ in range(300):
        try:
            return urllib.request.urlopen(url + "/healthz").close()
        except OSError:
            time.sleep(0.1)
    raise SystemExit("the server didn't start")


@contextlib.contextmanager
def serving(port):
    """Runs a copy of the server, and gives its address."""
    url = f"{URL.rpartition(':')[0]}:{port}"
    server = subprocess.Popen([os.environ["PROGRAM"]], env={**os.environ, "ADMIN_TOKEN": ADMIN, "PORT": str(port)})
    try:
        wait_for_server(url)
        yield url
    finally:
        server.terminate()
        server.wait()


def run(*scenes):
    """Starts the server, and calls each scene in turn with a Team."""
    with serving(PORT):
        team = Team()
        for scene in scenes:
            scene(team)
