"""What the scripts here share. `run` starts the built program, and `call` prints how long a request takes."""
import contextlib, json, os, random, subprocess, time, urllib.error, urllib.request

URL, PORT, ADMIN = os.environ["URL"], int(os.environ["PORT"]), "the-admin-token-for-this-script"
MAX_FUNCTIONS, MAX_CALLS = 500_000, 2_000_000


def call(token, method, path, body=None, expect=200, quiet=False, url=URL):
    data = None if body is None else json.dumps(body, separators=(",", ":")).encode()
    headers = {"authorization": f"Bearer {token}", "content-type": "application/json"}
    began = time.monotonic()
    try:
        reply = urllib.request.urlopen(urllib.request.Request(url + path, data, headers, method=method))
    except urllib.error.HTTPError as refusal:
        reply = refusal
    text = reply.read()
    if not quiet:
        print(f"{time.monotonic() - began:6.2f} s  {method} {path}, {len(data or '')} bytes in, {len(text)} out")
    assert reply.status == expect, (method, path, reply.status, text[:300])
    return json.loads(text) if text else None


def wait_for_server(url):
    for _ in range(300):
        try:
            return urllib.request.urlopen(url + "/healthz").close()
        except OSError:
            time.sleep(0.1)
    raise SystemExit("the server didn't start")


def add_account(role):
    call(ADMIN, "POST", "/accounts", {"name": role, "role": role}, 201, quiet=True)
    return call(ADMIN, "POST", f"/accounts/{role}/token", {}, 201, quiet=True)["token"]


def build_of(platforms, names, slow, entries, calls):
    return {
        "platforms": platforms,
        "functions": [{"name": name, "slow": "disk"} if name in slow else {"name": name} for name in names],
        "entries": [{"function": name, "thread": "interface"} for name in entries],
        "calls": calls,
    }


def largest_build(seed=1):
    """As many functions, calls and platforms as are allowed, with nearly all in one recursion."""
    rng = random.Random(seed)
    platforms = [f"p{n}" for n in range(16)]
    names = [f"f{n}" for n in range(MAX_FUNCTIONS)]
    count = MAX_CALLS - 1000
    ends = zip(rng.choices(names, k=count), rng.choices(names, k=count))
    calls = [{"from": caller, "to": callee} for caller, callee in ends]
    for handed_off in rng.sample(calls, count // 10):
        handed_off["via"] = rng.choice(["background", "background_wait", "interface"])
    for limited in rng.sample(calls, count // 10):
        limited["platforms"] = rng.sample(platforms, 2)

    return build_of(platforms, names, set(names[::100]), names[1:1001], calls)


@contextlib.contextmanager
def serving(port):
    """Runs a copy of the server, and gives its address."""
    url = f"{URL.rpartition(':')[0]}:{port}"
    server = subprocess.Popen([os.environ["PROGRAM"]], env={**os.environ, "ADMIN_TOKEN": ADMIN, "PORT": str(port)})
    try:
        wait_for_server(url)
        yield url
    finally:
        server.terminate()
        server.wait()


def run(scene):
    """Calls scene(ci, lead) with those two accounts' tokens, on a server that has the app "paint"."""
    with serving(PORT):
        ci, lead = add_account("builder"), add_account("lead")
        call(ADMIN, "POST", "/apps", {"name": "paint"}, 201, quiet=True)
        scene(ci, lead)
