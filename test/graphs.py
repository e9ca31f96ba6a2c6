"""The builds that the scripts here upload. A pair is a direct call, as (caller, callee)."""
import random

MAX_FUNCTIONS, MAX_CALLS = 500_000, 2_000_000


def build_of(platforms, names, slow, entries, calls):
    return {
        "platforms": platforms,
        "functions": [{"name": name, "slow": "disk"} if name in slow else {"name": name} for name in names],
        "entries": [{"function": name, "thread": "interface"} for name in entries],
        "calls": calls,
    }


def build_from(pairs, slow, entry="main", platforms=("linux",), spares=()):
    """A build with one entry. Nothing calls its spare functions."""
    names = sorted({entry, *spares} | {name for pair in pairs for name in pair})
    return build_of(platforms, names, slow, [entry], [{"from": caller, "to": callee} for caller, callee in pairs])


def numbered(prefix, count):
    return [f"{prefix}{n}" for n in range(count)]


def line(names):
    """Each function calls the next."""
    return list(zip(names, names[1:]))


def deep(count):
    """One chain through the functions f0 and on. Returns its calls, and the function that it ends in."""
    names = numbered("f", count)
    return line(names), names[-1]


def dialogs(handlers):
    """main runs a dispatcher. Each of its handlers opens a dialog, which runs the dispatcher again."""
    pairs = [("main", "dispatch"), ("dialog", "dispatch")]
    return pairs + [pair for name in handlers for pair in line(["dispatch", name, "dialog"])]


def largest_build(seed=1):
    """As many functions, calls and platforms as are allowed, with nearly all in one recursion."""
    rng = random.Random(seed)
    platforms = numbered("p", 16)
    names = numbered("f", MAX_FUNCTIONS)
    count = MAX_CALLS - 1000
    ends = zip(rng.choices(names, k=count), rng.choices(names, k=count))
    calls = [{"from": caller, "to": callee} for caller, callee in ends]
    for handed_off in rng.sample(calls, count // 10):
        handed_off["via"] = rng.choice(["background", "background_wait", "interface"])
    for limited in rng.sample(calls, count // 10):
        limited["platforms"] = rng.sample(platforms, 2)

    return build_of(platforms, names, set(names[::100]), names[1:1001], calls)
