# Frozen Window Finder

An HTTP service that follows a desktop app's calls on each operating system, to find slow work that
can end up on the thread that draws its window. Builds upload their functions and calls. Developers
get the shortest offending chains, grouped by the slow function that they end in. Leads excuse known
chains one at a time, or accept all that one build has as a baseline. Either way, a new route to the
same function is still caught.

## Running it

It keeps its data in Postgres 14 or later. `stet release` writes a release to out/, which needs
DATABASE_URL and ADMIN_TOKEN, and takes HOST, PORT and HOSTS (the names that it answers to). To try
it on a development database, at port 8080:

    export ADMIN_TOKEN=$(openssl rand -hex 16)
    stet run

Then, in a shell that has the same ADMIN_TOKEN:

```sh
api() { token=$1 path=$2; shift 2; curl -s "127.0.0.1:8080$path" -H "Authorization: Bearer $token" "$@"; echo; }

api $ADMIN_TOKEN /apps --json '{"name": "paint"}'
api $ADMIN_TOKEN /accounts --json '{"name": "ci", "role": "builder"}'
api $ADMIN_TOKEN /accounts --json '{"name": "ann", "role": "lead"}'
CI=$(api $ADMIN_TOKEN /accounts/ci/token -X POST | cut -d'"' -f4)
ANN=$(api $ADMIN_TOKEN /accounts/ann/token -X POST | cut -d'"' -f4)

api $CI /apps/paint/builds/101 -X PUT --json '{
  "platforms": ["linux", "windows"],
  "functions": [{"name": "on_click"}, {"name": "save", "location": "doc.c:40"},
                {"name": "write", "slow": "disk"}],
  "entries": [{"function": "on_click", "thread": "interface"}],
  "calls": [{"from": "on_click", "to": "save", "via": "background", "platforms": ["linux"]},
            {"from": "on_click", "to": "save", "via": "background_wait", "platforms": ["windows"]},
            {"from": "save", "to": "write"}]}'

api $ANN /apps/paint/builds/101/report    # one chain to write, on windows only

api $ANN /apps/paint/excuses --json '{
  "build": "101", "platforms": ["windows"], "reason": "Until the new saver lands",
  "steps": [{"function": "on_click", "via": "interface"},
            {"function": "save", "via": "background_wait"}, {"function": "write", "via": "direct"}]}'

api $CI '/apps/paint/builds/101/verdict?needs=linux,windows'    # "is_clean":true
```

## The API

| Route | Who | What it does |
|-|-|-|
| `POST /accounts`, `GET /accounts` | admin | Adds or lists accounts. A `role` is `developer`, `builder` or `lead` |
| `POST` or `DELETE /accounts/:account/token` | admin | Replaces or revokes an account's token |
| `POST /apps` | admin | Adds an app |
| `PUT /apps/:app/builds/:build` | builder | Uploads a build. Sending it again is 200, and changing it is 409 |
| `POST /apps/:app/builds/:build/parts` | builder | Starts a build, or adds some platforms to it |
| `DELETE /apps/:app/builds/:build` | builder | Deletes a build, unless it's the baseline (409 `is_baseline`) |
| `GET /apps/:app/builds/:build/report` | all | The shortest chains that aren't excused or covered by the baseline, by cause |
| `GET /apps/:app/builds/:build/verdict` | all | `is_clean`, each platform's count of causes, and the ids of excuses that match nothing in the build |
| `POST /apps/:app/excuses` | lead | Excuses one chain on some platforms, in all of the app's builds. Its `steps` can be pasted from a report |
| `DELETE /apps/:app/excuses/:id` | lead | Withdraws an excuse |
| `PUT /apps/:app/baseline` | lead | Makes a `build` the app's baseline, with a `reason` |
| `GET /apps/:app/baseline` | all | Its `build`, `reason`, `set_by` and `set_at`, or 404 |
| `DELETE /apps/:app/baseline` | lead | Removes the baseline |
| `GET /apps`, `/apps/:app/builds` or `/apps/:app/excuses` | all | Lists them |

Every route but `GET /healthz` needs a bearer token. A list or a report that has more gives a `next`,
to send back as `after`.

**An upload.** A function may be `slow`, on `disk` or `network`. An entry is a function that the
system starts, on the `interface` thread or a `background` one. A call or an entry without
`platforms` exists on all of the build's. A call's `via` says how it gets there:

| `via` | The function runs | The window |
|-|-|-|
| `direct` (the default) | on the caller's thread | is held if the caller holds it |
| `background` | on another thread, and the caller carries on | isn't held |
| `background_wait` | on another thread, and the caller waits | is held if the caller holds it |
| `interface` | on the interface thread | is held |

**A part** is an upload for some of a build's platforms, so that each platform's job can send its
own, in any order or at once. Its calls and entries without `platforms` exist on all of the part's.
Functions are matched by name. A `location` is given for the platforms of its upload or part.

| Answer | When |
|-|-|
| 201 | The part started the build, or was added to it. The answer describes the whole build |
| 409 `slow_differs` | The part and the build disagree on a function's `slow`. The message names it |
| 200 | It's a retry: the build has all of its functions and platforms, with just its entries and calls there |
| 409 `has_platform` | It isn't a retry, and the build has one of its platforms |
| 400 | It isn't a valid upload on its own, or the whole build would pass a limit under Sizes |
| 409 `is_baseline` | The build is the baseline, and the part has a chain that can freeze the window. Only a lead can add to what the baseline covers |

A `PUT` is compared with the whole build, in which each function has the first location that it was
given. A report or a verdict is about the parts that have arrived. Wait for them all before making a
build the baseline.

**A verdict** should be told which platforms you expect, as in `verdict?needs=linux,windows`. If the
build lacks any, the answer is 409 `missing_platform`, which names them. Otherwise it's about the whole
build. An empty or invalid name gets 400, as does a query that has any name but `needs` and `baseline`,
or has one twice.

**A report** has up to `limit` causes (20, at most 100), each with up to `chains` chains (3, at most
100) and `has_more_chains`. Narrow it with `platform`, `entry` or `function`. Each step shows its
`thread`: `interface`, `background`, or `awaited` for one that the interface thread is waiting for.
Its `location` is the one for the first of its chain's platforms, in order of name, that was given one.
If none was, it's the function's first location.

**A baseline** covers a chain on a platform if its build has the same route there. A covered chain
counts as excused in all of the app's builds, so only new arrivals fail.

    api $ANN /apps/paint/baseline -X PUT --json '{"build": "101", "reason": "What we had in January"}'

- Reports and verdicts give the `baseline`'s name, or null. With `baseline=ignore`, they answer as if
  there were none.
- Each step's `new_on` lists those of the chain's platforms on which the baseline lacks that call or
  entry. The last step lists them all if the baseline lacks that function as that kind of slow work.
- Move the baseline to a later build to lock in its fixes. If that build isn't clean, the move gets
  409 `has_new_chains`, unless it says `"accept_new": true`.

**Sizes.** A build may have 16 platforms, 500,000 functions and 2,000,000 calls and entries, in 128
MiB. A report on one that large took 8 to 18 s, by the machine, and under 1 GB. It took 47 to 70 s
when nearly all of the build lay in one recursion behind a dispatcher. An app may have 20,000 excuses,
with 32 MiB of steps, and each is sent in at most 128 MiB.

A build that's sent in parts has the same limits, with what its parts share counted once. Its 128 MiB
are counted as if it were one compact upload in which no call or entry lists its `platforms`. Each
of a function's different locations counts once, as a `location` field would. The largest part took 4 to
6 s, or 14 s to be refused by the baseline's build. A build's parts take turns, and the wait counts
toward their 2 minutes. Sixteen of the largest at once took 58 s, and 6.4 GB in all.

Against a baseline as large, the largest build took 15 to 57 s for a report, a verdict or a move, and
under 1 GB. The number of covered routes seldom matters: with 2^60 of them behind a dispatcher that
200,000 handlers' dialogs run again, an answer took under a second.

A build with at most 1,000 calls and 10,000 routes on each platform gets its answers however it recurses,
and whatever the baseline. On 16 platforms, the tangles that were tried took under 2 s, and a report of
10,000 chains of 700 steps took 18 s. A busy dispatcher is no trouble either. With 200,000 callers or
handlers, several ways in and 20,000 excuses, an answer took at most a second for each platform.

**What can still run out of time or memory.** A request has 2 minutes and 2 GiB. Past either, it fails,
and is never cut short:

| Request | Out of time | Out of memory |
|-|-|-|
| A report or a verdict | 504 | 507 |
| A baseline's move | 503 | 500 |

A move that fails in its check leaves the baseline as it was, though its 500 says that it may have been
done. It does the work of a verdict, so trying again won't help. These can do it:
- **Tangled recursion under a baseline,** in a build with more calls or routes than above. That takes a
  new call in or near a recursion with many ways in, where the ways to that call and the ways on from it
  keep crossing. An app whose 300 commands and their handlers call each other and the dispatcher, in
  1,800 calls and 90,000 routes, runs out of time. `baseline=ignore` and `accept_new` still work.
- **Very long chains,** whose time and memory can go by the square of their length. A report runs out of
  memory if a chain of over 20,000 steps forks at each of them, and may run out of time on one of over
  150,000. So may a verdict or a move, once a chain to the same slow function is excused or there's a
  baseline.
- **Thousands of excused or shown chains that each need a large search of their own,** even with no
  baseline. Chains share that work when the same functions stand in their way, as a dispatcher and its
  loop do. They can't if each blocks a large recursion by other functions.
- **A report that's too large to hold,** even of a small build, runs out of memory. One of 530 MB was
  sent. Ask for a smaller `limit` or fewer `chains`.

`new_on` counts toward an excuse's 128 MiB, so leave it out of a chain of over 10,000 steps that gets 413.

## What's proved, and what's tested

A *route* is a chain that can freeze the window on one platform. It starts at a listed entry, all of
its calls exist on that platform, and it ends in a slow function with the window held. It never comes
back to a function, unless the window is held on just one of the two visits. So a new way round a
recursion isn't a new route. A route is *open* on a platform if no excuse or baseline covers it there.

Proved, for every build, set of excuses and baseline:
- **An upload** that's accepted gives a build with just the functions, platforms, entries and calls
  that it lists. Each entry and call is on just its own platforms.
- **Adding a part** drops nothing and makes nothing up. Each platform has just the routes of the part
  that brought it, in whatever order the parts came. Its locations are given for just its own
  platforms, and the other platforms keep theirs. Each function keeps its first location too.
- **A part's answer** is `slow_differs` exactly when it disagrees with the build on a function's
  `slow`. It's only added if its platforms are all new. It's only taken for a retry if the build has
  all of its functions and platforms, with just its entries and calls there.
- **A report makes nothing up.** Each chain meets the filters and ends in its cause's slow function.
  It's an open route on at least one platform that you asked about, and names just those where it is.
  Each cause has a chain, and names only platforms where it has an open route.
- **A step's location** is the one for the first of its chain's listed platforms that was given one, or
  else the function's first. That they're listed in order of name is only tested.
- **A report hides no cause.** Each open route that meets the filters has its cause listed, with that
  platform, on this page or a later one. Only a full page has a `next`.
- **A cause shows its shortest chains,** shortest first, and none twice. It only leaves one out if it
  has as many as you asked for, and it then says `has_more_chains`.
- **A verdict** is clean exactly when no route is open on any platform that the build has so far. Its
  counts are exact. It's given exactly when the build has every platform in `needs`, and otherwise just
  the missing ones are named. Reading `needs` from the query is only tested.
- **An excuse** passes the check of its chain exactly when that's a route in the named build, on each
  of the excuse's platforms. It covers that chain on those platforms, and nothing else. It's listed as
  unused exactly when its chain is a route on none of them.
- **A baseline** covers a chain on a platform exactly when its own build has that route there. So it
  hides no other route, and none that it covers is shown or counted.
- **The checks for a lead and a builder** each pass just the callers who are signed in with that role.
  Finding a token's role, and making the right check for each request, are only tested.

The proofs have two limits:
- They start once the JSON or the saved rows have been read, and stop before anything is saved or sent.
- They don't promise an answer. A request that runs out of time or memory fails with no report or
  verdict, and that small builds and busy dispatchers get theirs in time is only tested. Most of the
  search's shortcuts are checked each time they're worked out, and a wrong one would fail the request too.

Only tested, against a plain model that tries every route. One such test takes random uploads,
parts, excuses, withdrawals and baselines in two apps through the server and its database:
- Reading JSON, accepting a valid upload, saving and loading, and keeping apps apart.
- That the handlers give the proved functions the right build, excuses and baseline, and send their
  answers. That includes `baseline=ignore`, and which moves of the baseline are refused.
- That every retry of a part is known for one, that a part within the limits is added, that a `PUT`
  of the same whole gets 200, and which parts the baseline's build refuses.
- Each step's `thread` and `new_on`, the order of causes and of ties, and that
  `has_more_chains` is false when there are no more.

Only tested, by examples: refusing a bad upload or filter, signing in, which role each request needs,
retries, writes at the same time, quotas, the limits on a build's parts, the locations of a build that
was stored before they had platforms, and the time that the largest builds, parts, excuses and
baselines take. That no part is lost is tested with parts that race each other, a deletion and a
baseline, under faults, and on two copies of the server. slow/ has the sizes that take too long for
`stet test --scripts`.
