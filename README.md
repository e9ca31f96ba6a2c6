# Frozen Window Finder

A desktop app freezes when its interface thread, which draws the window and handles clicks, waits for a
disk or a network. This HTTP service finds the calls that can make that happen, on each operating system.
Your build uploads the app's functions and calls. Developers then read a report of what can freeze the
window, and your pipeline asks for a verdict on whether the build is clean.

## The words that it uses

- A **platform** is an operating system that the app is built for, such as `linux`.
- An **entry** is a function that the system starts, such as a click's handler.
- A **chain** is a series of calls that starts at an entry and ends in a slow function. Each function
  in it is a **step**. The window is **held** at a step that runs on the interface thread, or on a thread
  that the interface thread is waiting for.
- A **route** is a chain that can freeze the window on one platform. All of its calls exist there, and
  the window is held at its last step. It never comes back to a function, unless the window is held on
  just one of the two visits. So going round a recursion doesn't make a new route.
- A **cause** is a slow function that routes end in. A report groups its chains by cause.
- An **excuse** is a lead's decision to put up with one chain, on some platforms. It doesn't cover any
  other route to the same function.
- A **baseline** is a build whose routes a lead has accepted all at once, so that only new ones fail.
- A route is **open** on a platform if no excuse or baseline covers it there. A build is **clean** if it
  has no open route.

## Running it

The service keeps its data in Postgres 14 or later. These commands start it at port 8080, on a
development database that's kept from one run to the next. It logs to server.log.

```sh
export ADMIN_TOKEN=$(openssl rand -hex 16)
stet run 2> server.log &
until curl -s 127.0.0.1:8080/healthz; do sleep 1; done
```

In the same shell, the admin adds an app, an account for the build and one for a lead. The build then
uploads its calls, and the lead asks for the report.

```sh
api() { token=$1 url=127.0.0.1:8080$2; shift 2; curl -s "$url" -H "Authorization: Bearer $token" "$@"; echo; }

api $ADMIN_TOKEN /apps --json '{"name": "paint"}'
api $ADMIN_TOKEN /accounts --json '{"name": "ci", "role": "builder"}'
api $ADMIN_TOKEN /accounts --json '{"name": "ann", "role": "lead"}'
BUILDER=$(api $ADMIN_TOKEN /accounts/ci/token -X POST | cut -d'"' -f4)
LEAD=$(api $ADMIN_TOKEN /accounts/ann/token -X POST | cut -d'"' -f4)

api $BUILDER /apps/paint/builds/101 -X PUT --json '{
  "platforms": ["linux", "windows"],
  "functions": [{"name": "on_click"}, {"name": "save", "location": "doc.c:40"},
                {"name": "write", "slow": "disk"}],
  "entries": [{"function": "on_click", "thread": "interface"}],
  "calls": [{"from": "on_click", "to": "save", "via": "background", "platforms": ["linux"]},
            {"from": "on_click", "to": "save", "via": "background_wait", "platforms": ["windows"]},
            {"from": "save", "to": "write"}]}'

api $LEAD /apps/paint/builds/101/report
```

Both platforms hand `save` to a background thread, but only windows waits for it. So the report, which
comes on one line, has a single chain:

```json
{"causes": [{
  "function": "write", "slow": "disk", "platforms": ["windows"],
  "chains": [{"platforms": ["windows"], "steps": [
    {"function": "on_click", "via": "interface", "thread": "interface"},
    {"function": "save", "via": "background_wait", "thread": "awaited", "location": "doc.c:40"},
    {"function": "write", "via": "direct", "thread": "awaited"}]}],
  "has_more_chains": false}],
 "baseline": null}
```

Once the lead excuses that chain, the build's verdict says that it's clean.

```sh
api $LEAD /apps/paint/excuses --json '{
  "build": "101", "platforms": ["windows"], "reason": "Until the new saver lands",
  "steps": [{"function": "on_click", "via": "interface"},
            {"function": "save", "via": "background_wait"}, {"function": "write", "via": "direct"}]}'

api $BUILDER '/apps/paint/builds/101/verdict?needs=linux,windows'
```

```json
{"is_clean": true,
 "platforms": [{"platform": "linux", "causes": 0}, {"platform": "windows", "causes": 0}],
 "unused_excuses": [], "baseline": null}
```

Stop the server with `kill %1`. To deploy it, run `stet release`, which writes the program to out/. That
needs DATABASE_URL and ADMIN_TOKEN, and also takes HOST, PORT and HOSTS (the names that it answers to).

## The API

| Request | Who | What it does |
|-|-|-|
| `POST /accounts`, `GET /accounts` | admin | Adds or lists accounts. A `role` is `developer`, `builder` or `lead` |
| `POST` or `DELETE /accounts/:account/token` | admin | Replaces or revokes an account's token |
| `POST /apps` | admin | Adds an app |
| `PUT /apps/:app/builds/:build` | builder | Uploads a build. Sending it again is 200, and changing it is 409 |
| `POST /apps/:app/builds/:build/parts` | builder | Starts a build, or adds some platforms to it |
| `DELETE /apps/:app/builds/:build` | builder | Deletes a build, unless it's the baseline (409 `is_baseline`) |
| `GET /apps/:app/builds/:build/report` | all | Shows the shortest open routes, by cause |
| `GET /apps/:app/builds/:build/verdict` | all | Gives `is_clean`, each platform's count of causes, and the ids of excuses that match nothing in the build |
| `POST /apps/:app/excuses` | lead | Excuses one chain on some platforms, in all of the app's builds. Its `steps` can be pasted from a report |
| `DELETE /apps/:app/excuses/:id` | lead | Withdraws an excuse |
| `PUT /apps/:app/baseline` | lead | Makes a `build` the app's baseline, with a `reason` |
| `GET /apps/:app/baseline` | all | Gives its `build`, `reason`, `set_by` and `set_at`, or 404 |
| `DELETE /apps/:app/baseline` | lead | Removes the baseline |
| `GET /apps`, `/apps/:app/builds` or `/apps/:app/excuses` | all | Lists them |

Every request but `GET /healthz` needs a bearer token. A list or a report that has more gives a `next`,
to send back as `after`.

### Uploads

A function may be `slow`, on `disk` or `network`. An entry starts on the `interface` thread or a
`background` one. A call or an entry without `platforms` exists on all of the build's. A call's `via`
says how it gets there:

| `via` | The function runs | The window |
|-|-|-|
| `direct` (the default) | on the caller's thread | is held if the caller holds it |
| `background` | on another thread, and the caller carries on | isn't held |
| `background_wait` | on another thread, and the caller waits | is held if the caller holds it |
| `interface` | on the interface thread | is held |

### Parts

A part is an upload for some of a build's platforms, so that each platform's job can send its own, in
any order or at once. Its calls and entries without `platforms` exist on all of the part's. Functions
are matched by name. A `location` is given for the platforms of its upload or part.

| Answer | When |
|-|-|
| 201 | The part started the build, or was added to it. The answer describes the whole build |
| 409 `slow_differs` | The part and the build disagree on a function's `slow`. The message names it |
| 200 | It's a retry: the build has all of its functions and platforms, with just its entries and calls there |
| 409 `has_platform` | It isn't a retry, and the build has one of its platforms |
| 400 | It isn't a valid upload on its own, or the whole build would pass one of the limits below |
| 409 `is_baseline` | The build is the baseline, and the part has a route. Only a lead can add to what the baseline covers |

A `PUT` is compared with the whole build, in which each function has the first location that it was
given. A report or a verdict is about the parts that have arrived. Wait for them all before making a
build the baseline.

### Verdicts

Tell a verdict which platforms you expect, as in `verdict?needs=linux,windows`. If the build lacks any,
the answer is 409 `missing_platform`, which names them. Otherwise it's about the whole build. An empty
or invalid name gets 400, as does a query that has any name but `needs` and `baseline`, or has one
twice.

### Reports

A report has up to `limit` causes, which is 20 unless you say otherwise. Each has up to `chains` chains,
which is 3, and says whether it `has_more_chains`. Neither number can be over 100. Narrow it with
`platform`, `entry` or `function`. Each step shows its `thread`: `interface`, `background`, or `awaited`
for one that the interface thread is waiting for. Its `location` is the one for the first of its chain's
platforms, in order of name, that was given one. If none was, it's the function's first location.

### Baselines

A baseline covers a chain on a platform if its build has the same route there, excused or not. That
holds for all of the app's builds.

```sh
api $LEAD /apps/paint/baseline -X PUT --json '{"build": "101", "reason": "What we had in January"}'
```

- Reports and verdicts give the `baseline`'s name, or null. With `baseline=ignore`, they answer as if
  there were none.
- Each step's `new_on` lists those of the chain's platforms on which the baseline lacks that call or
  entry. The last step lists them all if the baseline lacks that function as that kind of slow work.
- Move the baseline to a later build to lock in its fixes. If that build isn't clean, the move gets
  409 `has_new_chains`, unless it says `"accept_new": true`.

## What can surprise you

- **Moving the baseline covers an excused route.** The move doesn't need `accept_new` for that
  route, and doesn't mention it. Withdrawing the excuse then no longer reopens it.
- **A baseline takes whichever build has that name now.** If a builder deleted the build and uploaded
  another after the lead read its report, the lead accepts routes that they never saw.
- **A handoff back into an excused chain is a recursion.** Say that `click, save, write` is excused, and
  `save` later starts a worker that hands `save` back to the interface thread. That freezes the window a
  second time, but the build is clean.
- **A second call from the same function is no new route,** since an upload doesn't tell call sites
  apart. If `save` gains another call of `write`, the old excuse or baseline covers it.
- **A forgotten entry hides its chains.** Chains start only at the entries that the upload lists. Nothing
  warns of a function that no entry reaches, even if it hands slow work to the interface thread.
- **A part that comes between two pages of a report can hide a cause from both.** The second page may
  repeat causes too, so start again from the first.
- **Without `needs`, a build can be clean because a part is missing,** whether that's late or was refused.

## Limits

| What | At most |
|-|-|
| A build | 16 platforms, 500,000 functions, 2,000,000 calls and entries, and 128 MiB |
| An app's excuses | 20,000, with 32 MiB of steps in all |
| The request for one excuse | 128 MiB. If a pasted chain gets 413, leave out its `new_on` |
| A report, a verdict, a part or a baseline's move | 2 minutes and 2 GiB |

A build that's sent in parts has the same limits, with what its parts share counted once. Its 128 MiB
are counted as if it were one compact upload in which no call or entry lists its `platforms`. Each of a
function's different locations counts once, as a `location` field would. A build's parts take turns, and
the wait counts toward their 2 minutes. Sixteen of the largest at once can take a minute, and several
gigabytes in all.

A build with at most 1,000 calls and 10,000 routes on each platform gets its answers in time however it
recurses, and whatever the baseline. These times are typical on four cores:

| Request | Time |
|-|-|
| A report or a verdict, with 200,000 handlers behind a dispatcher and thousands of excuses | under 1 s for each platform |
| Adding the largest part | about 5 s |
| A report on the largest build | 10 to 20 s |
| A report, a verdict or a move for the largest build, under a baseline as large | 15 to 60 s |

### What can still run out of time or memory

A request that passes its 2 minutes or 2 GiB fails, and never gives a partial answer. This is its status:

| Request | Out of time | Out of memory |
|-|-|-|
| A report or a verdict | 504 | 507 |
| A baseline's move | 503 | 500 |

A move that fails in its check leaves the baseline as it was, though its 500 says that it may have been
done. It does the work of a verdict, so trying again won't help. These are the known ways to run out:
- **Tangled recursion under a baseline,** in a build with more calls or routes than above. That takes a
  new call in or near a recursion with many ways in, where the ways to that call and the ways on from it
  keep crossing. An app whose 300 commands and their handlers call each other and the dispatcher, in
  1,800 calls and 90,000 routes, runs out of time. `baseline=ignore` and `accept_new` still work.
- **Very long chains,** whose time and memory can go by the square of their length. A report runs out of
  memory if a chain of over 20,000 steps forks at each of them, and may run out of time on one of over
  150,000. So may a verdict or a move, once a chain to the same slow function is excused or there's a
  baseline.
- **Thousands of excused or shown chains that each need a large search of their own,** even with no
  baseline. Chains share that work when the same functions stand in their way, as a dispatcher and its
  loop do. They can't if each blocks a large recursion by other functions.
- **A report that's too large to hold,** even of a small build, runs out of memory. Ask for a smaller
  `limit` or fewer `chains`.

## What's proved, and what's tested

These rules are proved for every build, set of excuses and baseline:
- **An upload** that's accepted gives a build with just the functions, platforms, entries and calls
  that it lists. Each entry and call is on just its own platforms.
- **Adding a part** drops nothing and makes nothing up. Each platform has just the routes of the part
  that brought it, in whatever order the parts came. Its locations are given for just its own
  platforms, and the other platforms keep theirs. Each function keeps its first location too.
- **A part's answer** is `slow_differs` exactly when it disagrees with the build on a function's
  `slow`. It's only added if its platforms are all new. It's only taken for a retry if the build has
  all of its functions and platforms, with just its entries and calls there.
- **A report makes nothing up.** Each chain meets the filters and ends in its cause's slow function.
  It's an open route on at least one platform that you asked about, and names just those where it is.
  Each cause has a chain, and names only platforms where it has an open route.
- **A step's location** is the one for the first of its chain's listed platforms that was given one, or
  else the function's first. That they're listed in order of name is only tested.
- **A report hides no cause.** Each open route that meets the filters has its cause listed, with that
  platform, on this page or a later one. Only a full page has a `next`.
- **A cause shows its shortest chains,** shortest first, and none twice. It only leaves one out if it
  has as many as you asked for, and it then says `has_more_chains`.
- **A verdict** is clean exactly when no route is open on any platform that the build has so far. Its
  counts are exact. It's given exactly when the build has every platform in `needs`, and otherwise just
  the missing ones are named. Reading `needs` from the query is only tested.
- **An excuse** passes the check of its chain exactly when that's a route in the named build, on each
  of the excuse's platforms. It covers that chain on those platforms, and nothing else. It's listed as
  unused exactly when its chain is a route on none of them.
- **A baseline** covers a chain on a platform exactly when its own build has that route there. So it
  hides no other route, and none that it covers is shown or counted.
- **The checks for a lead and a builder** each pass just the callers who are signed in with that role.
  Finding a token's role, and making the right check for each request, are only tested.

The proofs have two limits:
- They start once the JSON or the saved rows have been read, and stop before anything is saved or sent.
- They don't promise an answer. A request that runs out of time or memory fails with no report or
  verdict, and that small builds and busy dispatchers get theirs in time is only tested. Most of the
  search's shortcuts are checked each time they're worked out, and a wrong one would fail the request too.

The following are only tested, against a plain model that tries every route. One such test takes random
uploads, parts, excuses, withdrawals and baselines in two apps through the server and its database:
- Reading JSON, accepting a valid upload, saving and loading, and keeping apps apart.
- That the handlers give the proved functions the right build, excuses and baseline, and send their
  answers. That includes `baseline=ignore`, and which moves of the baseline are refused.
- That every retry of a part is known for one, that a part within the limits is added, that a `PUT`
  of the same whole gets 200, and which parts the baseline's build refuses.
- Each step's `thread` and `new_on`, the order of causes and of ties, and that
  `has_more_chains` is false when there are no more.

The rest is only tested by examples. That takes in refusing a bad upload or filter, signing in, the role
that each request needs, retries, writes at the same time, quotas, and the limits on a build's parts. It
also takes in the locations of a build that was stored before they had platforms, and the time that the
largest builds, parts, excuses and baselines take. That no part is lost is tested with parts that race
each other, a deletion and a baseline, under faults, and on two copies of the server.

`stet prove` checks the proofs, and `stet test --scripts` runs the tests. The scripts in slow/ take too
long for that, and say how to run them by hand.
