# Reviews

## 2027-01-08, at 14b597b

### Bugs

**1. Under a baseline, a build of 63 functions gets no verdict or report.**

Input: one platform, the interface entry `main`, and `write`, which is slow on disk. Every call is
direct, and N runs from 0 to 29.
- In build 1, `main` calls `dispatch` and each `cmdN`, and `dispatch` calls each `onN`. Each `cmdN`
  calls `write`, its own `onN`, and `dispatch`, as a dialog would. A lead makes this the baseline.
- Build 2 is the same, but each `onN` also calls its own `cmdN`. It has 181 calls.

Right answer: within seconds, build 2 isn't clean, and has the one cause `write`, by chains such as
`main, dispatch, on0, cmd0, write`. Moving the baseline to it gets 409 `has_new_chains`. It has just
930 routes, of which 900 are new, and a script that tries every route lists them all. SPEC.md promises
to catch new arrivals.

What it did: the verdict and the report, even with `limit=1&chains=1`, each ran for 2 minutes and got
504. The move failed after 2 minutes too. With `baseline=ignore`, the report took under 0.01 s. The
verdict's time doubles with each handler: 2 s for 20, and 9 s for 22. Two other shapes with a
dispatcher did the same.

README.md warns of tangled recursion, and the baseline's ticket let that fail. I count this anyway, as
minutes of work where seconds would do: the warning's only example has 5,000 functions, and this is a
small app whose dialogs run the dispatcher again. Its team can't see which chains are new, and
`accept_new` would accept them unseen.

**2. (Minor.) A baseline's move that runs out of time gets 503.** The input is a lead's `PUT` of the
baseline to build 2 above. README.md says that such a request gets 504 or 507. It got 503, "it can't be
done now", which is the status of a database outage and invites a retry that can't succeed. I saw this
once, while seven verdicts and reports of that build were running.

### Known gaps, for the owner to decide

Each behaves as README.md or NOTES.md says, but could hurt a user.
- **A missing or refused part leaves a clean verdict.** Linux's part is clean, and its `write` isn't
  slow. Windows's has `click, save, write` (disk), and gets 409 `slow_differs`. The verdict says
  `"is_clean": true`, and only its list of platforms shows that windows is missing. It's the same before
  a part arrives, and after a late one gets 409 `is_baseline`.
- **An excuse hides a new way back into its own chain.** With `click, save, write` excused, a later
  build has `save` start a background `worker`, which hands `done` to the interface thread, which calls
  `save`. That freezes the window a second time, but counts as a recursion, so the build is clean.
- **A forgotten entry gives a clean verdict.** If `timer` hands `save` to the interface thread, but
  isn't an entry and has no caller, nothing warns of it.
- **A part that arrives between two pages can hide a cause from both.** Page 1 had `w1`. A part then
  brought `fetch`, and page 2 had `w1` and `w2`.

### What else I tried, and found right
- 2,364 random apps against a model of my own, with parts and their retries racing on two copies of
  the server, then excuses, baselines, moves, pages, the entry filter, `thread` and `new_on`.
- The real call graphs of Postgres, gdb, git and bash, under more than 10,000 baselines that each lacked
  1 to 30 calls. No answer took over 3 s. I checked only their status and time.
- Every write from a stranger and from each role. Odd and 4,096-byte names in uploads, filters and
  excuses. JSON that's cut short, doubled or has a key twice, and bad queries.
- Parts that make exactly 128 MiB, 500,000 functions and 2,000,000 calls and entries, and one more of
  each. A report of 10,000 long chains. A chain that forks 25,000 times gets 507, as README.md says.
- 32 excuses, 64 parts and 64 verdicts at once. Killing the server among sixteen parts lost none that
  it had accepted. Eight requests that were stuck on bug 1 didn't hold up another app.

## 2027-01-09, at 4b03464

This looked where the review above didn't. Its two bugs are still open. In the inputs, `main` is the one
entry, on the interface thread, every call is direct, and each slow function is slow on disk.

### Bugs

**1. With no baseline, excuses within the quota leave a build with no verdict or report.**

Input: one platform, and the slow function `write`. `main` calls `dispatch`, which calls 50,000
handlers `onN`. Each handler calls `dispatch` again, and the first 4,000 also call `write`. A lead has
excused all 4,000 routes `main, dispatch, onN, write`. I posted those against an earlier build, which
had just those calls.

Right answer: the build is clean, and its report is empty (rule 8 in NOTES.md). It has a tenth of the
functions that README.md allows, and a fifth of the excuses. Under Sizes, README.md warns of 507 only
for tangled recursion under a baseline, and for chains of over 20,000 steps. These have four.

What it did: the verdict and the report, even with `limit=1&chains=1`, each got 507 in about 2 s, for
needing more than 2 GiB. So the pipeline fails for as long as the excuses stand.
- With 25,000 handlers, the verdict was clean after 7 s. With 200,000, 1,000 excuses were enough to fail.
- It needs no recursion. Keep just the 4,000 handlers, without their calls of `dispatch`, and have `main`
  call 50,000 functions `wN` that each call `dispatch`. That build has open routes, and got 507 for both.
- A baseline that covers the excused routes gets round it: the verdict then took 0.15 s.

**2. With no baseline, a second way into the dispatcher turns a second into minutes, and then 504.**

Input: three platforms, and 100 slow functions `slow0` to `slow99`. `main` calls `run_loop`, which calls
`dispatch` and `on_timer`. `dispatch` calls 200,000 handlers `onN`. Those and `on_timer` each call
`dialog`, which calls `run_loop`. `main` also calls `dispatch` itself, as an app does to flush its events
at startup.
- (a) The first 5,000 handlers each call the slow function numbered N mod 100. There are no excuses. Ask
  for the report with `limit=100&chains=100`.
- (b) Just the first 3,000 do. Both routes through each, with and without `run_loop`, are excused on all
  three platforms. Ask for the verdict.

Right answer: within seconds, (a) has 100 causes with 100 chains each, of four or five steps, and (b) is
clean. Without the call from `main` to `dispatch`, each took under a second. README.md's slowest report
without a baseline is 47 s, on a build with five times the calls, and it warns of 504 there only for very
long chains.

What it did: both ran for 2 minutes and got 504. The default report for (a) took 0.25 s, but `chains=100`
alone took 50 s. Smaller builds are slow too: (a) took 5 s with 5,000 handlers, 19 s with 20,000 and 51 s
with 50,000, and (b) took 11 s with 20,000.

**3. (Minor.) A baseline's move that runs out of memory gets 500.** The input is bug 1's app, with a
baseline that has no routes, and a lead's `PUT` of the baseline to bug 1's build. README.md says that a
request which exhausts its 2 GiB gets 507. This got 500, "it may have been done, so check before you try
again", though it failed in the check. It's the counterpart of bug 2 in the review above.

### Known gaps, for the owner to decide

Each behaves as the ticket, README.md or NOTES.md says, but could hurt a user.
- **Moving the baseline makes a temporary excuse permanent.** Build 2 adds `main, export, write`, which a
  lead excuses for one release. The baseline moves to build 2 without `accept_new`, and says nothing of
  the excuse. Withdrawing it then gets 204, but the build stays clean.
- **A lead can accept routes that they never saw.** A lead reads build 1's report. A builder then deletes
  it, and uploads another build 1 with one more route. The lead's first baseline names build 1, and so
  covers that route too. A baseline's `PUT` can't say which upload was read.
- **A chain can show another platform's source file.** Linux's part puts `save` at `file_posix.c:10`, and
  windows's at `file_win.c:80`. A chain that's only on windows shows `file_posix.c:10`.
- **An excuse hides a second call from the same function.** With `main, save, write` excused, a build in
  which `save` calls `write` twice is clean.

### What else I tried, and found right
- The database cut off, silent, and dropping connections at random, through a proxy. Requests got 503, and
  then recovered. With retries, 480 parts and 299 excuses were each kept once, and 300 verdicts agreed.
- Upgrading a database that was written at 69b3a6c, before baselines and parts. Its report, verdict and
  excuses were the same, and its build took a retry, a part and a baseline.
- The real call graphs of GTK, LLVM, GCC, Z3, Docker and five more, under baselines that lacked 1 to 10,000
  calls. Also 15,676 excuses on GTK's and 6,902 on GCC's, pasted from their reports. No answer took a
  second, so bugs 1 and 2 came only from shapes that I made. I checked only these answers' status and time.
- Hundreds of excuses, withdrawals, uploads, parts, moves and deletions, 4 to 64 at a time. None got a 5xx.
- Paging each list, and deleting builds between pages. Names such as `null`, `NULL` and `1e5`, odd reasons,
  and another app's excuse id. Uploads that are chunked, cut off, gzipped, not UTF-8, deeply nested, or
  nearly 128 MiB of `platforms` lists.
- A token that's revoked while its excuse is being sent. The excuse was saved 1 s later, and refused 40 s
  later, which is the server library's way.
- A query's unknown name is ignored, as is an empty `platform=`, `entry=` or `function=`. So a verdict with
  `platform=linux` is about every platform. None of that hid a chain.
