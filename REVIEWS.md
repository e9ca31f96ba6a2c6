# Reviews

## 2027-01-08, at 14b597b

### Bugs

**1. Under a baseline, a build of 63 functions gets no verdict or report.**

Input: one platform, the interface entry `main`, and `write`, which is slow on disk. Every call is
direct, and N runs from 0 to 29.
- In build 1, `main` calls `dispatch` and each `cmdN`, and `dispatch` calls each `onN`. Each `cmdN`
  calls `write`, its own `onN`, and `dispatch`, as a dialog would. A lead makes this the baseline.
- Build 2 is the same, but each `onN` also calls its own `cmdN`. It has 181 calls.

Right answer: within seconds, build 2 isn't clean, and has the one cause `write`, by chains such as
`main, dispatch, on0, cmd0, write`. Moving the baseline to it gets 409 `has_new_chains`. It has just
930 routes, of which 900 are new, and a script that tries every route lists them all. SPEC.md promises
to catch new arrivals.

What it did: the verdict and the report, even with `limit=1&chains=1`, each ran for 2 minutes and got
504. The move failed after 2 minutes too. With `baseline=ignore`, the report took under 0.01 s. The
verdict's time doubles with each handler: 2 s for 20, and 9 s for 22. Two other shapes with a
dispatcher did the same.

README.md warns of tangled recursion, and the baseline's ticket let that fail. I count this anyway, as
minutes of work where seconds would do: the warning's only example has 5,000 functions, and this is a
small app whose dialogs run the dispatcher again. Its team can't see which chains are new, and
`accept_new` would accept them unseen.

**2. (Minor.) A baseline's move that runs out of time gets 503.** The input is a lead's `PUT` of the
baseline to build 2 above. README.md says that such a request gets 504 or 507. It got 503, "it can't be
done now", which is the status of a database outage and invites a retry that can't succeed. I saw this
once, while seven verdicts and reports of that build were running.

### Known gaps, for the owner to decide

Each behaves as README.md or NOTES.md says, but could hurt a user.
- **A missing or refused part leaves a clean verdict.** Linux's part is clean, and its `write` isn't
  slow. Windows's has `click, save, write` (disk), and gets 409 `slow_differs`. The verdict says
  `"is_clean": true`, and only its list of platforms shows that windows is missing. It's the same before
  a part arrives, and after a late one gets 409 `is_baseline`.
- **An excuse hides a new way back into its own chain.** With `click, save, write` excused, a later
  build has `save` start a background `worker`, which hands `done` to the interface thread, which calls
  `save`. That freezes the window a second time, but counts as a recursion, so the build is clean.
- **A forgotten entry gives a clean verdict.** If `timer` hands `save` to the interface thread, but
  isn't an entry and has no caller, nothing warns of it.
- **A part that arrives between two pages can hide a cause from both.** Page 1 had `w1`. A part then
  brought `fetch`, and page 2 had `w1` and `w2`.

### What else I tried, and found right
- 2,364 random apps against a model of my own, with parts and their retries racing on two copies of
  the server, then excuses, baselines, moves, pages, the entry filter, `thread` and `new_on`.
- The real call graphs of Postgres, gdb, git and bash, under more than 10,000 baselines that each lacked
  1 to 30 calls. No answer took over 3 s. I checked only their status and time.
- Every write from a stranger and from each role. Odd and 4,096-byte names in uploads, filters and
  excuses. JSON that's cut short, doubled or has a key twice, and bad queries.
- Parts that make exactly 128 MiB, 500,000 functions and 2,000,000 calls and entries, and one more of
  each. A report of 10,000 long chains. A chain that forks 25,000 times gets 507, as README.md says.
- 32 excuses, 64 parts and 64 verdicts at once. Killing the server among sixteen parts lost none that
  it had accepted. Eight requests that were stuck on bug 1 didn't hold up another app.
