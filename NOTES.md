# Notes

## Rules that must always hold
In 4, 5, 7 and 8, a route that the app's baseline covers on a platform counts as excused there.

1. Every call in a chain that I'm shown exists on each platform that the chain names.
2. Work that's handed to a background thread isn't reported, unless the caller waits for it or it's
   handed back to the interface thread.
3. Excusing one chain never hides a different route to the same slow function, or the same route on
   another platform or in another app.
4. A build is never called clean while a chain that nobody excused can freeze its window.
5. The chains that I'm shown for a slow function are the shortest that aren't excused.
6. Only a lead can excuse a chain.
7. A chain that I'm shown ends in its cause's slow function, and isn't excused on a platform that it
   names.
8. A build is called clean once every route that can freeze its window is fixed or excused.
9. A baseline never hides a route that its build doesn't have on that platform, even one that shares
   its entry, its slow function or most of its calls.
10. A route that the baseline covers on a platform is never shown or counted there, unless I ask to
    ignore the baseline.
11. Only a lead can change what the baseline covers.
12. A build that's sent in parts has the same chains as if it were sent whole, in whatever order the
    parts arrive.
13. No accepted part is lost, even when several arrive at once, and a refused one changes nothing.
14. A build is never called clean while it lacks a platform that I said it needs.
15. A step never shows another platform's location when one of its chain's own platforms was given one.
16. A faster answer is still exact: no open route is hidden, and the chains that I'm shown are still the
    shortest.

## Other rules
- A "shared cause" is the slow function that chains end in. A report has one group for each, with its
  shortest chains.
- Going round a recursion isn't a different route. A chain may come to a function twice only if the
  window is waiting on one visit and not on the other. So once `click, save, write` is excused, a
  later `click, save, export, save, write` isn't reported, even if `export` runs on an awaited thread.
- A second call from the same function isn't a different route, since an upload doesn't tell call
  sites apart. If `save` gains another call of `write`, the old excuse or baseline covers it.
- A baseline is the only way to accept many routes at once. An excuse is for one chain, and there are
  no patterns.
- Chains start only at the entries that the build lists. A function that no entry reaches on a
  platform is dead there, even if it hands work to the interface thread.
- The users are one company, and a role holds for every app on the server. Nothing limits how many
  builds are kept, or how many reports one caller runs at once.
- Real chains don't run to tens of thousands of steps. Such a build is accepted, but its report or
  verdict can run out of memory or time, as README.md says under Sizes.
- A chain is known by its functions' names, its handoffs and its kind of slow work. If any of those
  changes, it's a new chain, which the old excuse doesn't cover. A change of `location` doesn't count.
- Two calls between the same functions with the same `via` are one call, on the platforms of both.
- A chain's length is its number of steps. Causes are in order of name, and ties between chains
  don't depend on the order of the upload. They may fall another way with other filters, pages, excuses
  or baselines, or once a search has taken long enough to turn to a faster method.
- A chain carries on through a slow function, so any slow function that it calls is a cause too.
- An upload is refused whole if it has an unknown field, an unlisted function or platform, a function
  or platform that's listed twice, an empty list of platforms, or a platform with no entry.
- A part is checked in this order: as an upload (400), `slow_differs`, a retry or `has_platform`, the
  whole build's limits (400), and `is_baseline`.
- The baseline's build refuses a part that has a route, since a builder could otherwise widen what the
  baseline covers. A retry still gets 200, and a part that has no route is still added.
- The 128 MiB of a build that's sent in parts leave out its calls' and entries' `platforms`, and any
  spaces, escapes or default values. So a build may be accepted in parts that's too long to `PUT`.
- A build doesn't say which platforms it's waiting for: whoever asks for the verdict does. Without
  `needs`, a build can be clean until another part comes.
- A verdict is checked in this order: its query (400), the app and the build (404), and `needs` (409).
- Locations make no difference to whether a part is a retry, and a retry doesn't add one.
- In a build that was stored before locations had platforms, each counts as given for all the platforms
  that the build had then, and not for a later part's.
- Any builder may add a part to any build. A part for a build that's been deleted starts a new one.
- A report's filter that names nothing in the build is refused, and doesn't give an empty report.
- A report's `next` is a position in that build, and means nothing in another. If a part is added
  between two pages, the second may repeat causes, and the first lacks the part's. An `after` that's
  past the last cause gives an empty page.
- An excuse needs a reason, and its chain has to offend in the named build on each of its platforms,
  without going round a recursion (422 if not). It's refused with 409 if another already covers the
  chain on one of them.
- A verdict calls an excuse unused if its chain is a route on none of the excuse's platforms. That
  includes any saved excuse that goes round a recursion.
- An excuse lasts until it's withdrawn, even if its build is deleted or its lead's token is revoked.
  Reports and verdicts use today's excuses, even for an old build.
- A baseline covers a chain on a platform exactly when it's a route on the platform of that name in
  the baseline's build, excused or not. Reports and verdicts use today's baseline, even for an old build.
- A baseline makes no difference to which excuses are accepted, refused or called unused.
- A baseline only moves to a build that's clean under it and today's excuses, unless the lead says
  `accept_new`. If the baseline, the build or an excuse that was counted on is replaced or removed
  during that check, or either build gains a part, the check is made again.
- Setting the baseline to the build that it already is replaces its `reason`, `set_by` and `set_at`.
- A baseline lasts until it's moved or removed, even if its lead's token is revoked.
- An empty `baseline=` is refused, like any value but `ignore`.
- The admin can read everything, but can't upload, excuse or change a baseline. Accounts and apps
  can't be deleted or renamed, and an account's role can't change.
- A report, a verdict, a part or a baseline's move that needs more than 2 minutes or 2 GiB fails, and
  is never cut short.
- While the database is down, requests get 503, but `/healthz` still says that the server is up.
