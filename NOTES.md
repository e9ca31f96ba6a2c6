# Notes

## Rules that must always hold
README.md explains the words. The app's baseline counts in all of these, unless I ask to ignore it.

1. A chain that I'm shown ends in its cause's slow function, and every call in it exists on each
   platform that it names.
2. Work that's handed to a background thread isn't reported, unless the caller waits for it or it's
   handed back to the interface thread.
3. An excuse or a baseline hides only its own routes, on their own platforms and in its own app. It
   never hides another, even one that shares an entry, a slow function or most of its calls.
4. A route is only shown or counted on a platform where it's open.
5. The chains that I'm shown for a slow function are its shortest open routes. Whichever method the
   search turns to, no open route is hidden.
6. A build is called clean exactly when it has no open route, and never while it lacks a platform that
   I said it needs.
7. Only a lead can excuse a chain, or change what the baseline covers.
8. A build that's sent in parts has the same chains as if it were sent whole, in whatever order the
   parts arrive.
9. No accepted part is lost, even when several arrive at once, and a refused one changes nothing.
10. A step never shows another platform's location when one of its chain's own platforms was given one.

## Other rules

### Chains
- A chain is known by its functions' names, its handoffs and its kind of slow work. If any of those
  changes, it's a new chain, which the old excuse doesn't cover. A change of `location` doesn't count.
- Two calls between the same functions with the same `via` are one call, on the platforms of both.
- A chain carries on through a slow function, so any slow function that it calls is a cause too.

### Uploads and parts
- An upload is refused whole if it has an unknown field, an unlisted function or platform, a function
  or platform that's listed twice, an empty list of platforms, or a platform with no entry.
- A part is checked in this order: as an upload (400), `slow_differs`, a retry or `has_platform`, the
  whole build's limits (400), and `is_baseline`.
- A retry adds no location, even if it gives one that the build lacks.
- Any builder may add a part to any build. A part for a build that's been deleted starts a new one.
- The 128 MiB of a build that's sent in parts leave out any spaces, escapes or default values. So a
  build may be accepted in parts that's too long to `PUT`.
- In a build that was stored before locations had platforms, each counts as given for all the platforms
  that the build had then, and not for a later part's.

### Reports and verdicts
- They use today's excuses and baseline, even for an old build.
- A chain's length is its number of steps. Causes are in order of name, and ties between chains
  don't depend on the order of the upload. They may fall another way with other filters, pages, excuses
  or baselines, or once a search has taken long enough to turn to a faster method.
- A report's filter that names nothing in the build is refused, and doesn't give an empty report. An
  empty filter is ignored, as is a name that a report doesn't read. But `baseline` has to be `ignore`,
  and can't be empty.
- A report's `next` is a position in that build, and means nothing in another. An `after` that's
  past the last cause gives an empty page.
- A verdict is checked in this order: its query (400), the app and the build (404), and `needs` (409).

### Excuses and baselines
- An excuse needs a reason, and its chain has to be a route in the named build on each of its platforms
  (422 if not). It's refused with 409 if another excuse already covers the chain on one of them.
- An excuse lasts until it's withdrawn, even if its build is deleted, and a baseline lasts until it's
  moved or removed. Revoking their lead's token ends neither.
- If the baseline, the build or an excuse that was counted on is replaced or removed while a baseline's
  move is being checked, or either build gains a part, the check is made again.
- Setting the baseline to the build that it already is replaces its `reason`, `set_by` and `set_at`.

### The service
- The users are one company, and a role holds for every app on the server. Nothing limits how many
  builds are kept, or how many reports one caller runs at once.
- The admin can read everything, but can't upload, excuse or change a baseline. Accounts and apps
  can't be deleted or renamed, and an account's role can't change.
- While the database is down, requests get 503, but `/healthz` still says that the server is up.
