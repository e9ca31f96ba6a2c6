# Notes

## Open questions about the spec
- **What is a "shared cause"?** Taken to be the slow function that chains end in. A report has one
  group for each, with its shortest chains.
- **Is going round a recursion "a different route"?** Taken as no, or a chain through a recursive
  function could never be excused. A chain may come to a function twice only if the window is
  waiting on one visit and not on the other.
- **May a lead excuse many routes at once?** Taken as no, since a pattern would hide routes that
  nobody has seen. So a slow function with very many routes has to be fixed, and can't be excused.
- **Where do chains start?** Only at the entries that the build lists. A function that no entry
  reaches on a platform is taken to be dead there, even if it hands work to the interface thread.
- **Who are the users?** Taken to be one company. A role holds for every app on the server.

## Rules that must always hold
1. Every call in a chain that I'm shown exists on each platform that the chain names.
2. Work that's handed to a background thread isn't reported, unless the caller waits for it or it's
   handed back to the interface thread.
3. Excusing one chain never hides a different route to the same slow function, or the same route on
   another platform or in another app.
4. A build is never called clean while a chain that nobody excused can freeze its window.
5. The chains that I'm shown for a slow function are the shortest that aren't excused.
6. Only a lead can excuse a chain.
