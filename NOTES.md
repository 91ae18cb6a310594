# Notes

## Open questions about the spec
- **What if an alias leaves the domains that the host stores?** Nobody here can tell where it ends, so
  it could be a retired server. Such a plan is called `unverified`, and never `safe`.
- **May a rehearsal follow an alias into another customer's domain?** It has to, to find a retired
  server there. It shows only what anyone could learn by looking that one name up.
- **Does a name that the plan doesn't touch count?** Yes. The spec says "a name", so a forgotten name
  on a retiring server makes the plan unsafe, however far off the retirement is.
- **Which house rules are there?** The spec names none. README.md lists the ones that were chosen.
- **Are plans kept or carried out?** No. A kept verdict would go stale as soon as staff changed a
  record or a date, so each rehearsal is worked out afresh and saves nothing.

## What must always hold
1. My plan is never called safe if one of my names could lead to a retired server.
2. An old answer is shown as possible until its full lifetime has passed after the edit, whether the
   edit is in my plan or staff made it a moment ago.
3. Every destination, loop and dead end that a visitor could meet is shown, and none that they couldn't.
4. Timings that are offered as safer make the same edits as my plan, and pass the same rehearsal.
5. No other customer can rehearse changes to my domains, or list their records.
6. Only staff change records, house rules and retirement dates. A rehearsal changes nothing.
