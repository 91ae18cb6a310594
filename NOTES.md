# Notes

## Open questions about the spec
None.

## What must always hold
1. My plan is never called safe if one of my names could lead to a retired server, in any domain that
   the rehearsal covers.
2. An old answer is shown as possible until its full lifetime has passed after the edit, whether the
   edit is in my plan or staff made it a moment ago.
3. Every destination, loop and dead end that a visitor could meet is shown, and none that they couldn't.
4. Timings that are offered as safer make the same edits as my plan, and pass the same rehearsal.
5. No other customer can rehearse changes to my domains, or list their records. But their alias to
   one of my names shows them that name's answers, since anyone may look up one name. And whoever
   owns a domain sees the answers that are still remembered within it, even from when it was mine.
6. Only staff change records, house rules and retirement dates. A rehearsal changes nothing.
7. My plan is never called safe because the clock is behind a change that staff have already made to
   a domain, by a second or more.
8. Nobody gets my domains by taking my name after I've left.
9. A reply that has a verdict is complete. No domain is left out to fit a limit.
10. A joint plan is never called safe if its edits could send a name in any of my domains to a retired
    server, a loop or a dead end, even in a domain that I didn't mention.
11. No other customer is told of my domain merely because it points at theirs.
12. Ignoring a name hides nothing. I'm shown the same destinations and problems as without it.
13. Ignoring one name never excuses a problem with another.
14. `ignore` never waives `retired_server`, nor a loop or a dead end that a joint plan's own edits bring
    about. Those count, and aren't marked.
15. Safer timings leave my records just as my plan would, lifetimes included.
16. Safer timings never bring one of my edits forward for nothing, up to the limit in README.md. An edit
    comes early only if, with that one edit left at its planned time, the offer would be unsafe,
    reorder one name's edits or break another of these rules.
17. Records that nobody can still remember never cost me a verdict. Once the longest lifetime that a
    domain has on record has passed since a record was replaced, that record is never why a plan is
    refused, in any domain. It still counts toward the 50 MB below, until the domain is stored again.

## Other rules
- Names ignore case and a final dot, and have to be ASCII, so send others in their xn-- form. An
  IPv4-mapped IPv6 address is the same server as its IPv4 address. A NAT64 or 6to4 address isn't, so
  staff retire those themselves.
- A name has one record, so its IPv4 and IPv6 addresses share a lifetime.
- Wildcards follow RFC 4592: one doesn't answer for a name that has a record below it.
- Each name in a chain is remembered by itself. A chain is followed for up to 32 aliases.
- A server counts as retired from the very moment of its date. An old answer that runs out at that
  moment is in time.
- A rehearsal covers all of its domains' names, so one that the plan doesn't touch can make it unsafe,
  however far off the retirement is. Only a joint rehearsal reports other domains' aliases to them.
- A joint plan brings about a loop or a dead end unless, with no edits, visitors could meet it by the
  same aliases for all of the time that it's shown. So one that the plan prolongs or reroutes counts.
- A joint rehearsal's `owner` is an account's name, in any letter case, and `edits` may be left out.
  An owner with no domains, and no edits, is `safe` with no `domains`. A bad `owner` is refused first.
- A plan with an alias that leaves the stored domains is `unverified` at best.
- An alias into another customer's domain shows that name's remembered answers too, and that the
  domain is stored here.
- A name that's gone stays listed until the longest lifetime that its domain has on record has passed.
- A plan is never kept or carried out. Each rehearsal is worked out afresh.
- Staff's changes take effect when they're stored. Nothing is known of a name's answers from before
  the host first stored it, so none are counted.
- A rehearsal needs the domains that it covers, each one that a current, planned or remembered alias
  leads into from them, and each deleted one that held any of those names. A chain counts even if its
  aliases' times don't meet.
- A clock that's behind only a retirement date or a house rule, or under a second behind a domain, is
  trusted.
- `clock_behind` comes after 404, and for the plan's own domains before 400. Storing a domain counts
  even if no record changes. Earlier releases didn't save when a domain was first stored, or stored
  again after its deletion, so those times don't count. Nor does a deletion whose answers had all run
  out when staff deleted another domain.
- A deleted domain stops answering at once. Its answers count for their lifetimes in any domain that
  takes over its names, above it or below it, and for aliases that lead to it. If it was deleted by a
  release that didn't save the time, they count until its longest lifetime has passed.
- Staff's records needn't follow the house rules. A plan's records must, but one that keeps its current
  target is checked only for its lifetime, unless the plan has already moved or removed it.
  `max_aliases` applies to every name. Any other broken rule is shown from its edit's time, with no end.
- The house rules are the ones in README.md. Forbidden networks apply to the addresses that a plan
  sets, and not through an alias.
- A plan is refused with 400 if it edits another domain, has a time that's past or after the year 9999,
  edits one name twice at one time, or removes a record that isn't there.
- Safer timings begin at least five minutes from now. They may add edits that cut a current record's
  lifetime to `min_ttl`. The search tries only a few arrangements, and skips any that takes too much
  work, so it may miss one that works. It offers none while the plan has a problem that no timing
  could mend, unless that's ignored. A removal waits only for aliases that the plan itself changes, and
  not for ones that staff have just dropped. Only a joint rehearsal orders edits by chains that leave
  the plan's domains.
- An edit that safer timings bring forward to take a name off a retiring server comes no earlier than
  its lifetime needs, unless another edit waits for it. Safer timings may delay any edit.
- If safer timings cut a wildcard that the plan never edits, they put its lifetime back once the last
  name has left it. They leave it alone if that would break `max_ttl` or the limit of 500 edits.
- `ignore` may be left out, but can't be null. A list that's both too long and has a malformed name is
  refused for the name.
- A plan that's still `unsafe` with `ignore` gets safer timings whenever it gets them without.
- Safer timings leave a listed name with a loop, a dead end or a gap only if it has one of those three,
  marked as ignored, in the plan. It needn't be the same one.
- Someone else's domain gets 404, as an unknown one does. One stored domain can't be inside another (409).
- Anyone may sign up, but has no domains until staff give them one. If they leave, their domains stay,
  with no owner.
- A closed account's name can't be a new ADMIN_NAME either. Accounts that were closed before names
  were kept left theirs free.
- Limits: 16 addresses in a record, 1,000 records in a domain, 500 edits in a plan, 100 forbidden
  networks, and 8 requests at once for an account (429). A domain keeps at most 20,000 versions of its
  names, counting parents and replaced records (409). A replaced record counts until the longest
  lifetime in its domain has passed.
- A plan whose names could lead too many ways, which takes some 100,000 destinations or fewer with long
  chains, gets 422 and no verdict, whatever its reply's size. Safer timings are offered even if their
  own reply would be too large.
- A joint rehearsal's work includes following the aliases out of every domain that the caller may open.
  Some 60 domains of 1,000 plain records fit. Edited domains that hold over about 50 MB, counting
  replaced records, get 422 before their edits are checked, and so do the other covered ones afterward.
