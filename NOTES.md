# Notes

## Open questions about the spec
- **What if an alias leaves the domains that the host stores?** Nobody here can tell where it ends, so
  it could be a retired server. Such a plan is called `unverified`, and never `safe`.
- **May a rehearsal follow an alias into another customer's domain?** It has to, to find a retired
  server there. It shows that one name's answers, including old ones that are still remembered. So a
  customer can guess at another's names, 500 in a plan, and can tell that a domain is stored here.
  The alternative is to hide where such an alias leads, and give only the verdict.
- **May a domain's owner see what its last owner's records said, or a deleted domain's?** Visitors
  still have those answers. So a rehearsal shows them for the names within the owner's domain. A name
  that's gone stays listed until the longest lifetime that its domain has on record has passed.
- **Does a name that the plan doesn't touch count?** Yes. The spec says "a name", so a forgotten name
  on a retiring server makes the plan unsafe, however far off the retirement is.
- **Which house rules are there?** The spec names none. README.md lists the ones that were chosen.
- **Do forbidden networks apply through an alias?** No, only to the addresses that a plan sets. A new
  alias to a name that's already on one is allowed.
- **Is a NAT64 or 6to4 address the same server as the IPv4 address inside it?** No. If the host
  publishes such addresses, staff have to retire each one too.
- **What if the machine's clock is wrong?** It's trusted. If it's set back after staff changed a
  domain, that domain's rehearsals start at the time of the change. An alias from another domain
  doesn't meet the new records until then, so a plan that drops the alias sooner can be called safe
  though they're on a retired server. The alternative is to refuse such rehearsals meanwhile.
- **Should staff name an owner by account name?** They do. Once a customer leaves, anyone can sign up
  under that name, and would get the domain if staff stored it with the same `owner` again.
- **How often may staff change a domain?** Replaced records count toward its limit until the longest
  lifetime in the domain has passed. With one record of a day, 999 others can all change only 19
  times a day, however short their lifetimes. The alternative is to drop each by its own lifetime.
- **Are plans kept or carried out?** No. A kept verdict would go stale as soon as staff changed a
  record or a date, so each rehearsal is worked out afresh and saves nothing.

## What must always hold
1. My plan is never called safe if one of my names could lead to a retired server.
2. An old answer is shown as possible until its full lifetime has passed after the edit, whether the
   edit is in my plan or staff made it a moment ago.
3. Every destination, loop and dead end that a visitor could meet is shown, and none that they couldn't.
4. Timings that are offered as safer make the same edits as my plan, and pass the same rehearsal.
5. No other customer can rehearse changes to my domains, or list their records.
6. Only staff change records, house rules and retirement dates. A rehearsal changes nothing.

## Other rules
- Names ignore case and a final dot, and have to be ASCII, so send others in their xn-- form. An
  IPv4-mapped IPv6 address is the same server as its IPv4 address.
- A name has one record, so its IPv4 and IPv6 addresses share a lifetime.
- Wildcards follow RFC 4592: one doesn't answer for a name that has a record below it.
- Each name in a chain is remembered by itself. A chain is followed for up to 32 aliases.
- A server counts as retired from the very moment of its date. An old answer that runs out at that
  moment is in time.
- A rehearsal covers its own domain's names. It doesn't report other domains' aliases to them.
- Staff's changes take effect when they're stored. Nothing is known of a name's answers from before
  the host first stored it, so none are counted.
- A deleted domain stops answering at once. Its answers count for their lifetimes in any domain that
  takes over its names, above it or below it, and for aliases that lead to it. If it was deleted by a
  release that didn't save the time, they count until its longest lifetime has passed.
- Staff's records needn't follow the house rules. A plan's records must, but one that keeps its current
  target is checked only for its lifetime, unless the plan has already moved or removed it.
  `max_aliases` applies to every name. Any other broken rule is shown from its edit's time, with no end.
- A plan is refused with 400 if it edits another domain, has a time that's past or after the year 9999,
  edits one name twice at one time, or removes a record that isn't there.
- Safer timings begin at least five minutes from now. They may add edits that cut a current record's
  lifetime to `min_ttl`. The search tries only a few arrangements, and skips any that takes too much
  work, so it may miss one that works. It offers none while the plan has a problem that no timing
  could mend.
- Someone else's domain gets 404, as an unknown one does. One stored domain can't be inside another (409).
- Anyone may sign up, but has no domains until staff give them one. If they leave, their domains stay,
  with no owner.
- Limits: 16 addresses in a record, 1,000 records in a domain, 500 edits in a plan, 100 forbidden
  networks, and 8 requests at once for an account (429). A domain keeps at most 20,000 versions of its
  names, counting parents and replaced records (409).
- A plan whose names could lead too many ways, which takes some 100,000 destinations or fewer with long
  chains, gets 422 and no verdict.
