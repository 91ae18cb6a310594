# Notes

## Open questions about the spec
None.

## What must always hold
1. My plan is never called safe if one of my names could lead to a retired server, in any domain that
   the rehearsal covers.
2. A joint plan is never called safe if its edits could send a name in any of my domains to a retired
   server, a loop or a dead end, even in a domain that I didn't mention.
3. An old answer is shown as possible until its full lifetime has passed after the edit, whether the
   edit is in my plan or staff made it a moment ago.
4. A reply that has a verdict is complete. Every destination, loop and dead end that a visitor could
   meet is shown, and none that they couldn't. No domain is left out to fit a limit.
5. Ignoring a name hides no destination or problem, and never excuses a problem with another name. Nor
   does it waive what rules 1 and 2 forbid: those problems count, and aren't marked.
6. Safer timings make the same edits as my plan, pass the same rehearsal, and leave my records just as
   my plan would, lifetimes included. Up to the limit in README.md, an edit comes early only if, with
   that one edit left at its planned time, the offer would be unsafe, reorder one name's edits or break
   another of these rules.
7. My plan is never called safe because the clock is behind a change that staff have already made to
   a domain, by a second or more.
8. Records that nobody can still remember never cost me a verdict. Once the longest lifetime that a
   domain has on record has passed since a record was replaced, that record is never why a plan is
   refused, in any domain. It still counts toward the 50 MB below, until the domain is stored again.
9. No other customer can rehearse changes to my domains, list their records, or be told of one merely
   because it points at theirs. But their alias to one of my names shows them that name's answers,
   remembered ones too, and that the domain is stored here, since anyone may look up one name. And
   whoever owns a domain sees the answers that are still remembered within it, even from when it was mine.
10. Only staff change records, house rules and retirement dates. A rehearsal changes nothing.
11. Nobody gets my domains by taking my name after I've left.

## Other rules

### Names and answers
- Names ignore case and a final dot, and have to be ASCII, so send others in their xn-- form. An
  IPv4-mapped IPv6 address is the same server as its IPv4 address. A NAT64 or 6to4 address isn't, so
  staff retire those themselves.
- A name has one record, so its IPv4 and IPv6 addresses share a lifetime.
- Wildcards follow RFC 4592: one doesn't answer for a name that has a record below it.
- Each name in a chain is remembered by itself. A chain is followed for up to 32 aliases.
- Staff's changes take effect when they're stored. Nothing is known of a name's answers from before
  the host first stored it, so none are counted.
- A name that's gone stays listed until the longest lifetime that its domain has on record has passed.
- A deleted domain stops answering at once. Its answers count for their lifetimes in any domain that
  takes over its names, above it or below it, and for aliases that lead to it. If it was deleted by a
  release that didn't save the time, they count until its longest lifetime has passed.

### Verdicts
- A server counts as retired from the very moment of its date. An old answer that runs out at that
  moment is in time. A name that the plan doesn't touch counts too, however far off the retirement is.
- A joint plan brings about a loop or a dead end unless, with no edits, visitors could meet it by the
  same aliases for all of the time that it's shown. So one that the plan prolongs or reroutes counts.
- Staff's records needn't follow the house rules. A plan's records must, but one that keeps its current
  target is checked only for its lifetime, unless the plan has already moved or removed it.
  `max_aliases` applies to every name. Any other broken rule is shown from its edit's time, with no end.
- Forbidden networks apply to the addresses that a plan sets, and not through an alias.

### Safer timings
- They begin at least five minutes from now. None are offered while the plan has a problem that no
  timing could mend, unless that's ignored. The search skips any arrangement that takes too much work.
- They cut only a current record's lifetime, and to `min_ttl`. If it's a wildcard that the plan never
  edits, they put the lifetime back once the last name has left it, or leave it uncut if that would
  break `max_ttl` or the limit of 500 edits.
- A removal waits only for aliases that the plan itself changes, and not for ones that staff have just
  dropped. Only a joint rehearsal orders edits by chains that leave the plan's domains.

### Refusals
- A joint rehearsal's `owner` is an account's name, in any letter case, and a bad one is refused first.
  An owner with no domains, and no edits, is `safe` with no `domains`.
- `ignore` can't be null. A list that's both too long and has a malformed name is refused for the name.
- `clock_behind` comes after 404, and for the plan's own domains before 400. It follows current, planned
  and remembered aliases, even if their times don't meet. Storing a domain counts even if no record
  changes. Earlier releases didn't save when a domain was first stored, or stored again after its
  deletion, so those times don't count. Nor does a deletion whose answers had all run out when staff
  deleted another domain.
- Fetching someone else's domain gets 404, as an unknown one does. One stored domain can't be inside
  another (409).

### Accounts
- Anyone may sign up, but has no domains until staff give them one. If they leave, their domains stay,
  with no owner.
- A closed account's name can't be a new ADMIN_NAME. Accounts that were closed before names were kept
  left theirs free.

### Limits
- A record has at most 16 addresses, a domain 1,000 records, and the house rules 100 forbidden networks.
  An account may have 8 requests at once (429).
- A domain keeps at most 20,000 versions of its names, counting parents and replaced records (409). A
  replaced record counts until the longest lifetime in its domain has passed.
- A plan's names lead too many ways at some 100,000 destinations, or fewer with long chains, whatever
  its reply's size. Safer timings are offered even if their own reply would be too large.
- A joint rehearsal has one limit on work and size for all of its domains. Its work includes following
  the aliases out of every domain that the caller may open. Some 60 domains of 1,000 plain records fit.
  Edited domains that hold over about 50 MB, counting replaced records, get 422 before their edits are
  checked, and so do the other covered ones afterward.
