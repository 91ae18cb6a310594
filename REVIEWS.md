# Reviews

## 2027-01-07, at d7a0242

One bug, which costs a customer an offer. No wrong verdict, lost data, leak or panic was found.

Everything was seen in the built server. Times are shifted so that the clock says 09:00. OLD is
192.0.2.1, and retires at 12:00. NEW is 192.0.2.2. Lifetimes are 3600 unless given.

### Bug: ignoring a name can take away the safer timings for other names

Staff store b.test with a `missing_ttl` of 3600, `*.s.b.test` at OLD with a lifetime of 7200, and
www.b.test an alias to shop.s.b.test. Its owner sends this to `POST /domains/b.test/rehearse`:

    {"ignore": ["*.s.b.test"], "edits": [
      {"at": 10:00, "set": {"name": "new.b.test", "ttl": 3600, "addresses": ["192.0.2.2"]}},
      {"at": 10:00, "set": {"name": "*.s.b.test", "ttl": 3600, "alias": "new.b.test"}}]}

- **Right answer:** `unsafe`, for www.b.test's dead end from 10:00 to 11:00, with safer timings. Without
  `ignore`, this plan gets some: cut the wildcard's lifetime to 60 at 09:06, and move it at 11:00. Sent
  back with the `ignore`, those are `safe` with no problems. The ticket says that an ignored problem
  "doesn't stop them from being offered", and README.md says the same of `ignore`. NOTES.md lets the
  search miss an arrangement, but it finds this one until the name is listed.
- **What it did:** `unsafe`, with no `safer_timings`. `POST /rehearse` still offers them.

It's rare: 6 of some 46,000 random plans that had an offer lost it when one name was ignored. The
ignored name wasn't always a wildcard.

### For the owner to decide

NOTES.md or README.md allows each of these, but each could hurt a customer.

1. **An offer can break an ignored name that the plan didn't break.** c.test has a `missing_ttl` of
   3600, and www.c.test at OLD with a lifetime of 7200. A plan sets new.c.test to NEW at 13:00, and makes
   www an alias to it at 14:00. Its one problem is www's `retired_server`, which can't be ignored. Without
   `ignore`, the offer has no problems. Ignoring www, the offer is still `safe`, but gives www a dead end
   from 10:00 to 10:06, which the customer sees only if they send it back.
2. **An unused name at a retired server can't be ignored.** It keeps every plan `unsafe`, with no safer
   timings, until a plan moves or removes it in time. This is NOTES.md's first open question.
3. **The two routes disagree on a dead end that the plan makes.** With blog.n.test an alias to
   cdn.n.test, removing cdn.n.test and ignoring blog is `safe` for one domain, and `unsafe` at
   `POST /rehearse`. This is the second open question.
4. **A plan that takes a live name away is `safe`.** With only `*.w.test` stored, adding x.shop.w.test
   leaves shop.w.test with no answer for good. The only sign is `goes_missing`.
5. **A plan that breaks another domain's alias can be `safe`.** Removing cdn.g.test is `safe` at the
   one-domain route, though the customer's own www.i.test points at it. `POST /rehearse` catches that,
   but neither route counts another customer's alias.
6. **Ignoring a loop waives `max_aliases` on the way to it.** Eleven aliases in a row that end in a loop
   get only `alias_loop`, so with their names ignored they're `safe` under a limit of 8.

### What was tried

- Some 69,000 random plans at both routes, over three domains with wildcards and two owners. Their
  destinations matched a separate model at sampled times. Their 15,000 offers kept the plan's edits, and
  got their verdict when sent back. Ignoring names that had no problem changed nothing.
- Some 560,000 more plans, to compare offers with and without one ignored name.
- Times a microsecond past a limit, with offsets, and in far years. Odd spellings of names, addresses
  and networks. Unknown and repeated fields. Lookalikes of a closed account's name.
- Strangers, dismissed staff, the admin demoting themselves, and a customer's name as `ADMIN_NAME`.
- Rehearsals during staff's stores and deletions, and `kill -9` with old answers still remembered.
- 500 edits, names over 100 labels deep, 68-year lifetimes, and 70 domains of 1,000 records, which get
  422. The slowest reply that was timed took 1.9 s, for 60 such domains and a search that found nothing.
