# Reviews

## 2027-01-07, a second review, at 934e0cd

One bug, which costs a customer their verdict, and two small faults that take extreme input. No wrong
verdict, lost data, leak or panic was found while the clock was right. The code hasn't changed since
the review below, so its bug and its six points are still open.

Everything was seen in the built server, except the two wrong clocks, which needed a simulated one.
Times are shifted so that the clock says 09:00. OLD and NEW are as in the review below.

### Bug: records that everyone has forgotten can get a plan refused, until staff store the domain again

Every lifetime and `missing_ttl` here is 5, so that the wait is short.

1. Staff store a.test 300 times in a row. Each time, a.test is at NEW, and `*.a.test` changes between
   NEW and 192.0.2.3.
2. At once they store it with a.test, `*.a.test` and h0.a.test to h997.a.test, all at NEW.
3. Thirty seconds later, its owner sends `{"edits": []}` to `POST /domains/a.test/rehearse`.

- **Right answer:** `safe`, with 1,000 destinations in 127 KB. Every old answer ran out long ago, and
  there are no aliases. README.md says that "long-forgotten records leave no trace in a reply", and
  NOTES.md keeps 422 for names that "could lead too many ways".
- **What it did:** 422 `too_tangled`. A plan of one edit got the same at both routes, and after a
  restart. Once staff stored the very same records again, it was `safe` in 0.01 s.

The changes have to fall within the domain's longest lifetime. 1,000 changes with 300 new names do it
too, and 250 with 998 don't. It also reaches other domains. Give `*.host.test` 100 such changes, and
each of 7,000 domains an alias from its `www` to a name of its own below host.test. Staff's
`POST /rehearse` of one edit to an unrelated domain then gets 422, until host.test is stored again.

### Small faults

- **`clock_behind` with a clock that's right.** Six callers stored one domain 9,654 times in 4 s. Its
  rehearsal should then have had a verdict, but got 409 for another 4.7 s.
- **The clean-up after a very large customer doesn't finish.** The owner of 120 domains, each of 1,000
  records with 16 IPv6 addresses, sends `DELETE /me`. The account closes, and the domain that was
  checked shows no owner. But the log says that `members.clean_up_removed` "is stuck", and each retry
  holds up staff's writes for a second: 8 times in 150 s, ever further apart. With 90 it's fine.

### For the owner to decide

NOTES.md or README.md allows each of these, or is silent, but each could hurt a customer.

1. **An offer can take a live name away a month early.** n.test is at OLD, and shop.n.test at NEW. A
   plan removes shop in 29 days, and moves n.test in 30. The `safe` offer moves n.test at 11:00, as it
   must, but also removes shop at 09:06, though shop has no part in the problem.
2. **A store while the clock is slow gives a wrong `safe`.** At 11:30, with the clock at 10:30, staff
   move a name off OLD. Once the clock is put right, the domain is `safe` at 11:31, though visitors could
   reach OLD until 12:30. README.md says that this "goes by the clock at the time of the change".
3. **A store while the clock is fast blocks rehearsals until that time comes.** Staff store host.test
   with the clock a year ahead. Once it's put right, a domain with an alias into host.test gets 409
   `clock_behind`. Storing host.test again, deleting it and restarting don't clear that.
4. **Staff can't take back a slip.** They store a name at OLD with a lifetime of 36000000, and correct
   it to 3600 at once. A plan that moves it is `unsafe`, as OLD is possible for 416 days, even if the
   domain is deleted and stored again.
5. **Some simple moves get no safer timings.** m.test and www.m.test are at NEW, and `missing_ttl` is
   300. At 10:00 a plan adds new.m.test at NEW, makes `*.m.test` an alias to it, and removes www. It's
   `unsafe` with no offer, though adding new.m.test an hour sooner is `safe`. Of 2,990 small random
   plans that some timing was seen to mend, 183 got no offer.
6. **An offer can leave a wildcard's lifetime at `min_ttl` for good,** when it cuts one that the plan
   doesn't edit. About 1 offer in 120 left the final records different from the plan's.
7. **An admin can't be dismissed.** A second admin gets 403 `outranked`, and a new `ADMIN_PASSWORD` is
   ignored. So a leaked password works until someone logs in with it and closes that account.

### What was tried

- 1,246 random histories in which staff stored, replaced and deleted domains above and below each other,
  and 3,452 plans on them. Destinations, retired servers, loops, dead ends and covered domains matched
  a separate model.
- Some 5,900 moves between working layouts. Every offer was `safe` when sent back. Where there was
  none, a separate search looked for timings.
- Upgrades from four earlier releases, back to the first, with old answers and deleted domains stored.
- Each data file cut short, changed and removed, and a second server on the same data. The server
  refuses damage, except that a journal whose end is cut off loses those changes, and the log says so.
- Eight joint rehearsals of 58 full domains at once, beside other customers and staff (slowest 4.7 s),
  and of 30 under a 512 MB memory limit. A domain at its limit of versions, and an owner of 12,000.
- Paging with other people's cursors, repeats with an `Idempotency-Key`, and README.md's examples.

## 2027-01-07, at d7a0242

One bug, which costs a customer an offer. No wrong verdict, lost data, leak or panic was found.

Everything was seen in the built server. Times are shifted so that the clock says 09:00. OLD is
192.0.2.1, and retires at 12:00. NEW is 192.0.2.2. Lifetimes are 3600 unless given.

### Bug: ignoring a name can take away the safer timings for other names

Staff store b.test with a `missing_ttl` of 3600, `*.s.b.test` at OLD with a lifetime of 7200, and
www.b.test an alias to shop.s.b.test. Its owner sends this to `POST /domains/b.test/rehearse`:

    {"ignore": ["*.s.b.test"], "edits": [
      {"at": 10:00, "set": {"name": "new.b.test", "ttl": 3600, "addresses": ["192.0.2.2"]}},
      {"at": 10:00, "set": {"name": "*.s.b.test", "ttl": 3600, "alias": "new.b.test"}}]}

- **Right answer:** `unsafe`, for www.b.test's dead end from 10:00 to 11:00, with safer timings. Without
  `ignore`, this plan gets some: cut the wildcard's lifetime to 60 at 09:06, and move it at 11:00. Sent
  back with the `ignore`, those are `safe` with no problems. The ticket says that an ignored problem
  "doesn't stop them from being offered", and README.md says the same of `ignore`. NOTES.md lets the
  search miss an arrangement, but it finds this one until the name is listed.
- **What it did:** `unsafe`, with no `safer_timings`. `POST /rehearse` still offers them.

It's rare: 6 of some 46,000 random plans that had an offer lost it when one name was ignored. The
ignored name wasn't always a wildcard.

### For the owner to decide

NOTES.md or README.md allows each of these, but each could hurt a customer.

1. **An offer can break an ignored name that the plan didn't break.** c.test has a `missing_ttl` of
   3600, and www.c.test at OLD with a lifetime of 7200. A plan sets new.c.test to NEW at 13:00, and makes
   www an alias to it at 14:00. Its one problem is www's `retired_server`, which can't be ignored. Without
   `ignore`, the offer has no problems. Ignoring www, the offer is still `safe`, but gives www a dead end
   from 10:00 to 10:06, which the customer sees only if they send it back.
2. **An unused name at a retired server can't be ignored.** It keeps every plan `unsafe`, with no safer
   timings, until a plan moves or removes it in time. This is NOTES.md's first open question.
3. **The two routes disagree on a dead end that the plan makes.** With blog.n.test an alias to
   cdn.n.test, removing cdn.n.test and ignoring blog is `safe` for one domain, and `unsafe` at
   `POST /rehearse`. This is the second open question.
4. **A plan that takes a live name away is `safe`.** With only `*.w.test` stored, adding x.shop.w.test
   leaves shop.w.test with no answer for good. The only sign is `goes_missing`.
5. **A plan that breaks another domain's alias can be `safe`.** Removing cdn.g.test is `safe` at the
   one-domain route, though the customer's own www.i.test points at it. `POST /rehearse` catches that,
   but neither route counts another customer's alias.
6. **Ignoring a loop waives `max_aliases` on the way to it.** Eleven aliases in a row that end in a loop
   get only `alias_loop`, so with their names ignored they're `safe` under a limit of 8.

### What was tried

- Some 69,000 random plans at both routes, over three domains with wildcards and two owners. Their
  destinations matched a separate model at sampled times. Their 15,000 offers kept the plan's edits, and
  got their verdict when sent back. Ignoring names that had no problem changed nothing.
- Some 560,000 more plans, to compare offers with and without one ignored name.
- Times a microsecond past a limit, with offsets, and in far years. Odd spellings of names, addresses
  and networks. Unknown and repeated fields. Lookalikes of a closed account's name.
- Strangers, dismissed staff, the admin demoting themselves, and a customer's name as `ADMIN_NAME`.
- Rehearsals during staff's stores and deletions, and `kill -9` with old answers still remembered.
- 500 edits, names over 100 labels deep, 68-year lifetimes, and 70 domains of 1,000 records, which get
  422. The slowest reply that was timed took 1.9 s, for 60 such domains and a search that found nothing.
