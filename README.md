# Domain Change Rehearsal

Customers of a hosting company often break their sites when they edit domain records, because visitors
go on remembering the old answers. This HTTP service lets them rehearse a change before they make it.

Staff store the current records, the house rules and the dates when old servers retire. A customer sends
a plan of timed edits. The reply says whether it's safe, where each name could lead over time, what could
go wrong, and what timings would be safer. A plan is never saved or carried out.

## A first rehearsal

Build the server, and start it with an admin's account.

    stet build
    ADMIN_NAME=boss ADMIN_PASSWORD='a long password' tmp/main

It listens on `HOST` and `PORT` (127.0.0.1:8080), and keeps its data in `DATA` (data/). In another shell,
log in as the admin, and sign up a customer called Ann.

    api=127.0.0.1:8080
    token() { sed 's/.*"token":"\([^"]*\)".*/\1/'; }
    boss=$(curl -s $api/login --json '{"name": "boss", "password": "a long password"}' | token)
    ann=$(curl -s $api/join --json '{"name": "ann", "password": "another password"}' | token)

The admin stores her two domains, one of which points at the other, and says that her server retires at
noon.

    curl -X PUT $api/domains/ann.example --oauth2-bearer $boss --json '{
      "owner": "ann", "missing_ttl": 300, "records": [
        {"name": "ann.example", "ttl": 3600, "addresses": ["192.0.2.1"]}]}'
    curl -X PUT $api/domains/shop.example --oauth2-bearer $boss --json '{
      "owner": "ann", "missing_ttl": 300, "records": [
        {"name": "www.shop.example", "ttl": 3600, "alias": "ann.example"}]}'
    curl -X PUT $api/retirements/192.0.2.1 --oauth2-bearer $boss --json '{
      "retires_at": "2040-06-01T12:00:00Z"}'

Ann rehearses a move to a new server at 11:30.

    curl $api/rehearse --oauth2-bearer $ann --json '{"edits": [
      {"at": "2040-06-01T11:30:00Z",
       "set": {"name": "ann.example", "ttl": 3600, "addresses": ["192.0.2.2"]}}]}'

This is her reply, with NOW for the time when she asked, and with shop.example's names left out.

```json
{"verdict": "unsafe", "from": NOW, "settled_at": "2040-06-01T12:30:00.000Z",
 "domains": [
  {"domain": "ann.example", "edited": true, "verdict": "unsafe",
   "names": [{"name": "ann.example", "destinations": [
     {"kind": "address", "address": "192.0.2.1", "via": [],
      "from": NOW, "until": "2040-06-01T12:30:00.000Z"},
     {"kind": "address", "address": "192.0.2.2", "via": [], "from": "2040-06-01T11:30:00.000Z"}]}],
   "problems": [
     {"kind": "retired_server", "verdict": "unsafe",
      "message": "Visitors could be sent to a server that has retired.",
      "name": "ann.example", "address": "192.0.2.1", "via": [],
      "from": "2040-06-01T12:00:00.000Z", "until": "2040-06-01T12:30:00.000Z"}]},
  {"domain": "shop.example", "edited": false, "verdict": "unsafe",
   "names": […],
   "problems": [
     {"kind": "retired_server", "verdict": "unsafe",
      "message": "Visitors could be sent to a server that has retired.",
      "name": "www.shop.example", "address": "192.0.2.1", "via": ["ann.example"],
      "from": "2040-06-01T12:00:00.000Z", "until": "2040-06-01T12:30:00.000Z"}]}],
 "safer_timings": {"verdict": "safe", "settled_at": "2040-06-01T11:31:00.000Z", "edits": [
   {"at": "2040-06-01T10:30:00.000Z",
    "set": {"name": "ann.example", "ttl": 60, "addresses": ["192.0.2.1"]}},
   {"at": "2040-06-01T11:30:00.000Z",
    "set": {"name": "ann.example", "ttl": 3600, "addresses": ["192.0.2.2"]}}]}}
```

The plan is `unsafe`. Visitors may remember the old address for an hour, so they could be sent to the
retired server from 12:00 to 12:30. So could visitors to the shop, which Ann didn't mention. The
`safer_timings` cut the old record's lifetime to a minute at 10:30, and still move at 11:30. If she sends
those `edits` back as her plan, it's `safe`.

## Sending a plan

A plan has up to 500 `edits`. Each has a record to `set` or a name to `remove`, and is made `at` a time.
Those with no time are all made at once, when the rehearsal starts.

A record has a full `name`, which may begin with `*.`, a lifetime (`ttl`) in seconds, and either
`addresses` (IPv4 or IPv6) or an `alias`.

`POST /rehearse` is called a joint rehearsal. A customer may edit any of their own domains in it, and
staff may edit any at all. It covers every name in these domains:
- Each one that's edited.
- Each other one that the caller may open, if it has a name that leads into an edited one. The chain may
  use current or remembered aliases, whether or not their times meet, and may pass through wildcards and
  anyone's domains, even deleted ones.
- All those of the plan's `owner`, if it gives one. Add `"owner": "ann"` before a server retires, to find
  a domain that's been forgotten. The `edits` may then be left out.

`POST /domains/DOMAIN/rehearse` takes `edits` and no `owner`, and judges only that domain. So it can call
a plan safe that breaks another.

| Refusal | When |
|-|-|
| 403 | A customer gives any `owner` but themselves |
| 404 | The domain in the path is someone else's, or isn't stored |
| 400, field `owner` | Staff give an `owner` who has no account |
| 400, field `edits` | A joint plan has no edits and no `owner` |
| 400 `other_domain` | An edit is in a domain that's someone else's, isn't stored or isn't the one in the path |
| 400 `no_change` | An edit has both `set` and `remove`, or neither |
| 400 `in_the_past`, `too_late` | An edit's time has passed, or is after the year 9999 |
| 400 `same_time`, `nothing_to_remove` | A name has two edits at one time, or no record to remove |
| 400 `too_many` | The plan has over 500 edits |
| 409 `clock_behind` | The server's clock is a second or more behind a domain that the rehearsal needs |
| 422 `too_tangled` | The names lead too many ways to check, or the reply would be too large |

A rehearsal needs the domains that it covers, those that their aliases could lead into, and the deleted
ones whose answers it counts. The clock is compared with when each was last stored or deleted, and is
otherwise trusted.

A reply is never over 20 MB, and is never shortened. One that needs over 10 MB may be refused.

## Reading the reply

A joint reply lists its `domains` in order of name. Each says whether it's `edited`, and has its own
`verdict`, `names` and `problems`. A reply for one domain has its `domain`, `names` and `problems` at the
top.

- `verdict` is `safe`, `unsafe` or `unverified`. It's the worst verdict of the problems that aren't ignored.
- `from` is when the rehearsal starts, and `settled_at` is when nothing changes any more.
- `names` lists each name's `destinations`. Each has a `kind`, an `address` if it ends at one, and the
  aliases' targets on the way (`via`). It's possible `from` a time up to but not including `until`, or for
  good if there's no `until`. A name that isn't listed behaves as the wildcard just below its nearest
  listed ancestor, and has no record if that isn't listed either.
- `problems` each have a `kind`, a `verdict`, a `message` and a `name`, with `via` and times as above.
- `safer_timings` is there if any were found for an unsafe plan. Send its `edits` back with the same
  `owner` and `ignore`.

| Problem | Verdict |
|-|-|
| `retired_server`, `alias_loop`, `dead_end` (an alias to nothing), `gap` (removed, and set again later) | unsafe |
| `too_many_aliases`, `ttl_out_of_range`, `wildcard_forbidden`, `apex_alias_forbidden`, `address_forbidden` | unsafe |
| `outside` (an alias to a domain that isn't stored here) | unverified |
| `goes_missing` (removed, or hidden from a wildcard by a new name) | safe |

So a plan that takes a live name away for good can be `safe`. Look for `goes_missing` before you act.

### Safer timings

Safer timings make the plan's edits at other times, and leave just the records that the plan would. They
touch only the edited domains. They may delay any edit, or cut a lifetime for a while. They bring an edit
forward only if they couldn't stand with it left at its planned time. An edit that takes a name off a
retiring server comes no earlier than its lifetime needs, unless another edit waits for it.

The search tries only a few arrangements, so even a simple plan may get none, though some timing would
mend it.

Putting the early edits back stops after 1,000 trial rehearsals, or once they've taken five times the work
that one rehearsal may take. That's some 200 trials for a domain of 1,000 plain records, and five for the
largest joint rehearsal, but even 500 edits usually need under ten. At the limit the timings are still
offered with their verdict, but some edits may come earlier than they have to.

## Ignoring names that nobody uses

One leftover, such as an alias to a blog that closed years ago, makes every plan `unsafe` and takes away
its safer timings. Both rehearsals take `ignore`, a list of up to 100 such names. The list isn't saved.

    curl -X PUT $api/domains/old.example --oauth2-bearer $boss --json '{
      "owner": "ann", "missing_ttl": 300, "records": [
        {"name": "blog.old.example", "ttl": 3600, "alias": "gone.old.example"}]}'

    curl $api/rehearse --oauth2-bearer $ann --json '{
      "ignore": ["blog.old.example"], "edits": [
        {"set": {"name": "old.example", "ttl": 3600, "addresses": ["192.0.2.2"]}}]}'

That's `safe`. The blog's `dead_end` is still shown, with `"ignored": true`, but it doesn't count toward
any verdict.

- Names match whole, apart from letter case and a final dot. A name doesn't match those below it or
  those that lead through it, and a wildcard matches only the problems that are listed under it.
- Only `alias_loop`, `dead_end`, `gap` and `goes_missing` can be ignored. Other problems still count, and
  aren't marked. In a joint rehearsal, so does a loop or a dead end that the plan's own edits bring about.
- A chain that ends in a loop gets only `alias_loop`, so ignoring it also waives `max_aliases` on the way.
- Safer timings leave a listed name with a loop, a dead end or a gap only if it has any one of those,
  marked as ignored, in the plan. A plan that's still `unsafe` gets them whenever it would without the list.
- A name that's repeated, has no problem or isn't in a covered domain changes nothing. The list doesn't
  change which domains are covered.
- A malformed name gets 400 with the field `ignore[N]`, counting from 0. More than 100 get 400 with the
  field `ignore`.

## Routes

| Route | Who | What |
|-|-|-|
| `POST /join`, `POST /login` | anyone | Take a `name` and a `password`, and return a bearer `token` |
| `POST /logout`, `DELETE /me` | signed in | End the session, or the account |
| `PUT`, `DELETE /staff/NAME` | the admin | Appoint or dismiss a member of staff |
| `PUT`, `DELETE /domains/DOMAIN` | staff | Store or delete a domain's owner and all of its records |
| `GET /domains`, `GET /domains/DOMAIN` | its owner, staff | List domains, or show one |
| `POST /rehearse` | signed in | Rehearse a plan in every domain that it affects |
| `POST /domains/DOMAIN/rehearse` | its owner, staff | Rehearse a plan in just one domain |
| `PUT /rules` | staff | Replace all of the house rules |
| `PUT`, `DELETE /retirements/ADDRESS` | staff | Set or cancel the time when a server retires |
| `GET /rules`, `GET /retirements` | signed in | Show them |
| `GET /healthz` | anyone | Says that the server is up |

A list takes `?limit=` and `?from=`, which is the last page's `next`. An error has an `error` code, a
`message` and often a `field`. Times are RFC 3339, except that a year outside 0 to 9999 has a sign
and six digits.

A domain's `missing_ttl` is how long "no such name" may be remembered. Leave out `owner` for a domain that
only aliases lead to, such as the host's own.

The house rules begin as `min_ttl` 60, `max_ttl` 86400, `max_aliases` 8 (in a row), `allows_wildcards`
true, `allows_apex_alias` false, and no `forbidden_networks` (such as "10.0.0.0/8").

A closed account's name stays taken for good, in any letter case, so signing up under it gets 409 `taken`.
It can't be a domain's `owner`. The only admin can't close their account, and gets 409 `last_admin`. To add
another, restart with a new `ADMIN_NAME`.

## What staff should know

- **Don't store or delete a domain while the clock is wrong.** If it's slow, the old answers are taken to
  run out too soon, so a plan can be called `safe` while visitors could still reach a retired server. If
  it's fast, every rehearsal that needs the domain gets 409 `clock_behind` until that time really comes.
  Storing the domain again, deleting it and restarting don't clear that.
- Storing one domain over 1,000 times a second also brings `clock_behind` for a while, since each change
  is saved at least a millisecond after the last.
- A slip can't be taken back. A record that was stored with a lifetime of a year counts for that year,
  even if it's corrected at once, or its domain is deleted and stored again.
- A customer's rehearsal never counts another customer's alias to their names. To see everyone whom a plan
  would break, send it to `POST /rehearse` as staff.
- An admin can't be dismissed, and a new `ADMIN_PASSWORD` doesn't change an existing admin's. If one leaks,
  add another admin, then log in with the leaked password and close that account.
- If a very large customer closes their account, the clean-up may never finish, and each retry holds up
  staff's changes for a second. That was seen with 120 domains of 1,000 large records, and not with 90.
- The server refuses to open damaged data, except that a journal whose end is cut off loses those changes.
  The log says so.

## What's proved, and what's only tested

Here a name *could* lead somewhere if, for each name on the way, a visitor may still remember an answer
that the records gave. That takes in wildcards, the plan's edits, staff's recent changes, and other stored
and deleted domains. src/visitors.stet says it exactly.

### Proved

**A danger makes the plan `unsafe`.** With any other verdict, no name in the domain could ever lead to a
retired server, whatever is ignored. Nor could one lead to a loop or a dead end, unless it's ignored or
falls to an ignored wildcard. In a joint rehearsal, even that's allowed only at times when the name, or its
wildcard, could do so without the plan.

**The reply misses no address.** Each one that a name could lead to is shown for as long as it could, under
that name or a wildcard above it, unless too long a chain is shown there at that time. The plan that's
rehearsed has just the edits that were sent. Safer timings are sent with the very edits, times and
verdict that were rehearsed, on the same records.

**A joint rehearsal misses no domain.** Of those that the caller may open, it shows each one that's edited,
that's `owner`'s, or that has a name that could lead into an edited one. Each is judged with all of the
edits made, and the whole gets the worst verdict.

**Old answers are kept.** No route drops an answer that a visitor may still remember, going by the
clock at the time. Storing or deleting a domain saves a time that's no earlier than the clock's. There's no
verdict while the clock is a second or more behind that time for the domain, for a deleted one above it, or
for one that its aliases could lead into.

**Access is limited.** Only staff and its owner can fetch or rehearse a domain, though anyone's
alias to one of its names shows them that name's answers. Only staff change records, house rules and
retirement dates, and a customer can only give up a domain as it is. A rehearsal saves nothing, and no route
takes a name off the list of closed accounts.

### Where the proofs stop

The proofs begin once a request is read and its `owner` is looked up, and end before the reply is written
as JSON. They trust the server library for who is calling, what the time is and what's stored. They don't
say that a plan gets a verdict, or tell `safe` from `unverified`, or follow an alias out of the stored
domains.

They assume that no stored domain is inside another, and that an address has just one spelling, which are
both only tested. They also rely on each domain's index of which names have records below them. Every route
is proved to keep that right, but data that was stored before that proof isn't checked.

### Checked on every call

Safer timings are rehearsed, and are offered only if they aren't unsafe, leave the same records as the
plan, and break only names whose breaks the plan has ignored. A reply over 20 MB is refused, and the store
refuses a customer's change to records, house rules or retirement dates.

A rehearsal stops at a limit on its work, and so does each try at safer timings. Passing over forgotten
records isn't counted as work, and adds up to about 0.1 ms to a lookup.

### Only tested

Everything else is only tested. Replies are compared with a slow model, second by second, on generated
plans. That checks that no destination is made up, that each problem, `via` and `settled_at` is right, and
that a harmless plan is called safe. It also checks that a `gap` or an alias to the outside keeps a plan
from being `safe`, that `ignore` marks just what it should and hides nothing, and that a joint rehearsal
covers no more domains than it should.

Other tests check that safer timings are found for ordinary moves, make the same edits as the plan, bring
none forward for nothing, and get their verdict when they're sent back. They check that forgotten records
leave no trace in a reply and take none of its work, and that an alias or a list shows nothing of another
customer's other names.

The house rules, the limits, most refusals, and surviving crashes and disk faults are only tested too. Tests
alone show that a rehearsal starts now, that a retirement date is saved as it was sent, that only an admin
chooses the staff, that the last admin stays, and that nobody can sign up under a closed account's name.

## Working on it

NOTES.md has the rules that must always hold, and the top of src/main.stet says what enforces them. Run
`stet prove --thorough` and `stet test --thorough --scripts` to check a change.
