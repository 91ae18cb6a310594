# Domain Change Rehearsal

An HTTP service that checks proposed domain records against a host's rules, and works out which old
and new answers visitors could see during a move. Staff store the current records, the house rules
and the dates when servers retire. A customer sends timed edits, and gets each name's possible
destinations over time, what could go wrong, and safer timings.

## Running it

    stet build
    ADMIN_NAME=boss ADMIN_PASSWORD='a long password' tmp/main

It listens on `HOST` and `PORT` (127.0.0.1:8080), and keeps its data in `DATA` (data/). In another shell:

    api=127.0.0.1:8080
    token() { sed 's/.*"token":"\([^"]*\)".*/\1/'; }
    boss=$(curl -s $api/login --json '{"name": "boss", "password": "a long password"}' | token)
    ann=$(curl -s $api/join --json '{"name": "ann", "password": "another password"}' | token)

    curl -X PUT $api/domains/ann.example --oauth2-bearer $boss --json '{
      "owner": "ann", "missing_ttl": 300, "records": [
        {"name": "ann.example", "ttl": 3600, "addresses": ["192.0.2.1"]},
        {"name": "www.ann.example", "ttl": 3600, "alias": "ann.example"}]}'
    curl -X PUT $api/retirements/192.0.2.1 --oauth2-bearer $boss --json '{
      "retires_at": "2040-06-01T12:00:00Z"}'

    curl $api/domains/ann.example/rehearse --oauth2-bearer $ann --json '{"edits": [
      {"at": "2040-06-01T11:30:00Z",
       "set": {"name": "ann.example", "ttl": 3600, "addresses": ["192.0.2.2"]}}]}'

That plan is `unsafe`, since both names could lead to the retired server from 12:00 to 12:30. Its
`safer_timings` cut the old record's lifetime to a minute at 10:30, and still move at 11:30.

## Rehearsing several domains together

`POST /domains/DOMAIN/rehearse` judges one domain, so it can call a plan safe that breaks another.
Prefer a joint rehearsal, `POST /rehearse`, whenever a move edits more than one domain, or other
domains may point at the one that's edited. Add `owner` before a server retires, to find a domain
that's been forgotten.

    curl -X PUT $api/domains/shop.example --oauth2-bearer $boss --json '{
      "owner": "ann", "missing_ttl": 300, "records": [
        {"name": "shop.example", "ttl": 3600, "addresses": ["192.0.2.1"]},
        {"name": "www.shop.example", "ttl": 3600, "alias": "ann.example"}]}'

    curl $api/rehearse --oauth2-bearer $ann --json '{"owner": "ann", "edits": [
      {"at": "2040-06-01T10:00:00Z",
       "set": {"name": "ann.example", "ttl": 3600, "addresses": ["192.0.2.2"]}},
      {"at": "2040-06-01T10:00:00Z",
       "set": {"name": "shop.example", "ttl": 3600, "addresses": ["192.0.2.2"]}}]}'

That's `safe`. By itself, shop.example's move would be `unsafe`, since its `www` leads to ann.example.

A customer may edit any of their own domains, and staff any at all. The edits are one plan, and those
with no time are made at the same moment. The rehearsal covers every name in:
- Each domain that's edited.
- Each other one that the caller may open, if it has a name that leads into an edited one. The chain
  may use current or remembered aliases, whether or not their times meet, and may pass through
  wildcards and anyone's domains, even deleted ones.
- All of `owner`'s domains.

The reply has `domains`, sorted by name, each with `domain`, `edited`, and its own `verdict`, `names`
and `problems`. Its `verdict` is the worst of theirs, and `from`, `settled_at` and `safer_timings` are
for the whole plan. Safer timings touch only the edited domains. Send them back with the same `owner`.

| Refusal | When |
|-|-|
| 403 | A customer gives any `owner` but themselves |
| 400, field `owner` | Staff give an `owner` who has no account |
| 400, field `edits` | There are no edits and no `owner` |
| 400 `other_domain` | An edit's domain is someone else's, or isn't stored |
| 409 `clock_behind` | The clock is behind a domain that a covered one needs |
| 400 `too_many`, 422 `too_tangled` | The request as a whole is over 500 edits, or the limit on work or size |

## Ignoring names that nobody uses

One leftover, such as an alias to a blog that closed years ago, makes every plan `unsafe` and takes
away its safer timings. Both rehearsals take `ignore`, a list of up to 100 such names.

    curl -X PUT $api/domains/old.example --oauth2-bearer $boss --json '{
      "owner": "ann", "missing_ttl": 300, "records": [
        {"name": "blog.old.example", "ttl": 3600, "alias": "gone.old.example"}]}'

    curl $api/domains/old.example/rehearse --oauth2-bearer $ann --json '{
      "ignore": ["blog.old.example"], "edits": [
        {"set": {"name": "old.example", "ttl": 3600, "addresses": ["192.0.2.2"]}}]}'

That's `safe`. The blog's `dead_end` is shown as before, and also has `"ignored": true`. It doesn't
count toward any verdict, and safer timings needn't mend it. Send them back with the same `ignore`,
since the list isn't saved. They leave a listed name with a loop, a dead end or a gap only if it has
one of those, marked as ignored, in the plan. A plan that's still `unsafe` gets them whenever it would
without the list.

- Names match whole, apart from letter case and a final dot. A name doesn't match those below it or
  those that lead through it, and a wildcard matches only the problems that are listed under it.
- Only `alias_loop`, `dead_end`, `gap` and `goes_missing` can be ignored. A `retired_server`, a broken
  house rule (such as `too_many_aliases`) and `outside` still count, and aren't marked.
- At `POST /rehearse`, so does a loop or a dead end that the plan's own edits bring about.
- A name that's repeated, has no problem or isn't in a covered domain changes nothing. The list doesn't
  change which domains are covered.
- A malformed name gets 400 with the field `ignore[N]`, counting from 0. More than 100 get 400 with the
  field `ignore`.

## Routes

| Route | Who | What |
|-|-|-|
| `POST /join`, `POST /login` | anyone | Take a `name` and a `password`, and return a bearer `token` |
| `POST /logout`, `DELETE /me` | signed in | End the session, or the account |
| `PUT`, `DELETE /staff/NAME` | the admin | Appoint or dismiss a member of staff |
| `PUT`, `DELETE /domains/DOMAIN` | staff | Store or delete a domain's owner and all of its records |
| `GET /domains`, `GET /domains/DOMAIN` | its owner, staff | List domains, or show one |
| `POST /domains/DOMAIN/rehearse` | its owner, staff | Rehearse a plan. Nothing is saved |
| `POST /rehearse` | signed in | Rehearse a plan across several domains. Nothing is saved |
| `PUT /rules` | staff | Replace all of the house rules |
| `PUT`, `DELETE /retirements/ADDRESS` | staff | Set or cancel the time when a server retires |
| `GET /rules`, `GET /retirements` | signed in | Show them |
| `GET /healthz` | anyone | Says that the server is up |

A list takes `?limit=` and `?from=`, which is the last page's `next`. An error has an `error` code, a
`message` and often a `field`. Times are RFC 3339, except that a year outside 0 to 9999 has a sign
and six digits.

**A closed account's name** stays taken for good, in any letter case, so signing up under it gets 409
`taken`. It can't be a domain's `owner`. The only admin can't close their account, and gets 409
`last_admin`. To add another, restart with a new `ADMIN_NAME`.

**A record** has a full `name`, which may begin with `*.`, a `ttl` in seconds, and either `addresses`
(IPv4 or IPv6) or an `alias`. A domain's `missing_ttl` is how long "no such name" may be remembered.
Leave out `owner` for a domain that only aliases lead to, such as the host's own.

**An edit** has a record to `set` or a name to `remove`, and is made `at` a time, or else at once.

**The house rules** begin as `min_ttl` 60, `max_ttl` 86400, `max_aliases` 8 (in a row),
`allows_wildcards` true, `allows_apex_alias` false, and no `forbidden_networks` (such as "10.0.0.0/8").

## Reading a rehearsal

- `verdict` is `safe`, `unsafe` or `unverified`: the worst verdict of the problems that aren't ignored.
- `names` lists each name's `destinations`: a `kind`, an `address` if it has one, the aliases' targets
  on the way (`via`), and when it's possible. That's `from` a time up to but not including `until`,
  or for good if there's no `until`. A name that isn't listed behaves as the wildcard just below its
  nearest listed ancestor, and has no record if that isn't listed either.
- `settled_at` is when nothing changes any more.
- `problems` each have a `kind`, a `verdict`, a `message`, a `name`, and times as above. One that's
  ignored also has `"ignored": true`.
- `safer_timings`, if any were found for an unsafe plan, has `edits` that can be sent back as a plan.

| Problem | Verdict |
|-|-|
| `retired_server`, `alias_loop`, `dead_end` (an alias to nothing), `gap` (removed, and set again later) | unsafe |
| `too_many_aliases`, `ttl_out_of_range`, `wildcard_forbidden`, `apex_alias_forbidden`, `address_forbidden` | unsafe |
| `outside` (an alias to a domain that isn't stored here) | unverified |
| `goes_missing` (removed, or hidden from a wildcard by a new name) | safe |

**Safer timings** make the plan's edits at other times, and leave just the records that the plan would.
They may delay an edit, or cut a lifetime for a while. They bring an edit forward only if they couldn't
stand with it left at its planned time, and one that takes a name off a retiring server comes no
earlier than its lifetime needs, unless another edit waits for it.

Settling that stops after 1,000 trial rehearsals, or once they've taken five times the work that one
rehearsal may take. That's some 200 trials for a domain of 1,000 plain records, and five for the largest
joint rehearsal. Edits that don't affect each other are tried together, so even 500 usually need under
ten. At the limit the offer is still made, and has its verdict, but some edits may come earlier than
they have to.

A rehearsal gets 409 `clock_behind`, and no verdict, while the server's clock is a second or more
behind the latest storing or deletion of a domain that it needs. That's its own, one that its aliases
could lead into, or a deleted one whose answers it counts. The clock is otherwise trusted.

A reply is never over 20 MB, and is never shortened. A plan that would need more gets 422
`too_tangled`, and so may one that needs over 10 MB, or whose names lead too many ways to check. A
replaced record has no part in that once its domain's longest lifetime has passed.

## What's proved, and what's only tested

Here a name *could* lead somewhere if, for each name on the way, a visitor may have asked at a time
when the records gave that answer, and no more than its lifetime ago. That takes in wildcards, the
plan's edits, staff's recent changes, other stored domains and deleted ones. src/visitors.stet says
it exactly. An alias that leaves the stored domains isn't followed, so nothing is proved about where it
leads. What's said of a domain holds for each one that a joint rehearsal shows.

Proved:
- Unless the verdict is `unsafe`, no name in the domain could lead to a retired server, whatever is
  ignored. That's at any time from the rehearsal's start and by any number of aliases, and includes
  names that no record mentions.
- Unless the verdict is `unsafe`, only ignored names could lead to a loop or a dead end. Here an ignored
  wildcard also stands for the names that have no record and fall to it.
- Unless a joint rehearsal is `unsafe`, a name could lead to a loop or a dead end only at times when it,
  or a wildcard that it falls to, could do so without the plan.
- A joint rehearsal shows a customer only their own domains, and staff any. Of those, it shows each one
  that's edited, that's `owner`'s, or that has a name that could lead into an edited one. Each is judged
  with all of the plan's edits made, and the whole gets the worst verdict.
- Every address that a name could lead to is shown for as long as it could, under that name or a
  wildcard above it, unless too long a chain is shown there at that time. That holds whatever is ignored.
- There's no verdict while the clock is a second or more behind the saved time of a change to the
  domain, to a deleted one above it, or to a stored or deleted one that an alias could lead into.
  Storing or deleting a domain saves a time that's no earlier than the clock's.
- The plan that's rehearsed has just the edits that were sent, each from its time on.
- No route loses an answer that a visitor may still remember, in any stored or deleted domain. That
  goes by the clock at the time of the change.
- Safer timings are sent with the very edits, times and verdict that were rehearsed, on the same
  stored records.
- Only staff and its owner can fetch or rehearse a stored domain. Another customer's alias to one of its
  names still shows them that name's answers.
- No route lets anyone but staff change records, house rules or retirement dates. A customer can only
  give up a domain of their own, with its records as they are. The compiler checks that a rehearsal
  saves nothing.
- No route takes a name off the list of closed accounts' names.

Where the proofs stop:
- They begin with the request once it's read and its `owner` is looked up, and end with the reply before
  it's written as JSON. They trust the server library to say who is calling and what the time is, and
  to keep what's stored.
- They cover replies that have a verdict, and don't say that a plan gets one.
- They don't tell `safe` from `unverified`.
- They rely on each domain's index of which names have records below them. Every route is proved to
  keep it right, but data that was stored before that proof isn't checked.
- They assume that no stored domain is inside another, and that an address has just one spelling. Both
  are only tested.

Checked on every call:
- Safer timings are rehearsed, and are offered only if they aren't unsafe, leave the same records as
  the plan, and show a loop, a dead end or a gap only for names that have one ignored in the plan.
- A rehearsal stops at a limit on its work, and so does each try at safer timings. The compiler checks
  that no other code looks names up. Passing over forgotten records isn't counted, and adds up to
  about 0.1 ms to a lookup.
- A rehearsal's reply is at most 20 MB. A larger one is refused, and not cut short.
- The store also refuses a customer's change to records, house rules or retirement dates.

Only tested:
- That a plan with an alias that leaves the stored domains is never `safe`, and that a `gap` makes a
  plan `unsafe` unless it's ignored.
- That a retirement date is saved as staff sent it, and that only the admin chooses the staff.
- That no destination is made up, that each loop, dead end, gap, `via` and `settled_at` is shown
  rightly, and that a harmless plan is called safe. The reply's JSON is compared with a slow model,
  second by second, on generated plans, while staff change, delete and store domains.
- That a joint rehearsal covers no more of the caller's domains than it should, and counts a chain
  whose aliases' times don't meet. Also its `edited`, its order and its refusals, and that its safer
  timings get their verdict when they're sent back.
- That a deleted domain below the plan's own gives `clock_behind` too, and that unrelated ones don't.
- That `ignore` marks just the problems that it should, leaves the destinations, problems and covered
  domains as they were, and doesn't stop safer timings from being offered.
- That safer timings make the same edits as the plan, are found for ordinary moves, and bring no edit
  forward for nothing.
- That long-forgotten records take none of the work that a rehearsal is allowed.
- That following an alias, or taking over part of a deleted domain, shows nothing of its other names,
  that long-forgotten records leave no trace in a reply, and that a customer's list of domains has
  only their own.
- That a rehearsal starts now.
- That closing an account puts its name on the closed list, and that signing up refuses those names.
  The compiler checks that no other route closes an account or adds one with a password.
- That a reply of up to 10 MB isn't refused for its size, and that the last admin stays.
- House rules, the limits, and surviving crashes and disk faults.
