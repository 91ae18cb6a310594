// Cuts time into the spans in which a name has one reply.
part of zones

// A span in which the name server gives one reply for a name, to be remembered for `ttl`.
pub data Era { span: Span, record: Record?, ttl: Ttl }

// Returns the eras of `name` in order, with no gaps, from before `start` to the end of time. They
// begin when any reply that it could have had may still be remembered at `start`, so there are none
// for an older past. A later era may be forgotten all the same, if its lifetime was shorter.
pub fn Zone.eras(self, name: Name, start: Moment) -> List<Era> {
  claim if @is_sound() { @is_told_by(name, result, start, end_of_time) }

  since = min(@remembered_since(name, start), start - 1us)
  spans = timelines.spans_between(@times_that_affect(name, since))
  spans.map(span => @era(name, span))
}

// Returns the eras of `name` in a zone that stopped answering at `end`.
pub fn Zone.eras_before(self, name: Name, start: Moment, end: Moment) -> List<Era> {
  claim if @is_sound() { @is_told_by(name, result, start, end) }

  @eras(name, start)
    .filter_map(era => Era { ..era, span: try era.span.overlap(Span { from: dawn, until: end }) })
}

fn Zone.era(self, name: Name, span: Span) -> Era {
  claim result.span == span
  claim if @is_sound() {
    result.record == @reply(name, span.from) and result.ttl == @reply_ttl(name, span.from)
  }

  record = @answering(name, span.from)
  Era { span, record, ttl: record?.ttl else @missing_ttl.at(span.from) }
}

// Returns a time before which every reply for `name` is forgotten by `start`. It's at most the
// zone's longest lifetime before `start`.
fn Zone.remembered_since(self, name: Name, start: Moment) -> Moment {
  claim every asked: Moment {
    if asked < result { asked + @reply_ttl(name, asked) * 1s < start }
  } by {
    reply_has_a_source(self, name, asked)
  }

  var since = @missing_ttl.remembered_since(start, ttl => lifetime(ttl))
  since = min(since, @record_remembered_since(name, start))
  ancestors = name.ancestors()
  for done, ancestor in ancestors {
    invariant every asked: Moment {
      if asked < since {
        asked + @missing_ttl_at(asked) * 1s < start
          and @has_expired(name, asked, start)
          and every i in 0..done {
            if ancestors[i].wildcard() is some(wildcard) { @has_expired(wildcard, asked, start) }
          }
      }
    }

    since = min(since, @record_remembered_since(ancestor.wildcard() else continue, start))
  }

  since
}

fn Zone.record_remembered_since(self, owner: Name, start: Moment) -> Moment {
  claim every asked: Moment {
    if asked < result { @has_expired(owner, asked, start) }
  }

  node = @nodes.get(owner) else return start
  node.record.remembered_since(start, record => lifetime(record?.ttl else 0))
}

fn Zone.times_that_affect(self, name: Name, since: Moment) -> List<Moment> {
  claim result.first() == since and every i in 1..result.size { result[i - 1] < result[i] }
  claim if @is_sound() { @changes_only_at(name, since, result) }

  proof nodes_show_what_exists(self)
  var times = [since] + @missing_ttl.times_after(since)
  levels = name.levels()
  for done, level in levels {
    invariant times.has(since) and every time in times { since <= time }
    invariant if @is_sound() {
      every from: Moment {
        every to: Moment {
          if since <= from and none_between(times, from, to) {
            @missing_ttl_at(from) == @missing_ttl_at(to)
              and (done == 0
                or @reply(name, from) == @reply(name, to)
                or (@reply(name, from) == @wildcard_reply(levels[done - 1], from)
                  and @reply(name, to) == @wildcard_reply(levels[done - 1], to)))
          }
        }
      }
    }

    node = @nodes.get(level) else continue
    if level != name
        and level.wildcard() is some(wildcard)
        and @nodes.get(wildcard) is some(found) {
      times.append(found.record.times_after(since))
    }

    if level == name { times.append(node.record.times_after(since)) }
    if node.always_exists(since) { break }  // Nothing above it can answer.
    times.append(node.record.times_after(since) + node.is_parent.times_after(since))
  }

  prove if @is_sound() { @changes_only_at(name, since, times) }
  spec unsorted = times
  times.sort()
  times.dedup()
  prove every time in unsorted { times.has(time) }
  prove every from: Moment {
    every to: Moment {
      if none_between(times, from, to) { none_between(unsorted, from, to) }
    }
  }

  times
}
