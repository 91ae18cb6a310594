// Lists the names and aliases in a zone that visitors may still meet.
part of zones

// Returns the domain, and each name in it that exists from one longest lifetime before `start` on.
// Older names are nobody's business any more, and may have been another customer's.
pub fn Zone.names(self, start: Moment) -> List<Name> {
  claim if @is_sound() {
    every name: Name {
      if @mentions(name, start) { result.has(name) }
    }
  }

  // A plan's edits come no earlier than `start`, so their lifetimes have no say in this.
  since = start - lifetime(@longest_ttl(by: start - 1us))
  prove every asked: Moment {
    every other: Name {
      if start <= asked + @reply_ttl(other, asked) * 1s { since <= asked }
    }
  } by {
    reply_is_a_record(self, other, asked)
  }

  proof nodes_show_what_exists(self)
  recent = @nodes.filter_map((name, node) => if node.ever_exists(since) { name } else { none })
  Set.of([@domain] + recent).keys()
}

pub fn Zone.names_within(self, domain: Name, start: Moment) -> List<Name> {
  claim every name in result { name.is_within(domain) }
  claim every name: Name {
    if @is_sound() and @mentions(name, start) and name.is_within(domain) { result.has(name) }
  } by {
    // Two domains share a name only if one is inside the other.
    names.domains_of_a_name_nest(name, @domain, domain)
  }

  if not @domain.is_within(domain) and not domain.is_within(@domain) { return [] }
  @names(start).filter(name => name.is_within(domain))
}

pub fn Zone.alias_targets(
  self,
  domain: Name,
  start: Moment,
  end: Moment = end_of_time,
) -> List<Name> {
  claim every target: Name {
    if start < end_of_time and @has_alias(domain, target, start, end) { result.has(target) }
  }

  var found = List<Name>()
  for name, node in @nodes {
    invariant every earlier: Name {
      every target: Name {
        every asked: Moment {
          if start < end_of_time
              and asked < end
              and earlier.is_within(domain)
              and not _rest.has(earlier)
              and is_live_alias(@record_at(earlier, asked), target, asked, start) {
            found.has(target)
          }
        }
      }
    }

    if name.is_within(domain) { found.append(node.alias_targets(start, end)) }
  }

  found
}

fn Node.alias_targets(self, start: Moment, end: Moment) -> List<Name> {
  claim every target: Name {
    every asked: Moment {
      if start < end_of_time
          and asked < end
          and is_live_alias(@record.at(asked), target, asked, start) {
        result.has(target)
      }
    }
  }

  var found = List<Name>()
  for i, step in @record.steps {
    invariant every target: Name {
      every asked: Moment {
        if start < end_of_time
            and asked < min(@record.steps.get(i)?.since else end, end)
            and is_live_alias(@record.at(asked), target, asked, start) {
          found.has(target)
        }
      }
    }

    record = step.value else continue
    :alias(target) = record.target else continue
    until = min(@record.steps.get(i + 1)?.since else end, end)
    if step.since < end and start < until + lifetime(record.ttl) { found.push(target) }
  }

  found
}
