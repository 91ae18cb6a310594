// Which answers a visitor could have for one name, and when.
import ./addresses { Address }
import ./names { Name }
import ./records { Record, lifetime }
import ./timelines { Span, dawn, end_of_time }
import ./zones { Era, Zone }

// `outside` stands for whatever a name that isn't stored here may answer.
pub type Answer = address(Address) | alias(Name) | no_record | outside

pub type Memory { pub readonly spans: Map<Answer, List<Span>> = Map() }

pub spec fn Memory.holds(self, answer: Answer, time: Moment) -> Bool {
  @spans.get(answer) is some(spans) and any span in spans { span.covers(time) }
}

pub fn Memory.alias_targets(self) -> List<Name> {
  claim every target: Name { result.has(target) == @spans.has(:alias(target)) }

  @spans.filter_map((answer, _) => if answer is :alias(target) { target } else { none })
}

pub spec fn gives(record: Record?, answer: Answer) -> Bool {
  match answer {
    :address(address) => record?.target is some(:addresses(all)) and all.has(address)
    :alias(name) => record?.target is some(:alias(target)) and target == name
    :no_record => record is none
    :outside => false
  }
}

// An answer is possible from when it's first given until its full lifetime has passed after it's
// last given.
pub spec fn lingers(era: Era, answer: Answer, time: Moment) -> Bool {
  gives(era.record, answer) and era.span.from <= time < era.span.until + era.ttl * 1s
}

// Says whether a visitor could have `answer` at `time`, having asked the zone before `end`.
pub spec fn could_remember(
  zone: Zone,
  name: Name,
  answer: Answer,
  time: Moment,
  end: Moment,
) -> Bool {
  opaque

  any asked: Moment {
    asked < end
      and asked <= time <= asked + zone.reply_ttl(name, asked) * 1s
      and gives(zone.reply(name, asked), answer)
  }
}

pub spec fn lingers_from(eras: [Era], answer: Answer, time: Moment) -> Bool {
  any era in eras { lingers(era, answer, time) }
}

pub proof fn eras_tell_what_is_remembered(
  zone: Zone,
  name: Name,
  eras: [Era],
  start: Moment,
  end: Moment,
) {
  claim every answer: Answer {
    every time: Moment {
      if zone.is_told_by(name, eras, start, end) and start <= time < end_of_time {
        lingers_from(eras, answer, time) == could_remember(zone, name, answer, time, end)
      }
    }
  } by {
    // A visitor who asks as late as they can remembers the longest.
    if eras.first_where(era => lingers(era, answer, time)) is some(era) {
      spec asked = min(time, era.span.until - 1us)
      prove era.span.covers(asked) and time <= asked + zone.reply_ttl(name, asked) * 1s
    }
  }
}

// Puts two zones' eras in order of time, so that the spans of an answer that both gave are joined.
pub fn merged(first: [Era], second: [Era]) -> List<Era> {
  claim every answer: Answer {
    every time: Moment {
      lingers_from(result, answer, time)
        == (lingers_from(first, answer, time) or lingers_from(second, answer, time))
    }
  }

  (first + second).sorted_by(era => era.span.from)
}

// Leaves out the eras that every visitor has forgotten by `start`.
pub fn unforgotten(eras: [Era], start: Moment) -> List<Era> {
  claim every answer: Answer {
    every time: Moment {
      if start <= time < end_of_time {
        lingers_from(result, answer, time) == lingers_from(eras, answer, time)
      }
    }
  }

  eras.filter(era => start < era.span.until + lifetime(era.ttl))
}

pub fn alias_targets(eras: [Era]) -> List<Name> {
  claim every target: Name {
    every time: Moment {
      if lingers_from(eras, :alias(target), time) { result.has(target) }
    }
  }

  eras.filter_map(era => if era.record?.target is some(:alias(target)) { target } else { none })
}

pub fn remember(eras: [Era]) -> Memory {
  claim every answer: Answer {
    every time: Moment {
      result.holds(answer, time) == lingers_from(eras, answer, time)
    }
  }

  var memory = Memory {}
  for era in eras { memory.add_era(era) }

  memory
}

fn Memory.add_era(edit self, era: Era) {
  claim every answer: Answer {
    every time: Moment {
      @holds(answer, time) == ((old self).holds(answer, time) or lingers(era, answer, time))
    }
  }

  span = Span { from: era.span.from, until: era.span.until + lifetime(era.ttl) }
  answers = answers_in(era)
  for done, given in answers {
    invariant every answer: Answer {
      every time: Moment {
        @holds(answer, time)
          == ((old self).holds(answer, time) or (answers[..done].has(answer) and span.covers(time)))
      }
    }

    @add(given, span)
  }
}

// For a name that isn't stored here now, and had these eras when it was.
pub fn outside(eras: [Era]) -> Memory {
  claim every answer: Answer {
    every time: Moment {
      result.holds(answer, time)
        == (lingers_from(eras, answer, time) or (answer is :outside and time < end_of_time))
    }
  }

  var memory = remember(eras)
  memory.add(:outside, Span { from: dawn })
  memory
}

fn answers_in(era: Era) -> List<Answer> {
  claim every answer: Answer { result.has(answer) == gives(era.record, answer) }

  match era.record?.target {
    some(:addresses(addresses)) => addresses.map(address => Answer.address(address))
    some(:alias(name)) => [:alias(name)]
    none => [:no_record]
  }
}

// Joins `span` to the answer's last one if they meet, so that an edit that keeps an answer, such as
// one that only shortens its lifetime, doesn't show it twice.
fn Memory.add(edit self, answer: Answer, span: Span) {
  claim every other: Answer {
    every time: Moment {
      @holds(other, time)
        == ((old self).holds(other, time) or (other == answer and span.covers(time)))
    }
  }

  edit spans = @spans.get_or_insert(answer, [])
  if spans.last() is some(last) and last.from <= span.from <= last.until {
    spans[spans.size - 1] = Span { from: last.from, until: max(last.until, span.until) }
  } else {
    spans.push(span)
  }
}

pub proof fn same_replies_same_memory(zone: Zone, one: Name, other: Name, start: Moment) {
  require every time: Moment {
    if zone.still_matters(time, start) { zone.reply(one, time) == zone.reply(other, time) }
  }

  claim every answer: Answer {
    every time: Moment {
      every end: Moment {
        time < start
          or could_remember(zone, one, answer, time, end)
            == could_remember(zone, other, answer, time, end)
      }
    }
  }
}

pub proof fn live_replies_keep_memories(
  before: Zone,
  after: Zone,
  changed_at: Moment,
  now: Moment,
) {
  require after.keeps_live_replies(before, changed_at)
  claim every name: Name {
    every answer: Answer {
      every time: Moment {
        if changed_at <= now <= time and could_remember(before, name, answer, time, changed_at) {
          could_remember(after, name, answer, time, now)
        }
      }
    }
  }
}

pub proof fn alias_is_within(
  zone: Zone,
  domain: Name,
  name: Name,
  next: Name,
  start: Moment,
  time: Moment,
  end: Moment,
) {
  require name.is_within(domain) and start <= time
  claim if could_remember(zone, name, :alias(next), time, end) {
    zone.has_alias(domain, next, start, end)
      or (domain.is_below(zone.domain) and could_remember(zone, domain, :alias(next), time, end))
  }

  prove every asked: Moment {
    if asked < end
        and time <= asked + zone.reply_ttl(name, asked) * 1s
        and gives(zone.reply(name, asked), :alias(next)) {
      zone.has_alias(domain, next, start, end)
        or (domain.is_below(zone.domain) and zone.reply(domain, asked) == zone.reply(name, asked))
    }
  } by {
    zones.reply_is_within(zone, domain, name, asked)
  }
}
