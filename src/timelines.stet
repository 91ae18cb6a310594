// Spans of time, and values that change over time.
import server/store

pub const dawn = Moment.checked_from_micros(-(1 << 59)) else panic("that's the first Moment")
pub const end_of_time = Moment.checked_from_micros(1 << 59) else panic("that's the last Moment")

// It includes `from`, and stops just short of `until`.
pub data Span { from: Moment, until: Moment = end_of_time }

pub fn Span.covers(self, time: Moment) -> Bool { @from <= time < @until }

pub fn Span.overlap(self, other: Span) -> Span? {
  both = Span { from: max(@from, other.from), until: min(@until, other.until) }
  if both.from < both.until { both } else { none }
}

// Returns none if it never ends.
pub fn Span.end(self) -> Moment? {
  if @until == end_of_time { none } else { @until }
}

pub data Step<T> { since: Moment, value: T }

pub type Timeline<T> { pub readonly steps: List<Step<T>> }
  claim @steps.size > 0 and @steps[0].since == dawn
  claim every i in 1..@steps.size { @steps[i - 1].since < @steps[i].since }

pub Timeline<T: store.Row> is store.Row
pub Timeline is Equal

pub fn Timeline.new<T>(take value: T) -> Timeline<T> {
  claim every time: Moment { identical(result.at(time), old value) }

  Timeline { steps: [Step { since: dawn, value }] }
}

pub fn Timeline.at<T>(self, time: Moment) -> read T { @steps[@position(time)].value }

pub fn Timeline.latest<T>(self) -> read T {
  claim identical(result, @at(end_of_time))

  @steps[@steps.size - 1].value
}

fn Timeline.position<T>(self, time: Moment) -> Int {
  claim 0 <= result < @steps.size
  claim every i, step in @steps { (step.since <= time) == (i <= result) }

  @steps.partition_point(step => step.since <= time) - 1
}

// Changes have to be made in order of time. Of several at one time, the last stands.
pub fn Timeline.set<T: Equal>(edit self, time: Moment, take value: T) {
  require @steps[@steps.size - 1].since <= time
  claim every other: Moment {
    @at(other) == if other < time { (old self).at(other) } else { old value }
  }

  if @steps[@steps.size - 1].since == time { _ = @steps.pop() }
  if @steps.is_empty() or @latest() != value { @steps.push(Step { since: time, value }) }
}

// Afterward, the value at `time` seems to have always been there.
pub fn Timeline.forget_before<T>(edit self, time: Moment) {
  claim every other: Moment { identical(@at(other), (old self).at(max(other, time))) }

  @steps.remove_range(0, @position(time))
  @steps[0].since = dawn
}

// Returns each time after `since` that the value changes.
pub fn Timeline.times_after<T>(self, since: Moment) -> List<Moment> {
  claim every time in result { since < time }
  claim every from: Moment {
    every to: Moment {
      if since <= from and none_between(result, from, to) { identical(@at(from), @at(to)) }
    }
  }

  @steps[@position(since) + 1..].map(step => step.since)
}

// Returns the first time whose value may still be remembered at `start`.
pub fn Timeline.remembered_since<T>(self, start: Moment, lifetime_of: fn(T) -> Duration) -> Moment {
  claim result <= start
  claim every asked: Moment {
    if asked < result { asked + lifetime_of(@at(asked)) < start }
  }

  for i, step in @steps {
    first = max(step.since, start - lifetime_of(step.value))
    if first < (@steps.get(i + 1)?.since else start) { return min(first, start) }
  }

  start
}

// Says whether `to` is at or after `from`, and comes before the next of these times.
pub spec fn none_between(times: [Moment], from: Moment, to: Moment) -> Bool {
  from <= to and every time in times { time <= from or to < time }
}

pub fn Timeline.always<T>(self, since: Moment, test: fn(T) -> Bool) -> Bool {
  claim if result {
    every time: Moment { time < since or test(@at(time)) }
  }

  @steps[@position(since)..].all(step => test(step.value))
}

// Returns the span from each of these times to the next, and from the last one on.
pub fn spans_between(times: [Moment]) -> List<Span> {
  proved require times.size > 0 and every i in 1..times.size { times[i - 1] < times[i] }
  claim every time: Moment {
    time < times[0] or time == end_of_time or any span in result { span.covers(time) }
  }

  claim every span in result {
    span.from >= times[0]
      and (span.from < span.until or span.from == end_of_time)
      and every time: Moment {
        if span.covers(time) { none_between(times, span.from, time) }
      }
  }

  prove every j in 0..times.size {
    every i in 0..j { times[i] < times[j] }
  }

  spans = List.filled_by(times.size, i => Span {
    from: times[i],
    until: times.get(i + 1) else end_of_time,
  })

  prove every time: Moment {
    time < times[0] or time == end_of_time or any span in spans { span.covers(time) }
  } by {
    spec next = times.find_where(start => start > time) else times.size
    prove time < times[0] or time == end_of_time or (next > 0 and spans[next - 1].covers(time))
  }

  spans
}
