import ./samples { at }

test "spans that only touch don't overlap" {
  first = Span { from: at(0), until: at(10) }
  expect first.overlap(Span { from: at(10) }) is none
  expect first.overlap(Span { from: at(9) }) == Span { from: at(9), until: at(10) }
}

type Small = Int where 0 <= it <= 3

test "a timeline gives the last value that was set by then" (changes: List<(Small, Small)>) {
  var timeline = Timeline<Int>.new(0), history: List<(Int, Int)> = [(0, 0)], now = 0
  for (pause, value) in changes {
    now += pause
    timeline.set(at(now), value)
    history.push((now, value))
  }

  var pruned = copy timeline
  pruned.forget_before(at(now / 2))
  for time in 0..=now {
    expected = history.last_where(((since, _)) => since <= time)?.1
    expect timeline.at(at(time)) == expected
    if time >= now / 2 { expect pruned.at(at(time)) == expected }
  }
}
