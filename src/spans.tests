// With so few moments, generated spans often overlap, touch or are empty.
type Tick = Int where 0 <= it <= 12

fn moment(tick: Int) -> Moment { Moment.epoch() + tick * 1us }

fn span(start: Int, end: Int) -> Span { Span { start: moment(start), end: moment(end) } }

test "spans that touch leave nothing between them" {
  expect span(0, 10).without([span(5, 10), span(0, 5)]) == []
}

test "a hole of one microsecond is kept" {
  expect span(0, 10).without([span(0, 5), span(6, 12)]) == [span(5, 6)]
}

test "an empty span doesn't cut a part in two" {
  expect span(0, 10).without([span(5, 5), span(8, 3)]) == [span(0, 10)]
}

test "what's left is what a look at every moment finds" (
  whole: (Tick, Tick),
  others: List<(Tick, Tick)>,
) {
  var expected = List<Span>()
  for tick in whole.0..whole.1 {
    if others.any(((start, end)) => start <= tick < end) { continue }
    if edit expected.last() is some(last) and last.end == moment(tick) {
      last.end = moment(tick + 1)
    } else {
      expected.push(span(tick, tick + 1))
    }
  }

  expect span(whole.0, whole.1).without(others.map(((start, end)) => span(start, end))) == expected
}
