// With so few moments, generated spans often overlap, touch or are empty.
type Tick = Int where 0 <= it <= 12

fn moment(tick: Int) -> Moment { Moment.epoch() + tick * 1us }

fn span(start: Int, end: Int) -> Span { Span { start: moment(start), end: moment(end) } }

test "spans that touch leave nothing between them" {
  expect span(0, 10).without([span(5, 10), span(0, 5)]) == []
}

test "a hole of one microsecond is kept" {
  expect span(0, 10).without([span(0, 5), span(6, 12)]) == [span(5, 6)]
}

test "an empty span doesn't cut a part in two" {
  expect span(0, 10).without([span(5, 5), span(8, 3)]) == [span(0, 10)]
}

test "what's left is what a look at every moment finds" (
  whole: (Tick, Tick),
  others: List<(Tick, Tick)>,
) {
  var expected = List<Span>()
  for tick in whole.0..whole.1 {
    if others.any(((start, end)) => start <= tick < end) { continue }
    if edit expected.last() is some(last) and last.end == moment(tick) {
      last.end = moment(tick + 1)
    } else {
      expected.push(span(tick, tick + 1))
    }
  }

  expect span(whole.0, whole.1).without(others.map(((start, end)) => span(start, end))) == expected
}

test "a condition's change is found, wherever it is" {
  change = each(-1..12)
  since = span(0, 10).part_where(at => at >= moment(change))
  until = span(0, 10).part_where(at => at < moment(change))
  for tick in -2..13 {
    expect since.has(moment(tick)) == (0 <= tick < 10 and tick >= change)
    expect until.has(moment(tick)) == (0 <= tick < 10 and tick < change)
  }
}

test "a change is found to the microsecond in thousands of years" {
  expect span(-(1 << 58), 1 << 58).part_where(at => at > moment(7)) == span(8, 1 << 58)
}

test "a span is cut only inside itself, and once at each moment" {
  cuts = [7, 0, 3, 10, 7, 15, -2].map(tick => moment(tick))
  expect span(0, 10).cut_at(cuts) == [span(0, 3), span(3, 7), span(7, 10)]
}

test "the first moment of a condition that comes and goes is found, on either side of the cut" (
  from: Tick,
  until: Tick,
  is_inside: Bool,
) {
  found = span(2, 10).first_where(moment(from), at => span(from, until).has(at) == is_inside)
  ticks = List.filled_by(8, at => at + 2).filter(tick => (from <= tick < until) == is_inside)
  expect found == ticks.first().map(tick => moment(tick))
}

test "a steadied time is past a deadline just where halving says, however it flickers" (
  times: [Tick; 11],
  deadline: Tick,
) {
  whole = span(0, each(1..12))
  late = whole.part_where(at => moment(times[at.micros()]) >= moment(deadline))
  for tick in 0..whole.end.micros() {
    steady = whole.steadied(moment(tick), at => moment(times[at.micros()]))
    expect (steady >= moment(deadline)) == late.has(moment(tick))
  }
}
