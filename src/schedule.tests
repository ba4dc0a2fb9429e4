import ./fixtures { airport, closed, takeoff }

// With so few minutes, generated closures often overlap, touch or hold one another.
type Minute = Int where 0 <= it <= 12

test "an airport is closed within a time just when it's closed at one of its minutes" (
  spans: List<(Minute, Minute)>,
  earliest: Minute,
  length: Minute,
) {
  closures = spans.map(((from, more)) => closed(from * 1m, (from + more + 1) * 1m))
  moments = List.filled_by(length + 1, at => takeoff + (earliest + at) * 1m)
  alternate = Alternate(airport(0.0, 0.0, closures))
  expect Schedule(alternate).is_closed_within(moments[0], moments[length])
    == moments.any(moment => closures.any(each => each.from <= moment < each.until))
}
