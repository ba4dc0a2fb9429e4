// What a dispatcher is told about each stretch of a flight.
import json { Json }
import ./airports { Airport, Alternate }
import ./diversion { Diversion }
import ./limits { Limits }
import ./route { Route, RoutePoint }
import ./schedule { Schedule }
import ./segments { Segment, Status }
import ./spans { Span }

// An airport's index in the plan, and its name as it's given there.
pub data NamedAirport is Json { index: Int, name: Text }

pub data DiversionLength is Json { nm: F64, minutes: F64 }

// When a stretch needs its airport to be open: its arrivals there, and the margin on either side.
// Both ends are included.
pub data Window is Json { earliest: Moment, latest: Moment }

// A span of the flight with one status and one airport. It includes `start` but not `end`.
pub data Stretch {
  start: RoutePoint,
  end: RoutePoint,
  status: Status,
  airport: NamedAirport?,  // This is none only if the plan has no airports, and so is `longest`.
  equal_time_point: Bool,  // Whether it starts at one.
  longest: DiversionLength?,
  window: Window?,  // Only a covered stretch has one.
}

pub Stretch is Json { writes_null = true }

internal fn Stretch.segment(self) -> Segment {
  Segment {
    span: Span { start: @start.time, end: @end.time },
    status: @status,
    airport: @airport?.index,
  }
}

data Briefer { flight: read Route, schedules: List<Schedule>, limits: Limits }

// Returns the diversions to an airport from each leg that's flown during the span.
fn Briefer.diversions(self, airport: Int, span: Span) -> List<Diversion> {
  to = @schedules[airport].alternate
  @flight.legs_during(span).map(leg => Diversion { leg, to, limits: @limits })
}

fn Briefer.longest(self, airport: Int, span: Span) -> DiversionLength {
  distances = @diversions(airport, span).flat_map(each => each.extreme_distances(span))

  // None is a NaN, but with plain `max`, `stet add` would warn the library's users that one might
  // be.
  nm = distances.max_by(each => each) else panic("a segment has a moment of the flight")
  DiversionLength { nm, minutes: nm / @limits.speed_knots * 60.0 }
}

fn Briefer.window(self, segment: Segment) -> Window? {
  if segment.status != :covered { return none }
  arrivals = @diversions(try segment.airport, segment.span)
    .flat_map(each => each.extreme_arrivals(segment.span))
  (some(earliest), some(latest)) =
    (arrivals.min(), arrivals.max()) else panic("a covered segment is in reach of its airport")

  // Without the margin, a closure could miss the window and still make a gap.
  Window { earliest: earliest - @limits.margin(), latest: latest + @limits.margin() }
}

fn Briefer.is_usable_at(self, airport: Int, moment: Moment) -> Bool {
  @flight.legs_during(Span { start: moment, end: moment + 1us })
    .any(leg => @schedules[airport].is_usable_at(leg, @limits, moment))
}

fn Briefer.is_equal_time_point(self, before: Segment, after: Segment) -> Bool {
  (:covered, some(left)) = (before.status, before.airport) else return false
  (:covered, some(taken)) = (after.status, after.airport) else return false
  change = after.span.start
  @is_usable_at(left, change) and @is_usable_at(taken, change - 1us)
}

// The airports are only for their names, and `alternates` has the same ones in the same order.
pub fn describe(
  flight: Route,
  airports: [Airport],
  alternates: [Alternate],
  limits: Limits,
  segments: [Segment],
) -> List<Stretch> {
  claim result.map(stretch => stretch.segment()) == segments

  briefer = Briefer { flight, schedules: alternates.map(each => Schedule(each)), limits }
  var stretches = List<Stretch>()
  for at, segment in segments {
    invariant stretches.map(stretch => stretch.segment()) == segments[..at]

    stretches.push(Stretch {
      start: flight.progress_at(segment.span.start),
      end: flight.progress_at(segment.span.end),
      status: segment.status,
      airport: segment.airport.map(index => NamedAirport { index, name: airports[index].name }),
      equal_time_point: at > 0 and briefer.is_equal_time_point(segments[at - 1], segment),
      longest: segment.airport.map(index => briefer.longest(index, segment.span)),
      window: briefer.window(segment),
    })
  }

  stretches
}

pub fn longest_covered(stretches: [Stretch]) -> DiversionLength? {
  stretches
    .filter_map(stretch => if stretch.status == :covered { stretch.longest } else { none })
    .max_by(longest => longest.nm)
}
