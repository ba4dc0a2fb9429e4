// What a dispatcher is told about each part of a flight.
import json { Json }
import ./airports { Airport, Alternate }
import ./diversion { Diversion }
import ./limits { Limits }
import ./parts { Part, Status }
import ./route { Route, RoutePoint }
import ./schedule { Schedule }
import ./spans { Span }

// An airport's index in the plan, and its name as it's given there.
pub data NamedAirport is Json { index: Int, name: Text }

pub data DiversionLength is Json { nm: F64, minutes: F64 }

// When a stretch needs its airport to be open: its arrivals there, and the margin on either side.
// Both ends are included.
pub data Window is Json { earliest: Moment, latest: Moment }

// A part of the flight with one status and one airport. It includes `start` but not `end`.
pub data Stretch {
  start: RoutePoint,
  end: RoutePoint,
  status: Status,
  airport: NamedAirport?,  // This is none only if the plan has no airports, and so is `longest`.
  equal_time_point: Bool,  // Whether it starts at one.
  longest: DiversionLength?,
  window: Window?,  // Only a covered stretch has one.
}

pub Stretch is Json { writes_null = true }

internal fn Stretch.part(self) -> Part {
  Part {
    span: Span { start: @start.time, end: @end.time },
    status: @status,
    airport: @airport?.index,
  }
}

data Briefer { flight: read Route, schedules: List<Schedule>, limits: Limits }

// Returns the diversions to an airport from each leg that's flown during the span.
fn Briefer.diversions(self, airport: Int, span: Span) -> List<Diversion> {
  to = @schedules[airport].alternate
  @flight.legs_during(span).map(leg => Diversion { leg, to, limits: @limits })
}

fn Briefer.longest(self, airport: Int, span: Span) -> DiversionLength {
  nm = @diversions(airport, span).flat_map(each => each.extreme_distances(span)).max()
    else panic("a part has a moment of the flight")
  DiversionLength { nm, minutes: nm / @limits.speed_knots * 60.0 }
}

fn Briefer.window(self, part: Part) -> Window? {
  if part.status != :covered { return none }
  arrivals =
    @diversions(try part.airport, part.span).flat_map(each => each.extreme_arrivals(part.span))
  (some(earliest), some(latest)) =
    (arrivals.min(), arrivals.max()) else panic("a covered part is in reach of its airport")

  // Without the margin, a closure could miss the window and still make a gap.
  Window { earliest: earliest - @limits.margin(), latest: latest + @limits.margin() }
}

fn Briefer.is_usable_at(self, airport: Int, moment: Moment) -> Bool {
  @flight.legs_during(Span { start: moment, end: moment + 1us })
    .any(leg => @schedules[airport].is_usable_at(leg, @limits, moment))
}

fn Briefer.is_equal_time_point(self, before: Part, after: Part) -> Bool {
  (:covered, some(left)) = (before.status, before.airport) else return false
  (:covered, some(taken)) = (after.status, after.airport) else return false
  change = after.span.start
  @is_usable_at(left, change) and @is_usable_at(taken, change - 1us)
}

// The airports are only for their names, and `alternates` has the same ones in the same order.
pub fn describe(
  flight: Route,
  airports: [Airport],
  alternates: [Alternate],
  limits: Limits,
  parts: [Part],
) -> List<Stretch> {
  claim result.map(stretch => stretch.part()) == parts

  briefer = Briefer { flight, schedules: alternates.map(each => Schedule(each)), limits }
  var stretches = List<Stretch>()
  for at, part in parts {
    invariant stretches.map(stretch => stretch.part()) == parts[..at]

    stretches.push(Stretch {
      start: flight.progress_at(part.span.start),
      end: flight.progress_at(part.span.end),
      status: part.status,
      airport: part.airport.map(index => NamedAirport { index, name: airports[index].name }),
      equal_time_point: at > 0 and briefer.is_equal_time_point(parts[at - 1], part),
      longest: part.airport.map(index => briefer.longest(index, part.span)),
      window: briefer.window(part),
    })
  }

  stretches
}

pub fn longest_covered(stretches: [Stretch]) -> DiversionLength? {
  stretches
    .filter_map(stretch => if stretch.status == :covered { stretch.longest } else { none })
    .max_by(longest => longest.nm)
}
