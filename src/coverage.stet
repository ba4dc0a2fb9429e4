// The library's entry: reads a plan, finds the stretches of its flight where there's no airport to
// divert to, and briefs the whole flight. Those three calls come after their types. The rules that
// compare one answer with another are proved in theorems.stet.

pub module

part theorems

import json { Json }
import ./airports { Alternate }
import ./briefing
import ./diversion { Diversion }
import ./limits
import ./nearest
import ./repeats
import ./route { Leg, Route }
import ./search { can_divert, gap_shortcuts_hold, is_found_covered, uncovered_spans }
import ./segments
import ./spans { Span, are_apart, covers }
import ./sphere

pub type Latitude = sphere.Latitude
pub type Longitude = sphere.Longitude
pub type Position = sphere.Position
pub type Waypoint = route.Waypoint
pub type RoutePoint = route.RoutePoint
pub type RouteError = route.RouteError
pub type Airport = airports.Airport
pub type Closure = airports.Closure
pub type Positive = limits.Positive
pub type MarginMinutes = limits.MarginMinutes
pub type Limits = limits.Limits
pub type RepeatedAirport = repeats.RepeatedAirport
pub type RepeatKind = repeats.RepeatKind
pub type Stretch = briefing.Stretch
pub type Status = segments.Status
pub type NamedAirport = briefing.NamedAirport
pub type DiversionLength = briefing.DiversionLength
pub type Window = briefing.Window
pub type ReadError = json.Error

pub data Plan is Json { limits: Limits, waypoints: List<Waypoint>, airports: List<Airport> }

// A stretch with no usable airport. `start` is its first microsecond, and `end` is the first one
// that's covered again, or the last waypoint.
pub data Gap is Json { start: RoutePoint, end: RoutePoint }

pub fn Gap.duration(self) -> Duration { @end.time - @start.time }

pub fn Gap.length_nm(self) -> F64 { @end.flown_nm - @start.flown_nm }

pub data Briefing {
  gaps: List<Gap>,
  stretches: List<Stretch>,
  longest_covered: DiversionLength?,  // The longest diversion of any covered stretch.
}

pub Briefing is Json { writes_null = true }

// Reads a plan from its JSON, as the command does, or fails and says what's wrong and where. Use no
// other reader, since one may skip a misspelled closure or margin. A bad route or a repeated
// airport is read, and is then refused by `find_gaps` and `brief`.
pub fn read_plan(source: [u8]) -> Plan fails ReadError {
  claim never panics

  json.decode_strict<Plan>(source)
}

// Returns every gap, in flight order. It fails with a RouteError if the waypoints aren't a route,
// or else with a RepeatedAirport if two airports have the same name or the same position.
pub fn find_gaps(plan: Plan) -> List<Gap> fails RouteError | RepeatedAirport {
  claim succeeds == (route.is_flyable(plan.waypoints) and repeats.are_distinct(plan.airports))
  claim if fails RepeatedAirport(repeat) {
    route.is_flyable(plan.waypoints) and repeat.is_first_in(plan.airports)
  }

  claim (fails RouteError(_)) == not route.is_flyable(plan.waypoints)
  claim if succeeds {
    result.map(gap => gap.span())
      == uncovered_spans(Route(plan.waypoints), plan.alternates(), plan.limits)
  }

  claim if succeeds and plan.gap_shortcuts_hold() {
    every moment: Moment {
      covers(result.map(gap => gap.span()), moment) == plan.is_uncovered_at(moment)
    }
  } by {
    search.found_covered_just_when_it_can_divert(
      Route(plan.waypoints).legs,
      plan.alternates(),
      plan.limits,
    )
  }

  // Whatever the trigonometry gives, gaps lie within the flight, in order, and never touch.
  spec takeoff = plan.waypoints.first()?.time
  spec landing = plan.waypoints.last()?.time
  claim if succeeds and takeoff is some(start) and landing is some(end) {
    are_apart(result.map(gap => gap.span()), Span { start, end })
  }

  // Each end of a gap is on the leg that's being flown at its time, with every leg before counted.
  claim if succeeds {
    every gap in result {
      gap.start.is_on_route(plan.waypoints) and gap.end.is_on_route(plan.waypoints)
    }
  }

  // With no airports, no moment of the flight is reported as covered.
  claim if succeeds
      and plan.airports.is_empty()
      and takeoff is some(start)
      and landing is some(end) {
    every moment: Moment {
      covers(result.map(gap => gap.span()), moment) == (start <= moment < end)
    }
  }

  flight = plan.checked_route()
  gaps_along(flight, uncovered_spans(flight, plan.alternates(), plan.limits))
}

// Returns the gaps that `find_gaps` does, and the whole flight in stretches. It fails as that does.
pub fn brief(plan: Plan) -> Briefing fails RouteError | RepeatedAirport {
  claim succeeds == (route.is_flyable(plan.waypoints) and repeats.are_distinct(plan.airports))
  claim (fails RouteError(_)) == not route.is_flyable(plan.waypoints)
  claim if fails RepeatedAirport(repeat) { repeat.is_first_in(plan.airports) }

  // Every moment before the last waypoint is in exactly one stretch.
  claim if succeeds {
    whole = Span {
      start: plan.waypoints[0].time,
      end: plan.waypoints[plan.waypoints.size - 1].time,
    }

    segments.are_partition_of(result.stretches.map(stretch => stretch.segment()), whole)
      and are_apart(result.gaps.map(gap => gap.span()), whole)
  }

  claim if succeeds {
    result.stretches.map(stretch => stretch.segment())
      == segments.divide(Route(plan.waypoints), plan.alternates(), plan.limits)
  }

  claim if succeeds {
    every segment in result.stretches.map(stretch => stretch.segment()) {
      every moment: Moment {
        if segment.span.has(moment) {
          covers(result.gaps.map(gap => gap.span()), moment) == (segment.status != :covered)
        }
      }
    }
  }

  flight = plan.checked_route()
  alternates = plan.alternates()
  divided = segments.divide(flight, alternates, plan.limits)
  stretches = briefing.describe(flight, plan.airports, alternates, plan.limits, divided)

  // Calling `find_gaps` would search every leg again, which is most of the work.
  Briefing {
    gaps: gaps_along(flight, segments.uncovered_among(divided, flight.span)),
    longest_covered: briefing.longest_covered(stretches),
    stretches,
  }
}

fn Plan.checked_route(self) -> Route {
  claim if succeeds { identical(result, Route(@waypoints)) }

  flight = Route(@waypoints)
  if repeats.first_repeat(@airports) is some(repeat) { fail repeat }
  flight
}

fn Plan.alternates(self) -> List<Alternate> {
  // No airport is lost or made up, and each keeps its place and all of its closures.
  claim result.size == @airports.size and every at, airport in @airports {
    identical(result[at].point, airport.position.point())
      and result[at].closures == airport.closures
  }

  @airports.map(airport => Alternate(airport))
}

fn gaps_along(flight: Route, uncovered: [Span]) -> List<Gap> {
  claim result.map(gap => gap.span()) == uncovered
  claim every gap in result { flight.passes(gap.start) and flight.passes(gap.end) }

  var gaps = List<Gap>()
  for span in uncovered {
    invariant every gap in gaps { flight.passes(gap.start) and flight.passes(gap.end) }

    gaps.push(Gap { start: flight.progress_at(span.start), end: flight.progress_at(span.end) })
  }

  gaps
}

fn Gap.span(self) -> Span { Span { start: @start.time, end: @end.time } }

// Says that the cut and skip shortcuts hold on every leg.
spec fn Plan.gap_shortcuts_hold(self) -> Bool {
  Route(@waypoints) returns flight
    and every leg in flight.legs { gap_shortcuts_hold(leg, @alternates(), @limits) }
}

// Says that the aircraft is in flight, with no usable airport.
spec fn Plan.is_uncovered_at(self, moment: Moment) -> Bool {
  Route(@waypoints) returns flight
    and flight.span.has(moment)
    and not any leg in flight.legs { can_divert(leg, @alternates(), @limits, moment) }
}
