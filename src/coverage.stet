// The library's entry: finds the stretches of a flight where there's no airport to divert to.
import json { Json }
import ./diversion
import ./route { Route }
import ./spans { Span }
import ./sphere

pub type Position = sphere.Position
pub type Waypoint = route.Waypoint
pub type RoutePoint = route.RoutePoint
pub type RouteError = route.RouteError
pub type Airport = diversion.Airport
pub type Closure = diversion.Closure
pub type Limits = diversion.Limits

pub data Plan is Json { limits: Limits, waypoints: List<Waypoint>, airports: List<Airport> }

// A stretch with no usable airport. `start` is its first microsecond, and `end` is the first one
// that's covered again, or the last waypoint.
pub data Gap is Json { start: RoutePoint, end: RoutePoint }

pub fn Gap.duration(self) -> Duration { @end.time - @start.time }

pub fn Gap.length_nm(self) -> F64 { @end.flown_nm - @start.flown_nm }

// Returns every gap, in flight order. It fails with a RouteError if the waypoints aren't a route.
pub fn find_gaps(plan: Plan) -> List<Gap> {
  flight = Route(plan.waypoints)
  alternates = plan.airports.map(airport => airport.as_alternate())

  // Each leg's spans are joined up at once, so that those of every leg aren't all kept.
  var covered = List<Span>()
  for leg in flight.legs {
    covered += leg.span.shared_with(diversion.usable_spans(leg, alternates, plan.limits))
  }

  flight.span.without(covered)
    .map(span => Gap { start: flight.progress_at(span.start), end: flight.progress_at(span.end) })
}
