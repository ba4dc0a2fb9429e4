// Where the aircraft is at each moment. It flies each leg along the shortest path, at a steady
// speed.
import json { Json }
import math { tau }
import ./spans { Span }
import ./sphere { Arc, Point, Position }

pub data Waypoint is Json { time: Moment, position: Position }

// A case holds an index in the list of waypoints: the second of the two that don't make a leg.
pub type RouteError = too_few_waypoints | out_of_order(Int) | opposite_ends(Int) | too_fast(Int)

pub RouteError is Shown {
  fn text(self) -> Text {
    match self {
      :too_few_waypoints => "a route needs at least two waypoints"
      :out_of_order(at) => "waypoints[{at}] isn't later than the waypoint before it"
      :opposite_ends(at) =>
        "waypoints[{at}] is on the opposite side of the Earth from the waypoint before it, "
          + "so no one path is the shortest: add a waypoint between them"
      :too_fast(at) => "waypoints[{at}] is too soon after the waypoint before it: "
        + "the leg would be flown at over 10,000 km a second"
    }
  }
}

// The flight from one waypoint to the next.
pub data Leg {
  span: Span,
  arc: Arc,
  start_nm: F64,  // The distance flown before this leg.
}

fn Leg.seconds(self) -> F64 { (@span.end - @span.start).float_seconds() }

pub fn Leg.speed_knots(self) -> F64 { sphere.to_nm(@arc.length) / @seconds() * 3600.0 }

fn Leg.angle_at(self, moment: Moment) -> F64 {
  @arc.length * ((moment - @span.start).float_seconds() / @seconds())
}

pub fn Leg.point_at(self, moment: Moment) -> Point { @arc.point_at(@angle_at(moment)) }

pub fn Leg.distance_nm(self, moment: Moment, to: Point) -> F64 {
  sphere.to_nm(sphere.angle_between(@point_at(moment), to))
}

// Returns the first moment at which the aircraft has passed `angle`, or none if the leg ends
// sooner. Angles that are a full turn apart are the same place.
pub fn Leg.time_past(self, angle: F64) -> Moment? {
  along = angle.floor_mod(tau)
  if along >= @arc.length { return none }
  micros = F64((@span.end - @span.start).micros()) * (along / @arc.length)
  @span.start + (micros.ceil().to_int() else panic("it's part of a duration")) * 1us
}

pub type Route { pub readonly span: Span, pub readonly legs: List<Leg> }
  // The legs fill the flight, each beginning as the one before ends.
  claim @legs.size > 0
    and @legs[0].span.start == @span.start
    and @legs[@legs.size - 1].span.end == @span.end
  claim every at in 1..@legs.size { @legs[at - 1].span.end == @legs[at].span.start }
  claim every leg in @legs { @span.start <= leg.span.start < leg.span.end <= @span.end }
  claim every later in 0..@legs.size {
    every earlier in 0..later { @legs[earlier].span.end <= @legs[later].span.start }
  }

pub proof fn some_leg_has(legs: [Leg], moment: Moment) {
  require legs.size > 0, legs[0].span.start <= moment < legs[legs.size - 1].span.end
  require every at in 1..legs.size { legs[at - 1].span.end == legs[at].span.start }

  claim any leg in legs { leg.span.has(moment) }

  if moment < legs[legs.size - 1].span.start { some_leg_has(legs[..legs.size - 1], moment) }
}

// Only whole microseconds are judged, so a stretch that's flown between two of them goes unseen.
// This keeps such a stretch shorter than an airliner, and is far beyond any real speed.
const most_meters_per_microsecond = 10.0

spec fn make_a_leg(from: Waypoint, to: Waypoint) -> Bool {
  (start, end) = (from.position.point(), to.position.point())
  meters = sphere.to_nm(sphere.angle_between(start, end)) * 1852.0
  from.time < to.time
    and not sphere.are_opposite(start, end)
    and not (meters > 10.0 * F64((to.time - from.time).micros()))
}

pub spec fn is_flyable(waypoints: [Waypoint]) -> Bool {
  waypoints.size >= 2
    and every at in 1..waypoints.size { make_a_leg(waypoints[at - 1], waypoints[at]) }
}

// The shortest path from one waypoint to the next, or none if they're opposite.
spec fn arc_after(waypoints: [Waypoint], at: Int) -> Arc? {
  try Arc.between(
    (try waypoints.get(at)).position.point(),
    (try waypoints.get(at + 1)).position.point(),
  )
}

// The length of all the legs before a waypoint.
spec fn nm_before(waypoints: [Waypoint], at: Int) -> F64 {
  if at <= 0 { return 0.0 }
  nm_before(waypoints, at - 1) + sphere.to_nm(arc_after(waypoints, at - 1)?.length else 0.0)
}

// Says that the leg is the one from the waypoint at this index to the next.
spec fn Leg.joins(self, waypoints: [Waypoint], at: Int) -> Bool {
  0 <= at < waypoints.size - 1
    and @span == Span { start: waypoints[at].time, end: waypoints[at + 1].time }
    and identical(arc_after(waypoints, at), some(@arc))
    and identical(@start_nm, nm_before(waypoints, at))
}

pub fn Route.new(waypoints: [Waypoint]) -> Route {
  claim succeeds == is_flyable(waypoints)
  claim if succeeds {
    result.span == Span { start: waypoints[0].time, end: waypoints[waypoints.size - 1].time }
  }

  claim if succeeds {
    result.legs.size == waypoints.size - 1
      and every at, leg in result.legs { leg.joins(waypoints, at) }
  }

  if waypoints.size < 2 { fail RouteError.too_few_waypoints }

  var legs = List<Leg>(), start_nm = 0.0
  for at in 1..waypoints.size {
    invariant legs.size == at - 1 and identical(start_nm, nm_before(waypoints, at - 1))
    invariant every done, leg in legs { leg.joins(waypoints, done) }

    invariant every done in 1..at { make_a_leg(waypoints[done - 1], waypoints[done]) }

    from = waypoints[at - 1]
    to = waypoints[at]
    if to.time <= from.time { fail RouteError.out_of_order(at) }
    arc = Arc.between(from.position.point(), to.position.point())
      else fail RouteError.opposite_ends(at)
    meters = sphere.to_nm(arc.length) * 1852.0
    if meters > most_meters_per_microsecond * F64((to.time - from.time).micros()) {
      prove not make_a_leg(from, to)
      fail RouteError.too_fast(at)
    }

    legs.push(Leg { span: Span { start: from.time, end: to.time }, arc, start_nm })
    start_nm += sphere.to_nm(arc.length)
  }

  Route { span: Span { start: waypoints[0].time, end: waypoints[waypoints.size - 1].time }, legs }
}

// Returns the legs that are flown at some moment of the span.
pub fn Route.legs_during(self, span: Span) -> [Leg] {
  require not span.is_empty()

  rest = @legs[@legs.partition_point(leg => leg.span.end <= span.start)..]
  rest[..rest.partition_point(leg => leg.span.start < span.end)]
}

// The aircraft's progress at one moment.
pub data RoutePoint is Json {
  time: Moment,
  position: Position,
  flown_nm: F64,  // The distance along the route from its first waypoint.
}

// Says that the point's time is in `span`, and that the same share of `arc` has been flown by then.
spec fn RoutePoint.is_along(self, span: Span, arc: Arc, start_nm: F64) -> Bool {
  share = (@time - span.start).float_seconds() / (span.end - span.start).float_seconds()
  span.start <= @time <= span.end
    and identical(@position, sphere.position_of(arc.point_at(arc.length * share)))
    and identical(@flown_nm, start_nm + sphere.to_nm(arc.length * share))
}

// Says that the point has the place and the distance that the waypoints give for its time.
internal spec fn RoutePoint.is_on_route(self, waypoints: [Waypoint]) -> Bool {
  any at in 0..waypoints.size - 1 {
    span = Span { start: waypoints[at].time, end: waypoints[at + 1].time }
    arc_after(waypoints, at) is some(arc) and @is_along(span, arc, nm_before(waypoints, at))
  }
}

pub spec fn Route.passes(self, point: RoutePoint) -> Bool {
  any leg in @legs { point.is_along(leg.span, leg.arc, leg.start_nm) }
}

pub fn Route.progress_at(self, time: Moment) -> RoutePoint {
  require @span.start <= time <= @span.end

  claim result.time == time
  claim @passes(result)

  leg = @legs[@legs.partition_point(leg => leg.span.end < time)]
  RoutePoint {
    time,
    position: sphere.position_of(leg.point_at(time)),
    flown_nm: leg.start_nm + sphere.to_nm(leg.angle_at(time)),
  }
}
