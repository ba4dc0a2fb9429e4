// Geometry on a spherical Earth. Longitudes become vectors as they come in and are never compared
// or subtracted, so the antimeridian and the poles are places like any other.
import json { Json }
import math { pi, tau }
import vectors { Vec3, vec3 }

// The Earth's mean radius, which is 6,371.0088 km.
const earth_radius_nm = 6_371_008.8 / 1852.0

pub type Latitude = F64 where -90.0 <= it <= 90.0, "must be from -90 to 90"
pub type Longitude = F64 where -180.0 <= it <= 180.0, "must be from -180 to 180"

// In degrees, with north and east positive.
pub data Position is Json { lat: Latitude, lon: Longitude }

// A place, as a unit vector from the Earth's center.
pub type Point = Vec3<F64>

pub fn to_nm(angle: F64) -> F64 { angle * earth_radius_nm }

pub fn to_angle(nm: F64) -> F64 { nm / earth_radius_nm }

internal fn Position.point(self) -> Point {
  // The antimeridian's two names would otherwise round to different vectors.
  lon = (if @lon == -180.0 { 180.0 } else { @lon }).to_radians()
  lat = @lat.to_radians()
  vec3(lat.cos() * lon.cos(), lat.cos() * lon.sin(), lat.sin())
}

pub fn position_of(point: Point) -> Position {
  Position {
    lat: point.z.atan2(point.x.hypot(point.y)).to_degrees(),
    lon: point.y.atan2(point.x).to_degrees(),
  }
}

// Unlike the arccosine of the dot product, this stays accurate for points that are close together.
pub fn angle_between(a: Point, b: Point) -> F64 { a.cross(b).length().atan2(a.dot(b)) }

// The shortest path between two points. Its length, and places along it, are angles in radians.
pub type Arc {
  start: Point,
  forward: Vec3<F64>,  // The unit vector along the path at its start.
  pub readonly length: F64,
}

// Every path between opposite points is as short as any other, and just beside them rounding would
// choose the path. So ends that are within about a meter of being opposite count as opposite.
const opposite_within_nm = 1.0 / 1852.0

pub fn are_opposite(a: Point, b: Point) -> Bool { to_nm(angle_between(-a, b)) < opposite_within_nm }

// Returns none if the points are opposite each other. They may be the same point.
pub fn Arc.between(start: Point, end: Point) -> Arc? {
  claim (result is none) == are_opposite(start, end)
  claim if result is some(arc) { identical(arc.length, angle_between(start, end)) }

  if are_opposite(start, end) { return none }

  // An arc of no length has no direction, and any will do.
  forward = start.cross(end).cross(start).normalize()
    else start.unit_perpendicular()
    else panic("a point is a unit vector")
  Arc { start, forward, length: angle_between(start, end) }
}

pub fn Arc.point_at(self, angle: F64) -> Point {
  @start.scale(angle.cos()) + @forward.scale(angle.sin())
}

// How an arc's great circle passes a point.
pub data Approach {
  along: F64,   // The angle from the arc's start to the closest place, from 0 to a full turn.
  offset: F64,  // The angle from there to the point, from 0 to a quarter turn.
}

pub fn Arc.approach(self, point: Point) -> Approach {
  x = point.dot(@start)
  y = point.dot(@forward)
  aside = point.dot(@start.cross(@forward)).abs()
  Approach { along: y.atan2(x).floor_mod(tau), offset: aside.atan2(x.hypot(y)) }
}

// Returns an angle from the arc's start at which the difference between the distances to two points
// turns. It turns again half a turn later, and nowhere else.
pub fn Arc.turn_of_difference(self, a: Point, b: Point) -> F64 {
  // Both distances change at the same rate where the two points are on the same bearing, once one
  // is mirrored to the other's side. That's where the great circle through them meets this one.
  side = @start.cross(@forward)
  meeting = a.scale(b.dot(side).abs()) - b.scale(a.dot(side).abs())
  (x, y) = (meeting.dot(@start), meeting.dot(@forward))

  // If the two circles are the same, the difference stops changing at either point.
  if x == 0.0 and y == 0.0 { @approach(a).along } else { y.atan2(x) }
}

// A round part of the globe, which is quick to test a point against.
pub type Cap { center: Point, least_dot: F64 }

pub fn Cap.has(self, point: Point) -> Bool { @center.dot(point) >= @least_dot }

// Returns a cap that holds every point within `angle` of the arc, and some that are farther.
pub fn Arc.surroundings(self, angle: F64) -> Cap {
  // A dot product can't tell small angles apart, so about 6 meters are added to be safe.
  radius = @length / 2.0 + angle + 1e-6
  Cap {
    center: @point_at(@length / 2.0),
    least_dot: if radius < pi { radius.cos() } else { -F64.infinity() },
  }
}
