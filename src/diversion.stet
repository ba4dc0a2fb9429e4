// When, during one leg, the aircraft could divert to one airport.
//
// The distance to the airport doesn't simply rise or fall along a leg, but the places where it
// turns have a formula. The leg is cut there. Within each piece a limit is crossed at most once, so
// halving finds every crossing, however close together they are.
import json { Json }
import math { pi }
import ./route { Leg }
import ./spans { Span }
import ./sphere { Point, Position }

pub type Positive = F64 where it > 0.0 and it.is_finite(), "must be a finite number above 0"

pub data Limits is Json {
  speed_knots: Positive,  // The ground speed of a diversion.
  max_distance_nm: Positive,
  max_minutes: Positive,
}

// Being exactly at a limit counts as within it. This micrometer keeps rounding, which is some
// nanometers, from deciding otherwise.
const tolerance_nm = 1e-6 / 1852.0

// The farthest that an airport can be and meet both limits.
fn Limits.reach_nm(self) -> F64 {
  min(@max_distance_nm, @speed_knots * (@max_minutes / 60.0)) + tolerance_nm
}

pub data Airport is Json { name: Text, position: Position }

// An airport, with its vector worked out once for all the legs.
pub data Alternate { point: Point }

pub fn Airport.as_alternate(self) -> Alternate { Alternate { point: @position.point() } }

// The diversions from every point of one leg to one airport.
data Diversion { leg: Leg, to: Point, limits: Limits }

fn Diversion.distance_nm(self, moment: Moment) -> F64 {
  sphere.to_nm(sphere.angle_between(@leg.point_at(moment), @to))
}

fn Diversion.is_in_reach(self, moment: Moment) -> Bool {
  @distance_nm(moment) <= @limits.reach_nm()
}

// Returns the leg in pieces, in each of which the distance only rises or only falls.
fn Diversion.pieces(self) -> List<Span> {
  closest = @leg.arc.approach(@to).along
  @leg.span.cut_at([closest, closest + pi].filter_map(angle => @leg.time_past(angle)))
}

// Returns when each airport is usable during the leg. The spans overlap, and are in no order.
pub fn usable_spans(leg: Leg, alternates: [Alternate], limits: Limits) -> List<Span> {
  var usable = List<Span>()
  for alternate in alternates {
    diversion = Diversion { leg, to: alternate.point, limits }
    for piece in diversion.pieces() {
      usable.push(piece.part_where(moment => diversion.is_in_reach(moment)))
    }
  }

  usable
}
