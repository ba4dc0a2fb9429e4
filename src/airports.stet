// An airport and its closures, as a plan gives them and as the search uses them.
import json { Json }
import ./sphere { Point, Position }

// The airport is closed at `from` and later, but before `until`.
pub data Closure is Json { from: Moment, until: Moment }
  where from < until, "a closure has to end after it begins"

// The closures may overlap, and be in any order.
pub data Airport is Json { name: Text, position: Position, closures: List<Closure> = [] }

// An airport to divert to, with its point worked out once for all the legs.
pub data Alternate { point: Point, closures: List<Closure> }

pub fn Alternate.new(airport: Airport) -> Alternate {
  Alternate { point: airport.position.point(), closures: airport.closures }
}
