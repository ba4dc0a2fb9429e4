// An airport and its closures, as a plan gives them.
import json { Json }
import ./sphere { Position }

// The airport is closed at `from` and later, but before `until`.
pub data Closure is Json { from: Moment, until: Moment }
  where from < until, "a closure has to end after it begins"

// The closures may overlap, and be in any order.
pub data Airport is Json { name: Text, position: Position, closures: List<Closure> = [] }
