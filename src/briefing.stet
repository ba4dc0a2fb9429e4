// What a dispatcher is told about each part of a flight.
import json { Json }
import ./diversion { Airport }
import ./parts { Part, Status }
import ./route { Route, RoutePoint }

// An airport's index in the plan, and its name as it's given there.
pub data NamedAirport is Json { index: Int, name: Text }

// A part of the flight with one status and one airport. It includes `start` but not `end`.
pub data Stretch {
  start: RoutePoint,
  end: RoutePoint,
  status: Status,
  airport: NamedAirport?,  // This is none only if the plan has no airports.
}

pub Stretch is Json { writes_null = true }

pub fn describe(flight: Route, airports: [Airport], parts: [Part]) -> List<Stretch> {
  parts.map(part => Stretch {
    start: flight.progress_at(part.span.start),
    end: flight.progress_at(part.span.end),
    status: part.status,
    airport: part.airport.map(index => NamedAirport { index, name: airports[index].name }),
  })
}
