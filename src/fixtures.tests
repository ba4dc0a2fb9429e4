// Short ways to write the parts of a plan, for the other tests.
import ./diversion { Airport, Closure, Limits, Positive }
import ./route { Waypoint }
import ./sphere { Latitude, Longitude, Position }

pub const takeoff = Moment.from_seconds(1_800_000_000)

pub fn waypoint(after: Duration, lat: Latitude, lon: Longitude) -> Waypoint {
  Waypoint { time: takeoff + after, position: Position { lat, lon } }
}

pub fn is_at(position: Position, lat: F64, lon: F64) -> Bool {
  position.lat.is_near(lat, 1e-8) and position.lon.is_near(lon, 1e-8)
}

// The length of a degree of a great circle.
pub const degree_nm = 6_371_008.8 / 1852.0 * 3.141592653589793 / 180.0

pub fn airport(lat: Latitude, lon: Longitude, closures: [Closure] = []) -> Airport {
  Airport { name: "{lat}, {lon}", position: Position { lat, lon }, closures }
}

// Gives each airport a name and a latitude of its own, moving it by nanometers if need be. A
// longitude wouldn't do, at a pole or once the globe has been turned.
pub fn made_distinct(airports: [Airport]) -> List<Airport> {
  var done = List<Airport>()
  for at, original in airports {
    var position = original.position
    step = if position.lat > 0.0 { -1e-13 } else { 1e-13 }
    while done.any(other => other.position.lat == position.lat) { position.lat += step }
    done.push(Airport { ..original, name: "{at}: {original.name}", position })
  }

  done
}

pub fn closed(from: Duration, until: Duration) -> Closure {
  Closure { from: takeoff + from, until: takeoff + until }
}

// Limits in which only the distance matters, with a diversion that flies a degree in 12 minutes.
pub fn reaching(degrees: Positive) -> Limits {
  Limits { speed_knots: 5.0 * degree_nm, max_distance_nm: degrees * degree_nm, max_minutes: 1e6 }
}
