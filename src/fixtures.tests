// Short ways to write the parts of a plan, for the other tests.
import ./route { Waypoint }
import ./sphere { Latitude, Longitude, Position }

pub const takeoff = Moment.from_seconds(1_800_000_000)

pub fn waypoint(after: Duration, lat: Latitude, lon: Longitude) -> Waypoint {
  Waypoint { time: takeoff + after, position: Position { lat, lon } }
}

pub fn is_at(position: Position, lat: F64, lon: F64) -> Bool {
  position.lat.is_near(lat, 1e-8) and position.lon.is_near(lon, 1e-8)
}
