// Short ways to write the parts of a plan, for the other tests.
import random
import ./airports { Airport, Closure }
import ./coverage { Briefing, Gap, Plan }
import ./limits { Limits, Positive }
import ./route { Leg, Route, Waypoint }
import ./spans { Span }
import ./sphere { Latitude, Longitude, Position }

pub const takeoff = Moment.from_seconds(1_800_000_000)

pub fn waypoint(after: Duration, lat: Latitude, lon: Longitude) -> Waypoint {
  Waypoint { time: takeoff + after, position: Position { lat, lon } }
}

pub fn is_at(position: Position, lat: F64, lon: F64) -> Bool {
  position.lat.is_near(lat, 1e-8) and position.lon.is_near(lon, 1e-8)
}

// The length of a degree of a great circle.
pub const degree_nm = 6_371_008.8 / 1852.0 * 3.141592653589793 / 180.0

pub const micrometer_nm = 1e-6 / 1852.0
pub const micrometer_degrees = micrometer_nm / degree_nm
pub const meter_degrees = 1.0 / 1852.0 / degree_nm

// The example's JSON, in which Midway is airports[2].
pub const pacific: Str = embed "../examples/pacific.json"

pub const pacific_limits = Limits { speed_knots: 400.0, max_distance_nm: 900.0, max_minutes: 180.0 }

// East along the equator from 0 to 20 degrees, at a degree every 6 minutes.
pub const eastbound: List<Waypoint> = [waypoint(0h, 0.0, 0.0), waypoint(2h, 0.0, 20.0)]

// As far and as fast as `eastbound`, with the antimeridian halfway.
pub const crossing: List<Waypoint> = [waypoint(0h, 0.0, 170.0), waypoint(2h, 0.0, -170.0)]

// The airports at the two ends of `crossing`.
pub const origin: Airport = airport(0.0, 170.0)
pub const destination: Airport = airport(0.0, -170.0)

pub fn airport(lat: Latitude, lon: Longitude, closures: [Closure] = []) -> Airport {
  Airport { name: "{lat}, {lon}", position: Position { lat, lon }, closures }
}

// Gives each airport a name and a latitude of its own, moving it by nanometers if need be. A
// longitude wouldn't do, at a pole or once the globe has been turned.
pub fn made_distinct(airports: [Airport]) -> List<Airport> {
  var done = List<Airport>()
  for at, original in airports {
    var position = original.position
    step = if position.lat > 0.0 { -1e-13 } else { 1e-13 }
    while done.any(other => other.position.lat == position.lat) { position.lat += step }
    done.push(Airport { ..original, name: "{at}: {original.name}", position })
  }

  done
}

pub fn closed(from: Duration, until: Duration) -> Closure {
  Closure { from: takeoff + from, until: takeoff + until }
}

// Limits in which only the distance matters, with a diversion that flies a degree in 12 minutes.
pub fn reaching(degrees: Positive) -> Limits {
  Limits { speed_knots: 5.0 * degree_nm, max_distance_nm: degrees * degree_nm, max_minutes: 1e6 }
}

// It's even over the globe, so most legs are long enough to have several cuts.
pub fn anywhere(edit rng: random.Rng) -> Position {
  Position { lat: (rng.float() * 2.0 - 1.0).asin().to_degrees(), lon: rng.float() * 360.0 - 180.0 }
}

pub fn random_leg(edit rng: random.Rng) -> Leg {
  (from, to) = (anywhere(edit rng), anywhere(edit rng))
  Route([waypoint(0h, from.lat, from.lon), waypoint(10h, to.lat, to.lon)]).legs[0]
}

// Returns moments across the span, in order. They crowd toward its ends, where the cuts are.
pub fn moments_in(span: Span) -> List<Moment> {
  length = span.end - 1us - span.start
  List
    .filled_by(25, i => length / (1 << i))
    .flat_map(part => [span.start + part, span.end - 1us - part])
    .sorted()
}

pub fn moves_one_way(values: [F64], rounding: F64) -> Bool {
  steps = List.filled_by(values.size - 1, at => values[at + 1] - values[at])
  steps.all(step => step >= -rounding) or steps.all(step => step <= rounding)
}

// A gap's start and end, as times since takeoff.
pub type GapTimes = (Duration, Duration)

pub fn gap_times(plan: Plan) -> List<GapTimes> {
  coverage.find_gaps(plan).map(gap => (gap.start.time - takeoff, gap.end.time - takeoff))
}

// Says that each gap from before a change lies within one from after it.
pub fn no_gap_shrinks(before: [GapTimes], after: [GapTimes]) -> Bool {
  before.all(gap => after.any(wider => wider.0 <= gap.0 and gap.1 <= wider.1))
}

// Briefs a plan, and expects that its stretches fill the flight, that no two in a row could be one,
// and that the uncovered ones make up its gaps.
pub fn checked_briefing(plan: Plan) -> Briefing {
  briefing = coverage.brief(plan)
  var reached = plan.waypoints[0].time, joined = List<Gap>()
  for at, stretch in briefing.stretches {
    expect stretch.start.time == reached and reached < stretch.end.time
    reached = stretch.end.time
    if briefing.stretches.get(at - 1) is some(before) {
      expect before.status != stretch.status or before.airport != stretch.airport
    }

    if stretch.status == :covered { continue }
    if edit joined.last() is some(last) and last.end == stretch.start {
      last.end = stretch.end
    } else {
      joined.push(Gap { start: stretch.start, end: stretch.end })
    }
  }

  expect reached == plan.waypoints[plan.waypoints.size - 1].time
  expect briefing.gaps == joined and briefing.gaps == coverage.find_gaps(plan)
  briefing
}

// Returns the plan with every airport closed at all times that are in none of its windows.
pub fn closed_outside_windows(take plan: Plan) -> Plan {
  stretches = checked_briefing(plan).stretches
  always = Span { start: takeoff - 1_000_000h, end: takeoff + 1_000_000h }
  for at in 0..plan.airports.size {
    needed = stretches
      .filter(stretch => stretch.airport?.index == at)
      .filter_map(stretch => stretch.window)
      .map(window => Span { start: window.earliest, end: window.latest + 1us })
    plan.airports[at].closures += always.without(needed)
      .map(free => Closure { from: free.start, until: free.end })
  }

  plan
}
