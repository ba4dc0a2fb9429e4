// What the planner is shown where a route stays on a limit, or its arrivals stay on the edge of a
// closure. On the equator most of the rounding is exact, so each plan is laid out there, where its
// answer is plain, and is then tilted to a random place and heading.
import math { tau }
import random
import ./coverage { Airport, Closure, Limits, Plan, Position, Waypoint, find_gaps }
import ./fixtures {
  GapTimes, airport, closed, gap_times, micrometer_degrees, no_gap_shrinks, reaching, waypoint,
}

// How far a diversion flies in a microsecond. Like each length here, it's in degrees.
const microsecond_of_diversion = 5.0 / 3600e6

// README.md promises that rounding decides nothing farther than this from a tolerance's edge.
const rounding = 0.025 * micrometer_degrees

// The same, in microseconds of arrival.
const leeway = rounding / microsecond_of_diversion

fn rotated(a: F64, b: F64, angle: F64) -> (F64, F64) {
  (a * angle.cos() - b * angle.sin(), a * angle.sin() + b * angle.cos())
}

// Turns the whole globe, in the same way for the same seed.
fn tilted(position: Position, seed: u32) -> Position {
  var rng = random.new(seed)
  (lat, lon) = (position.lat.to_radians(), position.lon.to_radians())
  (x, y) = rotated(lat.cos() * lon.cos(), lat.cos() * lon.sin(), rng.float() * tau)
  (side, up) = rotated(y, lat.sin(), rng.float() * tau)
  (out, east) = rotated(x, side, rng.float() * tau)
  Position { lat: up.atan2(out.hypot(east)).to_degrees(), lon: east.atan2(out).to_degrees() }
}

fn tilted_plan(seed: u32, waypoints: [Waypoint], airports: [Airport], limits: Limits) -> Plan {
  Plan {
    limits,
    waypoints: waypoints.map(flat => Waypoint { ..flat, position: tilted(flat.position, seed) }),
    airports: airports.map(flat => Airport { ..flat, position: tilted(flat.position, seed) }),
  }
}

fn tilted_gaps(seed: u32, waypoints: [Waypoint], only: Airport, limits: Limits) -> List<GapTimes> {
  gap_times(tilted_plan(seed, waypoints, [only], limits))
}

// Each of these divides two hours into whole microseconds.
type LegCount = Int where 1 <= it <= 12 and 7200 % it == 0

// From 0 to 10 degrees east in two hours, which is just the diversion speed.
fn slow_route(legs: LegCount) -> List<Waypoint> {
  List.filled_by(legs + 1, at => waypoint(2h / legs * at, 0.0, 10.0 * F64(at) / F64(legs)))
}

// Only a limit of a quarter of the globe is a great circle, which a leg can follow.
test "a route along a limit is all covered or all one gap" (seed: u32, legs: LegCount) {
  within = each(-micrometer_degrees, 0.0, micrometer_degrees - rounding)
  pole = airport(90.0, 0.0)
  expect tilted_gaps(seed, slow_route(legs), pole, reaching(90.0 - within)) == []
  expect tilted_gaps(seed, slow_route(legs), pole, reaching(90.0 - micrometer_degrees - rounding))
    == [(0h, 2h)]
}

test "rounding decides no more than that on a leg of 9,000 nm" (seed: u32) {
  route = [waypoint(0h, 0.0, 0.0), waypoint(30h, 0.0, 150.0)]
  pole = airport(90.0, 0.0)
  expect tilted_gaps(seed, route, pole, reaching(90.0 - micrometer_degrees + rounding)) == []
  expect tilted_gaps(seed, route, pole, reaching(90.0 - micrometer_degrees - rounding))
    == [(0h, 30h)]

  on_time = airport(0.0, 160.0 + (leeway - 0.5) * microsecond_of_diversion, [closed(32h, 33h)])
  expect tilted_gaps(seed, route, on_time, reaching(180.0)) == [(0h, 30h)]
}

test "a route that creeps along a nearer limit is all covered or all one gap" (seed: u32) {
  // Each leg is a hold or a hair long, which is too short to leave the limit's circle.
  hair = each(0.0, 1e-14, 1e-9)
  route = List.filled_by(9, at => waypoint(at * 15m, 83.0, F64(at) * hair))
  pole = airport(90.0, 0.0)
  expect tilted_gaps(seed, route, pole, reaching(7.0)) == []
  expect tilted_gaps(seed, route, pole, reaching(7.0 - micrometer_degrees + rounding)) == []
  expect tilted_gaps(seed, route, pole, reaching(7.0 - micrometer_degrees - rounding)) == [(0h, 2h)]
}

test "a route that grazes a limit is covered once, for an instant" (seed: u32, legs: LegCount) {
  abeam = airport(7.0, 5.0)
  [before, after] =
    tilted_gaps(seed, slow_route(legs), abeam, reaching(7.0)) else panic("expected two gaps")
  expect before.0 == 0h and 1h - 9ms < before.1 < 1h - 7ms
  expect after.1 == 2h and 1h + 7ms < after.0 < 1h + 9ms
  expect tilted_gaps(seed, slow_route(legs), abeam, reaching(7.0 - micrometer_degrees - rounding))
    == [(0h, 2h)]
}

// Every diversion from `slow_route` gets to this airport `late` microseconds after 4 hours.
fn ahead(late: F64, closures: [Closure]) -> Airport {
  airport(0.0, 20.0 + late * microsecond_of_diversion, closures)
}

test "arrivals on a closure's edge are all covered or all one gap" (seed: u32, legs: LegCount) {
  on_time = each(-0.5 + leeway, 0.0, 0.5 - leeway)
  early = -0.5 - leeway
  route = slow_route(legs)
  limits = reaching(30.0)
  expect tilted_gaps(seed, route, ahead(on_time, [closed(4h, 5h)]), limits) == [(0h, 2h)]
  expect tilted_gaps(seed, route, ahead(on_time, [closed(3h, 4h)]), limits) == []
  expect tilted_gaps(seed, route, ahead(early, [closed(4h, 5h)]), limits) == []
  expect tilted_gaps(seed, route, ahead(early, [closed(3h, 4h)]), limits) == [(0h, 2h)]
}

test "arrivals on a margin's edge are all covered or all one gap" (seed: u32, legs: LegCount) {
  on_time = each(-0.5 + leeway, 0.0, 0.5 - leeway)
  early = -0.5 - leeway
  route = slow_route(legs)
  limits = Limits { ..reaching(30.0), margin_minutes: 30 }
  (later, earlier) = (closed(270m, 5h), closed(3h, 210m))
  expect tilted_gaps(seed, route, ahead(on_time, [later]), limits) == [(0h, 2h)]
  expect tilted_gaps(seed, route, ahead(on_time, [earlier]), limits) == []
  expect tilted_gaps(seed, route, ahead(early, [later]), limits) == []
  expect tilted_gaps(seed, route, ahead(early, [earlier]), limits) == [(0h, 2h)]
}

test "a gap on a closure's edge ends where the aircraft passes over" (seed: u32, legs: LegCount) {
  // Every diversion arrives at 84 minutes until the airport is overhead, and later after that.
  below = airport(0.0, 7.0, [closed(84m, 84m + 1us)])
  expect tilted_gaps(seed, slow_route(legs), below, reaching(30.0)) == [(0h, 84m + 1us)]
}

test "arrivals that really weave across a closure's edge make a gap each time" (seed: u32) {
  // Waypoints are in turn a second late and a second early, as rounded times might be.
  var route = slow_route(4)
  for at in 0..route.size {
    route[at].time += if at % 2 == 0 { 1s } else { -1s }
  }

  found = tilted_gaps(seed, route, ahead(0.0, [closed(4h, 5h)]), reaching(30.0))
  expect found.map(((start, end)) => ((start + 500ms).seconds(), (end + 500ms).seconds()))
    == [(1, 900), (2700, 4500), (6300, 7201)]
}

// The next tests are on the very edge of a tolerance, where the last bit of each coordinate puts
// one waypoint inside and the next outside. So the stretch may be shown as several gaps, but that
// mustn't spread to the rest of the flight.

// Two hours of `slow_route`, between an hour's leg from the north and an hour's leg to the south.
fn with_lead_in_and_out(legs: LegCount) -> List<Waypoint> {
  [waypoint(-1h, 9.0, 0.0)] + slow_route(legs) + [waypoint(3h, -9.0, 10.0)]
}

test "on the edge of a limit's tolerance, only that stretch is in doubt" (
  seed: u32,
  legs: LegCount,
) {
  found = tilted_gaps(
    seed,
    with_lead_in_and_out(legs),
    airport(90.0, 0.0),
    reaching(90.0 - micrometer_degrees),
  )
  [first, ..] = found else panic("the last leg is a gap")
  last = found[found.size - 1]
  expect first.0 >= 0h and last.0 <= 2h + 1us and last.1 == 3h
  expect found.size <= legs + 2
}

test "with arrivals half a microsecond from a closure, only that stretch is in doubt" (
  seed: u32,
  legs: LegCount,
) {
  // Arrivals from the first leg are earlier than 4 hours, and those from the last are later.
  route = [waypoint(-1h, 0.0, -1.0)] + slow_route(legs) + [waypoint(3h, 0.0, 11.0)]
  found = tilted_gaps(seed, route, ahead(-0.5, [closed(4h, 9h)]), reaching(30.0))
  [first, ..] = found else panic("the last leg is a gap")
  last = found[found.size - 1]
  expect first.0 >= 0h and last.0 <= 2h + 1us and last.1 == 3h
  expect found.size <= legs + 2
}

test "closures that touch leave no opening, wherever arrivals fall" (seed: u32, legs: LegCount) {
  both = ahead(each(-0.5, 0.0, 0.5), [closed(3h, 4h), closed(4h, 4h + 1us), closed(4h + 1us, 5h)])
  expect tilted_gaps(seed, slow_route(legs), both, reaching(30.0)) == [(0h, 2h)]
}

test "a closure never shortens a gap, even where rounding decides" (seed: u32, legs: LegCount) {
  closures = [closed(3h, 4h), closed(4h, 4h + 1us), closed(4h, 5h), closed(6h, 7h)]
  (first, added) = (closures[each(0..3)], closures[each(0..4)])
  route = slow_route(legs)
  before = tilted_gaps(seed, route, ahead(-0.5, [first]), reaching(30.0))
  after =
    tilted_gaps(seed, route, ahead(-0.5, each([first, added], [added, first])), reaching(30.0))
  expect no_gap_shrinks(before, after)
}

test "a larger margin never shortens a gap, even where rounding decides" (
  seed: u32,
  legs: LegCount,
) {
  // Rounding decides at a margin of 30 for the first two, and with no margin for the third.
  only = ahead(-0.5, [each(closed(270m, 5h), closed(3h, 210m), closed(4h, 4h + 1us))])
  found = [0, 1, 29, 30, 31].map(margin_minutes => {
    tilted_gaps(seed, slow_route(legs), only, Limits { ..reaching(30.0), margin_minutes })
  })

  for at, after in found[1..] { expect no_gap_shrinks(found[at], after) }
}

test "a closure outside the windows makes no gap, even where rounding decides" (
  seed: u32,
  legs: LegCount,
) {
  // The second airport is nearer, and takes over twice, so stretches end in the middle of legs.
  airports = [ahead(-0.5, []), airport(0.0, 0.0, [closed(20m, 100m), closed(130m, 9h)])]
  limits = Limits { ..reaching(30.0), margin_minutes: each(0, 5) }
  plan = tilted_plan(seed, slow_route(legs), airports, limits)
  expect find_gaps(fixtures.closed_outside_windows(plan)) == []
}

// Returns each stretch's airport. Along `slow_route`, the second airport is nearer by `lead`
// degrees.
fn tilted_choices(
  seed: u32,
  route: [Waypoint],
  lead: F64,
  limits: Limits,
  closures: [Closure],
) -> List<Int> {
  airports = [airport(0.0, 20.0 + lead, closures), airport(0.0, 20.0, closures)]
  fixtures.checked_briefing(tilted_plan(seed, route, airports, limits)).stretches
    .filter_map(stretch => stretch.airport?.index)
}

test "a route that stays in a tie, or just out of one, is one stretch of any status" (
  seed: u32,
  legs: LegCount,
) {
  limits = reaching(each(30.0, 1.0))
  closures = [closed(0h, each(1h, 9h))]
  expect tilted_choices(seed, slow_route(legs), micrometer_degrees - rounding, limits, closures)
    == [0]
  expect tilted_choices(seed, slow_route(legs), micrometer_degrees + rounding, limits, closures)
    == [1]
}

test "on the edge of a tie, only that stretch is in doubt" (seed: u32, legs: LegCount) {
  found = tilted_choices(seed, with_lead_in_and_out(legs), micrometer_degrees, reaching(30.0), [])
  expect found.first() == 0 and found.last() == 0

  // The choice may change at each waypoint, at each leg's turn, and once on either side of that.
  expect found.size <= 4 * (legs + 2)
}
