import random
import ./fixtures {
  GapTimes, airport, closed, crossing, degree_nm, destination, eastbound, gap_times, is_at,
  made_distinct, meter_degrees, origin, pacific_limits, reaching, takeoff, waypoint,
}

fn gaps(waypoints: [Waypoint], airports: [Airport], limits: Limits) -> List<GapTimes> {
  gap_times(Plan { limits, waypoints, airports })
}

test "a gap runs from just past one airport's limit to the next one's" {
  airports = [airport(0.0, 0.0), airport(0.0, 20.0)]
  [gap] = find_gaps(Plan { limits: reaching(7.0), waypoints: eastbound, airports })
    else panic("expected one gap")
  expect gap.start.time == takeoff + 42m + 1us and gap.duration() == 36m - 1us
  expect is_at(gap.start.position, 0.0, 7.0) and is_at(gap.end.position, 0.0, 13.0)
  expect gap.length_nm().is_near(6.0 * degree_nm, 1e-6)
}

test "the tighter of the two limits decides" {
  airports = [airport(0.0, 0.0)]
  expect gaps(eastbound, airports, Limits { ..reaching(7.0), max_minutes: 60.0 })
    == [(30m + 1us, 2h)]
  expect gaps(eastbound, airports, Limits { ..reaching(7.0), max_minutes: 90.0 })
    == [(42m + 1us, 2h)]
}

test "an airport beside the route covers the stretch that spherical trigonometry gives" {
  // cos 60 = cos 45 * cos 45, so the limit is crossed 45 degrees either side of the airport.
  route = [waypoint(0h, 0.0, -60.0), waypoint(12h, 0.0, 60.0)]
  expect gaps(route, [airport(each(45.0, -45.0), 0.0)], reaching(60.0))
    == [(0h, 90m), (630m + 1us, 12h)]
}

test "a gap of a few millimeters between two covered waypoints is found" {
  airports = [airport(0.0, 0.0), airport(0.0, 20.0)]
  expect gaps(eastbound, airports, reaching(10.0 - 1e-8)) == [(1h - 3us, 1h + 4us)]
}

test "limits that just meet leave no gap" {
  expect gaps(eastbound, [airport(0.0, 0.0), airport(0.0, 20.0)], reaching(10.0)) == []
}

test "a route that runs exactly along a limit is covered" {
  expect gaps(eastbound, [airport(90.0, 0.0)], reaching(90.0)) == []
  hold = [waypoint(0h, 20.0, 5.0), waypoint(1h, 20.0, 5.0)]
  expect gaps(hold, [airport(27.0, 5.0)], reaching(7.0)) == []
  expect gaps(hold, [airport(27.0, 5.0)], reaching(6.999_999_999)) == [(0h, 1h)]
}

test "a route that grazes a limit from outside is covered for that instant" {
  [before, after] =
    gaps(eastbound, [airport(5.0, 10.0)], reaching(5.0)) else panic("expected two gaps")
  expect before.0 == 0h and 1h - 5ms < before.1 <= 1h
  expect after.1 == 2h and 1h < after.0 < 1h + 5ms
  expect gaps(eastbound, [airport(5.0, 10.0)], reaching(4.999_999_999)) == [(0h, 2h)]
}

test "a reach of more than half the Earth leaves a gap only on the far side" {
  expect gaps(eastbound, [airport(0.0, -170.0)], reaching(179.0)) == [(54m + 1us, 66m)]
  expect gaps(eastbound, [airport(0.0, -170.0)], reaching(each(180.0, 400.0))) == []
}

test "a short gap is found however near it is to either end of a leg" {
  // The airport is out of reach only within 3.5 microseconds of when it's opposite the aircraft.
  from_end = each(10us, 1ms, 1s, 1m)
  middle = each(from_end, 2h - from_end)
  opposite = airport(0.0, middle.float_seconds() / 360.0 - 180.0)
  expect gaps(eastbound, [opposite], reaching(180.0 - 3.5e-6 / 360.0))
    == [(middle - 3us, middle + 4us)]
}

test "a gap through several waypoints is listed once" {
  route = [
    waypoint(0h, 0.0, 0.0),
    waypoint(1h, 0.0, 10.0),
    waypoint(2h, 0.0, 10.0),
    waypoint(3h, 10.0, 10.0),
  ]
  expect gaps(route, [airport(0.0, 0.0), airport(10.0, 10.0)], reaching(2.0)) == [(12m + 1us, 168m)]
  expect gaps(route, [], reaching(2.0)) == [(0h, 3h)]
}

test "a gap late in a long route has its own places and distances" {
  // Ten legs go back and forth over the same 10 degrees, and an eleventh turns south.
  shuttle = List.filled_by(11, at => waypoint(at * 1h, 0.0, F64(at % 2) * 10.0))
  waypoints = shuttle + [waypoint(13h, -30.0, 0.0)]
  airports = [airport(0.0, 5.0), airport(0.0, 0.0), airport(-30.0, 0.0)]
  [gap] =
    find_gaps(Plan { limits: reaching(8.0), waypoints, airports }) else panic("expected one gap")
  expect is_at(gap.start.position, -8.0, 0.0) and is_at(gap.end.position, -22.0, 0.0)
  expect gap.start.flown_nm.is_near(108.0 * degree_nm, 1e-6)
  expect gap.end.flown_nm.is_near(122.0 * degree_nm, 1e-6)
}

test "the antimeridian neither hides a gap nor cuts it in two" {
  airports = [origin, destination]
  by_way_of_it = [crossing[0], waypoint(1h, 0.0, each(180.0, -180.0)), crossing[1]]
  expect gaps(crossing, airports, reaching(7.0)) == [(42m + 1us, 78m)]
  expect gaps(by_way_of_it, airports, reaching(7.0)) == [(42m + 1us, 78m)]
}

test "an airport covers the route on the other side of the antimeridian" {
  route = [waypoint(0h, 50.0, 176.0), waypoint(1h, 51.0, -176.0)]
  expect gaps(route, [airport(52.0, each(179.0, 180.0, -180.0, -179.0))], reaching(4.0)) == []
}

test "an airport on a pole covers a route over it, whatever longitudes the pole is given" {
  pole = each(90.0, -90.0)
  first = waypoint(0h, pole / 9.0 * 8.0, 30.0)
  last = waypoint(2h, pole / 9.0 * 8.0, -150.0)
  on_it = waypoint(1h, pole, each(0.0, 30.0, -77.0, 180.0))
  airports = [airport(pole, each(0.0, 123.0, -180.0))]
  expect gaps([first, last], airports, reaching(3.0)) == [(0h, 42m), (78m + 1us, 2h)]
  expect gaps([first, on_it, last], airports, reaching(3.0)) == [(0h, 42m), (78m + 1us, 2h)]
}

test "two waypoints on a pole are a hold, and two on different poles are refused" {
  hold = [waypoint(0h, -90.0, 10.0), waypoint(2h, -90.0, each(10.0, 11.0, -170.0))]
  airports = [airport(-85.0, 60.0, [closed(90m, 100m)])]
  expect gaps(hold, airports, reaching(5.0)) == [(30m, 40m)]
  expect gaps([hold[0], waypoint(20h, 90.0, 10.0)], airports, reaching(5.0)) fails :opposite_ends(1)
}

test "a waypoint a hair from the one before doesn't cut a gap in two, or make one" {
  hair = each(5e-324, 1e-160, 1e-15, 1e-12, 1e-9)
  route = [
    waypoint(0h, -10.0, 0.0),
    waypoint(1h, 0.0, 0.0),
    waypoint(1h + each(1us, 1h), hair, -hair),
    waypoint(3h, 10.0, 0.0),
  ]
  expect gaps(route, [airport(-10.0, 0.0)], reaching(7.0)) == [(42m + 1us, 3h)]
  expect gaps(route, [airport(0.0, 0.0)], reaching(10.0)) == []
}

test "waypoints that aren't a route are refused, and not reported as covered" {
  expect gaps([], [airport(0.0, 0.0)], reaching(7.0)) fails :too_few_waypoints
  expect gaps(eastbound.reversed(), [airport(0.0, 0.0)], reaching(30.0)) fails :out_of_order(1)
}

test "an ocean that's crossed in a microsecond is refused, and not reported as covered" {
  route = [waypoint(0h, 35.77, 140.39), waypoint(1us, 21.32, -157.92)]
  airports = [airport(35.77, 140.39), airport(21.32, -157.92)]
  expect gaps(route, airports, reaching(15.0)) fails :too_fast(1)
}

// This judges by place, where the claims and the model judge by time. So it sees a stretch that
// lies between two microseconds.
test "over 10 meters out of reach are found to within 10, whatever the leg's times" (seed: u32) {
  var rng = random.new(seed)
  length = 60.0 * 0.1.pow(5.0 * rng.float())  // Lengths here are in degrees along the equator.
  micros = rng.between(1, 1 << each(0..36))
  width = 10.01 * meter_degrees + (length - 20.0 * meter_degrees) * 0.1.pow(7.0 * rng.float())
  start = (length - width) * rng.float()
  end = start + width
  reach = max(start, length - end)
  plan = Plan {
    limits: reaching(reach),
    waypoints: [waypoint(0h, 0.0, 0.0), waypoint(micros * 1us, 0.0, length)],
    airports: [airport(0.0, start - reach), airport(0.0, end + reach)],
  }

  found = find_gaps(plan) catch :too_fast(_) {
    expect length / F64(micros) > 10.0 * meter_degrees
    return
  }

  expect found.size == 1
  expect found[0].start.position.lon.is_near(start, 10.001 * meter_degrees)
  expect found[0].end.position.lon.is_near(end, 10.001 * meter_degrees)
}

test "a closure starts a gap mid-leg, before the airport has closed" {
  // Diverting back after t minutes takes 2t more.
  expect gaps(eastbound, [airport(0.0, 0.0, [closed(90m, 3h)])], reaching(30.0)) == [(30m, 1h)]
}

test "a closure that's over by the time of arrival makes no gap" {
  expect gaps(eastbound, [airport(0.0, 20.0, [closed(-1h, 2h)])], reaching(30.0)) == []
}

test "one closure blocks a stretch on the way to an airport, and another past it" {
  // The arrival is at 120 - t minutes until the airport is overhead, and then at 3t - 120.
  expect gaps(eastbound, [airport(0.0, 10.0, [closed(75m, 90m)])], reaching(30.0))
    == [(30m + 1us, 45m + 1us), (65m, 70m)]
}

test "a closure that only the earliest arrivals meet makes a short gap before the closest point" {
  // Diverting at half the cruising speed, the earliest arrival is from 1.156 degrees before the
  // airport is abeam, which is at 53.06 minutes, and it lands at 80.78 minutes.
  [(start, end)] = gaps(eastbound, [airport(2.0, 10.0, [closed(0h, 4848s)])], reaching(30.0))
    else panic("expected one gap")
  expect 52m < start < 53m and 53m + 10s < end < 54m
  expect gaps(eastbound, [airport(2.0, 10.0, [closed(0h, 4846s)])], reaching(30.0)) == []
}

test "one closure can block three stretches of a long leg" {
  // The arrival rises from 26 hours to 27.9, falls to 26.1, and then rises to 27.1.
  route = [waypoint(0h, 0.0, -85.0), waypoint(17h, 0.0, 85.0)]
  found = gaps(route, [airport(50.0, 95.0, [closed(26h + 30m, 27h + 3m)])], reaching(180.0))
  expect found.map(((start, end)) => (start.seconds(), end.seconds()))
    == [(1955, 4647), (31769, 39005), (57026, 60704)]
}

test "closures that overlap or touch, in any order, act as one" {
  closures = [closed(2h, 3h), closed(90m, 100m), closed(100m, 150m), closed(2h, 130m)]
  expect gaps(eastbound, [airport(0.0, 0.0, closures)], reaching(30.0)) == [(30m, 1h)]
}

test "an airport is closed at the moment that it closes, and open at the moment that it reopens" {
  // Flying straight at it at the diversion speed, every diversion arrives at the same moment.
  route = [waypoint(0h, 0.0, 0.0), waypoint(2h, 0.0, 10.0)]
  expect gaps(route, [airport(0.0, 20.0, [closed(4h, 5h)])], reaching(30.0)) == [(0h, 2h)]
  expect gaps(route, [airport(0.0, 20.0, [closed(3h, 4h)])], reaching(30.0)) == []
}

test "the flight ends just before the last waypoint's time" {
  hold = [waypoint(0h, 0.0, 0.0), waypoint(2h, 0.0, 0.0)]
  expect gaps(hold, [airport(0.0, 0.0, [closed(2h, 3h)])], reaching(7.0)) == []
  expect gaps(hold, [airport(0.0, 0.0, [closed(2h - 1us, 3h)])], reaching(7.0)) == [(2h - 1us, 2h)]
}

test "two airports a hair apart each cover for the other" {
  pair = [airport(0.0, 0.0, [closed(90m, 3h)]), airport(5e-324, 0.0, [closed(2h, 4h)])]
  expect gaps(eastbound, pair, reaching(30.0)) == [(40m, 1h)]
}

test "a closure of a microsecond makes a gap in a hold" {
  hold = [waypoint(0h, 0.0, 0.0), waypoint(2h, 0.0, 0.0)]
  expect gaps(hold, [airport(5.0, 0.0, [closed(90m, 90m + 1us)])], reaching(7.0))
    == [(30m, 30m + 1us)]
}

test "another airport covers for one that's closed, as far as it reaches" {
  airports = [airport(0.0, 0.0, [closed(-24h, 24h * 365 * 7000)]), airport(0.0, 20.0)]
  expect gaps(eastbound, airports, reaching(15.0)) == [(0h, 30m)]
}

// Returns the gaps in a hold of four hours over the only airport.
fn gaps_overhead(closures: [Closure], margin_minutes: MarginMinutes) -> List<GapTimes> {
  hold = [waypoint(0h, 0.0, 170.0), waypoint(4h, 0.0, 170.0)]
  limits = Limits { ..pacific_limits, margin_minutes }
  gaps(hold, [airport(0.0, 170.0, closures)], limits)
}

test "a closure that's shorter than the margin blocks every arrival within the margin of it" {
  expect gaps_overhead([closed(2h, 130m)], 30) == [(90m, 160m)]
  expect gaps_overhead([closed(2h, 2h + 1us)], 1) == [(119m, 121m + 1us)]
}

test "an opening between two closures counts only if it's longer than both margins" {
  closures = [closed(1h, 70m), closed(130m, 140m)]
  expect gaps_overhead(closures, 29) == [(31m, 99m), (101m, 169m)]
  expect gaps_overhead(closures, 30) == [(30m, 170m)]
  expect gaps_overhead([closed(1h, 70m - 1us), closures[1]], 30)
    == [(30m, 100m - 1us), (100m, 170m)]
}

test "the margin reaches closures before takeoff and after landing" {
  expect gaps_overhead([closed(-1h, -15m), closed(260m, 5h)], 30) == [(0h, 15m), (230m, 4h)]
  expect gaps_overhead([closed(-25h, -24h), closed(28h, 29h)], 1440) == []
  expect gaps_overhead([closed(-25h, -24h + 1us), closed(28h - 1us, 29h)], 1440)
    == [(0h, 1us), (4h - 1us, 4h)]
}

test "the margin is kept around the arrival, and not around the moment of diverting" {
  // Diverting back after t minutes takes 2t more.
  limits = Limits { ..reaching(30.0), margin_minutes: 30 }
  expect gaps(eastbound, [airport(0.0, 0.0, [closed(90m, 3h)])], limits) == [(20m, 70m)]
}

test "the margin doesn't count toward the time limit" {
  limits = Limits { ..pacific_limits, max_minutes: 91.0, margin_minutes: 1440 }
  expect gaps(crossing, [origin, destination], limits) == []
}

test "a margin that runs past the first or the last time there is still meets a closure" {
  (first, last) = (takeoff - 200_000_000h, takeoff + 200_000_000h)
  expect gaps_overhead([Closure { from: first, until: last }], 1440) == [(0h, 4h)]

  start = each(first, last - 1h) - takeoff
  hold = [waypoint(start, 0.0, 0.0), waypoint(start + 1h, 0.0, 0.0)]
  brief_closure = closed(start + each(0h, 1h - 1us), start + 1h)
  limits = Limits { ..reaching(7.0), margin_minutes: 1440 }
  expect gaps(hold, [airport(0.0, 0.0, [brief_closure])], limits) == [(start, start + 1h)]
}

test "the most extreme limits give an answer" {
  airports = [airport(0.0, 0.0, [closed(0h, 1h)])]
  most = F64.max_value()
  expect gaps(eastbound, airports, Limits {
    speed_knots: most,
    max_distance_nm: most,
    max_minutes: most,
  }) == [(0h, 1h)]

  expect gaps(eastbound, airports, Limits {
    speed_knots: 1e-300,
    max_distance_nm: most,
    max_minutes: most,
  }) == [(0h, 1us)]

  expect gaps(eastbound, airports, Limits {
    speed_knots: 5e-324,
    max_distance_nm: 5e-324,
    max_minutes: 5e-324,
  }) == [(0h, 2h)]
}

// Returns the first waypoint that's reached at over 10,000 km a second.
fn first_too_fast(waypoints: [Waypoint]) -> Int? {
  for at in 1..waypoints.size {
    (from, to) = (waypoints[at - 1], waypoints[at])
    km = sphere.angle_between(from.position.point(), to.position.point()) * 6371.0088
    if km > 10_000.0 * (to.time - from.time).float_seconds() { return at }
  }

  none
}

// Stet's generated values go to the ends of their ranges, which realistic plans never do.
test "any plan at all gives gaps in order, or is refused for a reason" (sample: Plan) {
  var plan = Plan { ..sample, airports: made_distinct(sample.airports) }
  plan.waypoints.sort_by(each => each.time)
  plan.waypoints.dedup_by(each => each.time)
  while first_too_fast(plan.waypoints) is some(at) {
    expect find_gaps(plan) fails :too_fast(_) | :opposite_ends(_)
    _ = plan.waypoints.remove(at)
  }

  found = find_gaps(plan) catch e {
    expect plan.waypoints.size < 2 or e is :opposite_ends(_)
    return
  }

  expect found.flat_map(gap => [gap.start.flown_nm, gap.end.flown_nm]).is_sorted()
  expect found.all(gap => gap.duration() > 0s and gap.length_nm().is_finite())
  expect fixtures.checked_briefing(plan).gaps == found
}

test "a plan with no margin is written without the field" {
  var plan = read_plan(fixtures.pacific)
  expect not json.encode(plan).contains("margin_minutes")
  plan.limits.margin_minutes = 15
  expect json.encode(plan).contains(`"margin_minutes":15`)
}
