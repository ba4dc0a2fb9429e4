import ./fixtures { degree_nm, is_at, meter_degrees, takeoff, waypoint }

test "each leg is flown at its own steady speed" {
  route = Route([waypoint(0h, 0.0, 0.0), waypoint(1h, 0.0, 10.0), waypoint(5h, 20.0, 10.0)])
  expect is_at(route.progress_at(takeoff).position, 0.0, 0.0)
  expect is_at(route.progress_at(takeoff + 30m).position, 0.0, 5.0)
  expect is_at(route.progress_at(takeoff + 1h).position, 0.0, 10.0)
  expect is_at(route.progress_at(takeoff + 2h).position, 5.0, 10.0)
  expect is_at(route.progress_at(takeoff + 5h).position, 20.0, 10.0)
  expect route.progress_at(takeoff + 2h).flown_nm.is_near(15.0 * 60.04054, 1e-3)
}

test "the distance along the route adds up every leg before" {
  // Twelve legs of an hour each, which are 1 degree long, then 2, and so on up to 12.
  lons = [0.0, 1.0, 3.0, 6.0, 10.0, 15.0, 21.0, 28.0, 36.0, 45.0, 55.0, 66.0, 78.0]
  route = Route(List.filled_by(13, at => waypoint(at * 1h, 0.0, lons[at])))
  for at, lon in lons {
    expect route.progress_at(takeoff + at * 1h).flown_nm.is_near(lon * degree_nm, 1e-9)
  }

  expect route.progress_at(takeoff + 11h + 15m).flown_nm.is_near(69.0 * degree_nm, 1e-9)
}

test "a leg between points at one latitude bends toward the pole" {
  route = Route([waypoint(0h, 45.0, 135.0), waypoint(8h, 45.0, -135.0)])
  expect route.progress_at(takeoff + 4h).position.lat.is_near(54.7356103, 1e-6)
}

test "an aircraft may hold in one place" {
  route = Route([waypoint(0h, 30.0, 180.0), waypoint(1h, 30.0, -180.0)])
  expect is_at(route.progress_at(takeoff + 20m).position, 30.0, 180.0)
  expect route.progress_at(takeoff + 1h).flown_nm == 0.0
}

test "a route that can't be flown is refused" {
  first = waypoint(1h, 10.0, 20.0)
  expect Route([]) fails :too_few_waypoints
  expect Route([first]) fails :too_few_waypoints
  expect Route([first, waypoint(each(0h, 1h), 11.0, 20.0)]) fails :out_of_order(1)
  expect Route([first, waypoint(2h, 11.0, 20.0), waypoint(90m, 12.0, 20.0)]) fails :out_of_order(2)
  expect Route([waypoint(0h, 9.0, 20.0), first, waypoint(9h, -10.0, -160.0)]) fails :opposite_ends(
    2
  )
}

test "a leg is refused within a meter of opposite ends, and no farther" {
  first = waypoint(0h, 10.0, 20.0)
  expect Route([first, waypoint(20h, -10.0 + 0.99 * meter_degrees, -160.0)]) fails :opposite_ends(1)
  expect Route([first, waypoint(20h, -10.0 + 1.01 * meter_degrees, -160.0)]) succeeds
}

test "a leg is refused over 10 meters a microsecond, and no slower" {
  micros = each(1, 2, 1_000_000)
  fastest = 10.0 * meter_degrees * F64(micros)
  lead_in = [waypoint(-1h, 5.0, 0.0), waypoint(0h, 0.0, 0.0)]
  expect Route(lead_in + [waypoint(micros * 1us, 0.0, 1.0001 * fastest)]) fails :too_fast(2)
  expect Route(lead_in + [waypoint(micros * 1us, 0.0, 0.9999 * fastest)]) succeeds
}

test "a place is passed at the first microsecond after it, and not the last before" {
  slow = Route([waypoint(0h, 0.0, 0.0), waypoint(1h, 0.0, 10.0)]).legs[0]
  leg = Leg { ..slow, span: Span { start: takeoff, end: takeoff + 10us } }
  expect leg.time_past(each(3.1, 3.9, 363.5, -356.5).to_radians()) == takeoff + 4us
  expect leg.time_past(each(10.1, -0.1).to_radians()) is none
}
