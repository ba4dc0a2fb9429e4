import ./coverage { Plan, Waypoint }
import ./fixtures {
  airport, checked_briefing, closed, crossing, destination, origin, pacific, pacific_limits,
  reaching, takeoff, waypoint,
}

// The time since `zero`, to the nearest millisecond.
fn clock(moment: Moment, zero: Moment) -> Text {
  "{(Moment.epoch() + (moment - zero) + 500us).round_down(1ms)}"[11..23]
}

// A stretch in one line: its status, airport, start, longest diversion and window.
fn row(stretch: Stretch, zero: Moment) -> Text {
  var text = "{stretch.status.name}"
  if stretch.airport is some(named) { text += " {named.index}" }
  text += " {clock(stretch.start.time, zero)}"
  if stretch.equal_time_point { text += " ETP" }
  if stretch.longest is some(far) { text += " {far.nm.to_fixed(3)} {far.minutes.to_fixed(3)}" }
  if stretch.window is some(open) {
    text += " {clock(open.earliest, zero)} {clock(open.latest, zero)}"
  }

  text
}

fn rows(waypoints: [Waypoint], airports: [Airport], limits: Limits = pacific_limits) -> List<Text> {
  checked_briefing(Plan { limits, waypoints, airports }).stretches.map(each => row(each, takeoff))
}

test "the example has seven stretches, which say why each gap is there" {
  plan = coverage.read_plan(pacific)
  midnight = plan.waypoints[0].time - 10h
  found = checked_briefing(plan)
  expect found.stretches.map(stretch => row(stretch, midnight)) == [
    "covered 0 10:00:00.000 900.000 135.000 10:00:00.000 14:05:08.025",
    "out_of_reach 0 11:50:08.025 983.549 147.532",
    "out_of_reach 1 12:00:21.463 983.549 147.532",
    "covered 1 12:24:01.074 900.000 135.000 14:39:01.074 14:50:51.723",
    "covered 2 12:41:50.517 ETP 860.134 129.020 14:31:39.552 15:00:00.000",
    "closed 2 14:38:42.549 246.837 37.026",
    "covered 3 14:52:31.395 900.000 135.000 16:40:00.000 17:07:31.395",
  ]
  expect found.stretches[4].window is some(open) and 1us <= midnight + 15h - open.latest <= 2us
  expect found.longest_covered is some(far)
    and far.nm.is_near(900.0, 1e-6)
    and far.minutes.is_near(135.0, 1e-6)
}

test "an equal-time point on the antimeridian is found, whatever waypoints come before it" {
  route = each(
    crossing,
    [crossing[0], waypoint(30m, 0.0, 175.0), crossing[1]],
    [crossing[0], waypoint(1h, 0.0, 180.0), crossing[1]],
  )
  (first, second) = each((0, 1), (1, 0))
  expect rows(route, if first == 0 { [origin, destination] } else { [destination, origin] }) == [
    "covered {first} 00:00:00.000 600.405 90.061 00:00:00.000 02:30:03.649",
    "covered {second} 01:00:00.000 ETP 600.405 90.061 02:00:00.000 02:30:03.649",
  ]
}

test "a change of airport that a closure delays isn't an equal-time point" {
  airports = [origin, airport(0.0, -170.0, [closed(140m, 3h)])]
  expect rows(crossing, airports) == [
    "covered 0 00:00:00.000 801.350 120.203 00:00:00.000 03:20:17.007",
    "covered 1 01:20:04.855 399.461 59.919 02:00:00.000 02:20:00.000",
  ]
  found = checked_briefing(Plan { limits: pacific_limits, waypoints: crossing, airports })
  expect found.stretches[1].window is some(open) and 1us <= takeoff + 140m - open.latest <= 2us
}

test "a margin widens each window, and leaves the diversions as long as they were" {
  expect rows(crossing, [origin, destination], Limits { ..pacific_limits, margin_minutes: 30 }) == [
    "covered 0 00:00:00.000 600.405 90.061 23:30:00.000 03:00:03.649",
    "covered 1 01:00:00.000 ETP 600.405 90.061 01:30:00.000 03:00:03.649",
  ]
}

test "with a margin, a closure makes a gap just when it meets the window" {
  limits = Limits { ..pacific_limits, margin_minutes: 30 }
  waypoints = [waypoint(0h, 0.0, 170.0), waypoint(4h, 0.0, 170.0)]
  expect checked_briefing(Plan { limits, waypoints, airports: [origin] }).stretches[0].window
    == Window { earliest: takeoff - 30m, latest: takeoff + 270m - 1us }

  overlap = each(0us, 1us)
  closure = each(closed(-1h, -30m + overlap), closed(270m - overlap, 5h))
  found = checked_briefing(Plan { limits, waypoints, airports: [airport(0.0, 170.0, [closure])] })
  expect found.gaps.is_empty() == (overlap == 0us)
}

test "a change of airport that only the margin forces isn't an equal-time point" {
  // The change is at 20 minutes, and diverting back from there would arrive at an open airport.
  airports = [airport(0.0, 170.0, [closed(90m, 2h)]), destination]
  limits = Limits { ..reaching(30.0), margin_minutes: 30 }
  found = checked_briefing(Plan { limits, waypoints: crossing, airports })
  expect found.stretches.map(each => (each.start.time - takeoff, each.equal_time_point))
    == [(0h, false), (20m, false), (50m, false), (1h + 1us, true)]
}

test "a change of airport that a closure forces isn't an equal-time point" {
  airports = [airport(0.0, 170.0, [closed(90m, 2h)]), destination]
  found = checked_briefing(Plan { limits: reaching(30.0), waypoints: crossing, airports })
  expect found.stretches.map(each => (each.start.time - takeoff, each.equal_time_point))
    == [(0h, false), (30m, false), (40m, false), (1h + 1us, true)]
}

test "limits that just meet make no equal-time point, since both are usable for one microsecond" {
  airports = each([origin, destination], [destination, origin])
  found = checked_briefing(Plan { limits: reaching(10.0), waypoints: crossing, airports })
  expect found.stretches.map(each => each.equal_time_point) == [false, false]
}

test "of two airports that are equally far all the way, the first has the one stretch" {
  lat = each(5.0, -5.0)
  expect rows(crossing, [airport(lat, 180.0), airport(-lat, 180.0)])
    == ["covered 0 00:00:00.000 670.590 100.588 01:33:32.859 03:40:35.310"]
}

test "an airport that's the nearest for 72 milliseconds has its own stretch" {
  expect rows(crossing, [origin, destination, airport(9.9999, 180.0)]).map(line => copy line[..34])
    == [
      "covered 0 00:00:00.000 600.399 90.",
      "covered 2 00:59:59.964 ETP 600.399",
      "covered 1 01:00:00.036 ETP 600.399",
    ]
}

test "a stretch runs out, through a hold and back, and its extremes are in the middle" {
  route = [
    waypoint(0h, 0.0, 170.0),
    waypoint(1h, 0.0, 178.0),
    waypoint(90m, 0.0, 178.0),
    waypoint(150m, 0.0, 170.0),
  ]
  expect rows(route, [origin])
    == ["covered 0 00:00:00.000 480.324 72.049 00:00:00.000 02:42:02.919"]
}

test "the longest diversion may be from the middle of a leg" {
  expect rows(crossing, [airport(0.0, 0.0)]) == ["out_of_reach 0 00:00:00.000 10807.297 1621.095"]
}

test "one gap may have two reasons, each with its own stretch" {
  airports = [airport(0.0, 170.0, [closed(75m, 10h)])]
  expect rows(crossing, airports)[1..]
    == ["closed 0 00:29:59.271 900.000 135.000", "out_of_reach 0 01:29:56.354 1200.811 180.122"]
  [gap] = checked_briefing(Plan { limits: pacific_limits, waypoints: crossing, airports }).gaps
    else panic("expected one gap")
  expect clock(gap.start.time, takeoff) == "00:29:59.271" and gap.end.time == takeoff + 2h
}

test "a nearer airport that reopens during a hold takes over, with no equal-time point" {
  hold = [waypoint(0h, 0.0, 170.0), waypoint(2h, 0.0, 170.0)]
  expect rows(hold, [airport(0.0, 170.0, [closed(0h, 90m)]), airport(0.0, 175.0)]) == [
    "covered 1 00:00:00.000 300.203 45.030 00:45:01.824 02:15:01.824",
    "covered 0 01:30:00.000 0.000 0.000 01:30:00.000 02:00:00.000",
  ]
}

test "with no airports, the flight is one stretch with no figures" {
  expect rows(crossing, []) == ["out_of_reach 00:00:00.000"]
  expect checked_briefing(Plan {
    limits: pacific_limits,
    waypoints: crossing,
    airports: [],
  }).longest_covered is none
}
