#!/bin/sh
# Tests that another project can add the library and call it. It runs in an empty folder.
set -eu

project=$(cd "$(dirname "$0")/.." && pwd)
stet new caller tool empty
cd caller
stet add "$project/src" planning/coverage

# The program is the example in README.md.
sed -n '/^```stet$/,/^```$/{/^```/!p;}' "$project/README.md" > src/main.stet
stet run > out
echo '2027-01-15T10:32:07.286038Z to 2027-01-15T15:00:00.000Z: 2113 nm' | diff - out

# A caller can do all that the command does: read a plan, refuse a number that's out of range, set
# a margin, tell the refusals of a route apart, find a repeated airport, and write the gaps or a
# briefing.
cat > src/main.stet <<'END'
import json
import planning/coverage {
  Airport, Closure, Gap, Latitude, Longitude, Plan, Positive, RepeatKind, RepeatedAirport,
  RouteError, RoutePoint, Briefing, DiversionLength, NamedAirport, Status, Stretch, Window,
  MarginMinutes,
}

fn gaps_in(source: Str) -> List<Gap> { coverage.find_gaps(json.decode_strict<Plan>(source)) }

fn waypoint_named(error: RouteError) -> Int? {
  match error {
    :too_few_waypoints => none
    :out_of_order(at) | :opposite_ends(at) | :too_fast(at) => at
  }
}

const example: Str = embed "pacific.json"

expect Latitude.of(91.0) is none and Longitude.of(181.0) is none and Positive.of(0.0) is none
expect waypoint_named(:too_fast(3)) == 3

test "the example's gaps can be read and written" {
  gaps = gaps_in(example)
  start: RoutePoint = gaps[0].start
  expect start.position.lat.is_near(34.930619, 1e-6) and start.flown_nm.is_near(900.0, 1e-3)
  expect gaps[0].duration() == 33m + 53_048_548us
  expect json.decode<List<Gap>>(json.encode(gaps)) == gaps
  expect gaps_in(example.replace("T13:00", "T09:00")) fails RouteError.out_of_order(1)
}

test "a margin can be checked and set" {
  expect MarginMinutes.of(1441) is none
  var plan = json.decode_strict<Plan>(example)
  plan.limits.margin_minutes = MarginMinutes.of(15) else panic("it's in range")
  expect "{coverage.find_gaps(plan)[1].start.time}".starts_with("2027-01-06T14:30:51.33")
}

fn repeat_in(plan: Plan) -> (Int, Int, RepeatKind)? {
  _ = coverage.find_gaps(plan) catch RepeatedAirport(repeat) {
    return (repeat.earlier, repeat.later, repeat.kind)
  }

  none
}

test "a second entry for Midway is a failure that holds both places in the list" {
  var plan = json.decode_strict<Plan>(example)
  expect repeat_in(plan) is none
  evening = json.decode<Closure>(`{"from": "2027-01-06T20:00:00Z", "until": "2027-01-06T21:00:00Z"}`)
  plan.airports.push(Airport { ..plan.airports[2], closures: [evening] })
  expect repeat_in(plan) == (2, 4, :same_name_and_position)
}

fn facts(stretch: Stretch) -> (Status, Text, Bool, Text) {
  airport: NamedAirport = stretch.airport else panic("there are airports")
  longest: DiversionLength = stretch.longest else panic("there are airports")
  (stretch.status, airport.name, stretch.equal_time_point, longest.nm.to_fixed(3))
}

test "the example's briefing can be read and written" {
  briefing: Briefing = coverage.brief(json.decode_strict<Plan>(example))
  expect briefing.gaps == gaps_in(example)
  expect briefing.stretches.map(stretch => facts(stretch)) == [
    (:covered, "Narita", false, "900.000"),
    (:out_of_reach, "Narita", false, "983.549"),
    (:out_of_reach, "Wake Island", false, "983.549"),
    (:covered, "Wake Island", false, "900.000"),
    (:covered, "Midway", true, "860.134"),
    (:closed, "Midway", false, "246.837"),
    (:covered, "Honolulu", false, "900.000"),
  ]
  window: Window = briefing.stretches[4].window else panic("it's covered")
  expect "{window.latest}" == "2027-01-06T14:59:59.999998Z"
  expect briefing.longest_covered?.minutes.to_fixed(3) == "135.000"
  expect json.decode<Briefing>(json.encode(briefing)) == briefing
}

fn main() {}
END
cp "$project/examples/pacific.json" src
stet test
