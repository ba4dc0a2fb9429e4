// These tests run here, and as_package.sh runs them again in another project that adds the library.
//
// A caller can do all that the command does: read a plan, refuse a number that's out of range, set
// a margin, tell the refusals of a route apart, find a repeated airport, and write the gaps or a
// briefing.
import json
import ../src/coverage {
  Airport, Closure, Gap, Latitude, Longitude, Plan, Positive, RepeatKind, RepeatedAirport,
  RouteError, RoutePoint, Briefing, DiversionLength, NamedAirport, Status, Stretch, Window,
  MarginMinutes, ReadError,
}

fn gaps_in(source: Str) -> List<Gap> { coverage.find_gaps(coverage.read_plan(source)) }

fn waypoint_named(error: RouteError) -> Int? {
  match error {
    :too_few_waypoints => none
    :out_of_order(at) | :opposite_ends(at) | :too_fast(at) => at
  }
}

const example: Str = embed "../examples/pacific.json"

expect Latitude.of(91.0) is none and Longitude.of(181.0) is none and Positive.of(0.0) is none
expect waypoint_named(:too_fast(3)) == 3

test "the example's gaps can be read and written" {
  gaps = gaps_in(example)
  start: RoutePoint = gaps[0].start
  expect start.position.lat.is_near(34.930619, 1e-6) and start.flown_nm.is_near(900.0, 1e-3)
  expect gaps[0].duration() == 33m + 53_048_548us
  expect json.decode<List<Gap>>(json.encode(gaps)) == gaps
  expect gaps_in(example.replace("T13:00", "T09:00")) fails RouteError.out_of_order(1)
}

test "a margin can be checked and set" {
  expect MarginMinutes.of(1441) is none
  var plan = coverage.read_plan(example)
  plan.limits.margin_minutes = MarginMinutes.of(15) else panic("it's in range")
  expect "{coverage.find_gaps(plan)[1].start.time}".starts_with("2027-01-06T14:30:51.33")
}

fn why_unread(source: Str) -> Text? {
  _ = coverage.read_plan(source) catch ReadError(e) { return "{e}" }
  none
}

fn with_limit(field: Str) -> Text { example.replace("180}", "180, {field}}") }

test "a margin is read" {
  gap = gaps_in(with_limit(`"margin_minutes": 15`))[1]
  expect [gap.start, gap.end].map(end => "{(end.time + 500us).round_down(1ms)}")
    == ["2027-01-06T14:30:51.332Z", "2027-01-06T14:52:31.395Z"]
}

test "a closure or the margin isn't lost in reading" {
  closures = `[{"from": "2027-01-06T15:00:00Z", "until": "2027-01-06T18:00:00Z"}]`
  (source, words) = each(
    (example.replace("closures", "closure"), `"airports[2]": line 14: closure isn't allowed`),
    (example.replace(closures, "null"), `"airports[2].closures": is null`),
    (with_limit(`"margin_minute": 30`), "margin_minute isn't allowed"),
    (with_limit(`"margin_minutes": 30.0`), `"limits.margin_minutes": must be a whole number`),
  )
  expect why_unread(source) is some(why) and why.contains(words)
}

test "a value that's out of range, or text that's cut off, fails with no panic" {
  expect why_unread(example.replace("28.2", "91"))
    == `"airports[2].position.lat": must be from -90 to 90`
  expect why_unread(example.replace("T18:00", "T14:00"))
    == `"airports[2].closures[0]": a closure has to end after it begins`
  expect why_unread(example[..100]) is not none and why_unread("") is not none
}

test "a plan with a second Midway is read, and then refused" {
  again = `{"name": "Midway", "position": {"lat": 28.2, "lon": -177.38}}`
  plan = coverage.read_plan(example.replace("}\n  ]\n}", "}, {again}]}"))
  expect coverage.find_gaps(plan) fails RepeatedAirport { earlier: 2, later: 4, .. }
  expect coverage.brief(plan) fails RepeatedAirport { earlier: 2, later: 4, .. }
}

fn repeat_in(plan: Plan) -> (Int, Int, RepeatKind)? {
  _ = coverage.find_gaps(plan) catch RepeatedAirport(repeat) {
    return (repeat.earlier, repeat.later, repeat.kind)
  }

  none
}

test "a second entry for Midway is a failure that holds both places in the list" {
  var plan = coverage.read_plan(example)
  expect repeat_in(plan) is none
  evening =
    json.decode<Closure>(`{"from": "2027-01-06T20:00:00Z", "until": "2027-01-06T21:00:00Z"}`)
  plan.airports.push(Airport { ..plan.airports[2], closures: [evening] })
  expect repeat_in(plan) == (2, 4, :same_name_and_position)
}

fn facts(stretch: Stretch) -> (Status, Text, Bool, Text) {
  airport: NamedAirport = stretch.airport else panic("there are airports")
  longest: DiversionLength = stretch.longest else panic("there are airports")
  (stretch.status, airport.name, stretch.equal_time_point, longest.nm.to_fixed(3))
}

test "the example's briefing can be read and written" {
  briefing: Briefing = coverage.brief(coverage.read_plan(example))
  expect briefing.gaps == gaps_in(example)
  expect briefing.stretches.map(stretch => facts(stretch)) == [
    (:covered, "Narita", false, "900.000"),
    (:out_of_reach, "Narita", false, "983.549"),
    (:out_of_reach, "Wake Island", false, "983.549"),
    (:covered, "Wake Island", false, "900.000"),
    (:covered, "Midway", true, "860.134"),
    (:closed, "Midway", false, "246.837"),
    (:covered, "Honolulu", false, "900.000"),
  ]
  window: Window = briefing.stretches[4].window else panic("it's covered")
  expect "{window.latest}" == "2027-01-06T14:59:59.999998Z"
  expect briefing.longest_covered?.minutes.to_fixed(3) == "135.000"
  expect json.decode<Briefing>(json.encode(briefing)) == briefing
}
