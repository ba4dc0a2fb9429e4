// These tests run the real main on a simulated machine.
import json
import random
import server/scenarios { CommandResult, run_command, start_command }
import ./coverage { Airport, Briefing, Closure, Gap, Latitude, Limits, Longitude, Plan, Position }
import ./fixtures { airport, closed, crossing, pacific, pacific_limits, waypoint }

// East along the equator and over the antimeridian. The airport is 12 minutes away for each degree
// flown, so its closure blocks the diversions from 30 minutes to 50, which is from 5 degrees to 8⅓.
const plan = """
  \{
    "limits": \{"speed_knots": 300.20270041450567, "max_distance_nm": 2000, "max_minutes": 300},
    "waypoints": [
      \{"time": "2027-01-06T10:00:00Z", "position": \{"lat": 0, "lon": 174}},
      \{"time": "2027-01-06T12:00:00Z", "position": \{"lat": 0, "lon": -166}}
    ],
    "airports": [\{
      "name": "Base",
      "position": \{"lat": 0, "lon": 174},
      "closures": [\{"from": "2027-01-06T11:30:00Z", "until": "2027-01-06T13:30:00+01:00"}]
    }]
  }
  """

fn with_tool(scene: fn()) {
  scenarios.run(main, autostart: false, files: [("plan.json", plan)], scene)
}

test "gaps are listed from a file or from standard input, and the exit code is 1" with scenarios {
  stdout = """
    1 gap in diversion coverage

    Gap 1: 20 min 0.000000 s, 200.135 nm
      from 2027-01-06T10:30:00.000000Z  0.000000N 179.000000E  300.203 nm along the route
      to   2027-01-06T10:50:00.000000Z  0.000000N 177.666667W  500.338 nm along the route

    """
  with_tool(() => {
    expect run_command("plan.json") == CommandResult { exit_code: 1, stdout }
    expect run_command("", input: plan) == CommandResult { exit_code: 1, stdout }
    expect run_command("-", input: plan) == CommandResult { exit_code: 1, stdout }
  })
}

test "a covered route says so, and the exit code is 0" with scenarios {
  covered = plan.replace("06T11:30", "05T11:30").replace("06T13:30", "05T13:30")
  with_tool(() => {
    expect run_command("", input: covered)
      == CommandResult { stdout: "No gaps: a usable airport is within both limits all the way.\n" }
    expect run_command("--json", input: covered)
      == CommandResult { stdout: "\{\n  \"gaps\": []\n}\n" }
  })
}

test "a gap of a microsecond in a hold, which has no length, still exits with 1" with scenarios {
  brief = plan.replace("-166", "174").replace("13:30:00+01:00", "11:30:00.000001Z")
  with_tool(() => {
    result = run_command("", input: brief)
    expect result.exit_code == 1 and result.stdout.contains("Gap 1: 0 min 0.000001 s, 0.000 nm")
    expect run_command("--json", input: brief).exit_code == 1
  })
}

test "the JSON holds the library's gaps exactly" with scenarios {
  with_tool(() => {
    result = run_command("--json plan.json")
    expect result.exit_code == 1
    expect json.parse(result.stdout).at("gaps").decode<List<Gap>>()
      == coverage.find_gaps(coverage.read_plan(plan))
  })
}

// Expects the plan to be refused with this message, once `right` is replaced by `wrong`.
fn expect_refusal(right: Str, wrong: Str, message: Str) {
  for flags in ["", "--briefing"] {
    expect run_command(flags, input: plan.replace(right, wrong))
      == CommandResult { exit_code: 2, stderr: "diversion: {message}\n" }
  }
}

test "a number that's out of range is refused" with scenarios {
  with_tool(() => {
    expect_refusal(`"lat": 0`, `"lat": 91`, `"waypoints[0].position.lat": must be from -90 to 90`)
    expect_refusal("-166", "194", `"waypoints[1].position.lon": must be from -180 to 180`)
    expect_refusal("-166", `"NaN"`, `"waypoints[1].position.lon": must be from -180 to 180`)
    expect_refusal("300.2", "-300.2", `"limits.speed_knots": must be a finite number above 0`)
    expect_refusal("2000", "0", `"limits.max_distance_nm": must be a finite number above 0`)
  })
}

test "a coordinate that's barely out of range is refused, at either end" with scenarios {
  sign = each("", "-")
  with_tool(() => {
    expect_refusal(
      `"lat": 0`,
      "\"lat\": {sign}90.000001",
      `"waypoints[0].position.lat": must be from -90 to 90`,
    )
    expect_refusal(
      "-166",
      "{sign}180.000001",
      `"waypoints[1].position.lon": must be from -180 to 180`,
    )
  })
}

test "no limit may be zero, negative, infinite or not a number" with scenarios {
  (field, value) =
    each(("speed_knots", "300.20270041450567"), ("max_distance_nm", "2000"), ("max_minutes", "300"))
  with_tool(() => {
    for wrong in ["0", "-1", `"Infinity"`, `"NaN"`] {
      expect_refusal(
        "\"{field}\": {value}",
        "\"{field}\": {wrong}",
        "\"limits.{field}\": must be a finite number above 0",
      )
    }
  })
}

test "closures can't be lost to a repeated field or a null" with scenarios {
  with_tool(() => {
    expect_refusal(
      `+01:00"}]`,
      `+01:00"}], "closures": []`,
      `"airports[0].closures": appears twice`,
    )
    expect_refusal(
      `[{"from": "2027-01-06T11:30:00Z", "until": "2027-01-06T13:30:00+01:00"}]`,
      "null",
      `"airports[0].closures": is null`,
    )
  })
}

test "digits of a time that are finer than a microsecond are dropped" with scenarios {
  with_tool(() => {
    expect run_command("", input: plan.replace(":00Z", ":00.0000009Z")) == run_command("plan.json")
  })
}

test "a missing or misspelled field is refused" with scenarios {
  with_tool(() => {
    expect_refusal(`, "max_minutes": 300`, "", `"limits.max_minutes": is needed`)
    expect_refusal(`"name": "Base",`, "", `"airports[0].name": is needed`)
    expect_refusal(
      ",\n  \"airports\"{plan.cut_text(`"airports"`).1 else ""}",
      "}",
      `"airports": is needed`,
    )
    expect_refusal(
      "closures",
      "closure",
      `"airports[0]": line 10: closure isn't allowed here. Did you mean closures?`,
    )
  })
}

test "a time with no zone, or out of order, is refused" with scenarios {
  with_tool(() => {
    expect_refusal(
      "10:00:00Z",
      "10:00:00",
      `"waypoints[0].time": must be a date and time, such as 2026-01-02T03:04:05Z`,
    )
    expect_refusal("12:00:00Z", "10:00:00Z", "waypoints[1] isn't later than the waypoint before it")
    expect_refusal(
      "13:30",
      "12:30",
      `"airports[0].closures[0]": a closure has to end after it begins`,
    )
  })
}

test "a leg to the opposite side of the Earth is refused" with scenarios {
  message = "waypoints[1] is on the opposite side of the Earth from the waypoint before it, "
    + "so no one path is the shortest: add a waypoint between them"
  with_tool(() => expect_refusal("-166", "-6", message))
}

test "a leg that's too fast to judge is refused" with scenarios {
  message = "waypoints[1] is too soon after the waypoint before it: "
    + "the leg would be flown at over 10,000 km a second"
  with_tool(() => expect_refusal("12:00:00Z", "10:00:00.001Z", message))
}

fn named(name: Str, lat: Latitude, lon: Longitude) -> Airport {
  Airport { name, position: Position { lat, lon } }
}

fn evening_closure() -> Closure {
  json.decode<Closure>(`{"from": "2027-01-06T20:00:00Z", "until": "2027-01-06T21:00:00Z"}`)
}

// The example, in which Midway is airports[2], with this as airports[4].
fn pacific_and(added: Airport) -> Text {
  example = coverage.read_plan(pacific)
  json.encode(Plan { ..example, airports: example.airports + [added] })
}

fn refused_as_repeat(later: Int, what: Str, earlier: Int) -> CommandResult {
  CommandResult {
    exit_code: 2,
    stderr: "diversion: airports[{later}] repeats {what} of airports[{earlier}]: "
      + "list the airport once, with all of its closures\n",
  }
}

test "a second entry for a new closure is refused, and doesn't hide a gap" with scenarios {
  again = Airport { ..named("Midway", 28.2, -177.38), closures: [evening_closure()] }
  flags = each("", "--json", "--briefing", "--briefing --json")
  with_tool(() => {
    expect run_command(flags, input: pacific_and(again))
      == refused_as_repeat(4, "both the name and the position", 2)
  })
}

test "a repeated name is refused, and so is a repeated position" with scenarios {
  flags = each("", "--json", "--briefing", "--briefing --json")
  with_tool(() => {
    expect run_command(flags, input: pacific_and(named(" MIDWAY", 28.2017, -177.3806)))
      == refused_as_repeat(4, "the name", 2)
    expect run_command(flags, input: pacific_and(named("PMDY", 28.2, -177.38)))
      == refused_as_repeat(4, "the position", 2)
  })
}

test "a closure that's added to the airport's own entry leaves both gaps" with scenarios {
  var example = coverage.read_plan(pacific)
  example.airports[2].closures.push(evening_closure())
  with_tool(() => {
    result = run_command("", input: json.encode(example))
    expect result.exit_code == 1 and result.stdout.starts_with("2 gaps")
    expect result == run_command("", input: pacific)
  })
}

test "a nearby entry with another name is another airport" with scenarios {
  stdout = """
    1 gap in diversion coverage

    Gap 1: 33 min 53.048548 s, 276.897 nm
      from 2027-01-06T11:50:08.025138Z  34.930619N 158.766390E  900.000 nm along the route
      to   2027-01-06T12:24:01.073686Z  34.122130N 164.278299E  1176.897 nm along the route

    """
  with_tool(() => {
    expect run_command("", input: pacific_and(named("Midway North", 28.21, -177.38)))
      == CommandResult { exit_code: 1, stdout }
  })
}

// Runs the example's limits and waypoints with only these airports.
fn run_with(airports: [Airport]) -> CommandResult {
  run_command("", input: json.encode(Plan { ..coverage.read_plan(pacific), airports }))
}

test "one position that's written in two ways is refused, but not the two poles" with scenarios {
  refused = refused_as_repeat(1, "the position", 0)
  minus_zero = named("B", -0.0, 5.0)
  expect json.encode(minus_zero).contains("-0")
  with_tool(() => {
    expect run_with([named("A", 10.0, 180.0), named("B", 10.0, -180.0)]) == refused
    expect run_with([named("A", 90.0, 0.0), named("B", 90.0, 45.0)]) == refused
    expect run_with([named("A", 0.0, 5.0), minus_zero]) == refused
    expect run_with([named("A", 90.0, 0.0), named("B", -90.0, 0.0)]).exit_code == 1
  })
}

const two_repeats: List<Airport> = [
  named("A", 0.0, 0.0),
  named("B", 1.0, 1.0),
  named("b", 2.0, 2.0),
  named("A", 3.0, 3.0),
]

test "the first repeat is named, with the earliest entry that it repeats" with scenarios {
  (a, b) = (named("A", 0.0, 0.0), named("B", 1.0, 1.0))
  with_tool(() => {
    expect run_with(two_repeats) == refused_as_repeat(2, "the name", 1)
    expect run_with([a, b, named("B", 0.0, 0.0)]) == refused_as_repeat(2, "the position", 0)
    expect run_with([a, b, named("A", 1.0, 1.0)]) == refused_as_repeat(2, "the name", 0)
  })
}

test "waypoints that aren't a route are reported before a repeat" with scenarios {
  var example = Plan { ..coverage.read_plan(pacific), airports: two_repeats }
  example.waypoints.truncate(1)
  with_tool(() => {
    expect run_command("", input: json.encode(example))
      == CommandResult { exit_code: 2, stderr: "diversion: a route needs at least two waypoints\n" }
  })
}

const every_option: List<Text> = ["", "--json", "--briefing", "--briefing --json"]

fn pacific_with_margin(margin: Str) -> Text {
  pacific.replace(`"max_minutes": 180`, "\"max_minutes\": 180, \"margin_minutes\": {margin}")
}

test "a margin of 0 changes nothing" with scenarios {
  flags = each(every_option)
  with_tool(() => {
    expect run_command(flags, input: pacific_with_margin("0")) == run_command(flags, input: pacific)
  })
}

test "a margin starts the example's second gap sooner, and leaves the first" with scenarios {
  (margin, start) = each(("15", "14:30:51.332"), ("60", "13:39:46.384"))
  flags = each("--json", "--briefing --json")
  with_tool(() => {
    result = run_command(flags, input: pacific_with_margin(margin))
    expect result.exit_code == 1
    [first, second] =
      json.parse(result.stdout).at("gaps").decode<List<Gap>>() else panic("expected two gaps")
    expect first == coverage.find_gaps(coverage.read_plan(pacific))[0]
    expect "{(second.start.time + 500us).round_down(1ms)}" == "2027-01-06T{start}Z"
    expect "{(second.end.time + 500us).round_down(1ms)}" == "2027-01-06T14:52:31.395Z"
  })
}

test "a margin that isn't a whole number from 0 to 1440 is refused" with scenarios {
  (wrong, why) = each(
    ("-1", "must be a whole number from 0 to 1440"),
    ("1441", "must be a whole number from 0 to 1440"),
    ("7.5", "must be a whole number"),
    ("30.0", "must be a whole number, without a point"),
    ("3e1", "can't have an exponent"),
    (`"30"`, "must be a whole number"),
    ("null", "is null"),
  )
  with_tool(() => {
    for flags in every_option {
      expect run_command(flags, input: pacific_with_margin(wrong))
        == CommandResult { exit_code: 2, stderr: "diversion: \"limits.margin_minutes\": {why}\n" }
    }
  })
}

test "a plan with no margin is written without the field" {
  expect not json.encode(coverage.read_plan(pacific)).contains("margin_minutes")
  expect json.encode(coverage.read_plan(pacific_with_margin("15"))).contains(`"margin_minutes":15`)
}

test "a file that can't be read is refused" with scenarios {
  with_tool(() => {
    expect run_command("x")
      == CommandResult { exit_code: 2, stderr: "diversion: \"x\": no such file or folder\n" }
  })
}

test "a report that can't be written exits with 3" with scenarios {
  arguments = each("plan.json", "--briefing plan.json")
  with_tool(() => {
    process = start_command(arguments)
    process.close_output()
    expect process.wait_for_exit(1m) == 3
  })
}

const pacific_briefing: Str = embed "../examples/pacific-briefing.txt"

test "a briefing is the usual report, and then each stretch" with scenarios {
  with_tool(() => {
    expect run_command("--briefing", input: pacific)
      == CommandResult { exit_code: 1, stdout: pacific_briefing }
    expect pacific_briefing.starts_with(run_command("", input: pacific).stdout)
  })
}

fn window_lines(margin: Str) -> List<Text> {
  output = run_command("--briefing", input: pacific_with_margin(margin)).stdout
  output.lines().filter(line => line.contains("window")).map(line => "{line}")
}

test "a window's line says that it includes the margin" with scenarios {
  words = "  arrival window, including the 30-minute margin: "
  with_tool(() => {
    // Midway has no window, since every arrival there is within 30 minutes of its closure.
    lines = window_lines("30")
    expect lines.size == 3 and lines.all(line => line.starts_with(words))
    expect lines[0] == "{words}2027-01-06T09:30:00.000000Z to 2027-01-06T14:35:08.025137Z"
    expect window_lines("1").size == 4
    expect window_lines("1")[0]
      == "  arrival window, including the 1-minute margin: "
        + "2027-01-06T09:59:00.000000Z to 2027-01-06T14:06:08.025137Z"
  })
}

const json_with_margin: Str = embed "../examples/pacific-briefing-margin-30.json"

test "a briefing's JSON has the margin in its windows, and no words for it" with scenarios {
  with_tool(() => {
    expect run_command("--briefing --json", input: pacific_with_margin("30"))
      == CommandResult { exit_code: 1, stdout: json_with_margin }
  })
}

test "a briefing with no gaps exits with 0" with scenarios {
  covered = plan.replace("06T11:30", "05T11:30").replace("06T13:30", "05T13:30")
  with_tool(() => {
    result = run_command("--briefing", input: covered)
    expect result.exit_code == 0 and result.stdout.starts_with("No gaps")
    expect run_command("--briefing --json", input: covered).exit_code == 0
  })
}

test "a line break in a name adds no line, and the JSON has the name as given" with scenarios {
  broken = pacific.replace("Narita", `Nar\nita`)
  with_tool(() => {
    expect run_command("--briefing", input: broken).stdout
      == pacific_briefing.replace("Narita", `Nar\nita`)
    result = run_command("--briefing --json", input: broken)
    found = json.decode_strict<Briefing>(result.stdout)
    expect result.exit_code == 1 and found == coverage.brief(coverage.read_plan(broken))
    expect found.stretches[0].airport?.name == "Nar\nita"
  })
}

test "a briefing with no airports has nulls, and no longest covered diversion" with scenarios {
  input = json.encode(Plan { ..coverage.read_plan(plan), airports: [] })
  with_tool(() => {
    result = run_command("--briefing --json", input: input)
    expect result.exit_code == 1
    expect result.stdout.words()
      .list()
      .join("")
      .ends_with(
        `"status":"out_of_reach","airport":null,"equal_time_point":false,`
          + `"longest":null,"window":null}],"longest_covered":null}`
      )
    expect run_command("--briefing", input: input).stdout.ends_with("""
      Stretch 1: out of reach, in Gap 1; the plan has no airports
        from 2027-01-06T10:00:00.000000Z  0.000000N 174.000000E  0.000 nm along the route
        to   2027-01-06T12:00:00.000000Z  0.000000N 166.000000W  1200.811 nm along the route

      """)
  })
}

test "a stretch that's closed only within the margin says so" with scenarios {
  input = """
    \{
      "limits":
        \{"speed_knots": 400, "max_distance_nm": 900, "max_minutes": 180, "margin_minutes": 30},
      "waypoints": [
        \{"time": "2027-01-06T01:45:00Z", "position": \{"lat": 0, "lon": 170}},
        \{"time": "2027-01-06T01:55:00Z", "position": \{"lat": 0, "lon": 170}}
      ],
      "airports": [\{
        "name": "A",
        "position": \{"lat": 0, "lon": 170},
        "closures": [\{"from": "2027-01-06T02:00:00Z", "until": "2027-01-06T02:10:00Z"}]
      }]
    }
    """
  stdout = """
    1 gap in diversion coverage

    Gap 1: 10 min 0.000000 s, 0.000 nm
      from 2027-01-06T01:45:00.000000Z  0.000000N 170.000000E  0.000 nm along the route
      to   2027-01-06T01:55:00.000000Z  0.000000N 170.000000E  0.000 nm along the route

    Stretch 1: closed within 30 minutes of arrival, in Gap 1; the nearest is airports[0], A
      from 2027-01-06T01:45:00.000000Z  0.000000N 170.000000E  0.000 nm along the route
      to   2027-01-06T01:55:00.000000Z  0.000000N 170.000000E  0.000 nm along the route
      longest diversion: 0.000 nm, 0.000 minutes

    """
  with_tool(() => {
    expect run_command("--briefing", input: input) == CommandResult { exit_code: 1, stdout }
    result = run_command("--briefing --json", input: input)
    expect result.exit_code == 1
    expect json.parse(result.stdout).at("stretches").item(0).at("status").text() == "closed"
  })
}

test "a time means the same in any zone" with scenarios {
  input = pacific.replace("10:00:00Z", "19:00:00+09:00").replace("16:40:00Z", "06:40:00-10:00")
  expect input.count("Z") == pacific.count("Z") - 2
  with_tool(() => {
    expect run_command("--briefing", input: input)
      == CommandResult { exit_code: 1, stdout: pacific_briefing }
  })
}

test "a mistyped zone is answered as given" with scenarios {
  input = pacific.replace("13:00:00Z", "13:00:00+02:00").replace("16:40:00Z", "16:40:00+05:00")
  with_tool(() => {
    result = run_command("--json", input: input)
    [gap] = json.parse(result.stdout).at("gaps").decode<List<Gap>>() else panic("expected one gap")
    expect result.exit_code == 1 and gap.length_nm().to_fixed(3) == "276.897"
    expect [gap.start, gap.end].map(end => "{(end.time + 500us).round_down(1ms)}")
      == ["2027-01-06T10:36:42.675Z", "2027-01-06T10:48:00.358Z"]
  })
}

test "a date that doesn't exist is refused, and so is a plan that's given twice" with scenarios {
  (input, message) = each(
    (
      pacific.replace("01-06T16:40", "02-30T16:40"),
      `"waypoints[2].time": must be a date and time, such as 2026-01-02T03:04:05Z`,
    ),
    (pacific + pacific, "must be JSON, but has a syntax error at line 19, column 1"),
  )
  with_tool(() => {
    expect run_command("", input: input)
      == CommandResult { exit_code: 2, stderr: "diversion: {message}\n" }
  })
}

test "the help names every option, and an option can't be abbreviated" with scenarios {
  with_tool(() => {
    help = run_command("--help")
    expect help.exit_code == 0
    expect ["PLAN", "--json", "--briefing"].all(word => help.stdout.contains(word))
    result = run_command("--brief", input: pacific)
    expect result.exit_code == 2 and result.stdout == ""
  })
}

test "each stretch of a gap gives its own reason" with scenarios {
  input = json.encode(Plan {
    limits: pacific_limits,
    waypoints: crossing,
    airports: [Airport { ..airport(0.0, 170.0, [closed(75m, 10h)]), name: "A" }],
  })

  with_tool(() => {
    output = run_command("--briefing", input: input).stdout
    expect output.contains("Stretch 2: closed on arrival, in Gap 1; the nearest is airports[0], A")
    expect output.contains("Stretch 3: out of reach, in Gap 1; the nearest is airports[0], A")
  })
}

test "minutes that are too many for a number are shown as Infinity" with scenarios {
  input = json.encode(Plan {
    limits: Limits { ..pacific_limits, speed_knots: 5e-324 },
    waypoints: crossing,
    airports: [airport(0.0, 0.0)],
  })

  with_tool(() => {
    result = run_command("--briefing", input: input)
    expect result.exit_code == 1 and result.stdout.count("Stretch") == 1
    expect result.stdout.ends_with("  longest diversion: 10807.297 nm, Infinity minutes\n")
    expect run_command("--briefing --json", input: input).stdout.contains(`"minutes": "Infinity"`)
  })
}

test "a window stops at the last time there is" with scenarios {
  input = json.encode(Plan {
    limits: Limits { ..pacific_limits, speed_knots: 1e-9, max_minutes: 1e18 },
    waypoints: [waypoint(0h, 0.0, 170.0), waypoint(1h, 0.0, 170.0)],
    airports: [airport(0.0, 171.0)],
  })

  with_tool(() => {
    result = run_command("--briefing", input: input)
    [line] = result.stdout.lines().filter(each => each.contains("window")) else panic("not one")
    expect result.exit_code == 0 and line.count(" +020237-") == 2
  })
}

type Slip = misspelled | null | repeated | byte_lost | byte_changed(u8) | cut_off

// Returns where the JSON value that begins at `start` ends. The example's strings have no commas or
// brackets.
fn end_of_value(source: [u8], start: Int) -> Int {
  var at = start, depth = 0
  while depth > 0 or source[at] is not ',' | ']' | '}' {
    if source[at] is '[' | '{' { depth += 1 }
    if source[at] is ']' | '}' { depth -= 1 }
    at += 1
  }

  at
}

// Returns the example, with a margin, after one slip in the field or the byte that `choice` picks.
fn slipped(slip: Slip, choice: Size) -> List<u8> {
  source = pacific_with_margin("15").into_bytes()
  at = choice % source.size
  colons = List
    .filled_by(source.size, each => each)
    .filter(each => source[..each].ends_with(`"`) and source[each] == ':')
  colon = colons[choice % colons.size]
  start = source[..colon - 1].find_last('"') else panic("a name is in quotes")
  end = end_of_value(source, colon + 1)
  match slip {
    :misspelled => concat([source[..colon - 2], source[colon - 1..]])
    :null => concat([source[..colon], ": null", source[end..]])
    :repeated => concat([source[..end], ", ", source[start..]])
    :byte_lost => concat([source[..at], source[at + 1..]])
    :byte_changed(byte) => concat([source[..at], [byte], source[at + 1..]])
    :cut_off => copy source[..at]
  }
}

// Expects a caller of the library to get the command's briefing, or else the command's message.
fn expect_same_as_command(source: [u8]) {
  result = run_command("--briefing --json", input: source)
  found = coverage.brief(coverage.read_plan(source)) catch e {
    expect result
      == CommandResult { exit_code: 2, stderr: "diversion: {system.unquoted_line("{e}")}\n" }
    return
  }

  expect result.stdout == report.briefing_as_json(found)
}

test "the library reads a plan as the command does, with a slip in any field" with scenarios {
  slip = each(Slip.misspelled, :null, :repeated)
  with_tool(() => {
    for field in 0..pacific_with_margin("15").count(`":`) {
      expect_same_as_command(slipped(slip, field))
    }
  })
}

test "the library reads a plan as the command does, with a slip anywhere" (slip: Slip, seed: u32)
    with scenarios {
  var rng = random.new(seed)
  source = slipped(slip, rng.below(1_000_000))
  with_tool(() => expect_same_as_command(source))
}
