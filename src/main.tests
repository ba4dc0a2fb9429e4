// These tests run the real main on a simulated machine, and are about its options, its report of
// gaps and its exit codes. The main_*.tests files use the `pub` helpers here for the rest.
import json
import server/scenarios { CommandResult, run_command, start_command }
import ./coverage { Gap }
import ./fixtures { pacific }

// East along the equator and over the antimeridian. The airport is 12 minutes away for each degree
// flown, so its closure blocks the diversions from 30 minutes to 50, which is from 5 degrees to 8⅓.
pub const plan = """
  \{
    "limits": \{"speed_knots": 300.20270041450567, "max_distance_nm": 2000, "max_minutes": 300},
    "waypoints": [
      \{"time": "2027-01-06T10:00:00Z", "position": \{"lat": 0, "lon": 174}},
      \{"time": "2027-01-06T12:00:00Z", "position": \{"lat": 0, "lon": -166}}
    ],
    "airports": [\{
      "name": "Base",
      "position": \{"lat": 0, "lon": 174},
      "closures": [\{"from": "2027-01-06T11:30:00Z", "until": "2027-01-06T13:30:00+01:00"}]
    }]
  }
  """

// The same plan, with its closure a day earlier.
pub fn covered_plan() -> Text {
  plan.replace("06T11:30", "05T11:30").replace("06T13:30", "05T13:30")
}

pub const every_option: List<Text> = ["", "--json", "--briefing", "--briefing --json"]

pub fn with_tool(scene: fn()) {
  scenarios.run(main, autostart: false, files: [("plan.json", plan)], scene)
}

pub fn pacific_with_margin(margin: Str) -> Text {
  pacific.replace(`"max_minutes": 180`, "\"max_minutes\": 180, \"margin_minutes\": {margin}")
}

test "gaps are listed from a file or from standard input, and the exit code is 1" with scenarios {
  stdout = """
    1 gap in diversion coverage

    Gap 1: 20 min 0.000000 s, 200.135 nm
      from 2027-01-06T10:30:00.000000Z  0.000000N 179.000000E  300.203 nm along the route
      to   2027-01-06T10:50:00.000000Z  0.000000N 177.666667W  500.338 nm along the route

    """
  with_tool(() => {
    expect run_command("plan.json") == CommandResult { exit_code: 1, stdout }
    expect run_command("", input: plan) == CommandResult { exit_code: 1, stdout }
    expect run_command("-", input: plan) == CommandResult { exit_code: 1, stdout }
  })
}

test "a covered route says so, and the exit code is 0" with scenarios {
  covered = covered_plan()
  with_tool(() => {
    expect run_command("", input: covered)
      == CommandResult { stdout: "No gaps: a usable airport is within both limits all the way.\n" }
    expect run_command("--json", input: covered)
      == CommandResult { stdout: "\{\n  \"gaps\": []\n}\n" }
  })
}

test "a gap of a microsecond in a hold, which has no length, still exits with 1" with scenarios {
  brief = plan.replace("-166", "174").replace("13:30:00+01:00", "11:30:00.000001Z")
  with_tool(() => {
    result = run_command("", input: brief)
    expect result.exit_code == 1 and result.stdout.contains("Gap 1: 0 min 0.000001 s, 0.000 nm")
    expect run_command("--json", input: brief).exit_code == 1
  })
}

test "the JSON holds the library's gaps exactly" with scenarios {
  with_tool(() => {
    result = run_command("--json plan.json")
    expect result.exit_code == 1
    expect json.parse(result.stdout).at("gaps").decode<List<Gap>>()
      == coverage.find_gaps(coverage.read_plan(plan))
  })
}

test "the help names every option, and an option can't be abbreviated" with scenarios {
  with_tool(() => {
    help = run_command("--help")
    expect help.exit_code == 0
    expect ["PLAN", "--json", "--briefing"].all(word => help.stdout.contains(word))
    result = run_command("--brief", input: pacific)
    expect result.exit_code == 2 and result.stdout == ""
  })
}

test "a report that can't be written exits with 3" with scenarios {
  arguments = each("plan.json", "--briefing plan.json")
  with_tool(() => {
    process = start_command(arguments)
    process.close_output()
    expect process.wait_for_exit(1m) == 3
  })
}

test "digits of a time that are finer than a microsecond are dropped" with scenarios {
  with_tool(() => {
    expect run_command("", input: plan.replace(":00Z", ":00.0000009Z")) == run_command("plan.json")
  })
}

test "a mistyped zone is answered as given" with scenarios {
  input = pacific.replace("13:00:00Z", "13:00:00+02:00").replace("16:40:00Z", "16:40:00+05:00")
  with_tool(() => {
    result = run_command("--json", input: input)
    [gap] = json.parse(result.stdout).at("gaps").decode<List<Gap>>() else panic("expected one gap")
    expect result.exit_code == 1 and gap.length_nm().to_fixed(3) == "276.897"
    expect [gap.start, gap.end].map(end => "{(end.time + 500us).round_down(1ms)}")
      == ["2027-01-06T10:36:42.675Z", "2027-01-06T10:48:00.358Z"]
  })
}

test "a margin of 0 changes nothing" with scenarios {
  flags = each(every_option)
  with_tool(() => {
    expect run_command(flags, input: pacific_with_margin("0")) == run_command(flags, input: pacific)
  })
}

test "a margin starts the example's second gap sooner, and leaves the first" with scenarios {
  (margin, start) = each(("15", "14:30:51.332"), ("60", "13:39:46.384"))
  flags = each("--json", "--briefing --json")
  with_tool(() => {
    result = run_command(flags, input: pacific_with_margin(margin))
    expect result.exit_code == 1
    [first, second] =
      json.parse(result.stdout).at("gaps").decode<List<Gap>>() else panic("expected two gaps")
    expect first == coverage.find_gaps(coverage.read_plan(pacific))[0]
    expect "{(second.start.time + 500us).round_down(1ms)}" == "2027-01-06T{start}Z"
    expect "{(second.end.time + 500us).round_down(1ms)}" == "2027-01-06T14:52:31.395Z"
  })
}
