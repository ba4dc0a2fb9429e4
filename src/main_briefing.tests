// What the command prints with --briefing.
import json
import server/scenarios { CommandResult, run_command }
import ./coverage { Airport, Briefing, Limits, Plan }
import ./fixtures { airport, closed, crossing, pacific, pacific_limits, waypoint }
import ./main { covered_plan, pacific_with_margin, plan, with_tool }

const pacific_briefing: Str = embed "../examples/pacific-briefing.txt"

test "a briefing is the usual report, and then each stretch" with scenarios {
  with_tool(() => {
    expect run_command("--briefing", input: pacific)
      == CommandResult { exit_code: 1, stdout: pacific_briefing }
    expect pacific_briefing.starts_with(run_command("", input: pacific).stdout)
  })
}

test "a time means the same in any zone" with scenarios {
  input = pacific.replace("10:00:00Z", "19:00:00+09:00").replace("16:40:00Z", "06:40:00-10:00")
  expect input.count("Z") == pacific.count("Z") - 2
  with_tool(() => {
    expect run_command("--briefing", input: input)
      == CommandResult { exit_code: 1, stdout: pacific_briefing }
  })
}

test "a briefing with no gaps exits with 0" with scenarios {
  covered = covered_plan()
  with_tool(() => {
    result = run_command("--briefing", input: covered)
    expect result.exit_code == 0 and result.stdout.starts_with("No gaps")
    expect run_command("--briefing --json", input: covered).exit_code == 0
  })
}

test "a briefing with no airports has nulls, and no longest covered diversion" with scenarios {
  input = json.encode(Plan { ..coverage.read_plan(plan), airports: [] })
  with_tool(() => {
    result = run_command("--briefing --json", input: input)
    expect result.exit_code == 1
    expect result.stdout.words()
      .list()
      .join("")
      .ends_with(
        `"status":"out_of_reach","airport":null,"equal_time_point":false,`
          + `"longest":null,"window":null}],"longest_covered":null}`
      )
    expect run_command("--briefing", input: input).stdout.ends_with("""
      Stretch 1: out of reach, in Gap 1; the plan has no airports
        from 2027-01-06T10:00:00.000000Z  0.000000N 174.000000E  0.000 nm along the route
        to   2027-01-06T12:00:00.000000Z  0.000000N 166.000000W  1200.811 nm along the route

      """)
  })
}

test "each stretch of a gap gives its own reason" with scenarios {
  input = json.encode(Plan {
    limits: pacific_limits,
    waypoints: crossing,
    airports: [Airport { ..airport(0.0, 170.0, [closed(75m, 10h)]), name: "A" }],
  })

  with_tool(() => {
    output = run_command("--briefing", input: input).stdout
    expect output.contains("Stretch 2: closed on arrival, in Gap 1; the nearest is airports[0], A")
    expect output.contains("Stretch 3: out of reach, in Gap 1; the nearest is airports[0], A")
  })
}

test "a line break in a name adds no line, and the JSON has the name as given" with scenarios {
  broken = pacific.replace("Narita", `Nar\nita`)
  with_tool(() => {
    expect run_command("--briefing", input: broken).stdout
      == pacific_briefing.replace("Narita", `Nar\nita`)
    result = run_command("--briefing --json", input: broken)
    found = json.decode_strict<Briefing>(result.stdout)
    expect result.exit_code == 1 and found == coverage.brief(coverage.read_plan(broken))
    expect found.stretches[0].airport?.name == "Nar\nita"
  })
}

test "minutes that are too many for a number are shown as Infinity" with scenarios {
  input = json.encode(Plan {
    limits: Limits { ..pacific_limits, speed_knots: 5e-324 },
    waypoints: crossing,
    airports: [airport(0.0, 0.0)],
  })

  with_tool(() => {
    result = run_command("--briefing", input: input)
    expect result.exit_code == 1 and result.stdout.count("Stretch") == 1
    expect result.stdout.ends_with("  longest diversion: 10807.297 nm, Infinity minutes\n")
    expect run_command("--briefing --json", input: input).stdout.contains(`"minutes": "Infinity"`)
  })
}

test "a window stops at the last time there is" with scenarios {
  input = json.encode(Plan {
    limits: Limits { ..pacific_limits, speed_knots: 1e-9, max_minutes: 1e18 },
    waypoints: [waypoint(0h, 0.0, 170.0), waypoint(1h, 0.0, 170.0)],
    airports: [airport(0.0, 171.0)],
  })

  with_tool(() => {
    result = run_command("--briefing", input: input)
    [line] = result.stdout.lines().filter(each => each.contains("window")) else panic("not one")
    expect result.exit_code == 0 and line.count(" +020237-") == 2
  })
}

fn window_lines(margin: Str) -> List<Text> {
  output = run_command("--briefing", input: pacific_with_margin(margin)).stdout
  output.lines().filter(line => line.contains("window")).map(line => "{line}")
}

test "a window's line says that it includes the margin" with scenarios {
  words = "  arrival window, including the 30-minute margin: "
  with_tool(() => {
    // Midway has no window, since every arrival there is within 30 minutes of its closure.
    lines = window_lines("30")
    expect lines.size == 3 and lines.all(line => line.starts_with(words))
    expect lines[0] == "{words}2027-01-06T09:30:00.000000Z to 2027-01-06T14:35:08.025137Z"
    expect window_lines("1").size == 4
    expect window_lines("1")[0]
      == "  arrival window, including the 1-minute margin: "
        + "2027-01-06T09:59:00.000000Z to 2027-01-06T14:06:08.025137Z"
  })
}

const json_with_margin: Str = embed "../test/golden/pacific-briefing-margin-30.json"

test "a briefing's JSON has the margin in its windows, and no words for it" with scenarios {
  with_tool(() => {
    expect run_command("--briefing --json", input: pacific_with_margin("30"))
      == CommandResult { exit_code: 1, stdout: json_with_margin }
  })
}

test "a stretch that's closed only within the margin says so" with scenarios {
  input = """
    \{
      "limits":
        \{"speed_knots": 400, "max_distance_nm": 900, "max_minutes": 180, "margin_minutes": 30},
      "waypoints": [
        \{"time": "2027-01-06T01:45:00Z", "position": \{"lat": 0, "lon": 170}},
        \{"time": "2027-01-06T01:55:00Z", "position": \{"lat": 0, "lon": 170}}
      ],
      "airports": [\{
        "name": "A",
        "position": \{"lat": 0, "lon": 170},
        "closures": [\{"from": "2027-01-06T02:00:00Z", "until": "2027-01-06T02:10:00Z"}]
      }]
    }
    """
  stdout = """
    1 gap in diversion coverage

    Gap 1: 10 min 0.000000 s, 0.000 nm
      from 2027-01-06T01:45:00.000000Z  0.000000N 170.000000E  0.000 nm along the route
      to   2027-01-06T01:55:00.000000Z  0.000000N 170.000000E  0.000 nm along the route

    Stretch 1: closed within 30 minutes of arrival, in Gap 1; the nearest is airports[0], A
      from 2027-01-06T01:45:00.000000Z  0.000000N 170.000000E  0.000 nm along the route
      to   2027-01-06T01:55:00.000000Z  0.000000N 170.000000E  0.000 nm along the route
      longest diversion: 0.000 nm, 0.000 minutes

    """
  with_tool(() => {
    expect run_command("--briefing", input: input) == CommandResult { exit_code: 1, stdout }
    result = run_command("--briefing --json", input: input)
    expect result.exit_code == 1
    expect json.parse(result.stdout).at("stretches").item(0).at("status").text() == "closed"
  })
}
