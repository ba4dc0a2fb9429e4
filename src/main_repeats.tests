// Which second entries for an airport the command refuses, and which it takes as other airports.
import json
import server/scenarios { CommandResult, run_command }
import ./coverage { Airport, Closure, Latitude, Longitude, Plan, Position }
import ./fixtures { pacific }
import ./main { every_option, with_tool }

fn named(name: Str, lat: Latitude, lon: Longitude) -> Airport {
  Airport { name, position: Position { lat, lon } }
}

fn evening_closure() -> Closure {
  json.decode<Closure>(`{"from": "2027-01-06T20:00:00Z", "until": "2027-01-06T21:00:00Z"}`)
}

// The example, with this as airports[4].
fn pacific_and(added: Airport) -> Text {
  example = coverage.read_plan(pacific)
  json.encode(Plan { ..example, airports: example.airports + [added] })
}

// Runs the example's limits and waypoints with only these airports.
fn run_with(airports: [Airport]) -> CommandResult {
  run_command("", input: json.encode(Plan { ..coverage.read_plan(pacific), airports }))
}

fn refused_as_repeat(later: Int, what: Str, earlier: Int) -> CommandResult {
  CommandResult {
    exit_code: 2,
    stderr: "diversion: airports[{later}] repeats {what} of airports[{earlier}]: "
      + "list the airport once, with all of its closures\n",
  }
}

test "a second entry for a new closure is refused, and doesn't hide a gap" with scenarios {
  again = Airport { ..named("Midway", 28.2, -177.38), closures: [evening_closure()] }
  flags = each(every_option)
  with_tool(() => {
    expect run_command(flags, input: pacific_and(again))
      == refused_as_repeat(4, "both the name and the position", 2)
  })
}

test "a repeated name is refused, and so is a repeated position" with scenarios {
  flags = each(every_option)
  with_tool(() => {
    expect run_command(flags, input: pacific_and(named(" MIDWAY", 28.2017, -177.3806)))
      == refused_as_repeat(4, "the name", 2)
    expect run_command(flags, input: pacific_and(named("PMDY", 28.2, -177.38)))
      == refused_as_repeat(4, "the position", 2)
  })
}

test "a closure that's added to the airport's own entry leaves both gaps" with scenarios {
  var example = coverage.read_plan(pacific)
  example.airports[2].closures.push(evening_closure())
  with_tool(() => {
    result = run_command("", input: json.encode(example))
    expect result.exit_code == 1 and result.stdout.starts_with("2 gaps")
    expect result == run_command("", input: pacific)
  })
}

test "a nearby entry with another name is another airport" with scenarios {
  stdout = """
    1 gap in diversion coverage

    Gap 1: 33 min 53.048548 s, 276.897 nm
      from 2027-01-06T11:50:08.025138Z  34.930619N 158.766390E  900.000 nm along the route
      to   2027-01-06T12:24:01.073686Z  34.122130N 164.278299E  1176.897 nm along the route

    """
  with_tool(() => {
    expect run_command("", input: pacific_and(named("Midway North", 28.21, -177.38)))
      == CommandResult { exit_code: 1, stdout }
  })
}

test "one position that's written in two ways is refused, but not the two poles" with scenarios {
  refused = refused_as_repeat(1, "the position", 0)
  minus_zero = named("B", -0.0, 5.0)
  expect json.encode(minus_zero).contains("-0")
  with_tool(() => {
    expect run_with([named("A", 10.0, 180.0), named("B", 10.0, -180.0)]) == refused
    expect run_with([named("A", 90.0, 0.0), named("B", 90.0, 45.0)]) == refused
    expect run_with([named("A", 0.0, 5.0), minus_zero]) == refused
    expect run_with([named("A", 90.0, 0.0), named("B", -90.0, 0.0)]).exit_code == 1
  })
}

const two_repeats: List<Airport> = [
  named("A", 0.0, 0.0),
  named("B", 1.0, 1.0),
  named("b", 2.0, 2.0),
  named("A", 3.0, 3.0),
]

test "the first repeat is named, with the earliest entry that it repeats" with scenarios {
  (a, b) = (named("A", 0.0, 0.0), named("B", 1.0, 1.0))
  with_tool(() => {
    expect run_with(two_repeats) == refused_as_repeat(2, "the name", 1)
    expect run_with([a, b, named("B", 0.0, 0.0)]) == refused_as_repeat(2, "the position", 0)
    expect run_with([a, b, named("A", 1.0, 1.0)]) == refused_as_repeat(2, "the name", 0)
  })
}

test "waypoints that aren't a route are reported before a repeat" with scenarios {
  var example = Plan { ..coverage.read_plan(pacific), airports: two_repeats }
  example.waypoints.truncate(1)
  with_tool(() => {
    expect run_command("", input: json.encode(example))
      == CommandResult { exit_code: 2, stderr: "diversion: a route needs at least two waypoints\n" }
  })
}
