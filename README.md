# Oceanic diversion coverage checker

On a long ocean flight, an aircraft has to stay within reach of an airport that it could divert to in
an emergency. This program lets a flight planner check that. You give it a route with its times, the
airports with their closures, and your limits on a diversion. It finds every **gap**, which is a
stretch of the flight where no airport is usable. An airport is **usable** if it's within both limits,
and is open when the diverted aircraft would get there.

It can also brief the whole flight, by saying where to divert and why each gap is there. It's a Stet
library, with a small command that drives it.

## Checking a flight

In this folder, build the command and run it on the example, a flight from Narita to Honolulu:

    stet build
    tmp/main examples/pacific.json

The command prints this:

    2 gaps in diversion coverage

    Gap 1: 33 min 53.048548 s, 276.897 nm
      from 2027-01-06T11:50:08.025138Z  34.930619N 158.766390E  900.000 nm along the route
      to   2027-01-06T12:24:01.073686Z  34.122130N 164.278299E  1176.897 nm along the route

    Gap 2: 13 min 48.846182 s, 115.678 nm
      from 2027-01-06T14:38:42.549256Z  28.692810N 174.750326W  2297.520 nm along the route
      to   2027-01-06T14:52:31.395438Z  27.954965N 172.728440W  2413.198 nm along the route

The first gap is out of every airport's reach. The second is there because Midway is closed.

`tmp/main [--json] [--briefing] [PLAN]` reads standard input if no plan is named. It exits with 0 if
there are no gaps, 1 if there are some, 2 if the plan is refused, and 3 if the report couldn't be
written.

## Warnings

Each of these can hide a gap, and the program won't tell you.
- **A mistyped time is answered as given.** A leg's speed isn't checked for being believable, since a
  zone that's wrong by an hour gives one that an airliner could have.
- **Entries that differ in both name and position are two airports, however close.** So "Midway" and
  a "PMDY" a meter away aren't refused, and each covers for the other's closures.
- **Any reader but `coverage.read_plan`, such as `json.decode`, may silently drop a closure or the
  margin.** This concerns only programs that call the library, since the command uses that reader.
- **The search takes shortcuts that are only tested.** They aren't proved, and the program doesn't
  check them as it runs. [They're listed below.](#the-shortcuts)

## Writing a plan

A plan is JSON, as in [examples/pacific.json](examples/pacific.json):

| Field | What it holds |
|-|-|
| `limits` | It has `speed_knots`, the ground speed of a diversion, and `max_distance_nm` and `max_minutes`. All are above 0. It may have `margin_minutes`, a whole number from 0 to 1440. |
| `waypoints` | There are two or more, each with a `time` and a `position`. Each is later than the one before. |
| `airports` | Each has a `name`, a `position`, and optionally `closures`, each with `from` and `until`. |

A position has `lat` (-90 to 90) and `lon` (-180 to 180), in degrees north and east. A time is
RFC 3339, with its zone, as in `2027-01-06T10:00:00Z`. An airport is closed at exactly `from`, and open
at exactly `until`.

With a **margin**, an airport counts as open only if it's open at every moment from that many minutes
before the arrival to that many after it, both included. That goes for every closure, even one that's
over before takeoff or begins after landing. The margin isn't flying time, so it counts toward neither
`max_minutes` nor a diversion's minutes. It's 0 if it's left out.

List each airport once, with all of its closures. A plan is refused if two airports have the same
name or the same position, whatever their closures are and however far they are from the route.
- Names are the same if they match without the spaces at either end, ignoring the case of A to Z.
- Positions are the same if their latitudes are equal and so are their longitudes. 180 and -180 are
  one longitude, 0 and -0 are one number, and at a pole the longitude doesn't matter.

The message names the first entry that repeats an earlier one, the earliest entry that it repeats,
and what those two share. Anything else that's wrong with the plan is reported first.

## Briefing a flight

With `--briefing`, the report goes on to divide the whole flight into stretches, and ends with the
longest diversion of any covered one. These are from [the example's](examples/pacific-briefing.txt):

    Stretch 5: covered by airports[2], Midway
      starts at an equal-time point
      from 2027-01-06T12:41:50.516556Z  33.599196N 167.131189E  1322.553 nm along the route
      to   2027-01-06T14:38:42.549256Z  28.692810N 174.750326W  2297.520 nm along the route
      longest diversion: 860.134 nm, 129.020 minutes
      arrival window: 2027-01-06T14:31:39.551754Z to 2027-01-06T14:59:59.999998Z

    Stretch 6: closed on arrival, in Gap 2; the nearest is airports[2], Midway
      from 2027-01-06T14:38:42.549256Z  28.692810N 174.750326W  2297.520 nm along the route
      to   2027-01-06T14:52:31.395438Z  27.954965N 172.728440W  2413.198 nm along the route
      longest diversion: 246.837 nm, 37.026 minutes

| Status | What it means | Its airport |
|-|-|-|
| `covered` | Some airports are usable. | The nearest of those |
| `closed` | Some are within both limits, but each would be closed on arrival, or within the margin of it. | The nearest of those |
| `out_of_reach` | None is within both limits. | The nearest of all, if the plan has any |

With a margin of 30, the text says "closed within 30 minutes of arrival" for "closed on arrival", and
"arrival window, including the 30-minute margin" for "arrival window".

If airports tie for the nearest, the first in the plan wins. A stretch lasts while its status and
airport stay the same, and includes its start but not its end.
- It starts at an **equal-time point** if the airport changes, and both airports are usable at that
  microsecond and the one before.
- Its **longest diversion** is the greatest distance to its airport from any of its moments.
- If it's covered, its **window** is when its airport has to be open: from the earliest arrival from any
  of its moments to the latest, **with the margin added on each side.** Both ends are included, so a
  closure has to begin after `latest`, or end by `earliest`, to miss it.

With `--json` too, the report has `gaps`, `stretches` and `longest_covered`. A stretch has `start`,
`end`, `status`, `airport` (`index` from 0, and `name`), `equal_time_point`, `longest` (`nm` and
`minutes`) and `window` (`earliest` and `latest`). Whatever doesn't apply is null. The JSON has each
name as given, and the text shows its control characters escaped.

## Calling the library

In your own project, run `stet add DIR/src planning/coverage`, where DIR is this project's folder.
The library uses no files, clock or network.

Read a plan's JSON, as text or as bytes, with `coverage.read_plan`:

```stet
import io
import planning/coverage { ReadError }

fn main() -> u8 {
  plan = coverage.read_plan(io.read_stdin()) catch ReadError(e) {
    Log.line("can't read the plan: {e}")
    return 2
  }

  Console.print("{coverage.find_gaps(plan).size} gaps")
  0
}
```

It's the command's own reader, so it reads the same plans, and its `ReadError` says what's wrong and
where in the same words. **Use no other reader,** as the warnings above say. A bad route or a repeated
airport is read, and is refused when you ask for gaps or a briefing.

You can also build a plan in code:

```stet
import planning/coverage { Airport, Closure, Limits, Plan, Position, Waypoint }

fn main() {
  takeoff = Moment.from_seconds(1_800_000_000)
  narita = Position { lat: 35.77, lon: 140.39 }
  honolulu = Position { lat: 21.32, lon: -157.92 }
  storm = Closure { from: takeoff + 7h, until: takeoff + 8h }
  plan = Plan {
    limits: Limits { speed_knots: 400.0, max_distance_nm: 1200.0, max_minutes: 180.0 },
    waypoints: [
      Waypoint { time: takeoff, position: narita },
      Waypoint { time: takeoff + 7h, position: honolulu },
    ],
    airports: [
      Airport { name: "Narita", position: narita },
      Airport { name: "Honolulu", position: honolulu, closures: [storm] },
    ],
  }

  // This fails with a RouteError if the waypoints aren't a route, or with a RepeatedAirport.
  for gap in coverage.find_gaps(plan) {
    Console.print("{gap.start.time} to {gap.end.time}: {gap.length_nm().to_fixed(0)} nm")
  }
}
```

Each end of a gap has a `time`, a `position` and `flown_nm`, its distance along the route. A
`RepeatedAirport` has the two entries' indexes, `earlier` and `later`, and a `kind`, which is
`:same_name`, `:same_position` or `:same_name_and_position`.

`coverage.brief(plan)` fails in the same ways, and returns a `Briefing` with the fields of the JSON
above. Its parts are a `Stretch`, a `Status`, a `NamedAirport`, a `DiversionLength` and a `Window`.

To keep a margin, give the `Limits` another field, as in `margin_minutes: 30`.

Building a `Position` or `Limits` from a number that's out of range panics, and so does a `Closure`
that doesn't end after it begins. So check a number from outside with `Latitude.of`, `Longitude.of`,
`Positive.of` or `MarginMinutes.of`, and compare a closure's ends. `read_plan` checks them all for you.

## What's proved, and what's only tested

The proofs are about the library. They take each position, distance and arrival time as the program
works it out, so **the trigonometry is only tested,** and so is counting the time to fly to an airport.
They leave out the instant of the last waypoint, which needs no airport.

### Proved if the shortcuts hold

These are the rules that matter most, and they're proved **only for a plan on which the search's
shortcuts hold.**
- A microsecond of the flight is in a gap just when no airport is usable. That includes the margin, so
  the airport has to be open at every moment within the margin of the arrival.
- Adding closures never removes or shortens a gap, and nor does a larger margin. The shortcuts have to
  hold both before and after the change.
- A covered stretch's airport is usable at every moment of it, and no usable airport is nearer by over
  a micrometer.

### The shortcuts

The search doesn't try every airport at every microsecond. It takes four shortcuts, and the code
states each in a function of the same name, such as `cut_shortcut_holds`. The gaps rest on the first
two, and choosing the nearest airport rests on all four.
- **Cut.** It cuts each leg into pieces, and assumes that no limit or closure's edge is crossed twice
  in one.
- **Skip.** It skips an airport that's far from a leg, and assumes that it's never in reach.
- **Turn.** It compares airports in pairs. It assumes that one gains or loses a lead of over a
  micrometer at most once on each side of where the difference between their distances turns around.
- **Lead.** If one airport is clearly nearer than another at two moments of a leg, it assumes that the
  other is never the nearer one between them.

**The shortcuts are only tested,** on random legs and airports all over the globe. Rounding can break
them in the cases under "On the edge". If it does, the three rules above may say nothing about any part
of that plan.

### Proved for every plan

- Gaps lie within the flight and are in order. None is empty, and no two touch or overlap. With no
  airports, the whole flight is a gap.
- Each leg is the arc between its own two waypoints. Each end of a gap is on the leg that's flown at
  its time, as far along as that time is, and its distance counts every leg before.
- Every airport goes into the search with its own place and all of its closures. It's in reach just
  when its distance meets both limits, give or take a micrometer.
- Every moment of the flight is in exactly one stretch of a briefing, and the stretches are in order.
  The uncovered ones make up exactly the briefing's gaps, which have the same times as those of
  `find_gaps`.
- A plan fails with a `RouteError` just when it has under two waypoints, times that don't rise, a leg
  whose ends are opposite, or a leg that's flown at over 10,000 km a second.
- Any other plan is refused just when two airports have the same name or the same position. The failure
  holds the first repeat, the earliest entry that it repeats, and what they share. `brief` refuses the
  same plans as `find_gaps`, with the same type of failure and the same repeat.
- `read_plan` never panics, whatever it's given. No other proof rules out a panic.

Two things are checked as the program runs, and aren't proved. One is that each number in a plan is in
range, and that each closure ends after it begins. The command and `read_plan` refuse a plan that breaks
that. The other is that no stretch of a briefing is empty, and the program would panic if one were.

### Only tested

- Gaps are compared with worked cases, and with a separate model on random plans, to the microsecond.
  Those plans have up to 30 legs, with holds, poles, margins and waypoints a hair apart.
- The rest of a briefing is compared in the same ways. That covers why a stretch is uncovered and which
  airport it names, ties, equal-time points, longest diversions, windows, and that two stretches in a
  row differ. A briefing's names, positions and distances along the route are tested only by examples.
- Random plans are turned around the globe, to test that the antimeridian changes nothing.
- Every airport is closed outside its windows, to test that no gap appears or grows. That's tested even
  where rounding decides, and so is the rule that a closure or a larger margin never shortens a gap.
- Tests cover what "On the edge" says of legs up to 9,000 nm, and that an uncovered stretch of over 10
  meters is found however fast it's flown.
- Tests cover which plans are read, and that the library and the command agree on a mistyped one. They
  also cover how gaps, briefings and refusals are printed, the exit codes, and which waypoint a refusal
  names.
- Plans with extreme numbers and times test that nothing panics, and large ones test that a briefing's
  time grows about as its closures do.
- A script adds the library to another project, and runs the two programs above there.

## How it decides

- The Earth is a sphere of radius 6,371.0088 km. Each leg is a great circle, flown at a steady speed.
- Each leg is cut where the distance to an airport, or the time of arrival there, turns around. Those
  places have formulas. Between them each crossing is solved by halving, so there's no sampling step
  for a gap to slip through.
- A change of the nearest airport is solved in the same way, from where the difference between two
  distances turns around.
- Times are whole microseconds, about a quarter of a millimeter of flight, and arrivals are rounded
  to the nearest. A gap starts at its first uncovered microsecond, and ends at the next covered one or
  the last waypoint. One that's shorter than a microsecond can be missed.
- A leg that would be flown at over 10,000 km a second is refused. So whatever the waypoints' times,
  a stretch that's missed is never over 10 meters long.
- **Touching a limit counts as being within it,** give or take a micrometer. So two limits that just
  meet leave no gap, and a route that grazes a limit from outside is covered for that instant.
- An airport that's within a micrometer of the nearest is tied with it.
- An airport is closed to an arrival that's exactly the margin before a closure's `from`, and open to
  one that's exactly the margin after its `until`. "A closure's edge" means those two arrivals.

### On the edge

A route may stay exactly on a limit, and its arrivals may stay exactly on the edge of a closure, as
they do when it flies straight at an airport at the diversion speed. The tolerances settle both, so
such a stretch is all covered or all one gap, on any heading and through any number of waypoints.

That leaves the tolerances' own edges: a route that stays a micrometer beyond a limit, or arrivals
that stay half a microsecond before a closure's edge. Within 25 nanometers of those, rounding
decides, and the last bit of a coordinate is enough to change the answer. Such a stretch may be
shown as covered, as one gap or as several. The rest of the flight isn't affected. Likewise, an
airport that stays within 25 nanometers of a micrometer farther than the nearest may count as tied
with it, or not, or each in turn.

That's for legs of up to 9,000 nm. Between ends that are nearly opposite, the last bit of a
coordinate moves the middle of the leg farther: by about a micrometer if they're 6 nm from opposite,
and by millimeters if they're a meter from it.

## Speed

A plan with 10,000 legs and 40,000 airports takes about a second if few airports are in reach at
once. With a reach of 1,200 nm, such plans have taken from 4 to 12 seconds.

A briefing of an ocean crossing in 300 legs, with 5,000 airports, takes 1 to 2 seconds if all of them
are in reach, and less if few are. Contrived plans of that size have taken longer: up to 7 seconds
with over 10,000 stretches, as when the legs average 5,400 nm, and 15 with every airport within 10
meters of all the others.

A briefing's time grows about as the number of closures does. With 100,000 of them, and 200,001
stretches, it takes about 3 seconds.

## Working on the code

Start at src/coverage.stet, which has the library's three calls. Each file begins by saying what it's
for.

| Files in src | What they do |
|-|-|
| limits, airports, route, repeats | They hold the parts of a plan, and refuse a bad route or a repeat. |
| diversion, search | They find when one airport is usable on one leg, and then do so for all of them. |
| segments, nearest, roster | They choose a status and an airport for each moment. |
| briefing, schedule | They work out each stretch's figures. |
| spans, sphere | They do the arithmetic of times and places. |
| theorems | It proves the rules that compare one answer with another. |
| main, report | They are the command. |

A change has to pass `stet prove --thorough`, and then `stet test --thorough --scripts`.
[NOTES.md](NOTES.md) has the rules that must always hold, and some finer points.
