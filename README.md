# Oceanic diversion coverage checker

A Stet library, with a small command, that finds every stretch of a flight where no airport is both
within the diversion limits and open when the diverted aircraft would get there. It can also brief
the whole flight: where to divert, and why each gap is there.

## The command

    stet build
    tmp/main examples/pacific.json

prints

    2 gaps in diversion coverage

    Gap 1: 33 min 53.048548 s, 276.897 nm
      from 2027-01-06T11:50:08.025138Z  34.930619N 158.766390E  900.000 nm along the route
      to   2027-01-06T12:24:01.073686Z  34.122130N 164.278299E  1176.897 nm along the route

    Gap 2: 13 min 48.846182 s, 115.678 nm
      from 2027-01-06T14:38:42.549256Z  28.692810N 174.750326W  2297.520 nm along the route
      to   2027-01-06T14:52:31.395438Z  27.954965N 172.728440W  2413.198 nm along the route

The first gap is out of every airport's reach. The second is there because Midway is closed.

`tmp/main [--json] [--briefing] [PLAN]` reads standard input if no plan is named. It exits with 0 if
there are no gaps, 1 if there are some, 2 if the plan is refused, and 3 if the report couldn't be
written.

A plan is JSON, as in [examples/pacific.json](examples/pacific.json):

| Field | What it holds |
|-|-|
| `limits` | `speed_knots`, the ground speed of a diversion, and `max_distance_nm` and `max_minutes`. All are above 0. Optionally `margin_minutes`, a whole number from 0 to 1440. |
| `waypoints` | Two or more, each with a `time` and a `position`. Each is later than the one before. |
| `airports` | Each has a `name`, a `position`, and optionally `closures`, each with `from` and `until`. |

A position has `lat` (-90 to 90) and `lon` (-180 to 180), in degrees north and east. A time is
RFC 3339, with its zone. **A mistyped time is answered as given, and can hide a gap.** A leg's speed
isn't checked for being believable, since a zone that's wrong by an hour gives one that an airliner
could have.

With a **margin**, an airport counts as open only if it's open at every moment from that many minutes
before the arrival to that many after it, both included. That goes for every closure, even one that's
over before takeoff or begins after landing. The margin isn't flying time, so it counts toward neither
`max_minutes` nor a diversion's minutes. It's 0 if it's left out.

List each airport once, with all of its closures. A plan is refused if two airports have the same
name or the same position, whatever their closures are and however far they are from the route.
- Names are the same if they match without the spaces at either end, ignoring the case of A to Z.
- Positions are the same if their latitudes are equal and so are their longitudes. 180 and -180 are
  one longitude, 0 and -0 are one number, and at a pole the longitude doesn't matter.
- **Entries that differ in both name and position are two airports, however close.** So "Midway" and
  a "PMDY" a meter away aren't refused, and each covers for the other's closures.

The message names the first entry that repeats an earlier one, the earliest entry that it repeats,
and what those two share. Anything else that's wrong with the plan is reported first.

### A briefing

With `--briefing`, the report goes on to divide the whole flight into stretches, and ends with the
longest diversion of any covered one. These are from [the example's](examples/pacific-briefing.txt):

    Stretch 5: covered by airports[2], Midway
      starts at an equal-time point
      from 2027-01-06T12:41:50.516556Z  33.599196N 167.131189E  1322.553 nm along the route
      to   2027-01-06T14:38:42.549256Z  28.692810N 174.750326W  2297.520 nm along the route
      longest diversion: 860.134 nm, 129.020 minutes
      arrival window: 2027-01-06T14:31:39.551754Z to 2027-01-06T14:59:59.999998Z

    Stretch 6: closed on arrival, in Gap 2; the nearest is airports[2], Midway
      from 2027-01-06T14:38:42.549256Z  28.692810N 174.750326W  2297.520 nm along the route
      to   2027-01-06T14:52:31.395438Z  27.954965N 172.728440W  2413.198 nm along the route
      longest diversion: 246.837 nm, 37.026 minutes

| Status | What it means | Its airport |
|-|-|-|
| `covered` | Some airports are usable. | The nearest of those |
| `closed` | Some are within both limits, but each would be closed on arrival, or within the margin of it. | The nearest of those |
| `out_of_reach` | None is within both limits. | The nearest of all, if the plan has any |

With a margin of 30, the text says "closed within 30 minutes of arrival" for "closed on arrival", and
"arrival window, including the 30-minute margin" for "arrival window".

Of those within a micrometer of the nearest, the first in the plan wins. A stretch lasts while its
status and airport stay the same, and includes its start but not its end.
- It starts at an **equal-time point** if the airport changes, and both airports are usable at that
  microsecond and the one before.
- Its **longest diversion** is the greatest distance to its airport from any of its moments.
- If it's covered, its **window** is when its airport has to be open: from the earliest arrival from any
  of its moments to the latest, **with the margin added on each side.** Both ends are included, so a
  closure has to begin after `latest`, or end by `earliest`, to miss it.

With `--json` too, the report has `gaps`, `stretches` and `longest_covered`. A stretch has `start`,
`end`, `status`, `airport` (`index` from 0, and `name`), `equal_time_point`, `longest` (`nm` and
`minutes`) and `window` (`earliest` and `latest`). Whatever doesn't apply is null. The JSON has each
name as given, and the text shows its control characters escaped.

## The library

In your own project, run `stet add DIR/src planning/coverage`, where DIR is this project's folder.
The library uses no files, clock or network.

Read a plan's JSON, as text or as bytes, with `coverage.read_plan`:

```stet
import io
import planning/coverage { ReadError }

fn main() -> u8 {
  plan = coverage.read_plan(io.read_stdin()) catch ReadError(e) {
    Log.line("can't read the plan: {e}")
    return 2
  }

  Console.print("{coverage.find_gaps(plan).size} gaps")
  0
}
```

It's the command's own reader, so it reads the same plans, and its `ReadError` says what's wrong and
where in the same words. **Any other reader, such as `json.decode`, may silently drop a closure or the
margin,** and so hide a gap. A bad route or a repeated airport is read, and is refused when you ask for
gaps or a briefing.

You can also build a plan in code:

```stet
import planning/coverage { Airport, Closure, Limits, Plan, Position, Waypoint }

fn main() {
  takeoff = Moment.from_seconds(1_800_000_000)
  narita = Position { lat: 35.77, lon: 140.39 }
  honolulu = Position { lat: 21.32, lon: -157.92 }
  storm = Closure { from: takeoff + 7h, until: takeoff + 8h }
  plan = Plan {
    limits: Limits { speed_knots: 400.0, max_distance_nm: 1200.0, max_minutes: 180.0 },
    waypoints: [
      Waypoint { time: takeoff, position: narita },
      Waypoint { time: takeoff + 7h, position: honolulu },
    ],
    airports: [
      Airport { name: "Narita", position: narita },
      Airport { name: "Honolulu", position: honolulu, closures: [storm] },
    ],
  }

  // This fails with a RouteError if the waypoints aren't a route, or with a RepeatedAirport.
  for gap in coverage.find_gaps(plan) {
    Console.print("{gap.start.time} to {gap.end.time}: {gap.length_nm().to_fixed(0)} nm")
  }
}
```

Each end of a gap has a `time`, a `position` and `flown_nm`, its distance along the route. A
`RepeatedAirport` has the two entries' indexes, `earlier` and `later`, and a `kind`, which is
`:same_name`, `:same_position` or `:same_name_and_position`.

`coverage.brief(plan)` fails in the same ways, and returns a `Briefing` with the fields of the JSON
above. Its parts are a `Stretch`, a `Status`, a `NamedAirport`, a `DiversionLength` and a `Window`.

To keep a margin, give the `Limits` another field, as in `margin_minutes: 30`.

Building a `Position` or `Limits` from a number that's out of range panics, and so does a `Closure`
that doesn't end after it begins. So check a number from outside with `Latitude.of`, `Longitude.of`,
`Positive.of` or `MarginMinutes.of`, and compare a closure's ends. `read_plan` checks them all for you.

## How it decides

- The Earth is a sphere of radius 6,371.0088 km. Each leg is a great circle, flown at a steady speed.
- Each leg is cut where the distance to an airport, or the time of arrival there, turns around. Those
  places have formulas. Between them each crossing is solved by halving, so there's no sampling step
  for a gap to slip through.
- A change of the nearest airport is solved in the same way, from where the difference between two
  distances turns around.
- Times are whole microseconds, about a quarter of a millimeter of flight, and arrivals are rounded
  to the nearest. A gap starts at its first uncovered microsecond, and ends at the next covered one or
  the last waypoint. One that's shorter than a microsecond can be missed.
- A leg that would be flown at over 10,000 km a second is refused. So whatever the waypoints' times,
  a stretch that's missed is never over 10 meters long.
- **Touching a limit counts as being within it,** give or take a micrometer. So two limits that just
  meet leave no gap, and a route that grazes a limit from outside is covered for that instant.
- An airport is closed at exactly `from`, and open at exactly `until`. So with a margin, it's closed
  to an arrival that's exactly the margin before `from`, and open to one that long after `until`. Below,
  "a closure's edge" means those two arrivals.

### On the edge

A route may stay exactly on a limit, and its arrivals may stay exactly on the edge of a closure, as
they do when it flies straight at an airport at the diversion speed. The tolerances settle both, so
such a stretch is all covered or all one gap, on any heading and through any number of waypoints.

That leaves the tolerances' own edges: a route that stays a micrometer beyond a limit, or arrivals
that stay half a microsecond before a closure's edge. Within 25 nanometers of those, rounding
decides, and the last bit of a coordinate is enough to change the answer. Such a stretch may be
shown as covered, as one gap or as several. The rest of the flight isn't affected. Likewise, an
airport that stays within 25 nanometers of a micrometer farther than the nearest may count as tied
with it, or not, or each in turn.

That's for legs of up to 9,000 nm. Between ends that are nearly opposite, the last bit of a
coordinate moves the middle of the leg farther: by about a micrometer if they're 6 nm from opposite,
and by millimeters if they're a meter from it.

### Speed

A plan with 10,000 legs and 40,000 airports takes about a second if few airports are in reach at
once. With a reach of 1,200 nm, such plans have taken from 4 to 12 seconds.

A briefing of an ocean crossing in 300 legs, with 5,000 airports, takes 1 to 2 seconds if all of them
are in reach, and less if few are. Contrived plans of that size have taken longer: up to 7 seconds
with over 10,000 stretches, as when the legs average 5,400 nm, and 15 with every airport within 10
meters of all the others.

A briefing's time grows about as the number of closures does. With 100,000 of them, and 200,001
stretches, it takes about 3 seconds.

## What's proved, and what's only tested

The proofs are about the library. They take each position, distance and arrival time as the program
works it out. **That those are the true ones is only tested,** and so is counting the time to fly to an
airport. They leave out the instant of the last waypoint, which needs no airport.

Proved of `read_plan`: it never panics, whatever it's given. No other proof rules out a panic.

Proved of `find_gaps`:
- Gaps lie within the flight and are in order. None is empty, and no two touch or overlap.
- With no airports, the whole flight is a gap.
- A route is refused just when it has under two waypoints, times that don't rise, a leg whose ends
  are opposite, or a leg that's flown at over 10,000 km a second. The failure is a `RouteError`.
- A plan whose route is accepted is refused just when two airports have the same name or the same
  position. The failure holds the first entry that's a repeat, the earliest one that it repeats, and
  what they share.
- Each leg is the arc between its own two waypoints. Each end of a gap is on the leg that's flown at
  its time, as far along as that time is, and its distance counts every leg before.
- Every airport goes into the search with its own place and all of its closures. It's in reach just
  when its distance meets both limits, give or take a micrometer.

Proved of `brief`:
- It refuses the same plans as `find_gaps`, with the same type of failure and the same repeat.
- Every moment of the flight is in exactly one stretch, and the stretches are in order. That none is
  empty is checked on every call.
- The uncovered stretches make up exactly the briefing's gaps, which have the same times as those of
  `find_gaps`. That holds even where rounding decides.

Proved **only if the search's shortcuts are right** for the plan:
- A microsecond of the flight is in a gap just when no airport is usable. A usable airport is in reach,
  and is open at every moment within the margin of the arrival.
- Adding closures never removes or shortens a gap, and nor does a larger margin. The shortcuts have to
  be right both before and after the change.
- A covered stretch's airport is usable at every moment of it, and no usable airport is nearer by over
  a micrometer.

The search doesn't try every airport at every microsecond. It takes these shortcuts:
- **Cut.** It cuts each leg into pieces, and assumes that no limit or closure's edge is crossed twice in one.
- **Skip.** It skips an airport that's far from a leg, and assumes that it's never in reach.
- **Turn.** To find the nearest, it compares airports in pairs. It assumes that one gains or loses a lead of over
  a micrometer at most once on each side of where the difference between their distances turns around.
- **Lead.** It skips comparing an airport that's clearly farther than another at two moments of a leg, and
  assumes that it's never the nearer one between them.

**That the shortcuts are right is only tested, and the program doesn't check them as it runs.**
Rounding can break them in the cases under "On the edge". If it does, the three proofs that rest on
them may say nothing about any part of that plan.

Only tested:
- The shortcuts, on random legs and airports all over the globe.
- The trigonometry: positions, distances and arrival times. Gaps are compared with worked cases, and
  on random plans with a separate model, to the microsecond. Those plans have up to 30 legs, holds,
  waypoints and airports exactly on a pole, and waypoints a hair apart. Half of them have a margin.
- All that "On the edge" says of legs up to 9,000 nm, on routes that are tilted to random places and
  headings.
- That adding a closure or enlarging the margin never removes or shortens a gap, even where rounding
  decides: on random plans, and where arrivals stay on a tolerance's edge.
- The rest of a briefing, against worked cases and the model: `closed` or `out_of_reach`, an uncovered
  stretch's airport, who wins a tie, that two stretches in a row differ, equal-time points, longest
  diversions, and windows with their margin.
- The airports' names in a briefing, and its positions and distances along the route, by examples.
- That a closure outside its airport's windows never makes or lengthens a gap, by closing every
  airport at all other times: on random plans, and where arrivals stay on a tolerance's edge.
- That an uncovered stretch of over 10 meters is found, on legs from a microsecond to hours long.
- That the antimeridian changes nothing, by examples and by turning random plans around the globe.
- That another project can add the library, run the examples above, handle a plan that can't be read,
  set a margin, handle a repeated airport, and get a briefing.
- Which plans are read, and that the library and the command agree: on the example with each field
  misspelled, null or repeated, and with random bytes lost or changed.
- That a window's line names the margin that's in it, for random margins.
- Printing gaps, briefings and refusals, the exit codes, and which waypoint a refusal names.
- That a briefing's time grows about as its closures do, on random plans of up to four airports.
- That nothing else panics, on plans whose numbers and times go to the ends of their ranges.

Checked at run time: the ranges of coordinates, limits and the margin, and that a closure ends after it
begins. The command and `read_plan` refuse a plan that breaks one. A caller of the library who builds
such a value panics. A briefing also checks that each choice of airport lasts at least a microsecond,
and would panic if not.
