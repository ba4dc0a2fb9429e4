# Notes

## Open questions
- **Should the example have four windows with a margin of 30?** The ticket's case 5 says so, but it has
  three: Narita's, Wake Island's and Honolulu's. The earliest arrival at Midway is 14:31:39, within 30
  minutes of its closure, so a fourth would break rule 3. It has four with a margin of 0 or 1.

## Rules that must always hold
A limit and an arrival are measured as README.md says, to a micrometer and a microsecond. Rounding
decides within 25 nanometers of a tolerance's edge, or more on a leg of over 9,000 nm (README.md, "On
the edge"). There, rules 1, 2, 4, 6 and 11 hold only give or take that distance.
1. I'm never told that a stretch is covered when no usable airport is within both limits, even if
   the stretch lasts only a microsecond, or is over 10 meters long and lasts less.
2. I'm never shown a gap where some airport is usable.
3. An airport counts only if it's open when I would get there, whatever it is when I turn toward it.
   It never counts if it's closed at any moment within the margin of my arrival.
4. A gap begins and ends where the route really crosses a limit, or a closure comes within the margin
   of my arrival or leaves it.
5. Crossing the antimeridian never creates or hides a gap.
6. Each gap is listed once, whole and in flight order, even if it runs through waypoints.
7. A plan that makes no sense is refused, and never reported as covered.
8. A plan that lists an airport twice, by name or by position, is never answered, by the command or
   by the library, and no other plan is refused as a repeat.
9. Adding a closure to an airport never removes or shortens a gap.
10. In a briefing, every moment before the last waypoint is in exactly one stretch, and the uncovered
    stretches make up exactly the gaps that I'm shown without one.
11. The airport of a covered stretch is usable at every moment of it, and no usable airport is nearer
    by over a micrometer.
12. Adding a closure that misses all of its airport's windows never makes or lengthens a gap.
13. A larger margin never removes or shortens a gap.
14. A plan that the library reads gets the same answer as from the command, and one that the command
    refuses is never answered that way. Reading never panics.

## Other rules
- The instant of the last waypoint needs no airport, with or without a margin. So a destination that
  closes at exactly that time, or exactly the margin after it, may make no gap.
- A stretch is listed however short, and a tie goes to the first airport in the plan, even for one
  microsecond.
- A margin is written as a plain integer, so `30.0` and `3e1` are refused.
- A diverted aircraft doesn't slow down or hold for a reopening. It flies straight there at the
  diversion speed, from the moment that it diverts.
- Gaps that only a hair separates aren't joined. So a route that weaves across a limit, or whose
  arrivals weave across a closure's edge, has a gap each time.
- The tolerances in README.md stand, and so does the refusal of a leg of over 10,000 km a second.
- Building an out-of-range value in the library may panic, since a caller can check first.
- Two waypoints in a row may be at the same place. The aircraft holds there, and a gap during the
  hold has a duration but no length.
- A leg whose ends are within a meter of being opposite each other is refused, since no one path
  between them is the shortest.
- A field that the plan's format doesn't have is refused, so that a misspelled `closures` can't leave
  an airport open.
- Closures may overlap, touch, and be in any order. One that doesn't end after it begins is refused.
- The first and last waypoints don't count as airports unless they're also listed as airports.
- An airport's name is printed only in a briefing, and not when it's refused as a repeat. Line
  separators and marks that change the direction of text are escaped, as control characters are.
- A stretch's end isn't one of its moments, so it counts toward neither its longest diversion nor its
  window.
- Where two airports' limits just meet, the change between them isn't an equal-time point unless both
  are usable for two microseconds.
- At a diversion speed that's all but zero, a window stops at the last time there is, in the year
  20237, and minutes that are too many for a number are shown as `Infinity`, a string in the JSON.
- Only plain spaces are dropped from the ends of a name, so a tab or a no-break space makes it
  another name. A name may be empty, but two that are empty or all spaces are the same.
- Digits of a time that are finer than a microsecond are dropped.
