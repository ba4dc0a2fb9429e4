# Notes

## Rules that must always hold
A limit and an arrival are measured as README.md says, to a micrometer and a microsecond. Rounding
decides within 25 nanometers of a tolerance's edge, or more on a leg of over 9,000 nm (README.md, "On
the edge"). There, rules 1, 3 and 10 hold only give or take that distance.
1. I'm shown a gap just where no usable airport is within both limits. I'm never told that such a
   stretch is covered, even if it lasts only a microsecond, or is over 10 meters long and lasts less.
2. An airport counts only if it's open when I would get there, whatever it is when I turn toward it.
   It never counts if it's closed at any moment within the margin of my arrival.
3. Each gap is listed once, whole and in flight order, even if it runs through waypoints. It begins
   and ends where the route really crosses a limit, or a closure comes within the margin of my arrival
   or leaves it.
4. Crossing the antimeridian never creates or hides a gap.
5. A plan that makes no sense, or that lists an airport twice by name or by position, is refused. It's
   never answered, by the command or by the library, and no other plan is refused as a repeat.
6. A plan that the library reads gets the same answer as from the command, and one that the command
   refuses is never answered that way. Reading never panics.
7. Neither adding a closure nor enlarging the margin ever removes or shortens a gap.
8. Adding a closure that misses all of its airport's windows never makes or lengthens a gap.
9. In a briefing, every moment before the last waypoint is in exactly one stretch, and the uncovered
   stretches make up exactly the gaps that I'm shown without one.
10. The airport of a covered stretch is usable at every moment of it, and no usable airport is nearer
    by over a micrometer.

## Other rules
### Reading a plan
- A field that the plan's format doesn't have is refused, so that a misspelled `closures` can't leave
  an airport open.
- A margin is written as a plain integer, so `30.0` and `3e1` are refused.
- Digits of a time that are finer than a microsecond are dropped.
- Closures may overlap, touch, and be in any order.
- Only plain spaces are dropped from the ends of a name, so a tab or a no-break space makes it
  another name. A name may be empty, but two that are empty or all spaces are the same.
- A leg whose ends are within a meter of being opposite each other is refused, since no one path
  between them is the shortest.

### Finding gaps
- The first and last waypoints don't count as airports unless they're also listed as airports.
- A diverted aircraft doesn't slow down or hold for a reopening. It flies straight there at the
  diversion speed, from the moment that it diverts.
- Two waypoints in a row may be at the same place. The aircraft holds there, and a gap during the
  hold has a duration but no length.
- A destination that closes at exactly the last waypoint's time, or exactly the margin after it, may
  make no gap, since that instant needs no airport.
- Gaps that only a hair separates aren't joined. So a route that weaves across a limit, or whose
  arrivals weave across a closure's edge, has a gap each time.

### A briefing
- A stretch is listed however short, even if it's a tie that lasts one microsecond.
- An airport's name is printed only in a briefing, and not when it's refused as a repeat. Line
  separators and marks that change the direction of text are escaped, as control characters are.
- At a diversion speed that's all but zero, a window stops at the last time there is, in the year
  20237, and minutes that are too many for a number are shown as `Infinity`, a string in the JSON.
