# Notes

## Open questions
- Does an airport have to stay open for a while around the arrival, as operating rules often ask?
  The spec names only the moment of arrival, so only that counts. A planner who wants a margin can
  widen the closures.
- May a diverted aircraft slow down or hold until an airport reopens? Taken as no: it flies straight
  there at the diversion speed, from the moment that it diverts.

## Rules that must always hold
1. I'm never told that a stretch is covered when no usable airport is within both limits, however
   short the stretch is.
2. I'm never shown a gap where some airport is usable.
3. An airport counts only if it's open when I would get there, whatever it is when I turn toward it.
4. A gap begins and ends where the route really crosses a limit or meets a closure.
5. Crossing the antimeridian never creates or hides a gap.
6. Each gap is listed once, whole and in flight order, even if it runs through waypoints.
7. A plan that makes no sense is refused, and never reported as covered.
