// Which of several airports is the nearest at one moment of a leg, and for how long it stays so.
//
// The choice is made by measuring. Then each other airport is asked when it would first upset that
// choice. The difference between two distances turns at most once on a leg, at a place that has a
// formula, so halving on each side of it finds an upset however briefly it lasts.
import math { pi }
import ./roster { Candidate, Roster }
import ./route { Leg }
import ./spans { Span }
import ./sphere { Point }

spec fn is_among(candidate: Candidate, candidates: [Candidate]) -> Bool {
  any each in candidates { identical(each, candidate) }
}

// The airport is none if there's no candidate at any moment of the span.
pub data Choice { airport: Int?, span: Span }

// Of airports that are within this micrometer of the nearest, the first in the plan is chosen.
const tie_nm = 1e-6 / 1852.0

// Says that `a` is nearer than `b` by over a micrometer.
pub spec fn is_nearer(leg: Leg, a: Point, b: Point, moment: Moment) -> Bool {
  opaque
  leg.distance_nm(moment, a) + 1e-6 / 1852.0 < leg.distance_nm(moment, b)
}

fn beats(leg: Leg, a: Point, b: Point, moment: Moment) -> Bool {
  claim result == is_nearer(leg, a, b, moment)

  leg.distance_nm(moment, a) + tie_nm < leg.distance_nm(moment, b)
}

// A test that needs no trigonometry. Two angles differ by at least as much as their cosines, so if
// it's true, `a` beats `b`. If it's true at two places on a leg, it's true between them.
fn clearly_beats(a: Point, b: Point, from: Point) -> Bool {
  from.dot(a - b) > sphere.to_angle(2.0 * tie_nm)
}

// Returns when the difference between the two distances turns, or else the end of the leg.
fn turning_time(leg: Leg, a: Point, b: Point) -> Moment {
  leg.time_past(leg.arc.turn_of_difference(a, b).floor_mod(pi)) else leg.span.end
}

// The turn shortcut in README.md: on each side of the turn, `a` gains or loses its lead at most
// once.
spec fn turn_shortcut_holds(leg: Leg, a: Point, b: Point) -> Bool {
  spans.changes_once_each_side(
    leg.span,
    turning_time(leg, a, b),
    moment => beats(leg, a, b, moment),
  )
}

// The lead shortcut in README.md: if `b` clearly leads at both ends, `a` never beats it in between.
spec fn lead_shortcut_holds(leg: Leg, a: Point, b: Point, span: Span) -> Bool {
  opaque
  if leg.span.start <= span.start
      and span.end <= leg.span.end
      and clearly_beats(b, a, leg.point_at(span.start))
      and clearly_beats(b, a, leg.point_at(span.end)) {
    never_beats(leg, a, b, span)
  } else {
    true
  }
}

// The two shortcuts that choosing the nearest rests on. Both come from trigonometry in floats, so
// they're tested and not proved.
pub spec fn nearest_shortcuts_hold_for(leg: Leg, a: Point, b: Point) -> Bool {
  opaque
  turn_shortcut_holds(leg, a, b) and every span: Span { lead_shortcut_holds(leg, a, b, span) }
}

pub spec fn nearest_shortcuts_hold_among(leg: Leg, candidates: [Candidate]) -> Bool {
  every a in candidates {
    every b in candidates { nearest_shortcuts_hold_for(leg, a.point, b.point) }
  }
}

pub spec fn never_beats(leg: Leg, a: Point, b: Point, span: Span) -> Bool {
  every moment: Moment {
    if span.has(moment) { not is_nearer(leg, a, b, moment) }
  }
}

// The two differ only in a tie. Then it's the nearest that keeps airports earlier in the plan out.
data Leaders { chosen: Candidate, nearest: Candidate }

fn leaders_at(leg: Leg, edit roster: Roster, moment: Moment) -> Leaders? {
  spec candidates = (old roster).candidates
  claim identical(roster.candidates, old roster.candidates)
  claim (result is none) == every each in candidates { not each.span.has(moment) }
  claim if result is some(found) {
    found.chosen.span.has(moment) and is_among(found.chosen, candidates)
  }

  here = leg.point_at(moment)
  var contenders = List<Candidate>(), at = 0
  while roster.next(at, Span { start: moment, end: moment + 1us }) is some(next) {
    invariant contenders.is_empty() == every done in candidates[..at] { not done.span.has(moment) }
    invariant every kept in contenders { kept.span.has(moment) and is_among(kept, candidates) }

    candidate = roster.candidates[next]
    at = next + 1
    if contenders.last() is some(last) and clearly_beats(last.point, candidate.point, here) {
      continue
    }

    if candidate.span.has(moment) { contenders.push(candidate) }
  }

  nearest = try contenders.min_by(each => leg.distance_nm(moment, each.point))
  tied = contenders.filter(each => not beats(leg, nearest.point, each.point, moment))
  chosen = tied.min_by(each => each.airport) else panic("the nearest is tied with itself")
  Leaders { chosen, nearest }
}

// Returns the first moment of the span at which the rival beats the chosen airport, or is earlier
// in the plan and ties with the nearest.
fn Leaders.first_upset(self, leg: Leg, rival: Candidate, span: Span) -> Moment? {
  claim if result is some(upset) { span.has(upset) }
  claim if leg.span.start <= span.start
      and span.end <= leg.span.end
      and nearest_shortcuts_hold_for(leg, rival.point, @chosen.point) {
    never_beats(leg, rival.point, @chosen.point, Span {
      start: span.start,
      end: result else span.end,
    })
  }

  (chosen, nearest) = (@chosen.point, @nearest.point)
  overtakes = span.first_where(
    turning_time(leg, rival.point, chosen),
    moment => beats(leg, rival.point, chosen, moment),
  )
  if rival.airport >= @chosen.airport { return overtakes }

  ties = Span { start: span.start, end: overtakes else span.end }.first_where(
    turning_time(leg, nearest, rival.point),
    moment => not beats(leg, nearest, rival.point, moment),
  )
  ties else overtakes
}

// Says that the airport is a candidate all through the span, and that if the shortcuts hold,
// no other is nearer by over a micrometer.
pub spec fn is_nearest(leg: Leg, candidates: [Candidate], airport: Int, span: Span) -> Bool {
  any each in candidates {
    each.airport == airport
      and each.span.overlap(span) == span
      and (not nearest_shortcuts_hold_among(leg, candidates) or every rival in candidates {
        never_beats(leg, rival.point, each.point, rival.span.overlap(span))
      })
  }
}

spec fn is_place_at(leg: Leg, moment: Moment, place: Point) -> Bool {
  opaque
  identical(place, leg.point_at(moment))
}

// Returns the choice at the start of the span, and a first part of the span in which it stands. The
// next choice may be the same. This would be slow if each candidate took over sooner than the one
// before, which is why a Roster shuffles them.
pub fn choose(leg: Leg, edit roster: Roster, span: Span) -> Choice {
  require leg.span.start <= span.start < span.end <= leg.span.end

  spec candidates = (old roster).candidates
  spec shortcuts_hold = nearest_shortcuts_hold_among(leg, candidates)
  claim identical(roster.candidates, old roster.candidates)
  claim span.start == result.span.start and span.start < result.span.end <= span.end
  claim if result.airport is some(airport) {
    is_nearest(leg, candidates, airport, result.span)
  } else {
    every each in candidates { each.span.overlap(result.span).is_empty() }
  }

  start = span.start
  leaders = leaders_at(leg, edit roster, start)
    else return Choice { airport: none, span: roster.quiet_start_of(span) }

  chosen = leaders.chosen
  var end = min(span.end, min(chosen.span.end, leaders.nearest.span.end))
  here = leg.point_at(start)
  var there = leg.point_at(end), at = 0
  while roster.next(at, Span { start, end }) is some(next) {
    invariant end <= min(span.end, chosen.span.end)
    invariant is_place_at(leg, end, there)
    invariant if shortcuts_hold {
      every done in candidates[..at] {
        never_beats(leg, done.point, chosen.point, done.span.overlap(Span { start, end }))
      }
    }

    rival = roster.candidates[next]
    at = next + 1
    prove if shortcuts_hold { nearest_shortcuts_hold_for(leg, rival.point, chosen.point) }
    if clearly_beats(chosen.point, rival.point, here)
        and clearly_beats(chosen.point, rival.point, there) {
      prove if shortcuts_hold {
        lead_shortcut_holds(leg, rival.point, chosen.point, Span { start, end })
      }

      continue
    }

    shared = rival.span.overlap(Span { start, end })
    if not shared.is_empty() and leaders.first_upset(leg, rival, shared) is some(upset) {
      end = upset
      there = leg.point_at(end)
    }
  }

  if end <= start { panic("a choice stands at the moment that it's made") }
  Choice { airport: chosen.airport, span: Span { start, end } }
}
