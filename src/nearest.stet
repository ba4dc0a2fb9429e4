// Which of several airports is the nearest at one moment of a leg, and for how long it stays so.
//
// The choice is made by measuring. Then each other airport is asked when it would first upset that
// choice. The difference between two distances turns at most once on a leg, at a place that has a
// formula, so halving on each side of it finds an upset however briefly it lasts.
import math { pi }
import ./route { Leg }
import ./spans { Span }
import ./sphere { Point }

// An airport, by its index in the plan, and a span in which it may be chosen.
pub data Candidate { airport: Int, point: Point, span: Span }

// The airport is none if there's no candidate at any moment of the span.
pub data Choice { airport: Int?, span: Span }

// Of airports that are within this micrometer of the nearest, the first in the plan is chosen.
const tie_nm = 1e-6 / 1852.0

// Says that `a` is nearer than `b` by more than a tie.
fn beats(leg: Leg, a: Point, b: Point, moment: Moment) -> Bool {
  leg.distance_nm(moment, a) + tie_nm < leg.distance_nm(moment, b)
}

// A test that needs no trigonometry. Two angles differ by at least as much as their cosines, so if
// it's true, `a` beats `b`. If it's true at two places on a leg, it's true between them.
fn clearly_beats(a: Point, b: Point, from: Point) -> Bool {
  from.dot(a - b) > sphere.to_angle(2.0 * tie_nm)
}

// Returns when the difference between the two distances turns, or else the end of the leg.
fn turning_time(leg: Leg, a: Point, b: Point) -> Moment {
  leg.time_past(leg.arc.turn_of_difference(a, b).floor_mod(pi)) else leg.span.end
}

// The two differ only in a tie. Then it's the nearest that keeps airports earlier in the plan out.
data Leaders { chosen: Candidate, nearest: Candidate }

fn leaders_at(leg: Leg, candidates: [Candidate], moment: Moment) -> Leaders? {
  here = leg.point_at(moment)
  var contenders = List<Candidate>()
  for candidate in candidates {
    if contenders.last() is some(last) and clearly_beats(last.point, candidate.point, here) {
      continue
    }

    if candidate.span.has(moment) { contenders.push(candidate) }
  }

  nearest = try contenders.min_by(each => leg.distance_nm(moment, each.point))
  tied = contenders.filter(each => not beats(leg, nearest.point, each.point, moment))
  chosen = tied.min_by(each => each.airport) else panic("the nearest is tied with itself")
  Leaders { chosen, nearest }
}

// Returns the first moment of the span at which the rival beats the chosen airport, or is earlier
// in the plan and ties with the nearest.
fn Leaders.first_upset(self, leg: Leg, rival: Candidate, span: Span) -> Moment? {
  (chosen, nearest) = (@chosen.point, @nearest.point)
  overtakes = span.first_where(
    turning_time(leg, rival.point, chosen),
    moment => beats(leg, rival.point, chosen, moment),
  )
  if rival.airport >= @chosen.airport { return overtakes }

  ties = Span { start: span.start, end: overtakes else span.end }.first_where(
    turning_time(leg, nearest, rival.point),
    moment => not beats(leg, nearest, rival.point, moment),
  )
  ties else overtakes
}

// Returns the choice at the start of the span, and a first part of the span in which it stands. The
// next choice may be the same. This is slow if each candidate takes over sooner than the one
// before.
pub fn choose(leg: Leg, candidates: [Candidate], span: Span) -> Choice {
  start = span.start
  leaders = leaders_at(leg, candidates, start) else {
    next = candidates.map(each => each.span.start).filter(from => start < from < span.end).min()
    return Choice { airport: none, span: Span { start, end: next else span.end } }
  }

  chosen = leaders.chosen
  var end = min(span.end, min(chosen.span.end, leaders.nearest.span.end))
  here = leg.point_at(start)
  var there = leg.point_at(end)
  for rival in candidates {
    if clearly_beats(chosen.point, rival.point, here)
        and clearly_beats(chosen.point, rival.point, there) {
      continue
    }

    shared = rival.span.overlap(Span { start, end })
    if not shared.is_empty() and leaders.first_upset(leg, rival, shared) is some(upset) {
      end = upset
      there = leg.point_at(end)
    }
  }

  if end <= start { panic("a choice stands at the moment that it's made") }
  Choice { airport: chosen.airport, span: Span { start, end } }
}
