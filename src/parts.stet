// Divides a flight into parts, in each of which the status and the airport stay the same.
import json { Json }
import random
import ./airports { Alternate }
import ./diversion { Diversion }
import ./limits { Limits }
import ./nearest { nearest_shortcuts_hold_for, is_nearer }
import ./roster { Candidate, Roster }
import ./route { Leg, Route }
import ./search { is_found_usable }
import ./spans { Span, are_apart, covers }

pub type Status = covered | closed | out_of_reach

pub Status is Json

// The airport is an index in the plan, and is none only if the plan has no airports.
pub data Part { span: Span, status: Status, airport: Int? }

// The airports that each status chooses from, during one leg.
data Candidates { usable: Roster, in_reach: Roster, all: Roster }

spec fn offers(candidates: [Candidate], airport: Int, moment: Moment) -> Bool {
  any each in candidates { each.airport == airport and each.span.has(moment) }
}

// Says that the candidates are these airports, each just when it's found usable during the leg.
spec fn are_the_usable(
  candidates: [Candidate],
  leg: Leg,
  alternates: [Alternate],
  limits: Limits,
) -> Bool {
  (every each in candidates {
    0 <= each.airport < alternates.size and identical(each.point, alternates[each.airport].point)
  })
    and every airport, alternate in alternates {
      every moment: Moment {
        offers(candidates, airport, moment)
          == (leg.span.has(moment) and is_found_usable(alternate, leg, limits, moment))
      }
    }
}

// An airport's spans are joined up, since a choice has to be made again where one ends.
fn candidates_in(whole: Candidate, take spans: List<Span>) -> List<Candidate> {
  claim every each in result {
    each.airport == whole.airport and identical(each.point, whole.point)
  }

  claim every moment: Moment {
    offers(result, whole.airport, moment) == (whole.span.has(moment) and covers(old spans, moment))
  }

  whole.span.shared_with(spans).map(span => Candidate { ..whole, span })
}

// The usable spans are the very ones that gaps are found from, so the two agree even where rounding
// decides.
fn Candidates.new(leg: Leg, alternates: [Alternate], limits: Limits) -> Candidates {
  claim are_the_usable(result.usable.candidates, leg, alternates, limits)

  cap = search.nearby(leg, limits)
  var usable = List<Candidate>(), in_reach = List<Candidate>(), all = List<Candidate>()
  for airport, alternate in alternates {
    invariant are_the_usable(usable, leg, alternates[..airport], limits)

    whole = Candidate { airport, point: alternate.point, span: leg.span }
    all.push(whole)
    if not cap.has(alternate.point) { continue }

    to_airport = Diversion { leg, to: alternate, limits }
    pieces = to_airport.pieces_in_reach()
    usable += candidates_in(whole, to_airport.open_spans(pieces))
    in_reach += candidates_in(whole, pieces)
  }

  Candidates {
    usable: Roster(shuffled(usable)),
    in_reach: Roster(shuffled(in_reach)),
    all: Roster(shuffled(all)),
  }
}

// A plan may well list its airports in the order that's slowest to choose from, which is back along
// the route.
fn shuffled(take candidates: List<Candidate>) -> List<Candidate> {
  claim every each in result {
    any original in old candidates { identical(original, each) }
  }

  claim every airport: Int, moment: Moment {
    offers(result, airport, moment) == offers(old candidates, airport, moment)
  }

  var rng = random.new(0)
  rng.shuffle(edit candidates)
  candidates
}

// Says that the turn and lead shortcuts hold for every pair of airports.
pub spec fn nearest_shortcuts_hold(leg: Leg, alternates: [Alternate]) -> Bool {
  every a in alternates {
    every b in alternates { nearest_shortcuts_hold_for(leg, a.point, b.point) }
  }
}

// Says that the status is `covered` just if some airport is found usable at the moment, and that
// the airport is then one of those, with none of them nearer by over a micrometer.
pub spec fn is_right(
  status: Status,
  airport: Int?,
  leg: Leg,
  alternates: [Alternate],
  limits: Limits,
  moment: Moment,
) -> Bool {
  opaque
  if status != :covered {
    return every each in alternates { not is_found_usable(each, leg, limits, moment) }
  }

  airport is some(at)
    and 0 <= at < alternates.size
    and is_found_usable(alternates[at], leg, limits, moment)
    and (not nearest_shortcuts_hold(leg, alternates) or every each in alternates {
      not (is_found_usable(each, leg, limits, moment)
        and is_nearer(leg, each.point, alternates[at].point, moment))
    })
}

// Returns a part that begins the span. The next part may have the same status and airport.
fn Candidates.first_part(edit self, leg: Leg, span: Span) -> Part {
  claim identical(@usable.candidates, old @usable.candidates)
  claim span.start == result.span.start and span.start < result.span.end <= span.end
  claim if result.status == :covered {
    result.airport is some(airport)
      and nearest.is_nearest(leg, @usable.candidates, airport, result.span)
  } else {
    every each in @usable.candidates { each.span.overlap(result.span).is_empty() }
  }

  usable = nearest.choose(leg, edit @usable, span)
  if usable.airport is some(airport) {
    return Part { span: usable.span, status: :covered, airport }
  }

  in_reach = nearest.choose(leg, edit @in_reach, usable.span)
  if in_reach.airport is some(airport) {
    return Part { span: in_reach.span, status: :closed, airport }
  }

  beyond = nearest.choose(leg, edit @all, in_reach.span)
  Part { span: beyond.span, status: :out_of_reach, airport: beyond.airport }
}

proof fn nearest_usable_is_right(
  part: Part,
  usable: [Candidate],
  leg: Leg,
  alternates: [Alternate],
  limits: Limits,
  moment: Moment,
) {
  require are_the_usable(usable, leg, alternates, limits),
    part.span.has(moment),
    leg.span.has(moment)
  require if part.status == :covered {
    part.airport is some(airport) and nearest.is_nearest(leg, usable, airport, part.span)
  } else {
    every each in usable { each.span.overlap(part.span).is_empty() }
  }

  claim is_right(part.status, part.airport, leg, alternates, limits, moment)

  prove if nearest_shortcuts_hold(leg, alternates) {
    nearest.nearest_shortcuts_hold_among(leg, usable)
  }

  prove every at, each in alternates {
    offers(usable, at, moment) == is_found_usable(each, leg, limits, moment)
  }
}

// Says that the parts are in order, that none is empty, and that they fill the span.
pub spec fn fill(parts: [Part], whole: Span) -> Bool {
  (every part in parts { whole.start <= part.span.start < part.span.end <= whole.end })
    and (every later in 0..parts.size {
      every earlier in 0..later { parts[earlier].span.end <= parts[later].span.start }
    })
    and every moment: Moment {
      if whole.has(moment) {
        any part in parts { part.span.has(moment) }
      }
    }
}

fn Part.is_like(self, other: Part) -> Bool { @status == other.status and @airport == other.airport }

// Says that some part gives the moment this status and airport.
pub spec fn says(parts: [Part], status: Status, airport: Int?, moment: Moment) -> Bool {
  any part in parts {
    part.status == status and part.airport == airport and part.span.has(moment)
  }
}

// Adds the part that comes next, as more of the last one if they're alike.
fn join(edit parts: List<Part>, next: Part) {
  claim every start: Moment {
    if start <= next.span.start < next.span.end
        and fill(old parts, Span { start, end: next.span.start }) {
      fill(parts, Span { start, end: next.span.end })
    }
  }

  claim if not next.span.is_empty() and ends_at(old parts, next.span.start) {
    every status: Status, airport: Int?, moment: Moment {
      if says(parts, status, airport, moment) {
        says(old parts, status, airport, moment)
          or (next.status == status and next.airport == airport and next.span.has(moment))
      }
    }
  }

  claim ends_at(parts, next.span.end)

  if edit parts.last() is some(last) and last.is_like(next) {
    last.span.end = next.span.end
  } else {
    parts.push(next)
  }
}

spec fn ends_at(parts: [Part], end: Moment) -> Bool {
  parts.size == 0 or parts[parts.size - 1].span.end == end
}

pub spec fn are_right(
  parts: [Part],
  flight: Route,
  alternates: [Alternate],
  limits: Limits,
) -> Bool {
  opaque
  every leg in flight.legs {
    every status: Status, airport: Int?, moment: Moment {
      if leg.span.has(moment) and says(parts, status, airport, moment) {
        is_right(status, airport, leg, alternates, limits, moment)
      }
    }
  }
}

pub proof fn part_is_right(
  parts: [Part],
  flight: Route,
  alternates: [Alternate],
  limits: Limits,
  at: Int,
  moment: Moment,
) {
  require are_right(parts, flight, alternates, limits),
    0 <= at < parts.size,
    parts[at].span.has(moment)

  spec part = parts[at]
  claim every leg in flight.legs {
    if leg.span.has(moment) {
      is_right(part.status, part.airport, leg, alternates, limits, moment)
    }
  }
}

// Returns the parts in flight order, each as long as it can be.
pub fn divide(flight: Route, alternates: [Alternate], limits: Limits) -> List<Part> {
  claim fill(result, flight.span) and are_right(result, flight, alternates, limits)

  var parts = List<Part>(), start = flight.span.start
  for at, leg in flight.legs {
    // The parts so far fill the legs before this one, and are right.
    invariant start == if at == 0 { flight.span.start } else { flight.legs[at - 1].span.end }
    invariant fill(parts, Span { start: flight.span.start, end: start }) and ends_at(parts, start)
    invariant are_right(parts, flight, alternates, limits)

    var candidates = Candidates(leg, alternates, limits)
    while start < leg.span.end {
      invariant leg.span.start <= start <= leg.span.end
      invariant fill(parts, Span { start: flight.span.start, end: start }) and ends_at(parts, start)
      invariant are_right(parts, flight, alternates, limits)

      next = candidates.first_part(leg, Span { start, end: leg.span.end })
      prove every moment: Moment {
        if next.span.has(moment) {
          is_right(next.status, next.airport, leg, alternates, limits, moment)
        }
      } by {
        if next.span.has(moment) {
          nearest_usable_is_right(
            next, candidates.usable.candidates, leg, alternates, limits, moment,
          )
        }
      }

      prove every other, each in flight.legs {
        other == at or each.span.overlap(next.span).is_empty()
      }

      start = next.span.end
      join(edit parts, next)
    }
  }

  parts
}

// Returns the spans that no covered part has, each as long as it can be.
pub fn uncovered_among(parts: [Part], whole: Span) -> List<Span> {
  claim are_apart(result, whole)
  claim if fill(parts, whole) {
    every part in parts {
      every moment: Moment {
        if part.span.has(moment) { covers(result, moment) == (part.status != :covered) }
      }
    }
  }

  whole.without(parts.filter(part => part.status == :covered).map(part => part.span))
}
