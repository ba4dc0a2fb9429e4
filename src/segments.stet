// Divides a flight into segments, in each of which the status and the airport stay the same. Each
// becomes a stretch of the briefing once its places and figures are worked out.
import json { Json }
import ./airports { Alternate }
import ./diversion { Diversion }
import ./limits { Limits }
import ./nearest { is_nearer, nearest_shortcuts_hold_for }
import ./roster { Candidate, Roster, offers }
import ./route { Leg, Route }
import ./search { is_found_usable }
import ./spans { Span, are_apart, covers }

pub type Status = covered | closed | out_of_reach

pub Status is Json

// The airport is an index in the plan, and is none only if the plan has no airports.
pub data Segment { span: Span, status: Status, airport: Int? }

// Returns the segments in flight order, each as long as it can be.
pub fn divide(flight: Route, alternates: [Alternate], limits: Limits) -> List<Segment> {
  claim are_partition_of(result, flight.span)
    and all_pick_nearest_usable(result, flight, alternates, limits)

  var segments = List<Segment>(), start = flight.span.start
  for at, leg in flight.legs {
    invariant start == if at == 0 { flight.span.start } else { flight.legs[at - 1].span.end }

    // The segments so far fill the legs before this one.
    invariant are_partition_of(segments, Span { start: flight.span.start, end: start })
      and ends_at(segments, start)

    // Each of them is covered just when it can be, and then by the nearest airport.
    invariant all_pick_nearest_usable(segments, flight, alternates, limits)

    var rosters = Rosters(leg, alternates, limits)
    while start < leg.span.end {
      invariant leg.span.start <= start <= leg.span.end
      invariant are_partition_of(segments, Span { start: flight.span.start, end: start })
        and ends_at(segments, start)
      invariant all_pick_nearest_usable(segments, flight, alternates, limits)

      next = rosters.first_segment(leg, Span { start, end: leg.span.end })
      prove every moment: Moment {
        if next.span.has(moment) {
          picks_nearest_usable(next.status, next.airport, leg, alternates, limits, moment)
        }
      } by {
        if next.span.has(moment) {
          choice_picks_nearest_usable(
            next, rosters.usable.candidates, leg, alternates, limits, moment,
          )
        }
      }

      start = next.span.end
      join(edit segments, next)
    }
  }

  segments
}

// Returns the spans that no covered segment has, each as long as it can be.
pub fn uncovered_among(segments: [Segment], whole: Span) -> List<Span> {
  claim are_apart(result, whole)
  claim if are_partition_of(segments, whole) {
    every segment in segments {
      every moment: Moment {
        if segment.span.has(moment) { covers(result, moment) == (segment.status != :covered) }
      }
    }
  }

  whole.without(segments.filter(segment => segment.status == :covered).map(segment => segment.span))
}

// The airports that each status chooses from, during one leg.
data Rosters { usable: Roster, in_reach: Roster, all: Roster }

// The usable spans are the very ones that gaps are found from, so the two agree even where rounding
// decides.
fn Rosters.new(leg: Leg, alternates: [Alternate], limits: Limits) -> Rosters {
  claim are_the_usable(result.usable.candidates, leg, alternates, limits)

  cap = search.nearby(leg, limits)
  var usable = List<Candidate>(), in_reach = List<Candidate>(), all = List<Candidate>()
  for airport, alternate in alternates {
    invariant are_the_usable(usable, leg, alternates[..airport], limits)

    whole = Candidate { airport, point: alternate.point, span: leg.span }
    all.push(whole)
    if not cap.has(alternate.point) { continue }

    to_airport = Diversion { leg, to: alternate, limits }
    pieces = to_airport.pieces_in_reach()
    usable += candidates_in(whole, to_airport.open_spans(pieces))
    in_reach += candidates_in(whole, pieces)
  }

  Rosters { usable: Roster(usable), in_reach: Roster(in_reach), all: Roster(all) }
}

// An airport's spans are joined up, since a choice has to be made again where one ends.
fn candidates_in(whole: Candidate, take spans: List<Span>) -> List<Candidate> {
  claim every each in result {
    each.airport == whole.airport and identical(each.point, whole.point)
  }

  claim every moment: Moment {
    offers(result, whole.airport, moment) == (whole.span.has(moment) and covers(old spans, moment))
  }

  whole.span.shared_with(spans).map(span => Candidate { ..whole, span })
}

// Returns a segment that begins the span. The next segment may have the same status and airport.
fn Rosters.first_segment(edit self, leg: Leg, span: Span) -> Segment {
  claim identical(@usable.candidates, old @usable.candidates)
  claim span.start == result.span.start and span.start < result.span.end <= span.end
  claim if result.status == :covered {
    result.airport is some(airport)
      and nearest.is_nearest(leg, @usable.candidates, airport, result.span)
  } else {
    every each in @usable.candidates { each.span.overlap(result.span).is_empty() }
  }

  usable = nearest.choose(leg, edit @usable, span)
  if usable.airport is some(airport) {
    return Segment { span: usable.span, status: :covered, airport }
  }

  in_reach = nearest.choose(leg, edit @in_reach, usable.span)
  if in_reach.airport is some(airport) {
    return Segment { span: in_reach.span, status: :closed, airport }
  }

  beyond = nearest.choose(leg, edit @all, in_reach.span)
  Segment { span: beyond.span, status: :out_of_reach, airport: beyond.airport }
}

// Adds the segment that comes next, as more of the last one if they're alike.
fn join(edit segments: List<Segment>, next: Segment) {
  claim every start: Moment {
    if start <= next.span.start < next.span.end
        and are_partition_of(old segments, Span { start, end: next.span.start }) {
      are_partition_of(segments, Span { start, end: next.span.end })
    }
  }

  claim if not next.span.is_empty() and ends_at(old segments, next.span.start) {
    every status: Status, airport: Int?, moment: Moment {
      if has_segment_with(segments, status, airport, moment) {
        has_segment_with(old segments, status, airport, moment)
          or (next.status == status and next.airport == airport and next.span.has(moment))
      }
    }
  }

  claim ends_at(segments, next.span.end)

  if edit segments.last() is some(last) and last.is_like(next) {
    last.span.end = next.span.end
  } else {
    segments.push(next)
  }
}

fn Segment.is_like(self, other: Segment) -> Bool {
  @status == other.status and @airport == other.airport
}

// The rest is only for the claims above, and is never run.

// Says that the segments are in order, that none is empty, and that they fill the span.
pub spec fn are_partition_of(segments: [Segment], whole: Span) -> Bool {
  (every segment in segments {
    whole.start <= segment.span.start < segment.span.end <= whole.end
  })
    and (every later in 0..segments.size {
      every earlier in 0..later { segments[earlier].span.end <= segments[later].span.start }
    })
    and every moment: Moment {
      if whole.has(moment) {
        any segment in segments { segment.span.has(moment) }
      }
    }
}

spec fn ends_at(segments: [Segment], end: Moment) -> Bool {
  segments.size == 0 or segments[segments.size - 1].span.end == end
}

// Says that some segment gives the moment this status and airport.
spec fn has_segment_with(
  segments: [Segment],
  status: Status,
  airport: Int?,
  moment: Moment,
) -> Bool {
  any segment in segments {
    segment.status == status and segment.airport == airport and segment.span.has(moment)
  }
}

// Says that the candidates are these airports, each just when it's found usable during the leg.
spec fn are_the_usable(
  candidates: [Candidate],
  leg: Leg,
  alternates: [Alternate],
  limits: Limits,
) -> Bool {
  (every each in candidates {
    0 <= each.airport < alternates.size and identical(each.point, alternates[each.airport].point)
  })
    and every airport, alternate in alternates {
      every moment: Moment {
        offers(candidates, airport, moment)
          == (leg.span.has(moment) and is_found_usable(alternate, leg, limits, moment))
      }
    }
}

// Says that the turn and lead shortcuts hold for every pair of airports.
pub spec fn nearest_shortcuts_hold(leg: Leg, alternates: [Alternate]) -> Bool {
  every a in alternates {
    every b in alternates { nearest_shortcuts_hold_for(leg, a.point, b.point) }
  }
}

// Says that the status is `covered` just if some airport is found usable at the moment, and that
// the airport is then one of those, with none of them nearer by over a micrometer.
pub spec fn picks_nearest_usable(
  status: Status,
  airport: Int?,
  leg: Leg,
  alternates: [Alternate],
  limits: Limits,
  moment: Moment,
) -> Bool {
  opaque
  if status != :covered {
    return every each in alternates { not is_found_usable(each, leg, limits, moment) }
  }

  airport is some(at)
    and 0 <= at < alternates.size
    and is_found_usable(alternates[at], leg, limits, moment)
    and (not nearest_shortcuts_hold(leg, alternates) or every each in alternates {
      not (is_found_usable(each, leg, limits, moment)
        and is_nearer(leg, each.point, alternates[at].point, moment))
    })
}

// Says `picks_nearest_usable` of every moment of every segment.
pub spec fn all_pick_nearest_usable(
  segments: [Segment],
  flight: Route,
  alternates: [Alternate],
  limits: Limits,
) -> Bool {
  opaque
  every leg in flight.legs {
    every status: Status, airport: Int?, moment: Moment {
      if leg.span.has(moment) and has_segment_with(segments, status, airport, moment) {
        picks_nearest_usable(status, airport, leg, alternates, limits, moment)
      }
    }
  }
}

proof fn choice_picks_nearest_usable(
  segment: Segment,
  usable: [Candidate],
  leg: Leg,
  alternates: [Alternate],
  limits: Limits,
  moment: Moment,
) {
  require are_the_usable(usable, leg, alternates, limits),
    segment.span.has(moment),
    leg.span.has(moment)
  require if segment.status == :covered {
    segment.airport is some(airport) and nearest.is_nearest(leg, usable, airport, segment.span)
  } else {
    every each in usable { each.span.overlap(segment.span).is_empty() }
  }

  claim picks_nearest_usable(segment.status, segment.airport, leg, alternates, limits, moment)

  prove if nearest_shortcuts_hold(leg, alternates) {
    nearest.nearest_shortcuts_hold_among(leg, usable)
  }

  prove every at, each in alternates {
    offers(usable, at, moment) == is_found_usable(each, leg, limits, moment)
  }
}

pub proof fn segment_picks_nearest_usable(
  segments: [Segment],
  flight: Route,
  alternates: [Alternate],
  limits: Limits,
  at: Int,
  moment: Moment,
) {
  require all_pick_nearest_usable(segments, flight, alternates, limits),
    0 <= at < segments.size,
    segments[at].span.has(moment)

  spec segment = segments[at]
  claim every leg in flight.legs {
    if leg.span.has(moment) {
      picks_nearest_usable(segment.status, segment.airport, leg, alternates, limits, moment)
    }
  }
}
