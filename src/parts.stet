// Divides a flight into parts, in each of which the status and the airport stay the same.
import json { Json }
import random
import ./diversion { Alternate, Diversion, Limits }
import ./nearest { Candidate }
import ./route { Leg, Route }
import ./spans { Span }

pub type Status = covered | closed | out_of_reach

pub Status is Json

// The airport is an index in the plan, and is none only if the plan has no airports.
pub data Part { span: Span, status: Status, airport: Int? }

// The airports that each status chooses from, during one leg.
data Candidates { usable: List<Candidate>, in_reach: List<Candidate>, all: List<Candidate> }

// An airport's spans are joined up, since a choice has to be made again where one ends.
fn candidates_in(whole: Candidate, take spans: List<Span>) -> List<Candidate> {
  whole.span.shared_with(spans).map(span => Candidate { ..whole, span })
}

// The usable spans are the very ones that gaps are found from, so the two agree even where rounding
// decides.
fn Candidates.new(leg: Leg, alternates: [Alternate], limits: Limits) -> Candidates {
  cap = diversion.nearby(leg, limits)
  var usable = List<Candidate>(), in_reach = List<Candidate>(), all = List<Candidate>()
  for airport, alternate in alternates {
    whole = Candidate { airport, point: alternate.point, span: leg.span }
    all.push(whole)
    if not cap.has(alternate.point) { continue }

    to_airport = Diversion { leg, to: alternate.point, limits }
    pieces = to_airport.pieces_in_reach()
    usable += candidates_in(whole, to_airport.open_spans(pieces, alternate.closures))
    in_reach += candidates_in(whole, pieces)
  }

  Candidates { usable: shuffled(usable), in_reach: shuffled(in_reach), all: shuffled(all) }
}

// A plan may well list its airports in the order that's slowest to choose from, which is back along
// the route.
fn shuffled(take candidates: List<Candidate>) -> List<Candidate> {
  var rng = random.new(0)
  rng.shuffle(edit candidates)
  candidates
}

// Returns a part that begins the span. The next part may have the same status and airport.
fn Candidates.first_part(self, leg: Leg, span: Span) -> Part {
  usable = nearest.choose(leg, @usable, span)
  if usable.airport is some(airport) {
    return Part { span: usable.span, status: :covered, airport }
  }

  in_reach = nearest.choose(leg, @in_reach, usable.span)
  if in_reach.airport is some(airport) {
    return Part { span: in_reach.span, status: :closed, airport }
  }

  beyond = nearest.choose(leg, @all, in_reach.span)
  Part { span: beyond.span, status: :out_of_reach, airport: beyond.airport }
}

fn Part.is_like(self, other: Part) -> Bool { @status == other.status and @airport == other.airport }

// Returns the parts in flight order, each as long as it can be.
pub fn divide(flight: Route, alternates: [Alternate], limits: Limits) -> List<Part> {
  var parts = List<Part>()
  for leg in flight.legs {
    candidates = Candidates(leg, alternates, limits)
    var start = leg.span.start
    while start < leg.span.end {
      next = candidates.first_part(leg, Span { start, end: leg.span.end })
      start = next.span.end
      if edit parts.last() is some(last) and last.is_like(next) {
        last.span.end = next.span.end
      } else {
        parts.push(next)
      }
    }
  }

  parts
}
