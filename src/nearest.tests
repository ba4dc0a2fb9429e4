import random
import ./fixtures {
  anywhere, eastbound, micrometer_degrees, moments_in, moves_one_way, random_leg, takeoff,
}
import ./route { Route }
import ./sphere { Position }

fn eastbound_leg() -> Leg { Route(eastbound).legs[0] }

fn candidate(
  airport: Int,
  lat: F64,
  lon: F64,
  from: Duration = 0h,
  until: Duration = 2h,
) -> Candidate {
  span = Span { start: takeoff + from, end: takeoff + until }
  Candidate { airport, point: Position { lat, lon }.point(), span }
}

// Returns each change of the choice along `eastbound`, with its time since takeoff.
fn changes_among(candidates: [Candidate]) -> List<(Int?, Duration)> {
  leg = eastbound_leg()
  var found = List<(Int?, Duration)>(), rest = copy leg.span, roster = Roster(candidates)
  while not rest.is_empty() {
    choice = choose(leg, edit roster, rest)
    if found.is_empty() or found[found.size - 1].0 != choice.airport {
      found.push((choice.airport, rest.start - takeoff))
    }

    rest.start = choice.span.end
  }

  found
}

// Returns those changes, and expects the same in each order of up to three candidates.
fn changes(candidates: [Candidate]) -> List<(Int?, Duration)> {
  found = changes_among(candidates)
  for at in 0..candidates.size {
    rotated = candidates[at..] + candidates[..at]
    expect changes_among(rotated) == found and changes_among(rotated.reversed()) == found
  }

  found
}

test "halfway between two airports, the first in the plan is chosen" {
  expect changes([candidate(0, 0.0, 0.0), candidate(1, 0.0, 20.0)]) == [(0, 0h), (1, 1h + 1us)]
  expect changes([candidate(1, 0.0, 0.0), candidate(0, 0.0, 20.0)]) == [(1, 0h), (0, 1h)]
}

test "an airport is chosen only while it's a candidate, even for a microsecond" {
  expect changes([]) == [(none, 0h)]
  expect changes([candidate(0, 9.0, 0.0, 10m, 90m), candidate(1, 0.0, 10.0, 1h, 1h + 1us)])
    == [(none, 0h), (0, 10m), (1, 1h), (0, 1h + 1us), (none, 90m)]
}

test "a tie is measured from the nearest, and not from one airport to the next" {
  ahead = List.filled_by(3, at => candidate(at, 0.0, 30.0 - F64(at) * 0.7 * micrometer_degrees))
  expect changes(ahead[..2]) == [(0, 0h)]
  expect changes(ahead) == [(1, 0h)]

  // The third is never chosen, but it decides between the others.
  briefly = Candidate { ..ahead[2], span: Span { start: takeoff + 30m, end: takeoff + 1h } }
  expect changes([ahead[0], ahead[1], briefly]) == [(0, 0h), (1, 30m), (0, 1h)]
}

test "an airport that's tied at both ends of a leg is chosen where it's nearer by over a tie" {
  found = changes([
    candidate(0, 1.0, 10.0),
    candidate(1, each(1.0, -1.0) * (1.0 - 2.0 * micrometer_degrees), 10.0),
  ])

  // It gains a micrometer from twice as far as the airports are aside, or 1.73 degrees before them.
  expect found.map(((airport, time)) => (airport, time / 1m)) == [(0, 0), (1, 49), (0, 70)]
}

// Returns a point that's from a quarter of the globe away down to under a micrometer.
fn beside(edit rng: random.Rng, point: Point) -> Point {
  (point + anywhere(edit rng).point().scale(0.1.pow(14.0 * rng.float()))).normalize_or_zero()
}

fn random_pair(edit rng: random.Rng, leg: Leg) -> (Point, Point) {
  below = leg.arc.point_at(rng.float() * leg.arc.length)
  a = each(anywhere(edit rng).point(), below, beside(edit rng, below))
  (a, each(anywhere(edit rng).point(), leg.arc.point_at(rng.float() * 7.0), beside(edit rng, a)))
}

// This is the turn shortcut, which the proofs take on trust.
test "on each side of its turn, the difference of two distances moves only one way" (seed: u32) {
  var rng = random.new(seed)
  leg = each(random_leg(edit rng), eastbound_leg())
  (a, b) = random_pair(edit rng, leg)
  for piece in leg.span.cut_at([turning_time(leg, a, b)]) {
    meters = moments_in(piece).map(at => (leg.distance_nm(at, a) - leg.distance_nm(at, b)) * 1852.0)
    expect moves_one_way(meters, 25e-9)
  }
}

// This is the lead shortcut, which they also take on trust.
test "an airport that clearly beats another at two moments beats it between them" (seed: u32) {
  var rng = random.new(seed)
  leg = random_leg(edit rng)
  (a, b) = random_pair(edit rng, leg)
  clear = moments_in(leg.span).filter(at => clearly_beats(a, b, leg.point_at(at)))
  if clear.first() is some(start) and clear.last() is some(last) {
    expect moments_in(Span { start, end: last + 1us }).all(at => beats(leg, a, b, at))
  }
}
