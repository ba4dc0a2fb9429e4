// When, during one leg, the aircraft could divert to an airport.
//
// Two things decide that: the distance to the airport, and the time of arrival there. Neither
// simply rises or falls along a leg. An aircraft that cruises faster than it diverts arrives sooner
// by diverting later, so one closure can block up to three separate stretches. But the places where
// the two turn have formulas, and the leg is cut there. Within each piece a limit, or either end of
// a closure, is crossed at most once, so halving finds every crossing, however close together they
// are.
import math { pi }
import ./airports { Alternate, Closure }
import ./limits { Limits }
import ./route { Leg }
import ./spans { Span, changes_at_most_once, covers }

// The diversions from every point of one leg to one airport.
pub data Diversion { leg: Leg, to: read Alternate, limits: Limits }

fn Diversion.distance_nm(self, moment: Moment) -> F64 { @leg.distance_nm(moment, @to.point) }

pub fn Diversion.is_in_reach(self, moment: Moment) -> Bool {
  // Both limits have to be met, and meeting both is enough. This doesn't use `reach_nm` or
  // `tolerance_nm`, so that it holds them to a micrometer.
  spec nm = @distance_nm(moment)
  spec micrometer = 1e-6 / 1852.0
  claim result
    == (nm <= @limits.max_distance_nm + micrometer
      and nm <= @limits.speed_knots * (@limits.max_minutes / 60.0) + micrometer)

  @distance_nm(moment) <= @limits.reach_nm()
}

// When an aircraft that diverts at this moment gets there, to the nearest microsecond. A flight too
// long for a Duration arrives at the last Moment there is, when every closure is over.
pub fn Diversion.arrival(self, moment: Moment) -> Moment {
  seconds = @distance_nm(moment) / @limits.speed_knots * 3600.0
  moment + (Duration.from_float_seconds(seconds) else Duration.from_seconds(Int.max_value()))
}

// Returns the angles along the leg's great circle at which the distance or the arrival turns.
fn Diversion.turning_angles(self) -> List<F64> {
  approach = @leg.arc.approach(@to.point)
  closest = approach.along
  farthest = closest + pi

  // The arrival turns where the aircraft closes on the airport at just the diversion speed. At an
  // angle x before the closest place, with the airport h aside and d away, cos d = cos h cos x, so
  // it closes at cos h sin x / sin d of its own speed. If that can reach `ratio`, it does so where
  // tan x = ratio sin h / sqrt(cos² h - ratio²), and again as far past the farthest place.
  ratio = @limits.speed_knots / @leg.speed_knots()
  spare = approach.offset.cos().powi(2) - ratio.powi(2)
  if spare <= 0.0 { return [closest, farthest] }
  lead = (ratio * approach.offset.sin()).atan2(spare.sqrt())
  [closest, farthest, closest - lead, farthest + lead]
}

// Returns the leg in pieces, in each of which the distance and the arrival each move only one way.
inline fn Diversion.pieces(self) -> List<Span> {
  @leg.span.cut_at(@turning_angles().filter_map(angle => @leg.time_past(angle)))
}

// Says that the closure begins by the end of the margin after an arrival.
fn Diversion.has_closed(self, moment: Moment, closure: Closure) -> Bool {
  @arrival(moment) + @limits.margin() >= closure.from
}

// Says that the closure isn't over by the start of the margin before an arrival.
fn Diversion.has_not_reopened(self, moment: Moment, closure: Closure) -> Bool {
  @arrival(moment) - @limits.margin() < closure.until
}

spec fn Diversion.misses(self, moment: Moment, closure: Closure) -> Bool {
  margin = @limits.margin_minutes * 60s
  closure.from - @arrival(moment) > margin or @arrival(moment) - closure.until >= margin
}

pub spec fn Diversion.is_open(self, moment: Moment) -> Bool {
  every closure in @to.closures { @misses(moment, closure) }
}

// The spec's rule for one airport, at one moment.
pub spec fn Diversion.is_usable(self, moment: Moment) -> Bool {
  @is_in_reach(moment) and @is_open(moment)
}

// Says that within the piece, the limit and each end of a closure's margin are crossed at most
// once.
spec fn Diversion.crosses_once(self, piece: Span) -> Bool {
  changes_at_most_once(piece, moment => @is_in_reach(moment)) and every closure in @to.closures {
    changes_at_most_once(piece, moment => @has_closed(moment, closure))
      and changes_at_most_once(piece, moment => @has_not_reopened(moment, closure))
  }
}

// The cut shortcut in README.md. It rests on trigonometry in floats, so it's tested and not proved.
pub spec fn Diversion.cut_shortcut_holds(self) -> Bool {
  every piece in @pieces() { @crosses_once(piece) }
}

fn Diversion.reach_in(self, piece: Span) -> Span {
  piece.part_where(moment => @is_in_reach(moment))
}

// Returns the part of each piece from which the airport is in reach, which may be empty. The steps
// of the search are inline, since calling them slows `find_gaps` by 3%.
pub inline fn Diversion.pieces_in_reach(self) -> List<Span> {
  claim result == @pieces().map(piece => @reach_in(piece))

  var pieces = @pieces()
  for edit piece in pieces { piece = @reach_in(piece) }
  pieces
}

// Returns the parts of one piece in reach from which the airport is open all through the margin.
fn Diversion.open_in(self, in_reach: Span) -> List<Span> {
  claim if @crosses_once(in_reach) {
    every moment: Moment {
      covers(result, moment) == (in_reach.has(moment) and @is_open(moment))
    }
  }

  if in_reach.is_empty() { return [] }

  first = @arrival(in_reach.start)
  last = @arrival(in_reach.end - 1us)
  earliest = min(first, last) - @limits.margin()
  latest = max(first, last) + @limits.margin()
  var blocked = List<Span>()
  for at, closure in @to.closures {
    invariant if @crosses_once(in_reach) {
      every moment: Moment {
        if in_reach.has(moment) {
          covers(blocked, moment) == any done in @to.closures[..at] { not @misses(moment, done) }
        }
      }
    }

    if closure.until <= earliest or closure.from > latest { continue }
    has_closed = in_reach.part_where(moment => @has_closed(moment, closure))
    has_not_reopened = in_reach.part_where(moment => @has_not_reopened(moment, closure))
    blocked.push(has_closed.overlap(has_not_reopened))
  }

  in_reach.without(blocked)
}

pub inline fn Diversion.open_spans(self, pieces_in_reach: [Span]) -> List<Span> {
  claim if every piece in pieces_in_reach { @crosses_once(piece) } {
    every moment: Moment {
      covers(result, moment) == (covers(pieces_in_reach, moment) and @is_open(moment))
    }
  }

  pieces_in_reach.flat_map(piece => @open_in(piece))
}

proof fn reach_is_exact(diversion: Diversion, piece: Span) {
  require diversion.crosses_once(piece)

  spec part = diversion.reach_in(piece)
  claim diversion.crosses_once(part)
  claim every moment: Moment {
    part.has(moment) == (piece.has(moment) and diversion.is_in_reach(moment))
  }
}

pub fn Diversion.usable_spans(self) -> List<Span> {
  claim if @cut_shortcut_holds() {
    every moment: Moment {
      covers(result, moment) == (@leg.span.has(moment) and @is_usable(moment))
    }
  }

  in_reach = @pieces_in_reach()
  spec pieces = @pieces()
  prove if @cut_shortcut_holds() {
    (every part in in_reach { @crosses_once(part) }) and every moment: Moment {
      covers(in_reach, moment) == (@leg.span.has(moment) and @is_in_reach(moment))
    }
  } by {
    prove every at, piece in pieces {
      @crosses_once(in_reach[at]) and every moment: Moment {
        in_reach[at].has(moment) == (piece.has(moment) and @is_in_reach(moment))
      }
    } by {
      reach_is_exact(self, piece)
    }
  }

  @open_spans(in_reach)
}

// Returns the distances from some moments of the span on this leg, among which is the greatest.
pub fn Diversion.extreme_distances(self, span: Span) -> List<F64> {
  @pieces().flat_map(piece => piece.overlap(span).ends().map(moment => @distance_nm(moment)))
}

// Returns the arrivals from some moments of the span on this leg, among which are the earliest and
// the latest. The airport has to be in reach all through it. They're the arrivals that `open_in`
// goes by, so a closure beyond their margins blocks nothing, even where rounding decides.
pub fn Diversion.extreme_arrivals(self, span: Span) -> List<Moment> {
  @pieces_in_reach().flat_map(piece => {
    piece.overlap(span).ends().map(end => piece.steadied(end, moment => @arrival(moment)))
  })
}
