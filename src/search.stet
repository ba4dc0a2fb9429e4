// The search over every airport and every leg, for the moments at which no airport is usable.
//
// Its claims say what it finds, which holds even where rounding decides. `found_just_when_usable`
// is the one link from that to what's true.
import ./airports { Alternate }
import ./diversion { Diversion }
import ./limits { Limits }
import ./route { Leg, Route }
import ./spans { Span, are_apart, covers }
import ./sphere { Cap }

// Returns the spans of the flight in which no airport is found usable.
pub fn uncovered_spans(flight: Route, alternates: [Alternate], limits: Limits) -> List<Span> {
  claim are_apart(result, flight.span)
  claim every moment: Moment {
    covers(result, moment)
      == (flight.span.has(moment) and not is_found_covered(flight.legs, alternates, limits, moment))
  }

  // Each leg's spans are joined up at once, so that those of every leg aren't all kept.
  var covered = List<Span>()
  for at, leg in flight.legs {
    invariant every moment: Moment {
      covers(covered, moment) == is_found_covered(flight.legs[..at], alternates, limits, moment)
    }

    covered += leg.span.shared_with(usable_spans(leg, alternates, limits))
  }

  flight.span.without(covered)
}

// Returns when each airport is usable during the leg. The spans overlap, and are in no order.
fn usable_spans(leg: Leg, alternates: [Alternate], limits: Limits) -> List<Span> {
  claim every moment: Moment {
    covers(result, moment) == any each in alternates { is_found_usable(each, leg, limits, moment) }
  }

  cap = nearby(leg, limits)
  var usable = List<Span>()
  for at, alternate in alternates {
    invariant every moment: Moment {
      covers(usable, moment)
        == any each in alternates[..at] { is_found_usable(each, leg, limits, moment) }
    }

    if not cap.has(alternate.point) { continue }
    usable += Diversion { leg, to: alternate, limits }.usable_spans()
  }

  usable
}

// Returns the part of the globe outside which an airport is skipped.
pub fn nearby(leg: Leg, limits: Limits) -> Cap {
  leg.arc.surroundings(sphere.to_angle(limits.reach_nm()))
}

// Says that the search finds the airport usable, whether or not its shortcuts hold.
pub spec fn is_found_usable(
  alternate: Alternate,
  leg: Leg,
  limits: Limits,
  moment: Moment,
) -> Bool {
  opaque
  if not nearby(leg, limits).has(alternate.point) { return false }
  diversion = Diversion { leg, to: alternate, limits }
  if diversion.usable_spans() returns _ { return covers(diversion.usable_spans(), moment) }

  // A search that panics gives no answer, so no claim is about this case. Giving it the true one
  // saves every caller from having to show that the search returned.
  diversion.is_usable(moment)
}

pub spec fn is_found_covered(
  legs: [Leg],
  alternates: [Alternate],
  limits: Limits,
  moment: Moment,
) -> Bool {
  any leg in legs {
    leg.span.has(moment) and any each in alternates { is_found_usable(each, leg, limits, moment) }
  }
}

// Says that the aircraft is on this leg, and that some airport is usable.
pub spec fn can_divert(leg: Leg, alternates: [Alternate], limits: Limits, moment: Moment) -> Bool {
  leg.span.has(moment)
    and any alternate in alternates { Diversion { leg, to: alternate, limits }.is_usable(moment) }
}

// The skip shortcut in README.md, for an airport that isn't nearby. It's tested and not proved.
spec fn skip_shortcut_holds(diversion: Diversion) -> Bool {
  every moment: Moment {
    not (diversion.leg.span.has(moment) and diversion.is_in_reach(moment))
  }
}

// The two shortcuts that the gaps rest on. Choosing an airport takes two more, in nearest.stet.
pub spec fn gap_shortcuts_hold(leg: Leg, alternates: [Alternate], limits: Limits) -> Bool {
  every alternate in alternates {
    diversion = Diversion { leg, to: alternate, limits }
    if nearby(leg, limits).has(alternate.point) {
      diversion.cut_shortcut_holds()
    } else {
      skip_shortcut_holds(diversion)
    }
  }
}

pub proof fn found_just_when_usable(
  leg: Leg,
  alternates: [Alternate],
  limits: Limits,
  moment: Moment,
) {
  require gap_shortcuts_hold(leg, alternates, limits), leg.span.has(moment)

  claim every each in alternates {
    is_found_usable(each, leg, limits, moment)
      == Diversion { leg, to: each, limits }.is_usable(moment)
  }
}

pub proof fn found_covered_just_when_it_can_divert(
  legs: [Leg],
  alternates: [Alternate],
  limits: Limits,
) {
  require every leg in legs { gap_shortcuts_hold(leg, alternates, limits) }

  claim every moment: Moment {
    is_found_covered(legs, alternates, limits, moment)
      == any leg in legs { can_divert(leg, alternates, limits, moment) }
  } by {
    prove every leg in legs {
      can_divert(leg, alternates, limits, moment)
        == (leg.span.has(moment)
          and any each in alternates { is_found_usable(each, leg, limits, moment) })
    } by {
      if leg.span.has(moment) { found_just_when_usable(leg, alternates, limits, moment) }
    }
  }
}
