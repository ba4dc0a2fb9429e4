// What's proved of the library beyond the claims on its three calls. Nothing here is ever run.
part of coverage

// The rule in the planner's words: no moment within the margin of the arrival is in any closure.
internal proof fn open_means_all_through_the_margin(diversion: Diversion, moment: Moment) {
  spec arrival = diversion.arrival(moment)
  spec margin = diversion.limits.margin_minutes * 60s
  claim diversion.is_open(moment) == every closure in diversion.to.closures {
    every closed: Moment {
      not (closure.from <= closed < closure.until and -margin <= closed - arrival <= margin)
    }
  }
}

// This holds even where rounding decides.
pub proof fn uncovered_stretches_are_the_gaps(
  plan: Plan,
  found: Briefing,
  gaps: [Gap],
  at: Int,
  moment: Moment,
) {
  require brief(plan) returns briefed and identical(briefed, found)
  require find_gaps(plan) returns listed and identical(listed[..], gaps)
  require 0 <= at < found.stretches.size

  spec stretch = found.stretches[at]

  require stretch.start.time <= moment < stretch.end.time

  claim covers(gaps.map(gap => gap.span()), moment) == (stretch.status != :covered)

  spec flight = Route(plan.waypoints)
  spec alternates = plan.alternates()
  spec divided = segments.divide(flight, alternates, plan.limits)
  prove divided[at] == stretch.segment()
  route.some_leg_has(flight.legs, moment)
  segments.segment_picks_nearest_usable(divided, flight, alternates, plan.limits, at, moment)
  prove is_found_covered(flight.legs, alternates, plan.limits, moment)
    == (stretch.status == :covered)
}

spec fn is_nearest_usable(
  airport: Int?,
  leg: Leg,
  alternates: [Alternate],
  limits: Limits,
  moment: Moment,
) -> Bool {
  airport is some(index)
    and alternates.get(index) is some(chosen)
    and Diversion { leg, to: chosen, limits }.is_usable(moment)
    and (not segments.nearest_shortcuts_hold(leg, alternates) or every other in alternates {
      not (Diversion { leg, to: other, limits }.is_usable(moment)
        and nearest.is_nearer(leg, other.point, chosen.point, moment))
    })
}

pub proof fn covered_stretch_has_the_nearest_usable_airport(
  plan: Plan,
  found: Briefing,
  at: Int,
  leg_at: Int,
  moment: Moment,
) {
  require brief(plan) returns briefed and identical(briefed, found)
  require plan.gap_shortcuts_hold(), 0 <= at < found.stretches.size

  spec stretch = found.stretches[at]

  require stretch.status == :covered, stretch.start.time <= moment < stretch.end.time
  require 0 <= leg_at < Route(plan.waypoints).legs.size

  spec leg = Route(plan.waypoints).legs[leg_at]

  require leg.span.has(moment)

  claim is_nearest_usable(stretch.airport?.index, leg, plan.alternates(), plan.limits, moment)

  spec flight = Route(plan.waypoints)
  spec alternates = plan.alternates()
  spec divided = segments.divide(flight, alternates, plan.limits)
  segments.segment_picks_nearest_usable(divided, flight, alternates, plan.limits, at, moment)
  search.found_just_when_usable(leg, alternates, plan.limits, moment)
}

// `after` is the same plan with more closures, which may be anywhere in any airport's list.
pub proof fn closures_never_shorten_a_gap(before: Plan, after: Plan, moment: Moment) {
  require identical(after.limits, before.limits), identical(after.waypoints, before.waypoints)
  require after.airports.size == before.airports.size
  require every at, airport in before.airports {
    identical(after.airports[at].position, airport.position)
      and every closure in airport.closures { after.airports[at].closures.has(closure) }
  }

  claim if find_gaps(before) returns gaps_before
      and find_gaps(after) returns gaps_after
      and before.gap_shortcuts_hold()
      and after.gap_shortcuts_hold()
      and covers(gaps_before.map(gap => gap.span()), moment) {
    covers(gaps_after.map(gap => gap.span()), moment)
  } by {
    prove every leg in Route(before.waypoints).legs {
      if can_divert(leg, after.alternates(), before.limits, moment) {
        can_divert(leg, before.alternates(), before.limits, moment)
      }
    } by {
      closures_never_help(leg, before.alternates(), after.alternates(), before.limits, moment)
    }
  }
}

// `after` has the same airports, each with at least the closures that it had.
internal proof fn closures_never_help(
  leg: Leg,
  before: [Alternate],
  after: [Alternate],
  limits: Limits,
  moment: Moment,
) {
  require after.size == before.size
  require every at, alternate in before {
    identical(after[at].point, alternate.point)
      and every closure in alternate.closures { after[at].closures.has(closure) }
  }

  claim if can_divert(leg, after, limits, moment) { can_divert(leg, before, limits, moment) }
}

// `after` is the same plan with a margin that's at least as large.
pub proof fn larger_margin_never_shortens_a_gap(before: Plan, after: Plan, moment: Moment) {
  require identical(after.waypoints, before.waypoints), identical(after.airports, before.airports)
  require after.limits.only_widens_margin_of(before.limits)

  claim if find_gaps(before) returns gaps_before
      and find_gaps(after) returns gaps_after
      and before.gap_shortcuts_hold()
      and after.gap_shortcuts_hold()
      and covers(gaps_before.map(gap => gap.span()), moment) {
    covers(gaps_after.map(gap => gap.span()), moment)
  } by {
    prove every leg in Route(before.waypoints).legs {
      if can_divert(leg, after.alternates(), after.limits, moment) {
        can_divert(leg, before.alternates(), before.limits, moment)
      }
    } by {
      larger_margin_never_helps(leg, before.alternates(), before.limits, after.limits, moment)
    }
  }
}

internal proof fn larger_margin_never_helps(
  leg: Leg,
  alternates: [Alternate],
  before: Limits,
  after: Limits,
  moment: Moment,
) {
  require after.only_widens_margin_of(before)

  claim if can_divert(leg, alternates, after, moment) {
    can_divert(leg, alternates, before, moment)
  }
}
