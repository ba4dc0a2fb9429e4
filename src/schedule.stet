// An airport, with its closures arranged so that asking about one arrival doesn't look at them all.
//
// A briefing asks that at each change of airport. The search for gaps asks about a whole piece of a
// leg at once, so it goes through the plain list, and doesn't pay for sorting it.
import ./airports { Alternate, Closure }
import ./diversion { Diversion }
import ./limits { Limits }
import ./route { Leg }

pub type Schedule {
  pub readonly alternate: read Alternate,
  outermost: List<Closure>,  // Enough closures to hold all the rest, in order of both ends.
}
  claim every each in @outermost { @alternate.closures.has(each) }
  claim every each in @alternate.closures { is_inside_any(each, @outermost) }
  claim are_in_order(@outermost)

spec fn is_inside_any(closure: Closure, others: [Closure]) -> Bool {
  any other in others { other.from <= closure.from and closure.until <= other.until }
}

spec fn are_in_order(closures: [Closure]) -> Bool {
  every later in 0..closures.size {
    every earlier in 0..later {
      closures[earlier].from <= closures[later].from
        and closures[earlier].until <= closures[later].until
    }
  }
}

pub fn Schedule.new(alternate: Alternate) -> Schedule {
  claim identical(result.alternate, alternate)

  var sorted = copy alternate.closures, outermost = List<Closure>()
  sorted.sort_by_int(closure => closure.from.micros())
  for at, closure in sorted {
    // A closure that's passed over lies inside one that was kept.
    invariant every done in sorted[..at] { is_inside_any(done, outermost) }
    invariant every kept in outermost { sorted[..at].has(kept) }

    if outermost.last() is some(last) and closure.until <= last.until { continue }
    outermost.push(closure)
  }

  Schedule { alternate, outermost }
}

// Says whether the airport is closed at any moment from `earliest` to `latest`, both included.
fn Schedule.is_closed_within(self, earliest: Moment, latest: Moment) -> Bool {
  claim result == any each in @alternate.closures { each.from <= latest and earliest < each.until }

  at = @outermost.partition_point(each => each.until <= earliest)
  @outermost.get(at) is some(next) and next.from <= latest
}

pub fn Schedule.is_usable_at(self, leg: Leg, limits: Limits, moment: Moment) -> Bool {
  claim result == Diversion { leg, to: @alternate, limits }.is_usable(moment)

  diversion = Diversion { leg, to: @alternate, limits }
  arrival = diversion.arrival(moment)
  diversion.is_in_reach(moment)
    and not @is_closed_within(arrival - limits.margin(), arrival + limits.margin())
}
