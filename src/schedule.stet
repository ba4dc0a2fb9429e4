// An airport's closures, arranged so that asking about one arrival doesn't look at them all.
import ./airports { Closure }

pub type Schedule {
  pub readonly closures: [Closure],
  outermost: List<Closure>,  // Enough of them to hold all the rest, in order of both ends.
}
  claim every each in @outermost { @closures.has(each) }
  claim every each in @closures { is_inside_any(each, @outermost) }
  claim are_in_order(@outermost)

spec fn is_inside_any(closure: Closure, others: [Closure]) -> Bool {
  any other in others { other.from <= closure.from and closure.until <= other.until }
}

spec fn are_in_order(closures: [Closure]) -> Bool {
  every later in 0..closures.size {
    every earlier in 0..later {
      closures[earlier].from <= closures[later].from
        and closures[earlier].until <= closures[later].until
    }
  }
}

pub fn Schedule.new(closures: [Closure]) -> Schedule {
  claim result.closures == closures

  var sorted = copy closures, outermost = List<Closure>()
  sorted.sort_by_int(closure => closure.from.micros())
  for at, closure in sorted {
    invariant every done in sorted[..at] { is_inside_any(done, outermost) }
    invariant every kept in outermost { sorted[..at].has(kept) }

    if outermost.last() is some(last) and closure.until <= last.until { continue }
    outermost.push(closure)
  }

  Schedule { closures, outermost }
}

// Says whether the airport is closed at any moment from `earliest` to `latest`, both included.
pub fn Schedule.is_closed_within(self, earliest: Moment, latest: Moment) -> Bool {
  claim result == any each in @closures { each.from <= latest and earliest < each.until }

  at = @outermost.partition_point(each => each.until <= earliest)
  @outermost.get(at) is some(next) and next.from <= latest
}
