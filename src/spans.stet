// Stretches of time, and what's left of one when others are taken away. All of it is exact, since a
// Moment is a whole number of microseconds.

// The moments from `start` up to, but not including, `end`. It's empty unless `start` comes first.
pub data Span { start: Moment, end: Moment }

pub fn Span.has(self, moment: Moment) -> Bool { @start <= moment < @end }

pub fn Span.is_empty(self) -> Bool { @end <= @start }

pub spec fn covers(spans: [Span], moment: Moment) -> Bool {
  any span in spans { span.start <= moment < span.end }
}

// Says that the spans are in order within `whole`, that none is empty, and that no two touch.
pub spec fn are_apart(spans: [Span], whole: Span) -> Bool {
  (every span in spans { whole.start <= span.start < span.end <= whole.end })
    and every i in 1..spans.size { spans[i - 1].end < spans[i].start }
}

// Returns the parts of `whole` that are in none of `others`, which may overlap and be in any order.
pub fn Span.without(self, take others: List<Span>) -> List<Span> {
  claim are_apart(result, self)
  claim every moment: Moment {
    covers(result, moment) == (@has(moment) and not covers(old others, moment))
  }

  others.sort_by_int(other => other.start.micros())
  var parts = List<Span>(), from = @start
  for at, other in others {
    invariant from >= @start and are_apart(parts, self)
    invariant every part in parts { part.end < from }
    invariant every moment: Moment {
      covers(parts, moment) == (@has(moment) and moment < from and not covers(others, moment))
    }

    invariant every done in others[..at] { done.is_empty() or done.end <= from }

    if other.is_empty() { continue }
    part = Span { start: from, end: min(other.start, @end) }
    if not part.is_empty() { parts.push(part) }
    from = max(from, other.end)
  }

  if from < @end { parts.push(Span { start: from, end: @end }) }
  parts
}
