// Stretches of time, and what's left of one when others are taken away. All of it is exact, since a
// Moment is a whole number of microseconds.

// The moments from `start` up to, but not including, `end`. It's empty unless `start` comes first.
pub data Span { start: Moment, end: Moment }

pub fn Span.has(self, moment: Moment) -> Bool { @start <= moment < @end }

pub fn Span.is_empty(self) -> Bool { @end <= @start }

// Returns the first moment and the last, unless the span is empty.
pub fn Span.ends(self) -> List<Moment> {
  if @is_empty() { [] } else { [@start, @end - 1us] }
}

pub spec fn covers(spans: [Span], moment: Moment) -> Bool {
  any span in spans { span.start <= moment < span.end }
}

// Says that the spans are in order within `whole`, that none is empty, and that no two touch.
pub spec fn are_apart(spans: [Span], whole: Span) -> Bool {
  (every span in spans { whole.start <= span.start < span.end <= whole.end })
    and every i in 1..spans.size { spans[i - 1].end < spans[i].start }
}

// Returns the parts of `whole` that are in none of `others`, which may overlap and be in any order.
pub fn Span.without(self, take others: List<Span>) -> List<Span> {
  claim are_apart(result, self)
  claim every moment: Moment {
    covers(result, moment) == (@has(moment) and not covers(old others, moment))
  }

  others.sort_by_int(other => other.start.micros())
  var parts = List<Span>(), from = @start
  for at, other in others {
    invariant from >= @start and are_apart(parts, self)
    invariant every part in parts { part.end < from }
    invariant every moment: Moment {
      covers(parts, moment) == (@has(moment) and moment < from and not covers(others, moment))
    }

    invariant every done in others[..at] { done.is_empty() or done.end <= from }

    if other.is_empty() { continue }
    part = Span { start: from, end: min(other.start, @end) }
    if not part.is_empty() { parts.push(part) }
    from = max(from, other.end)
  }

  if from < @end { parts.push(Span { start: from, end: @end }) }
  parts
}

// Returns the parts of the span that are in any of `others`, joined up into as few as can be.
pub fn Span.shared_with(self, take others: List<Span>) -> List<Span> { @without(@without(others)) }

pub fn Span.overlap(self, other: Span) -> Span {
  Span { start: max(@start, other.start), end: min(@end, other.end) }
}

// Says that once the answer to `holds` has changed within the span, it doesn't change back.
pub spec fn changes_at_most_once(span: Span, holds: pure fn(Moment) -> Bool) -> Bool {
  every early: Moment, late: Moment {
    if span.start <= early <= late < span.end and holds(late) == holds(span.start) {
      holds(early) == holds(span.start)
    }
  }
}

// Returns the part of the span where a condition holds, which may be empty. The condition has to
// change at most once, and that moment is found to the microsecond by halving.
pub fn Span.part_where(self, holds: pure fn(Moment) -> Bool) -> Span {
  claim @start <= result.start and result.end <= @end
  claim if changes_at_most_once(self, holds) {
    every moment: Moment { result.has(moment) == (@has(moment) and holds(moment)) }
  }

  // Even if rounding makes the condition flicker, the part ends only where it really changes.
  claim if not result.is_empty() {
    holds(result.start)
      and holds(result.end - 1us)
      and (result.start == @start or not holds(result.start - 1us))
      and (result.end == @end or not holds(result.end))
  }

  if @is_empty() { return self }
  holds_at_first = holds(@start)

  // The change comes after `before`, and no later than `after`.
  var before = @start, after = @end - 1us
  if holds(after) == holds_at_first {
    return if holds_at_first { self } else { Span { start: @start, end: @start } }
  }

  while after - before > 1us {
    invariant @start <= before < after < @end
    invariant holds(before) == holds_at_first and holds(after) != holds_at_first

    middle = before + (after - before) / 2
    if holds(middle) == holds_at_first { before = middle } else { after = middle }
  }

  if holds_at_first { Span { start: @start, end: after } } else { Span { start: after, end: @end } }
}

// Returns a time that should move only one way through the span, with any flicker from rounding
// ironed out. It halves as `part_where` does, so for any deadline, it's on the side of it where
// `part_where` would put this moment.
pub fn Span.steadied(self, moment: Moment, time_at: pure fn(Moment) -> Moment) -> Moment {
  var before = @start, after = @end - 1us
  var at_before = time_at(before), at_after = time_at(after)
  while before < moment < after {
    middle = before + (after - before) / 2
    at_middle = max(min(at_before, at_after), min(time_at(middle), max(at_before, at_after)))
    if middle <= moment {
      before = middle
      at_before = at_middle
    } else {
      after = middle
      at_after = at_middle
    }
  }

  if moment == before { at_before } else { at_after }
}

// Says that the answer to `holds` never changes and changes back on one side of the cut.
pub spec fn changes_once_each_side(
  span: Span,
  cut: Moment,
  holds: pure fn(Moment) -> Bool,
) -> Bool {
  every early: Moment, middle: Moment, late: Moment {
    if span.start <= early <= middle <= late < span.end
        and (late < cut or cut <= early)
        and holds(early) == holds(late) {
      holds(middle) == holds(early)
    }
  }
}

// Returns the first moment at which a condition holds, if any. The condition has to change at most
// once before `cut`, and at most once from then on.
pub fn Span.first_where(self, cut: Moment, holds: pure fn(Moment) -> Bool) -> Moment? {
  claim if result is some(first) { @has(first) and holds(first) }
  claim if changes_once_each_side(self, cut, holds) {
    every moment: Moment {
      if @start <= moment < (result else @end) { not holds(moment) }
    }
  }

  before = Span { start: @start, end: min(cut, @end) }.part_where(holds)
  if not before.is_empty() { return before.start }
  after = Span { start: max(cut, @start), end: @end }.part_where(holds)
  if after.is_empty() { none } else { after.start }
}

// Returns the span in pieces, in order. Cuts that are outside it, or repeated, are ignored.
pub fn Span.cut_at(self, take cuts: List<Moment>) -> List<Span> {
  claim every moment: Moment { covers(result, moment) == @has(moment) }

  cuts.sort_by_int(cut => cut.micros())
  var pieces = List<Span>(), from = @start
  for cut in cuts {
    if from < cut < @end {
      pieces.push(Span { start: from, end: cut })
      from = cut
    }
  }

  pieces + [Span { start: from, end: @end }]
}
