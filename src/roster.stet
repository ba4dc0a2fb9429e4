// The airports to choose from during one leg, and a quick way past those that can't be chosen yet
// or any more. An airport is listed again each time that it reopens, so the list may be very long,
// with few of its entries present at once.
//
// The list is shuffled, so it can't be sorted by time. It's cut into batches instead, and the
// batches are grouped in nested runs of 1, 2, 4 and so on, as in a Fenwick tree. When a search
// finds nobody in a run, it notes how long that lasts, and later ones skip the run.
import random
import ./spans { Span }
import ./sphere { Point }

// An airport, by its index in the plan, and a span in which it may be chosen.
pub data Candidate { airport: Int, point: Point, span: Span }

const batch_size = 16

// Adding to a Moment stops at the last one that there is.
const end_of_time = Moment.epoch() + Duration.from_seconds(Int.max_value())

// Says that the airport may be chosen at this moment.
pub spec fn offers(candidates: [Candidate], airport: Int, moment: Moment) -> Bool {
  any each in candidates { each.airport == airport and each.span.has(moment) }
}

// Says that none of the candidates at these positions may be chosen during the span.
pub spec fn are_absent(candidates: [Candidate], from: Int, to: Int, span: Span) -> Bool {
  every at, each in candidates {
    if from <= at < to { each.span.overlap(span).is_empty() }
  }
}

pub type Roster {
  pub readonly candidates: List<Candidate>,
  quiet: List<Span>,  // For the run that begins at each batch, a span in which nobody is present.
}
  claim @quiet.size == @candidates.size.ceil_div(batch_size)
  claim every batch, span in @quiet {
    are_absent(@candidates, batch * batch_size, end_of_run(batch) * batch_size, span)
  }

// The candidates are shuffled, since a plan may well list its airports back along the route, which
// is the slowest order for `nearest.choose`. The seed is fixed, so that a plan has only one answer.
pub fn Roster.new(take candidates: List<Candidate>) -> Roster {
  claim every each in result.candidates {
    any original in old candidates { identical(original, each) }
  }

  claim every airport: Int, moment: Moment {
    offers(result.candidates, airport, moment) == offers(old candidates, airport, moment)
  }

  var rng = random.new(0)
  rng.shuffle(edit candidates)
  unknown = Span { start: end_of_time, end: end_of_time }
  Roster { quiet: List.filled(candidates.size.ceil_div(batch_size), unknown), candidates }
}

// Returns the batch after the run that begins at this one.
fn end_of_run(batch: Size) -> Int {
  claim result > batch

  batch + (1 << (batch + 1).trailing_zeros())
}

// Returns the next position to look at, from this one on, or none if there's no more to see. Those
// that it skips are absent all through the span, and the one that it returns may be too.
pub inline fn Roster.next(edit self, from: Size, span: Span) -> Size? {
  claim identical(@candidates, old @candidates)
  claim if result is some(next) { from <= next < @candidates.size }
  claim are_absent(@candidates, from, result else @candidates.size, span)

  if from >= @candidates.size { return none }
  if from % batch_size != 0 { return from }
  :found(batch) = @search(from / batch_size, @quiet.size, span) else return none
  batch * batch_size
}

// Returns the part of the span before anybody is present.
pub fn Roster.quiet_start_of(edit self, span: Span) -> Span {
  claim identical(@candidates, old @candidates)
  claim result.start == span.start and are_absent(@candidates, 0, @candidates.size, result)
  claim if not span.is_empty() and every each in @candidates { not each.span.has(span.start) } {
    span.start < result.end <= span.end
  }

  match @search(0, @quiet.size, Span { start: span.start, end: span.start + 1us }) {
    :found(_) => Span { start: span.start, end: span.start }
    :quiet_until(until) => Span { start: span.start, end: min(until, span.end) }
  }
}

type Search = found(Size) | quiet_until(Moment)

// Searches the runs that begin between two batches, for the first batch with somebody present.
fn Roster.search(edit self, from: Size, to: Int, span: Span) -> Search {
  claim identical(@candidates, old @candidates)
  claim match result {
    :found(batch) => from <= batch < @quiet.size
      and are_absent(@candidates, from * batch_size, batch * batch_size, span)
      and not are_absent(@candidates, 0, @candidates.size, span)
    :quiet_until(until) => (span.is_empty() or span.end <= until)
      and are_absent(@candidates, from * batch_size, to * batch_size, Span {
        start: span.start,
        end: until,
      })
  }

  var batch = from, until = end_of_time
  while batch < min(to, @quiet.size) {
    // Nobody in the batches so far is present before `until`, which is what lets a run be noted.
    invariant are_absent(@candidates, from * batch_size, batch * batch_size, Span {
      start: span.start,
      end: until,
    })

    if @quiet[batch].overlap(span) != span {
      members = @candidates[batch * batch_size..].first_items(batch_size)
      if members.any(each => not each.span.overlap(span).is_empty()) { return :found(batch) }
      own = first_due(members, span.start)
      rest = @search(batch + 1, end_of_run(batch), span)
      :quiet_until(others) = rest else return rest
      @quiet[batch] = Span { start: span.start, end: min(own, others) }
    }

    until = min(until, @quiet[batch].end)
    batch = end_of_run(batch)
  }

  :quiet_until(until)
}

// Returns the first start of any candidate that's present at some time from this moment on.
fn first_due(candidates: [Candidate], moment: Moment) -> Moment {
  claim every each in candidates {
    each.span.overlap(Span { start: moment, end: result }).is_empty()
  }

  claim result == end_of_time or any each in candidates {
    each.span.start == result and max(result, moment) < each.span.end
  }

  var first = end_of_time
  for each in candidates {
    if max(each.span.start, moment) < each.span.end { first = min(first, each.span.start) }
  }

  first
}
