import random
import ./sphere { Position }

fn span(start: Int, length: Int) -> Span {
  Span { start: Moment.epoch() + start * 1us, end: Moment.epoch() + (start + length) * 1us }
}

fn roster_of(spans: [Span]) -> Roster {
  point = Position { lat: 0.0, lon: 0.0 }.point()
  Roster(spans.map(span => Candidate { airport: 0, point, span }))
}

fn Roster.positions_to_see(edit self, span: Span) -> List<Int> {
  var positions = List<Int>(), at = 0
  while @next(at, span) is some(next) {
    positions.push(next)
    at = next + 1
  }

  positions
}

test "just the batches with somebody present are seen, whatever was asked before" (seed: u32) {
  var rng = random.new(seed)
  var roster =
    roster_of(List.filled_by(rng.below(200), _ => span(rng.below(300), rng.between(1, 4))))
  spans = roster.candidates.map(each => each.span)
  for _ in 0..30 {
    asked = span(rng.below(300), rng.between(1, 4))
    expect roster.positions_to_see(asked) == List.filled_by(spans.size, at => at).filter(at => {
      spans[at.round_down(batch_size)..].first_items(batch_size)
        .any(each => not each.overlap(asked).is_empty())
    })

    rest = span(rng.below(300), 300)
    first = spans
      .map(each => each.overlap(rest))
      .filter(part => not part.is_empty())
      .map(part => part.start)
      .min()
    expect roster.quiet_start_of(rest) == Span { start: rest.start, end: first else rest.end }
  }
}
