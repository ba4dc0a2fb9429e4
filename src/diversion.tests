// Tests the cut shortcut directly, since the proofs take it on trust. A misplaced cut shows in the
// gaps only if a limit or a closure falls just beside it, but here it shows for any airport.
import random
import ./fixtures { anywhere, moments_in, moves_one_way, random_leg, reaching }

test "between two cuts, the distance and the arrival each move only one way" (seed: u32) {
  var rng = random.new(seed)
  leg = random_leg(edit rng)
  ratio = each(0.01, 0.3, 0.7, 0.99, 1.0, 1.5)
  limits = Limits { ..reaching(180.0), speed_knots: leg.speed_knots() * ratio }
  alternate = Alternate { point: anywhere(edit rng).point(), closures: [] }
  diversion = Diversion { leg, to: alternate, limits }
  for piece in diversion.pieces() {
    moments = moments_in(piece)
    expect moves_one_way(moments.map(at => diversion.distance_nm(at) * 1852.0), 25e-9)
    expect moves_one_way(
      moments.map(at => F64((diversion.arrival(at) - piece.start).micros())),
      1.0,
    )
  }
}
