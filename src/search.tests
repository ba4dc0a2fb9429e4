// Tests the skip shortcut directly, since the proofs take it on trust.
import random
import ./fixtures { anywhere, moments_in, random_leg }

test "an airport that's just in reach from any moment of a leg isn't skipped" (seed: u32) {
  var rng = random.new(seed)
  leg = random_leg(edit rng)

  // The hardest ones are straight ahead of the leg, or straight behind it.
  beyond = each(1e-9, 1e-3, rng.float())
  point = each(
    anywhere(edit rng).point(),
    leg.arc.point_at(-beyond),
    leg.arc.point_at(leg.arc.length + beyond),
  )
  for moment in moments_in(leg.span) {
    nm = sphere.to_nm(sphere.angle_between(leg.point_at(moment), point))
    expect nearby(leg, Limits { speed_knots: 400.0, max_distance_nm: nm, max_minutes: 1e6 })
      .has(point)
  }
}
