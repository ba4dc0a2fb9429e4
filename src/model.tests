// Compares the library with a plain reading of the spec, on random plans. The model judges one
// moment at a time, by the textbook formulas in latitude and longitude, and calls none of the
// library.
import random
import ./coverage {
  Airport, Closure, Gap, Limits, MarginMinutes, Plan, Position, Status, Stretch, Waypoint,
  find_gaps,
}
import ./fixtures {
  checked_briefing, gap_times, made_distinct, micrometer_nm, no_gap_shrinks, takeoff,
}

const radius_nm = 3440.069546436285

fn haversine(a: Position, b: Position) -> F64 {
  lats = ((b.lat - a.lat) / 2.0).to_radians().sin().powi(2)
  lons = ((b.lon - a.lon) / 2.0).to_radians().sin().powi(2)
  lats + a.lat.to_radians().cos() * b.lat.to_radians().cos() * lons
}

// One minus the haversine would lose its digits from pole to pole, so that's found as the haversine
// to the opposite point.
fn angle_apart(a: Position, b: Position) -> F64 {
  opposite = Position { lat: -b.lat, lon: wrapped(b.lon + 180.0) }
  2.0 * haversine(a, b).sqrt().atan2(haversine(a, opposite).sqrt())
}

fn bearing(from: Position, to: Position) -> F64 {
  (a, b, east) = (from.lat.to_radians(), to.lat.to_radians(), (to.lon - from.lon).to_radians())
  (east.sin() * b.cos()).atan2(a.cos() * b.sin() - a.sin() * b.cos() * east.cos())
}

fn wrapped(lon: F64) -> F64 { (lon + 180.0).floor_mod(360.0) - 180.0 }

fn moved(from: Position, heading: F64, angle: F64) -> Position {
  lat = from.lat.to_radians()
  up = lat.sin() * angle.cos() + lat.cos() * angle.sin() * heading.cos()
  out = lat.cos() * angle.cos() - lat.sin() * angle.sin() * heading.cos()
  east = angle.sin() * heading.sin()
  Position {
    lat: up.atan2(out.hypot(east)).to_degrees(),
    lon: wrapped(from.lon + east.atan2(out).to_degrees()),
  }
}

fn position_at(waypoints: [Waypoint], moment: Moment) -> Position {
  at = waypoints[1..].find_where(next => moment <= next.time) else panic("the flight is over")
  (from, to) = (waypoints[at], waypoints[at + 1])
  share = (moment - from.time).float_seconds() / (to.time - from.time).float_seconds()
  moved(
    from.position,
    bearing(from.position, to.position),
    share * angle_apart(from.position, to.position),
  )
}

fn flown_nm(waypoints: [Waypoint], moment: Moment) -> F64 {
  var angle = 0.0
  for at, to in waypoints[1..] {
    from = waypoints[at]
    share = (moment - from.time).float_seconds() / (to.time - from.time).float_seconds()
    angle += share.clamp(0.0, 1.0) * angle_apart(from.position, to.position)
  }

  angle * radius_nm
}

// Every distance is taken to be longer by `error_nm`.
fn is_covered(plan: Plan, moment: Moment, error_nm: F64) -> Bool {
  here = position_at(plan.waypoints, moment)
  plan.airports.any(airport => {
    nm = angle_apart(here, airport.position) * radius_nm + error_nm
    status_of(airport, nm, moment, plan.limits) == :covered
  })
}

// The status that a moment would have with only this airport, which is `nm` away.
fn status_of(airport: Airport, nm: F64, moment: Moment, limits: Limits) -> Status {
  minutes = nm / limits.speed_knots * 60.0
  if nm > limits.max_distance_nm or minutes > limits.max_minutes { return :out_of_reach }
  arrival = moment + ((minutes * 60e6).round().to_int() else panic("too long")) * 1us
  margin = limits.margin_minutes * 60s

  // The moment of a closure that's nearest to the arrival is within the margin if any is.
  is_closed = airport.closures.any(closure => {
    (max(closure.from, min(arrival, closure.until - 1us)) - arrival).abs() <= margin
  })

  if is_closed { :closed } else { :covered }
}

// The library may differ from the model only where two micrometers would change the model's answer.
fn agrees(plan: Plan, gaps: [Gap], moment: Moment) -> Bool {
  is_in_gap = gaps.any(gap => gap.start.time <= moment < gap.end.time)
  [0.0, -2e-6, 2e-6].any(meters => is_covered(plan, moment, meters / 1852.0) != is_in_gap)
}

fn between(edit rng: random.Rng, low: F64, high: F64) -> F64 { low + rng.float() * (high - low) }

fn somewhere_near(edit rng: random.Rng, center: Position, degrees: F64) -> Position {
  moved(
    center,
    between(edit rng, 0.0, 360.0).to_radians(),
    between(edit rng, 0.0, degrees).to_radians(),
  )
}

fn flying_time(degrees: F64, knots: F64) -> Duration {
  Duration.from_float_seconds(degrees.to_radians() * radius_nm / knots * 3600.0)
    else panic("too long")
}

// Where a flight begins, and roughly how many degrees its legs and diversions span.
table Scene    | lat: F64 | lon: F64 | degrees: F64 {
  atlantic     | 52.0     | -30.0    | 15.0
  antimeridian | -10.0    | 179.0    | 15.0
  arctic       | 87.0     | 100.0    | 10.0
  south_pole   | -90.0    | -45.0    | 10.0
  local        | 40.0     | 180.0    | 0.2
  worldwide    | 5.0      | 20.0     | 175.0
}

table Style | fewest_legs: Int | most_legs: Int | most_airports: Int {
  short     | 1                | 4              | 4
  long      | 10               | 30             | 16
  on_poles  | 1                | 8              | 6  // Some places are exactly on a pole.
  hairs     | 2                | 12             | 6  // Some waypoints are a hair apart.
}

// Every longitude names the same pole.
fn nearer_pole(edit rng: random.Rng, position: Position) -> Position {
  Position {
    lat: if position.lat < 0.0 { -90.0 } else { 90.0 },
    lon: between(edit rng, -180.0, 180.0),
  }
}

// Returns a place that's from a meter away down to the last bit of a coordinate, or none of it.
fn a_hair_from(edit rng: random.Rng, position: Position) -> Position {
  somewhere_near(edit rng, position, 0.1.powi(rng.between(5, 16)))
}

// Airports lie near the route, and close at about the time that it passes, so most of them matter.
fn random_plan(scene: Scene, style: Style, seed: u32) -> Plan {
  var rng = random.new(seed)
  var waypoints: List<Waypoint> = [
    Waypoint { time: takeoff, position: Position { lat: scene.lat, lon: scene.lon } },
  ]
  for at in 0..rng.between(style.fewest_legs, style.most_legs) {
    from = waypoints[at]
    position = if rng.chance(0.1) {
      from.position
    } else if style == :on_poles and rng.chance(0.4) {
      nearer_pole(edit rng, from.position)
    } else if style == :hairs and rng.chance(0.5) {
      a_hair_from(edit rng, from.position)
    } else {
      somewhere_near(edit rng, from.position, scene.degrees)
    }

    degrees = max(angle_apart(from.position, position).to_degrees(), scene.degrees / 20.0)
    is_brief = style == :hairs and angle_apart(from.position, position) < 1e-6 and rng.chance(0.5)
    duration = if is_brief {
      rng.between(1, 3) * 1us
    } else {
      flying_time(degrees, between(edit rng, 300.0, 600.0))
    }

    waypoints.push(Waypoint { time: from.time + duration, position })
  }

  speed_knots = between(edit rng, 100.0, 550.0)
  longest = flying_time(scene.degrees, speed_knots)
  var airports = List<Airport>()
  for _ in 0..rng.between(1, style.most_airports) {
    abeam = takeoff + (waypoints[waypoints.size - 1].time - takeoff) / 1000 * rng.below(1000)
    passing = position_at(waypoints, abeam)
    position = if style == :on_poles and rng.chance(0.4) {
      nearer_pole(edit rng, passing)
    } else if style == :hairs and rng.chance(0.3) {
      a_hair_from(edit rng, passing)
    } else {
      somewhere_near(edit rng, passing, scene.degrees)
    }

    var closures = List<Closure>()
    for _ in 0..rng.below(8) {
      from = abeam + longest / 1000 * rng.between(-300, 1300)
      closures.push(Closure { from, until: from + longest / 1000 * rng.between(1, 200) })
    }

    airports.push(Airport { name: "test", position, closures })
  }

  limits = Limits {
    speed_knots,
    max_distance_nm: scene.degrees * 60.0 * between(edit rng, 0.2, 1.3),
    max_minutes: longest.float_seconds() / 60.0 * between(edit rng, 0.2, 1.3),
    margin_minutes: if rng.chance(0.5) { 0 } else { rng.between(1, 1 + longest / 10m) },
  }

  Plan { limits, waypoints, airports: made_distinct(airports) }
}

fn with_margin(plan: Plan, margin_minutes: MarginMinutes) -> Plan {
  Plan { ..plan, limits: Limits { ..plan.limits, margin_minutes } }
}

fn landing(plan: Plan) -> Moment { plan.waypoints[plan.waypoints.size - 1].time }

test "a moment is in a gap just when the model finds no usable airport" (scene: Scene, seed: u32) {
  plan = random_plan(scene, each(Style.all), seed)
  gaps = find_gaps(plan)
  for step in 0..400 {
    expect agrees(plan, gaps, takeoff + (landing(plan) - takeoff) / 400 * step)
  }

  // Those steps would pass over a brief leg.
  for at, to in plan.waypoints[1..] {
    expect agrees(plan, gaps, plan.waypoints[at].time) and agrees(plan, gaps, to.time - 1us)
  }
}

fn check_edges(plan: Plan) {
  gaps = find_gaps(plan)
  for edge in gaps.flat_map(gap => [gap.start, gap.end]) {
    expect angle_apart(edge.position, position_at(plan.waypoints, edge.time)) < 1e-11
    expect edge.flown_nm.is_near(flown_nm(plan.waypoints, edge.time), 1e-8)
    if edge.time > takeoff { expect agrees(plan, gaps, edge.time - 1us) }
    if edge.time < landing(plan) { expect agrees(plan, gaps, edge.time) }
  }
}

test "each end of a gap has the model's microsecond, place and distance" (scene: Scene, seed: u32) {
  check_edges(random_plan(scene, each(Style.all), seed))
}

test "an arrival a tenth of a microsecond from a closure's edge is rounded to it" {
  check_edges(with_margin(random_plan(:atlantic, :short, 131075), 0))
}

// Sampling seldom lands in the shortest gaps, so this makes one. It searches the model for the
// earliest or the latest arrival from a leg, and closes the airport for a millisecond either side
// of where that arrival's margin ends.
test "a closure that barely meets the earliest or latest arrival makes a gap" (
  scene: Scene,
  seed: u32,
  wants_earliest: Bool,
) {
  sample = random_plan(scene, each(Style.all), seed)
  waypoints = sample.waypoints[..2]
  position = sample.airports[0].position
  var low = takeoff, high = waypoints[1].time
  while high - low > 1ms {
    third = (high - low) / 3
    is_rising = arrival(waypoints, low + third, position, sample.limits)
      < arrival(waypoints, high - third, position, sample.limits)
    if is_rising == wants_earliest { high -= third } else { low += third }
  }

  margin = sample.limits.margin_minutes * 60s
  extreme = arrival(waypoints, low, position, sample.limits)
    + if wants_earliest { -margin } else { margin }
  closure = Closure { from: extreme - 1ms, until: extreme + 1ms }
  plan = Plan {
    limits: Limits { ..sample.limits, max_distance_nm: 1e9, max_minutes: 1e9 },
    waypoints,
    airports: [Airport { name: "test", position, closures: [closure] }],
  }

  expect find_gaps(plan).any(gap => gap.start.time <= low < gap.end.time)
  check_edges(plan)
}

fn arrival(waypoints: [Waypoint], moment: Moment, to: Position, limits: Limits) -> Moment {
  degrees = angle_apart(position_at(waypoints, moment), to).to_degrees()
  moment + flying_time(degrees, limits.speed_knots)
}

fn turned(position: Position, degrees: F64) -> Position {
  Position { lat: position.lat, lon: wrapped(position.lon + degrees) }
}

fn with_antimeridian_at(plan: Plan, percent: u8) -> Plan {
  crossing = takeoff + (landing(plan) - takeoff) / 100 * (Int(percent) % 101)
  degrees = 180.0 - position_at(plan.waypoints, crossing).lon
  var moved_plan = copy plan
  for edit each in moved_plan.waypoints { each.position = turned(each.position, degrees) }
  for edit each in moved_plan.airports { each.position = turned(each.position, degrees) }
  moved_plan
}

test "turning the globe, to put the antimeridian anywhere on the route, changes no gap" (
  scene: Scene,
  seed: u32,
  percent: u8,
) {
  plan = random_plan(scene, each(Style.all), seed)
  before = find_gaps(plan)
  after = find_gaps(with_antimeridian_at(plan, percent))
  expect after.size == before.size
  for at, gap in before {
    expect (after[at].start.time - gap.start.time).abs() <= 1us
    expect (after[at].end.time - gap.end.time).abs() <= 1us
  }
}

test "adding a closure never removes or shortens a gap" (scene: Scene, seed: u32, choice: u32) {
  var plan = random_plan(scene, each(Style.all), seed), rng = random.new(choice)
  before = gap_times(plan)

  step = (landing(plan) - takeoff) / 1000 + 1us
  from = takeoff + step * rng.between(-200, 1500)
  closure = Closure { from, until: from + step * rng.between(1, 500) }
  edit closures = plan.airports[rng.below(plan.airports.size)].closures
  closures.insert(rng.below(closures.size + 1), closure)

  expect no_gap_shrinks(before, gap_times(plan))
}

test "a larger margin never removes or shortens a gap" (scene: Scene, seed: u32, choice: u32) {
  var rng = random.new(choice)
  plan = random_plan(scene, each(Style.all), seed)
  margin = plan.limits.margin_minutes
  after = gap_times(with_margin(plan, each(margin + 1, rng.between(margin, 1440))))
  expect no_gap_shrinks(gap_times(plan), after)
}

fn distance_nm(plan: Plan, index: Int, moment: Moment) -> F64 {
  angle_apart(position_at(plan.waypoints, moment), plan.airports[index].position) * radius_nm
}

// Says that the stretch has the moment's status and airport, if distances are longer by `error_nm`.
// Within 25 nanometers of a tie's edge, an airport may be on either side of it.
fn is_verdict(plan: Plan, stretch: Stretch, moment: Moment, error_nm: F64) -> Bool {
  chosen = stretch.airport?.index else return false
  indexes = List.filled_by(plan.airports.size, at => at)
  nms = indexes.map(at => distance_nm(plan, at, moment) + error_nm)
  for status in [Status.covered, :closed, :out_of_reach] {
    group =
      indexes.filter(at => status_of(plan.airports[at], nms[at], moment, plan.limits) == status)
    least = group.map(at => nms[at]).min() else continue
    return stretch.status == status
      and group.has(chosen)
      and nms[chosen] - least <= 1.025 * micrometer_nm
      and group.all(at => at >= chosen or nms[at] - least > 0.975 * micrometer_nm)
  }

  false
}

// The status has the same leeway as a gap has in `agrees`.
fn fits(plan: Plan, stretch: Stretch, moment: Moment) -> Bool {
  [0.0, -1.0, -2.0, 2.0].any(error => is_verdict(plan, stretch, moment, error * micrometer_nm))
}

// Returns moments across a stretch, with its first and last, and those on each side of a waypoint.
fn moments_of(plan: Plan, stretch: Stretch, steps: Size = 20) -> List<Moment> {
  (start, end) = (stretch.start.time, stretch.end.time)
  corners = plan.waypoints.flat_map(each => [each.time - 1us, each.time])
  (List.filled_by(steps, step => start + (end - start) / steps * step) + [end - 1us] + corners)
    .filter(moment => start <= moment < end)
    .sorted()
}

test "each moment of a stretch has the model's status and airport" (scene: Scene, seed: u32) {
  plan = random_plan(scene, each(Style.all), seed)
  for stretch in checked_briefing(plan).stretches {
    for moment in moments_of(plan, stretch) { expect fits(plan, stretch, moment) }
  }
}

// Random airports are never this close to a tie, except for an instant.
test "airports that are micrometers apart are chosen as the model says" (scene: Scene, seed: u32) {
  var plan = random_plan(scene, :short, seed), rng = random.new(seed)
  degrees = (each(2.0, 5.0, 1000.0) * micrometer_nm / radius_nm).to_degrees()
  center = plan.airports[0].position
  plan.airports = made_distinct((plan.airports + plan.airports).map(each => Airport {
    ..each,
    position: somewhere_near(edit rng, center, degrees),
  }))

  for stretch in checked_briefing(plan).stretches {
    for moment in moments_of(plan, stretch) { expect fits(plan, stretch, moment) }
  }
}

// Returns the greatest value at any moment of a stretch. It takes moments across the stretch, and
// closes in on a peak between each two of them.
fn peak(plan: Plan, stretch: Stretch, value: fn(Moment) -> F64) -> F64 {
  moments = moments_of(plan, stretch, 4)
  var best = value(moments[0])
  for at, next in moments[1..] {
    var low = moments[at], high = next
    while high - low > 2us {
      third = (high - low) / 3
      if value(low + third) > value(high - third) { high -= third } else { low += third }
    }

    best = max(best, max(value(low + (high - low) / 2), value(next)))
  }

  best
}

test "a stretch has the model's longest diversion and window" (scene: Scene, seed: u32) {
  plan = random_plan(scene, each(Style.all), seed)
  for stretch in coverage.brief(plan).stretches {
    index = stretch.airport?.index else panic("there are airports")
    longest = stretch.longest else panic("it has an airport")
    expect longest.nm.is_near(peak(plan, stretch, at => distance_nm(plan, index, at)), 1e-6)
    expect (stretch.window is none) == (stretch.status != :covered)

    window = stretch.window else continue
    to = plan.airports[index].position
    margin = plan.limits.margin_minutes * 60s
    late = peak(plan, stretch, at => micros_late(plan, at, to, window.latest - margin))
    early = peak(plan, stretch, at => -micros_late(plan, at, to, window.earliest + margin))
    expect late.abs() <= 0.51 and early.abs() <= 0.51
  }
}

// How long after `due` a diversion arrives, with no rounding.
fn micros_late(plan: Plan, moment: Moment, to: Position, due: Moment) -> F64 {
  nm = angle_apart(position_at(plan.waypoints, moment), to) * radius_nm
  F64((moment - due).micros()) + nm / plan.limits.speed_knots * 3600e6
}

test "a stretch starts at an equal-time point just when the model says" (scene: Scene, seed: u32) {
  plan = random_plan(scene, each(Style.all), seed)
  stretches = coverage.brief(plan).stretches
  expect not stretches[0].equal_time_point
  for at, stretch in stretches[1..] {
    both = [stretches[at], stretch].filter_map(each => each.airport?.index)
    are_usable = both.all(index => [stretch.start.time - 1us, stretch.start.time].all(moment => {
      nm = distance_nm(plan, index, moment)
      limits = Limits {
        ..plan.limits,
        max_distance_nm: plan.limits.max_distance_nm + micrometer_nm,
        max_minutes: plan.limits.max_minutes + micrometer_nm / plan.limits.speed_knots * 60.0,
      }

      status_of(plan.airports[index], nm, moment, limits) == :covered
    }))

    expect stretch.equal_time_point == (both[0] != both[1] and are_usable)
  }
}

test "closing every airport outside its windows changes no gap" (scene: Scene, seed: u32) {
  plan = random_plan(scene, each(Style.all), seed)
  expect find_gaps(fixtures.closed_outside_windows(plan)) == find_gaps(plan)
}

test "turning the globe changes no stretch" (scene: Scene, seed: u32, percent: u8) {
  plan = random_plan(scene, each(Style.all), seed)
  before = coverage.brief(plan).stretches
  after = coverage.brief(with_antimeridian_at(plan, percent)).stretches
  expect after.size == before.size
  for at, stretch in before {
    expect after[at].status == stretch.status and after[at].airport == stretch.airport
    expect fits(plan, after[at], after[at].start.time)
      and fits(plan, after[at], after[at].end.time - 1us)
  }
}
