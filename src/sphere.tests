fn point(lat: Latitude, lon: Longitude) -> Point { Position { lat, lon }.point() }

fn arc(start: Point, end: Point) -> Arc { Arc.between(start, end) else panic("opposite points") }

fn is_at(point: Point, lat: F64, lon: F64) -> Bool {
  position = position_of(point)
  position.lat.is_near(lat, 1e-9) and position.lon.is_near(lon, 1e-9)
}

test "a degree is about 60 nautical miles, across the antimeridian too" {
  expect to_nm(angle_between(point(0.0, 10.0), point(1.0, 10.0))).is_near(60.04054, 1e-5)
  expect to_nm(angle_between(point(0.0, 179.5), point(0.0, -179.5))).is_near(60.04054, 1e-5)
}

test "180 east and 180 west are the same place" { expect point(52.0, 180.0) == point(52.0, -180.0) }

test "an arc takes the short way over the antimeridian, or over a pole" {
  pacific = arc(point(0.0, 170.0), point(0.0, -170.0))
  expect pacific.length.to_degrees().is_near(20.0, 1e-9)
  expect is_at(pacific.point_at(pacific.length * 0.75), 0.0, -175.0)

  polar = arc(point(80.0, 30.0), point(80.0, -150.0))
  expect is_at(polar.point_at(polar.length * 0.75), 85.0, -150.0)
}

test "no arc joins opposite points" {
  expect Arc.between(point(10.0, 20.0), point(-10.0, -160.0)) is none
  expect Arc.between(point(90.0, 0.0), point(-90.0, 77.0)) is none
  expect Arc.between(point(10.0, 20.0), point(-10.0001, -160.0)) is not none
}

test "an approach says where a point is abeam, and how far off" {
  approach = arc(point(0.0, 0.0), point(0.0, 50.0)).approach(point(-7.0, -20.0))
  expect approach.along.to_degrees().is_near(340.0, 1e-9)
  expect approach.offset.to_degrees().is_near(7.0, 1e-9)
}

test "an arc ends within a micrometer of its second point" (a: Position, b: Position) {
  path = Arc.between(a.point(), b.point()) else {
    expect to_nm(angle_between(a.point(), b.point())) > 10_807.0
    return
  }

  expect to_nm(angle_between(path.point_at(path.length), b.point())) * 1852.0 < 1e-6
}

test "any position comes back from its vector" (position: Position) {
  expect angle_between(position_of(position.point()).point(), position.point()) < 1e-14
}

type Share = F64 where 0.0 <= it <= 1.0

test "an arc's surroundings hold every point that's near enough" (
  a: Position,
  b: Position,
  other: Position,
  share: Share,
) {
  path = Arc.between(a.point(), b.point()) else return
  on_path = path.point_at(path.length * share)
  expect path.surroundings(angle_between(on_path, other.point())).has(other.point())
  expect path.surroundings(0.0).has(on_path)
}

test "surroundings of the whole globe hold the point opposite the arc" (a: Position, b: Position) {
  path = Arc.between(a.point(), b.point()) else return
  expect path.surroundings(pi).has(-path.point_at(path.length / 2.0))
}

test "an arc's surroundings leave out what's far away" {
  expect not arc(point(0.0, 0.0), point(0.0, 10.0)).surroundings(0.1).has(point(0.0, 16.0))
}
