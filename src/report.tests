import time
import ./coverage { Plan, Position, Window }
import ./fixtures { crossing, destination, origin, reaching, takeoff }

fn point(after: Duration, lat: F64, lon: F64, flown_nm: F64) -> RoutePoint {
  RoutePoint { time: takeoff + after, position: Position { lat, lon }, flown_nm }
}

// Returns the latitude and the longitude as they're printed.
fn place_text(lat: F64, lon: F64) -> Text {
  point_text(point(0h, lat, lon, 0.0)).words().list()[1..3].join(" ")
}

test place_text {
  35.77, 140.39         => "35.770000N 140.390000E"
  21.32, -157.92        => "21.320000N 157.920000W"
  -33.946111, 151.17722 => "33.946111S 151.177220E"
  -27.1648, -109.4218   => "27.164800S 109.421800W"
  90.0, 180.0           => "90.000000N 180.000000E"
  -90.0, -180.0         => "90.000000S 180.000000W"
  -0.0000006, -0.000001 => "0.000001S 0.000001W"
  -0.0000004, -1e-15    => "0.000000N 0.000000E"
}

test "a printed place reads back to within half its last digit" (position: Position) {
  [lat, lon] = place_text(position.lat, position.lon).words().list() else panic("not two words")
  expect read_degrees(lat, "N", "S").is_near(position.lat, 5.0001e-7)
  expect read_degrees(lon, "E", "W").is_near(position.lon, 5.0001e-7)
}

fn read_degrees(text: Str, positive: Str, negative: Str) -> F64 {
  if text.strip_suffix(negative) is some(digits) {
    return -(digits.to_float() else panic("{text}"))
  }

  text.strip_suffix(positive)?.to_float() else panic("{text}")
}

const gaps: List<Gap> = [
  Gap { start: point(1us, -10.5, 179.25, 12.0), end: point(2us, -10.5, 179.25, 12.0) },
  Gap { start: point(1h, -20.0, -170.0, 800.25), end: point(3h + 59s, 1.5, -150.0, 2000.0) },
]

test "each gap is printed in turn, and one of a microsecond doesn't read as nothing" {
  expect as_text(gaps) == """
    2 gaps in diversion coverage

    Gap 1: 0 min 0.000001 s, 0.000 nm
      from 2027-01-15T08:00:00.000001Z  10.500000S 179.250000E  12.000 nm along the route
      to   2027-01-15T08:00:00.000002Z  10.500000S 179.250000E  12.000 nm along the route

    Gap 2: 120 min 59.000000 s, 1199.750 nm
      from 2027-01-15T09:00:00.000000Z  20.000000S 170.000000W  800.250 nm along the route
      to   2027-01-15T11:00:59.000000Z  1.500000N 150.000000W  2000.000 nm along the route

    """
}

// Reading the JSON back as Gaps wouldn't notice a field being renamed.
test "the JSON's fields keep the names that other programs read" {
  expected = """
    \{"gaps": [\{
      "start": \{
        "time": "2027-01-15T09:00:00.000Z",
        "position": \{"lat": -20, "lon": -170},
        "flown_nm": 800.25
      },
      "end": \{
        "time": "2027-01-15T11:00:59.000Z",
        "position": \{"lat": 1.5, "lon": -150},
        "flown_nm": 2000
      }
    }]}
    """
  expect as_json(gaps[1..]).words().list().join("") == expected.words().list().join("")
}

test "a time outside the years 0 to 9999 isn't printed as another one" {
  year_0 = Moment.from_seconds(-62_167_219_200)
  year_10_000 = Moment.from_seconds(253_402_300_800)
  expect point_text(point(year_0 - 1h - takeoff, 0.0, 0.0, 0.0))
    .starts_with("-000001-12-31T23:00:00.000000Z  ")
  expect point_text(point(year_10_000 + 20ms - takeoff, 0.0, 0.0, 0.0))
    .starts_with("+010000-01-01T00:00:00.020000Z  ")
}

test closed_text {
  0    => "closed on arrival"
  1    => "closed within 1 minute of arrival"
  2    => "closed within 2 minutes of arrival"
  1440 => "closed within 1440 minutes of arrival"
}

test escaped {
  "Nadi, Faʻaʻā"           => "Nadi, Faʻaʻā"
  "a\nb\r\tc"              => `a\nb\r\tc`
  "\u{0}\u{1b}[2K\u{7f}"   => `\u{0000}\u{001b}[2K\u{007f}`
  "\u{85}\u{2028}\u{202e}" => `\u{0085}\u{2028}\u{202e}`
}

// Returns the arrivals that a reader would work out from a window's line, by taking off the margin
// that it names, if any.
fn arrivals_in(line: Str) -> Window {
  (words, some(times)) = line.cut_text(": ") else panic("{line}")
  margin = (words.words().first_where(word => word.ends_with("-minute"))?.cut('-').0
      else "0").to_int()
    else panic("{line}")
  [earliest, latest] =
    times.split_text(" to ").map(each => time.parse(each) else panic("{line}")) else panic("{line}")
  Window { earliest: earliest + margin * 1m, latest: latest - margin * 1m }
}

test "a window's line is enough to tell the arrivals, whatever the margin" (margin: MarginMinutes) {
  var plan = Plan { limits: reaching(30.0), waypoints: crossing, airports: [origin, destination] }

  arrivals = coverage.brief(plan).stretches.filter_map(stretch => stretch.window)
  plan.limits.margin_minutes = margin
  lines =
    briefing_as_text(coverage.brief(plan), margin).lines().filter(line => line.contains("window"))
  expect arrivals.size == 2 and lines.map(line => arrivals_in(line)) == arrivals
}
