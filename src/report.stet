// The command's two ways of showing gaps: for a person, and as JSON.
import json { Json }
import ./coverage { Gap, RoutePoint }

pub fn as_text(gaps: [Gap]) -> Text {
  if gaps.is_empty() {
    return "No gaps: a usable airport is within both limits all the way.\n"
  }

  var text = "{gaps.size.with_noun("gap", "gaps")} in diversion coverage\n"
  for at, gap in gaps {
    text.add("\nGap {at + 1}: {duration_text(gap.duration())}, {gap.length_nm().to_fixed(3)} nm\n")
    text.add("  from {point_text(gap.start)}\n")
    text.add("  to   {point_text(gap.end)}\n")
  }

  text
}

// Every microsecond is shown, so that the shortest gap doesn't read as nothing.
fn duration_text(duration: Duration) -> Text {
  minutes = duration / 1m
  seconds = (duration - minutes * 1m).float_seconds()
  "{minutes} min {seconds.to_fixed(6)} s"
}

fn point_text(point: RoutePoint) -> Text {
  when = time_text(point.time)
  lat = degrees_text(point.position.lat, "N", "S")
  lon = degrees_text(point.position.lon, "E", "W")
  "{when}  {lat} {lon}  {point.flown_nm.to_fixed(3)} nm along the route"
}

// It starts from the Moment's own text, since std/time would clamp the year to 0 through 9999.
fn time_text(time: Moment) -> Text {
  text = "{time}"
  (seconds, some(fraction)) =
    text.trim_suffix("Z").cut('.') else panic("a Moment's text always has a fraction")
  "{seconds}.{fraction.pad_end(6, '0')}Z"
}

// It's rounded first, so that a point on the equator isn't put in the south by its last bit.
fn degrees_text(degrees: F64, positive: Str, negative: Str) -> Text {
  rounded = degrees.round_to(6)
  "{rounded.abs().to_fixed(6)}{if rounded < 0.0 { negative } else { positive }}"
}

data JsonReport is Json { gaps: List<Gap> }

pub fn as_json(gaps: [Gap]) -> Text { json.pretty(json.encode(JsonReport { gaps })) + "\n" }
