// The command's two ways of showing gaps or a briefing: for a person, and as JSON.
import json { Json }
import ./coverage { Briefing, DiversionLength, Gap, MarginMinutes, RoutePoint, Stretch }

pub fn as_text(gaps: [Gap]) -> Text {
  if gaps.is_empty() {
    return "No gaps: a usable airport is within both limits all the way.\n"
  }

  var text = "{gaps.size.with_noun("gap", "gaps")} in diversion coverage\n"
  for at, gap in gaps {
    text.add("\nGap {at + 1}: {duration_text(gap.duration())}, {gap.length_nm().to_fixed(3)} nm\n")
    text.add("  from {point_text(gap.start)}\n")
    text.add("  to   {point_text(gap.end)}\n")
  }

  text
}

// Every microsecond is shown, so that the shortest gap doesn't read as nothing.
fn duration_text(duration: Duration) -> Text {
  minutes = duration / 1m
  seconds = (duration - minutes * 1m).float_seconds()
  "{minutes} min {seconds.to_fixed(6)} s"
}

fn point_text(point: RoutePoint) -> Text {
  when = time_text(point.time)
  lat = degrees_text(point.position.lat, "N", "S")
  lon = degrees_text(point.position.lon, "E", "W")
  "{when}  {lat} {lon}  {point.flown_nm.to_fixed(3)} nm along the route"
}

// It starts from the Moment's own text, since std/time would clamp the year to 0 through 9999.
fn time_text(time: Moment) -> Text {
  text = "{time}"
  (seconds, some(fraction)) =
    text.trim_suffix("Z").cut('.') else panic("a Moment's text always has a fraction")
  "{seconds}.{fraction.pad_end(6, '0')}Z"
}

// It's rounded first, so that a point on the equator isn't put in the south by its last bit.
fn degrees_text(degrees: F64, positive: Str, negative: Str) -> Text {
  rounded = degrees.round_to(6)
  "{rounded.abs().to_fixed(6)}{if rounded < 0.0 { negative } else { positive }}"
}

data JsonReport is Json { gaps: List<Gap> }

pub fn as_json(gaps: [Gap]) -> Text { json.pretty(json.encode(JsonReport { gaps })) + "\n" }

pub fn briefing_as_json(briefing: Briefing) -> Text { json.pretty(json.encode(briefing)) + "\n" }

pub fn briefing_as_text(briefing: Briefing, margin: MarginMinutes) -> Text {
  var text = as_text(briefing.gaps)
  for at, stretch in briefing.stretches {
    text.add("\nStretch {at + 1}: {heading(stretch, briefing.gaps, margin)}\n")
    if stretch.equal_time_point { text.add("  starts at an equal-time point\n") }
    text.add("  from {point_text(stretch.start)}\n")
    text.add("  to   {point_text(stretch.end)}\n")
    if stretch.longest is some(longest) {
      text.add("  longest diversion: {length_text(longest)}\n")
    }

    if stretch.window is some(window) {
      times = "{time_text(window.earliest)} to {time_text(window.latest)}"
      text.add("  {window_label(margin)}: {times}\n")
    }
  }

  if briefing.longest_covered is some(longest) {
    text.add("\nLongest covered diversion: {length_text(longest)}\n")
  }

  text
}

// The name comes last, so that nothing in it can pass for the status or the gap.
fn heading(stretch: Stretch, gaps: [Gap], margin: MarginMinutes) -> Text {
  gap = gaps.partition_point(each => each.start.time <= stretch.start.time)
  named = stretch.airport else return "out of reach, in Gap {gap}; the plan has no airports"
  airport = "airports[{named.index}], {escaped(named.name)}"
  match stretch.status {
    :covered => "covered by {airport}"
    :closed => "{closed_text(margin)}, in Gap {gap}; the nearest is {airport}"
    :out_of_reach => "out of reach, in Gap {gap}; the nearest is {airport}"
  }
}

table closed_text(margin: MarginMinutes) -> Text {
  0    => "closed on arrival"
  1    => "closed within 1 minute of arrival"
  else => "closed within {margin} minutes of arrival"
}

table window_label(margin: MarginMinutes) -> Text {
  0    => "arrival window"
  else => "arrival window, including the {margin}-minute margin"
}

fn escaped(name: Str) -> Text {
  var text = ""
  for char in name.chars {
    match char {
      '\n' => text.add("\\n")
      '\r' => text.add("\\r")
      '\t' => text.add("\\t")
      _ if char.is_unsafe_to_print() => text.add("\\u\{{Int(char).hex(4)}}")
      else => text.push_char(char)
    }
  }

  text
}

fn length_text(length: DiversionLength) -> Text {
  "{length.nm.to_fixed(3)} nm, {length.minutes.to_fixed(3)} minutes"
}
