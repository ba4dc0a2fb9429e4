// When two entries in a plan are the same airport. Each would cover for the other's closures, and
// so hide gaps.
import ./airports { Airport }

pub type RepeatKind = same_name | same_position | same_name_and_position

// `later` is the index of the first airport that repeats another, and `earlier` is that of the
// first one that it repeats. `kind` says what those two share.
pub data RepeatedAirport { earlier: Int, later: Int, kind: RepeatKind }

pub RepeatedAirport is Shown {
  fn text(self) -> Text {
    what = match @kind {
      :same_name => "the name"
      :same_position => "the position"
      :same_name_and_position => "both the name and the position"
    }

    "airports[{@later}] repeats {what} of airports[{@earlier}]: "
      + "list the airport once, with all of its closures"
  }
}

spec fn same_name(a: Airport, b: Airport) -> Bool {
  a.name.trim_chars(" ").equals_no_case_ascii(b.name.trim_chars(" "))
}

spec fn same_position(a: Airport, b: Airport) -> Bool {
  (here, there) = (a.position, b.position)
  here.lat == there.lat
    and (here.lon == there.lon
      or (here.lon.abs() == 180.0 and there.lon.abs() == 180.0)
      or here.lat.abs() == 90.0)
}

spec fn same_airport(a: Airport, b: Airport) -> Bool { same_name(a, b) or same_position(a, b) }

pub spec fn are_distinct(airports: [Airport]) -> Bool {
  every later in 0..airports.size {
    every earlier in 0..later { not same_airport(airports[earlier], airports[later]) }
  }
}

// Says that no entry before `later` is a repeat, that `earlier` is the first entry that it repeats,
// and that `kind` is all that the two share.
internal spec fn RepeatedAirport.is_first_in(self, airports: [Airport]) -> Bool {
  if not (0 <= @earlier < @later < airports.size) { return false }
  (original, repeat) = (airports[@earlier], airports[@later])
  are_distinct(airports[..@later])
    and (every at in 0..@earlier { not same_airport(airports[at], repeat) })
    and same_name(original, repeat) == (@kind is :same_name | :same_name_and_position)
    and same_position(original, repeat) == (@kind is :same_position | :same_name_and_position)
}

fn name_key(airport: Airport) -> Text { airport.name.trim_chars(" ").lower_ascii() }

// A float can't be a key, but its bits can, once 0 and -0 have the same ones.
fn number_key(degrees: F64) -> u64 {
  if degrees == 0.0 { 0 } else { degrees.bits() }
}

fn position_key(airport: Airport) -> (u64, u64) {
  (lat, lon) = (airport.position.lat, airport.position.lon)
  meridian = if lat.abs() == 90.0 { 0.0 } else if lon == -180.0 { 180.0 } else { lon }
  (number_key(lat), number_key(meridian))
}

// Entries are looked up by their keys, since a large plan has too many pairs to compare.
pub fn first_repeat(airports: [Airport]) -> RepeatedAirport? {
  claim (result is none) == are_distinct(airports)
  claim if result is some(repeat) { repeat.is_first_in(airports) }

  var names = Map<Text, Int>(), positions = Map<(u64, u64), Int>()
  for later, airport in airports {
    invariant are_distinct(airports[..later])
    invariant every done in 0..later {
      names.get(name_key(airports[done])) == done
        and positions.get(position_key(airports[done])) == done
    }

    invariant every key, done in names { 0 <= done < later and key == name_key(airports[done]) }
    invariant every key, done in positions {
      0 <= done < later and key == position_key(airports[done])
    }

    // Each is the first entry with that key, which is this one if the key is new.
    by_name = names.get_or_insert(name_key(airport), later)
    by_position = positions.get_or_insert(position_key(airport), later)
    earlier = min(by_name, by_position)
    if earlier == later { continue }
    kind: RepeatKind = if by_name == by_position {
      :same_name_and_position
    } else if earlier == by_name {
      :same_name
    } else {
      :same_position
    }

    return RepeatedAirport { earlier, later, kind }
  }

  none
}
