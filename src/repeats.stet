// When two entries in a plan are the same airport. Each would cover for the other's closures, and
// so hide gaps.
import ./diversion { Airport }

spec fn same_name(a: Airport, b: Airport) -> Bool {
  a.name.trim_chars(" ").equals_no_case_ascii(b.name.trim_chars(" "))
}

spec fn same_position(a: Airport, b: Airport) -> Bool {
  (here, there) = (a.position, b.position)
  here.lat == there.lat
    and (here.lon == there.lon
      or (here.lon.abs() == 180.0 and there.lon.abs() == 180.0)
      or here.lat.abs() == 90.0)
}

spec fn same_airport(a: Airport, b: Airport) -> Bool { same_name(a, b) or same_position(a, b) }

pub spec fn are_distinct(airports: [Airport]) -> Bool {
  every later in 0..airports.size {
    every earlier in 0..later { not same_airport(airports[earlier], airports[later]) }
  }
}
