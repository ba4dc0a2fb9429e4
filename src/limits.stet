// How far and how long a diversion may be, and the margin that's kept around its arrival.
import json { Json }

pub type Positive = F64 where it > 0.0 and it.is_finite(), "must be a finite number above 0"

pub type MarginMinutes = Int where 0 <= it <= 1440, "must be a whole number from 0 to 1440"

pub data Limits {
  speed_knots: Positive,  // The ground speed of a diversion.
  max_distance_nm: Positive,
  max_minutes: Positive,
  margin_minutes: MarginMinutes = 0,  // An airport has to be open this long either side of arrival.
}

pub Limits is Json { omits_defaults = true }

internal fn Limits.margin(self) -> Duration { @margin_minutes * 1m }

// Being exactly at a limit counts as within it. This micrometer keeps rounding, which is some
// nanometers, from deciding otherwise.
const tolerance_nm = 1e-6 / 1852.0

// The farthest that an airport can be and meet both limits. Neither distance can be a NaN, but with
// plain `min`, `stet add` would warn the library's users that one might.
internal fn Limits.reach_nm(self) -> F64 {
  by_distance = @max_distance_nm + tolerance_nm
  by_time = @speed_knots * (@max_minutes / 60.0) + tolerance_nm
  by_distance.min_ignoring_nan(by_time)
}

pub spec fn Limits.only_widens_margin_of(self, before: Limits) -> Bool {
  @margin_minutes >= before.margin_minutes
    and identical(self, Limits { ..before, margin_minutes: @margin_minutes })
}
