// The techniques that an analysis may go without.
//
// Each tightens some bounds, but can also change which sizes a bound is in, and so cost a function
// or its callers their targets. `attempts` then falls back on a simpler method.
pub data Method {
  limits_extremes: Bool,    // A `min` or a `max` is limited by its arguments.
  scouts_twice: Bool,       // A `while` loop may get a second scout.
  finds_widths: Bool,       // A count such as hi - lo may be kept as it is.
  tightens_min: Bool,       // A `min` is also limited by tests, and a call by the `min`'s constant.
  limits_base_cases: Bool,  // A base case's work on lo..hi is limited by its test.
}

pub const full = Method {
  limits_extremes: true,
  scouts_twice: true,
  finds_widths: true,
  tightens_min: true,
  limits_base_cases: true,
}

pub const basic = Method {
  limits_extremes: true,
  scouts_twice: false,
  finds_widths: false,
  tightens_min: false,
  limits_base_cases: false,
}

// Takes `min` and `max` as plain library calls.
pub fn Method.without_extremes(self) -> Method { Method { ..self, limits_extremes: false } }
