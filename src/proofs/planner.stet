// Why a burn's fuel is enough. Throughout, v is the change in speed and e is the exhaust speed.
part of planner

proof fn approximation_errs_high(burned: Int, mass: Int, v: Int, e: Int) {
  require 0 <= burned < mass, v >= 0, e > 0, burned * (2 * e + v) >= 2 * v * mass

  claim covers_rocket_equation(burned, mass, v, e)

  // A burn of twice the exhaust speed would take the whole mass.
  prove v <= 2 * e

  series_is_below_approximation(v, e)
}

// For x up to 2, the series is at most 2x / (2 + x).
proof fn series_is_below_approximation(v: Int, e: Int) {
  require 0 <= v <= 2 * e

  claim 2 * v * series_scale(e) >= scaled_series(v, e) * (2 * e + v)

  // The gap factors into terms that can't be negative.
  prove 2 * v * series_scale(e) - scaled_series(v, e) * (2 * e + v)
    == v * v * v * ((2 * e - v) * (10 * e * e + v * v) + v * v * e)
}
