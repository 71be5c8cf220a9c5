// Why a burn's fuel is enough. Throughout, v is the change in speed and e is the exhaust speed.
part of planner

proof fn approximation_errs_high(burned: Int, mass: Int, v: Int, e: Int) {
  require 0 <= burned < mass, v >= 0, e > 0, burned * (2 * e + v) >= 2 * v * mass

  claim covers_rocket_equation(burned, mass, v, e)

  // A burn of twice the exhaust speed would take the whole mass.
  prove v <= 2 * e

  series_is_below_approximation(v, e)
  prove series_scale(e) > 0
  fractions_chain(burned, mass, 2 * v, 2 * e + v, scaled_series(v, e), series_scale(e))
}

// For x up to 2, the series is at most 2x / (2 + x).
proof fn series_is_below_approximation(v: Int, e: Int) {
  require 0 <= v <= 2 * e

  claim 2 * v * series_scale(e) >= scaled_series(v, e) * (2 * e + v)

  spare = 2 * e - v
  mul_nonnegative(spare, 10 * e * e + v * v)
  mul_nonnegative(v * v, e)
  gap = spare * (10 * e * e + v * v) + v * v * e
  mul_nonnegative(v * v * v, gap)
  prove 2 * v * series_scale(e) - scaled_series(v, e) * (2 * e + v) == v * v * v * gap
}

// If a / b >= c / d and c / d >= p / q, then a / b >= p / q.
proof fn fractions_chain(a: Int, b: Int, c: Int, d: Int, p: Int, q: Int) {
  require b > 0, d > 0, q > 0, a * d >= c * b, c * q >= p * d

  claim a * q >= b * p

  mul_monotonic(c * b, a * d, q)
  mul_monotonic(p * d, c * q, b)
  prove a * q * d >= b * p * d
}
