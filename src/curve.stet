// A calibration map: a logistic curve from raw scores to probabilities.
must only panic explicitly

import ./logit
import ./probabilities { Millionths, Probability, steps }

// The curve's log-odds are `intercept + slope * axis.position(x)`, where x is the score on `scale`.
pub data Curve { axis: Axis, intercept: F64, slope: F64, scale: Scale = :raw }

pub type Scale = raw | log_odds

// Whether the score, once it's on this scale, is at least `bound`.
fn Scale.reaches(self, score: F64, bound: F64) -> Bool {
  match self {
    :raw => score >= bound
    :log_odds => logit.reaches(score, bound)
  }
}

// A change of units that keeps the fit's arithmetic in range, whatever the size of the scores. It
// works in halves, since the distance between two floats can overflow.
pub data Axis { center: F64, half_radius: F64 }

pub fn Axis.position(self, score: F64) -> F64 { (score / 2.0 - @center / 2.0) / @half_radius }

// The lowest score that's at this position or beyond it. The nearest one may fall short.
fn Axis.score_from(self, position: F64) -> F64 {
  nearest = (@center / 2.0 + position * @half_radius) * 2.0
  if @position(nearest) < position { nearest.nextafter(F64.infinity()) } else { nearest }
}

pub fn Curve.is_flat(self) -> Bool { @slope == 0.0 }

// Returns the curve's height at this score, to the nearest millionth.
//
// Computing 1 / (1 + exp(-x)) would rely on a rounded `exp` never dipping. This searches the steps
// instead, and only ever compares the score, so rounding can't put two scores out of order.
pub fn Curve.probability(self, score: F64) -> Probability {
  Millionths.units(@highest_step(score, 0, steps))
}

fn Curve.highest_step(self, score: F64, low: Int, high: Int) -> Int {
  require 0 <= low <= high <= steps
  decreases high - low

  claim low <= result <= high

  if low == high { return low }
  middle = (low + high + 1) / 2
  if @scale.reaches(score, @threshold(middle)) {
    @highest_step(score, middle, high)
  } else {
    @highest_step(score, low, middle - 1)
  }
}

// The lowest score, on the curve's scale, whose probability rounds to this step or a higher one. On
// a flat curve, the division makes that an infinity, which every score is on the same side of.
fn Curve.threshold(self, step: Int) -> F64 {
  boundary = F64(step) - 0.5
  log_odds = (boundary / (F64(steps) - boundary)).ln()
  @axis.score_from((log_odds - @intercept) / @slope)
}

// A higher score never gets a lower probability, whatever numbers the fit came up with.
pub proof fn never_decreases(curve: Curve, lower: F64, higher: F64) {
  require lower <= higher

  claim curve.probability(lower) <= curve.probability(higher)

  search_keeps_order(curve, lower, higher, 0, steps)
}

proof fn search_keeps_order(curve: Curve, lower: F64, higher: F64, low: Int, high: Int) {
  require lower <= higher, 0 <= low <= high <= steps
  decreases high - low

  claim curve.highest_step(lower, low, high) <= curve.highest_step(higher, low, high)

  if low < high {
    middle = (low + high + 1) / 2
    search_keeps_order(curve, lower, higher, middle, high)
    search_keeps_order(curve, lower, higher, low, middle - 1)
  }
}
