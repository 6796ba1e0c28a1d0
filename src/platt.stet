// Fits a logistic curve to labeled scores by Platt's method, with Newton steps.
import extra/dual { Dual, Elementary }
import ./curve { Axis, Curve }
import ./samples { Sample }

// A sample in the fit's own terms: its place on the axis, and the probability to aim for.
data Point { position: F64, target: F64 }

// The intercept and the slope.
type Line = [F64; 2]

// The fit ends when a step would reduce the loss by less than this for each sample. It has to be
// tiny: while one far score dominates the Hessian, steps gain as little as 1 / n² for each of n
// samples, though the best curve is still a long way off.
const tolerance = 1e-18

// About how many times longer a step may be than the line that it starts from.
const max_growth = 4.0

// Points where the curve is all but 0 or 1 add nothing to the Hessian, which may leave it singular.
const least_curvature = 1e-100

// Rounding leaves a trace of a slope where there is none. One this small changes no sample's
// probability by a millionth.
const negligible_slope = 1e-9

// Returns the best curve that doesn't decrease, or none if there are no samples.
pub fn fit(samples: [Sample]) -> Curve? uses nothing {
  claim (result is none) == samples.is_empty()

  // However many samples there are, each one is a point of the fit.
  claim before minimize_loss(given, _) { given.size == samples.size }

  if samples.is_empty() { return none }
  axis = axis_around(samples.map(sample => sample.score))
  points = points_on(axis, samples)

  mean = points.sum(point => point.target) / F64(points.size)
  flat = Curve { axis, intercept: (mean / (1.0 - mean)).ln(), slope: 0.0 }
  if points.all(point => point.position == 0.0) { return flat }

  // The loss is convex, so if the best curve of all falls, the best one that doesn't is flat.
  [intercept, slope] = minimize_loss(points, [flat.intercept, 0.0])
  if slope > negligible_slope { Curve { axis, intercept, slope } } else { flat }
}

// Puts the scores between -1 and 1. Their median goes at 0, where floats are finest, so that an
// outlier doesn't squeeze the rest together.
fn axis_around(take scores: List<F64>) -> Axis {
  require not scores.is_empty()

  scores.sort()
  center = scores[scores.size / 2]
  below = center / 2.0 - scores[0] / 2.0
  above = scores[scores.size - 1] / 2.0 - center / 2.0
  half_radius = max(below, above)
  Axis { center, half_radius: if half_radius > 0.0 { half_radius } else { 1.0 } }
}

// Platt's targets stop just short of 0 and 1. So a best curve exists even if the scores separate
// the labels perfectly, or all the labels are the same.
fn points_on(axis: Axis, samples: [Sample]) -> List<Point> {
  claim result.size == samples.size

  positives = samples.count(sample => sample.is_positive)
  high = F64(positives + 1) / F64(positives + 2)
  low = 1.0 / F64(samples.size - positives + 2)
  samples.map(sample => Point {
    position: axis.position(sample.score),
    target: if sample.is_positive { high } else { low },
  })
}

// The cross-entropy between the curve and the targets.
fn loss<T: Elementary>(points: [Point], line: [T; 2]) -> T {
  var total: T = 0.0
  for point in points {
    log_odds = line[0] + line[1] * point.position
    total += softplus(log_odds) - log_odds * point.target
  }

  total
}

// ln(1 + exp(x)), which doesn't overflow.
fn softplus<T: Elementary>(x: T) -> T {
  if x.real() > 0.0 { x + (-x).exp().log1p() } else { x.exp().log1p() }
}

// Each round lowers the loss or is the last.
fn minimize_loss(points: [Point], start: Line) -> Line {
  var line = start
  loop {
    step = newton_step(points, line)
    least = least_gain(F64(points.size), line)
    if step.gain <= least { return moved(line, step.direction, 1.0) }
    line = backtrack(points, line, step, least) else return line
  }
}

// Rounding alone can look like a gain, more so with many points or a large intercept. A fit that
// chased it might never end.
fn least_gain(count: F64, line: Line) -> F64 {
  rounding = F64.epsilon() * (count + line[0].abs())
  count * max(tolerance, rounding * rounding)
}

// `gain` is how fast the loss falls along `direction`, at the step's start.
data Step { direction: Line, gain: F64 }

// The loss's derivatives, for raising the line and for tilting it about `pivot`.
fn derivatives(points: [Point], line: Line, pivot: F64) -> Dual<Dual<F64, 2>, 2> {
  [lift, tilt] = Dual.variables(Dual.variables([0.0, 0.0]))
  loss(points, [lift - tilt * pivot + line[0], tilt + line[1]])
}

fn newton_step(points: [Point], line: Line) -> Step {
  var pivot = 0.0, here = derivatives(points, line, pivot)

  // If the curve rises far from the pivot, floats can't tell a lift from a tilt. So the pivot moves
  // to where it rises.
  if here.d[0].d[1].powi(2) > 0.99 * here.d[0].d[0] * here.d[1].d[1] {
    pivot = here.d[0].d[1] / max(here.d[0].d[0], least_curvature)
    here = derivatives(points, line, pivot)
  }

  // This solves Newton's two equations by elimination.
  [g0, g1] = here.v.d
  h00 = max(here.d[0].d[0], least_curvature)
  h01 = here.d[0].d[1]
  shift = h01 / h00
  tilt = (shift * g0 - g1) / max(here.d[1].d[1] - shift * h01, least_curvature)
  lift = -g0 / h00 - shift * tilt

  // Where the loss is nearly straight, Newton's step is far too long.
  direction = [lift - tilt * pivot, tilt]
  share = min(1.0, max_growth * (1.0 + length(line)) / length(direction))
  Step { direction: moved([0.0, 0.0], direction, share), gain: -share * (g0 * lift + g1 * tilt) }
}

fn length(line: Line) -> F64 { line[0].abs() + line[1].abs() }

// A whole step can overshoot, so this halves it until the loss falls by enough (Armijo's rule).
// Returns none if no part of it helps.
//
// Comparing two losses would lose a small fall in their rounding. But the loss is convex, so over
// each half of the step it falls at least as fast as it does at that half's end.
fn backtrack(points: [Point], line: Line, step: Step, least: F64) -> Line? {
  var share = 1.0, at_end = gain_at(points, line, step.direction, share)
  while share * step.gain > least {
    halfway = gain_at(points, line, step.direction, share / 2.0)
    if (halfway + at_end) / 2.0 > 1e-4 * step.gain { return moved(line, step.direction, share) }
    share /= 2.0
    at_end = halfway
  }

  none
}

// How fast the loss falls along `direction`, after this share of it.
fn gain_at(points: [Point], line: Line, direction: Line, share: F64) -> F64 {
  reached = moved(line, direction, share)
  along = [Dual { v: reached[0], d: [direction[0]] }, Dual { v: reached[1], d: [direction[1]] }]
  -loss(points, along).d[0]
}

fn moved(line: Line, direction: Line, share: F64) -> Line {
  [line[0] + share * direction[0], line[1] + share * direction[1]]
}
