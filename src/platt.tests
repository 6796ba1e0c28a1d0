import ./samples { repeated }

fn fitted(samples: [Sample]) -> Curve { fit(samples) else panic("there are samples") }

expect fit([]) is none

test "with two distinct scores, the curve meets the mean target of each, at any scale" {
  (low, high) =
    each((0.0, 1.0), (-3e-300, 5e-300), (1e9, 1e9 + 1000.0), (-F64.max_value(), F64.max_value()))

  // There are 8 of each label, so the targets are 0.1 and 0.9.
  curve = fitted(repeated(low, 2, 6) + repeated(high, 6, 2))
  expect curve.probability(low) == 0.3
  expect curve.probability(high) == 0.7
}

test "two scores that are neighboring floats get their own probabilities" {
  (low, high) = each((0.3, 0.30000000000000004), (0.9999999999999999, 1.0))
  curve = fitted(repeated(low, 2, 6) + repeated(high, 6, 2))
  expect (curve.probability(low), curve.probability(high)) == (0.3, 0.7)
}

test "scores that separate the labels perfectly don't give certainty" {
  curve = fitted(repeated(0.0, 0, 998) + repeated(1.0, 8, 0))
  expect curve.probability(0.0) == 0.001
  expect curve.probability(1.0) == 0.9
}

test "the curve is flat if the scores fall with the label, or say nothing about it" {
  curve = fitted(
    each(
      repeated(0.0, 6, 2) + repeated(1.0, 2, 6),
      repeated(0.0, 4, 4) + repeated(1.0, 4, 4),
      repeated(7.0, 8, 8),
    )
  )

  expect curve.is_flat()
  expect curve.probability(each(-1e9, 0.0, 1e9)) == 0.5
}

test "the curve is flat if all the labels are the same" (scores: List<i8>, is_positive: Bool) {
  if scores.is_empty() { return }
  curve = fitted(scores.map(score => Sample { score: F64(score), is_positive }))
  other_label = 1.0 / F64(scores.size + 2)
  expected = if is_positive { 1.0 - other_label } else { other_label }
  expect curve.is_flat()
  expect F64(curve.probability(0.0)).is_near(expected, 1e-6)
}

test "rounding error isn't taken for a slope" {
  expect fitted(repeated(0.0, 0, 2) + repeated(-1.0, 0, 1)).is_flat()
}

test "one far score doesn't end the fit early" {
  set_time_limit(120s)
  bulk = repeated(0.0, 40_000, 160_000) + repeated(1.0, 160_000, 40_000)
  curve = fitted(bulk + repeated(6e9, 1, 0))

  // The far score is half as far out as one that flattens the curve, so half of 0.6 is left.
  expect F64(curve.probability(1.0) - curve.probability(0.0)).is_near(0.3, 1e-4)
}

// Finds where a rising function crosses 0.
fn crossing(from: F64, to: F64, f: fn(F64) -> F64) -> F64 {
  var low = from, high = to
  for _ in 0..56 {
    middle = (low + high) / 2.0
    if f(middle) > 0.0 { high = middle } else { low = middle }
  }

  low
}

fn logistic(x: F64) -> F64 { 1.0 / (1.0 + (-x).exp()) }

// Samples that are all the same.
data Group { sample: Sample, size: Size }

fn groups_of(pairs: [(i8, Bool)], size: Size) -> List<Group> {
  pairs.map(((score, is_positive)) => Group {
    sample: Sample { score: F64(score), is_positive },
    size,
  })
}

// A slow model of the fit for whole scores, most of them small. It solves the likelihood's
// equations by bisection, and returns each group's probability.
fn model_probabilities(groups: [Group]) -> List<F64> {
  slope = crossing(0.0, 20.0, guess => {
    intercept = model_intercept(groups, guess)
    groups.sum(group => group.sample.score * model_error(groups, group, intercept, guess))
  })

  intercept = model_intercept(groups, slope)
  groups.map(group => logistic(intercept + slope * group.sample.score))
}

fn model_intercept(groups: [Group], slope: F64) -> F64 {
  crossing(-3000.0, 3000.0, guess => groups.sum(one => model_error(groups, one, guess, slope)))
}

fn model_error(groups: [Group], group: Group, intercept: F64, slope: F64) -> F64 {
  alike = count_labeled(groups, group.sample.is_positive)
  target = (if group.sample.is_positive { alike + 1.0 } else { 1.0 }) / (alike + 2.0)
  F64(group.size) * (logistic(intercept + slope * group.sample.score) - target)
}

fn count_labeled(groups: [Group], label: Bool) -> F64 {
  groups.sum(group => if group.sample.is_positive == label { F64(group.size) } else { 0.0 })
}

fn expect_model_fit(groups: [Group]) {
  curve = fitted(groups.flat_map(group => List.filled(group.size, group.sample)))
  for at, expected in model_probabilities(groups) {
    expect (F64(curve.probability(groups[at].sample.score)) - expected).abs() <= 0.51e-6
  }
}

type FewPairs = List<(i8, Bool)> where 1 <= it.size <= 12

test "the fit matches a slow model" (pairs: FewPairs) { expect_model_fit(groups_of(pairs, 1)) }

// The loss is at its most level where a far score only just fails to flatten the curve. So the far
// score is drawn on both sides of that point, from very near it to a long way off.
test "the fit matches the model, wherever a far score is" (
  pairs: FewPairs,
  nearness: u8,
  is_beyond: Bool,
  is_positive: Bool,
) {
  bulk = groups_of(pairs, 500)
  alike = count_labeled(bulk, is_positive)
  share = alike / F64(500 * bulk.size)
  pull = bulk.sum(group => {
    is_alike = group.sample.is_positive == is_positive
    500.0 * group.sample.score * (if is_alike { 1.0 - share } else { -share })
  })

  ratio = 1.0 + F64(2).powi(6 - Int(nearness % 24))
  score = (pull * alike * (if is_beyond { ratio } else { 1.0 / ratio })).round()
  expect_model_fit(bulk + [Group { sample: Sample { score, is_positive }, size: 1 }])
}

test "any finite scores give a curve that's right on average" (pairs: List<(F64, Bool)>) {
  samples = pairs
    .filter(((score, _)) => score.is_finite())
    .map(((score, is_positive)) => Sample { score, is_positive })
  curve = fit(samples) else return

  placed = samples.map(sample => Group {
    sample: Sample { ..sample, score: curve.axis.position(sample.score) },
    size: 1,
  })

  error = placed.sum(group => model_error(placed, group, curve.intercept, curve.slope))
  expect error.abs() <= 1e-6
}

// Any curve is the best one for points whose targets are on it. Such points can pose the problems
// of millions of records: a step that overshoots until some points have no say in the Hessian, and
// a curve whose whole rise is in a tiny part of the axis, far from its center.
test "the fit finds a known curve from any start, wherever it rises" (
  start: (i16, i16),
  place: i8,
  narrowness: u8,
  rise: u8,
  has_far_point: Bool,
) {
  middle = F64(place) / 256.0
  width = F64(2).powi(-1 - Int(narrowness % 28))
  slope = (1.0 + F64(rise) / 32.0) / width
  var positions: List<F64> = [middle - width, middle + width]
  if has_far_point { positions.push(-1.0) }
  points =
    positions.map(position => Point { position, target: logistic(slope * (position - middle)) })

  found = minimize_loss(points, [F64(start.0), F64(start.1)])
  for point in points {
    expect (logistic(found[0] + found[1] * point.position) - point.target).abs() <= 1e-7
  }
}

// Only the scores' distances from each other matter. So the units here are as small as the step
// from one float to the next.
test "probabilities stay the same when the scores are shifted and scaled" (
  pairs: FewPairs,
  shift_bits: u8,
  is_negative: Bool,
  scale_bits: i16,
) {
  shift = F64(2).powi(Int(shift_bits) % 53) * (if is_negative { -1.5 } else { 1.5 })
  scale = F64(2).powi(Int(scale_bits) % 970)
  plain = pairs.map(((score, is_positive)) => Sample { score: F64(score), is_positive })
  changed = plain.map(sample => Sample { ..sample, score: (sample.score + shift) * scale })
  before = fitted(plain)
  after = fitted(changed)
  for at, sample in plain {
    expect after.probability(changed[at].score) == before.probability(sample.score)
  }
}
