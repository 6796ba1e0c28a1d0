fn fitted(samples: [Sample]) -> Curve { fit(samples) else panic("there are samples") }

fn repeated(score: F64, positives: Size, negatives: Size) -> List<Sample> {
  List.filled(positives, Sample { score, is_positive: true })
    + List.filled(negatives, Sample { score, is_positive: false })
}

expect fit([]) is none

test "with two distinct scores, the curve meets the mean target of each, at any scale" {
  (low, high) =
    each((0.0, 1.0), (-3e-300, 5e-300), (1e9, 1e9 + 1000.0), (-F64.max_value(), F64.max_value()))

  // There are 8 of each label, so the targets are 0.1 and 0.9.
  curve = fitted(repeated(low, 2, 6) + repeated(high, 6, 2))
  expect curve.probability(low) == 0.3
  expect curve.probability(high) == 0.7
}

test "scores that separate the labels perfectly don't give certainty" {
  curve = fitted(repeated(0.0, 0, 998) + repeated(1.0, 8, 0))
  expect curve.probability(0.0) == 0.001
  expect curve.probability(1.0) == 0.9
}

test "the curve is flat if the scores fall with the label, or say nothing about it" {
  curve = fitted(
    each(
      repeated(0.0, 6, 2) + repeated(1.0, 2, 6),
      repeated(0.0, 4, 4) + repeated(1.0, 4, 4),
      repeated(7.0, 8, 8),
    )
  )

  expect curve.is_flat()
  expect curve.probability(each(-1e9, 0.0, 1e9)) == 0.5
}

test "the curve is flat if all the labels are the same" (scores: List<i8>, is_positive: Bool) {
  if scores.is_empty() { return }
  curve = fitted(scores.map(score => Sample { score: F64(score), is_positive }))
  other_label = 1.0 / F64(scores.size + 2)
  expected = if is_positive { 1.0 - other_label } else { other_label }
  expect curve.is_flat()
  expect F64(curve.probability(0.0)).is_near(expected, 1e-6)
}

test "rounding error isn't taken for a slope" {
  expect fitted(repeated(0.0, 0, 2) + repeated(-1.0, 0, 1)).is_flat()
}

test "one far score doesn't end the fit early" {
  bulk = repeated(0.0, 40_000, 160_000) + repeated(1.0, 160_000, 40_000)
  curve = fitted(bulk + repeated(6e9, 1, 0))

  // The far score is half as far out as one that flattens the curve, so half of 0.6 is left.
  expect F64(curve.probability(1.0) - curve.probability(0.0)).is_near(0.3, 1e-4)
}

// Finds where a rising function crosses 0.
fn crossing(from: F64, to: F64, f: fn(F64) -> F64) -> F64 {
  var low = from, high = to
  for _ in 0..56 {
    middle = (low + high) / 2.0
    if f(middle) > 0.0 { high = middle } else { low = middle }
  }

  low
}

fn logistic(x: F64) -> F64 { 1.0 / (1.0 + (-x).exp()) }

// A slow model of the fit for small whole scores. It solves the likelihood's equations by
// bisection, and returns each sample's probability.
fn model_probabilities(samples: [Sample]) -> List<F64> {
  slope = crossing(0.0, 20.0, guess => {
    intercept = model_intercept(samples, guess)
    samples.sum(sample => sample.score * model_error(samples, sample, intercept, guess))
  })

  intercept = model_intercept(samples, slope)
  samples.map(sample => logistic(intercept + slope * sample.score))
}

fn model_intercept(samples: [Sample], slope: F64) -> F64 {
  crossing(-3000.0, 3000.0, guess => samples.sum(one => model_error(samples, one, guess, slope)))
}

fn model_error(samples: [Sample], sample: Sample, intercept: F64, slope: F64) -> F64 {
  alike = F64(samples.count(other => other.is_positive == sample.is_positive))
  target = (if sample.is_positive { alike + 1.0 } else { 1.0 }) / (alike + 2.0)
  logistic(intercept + slope * sample.score) - target
}

type FewPairs = List<(i8, Bool)> where 1 <= it.size <= 12

test "the fit matches a slow model" (pairs: FewPairs) {
  samples = pairs.map(((score, is_positive)) => Sample { score: F64(score), is_positive })
  curve = fitted(samples)
  for at, expected in model_probabilities(samples) {
    expect (F64(curve.probability(samples[at].score)) - expected).abs() <= 0.51e-6
  }
}

test "any finite scores give a curve that's right on average" (pairs: List<(F64, Bool)>) {
  samples = pairs
    .filter(((score, _)) => score.is_finite())
    .map(((score, is_positive)) => Sample { score, is_positive })
  curve = fit(samples) else return

  error = samples.sum(
    sample => model_error(
      samples,
      Sample { ..sample, score: curve.axis.position(sample.score) },
      curve.intercept,
      curve.slope,
    )
  )
  expect error.abs() <= 1e-6
}
