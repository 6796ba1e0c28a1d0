import ./samples { repeated }

fn fitted(samples: [Sample]) -> Staircase { fit(samples) else panic("there are samples") }

expect fit([]) is none

test "a score gets the value of the highest fitted score at or below it, or else the lowest's" {
  // There are 8 of each label, so the targets are 0.1 and 0.9.
  stairs = fitted(repeated(3.0, 3, 0) + repeated(1.0, 0, 3) + repeated(2.0, 5, 5))
  expect stairs.probability(each(-F64.max_value(), 1.0, 1.9999999999999998)) == 0.1
  expect stairs.probability(each(2.0, 2.9999999999999996)) == 0.5
  expect stairs.probability(each(3.0, F64.max_value())) == 0.9
  expect not stairs.is_flat()
}

test "the staircase is flat if the labels fall, are all alike, or have just one score" {
  expect fitted(
    each(
      repeated(0.0, 6, 2) + repeated(1.0, 2, 6),
      repeated(0.0, 1, 1) + repeated(1.0, 4, 4),
      repeated(0.0, 3, 0) + repeated(1.0, 2, 0),
      repeated(0.0, 0, 3) + repeated(1.0, 0, 2),
      repeated(7.0, 0, 8) + repeated(7.0, 8, 0),
      repeated(-0.0, 0, 8) + repeated(0.0, 8, 0),
    )
  ).is_flat()
}

test "a rise that's lost in rounding leaves the staircase flat" {
  stairs = fitted(repeated(0.0, 1999, 2000) + repeated(1.0, 2000, 2001))
  expect stairs.is_flat()
  expect stairs.probability(each(0.0, 1.0)) == 0.499875
}

test "an exact half of a millionth goes up" {
  // 1 / 128 is 0.0078125, and 1 / 640 is 0.0015625, which no float equals.
  expect fitted(repeated(0.0, 0, 126)).probability(0.0) == 0.007813
  expect fitted(repeated(0.0, 0, 638)).probability(0.0) == 0.001563
  expect fitted(repeated(0.0, 638, 0)).probability(0.0) == 0.998438
}

test "a mean target is exact for a billion samples" {
  all = Pool { start: 0, size: 1_000_000_000, positives: 500_000_000 }
  expect all.mean_target(all) == 0.5
}

// A slow model, by the max-min formula: the fit at a score is the greatest, over all starts at or
// below it, of the least mean target from that start to an end at or above it.
fn model_units(samples: [Sample], score: F64) -> Int {
  scores = samples.map(sample => sample.score).sorted()
  fitted_score = scores.last_where(other => other <= score) else scores[0]
  starts = scores.filter(other => other <= fitted_score)
  ends = scores.filter(other => other >= fitted_score)
  least = starts.map(start => ends.map(end => model_mean(samples, start, end)).sorted()[0])
  least.max() else panic("the fitted score is a start")
}

// The mean target of the samples between two scores, in rounded millionths.
fn model_mean(samples: [Sample], start: F64, end: F64) -> Int {
  positives = samples.count(sample => sample.is_positive)
  negatives = samples.size - positives
  whole = (positives + 2) * (negatives + 2)
  targets = samples
    .filter(sample => start <= sample.score <= end)
    .map(sample => if sample.is_positive {
      whole * (positives + 1) / (positives + 2)
    } else {
      whole / (negatives + 2)
    })

  (2_000_000 * targets.sum() + whole * targets.size) / (2 * whole * targets.size)
}

type FewPairs = List<(u8, Bool)> where 1 <= it.size <= 20

test "the fit matches a slow model, at its scores and between them" (pairs: FewPairs) {
  samples = pairs.map(((n, is_positive)) => Sample { score: F64(n % 8), is_positive })
  stairs = fitted(samples)
  expected = List.filled_by(17, n => model_units(samples, F64(n - 1) / 2.0))
  expect List.filled_by(17, n => stairs.probability(F64(n - 1) / 2.0).units) == expected
  expect stairs.is_flat() == (expected[0] == expected[16])
}
