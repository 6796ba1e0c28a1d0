import ./samples { repeated }

fn fitted(name: MapName, samples: [Sample]) -> FittedMap {
  fit(name, samples) else panic("there are samples")
}

test "with two distinct scores, every map meets the mean target of each, however close they are" {
  (low, high) = each((0.0, 1.0), (0.2, 0.6), (0.3, 0.30000000000000004), (0.5, 0.5000000000000001))

  // There are 8 of each label, so the targets are 0.1 and 0.9.
  map = fitted(each(MapName.all), repeated(low, 2, 6) + repeated(high, 6, 2))
  expect (map.probability(low), map.probability(high)) == (0.3, 0.7)
  expect not map.is_flat()
}

test "every map is flat if the scores fall with the label" {
  map = fitted(each(MapName.all), repeated(0.2, 6, 2) + repeated(0.6, 2, 6))
  expect map.is_flat()
  expect map.probability(each(0.0, 0.4, 1.0)) == 0.5
}

test "logit leaves scores alone if they're already the right probabilities" {
  map = fitted(:logit, repeated(0.3, 2, 6) + repeated(0.7, 6, 2))
  expect map.probability(0.001234) == 0.001234
  expect map.probability(0.9) == 0.9
  expect (map.probability(0.0), map.probability(1.0)) == (0.000001, 0.999999)
}

test "logit can't tell scores apart within a millionth of 0 or 1" {
  (low, high) = each((0.0, 0.000001), (0.999999, 1.0))
  expect fitted(:logit, repeated(low, 2, 6) + repeated(high, 6, 2)).is_flat()
}

type FewPairs = List<(u8, Bool)> where 1 <= it.size <= 12

fn model_log_odds(score: F64) -> F64 {
  held = min(max(score, 0.000001), 0.999999)
  (held / (1.0 - held)).ln()
}

test "logit is platt on the scores' log-odds" (pairs: FewPairs, other: u8, is_crowded: Bool) {
  // Crowded scores differ only in their last digits.
  (start, step) = if is_crowded { (0.1, 2e-17) } else { (0.0, 1.0 / 255.0) }
  samples = pairs.map(((n, is_positive)) => Sample { score: start + F64(n) * step, is_positive })
  map = fitted(:logit, samples)
  model = fitted(:platt, samples.map(one => Sample { ..one, score: model_log_odds(one.score) }))
  for score in samples.map(sample => sample.score) + [start + F64(other) * step] {
    expect map.probability(score) == model.probability(model_log_odds(score))
  }
}
