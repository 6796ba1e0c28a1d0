const unscaled = Axis { center: 0.0, half_radius: 0.5 }
const standard = Curve { axis: unscaled, intercept: 0.0, slope: 1.0 }

test "the standard logistic curve has its known values" {
  expect standard.probability(0.0) == 0.5
  expect standard.probability(1.0) == 0.731059
  expect standard.probability(-2.0) == 0.119203
  expect standard.probability(each(15.0, F64.max_value())) == 1
  expect standard.probability(each(-15.0, -F64.max_value())) == 0
}

test "a probability is the logistic formula's, to the nearest millionth" (
  hundredths: i16,
  center: i8,
  intercept: i8,
  slope: u8,
) {
  score = F64(hundredths) / 100.0
  curve = Curve {
    axis: Axis { center: F64(center), half_radius: 50.0 },
    intercept: F64(intercept) / 16.0,
    slope: F64(slope) / 16.0,
  }

  log_odds = curve.intercept + curve.slope * (score - F64(center)) / 100.0
  expect (F64(curve.probability(score)) - 1.0 / (1.0 + (-log_odds).exp())).abs() <= 0.500001e-6
}

test "a flat curve gives every score the same probability" {
  flat = Curve { axis: unscaled, intercept: F64(3).ln(), slope: 0.0 }
  expect flat.probability(each(-F64.max_value(), 0.0, 7.0, F64.max_value())) == 0.75
}
