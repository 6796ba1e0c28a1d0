import random

test "a score is held a millionth away from 0 and 1" {
  expect log_odds(0.5) == 0.0
  expect log_odds(0.75).is_near(F64(3).ln(), 1e-15)
  expect log_odds(0.000002).is_near(-F64(499_999).ln(), 1e-9)
  expect log_odds(each(-0.0, 0.0, 1e-9, 0.000001)).is_near(-F64(999_999).ln(), 1e-9)
  expect log_odds(each(0.999999, 0.9999999, 1.0)).is_near(F64(999_999).ln(), 1e-9)
}

test "every score is on the same side of an infinite bound" {
  score = each(0.0, 0.5, 1.0)
  expect reaches(score, -F64.infinity()) and not reaches(score, F64.infinity())
}

test "a score reaches just the bounds that its log-odds do, down to its last digit" (
  seed: u64,
  scale_bits: u8,
  is_high: Bool,
) {
  var rng = random.new(seed)
  distance = rng.float() * F64(2).powi(-(Int(scale_bits) % 22))
  var score = if is_high { 1.0 - distance } else { distance }
  middle = log_odds(score)
  for _ in 0..40 { score = score.nextafter(0.0) }
  for _ in 0..80 {
    for bound in [middle, middle.nextafter(99.0), middle - 1e-12, middle + 1e-12] {
      expect reaches(score, bound) == (log_odds(score) >= bound)
    }

    score = score.nextafter(1.0)
  }
}
