fn row(fold: Fold, is_positive: Bool, score: F64?) -> Row { Row { fold, is_positive, score } }

test "each fold is calibrated by the others' labels" {
  // Fold 1 has only positives and fold 2 only negatives, so each gets the other's rate.
  rows = [row(1, true, 0.0), row(2, false, 0.0), row(1, true, 1.0), row(1, true, 2.0)]
  third: Outcome = :calibrated(0.333333)
  expect calibrate(rows, each(MapName.all)).outcomes == [third, :calibrated(0.8), third, third]
}

test "a record with no score is missing, and its label isn't used" {
  rows = [row(1, true, 0.0), row(2, false, 0.0), row(3, each(true, false), none)]
  expect calibrate(rows, each(MapName.all)).outcomes
    == [:calibrated(0.333333), :calibrated(0.666667), :missing]
}

test "the only fold with scores isn't calibrated on itself" {
  rows = [row(1, true, 1.0), row(1, false, 0.0), row(2, true, none)]
  expect calibrate(rows, each(MapName.all)).outcomes == [:uncalibrated, :uncalibrated, :missing]
}

test "flipping a fold's labels doesn't change its outcomes" (
  drawn: List<(u8, Bool, i8?)>,
  map: MapName,
) {
  unit = if map is :logit { 1.0 / 127.0 } else { 1.0 }
  rows =
    drawn.map(((n, label, score)) => row(Int(n % 3) + 1, label, score.map(raw => F64(raw) * unit)))
  flipped = rows.map(one => Row { ..one, is_positive: one.is_positive != (one.fold == 1) })
  before = calibrate(rows, map).outcomes
  for at, after in calibrate(flipped, map).outcomes {
    if rows[at].fold == 1 { expect after == before[at] }
  }
}

test "isotonic outcomes depend only on the order of the scores" (
  drawn: List<(u8, Bool, u8?)>,
  others: [F64; 8],
) {
  var rising = others.filter(score => score.is_finite()).sorted()
  rising.dedup()
  if rising.is_empty() { return }
  rows = drawn.map(
    ((n, label, rank)) => row(Int(n % 3) + 1, label, rank.map(at => F64(Int(at) % rising.size)))
  )
  changed = drawn.map(
    ((n, label, rank)) => row(Int(n % 3) + 1, label, rank.map(at => rising[Int(at) % rising.size]))
  )

  expect calibrate(changed, :isotonic).outcomes == calibrate(rows, :isotonic).outcomes
}
