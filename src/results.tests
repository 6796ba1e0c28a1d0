pub const three: List<Record> = [
  Record { id: "a,1", fold: 2, is_positive: true },
  Record { id: "b", fold: 3, is_positive: true },
  Record { id: "c", fold: 1, is_positive: false },
]

test "each record has a line, in the order of the input" {
  var scored = Map<Fold, Scores>()
  scored[1] = Map.of_pairs([("c", -1.5)])
  scored[2] = Map.of_pairs([("a,1", 2.0)])
  results = compute(three, scored, each(MapName.all))
  expect results.to_csv(three) == """
    id,fold,label,score,probability,status
    "a,1",2,1,2,0.333333,calibrated
    b,3,1,,,missing
    c,1,0,-1.5,0.666667,calibrated

    """
  expect results.calibrated_count() == 2
  expect results.flat_folds == [1, 2]
}

test "a missing fold isn't reported as flat" {
  var scored = Map<Fold, Scores>()
  scored[3] = Map.of_pairs([("b", 0.25)])
  expect compute(three, scored, each(MapName.all)).flat_folds.is_empty()
}

test "a score is written in full" (score: F64) {
  if not score.is_finite() { return }
  var scored = Map<Fold, Scores>()
  scored[3] = Map.of_pairs([("b", score)])
  written = compute(three, scored, each(MapName.all)).to_csv(three)
  expect written.lines()[2].split(',').list()[3].to_float() == score
}

test "a score with nothing to fit on is shown, but has no probability" {
  var scored = Map<Fold, Scores>()
  scored[3] = Map.of_pairs([("b", 0.25)])
  expect compute(three, scored, each(MapName.all)).to_csv(three).lines()[2]
    == "b,3,1,0.25,,uncalibrated"
}
