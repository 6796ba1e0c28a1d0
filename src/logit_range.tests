import ./results { three }

test "a score is out of range just if it's below 0 or above 1" {
  (score, expected) =
    each((-5e-324, true), (-0.0, false), (0.0, false), (1.0, false), (1.0000000000000002, true))

  var scored = Map<Fold, Scores>()
  scored[3] = Map.of_pairs([("b", score)])
  expect first_out_of_range(three, scored) == if expected { "b" } else { none }
}

test "the first score out of range is found in the records' order, and not the folds'" {
  var scored = Map<Fold, Scores>()
  scored[1] = Map.of_pairs([("c", -1.5)])
  scored[2] = Map.of_pairs([("a,1", 0.5)])
  scored[3] = Map.of_pairs([("b", 2.0)])
  expect first_out_of_range(three, scored) == "b"
}
