// Compares the maps on records with these folds, labels and scores, and returns the table's rows.
fn table_of(given: [(Fold, Bool, F64?)]) -> List<Text> {
  var all = List<Record>(), scored = Map<Fold, Scores>()
  for at, (fold, is_positive, score) in given {
    all.push(Record { id: "{at}", fold, is_positive })
    if score is some(raw) { scored.get_or_insert(fold, Scores()).put("{at}", raw) }
  }

  compare(all, scored).to_csv().lines()[1..].map(line => "{line}")
}

test "scores that are certain and right lose nothing" {
  expect table_of([(1, true, 1.0), (2, false, 0.0)])[0] == "raw,2,0.000000,0.000000"
}

test "a score that's certain and wrong counts as one in a million, but only in the log loss" {
  expect table_of([(1, true, each(0.0, 1e-9)), (2, false, 1.0)])[0] == "raw,2,13.815511,1.000000"
}

test "raw scores aren't rounded to six places" {
  // The log loss of 0.000001 would be 13.815511.
  expect table_of([(1, true, 0.0000014), (2, true, 0.0000014)])[0] == "raw,2,13.479038,0.999997"
}

test "a map is measured on the six places that it would write, and a missing record isn't counted" {
  // Each record gets 0.333333 for its label. The log loss of a third would be 1.098612.
  expect table_of([(1, true, 0.5), (2, false, 0.5), (3, true, none)]) == [
    "raw,2,0.693147,0.250000",
    "platt,2,1.098613,0.444445",
    "logit,2,1.098613,0.444445",
    "isotonic,2,1.098613,0.444445",
  ]
}

test "one score out of range leaves raw and logit blank" {
  expect table_of([(1, true, 0.5), (2, false, each(-0.001, 1.001))])
    == ["raw,2,,", "platt,2,1.098613,0.444445", "logit,2,,", "isotonic,2,1.098613,0.444445"]
}

test "nothing is counted unless two folds have scores, not even for raw" {
  expect table_of([(1, true, each(0.5, none)), (2, false, none)])
    == ["raw,0,,", "platt,0,,", "logit,0,,", "isotonic,0,,"]
}
