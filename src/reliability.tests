fn table_of(results: [(Outcome, Bool)], count: BinCount) -> Text {
  rows = results.map(((_, is_positive)) => Row { fold: 1, is_positive, score: none })
  to_csv(tally(rows, results.map(result => result.0), count))
}

const header = "from,to,records,positives,mean_probability,observed_rate\n"

test "a bin has its lower edge, and the last has both" {
  results: List<(Outcome, Bool)> = [
    (:calibrated(0), false),
    (:calibrated(0.249999), true),
    (:calibrated(0.2), false),
    (:calibrated(0.25), false),
    (:calibrated(1), true),
  ]

  expect table_of(results, 4) == header + """
    0.000000,0.250000,3,1,0.150000,0.333333
    0.250000,0.500000,1,0,0.250000,0.000000
    0.500000,0.750000,0,0,,
    0.750000,1.000000,1,1,1.000000,1.000000

    """
}

test "an edge that falls between two probabilities is shown as the higher" {
  expect table_of([(:calibrated(0.333333), true), (:calibrated(0.333334), false)], 3)
    == header + """
      0.000000,0.333334,1,1,0.333333,1.000000
      0.333334,0.666667,1,0,0.333334,0.000000
      0.666667,1.000000,0,0,,

      """
}

test "records that aren't calibrated aren't counted" {
  expect table_of([(:missing, true), (:uncalibrated, true)], 1)
    == header + "0.000000,1.000000,0,0,,\n"
}
