fn table_of(results: [(Outcome, Bool)], count: BinCount) -> Text {
  rows = results.map(((_, is_positive)) => Row { fold: 1, is_positive, score: none })
  to_csv(tally(rows, results.map(result => result.0), count))
}

const header = "from,to,records,positives,mean_probability,observed_rate\n"

test "a bin has its lower edge, and the last has both" {
  results: List<(Outcome, Bool)> = [
    (:calibrated(0), false),
    (:calibrated(0.249999), true),
    (:calibrated(0.2), false),
    (:calibrated(0.25), false),
    (:calibrated(1), true),
  ]

  expect table_of(results, 4) == header + """
    0.000000,0.250000,3,1,0.150000,0.333333
    0.250000,0.500000,1,0,0.250000,0.000000
    0.500000,0.750000,0,0,,
    0.750000,1.000000,1,1,1.000000,1.000000

    """
}

test "an edge that falls between two probabilities is shown as the higher" {
  expect table_of([(:calibrated(0.333333), true), (:calibrated(0.333334), false)], 3)
    == header + """
      0.000000,0.333334,1,1,0.333333,1.000000
      0.333334,0.666667,1,0,0.333334,0.000000
      0.666667,1.000000,0,0,,

      """
}

test "records that aren't calibrated aren't counted" {
  expect table_of([(:missing, true), (:uncalibrated, true)], 1)
    == header + "0.000000,1.000000,0,0,,\n"
}

type Units = Int where 0 <= it <= 1_000_000
type FewBins = Int where 1 <= it <= 12

// Reads a cell such as 0.250000 as a number of millionths.
fn units_in(cell: Str) -> Int { cell.replace(".", "").to_int() else panic("that's a number") }

test "each line describes the records between its printed edges" (
  drawn: List<(Units, Bool)>,
  count: FewBins,
) {
  results: List<(Outcome, Bool)> =
    drawn.map(((units, is_positive)) => (Outcome.calibrated(Millionths.units(units)), is_positive))
  table_text = table_of(results, count)
  lines = table_text.trim_prefix(header).lines()
  expect lines.size == count

  var previous_edge = 0
  for line in lines {
    cells = line.split(',').list()
    (from, to) = (units_in(cells[0]), units_in(cells[1]))
    expect from == previous_edge and (to - from - 1_000_000 / count) is 0 | 1
    previous_edge = to

    inside = drawn.filter(((units, _)) => from <= units < to or units == to == 1_000_000)
    positives = inside.count(record => record.1)
    expect cells[2..4] == ["{inside.size}", "{positives}"]
    if inside.is_empty() {
      expect cells[4..] == ["", ""]
    } else {
      // The mean and the rate are each within half a millionth.
      total = inside.sum(record => record.0)
      expect 2 * (units_in(cells[4]) * inside.size - total).abs() <= inside.size
      expect 2 * (units_in(cells[5]) * inside.size - positives * 1_000_000).abs() <= inside.size
    }
  }

  expect previous_edge == 1_000_000
}
