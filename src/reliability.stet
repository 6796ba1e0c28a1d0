// The reliability table, which compares calibrated probabilities with what happened.
import csv
import ./calibration { Outcome, Row }
import ./csv_format
import ./probabilities { Millionths, Probability, steps }

// A bin can't be narrower than the step between two probabilities.
pub type BinCount = Int where 1 <= it <= steps

// `total` is the sum of the records' probabilities.
pub data Bin { records: Int = 0, positives: Int = 0, total: Millionths = 0 }

// Tallies the calibrated records in bins of equal width.
pub fn tally(rows: [Row], outcomes: [Outcome], count: BinCount) -> List<Bin> {
  require outcomes.size == rows.size

  claim result.size == count
  claim result.sum(bin => bin.records) == outcomes.count(outcome => outcome is :calibrated(_))

  // Each bin tallies the calibrated records whose probabilities it covers, and no others.
  claim every index, bin in result { is_tally(bin, index, count, rows, outcomes) }

  var bins = List.filled(count, Bin {})
  for at, outcome in outcomes {
    invariant every index, bin in bins { is_tally(bin, index, count, rows, outcomes[..at]) }

    :calibrated(probability) = outcome else continue
    edit bin = bins[bin_of(probability, count)]
    bin.records += 1
    bin.total += probability
    if rows[at].is_positive { bin.positives += 1 }
  }

  bins
}

// Whether `bin` has the right numbers to be the one at `index`, of `count` bins.
pub spec fn is_tally(bin: Bin, index: Int, count: Int, rows: [Row], outcomes: [Outcome]) -> Bool {
  records = outcomes.count(outcome => covers(index, count, outcome))
  positives = range_list(0, outcomes.size).count(
    at => covers(index, count, outcomes[at]) and rows.get(at) is some(row) and row.is_positive
  )
  total = outcomes.sum(outcome => match outcome {
    :calibrated(probability) if covers(index, count, outcome) => probability.units
    else => 0
  })

  bin.records == records and bin.positives == positives and bin.total.units == total
}

// A bin covers index / count <= probability < (index + 1) / count, and the last also covers 1.
pub spec fn covers(index: Int, count: Int, outcome: Outcome) -> Bool {
  outcome is :calibrated(probability)
    and index * 1_000_000 <= probability.units * count
    and (probability.units * count < (index + 1) * 1_000_000 or index == count - 1)
}

fn bin_of(probability: Probability, count: BinCount) -> Int {
  // This bin covers the probability, and no other does.
  claim every index in 0..count {
    covers(index, count, :calibrated(probability)) == (index == result)
  }

  // A probability is within the edges that are printed for its bin. The last bin also has 1.
  claim 0 <= result < count
  claim edge(result, count) <= probability
  claim probability < edge(result + 1, count) or (probability == 1 and result == count - 1)

  min(probability.units * count / steps, count - 1)
}

// The lowest probability in this bin.
fn edge(index: Int, count: BinCount) -> Millionths {
  Millionths.units((index * steps).ceil_div(count))
}

data PrintedBin {
  from: Millionths,
  to: Millionths,
  records: Int,
  positives: Int,
  mean_probability: Millionths?,
  observed_rate: Millionths?,
}

PrintedBin is csv.Csv

pub fn to_csv(bins: [Bin]) -> Text {
  require 1 <= bins.size <= steps

  var out = csv_format.new_writer()
  out.write_header<PrintedBin>()
  for index, bin in bins {
    is_empty = bin.records == 0
    out.write_record(PrintedBin {
      from: edge(index, bins.size),
      to: edge(index + 1, bins.size),
      records: bin.records,
      positives: bin.positives,
      mean_probability: if is_empty { none } else { bin.total.div(bin.records, :half_even) },
      observed_rate: if is_empty {
        none
      } else {
        Millionths(bin.positives).div(bin.records, :half_even)
      },
    }) catch _ {
      panic("a number always fits in a cell")
    }
  }

  out.take_text()
}
