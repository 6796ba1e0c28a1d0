// Measures how well the raw scores and each map predict the labels.
import ./calibration { Outcome, Row }
import ./folds { Fold }
import ./logit_range
import ./maps { MapName }
import ./records { Record }
import ./results
import ./scores { Scores }

// `counted` is the number of records that each candidate is measured on.
pub data Comparison { counted: Int, candidates: List<Candidate> }

// A map, or the raw scores.
pub data Candidate { name: Text, measures: Measures? }

pub data Measures { log_loss: F64, brier: F64 }

data Forecast { probability: F64, is_positive: Bool }

// Without a floor, one forecast that's certain and wrong would make the log loss infinite.
const least_probability = 0.000001

pub fn compare(records: [Record], scored: Map<Fold, Scores>) -> Comparison uses nothing {
  proved require results.are_whole_folds(records, scored)

  is_in_range = logit_range.first_out_of_range(records, scored) is none
  platt = results.compute(records, scored, :platt)
  rows = platt.rows
  raw = if is_in_range { measure(raw_forecasts(rows, platt.outcomes)) } else { none }
  logit = if is_in_range { measure_map(rows, :logit) } else { none }
  Comparison {
    counted: platt.calibrated_count(),
    candidates: [
      Candidate { name: "raw", measures: raw },
      Candidate { name: "platt", measures: measure(forecasts(rows, platt.outcomes)) },
      Candidate { name: "logit", measures: logit },
      Candidate { name: "isotonic", measures: measure_map(rows, :isotonic) },
    ],
  }
}

fn measure_map(rows: [Row], map: MapName) -> Measures? {
  measure(forecasts(rows, calibration.calibrate(rows, map).outcomes))
}

// The probabilities of the records that are calibrated, which are the same ones under every map.
fn forecasts(rows: [Row], outcomes: [Outcome]) -> List<Forecast> {
  var found = List<Forecast>()
  for at, row in rows {
    if outcomes[at] is :calibrated(probability) {
      found.push(Forecast { probability: F64(probability), is_positive: row.is_positive })
    }
  }

  found
}

// The scores of the records that are calibrated.
fn raw_forecasts(rows: [Row], outcomes: [Outcome]) -> List<Forecast> {
  var found = List<Forecast>()
  for at, row in rows {
    if outcomes[at] is :calibrated(_) and row.score is some(score) {
      found.push(Forecast { probability: score, is_positive: row.is_positive })
    }
  }

  found
}

// Returns none if there are no forecasts.
fn measure(all: [Forecast]) -> Measures? {
  if all.is_empty() { return none }
  var log_loss = 0.0, brier = 0.0
  for forecast in all {
    label = if forecast.is_positive { 1.0 } else { 0.0 }
    for_label = if forecast.is_positive { forecast.probability } else { 1.0 - forecast.probability }
    log_loss -= max(for_label, least_probability).ln()
    brier += (forecast.probability - label).powi(2)
  }

  Measures { log_loss: log_loss / F64(all.size), brier: brier / F64(all.size) }
}

pub fn Comparison.to_csv(self) -> Text {
  var out = "map,records,log_loss,brier\n"
  for candidate in @candidates {
    cells = match candidate.measures {
      some(found) => "{found.log_loss.to_fixed(6)},{found.brier.to_fixed(6)}"
      none => ","
    }

    out.add("{candidate.name},{@counted},{cells}\n")
  }

  out
}
