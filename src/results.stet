// Works out a run's results from its records and the scores that it has so far.
import csv
import ./calibration { Outcome, Row }
import ./folds { Fold }
import ./records { Record }
import ./scores { Scores }

// `rows` and `outcomes` have an item for each record.
pub data Results { rows: List<Row>, outcomes: List<Outcome>, flat_folds: List<Fold> }

// `scored` has an entry for each fold whose command has succeeded.
pub fn compute(records: [Record], scored: Map<Fold, Scores>) -> Results uses nothing {
  // Calibration is given each record's own fold and label.
  claim result.rows.size == records.size and result.outcomes.size == records.size
  claim every at, record in records {
    result.rows[at].fold == record.fold and result.rows[at].is_positive == record.is_positive
  }

  claim result.outcomes == calibration.calibrate(result.rows).outcomes

  // The records that are missing are just those of the folds that have no scores.
  claim every at, record in records {
    (result.outcomes[at] is :missing) == not scored.has(record.fold)
  }

  rows = records.map(record => row_of(record, scored))
  found = calibration.calibrate(rows)
  flat_folds = found.curves.filter_map(
    (fold, curve) => if scored.has(fold) and curve is some(fitted) and fitted.is_flat() {
      fold
    } else {
      none
    }
  )
  Results { rows, outcomes: found.outcomes, flat_folds: flat_folds.sorted() }
}

fn row_of(record: Record, scored: Map<Fold, Scores>) -> Row {
  score = if scored.get(record.fold) is some(by_id) { by_id[record.id] } else { none }
  Row { fold: record.fold, is_positive: record.is_positive, score }
}

pub fn Results.calibrated_count(self) -> Int {
  @outcomes.count(outcome => outcome is :calibrated(_))
}

pub fn Results.to_csv(self, records: [Record]) -> Text {
  var out = csv.Writer.for_programs(',', line_ending: :lf)
  out.write_row(["id", "fold", "label", "score", "probability", "status"])
  for at, record in records {
    label = if record.is_positive { "1" } else { "0" }
    score = if @rows[at].score is some(raw) { "{raw}" } else { "" }
    (probability, status) = match @outcomes[at] {
      :calibrated(value) => ("{value}", "calibrated")
      :missing => ("", "missing")
      :uncalibrated => ("", "uncalibrated")
    }

    out.write_row([record.id, "{record.fold}", label, score, probability, status])
  }

  out.take_text()
}
