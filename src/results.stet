// Works out a run's results from its records and the scores that it has so far.
import ./calibration { Outcome, Row }
import ./csv_format
import ./folds { Fold }
import ./maps { MapName }
import ./records { Record }
import ./scores { Scores }

// `rows` and `outcomes` have an item for each record.
pub data Results { rows: List<Row>, outcomes: List<Outcome>, flat_folds: List<Fold> }

// `scored` has an entry for each fold whose command has succeeded.
pub fn compute(records: [Record], scored: Map<Fold, Scores>, map: MapName) -> Results uses nothing {
  proved require are_whole_folds(records, scored)

  // Calibration is given each record's own fold, label and score.
  claim result.rows.size == records.size and result.outcomes.size == records.size
  claim every at, record in records {
    result.rows[at].fold == record.fold and result.rows[at].is_positive == record.is_positive
  }

  claim every at, record in records { identical(result.rows[at].score, score_of(record, scored)) }
  claim result.outcomes == calibration.calibrate(result.rows, map).outcomes

  // The records that are missing are just those of the folds that have no scores.
  claim every at, record in records {
    (result.outcomes[at] is :missing) == not scored.has(record.fold)
  }

  // The rest are calibrated, unless no record of another fold has a score.
  claim every at, record in records {
    (result.outcomes[at] is :calibrated(_))
      == (scored.has(record.fold)
        and records.any(other => other.fold != record.fold and scored.has(other.fold)))
  }

  rows = rows_of(records, scored)
  found = calibration.calibrate(rows, map)
  flat_folds = found.fits.filter_map(
    (fold, fit) => if scored.has(fold) and fit is some(fitted) and fitted.is_flat() {
      fold
    } else {
      none
    }
  )
  Results { rows, outcomes: found.outcomes, flat_folds: flat_folds.sorted() }
}

// The score that's filed under the record's id, in its own fold's scores.
pub spec fn score_of(record: Record, scored: Map<Fold, Scores>) -> F64? {
  (try scored.get(record.fold)).get(record.id)
}

// A fold that has scores has one for each of its records.
pub spec fn are_whole_folds(records: [Record], scored: Map<Fold, Scores>) -> Bool {
  every record in records {
    scored.has(record.fold) == (score_of(record, scored) is not none)
  }
}

pub fn rows_of(records: [Record], scored: Map<Fold, Scores>) -> List<Row> {
  claim result.size == records.size
  claim every at, record in records {
    result[at].fold == record.fold
      and result[at].is_positive == record.is_positive
      and identical(result[at].score, score_of(record, scored))
  }

  records.map(record => row_of(record, scored))
}

fn row_of(record: Record, scored: Map<Fold, Scores>) -> Row {
  score = if scored.get(record.fold) is some(by_id) { by_id[record.id] } else { none }
  Row { fold: record.fold, is_positive: record.is_positive, score }
}

pub fn Results.calibrated_count(self) -> Int {
  @outcomes.count(outcome => outcome is :calibrated(_))
}

pub fn Results.to_csv(self, records: [Record]) -> Text {
  var out = csv_format.new_writer()
  out.write_row(["id", "fold", "label", "score", "probability", "status"])
  for at, record in records {
    label = if record.is_positive { "1" } else { "0" }
    score = if @rows[at].score is some(raw) { "{raw}" } else { "" }
    (probability, status) = match @outcomes[at] {
      :calibrated(value) => ("{value}", "calibrated")
      :missing => ("", "missing")
      :uncalibrated => ("", "uncalibrated")
    }

    out.write_row([record.id, "{record.fold}", label, score, probability, status])
  }

  out.take_text()
}

// A record's outcome stays the same, whatever happens to its own label, and to the labels and the
// saved scores of the rest of its fold.
pub proof fn own_fold_is_unseen(
  records: [Record],
  scored: Map<Fold, Scores>,
  relabeled: [Record],
  rescored: Map<Fold, Scores>,
  map: MapName,
  at: Size,
) {
  require are_whole_folds(records, scored), are_whole_folds(relabeled, rescored)
  require at < records.size, relabeled.size == records.size
  require every i, record in records {
    relabeled[i].id == record.id
      and relabeled[i].fold == record.fold
      and (record.fold == records[at].fold or relabeled[i].is_positive == record.is_positive)
  }

  require identical(score_of(records[at], rescored), score_of(records[at], scored))
  require every fold: Fold {
    fold == records[at].fold or identical(rescored.get(fold), scored.get(fold))
  }

  claim if compute(records, scored, map) returns before
      and compute(relabeled, rescored, map) returns after {
    after.outcomes[at] == before.outcomes[at]
  }

  if compute(records, scored, map) returns before
      and compute(relabeled, rescored, map) returns after {
    calibration.own_fold_is_unseen(before.rows, after.rows, map, at)
  }
}

// Within a fold, a record with a higher saved score never gets a lower probability.
pub proof fn order_is_kept(
  records: [Record],
  scored: Map<Fold, Scores>,
  map: MapName,
  lower: Size,
  higher: Size,
) {
  require are_whole_folds(records, scored)
  require lower < records.size, higher < records.size, records[lower].fold == records[higher].fold
  require score_of(records[lower], scored) is some(low)
    and score_of(records[higher], scored) is some(high)
    and low <= high

  claim if compute(records, scored, map) returns found
      and found.outcomes[lower] is :calibrated(less) {
    found.outcomes[higher] is :calibrated(more) and less <= more
  }

  if compute(records, scored, map) returns found {
    calibration.order_is_kept(found.rows, map, lower, higher)
  }
}

// Changing the saved scores in any way that keeps their order and ties changes no isotonic outcome.
pub proof fn only_order_matters(
  records: [Record],
  scored: Map<Fold, Scores>,
  rescored: Map<Fold, Scores>,
  at: Size,
) {
  require are_whole_folds(records, scored), are_whole_folds(records, rescored), at < records.size
  require every a in records {
    every b in records {
      calibration.compare_alike(
        score_of(a, scored),
        score_of(b, scored),
        score_of(a, rescored),
        score_of(b, rescored),
      )
    }
  }

  claim if compute(records, scored, :isotonic) returns before
      and compute(records, rescored, :isotonic) returns after {
    after.outcomes[at] == before.outcomes[at]
  }

  if compute(records, scored, :isotonic) returns before
      and compute(records, rescored, :isotonic) returns after {
    calibration.only_order_matters(before.rows, after.rows, at)
  }
}
