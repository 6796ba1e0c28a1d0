// Calibrates new scores with a map that's fitted on a run's saved scores and labels.
import ./calibration
import ./csv_format
import ./folds { Fold }
import ./maps { FittedMap, MapName }
import ./new_scores { NewScore }
import ./probabilities { Probability }
import ./records { Record }
import ./results
import ./scores { Scores }

pub data Predictions {
  probabilities: List<Probability>,  // one for each new score
  is_flat: Bool,                     // whether the map of all the folds is flat
  known_ids: Int,                    // how many of the ids are those of the run's own records
  flat_folds: List<Fold>,            // those records' folds, if their maps are flat
}

// No fold has scores that this id's map could be fitted on.
pub data NothingToFit { id: Text }

// A new id gets the map of all the folds. That fit has seen the run's own records, so each of those
// gets the map of the other folds, as it does in the run's results.
pub fn compute(
  records: [Record],
  scored: Map<Fold, Scores>,
  map: MapName,
  given: [NewScore],
) -> Predictions uses nothing {
  proved require results.are_whole_folds(records, scored)
  proved require records.all_distinct(record => record.id)

  // Each score gets the map that leaves out its id's fold, if it has one, and no other fold.
  claim if succeeds {
    result.probabilities.size == given.size and every at, new in given {
      calibration.fit_for(fold_of(new.id, records), results.rows_of(records, scored), map)
          is some(fitted)
        and result.probabilities[at] == fitted.probability(new.score)
    }
  }

  // It only fails for an id whose map has nothing to be fitted on.
  claim fails == any new in given {
    not calibration.has_scores_outside(fold_of(new.id, records), results.rows_of(records, scored))
  }

  rows = results.rows_of(records, scored)
  fold_by_id = folds_by_id(records)

  // Each map is filed under the fold that it leaves out.
  var fits = Map<Fold?, FittedMap?>(), probabilities = List<Probability>(), known_ids = 0
  fits[none] = calibration.fit_for(none, rows, map)
  for at, new in given {
    invariant probabilities.size == at
    invariant every fold, fitted in fits { identical(fitted, calibration.fit_for(fold, rows, map)) }
    invariant every fold, fitted in fits {
      (fitted is not none) == calibration.has_scores_outside(fold, rows)
    }

    fold = fold_by_id.get(new.id)
    if fold is not none { known_ids += 1 }
    if not fits.has(fold) { fits[fold] = calibration.fit_for(fold, rows, map) }
    fitted = fits[fold] else fail NothingToFit { id: new.id }
    probabilities.push(fitted.probability(new.score))
  }

  flat = fits.keys().filter(fold => fits[fold] is some(fitted) and fitted.is_flat())
  Predictions {
    probabilities,
    is_flat: flat.has(none),
    known_ids,
    flat_folds: flat.filter_map(fold => fold).sorted(),
  }
}

// The fold of the record that has this id, or none if the id is new.
spec fn fold_of(id: Str, records: [Record]) -> Fold? {
  records[try records.find_where(record => record.id == id)].fold
}

fn folds_by_id(records: [Record]) -> Map<Text, Fold> {
  proved require records.all_distinct(record => record.id)

  claim every id: Text { result.get(id) == fold_of(id, records) }

  Map.of(records, record => (record.id, record.fold))
}

pub fn Predictions.to_csv(self, given: [NewScore]) -> Text {
  var out = csv_format.new_writer()
  out.write_row(["id", "probability"])
  for at, new in given { out.write_row([new.id, "{@probabilities[at]}"]) }
  out.take_text()
}

// A row's probability is between 0 and 1, and is the same wherever it is in any file.
pub proof fn other_rows_are_unseen(
  records: [Record],
  scored: Map<Fold, Scores>,
  map: MapName,
  given: [NewScore],
  at: Size,
  others: [NewScore],
  other_at: Size,
) {
  require results.are_whole_folds(records, scored), records.all_distinct(record => record.id)
  require at < given.size, other_at < others.size, identical(others[other_at], given[at])

  claim if compute(records, scored, map, given) returns one
      and compute(records, scored, map, others) returns other {
    0 <= one.probabilities[at] <= 1 and other.probabilities[other_at] == one.probabilities[at]
  }
}

// A run's own record, with its saved score, gets just what it has in the run's results.
pub proof fn own_record_is_unchanged(
  records: [Record],
  scored: Map<Fold, Scores>,
  map: MapName,
  record_at: Size,
  given: [NewScore],
  at: Size,
) {
  require results.are_whole_folds(records, scored), records.all_distinct(record => record.id)
  require record_at < records.size, at < given.size, given[at].id == records[record_at].id
  require results.score_of(records[record_at], scored) is some(saved)
    and identical(given[at].score, saved)

  claim if compute(records, scored, map, given) returns found
      and results.compute(records, scored, map) returns run {
    run.outcomes[record_at] is :calibrated(expected) and found.probabilities[at] == expected
  }
}

// Whatever score a run's own record is given, its probability stays the same, whatever happens to
// the labels and the saved scores of its fold.
pub proof fn own_fold_is_unseen(
  records: [Record],
  scored: Map<Fold, Scores>,
  relabeled: [Record],
  rescored: Map<Fold, Scores>,
  map: MapName,
  record_at: Size,
  given: [NewScore],
  at: Size,
) {
  require results.are_whole_folds(records, scored), records.all_distinct(record => record.id)
  require results.are_whole_folds(relabeled, rescored), relabeled.all_distinct(record => record.id)
  require record_at < records.size, at < given.size, given[at].id == records[record_at].id
  require relabeled.size == records.size
  require every i, record in records {
    relabeled[i].id == record.id
      and relabeled[i].fold == record.fold
      and (record.fold == records[record_at].fold or relabeled[i].is_positive == record.is_positive)
  }

  require every fold: Fold {
    fold == records[record_at].fold or identical(rescored.get(fold), scored.get(fold))
  }

  claim if compute(records, scored, map, given) returns before
      and compute(relabeled, rescored, map, given) returns after {
    after.probabilities[at] == before.probabilities[at]
  }

  spec fold = records[record_at].fold
  if results.rows_of(records, scored) returns rows
      and results.rows_of(relabeled, rescored) returns changed {
    calibration.fit_ignores_fold(fold, rows, changed, map)
  }
}
