// Calibrates new scores with a map that's fitted on a run's saved scores and labels.
import csv
import ./calibration
import ./curve { Probability }
import ./folds { Fold }
import ./maps { FittedMap, MapName }
import ./new_scores { NewScore }
import ./records { Record }
import ./results
import ./scores { Scores }

pub data Predictions {
  probabilities: List<Probability>,  // one for each new score
  is_flat: Bool,                     // whether the map of all the folds is flat
  known_ids: Int,                    // how many of the ids are those of the run's own records
  flat_folds: List<Fold>,            // those records' folds, if their maps are flat
}

// No fold has scores that this id's map could be fitted on.
pub data NothingToFit { id: Text }

// A new id gets the map of all the folds. That fit has seen the run's own records, so each of those
// gets the map of the other folds, as it does in the run's results.
pub fn compute(
  records: [Record],
  scored: Map<Fold, Scores>,
  map: MapName,
  given: [NewScore],
) -> Predictions uses nothing {
  proved require results.are_whole_folds(records, scored)

  rows = records.map(record => results.row_of(record, scored))
  fold_by_id = Map.of(records, record => (record.id, record.fold))

  // Each map is filed under the fold that it leaves out.
  var fits = Map<Fold?, FittedMap?>(), probabilities = List<Probability>(), known_ids = 0
  fits[none] = calibration.fit_for(none, rows, map)
  for new in given {
    fold = fold_by_id.get(new.id)
    if fold is not none { known_ids += 1 }
    if not fits.has(fold) { fits[fold] = calibration.fit_for(fold, rows, map) }
    fitted = fits[fold] else fail NothingToFit { id: new.id }
    probabilities.push(fitted.probability(new.score))
  }

  flat = fits.keys().filter(fold => fits[fold] is some(fitted) and fitted.is_flat())
  Predictions {
    probabilities,
    is_flat: flat.has(none),
    known_ids,
    flat_folds: flat.filter_map(fold => fold).sorted(),
  }
}

pub fn Predictions.to_csv(self, given: [NewScore]) -> Text {
  var out = csv.Writer.for_programs(',', line_ending: :lf)
  out.write_row(["id", "probability"])
  for at, new in given { out.write_row([new.id, "{@probabilities[at]}"]) }
  out.take_text()
}
