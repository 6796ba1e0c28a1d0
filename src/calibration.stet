// Calibrates each fold with a map that's fitted on the other folds.
import ./folds { Fold }
import ./isotonic
import ./maps { FittedMap, MapName }
import ./probabilities { Probability }
import ./samples { Sample }

// A record as calibration sees it. It has no score if its fold's command hasn't succeeded.
pub data Row { fold: Fold, is_positive: Bool, score: F64? }

pub type Outcome =
  | calibrated(Probability)
  | missing       // It has no score.
  | uncalibrated  // It has a score, but no other fold has any to fit a map on.

// `fits` has an entry for each fold that has a row, and `outcomes` one for each row.
pub data Calibration { fits: Map<Fold, FittedMap?>, outcomes: List<Outcome> }

pub fn calibrate(rows: [Row], map: MapName) -> Calibration uses nothing {
  claim result.outcomes.size == rows.size
  claim every at, row in rows {
    result.outcomes[at] == outcome(row.score, fit_for(row.fold, rows, map))
  }

  // A record is missing just when it has no score. Otherwise it's calibrated, unless no record of
  // another fold has one.
  claim every at, row in rows { (result.outcomes[at] is :missing) == (row.score is none) }
  claim every at, row in rows {
    (result.outcomes[at] is :uncalibrated)
      == (row.score is not none and not has_scores_outside(row.fold, rows))
  }

  var fits = Map<Fold, FittedMap?>(), outcomes = List<Outcome>()
  for at, row in rows {
    invariant outcomes.size == at
    invariant every fold, fitted in fits { identical(fitted, fit_for(fold, rows, map)) }
    invariant every fold, fitted in fits { (fitted is not none) == has_scores_outside(fold, rows) }

    if not fits.has(row.fold) { fits[row.fold] = fit_for(row.fold, rows, map) }
    outcomes.push(outcome(row.score, fits[row.fold]))
  }

  Calibration { fits, outcomes }
}

pub spec fn has_scores_outside(fold: Int?, rows: [Row]) -> Bool {
  rows.any(row => row.fold != fold and row.score is not none)
}

// Fits the map for this fold on all the others. For a score that's in no fold, none is left out.
pub fn fit_for(fold: Fold?, rows: [Row], map: MapName) -> FittedMap? {
  claim (result is not none) == has_scores_outside(fold, rows)

  maps.fit(map, samples_outside(fold, rows))
}

fn samples_outside(fold: Fold?, rows: [Row]) -> List<Sample> {
  // No scored record of another fold is left out of the fit.
  claim result.size == rows.count(row => row.fold != fold and row.score is not none)

  rows.filter_map(row => sample_outside(fold, row))
}

fn sample_outside(fold: Fold?, row: Row) -> Sample? {
  if row.fold == fold { return none }
  Sample { score: try row.score, is_positive: row.is_positive }
}

fn outcome(score: F64?, fitted: FittedMap?) -> Outcome {
  claim (result is :missing) == (score is none)
  claim (result is :uncalibrated) == (score is not none and fitted is none)

  some(raw) = score else return :missing
  some(map) = fitted else return :uncalibrated
  :calibrated(map.probability(raw))
}

// A record's outcome stays the same, whatever happens to its own label, and to the labels and the
// scores of the rest of its fold.
pub proof fn own_fold_is_unseen(rows: [Row], changed: [Row], map: MapName, at: Size) {
  require at < rows.size, changed.size == rows.size
  require identical(changed[at].score, rows[at].score)
  require every i, row in rows {
    changed[i].fold == row.fold and (row.fold == rows[at].fold or identical(changed[i], row))
  }

  claim if calibrate(rows, map) returns before and calibrate(changed, map) returns after {
    after.outcomes[at] == before.outcomes[at]
  }

  fit_ignores_fold(rows[at].fold, rows, changed, map)
}

// A fold's map stays the same, whatever happens to that fold's labels and scores.
pub proof fn fit_ignores_fold(fold: Fold, rows: [Row], changed: [Row], map: MapName) {
  require changed.size == rows.size
  require every i, row in rows {
    changed[i].fold == row.fold and (row.fold == fold or identical(changed[i], row))
  }

  claim if fit_for(fold, rows, map) returns before and fit_for(fold, changed, map) returns after {
    identical(after, before)
  }

  // Each row gives the fit the same sample as before, or none.
  prove every i, row in rows {
    identical(sample_outside(fold, changed[i]), sample_outside(fold, row))
  }

  // So the fit can't tell the two apart.
  prove identical(samples_outside(fold, changed), samples_outside(fold, rows))
}

// Within a fold, a higher score never gets a lower probability.
pub proof fn order_is_kept(rows: [Row], map: MapName, lower: Size, higher: Size) {
  require lower < rows.size, higher < rows.size, rows[lower].fold == rows[higher].fold
  require rows[lower].score is some(low) and rows[higher].score is some(high) and low <= high

  claim if calibrate(rows, map) returns found and found.outcomes[lower] is :calibrated(less) {
    found.outcomes[higher] is :calibrated(more) and less <= more
  }

  if fit_for(rows[lower].fold, rows, map) returns some(fitted)
      and rows[lower].score is some(low)
      and rows[higher].score is some(high) {
    maps.never_decreases(fitted, low, high)
  }
}

// Whether a pair of scores compares as another pair does. A missing score has to be missing in
// both.
pub spec fn compare_alike(a: F64?, b: F64?, new_a: F64?, new_b: F64?) -> Bool {
  match (a, b, new_a, new_b) {
    (some(x), some(y), some(new_x), some(new_y)) =>
      not x.is_nan() and not new_x.is_nan() and (x <= y) == (new_x <= new_y)
    else => (a is none) == (new_a is none) and (b is none) == (new_b is none)
  }
}

// The rows differ only in their scores, which have the same order and the same ties.
pub spec fn are_ranked_alike(rows: [Row], changed: [Row]) -> Bool {
  changed.size == rows.size and every i in 0..rows.size {
    changed[i].fold == rows[i].fold
      and changed[i].is_positive == rows[i].is_positive
      and (changed[i].score is none) == (rows[i].score is none)
      and every j in 0..rows.size {
        compare_alike(rows[i].score, rows[j].score, changed[i].score, changed[j].score)
      }
  }
}

// An isotonic outcome depends only on the order of the scores.
pub proof fn only_order_matters(rows: [Row], changed: [Row], at: Size) {
  require are_ranked_alike(rows, changed), at < rows.size

  claim if calibrate(rows, :isotonic) returns before
      and calibrate(changed, :isotonic) returns after {
    after.outcomes[at] == before.outcomes[at]
  }

  // Each fit's samples come from the same rows, so they're ranked alike too.
  spec fold = rows[at].fold
  if rows[at].score is some(x) and changed[at].score is some(y) {
    spec first = samples_outside(fold, rows)
    spec second = samples_outside(fold, changed)
    samples_have_sources(fold, rows)
    samples_have_sources(fold, changed)
    sources_agree(fold, rows, changed)
    prove isotonic.are_placed_alike(first, x, second, y)
    prove isotonic.are_ranked_alike(first, second)
    isotonic.only_order_matters(first, x, second, y)
  }
}

// The positions of the rows that give this fold's fit a sample.
spec fn sources(fold: Int, rows: [Row]) -> [Int] {
  claim every at in result { 0 <= at < rows.size }

  last = rows.last() else return []
  earlier = sources(fold, rows[..rows.size - 1])
  if last.fold != fold and last.score is not none { earlier + [rows.size - 1] } else { earlier }
}

proof fn samples_have_sources(fold: Fold, rows: [Row]) {
  spec samples = rows.filter_map(row => sample_outside(fold, row))
  claim samples.size == sources(fold, rows).size
  claim every i in 0..samples.size {
    identical(sample_outside(fold, rows[sources(fold, rows)[i]]), samples[i])
  }

  if rows.size > 0 { samples_have_sources(fold, rows[..rows.size - 1]) }
}

proof fn sources_agree(fold: Fold, rows: [Row], changed: [Row]) {
  require changed.size == rows.size
  require every i in 0..rows.size {
    changed[i].fold == rows[i].fold and (changed[i].score is none) == (rows[i].score is none)
  }

  claim sources(fold, changed) == sources(fold, rows)

  if rows.size > 0 {
    sources_agree(fold, rows[..rows.size - 1], changed[..rows.size - 1])
  }
}
