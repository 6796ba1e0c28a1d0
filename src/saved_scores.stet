// The scores that a run has saved, of all its folds together.
import ./folds { Fold }
import ./results
import ./run_folder { RunFolder }
import ./scores { Scores }

// Returns an entry for each fold that has scores.
pub fn read_all(folder: RunFolder) -> Map<Fold, Scores> {
  claim if succeeds { results.are_whole_folds(folder.dataset.records, result) }

  // Every fold is read, and what it has is filed under its own number.
  claim before RunFolder.read_scores(_, batch) {
    folder.dataset.batches.get(RunFolder.read_scores.calls.size) == batch
  }

  claim if succeeds {
    RunFolder.read_scores.calls.size == folder.dataset.batches.size
      and every RunFolder.read_scores(_, batch) returned found {
        identical(result.get(batch.fold), found)
      }
  }

  claim if succeeds { RunFolder.read_scores never failed }

  var scored = Map<Fold, Scores>()
  for at, batch in folder.dataset.batches {
    invariant every later in folder.dataset.batches[at..] { not scored.has(later.fold) }
    invariant every RunFolder.read_scores(_, earlier) returned found {
      identical(scored.get(earlier.fold), found)
        and every later in folder.dataset.batches[at..] { later.fold != earlier.fold }
    }

    if folder.read_scores(batch) is some(found) { scored[batch.fold] = found }
  }

  scored
}

// The folds that have records, but no scores.
pub data MissingFolds { folds: List<Fold> }

pub MissingFolds is Shown {
  fn text(self) -> Text {
    "missing folds: {@folds.map(fold => "{fold}").join(", ")} (`crossfit rerun` tries them again)"
  }
}

// Returns none if no fold is missing.
pub fn find_missing(folder: RunFolder, scored: Map<Fold, Scores>) -> MissingFolds? {
  claim (result is none) == folder.dataset.batches.all(batch => scored.has(batch.fold))

  missing = folder.dataset.batches.map(batch => batch.fold).filter(fold => not scored.has(fold))
  if missing.is_empty() { return none }
  MissingFolds { folds: missing }
}
