// `crossfit rerun` scores the folds that are named, or else those that are missing.
import cli
import /src/folds { Fold }
import /src/records { Batch }
import /src/run_folder { RunFolder, Unusable }
import /src/scorer { Limits, Scorer }
import /src/scoring

// Returns true if every record is now calibrated, and no fold keeps scores that weren't reproduced.
pub fn perform(path: cli.File, named: [Fold], limits: Limits) -> Bool {
  folder = run_folder.open(path.path())
  if named.first_where(fold => fold > folder.run.folds) is some(fold) {
    fail Unusable { name: path.text(), reason: "the run has no fold {fold}" }
  }

  using = Scorer { command: folder.run.command, limits }
  scoring.score_and_calibrate(folder, batches_to_rerun(folder, named), using)
}

fn batches_to_rerun(folder: RunFolder, named: [Fold]) -> List<Batch> {
  folder.dataset.batches.filter(batch => if named.is_empty() {
    folder.read_scores(batch) is none
  } else {
    named.has(batch.fold)
  })
}
