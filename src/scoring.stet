// Scores some of a run's folds, and brings its results up to date. `run` and `rerun` both end here.
import ./records { Batch }
import ./result_files
import ./run_folder { RunFolder }
import ./saved_scores
import ./scorer { Attempt, Scorer }
import ./warnings { warn }

// Returns true if every record is now calibrated, and no fold keeps scores that weren't reproduced.
pub fn score_and_calibrate(folder: RunFolder, batches: [Batch], using: Scorer) -> Bool {
  // What settles a fold is the verdict on a child, judged against that fold's ids.
  claim before settle_fold(_, batch, attempt) {
    last scorer.judge(_, _, ids) returned verdict
      and ids == batch.ids
      and identical(attempt, verdict)
  }

  // No scoring is begun in a folder whose saved scores can't be read.
  claim before score(_, _, _) { saved_scores.read_all returned _ }

  // The results are written after the last change to the scores.
  claim before settle_fold(_, _, _) { result_files.write never called }
  claim if succeeds { result_files.write returned _ }
  claim if succeeds {
    result == (score returned true and result_files.write returned true)
  }

  _ = saved_scores.read_all(folder)  // Finding damage later would waste the children's work.
  is_reproduced = score(folder, batches, using)
  is_complete = result_files.write(folder)
  is_complete and is_reproduced
}

// Returns false if any fold keeps scores that its attempt didn't reproduce.
fn score(folder: RunFolder, batches: [Batch], using: Scorer) -> Bool {
  // One such fold is enough, whatever the later ones do.
  claim if succeeds { result == not settle_fold returned false }

  var is_reproduced = true
  using.run(
    batches,
    fold => folder.new_log(fold),
    (batch, attempt) => {
      if not settle_fold(folder, batch, attempt) { is_reproduced = false }
    },
  )

  is_reproduced
}

// Saves, keeps or removes the fold's scores, as the attempt calls for. Returns false if the fold
// keeps scores that this attempt didn't reproduce.
fn settle_fold(folder: RunFolder, batch: Batch, attempt: Attempt) -> Bool {
  // A failed attempt saves nothing, and takes away any scores that the fold had.
  claim if attempt is :failed(_) {
    RunFolder.save_scores never called and (fails or RunFolder.remove_scores(_, batch) returned _)
  }

  // Nothing else takes scores away, and no other fold's are touched.
  claim before RunFolder.remove_scores(_, removed) { attempt is :failed(_) and removed == batch }

  // What's saved is this attempt's scores, and they never replace others.
  claim before RunFolder.save_scores(_, target, saving) {
    target == batch
      and attempt is :scored(found)
      and identical(saving, found)
      and last RunFolder.read_scores(_, checked) returned none
      and checked == batch
  }

  // A fold that had no scores gets them, and one that had is compared on every record.
  claim if succeeds and attempt is :scored(found) {
    last RunFolder.read_scores(_, checked) returned had and checked == batch and match had {
      none => result and RunFolder.save_scores returned _
      some(saved) => result == (found == saved)
    }
  }

  // A command that never started doesn't count as having reproduced any scores.
  claim if succeeds and attempt is :not_started(_) {
    last RunFolder.read_scores(_, checked) returned had
      and checked == batch
      and result == (had is none)
  }

  if attempt is :failed(why) | :not_started(why) {
    warn("fold {batch.fold} failed: {why} (log: {folder.describe_log(batch.fold)})")
  }

  match attempt {
    :failed(_) => folder.remove_scores(batch)
    :not_started(_) => if folder.read_scores(batch) is not none {
      warn("fold {batch.fold} keeps its earlier scores, since the command never started")
      return false
    }
    :scored(found) => match folder.read_scores(batch) {
      none => folder.save_scores(batch, found)
      some(saved) => if found != saved {
        warn("fold {batch.fold} gave other scores than before, so the earlier ones were kept")
        return false
      }
    }
  }

  true
}
