// The commands' work on a run: scoring its folds, changing its map, comparing the maps, and
// applying its map to new scores.
import io
import ./comparison
import ./logit_range
import ./maps { MapName }
import ./new_scores { InvalidNewScores, NewScore }
import ./predictions
import ./records { Batch }
import ./reliability
import ./results
import ./run_folder { RunFolder, Unusable }
import ./saved_scores { MissingFolds }
import ./scorer { Attempt, Scorer }
import ./warnings { warn }

// Returns true if every record is now calibrated, and no fold keeps scores that weren't reproduced.
pub fn score_and_calibrate(folder: RunFolder, batches: [Batch], using: Scorer) -> Bool {
  // What's recorded for a fold is the verdict on a child, judged against that fold's ids.
  claim before record(_, batch, attempt) {
    last scorer.judge(_, _, ids) returned verdict
      and ids == batch.ids
      and identical(attempt, verdict)
  }

  // No scoring is begun in a folder whose saved scores can't be read.
  claim before score(_, _, _) { saved_scores.read_all returned _ }

  // The results are written after the last change to the scores.
  claim before record(_, _, _) { write_results never called }
  claim if succeeds { write_results returned _ }
  claim if succeeds {
    result == (score returned true and write_results returned true)
  }

  _ = saved_scores.read_all(folder)  // Finding damage later would waste the children's work.
  is_reproduced = score(folder, batches, using)
  is_complete = write_results(folder)
  is_complete and is_reproduced
}

// Returns true if every record is now calibrated.
pub fn remap(edit folder: RunFolder, map: MapName) -> Bool {
  // Nothing changes until every fold's scores have been read, and found to suit the new map.
  claim before RunFolder.save_map(_, saving) {
    saving == map
      and last saved_scores.read_all returned scored
      and logit_range.allows_saved_scores(map, old folder.dataset.records, scored)
  }

  // The results are written for the new map, once it's saved.
  claim before write_results(given) { RunFolder.save_map returned _ and given.run.map == map }
  claim if succeeds {
    last write_results returned is_complete and result == is_complete
  }

  claim never uses files except [files.read, RunFolder.save_map, write_results]
  claim never uses programs

  logit_range.check_saved_scores(map, folder.dataset.records, saved_scores.read_all(folder))
  folder.save_map(map)
  write_results(folder)
}

// Returns true if every record is counted.
pub fn compare(folder: RunFolder) -> Bool {
  claim never uses files except [files.read]
  claim never uses programs

  found = comparison.compare(folder.dataset.records, saved_scores.read_all(folder))
  Console.print(found.to_csv().trim_end())
  found.counted == folder.dataset.records.size
}

// A run's map can't be applied while any of its folds is missing.
pub data Unfinished { missing: MissingFolds }

pub Unfinished is Shown {
  fn text(self) -> Text { "the run isn't finished: {@missing}" }
}

// What came of reading a file of new scores. Its faults are kept, to be told after the folder's.
pub type Received = rows(List<NewScore>) | unreadable(io.Error) | invalid(InvalidNewScores)

pub fn read_new_scores(file: Path) -> Received {
  text = io.read_text(file) catch problem { return :unreadable(problem) }
  :rows(new_scores.parse(text) catch problem { return :invalid(problem) })
}

// Returns CSV with a probability for each score that was received from the file.
pub fn apply(folder: RunFolder, file_name: Str, received: Received) -> Text {
  // The calculation is given the run's records, saved scores and map, and the file's rows.
  claim before predictions.compute(all, scored, map, given) {
    all == folder.dataset.records
      and map == folder.run.map
      and last saved_scores.read_all returned saved
      and identical(scored, saved)
      and received is :rows(rows)
      and identical(given, rows)
  }

  // Nothing is calibrated while a record has no score, or by `logit` from a score that's out of its
  // range.
  claim before predictions.compute(all, scored, map, given) {
    all.all(record => results.score_of(record, scored) is not none)
      and logit_range.allows_saved_scores(map, folder.dataset.records, scored)
      and logit_range.allows_new_scores(map, given)
  }

  claim if succeeds {
    last predictions.compute(_, _, _, given) returned found and result == found.to_csv(given)
  }

  claim never uses files except [files.read]
  claim never uses programs

  scored = saved_scores.read_all(folder)
  if saved_scores.find_missing(folder, scored) is some(missing) { fail Unfinished { missing } }

  given = match received {
    :rows(rows) => rows
    :unreadable(problem) => fail problem
    :invalid(problem) => fail Unusable { name: file_name, reason: "{problem}" }
  }

  logit_range.check_saved_scores(folder.run.map, folder.dataset.records, scored)
  logit_range.check_new_scores(folder.run.map, given)

  found = predictions.compute(folder.dataset.records, scored, folder.run.map, given) catch problem {
    fail Unusable {
      name: file_name,
      reason: "the id {problem.id} is one of the run's records, and no other fold has any to fit on",
    }
  }

  warnings.warn_of_predictions(folder, scored, found)
  found.to_csv(given)
}

// Returns false if any fold keeps scores that its attempt didn't reproduce.
fn score(folder: RunFolder, batches: [Batch], using: Scorer) -> Bool {
  // One such fold is enough, whatever the later ones do.
  claim if succeeds { result == not record returned false }

  var is_reproduced = true
  using.run(
    batches,
    fold => folder.new_log(fold),
    (batch, attempt) => {
      if not record(folder, batch, attempt) { is_reproduced = false }
    },
  )

  is_reproduced
}

// Returns false if the fold keeps scores that this attempt didn't reproduce.
fn record(folder: RunFolder, batch: Batch, attempt: Attempt) -> Bool {
  // A failed attempt saves nothing, and takes away any scores that the fold had.
  claim if attempt is :failed(_) {
    RunFolder.save_scores never called and (fails or RunFolder.remove_scores(_, batch) returned _)
  }

  // Nothing else takes scores away, and no other fold's are touched.
  claim before RunFolder.remove_scores(_, removed) { attempt is :failed(_) and removed == batch }

  // What's saved is this attempt's scores, and they never replace others.
  claim before RunFolder.save_scores(_, target, saving) {
    target == batch
      and attempt is :scored(found)
      and identical(saving, found)
      and last RunFolder.read_scores(_, checked) returned none
      and checked == batch
  }

  // A fold that had no scores gets them, and one that had is compared on every record.
  claim if succeeds and attempt is :scored(found) {
    last RunFolder.read_scores(_, checked) returned had and checked == batch and match had {
      none => result and RunFolder.save_scores returned _
      some(saved) => result == (found == saved)
    }
  }

  // A command that never started doesn't count as having reproduced any scores.
  claim if succeeds and attempt is :not_started(_) {
    last RunFolder.read_scores(_, checked) returned had
      and checked == batch
      and result == (had is none)
  }

  if attempt is :failed(why) | :not_started(why) {
    warn("fold {batch.fold} failed: {why} (log: {folder.describe_log(batch.fold)})")
  }

  match attempt {
    :failed(_) => folder.remove_scores(batch)
    :not_started(_) => if folder.read_scores(batch) is not none {
      warn("fold {batch.fold} keeps its earlier scores, since the command never started")
      return false
    }
    :scored(found) => match folder.read_scores(batch) {
      none => folder.save_scores(batch, found)
      some(saved) => if found != saved {
        warn("fold {batch.fold} gave other scores than before, so the earlier ones were kept")
        return false
      }
    }
  }

  true
}

// This reads the scores back, so that the results can't depend on which command saved them.
fn write_results(folder: RunFolder) -> Bool {
  // The calculation is given the run's records and map, and just the scores that each fold has
  // saved.
  claim before results.compute(given, scored, map) {
    given == folder.dataset.records
      and map == folder.run.map
      and last saved_scores.read_all returned saved
      and identical(scored, saved)
  }

  // Nothing is calibrated by `logit` from a score that's out of its range.
  claim before results.compute(_, scored, map) {
    logit_range.allows_saved_scores(map, folder.dataset.records, scored)
  }

  // Both files are made from that one calculation.
  claim before RunFolder.save_results(_, calibrated_csv, reliability_csv) {
    last results.compute returned found
      and calibrated_csv == found.to_csv(folder.dataset.records)
      and last reliability.tally(rows, outcomes, count) returned bins
      and identical(rows, found.rows)
      and outcomes == found.outcomes
      and count == folder.run.bins
      and reliability_csv == reliability.to_csv(bins)
  }

  claim if succeeds {
    RunFolder.save_results returned _
      and last results.compute returned found
      and result == found.outcomes.all(outcome => outcome is :calibrated(_))
  }

  scored = saved_scores.read_all(folder)
  logit_range.check_saved_scores(folder.run.map, folder.dataset.records, scored) catch problem {
    folder.remove_results()  // There may be some, if the scores were edited by hand.
    fail problem
  }

  all = folder.dataset.records
  found = results.compute(all, scored, folder.run.map)
  bins = reliability.tally(found.rows, found.outcomes, folder.run.bins)
  folder.save_results(found.to_csv(all), reliability.to_csv(bins))

  warnings.warn_of_results(folder, scored, found)
  Console.print("calibrated {found.calibrated_count()} of {all.size} records")
  found.calibrated_count() == all.size
}
