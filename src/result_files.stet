// Writes a run's calibrated.csv and reliability.csv, and reports on them.
import ./logit_range
import ./reliability
import ./results
import ./run_folder { RunFolder }
import ./saved_scores
import ./warnings

// Returns true if every record is calibrated. This reads the scores back, so that the results can't
// depend on which command saved them.
pub fn write(folder: RunFolder) -> Bool {
  // The calculation is given the run's records and map, and just the scores that each fold has
  // saved.
  claim before results.compute(given, scored, map) {
    given == folder.dataset.records
      and map == folder.run.map
      and last saved_scores.read_all returned saved
      and identical(scored, saved)
  }

  // Nothing is calibrated by `logit` from a score that's out of its range.
  claim before results.compute(_, scored, map) {
    logit_range.allows_saved_scores(map, folder.dataset.records, scored)
  }

  // Both files are made from that one calculation.
  claim before RunFolder.save_results(_, calibrated_csv, reliability_csv) {
    last results.compute returned found
      and calibrated_csv == found.to_csv(folder.dataset.records)
      and last reliability.tally(rows, outcomes, count) returned bins
      and identical(rows, found.rows)
      and outcomes == found.outcomes
      and count == folder.run.bins
      and reliability_csv == reliability.to_csv(bins)
  }

  claim if succeeds {
    RunFolder.save_results returned _
      and last results.compute returned found
      and result == found.outcomes.all(outcome => outcome is :calibrated(_))
  }

  scored = saved_scores.read_all(folder)
  logit_range.check_saved_scores(folder.run.map, folder.dataset.records, scored) catch problem {
    folder.remove_results()  // There may be some, if the scores were edited by hand.
    fail problem
  }

  all = folder.dataset.records
  found = results.compute(all, scored, folder.run.map)
  bins = reliability.tally(found.rows, found.outcomes, folder.run.bins)
  folder.save_results(found.to_csv(all), reliability.to_csv(bins))

  warnings.warn_of_results(folder, scored, found)
  Console.print("calibrated {found.calibrated_count()} of {all.size} records")
  found.calibrated_count() == all.size
}
