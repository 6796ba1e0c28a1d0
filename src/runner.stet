// The commands' work on a run: changing its map, comparing the maps, and applying
// its map to new scores.
import io
import ./comparison
import ./logit_range
import ./maps { MapName }
import ./new_scores { InvalidNewScores, NewScore }
import ./predictions
import ./result_files
import ./results
import ./run_folder { RunFolder, Unusable }
import ./saved_scores { MissingFolds }
import ./warnings

// Returns true if every record is now calibrated.
pub fn remap(edit folder: RunFolder, map: MapName) -> Bool {
  // Nothing changes until every fold's scores have been read, and found to suit the new map.
  claim before RunFolder.save_map(_, saving) {
    saving == map
      and last saved_scores.read_all returned scored
      and logit_range.allows_saved_scores(map, old folder.dataset.records, scored)
  }

  // The results are written for the new map, once it's saved.
  claim before result_files.write(given) { RunFolder.save_map returned _ and given.run.map == map }
  claim if succeeds {
    last result_files.write returned is_complete and result == is_complete
  }

  claim never uses files except [files.read, RunFolder.save_map, result_files.write]
  claim never uses programs

  logit_range.check_saved_scores(map, folder.dataset.records, saved_scores.read_all(folder))
  folder.save_map(map)
  result_files.write(folder)
}

// Returns true if every record is counted.
pub fn compare(folder: RunFolder) -> Bool {
  claim never uses files except [files.read]
  claim never uses programs

  found = comparison.compare(folder.dataset.records, saved_scores.read_all(folder))
  Console.print(found.to_csv().trim_end())
  found.counted == folder.dataset.records.size
}

// A run's map can't be applied while any of its folds is missing.
pub data Unfinished { missing: MissingFolds }

pub Unfinished is Shown {
  fn text(self) -> Text { "the run isn't finished: {@missing}" }
}

// What came of reading a file of new scores. Its faults are kept, to be told after the folder's.
pub type Received = rows(List<NewScore>) | unreadable(io.Error) | invalid(InvalidNewScores)

pub fn read_new_scores(file: Path) -> Received {
  text = io.read_text(file) catch problem { return :unreadable(problem) }
  :rows(new_scores.parse(text) catch problem { return :invalid(problem) })
}

// Returns CSV with a probability for each score that was received from the file.
pub fn apply(folder: RunFolder, file_name: Str, received: Received) -> Text {
  // The calculation is given the run's records, saved scores and map, and the file's rows.
  claim before predictions.compute(all, scored, map, given) {
    all == folder.dataset.records
      and map == folder.run.map
      and last saved_scores.read_all returned saved
      and identical(scored, saved)
      and received is :rows(rows)
      and identical(given, rows)
  }

  // Nothing is calibrated while a record has no score, or by `logit` from a score that's out of its
  // range.
  claim before predictions.compute(all, scored, map, given) {
    all.all(record => results.score_of(record, scored) is not none)
      and logit_range.allows_saved_scores(map, folder.dataset.records, scored)
      and logit_range.allows_new_scores(map, given)
  }

  claim if succeeds {
    last predictions.compute(_, _, _, given) returned found and result == found.to_csv(given)
  }

  claim never uses files except [files.read]
  claim never uses programs

  scored = saved_scores.read_all(folder)
  if saved_scores.find_missing(folder, scored) is some(missing) { fail Unfinished { missing } }

  given = match received {
    :rows(rows) => rows
    :unreadable(problem) => fail problem
    :invalid(problem) => fail Unusable { name: file_name, reason: "{problem}" }
  }

  logit_range.check_saved_scores(folder.run.map, folder.dataset.records, scored)
  logit_range.check_new_scores(folder.run.map, given)

  found = predictions.compute(folder.dataset.records, scored, folder.run.map, given) catch problem {
    fail Unusable {
      name: file_name,
      reason: "the id {problem.id} is one of the run's records, and no other fold has any to fit on",
    }
  }

  warnings.warn_of_predictions(folder, scored, found)
  found.to_csv(given)
}
