// `crossfit apply` prints a probability for each row of a file of new scores.
import cli
import io
import /src/logit_range
import /src/new_scores { InvalidNewScores, NewScore }
import /src/predictions
import /src/results
import /src/run_folder { RunFolder, Unusable }
import /src/saved_scores { MissingFolds }
import /src/warnings

// A run's map can't be applied while any of its folds is missing.
pub data Unfinished { missing: MissingFolds }

pub Unfinished is Shown {
  fn text(self) -> Text { "the run isn't finished: {@missing}" }
}

pub fn perform(path: Path, file: cli.File) {
  // What's calibrated is what was read.
  claim before calibrate(_, _, given) {
    last read_input returned received and identical(given, received)
  }

  claim never uses files except [files.read, run_folder.open]
  claim never uses programs

  received = read_input(file.path())

  // The folder is unlocked before the printing, which may wait for a slow reader.
  output = calibrate(run_folder.open(path), file.text(), received)
  Console.print(output.trim_end())
}

// What came of reading a file of new scores. Its faults are kept, to be told after the folder's.
type Received = rows(List<NewScore>) | unreadable(io.Error) | invalid(InvalidNewScores)

fn read_input(file: Path) -> Received {
  text = io.read_text(file) catch problem { return :unreadable(problem) }
  :rows(new_scores.parse(text) catch problem { return :invalid(problem) })
}

// Returns CSV with a probability for each score that was received from the file.
fn calibrate(folder: RunFolder, file_name: Str, received: Received) -> Text {
  // The calculation is given the run's records, saved scores and map, and the file's rows.
  claim before predictions.compute(all, scored, map, given) {
    all == folder.dataset.records
      and map == folder.run.map
      and last saved_scores.read_all returned saved
      and identical(scored, saved)
      and received is :rows(rows)
      and identical(given, rows)
  }

  // Nothing is calibrated while a record has no score, or by `logit` from a score that's out of its
  // range.
  claim before predictions.compute(all, scored, map, given) {
    all.all(record => results.score_of(record, scored) is not none)
      and logit_range.allows_saved_scores(map, folder.dataset.records, scored)
      and logit_range.allows_new_scores(map, given)
  }

  claim if succeeds {
    last predictions.compute(_, _, _, given) returned found and result == found.to_csv(given)
  }

  scored = saved_scores.read_all(folder)
  if saved_scores.find_missing(folder, scored) is some(missing) { fail Unfinished { missing } }

  given = match received {
    :rows(rows) => rows
    :unreadable(problem) => fail problem
    :invalid(problem) => fail Unusable { name: file_name, reason: "{problem}" }
  }

  logit_range.check_saved_scores(folder.run.map, folder.dataset.records, scored)
  logit_range.check_new_scores(folder.run.map, given)

  found = predictions.compute(folder.dataset.records, scored, folder.run.map, given) catch problem {
    fail Unusable {
      name: file_name,
      reason: "the id {problem.id} is one of the run's records, and no other fold has any to fit on",
    }
  }

  warnings.warn_of_predictions(folder, scored, found)
  found.to_csv(given)
}
