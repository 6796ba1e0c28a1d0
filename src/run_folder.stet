// The folder that holds a run. The results in it are always worked out from the other files.
import codec
import io
import json { Json }
import sha256
import ./folds { Fold, FoldCount, HashKey, Split }
import ./records { Batch, Dataset }
import ./reliability { BinCount }
import ./scorer { CommandLine }
import ./scores { Scores }

// What run.json holds.
pub data RunFile {
  key: HashKey,
  folds: FoldCount,
  bins: BinCount,
  command: CommandLine,
  records_sha256: Text,
}

RunFile is Json { is_saved = true }

pub fn RunFile.split(self) -> Split { Split { key: @key, count: @folds } }

pub fn digest(records_text: Str) -> Text { codec.hex(sha256.sha256(records_text)) }

// Other commands on the same folder wait for as long as this value exists.
pub type RunFolder {
  path: Path,
  pub readonly run: RunFile,
  pub readonly dataset: Dataset,
  _lock: io.Lock,
}

// Why a file or a folder can't be used.
pub data Unusable { name: Text, reason: Text }

pub Unusable is Shown {
  fn text(self) -> Text { "{@name}: {@reason}" }
}

fn unusable(path: Path, reason: Str) -> Unusable { Unusable { name: path.text(), reason } }

// Starts a run in a new or empty folder. `dataset` is what `records_text` holds.
pub fn create(
  path: Path,
  take run: RunFile,
  records_text: Str,
  take dataset: Dataset,
) -> RunFolder {
  io.make_folders(path)
  lock = io.lock("{path}/")
  if io.exists("{path}/run.json") { fail unusable(path, "it already holds a run") }

  // A start that was interrupted may have left these same records, and hidden temporary files.
  for name in io.list_names(path) {
    is_harmless = name.starts_with(".")
      or (name == "records.csv" and io.read("{path}/records.csv") == records_text.bytes)
    if not is_harmless { fail unusable(path, "it isn't empty") }
  }

  // The run exists once run.json does, so that comes last.
  io.save("{path}/records.csv", records_text)
  io.save_new("{path}/run.json", json.pretty(json.encode(run)) + "\n")
  RunFolder { path, run, dataset, _lock: lock }
}

pub fn open(path: Path) -> RunFolder {
  lock = io.lock("{path}/")
  run_path: Path = "{path}/run.json"
  run = json.decode_saved<RunFile>(io.read(run_path)) catch json.Error(problem) {
    fail unusable(run_path, "{problem}")
  }

  records_path: Path = "{path}/records.csv"
  text = io.read_text(records_path)
  if digest(text) != run.records_sha256 {
    fail unusable(records_path, "it has changed since the run began")
  }

  dataset = records.parse(text, run.split()) catch problem {
    fail unusable(records_path, "{problem}")
  }

  RunFolder { path, run, dataset, _lock: lock }
}

pub fn RunFolder.log_path(self, fold: Fold) -> Path { "{@path}/fold-{fold}.log" }

fn RunFolder.scores_path(self, fold: Fold) -> Path { "{@path}/fold-{fold}.csv" }

// Returns none if the fold has no scores.
pub fn RunFolder.read_scores(self, batch: Batch) -> Scores? {
  claim if succeeds and result is some(found) {
    every id in batch.ids { found.has(id) }
  }

  path = @scores_path(batch.fold)
  saved = io.read(path) catch io.Error { reason: :missing, .. } { return none }
  scores.parse(saved, batch.ids) catch problem {
    fail unusable(path, "{problem}. Delete it to have that fold scored again")
  }
}

pub fn RunFolder.save_scores(self, batch: Batch, found: Scores) {
  @remove_results()
  io.save(@scores_path(batch.fold), scores.to_csv(found, batch.ids))
}

pub fn RunFolder.remove_scores(self, batch: Batch) {
  @remove_results()
  io.remove(@scores_path(batch.fold))
}

// This comes before any change to the scores, so that a crash can't leave stale results.
fn RunFolder.remove_results(self) {
  io.remove("{@path}/calibrated.csv")
  io.remove("{@path}/reliability.csv")
}

pub fn RunFolder.save_results(self, calibrated_csv: Str, reliability_csv: Str) {
  io.save("{@path}/calibrated.csv", calibrated_csv)
  io.save("{@path}/reliability.csv", reliability_csv)
}
