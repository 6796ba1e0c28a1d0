// The folder that holds a run. The results in it are always worked out from the other files.
import codec
import file_details
import io
import json { Json }
import sha256
import ./folds { Fold, FoldCount, HashKey, Split }
import ./maps { MapName }
import ./records { Batch, Dataset }
import ./reliability { BinCount }
import ./scorer { CommandLine }
import ./scores { Scores }

// What run.json holds.
pub data RunFile {
  key: HashKey,
  folds: FoldCount,
  bins: BinCount,
  map: MapName = :platt,  // Older folders name none.
  command: CommandLine,
  records_sha256: Text,
}

RunFile is Json { is_saved = true }

pub fn RunFile.split(self) -> Split { Split { key: @key, count: @folds } }

fn RunFile.to_json(self) -> Text { json.pretty(json.encode(self)) + "\n" }

pub fn digest(records_text: Str) -> Text { codec.hex(sha256.sha256(records_text)) }

// Other commands on the same folder wait for as long as this value exists.
pub type RunFolder {
  path: Path,
  pub readonly run: RunFile,
  pub readonly dataset: Dataset,
  _lock: io.Lock,
}

// Why a file or a folder can't be used.
pub data Unusable { name: Text, reason: Text }

pub Unusable is Shown {
  fn text(self) -> Text { "{@name}: {@reason}" }
}

fn unusable(path: Path, reason: Str) -> Unusable { Unusable { name: path.text(), reason } }

fn run_path(folder: Path) -> Path { "{folder}/run.json" }

// A run keeps its own copy of the records, so it can't start where that name is a link.
pub fn refuse_linked_records(folder: Path) {
  path: Path = "{folder}/records.csv"
  if file_details.metadata(path, follow: false)?.kind == :link { fail io.error(path, :link) }
}

// Starts a run in a new or empty folder. `dataset` is what `records_text` holds.
pub fn create(
  path: Path,
  take run: RunFile,
  records_text: Str,
  take dataset: Dataset,
) -> RunFolder {
  // Nothing is saved until the folder is locked, and then found to hold no run.
  claim before io.exists(_) { io.lock returned _ }
  claim before io.save(_, _, _) {
    any io.exists(checked) returned is_there { checked == run_path(path) and not is_there }
  }

  // The run exists once run.json does, so that comes last.
  claim before io.save_new(_, _) { io.save returned _ }
  claim never uses files except [files.read, io.make_folders, io.lock, io.save, io.save_new]

  io.make_folders(path)
  lock = io.lock("{path}/")
  refuse_linked_records(path)
  if io.exists(run_path(path)) { fail unusable(path, "it already holds a run") }

  // A start that was interrupted may have left these same records, and hidden temporary files.
  for name in io.list_names(path) {
    is_harmless = name.starts_with(".")
      or (name == "records.csv" and io.read("{path}/records.csv") == records_text.bytes)
    if not is_harmless { fail unusable(path, "it isn't empty") }
  }

  io.save("{path}/records.csv", records_text)
  io.save_new(run_path(path), run.to_json())
  RunFolder { path, run, dataset, _lock: lock }
}

pub fn open(path: Path) -> RunFolder {
  claim never uses files except [files.read, io.lock]
  claim never uses programs

  lock = io.lock("{path}/")
  run = json.decode_saved<RunFile>(io.read(run_path(path))) catch json.Error(problem) {
    fail unusable(run_path(path), "{problem}")
  }

  records_path: Path = "{path}/records.csv"
  text = io.read_text(records_path)
  if digest(text) != run.records_sha256 {
    fail unusable(records_path, "it has changed since the run began")
  }

  dataset = records.parse(text, run.split()) catch problem {
    fail unusable(records_path, "{problem}")
  }

  RunFolder { path, run, dataset, _lock: lock }
}

pub fn RunFolder.log_path(self, fold: Fold) -> Path { "{@path}/fold-{fold}.log" }

fn RunFolder.scores_path(self, fold: Fold) -> Path { "{@path}/fold-{fold}.csv" }

fn RunFolder.calibrated_path(self) -> Path { "{@path}/calibrated.csv" }

fn RunFolder.reliability_path(self) -> Path { "{@path}/reliability.csv" }

// A removal that isn't durable could be undone by a power cut.
pub spec fn is_removed(file: Path) -> Bool {
  any io.remove(path, is_durable) returned _ { path == file and is_durable }
}

// Returns none if the fold has no scores.
pub fn RunFolder.read_scores(self, batch: Batch) -> Scores? {
  claim if succeeds and result is some(found) {
    every id in batch.ids { found.has(id) }
  }

  path = @scores_path(batch.fold)
  saved = io.read(path) catch io.Error { reason: :missing, .. } { return none }
  scores.parse_saved(saved, batch.ids) catch problem {
    fail unusable(path, "{problem}. Delete it to have that fold scored again")
  }
}

pub fn RunFolder.save_scores(self, batch: Batch, found: Scores) {
  // The results go first, and the scores are on disk before any are worked out from them.
  claim before io.save(path, _, is_durable) {
    path == @scores_path(batch.fold) and is_durable and RunFolder.remove_results returned _
  }

  claim if succeeds { io.save returned _ }
  claim never uses files except [io.save, RunFolder.remove_results]

  @remove_results()
  io.save(@scores_path(batch.fold), scores.to_csv(found, batch.ids))
}

pub fn RunFolder.remove_scores(self, batch: Batch) {
  // The results go first, and nothing else is removed.
  claim before io.remove(path, _) {
    path == @calibrated_path()
      or path == @reliability_path()
      or (path == @scores_path(batch.fold) and RunFolder.remove_results returned _)
  }

  claim if succeeds { is_removed(@scores_path(batch.fold)) }
  claim never uses files except [io.remove]

  @remove_results()
  io.remove(@scores_path(batch.fold))
}

pub fn RunFolder.save_map(edit self, map: MapName) {
  // The old map's results go first, and the new map is on disk before any are worked out from it.
  claim before io.save(path, _, is_durable) {
    path == run_path(old @path) and is_durable and RunFolder.remove_results returned _
  }

  // Only the map changes, and what's saved is the run that's used from now on.
  claim if succeeds {
    identical(@run, RunFile { ..old @run, map })
      and last io.save(_, contents, _) returned _
      and contents == @run.to_json().bytes
  }

  claim never uses files except [io.save, RunFolder.remove_results]

  @remove_results()
  run = RunFile { ..@run, map }
  io.save(run_path(@path), run.to_json())
  @run = run
}

// This comes before any change to the scores or the map, so a crash can't leave stale results.
pub fn RunFolder.remove_results(self) {
  claim if succeeds {
    is_removed(@calibrated_path()) and is_removed(@reliability_path())
  }

  io.remove(@calibrated_path())
  io.remove(@reliability_path())
}

pub fn RunFolder.save_results(self, calibrated_csv: Str, reliability_csv: Str) {
  io.save(@calibrated_path(), calibrated_csv)
  io.save(@reliability_path(), reliability_csv)
}
