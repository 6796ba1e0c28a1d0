// The folder that holds a run. The results in it are always worked out from the other files.
import io
import json { Json }
import ./folds { Fold, FoldCount, HashKey, Split }
import ./links
import ./maps { MapName }
import ./privacy { Mode, Privacy }
import ./records { Batch, Dataset }
import ./records_file { RecordsFile }
import ./reliability { BinCount }
import ./scorer { CommandLine }
import ./scores { Scores }

// What run.json holds.
pub data RunFile {
  key: HashKey,
  folds: FoldCount,
  bins: BinCount,
  map: MapName = :platt,  // Older folders name none.
  command: CommandLine,
  records_sha256: Text,
}

RunFile is Json { is_saved = true }

pub fn RunFile.split(self) -> Split { Split { key: @key, count: @folds } }

fn RunFile.to_json(self) -> Text { json.pretty(json.encode(self)) + "\n" }

// Other commands on the same folder wait for as long as this value exists.
pub type RunFolder {
  folder: io.Folder,  // It stays the same folder, whatever becomes of its name.
  privacy: Privacy,
  pub readonly run: RunFile,
  pub readonly dataset: Dataset,
  _lock: io.Lock,
}

// Why a file or a folder can't be used.
pub data Unusable { name: Text, reason: Text }

pub Unusable is Shown {
  fn text(self) -> Text { "{@name}: {@reason}" }
}

fn unusable(name: Str, reason: Str) -> Unusable { Unusable { name, reason } }

const run_name = "run.json"
const records_name = records_file.copy_name
const calibrated_name = "calibrated.csv"
const reliability_name = "reliability.csv"

// A new file's mode, before the umask and the run's privacy are applied. A log is for its owner
// alone, since a command's standard error may show secrets that aren't in the records.
const usual_mode = 0o666
const log_mode = 0o600

fn scores_name(fold: Fold) -> Text { "fold-{fold}.csv" }

fn log_name(fold: Fold) -> Text { "fold-{fold}.log" }

// Starts a run in a new or empty folder. `dataset` is what `source` holds.
pub fn create(
  path: Path,
  take run: RunFile,
  source: RecordsFile,
  take dataset: Dataset,
) -> RunFolder {
  // Nothing is saved until the folder is locked, and then found to hold no run.
  claim before io.Folder.exists(_, _) { io.Folder.lock returned _ }
  claim before io.Folder.save(_, _, _, _, _) {
    any io.Folder.exists(_, checked) returned is_there { checked == run_name and not is_there }
  }

  // The run exists once run.json does, so that comes last.
  claim before io.Folder.save_new(_, _, _, _, _) { io.Folder.save returned _ }
  claim never uses files except [
    files.read,
    io.Folder.open_or_create,
    io.Folder.lock,
    RunFolder.save,
    RunFolder.save_new,
  ]

  folder = io.Folder.open_or_create(path)
  lock = folder.lock()
  if folder.exists(run_name) { fail unusable(folder.name, "it already holds a run") }

  // A start that was interrupted may have left these same records, and hidden temporary files.
  for name in folder.list_names() {
    is_harmless =
      name.starts_with(".") or (name == records_name and links.holds_records(folder, source))
    if not is_harmless { fail unusable(folder.name, "it isn't empty") }
  }

  created = RunFolder { folder, privacy: source.privacy, run, dataset, _lock: lock }
  created.save(records_name, source.text)
  created.save_new(run_name, created.run.to_json())
  created
}

pub fn open(path: Path) -> RunFolder {
  claim never uses files except [files.read, io.Folder.open_to_edit, io.Folder.lock]
  claim never uses programs

  folder = io.Folder.open_to_edit(path)
  source_name = links.find_records(folder, path)
  lock = folder.lock()
  run = json.decode_saved<RunFile>(folder.read(run_name)) catch json.Error(problem) {
    fail unusable(folder.name_of(run_name), "{problem}")
  }

  source = records_file.read(folder.open(source_name))
  if source.digest() != run.records_sha256 {
    fail unusable(folder.name_of(records_name), "it has changed since the run began")
  }

  dataset = records.parse(source.text, run.split()) catch problem {
    fail unusable(folder.name_of(records_name), "{problem}")
  }

  RunFolder { folder, privacy: source.privacy, run, dataset, _lock: lock }
}

// This and `save_new` make every file of a run, so they alone apply its privacy.
fn RunFolder.save(self, name: Str, text: Str, mode: Mode = usual_mode, durable: Bool = true) {
  // Whether the file is new or replaces another, it's closed before anything is written.
  claim before io.Folder.save(_, saving, _, new_mode, _) {
    new_mode == @privacy.limit(mode)
      and last Privacy.close(_, _, closed) returned _
      and closed == saving
  }

  claim never uses files except [Privacy.close, io.Folder.save]

  @privacy.close(@folder, name)
  @folder.save(name, text, mode: @privacy.limit(mode), durable: durable)
}

// Fails if the name is taken, so there's never an earlier file to close.
fn RunFolder.save_new(self, name: Str, text: Str) {
  claim before io.Folder.save_new(_, _, _, new_mode, _) { new_mode == @privacy.limit(usual_mode) }
  claim never uses files except [io.Folder.save_new]

  @folder.save_new(name, text, mode: @privacy.limit(usual_mode))
}

pub fn RunFolder.describe_log(self, fold: Fold) -> Text { @folder.name_of(log_name(fold)) }

// Returns an empty log. It's a new file, since a copy of the folder may share the old one.
pub fn RunFolder.new_log(self, fold: Fold) -> io.File {
  name = log_name(fold)
  @check_not_removed()
  @save(name, "", mode: log_mode, durable: false)
  @folder.open_to_write(name, create: false)
}

fn RunFolder.check_not_removed(self) {
  if not @folder.exists(run_name) {
    fail unusable(@folder.name, "the run was removed while this command was using it")
  }
}

// A removal that isn't durable could be undone by a power cut.
pub spec fn is_removed(file: Str) -> Bool {
  any io.Folder.remove(_, name, is_durable) returned _ { name == file and is_durable }
}

// Returns none if the fold has no scores.
pub fn RunFolder.read_scores(self, batch: Batch) -> Scores? {
  claim if succeeds and result is some(found) {
    every id in batch.ids { found.has(id) }
  }

  name = scores_name(batch.fold)
  saved = @folder.read(name) catch io.Error { reason: :missing, .. } {
    @check_not_removed()
    return none
  }

  scores.parse_saved(saved, batch.ids) catch problem {
    fail unusable(@folder.name_of(name), "{problem}. Delete it to have that fold scored again")
  }
}

pub fn RunFolder.save_scores(self, batch: Batch, found: Scores) {
  // The results go first, and the scores are on disk before any are worked out from them.
  claim before io.Folder.save(_, name, _, _, is_durable) {
    name == scores_name(batch.fold) and is_durable and RunFolder.remove_results returned _
  }

  claim if succeeds { io.Folder.save returned _ }
  claim never uses files except [RunFolder.save, RunFolder.remove_results]

  @remove_results()
  @save(scores_name(batch.fold), scores.to_csv(found, batch.ids))
}

pub fn RunFolder.remove_scores(self, batch: Batch) {
  // The results go first, and nothing else is removed.
  claim before io.Folder.remove(_, name, _) {
    name == calibrated_name
      or name == reliability_name
      or (name == scores_name(batch.fold) and RunFolder.remove_results returned _)
  }

  claim if succeeds { is_removed(scores_name(batch.fold)) }
  claim never uses files except [io.Folder.remove]

  @remove_results()
  @folder.remove(scores_name(batch.fold))
}

pub fn RunFolder.save_map(edit self, map: MapName) {
  // The old map's results go first, and the new map is on disk before any are worked out from it.
  claim before io.Folder.save(_, name, _, _, is_durable) {
    name == run_name and is_durable and RunFolder.remove_results returned _
  }

  // Only the map changes, and what's saved is the run that's used from now on.
  claim if succeeds {
    identical(@run, RunFile { ..old @run, map })
      and last io.Folder.save(_, _, contents, _, _) returned _
      and contents == @run.to_json().bytes
  }

  claim never uses files except [RunFolder.save, RunFolder.remove_results]

  @remove_results()
  run = RunFile { ..@run, map }
  @save(run_name, run.to_json())
  @run = run
}

// This comes before any change to the scores or the map, so a crash can't leave stale results.
pub fn RunFolder.remove_results(self) {
  claim if succeeds { is_removed(calibrated_name) and is_removed(reliability_name) }

  @folder.remove(calibrated_name)
  @folder.remove(reliability_name)
}

pub fn RunFolder.save_results(self, calibrated_csv: Str, reliability_csv: Str) {
  @save(calibrated_name, calibrated_csv)
  @save(reliability_name, reliability_csv)
}
