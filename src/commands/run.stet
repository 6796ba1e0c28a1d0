// `crossfit run` starts a run in a new folder, and scores all its folds.
import cli
import io
import /src/folds { FoldCount, HashKey }
import /src/links
import /src/maps { MapName }
import /src/records
import /src/records_file { RecordsFile }
import /src/reliability { BinCount }
import /src/run_folder { RunFile, RunFolder, Unusable }
import /src/scorer { CommandLine, Limits, Scorer }
import /src/scoring

pub data NewRun {
  folds: FoldCount = 5,   // how many folds to make
  bins: BinCount = 10,    // how many rows the reliability table has
  map: MapName = :platt,  // how scores become probabilities
  key: HashKey?,          // the key from another run's run.json, to get the same folds
}

pub NewRun is cli.Cli { map as "--map", key as "--key HEX" }

// Returns true if every record is calibrated.
pub fn perform(
  file: cli.File,
  path: Path,
  command: CommandLine,
  new_run: NewRun,
  limits: Limits,
) -> Bool {
  folder = start(file, path, command, new_run)
  scoring.score_and_calibrate(folder, folder.dataset.batches, Scorer { command, limits })
}

fn start(file: cli.File, path: Path, command: CommandLine, new_run: NewRun) -> RunFolder {
  links.refuse_linked_records(path)  // This comes first, since `file` may be that very link.
  source = read_input(file.path())
  run = RunFile {
    key: new_run.key else HashKey.generate(),
    folds: new_run.folds,
    bins: new_run.bins,
    map: new_run.map,
    command,
    records_sha256: source.digest(),
  }

  dataset = records.parse(source.text, run.split()) catch problem {
    fail Unusable { name: file.text(), reason: "{problem}" }
  }

  run_folder.create(path, run, source, dataset)
}

fn read_input(file: Path) -> RecordsFile { records_file.read(io.open(file)) }
