// The command line of crossfit.
import cli
import io
import system
import ./folds { FoldCount, HashKey }
import ./records
import ./reliability { BinCount }
import ./run_folder { RunFile, Unusable }
import ./runner
import ./scorer { CommandLine, JobCount, Scorer }

// Calibrates a model's scores, each with a map that was fitted on the other folds.
data Options {
  jobs: JobCount?,     // run at most this many folds at once (default: all)
  timeout: Duration?,  // fail a fold whose command takes longer, such as 30m
  action: Action,
}

type Action =
  // start a run in a new folder. Put -- before the scoring command
  | run(records: cli.File, folder: cli.File, command: CommandLine, NewRun)

data NewRun {
  folds: FoldCount = 5,  // how many folds to make
  bins: BinCount = 10,   // how many rows the reliability table has
  key: HashKey?,         // the key from another run's run.json, to get the same folds
}

Options is cli.Cli { jobs as "-j --jobs", action as "COMMAND" }
NewRun is cli.Cli { key as "--key HEX" }

fn Options.scorer(self, command: CommandLine) -> Scorer {
  Scorer { command, jobs: @jobs, timeout: @timeout else forever }
}

// Returns true if every record is calibrated.
fn perform(options: Options) -> Bool {
  match options.action {
    :run(file, path, command, new_run) => {
      folder = start_run(file, path.path(), command, new_run)
      runner.score_and_calibrate(folder, folder.dataset.batches, options.scorer(command))
    }
  }
}

fn start_run(
  file: cli.File,
  path: Path,
  command: CommandLine,
  new_run: NewRun,
) -> run_folder.RunFolder {
  text = io.read_text(file.path())
  run = RunFile {
    key: new_run.key else HashKey.generate(),
    folds: new_run.folds,
    bins: new_run.bins,
    command,
    records_sha256: run_folder.digest(text),
  }

  dataset = records.parse(text, run.split()) catch problem {
    fail Unusable { name: file.text(), reason: "{problem}" }
  }

  run_folder.create(path, run, text, dataset)
}

fn main() -> u8 {
  options = cli.read<Options>("crossfit") catch e { return cli.report(e) }
  is_complete = perform(options) catch e {
    message = match e {
      io.Error(cause) => "{cause.unquoted()}"
      Unusable(cause) => "{cause}"
    }

    return io.report(2, "crossfit: {system.unquoted_line(message)}")
  }

  if is_complete { 0 } else { 1 }
}
