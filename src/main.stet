// The command line of crossfit.
import cli
import exec
import io
import system
import ./commands/apply { Unfinished }
import ./commands/compare
import ./commands/remap
import ./commands/rerun
import ./commands/run { NewRun }
import ./folds { Fold }
import ./links
import ./logit_range { OutOfRange }
import ./maps { MapName }
import ./privacy { Privacy }
import ./records_file
import ./result_files
import ./run_folder { RunFolder, Unusable }
import ./scorer { CommandLine, JobCount, Limits, Scorer }
import ./scoring

// The claims down to `Options` are about the whole program. They say who may change a run's files,
// who gives those their modes, and how they're reached.

// Who may change files. Anything may read one, but only these steps do more than that.
claim never uses files except [
  files.read,

  // Getting a folder, and a turn in it
  run_folder.create,
  io.Folder.open_to_edit,
  io.Folder.lock,

  // Changing a run
  RunFolder.save_scores,
  RunFolder.remove_scores,
  RunFolder.save_map,
  RunFolder.save_results,
  RunFolder.remove_results,

  // Starting a child, with its log
  RunFolder.new_log,
  Scorer.start,
]

// Scores, the map and the results change only through the functions whose claims say when they may.
claim never uses RunFolder.save_scores except [scoring.settle_fold]
claim never uses RunFolder.remove_scores except [scoring.settle_fold]
claim never uses scoring.settle_fold except [scoring.score_and_calibrate]
claim never uses RunFolder.save_map except [remap.switch_map]
claim never uses RunFolder.save_results except [result_files.write]

claim never uses RunFolder.remove_results except [
  RunFolder.save_scores,
  RunFolder.remove_scores,
  RunFolder.save_map,
  result_files.write,
]

// Who gives files their modes. They're made only where the run's privacy is applied.
claim never uses io.Folder.save except [RunFolder.save]
claim never uses io.Folder.save_new except [RunFolder.save_new]
claim never uses RunFolder.save_new except [run_folder.create]

// How files are reached, even to read them. A path may lead to another run at any moment, so a
// command reaches every file of the run through the folder that it opened.
claim never uses files except [
  // By a path, but only for the input, a link's target, the folder itself and the scoring command
  run.read_input,
  apply.read_input,
  links.refuse_linked_records,
  links.find_records,
  io.Folder.open_or_create,
  io.Folder.open_to_edit,
  exec.check_exists,
  exec.start,

  // Through the open folder, or a file that's already open
  io.Folder.lock,
  io.Folder.exists,
  io.Folder.list_names,
  io.Folder.read,
  io.Folder.open,
  io.Folder.open_to_write,
  io.Folder.save,
  io.Folder.save_new,
  io.Folder.remove,
  Privacy.close,
  records_file.read,
]

// Nor is a child's log named by a path.
claim before exec.start(_, options) { options.error is not :file(_, _) }

// Calibrates a model's scores, each with a map that was fitted on the other folds.
data Options {
  jobs: JobCount = 32,  // run at most this many folds at once
  timeout: Duration?,   // fail a fold whose command takes longer, such as 30m
  action: Action,
}

type Action =
  // start a run in a new folder. Put -- before the scoring command
  | run(records: cli.File, folder: cli.File, command: CommandLine, NewRun)
  // score these folds again, or else those that are missing, and update the results
  | rerun(folder: cli.File, folds: List<Fold>)
  // switch to the map platt, logit or isotonic, and update the results without scoring again
  | remap(folder: cli.File, name: MapName)
  // print the log loss and the Brier score of the raw scores, and of each map
  | compare(folder: cli.File)
  // print a probability for each row of a CSV file with the columns id and score
  | apply(folder: cli.File, scores: cli.File)

Options is cli.Cli { jobs as "-j --jobs", action as "COMMAND" }

spec fn has_opened_no_folder() -> Bool {
  io.Folder.open_or_create never returned _ and io.Folder.open_to_edit never returned _
}

// Returns true if all went well, with every record calibrated.
fn perform(options: Options) -> Bool {
  // Every action scores with the command that's saved in its run, and with the limits it was given.
  claim before scoring.score_and_calibrate(folder, _, using) {
    using.command == folder.run.command
      and using.limits.jobs == options.jobs
      and using.limits.timeout == (options.timeout else forever)
  }

  // A folder is opened only once, since a second time might find another under its name.
  claim before io.Folder.open_or_create(_) { has_opened_no_folder() }
  claim before io.Folder.open_to_edit(_) { has_opened_no_folder() }

  // Input may be slow to come, so it's read before any folder is locked.
  claim before run.read_input(_) { io.Folder.lock never called }
  claim before apply.read_input(_) { io.Folder.lock never called }

  // `apply` does none of the work that runs a program or changes a file.
  claim if options.action is :apply(_, _) {
    scoring.score_and_calibrate never called
      and remap.switch_map never called
      and run.start never called
  }

  limits = Limits { jobs: options.jobs, timeout: options.timeout else forever }
  match options.action {
    :run(file, path, command, new_run) => run.perform(file, path.path(), command, new_run, limits)
    :rerun(path, named) => rerun.perform(path, named, limits)
    :remap(path, map) => remap.perform(path.path(), map)
    :compare(path) => compare.perform(path.path())
    :apply(path, file) => {
      apply.perform(path.path(), file)
      true
    }
  }
}

fn main() -> u8 {
  options = cli.read<Options>("crossfit") catch e { return cli.report(e) }
  is_complete = perform(options) catch e {
    message = match e {
      io.Error(cause) => "{cause.unquoted()}"
      Unusable(cause) => "{cause}"
      OutOfRange(cause) => "{cause}"
      Unfinished(cause) => "{cause}"
    }

    return io.report(2, "crossfit: {system.unquoted_line(message)}")
  }

  if is_complete { 0 } else { 1 }
}
