// Runs the user's scoring command on folds, as parallel children.
import children { Children }
import exec { Exec }
import io
import ./folds { Fold }
import ./records { Batch }
import ./scores { InvalidScores, Scores }

// A program and its arguments.
pub type CommandLine = List<Text> where it.size > 0, "a scoring command is needed"
pub type JobCount = Int where it >= 1, "has to be at least 1"

pub data Scorer { command: CommandLine, limits: Limits }

pub data Limits {
  jobs: JobCount,     // how many children may run at once
  timeout: Duration,  // for each child
}

pub type Attempt = scored(Scores) | failed(Failure) | not_started(Failure)
pub type Failure = ended(exec.ExitStatus) | left_running | bad_output(InvalidScores)

pub Failure is Shown {
  fn text(self) -> Text {
    match self {
      :ended(status) => "the command {describe(status)}"
      :left_running => "the command left a process running, so its output may be cut short"
      :bad_output(problem) => "the command's output is invalid: {problem}"
    }
  }
}

fn describe(status: exec.ExitStatus) -> Text {
  match status {
    :exited(code) => "exited with {code}"
    :killed(signal) => "was killed by signal {signal}"
    :timed_out => "ran out of time"
    :not_runnable => "isn't a program that can be run"
    :failed(:missing) => "wasn't found"
    :failed(cause) => "couldn't start: {cause}"
    :needs_terminal => "tried to use the terminal"
    :too_large | :canceled => "was stopped"
  }
}

// How long a command's own helper processes get to exit after it has.
const helper_grace = 2s

// Runs the command on each batch, and passes on each attempt as soon as it ends. A child's standard
// error goes to the file that `new_log` opens.
pub fn Scorer.run<E>(
  self,
  batches: [Batch],
  new_log: fn(Fold) -> io.File fails E | io.Error,
  on_end: fn(Batch, Attempt) fails E,
) {
  // A child's key is the position of its batch. Its whole input is queued by one `send`.
  var running = Children<Int>.new(max_queued_bytes: 0)
  var outputs = List.filled(batches.size, List<u8>())
  var started = 0, ended = 0
  while ended < batches.size {
    while started < batches.size and started - ended < @limits.jobs {
      batch = batches[started]
      child = @start(batch.fold, new_log)
      if not running.add(started, child, timeout: @limits.timeout) {
        panic("each batch starts once")
      }

      // A child that takes no input has already failed or ended, which its `exited` event will say.
      _ = running.send(started, batch.input)
      running.close(started)
      started += 1
    }

    running.wait()
    while running.next() is some(event) {
      match event {
        :output(at, chunk) => outputs[at].extend(chunk)
        :exited(at, ending) => {
          ended += 1
          output = replace(edit outputs[at], [])
          on_end(batches[at], judge(ending, output, batches[at].ids))
        }
        :error(_, _) | :writable(_) => {}
      }
    }
  }
}

fn Scorer.start<E>(
  self,
  fold: Fold,
  new_log: fn(Fold) -> io.File fails E | io.Error,
) -> exec.StartResult {
  command = exec.any_program(@command[0], @command[1..])
  options = exec.Start {
    input: :pipe,
    output: :pipe,
    env: [exec.Variable { name: "CROSSFIT_FOLD", value: "{fold}" }],
    group: :tree(helper_grace),
  }

  // If there's no program to run, the start says why, and the fold keeps its earlier log.
  exec.check_exists(command, options) catch _ { return exec.start(command, options) }

  log = new_log(fold) catch io.Error(problem) { return :failed(problem.reason) }
  match Exec.from_file(log.handle, 0) {
    :ok(stream) => exec.start(command, exec.Start { ..options, error: :conn(stream.id()) })
    :failed(reason) => :failed(reason)
  }
}

fn judge(ending: exec.RunResult, output: [u8], ids: [Text]) -> Attempt {
  // Whatever it printed, a child that failed gives no scores. One that gives any gives them all.
  claim if result is :scored(found) {
    ending.status == :exited(0) and ending.complete and every id in ids { found.has(id) }
  }

  // The scores are those that were read from its output, and none is ever filled in.
  claim if result is :scored(found) { identical(found, scores.parse(output, ids)) }

  // A child that did all that's asked isn't refused.
  claim if ending.status == :exited(0) and ending.complete and scores.parse(output, ids) returns _ {
    result is :scored(_)
  }

  // Failing costs a fold its saved scores, so only a child that was started can fail. Any that was
  // started and gave no scores has failed.
  claim (result is :scored(_) | :failed(_)) == (ending.status is not :not_runnable | :failed(_))

  if ending.status is :not_runnable | :failed(_) { return :not_started(:ended(ending.status)) }
  if ending.status != :exited(0) { return :failed(:ended(ending.status)) }
  if not ending.complete { return :failed(:left_running) }
  found = scores.parse(output, ids) catch problem { return :failed(:bad_output(problem)) }
  :scored(found)
}
