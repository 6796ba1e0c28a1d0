// A command leaves another run alone, even one that takes its folder's name or shares its files.
import file_details
import io
import sim
import server/scenarios { remove_file, run_command, start_command, wait, write_file }
import /src/main { with_tool }
import ./fixtures { complete }
import ./helpers { fill, link, new_run, on_disk, read_run_without_logs, read_whole_folder }

with scenarios

test "a failing run doesn't delete the scores of a newer run that took its folder's name" {
  with_tool(() => {
    write_file("slow", "1 2 3")
    first = start_command(new_run())
    wait(5s)
    on_disk(() => io.remove_tree("out"))
    remove_file("slow")
    expect run_command(new_run()) == complete
    second = read_run_without_logs("out")

    write_file("broken", "1 2 3")
    expect first.wait_for_exit(1m) is not none
    expect read_run_without_logs("out") == second
    expect (first.exit_code(), first.stdout()) == (2, "")
  })
}

// The ways in which the name "out" can pass from a command's own folder to another run's.
table Handover | own_before: Str | other_after: Str {
  renamed      | "out"           | "out"
  removed      | "out"           | "out"
  relinked     | "own"           | "other"
}

// Afterwards the command's own folder is "own", if it's still there.
fn Handover.happen(self) {
  match self {
    :renamed => on_disk(() => io.rename("out", "own", durable: false))
    :removed => on_disk(() => io.remove_tree("out", durable: false))
    :relinked => link("other", at: "out")
  }

  if self != :relinked { on_disk(() => io.rename("other", "out", durable: false)) }
}

table Command | scores_folds: Bool | needs_a_run: Bool {
  run         | true               | false
  rerun       | true               | true
  remap       | false              | true
  compare     | false              | true
  apply       | false              | true
}

// Returns the command line that does this in a folder. Folds are scored one at a time.
fn Command.on(self, folder: Str) -> Text {
  match self {
    :run => new_run(folder: folder, options: "--jobs 1")
    :rerun => "rerun {folder} 1 2 3 --jobs 1"
    :remap => "remap {folder} logit"
    :compare => "compare {folder}"
    :apply => "apply {folder} new.csv"
  }
}

// A folder's files before a command, and what the command does if it has the folder to itself.
data Undisturbed { before: List<(Text, Text)>, after: List<(Text, Text)>, outcome: (Int, Text) }

fn run_undisturbed(command: Command, folder: Str) -> Undisturbed {
  before = read_whole_folder(folder)
  fill("{folder}-twin", before)
  result = run_command(command.on("{folder}-twin"))
  Undisturbed {
    before,
    after: read_whole_folder("{folder}-twin"),
    outcome: (result.exit_code, result.stdout),
  }
}

// Makes "out" a folder for the command, and "other" a run with other scores, logs and map. From
// then on fold 2 fails. Returns what the command would do to each.
fn make_two_folders(command: Command, handover: Handover) -> (Undisturbed, Undisturbed) {
  write_file("new.csv", "id,score\nnew,0.25\n")
  write_file("drift", "c d")
  expect run_command(new_run(folder: "other", map: :isotonic)) == complete
  for fold in 1..=3 { write_file("other/fold-{fold}.log", "the other run's") }
  remove_file("drift")

  own = handover.own_before
  fill(own, [])
  if command.needs_a_run {
    expect run_command(new_run(folder: own, map: :platt)) == complete
  }

  if handover == :relinked { link("own", at: "out") }
  write_file("broken", "2")
  (run_undisturbed(command, own), run_undisturbed(command, "other"))
}

test "a command that's waiting its turn keeps to the folder that it opened" {
  with_tool(() => {
    (command, handover) = (each(Command.all), each(Handover.all))
    (own, other) = make_two_folders(command, handover)
    turn = on_disk(() => io.lock("out/"))
    waiting = start_command(command.on("out"))
    wait(5s)
    handover.happen()
    _ = take turn

    outcome = (waiting.wait_for_exit(1m) else panic("it has its turn"), waiting.stdout())
    expect read_whole_folder(handover.other_after) == other.before
    expect outcome == if handover == :removed { (2, "") } else { own.outcome }
    if handover != :removed { expect read_whole_folder("own") == own.after }
  })
}

test "a command that's scoring keeps to the folder that it opened" {
  with_tool(() => {
    command = each(Command.all.filter(one => one.scores_folds))
    handover = each(Handover.all)
    (own, other) = make_two_folders(command, handover)
    write_file("slow", each("1", "2", "3"))
    scoring = start_command(command.on("out"))
    wait(5s)
    handover.happen()

    outcome = (scoring.wait_for_exit(1m) else panic("its folds end"), scoring.stdout())
    expect read_whole_folder(handover.other_after) == other.before
    expect outcome == if handover == :removed { (2, "") } else { own.outcome }
    if handover != :removed { expect read_whole_folder("own") == own.after }
  })
}

test "whenever a folder's name is taken, a command uses just one of the two folders" {
  set_time_limit(120s)
  with_tool(() => {
    (command, handover) = (each(Command.all), each(Handover.all))
    (own, other) = make_two_folders(command, handover)
    last = if command.scores_folds { 250 } else { 100 }  // Scoring takes more operations.
    operation = each(1..=last)
    (result, handed_over) = sim.pause_at_file_operation(
      operation,
      1m,
      () => run_command(command.on("out")),
      _ => handover.happen(),
    )

    if operation == last { expect handed_over is none }  // So no operation was left out.
    if handed_over is none { handover.happen() }
    outcome = (result.exit_code, result.stdout)
    others = read_whole_folder(handover.other_after)
    if handover == :removed {
      expect (others == other.before and (outcome == own.outcome or outcome == (2, "")))
        or (others, outcome) == (other.after, other.outcome)
    } else {
      found = (read_whole_folder("own"), others, outcome)
      expect found == (own.after, other.before, own.outcome)
        or found == (own.before, other.after, other.outcome)
    }
  })
}

test "a command changes no file that its folder shares with another run by a hard link" {
  with_tool(() => {
    command = each(Command.all.filter(one => one.needs_a_run))
    (_, other) = make_two_folders(command, :renamed)
    fill("copy", [])
    for (name, _) in other.before {
      on_disk(() => file_details.make_hard_link("other/{name}", at: "copy/{name}"))
    }

    _ = run_command(command.on("copy"))
    expect read_whole_folder("other") == other.before and read_whole_folder("copy") == other.after
  })
}
