// The options --jobs and --timeout, which limit the scoring.
import server/scenarios { read_file, remove_file, run_command, write_file }
import /src/main { with_tool }
import ./fixtures { calibrated_without_fold_2, complete }
import ./helpers { expect_complete_results, new_run }

with scenarios

// Returns a command that scores all three folds with these options: a new run, or either kind of
// rerun. A rerun's folder is prepared first, by a run with other options, which mustn't carry over.
fn each_way_to_score(options: Str) -> Text {
  way = each("run", "rerun out", "rerun out 1 2 3")
  if way == "run" { return new_run(options: options) }
  write_file("broken", "1 2 3")
  expect run_command(new_run(options: "--jobs 1 --timeout 2s")).exit_code == 1
  remove_file("broken")
  "{way} {options}".trim()
}

test "--jobs limits how many folds run at once, in a run and in a rerun" {
  with_tool(() => {
    (options, rounds) = each(("--jobs 1", 3), ("-j 2", 2), ("--jobs 3", 1), ("", 1))
    command = each_way_to_score(options)
    write_file("slow", "1 2 3")
    begun = Clock.monotonic()
    expect run_command(command) == complete
    expect (Clock.monotonic() - begun).seconds() == 10 * rounds
    expect_complete_results()
  })
}

test "--timeout fails just the folds that take longer, in a run and in a rerun" {
  with_tool(() => {
    command = each_way_to_score("--timeout 9s")
    write_file("slow", "2")
    result = run_command(command)
    expect result.exit_code == 1
    expect result.stderr.starts_with("crossfit: fold 2 failed: the command ran out of time")
    expect read_file("out/calibrated.csv") == calibrated_without_fold_2
  })
}

test "a fold's time starts when it does, and not while it waits for its turn" {
  with_tool(() => {
    command = each_way_to_score("--timeout 11s --jobs 1")
    write_file("slow", "1 2 3")
    expect run_command(command) == complete
  })
}
