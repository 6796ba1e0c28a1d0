// What each command does with a folder whose files are damaged.
import exec
import server/scenarios { read_file, remove_file, run_command, write_file }
import /src/main { with_tool }
import ./fixtures { complete, input }
import ./helpers { expect_complete_results, new_run, read_run_without_logs, refusal }

with scenarios

test "a rerun refuses a fold that doesn't exist, and a damaged folder" {
  with_tool(() => {
    expect run_command("rerun out").exit_code == 2
    expect run_command(new_run()) == complete
    expect run_command("rerun out 4") == refusal("out: the run has no fold 4")
    expect run_command("rerun out 0").exit_code == 2

    write_file("out/fold-2.csv", "id,score\n")
    expect run_command("rerun out") == refusal(
      "out/fold-2.csv: there's no score for the id g. Delete it to have that fold scored again"
    )

    write_file("out/records.csv", input.replace("a,1,1", "a,1,0"))
    expect run_command("rerun out")
      == refusal("out/records.csv: it has changed since the run began")

    write_file("out/run.json", "\{}")
    expect run_command("rerun out").stderr.starts_with("crossfit: out/run.json: ")
    expect_complete_results()
  })
}

test "saved scores that were cut short in their last number are refused" {
  with_tool(() => {
    write_file("drift", "g")
    expect run_command(new_run()) == complete
    expect read_file("out/fold-2.csv") == "id,score\ng,1.5\n"
    write_file("out/fold-2.csv", "id,score\ng,1")
    expect run_command("rerun out")
      == refusal("out/fold-2.csv: it's cut short. Delete it to have that fold scored again")
  })
}

test "no file that a rerun reads can change the results by being cut short" {
  with_tool(() => {
    write_file("drift", "d g")
    expect run_command(new_run()) == complete
    before = read_file("out/calibrated.csv")
    path = "out/{each("fold-1.csv", "fold-2.csv", "records.csv", "run.json")}"
    whole = read_file(path) else panic("the run saved it")
    for size in 0..whole.size {
      write_file(path, whole[..size])

      // JSON is whole without its last line's ending.
      is_whole = path == "out/run.json" and size == whole.size - 1
      expect run_command("rerun out").exit_code == if is_whole { 0 } else { 2 }
      expect read_file("out/calibrated.csv") == before
    }
  })
}

test "a rerun of named folds refuses damaged scores before it runs or changes anything" {
  with_tool(() => {
    expect run_command(new_run()) == complete
    write_file("out/fold-2.csv", "id,score\n")
    remove_file("out/fold-1.csv")
    expect run_command("rerun out {each("1", "2", "1 2 3")}") == refusal(
      "out/fold-2.csv: there's no score for the id g. Delete it to have that fold scored again"
    )
    expect Exec.calls.size == 3
    expect_complete_results()
  })
}

// Makes a run in the folder out, and then damages one of its files.
fn each_damaged_folder() {
  expect run_command(new_run()) == complete
  (name, text) = each(
    ("fold-3.csv", "id,score\nb,1\n"),
    ("records.csv", input.replace("a,1,1", "a,1,0")),
    ("run.json", "\{}"),
    ("run.json", read_file("out/run.json")?.replace("platt", "spline") else panic("it's saved")),
  )

  write_file("out/{name}", text)
}

test "remap and compare refuse a damaged folder, and change nothing" {
  with_tool(() => {
    each_damaged_folder()
    before = read_run_without_logs("out")
    result = run_command(each("remap out isotonic", "compare out"))
    expect (result.exit_code, result.stdout) == (2, "")
    expect read_run_without_logs("out") == before
  })
}

test "apply refuses a damaged folder, and changes nothing" {
  with_tool(() => {
    each_damaged_folder()
    before = read_run_without_logs("out")
    write_file("new.csv", "id,score\nnew,1\n")
    result = run_command("apply out new.csv")
    expect (result.exit_code, result.stdout) == (2, "")
    expect read_run_without_logs("out") == before
  })
}
