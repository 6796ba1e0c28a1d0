// Starting a run, and the results that it writes.
import exec
import server/scenarios { CommandResult, read_file, run_command, write_file }
import /src/main { with_tool }
import ./fixtures {
  calibrated, calibrated_without_fold_2, complete, default_split, input, other_thirds,
  twelve_records,
}
import ./helpers { calibrated_rows, expect_complete_results, new_run, refusal }

with scenarios

test "a run writes probabilities and a reliability table" {
  with_tool(() => {
    expect run_command(new_run()) == complete
    expect_complete_results()
  })
}

test "a failed fold's records are missing, and the others are calibrated without it" {
  with_tool(() => {
    write_file("broken", "2")
    expect run_command(new_run()) == CommandResult {
      exit_code: 1,
      stdout: "calibrated 4 of 5 records\n",
      stderr: """
        crossfit: fold 2 failed: the command exited with 3 (log: out/fold-2.log)
        crossfit: missing folds: 2 (`crossfit rerun` tries them again)

        """,
    }

    expect read_file("out/calibrated.csv") == calibrated_without_fold_2
  })
}

test "nothing is calibrated unless two folds have scores" {
  with_tool(() => {
    broken = each("1 3", "1 2 3")
    write_file("broken", broken)
    result = run_command(new_run())
    expect (result.exit_code, result.stdout) == (1, "calibrated 0 of 5 records\n")
    expect read_file("out/calibrated.csv")?.contains(",calibrated") == false
    expect result.stderr.contains("only one fold has scores") == (broken == "1 3")
  })
}

test "a fold fails if its command scores an id that isn't in it" {
  with_tool(() => {
    write_file("in.csv", twelve_records)
    write_file("extra", "2 3")
    expect run_command(new_run(split: other_thirds, options: "--jobs 1")) == CommandResult {
      exit_code: 1,
      stdout: "calibrated 0 of 12 records\n",
      stderr: """
        crossfit: fold 2 failed: the command's output is invalid: line 7: the id isn't in this fold (log: out/fold-2.log)
        crossfit: fold 3 failed: the command's output is invalid: line 4: the id isn't in this fold (log: out/fold-3.log)
        crossfit: only one fold has scores, so there's nothing to fit its map on
        crossfit: missing folds: 2, 3 (`crossfit rerun` tries them again)

        """,
    }
  })
}

test "a fold with no records isn't scored, and isn't missing" {
  with_tool(() => {
    write_file("in.csv", input.replace("g,1,1\n", ""))
    expect run_command(new_run()) == CommandResult { stdout: "calibrated 4 of 4 records\n" }
    expect run_command(each("rerun out", "rerun out 2"))
      == CommandResult { stdout: "calibrated 4 of 4 records\n" }
    expect Exec.calls.size == 2
    expect read_file("out/calibrated.csv")
      == calibrated_without_fold_2.replace("g,2,1,,,missing\n", "")
  })
}

// Starts a run on records that are numbered from 0, each with this score and label.
fn run_on(folder: Str, drawn: [(i8, Bool)]) -> List<List<Text>> {
  var text = "id,x,label\n"
  for id, (score, is_positive) in drawn {
    text.add("{id},{score},{if is_positive { 1 } else { 0 }}\n")
  }

  write_file("in.csv", text)
  expect run_command(new_run(folder: folder)).exit_code == 0
  calibrated_rows(folder)
}

test "a record's line in the results doesn't depend on the rest of its fold" (
  first: [(i8, Bool); 12],
  second: [(i8, Bool); 12],
  chosen: u8,
) {
  with_tool(() => {
    before = run_on("before", first)
    at = Int(chosen) % first.size
    var changed = first
    for i, row in before {
      if row[1] == before[at][1] { changed[i] = second[i] }
    }

    changed[at] = (first[at].0, not first[at].1)
    after = run_on("after", changed)
    expect after[at][3..] == before[at][3..]
    expect after[at][3] == "{first[at].0}" and after[at][5] == "calibrated"
  })
}

test "a run refuses the first bad line of its records" {
  with_tool(() => {
    write_file("in.csv", "id,x,label\na,1,1\nb,0,0\na,2,1\nc,3,yes\n")
    expect run_command(new_run(split: other_thirds))
      == refusal("in.csv: line 4: an earlier record has the same id")
  })
}

test "a run never overwrites another run, or other files" {
  with_tool(() => {
    expect run_command(new_run()) == complete
    expect run_command(new_run(split: default_split)) == refusal("out: it already holds a run")
    expect read_file("out/calibrated.csv") == calibrated

    name = each("records.csv", "calibrated.csv", "fold-1.csv", "fold-1.log", "notes.txt")
    write_file("mine/{name}", "my own")
    expect run_command(new_run(folder: "mine", split: default_split))
      == refusal("mine: it isn't empty")
    expect read_file("mine/{name}") == "my own"
  })
}

test "a run may start beside hidden files, and its own records" {
  with_tool(() => {
    write_file("out/.gitignore", "*")
    write_file("out/records.csv", input)
    expect run_command(new_run()) == complete
    expect read_file("out/.gitignore") == "*"
  })
}
