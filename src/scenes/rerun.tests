// Scoring a run's folds again.
import exec
import server/scenarios { CommandResult, read_file, remove_file, run_command, write_file }
import /src/main { with_tool }
import ./fixtures {
  all_twelve, calibrated_without_fold_2, complete, default_split, input, other_thirds,
  twelve_records,
}
import ./helpers { applied, expect_complete_results, new_run, refusal }

with scenarios

test "a rerun scores only the missing folds, and gives a clean run's results" {
  with_tool(() => {
    broken = each("", "1", "2", "3", "12", "23", "123")
    write_file("broken", broken)
    _ = run_command(new_run())
    remove_file("broken")
    remove_file("in.csv")

    expect run_command("rerun out") == complete
    expect Exec.calls.size == 3 + broken.size
    expect_complete_results()
  })
}

test "one fold can be rerun on its own" {
  with_tool(() => {
    write_file("broken", "2 3")
    _ = run_command(new_run())
    remove_file("broken")

    expect run_command("rerun out 3").exit_code == 1
    expect read_file("out/calibrated.csv") == calibrated_without_fold_2
    expect run_command("rerun out 2 2") == complete
    expect Exec.calls.size == 5
    expect_complete_results()
  })
}

test "a random key is saved, so a rerun keeps the folds" {
  with_tool(() => {
    write_file("in.csv", "id,x,label\n" + List.filled_by(60, n => "{n},{n},{n / 30}\n").join(""))
    expect run_command(new_run(split: default_split)).exit_code == 0
    first = read_file("out/calibrated.csv")
    remove_file("out/fold-1.csv")
    expect run_command("rerun out 1 2").exit_code == 0
    expect read_file("out/calibrated.csv") == first

    expect run_command(new_run(folder: "other", split: default_split)).exit_code == 0
    expect read_file("other/calibrated.csv") != first
  })
}

test "a rerun that gives other scores changes nothing, and says so" {
  with_tool(() => {
    expect run_command(new_run()) == complete

    // One changed score is enough, wherever it is in its fold, and whichever fold ends last.
    (id, fold) = each(("a", 1), ("d", 1), ("g", 2), ("b", 3), ("c", 3))
    saved = read_file("out/fold-{fold}.csv")
    write_file("drift", id)
    expect run_command("rerun out {each("{fold}", "1 2 3")}") == CommandResult {
      ..complete,
      exit_code: 1,
      stderr: "crossfit: fold {fold} gave other scores than before, so the earlier ones were kept\n",
    }

    expect read_file("out/fold-{fold}.csv") == saved
    expect_complete_results()
  })
}

test "a fold that fails when it's rerun becomes missing" {
  with_tool(() => {
    expect run_command(new_run()) == complete
    write_file("broken", "2")
    expect run_command("rerun out 2").exit_code == 1
    expect read_file("out/calibrated.csv") == calibrated_without_fold_2
  })
}

test "the scores that mend a failed fold are kept, whatever is tried later, and apply uses them" {
  with_tool(() => {
    write_file("in.csv", twelve_records)
    write_file("broken", "2")
    failed = run_command(new_run(split: other_thirds))
    expect (failed.exit_code, failed.stdout) == (1, "calibrated 7 of 12 records\n")
    expect failed.stderr.contains("missing folds: 2")
    remove_file("broken")
    expect run_command("rerun out") == all_twelve

    write_file("drift", "kit")
    expect run_command("rerun out 2") == CommandResult {
      ..all_twelve,
      exit_code: 1,
      stderr: "crossfit: fold 2 gave other scores than before, so the earlier ones were kept\n",
    }

    expect run_command("rerun out 4") == refusal("out: the run has no fold 4")
    expect run_command(new_run(split: other_thirds)) == refusal("out: it already holds a run")

    write_file("new.csv", "note,id,note,score\na,kit,b,1\nc,n1,d,1\ne,ed,f,1\n")
    expect run_command("apply out new.csv") == CommandResult {
      ..applied("kit,0.663463\nn1,0.672165\ned,0.702329\n"),
      stderr: "crossfit: the run already has 2 ids of this file, so each is calibrated without its own fold\n",
    }
  })
}

test "a folder that an earlier version wrote can be finished" {
  with_tool(() => {
    write_file(
      "out/run.json",
      `{"key": "00000000000000000000000000000000", "folds": 3, "bins": 2, "command": ["model", "-v"], "records_sha256": "2515ad369569805d9e29629a402933a6375f643fd3b7e114098d02eb5f45c749"}`,
    )
    write_file("out/records.csv", input)
    write_file("out/fold-1.csv", "id,score\na,1\nd,0\n")
    write_file("out/fold-3.csv", "id,score\nb,1\nc,0\n")
    expect run_command("rerun out") == complete
    expect Exec.calls == [["model", "-v"]]
    expect_complete_results()
  })
}

// Each array has an item for each of the three folds.
data Rerun { named: [Bool; 3], broken: [Bool; 3], drifting: [Bool; 3], deleted: [Bool; 3] }

type Reruns = List<Rerun> where it.size <= 4

type Saved = nothing | plain | drifted

// Lists the words of the folds that are chosen.
fn words_for(words: [Str; 3], is_chosen: fn(Int) -> Bool) -> Text {
  [0, 1, 2].filter(at => is_chosen(at)).map(at => words[at]).join(" ")
}

fn set_model(is_broken: fn(Int) -> Bool, is_drifting: fn(Int) -> Bool) {
  write_file("broken", words_for(["1", "2", "3"], is_broken))
  write_file("drift", words_for(["d", "g", "b"], is_drifting))
}

test "after any reruns, the results are those of one run that got the same scores" (
  reruns: Reruns,
) {
  with_tool(() => {
    expect run_command(new_run()) == complete
    var saved = [Saved.plain; 3]
    for number, rerun in reruns {
      var children = Exec.calls.size, is_contradicted = false
      for at in 0..3 {
        if rerun.deleted[at] {
          remove_file("out/fold-{at + 1}.csv")
          saved[at] = :nothing
        }

        is_scored = if rerun.named.has(true) { rerun.named[at] } else { saved[at] == :nothing }
        if not is_scored { continue }
        children += 1
        printed: Saved = if rerun.drifting[at] { :drifted } else { :plain }
        if rerun.broken[at] {
          saved[at] = :nothing
        } else if saved[at] == :nothing {
          saved[at] = printed
        } else if saved[at] != printed {
          is_contradicted = true
        }
      }

      set_model(at => rerun.broken[at], at => rerun.drifting[at])
      result = run_command("rerun out {words_for(["1", "2", "3"], at => rerun.named[at])}".trim())
      expect result.exit_code == if is_contradicted or saved.has(:nothing) { 1 } else { 0 }
      expect Exec.calls.size == children

      set_model(at => saved[at] == :nothing, at => saved[at] == :drifted)
      expect run_command(new_run(folder: "fresh{number}")).stdout == result.stdout
      for name in ["calibrated", "reliability", "fold-1", "fold-2", "fold-3"] {
        expect read_file("out/{name}.csv") == read_file("fresh{number}/{name}.csv")
      }
    }
  })
}
