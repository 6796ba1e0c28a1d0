// Choosing a run's map, and switching it with `remap`.
import exec
import server/scenarios { CommandResult, read_file, remove_file, run_command, write_file }
import /src/main { with_tool }
import /src/maps { MapName }
import ./fixtures { all_ten, halves, input, ten_records }
import ./helpers {
  calibrated_rows, logit_refusal, new_run, read_results, read_run_without_logs, write_old_folder,
}

with scenarios

fn column_of(folder: Str, at: Int) -> Text { calibrated_rows(folder).map(row => row[at]).join(" ") }

test "an isotonic run writes its probabilities beside the raw scores" {
  with_tool(() => {
    write_file("in.csv", ten_records)
    expect run_command(new_run(split: halves, map: :isotonic)) == all_ten
    expect column_of("out", 3) == "0 0.1 0.2 0.2 0.35 0.5 0.5 0.7 0.9 1"
    expect column_of("out", 4)
      == "0.200000 0.250000 0.250000 0.250000 0.400000 0.400000 0.750000 0.400000 0.750000 0.750000"
  })
}

test "a logit run writes its probabilities beside the raw scores" {
  with_tool(() => {
    write_file("in.csv", ten_records)
    expect run_command(new_run(split: halves, map: :logit)) == all_ten
    rows = calibrated_rows("out")
    expect rows[0][3..5] == ["0", "0.103515"] and rows[9][3..5] == ["1", "0.874767"]
  })
}

test "the default map is platt, which is also that of a folder that names none" {
  with_tool(() => {
    write_file("in.csv", ten_records)
    expect run_command(new_run()) == all_ten
    expect run_command(new_run(folder: "platt", map: :platt)) == all_ten
    expect read_results("out") == read_results("platt")

    saved = read_file("out/run.json") else panic("the run saved it")
    expect saved.contains(`"map": "platt",`)
    write_file("out/run.json", saved.replace(`"map": "platt",`, ""))
    expect run_command("rerun out") == all_ten
    expect read_results("out") == read_results("platt")
  })
}

test "a rerun uses the run's map" {
  with_tool(() => {
    map = each(MapName.all)
    write_file("in.csv", ten_records)
    clean = run_command(new_run(folder: "clean", map: map))
    write_file("broken", "1")
    expect run_command(new_run(map: map)).exit_code == 1
    remove_file("broken")
    expect run_command("rerun out") == clean
    expect read_results("out") == read_results("clean")
  })
}

test "a flat map is reported" {
  with_tool(() => {
    write_file("in.csv", input.replace(",0,0", ",2,0"))
    result = run_command(new_run())
    expect (result.exit_code, result.stderr.count("has a flat map")) == (0, 3)

    write_file("in.csv", input.replace(",1,1", ",0.25,1").replace(",0,0", ",0.75,0"))
    expect run_command(new_run(folder: "falling", map: each(MapName.all))) == result
  })
}

test "remap scores nothing, and otherwise does just what a fresh run with that map does" {
  with_tool(() => {
    (first, second) = (each(MapName.all), each(MapName.all))
    write_file("in.csv", ten_records)
    write_file("broken", each("", "2", "1 3"))
    fresh = run_command(new_run(folder: "fresh", map: second))
    _ = run_command(new_run(map: first))
    remove_file("broken")

    warnings = fresh.stderr.lines().filter(line => not line.contains("failed: the command"))
    expect run_command("remap out {second}")
      == CommandResult { ..fresh, stderr: warnings.map(line => "{line}\n").join("") }
    expect read_run_without_logs("out") == read_run_without_logs("fresh")
    expect Exec.calls.size == 6
  })
}

test "remap warns of a flat map" {
  with_tool(() => {
    write_file("in.csv", input.replace(",0,0", ",1,0"))
    expect run_command(new_run()).exit_code == 0
    result = run_command("remap out {each(MapName.all)}")
    expect (result.exit_code, result.stderr.count("has a flat map")) == (0, 3)
  })
}

test "an older folder can be remapped, but not to an unknown map or one that can't be used" {
  with_tool(() => {
    write_old_folder()
    untouched = read_run_without_logs("old")
    expect run_command("remap old logit") == logit_refusal("diego")
    expect read_run_without_logs("old") == untouched

    expect run_command("remap old isotonic") == CommandResult {
      exit_code: 1,
      stdout: "calibrated 7 of 12 records\n",
      stderr: """
        crossfit: fold 1 has a flat map, since the other folds' scores don't rise with their labels
        crossfit: missing folds: 2 (`crossfit rerun` tries them again)

        """,
    }

    remapped = read_run_without_logs("old")
    for name in ["logit", "raw", "Platt", ""] {
      result = run_command("remap old {name}".trim())
      expect (result.exit_code, result.stdout) == (2, "")
      expect read_run_without_logs("old") == remapped
    }
  })
}
