// What a kill, a power cut or a failing disk leaves in a run's folder.
import server/scenarios { read_file, remove_file, run_command, write_file }
import /src/main { with_tool }
import /src/maps { MapName }
import ./fixtures {
  calibrated, calibrated_without_fold_2, complete, reliability_table, ten_records,
}
import ./helpers { expect_complete_results, new_run, read_run_without_logs }

with scenarios

test "after a crash or a disk failure, a run can be finished" {
  with_tool(() => {
    _ = simulate(() => run_command(new_run()))
    expect run_command(if read_file("out/run.json") is none { new_run() } else { "rerun out" })
      == complete
    expect_complete_results()
  })
}

// Each file of results is either absent, or agrees with whether fold 2 has saved scores.
fn expect_no_stale_results() {
  is_scored = read_file("out/fold-2.csv") is not none
  if read_file("out/calibrated.csv") is some(text) {
    expect text == if is_scored { calibrated } else { calibrated_without_fold_2 }
  }

  if read_file("out/reliability.csv") is some(text) {
    expect (text == reliability_table) == is_scored
  }
}

test "a crash or a disk failure in a rerun leaves no stale results" {
  with_tool(() => {
    // Fold 2 either gains its scores or loses them.
    (at_first, later) = each(("2", ""), ("", "2"))
    write_file("broken", at_first)
    _ = run_command(new_run())
    write_file("broken", later)
    _ = simulate(() => run_command("rerun out 2"))
    expect_no_stale_results()

    remove_file("broken")
    expect run_command("rerun out") == complete
    expect_complete_results()
  })
}

test "a crash or a disk failure in a remap leaves no results from a map that isn't the saved one" {
  with_tool(() => {
    write_file("in.csv", ten_records)
    for map in [MapName.platt, :isotonic] { _ = run_command(new_run(folder: map.name, map: map)) }
    _ = run_command(new_run())

    // The next command may be interrupted too, before the first one's changes are durable.
    next = each("rerun out", "remap out isotonic", "remap out platt")
    simulate(() => {
      _ = run_command("remap out isotonic")
      _ = run_command(next)
    })

    saved = if read_file("out/run.json") == read_file("platt/run.json") {
      "platt"
    } else {
      "isotonic"
    }

    for name in ["calibrated.csv", "reliability.csv"] {
      if read_file("out/{name}") is some(text) { expect text == read_file("{saved}/{name}") }
    }

    expect run_command("rerun out").exit_code == 0
    expect read_run_without_logs("out") == read_run_without_logs(saved)
  })
}
