// Comparing the maps on a run's saved scores.
import exec
import server/scenarios { CommandResult, run_command, write_file }
import /src/main { with_tool }
import /src/maps { MapName }
import ./fixtures { all_ten, halves, ten_records, two_out_of_range }
import ./helpers { new_run, read_run_without_logs, write_old_folder }

with scenarios

test "compare prints the same table whichever map is saved, and changes nothing" {
  with_tool(() => {
    write_file("in.csv", ten_records)
    expect run_command(new_run(split: halves, map: each(MapName.all))) == all_ten
    before = read_run_without_logs("out")
    expect run_command("compare out") == CommandResult {
      stdout: """
        map,records,log_loss,brier
        raw,10,0.421705,0.141250
        platt,10,0.495315,0.163482
        logit,10,0.580689,0.203840
        isotonic,10,0.648987,0.229500

        """,
    }

    expect read_run_without_logs("out") == before
    expect Exec.calls.size == 2
  })
}

test "compare leaves out a missing fold, and maps that can't take the scores" {
  with_tool(() => {
    write_old_folder()
    before = read_run_without_logs("old")
    expect run_command("compare old") == CommandResult {
      exit_code: 1,
      stdout: """
        map,records,log_loss,brier
        raw,7,,
        platt,7,0.852816,0.320012
        logit,7,,
        isotonic,7,0.947338,0.359286

        """,
    }

    expect read_run_without_logs("old") == before
  })
}

test "compare works on a logit run that was refused" {
  with_tool(() => {
    write_file("in.csv", two_out_of_range)
    expect run_command(new_run(split: halves, map: :logit)).exit_code == 2
    result = run_command("compare out")
    expect result.exit_code == 0 and result.stdout.contains("\nlogit,6,,\n")
  })
}
