// Commands that use one folder at the same time take turns.
import server/scenarios {
  check_concurrent, remove_file, run_command, start_command, wait, write_file,
}
import /src/main { with_tool }
import ./fixtures { all_ten, halves, ten_records, zero_key }
import ./helpers { applied, new_run }

with scenarios

test "of two runs that start in one folder at once, only one does" {
  with_tool(
    () => check_concurrent(new_run(), new_run(split: "--folds 3 --bins 3 --key {zero_key}"))
  )
}

test "two reruns at once act as if one ran after the other" {
  with_tool(() => {
    write_file("broken", "1 2")
    _ = run_command(new_run())
    remove_file("broken")
    check_concurrent("rerun out 1", "rerun out 2")
  })
}

test "a remap and another command at once act as if one ran after the other" {
  with_tool(() => {
    write_file("in.csv", ten_records)
    write_file("broken", "1")
    _ = run_command(new_run())
    remove_file("broken")
    check_concurrent("remap out isotonic", each("remap out logit", "rerun out", "compare out"))
  })
}

test "apply and another command at once act as if one ran after the other" {
  with_tool(() => {
    write_file("in.csv", ten_records)
    expect run_command(new_run(split: halves, map: :platt)) == all_ten
    write_file("new.csv", "id,score\nnew,0.3\n")
    write_file("broken", "1")
    check_concurrent("apply out new.csv", each("remap out isotonic", "rerun out 1"))
  })
}

test "remap and compare wait for a run that's still scoring" {
  with_tool(() => {
    write_file("slow", "2")
    _run = start_command(new_run())
    wait(5s)
    result = run_command(each("remap out isotonic", "compare out"))
    expect (result.exit_code, result.stderr) == (0, "")
  })
}

test "apply waits for a run that's still scoring" {
  with_tool(() => {
    write_file("slow", "2")
    write_file("new.csv", "id,score\nnew,1\n")
    _run = start_command(new_run())
    wait(5s)
    expect run_command("apply out new.csv") == applied("new,0.800000\n")
  })
}
