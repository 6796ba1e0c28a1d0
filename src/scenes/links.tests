// Symbolic links to a run's records or its folder, and in place of its records.csv.
import exec
import io
import server/scenarios { read_file, run_command, start_command, wait, write_file }
import /src/main { with_tool }
import ./fixtures { complete, input }
import ./helpers {
  applied, expect_complete_results, fill, link, names_in, new_run, on_disk, refusal,
}

with scenarios

const link_refusal = "out/records.csv: it's a symbolic link, which isn't followed"

test "a run refuses a records.csv that's a link, wherever it leads and whatever is beside it" {
  with_tool(() => {
    write_file("other.csv", "my own")
    write_file("out/.same", input)
    write_file("out/{each(".gitignore", "notes.txt", "run.json")}", "my own")
    target: Path =
      each("../in.csv", "/here/in.csv", ".same", "../other.csv", "absent", "records.csv", "..")
    link(target, at: "out/records.csv")

    before = names_in("out")
    records = each("in.csv", "out/records.csv")
    expect run_command(new_run(records)) == refusal(link_refusal)
    expect names_in("out") == before and Exec.calls.is_empty()
    expect read_file("in.csv") == input and read_file("other.csv") == "my own"
  })
}

test "a run refuses a records.csv that became a link while it waited its turn" {
  with_tool(() => {
    fill("out", [])
    turn = on_disk(() => io.lock("out/"))
    waiting = start_command(new_run())
    wait(5s)
    link("../in.csv", at: "out/records.csv")
    _ = take turn
    expect waiting.wait_for_exit(1m) == 2 and waiting.stderr() == refusal(link_refusal).stderr
    expect names_in("out") == ["records.csv"]
  })
}

test "every command can use a run whose records and folder were named through links" {
  with_tool(() => {
    write_file("out/{each(".gitignore", "records.csv")}", input)
    write_file("new.csv", "id,score\nnew,1\n")
    link("in.csv", at: "source")
    link("out", at: "latest")
    expect run_command(new_run(records: "source", folder: "latest")) == complete

    folder = each("out", "latest")
    expect run_command("rerun {folder} 2") == complete
    expect run_command("remap {folder} platt") == complete
    expect run_command("compare {folder}").exit_code == 0
    expect run_command("apply {folder} new.csv") == applied("new,0.800000\n")
    expect_complete_results()
  })
}

test "an older run opens if its records.csv is a link within the folder, but not out of it" {
  with_tool(() => {
    expect run_command(new_run()) == complete
    write_file("out/.records", input)
    link(".records", at: "out/records.csv")
    expect run_command("rerun out 2") == complete

    link("../in.csv", at: "out/records.csv")
    expect run_command("rerun out 2") == refusal(link_refusal)
  })
}
