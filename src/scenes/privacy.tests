// The modes of a run's files, which follow that of its records.
import file_details
import io
import sim
import unix
import server/scenarios { main_host, remove_file, run_command, write_file }
import /src/main { with_tool }
import ./fixtures { complete, input }
import ./helpers { expect_complete_results, fill, link, names_in, new_run, on_disk }

with scenarios

fn set_mode(path: Path, mode: Int) {
  on_disk(() => file_details.chmod(path, mode))
  on_disk(() => io.sync(path))  // Or a simulated power cut would undo it.
}

// Each file in the folder out, hidden ones included.
fn details_in_out() -> Map<Text, unix.Metadata> {
  Map.of(names_in("out"), name => {
    found = on_disk(() => file_details.metadata("out/{name}", follow: false))
    (name, found else panic("it's listed"))
  })
}

test "private records make a private run" {
  with_tool(() => {
    set_mode("in.csv", 0o600)
    expect run_command(new_run()) == complete
    expect details_in_out().map((_, file) => file.mode) == List.filled(10, 0o600)
  })
}

// What's left of a file's usual mode, beside records that have the mode `records`.
fn closed_mode(usual: Int, records: Int) -> Int {
  group = if records / 8 % 8 >= 4 { usual / 8 % 8 } else { 0 }
  others = if records % 8 >= 4 { usual % 8 } else { 0 }
  usual / 64 * 64 + group * 8 + others
}

fn set_umask(umask: Int) {
  main_host().edit_disk(disk => { disk.default_umask = umask })
}

test "a run's files have their usual modes, but are closed to whoever can't read its records" {
  with_tool(() => {
    records = 0o400 + each(0..=0o77)
    umask = each(0, 0o022, 0o077)
    copy_mode: Int? = each(none, 0o666, 0o640)
    set_mode("in.csv", records)
    link("in.csv", at: "source")
    if copy_mode is some(mode) {
      write_file("out/records.csv", input)
      set_mode("out/records.csv", mode)
    }

    set_umask(umask)
    expect run_command(new_run(records: "source")) == complete
    for name, file in details_in_out() {
      usual = if name == "records.csv" and copy_mode is some(mode) {
        mode
      } else if name.ends_with(".log") {
        0o600
      } else {
        0o666 & ~umask
      }

      expect (name, file.mode) == (name, closed_mode(usual, records))
    }
  })
}

// Makes a run whose fold 2 is missing, and whose files anyone may read and write.
fn make_open_run() {
  write_file("broken", "2")
  expect run_command(new_run()).exit_code == 1
  remove_file("broken")
  for name in names_in("out") { set_mode("out/{name}", 0o666) }
}

test "what rerun and remap write is closed to whoever can't read the folder's records" {
  with_tool(() => {
    make_open_run()
    records = 0o600 + each(0, 0o030, 0o040) + each(0, 0o003, 0o004)
    set_mode("out/records.csv", records)

    // A file that's replaced usually keeps its mode, but the results are removed before a change.
    (command, created, replaced) = each(
      ("rerun out 1", "", "fold-1.log calibrated.csv reliability.csv"),
      ("rerun out", "fold-2.csv calibrated.csv reliability.csv", "fold-2.log"),
      ("remap out logit", "calibrated.csv reliability.csv", "run.json"),
    )

    before = details_in_out()
    expect run_command(command).stdout.starts_with("calibrated")
    for name, file in details_in_out() {
      expected = if created.words().has(name) {
        closed_mode(0o644, records)
      } else if replaced.words().has(name) {
        closed_mode(0o666, records)
      } else {
        before[name].mode
      }

      expect (name, file.mode) == (name, expected)
    }
  })
}

test "no file that's made from private records is ever open, even before it has its name" {
  with_tool(() => {
    command = each(new_run(), "rerun out 1", "rerun out", "remap out logit")
    if command == new_run() { write_file("out/records.csv", input) } else { make_open_run() }
    set_mode(if command == new_run() { "in.csv" } else { "out/records.csv" }, 0o600)

    // Another run shares the earlier files, which therefore mustn't be closed where they are.
    earlier = details_in_out()
    fill("other", [])
    for name, _ in earlier {
      on_disk(() => file_details.make_hard_link("out/{name}", at: "other/{name}"))
    }

    operation = each(1..=250)
    (_, seen) =
      sim.pause_at_file_operation(operation, 1m, () => run_command(command), _ => details_in_out())

    if operation == 250 { expect seen is none }  // So no operation was left out.
    for name, file in seen else details_in_out() {
      shared = earlier.values().first_where(each_file => each_file.inode == file.inode)
      expect (name, file.mode) == (name, shared?.mode else 0o600)
    }
  })
}

test "a crash or a disk failure while a file is being closed loses nothing" {
  with_tool(() => {
    make_open_run()
    set_mode("out/records.csv", 0o600)
    _ = simulate(() => run_command("remap out platt"))
    expect run_command("remap out platt").exit_code == 1
    expect details_in_out()["run.json"].mode == 0o600
    expect run_command("rerun out") == complete
    expect_complete_results()
  })
}
