// These tests run the real main on a simulated machine.
import exec
import file_details
import sim
import tasks
import unix
import server/scenarios {
  main_host, read_file, remove_file, run_command, start_command, wait, write_file,
}
import ./scenes/fixtures { complete, default_split, input, zero_key }
import ./scenes/helpers {
  applied, expect_complete_results, fill, link, names_in, new_run, on_disk, refusal,
}

// A scoring command whose score is the column x. If the file "broken" names its fold, it prints
// every score and then fails. The records that the file "drift" names score half a point more.
// It takes 10 s if the file "slow" names its fold.
fn model(_name: Str) -> u8 {
  fold = Env.get("CROSSFIT_FOLD") else panic("the runner names the fold")
  batch = (io.read_stdin() catch _ { return 9 }).utf8_lossy()
  slow = io.read_text("slow") catch _ { "" }
  if slow.contains("{fold}") and tasks.sleep(10s) != :woke { return 9 }
  drift = io.read_text("drift") catch _ { "" }
  rows = batch.trim_prefix("id,x\n")
    .lines()
    .map(line => if drift.words().has(line.cut(',').0) { "{line}.5\n" } else { "{line}\n" })
  io.write_stdout("id,score\n{rows.join("")}") catch _ { return 9 }
  broken = io.read_text("broken") catch _ { "" }
  if broken.contains("{fold}") { 3 } else { 0 }
}

pub fn with_tool(scene: fn()) {
  scenarios.run(main, autostart: false, files: [("in.csv", input)], other_programs: model, scene)
}

const link_refusal = "out/records.csv: it's a symbolic link, which isn't followed"

test "a run refuses a records.csv that's a link, wherever it leads and whatever is beside it"
    with scenarios {
  with_tool(() => {
    write_file("other.csv", "my own")
    write_file("out/.same", input)
    write_file("out/{each(".gitignore", "notes.txt", "run.json")}", "my own")
    target: Path =
      each("../in.csv", "/here/in.csv", ".same", "../other.csv", "absent", "records.csv", "..")
    link(target, at: "out/records.csv")

    before = names_in("out")
    records = each("in.csv", "out/records.csv")
    expect run_command(new_run(records)) == refusal(link_refusal)
    expect names_in("out") == before and Exec.calls.is_empty()
    expect read_file("in.csv") == input and read_file("other.csv") == "my own"
  })
}

test "every command can use a run whose records and folder were named through links"
    with scenarios {
  with_tool(() => {
    write_file("out/{each(".gitignore", "records.csv")}", input)
    write_file("new.csv", "id,score\nnew,1\n")
    link("in.csv", at: "source")
    link("out", at: "latest")
    expect run_command(new_run(records: "source", folder: "latest")) == complete

    folder = each("out", "latest")
    expect run_command("rerun {folder} 2") == complete
    expect run_command("remap {folder} platt") == complete
    expect run_command("compare {folder}").exit_code == 0
    expect run_command("apply {folder} new.csv") == applied("new,0.800000\n")
    expect_complete_results()
  })
}

test "by default there are 5 folds and 10 bins, and 32 folds run at once" with scenarios {
  with_tool(() => {
    write_file("in.csv", "id,x,label\n" + List.filled_by(300, n => "{n},0,{n % 2}\n").join(""))
    expect run_command(new_run(split: "--key {zero_key}")).exit_code == 0
    expect Exec.calls.size == 5
    expect read_file("out/reliability.csv")?.lines().size == 11

    (count, rounds) = each((32, 1), (33, 2))
    write_file("slow", List.filled_by(count, n => "{n + 1}").join(" "))
    begun = Clock.monotonic()
    expect run_command(new_run(folder: "many", split: "--folds {count} --key {zero_key}")).exit_code
      == 0

    // Saving this many folds takes the simulated disk a second as well.
    expect (Clock.monotonic() - begun).seconds() / 10 == rounds
  })
}

test "bad input is refused before anything is written" with scenarios {
  with_tool(() => {
    write_file("bad.csv", "id,label\na,2\n")
    expect run_command(new_run(records: "bad.csv", split: default_split))
      == refusal("bad.csv: line 2: the label has to be 0 or 1")
    expect run_command(new_run(records: "absent", split: default_split))
      == refusal("absent: no such file or folder")
    for options in [
      "--folds 1", "--folds 6", "--bins 0", "--jobs 0", "--key 00", "--timeout x", "--map raw",
    ] {
      expect run_command(new_run(split: default_split, options: options)).exit_code == 2
    }

    expect run_command("run in.csv out").exit_code == 2
    expect read_file("out/records.csv") is none
  })
}

test "an older run opens if its records.csv is a link within the folder, but not out of it"
    with scenarios {
  with_tool(() => {
    expect run_command(new_run()) == complete
    write_file("out/.records", input)
    link(".records", at: "out/records.csv")
    expect run_command("rerun out 2") == complete

    link("../in.csv", at: "out/records.csv")
    expect run_command("rerun out 2") == refusal(link_refusal)
  })
}

test "a run refuses a records.csv that became a link while it waited its turn" with scenarios {
  with_tool(() => {
    fill("out", [])
    turn = on_disk(() => io.lock("out/"))
    waiting = start_command(new_run())
    wait(5s)
    link("../in.csv", at: "out/records.csv")
    _ = take turn
    expect waiting.wait_for_exit(1m) == 2 and waiting.stderr() == refusal(link_refusal).stderr
    expect names_in("out") == ["records.csv"]
  })
}

fn set_mode(path: Path, mode: Int) {
  on_disk(() => file_details.chmod(path, mode))
  on_disk(() => io.sync(path))  // Or a simulated power cut would undo it.
}

// Each file in the folder out, hidden ones included.
fn details_in_out() -> Map<Text, unix.Metadata> {
  Map.of(names_in("out"), name => {
    found = on_disk(() => file_details.metadata("out/{name}", follow: false))
    (name, found else panic("it's listed"))
  })
}

test "private records make a private run" with scenarios {
  with_tool(() => {
    set_mode("in.csv", 0o600)
    expect run_command(new_run()) == complete
    expect details_in_out().map((_, file) => file.mode) == List.filled(10, 0o600)
  })
}

// What's left of a file's usual mode, beside records that have the mode `records`.
fn closed_mode(usual: Int, records: Int) -> Int {
  group = if records / 8 % 8 >= 4 { usual / 8 % 8 } else { 0 }
  others = if records % 8 >= 4 { usual % 8 } else { 0 }
  usual / 64 * 64 + group * 8 + others
}

fn set_umask(umask: Int) {
  main_host().edit_disk(disk => { disk.default_umask = umask })
}

test "a run's files have their usual modes, but are closed to whoever can't read its records"
    with scenarios {
  with_tool(() => {
    records = 0o400 + each(0..=0o77)
    umask = each(0, 0o022, 0o077)
    copy_mode: Int? = each(none, 0o666, 0o640)
    set_mode("in.csv", records)
    link("in.csv", at: "source")
    if copy_mode is some(mode) {
      write_file("out/records.csv", input)
      set_mode("out/records.csv", mode)
    }

    set_umask(umask)
    expect run_command(new_run(records: "source")) == complete
    for name, file in details_in_out() {
      usual = if name == "records.csv" and copy_mode is some(mode) {
        mode
      } else if name.ends_with(".log") {
        0o600
      } else {
        0o666 & ~umask
      }

      expect (name, file.mode) == (name, closed_mode(usual, records))
    }
  })
}

// Makes a run whose fold 2 is missing, and whose files anyone may read and write.
fn make_open_run() {
  write_file("broken", "2")
  expect run_command(new_run()).exit_code == 1
  remove_file("broken")
  for name in names_in("out") { set_mode("out/{name}", 0o666) }
}

test "what rerun and remap write is closed to whoever can't read the folder's records"
    with scenarios {
  with_tool(() => {
    make_open_run()
    records = 0o600 + each(0, 0o030, 0o040) + each(0, 0o003, 0o004)
    set_mode("out/records.csv", records)

    // A file that's replaced usually keeps its mode, but the results are removed before a change.
    (command, created, replaced) = each(
      ("rerun out 1", "", "fold-1.log calibrated.csv reliability.csv"),
      ("rerun out", "fold-2.csv calibrated.csv reliability.csv", "fold-2.log"),
      ("remap out logit", "calibrated.csv reliability.csv", "run.json"),
    )

    before = details_in_out()
    expect run_command(command).stdout.starts_with("calibrated")
    for name, file in details_in_out() {
      expected = if created.words().has(name) {
        closed_mode(0o644, records)
      } else if replaced.words().has(name) {
        closed_mode(0o666, records)
      } else {
        before[name].mode
      }

      expect (name, file.mode) == (name, expected)
    }
  })
}

test "no file that's made from private records is ever open, even before it has its name"
    with scenarios {
  with_tool(() => {
    command = each(new_run(), "rerun out 1", "rerun out", "remap out logit")
    if command == new_run() { write_file("out/records.csv", input) } else { make_open_run() }
    set_mode(if command == new_run() { "in.csv" } else { "out/records.csv" }, 0o600)

    // Another run shares the earlier files, which therefore mustn't be closed where they are.
    earlier = details_in_out()
    fill("other", [])
    for name, _ in earlier {
      on_disk(() => file_details.make_hard_link("out/{name}", at: "other/{name}"))
    }

    operation = each(1..=250)
    (_, seen) =
      sim.pause_at_file_operation(operation, 1m, () => run_command(command), _ => details_in_out())

    if operation == 250 { expect seen is none }  // So no operation was left out.
    for name, file in seen else details_in_out() {
      shared = earlier.values().first_where(each_file => each_file.inode == file.inode)
      expect (name, file.mode) == (name, shared?.mode else 0o600)
    }
  })
}

test "a crash or a disk failure while a file is being closed loses nothing" with scenarios {
  with_tool(() => {
    make_open_run()
    set_mode("out/records.csv", 0o600)
    _ = simulate(() => run_command("remap out platt"))
    expect run_command("remap out platt").exit_code == 1
    expect details_in_out()["run.json"].mode == 0o600
    expect run_command("rerun out") == complete
    expect_complete_results()
  })
}
