// Sets up the scenes, which run the real main on a simulated machine, and tests the command line.
// The other scenes are in scenes/, in a file for each subject.
import exec
import tasks
import server/scenarios { read_file, run_command, write_file }
import ./scenes/fixtures { default_split, input, zero_key }
import ./scenes/helpers { new_run, refusal }

with scenarios

// A scoring command whose score is the column x. If the file "broken" names its fold, it prints
// every score and then fails. The records that the file "drift" names score half a point more.
// It takes 10 s if the file "slow" names its fold, and scores one id too many if "extra" does.
fn model(_name: Str) -> u8 {
  fold = Env.get("CROSSFIT_FOLD") else panic("the runner names the fold")
  batch = (io.read_stdin() catch _ { return 9 }).utf8_lossy()
  slow = io.read_text("slow") catch _ { "" }
  if slow.contains("{fold}") and tasks.sleep(10s) != :woke { return 9 }
  drift = io.read_text("drift") catch _ { "" }
  rows = batch.trim_prefix("id,x\n")
    .lines()
    .map(line => if drift.words().has(line.cut(',').0) { "{line}.5\n" } else { "{line}\n" })
  extra = io.read_text("extra") catch _ { "" }
  stranger = if extra.contains("{fold}") { "stranger,1\n" } else { "" }
  io.write_stdout("id,score\n{rows.join("")}{stranger}") catch _ { return 9 }
  broken = io.read_text("broken") catch _ { "" }
  if broken.contains("{fold}") { 3 } else { 0 }
}

// Plays a scene on a simulated machine, which has the real main, the model and the file in.csv.
pub fn with_tool(scene: fn()) {
  scenarios.run(main, autostart: false, files: [("in.csv", input)], other_programs: model, scene)
}

test "by default there are 5 folds and 10 bins, and 32 folds run at once" {
  with_tool(() => {
    write_file("in.csv", "id,x,label\n" + List.filled_by(300, n => "{n},0,{n % 2}\n").join(""))
    expect run_command(new_run(split: "--key {zero_key}")).exit_code == 0
    expect Exec.calls.size == 5
    expect read_file("out/reliability.csv")?.lines().size == 11

    (count, rounds) = each((32, 1), (33, 2))
    write_file("slow", List.filled_by(count, n => "{n + 1}").join(" "))
    begun = Clock.monotonic()
    expect run_command(new_run(folder: "many", split: "--folds {count} --key {zero_key}")).exit_code
      == 0

    // Saving this many folds takes the simulated disk a second as well.
    expect (Clock.monotonic() - begun).seconds() / 10 == rounds
  })
}

test "bad input is refused before anything is written" {
  with_tool(() => {
    write_file("bad.csv", "id,label\na,2\n")
    expect run_command(new_run(records: "bad.csv", split: default_split))
      == refusal("bad.csv: line 2: the label has to be 0 or 1")
    expect run_command(new_run(records: "absent", split: default_split))
      == refusal("absent: no such file or folder")
    for options in [
      "--folds 1", "--folds 6", "--bins 0", "--jobs 0", "--key 00", "--timeout x", "--map raw",
    ] {
      expect run_command(new_run(split: default_split, options: options)).exit_code == 2
    }

    expect run_command("run in.csv out").exit_code == 2
    expect read_file("out/records.csv") is none
  })
}
