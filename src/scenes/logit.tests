// The scores that `logit` refuses, and those that it holds at its limits.
import exec
import server/scenarios { CommandResult, read_file, remove_file, run_command, write_file }
import /src/main { with_tool }
import /src/maps { MapName }
import ./fixtures { all_ten, complete, halves, ten_records, two_out_of_range, zero_key }
import ./helpers { applied, expect_complete_results, logit_refusal, new_run, read_results, refusal }

with scenarios

fn held_warning(held: Int, total: Int) -> Text {
  "crossfit: {held} of {total} scores are held at 0.000001 or 0.999999, so logit can't tell them"
    + " apart (try `crossfit remap` with isotonic)\n"
}

// A logit run of `input`, whose scores are all 0 or 1.
const all_held = CommandResult { ..complete, stderr: held_warning(5, 5) }

test "a logit run with scores out of range keeps them all, and leaves no results" {
  with_tool(() => {
    write_file("in.csv", two_out_of_range)
    expect run_command(new_run(split: halves, map: :logit)) == logit_refusal("r125")
    expect read_results("out") == (none, none)
    expect run_command("rerun out") == logit_refusal("r125")
    expect read_results("out") == (none, none)
    expect run_command("remap out platt") == CommandResult { stdout: "calibrated 6 of 6 records\n" }
    expect Exec.calls.size == 2
  })
}

test "a logit rerun that finds a score out of range takes the earlier results away" {
  with_tool(() => {
    expect run_command(new_run(map: :logit)) == all_held

    // The score either comes from the command, or was edited by hand.
    if each(true, false) {
      write_file("drift", "g")
      remove_file("out/fold-2.csv")
    } else {
      write_file("out/fold-2.csv", "id,score\ng,1.5\n")
    }

    expect run_command("rerun out") == logit_refusal("g")
    expect read_results("out") == (none, none)
    expect read_file("out/fold-2.csv") == "id,score\ng,1.5\n"

    remove_file("out/fold-2.csv")
    write_file("drift", "")
    expect run_command("rerun out") == all_held
    expect_complete_results()
  })
}

test "a logit rerun scores the missing folds, even while another's score is out of range" {
  with_tool(() => {
    write_file("drift", "g")
    write_file("broken", "1 3")
    result = run_command(new_run(map: :logit))
    expect (result.exit_code, result.stdout) == (2, "")
    remove_file("broken")
    expect run_command("rerun out") == logit_refusal("g")
    expect read_file("out/fold-1.csv") == "id,score\na,1\nd,0\n"
  })
}

test "under logit, apply refuses the first score that's out of range" {
  with_tool(() => {
    write_file("in.csv", ten_records)
    expect run_command(new_run(split: halves, map: :logit)) == all_ten
    write_file("wide.csv", "id,score\nn1,0.5\nn150,1.5\nn025,-0.25\n")
    expect run_command("apply out wide.csv") == logit_refusal("n150")

    write_file("edge.csv", "id,score\nn1,-0\nn2,1\nn3,{each("-5e-324", "1.0000000000000002")}\n")
    expect run_command("apply out edge.csv") == logit_refusal("n3")
  })
}

test "under logit, apply looks at the saved scores first" {
  with_tool(() => {
    write_file("in.csv", two_out_of_range)
    expect run_command(new_run(split: halves, map: :logit)).exit_code == 2
    write_file("new.csv", "id,score\n{each("n150,1.5\n", "n1,0.5\n", "")}")
    expect run_command("apply out new.csv") == logit_refusal("r125")

    expect run_command("remap out platt").exit_code == 0
    expect run_command("apply out new.csv").exit_code == 0
  })
}

test "logit doesn't blame tiny scores that rise with their labels" {
  with_tool(() => {
    write_file(
      "in.csv",
      "id,x,label\na,1e-11,0\nb,2e-11,0\nc,3e-11,0\nd,4e-11,0\ne,5e-11,0\n"
        + "f,6e-11,1\ng,7e-11,1\nh,8e-11,1\ni,9e-11,1\nj,10e-11,1\n",
    )
    expect run_command(new_run(split: halves, map: :logit)) == CommandResult {
      ..all_ten,
      stderr: held_warning(10, 10)
        + "crossfit: fold 1 has a flat map\ncrossfit: fold 2 has a flat map\n",
    }
  })
}

test "a run and apply say how many scores logit holds, and give the same probabilities" {
  with_tool(() => {
    write_file(
      "in.csv",
      "id,x,label\na,0,0\nb,1e-12,0\nc,2e-11,0\nd,3e-10,1\ne,4e-9,0\n"
        + "f,5e-8,1\ng,0.000001,0\nh,0.4,1\ni,0.999999,1\nj,0.9999999,1\n",
    )
    expect run_command(new_run(split: halves, map: :logit))
      == CommandResult { ..all_ten, stderr: held_warning(7, 10) }

    write_file("new.csv", "id,score\nn1,1e-9\nn2,0.5\nn3,1\n")
    expect run_command("apply out new.csv") == CommandResult {
      ..applied("n1,0.359756\nn2,0.691541\nn3,0.899447\n"),
      stderr: held_warning(7, 10),
    }
  })
}

// Scores on both sides of logit's limits, with the floats that are next to them.
table Edge | score: Str             | is_held: Bool {
  zero     | "0"                    | true
  under    | "9.999999999999997e-7" | true
  lowest   | "0.000001"             | false
  middle   | "0.5"                  | false
  highest  | "0.999999"             | false
  over     | "0.9999990000000001"   | true
  one      | "1"                    | true
}

// Checks the warnings of a command that calibrated with these saved scores.
fn expect_warnings(result: CommandResult, map: MapName, saved: [Edge]) {
  held = saved.count(edge => edge.is_held)
  is_mostly_held = map == :logit and held > saved.size - held
  lines = result.stderr.lines()
  expect lines.filter(line => line.contains("held")).map(line => "{line}\n")
    == if is_mostly_held { [held_warning(held, saved.size)] } else { [] }
  for line in lines.filter(line => line.contains("flat")) {
    expect line.contains("don't rise") == not is_mostly_held
  }
}

test "every command warns once, and blames no score, just if logit holds over half of those saved" (
  drawn: [(Edge, Bool); 5],
) {
  with_tool(() => {
    var text = "id,x,label\n"
    for at, id in ["a", "b", "c", "d", "g"] {
      text.add("{id},{drawn[at].0.score},{if drawn[at].1 { 1 } else { 0 }}\n")
    }

    write_file("in.csv", text)
    write_file("new.csv", "id,score\nnew,0\na,0.5\nb,1\n")
    saved = drawn.map(record => record.0)

    // At first g's fold is missing, so only four scores are saved.
    write_file("broken", "2")
    expect_warnings(run_command(new_run(map: :logit)), :logit, saved[..4])
    remove_file("broken")
    expect_warnings(run_command("rerun out"), :logit, saved)
    for map in MapName.all {
      for command in ["remap out {map}", "apply out new.csv"] {
        result = run_command(command)
        expect result.exit_code == 0
        expect_warnings(result, map, saved)
      }
    }

    expect run_command("compare out").stderr == ""
  })
}

test "a refusal doesn't warn of held scores" {
  with_tool(() => {
    expect run_command(new_run(map: :logit)) == all_held
    write_file("new.csv", "id,score\nn1,0.5\nn2,2\n")
    expect run_command("apply out new.csv") == logit_refusal("n2")

    write_file("out/fold-2.csv", "id,score\ng,1.5\n")
    expect run_command(each("rerun out", "remap out logit", "apply out new.csv"))
      == logit_refusal("g")

    write_file("in.csv", "id,x,label\nb,1,1\nd,0,0\n")  // Of two folds, both are in the first.
    expect run_command(
      new_run(folder: "lone", split: "--folds 2 --key {zero_key}", map: :logit)
    ).exit_code == 1
    write_file("new.csv", "id,score\nd,0\n")
    expect run_command("apply lone new.csv") == refusal(
      "new.csv: the id d is one of the run's records, and no other fold has any to fit on"
    )
  })
}
