// Applying a run's map to new scores.
import exec
import server/scenarios { CommandResult, remove_file, run_command, write_file }
import /src/main { with_tool }
import /src/maps { MapName }
import ./fixtures {
  all_ten, all_twelve, complete, halves, other_thirds, ten_records, twelve_records, zero_key,
}
import ./helpers { applied, new_run, read_run_without_logs, refusal, write_old_folder }

with scenarios

test "apply prints a probability for each row, and runs and changes nothing" {
  with_tool(() => {
    write_file("in.csv", twelve_records)
    expect run_command(new_run(split: other_thirds)) == all_twelve
    before = read_run_without_logs("out")

    write_file(
      "new.csv",
      "score,region,id\n1.25,north,n3\n-4,south,n1\n0,east,\"n,2\"\n100,west,n4\n1.25,west,n5\n",
    )
    expect run_command("apply out new.csv")
      == applied("n3,0.713817\nn1,0.039089\n\"n,2\",0.483503\nn4,1.000000\nn5,0.713817\n")

    write_file("header.csv", "id,score\n")
    expect run_command("apply out header.csv") == applied("")
    expect read_run_without_logs("out") == before
    expect Exec.calls.size == 3
  })
}

test "apply uses the staircase of an isotonic run" {
  with_tool(() => {
    write_file("in.csv", ten_records)
    expect run_command(new_run(split: halves, map: :isotonic)) == all_ten
    write_file(
      "new.csv",
      "id,score\nn1,-7\nn2,0.19\nn3,0.2\nn4,0.49\nn5,0.5\nn6,0.69\nn7,0.7\nn8,12\n",
    )
    expect run_command("apply out new.csv") == applied(
      "n1,0.142857\nn2,0.142857\nn3,0.380952\nn4,0.380952\n"
        + "n5,0.500000\nn6,0.500000\nn7,0.857143\nn8,0.857143\n"
    )
  })
}

test "apply uses the curve of a logit run" {
  with_tool(() => {
    write_file("in.csv", ten_records)
    expect run_command(new_run(split: halves, map: :logit)) == all_ten
    write_file("new.csv", "id,score\nn1,0\nn2,0.000001\nn3,0.05\nn4,0.5\nn5,0.8\nn6,1\n")
    expect run_command("apply out new.csv")
      == applied("n1,0.092138\nn2,0.092138\nn3,0.389809\nn4,0.512539\nn5,0.570714\nn6,0.915918\n")
  })
}

test "apply warns of a flat map, even if there are no rows" {
  with_tool(() => {
    write_file("in.csv", "id,x,label\na,1,1\nb,2,1\nc,3,0\nd,4,0\ne,5,0\nf,6,0\n")
    expect run_command(new_run(split: halves, map: each(MapName.platt, :isotonic))).exit_code == 0
    (rows, expected) = each(("n1,-10\nn2,10\n", "n1,0.361111\nn2,0.361111\n"), ("", ""))
    write_file("new.csv", "id,score\n{rows}")
    expect run_command("apply out new.csv") == CommandResult {
      ..applied(expected),
      stderr: "crossfit: the map is flat, since the saved scores don't rise with their labels\n",
    }
  })
}

test "apply calibrates a run's own record without its fold, and says so" {
  with_tool(() => {
    expect run_command(new_run()) == complete
    write_file("new.csv", "id,score\na,1\nnew,1\nd,0\nnewer,0\n")
    expect run_command("apply out new.csv") == CommandResult {
      ..applied("a,0.750000\nnew,0.800000\nd,0.333333\nnewer,0.250000\n"),
      stderr: "crossfit: the run already has 2 ids of this file, so each is calibrated without its own fold\n",
    }
  })
}

test "apply warns if the map of a run's own record is flat" {
  with_tool(() => {
    write_file("in.csv", "id,x,label\na,1,1\nd,0,0\ng,1,1\n")
    expect run_command(new_run()).exit_code == 0
    (id, warnings) = each(("a", 1), ("g", 0), ("new", 0))
    write_file("new.csv", "id,score\n{id},1\n")
    result = run_command("apply out new.csv")
    expect (result.exit_code, result.stderr.count("flat")) == (0, warnings)
  })
}

test "apply needs no scores from an empty fold, but a run's own record needs another fold" {
  with_tool(() => {
    write_file("in.csv", "id,x,label\nb,1,1\nd,0,0\n")  // Of two folds, both are in the first.
    expect run_command(new_run(split: "--folds 2 --key {zero_key}")).stdout
      == "calibrated 0 of 2 records\n"
    write_file("new.csv", "id,score\nnew,1\n")
    expect run_command("apply out new.csv") == applied("new,0.666667\n")

    write_file("new.csv", "id,score\nnew,1\nd,0\n")
    expect run_command("apply out new.csv") == refusal(
      "new.csv: the id d is one of the run's records, and no other fold has any to fit on"
    )
  })
}

test "apply refuses a file that it can't read, or that has a bad row" {
  with_tool(() => {
    expect run_command(new_run()) == complete
    expect run_command("apply out new.csv") == refusal("new.csv: no such file or folder")
    expect run_command("apply out in.csv")
      == refusal("in.csv: the first line has to name the columns id and score, once each")

    write_file("twice.csv", "id,score\nn1,0.5\nn2,1\nn1,0.5\nn3,high\n")
    expect run_command("apply out twice.csv")
      == refusal("twice.csv: line 4: an earlier row has the same id")

    write_file("latin.csv", concat(["id,score\n", [0xe9], ",1\n"]))
    result = run_command("apply out latin.csv")
    expect (result.exit_code, result.stdout) == (2, "")
  })
}

test "apply refuses a run with a missing fold, and doesn't score it" {
  with_tool(() => {
    write_old_folder()
    before = read_run_without_logs("old")
    write_file("new.csv", each("id,score\nn1,-10\nn2,10\n", "id,score\n", ""))
    expect run_command("apply old new.csv")
      == refusal("the run isn't finished: missing folds: 2 (`crossfit rerun` tries them again)")
    expect read_run_without_logs("old") == before
    expect Exec.calls.is_empty()
  })
}

test "a damaged folder or a missing fold comes before whatever is wrong with apply's file" {
  with_tool(() => {
    expect run_command(new_run()) == complete
    write_file("good.csv", "id,score\nnew,1\n")
    write_file("latin.csv", concat(["id,score\n", [0xe9], ",1\n"]))
    write_file("folder/file", "")
    remove_file("out/{each("fold-2.csv", "records.csv", "run.json")}")

    refused = run_command("apply out good.csv")
    expect refused.exit_code == 2
    expect run_command("apply out {each("absent", "folder", "latin.csv", "in.csv")}") == refused
  })
}
