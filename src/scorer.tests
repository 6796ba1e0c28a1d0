import exec { FakeExec, FakeStreams, Script, Scripts }
import system { FakeDisk }

with Exec, Scripts = FakeExec.new(), Net = FakeStreams.new()
with Fs, Disk, FileInfo, FileControl = FakeDisk.new()

fn batch(fold: Fold, id: Str) -> Batch { Batch { fold, ids: [id], input: "id\n{id}\n" } }

// Scripts the next child to print this after a delay.
fn next_child(delay: Duration, output: Str, code: Int = 0) {
  Exec.register_once("score", Script {
    steps: [:read_to_end, :sleep(delay), :stdout(output)],
    code,
  })
}

// Returns a line for each attempt, in the order that they ended.
fn attempts(batches: [Batch], jobs: JobCount = 4) -> List<Text> {
  scorer = Scorer { command: ["score", "--fast"], limits: Limits { jobs, timeout: 1h } }
  begun = Clock.monotonic()
  var lines = List<Text>()
  scorer.run(
    batches,
    fold => io.open_to_write("./{fold}.log", durable: false),
    (done, attempt) => {
      outcome = match attempt {
        :scored(found) => "{found.values()}"
        :failed(why) => "{why}"
        :not_started(why) => "not started, as {why}"
      }

      lines.push("fold {done.fold} at {(Clock.monotonic() - begun).seconds()}: {outcome}")
    },
  )

  lines
}

fn script_three_children() -> List<Batch> {
  next_child(30s, "id,score\na,1\n")
  next_child(10s, "id,score\nb,2\n")
  next_child(15s, "id,score\nc,3\n")
  [batch(1, "a"), batch(2, "b"), batch(4, "c")]
}

test "the children run at the same time, each on its own batch" {
  expect attempts(script_three_children())
    == ["fold 2 at 10: [2]", "fold 4 at 15: [3]", "fold 1 at 30: [1]"]
  expect Exec.calls == List.filled(3, ["score", "--fast"])
  expect List.filled_by(3, n => Exec.stdin_of(n)) == ["id\na\n", "id\nb\n", "id\nc\n"]
}

test "with a limit on jobs, a child starts when another ends" {
  expect attempts(script_three_children(), jobs: 2)
    == ["fold 2 at 10: [2]", "fold 4 at 25: [3]", "fold 1 at 30: [1]"]
}

test "a child that fails gives no scores, and doesn't stop the others" {
  next_child(1s, "id,score\na,1\n", code: 3)
  next_child(2s, "id,score\n")
  next_child(3s, "id,score\nc,3\n")
  next_child(2h, "id,score\nd,4\n")
  expect attempts([batch(1, "a"), batch(2, "b"), batch(3, "c"), batch(4, "d")]) == [
    "fold 1 at 1: the command exited with 3",
    "fold 2 at 2: the command's output is invalid: there's no score for the id b",
    "fold 3 at 3: [3]",
    "fold 4 at 3600: the command ran out of time",
  ]
}

test "a command that can't start is told apart from one that fails" {
  Exec.register("score", Script { runnable: false })
  expect attempts([batch(1, "a")])
    == ["fold 1 at 0: not started, as the command isn't a program that can be run"]
}

test "output that arrives in pieces, among other children's, goes to its own fold" {
  for (id, delay) in [("a", 1s), ("b", 2s)] {
    Exec.register_once("score", Script {
      steps: [
        :stdout("id,score\n{id},"),
        :sleep(delay),
        :stdout("{delay.seconds()}"),
        :sleep(5s),
        :stdout(".5"),
      ],
    })
  }

  expect attempts([batch(1, "a"), batch(2, "b")]) == ["fold 1 at 6: [1.5]", "fold 2 at 7: [2.5]"]
}
