import ./samples { Sample }

// A run in which every fold has scores. Its records are named r0, r1 and so on.
data Run { records: List<Record>, scored: Map<Fold, Scores> }

fn run_of(drawn: [(Fold, F64, Bool)]) -> Run {
  var run = Run { records: [], scored: Map() }
  for at, (fold, score, is_positive) in drawn {
    run.records.push(Record { id: "r{at}", fold, is_positive })
    run.scored.get_or_insert(fold, Scores()).put("r{at}", score)
  }

  run
}

fn Run.predict(self, map: MapName, given: [(Str, F64)]) -> Predictions {
  compute(@records, @scored, map, given.map(((id, score)) => NewScore { id, score }))
}

// Nine records in three folds, with scores from 0 to 1.
fn drawn_run(drawn: [(u8, Bool); 9]) -> Run {
  run_of(List.filled_by(9, at => (at % 3 + 1, F64(drawn[at].0) / 255.0, drawn[at].1)))
}

test "a new id gets the map of all the folds together" (drawn: [(u8, Bool); 9], n: u8) {
  map = each(MapName.all)
  samples = drawn.map(((score, is_positive)) => Sample { score: F64(score) / 255.0, is_positive })
  model = maps.fit(map, samples) else panic("there are samples")
  found = drawn_run(drawn).predict(map, [("new", F64(n) / 255.0)])
  expect found.probabilities == [model.probability(F64(n) / 255.0)]
  expect (found.is_flat, found.known_ids, found.flat_folds.size) == (model.is_flat(), 0, 0)
}

test "the run's own scores get the run's own probabilities" (drawn: [(u8, Bool); 9]) {
  map = each(MapName.all)
  run = drawn_run(drawn)
  given = run.records.map(one => NewScore { id: one.id, score: run.scored[one.fold][one.id] })
  found = compute(run.records, run.scored, map, given)
  expected = results.compute(run.records, run.scored, map)
  expect found.probabilities.map(one => calibration.Outcome.calibrated(one)) == expected.outcomes
  expect (found.known_ids, found.flat_folds) == (9, expected.flat_folds)
}

test "a probability doesn't depend on the other rows" (drawn: [(u8, Bool); 9], new: [u8; 5]) {
  map = each(MapName.all)
  run = drawn_run(drawn)
  ids: List<Str> = ["r0", "x", "r4", "r3", "y"]
  given = List.filled_by(5, at => (ids[at], F64(new[at]) / 255.0))
  alone = given.flat_map(row => run.predict(map, [row]).probabilities)
  expect run.predict(map, given).probabilities == alone
  expect run.predict(map, given.reversed()).probabilities == alone.reversed()
}

test "a score far beyond the saved ones gets the end of the map" {
  run = run_of([(1, 0.0, false), (2, each(1e-300, 1.0, 1e300), true)])
  far = [("low", -F64.max_value()), ("high", F64.max_value())]
  expect run.predict(:platt, far).probabilities == [0.0, 1.0]
  expect run.predict(:isotonic, far).probabilities == [0.333333, 0.666667]

  flat = run_of([(1, 1.0, false), (2, each(0.0, 1.0), true)])
  expect flat.predict(each(MapName.all), far).probabilities == [0.5, 0.5]
}

test "if every record is in one fold, only new ids can be calibrated" {
  run = run_of([(2, 0.25, false), (2, 0.75, true)])
  map = each(MapName.all)
  expect run.predict(map, [("new", 0.75)]).probabilities == [0.666667]
  expect run.predict(map, [("new", 0.75), ("r1", 0.75)]) fails NothingToFit { id: "r1" }
}

test "each new score has a line, with six places" {
  run = run_of([(1, 0.0, false), (2, 1.0, true)])
  given = [NewScore { id: "z", score: 99.0 }, NewScore { id: "a,\"1", score: 0.5 }]
  expect compute(run.records, run.scored, :platt, given).to_csv(given)
    == "id,probability\nz,1.000000\n\"a,\"\"1\",0.500000\n"
}
