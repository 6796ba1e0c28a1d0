// Warns the user of probabilities that may be less use than they look.
import system
import ./folds { Fold }
import ./logit
import ./maps { MapName }
import ./predictions { Predictions }
import ./results { Results }
import ./run_folder { RunFolder }
import ./saved_scores
import ./scores { Scores }

// A message may quote an id, so its control characters are escaped.
pub fn warn(message: Str) { Log.line("crossfit: {system.unquoted_line(message)}") }

// Gives all the warnings for a run's results, which were worked out from `scored`.
pub fn warn_of_results(folder: RunFolder, scored: Map<Fold, Scores>, found: Results) {
  held = find_mostly_held(folder.run.map, scored)
  if held is some(most) { warn("{most}") }
  for fold in found.flat_folds { warn(describe_flat_map(fold, held)) }

  if scored.size == 1 {
    warn("only one fold has scores, so there's nothing to fit its map on")
  }

  if saved_scores.find_missing(folder, scored) is some(missing) { warn("{missing}") }
}

// Gives all the warnings for the probabilities of new scores, whose maps were fitted on `scored`.
pub fn warn_of_predictions(folder: RunFolder, scored: Map<Fold, Scores>, found: Predictions) {
  held = find_mostly_held(folder.run.map, scored)
  if held is some(most) { warn("{most}") }
  if found.is_flat { warn(describe_flat_map(none, held)) }

  if found.known_ids > 0 {
    count = found.known_ids.with_noun("id", "ids")
    warn("the run already has {count} of this file, so each is calibrated without its own fold")
  }

  for fold in found.flat_folds { warn(describe_flat_map(fold, held)) }
}

// `logit` holds more than half of the saved scores at its limits.
data MostlyHeld { held: Int, total: Int }

MostlyHeld is Shown {
  fn text(self) -> Text {
    limits = "{logit.lower_hold_limit.to_fixed(6)} or {logit.upper_hold_limit.to_fixed(6)}"
    advice = "try `crossfit remap` with isotonic"
    "{@held} of {@total} scores are held at {limits}, so logit can't tell them apart ({advice})"
  }
}

fn find_mostly_held(map: MapName, scored: Map<Fold, Scores>) -> MostlyHeld? {
  if map != :logit { return none }
  var held = 0, total = 0
  for _, saved in scored {
    held += saved.count((_, score) => logit.is_held(score))
    total += saved.size
  }

  if held <= total / 2 { return none }
  MostlyHeld { held, total }
}

// With no fold, it's the map of all the folds.
fn describe_flat_map(fold: Fold?, held: MostlyHeld?) -> Text {
  (fact, fitted_on) = match fold {
    some(number) => ("fold {number} has a flat map", "the other folds' scores")
    none => ("the map is flat", "the saved scores")
  }

  // Scores that are held may well rise with their labels, so they aren't blamed.
  if held is not none { return fact }
  "{fact}, since {fitted_on} don't rise with their labels"
}
