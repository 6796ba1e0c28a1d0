// Keeps `logit` from being used on a score that's out of its range. The other maps take any score.
//
// The spec functions spell the range out for themselves, so that a slip in `logit.is_out_of_range`
// would break the proofs.
import ./folds { Fold }
import ./logit
import ./maps { MapName }
import ./new_scores { NewScore }
import ./records { Record }
import ./results
import ./scores { Scores }

// The score for this id is out of range.
pub data OutOfRange { id: Text }

pub OutOfRange is Shown {
  fn text(self) -> Text {
    "logit: the score for the id {@id} isn't between 0 and 1 (`crossfit remap` changes the map)"
  }
}

spec fn has_score_out_of_range(record: Record, scored: Map<Fold, Scores>) -> Bool {
  results.score_of(record, scored) is some(score) and (score < 0.0 or 1.0 < score)
}

// Returns the id of the first record whose saved score is out of range.
pub fn first_out_of_range(records: [Record], scored: Map<Fold, Scores>) -> Text? {
  claim match records.find_where(record => has_score_out_of_range(record, scored)) {
    some(at) => result == records[at].id
    none => result is none
  }

  records.first_where(
    record => scored.get(record.fold) is some(by_id) and logit.is_out_of_range(by_id[record.id])
  )?.id
}

pub spec fn allows_saved_scores(
  map: MapName,
  records: [Record],
  scored: Map<Fold, Scores>,
) -> Bool {
  map != :logit or not records.any(record => has_score_out_of_range(record, scored))
}

pub fn check_saved_scores(map: MapName, records: [Record], scored: Map<Fold, Scores>) {
  claim succeeds == allows_saved_scores(map, records, scored)

  if map is :logit and first_out_of_range(records, scored) is some(id) { fail OutOfRange { id } }
}

pub spec fn allows_new_scores(map: MapName, given: [NewScore]) -> Bool {
  map != :logit or not given.any(new => new.score < 0.0 or 1.0 < new.score)
}

pub fn check_new_scores(map: MapName, given: [NewScore]) {
  claim succeeds == allows_new_scores(map, given)

  if map is :logit and given.first_where(new => logit.is_out_of_range(new.score)) is some(new) {
    fail OutOfRange { id: new.id }
  }
}
