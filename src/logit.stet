// Reads scores as probabilities, so that a curve can be fitted on their log-odds.
must only panic explicitly

// The range of `logit` is from 0 to 1, since a score beyond that isn't a probability. The checks in
// logit_range.stet refuse one.
pub fn is_out_of_range(score: F64) -> Bool { score < 0.0 or score > 1.0 }

// Within that range, a score is held between these limits, so that its log-odds are finite.
pub const lower_hold_limit = 0.000001
pub const upper_hold_limit = 0.999999

// How far, as a share of its size, rounding can move a score that's worked out from its log-odds.
// The real error is under 1e-14.
const margin = 1e-13

// Enough to narrow that margin to two neighboring floats.
const halvings = 12

pub fn log_odds(score: F64) -> F64 { plain_log_odds(held(score)) }

fn held(score: F64) -> F64 { score.clamp(lower_hold_limit, upper_hold_limit) }

// Whether the score is beyond a limit, and so counts as that limit.
pub fn is_held(score: F64) -> Bool { score < lower_hold_limit or score > upper_hold_limit }

fn plain_log_odds(score: F64) -> F64 { (score / (1.0 - score)).ln() }

// Whether `log_odds(score) >= bound`.
//
// Testing just that would rely on a rounded `ln` never dipping. This only ever compares the score
// with numbers that come from the bound, so rounding can't put two scores out of order.
pub fn reaches(score: F64, bound: F64) -> Bool {
  near = 1.0 / (1.0 + (-bound).exp())
  below = near * (1.0 - margin)
  above = near * (1.0 + margin)
  held(score) >= above
    or (held(score) > below and held(score) >= first_to_reach(bound, below, above))
}

// The lowest score between these two whose log-odds are at least `bound`.
fn first_to_reach(bound: F64, below: F64, above: F64) -> F64 {
  var low = below, high = above
  for _ in 0..halvings {
    middle = (low + high) / 2.0
    if plain_log_odds(middle) >= bound { high = middle } else { low = middle }
  }

  high
}
