// The calibration maps that a run can choose from.
import ./curve { Curve }
import ./isotonic { Staircase }
import ./logit
import ./platt
import ./probabilities { Probability }
import ./samples { Sample }

pub type MapName = platt | logit | isotonic

pub type FittedMap = curve(Curve) | staircase(Staircase)

// Returns none if there are no samples.
pub fn fit(name: MapName, samples: [Sample]) -> FittedMap? uses nothing {
  claim (result is none) == samples.is_empty()

  match name {
    :platt => :curve(try platt.fit(samples))
    :logit => {
      log_odds = samples.map(sample => Sample { ..sample, score: logit.log_odds(sample.score) })
      :curve(Curve { ..try platt.fit(log_odds), scale: :log_odds })
    }
    :isotonic => :staircase(try isotonic.fit(samples))
  }
}

pub fn FittedMap.is_flat(self) -> Bool {
  match self {
    :curve(fitted) => fitted.is_flat()
    :staircase(fitted) => fitted.is_flat()
  }
}

pub fn FittedMap.probability(self, score: F64) -> Probability {
  match self {
    :curve(fitted) => fitted.probability(score)
    :staircase(fitted) => fitted.probability(score)
  }
}

// Under every map, a higher score never gets a lower probability.
pub proof fn never_decreases(map: FittedMap, lower: F64, higher: F64) {
  require lower <= higher

  claim map.probability(lower) <= map.probability(higher)

  match map {
    :curve(fitted) => curve.never_decreases(fitted, lower, higher)
    :staircase(fitted) => isotonic.never_decreases(fitted, lower, higher)
  }
}
