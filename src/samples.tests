// Returns this many positive and negative samples, all with the same score.
pub fn repeated(score: F64, positives: Size, negatives: Size) -> List<Sample> {
  List.filled(positives, Sample { score, is_positive: true })
    + List.filled(negatives, Sample { score, is_positive: false })
}
