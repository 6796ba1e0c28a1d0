// What every map is fitted on.

// A record's score, with its label.
pub data Sample { score: F64, is_positive: Bool }
