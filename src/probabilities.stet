// Probabilities, as every map gives them: to six places.
must only panic explicitly

pub type Millionths = Decimal(6)
pub type Probability = Millionths where 0 <= it <= 1

// The number of steps between the probabilities 0 and 1.
pub const steps = 1_000_000
