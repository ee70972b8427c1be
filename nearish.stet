// Ranks items whose values are known only as weighted possibilities by their exact chance of being
// nearest, and says which one is most worth measuring again.

pub module

import ./src/fraction

pub type Fraction = fraction.Fraction
pub type InvalidFraction = fraction.InvalidFraction
