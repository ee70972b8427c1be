// Ranks items whose values are known only as weighted possibilities by their exact chance of being
// nearest, and says which one is most worth measuring again.

pub module

import ./src/fraction
import ./src/item

pub type Fraction = fraction.Fraction
pub type InvalidFraction = fraction.InvalidFraction
pub type Item<Value: Owned> = item.Item<Value>
pub type Alternative<Value: Owned> = item.Alternative<Value>
pub type InvalidItem = item.InvalidItem
