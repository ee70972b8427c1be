// Short ways to write down what a test expects.

import big { Nat }
import nearish { Fraction, Standing }

pub fn nat(number: Int) -> Nat { Nat.from_u64(u64(number)) }

pub fn positions(from: Int, to: Int) -> List<Size> {
  List.filled_by(to - from, at => Size(from + at))
}

// Writes each standing as "item (among the closest, nearest)".
pub fn listing(standings: [Standing]) -> Text {
  standings.map(each => "{each.item} ({each.among_closest}, {each.nearest})").join(", ")
}

// Writes every item's gain, in the list's order.
pub fn gains(item_count: Size, gain: fn(Size) -> Fraction) -> Text {
  positions(0, item_count).map(at => "{gain(at)}").join(", ")
}
