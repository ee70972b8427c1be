// Settles which items are sure to win a place and which can't, from the order of their alternatives
// alone. Only the rest need any arithmetic.
//
// A *position* is an index in the outward order. An item that's absent is at `end`, which is just
// past the last of them.

// The nearest and the farthest position that an item can have.
pub data Reach { first: Size, last: Size } where first <= last

pub type Verdict = pruned | contested | certain

// A position before `safe_before` always wins a place, and one from `hopeless_from` on never does.
pub data Bounds { safe_before: Size, hopeless_from: Size }

pub fn find_bounds(reaches: [Reach], end: Size, places: Size) -> Bounds {
  require places >= 1

  if places > reaches.size { return Bounds { safe_before: end, hopeless_from: end } }

  // There's room for all until more items may have turned up than there are places.
  firsts = reaches.map(reach => reach.first)
  safe_before = if places < reaches.size { nth_smallest(firsts, places) } else { end }

  // There's no room once as many items must have turned up as there are places.
  filled_at = nth_smallest(reaches.map(reach => reach.last), places - 1)
  Bounds { safe_before, hopeless_from: if filled_at < end { filled_at + 1 } else { end } }
}

pub fn Bounds.verdict(self, reach: Reach) -> Verdict {
  if reach.first >= @hopeless_from {
    :pruned
  } else if reach.last < @safe_before {
    :certain
  } else {
    :contested
  }
}

// Counts from 0.
fn nth_smallest(take positions: List<Size>, n: Size) -> Size {
  require n < positions.size

  positions.sort_by_int(position => position)
  positions[n]
}
