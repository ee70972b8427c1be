// Settles which items are sure to win a place and which can't, from the order of their alternatives
// alone. Only the rest need any arithmetic.
//
// A *position* is an index in the outward order. An item that's absent is just past the last of
// them. No position from `end` on gets a place, since it's an absence or is beyond the limit.

// The nearest and the farthest position that an item can have.
pub data Reach { first: Size, last: Size } where first <= last

pub type Verdict = pruned | contested | certain

// A position before `safe_before` always wins a place, and one from `hopeless_from` on never does.
pub data Bounds { safe_before: Size, hopeless_from: Size }

// Returns the bounds, and each item's verdict.
pub fn judge(reaches: [Reach], end: Size, places: Size) -> (Bounds, List<Verdict>) {
  require places >= 1
  claim result.0.are_for(reaches, end, places) and result.0.lead_to(result.1, reaches)

  // No item is pruned if it could win, or is called certain if it could lose.
  claim every world: [Int] {
    if is_within_reach(world, reaches) { are_true_of(result.1, world, end, places) }
  }

  bounds = find_bounds(reaches, end, places)
  verdicts = reaches.map(reach => bounds.verdict(reach))
  prove every world: [Int] {
    every item in 0..reaches.size {
      if is_within_reach(world, reaches) { is_true_of(verdicts[item], world, item, end, places) }
    }
  } by {
    if is_within_reach(world, reaches) { items_ahead(world, reaches, item) }
  }

  (bounds, verdicts)
}

fn find_bounds(reaches: [Reach], end: Size, places: Size) -> Bounds {
  require places >= 1
  claim result.are_for(reaches, end, places)

  if places > reaches.size { return Bounds { safe_before: end, hopeless_from: end } }

  // There's room for all until more items may have turned up than there are places.
  firsts = reaches.map(reach => reach.first)
  crowded_at = if places < reaches.size { nth_smallest(firsts, places) } else { end }
  prove every position in 0..end {
    (position < crowded_at) == (may_be_within(reaches, position + 1) <= places)
  } by {
    prove reaches.map(reach => reach.first).count(first => first < position + 1)
      == may_be_within(reaches, position + 1)
  }

  // There's no room once as many items must have turned up as there are places.
  filled_at = nth_smallest(reaches.map(reach => reach.last), places - 1)
  prove every position in 0..end {
    (position <= filled_at) == (must_be_within(reaches, position) < places)
  }

  Bounds {
    safe_before: min(crowded_at, end),
    hopeless_from: if filled_at < end { filled_at + 1 } else { end },
  }
}

fn Bounds.verdict(self, reach: Reach) -> Verdict {
  if reach.first >= @hopeless_from {
    :pruned
  } else if reach.last < @safe_before {
    :certain
  } else {
    :contested
  }
}

// Counts from 0.
fn nth_smallest(take positions: List<Size>, n: Size) -> Size {
  require n < positions.size
  claim (old positions).has(result)
  claim every cutoff: Int {
    (result < cutoff) == ((old positions).count(position => position < cutoff) > n)
  }

  positions.sort_by_int(position => position)
  proof every_cutoff(positions, old positions, n)
  positions[n]
}

pub spec fn Bounds.are_for(self, reaches: [Reach], end: Int, places: Int) -> Bool {
  @safe_before <= end and @hopeless_from <= end and every position in 0..=end {
    (position < @safe_before) == (position < end and may_be_within(reaches, position + 1) <= places)
      and (position < @hopeless_from)
        == (position < end and must_be_within(reaches, position) < places)
  }
}

pub spec fn Bounds.lead_to(self, verdicts: [Verdict], reaches: [Reach]) -> Bool {
  verdicts.size == reaches.size and every at, reach in reaches { verdicts[at] == @verdict(reach) }
}

// Whether this is the verdict for an item that wins in so many of the worlds.
pub spec fn Verdict.fits(self, wins: Int, worlds: Int) -> Bool {
  match self {
    :pruned => wins == 0
    :contested => 0 < wins < worlds
    :certain => wins == worlds
  }
}

// How many items may be at a position before `cutoff`.
pub spec fn may_be_within(reaches: [Reach], cutoff: Int) -> Int {
  reaches.count(reach => reach.first < cutoff)
}

// How many items have to be at a position before `cutoff`.
pub spec fn must_be_within(reaches: [Reach], cutoff: Int) -> Int {
  reaches.count(reach => reach.last < cutoff)
}

// `world` has each item's position. An item wins if it exists and there's a place left for it.
pub spec fn wins_in(world: [Int], item: Int, end: Int, places: Int) -> Bool {
  0 <= item < world.size
    and world[item] < end
    and world.count(position => position < world[item]) < places
}

spec fn is_true_of(verdict: Verdict, world: [Int], item: Int, end: Int, places: Int) -> Bool {
  match verdict {
    :pruned => not wins_in(world, item, end, places)
    :contested => true
    :certain => wins_in(world, item, end, places)
  }
}

pub spec fn are_true_of(verdicts: [Verdict], world: [Int], end: Int, places: Int) -> Bool {
  every item, verdict in verdicts { is_true_of(verdict, world, item, end, places) }
}

pub spec fn is_within_reach(world: [Int], reaches: [Reach]) -> Bool {
  world.size == reaches.size
    and every at, reach in reaches { reach.first <= world[at] <= reach.last }
}

// The items that are ahead of an item in any world lie between the two counts that the bounds use.
pub proof fn items_ahead(world: [Int], reaches: [Reach], item: Int) {
  require is_within_reach(world, reaches), 0 <= item < reaches.size
  claim must_be_within(reaches, reaches[item].first)
    <= world.count(position => position < world[item])
  claim world.count(position => position < world[item])
    < may_be_within(reaches, reaches[item].last + 1)
}

proof fn every_cutoff(sorted: [Size], original: [Size], n: Int) {
  require is_permutation(sorted, original), 0 <= n < sorted.size
  require every j in 0..sorted.size {
    every i in 0..j { sorted[i] <= sorted[j] }
  }

  claim every cutoff: Int {
    (sorted[n] < cutoff) == (original.count(position => position < cutoff) > n)
  } by {
    count_in_sorted(sorted, n, cutoff)
  }
}

proof fn count_in_sorted(sorted: [Size], n: Int, cutoff: Int) {
  require 0 <= n < sorted.size
  require every j in 0..sorted.size {
    every i in 0..j { sorted[i] <= sorted[j] }
  }

  claim (sorted[n] < cutoff) == (sorted.count(position => position < cutoff) > n)
}
