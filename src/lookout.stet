// Follows one item through a contest, and finds in a single sweep how each of the others sways it.
//
// The watched item has a *narrow win* over a rival in a world of the remaining items in which it
// takes the very last place. It only keeps that win if the rival is farther away.

part of sweep

// The others are swept without the watched item. Its `arrivals` are their counts at each of its
// steps so far, times that step's shares, added up.
//
// Between two of a rival's steps, the rival has the same factor in all of those counts. So it can
// be divided out of their sum just once, however many steps the watched item has there.
pub type Lookout {
  watched: Size,
  others: Sweep,
  arrivals: Frozen<Counts>,
  // For each rival, the narrow wins over it, as of the arrivals that it has `seen`.
  seen: List<Frozen<Counts>>,
  pub readonly narrow_wins: List<Nat>,
}

pub fn Lookout.new(contest: Contest, watched: Size) -> Lookout {
  var totals = contest.totals
  totals[watched] = Nat.from_u64(1)
  others = Sweep.new(totals, contest.places)

  // `highest` is for every rival at once, so that the arrivals never have to be shifted.
  arrivals = Frozen.of(Counts {
    kept: List.filled(others.counts.kept.size, Nat.zero()),
    is_from_top: others.counts.is_from_top,
    highest: totals.size - 1,
  })

  Lookout {
    watched,
    others,
    arrivals,
    seen: List.filled(totals.size, arrivals),
    narrow_wins: List.filled(totals.size, Nat.zero()),
  }
}

// Moves past a step. If it's a rival's, that brings the narrow wins over the rival up to date.
pub fn Lookout.pass(edit self, step: Step) {
  if step.item == @watched {
    @arrivals = Frozen.of(@arrivals.value.plus(@others.counts, step.shares))
  } else {
    @catch_up(step.item)
    _ = @others.pass(step)
  }
}

// Brings the narrow wins over a rival up to date. It has to have some shares left.
pub fn Lookout.catch_up(edit self, rival: Size) {
  lately = @arrivals.value.minus(@seen[rival].value).leaving_out(@others.splits[rival])
  @narrow_wins[rival] = @narrow_wins[rival].add(lately.count_for(@others.places - 1))
  @seen[rival] = @arrivals
}

// Returns the shares that a rival has in no step so far.
pub fn Lookout.left(self, rival: Size) -> Nat { @others.splits[rival].left }

fn Counts.plus(self, other: Counts, shares: Nat) -> Counts {
  Counts {
    kept: List.filled_by(@kept.size, at => {
      @kept[at].add(other.count_for(if @is_from_top { @highest - at } else { at }).mul(shares))
    }),
    is_from_top: @is_from_top,
    highest: @highest,
  }
}

fn Counts.minus(self, earlier: Counts) -> Counts {
  Counts {
    kept: List.filled_by(@kept.size, at => {
      @kept[at].checked_sub(earlier.kept[at]) else panic("arrivals only grow")
    }),
    is_from_top: @is_from_top,
    highest: @highest,
  }
}
