// Follows one item through a contest, and finds in a single sweep how each of the others sways it.
//
// The watched item has a *narrow win* over a rival in a world of the remaining items in which it
// takes the very last place. It only keeps that win if the rival is farther away.

part of sweep

// The others are swept without the watched item. Its `arrivals` are their counts at each of its
// steps so far, times that step's shares, added up.
//
// Between two of a rival's steps, the rival has the same factor in all of those counts. So it can
// be divided out of their sum just once, however many steps the watched item has there.
pub type Lookout {
  pub readonly watched: Size,
  others: Sweep,
  arrivals: Frozen<Counts>,
  // For each rival, the narrow wins over it, as of the arrivals that it has `seen`.
  seen: List<Frozen<Counts>>,
  pub readonly narrow_wins: List<Nat>,
  // The contest, how many of its steps have been passed, and how many had been when each rival last
  // caught up.
  pub readonly contest: ProofOnly<Contest>,
  pub readonly passed: ProofOnly<Int>,
  seen_at: ProofOnly<List<Int>>,
}

pub fn Lookout.new(contest: Contest, watched: Size) -> Lookout {
  claim result.watched == watched and result.contest == contest and result.passed == 0
  claim result.is_sound()

  var totals = contest.totals
  totals[watched] = Nat.from_u64(1)
  others = Sweep.new(totals, contest.places)

  // `highest` is for every rival at once, so that the arrivals never have to be shifted.
  arrivals = Frozen.of(Counts {
    kept: List.filled(others.counts.kept.size, Nat.zero()),
    is_from_top: others.counts.is_from_top,
    highest: totals.size - 1,
  })

  Lookout {
    watched,
    others,
    arrivals,
    seen: List.filled(totals.size, arrivals),
    narrow_wins: List.filled(totals.size, Nat.zero()),
    contest: proof_only(contest),
    passed: proof_only(0),
    seen_at: proof_only(totals.map(_ => 0)),
  }
}

// Moves past a step. If it's a rival's, that brings the narrow wins over the rival up to date.
pub fn Lookout.pass(edit self, step: Step) {
  spec at = old @passed
  spec is_next = (old self).is_sound() and (old @contest).steps.get(at) == step

  claim @watched == old @watched and @contest == old @contest
  claim if is_next { @passed == at + 1 and @is_sound() }
  claim if is_next and step.item != @watched {
    @narrow_wins[step.item].value() == @contest.narrow_wins(@watched, step.item, at)
  }

  if step.item == @watched {
    spec before = self
    @arrivals = Frozen.of(@arrivals.value.plus(@others.counts, step.shares))
    @passed = proof_only(if is_next { at + 1 } else { 0 })
    proof if is_next { before.arriving(self, step) }
  } else {
    @catch_up(step.item)
    spec before = self
    _ = @others.pass(step)
    @passed = proof_only(if is_next { at + 1 } else { 0 })
    proof if is_next { before.passing_rival(self, step) }
  }
}

// Brings the narrow wins over a rival up to date. It has to have some shares left.
pub fn Lookout.catch_up(edit self, rival: Size) {
  claim @watched == old @watched and @contest == old @contest and @passed == old @passed
  claim if (old self).is_sound() { @is_sound() and @seen_at.get(rival) == @passed }
  claim if (old self).is_sound() and rival != @watched {
    @narrow_wins[rival].value() == @contest.narrow_wins(@watched, rival, @passed)
  }

  spec before = self
  lately = @arrivals.value.minus(@seen[rival].value)
  without_rival = lately.leaving_out(@others.splits[rival])
  new_wins = without_rival.count_for(@others.places - 1)
  proof if @is_sound() and rival != @watched {
    @catching_up(rival, lately, without_rival, new_wins.value())
  }

  @narrow_wins[rival] = @narrow_wins[rival].add(new_wins)
  @seen[rival] = @arrivals
  @seen_at = proof_only(if before.is_sound() { @seen_at.with_item_at(rival, @passed) } else { [] })
}

// Returns the shares that a rival has in no step so far.
pub fn Lookout.left(self, rival: Size) -> Nat {
  claim if @is_sound() and rival != @watched {
    result.value() == @contest.shares_left(rival, @passed)
  }

  @others.splits[rival].left
}

fn Counts.plus(self, other: Counts, shares: Nat) -> Counts {
  claim result.is_sum_of(self, other, shares.value())

  Counts {
    kept: List.filled_by(@kept.size, at => {
      @kept[at].add(other.count_for(if @is_from_top { @highest - at } else { at }).mul(shares))
    }),
    is_from_top: @is_from_top,
    highest: @highest,
  }
}

fn Counts.minus(self, earlier: Counts) -> Counts {
  claim result.is_like(self) and every at, count in result.kept {
    count.value() == @kept[at].value() - earlier.kept[at].value()
  }

  Counts {
    kept: List.filled_by(@kept.size, at => {
      @kept[at].checked_sub(earlier.kept[at]) else panic("arrivals only grow")
    }),
    is_from_top: @is_from_top,
    highest: @highest,
  }
}
