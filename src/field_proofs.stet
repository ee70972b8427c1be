// Lemmas that tie a field to the lineup of all the caller's items.

part of field

// The items of a lineup, and what triage made of them.
spec data Judged {
  lineup: Lineup,
  places: Int,
  reaches: List<Reach>,
  bounds: Bounds,
  verdicts: List<Verdict>,
  horizon: Size,
  is_entrant: List<Bool>,
}

spec fn Judged.is_valid(self) -> Bool {
  @places >= 1
    and @lineup.has_reaches(@reaches)
    and @bounds.are_for(@reaches, @lineup.within, @places)
    and @bounds.lead_to(@verdicts, @reaches)
    and @horizon <= @bounds.hopeless_from
    and @is_entrant.size == @verdicts.size
    and every item, flag in @is_entrant {
      flag == (@verdicts[item] is :contested and @reaches[item].first < @horizon)
    }
}

spec fn Judged.enters(self, item: Int) -> Bool { @is_entrant.get(item) == true }

// No wanted item whose place is in doubt has a hopeful spot past the horizon.
spec fn Judged.has_room_for(self, is_wanted: [Bool]) -> Bool {
  is_wanted.size == @verdicts.size and every position, spot in @lineup.spots {
    if @horizon <= position < @bounds.hopeless_from and is_wanted.get(spot.item) == true {
      @verdicts.get(spot.item) is some(:certain | :pruned)
    }
  }
}

// The bounds say exactly which spots win in some world, and which in every world.
proof fn room_at_spot(judged: Judged, position: Int) {
  require judged.is_valid(), 0 <= position < judged.lineup.within

  spec item = judged.lineup.spots[position].item
  spec room = judged.lineup.with_room(judged.reaches.size, item, position, judged.places)
  spec others = judged.lineup.worlds_of(judged.reaches.size, item)
  claim 0 <= room <= others
  claim (room > 0) == (position < judged.bounds.hopeless_from)
  claim (room == others) == (position < judged.bounds.safe_before)

  room_within_reach(
    judged.lineup, judged.reaches, judged.reaches.size, item, position, judged.places,
  )
  count_differs_at(
    judged.reaches,
    item,
    reach => reach.first < position,
    reach => reach.first < position + 1,
  )
}

// An item has won somewhere once a hopeful spot is passed, and lost somewhere once an unsafe one
// is.
proof fn wins_so_far(judged: Judged, item: Int, position: Int) {
  require judged.is_valid(), 0 <= item < judged.reaches.size, 0 <= position <= judged.lineup.within

  spec wins = judged.lineup.wins_before(position, item, judged.places)
  spec most =
    judged.lineup.shares_before(position, item) * judged.lineup.worlds_of(judged.reaches.size, item)
  spec reach = judged.reaches[item]
  claim 0 <= wins <= most
  claim (wins > 0) == (reach.first < min(position, judged.bounds.hopeless_from))
  claim if reach.last < judged.bounds.safe_before { wins == most }
  claim if judged.bounds.safe_before <= reach.last < position { wins < most }

  if position > 0 {
    wins_so_far(judged, item, position - 1)
    room_at_spot(judged, position - 1)
  }
}

proof fn verdicts_are_exact(judged: Judged) {
  require judged.is_valid()
  claim every item in 0..judged.verdicts.size {
    judged.verdicts[item].fits(judged.lineup.wins(item, judged.places), judged.lineup.worlds())
  } by {
    wins_so_far(judged, item, judged.lineup.within)
    shares_within_reach(judged.lineup, judged.reaches, item, judged.lineup.within)
    leaving_out(judged.lineup, judged.reaches.size, item)
  }
}

// The steps are the entrants' spots before the position.
spec fn Judged.has_steps(self, steps: [Step], position: Int) -> Bool {
  if position <= 0 { return steps.size == 0 }
  spot = @lineup.spots.get(position - 1) else return false
  if not @enters(spot.item) { return @has_steps(steps, position - 1) }

  step = steps.last() else return false
  step.item == entrants_before(spot.item, @is_entrant)
    and step.shares.value() == spot.shares
    and @has_steps(steps[..steps.size - 1], position - 1)
}

spec fn Judged.has_totals(self, totals: [Nat]) -> Bool {
  totals.size == entrants_before(@verdicts.size, @is_entrant) and every item, flag in @is_entrant {
    if flag {
      entrants_before(item, @is_entrant) < totals.size
        and totals[entrants_before(item, @is_entrant)].value() == @lineup.total(item)
    }
  }
}

// The worlds of those among the first n items that aren't entrants.
spec fn Judged.settled_worlds(self, n: Int) -> Int {
  if n <= 0 { return 1 }
  @settled_worlds(n - 1) * if @enters(n - 1) { 1 } else { @lineup.total(n - 1) }
}

spec fn Judged.certain_before(self, n: Int) -> Int {
  if n <= 0 { return 0 }
  @certain_before(n - 1) + Int(@verdicts.get(n - 1) is some(:certain))
}

spec fn Judged.entrant(self, item: Int) -> Int {
  if item == nobody { nobody } else { entrants_before(item, @is_entrant) }
}

proof fn entrants_are_in_order(is_entrant: [Bool], a: Int, b: Int) {
  require 0 <= a <= b
  claim entrants_before(a, is_entrant) + Int(a < b and is_entrant.get(a) == true)
    <= entrants_before(b, is_entrant)

  if a < b { entrants_are_in_order(is_entrant, a, b - 1) }
}

proof fn entrants_differ(is_entrant: [Bool], a: Int, b: Int) {
  require is_entrant.get(a) == true, is_entrant.get(b) == true
  claim (entrants_before(a, is_entrant) == entrants_before(b, is_entrant)) == (a == b)
}

proof fn same_shares(judged: Judged, steps: [Step], position: Int, item: Int) {
  require judged.has_steps(steps, position), judged.enters(item)
  claim shares_of(judged.entrant(item), steps) == judged.lineup.shares_before(position, item)

  if position > 0 {
    spec owner = judged.lineup.spots[position - 1].item
    if judged.enters(owner) {
      entrants_differ(judged.is_entrant, item, owner)
      same_shares(judged, steps[..steps.size - 1], position - 1, item)
    } else {
      same_shares(judged, steps, position - 1, item)
    }
  }
}

proof fn same_worlds(judged: Judged, totals: [Nat], n: Int) {
  require judged.has_totals(totals), 0 <= n <= judged.verdicts.size
  claim entrants_before(n, judged.is_entrant) <= totals.size
  claim judged.lineup.worlds_of(n, nobody)
    == judged.settled_worlds(n) * product_of(totals[..entrants_before(n, judged.is_entrant)])
  claim judged.certain_before(n) == judged.verdicts[..n].count(verdict => verdict is :certain)

  if n > 0 { same_worlds(judged, totals, n - 1) }
}

// An item that's pruned or set aside is never before the position. A certain one just uses up a
// place, either because it's surely before the position, or because there's room for all that may
// be.
proof fn same_room(
  judged: Judged,
  totals: [Nat],
  steps: [Step],
  n: Int,
  item: Int,
  position: Int,
  places: Int,
) {
  spec safe_before = judged.bounds.safe_before

  require judged.is_valid(), judged.has_totals(totals), judged.has_steps(steps, position)
  require 0 <= n <= judged.verdicts.size, 0 <= position <= judged.horizon
  require item == nobody or judged.enters(item)
  require judged.has_passed_certain(position)
    or (position < safe_before
      and item != nobody
      and judged.reaches[item].first < safe_before
      and may_be_within(judged.reaches[..n], safe_before) - Int(item < n) < places)

  claim entrants_before(n, judged.is_entrant) <= totals.size
  claim judged.lineup.with_room(n, item, position, places)
    == judged.settled_worlds(n) * worlds_below(
      places - judged.certain_before(n),
      totals[..entrants_before(n, judged.is_entrant)],
      steps,
      judged.entrant(item),
    )

  split_on_last(
    places - judged.certain_before(n),
    totals[..entrants_before(n, judged.is_entrant)],
    steps,
    judged.entrant(item),
  )
  if n > 0 {
    spec last = n - 1
    shares_within_reach(judged.lineup, judged.reaches, last, position)
    same_room(judged, totals, steps, last, item, position, places)
    if last != item
        and (judged.reaches[last].first < position or judged.verdicts[last] is :certain) {
      same_room(judged, totals, steps, last, item, position, places - 1)
    }

    if judged.enters(last) {
      same_shares(judged, steps, position, last)
      if item != nobody { entrants_differ(judged.is_entrant, item, last) }
    } else if judged.verdicts[last] is :certain and not judged.has_passed_certain(position) {
      room_for_all(judged.lineup, judged.reaches, last, item, position, safe_before, places)
      room_for_all(judged.lineup, judged.reaches, last, item, position, safe_before, places - 1)
    }
  }
}

spec fn Judged.has_passed_certain(self, position: Int) -> Bool {
  every item, reach in @reaches {
    if @verdicts.get(item) is some(:certain) { reach.last < position }
  }
}

// Each world of the contest stands for as many of the lineup's as the settled items have.
proof fn same_wins(judged: Judged, contest: Contest, steps: [Step], position: Int, item: Int) {
  require judged.is_valid(), judged.has_totals(contest.totals), judged.has_steps(steps, position)
  require contest.places == judged.places - judged.certain_before(judged.verdicts.size)
  require 0 <= position <= judged.horizon, judged.enters(item)
  claim judged.lineup.wins_before(position, item, judged.places)
    == judged.settled_worlds(judged.verdicts.size)
      * wins_of(judged.entrant(item), contest.totals, steps, contest.places)

  if position > 0 {
    spec owner = judged.lineup.spots[position - 1].item
    if judged.enters(owner) {
      spec earlier = steps[..steps.size - 1]
      entrants_differ(judged.is_entrant, item, owner)
      same_wins(judged, contest, earlier, position - 1, item)
      if owner == item {
        same_room(
          judged,
          contest.totals,
          earlier,
          judged.verdicts.size,
          item,
          position - 1,
          judged.places,
        )
      }
    } else {
      same_wins(judged, contest, steps, position - 1, item)
    }
  }
}

proof fn no_hopeless_wins(judged: Judged, item: Int, position: Int) {
  require judged.is_valid(), judged.bounds.hopeless_from <= position <= judged.lineup.within
  claim judged.lineup.wins_before(position, item, judged.places)
    == judged.lineup.wins_before(judged.bounds.hopeless_from, item, judged.places)

  if position > judged.bounds.hopeless_from {
    no_hopeless_wins(judged, item, position - 1)
    room_at_spot(judged, position - 1)
  }
}

// No item wins at a hopeless spot, and a pruned one never wins.
pub proof fn Judgment.explaining(self, lineup: Lineup, item: Int) {
  require @places >= 1, lineup.has_reaches(@reaches), 0 <= item < @reaches.size
  require @bounds.are_for(@reaches, lineup.within, @places), @bounds.lead_to(@verdicts, @reaches)
  claim lineup.wins(item, @places) == lineup.wins_before(@bounds.hopeless_from, item, @places)
  claim @verdicts[item].fits(lineup.wins(item, @places), lineup.worlds()) and lineup.worlds() > 0

  spec judged = Judged {
    lineup,
    places: @places,
    reaches: @reaches,
    bounds: @bounds,
    verdicts: @verdicts,
    horizon: @bounds.hopeless_from,
    is_entrant: @verdicts.map(verdict => verdict is :contested),
  }

  verdicts_are_exact(judged)
  no_hopeless_wins(judged, item, lineup.within)
  leaving_out(lineup, @reaches.size, nobody)
}

// If the steps stop short of the end, all the places are filled by then.
proof fn same_unfilled(judged: Judged, contest: Contest) {
  spec cut = judged.bounds.hopeless_from
  spec n = judged.verdicts.size

  require judged.is_valid(), judged.has_totals(contest.totals), judged.has_steps(contest.steps, cut)
  require judged.horizon == cut
  require contest.places == judged.places - judged.certain_before(n)

  claim judged.lineup.unfilled(judged.places)
    == judged.settled_worlds(n)
      * worlds_below(contest.places, contest.totals, contest.steps, nobody)

  prove every item, reach in judged.reaches {
    if judged.verdicts[item] is :certain { reach.last < cut }
  } by {
    room_at_spot(judged, reach.last)
    leaving_out(judged.lineup, n, item)
  }

  same_room(judged, contest.totals, contest.steps, n, nobody, cut, judged.places)
  room_within_reach(judged.lineup, judged.reaches, n, nobody, cut, judged.places)
  room_within_reach(judged.lineup, judged.reaches, n, nobody, judged.lineup.within, judged.places)
  prove must_be_within(judged.reaches, cut) <= must_be_within(judged.reaches, judged.lineup.within)
}

proof fn chances_are_kept(judged: Judged, contest: Contest) {
  spec n = judged.verdicts.size

  require judged.is_valid(), judged.has_totals(contest.totals)
  require judged.horizon == judged.bounds.hopeless_from,
    judged.has_steps(contest.steps, judged.horizon)
  require contest.places == judged.places - judged.verdicts.count(verdict => verdict is :certain)

  claim keeps_chances(contest, judged.verdicts, judged.is_entrant, judged.lineup, judged.places)

  same_worlds(judged, contest.totals, n)
  leaving_out(judged.lineup, n, nobody)
  verdicts_are_exact(judged)
  same_unfilled(judged, contest)
  prove every item in 0..n {
    wins_for(item, judged.verdicts, judged.is_entrant, contest) * judged.settled_worlds(n)
      == judged.lineup.wins(item, judged.places)
  } by {
    if judged.enters(item) {
      same_wins(judged, contest, contest.steps, judged.bounds.hopeless_from, item)
      no_hopeless_wins(judged, item, judged.lineup.within)
    }
  }
}

// A wanted item has all its wins before the horizon.
proof fn wanted_chances_are_kept(judged: Judged, contest: Contest, is_wanted: [Bool]) {
  spec n = judged.verdicts.size
  spec lineup = judged.lineup

  require judged.is_valid(), judged.has_totals(contest.totals), judged.has_room_for(is_wanted)
  require judged.has_steps(contest.steps, judged.horizon)
  require contest.places == judged.places - judged.verdicts.count(verdict => verdict is :certain)

  claim product_of(contest.totals) > 0 and every item in 0..n {
    if is_wanted[item] {
      wins_for(item, judged.verdicts, judged.is_entrant, contest) * lineup.worlds()
        == lineup.wins(item, judged.places) * product_of(contest.totals)
    }
  }

  same_worlds(judged, contest.totals, n)
  leaving_out(lineup, n, nobody)
  verdicts_are_exact(judged)
  prove every item in 0..n {
    if is_wanted[item] {
      wins_for(item, judged.verdicts, judged.is_entrant, contest) * judged.settled_worlds(n)
        == lineup.wins(item, judged.places)
    }
  } by {
    prove (judged.verdicts[item] is :contested) == judged.enters(item)
    if judged.enters(item) {
      same_wins(judged, contest, contest.steps, judged.horizon, item)
      no_more_wins(lineup, item, judged.horizon, judged.bounds.hopeless_from, judged.places)
      no_hopeless_wins(judged, item, lineup.within)
    }
  }
}

// If every item is wanted, it's as if the horizon were at the first hopeless position.
proof fn all_wanted(judged: Judged, contest: Contest, is_wanted: [Bool]) {
  require judged.is_valid(), judged.has_totals(contest.totals), judged.has_room_for(is_wanted)
  require judged.has_steps(contest.steps, judged.horizon), not is_wanted.has(false)
  require contest.places == judged.places - judged.verdicts.count(verdict => verdict is :certain)

  claim every item, verdict in judged.verdicts { (verdict is :contested) == judged.enters(item) }
  claim keeps_chances(contest, judged.verdicts, judged.is_entrant, judged.lineup, judged.places)

  spec whole = Judged { ..judged, horizon: judged.bounds.hopeless_from }
  no_more_steps(judged, whole, contest.steps, whole.horizon)
  chances_are_kept(whole, contest)
}

proof fn no_more_steps(judged: Judged, whole: Judged, steps: [Step], position: Int) {
  require identical(whole, Judged { ..judged, horizon: whole.horizon })
  require 0 <= position <= judged.lineup.spots.size
  require judged.has_steps(steps, min(position, judged.horizon))
  require every at in judged.horizon..position { not judged.enters(judged.lineup.spots[at].item) }

  claim whole.has_steps(steps, position)

  if position > 0 {
    spec owner = judged.lineup.spots[position - 1].item
    if judged.enters(owner) {
      no_more_steps(judged, whole, steps[..steps.size - 1], position - 1)
    } else {
      no_more_steps(judged, whole, steps, position - 1)
    }
  }
}

// The certain items and the entrants together are those that aren't pruned.
pub proof fn Field.listing_hopefuls(self) {
  spec certain = range_list(0, @verdicts.size).filter(at => @verdicts.get(at) == :certain)

  require @is_whole()

  claim is_permutation(certain + @entrants, @hopefuls())

  hopefuls_so_far(self, @verdicts.size)
}

proof fn hopefuls_so_far(field: Field, n: Int) {
  require field.is_whole(), 0 <= n <= field.verdicts.size
  claim entrants_before(n, field.is_entrant) <= field.entrants.size
  claim is_permutation(
    range_list(0, n).filter(at => field.verdicts.get(at) == :certain)
      + field.entrants[..entrants_before(n, field.is_entrant)],
    range_list(0, n).filter(at => field.verdicts.get(at) != :pruned),
  )

  entrants_are_in_order(field.is_entrant, n, field.verdicts.size)
  if n > 0 { hopefuls_so_far(field, n - 1) }
}

// The chances of being nearest, and the chance that nothing exists, add up to one.
pub proof fn Field.adding_up(self) {
  require @places() == 1
  claim @wins_before(@verdicts.size) + @tally.unfilled.value() == @worlds()

  wins_by_verdict(self, @verdicts.size)
}

proof fn wins_by_verdict(field: Field, n: Int) {
  spec entrants = entrants_before(n, field.is_entrant)

  require 0 <= n <= field.verdicts.size

  claim entrants <= field.tally.wins.size
  claim field.wins_before(n)
    == field.verdicts[..n].count(verdict => verdict is :certain) * field.worlds()
      + field.tally.wins[..entrants].sum(won => won.value())

  if n > 0 { wins_by_verdict(field, n - 1) }
}
