// Lemmas that tie a field to the lineup of all the caller's items.

part of field

// The items of a lineup, what triage made of them, and which of them are a field's entrants.
spec data Roster { lineup: Lineup, judgment: Judgment, horizon: Size, is_entrant: List<Bool> }

spec fn Roster.is_valid(self) -> Bool {
  @judgment.is_for(@lineup)
    and @horizon <= @judgment.bounds.hopeless_from
    and @is_entrant.size == @judgment.verdicts.size
    and every item, flag in @is_entrant {
      flag == (@judgment.verdicts[item] is :contested and @judgment.reaches[item].first < @horizon)
    }
}

spec fn Roster.enters(self, item: Int) -> Bool { @is_entrant.get(item) == true }

// No wanted item whose place is in doubt has a hopeful spot past the horizon.
spec fn Roster.has_room_for(self, is_wanted: [Bool]) -> Bool {
  is_wanted.size == @judgment.verdicts.size and every position, spot in @lineup.spots {
    if @horizon <= position < @judgment.bounds.hopeless_from and is_wanted.get(spot.item) == true {
      @judgment.verdicts.get(spot.item) is some(:certain | :pruned)
    }
  }
}

// The steps are the entrants' spots before the position.
spec fn Roster.has_steps(self, steps: [Step], position: Int) -> Bool {
  if position <= 0 { return steps.size == 0 }
  spot = @lineup.spots.get(position - 1) else return false
  if not @enters(spot.item) { return @has_steps(steps, position - 1) }

  step = steps.last() else return false
  step.item == entrants_before(spot.item, @is_entrant)
    and step.shares.value() == spot.shares
    and @has_steps(steps[..steps.size - 1], position - 1)
}

spec fn Roster.has_totals(self, totals: [Nat]) -> Bool {
  totals.size == entrants_before(@judgment.verdicts.size, @is_entrant)
    and every item, flag in @is_entrant {
      if flag {
        entrants_before(item, @is_entrant) < totals.size
          and totals[entrants_before(item, @is_entrant)].value() == @lineup.total(item)
      }
    }
}

// The worlds of those among the first n items that aren't entrants.
spec fn Roster.settled_worlds(self, n: Int) -> Int {
  if n <= 0 { return 1 }
  @settled_worlds(n - 1) * if @enters(n - 1) { 1 } else { @lineup.total(n - 1) }
}

spec fn Roster.certain_before(self, n: Int) -> Int {
  if n <= 0 { return 0 }
  @certain_before(n - 1) + Int(@judgment.verdicts.get(n - 1) is some(:certain))
}

// The contest is among the entrants, as far as the horizon, for the places that are still open.
spec fn Roster.has_contest(self, contest: Contest) -> Bool {
  @has_totals(contest.totals)
    and @has_steps(contest.steps, @horizon)
    and contest.places
      == @judgment.places - @judgment.verdicts.count(verdict => verdict is :certain)
}

spec fn Roster.entrant(self, item: Int) -> Int {
  if item == nobody { nobody } else { entrants_before(item, @is_entrant) }
}

proof fn entrants_are_in_order(is_entrant: [Bool], a: Int, b: Int) {
  require 0 <= a <= b
  claim entrants_before(a, is_entrant) + Int(a < b and is_entrant.get(a) == true)
    <= entrants_before(b, is_entrant)

  if a < b { entrants_are_in_order(is_entrant, a, b - 1) }
}

proof fn entrants_differ(is_entrant: [Bool], a: Int, b: Int) {
  require is_entrant.get(a) == true, is_entrant.get(b) == true
  claim (entrants_before(a, is_entrant) == entrants_before(b, is_entrant)) == (a == b)
}

proof fn same_shares(roster: Roster, steps: [Step], position: Int, item: Int) {
  require roster.has_steps(steps, position), roster.enters(item)
  claim shares_of(roster.entrant(item), steps) == roster.lineup.shares_before(position, item)

  if position > 0 {
    spec owner = roster.lineup.spots[position - 1].item
    if roster.enters(owner) {
      entrants_differ(roster.is_entrant, item, owner)
      same_shares(roster, steps[..steps.size - 1], position - 1, item)
    } else {
      same_shares(roster, steps, position - 1, item)
    }
  }
}

proof fn same_worlds(roster: Roster, totals: [Nat], n: Int) {
  require roster.has_totals(totals), 0 <= n <= roster.judgment.verdicts.size
  claim entrants_before(n, roster.is_entrant) <= totals.size
  claim roster.lineup.worlds_of(n, nobody)
    == roster.settled_worlds(n) * product_of(totals[..entrants_before(n, roster.is_entrant)])
  claim roster.certain_before(n)
    == roster.judgment.verdicts[..n].count(verdict => verdict is :certain)

  if n > 0 { same_worlds(roster, totals, n - 1) }
}

// An item that's pruned or set aside is never before the position. A certain one just uses up a
// place, either because it's surely before the position, or because there's room for all that may
// be.
proof fn same_room(
  roster: Roster,
  totals: [Nat],
  steps: [Step],
  n: Int,
  item: Int,
  position: Int,
  places: Int,
) {
  spec safe_before = roster.judgment.bounds.safe_before

  require roster.is_valid(), roster.has_totals(totals), roster.has_steps(steps, position)
  require 0 <= n <= roster.judgment.verdicts.size, 0 <= position <= roster.horizon
  require item == nobody or roster.enters(item)
  require roster.has_passed_certain(position)
    or (position < safe_before
      and item != nobody
      and roster.judgment.reaches[item].first < safe_before
      and may_be_within(roster.judgment.reaches[..n], safe_before) - Int(item < n) < places)

  claim entrants_before(n, roster.is_entrant) <= totals.size
  claim roster.lineup.with_room(n, item, position, places)
    == roster.settled_worlds(n) * worlds_below(
      places - roster.certain_before(n),
      totals[..entrants_before(n, roster.is_entrant)],
      steps,
      roster.entrant(item),
    )

  split_on_last(
    places - roster.certain_before(n),
    totals[..entrants_before(n, roster.is_entrant)],
    steps,
    roster.entrant(item),
  )
  if n > 0 {
    spec last = n - 1
    shares_within_reach(roster.lineup, roster.judgment.reaches, last, position)
    same_room(roster, totals, steps, last, item, position, places)
    if last != item
        and (roster.judgment.reaches[last].first < position
          or roster.judgment.verdicts[last] is :certain) {
      same_room(roster, totals, steps, last, item, position, places - 1)
    }

    if roster.enters(last) {
      same_shares(roster, steps, position, last)
      if item != nobody { entrants_differ(roster.is_entrant, item, last) }
    } else if roster.judgment.verdicts[last] is :certain
        and not roster.has_passed_certain(position) {
      room_for_all(
        roster.lineup, roster.judgment.reaches, last, item, position, safe_before, places,
      )
      room_for_all(
        roster.lineup,
        roster.judgment.reaches,
        last,
        item,
        position,
        safe_before,
        places - 1,
      )
    }
  }
}

spec fn Roster.has_passed_certain(self, position: Int) -> Bool {
  every item, reach in @judgment.reaches {
    if @judgment.verdicts.get(item) is some(:certain) { reach.last < position }
  }
}

// Each world of the contest stands for as many of the lineup's as the settled items have.
proof fn same_wins(roster: Roster, contest: Contest, steps: [Step], position: Int, item: Int) {
  require roster.is_valid(), roster.has_totals(contest.totals), roster.has_steps(steps, position)
  require contest.places
    == roster.judgment.places - roster.certain_before(roster.judgment.verdicts.size)
  require 0 <= position <= roster.horizon, roster.enters(item)
  claim roster.lineup.wins_before(position, item, roster.judgment.places)
    == roster.settled_worlds(roster.judgment.verdicts.size)
      * wins_of(roster.entrant(item), contest.totals, steps, contest.places)

  if position > 0 {
    spec owner = roster.lineup.spots[position - 1].item
    if roster.enters(owner) {
      spec earlier = steps[..steps.size - 1]
      entrants_differ(roster.is_entrant, item, owner)
      same_wins(roster, contest, earlier, position - 1, item)
      if owner == item {
        same_room(
          roster,
          contest.totals,
          earlier,
          roster.judgment.verdicts.size,
          item,
          position - 1,
          roster.judgment.places,
        )
      }
    } else {
      same_wins(roster, contest, steps, position - 1, item)
    }
  }
}

// If the steps stop short of the end, all the places are filled by then.
proof fn same_unfilled(roster: Roster, contest: Contest) {
  spec cut = roster.judgment.bounds.hopeless_from
  spec n = roster.judgment.verdicts.size

  require roster.is_valid(), roster.has_totals(contest.totals), roster.has_steps(contest.steps, cut)
  require roster.horizon == cut
  require contest.places == roster.judgment.places - roster.certain_before(n)

  claim roster.lineup.unfilled(roster.judgment.places)
    == roster.settled_worlds(n)
      * worlds_below(contest.places, contest.totals, contest.steps, nobody)

  prove every item, reach in roster.judgment.reaches {
    if roster.judgment.verdicts[item] is :certain { reach.last < cut }
  } by {
    roster.judgment.room_at_spot(roster.lineup, reach.last)
    leaving_out(roster.lineup, n, item)
  }

  same_room(roster, contest.totals, contest.steps, n, nobody, cut, roster.judgment.places)
  room_within_reach(roster.lineup, roster.judgment.reaches, n, nobody, cut, roster.judgment.places)
  room_within_reach(
    roster.lineup, roster.judgment.reaches, n, nobody, roster.lineup.within, roster.judgment.places,
  )
  prove must_be_within(roster.judgment.reaches, cut)
    <= must_be_within(roster.judgment.reaches, roster.lineup.within)
}

// A wanted item has all its wins before the horizon.
proof fn chances_are_kept(roster: Roster, contest: Contest, is_wanted: [Bool]) {
  spec n = roster.judgment.verdicts.size
  spec lineup = roster.lineup

  require roster.is_valid(), roster.has_contest(contest), roster.has_room_for(is_wanted)

  claim every item in 0..n {
    if is_wanted[item] {
      (roster.judgment.verdicts[item] is :contested) == roster.enters(item)
    }
  }

  claim product_of(contest.totals) > 0 and every item in 0..n {
    if is_wanted[item] {
      wins_for(item, roster.judgment.verdicts, roster.is_entrant, contest) * lineup.worlds()
        == lineup.wins(item, roster.judgment.places) * product_of(contest.totals)
    }
  }

  same_worlds(roster, contest.totals, n)
  leaving_out(lineup, n, nobody)
  roster.judgment.verdicts_are_exact(roster.lineup)
  prove every item in 0..n {
    if is_wanted[item] {
      wins_for(item, roster.judgment.verdicts, roster.is_entrant, contest)
          * roster.settled_worlds(n)
        == lineup.wins(item, roster.judgment.places)
    }
  } by {
    prove (roster.judgment.verdicts[item] is :contested) == roster.enters(item)
    if roster.enters(item) {
      same_wins(roster, contest, contest.steps, roster.horizon, item)
      no_more_wins(
        lineup, item, roster.horizon, roster.judgment.bounds.hopeless_from, roster.judgment.places,
      )
      roster.judgment.no_hopeless_wins(roster.lineup, item, lineup.within)
    }
  }
}

// If every item is wanted, it's as if the horizon were at the first hopeless position.
proof fn all_wanted(roster: Roster, contest: Contest, is_wanted: [Bool]) {
  require roster.is_valid(),
    roster.has_contest(contest),
    roster.has_room_for(is_wanted),
    not is_wanted.has(false)

  claim every item, verdict in roster.judgment.verdicts {
    (verdict is :contested) == roster.enters(item)
  }

  claim keeps_chances(
    contest, roster.judgment.verdicts, roster.is_entrant, roster.lineup, roster.judgment.places,
  )

  spec whole = Roster { ..roster, horizon: roster.judgment.bounds.hopeless_from }
  no_more_steps(roster, whole, contest.steps, whole.horizon)
  chances_are_kept(roster, contest, is_wanted)
  same_worlds(roster, contest.totals, is_wanted.size)
  same_unfilled(whole, contest)
}

proof fn no_more_steps(roster: Roster, whole: Roster, steps: [Step], position: Int) {
  require identical(whole, Roster { ..roster, horizon: whole.horizon })
  require 0 <= position <= roster.lineup.spots.size
  require roster.has_steps(steps, min(position, roster.horizon))
  require every at in roster.horizon..position { not roster.enters(roster.lineup.spots[at].item) }

  claim whole.has_steps(steps, position)

  if position > 0 {
    spec owner = roster.lineup.spots[position - 1].item
    if roster.enters(owner) {
      no_more_steps(roster, whole, steps[..steps.size - 1], position - 1)
    } else {
      no_more_steps(roster, whole, steps, position - 1)
    }
  }
}

// The certain items and the entrants together are those that aren't pruned.
pub proof fn Field.listing_hopefuls(self) {
  spec certain = range_list(0, @verdicts.size).filter(at => @verdicts.get(at) == :certain)

  require @is_whole()

  claim is_permutation(certain + @entrants, @hopefuls())

  hopefuls_so_far(self, @verdicts.size)
}

proof fn hopefuls_so_far(field: Field, n: Int) {
  require field.is_whole(), 0 <= n <= field.verdicts.size
  claim entrants_before(n, field.is_entrant) <= field.entrants.size
  claim is_permutation(
    range_list(0, n).filter(at => field.verdicts.get(at) == :certain)
      + field.entrants[..entrants_before(n, field.is_entrant)],
    range_list(0, n).filter(at => field.verdicts.get(at) != :pruned),
  )

  entrants_are_in_order(field.is_entrant, n, field.verdicts.size)
  if n > 0 { hopefuls_so_far(field, n - 1) }
}

// The chances of being nearest, and the chance that nothing exists, add up to one.
pub proof fn Field.adding_up(self) {
  require @places() == 1
  claim @wins_before(@verdicts.size) + @tally.unfilled.value() == @worlds()

  wins_by_verdict(self, @verdicts.size)
}

proof fn wins_by_verdict(field: Field, n: Int) {
  spec entrants = entrants_before(n, field.is_entrant)

  require 0 <= n <= field.verdicts.size

  claim entrants <= field.tally.wins.size
  claim field.wins_before(n)
    == field.verdicts[..n].count(verdict => verdict is :certain) * field.worlds()
      + field.tally.wins[..entrants].sum(won => won.value())

  if n > 0 { wins_by_verdict(field, n - 1) }
}
