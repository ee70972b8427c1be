// Narrows the caller's items down to a contest among those whose place is in doubt, and gives each
// item's chance from that contest's tally.

part field_proofs

import big { Nat }
import ./fraction { Fraction }
import ./item { Item }
import ./judgment { Judgment, is_possible }
import ./lineup {
  Lineup, leaving_out, lineup_of, no_more_wins, room_for_all, room_within_reach,
  shares_within_reach,
}
import ./order { Route, has_each_once }
import ./sweep {
  Contest, Step, Tally, nobody, product_of, shares_of, split_on_last, wins_of, worlds_below,
}
import ./triage { Verdict, may_be_within, must_be_within }

// There's a verdict for each item. A contested one is either an *entrant* or is *set aside*, and a
// field doesn't know the chance of one that's set aside. The contest's item i is the caller's item
// `entrants[i]`. The tally is the contest's, so its long numbers cost the other items nothing.
pub type Field {
  pub readonly verdicts: List<Verdict>,
  pub readonly entrants: List<Size>,
  pub readonly contest: Contest,
  pub readonly tally: Tally,
  entrant_of: Map<Size, Size>,
  is_entrant: ProofOnly<List<Bool>>,
}
  claim @entrants.size == @contest.totals.size and are_contested(@entrants, @verdicts)
  claim @is_entrant.size == @verdicts.size and has_all(@entrants, @is_entrant, @verdicts.size)
  claim @contest.is_valid() and @contest.has_tally(@tally)
  claim are_numbered(@entrant_of, @is_entrant, @verdicts.size)

// Makes a field in which only the wanted items' chances are sure to be exact. Its contest ends at
// their last stop, and the items that can't come before that are set aside.
pub fn Field.new<Value: Owned>(
  items: [Item<Value>],
  route: Route,
  judgment: Judgment,
  is_wanted: [Bool],
) -> Field {
  spec lineup = lineup_of(items, route)
  spec places = judgment.places

  require is_wanted.size == items.size
  proved require judgment.is_of(items, route)

  claim result.places() == places and result.verdicts.size == items.size
  claim if has_each_once(route.stops, items) {
    every at, verdict in result.verdicts { verdict.fits(lineup.wins(at, places), lineup.worlds()) }
  }

  // The contest has the caller's weights, and leaving the other items out of it changes no chance.
  claim if has_each_once(route.stops, items) {
    result.worlds() > 0 and every at in 0..items.size {
      if is_wanted[at] {
        result.knows(at) and result.has_chance_of(at, lineup, places)
      }
    }
  }

  claim if has_each_once(route.stops, items) and not is_wanted.has(false) {
    result.is_whole() and result.has_chances_of(lineup, places)
  }

  claim every world: [Int] {
    if is_possible(world, items, route.stops) {
      triage.are_true_of(result.verdicts, world, route.within, places)
    }
  }

  verdicts = judgment.verdicts
  horizon = judgment.horizon(route, is_wanted)
  spec is_entrant = range_list(0, items.size).map(
    at => verdicts.get(at) == :contested and (judgment.reaches.get(at)?.first else 0) < horizon
  )
  spec roster = Roster { lineup, judgment, horizon, is_entrant }
  proof if has_each_once(route.stops, items) {
    prove roster.is_valid()
    prove roster.has_room_for(is_wanted)
    judgment.verdicts_are_exact(lineup)
  }

  var entrants = List<Size>(), entrant_of = Map<Size, Size>()
  for at in 0..items.size {
    invariant are_contested(entrants, verdicts[..at]) and has_all(entrants, is_entrant, at)
    invariant are_numbered(entrant_of, is_entrant, at)

    if judgment.is_contested_before(horizon, at) {
      entrant_of[at] = entrants.size
      entrants.push(at)
    }
  }

  var steps = List<Step>()
  for position, stop in route.stops[..horizon] {
    invariant if has_each_once(route.stops, items) { roster.has_steps(steps, position) }

    entrant = entrant_of.get(stop.item) else continue
    steps.push(Step { item: entrant, shares: items[stop.item].share(stop.alternative) })
  }

  // A certain item is ahead of every position that could lose, so it simply uses up a place.
  open_places = judgment.places - verdicts.count(verdict => verdict is :certain)
  totals = entrants.map(at => items[at].total_shares())
  contest = Contest { totals, steps, places: open_places }
  proof if has_each_once(route.stops, items) {
    chances_are_kept(roster, contest, is_wanted)
    if not is_wanted.has(false) { all_wanted(roster, contest, is_wanted) }
  }

  tally = contest.tally()
  Field { verdicts, entrants, contest, tally, entrant_of, is_entrant: proof_only(is_entrant) }
}

// Returns the positions of the items that have this verdict, in order.
pub fn Field.items_that_are(self, wanted: Verdict) -> List<Size> {
  claim result == range_list(0, @verdicts.size).filter(at => @verdicts.get(at) == wanted)

  var found = List<Size>()
  for at, verdict in @verdicts {
    if verdict == wanted { found.push(at) }
  }

  found
}

pub fn Field.is_set_aside(self, item: Size) -> Bool {
  @verdicts[item] is :contested and not @entrant_of.has(item)
}

// Returns the item's chance of winning a place.
pub fn Field.chance(self, item: Size) -> Fraction {
  require not @is_set_aside(item)
  claim result.equals(@wins(item), @worlds())

  match @verdicts[item] {
    :pruned => Fraction.zero()
    :contested => Fraction.from_nats(@count_wins(item), @tally.worlds)
    :certain => Fraction.one()
  }
}

// Returns -1, 0 or 1, as item a's chance is less than, equal to or greater than item b's. The wins
// share a denominator, so they're much quicker to compare than fractions.
pub fn Field.compare_chances(self, a: Size, b: Size) -> Int {
  claim result == if @wins(a) < @wins(b) { -1 } else { Int(@wins(a) > @wins(b)) }

  if @verdicts[a] is :certain and @verdicts[b] is :certain { return 0 }
  @count_wins(a).compare(@count_wins(b))
}

// Whether the item's chance is at least the bar.
pub fn Field.meets_bar(self, item: Size, bar: Fraction) -> Bool {
  claim if @worlds() > 0 and 0 < bar.numerator.value() <= bar.denominator.value() {
    result == bar.is_at_most(@wins(item), @worlds())
  }

  match @verdicts[item] {
    :pruned => false
    :contested =>
      @count_wins(item).mul(bar.denominator).compare(bar.numerator.mul(@tally.worlds)) >= 0
    :certain => true
  }
}

// Returns the chance that none of these items wins, in a field that has only one place.
pub fn Field.chance_of_none(self, items: [Size]) -> Fraction {
  claim result.equals(@worlds() - items.sum(item => @wins(item)), @worlds())

  var left = @tally.worlds
  for at, item in items {
    invariant left.value() == @worlds() - items[..at].sum(earlier => @wins(earlier))

    if @verdicts[item] is :pruned { continue }
    left = left.checked_sub(@count_wins(item)) else panic("a world has at most one nearest item")
  }

  Fraction.from_nats(left, @tally.worlds)
}

const no_worlds = Nat.zero()

fn Field.count_wins(self, item: Size) -> read Nat {
  claim result.value() == @wins(item)

  match @verdicts[item] {
    :pruned => no_worlds
    :contested => @tally.wins[@entrant_of.get(item) else panic("the item isn't set aside")]
    :certain => @tally.worlds
  }
}

pub spec fn Field.places(self) -> Int {
  @contest.places + @verdicts.count(verdict => verdict is :certain)
}

// The items that aren't pruned.
pub spec fn Field.hopefuls(self) -> List<Int> {
  range_list(0, @verdicts.size).filter(at => @verdicts.get(at) != :pruned)
}

pub spec fn Field.has_chances_of(self, lineup: Lineup, places: Int) -> Bool {
  keeps_chances(@contest, @verdicts, @is_entrant, lineup, places)
}

// The item wins in the same share of the field's worlds as of the lineup's.
pub spec fn Field.has_chance_of(self, item: Int, lineup: Lineup, places: Int) -> Bool {
  @wins(item) * lineup.worlds() == lineup.wins(item, places) * @worlds()
}

// It's one of the items, and isn't set aside.
pub spec fn Field.knows(self, item: Int) -> Bool {
  @verdicts.get(item) is some(:pruned | :certain) or @is_entrant.get(item) == true
}

// No item is set aside.
pub spec fn Field.is_whole(self) -> Bool {
  every item, verdict in @verdicts { (verdict is :contested) == (@is_entrant.get(item) == true) }
}

pub spec fn Field.worlds(self) -> Int { @tally.worlds.value() }

pub spec fn Field.wins(self, item: Int) -> Int { wins_for(item, @verdicts, @is_entrant, @contest) }

// The wins of the first n items, added up.
pub spec fn Field.wins_before(self, n: Int) -> Int {
  if n <= 0 { return 0 }
  @wins_before(n - 1) + @wins(n - 1)
}

// The worlds of the contest in which one of the caller's items wins.
spec fn wins_for(item: Int, verdicts: [Verdict], is_entrant: [Bool], contest: Contest) -> Int {
  if verdicts.get(item) == :certain { return product_of(contest.totals) }
  if is_entrant.get(item) != true { return 0 }
  wins_of(entrants_before(item, is_entrant), contest.totals, contest.steps, contest.places)
}

// Each item wins in the same share of the contest's worlds as of the lineup's. A place stays empty
// in the same share too.
spec fn keeps_chances(
  contest: Contest,
  verdicts: [Verdict],
  is_entrant: [Bool],
  lineup: Lineup,
  places: Int,
) -> Bool {
  worlds = product_of(contest.totals)
  worlds > 0
    and (every item in 0..verdicts.size {
      wins_for(item, verdicts, is_entrant, contest) * lineup.worlds()
        == lineup.wins(item, places) * worlds
    })
    and worlds_below(contest.places, contest.totals, contest.steps, nobody) * lineup.worlds()
      == lineup.unfilled(places) * worlds
}

// For an entrant, this is its number in the contest.
spec fn entrants_before(item: Int, is_entrant: [Bool]) -> Int {
  claim result >= 0

  if item <= 0 { return 0 }
  entrants_before(item - 1, is_entrant) + Int(is_entrant.get(item - 1) == true)
}

// The list has just the entrants among the first n items, each at its number.
spec fn has_all(entrants: [Size], is_entrant: [Bool], n: Int) -> Bool {
  entrants.size == entrants_before(n, is_entrant)
    and (every entrant, at in entrants {
      is_entrant.get(at) == true and entrants_before(at, is_entrant) == entrant
    })
    and every at, flag in is_entrant {
      if at < n and flag { entrants.get(entrants_before(at, is_entrant)) == at }
    }
}

// The map has the numbers of just the entrants among the first n items.
spec fn are_numbered(entrant_of: Map<Size, Size>, is_entrant: [Bool], n: Int) -> Bool {
  every item: Size {
    entrant_of.has(item) == (item < n and is_entrant.get(item) == true)
      and if entrant_of.has(item) { entrant_of[item] == entrants_before(item, is_entrant) }
  }
}

// The entrants are contested items, in order and with none twice.
spec fn are_contested(entrants: [Size], verdicts: [Verdict]) -> Bool {
  every j, at in entrants {
    at < verdicts.size and verdicts[at] is :contested and every i in 0..j { entrants[i] < at }
  }
}
