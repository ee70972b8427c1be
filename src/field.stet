// Narrows the caller's items down to a contest among those whose place is in doubt.

part field_proofs

import big { Nat }
import ./item { Item }
import ./lineup {
  Lineup, lineup_of, leaving_out, room_within_reach, shares_add_up, shares_within_reach,
}
import ./order { Stop, has_each_once, times_listed }
import ./sweep { Contest, Step, Tally }
import ./triage { Bounds, Reach, Verdict }

// There's a verdict for each item. The contest's item i is the caller's item `entrants[i]`.
pub type Field {
  pub readonly verdicts: List<Verdict>,
  pub readonly entrants: List<Size>,
  pub readonly contest: Contest,
}
  claim @entrants.size == @contest.totals.size and are_contested(@entrants, @verdicts)

pub fn Field.new<Value: Owned>(items: [Item<Value>], stops: [Stop], places: Size) -> Field {
  spec lineup = lineup_of(items, stops)

  claim result.places() == places and result.verdicts.size == items.size
  claim if has_each_once(stops, items) {
    every at, verdict in result.verdicts { verdict.fits(lineup.wins(at, places), lineup.worlds()) }
  }

  claim every world: [Int] {
    if is_possible(world, items, stops) {
      triage.are_true_of(result.verdicts, world, stops.size, places)
    }
  }

  reaches = find_reaches(items, stops)
  (bounds, verdicts) = triage.judge(reaches, stops.size, places)
  spec judged = Judged { lineup, places, reaches, bounds, verdicts }
  proof if has_each_once(stops, items) { verdicts_are_exact(judged) }

  var entrants = List<Size>(), entrant_of = Map<Size, Size>()
  for at, verdict in verdicts {
    invariant are_contested(entrants, verdicts[..at])

    if verdict is :contested {
      entrant_of[at] = entrants.size
      entrants.push(at)
    }
  }

  steps = stops[..bounds.hopeless_from].filter_map(stop => {
    Step { item: try entrant_of.get(stop.item), shares: items[stop.item].share(stop.alternative) }
  })

  // A certain item is ahead of every position that could lose, so it simply uses up a place.
  open_places = places - verdicts.count(verdict => verdict is :certain)
  totals = entrants.map(at => items[at].total_shares())
  Field { verdicts, entrants, contest: Contest { totals, steps, places: open_places } }
}

// Returns the positions of the items that have this verdict, in order.
pub fn Field.items_that_are(self, wanted: Verdict) -> List<Size> {
  var found = List<Size>()
  for at, verdict in @verdicts {
    if verdict == wanted { found.push(at) }
  }

  found
}

// The same as the contest's tally, but with wins for each of the caller's items.
pub fn Field.tally(self) -> Tally {
  // The chances of being nearest, and the chance that nothing exists, add up to one.
  claim if @places() == 1 { result.is_whole() }

  tally = @contest.tally()
  var wins = @verdicts.map(verdict => if verdict is :certain { tally.worlds } else { Nat.zero() })
  spec certain_wins = @verdicts.count(verdict => verdict is :certain) * tally.worlds.value()
  proof sum_of_certain(wins, @verdicts, tally.worlds.value())
  for entrant, at in @entrants {
    invariant every later in entrant..@entrants.size { wins[@entrants[later]].value() == 0 }
    invariant wins.sum(won => won.value())
      == certain_wins + tally.wins[..entrant].sum(won => won.value())

    wins[at] = tally.wins[entrant]
  }

  Tally { ..tally, wins }
}

fn find_reaches<Value: Owned>(items: [Item<Value>], stops: [Stop]) -> List<Reach> {
  claim if has_each_once(stops, items) { lineup_of(items, stops).has_reaches(result) }
  claim every world: [Int] {
    if is_possible(world, items, stops) { triage.is_within_reach(world, result) }
  }

  end = stops.size
  var reaches = List.filled(items.size, Reach { first: end, last: end })
  for position, stop in stops {
    invariant every at, reach in reaches {
      reach.last <= end and (items[at].absent.numerator.value() == 0 or reach.last == end)
    }

    // A reach begins at one of its item's own stops, and ends at one unless it may be absent.
    invariant reaches.size == items.size and every at, reach in reaches {
      if reach.first == end {
        reach.last == end
      } else {
        reach.first < position
          and stops[reach.first].item == at
          and (items[at].absent.numerator.value() > 0
            or (reach.last < position and stops[reach.last].item == at))
      }
    }

    // Every stop so far is within its own item's reach.
    invariant every passed in 0..position {
      stops[passed].item < reaches.size
        and reaches[stops[passed].item].first <= passed <= reaches[stops[passed].item].last
    }

    reaches[stop.item] = Reach {
      first: min(reaches[stop.item].first, position),
      last: if items[stop.item].absent.is_zero() { position } else { end },
    }
  }

  proof if has_each_once(stops, items) {
    shares_add_up(items, stops)
    prove every at, item in items {
      if item.absent.numerator.value() == 0 { reaches[at].last < end }
    } by {
      prove times_listed(stops, at, 0) == 1
    }
  }

  reaches
}

// `world` has a position for each item. It's one of that item's own stops, or if the item has any
// chance of being absent, it may be just past the last stop.
spec fn is_possible<Value: Owned>(world: [Int], items: [Item<Value>], stops: [Stop]) -> Bool {
  world.size == items.size and every at, position in world {
    if position == stops.size {
      items[at].absent.numerator.value() > 0
    } else {
      0 <= position < stops.size and stops[position].item == at
    }
  }
}

pub spec fn Field.places(self) -> Int {
  @contest.places + @verdicts.count(verdict => verdict is :certain)
}

// The entrants are contested items, in order and with none twice.
spec fn are_contested(entrants: [Size], verdicts: [Verdict]) -> Bool {
  every j, at in entrants {
    at < verdicts.size and verdicts[at] is :contested and every i in 0..j { entrants[i] < at }
  }
}

proof fn sum_of_certain(wins: [Nat], verdicts: [Verdict], worlds: Int) {
  require wins.size == verdicts.size
  require every at, won in wins {
    won.value() == if verdicts[at] is :certain { worlds } else { 0 }
  }

  claim wins.sum(won => won.value()) == verdicts.count(verdict => verdict is :certain) * worlds

  if wins.size > 0 {
    sum_of_certain(wins[..wins.size - 1], verdicts[..wins.size - 1], worlds)
  }
}
