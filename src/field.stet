// Narrows the caller's items down to a contest among those whose place is in doubt.

import big { Nat }
import ./item { Item }
import ./order { Stop }
import ./sweep { Contest, Step, Tally }
import ./triage { Reach, Verdict }

// There's a verdict for each item. The contest's item i is the caller's item `entrants[i]`.
pub data Field { verdicts: List<Verdict>, entrants: List<Size>, contest: Contest }

pub fn Field.new<Value: Owned>(items: [Item<Value>], stops: [Stop], places: Size) -> Field {
  reaches = find_reaches(items, stops)
  bounds = triage.find_bounds(reaches, stops.size, places)
  verdicts = reaches.map(reach => bounds.verdict(reach))

  var entrants = List<Size>(), entrant_of = Map<Size, Size>()
  for at, verdict in verdicts {
    if verdict is :contested {
      entrant_of[at] = entrants.size
      entrants.push(at)
    }
  }

  steps = stops[..bounds.hopeless_from].filter_map(stop => {
    Step { item: try entrant_of.get(stop.item), shares: items[stop.item].share(stop.alternative) }
  })

  // A certain item is ahead of every position that could lose, so it simply uses up a place.
  open_places = places - verdicts.count(verdict => verdict is :certain)
  totals = entrants.map(at => items[at].total_shares())
  Field { verdicts, entrants, contest: Contest { totals, steps, places: open_places } }
}

// Returns the positions of the items that have this verdict, in order.
pub fn Field.items_that_are(self, wanted: Verdict) -> List<Size> {
  var found = List<Size>()
  for at, verdict in @verdicts {
    if verdict == wanted { found.push(at) }
  }

  found
}

// The same as the contest's tally, but with wins for each of the caller's items.
pub fn Field.tally(self) -> Tally {
  tally = @contest.tally()
  var wins = @verdicts.map(verdict => if verdict is :certain { tally.worlds } else { Nat.zero() })
  for entrant, at in @entrants { wins[at] = tally.wins[entrant] }
  Tally { ..tally, wins }
}

fn find_reaches<Value: Owned>(items: [Item<Value>], stops: [Stop]) -> List<Reach> {
  end = stops.size
  var reaches = List.filled(items.size, Reach { first: end, last: end })
  for position, stop in stops {
    reaches[stop.item] = Reach {
      first: min(reaches[stop.item].first, position),
      last: if items[stop.item].absent.is_zero() { position } else { end },
    }
  }

  reaches
}
