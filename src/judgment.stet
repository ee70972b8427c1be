// Applies triage to the caller's items. A judgment has what the order of the stops settles about
// each item, before any arithmetic. The screen and the fields all start from one.

part judgment_proofs

import ./item { Item }
import ./lineup {
  Lineup, leaving_out, lineup_of, room_within_reach, shares_add_up, shares_within_reach,
}
import ./order { Route, Stop, has_each_once, times_listed }
import ./sweep { nobody }
import ./triage { Bounds, Reach, Verdict }

pub type Judgment {
  pub readonly places: Size,
  pub readonly reaches: List<Reach>,
  pub readonly bounds: Bounds,
  pub readonly verdicts: List<Verdict>,
}

pub fn Judgment.new<Value: Owned>(items: [Item<Value>], route: Route, places: Size) -> Judgment {
  claim result.places == places and result.is_of(items, route)

  Judgment.from_reaches(find_reaches(items, route), route, places)
}

// Judges the same items for just one place.
pub fn Judgment.for_nearest(take self, route: Route) -> Judgment {
  claim result.places == 1 and result.reaches == old @reaches and result.is_sound(route)

  Judgment.from_reaches(take @reaches, route, 1)
}

fn Judgment.from_reaches(take reaches: List<Reach>, route: Route, places: Size) -> Judgment {
  claim result.places == places and result.reaches == old reaches and result.is_sound(route)

  (bounds, verdicts) = triage.judge(reaches, route.within, places)
  Judgment { places, reaches, bounds, verdicts }
}

// Returns the position just past the last hopeful stop of an item that's both contested and wanted.
pub fn Judgment.horizon(self, route: Route, is_wanted: [Bool]) -> Size {
  claim result <= @bounds.hopeless_from and every position in result..@bounds.hopeless_from {
    not (is_wanted[route.stops[position].item]
      and @verdicts[route.stops[position].item] is :contested)
  }

  hopeful = route.stops[..@bounds.hopeless_from]
  last =
    hopeful.find_last_where(stop => is_wanted[stop.item] and @verdicts[stop.item] is :contested)
  if last is some(position) { position + 1 } else { 0 }
}

// Whether the item is contested, and may come before the horizon.
pub fn Judgment.is_contested_before(self, horizon: Size, item: Size) -> Bool {
  @verdicts[item] is :contested and @reaches[item].first < horizon
}

fn find_reaches<Value: Owned>(items: [Item<Value>], route: Route) -> List<Reach> {
  claim if has_each_once(route.stops, items) { lineup_of(items, route).has_reaches(result) }
  claim every world: [Int] {
    if is_possible(world, items, route.stops) { triage.is_within_reach(world, result) }
  }

  stops = route.stops
  end = stops.size
  var reaches = List.filled(items.size, Reach { first: end, last: end })
  for position, stop in stops {
    invariant every at, reach in reaches {
      reach.last <= end and (items[at].absent.numerator.value() == 0 or reach.last == end)
    }

    // A reach begins at one of its item's own stops, and ends at one unless it may be absent.
    invariant reaches.size == items.size and every at, reach in reaches {
      if reach.first == end {
        reach.last == end
      } else {
        reach.first < position
          and stops[reach.first].item == at
          and (items[at].absent.numerator.value() > 0
            or (reach.last < position and stops[reach.last].item == at))
      }
    }

    // Every stop so far is within its own item's reach.
    invariant every passed in 0..position {
      stops[passed].item < reaches.size
        and reaches[stops[passed].item].first <= passed <= reaches[stops[passed].item].last
    }

    reaches[stop.item] = Reach {
      first: min(reaches[stop.item].first, position),
      last: if items[stop.item].absent.is_zero() { position } else { end },
    }
  }

  proof if has_each_once(stops, items) {
    shares_add_up(items, route)
    prove every at, item in items {
      if item.absent.numerator.value() == 0 { reaches[at].last < end }
    } by {
      prove times_listed(stops, at, 0) == 1
    }
  }

  reaches
}

// `world` has a position for each item. It's one of that item's own stops, or if the item has any
// chance of being absent, it may be just past the last stop.
pub spec fn is_possible<Value: Owned>(world: [Int], items: [Item<Value>], stops: [Stop]) -> Bool {
  world.size == items.size and every at, position in world {
    if position == stops.size {
      items[at].absent.numerator.value() > 0
    } else {
      0 <= position < stops.size and stops[position].item == at
    }
  }
}

pub spec fn Judgment.is_of<Value: Owned>(self, items: [Item<Value>], route: Route) -> Bool {
  @is_sound(route)
    and @reaches.size == items.size
    and (not has_each_once(route.stops, items) or lineup_of(items, route).has_reaches(@reaches))
    and every world: [Int] {
      if is_possible(world, items, route.stops) { triage.is_within_reach(world, @reaches) }
    }
}

// The bounds and the verdicts follow from the reaches.
pub spec fn Judgment.is_sound(self, route: Route) -> Bool {
  @places >= 1
    and @bounds.are_for(@reaches, route.within, @places)
    and @bounds.lead_to(@verdicts, @reaches)
    and every world: [Int] {
      if triage.is_within_reach(world, @reaches) {
        triage.are_true_of(@verdicts, world, route.within, @places)
      }
    }
}
