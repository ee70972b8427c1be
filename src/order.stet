// Puts every alternative of every item in order of its distance from the query. Nothing after this
// looks at a value or a distance.

import ./item { Item }

pub data Stop { item: Size, alternative: Size }

// Every alternative, nearest first. Only the first `within` of them can win a place, since the rest
// are beyond the limit.
pub data Route { stops: List<Stop>, within: Size } where within <= stops.size

// The distance to one of this item's alternatives is a NaN, which is neither near nor far.
pub data InvalidDistance { item: Size }

pub InvalidDistance is Shown {
  fn text(self) -> Text { "a distance to item {@item} isn't a number" }
}

// The limit is a NaN, so no distance is either within it or beyond it.
pub data InvalidLimit {}

pub InvalidLimit is Shown {
  fn text(self) -> Text { "the limit on the distance isn't a number" }
}

// Returns the alternatives, nearest first. At the same distance, an earlier item comes first.
pub fn outward<Value: Owned, Query, Distance: Ordered + Owned, E>(
  items: [Item<Value>],
  query: Query,
  distance: fn(Query, Value) -> Distance fails E,
  limit: Distance? = none,
) -> Route fails InvalidDistance | InvalidLimit | E {
  claim succeeds == (is_comparable(limit) and are_measurable(items, query, distance))
  claim if succeeds {
    has_each_once(result.stops, items) and is_outward(result.stops, items, query, distance)
  }

  claim if succeeds { is_cut_at(limit, result, items, query, distance) }
  claim if succeeds and are_within(limit, items, query, distance) { result.is_uncut() }

  if limit is some(farthest) and farthest != farthest { fail InvalidLimit {} }

  var measured = List<(Distance, Stop)>()
  for at, item in items {
    invariant are_listed_before(measured.map(pair => pair.1), items, at, 0)
    invariant every pair in measured {
      pair.0 == pair.0 and identical(distance_to(pair.1, items, query, distance), some(pair.0))
    }

    for alternative, possible in item.alternatives {
      invariant are_listed_before(measured.map(pair => pair.1), items, at, alternative)

      away = distance(query, possible.value)
      if away != away { fail InvalidDistance { item: at } }
      measured.push((away, Stop { item: at, alternative }))
    }
  }

  // The sort is stable, which is what settles ties.
  measured.sort_with((a, b) => a.0 < b.0)
  beyond = if limit is some(farthest) {
    measured.find_where(pair => farthest < pair.0)
  } else {
    none
  }

  Route { stops: measured.map(pair => pair.1), within: beyond else measured.size }
}

// There's no limit, or it isn't a NaN.
pub spec fn is_comparable<Distance: Ordered + Owned>(limit: Distance?) -> Bool {
  if limit is some(farthest) { farthest == farthest } else { true }
}

// The distance to every alternative can be worked out, and isn't a NaN.
pub spec fn are_measurable<Value: Owned, Query, Distance: Ordered + Owned, E>(
  items: [Item<Value>],
  query: Query,
  distance: fn(Query, Value) -> Distance fails E,
) -> Bool {
  every item in items {
    every possible in item.alternatives {
      distance(query, possible.value) returns away and away == away
    }
  }
}

// There's no limit, or every alternative is within it.
pub spec fn are_within<Value: Owned, Query, Distance: Ordered + Owned, E>(
  limit: Distance?,
  items: [Item<Value>],
  query: Query,
  distance: fn(Query, Value) -> Distance fails E,
) -> Bool {
  farthest = limit else return true
  every stop: Stop {
    if distance_to(stop, items, query, distance) is some(away) { away <= farthest }
  }
}

pub spec fn Route.is_uncut(self) -> Bool { @within == @stops.size }

// There's exactly one stop for each alternative of each item.
pub spec fn has_each_once<Value: Owned>(stops: [Stop], items: [Item<Value>]) -> Bool {
  (every stop in stops { stop.is_in(items) }) and every at, item in items {
    every alternative in 0..item.alternatives.size { times_listed(stops, at, alternative) == 1 }
  }
}

// Of any two stops, the first is nearer, or it's no farther and its item isn't the later one.
pub spec fn is_outward<Value: Owned, Query, Distance: Ordered + Owned, E>(
  stops: [Stop],
  items: [Item<Value>],
  query: Query,
  distance: fn(Query, Value) -> Distance fails E,
) -> Bool {
  every j in 0..stops.size {
    every i in 0..j {
      distance_to(stops[i], items, query, distance) is some(near)
        and distance_to(stops[j], items, query, distance) is some(far)
        and (near < far or (near == far and stops[i].item <= stops[j].item))
    }
  }
}

// A stop counts as within just when there's no limit, or its distance is at most the limit.
pub spec fn is_cut_at<Value: Owned, Query, Distance: Ordered + Owned, E>(
  limit: Distance?,
  route: Route,
  items: [Item<Value>],
  query: Query,
  distance: fn(Query, Value) -> Distance fails E,
) -> Bool {
  farthest = limit else return route.is_uncut()
  every position, stop in route.stops {
    distance_to(stop, items, query, distance) is some(away)
      and (position < route.within) == (away <= farthest)
  }
}

spec fn distance_to<Value: Owned, Query, Distance: Ordered + Owned, E>(
  stop: Stop,
  items: [Item<Value>],
  query: Query,
  distance: fn(Query, Value) -> Distance fails E,
) -> Distance? {
  if not stop.is_in(items) { return none }
  distance(query, items[stop.item].alternatives[stop.alternative].value) catch _ { return none }
}

pub spec fn Stop.is_in<Value: Owned>(self, items: [Item<Value>]) -> Bool {
  @item < items.size and @alternative < items[@item].alternatives.size
}

pub spec fn times_listed(stops: [Stop], item: Int, alternative: Int) -> Int {
  stops.count(stop => stop.item == item and stop.alternative == alternative)
}

// The stops are those before this alternative of this item, in the caller's order.
spec fn are_listed_before<Value: Owned>(
  stops: [Stop],
  items: [Item<Value>],
  item: Int,
  alternative: Int,
) -> Bool {
  (every stop in stops { stop.is_in(items) and stop.item <= item })
    and (every j in 0..stops.size {
      every i in 0..j { stops[i].item <= stops[j].item }
    })
    and every at, each in items {
      every n in 0..each.alternatives.size {
        times_listed(stops, at, n) == Int(at < item or (at == item and n < alternative))
      }
    }
}
