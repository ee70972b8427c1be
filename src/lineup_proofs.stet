// Lemmas about a lineup.

part of lineup

// An item's spots have all of its shares, apart from those for being absent.
pub proof fn shares_add_up<Value: Owned>(items: [Item<Value>], route: Route) {
  require has_each_once(route.stops, items)
  claim every at, item in items { lineup_of(items, route).absence(at) == item.absent_shares() } by {
    shares_by_stop(lineup_of(items, route), items, route, route.stops.size, at)
    shares_by_alternative(item, at, route.stops, item.alternatives.size)
  }

  claim lineup_of(items, route).is_valid()
}

// The shares that the item at `at` has in these stops, counting only its first n alternatives.
spec fn listed_shares<Value: Owned>(item: Item<Value>, at: Int, stops: [Stop], n: Int) -> Int {
  stops.sum(stop => if stop.item == at and stop.alternative < n {
    item.shares_for(stop.alternative)
  } else {
    0
  })
}

proof fn shares_by_stop<Value: Owned>(
  lineup: Lineup,
  items: [Item<Value>],
  route: Route,
  position: Int,
  at: Int,
) {
  require identical(lineup, lineup_of(items, route)),
    0 <= position <= route.stops.size,
    0 <= at < items.size
  require every stop in route.stops { stop.is_in(items) }
  claim lineup.shares_before(position, at)
    == listed_shares(items[at], at, route.stops[..position], items[at].alternatives.size)

  if position > 0 { shares_by_stop(lineup, items, route, position - 1, at) }
}

proof fn shares_by_alternative<Value: Owned>(item: Item<Value>, at: Int, stops: [Stop], n: Int) {
  require 0 <= n <= item.alternatives.size
  require every alternative in 0..n { times_listed(stops, at, alternative) == 1 }
  claim listed_shares(item, at, stops, n)
    == (item.absent.denominator.value() - item.absent.numerator.value())
      * item.alternatives[..n].sum(alternative => alternative.weight)

  if n > 0 {
    shares_by_alternative(item, at, stops, n - 1)
    one_more_alternative(item, at, stops, n - 1)
  }
}

proof fn one_more_alternative<Value: Owned>(item: Item<Value>, at: Int, stops: [Stop], n: Int) {
  claim listed_shares(item, at, stops, n + 1)
    == listed_shares(item, at, stops, n) + times_listed(stops, at, n) * item.shares_for(n)

  if stops.size > 0 { one_more_alternative(item, at, stops[..stops.size - 1], n) }
}

proof fn shares_grow(lineup: Lineup, item: Int, from: Int, to: Int) {
  require lineup.is_valid(), 0 <= from <= to <= lineup.spots.size
  claim lineup.shares_before(from, item) <= lineup.shares_before(to, item)
  claim (lineup.shares_before(from, item) == lineup.shares_before(to, item))
    == every position in from..to { lineup.spots[position].item != item }

  if from < to { shares_grow(lineup, item, from, to - 1) }
}

// An item has some shares before a position once its reach has begun, and all once it has ended.
pub proof fn shares_within_reach(lineup: Lineup, reaches: [Reach], item: Int, position: Int) {
  require lineup.has_reaches(reaches), 0 <= item < reaches.size, 0 <= position <= lineup.spots.size
  claim 0 <= lineup.shares_before(position, item) <= lineup.total(item)
  claim (lineup.shares_before(position, item) > 0) == (reaches[item].first < position)
  claim (lineup.shares_before(position, item) == lineup.total(item))
    == (reaches[item].last < position)
}

pub proof fn leaving_out(lineup: Lineup, n: Int, item: Int) {
  require lineup.is_valid(), 0 <= n <= lineup.totals.size
  claim lineup.worlds_of(n, item) > 0
  claim lineup.worlds_of(n, nobody)
    == lineup.worlds_of(n, item) * if 0 <= item < n { lineup.total(item) } else { 1 }

  if n > 0 { leaving_out(lineup, n - 1, item) }
}

// There's room in some world unless `places` other items must be before the position, and in every
// world unless as many may be.
pub proof fn room_within_reach(
  lineup: Lineup,
  reaches: [Reach],
  n: Int,
  item: Int,
  position: Int,
  places: Int,
) {
  require lineup.has_reaches(reaches), 0 <= n <= reaches.size, 0 <= position <= lineup.spots.size

  spec room = lineup.with_room(n, item, position, places)
  claim 0 <= room <= lineup.worlds_of(n, item)
  claim (room > 0)
    == (must_be_within(reaches[..n], position)
        - Int(0 <= item < n and reaches[item].last < position)
      < places)
  claim (room == lineup.worlds_of(n, item))
    == (may_be_within(reaches[..n], position)
        - Int(0 <= item < n and reaches[item].first < position)
      < places)

  if n > 0 {
    room_within_reach(lineup, reaches, n - 1, item, position, places)
    room_within_reach(lineup, reaches, n - 1, item, position, places - 1)
    shares_within_reach(lineup, reaches, n - 1, position)
  }
}

// There's always room at a position if there would be for all who may be before a later `cutoff`.
pub proof fn room_for_all(
  lineup: Lineup,
  reaches: [Reach],
  n: Int,
  item: Int,
  position: Int,
  cutoff: Int,
  places: Int,
) {
  require lineup.has_reaches(reaches),
    0 <= n <= reaches.size,
    0 <= position <= min(cutoff, lineup.spots.size)
  require 0 <= item < reaches.size, reaches[item].first < cutoff
  require may_be_within(reaches[..n], cutoff) - Int(item < n) < places
  claim lineup.with_room(n, item, position, places) == lineup.worlds_of(n, item)

  room_within_reach(lineup, reaches, n, item, position, places)
  others_within(reaches, n, item, position, cutoff)
}

proof fn others_within(reaches: [Reach], n: Int, item: Int, near: Int, far: Int) {
  require 0 <= n <= reaches.size, 0 <= item < reaches.size, near <= far
  claim may_be_within(reaches[..n], near) - Int(item < n and reaches[item].first < near)
    <= may_be_within(reaches[..n], far) - Int(item < n and reaches[item].first < far)

  if n > 0 { others_within(reaches, n - 1, item, near, far) }
}

// Once there's a place for everyone, more places change nothing.
pub proof fn spare_places(lineup: Lineup, places: Int, more: Int) {
  require lineup.is_valid(), places == more or lineup.totals.size <= places <= more
  claim lineup.worlds() > 0
  claim every item in 0..lineup.totals.size {
    lineup.wins(item, places) == lineup.wins(item, more)
  } by {
    if places != more { spare_wins(lineup, item, lineup.within, places, more) }
  }

  leaving_out(lineup, lineup.totals.size, nobody)
}

proof fn spare_wins(lineup: Lineup, item: Int, position: Int, places: Int, more: Int) {
  require 0 <= item < lineup.totals.size <= places <= more
  claim lineup.wins_before(position, item, places) == lineup.wins_before(position, item, more)

  if position > 0 {
    spare_wins(lineup, item, position - 1, places, more)
    spare_room(lineup, lineup.totals.size, item, position - 1, places)
  }
}

proof fn spare_room(lineup: Lineup, n: Int, item: Int, position: Int, places: Int) {
  require 0 <= n, n - Int(0 <= item < n) < places
  claim lineup.with_room(n, item, position, places) == lineup.worlds_of(n, item)

  if n > 0 {
    spare_room(lineup, n - 1, item, position, places)
    if n - 1 != item { spare_room(lineup, n - 1, item, position, places - 1) }
  }
}

// An item has no wins where it has no spots.
pub proof fn no_more_wins(lineup: Lineup, item: Int, from: Int, to: Int, places: Int) {
  require 0 <= from <= to <= lineup.spots.size
  require every position in from..to { lineup.spots[position].item != item }
  claim lineup.wins_before(to, item, places) == lineup.wins_before(from, item, places)

  if from < to { no_more_wins(lineup, item, from, to - 1, places) }
}

// An item wins no more often if there are fewer places.
pub proof fn fewer_places(lineup: Lineup, item: Int, position: Int, few: Int, many: Int) {
  require lineup.is_valid(), few <= many, 0 <= position <= lineup.spots.size
  claim 0 <= lineup.wins_before(position, item, few) <= lineup.wins_before(position, item, many)

  if position > 0 {
    fewer_places(lineup, item, position - 1, few, many)
    less_room(lineup, lineup.totals.size, item, position - 1, few, many)
  }
}

// An item wins no more often if fewer of the spots count.
pub proof fn fewer_spots(lineup: Lineup, item: Int, few: Int, many: Int, places: Int) {
  require lineup.is_valid(), 0 <= few <= many <= lineup.spots.size
  claim lineup.wins_before(few, item, places) <= lineup.wins_before(many, item, places)

  if few < many {
    fewer_spots(lineup, item, few, many - 1, places)
    less_room(lineup, lineup.totals.size, item, many - 1, places, places)
  }
}

proof fn less_room(lineup: Lineup, n: Int, item: Int, position: Int, few: Int, many: Int) {
  require lineup.is_valid(),
    few <= many,
    0 <= position <= lineup.spots.size,
    0 <= n <= lineup.totals.size
  claim 0 <= lineup.with_room(n, item, position, few) <= lineup.with_room(n, item, position, many)

  if n > 0 {
    less_room(lineup, n - 1, item, position, few, many)
    less_room(lineup, n - 1, item, position, few - 1, many - 1)
    shares_grow(lineup, n - 1, 0, position)
    shares_grow(lineup, n - 1, position, lineup.spots.size)
  }
}

// None of the first n items exists in the share of worlds that their chances of absence multiply
// to.
pub proof fn all_absent<Value: Owned>(items: [Item<Value>], route: Route, n: Int) {
  spec lineup = lineup_of(items, route)

  require has_each_once(route.stops, items), 0 <= n <= items.size

  claim lineup.with_room(n, nobody, route.stops.size, 1)
      * product(items.map(item => item.absent.denominator.value())[..n])
    == product(items.map(item => item.absent.numerator.value())[..n]) * lineup.worlds_of(n, nobody)

  if n > 0 {
    all_absent(items, route, n - 1)
    shares_add_up(items, route)
    no_room(lineup, n - 1, route.stops.size, 0)
    prove lineup.with_room(n, nobody, route.stops.size, 1)
      == items[n - 1].absent_shares() * lineup.with_room(n - 1, nobody, route.stops.size, 1)
  }
}

proof fn no_room(lineup: Lineup, n: Int, position: Int, places: Int) {
  require places <= 0
  claim lineup.with_room(n, nobody, position, places) == 0

  if n > 0 {
    no_room(lineup, n - 1, position, places)
    no_room(lineup, n - 1, position, places - 1)
  }
}
